# treewalk

Lists each file and folder in some trees exactly once, even if links lead in circles or to other
disks. Several readers list folders in parallel, and the output is the same whichever is fastest.

    stet release -o out/treewalk
    out/treewalk [options] FOLDER...

| Option | Meaning |
|-|-|
| `-L`, `--follow` | Follow symbolic links. Otherwise a link is listed itself, and its target isn't looked at. |
| `-d`, `--max-depth N` | List nothing more than N levels below a starting folder. |
| `-s`, `--skip PATTERN` | Don't list or enter what matches. It can be repeated. |
| `-j`, `--readers N` | Read N folders at once, from 1 to 255. The default is one for each core. |
| `-0`, `--null` | End each path with a NUL byte, and quote none. Use this in scripts. |

    $ mkdir -p tmp/demo/a/b && cd tmp && touch demo/a/b/file demo/a/x.o
    $ ln -s a/b demo/short && ln -s .. demo/a/up && ln -s gone demo/bad
    $ ../out/treewalk --follow --skip '*.o' demo
    demo
    demo/a
    demo/short
    demo/short/file
    loop: demo/a/up -> demo
    broken link: demo/bad -> gone

**The list** goes to standard output when the walk ends, sorted bytewise. An object, known by its
device and inode, gets the path found with the fewest components, and a tie goes to the one that
sorts first. What a folder holds is found under the folder's own listed path, so if `lib-old` is a
link to `lib`, the list has `lib/x` and not `lib-old/x`. A path that has a control character, or
begins with `"`, is quoted as in C.

No path is printed twice. A link that's given as a starting folder is always followed, so
`treewalk home home/data` follows the link `home/data` and no others. That path is printed once, and
stands for both the link and what it leads to.

**A pattern** is a shell glob, with `**` and `{a,b}`. With no slash it's matched against each name,
and otherwise against the whole path as it would be printed, as in `demo/a/*.o` or `**/a/*.o`. It
skips paths and not objects, so a file that a link also leads to can still be listed by that name.

A pattern with a slash sees only the paths that are found, which sets two limits. If `site/current`
links to `releases/v2`, then `treewalk --follow site` reads that folder only as `site/current`, so:
- The pattern `site/releases/v2/cache` doesn't keep out `site/current/cache`.
- The pattern `site/current/cache` leaves that folder out under both names.

**The report** goes to standard error, sorted by path.

| Line | Meaning |
|-|-|
| `loop: PATH -> FOLDER` | PATH leads to the folder that's listed as FOLDER, and from there back to PATH. |
| `link cycle: PATH -> TARGET` | The link only leads to more links. It isn't listed. |
| `broken link: PATH -> TARGET` | The link leads to nothing. It isn't listed. |
| `can't read: PATH: REASON` | PATH, or what's below it, may be missing from the list. |

The exit code is 0 if the list is complete, whatever loops and broken links there are. It's 1 after a
`can't read`, 2 for a wrong command line, and 3 if output was lost.

The list is held in memory. On four cores, a million cached files took 2 to 3 s and 250 MB, or
360 MB with a depth limit.

## What's proved, and what's tested
These are proved of the visited set (src/visited.stet), for any paths that it's offered, in any order:
- It keeps exactly one path for each object that was offered within the depth limit.
- That path is one that was offered for the object, and no other within the limit has fewer
  components, or has as many and sorts before it.
- Its list is sorted, has every path that it kept and no others, and has none twice.
- No path in the list is deeper than the limit.
- It never gives out the same folder to be read twice.

It's also proved that the list that a walk returns has no path twice, and that quoting leaves no
newline in a path.

The rest is only tested: that the walk offers every path that it should and reads only the folders
that it's given, building paths and counting a starting folder's components, reading the disk,
skipping, the report and printing, including that quoting keeps different paths apart. The tests
compare the whole program with a model that tries every path, check at every step of simulated
schedules that no inode was read twice, fail each call on the disk in turn, and run the built program
on real trees.
