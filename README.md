# treewalk

Lists each file and folder in some trees exactly once, even if links lead in circles or to other
disks. Several readers list folders in parallel, and the output is the same whichever is fastest.

    stet release -o out/treewalk
    out/treewalk [options] FOLDER...

| Option | Meaning |
|-|-|
| `-L`, `--follow` | Follow symbolic links. Otherwise a link is listed itself, and its target isn't looked at. |
| `-d`, `--max-depth N` | List nothing more than N levels below a starting folder. |
| `-s`, `--skip PATTERN` | Don't list or enter what matches. It can be repeated. |
| `-j`, `--readers N` | Read N folders at once, from 1 to 255. The default is one for each core. |
| `-0`, `--null` | End each path with a NUL byte, and quote none. Use this in scripts. |

    $ mkdir -p tmp/demo/a/b && cd tmp && touch demo/a/b/file demo/a/x.o
    $ ln -s a/b demo/short && ln -s .. demo/a/up && ln -s gone demo/bad
    $ ../out/treewalk --follow --skip '*.o' demo
    demo
    demo/a
    demo/short
    demo/short/file
    loop: demo/a/up -> demo
    broken link: demo/bad -> gone

**The list** goes to standard output when the walk ends, sorted bytewise. An object, known by its
device and inode, gets the path found with the fewest components, and a tie goes to the one that
sorts first. What a folder holds is found under the folder's own listed path, so if `lib-old` is a
link to `lib`, the list has `lib/x` and not `lib-old/x`. Under a depth limit, it's also found from any
starting folder that reaches the folder with more depth to spare. A path that has an ASCII control
character, or begins with `"`, is quoted as in C.

No path is printed twice. A link that's given as a starting folder is always followed, so
`treewalk home home/data` follows the link `home/data` and no others. That path is printed once, and
stands for both the link and what it leads to.

**A pattern** is a shell glob, with `**` and `{a,b}`. With no slash it's matched against each name,
and otherwise against the whole path as it would be printed, as in `demo/a/*.o` or `**/a/*.o`. A
leading `./` is ignored, on both. A leading `/` isn't: `/a/b` is only for absolute paths, `a/b` only
for relative ones, and `**/a/b` for either. A run of slashes counts as one, even if braces bring them
together, as in `{a/,c}/b`. A pattern that ends in a slash is refused. A pattern skips paths and not
objects, so a file that a link also leads to can still be listed by that name.

A pattern with a slash sees only the paths that are found, which sets two limits. If `site/current`
links to `releases/v2`, then `treewalk --follow site` reads that folder only as `site/current`, so:
- The pattern `site/releases/v2/cache` doesn't keep out `site/current/cache`.
- The pattern `site/current/cache` leaves that folder out under both names.

A name that's skipped under the path that its folder is read by is skipped under that folder's other
paths, and one that's skipped under any other path may be. Whatever a pattern leaves out lies at or
below a path that it matches. This shows under a depth limit, if `r/link` and `z/z/z` lead to `x/y`:
- A folder that's listed at the limit may be read by a longer path, and patterns see that one. So
  `treewalk -L -d 1 -s r/link/a r x/y` lists `x/y/a`.
- Adding a starting folder can bring a pattern into play. `treewalk -L -d 2 -s x/y/c r z/z/z` lists
  `z/z/z/c/d`, but with `x/y` as a third start, that's left out under every name, with exit 0.

**The report** goes to standard error, sorted by path.

| Line | Meaning |
|-|-|
| `loop: PATH -> FOLDER` | PATH leads to the folder that's listed as FOLDER, and from there back to PATH. |
| `link cycle: PATH -> TARGET` | The link leads into links that go round in a circle. It isn't listed. |
| `broken link: PATH -> TARGET` | The link leads to nothing. It isn't listed. |
| `can't read: PATH: REASON` | PATH, or what's below it, may be missing from the list. |

If files are saved or moved during the walk, an inode can pass from one name to another. Only one of
the two is listed, and the other gets a `can't read`, saying which path it was taken for.

The exit code is 0 if the list is complete, whatever loops and broken links there are. It's 1 after a
`can't read`, 2 for a wrong command line, and 3 if output was lost. If the list's reader goes away, as
with `| head`, it's 141, and if the report's does, it's 3. It's 102 if memory runs out, or if the
limit on open files is too low to start the readers.

The list is held in memory. On four cores, a million cached files took 1 to 3 s and 285 MB, or
380 MB with a depth limit.

## What's proved, and what's tested
The proofs are about runs that end, and that don't panic. They take the disk's word for devices and
inodes, and noticing that an inode has passed to another file is only tested. That a valid command
line starts a walk, with the options that it gives, is only tested.

| What's proved | Where the proof stops |
|-|-|
| **One path each.** The list has one path for each object that was found within the depth limit, and no others. It's sorted, and has no path twice. | Working out which object a name leads to is only tested. |
| **The shortest.** No other path that was found for the object within the limit has fewer names, or has as many and sorts before it. The names are counted in the path itself. | That the right paths are found, and the same ones under any schedule, is only tested. |
| **The depth limit.** Each path begins with the names of a starting folder that you gave, and has no more names after those than the limit. | That a name from the disk isn't empty and has no slash is checked at run time. |
| **No folder is read twice.** Readers are sent only folders that the visited set has claimed, and none twice. A reader lists only the folder that it was last sent, once, and after the open folder has shown that device and inode. | That the mailbox hands each reply to one reader, unchanged, is only tested. So is that the walk ends. |
| **Nothing that's found is dropped.** Every starting folder, and every name and problem that a reader hands in, is considered for the list or goes in the report. The walk isn't finished until each folder found with depth to spare has been given out. | That the walk is finished before anything is printed is checked at run time. That a reader hands in every name that isn't skipped, and that a folder reached again with more depth left gets that depth, are only tested. |
| **What's printed** is the walk's list, whole and in order, and a line for each thing in its report, unless output is lost. | Finding the loops, and the report's order and wording, are only tested. |
| **Quoting** leaves no ASCII control character in a path, and can be undone, so different paths never get the same line. | That `-0` turns it off is only tested. |
| **The exit code** after a walk is 3 if a write failed, or else 1 if the report has a `can't read`, or else 0. | That each failure on the disk becomes a `can't read` is only tested, as are 2 and 141. |

Patterns are only tested too. The tests:
- Compare the whole program with a plain walk, on drawn tangles with several starting folders, depth
  limits, patterns, link cycles, and names such as `lib` and `lib-old`. Without a pattern that has a
  slash, the plain walk is in turn compared with a search of every path.
- Double each slash in those patterns and starting folders in turn, and expect the same output.
- Check on those tangles that whatever a pattern leaves out lies at or below a path that it matches.
- Check at every step of simulated schedules that no inode was read twice, on those tangles too.
- Fail each call on the disk in turn, lose the output, and give different disks the same inodes.
- Save, move or write files before a drawn call on the disk, and look for names that go missing.
- Pass an inode between files, folders and links before each call on the disk, and fail the second
  look at a name whose inode was passed on.
- Run the built program on real trees, with 1 to 255 readers.
