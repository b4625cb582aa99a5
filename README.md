# treewalk

treewalk lists every file and folder in a tree exactly once. It's for people who write backup and
indexing scripts, and whose trees have links that point back up, across to other disks, or to nothing.
It never goes round a loop, it reports the loops and broken links that it finds, and its exit code says
whether the list is complete. It reads several folders at once, and prints the same list whichever
reader is fastest.

## Take a backup
From the top of a fresh checkout, build the program and make a small tree to try it on. The tree has a
shortcut, a loop and a broken link.

    $ stet release -o out/treewalk
    $ mkdir -p tmp/demo/a/b && cd tmp && touch demo/a/b/file demo/a/x.o
    $ ln -s a/b demo/short && ln -s .. demo/a/up && ln -s gone demo/bad

Now list the tree, following its links and skipping the object files.

    $ ../out/treewalk --follow --skip '*.o' demo
    demo
    demo/a
    demo/short
    demo/short/file
    loop: demo/a/up -> demo
    broken link: demo/bad -> gone

The first four lines are the list, on standard output, and the last two are the report, on standard
error. The folder `demo/a/b` is listed only as `demo/short`, because that's its shortest path.

To take a backup, add `-0` so that any name is safe, and hand the list to GNU `tar`. The `&&` runs `tar`
only if the list is complete.

    $ ../out/treewalk -0 --follow --skip '*.o' demo > list 2> report &&
    >   tar --null --no-recursion --dereference -T list -cf backup.tar
    $ tar -tf backup.tar
    demo/
    demo/a/
    demo/short/
    demo/short/file

`--no-recursion` keeps `tar` from walking the folders again by itself. Give it `--dereference` only when
you give treewalk `--follow`. This backup has each file under one name. If you need the other names
back too, such as `demo/a/b` or a hard link, keep [a manifest](#the-manifest) as well.

## Options and exit codes
The command is `treewalk [options] FOLDER...`, and each FOLDER is a starting folder, or a start for short.

| Option | Meaning |
|-|-|
| `-L`, `--follow` | Follow symbolic links. Otherwise a link is listed itself and its target isn't looked at, unless it's given as a start. |
| `-d`, `--max-depth N` | List nothing more than N levels below a starting folder. |
| `-s`, `--skip PATTERN` | Don't list or enter what matches [the pattern](#patterns). It can be repeated. |
| `-j`, `--readers N` | Read N folders at once, from 1 to 255. The default is one for each core. |
| `-0`, `--null` | End each path with a NUL byte, and quote none. Use this in scripts. |
| `-m`, `--manifest` | Print [a manifest](#the-manifest), with every name and what it is, in place of the list. |
| `-t`, `--trim` | Print each path [from the last name of its starting folder on](#trimming). |

| Exit code | Meaning |
|-|-|
| 0 | The list is complete, within [the limits](#limits), whatever loops and broken links there are. |
| 1 | The report has a `can't read`, so something may be missing. |
| 2 | The command line is wrong. |
| 3 | Output was lost, or the program that was reading the report went away. |
| 102 | Memory ran out, or the limit on open files is too low to start the readers. |
| 141 | The program that was reading the list went away, as `head` does. |

## What's proved, and what's only tested
These things are proved of every run that ends without a panic. The proofs take the disk's word for
devices and inodes, and count `home` and `./home` as two paths. The first four are about untrimmed paths.
- The list is sorted, has no path twice, and has one path for each object that was found within the
  depth limit. That's the shortest path found, and none is deeper than the limit.
- No folder is given out to the readers twice. Every start, and everything that a reader hands in, is
  considered for the list or goes in the report.
- A path that was considered and lost to another gets a second look, and any problem that this returns
  is in the report.
- The manifest is sorted, has no path twice, and has every path of the list. A `same` line names a listed
  path that was seen with the same device and inode.
- Trimming takes only whole names off the front of a path, never its last one, and leaves no `..` in a
  path that it shortens.
- The whole list, or a line for each entry of the manifest, is printed unless output is lost. Without
  `-0`, no name can add a line to either, or a field to the manifest.
- After a walk, the exit code is 3 if a write failed, 1 if the report has a `can't read`, and otherwise 0.

Three things are checked on every run instead: that no name from the disk is empty or has a slash, that
the walk is finished before anything is printed, and that trimming makes no two listed paths one.

The rest is only tested. That includes:
- Reading the command line, matching patterns, and the other exit codes.
- That the readers find every name and what it leads to, and that each failure becomes a `can't read`.
- That each folder reaches just one reader, that the walk ends, and that any schedule gives one answer.
- Finding loops, going through a folder again under a depth limit, and what the second look decides.
- What the lines of the manifest and the report say, and that the manifest has every other name.
- How many names trimming takes off, which starts stay whole, and the steps for restoring.

The tests compare the program with a plain walk on drawn tangles of links, in many simulated schedules.
They fail each call on the disk in turn, change the tree during the walk, and run the built program on
real trees, which they also restore. Run `stet prove`, and then `stet test --scripts`, to check it all.

## The list and the report
The list is printed when the walk ends, sorted bytewise. An object is a file or a folder, known by its
device and inode. It gets the path found with the fewest components, and a tie goes to the one that
sorts first. A path that has an ASCII control character, or begins with `"`, is quoted as in C.

The report is sorted by path, and has four kinds of line.

| Line | Meaning |
|-|-|
| `loop: PATH -> FOLDER` | PATH leads to the folder that's listed as FOLDER, and from there back to PATH. |
| `link cycle: PATH -> TARGET` | The link leads into links that go round in a circle. It isn't listed. |
| `broken link: PATH -> TARGET` | The link leads to nothing. It isn't listed. |
| `can't read: PATH: REASON` | PATH, or what's below it, may be missing from the list. |

When the walk ends, treewalk takes a second look at each name that it took for another. If the two no
longer lead to one object, as after a file was saved or a link repointed, the name that isn't listed
gets a `can't read` that gives the other path, unless it's gone. A file that's made after its folder was
read belongs to the next walk.

## Patterns
A pattern is a shell glob, with `**` and `{a,b}`. With no slash it's matched against each name, and
otherwise against the whole untrimmed path, as in `demo/a/*.o` or `**/a/*.o`. A pattern skips paths and
not objects, so a file that a link also leads to can still be listed by that name.

A leading `./` is ignored, on both the pattern and the path. A leading `/` isn't, so `/a/b` is only for
absolute paths, `a/b` only for relative ones, and `**/a/b` for either. A run of slashes counts as one,
even in `{a/,c}/b`, and `\/` is a slash like any other. A pattern that ends in a slash is refused.

## The manifest
The list drops an object's other names, and the manifest keeps them. It has one line for each path in the
list, each start, and each unskipped name in a folder that was read, under the path that it's read by.

    $ ../out/treewalk --manifest --follow --skip '*.o' demo 2>/dev/null
    folder	demo	read
    folder	demo/a	read
    same	demo/a/b	demo/short
    same	demo/a/up	demo
    broken	demo/bad	gone
    folder	demo/short	read
    file	demo/short/file	0

A line is KIND, PATH and DETAIL, with a tab between them, and lines are sorted by PATH. PATH and
DETAIL are quoted as in the list. With `-0`, each of the three ends in a NUL, and none is quoted. A
path gets the first row that fits it.

| KIND | The path | DETAIL |
|-|-|-|
| `folder` | is listed for a folder | `read`, or `failed` if reading it failed, or `limit` if the depth limit kept it from being read |
| `file` | is listed for a regular file | its size in bytes, or one of the sizes seen if it was being written |
| `special` | is listed for a pipe, socket or device | `-` |
| `link` | is listed for a link that isn't followed | the link's text |
| `same` | leads to what's listed by another path, even if it closes a loop | that listed path |
| `broken` | is reported as a broken link | the link's text |
| `cycle` | is reported as a link cycle | the link's text |
| `unreadable` | is reported with `can't read` | `-` |

A name that fails its second look is `unreadable`, or has no line if it's gone. A link whose text can't
be read is `unreadable` too. Each such line has a `can't read` and makes the exit code 1. Otherwise the
report and the exit code are the same as without `-m`.

### Restoring
To restore a `same` line, look up DETAIL's own line, which is never `same`. Don't copy anything, but give
what was restored at DETAIL another name:
- If DETAIL is a `folder`, make PATH a symbolic link to it, as with `ln -sr DETAIL PATH`.
- Otherwise make PATH a hard link to it, as with `ln -P DETAIL PATH`. Under `-L`, PATH may have been
  a symbolic link, which the manifest doesn't tell apart.

Starting folders that overlap can give one name two lines, as `./home` and `home`, or put lines below
a link or a `same`. So work out `.` and `..` from each path's text, put it below the restore's folder,
leave alone a PATH that's already there, and go in this order. It works with `-t` or without, and never
writes through a link's own text.
1. Make the restore's folder, and then each `same` for a folder, each `folder`, and the parent of every
   other line. Before each, make the one above it in the same way, and before a `same`, its DETAIL too.
   A `same` is a plain folder if a `folder` line has its place, or if its DETAIL can't be made without it.
2. Make each `file` and `special`.
3. Make each `link`, `broken` and `cycle`.
4. Make the other `same` lines. If DETAIL is a `link` whose place was taken, make a link with its text.

[examples/restore_manifest.py](examples/restore_manifest.py) has these steps as a Python function.

## Trimming
With `-t`, each path is printed from the last name of its starting folder on, as a copy would name
it. So the manifests of `snap/monday/home` and `snap/tuesday/home` can be compared.

    $ ../out/treewalk --trim --skip '*.o' demo/a
    a
    a/b
    a/b/file
    a/up

It applies to the list, and in a manifest to PATH and to a `same` line's DETAIL. Lines are sorted and
quoted as they stand after trimming. A link's text is never changed, and the report, the patterns and the
choice of each object's path all go by whole paths.

Starts that would clash keep their whole paths, with no warning. So `-t a/home b/home zone/etc` prints
`a/home`, `b/home` and `etc`, with what's below them.

## Time and memory
The list is held in memory. On four cores, a million separate files in the cache took about 1.1 s and
190 MB, or 275 MB with a depth limit. Their manifest took about 2 s and 445 MB. Trimming added under half
a second, and nothing to the peak of memory.

Trees of hard links cost more, because every second name gets a second look. Ten snapshots that shared
100,000 files took 3.8 s and 293 MB. The second look is slower still in a very deep tree.

## Limits
- A folder that's moved during the walk can be missed under both names, with exit code 0. Only a tree
  that doesn't change, such as a snapshot, is sure to be listed whole.
- Under `-L`, a broken link whose text has a name of over 255 bytes gets a `can't read`. So can a cycle
  whose links' texts add up to about 4,096 bytes.
- Under `-L`, a second name about 4,000 bytes down can get a `can't read` if its link passes through a
  folder that can only be searched.
- A link on a starting folder's own path may be restored as what it leads to.
- A restore works out `..` from the text. So a start with `..` after a link can land on another start's
  files, even without `-t`.

## Rare cases
[NOTES.md](NOTES.md) has the rules that always hold, and the cases that are rarer than these.

**A folder can have several paths.** What it holds is found under its listed path, so if `lib-old` is a
link to `lib`, the list has `lib/x` and not `lib-old/x`. Under a depth limit, it's also found from any
start that reaches the folder with more depth to spare, and such a path has a line in the manifest only
if it's listed. A folder that's listed at the limit but read by another path is `read` or `failed`.

**A link can be both a start and a name in another start.** `treewalk home home/data` follows the link
`home/data` and no others. That path is printed once, and stands for both the link and what it leads to.
Its line in the manifest is for what it leads to, and any other name of that link is then `link`.

**A pattern with a slash sees only the paths that are found.** If `site/current` links to `releases/v2`,
then `treewalk --follow site` reads that folder only as `site/current`. So `site/releases/v2/cache` doesn't
keep out `site/current/cache`, while `site/current/cache` leaves that folder out under both names. It also
shows under a depth limit, if `r/link` and `z/z/z` lead to `x/y`:
- A folder that's listed at the limit may be read by a longer path, and patterns see that one. So
  `treewalk -L -d 1 -s r/link/a r x/y` lists `x/y/a`.
- Adding a start can bring a pattern into play. `treewalk -L -d 2 -s x/y/c r z/z/z` lists `z/z/z/c/d`,
  but with `x/y` as a third start, that's left out under every name, with exit code 0.

**Some starts are trimmed in their own way.**
- Nothing is trimmed for a start that's `/`, or whose last name is `.` or `..`. One that's a file, or is
  missing, is trimmed like any other.
- If a path begins with several starts, name for name, the shortest of them counts. One doesn't count for
  a path that has `..` after it, so `-t snap/home snap/home/../../mnt/disk` prints `home` and `disk`.
- Two spellings of one folder, as in `-t snap/home ./snap/home`, both become `home` and share its lines.
- It's a clash if trimming would bring two objects to one place in a restore. So `old/home` stays whole
  beside `home/.` or `home/sub/..`, and beside `.` if that has its own `home`. `/srv` and `srv` are one
  place, since a restore puts both below its folder.
