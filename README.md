# treewalk

Lists each file and folder in some trees exactly once, even if links lead in circles or to other
disks. Several readers list folders in parallel, and the output is the same whichever is fastest.

    stet release -o out/treewalk
    out/treewalk [options] FOLDER...

| Option | Meaning |
|-|-|
| `-L`, `--follow` | Follow symbolic links. Otherwise a link is listed itself, and its target isn't looked at. |
| `-d`, `--max-depth N` | List nothing more than N levels below a starting folder. |
| `-s`, `--skip PATTERN` | Don't list or enter what matches. It can be repeated. |
| `-j`, `--readers N` | Read N folders at once, from 1 to 255. The default is one for each core. |
| `-0`, `--null` | End each path with a NUL byte, and quote none. Use this in scripts. |
| `-m`, `--manifest` | Print [a manifest](#the-manifest), with every name and what it is, in place of the list. |
| `-t`, `--trim` | Print each path [from the last name of its starting folder on](#trimming). |

    $ mkdir -p tmp/demo/a/b && cd tmp && touch demo/a/b/file demo/a/x.o
    $ ln -s a/b demo/short && ln -s .. demo/a/up && ln -s gone demo/bad
    $ ../out/treewalk --follow --skip '*.o' demo
    demo
    demo/a
    demo/short
    demo/short/file
    loop: demo/a/up -> demo
    broken link: demo/bad -> gone

**The list** goes to standard output when the walk ends, sorted bytewise. An object, known by its
device and inode, gets the path found with the fewest components, and a tie goes to the one that
sorts first. What a folder holds is found under the folder's own listed path, so if `lib-old` is a
link to `lib`, the list has `lib/x` and not `lib-old/x`. Under a depth limit, it's also found from any
starting folder that reaches the folder with more depth to spare. A path that has an ASCII control
character, or begins with `"`, is quoted as in C.

No path is printed twice. A link that's given as a starting folder is always followed, so
`treewalk home home/data` follows the link `home/data` and no others. That path is printed once, and
stands for both the link and what it leads to.

**A pattern** is a shell glob, with `**` and `{a,b}`. With no slash it's matched against each name,
and otherwise against the whole path as it's printed without `-t`, as in `demo/a/*.o` or `**/a/*.o`. A
leading `./` is ignored, on both. A leading `/` isn't: `/a/b` is only for absolute paths, `a/b` only
for relative ones, and `**/a/b` for either. A run of slashes counts as one, even if braces bring them
together, as in `{a/,c}/b`, and `\/` is a slash like any other. A pattern that ends in a slash is
refused. A pattern skips paths and not objects, so a file that a link also leads to can still be listed
by that name.

A pattern with a slash sees only the paths that are found, which sets two limits. If `site/current`
links to `releases/v2`, then `treewalk --follow site` reads that folder only as `site/current`, so:
- The pattern `site/releases/v2/cache` doesn't keep out `site/current/cache`.
- The pattern `site/current/cache` leaves that folder out under both names.

A name that's skipped under the path that its folder is read by is skipped under that folder's other
paths, and one that's skipped under any other path may be. Whatever a pattern leaves out lies at or
below a path that it matches. This shows under a depth limit, if `r/link` and `z/z/z` lead to `x/y`:
- A folder that's listed at the limit may be read by a longer path, and patterns see that one. So
  `treewalk -L -d 1 -s r/link/a r x/y` lists `x/y/a`.
- Adding a starting folder can bring a pattern into play. `treewalk -L -d 2 -s x/y/c r z/z/z` lists
  `z/z/z/c/d`, but with `x/y` as a third start, that's left out under every name, with exit 0.

**The report** goes to standard error, sorted by path.

| Line | Meaning |
|-|-|
| `loop: PATH -> FOLDER` | PATH leads to the folder that's listed as FOLDER, and from there back to PATH. |
| `link cycle: PATH -> TARGET` | The link leads into links that go round in a circle. It isn't listed. |
| `broken link: PATH -> TARGET` | The link leads to nothing. It isn't listed. |
| `can't read: PATH: REASON` | PATH, or what's below it, may be missing from the list. |

A name is taken for another only if the two still lead to one object when the walk ends, so each
second name is looked at again then. If they don't, as after a file was saved or a link repointed,
the name that isn't listed gets a `can't read`, saying which path it was taken for, unless it's gone.
A file that's made after its folder was read belongs to the next walk.

The report has three limits:
- A folder that's moved during the walk can be missed under both names. Only a tree that doesn't change,
  such as a snapshot, is sure to be listed whole.
- Under `-L`, a broken link whose text has a name of over 255 bytes gets a `can't read`. So can a cycle
  whose links' texts add up to about 4,096 bytes.
- Under `-L`, a second name about 4,000 bytes down can get a `can't read` if its link passes through a
  folder that can only be searched.

The exit code is 0 if the list is complete, within the first of those limits, whatever loops and broken
links there are. It's 1 after a `can't read`, 2 for a wrong command line, and 3 if output was lost. If
the list's reader goes away, as with `| head`, it's 141, and if the report's does, it's 3. It's 102 if
memory runs out, or if the limit on open files is too low to start the readers.

The list is held in memory. On four cores, a million cached files took about 1 s and 190 MB, or 275 MB
with a depth limit. Their manifest took about 2 s and 445 MB. Trimming added under half a second, and
nothing to the peak of memory. Where half of the million were second names, looking at those again
added 2 s, and more in a very deep tree.

## The manifest
The list drops an object's other names. With `-m` there's one line for each path in the list, each
starting folder, and each unskipped name in a folder that was read, under the path that it's read by.

    $ ../out/treewalk --manifest --follow --skip '*.o' demo 2>/dev/null
    folder	demo	read
    folder	demo/a	read
    same	demo/a/b	demo/short
    same	demo/a/up	demo
    broken	demo/bad	gone
    folder	demo/short	read
    file	demo/short/file	0

A line is KIND, PATH and DETAIL, with a tab between them, and lines are sorted by PATH. PATH and
DETAIL are quoted as in the list. With `-0`, each of the three ends in a NUL, and none is quoted. A
path gets the first row that fits it.

| KIND | The path | DETAIL |
|-|-|-|
| `folder` | is listed for a folder | `read`, or `failed` if reading it failed, or `limit` if the depth limit kept it from being read |
| `file` | is listed for a regular file | its size in bytes |
| `special` | is listed for a pipe, socket or device | `-` |
| `link` | is listed for a link that isn't followed | the link's text |
| `same` | leads to what's listed by another path | that listed path |
| `broken` | is reported as a broken link | the link's text |
| `cycle` | is reported as a link cycle | the link's text |
| `unreadable` | is reported with `can't read` | `-` |

- A link that closes a loop is `same`, like any other name.
- A folder that's listed at the depth limit but read by another path is `read`, or `failed`. A path
  that's found only by going through a folder again, with more depth to spare, has a line only if it's
  listed.
- Where a listed path stands for both a link and what it leads to, its line is for what it leads to.
  Any other name of that link is then `link`.
- A name that was taken for another, and no longer leads to the same object, is `unreadable`, with a
  `can't read` and exit 1, or has no line if it's gone. A link whose text can't be read is `unreadable` too.
- If a file is written during the walk, its size is one of those that were seen.

Otherwise the report and the exit codes are the same as without `-m`.

**To restore a `same` line,** look up DETAIL's own line, which is never `same`. Don't copy anything,
but give what was restored at DETAIL another name:
- If DETAIL is a `folder`, make PATH a symbolic link to it, as with `ln -sr DETAIL PATH`.
- Otherwise make PATH a hard link to it, as with `ln -P DETAIL PATH`. Under `-L`, PATH may have been
  a symbolic link, which the manifest doesn't tell apart.

Starting folders that overlap can give one name two lines, as `./home` and `home`, or put lines below
a link or a `same`. So work out `.` and `..` from each path's text, put it below the restore's folder,
leave alone a PATH that's already there, and go in this order. It works with `-t` or without, and never
writes through a link's own text.
1. Make the restore's folder, and then each `same` for a folder, each `folder`, and the parent of every
   other line. Before each, make the one above it in the same way, and before a `same`, its DETAIL too.
   A `same` is a plain folder if a `folder` line has its place, or if its DETAIL can't be made without it.
2. `file` and `special`.
3. `link`, `broken` and `cycle`.
4. The other `same` lines. If DETAIL is a `link` whose place was taken, make a link with its text.

`restore` in test/restore.py does this. A restore has two limits:
- A link on a starting folder's own path may be restored as what it leads to.
- A restore works out `..` from the text. So a start with `..` after a link can land on another start's
  files, even without `-t`.

## Trimming
With `-t`, each path is printed from the last name of its starting folder on, as a copy would name
it. So the manifests of `snap/monday/home` and `snap/tuesday/home` can be compared.

    $ ../out/treewalk --trim --skip '*.o' demo/a
    a
    a/b
    a/b/file
    a/up

- It applies to the list, and in a manifest to PATH and to a `same` line's DETAIL. A link's text is
  never changed, and the report keeps whole paths, so that what it names can be found.
- Lines are sorted, and paths are quoted, as they stand after trimming.
- If a path begins with several starting folders, name for name, the shortest of them counts.
  One doesn't count for a path that has `..` after it, so `-t snap/home snap/home/../../mnt/disk`
  prints `home` and `disk`.
- Nothing is trimmed for a starting folder that's `/`, or whose last name is `.` or `..`. One that's a
  file, or is missing, is trimmed like any other.
- The walk is the same. Patterns, and the choice of each object's path, go by whole paths.

**Starting folders that would clash keep their whole paths,** since no path may be printed twice and
nothing may be left out. `-t a/home b/home zone/etc` prints `a/home`, `b/home` and `etc`, with what's
below them, and gives no warning. Two spellings of one folder, as in `-t snap/home ./snap/home`, are
both trimmed to `home` and share its lines.

It's also a clash if trimming would bring two objects to one place, with `.` and `..` worked out from
each path's text. So `old/home` stays whole beside `home/.` or `home/sub/..`, and beside `.` if that has
its own `home`. `/srv` and `srv` are one place, since a restore puts both below its folder. NOTES.md has the rarer cases.

## What's proved, and what's tested
The proofs are about runs that end, and that don't panic. These limits apply to all of them:
- They take the disk's word for devices and inodes.
- Two paths count as different if their bytes differ. So `home` and `./home` are two paths, though a
  restore puts them in one place. That trimming brings no two objects to one place is only tested, as
  are the steps for restoring.
- That a valid command line starts a walk with the options that it gives, `-0` included, is only tested.

Unless a row mentions trimming, it's about paths as they are without `-t`.

| What's proved | Where the proof stops |
|-|-|
| **One path each.** The list has one path for each object that was found within the depth limit, and no others. It's sorted, and has no path twice. | Working out which object a name leads to is only tested. |
| **The shortest.** No other path that was found for the object within the limit has fewer names, or has as many and sorts before it. | That the right paths are found, and the same ones under any schedule, is only tested. |
| **The depth limit.** Each path begins with the names of a starting folder that you gave, and has no more names after those than the limit. | That a name from the disk isn't empty and has no slash is checked at run time. |
| **No folder is read twice.** No folder is given out to the readers twice. A reader lists only the folder that it was given, once, after checking its device and inode. | That each folder given out reaches just one reader, unchanged, is only tested. So is that the walk ends. |
| **Nothing that's found is dropped.** Every starting folder, and every name and problem that a reader hands in, is considered for the list or goes in the report. The walk isn't finished until each folder found with depth to spare has been given to a reader. | That the walk is finished before anything is printed is checked at run time. That a reader hands in every name that isn't skipped, and that a folder reached again with more depth left gets that depth, are only tested. |
| **A second look.** Each path that was considered for the list, and lost to another, is given a second look after the walk, along with the listed one. Any problem that this returns is in the report. | What the look does, and so that it tells rightly whether they're one object or the name is gone, is only tested. So are the looks for a folder that was gone through by a second path. A file that's only found again that way gets no look of its own. |
| **What's printed** is the whole list in order, or with `-m` a line for each entry of the manifest, with trimming only under `-t`. The report gets a line for each thing in it. This holds unless output is lost. | What the printed lines of the manifest and the report say is only tested, even that they show the right path. So are finding the loops, and the report's order. |
| **Quoting.** Without `-0`, a path in the list has no ASCII control character, and can be read back, so different paths never get the same line. | That the manifest and the report quote in the same way is only tested. |
| **One line each.** The manifest is sorted, and has no path twice. It has every path of the list, and none of them as `same`. Any other name that the walk recorded loses its line only if it's among those that the second look gave as gone. | That the walk records every start and name, and that those names really are gone, are only tested. So are each line's kind and detail, and that they're the same under any schedule. |
| **A `same` line** names a listed path, which isn't `same`. The walk saw both paths with the device and inode of the object that the listed one describes. | That they still lead to one object when the walk ends is only tested. |
| **No name can add a line or a field** to the manifest: without `-0`, each line has two tabs and one newline. | With `-0`, this is only tested. |
| **Trimming** takes only whole names off the front of a path, and never its last one. A path that it shortens has no `..` left. | How many names it takes off, if any, and which starts stay whole, are only tested. |
| **The trimmed list** is sorted, and has each path of the list, trimmed, and no others. | That no two paths become one is checked on every run. If two would, their starting folders stay whole. |
| **The trimmed manifest** is sorted, and has no path twice. Each path of the list keeps its own line. Any other path keeps its line, or shares that of one that's trimmed to the same path. A `same` line's DETAIL is trimmed too, and no other detail changes. | That paths share a line only under two spellings of one start, and which line they get, are only tested. |
| **The exit code** after a walk is 3 if a write failed, or else 1 if the report has a `can't read`, or else 0. | That each failure on the disk becomes a `can't read` is only tested, as are 2 and 141. |

Patterns are only tested too. The tests:
- Compare the whole program with a plain walk, on drawn tangles with several starting folders, depth
  limits, patterns, link cycles, and names such as `lib` and `lib-old`. Without a pattern that has a
  slash, the plain walk is in turn compared with a search of every path.
- Double each slash in those patterns and starting folders in turn, and expect the same output. Compare
  patterns whose slashes are doubled or escaped with a plain matcher.
- Check on those tangles that whatever a pattern leaves out lies at or below a path that it matches.
- Check at every step of simulated schedules that no inode was read twice, on those tangles too.
- Fail each call on the disk in turn, lose the output, and give different disks the same inodes.
- Save, move or write files before a drawn call on the disk, and look for names that go missing.
- Change what four names lead to, before a drawn call on the disk, and check that a name is only taken
  for one that leads to the same object when the walk ends.
- Pass an inode between files, folders and links before each call on the disk, and fail the second
  look at a name whose inode was passed on.
- Compare the manifest with a model of its table, on those tangles and schedules, and check its lines
  while the tree changes, a call on the disk fails or a link's text is refused.
- Compare `-t` with trimming the output of a run without it, on those tangles, with starts that clash
  or are spelled in several ways.
- Run the built program on real trees, with 1 to 255 readers, and with second names that lie beyond
  the system's limits on a path.
- Check manifests of drawn trees against the real disk, and restore them. Restore them trimmed too,
  with starts that overlap, clash or have dots, and compare what comes back.
