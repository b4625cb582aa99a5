# Reviews
The findings of both reviews below have been fixed, or settled by the owner as limits in README.md.

## 2027-01-07, after `--trim` (facecab)
Two bugs were seen in the built program.

### 1. A trimmed manifest can't always be restored as README.md says
Let `snap/home/data/photo` be the only file, and run `treewalk -t -m -d 1 snap/home ./snap/home/data`.
It exits with 0, and prints:

    same	data	home/data
    file	data/photo	1
    folder	home	read
    folder	home/data	read

**The right answer:** README.md's steps under "To restore a `same` line" bring back the photo. They're
given for overlapping starts, restoring is what the ticket wants `-t` for, and they work on this input
without `-t`.

**What happened:** in the order given, `data` becomes a link to `home/data`, which isn't there yet, and
the photo's only line comes next. `cp` fails with "No such file or directory", and `restore` in
test/restore.py stops with `FileExistsError`. The photo isn't restored.

It needs no depth limit, and can leave a wrong tree. With the one file `snap/home/data/old/scans/p`, take
the manifest from `-t -m snap/home ./snap/home/data ./snap/home/data/old/scans`. The steps make
`home/data/old/scans` a link to itself in place of the folder, and `p` can't be restored. On drawn trees
where such a folder was empty, the restore gave no error at all.

Of 2,500 drawn trees, each with three overlapping starts, 196 failed to restore with `-t`, and none
without it. (`restore` copies from PATH, so for these runs it was made to write a stand-in file.)

### 2. A file that's saved during the walk can be left out, with no report and exit 0
On ext4, make 300 files `t/f0` to `t/f299`. Keep saving each in turn as an editor or rsync does: write
`t/.fN`, wait 0.3 ms, and rename it to `t/fN`. Meanwhile run `treewalk t` over and over.

**The right answer:** every `t/fN` is there the whole time, so each is listed, or has a `can't read` and
exit 1. README.md says that when files are saved or moved, "only one of the two is listed, and the other
gets a `can't read`". It and rule 11 of NOTES.md say that such a name is never `same`.

**What happened:** 69 of 10,159 runs exited with 0 and left out a file that they didn't report. One such
list had `t/.f99`, which was gone by then, and no `t/f99`. With `-m`, 78 of 10,159 runs exited with 0 and
had a line such as `same t/f40 t/.f40`, so a backup would copy from a name that's gone. About 1,900 runs
of each kind did give a `can't read` and exit 1.

NOTES.md excuses two files that show the same change time. Here it's one file that's renamed, and two
plain `lstat` calls around the rename often show one change time for both names. If the excuse is meant
to cover that, README.md's promise and rule 11 say too much.

### Gaps for the owner to decide
- **Two different files can land in one place in a restore,** with no warning. NOTES.md asks about
  `-t . ../old/home`. So it is with `-t -m old/home home/.`, which gives `file home/note 6` and
  `file home/./note 4`, and with `-t -m old/home home/sub/..`. The restore's steps leave alone a PATH
  that's already there, so one of the two is lost. Without `-t` they stay apart.
- **Trimming can make a path climb out of the restore's folder.** `-t snap/home snap/home/../../mnt/disk`
  prints `home/../../mnt/disk`, by the rule that the shortest start counts. The whole path stays inside.
- **Starts that clash stay whole with no message.** `-t z/mon/home z/tue/home z/mon/x` prints `x`,
  `z/mon/home` and `z/tue/home`. But if one `home` is missing, the other is printed as `home`. So one
  day's manifest may not match the next, and a script isn't told why.

### What was tried, and held
- About 38,000 drawn command lines on real trees with links, hard links, limits and skipped names, and
  up to five starts that were relative, absolute, missing or ended in dots. The list was compared with a
  search of the disk, and `-t` and `-t -m` with trimming the whole output. The number of readers and
  the order of the starts changed nothing.
- Drawn patterns against bash, by name and by path; names that aren't UTF-8; a link's text of 4,080
  bytes; links through a file; a 15 TiB sparse file; and dates in 1901 and 2400.
- A full or closed output, output into the walked tree, and the list fed back in as starts.
- Appending to linked files during walks, and saving by a temporary name that sorts after the real one.
- 1.1 million files in one folder (2 to 3 s), 40,000 starts with one last name or in a chain of clashes
  (under 1 s), 80,000 links in loops (2 s), and a tree 10,000 deep (9 s).

Folders closed by their permissions weren't tried, since the review ran as root.

## 2027-01-07, a second look at the same code (4ad50e9)
This looked where the review above didn't, and its two bugs are still open. Three more were seen in the
built program. The first can lose data. The other two are false alarms on rare input.

### 1. With `-L`, a link that's moved or repointed during the walk hides a tree, with exit 0
Make the files `rel/v1/lib/only1`, `rel/v2/lib/only2` and `rel/v3/lib/only3`. Link `site/current` to
`rel/v2`, and `site/old/last/previous` to `rel/v1`. Put 200,000 empty files in `site/big`, so that the walk
takes a while. Start `treewalk -m -L site`, and 0.1 s later do as a deploy does: point `current` at `v3`,
and then `previous` at `v2`, each by renaming a new link over it.

**The right answer:** both names are there the whole time, and never lead to one folder at any moment. So
both are listed, or one gets a `can't read` and the exit code is 1. README.md promises that when an inode
passes from one name to another, and rule 11 of NOTES.md says that such a name is never `same`.

**What happened:** 10 runs of 10 exited with 0 and an empty report, and had these lines:

    file	site/current/lib/only2	2
    same	site/old/last/previous	site/current

Without `-m`, `previous` isn't listed at all. A backup is told to copy `site/current/lib/only2`, which
isn't there, and has nothing else of either link's files. A restore makes `previous` a name for `current`.

With links whose texts are absolute, `mv site/current site/old/last/previous` and a new `current` do the
same. Without `-L`, that move does get a `can't read` and exit 1.

NOTES.md excuses two files that show the same change time. Unlike bug 2 above, this needs no luck with
the clock: it happened on every run. If the excuse is meant to cover every followed link, README.md's
promise and rule 11 say too much.

### 2. A broken link whose text has a name of over 255 bytes is called unreadable
Run `mkdir t; ln -s $(printf 'x%.0s' {1..256}) t/b; treewalk -m -L t`. A name of 90 Chinese characters
does it too, as a link that was copied from another system could have.

**The right answer:** `broken link: t/b -> xxx…`, a `broken` line with the text, and exit 0, as for 255
bytes. The link leads to nothing, and README.md gives 0 for a complete list "whatever loops and broken
links there are".

**What happened:** `can't read: t/b: the path or the operation is invalid`, the line `unreadable t/b -`,
and exit 1. So every backup of that tree fails, and the link can't be restored.

### 3. A cycle of well under 100 links can be called unreadable
In `r`, make 60 folders with names of 64 bytes, as hashes are. Give each a link `l` with the text
`../NEXT/l`, where NEXT is the next folder, and the last leads to the first. Run `treewalk -L r`.

**The right answer:** 60 `link cycle` lines and exit 0. NOTES.md excepts only a cycle of more than 100
links, or a link about 4,096 bytes down, and no path here has even 100 bytes.

**What happened:** 60 lines of `can't read: …: the path or the operation is invalid`, and exit 1. So it is
with 20 folders whose names have 200 bytes. With 100 folders and names of 5 bytes, the answer is right.

### Gaps for the owner to decide
- **A folder that's moved during the walk can be missed under both names.** In the tree of bug 1, run
  `treewalk site`, and 0.1 s later `mv site/old/last/photos site/photos`. In 10 runs of 10, with `-m` or
  without, nothing of `photos` was printed or reported, and the exit code was 0. NOTES.md allows it, as one
  name removed and another made. But README.md says that 0 means the list is complete, and that one of a
  moved file's two names is listed. It could say that only a snapshot is sure to be listed whole.

### What was tried, and held
- Folders that can't be read, searched or either, as starts, below starts and behind links, with `-L`,
  `-m` and `-d`. The program ran as root, without the two capabilities that override permissions.
- The report and the manifest of 10,000 drawn trees under `-L`, against a search of the disk, with limits,
  skipped names, overlapping starts, and links' texts with dots and trailing slashes. Each broken link and
  cycle was reported once, each reported loop was real, and no loop was left unreported.
- Odd command lines: empty starts, `-`, `--`, `~`, `a/./b`, and repeated, joined or huge values. Patterns
  with ranges, `..`, `./`, escapes, and bytes that aren't UTF-8.
- Paths of 9,000 bytes or more, with names of many lengths or that aren't UTF-8, and `-L /sys/class`.
- Signals during the walk and the printing, a non-blocking pipe, one core for 255 readers, and low limits
  on open files, memory, stack and the output's size. No run that was cut short exited with 0.
- 1,000 patterns on 510,000 paths: 2 to 4 s, or 12 s for patterns like `**/cache1/**`, and 0.7 s with none.

Bind mounts and network disks weren't tried, since the review could mount nothing.
