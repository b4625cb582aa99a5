# Reviews

## 2027-01-07, after `--trim` (facecab)
Two bugs were seen in the built program.

### 1. A trimmed manifest can't always be restored as README.md says
Let `snap/home/data/photo` be the only file, and run `treewalk -t -m -d 1 snap/home ./snap/home/data`.
It exits with 0, and prints:

    same	data	home/data
    file	data/photo	1
    folder	home	read
    folder	home/data	read

**The right answer:** README.md's steps under "To restore a `same` line" bring back the photo. They're
given for overlapping starts, restoring is what the ticket wants `-t` for, and they work on this input
without `-t`.

**What happened:** in the order given, `data` becomes a link to `home/data`, which isn't there yet, and
the photo's only line comes next. `cp` fails with "No such file or directory", and `restore` in
test/restore.py stops with `FileExistsError`. The photo isn't restored.

It needs no depth limit, and can leave a wrong tree. With the one file `snap/home/data/old/scans/p`, take
the manifest from `-t -m snap/home ./snap/home/data ./snap/home/data/old/scans`. The steps make
`home/data/old/scans` a link to itself in place of the folder, and `p` can't be restored. On drawn trees
where such a folder was empty, the restore gave no error at all.

Of 2,500 drawn trees, each with three overlapping starts, 196 failed to restore with `-t`, and none
without it. (`restore` copies from PATH, so for these runs it was made to write a stand-in file.)

### 2. A file that's saved during the walk can be left out, with no report and exit 0
On ext4, make 300 files `t/f0` to `t/f299`. Keep saving each in turn as an editor or rsync does: write
`t/.fN`, wait 0.3 ms, and rename it to `t/fN`. Meanwhile run `treewalk t` over and over.

**The right answer:** every `t/fN` is there the whole time, so each is listed, or has a `can't read` and
exit 1. README.md says that when files are saved or moved, "only one of the two is listed, and the other
gets a `can't read`". It and rule 11 of NOTES.md say that such a name is never `same`.

**What happened:** 69 of 10,159 runs exited with 0 and left out a file that they didn't report. One such
list had `t/.f99`, which was gone by then, and no `t/f99`. With `-m`, 78 of 10,159 runs exited with 0 and
had a line such as `same t/f40 t/.f40`, so a backup would copy from a name that's gone. About 1,900 runs
of each kind did give a `can't read` and exit 1.

NOTES.md excuses two files that show the same change time. Here it's one file that's renamed, and two
plain `lstat` calls around the rename often show one change time for both names. If the excuse is meant
to cover that, README.md's promise and rule 11 say too much.

### Gaps for the owner to decide
- **Two different files can land in one place in a restore,** with no warning. NOTES.md asks about
  `-t . ../old/home`. So it is with `-t -m old/home home/.`, which gives `file home/note 6` and
  `file home/./note 4`, and with `-t -m old/home home/sub/..`. The restore's steps leave alone a PATH
  that's already there, so one of the two is lost. Without `-t` they stay apart.
- **Trimming can make a path climb out of the restore's folder.** `-t snap/home snap/home/../../mnt/disk`
  prints `home/../../mnt/disk`, by the rule that the shortest start counts. The whole path stays inside.
- **Starts that clash stay whole with no message.** `-t z/mon/home z/tue/home z/mon/x` prints `x`,
  `z/mon/home` and `z/tue/home`. But if one `home` is missing, the other is printed as `home`. So one
  day's manifest may not match the next, and a script isn't told why.

### What was tried, and held
- About 38,000 drawn command lines on real trees with links, hard links, limits and skipped names, and
  up to five starts that were relative, absolute, missing or ended in dots. The list was compared with a
  search of the disk, and `-t` and `-t -m` with trimming the whole output. The number of readers and
  the order of the starts changed nothing.
- Drawn patterns against bash, by name and by path; names that aren't UTF-8; a link's text of 4,080
  bytes; links through a file; a 15 TiB sparse file; and dates in 1901 and 2400.
- A full or closed output, output into the walked tree, and the list fed back in as starts.
- Appending to linked files during walks, and saving by a temporary name that sorts after the real one.
- 1.1 million files in one folder (2 to 3 s), 40,000 starts with one last name or in a chain of clashes
  (under 1 s), 80,000 links in loops (2 s), and a tree 10,000 deep (9 s).

Folders closed by their permissions weren't tried, since the review ran as root.
