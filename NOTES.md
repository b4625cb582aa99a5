# Notes

## Open questions
- **Which path do patterns see in a folder whose listed path is at the depth limit?** Rule 2 says the
  listed one. But such a folder is read by a longer path from another starting folder, and patterns
  see that one. If `r/link` leads to `x/y`, then `treewalk -L -d 1 -s r/link/a r x/y` lists `x/y/a`,
  and `-s x/y/a` leaves it out even if a third starting folder leads to `x/y`. That's kept for now,
  since a pattern sees only the paths that are found. Should rule 2 say "the path that it's read by"?
- **Should a pattern that stops one starting folder stop another with the same depth to spare?** It
  does now, since only the first of them goes on through a folder. If `z/z/z` also leads to `x/y`, then
  `-L -d 2 -s x/y/c r z/z/z` lists `z/z/z/c/d`, but adding `x/y` as a start leaves it out, with exit 0.
- **Should a file that takes over another's inode during the walk be listed?** The spec knows an
  object by its device and inode, so for now only one of the two is, and the other is reported with
  exit 1. Listing both would suit backups of a busy tree, but might list one file twice.

## Rules that must always hold
1. No file or folder is listed twice, however many names it has.
2. Nothing is left out silently: what's within the depth limit and isn't skipped is listed, or the
   run says what it couldn't read and exits with 1. A name that's skipped under its folder's listed
   path is skipped under that folder's other paths too.
3. Each one is listed by the shortest path found, and a tie goes to the path that sorts first bytewise.
4. The output is the same however many readers there are, and whichever of them is fastest.
5. No folder is read twice, so the walk ends whatever the links do.
6. No path deeper than the limit is listed.
7. No path is listed twice, whatever the starting folders and options. Where a link and what it leads
   to would have the same path, that path stands for both. Where their paths differ, both are listed.
8. Doubling any slash in a pattern or a starting folder changes nothing about what's listed.

## Other rules
- Components are the names in the whole path as it's printed, including those of the starting folder,
  and `.` and `..` are names too. Depth is counted from the starting folder, which is at depth 0.
- A starting folder is followed if it's a link, even without `--follow`, and is never skipped. If
  it's a file, it's listed. Its doubled and trailing slashes are dropped.
- With a depth limit, each starting folder gets its whole depth. If a folder's shortest path comes
  from another starting folder and runs into the limit, what's deeper is listed by the longer path,
  and the folders on that path may be listed under other names. Every path from the starting folder
  with more depth to spare counts as found, so if `r/lib-old` links to `lib`, `-L -d 5 r r/lib-old`
  lists `r/lib` and `r/lib-old/x`.
- A name that's removed during the walk may be left out with no report. A folder that's removed or
  replaced after it was found, and before it's read, is listed and reported as unreadable.
- If an inode's change time differs between two of its names, both are looked at again after the
  walk. The one that isn't listed is reported as unreadable, unless it's gone or they still lead to
  one object. If the disk shows the same change time for two files, they're taken for one.
- A listed path may be longer, or pass through more links, than the system accepts in one call. A
  link that's more than about 4,096 bytes down a path of real folders can't be followed, and is
  reported as unreadable.
- A link is reported as unreadable if it isn't a cycle but takes more than the system's 40 links to
  follow. The links in its starting folder's path count too, and so do those on the way to a folder
  that can't be reached from `/`. A cycle that takes more than 100 links to close is reported so too.
- Each reader keeps a few files open. If the limit on open files is too low for `--readers`, as 256 is
  for 255, the run stops with exit code 102, or reports the folders that it couldn't open.
