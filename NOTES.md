# Notes

## Open questions
- Is `/srv` the same place as `srv` for a clash? The ticket doesn't say, but a restore into one folder
  puts them together, so `-t /srv/. /old/srv` keeps `/old/srv` whole.

## Rules that must always hold
1. No file or folder is listed twice, however many names it has.
2. Nothing is left out silently: what's within the depth limit and isn't skipped is listed, or the
   run says what it couldn't read and exits with 1. A name that's skipped under the path that its
   folder is read by is skipped under that folder's other paths too, and one that's skipped under any
   other path may be. Whatever is left out because of a pattern lies at or below a path that the
   pattern matches.
3. Each one is listed by the shortest path found, and a tie goes to the path that sorts first bytewise.
4. The output is the same however many readers there are, and whichever of them is fastest.
5. No folder is read twice, so the walk ends whatever the links do.
6. No path deeper than the limit is listed.
7. No path is listed twice, whatever the starting folders and options. Where a link and what it leads
   to would have the same path, that path stands for both. Where their paths differ, both are listed.
8. Doubling any slash in a pattern or a starting folder, or escaping one in a pattern, changes nothing
   about what's listed.
9. No name that's still there when the walk ends is silently dropped, or called `same`, for one that
   leads to another object or is gone, whatever the change times show. Objects with one name cost no
   time or memory for this.
10. In a manifest, every starting folder, and every unskipped name in a folder that was read, has
    exactly one line, unless it was removed during the walk. No path has two, whatever bytes it holds.
11. A `same` line names a listed path whose own line is for the same object, and is never itself `same`.
12. The manifest has every path of the list, none of them as `same`, and is the same however the
    readers are scheduled.
13. `-m` changes the report and the exit code only by a `can't read` for an `unreadable` line. Without
    `-m`, the manifest costs no call on the disk and no memory.
14. Trimming only takes whole names off the front of a path, never its last one, and leaves no `..`
    in a path that it shortens. The rules above hold with it too, and 3, 6 and the patterns go by
    whole paths.
15. A manifest that restores without `--trim` restores with it: every file comes back, and trimming
    sends none out of the restore's folder.
16. Without `--trim`, trimming costs no time and no memory.

## Other rules
- Components are the names in the whole path before any trimming, including those of the starting
  folder, and `.` and `..` are names too. Depth is counted from the starting folder, which is at depth 0.
- A starting folder is followed if it's a link, even without `--follow`, and is never skipped. If
  it's a file, it's listed. Its doubled and trailing slashes are dropped.
- With a depth limit, each starting folder gets its whole depth. If a folder's shortest path comes
  from another starting folder and runs into the limit, what's deeper is listed by the longer path,
  and the folders on that path may be listed under other names. Every path from the starting folder
  with more depth to spare counts as found, so if `r/lib-old` links to `lib`, `-L -d 5 r r/lib-old`
  lists `r/lib` and `r/lib-old/x`.
- A name that's removed during the walk may be left out with no report. A folder that's removed or
  replaced after it was found, and before it's read, is listed and reported as unreadable.
- If a folder is gone through by a path that isn't its listed one, as under a depth limit, its later
  names with depth to spare are taken for that path too, and get a `can't read` if it has changed.
- A listed path may be longer, or pass through more links, than the system accepts in one call. A
  link that's more than about 4,096 bytes down a path of real folders can't be followed, and is
  reported as unreadable.
- A link is reported as unreadable if it isn't a cycle but takes more than the system's 40 links to
  follow. The links in its starting folder's path count too, and so do those on the way to a folder
  that can't be reached from `/`. A cycle that takes more than 100 links to close is reported so too.
- Each reader keeps a few files open. If the limit on open files is too low for `--readers`, as 256 is
  for 255, the run stops with exit code 102, or reports the folders that it couldn't open.
- If a link is both a starting folder and a name in a folder that was read, and its path is listed for
  neither the link nor what it leads to, its line in the manifest is for the link.
- A name is `same` only if the listed path's line describes it. Otherwise it gets a line of its own
  kind, as when a link's text could be read by this name and not by the listed one, or a starting
  folder was replaced and its path is listed for two objects. That path gets the first row that fits,
  and then the object that was found later.
- A link that's removed just before its text is read is `unreadable`.
- A followed link that was taken for another name, and leads to nothing when the walk ends, isn't gone.
  It gets a `can't read`.
- For `--trim`, an absolute path never begins with a relative starting folder, or the reverse, and `./a`
  doesn't begin with `a`.
- If trimmed starting folders share a last name but not an object, and just one of them is in the list,
  that one is trimmed and the others stay whole. A missing one shares an object with no other.
- Starting folders with the same last name and the same object are trimmed to one path, and share its
  lines. They stay whole if two paths of the list would become one, or if they'd bring a link and its
  target to one place from two.
- A starting folder also stays whole if its last name is the first name of one that stays whole for a
  clash. So it does if a start below it would be trimmed to a path at or below one that ends in `.` or `..`.
- For a clash, an absolute path's place is below the restore's folder. Every name that the walk met
  counts, even without `-m`, unless it's unreadable.
- A starting folder stays whole if trimming would put something where another start's path passes
  through, as the file `old/home` would for `home/sub/.`. That doesn't go for a folder that's listed and
  read at that place, or for the very folder that's passed through, if no `..` comes after it.
