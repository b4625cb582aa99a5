# Notes

## Rules that must always hold
1. No file or folder is listed twice, however many names it has, and neither is any path, whatever the
   starting folders and options. Where a link and what it leads to would have the same path, that path
   stands for both. Where their paths differ, both are listed.
2. Nothing is left out silently: what's within the depth limit and isn't skipped is listed, or the
   run says what it couldn't read and exits with 1.
3. Whatever is left out because of a pattern lies at or below a path that the pattern matches. A name
   that's skipped under the path that its folder is read by is skipped under that folder's other paths
   too, and one that's skipped under any other path may be.
4. Each object is listed by the shortest path found, and a tie goes to the path that sorts first bytewise.
5. The list, the manifest and the report are the same however many readers there are, and whichever of
   them is fastest.
6. No folder is read twice, so the walk ends whatever the links do.
7. No path deeper than the limit is listed.
8. Doubling any slash in a pattern or a starting folder, or escaping one in a pattern, changes nothing
   about what's listed.
9. A name that's still there when the walk ends is only dropped silently, or called `same`, for a path
   that then leads to the same object. A `same` line names a listed path, whose own line is for that
   object and is never `same`.
10. A manifest has exactly one line for every path of the list, every starting folder, and every
    unskipped name in a folder that was read, unless it was removed during the walk. No path has two,
    whatever bytes it holds.
11. Trimming only takes whole names off the front of a path, never its last one, and leaves no `..` in a
    path that it shortens. It breaks no rule above, and 3, 4 and 7 go by whole paths.
12. A manifest that restores without `--trim` restores with it: every file comes back, and trimming
    sends none out of the restore's folder.

## Other rules
- Components are the names in the whole path, including those of the starting folder, and `.` and `..`
  are names too. Depth is counted from the starting folder, which is at depth 0.
- A starting folder is never skipped. If it's a file, it's listed. Its doubled and trailing slashes are
  dropped.
- With a depth limit, each starting folder gets its whole depth. If a folder's shortest path comes
  from another starting folder and runs into the limit, what's deeper is listed by the longer path,
  and the folders on that path may be listed under other names. Every path from the starting folder
  with more depth to spare counts as found, so if `r/lib-old` links to `lib`, `-L -d 5 r r/lib-old`
  lists `r/lib` and `r/lib-old/x`.
- A name that's removed during the walk may be left out with no report. But a folder that's removed or
  replaced after it was found, and before it's read, is listed and reported as unreadable. In a
  manifest, a link that's removed just before its text is read is `unreadable`.
- A followed link that was taken for another name, and leads to nothing when the walk ends, isn't gone.
  It gets a `can't read`.
- If a folder is gone through by a path that isn't its listed one, as under a depth limit, its later
  names with depth to spare are taken for that path too, and get a `can't read` if it has changed.
- A listed path may be longer, or pass through more links, than the system accepts in one call. But a
  link that's to be followed is reported as unreadable if it's more than about 4,096 bytes down a path
  of real folders, if it's in a cycle that takes more than 100 links to close, or if it isn't a cycle
  and takes more than the system's 40 links. The links in its starting folder's path count toward the
  40, and so do those on the way to a folder that can't be reached from `/`.
- Each reader keeps a few files open. If the limit on open files is too low for `--readers`, as 256 is
  for 255, the run stops with exit code 102, or reports the folders that it couldn't open.
- If a link is both a starting folder and a name in a folder that was read, and its path is listed for
  neither the link nor what it leads to, its line in the manifest is for the link.
- A name is `same` only if the listed path's line describes it. Otherwise it gets a line of its own
  kind, as when a link's text could be read by this name and not by the listed one, or a starting
  folder was replaced and its path is listed for two objects. That path gets the first row that fits,
  and then the object that was found later.
- For `--trim`, an absolute path never begins with a relative starting folder, or the reverse, and `./a`
  doesn't begin with `a`.
- Under `--trim`, a starting folder clashes, and stays whole, in these five cases:
  - **Namesakes.** Another one has its last name but not its object. If just one of those objects is in
    the list by such a start, the starts that lead to it are trimmed and only the others stay whole. A
    missing start shares an object with no other.
  - **Running into dots.** A start below it would be trimmed to a path at or below a start that ends in
    `.` or `..`.
  - **A shared place.** Trimming would bring two objects to one place from two, even a link and its
    target. Every name that the walk met counts, even without `-m`, unless it's unreadable. So does each
    folder that a start's path passes through, so the file `old/home` stays whole beside `home/sub/.`.
    Such a folder can share its place with another like it, with a folder that's listed and read there,
    or, if no `..` comes after it, with another name for itself.
  - **A repeated path.** Two paths of the list would become one.
  - **A taken name.** Its last name is the first name of a start that stays whole for a clash.
