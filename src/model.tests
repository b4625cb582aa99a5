// Compares the whole program with a model that tries every path, on generated tangles of links.
// Each name is one letter, so the first of all paths is also the first of those that a walk finds.
import file_details
import system
import unix { FileControl, FileInfo }
import server/scenarios { CommandResult, run_command }
import ./main

// Every tree has these folders and files. In the model, an object is known by its real path.
const folders: List<Text> = ["m", "m/b", "m/b/d", "m/d", "n", "n/b", "n/b/b"]
const files: List<Text> = ["m/d/f", "m/b/d/f", "n/b/b/f"]

type FolderNumber = Size where it < 7
type FileNumber = Size where it < 3
type Limit = Size where it <= 4
type Readers = Int where 1 <= it <= 4
type LinkName = a | c | e
type SkippedName = a | b | f
type Link = to_folder(FolderNumber) | to_file(FileNumber) | hard(FileNumber) | broken

// A start is a folder, or up to two names below one, which may be files or links. Each number picks
// one of the names that are there.
data Start { folder: FolderNumber, below: (u8?, u8?) }

data Run {
  links: List<(FolderNumber, LinkName, Link)>,
  start: Start,
  more_starts: (Start?, Start?),
  follows: Bool,
  limit: Limit?,
  skipped: SkippedName?,
  readers: Readers,
}

// Returns each start's path and its object, or none if it's a broken link.
fn Run.starts(self) -> List<(Text, Text?)> {
  [some(@start), @more_starts.0, @more_starts.1].filter_map(start => @locate(try start))
}

// A start's links are always followed, and its names are never skipped.
fn Run.locate(self, start: Start) -> (Text, Text?) {
  unfiltered = Run { ..self, follows: true, skipped: none }
  var path = folders[start.folder], object = some(folders[start.folder])
  for pick in [start.below.0, start.below.1].filter_map(pick => pick) {
    names = unfiltered.names_in(object else break)
    if names.is_empty() { break }
    (name, target) = names[pick % names.size]
    path = "{path}/{name}"
    object = target
  }

  (path, object)
}

// If two links have the same path, the last one counts.
fn Run.links_by_path(self) -> Map<Text, Link> {
  var by_path = Map<Text, Link>()
  for (folder, name, link) in @links { by_path["{folders[folder]}/{name.name}"] = link }
  by_path
}

// Returns the names in a folder that aren't skipped, each with its object, or none if it's broken.
fn Run.names_in(self, folder: Str) -> List<(Text, Text?)> {
  var objects = Map<Text, Text?>()
  for path in folders + files { objects[path] = some(path) }
  for path, link in @links_by_path() {
    objects[path] = match link {
      :hard(file) => some(files[file])
      _ if not @follows => some(path)
      :to_folder(number) => some(folders[number])
      :to_file(file) => some(files[file])
      :broken => none
    }
  }

  var names = List<(Text, Text?)>()
  for path, object in objects {
    (parent, some(name)) = path.cut_last('/') else continue
    if parent == folder and name != @skipped?.name { names.push((name, object)) }
  }

  names
}

// Returns the best path to each object, among all that are at most `limit` names below a start.
fn Run.best_paths(self, limit: Int) -> Map<Text, Text> {
  var best = Map<Text, Text>()
  for (path, target) in @starts() {
    if target is some(object) { @try_paths(path, [object], limit, edit best) }
  }

  best
}

// A path that comes to the same folder twice is never the shortest, so it's left out.
fn Run.try_paths(self, path: Text, trail: List<Text>, levels: Int, edit best: Map<Text, Text>) {
  if levels < 0 { return }
  object = trail[trail.size - 1]
  known = best.get(object) else path
  if (path.count("/"), path[..]) <= (known.count("/"), known[..]) { best[object] = path }
  for (name, target) in @names_in(object) {
    if target is some(next) and not trail.has(next) {
      @try_paths("{path}/{name}", trail + [next], levels - 1, edit best)
    }
  }
}

fn Run.expected(self) -> CommandResult {
  limit = @limit else 99
  listed = @best_paths(limit)
  entered = @best_paths(limit - 1)
  missing = Set.of(@starts().filter(start => start.1 is none).map(start => start.0))
  var report = missing.map(path => (path, "can't read: {path}: no such file or folder\n"))
  for folder, folder_path in entered {
    for (name, target) in @names_in(folder) {
      path = "{folder_path}/{name}"
      object = target else {
        report.push((path, "broken link: {path} -> gone\n"))
        continue
      }

      if path != listed[object] and @leads_to(object, folder, entered) {
        report.push((path, "loop: {path} -> {listed[object]}\n"))
      }
    }
  }

  // A link and what it leads to may have the same path, which then stands for both.
  paths = Set.of(listed.values())
  CommandResult {
    exit_code: if missing.is_empty() { 0 } else { 1 },
    stdout: paths.keys().sorted().map(path => "{path}\n").join(""),
    stderr: report.sorted_by(line => line.0[..]).map(line => line.1).join(""),
  }
}

fn Run.leads_to(self, from: Text, goal: Text, entered: Map<Text, Text>) -> Bool {
  var reached = Set.of([from])
  for _ in folders {
    for folder in reached.keys() {
      if entered.has(folder) { reached.extend(@names_in(folder).filter_map(name => name.1)) }
    }
  }

  reached.has(goal)
}

fn Run.make_links(self) {
  for path, link in @links_by_path() {
    at = system.any_path(path)
    match link {
      :hard(file) => file_details.make_hard_link(system.any_path(files[file]), at)
      :to_folder(number) =>
        file_details.make_symlink(system.any_path("/here/{folders[number]}"), at)
      :to_file(file) => file_details.make_symlink(system.any_path("/here/{files[file]}"), at)
      :broken => file_details.make_symlink("gone", at)
    }
  }
}

fn Run.arguments(self) -> Text {
  var words = @starts().map(start => start.0) + ["-j {@readers}"]
  if @follows { words.push("-L") }
  if @limit is some(limit) { words.push("-d {limit}") }
  if @skipped is some(name) { words.push("-s {name.name}") }
  words.join(" ")
}

test "the list and the report are the model's" (run: Run) with scenarios {
  scenarios.run(main.main, autostart: false, files: files.map(path => (path[..], "".bytes)), () => {
    scenarios.main_host().edit_disk(disk => {
      with Fs, Disk, FileInfo, FileControl = edit disk { run.make_links() }
    })

    expect run_command(run.arguments()) == run.expected()
  })
}
