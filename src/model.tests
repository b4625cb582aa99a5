// Compares the whole program with a plain walk, on generated tangles of links. The plain walk is in
// turn compared with a search that tries every path.
import server/scenarios { CommandResult, run_command }
import ./helpers { DiskEdit, edit_tree, with_tree }

// Every tree has these folders and files. In the model, an object is known by its real path.
const folders: List<Text> = ["m", "m/lib", "m/lib/d", "m/d", "m-old", "m-old/lib", "m-old/lib/lib"]
pub const files: List<Text> = ["m/d/f", "m/lib/d/f", "m-old/lib/lib/f"]

pub type FolderNumber = Size where it < 7
pub type FileNumber = Size where it < 3
pub type Limit = Size where it <= 4
pub type Readers = Int where 1 <= it <= 4
pub type SkippedName = a | lib | f

// `lib` sorts before `lib-old`, but `lib/x` sorts after `lib-old/x`.
pub table LinkName | text: Str | extends_another: Bool {
  lib_old          | "lib-old" | true
  a                | "a"       | false
  a_b              | "a.b"     | true
  e                | "e"       | false
  z                | "z"       | false
}

pub type Link =
  | to_folder(FolderNumber)
  | to_file(FileNumber)
  | to_link(u8)  // picks one of the links, which may be this one
  | hard(FileNumber)
  | broken

// Where a name leads.
pub type End = object(Text) | nothing | cycle

fn End.reached(self) -> Text? {
  if self is :object(object) { object } else { none }
}

// A start is a folder, or up to two names below one, which may be files or links. Each number picks
// one of the names that are there.
pub data Start { folder: FolderNumber, below: (u8?, u8?) }

// A pattern with a slash. It's a path that's picked as a start is, or `**/` and its last two names.
pub type Pattern = whole(Start) | ending(Start)

pub data Run {
  links: List<(FolderNumber, LinkName, Link)>,
  start: Start,
  more_starts: (Start?, Start?),
  follows: Bool,
  limit: Limit?,
  skipped: SkippedName?,
  pattern: Pattern?,
  readers: Readers,
}

// Returns each start's path, and where it leads.
pub fn Run.starts(self) -> List<(Text, End)> {
  [some(@start), @more_starts.0, @more_starts.1].filter_map(start => @locate(try start))
}

// A start's links are always followed, and its names are never skipped.
fn Run.locate(self, start: Start) -> (Text, End) {
  unfiltered = Run { ..self, follows: true, skipped: none }
  var path = folders[start.folder], end = End.object(folders[start.folder])
  for pick in [start.below.0, start.below.1].filter_map(pick => pick) {
    names = unfiltered.names_in(end.reached() else break)
    if names.is_empty() { break }
    (name, target) = names[pick % names.size]
    path = "{path}/{name}"
    end = target
  }

  (path, end)
}

// If two links have the same path, the last one counts.
fn Run.links_by_path(self) -> Map<Text, Link> {
  var by_path = Map<Text, Link>()
  for (folder, name, link) in @links { by_path["{folders[folder]}/{name.text}"] = link }
  by_path
}

fn Run.picked_link(self, pick: u8) -> Text {
  paths = @links_by_path().keys()
  paths[pick % paths.size]
}

// Returns what the symbolic link at this path holds.
fn Run.link_text(self, path: Text) -> Text {
  match @links_by_path()[path] {
    :to_folder(number) => "/here/{folders[number]}"
    :to_file(file) | :hard(file) => "/here/{files[file]}"
    :to_link(pick) => "/here/{@picked_link(pick)}"
    :broken => "gone"
  }
}

// `passed` has the links that led here.
fn Run.follow(self, path: Text, passed: List<Text> = []) -> End {
  if passed.has(path) { return :cycle }
  match @links_by_path()[path] {
    :to_folder(number) => :object(folders[number])
    :to_file(file) | :hard(file) => :object(files[file])
    :to_link(pick) => @follow(@picked_link(pick), passed + [path])
    :broken => :nothing
  }
}

// Returns the names in a folder, apart from the skipped name, and where each leads.
fn Run.names_in(self, folder: Str) -> List<(Text, End)> {
  var names = List<(Text, End)>()
  links = @links_by_path()
  for path in folders + files + links.keys() {
    (parent, some(name)) = path.cut_last('/') else continue
    if parent != folder or name == @skipped?.name { continue }
    is_followed = links.get(path) is some(link) and (@follows or link is :hard(_))
    names.push((name, if is_followed { @follow(path) } else { :object(path) }))
  }

  names
}

fn Run.pattern_text(self) -> Text? {
  match try @pattern {
    :whole(start) => @locate(start).0
    :ending(start) => "**/{@locate(start).0.split('/').list().last_items(2).join("/")}"
  }
}

fn Run.skips(self, path: Str) -> Bool {
  pattern = @pattern_text() else return false
  if pattern.strip_prefix("**") is some(ending) {
    "/{path}".ends_with(ending)
  } else {
    path == pattern
  }
}

// Returns the names that a folder gives when it's read by this path.
fn Run.names_read(self, folder: Str, path: Str) -> List<(Text, End)> {
  @names_in(folder).filter(name => not @skips("{path}/{name.0}"))
}

// Each object's listed path, and the path by which each folder is read.
data Found { listed: Map<Text, Text> = Map(), entered: Map<Text, Text> = Map() }

data Step { path: Text, object: Text, depth: Int }

// Always goes on from the best path that's left. It enters a folder again only under a depth limit,
// and only with more depth to spare.
fn Run.plain_walk(self) -> Found {
  var found = Found {}, entered_at = Map<Text, Int>()
  var steps =
    @starts().filter_map(((path, end)) => Step { path, object: try end.reached(), depth: 0 })
  while steps.find_min_by(step => (step.path.count("/"), step.path[..], step.depth)) is some(best) {
    Step { path, object, depth } = steps.remove(best)
    _ = found.listed.get_or_insert(object, path)
    if depth == @limit { continue }
    if entered_at.get(object) is some(before) and (@limit is none or before <= depth) { continue }
    entered_at[object] = depth
    for (name, end) in @names_read(object, found.entered.get_or_insert(object, path)) {
      if end is :object(next) and not @skips("{path}/{name}") {
        steps.push(Step { path: "{path}/{name}", object: next, depth: depth + 1 })
      }
    }
  }

  found
}

// Returns the best path to each object, among all that are at most `limit` names below a start.
fn Run.best_paths(self, limit: Int) -> Map<Text, Text> {
  var best = Map<Text, Text>()
  for (path, target) in @starts() {
    if target is :object(object) { @try_paths(path, [object], limit, edit best) }
  }

  best
}

// A path that comes to the same folder twice is never the shortest, so it's left out.
fn Run.try_paths(self, path: Text, trail: List<Text>, levels: Int, edit best: Map<Text, Text>) {
  if levels < 0 { return }
  object = trail[trail.size - 1]
  known = best.get(object) else path
  if (path.count("/"), path[..]) <= (known.count("/"), known[..]) { best[object] = path }
  for (name, target) in @names_in(object) {
    if target is :object(next) and not trail.has(next) {
      @try_paths("{path}/{name}", trail + [next], levels - 1, edit best)
    }
  }
}

pub fn Run.expected(self) -> CommandResult {
  Found { listed, entered } = @plain_walk()
  missing = Map.of_pairs(@starts().filter(start => start.1 is not :object(_)))
  var report = missing.map((path, end) => {
    reason = if end is :cycle {
      "the path or the operation is invalid"
    } else {
      "no such file or folder"
    }

    (path, "can't read: {path}: {reason}\n")
  })

  for folder, folder_path in entered {
    for (name, target) in @names_read(folder, folder_path) {
      path = "{folder_path}/{name}"
      object = target.reached() else {
        kind = if target is :cycle { "link cycle" } else { "broken link" }
        report.push((path, "{kind}: {path} -> {@link_text("{folder}/{name}")}\n"))
        continue
      }

      if path != listed[object] and @leads_to(object, folder, entered) {
        report.push((path, "loop: {path} -> {listed[object]}\n"))
      }
    }
  }

  // A link and what it leads to may have the same path, which then stands for both.
  paths = Set.of(listed.values())
  CommandResult {
    exit_code: if missing.is_empty() { 0 } else { 1 },
    stdout: paths.keys().sorted().map(path => "{path}\n").join(""),
    stderr: report.sorted_by(line => line.0[..]).map(line => line.1).join(""),
  }
}

// Returns the kind and the detail of an object's listed path.
fn Run.describe(self, object: Text, found: Found) -> (Text, Text) {
  if folders.has(object) {
    ("folder", if found.entered.has(object) { "read" } else { "limit" })
  } else if files.has(object) {
    ("file", "{object.size}")
  } else {
    ("link", @link_text(object))
  }
}

// Lists every row of README.md's table of kinds that fits each path, and takes the first.
pub fn Run.expected_manifest(self) -> Text {
  found = @plain_walk()
  var fitting = List<(Text, (Text, Text))>()
  for object, path in found.listed { fitting.push((path, @describe(object, found))) }
  for folder, folder_path in found.entered {
    for (name, end) in @names_read(folder, folder_path) {
      fitting.push(
        (
          "{folder_path}/{name}",
          match end {
            :object(object) => ("same", found.listed[object])
            :nothing => ("broken", @link_text("{folder}/{name}"))
            :cycle => ("cycle", @link_text("{folder}/{name}"))
          },
        )
      )
    }
  }

  for (path, end) in @starts() {
    fitting.push(
      (
        path,
        if end is :object(object) { ("same", found.listed[object]) } else { ("unreadable", "-") },
      )
    )
  }

  kinds: List<Text> = ["folder", "file", "special", "link", "same", "broken", "cycle", "unreadable"]
  fitting.sort_by(((path, row)) => (path[..], kinds.find(row.0) else panic("no such kind")))
  fitting.dedup_by(line => line.0)
  fitting.map(((path, (kind, detail))) => "{kind}\t{path}\t{detail}\n").join("")
}

pub fn Run.folders_read(self) -> Int {
  @plain_walk().entered.count((object, _) => folders.has(object))
}

fn Run.leads_to(self, from: Text, goal: Text, entered: Map<Text, Text>) -> Bool {
  var reached = Set.of([from])
  for _ in folders {
    for folder in reached.keys() {
      if entered.get(folder) is some(path) {
        reached.extend(@names_read(folder, path).filter_map(name => name.1.reached()))
      }
    }
  }

  reached.has(goal)
}

pub fn Run.link_edits(self) -> List<DiskEdit> {
  @links_by_path().map((path, link) => if link is :hard(file) {
    DiskEdit.hard_link(path, files[file])
  } else {
    DiskEdit.link(path, @link_text(path))
  })
}

pub fn Run.patterns(self) -> List<Text> {
  var patterns = List<Text>()
  if @skipped is some(name) { patterns.push(name.name) }
  if @pattern_text() is some(pattern) { patterns.push(pattern) }
  patterns
}

fn Run.arguments(self) -> Text { "{@starts().map(start => start.0).join(" ")} {@options()}" }

pub fn Run.options(self) -> Text {
  var words: List<Text> = ["-j {@readers}"]
  if @follows { words.push("-L") }
  if @limit is some(limit) { words.push("-d {limit}") }
  for pattern in @patterns() { words.push("-s '{pattern}'") }
  words.join(" ")
}

// Runs a test's commands on a machine that has this tangle. Each file holds its own path.
pub fn Run.with_tangle(self, scene: fn()) {
  filled = files.map(path => "{path}={path}")
  with_tree(filled.map(file => file[..]), () => {
    for change in @link_edits() { edit_tree(change) }
    scene()
  })
}

test "the list and the report are the model's" (run: Run) with scenarios {
  run.with_tangle(() => { expect run_command(run.arguments()) == run.expected() })
}

test "the manifest is the model's, with the same report" (run: Run) with scenarios {
  run.with_tangle(() => {
    expect run_command("-m {run.arguments()}")
      == CommandResult { ..run.expected(), stdout: run.expected_manifest() }
  })
}

test "doubling any slash in a pattern or a start changes nothing" (run: Run) with scenarios {
  run.with_tangle(() => {
    arguments = run.arguments()
    expected = run_command(arguments)
    for at, byte in arguments.bytes {
      if byte == '/' {
        expect run_command("{arguments[..at]}/{arguments[at..]}") == expected
      }
    }
  })
}

fn lengths(paths: Map<Text, Text>) -> Map<Text, Int> {
  Map.of_pairs(paths.map((object, path) => (object, path.count("/"))))
}

test "reading each folder by one path loses no object, and misses no shorter path" (drawn: Run) {
  run = Run { ..drawn, pattern: none }
  limit = run.limit else 99
  Found { listed, entered } = run.plain_walk()
  expect lengths(listed) == lengths(run.best_paths(limit))
  expect lengths(entered) == lengths(run.best_paths(limit - 1))

  // Only a name that extends another can make the first of all paths one that a walk doesn't find.
  if not run.links.any(link => link.1.extends_another) {
    expect listed == run.best_paths(limit) and entered == run.best_paths(limit - 1)
  }
}

// Returns what the pattern's matches lead to, among all the paths below this one.
fn Run.matched_below(self, path: Text, trail: List<Text>) -> List<Text> {
  var matched = List<Text>()
  for (name, end) in @names_in(trail[trail.size - 1]) {
    next = end.reached() else continue
    if @skips("{path}/{name}") {
      matched.push(next)
    } else if not trail.has(next) {
      matched.append(@matched_below("{path}/{name}", trail + [next]))
    }
  }

  matched
}

// Returns what a listed path stands for. That may be both a link and, as a start, what it leads to.
fn Run.objects_at(self, path: Str) -> List<Text> {
  var objects =
    @starts().filter_map(((start, end)) => if start == path { end.reached() } else { none })
  if path.cut_last('/') is (parent, some(last)) {
    for folder in @objects_at(parent) {
      objects.append(
        @names_in(folder).filter(name => name.0 == last).filter_map(name => name.1.reached())
      )
    }
  }

  objects
}

// This asks nothing of the plain walk, which skips names by the same rules as the program.
test "whatever a pattern leaves out lies at or below a path that it matches" (
  drawn: Run,
  pattern: Pattern,
) with scenarios {
  run = Run { ..drawn, pattern }
  var may_be_missing = Map<Text, Text>()
  for (path, end) in run.starts() {
    for object in run.matched_below(path, [end.reached() else continue]) {
      run.try_paths(object, [object], 99, edit may_be_missing)
    }
  }

  run.with_tangle(() => {
    listed = run_command(run.arguments()).stdout.lines().flat_map(path => run.objects_at(path))
    for object, _ in run.best_paths(run.limit else 99) {
      expect listed.has(object) or may_be_missing.has(object)
    }
  })
}
