// Runs the whole program while another one changes the tree, before each call on the disk in turn.
import sim
import system
import server/scenarios { CommandResult, run_command }
import ./helpers {
  at_each_call, edit_tree, fail_call, hard_link, has_call_failed, inode, link, move, printed,
  reported_in, with_tree, write,
}

// Returns how a command ended, and whether it got as far as the operation that the change is
// before.
fn run_with_change(
  arguments: Text,
  operation: Int,
  change: concurrent fn(),
) -> (CommandResult, Bool) {
  (result, changed) =
    sim.pause_at_file_operation(operation, 1m, () => run_command(arguments), _ => change())
  (result, changed is not none)
}

// Returns each way that a command ends, with the change before each call on the disk in turn.
fn results_with_change(
  make_tree: fn(),
  change: concurrent fn(),
  arguments: Text = "r",
) -> List<CommandResult> {
  results = at_each_call(calls => with_tree(() => {
    make_tree()
    run_with_change(arguments, calls + 1, change)
  }))

  Set.of(results).keys()
}

fn taken_for(path: Str, other_path: Str) -> Text {
  "can't read: {path}: it was taken for {other_path}, and one of them has changed\n"
}

// The exit code is 1 just if something has a `can't read`.
fn has_right_exit_code(result: CommandResult) -> Bool {
  result.exit_code == if reported_in(result).is_empty() { 0 } else { 1 }
}

// Returns each path's kind and detail.
fn lines_by_path(result: CommandResult) -> Map<Text, (Text, Text)> {
  var lines = Map<Text, (Text, Text)>()
  for line in result.stdout.lines() {
    [kind, path, detail] = line.split('\t').list() else panic("not three fields")
    expect not lines.has(path)
    lines[path] = (kind, detail)
  }

  lines
}

// Does what two saves in a row do on a real disk. The first file is replaced by a new one, and the
// inode that this frees goes to the file that replaces the second.
fn pass_inode(from: Str, to: Str) {
  move(from, to)
  write(from)
}

type Kind = file | folder | link

// A folder is made empty, and a link leads to nothing.
fn make(path: Str, kind: Kind) {
  match kind {
    :file => write(path, "")
    :folder => edit_tree(:folder(path))
    :link => link(path, "gone")
  }
}

fn make_folders(paths: [Str]) {
  for path in paths { make(path, :folder) }
}

// Puts a new object of the same kind at this name. The next one that's made gets the old one's
// inode, unless the walk has that open.
fn free_inode(path: Str, kind: Kind) {
  make("draft", kind)
  move("draft", path)
}

test "a file that gets another's inode during the walk is listed or reported" with scenarios {
  results = results_with_change(
    () => for path in ["r/a/first", "r/b/second"] { write(path, "") },
    () => pass_inode("r/b/second", "r/a/first"),
    "-j 1 r",
  )

  rest = "r\nr/a\nr/a/first\nr/b\n"
  expect results == [
    CommandResult { stdout: "{rest}r/b/second\n" },
    CommandResult { exit_code: 1, stdout: rest, stderr: taken_for("r/b/second", "r/a/first") },
  ]
}

test "a folder that takes over the inode of one that was read is reported" with scenarios {
  results = results_with_change(
    () => make_folders(["r", "r/a", "r/a/old", "r/b", "r/b/c", "r/b/c/d"]),
    () => {
      free_inode("r/a/old", :folder)
      make("r/b/c/d/new", :folder)
      write("r/b/c/d/new/file")
    },
  )

  rest = "r\nr/a\nr/a/old\nr/b\nr/b/c\nr/b/c/d\n"
  expect results.has(CommandResult {
    exit_code: 1,
    stdout: rest,
    stderr: taken_for("r/b/c/d/new", "r/a/old"),
  })
}

test "a link to nothing that takes over an inode is reported" with scenarios {
  results = results_with_change(
    () => {
      make_folders(["r", "r/a", "r/b", "r/b/c"])
      make("r/a/lock", :file)
    },
    () => {
      free_inode("r/a/lock", :file)
      make("r/b/c/lock", :link)
    },
  )

  rest = "r\nr/a\nr/a/lock\nr/b\nr/b/c\n"
  expect results == [
    CommandResult { stdout: "{rest}r/b/c/lock\n" },
    CommandResult { exit_code: 1, stdout: rest, stderr: taken_for("r/b/c/lock", "r/a/lock") },
    CommandResult { stdout: rest },  // The link was made after its folder had been read.
  ]
}

// A new object at `to` gets the inode of the old one at `from`, which is replaced or removed.
data Takeover {
  from: Text,
  to: Text,
  old_kind: Kind,
  new_kind: Kind,
  is_from_removed: Bool,
  holds_file: Bool,  // `to` is a folder, with a file in it
}

fn each_takeover() -> Takeover {
  (from, to) = each(("r/a/x", "r/b/c/y"), ("r/a/x", "r/b/y"), ("r/b/y", "r/a/x"))
  (old_kind, new_kind) = (each(Kind.all), each(Kind.all))
  is_from_removed = each(false, true)
  holds_file = new_kind is :folder and each(false, true)
  Takeover { from, to, old_kind, new_kind, is_from_removed, holds_file }
}

fn Takeover.make_new(self) {
  make(@to, @new_kind)
  if @holds_file { write("{@to}/file") }
}

fn Takeover.results(self, arguments: Text) -> List<CommandResult> {
  results_with_change(
    () => {
      make_folders(["r", "r/a", "r/b", "r/b/c"])
      make(@from, @old_kind)
      @make_new()
    },
    () => {
      move(@to, "aside")
      free_inode(@from, @old_kind)
      if @is_from_removed { move(@from, "removed") }
      @make_new()
    },
    arguments,
  )
}

test "whatever takes over whatever's inode, no name that stays is left out silently"
    with scenarios {
  takeover = each_takeover()
  (from, to) = (takeover.from, takeover.to)

  // These names are there throughout, so no moment is too late for them.
  names: List<Str> = if takeover.is_from_removed { [to] } else { [from, to] }
  for result in takeover.results("r") {
    listed = result.stdout.lines()
    reported = reported_in(result)
    expect has_right_exit_code(result)
    expect names.all(path => listed.has(path) or reported.has(path))
    if takeover.holds_file { expect listed.has("{to}/file") or reported.has(to) }
  }
}

test "in a manifest, whatever takes over whatever's inode, neither is `same`" with scenarios {
  takeover = each_takeover()
  for result in takeover.results("-m -j 1 r") {
    lines = lines_by_path(result)
    kind = lines[takeover.to].0
    expect lines.all((_, line) => line.0 != "same")
    expect lines.has(takeover.from) or takeover.is_from_removed
    expect kind == takeover.new_kind.name or (kind == "unreadable" and result.exit_code == 1)
  }
}

// Passes an inode on at the first moment that gets it reported. Returns how the command ends with
// each later call on the disk failing in turn, and last with none.
fn results_with_inode_passed(arguments: Text) -> List<CommandResult> {
  files: List<Str> = ["r/a/first", "r/b/c/second"]
  results = at_each_call(calls => with_tree(files, () => {
    run_with_change(arguments, calls + 1, () => pass_inode(files[0], files[1]))
  }))

  calls_before =
    results.find_where(result => result.exit_code == 1) else panic("no inode was passed in time")
  at_each_call(calls => with_tree(files, () => {
    (result, _) = run_with_change(arguments, calls_before + 1, () => {
      pass_inode(files[0], files[1])
      fail_call(calls)
    })

    (result, has_call_failed())
  }))
}

test "if the second look at a name fails, it's reported once, with the disk's reason"
    with scenarios {
  (arguments, lines) = each(
    ("r", "r; r/a; r/a/first; r/b; r/b/c"),
    (
      "-m r",
      "folder r read; folder r/a read; file r/a/first 0; folder r/b read; folder r/b/c read; "
        + "unreadable r/b/c/second -",
    ),
  )

  results = results_with_inode_passed(arguments)
  no_failure = printed(lines, taken_for("r/b/c/second", "r/a/first"), 1)
  expect results.last() == no_failure

  // The run's last calls are the second looks at the two names.
  failure = printed(lines, "can't read: r/b/c/second: {system.FsError.other}\n", 1)
  expect results.filter(result => result != no_failure).last_items(2) == [failure, failure]
}

test "in a manifest, a name that was taken for another is unreadable" with scenarios {
  results = results_with_change(
    () => for path in ["r/a/first", "r/b/c/second"] { write(path) },
    () => pass_inode("r/a/first", "r/b/c/second"),
    "-m r",
  )

  rest = "folder r read; folder r/a read; file r/a/first 3; folder r/b read; folder r/b/c read"
  expect results == [
    printed("{rest}; file r/b/c/second 3"),
    printed("{rest}; unreadable r/b/c/second -", taken_for("r/b/c/second", "r/a/first"), 1),
  ]
}

// `r/a/new` is found last, because `r/b` is read first.
fn make_lock() {
  make_folders(["r", "r/a", "r/b"])
  write("r/b/lock")
}

fn pass_lock_on() {
  free_inode("r/b/lock", :file)
  move("r/b/lock", "removed")
  make("r/a/new", :file)
}

const new_file = "folder r read; folder r/a read; file r/a/new 0; folder r/b read"

test "in a manifest, a name that lost its inode and is gone has no line" with scenarios {
  results = results_with_change(make_lock, pass_lock_on, "-m -j 1 r")
  expect results.has(printed(new_file))
  expect results.all(result => {
    not (result.stdout.contains("r/a/new") and result.stdout.contains("r/b/lock"))
  })
}

test "in a manifest, a link that's left behind by such a name is unreadable" with scenarios {
  results = results_with_change(() => {
    make_lock()
    link("r/b/to-lock", "lock")
  }, pass_lock_on, "-m -L -j 1 r")

  expect results.has(
    printed("{new_file}; unreadable r/b/to-lock -", taken_for("r/b/to-lock", "r/a/new"), 1)
  )

  expect results.all(result => result.stdout.contains("\tr/b/to-lock\t"))
}

test "in a manifest, no name of the old file is the same as the new one" with scenarios {
  results = results_with_change(
    () => {
      make_lock()
      hard_link("r/b/other", "r/b/lock")
    },
    () => {
      free_inode("r/b/other", :file)
      pass_lock_on()
    },
    "-m -j 1 r",
  )

  expect results.has(
    printed("{new_file}; unreadable r/b/other -", taken_for("r/b/other", "r/a/new"), 1)
  )

  expect not results.any(result => result.stdout.contains("\tr/a/new\n"))
}

test "in a manifest, a file that grows between two of its names is still one file" with scenarios {
  results = results_with_change(
    () => {
      make_folders(["r", "r/a"])
      make("r/x", :file)
      hard_link("r/a/y", "r/x")
    },
    () => write("r/x"),
    "-m r",
  )

  rest = "folder r read; folder r/a read; same r/a/y r/x"
  expect results == [printed("{rest}; file r/x 3"), printed("{rest}; file r/x 0")]
}

// Puts a new link at this name in one step, as a deploy does.
fn repoint(path: Str, text: Str) {
  link("draft", text)
  move("draft", path)
}

test "a link that's pointed where another one was is listed or reported" with scenarios {
  option = each("", "-m")
  results = results_with_change(
    () => {
      make_folders(["site", "site/old", "site/old/last", "rel", "rel/v1", "rel/v2", "rel/v3"])
      link("site/current", "../rel/v2")
      link("site/old/last/previous", "../../../rel/v1")
    },
    () => {
      repoint("site/current", "../rel/v3")
      repoint("site/old/last/previous", "../../../rel/v2")
    },
    "{option} -L -j 1 site",
  )

  expect results.any(result => result.stderr == taken_for("site/old/last/previous", "site/current"))
  for result in results {
    expect not result.stdout.contains("same\t")
    expect result.stdout.contains("site/old/last/previous") or result.exit_code == 1
  }
}

test "a file that's saved between the looks at its two names is reported" with scenarios {
  (option, without_it) =
    each(("", "t; t/.f"), ("-m", "folder t read; file t/.f 3; unreadable t/f -"))

  results = results_with_change(
    () => for path in ["t/f", "t/.f"] { write(path) },
    () => move("t/.f", "t/f"),
    "{option} t",
  )

  expect results.filter(result => not result.stdout.replace("file\t", "\n").contains("\nt/f"))
    == [printed(without_it, taken_for("t/f", "t/.f"), 1)]
}

test "a folder's name isn't dropped for the path that read it, if that's gone" with scenarios {
  // The folder is listed as `r/link`, which is at the limit, so it's read as `s/link`.
  results = results_with_change(
    () => {
      make_folders(["r", "s", "t", "store"])
      write("store/file")
      for path in ["r/link", "s/link", "t/link"] { link(path, "../store") }
    },
    () => move("s/link", "removed"),
    "-L -d 1 -j 1 r s/link t/link",
  )

  expect results.has(CommandResult {
    exit_code: 1,
    stdout: "r\nr/link\ns/link/file\n",
    stderr: taken_for("t/link", "s/link"),
  })
}

table File | path: Str {
  top      | "r/top"
  a_x      | "r/a/x"
  a_y      | "r/a/y"
  b_x      | "r/b/x"
  deep     | "r/b/deep/x"
}

table Folder | path: Str {
  r          | "r"
  a          | "r/a"
  b          | "r/b"
  deep       | "r/b/deep"
}

type Change =
  | pass_inode(File, File)
  | save(File, File)  // as an editor does, by renaming a new file over each
  | move_over(File, File)
  | write(File)
  | touch(Folder)  // moves a file into the folder and back, which leaves the same names in it

type Operation = Int where 1 <= it <= 60

data Run {
  hard_link_to: File,      // from r/a/hard
  link_to: File,           // from r/b/link
  folder_link_to: Folder,  // from r/b/deep/in
  follows: Bool,
  starts_at_link: Bool,
  has_limit: Bool,
  has_one_reader: Bool,
  change: Change,
  operation: Operation,
}

fn Run.make_links(self) {
  hard_link("r/a/hard", @hard_link_to.path)
  link("r/b/link", "/here/{@link_to.path}")
  link("r/b/deep/in", "/here/{@folder_link_to.path}")
}

fn Run.arguments(self) -> Text {
  var words: List<Text> = ["r", if @has_one_reader { "-j 1" } else { "-j 3" }]
  if @follows { words.push("-L") }
  if @starts_at_link { words.push("r/b/link") }
  if @has_limit { words.push("-d 3") }
  words.join(" ")
}

fn Change.make(self) {
  match self {
    :pass_inode(from, to) => pass_inode(from.path, to.path)
    :save(first, second) => for file in [first, second] {
      write("draft")
      move("draft", file.path)
    }
    :move_over(from, to) => move(from.path, to.path)
    :write(file) => write(file.path)
    :touch(folder) => {
      move(File.top.path, "{folder.path}/visitor")
      move("{folder.path}/visitor", File.top.path)
    }
  }
}

// Returns the inode that each name in the tree stands for, if it leads to one.
fn Run.inodes(self) -> Map<Text, Int> {
  names = File.all.map(file => file.path)
    + Folder.all.map(folder => folder.path)
    + ["r/a/hard", "r/b/link", "r/b/deep/in"]
  Map.of_pairs(names.filter_map(name => {
    follow = @follows or (@starts_at_link and name == "r/b/link")
    (Text(name), try inode(name, follow))
  }))
}

// How a command ends without the change and with it, and the names' inodes before and after.
data Trial {
  undisturbed: CommandResult,
  result: CommandResult,
  before: Map<Text, Int>,
  after: Map<Text, Int>,
}

fn Run.trial(self, arguments: Text) -> Trial {
  with_tree(File.all.map(file => file.path), () => {
    @make_links()
    undisturbed = run_command(arguments)
    before = @inodes()
    (result, _) = run_with_change(arguments, @operation, () => @change.make())
    Trial { undisturbed, result, before, after: @inodes() }
  })
}

test "whenever the tree changes, what's there throughout is listed or reported" (run: Run)
    with scenarios {
  Trial { undisturbed, result, before, after } = run.trial(run.arguments())
  expect has_right_exit_code(result)

  // A name may go under another that led to the same object, before or after the change.
  mentioned = result.stdout.lines() + reported_in(result)
  for name, object in after {
    expect mentioned.any(path => before.get(path) == before[name] or after.get(path) == object)
  }

  // It's no cause for a report, or a second line, that an object changed between two of its names.
  if run.change is :write(_) | :touch(_) { expect result == undisturbed }
}

test "whenever the tree changes, each name has one line, and `same` is true" (run: Run)
    with scenarios {
  Trial { undisturbed, result, before, after } = run.trial("-m {run.arguments()}")
  expect has_right_exit_code(result)

  lines = lines_by_path(result)
  for path, _ in lines_by_path(undisturbed) {
    expect lines.has(path) or (run.change is :move_over(from, _) and from.path == path)
  }

  for path, (kind, detail) in lines {
    if kind == "unreadable" { expect reported_in(result).has(path) }
    if kind != "same" { continue }
    expect lines[detail].0 is "folder" | "file" | "link"
    expect [before, after].any(
      inodes => inodes.has(path) and inodes.get(path) == inodes.get(detail)
    )
  }

  if run.change is :write(_) | :touch(_) {
    expect result.stdout.replace("\t3\n", "\t0\n") == undisturbed.stdout
    expect result.stderr == undisturbed.stderr
  }
}

// A name that can be made to lead somewhere else. What it leads to is kept outside the tree.
table Slot | path: Str {
  first    | "r/a"
  second   | "r/b"
  below    | "r/m/c"
  deepest  | "r/m/n/d"
}

type Stored = x | y

// Each stored folder holds one file, `f`.
type Content = hard_link(Stored) | link_to_file(Stored) | link_to_folder(Stored) | broken | nothing

fn Slot.fill(self, content: Content) {
  // Whatever is there has to go first.
  repoint(@path, "gone")
  move(@path, "removed")
  match content {
    :hard_link(folder) => hard_link(@path, "store/{folder.name}/f")
    :link_to_file(folder) => link(@path, "/here/store/{folder.name}/f")
    :link_to_folder(folder) => link(@path, "/here/store/{folder.name}")
    :broken => link(@path, "gone")
    :nothing => {}
  }
}

data Shuffle {
  before: [Content; 4],
  after: [Content?; 4],  // none leaves the name alone
  follows: Bool,
  has_limit: Bool,
  operation: Operation,
}

test "a name is only taken for one that leads to the same object when the walk ends" (
  shuffle: Shuffle,
  is_manifest: Bool,
) with scenarios {
  files = ["store/x/f", "store/y/f", "r/m/n/o/p/last"]
  var arguments = "-j 1 r"
  if shuffle.follows { arguments.add(" -L") }
  if shuffle.has_limit { arguments.add(" -d 5") }
  if is_manifest { arguments.add(" -m") }
  with_tree(files, () => {
    for at, slot in Slot.all { slot.fill(shuffle.before[at]) }
    (result, _) = run_with_change(arguments, shuffle.operation, () => {
      for at, slot in Slot.all { slot.fill(shuffle.after[at] else continue) }
      move("r/m/n/o/p/last", "r/m/n/o/p/in-time")
    })

    // That folder is read last, so without this name the change came after the walk.
    if not result.stdout.contains("in-time") { return }

    expect has_right_exit_code(result)

    lines = if is_manifest { lines_by_path(result) } else { Map() }
    for path, (kind, detail) in lines {
      if kind == "same" {
        expect inode(path, shuffle.follows) is some(object)
          and inode(detail, shuffle.follows) == object
      }
    }

    for at, slot in Slot.all {
      if shuffle.before[at] is :nothing or result.stderr.contains(": {slot.path}") { continue }
      object = inode(slot.path, shuffle.follows) else continue
      if is_manifest {
        expect lines.has(slot.path)
      } else {
        expect result.stdout.lines().any(path => inode(path, shuffle.follows) == object)
      }
    }
  })
}
