import ./listing { Entry, FileKind }
import ./manifest { Row }
import ./visited { ObjectId }

// Each row is a folder's inode, a name in it, and the inode that the name leads to. Inodes from 100
// up are files of that size, and folder 99 can't be read.
type Tree = List<(Int, Text, Int)>

fn target_of(inode: Int) -> Target {
  id = ObjectId { device: 1, inode }
  kind = Frozen.of(FileKind.regular(inode))
  if inode >= 100 { :file(id, kind) } else { :folder(id, none) }
}

fn list(tree: Tree, job: Job) -> Listing {
  if job.id.inode == 99 { return Listing { job, problem: :unreadable(:denied) } }
  rows = tree.filter(row => row.0 == job.id.inode)
  Listing { job, entries: rows.map(row => Entry { name: row.1.bytes, target: target_of(row.2) }) }
}

// Takes all the jobs that there are, and finishes them in both orders.
fn walk(tree: Tree, starts: [(Str, Int)], max_depth: Size? = none) -> Outcome {
  outcomes = [false, true].map(is_reversed => {
    var registry = Registry.new(max_depth, makes_manifest: true), read = Set<Int>()
    for (path, inode) in starts { registry.start_at(Route.start(path), target_of(inode)) }
    while not registry.is_finished() {
      var jobs = List<Job>()
      while registry.next_job() is some(job) { jobs.push(job) }
      if is_reversed { jobs.reverse() }
      for job in jobs {
        expect read.add(job.id.inode)
        registry.record(list(tree, job))
      }
    }

    registry.outcome()
  })

  expect outcomes[0].paths == outcomes[1].paths and outcomes[0].findings == outcomes[1].findings
  expect outcomes[0].rows() == outcomes[1].rows()
  outcomes[0]
}

fn Outcome.rows(self) -> List<(Text, Row)> {
  (@manifest else panic("no manifest")).lines().map(line => (line.path.utf8_lossy(), line.row))
}

fn Outcome.text(self) -> Text { @paths.map(path => path.utf8_lossy()).join(" ") }

test "a file with several names is listed by the shortest" {
  tree: Tree = [
    (1, "a", 2),
    (1, "b", 3),
    (2, "x", 100),
    (3, "x", 101),
    (3, "y", 100),
    (1, "z", 101),
  ]
  expect walk(tree, [("r", 1)]).text() == "r r/a r/a/x r/b r/z"
}

test "what a folder holds is listed under the folder's own path" {
  tree: Tree = [(1, "lib-old", 2), (1, "lib", 2), (2, "x", 100), (2, "up", 1)]
  expect walk(tree, [("r", 1)]).text() == "r r/lib r/lib/x"
}

test "a starting folder's own components count" {
  tree: Tree = [(1, "link", 2), (2, "x", 100)]
  expect walk(tree, [("far/far/away", 2), ("r", 1)]).text() == "r r/link r/link/x"
}

test "the walk stops at the depth limit" {
  tree: Tree = [(1, "a", 2), (2, "b", 99)]
  expect walk(tree, [("r", 1)], 0).text() == "r"
  expect walk(tree, [("r", 1)], 1).text() == "r r/a"
  expect walk(tree, [("r", 1)], 2).text() == "r r/a r/a/b"
  expect walk(tree, [("r", 1)], 2).findings == []
}

test "a starting folder inside another gets its whole depth" {
  tree: Tree = [(1, "a", 2), (2, "b", 3), (3, "c", 4), (4, "d", 100)]
  expect walk(tree, [("r", 1), ("r/a", 2)], 2).text() == "r r/a r/a/b r/a/b/c"
}

test "a shortcut to a starting folder doesn't cost it any depth" {
  tree: Tree = [(1, "link", 2), (2, "a", 3), (3, "b", 4), (4, "too-deep", 100)]
  far = each("x/y", "x/y/z")
  expect walk(tree, [("r", 1), (far, 2)], 2).text() == "r r/link r/link/a {far}/a/b"
}

test "a folder that can't be read is listed and reported" {
  outcome = walk([(1, "a", 99), (1, "b", 100)], [("r", 1)])
  expect outcome.text() == "r r/a r/b"
  expect outcome.findings == [Finding { path: "r/a".bytes, problem: :unreadable(:denied) }]
}

fn Outcome.loop_texts(self) -> List<Text> {
  @findings.map(finding => {
    :folder_loop(folder) = finding.problem else panic("not a loop")
    "{finding.path.utf8_lossy()} -> {folder.utf8_lossy()}"
  })
}

test "a name that leads to its own folder, or one above, is a loop" {
  tree: Tree = [(1, "a", 2), (2, "self", 2), (2, "up", 1)]
  expect walk(tree, [("r", 1)]).loop_texts() == ["r/a/self -> r/a", "r/a/up -> r"]
}

test "two folders that lead to each other are a loop, and a second name alone isn't" {
  tree: Tree = [(1, "a", 2), (1, "b", 3), (2, "x", 3)]
  expect walk(tree, [("r", 1)]).loop_texts() == []
  expect walk(tree + [(3, "y", 2)], [("r", 1)]).loop_texts() == ["r/a/x -> r/b", "r/b/y -> r/a"]
}

test "a link above the starting folder is reported where it comes back in" {
  tree: Tree = [(1, "up", 2), (2, "r", 1)]
  expect walk(tree, [("r", 1)]).loop_texts() == ["r/up/r -> r"]
}

test "a round waits for the slowest reader of the one before" {
  tree: Tree = [(1, "x", 3), (2, "x", 3)]
  var registry = Registry.new(none)
  registry.start_at(Route.start("a"), target_of(1))
  registry.start_at(Route.start("b"), target_of(2))
  fast = registry.next_job() else panic("no job")
  slow = registry.next_job() else panic("no job")
  registry.record(list(tree, fast))
  expect registry.next_job() is none and not registry.is_finished()
  registry.record(list(tree, slow))
  expect registry.next_job()?.route.path == "a/x".bytes
}

test "a manifest has every name, and only the listed one says what it is" {
  tree: Tree = [(1, "a", 2), (2, "x", 100), (2, "up", 1), (1, "y", 100), (1, "z", 99)]
  expect walk(tree, [("r", 1), ("./r", 1), ("r/a", 2)]).rows() == [
    ("./r", :same("r".bytes)),
    ("r", :folder(:read)),
    ("r/a", :folder(:read)),
    ("r/a/up", :same("r".bytes)),
    ("r/a/x", :same("r/y".bytes)),
    ("r/y", :file(100)),
    ("r/z", :folder(:failed)),
  ]
}

test "a folder that's listed at the limit has the result of reading it by another path" {
  tree: Tree = [(1, "a", 2), (1, "b", 99), (1, "c", 3), (2, "f", 100)]
  expect walk(tree, [("r", 1), ("x/a", 2), ("x/b", 99)], 1).rows() == [
    ("r", :folder(:read)),
    ("r/a", :folder(:read)),
    ("r/b", :folder(:failed)),
    ("r/c", :folder(:limit)),
    ("x/a", :same("r/a".bytes)),
    ("x/a/f", :file(100)),
    ("x/b", :same("r/b".bytes)),
  ]
}

test "a path that's found by going through a folder again has a line only if it's listed" {
  tree: Tree = [(1, "link", 2), (2, "a", 3), (3, "f", 100)]
  expect walk(tree, [("r", 1), ("x/y", 2)], 2).rows() == [
    ("r", :folder(:read)),
    ("r/link", :folder(:read)),
    ("r/link/a", :folder(:read)),
    ("x/y", :same("r/link".bytes)),
    ("x/y/a/f", :file(100)),
  ]
}

test "a file isn't in doubt just because its folder was gone through again" {
  outcome = walk([(1, "a", 2), (2, "f", 100)], [("r", 1), ("./r/a", 2)], 5)
  expect outcome.doubts.map(doubt => doubt.route.path.utf8_lossy()) == ["./r/a"]
}

test "if a start is replaced, the old file's other name isn't the same as the new one" {
  expect walk([(1, "a", 101), (1, "b", 100), (1, "c", 101)], [("r", 1), ("r/a", 100)]).rows() == [
    ("r", :folder(:read)),
    ("r/a", :file(101)),
    ("r/b", :file(100)),
    ("r/c", :same("r/a".bytes)),
  ]
}

expect Registry.new(none).outcome().manifest is none
