const first = ObjectId { device: 1, inode: 7 }
const on_other_disk = ObjectId { device: 2, inode: 7 }

fn Visited.texts(self) -> List<Text> { @paths().map(path => path.utf8_lossy()) }

test "an object keeps its best path, whichever is offered first" {
  given = ["b/a", "a/a/a", "a/z"]
  turn = each(0..3)
  var visited = Visited.new(none)
  for i in 0..3 { visited.offer(first, Route.start(given[(i + turn) % 3])) }
  expect visited.texts() == ["a/z"]
}

test "the same inode on another disk is another object" {
  var visited = Visited.new(none)
  visited.offer(first, Route.start("b"))
  visited.offer(on_other_disk, Route.start("a"))
  expect visited.texts() == ["a", "b"]
}

test "a path that's too deep is never kept, even if it's the shortest" {
  var visited = Visited.new(0)
  visited.offer(first, Route.start("a").child("b"))
  expect visited.texts() == []
  visited.offer(first, Route.start("x/y/z"))
  expect visited.texts() == ["x/y/z"]
}

test "a folder is claimed once, and not at the depth limit" {
  var visited = Visited.new(2)
  expect not visited.claim_folder(first, 2)
  expect visited.claim_folder(first, 1)
  expect not visited.claim_folder(first, 0)
  expect visited.claim_folder(on_other_disk, 0)
}

// Returns the doubts after one object is offered by these paths.
fn doubts_after(paths: [Str]) -> List<Text> {
  var visited = Visited.new(none)
  for path in paths { visited.offer(first, Route.start(path)) }
  visited.doubts().map(doubt => doubt.route.path.utf8_lossy())
}

expect doubts_after(["a", "b"]) == ["b"]
expect doubts_after(["b", "a", "c"]) == ["b", "c"]

// An object with one name costs no second look.
expect doubts_after(["a"]) == []
expect doubts_after(["a", "a"]) == []
