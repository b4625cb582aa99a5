fn trimmed(starts: [Str], path: Str) -> Text {
  missing = starts.map(start => Start { path: start.bytes, object: none })
  Trim.new(missing, []).apply(path).utf8_lossy()
}

test "a path is trimmed to the last name of its start" {
  expect trimmed(["snap/monday/home"], "snap/monday/home") == "home"
  expect trimmed(["snap/monday/home"], "snap/monday/home/home/note") == "home/home/note"
  expect trimmed(["home"], "home/note") == "home/note"
  expect trimmed(["/home"], "/home/note") == "home/note"
  expect trimmed(["../..."], "../.../note") == ".../note"
}

test "the shortest start counts, name for name" {
  expect trimmed(["a/b/c", "a/b"], "a/b/c/d") == "b/c/d"
  expect trimmed(["a/b", "a/b-old/c"], "a/b-old/c/d") == "c/d"
  expect trimmed(["a", "/a/b"], "/a/b/c") == "b/c"
  expect trimmed(["a", "./a/b"], "./a/b/c") == "b/c"
  expect trimmed(["/", "", "a/b"], "a/b/c") == "b/c"
  expect trimmed(["a/b", "a/b/.."], "a/b/../c") == "b/../c"
}

test "nothing is trimmed for the top, or for a start that ends in dots" {
  start = each("/", ".", "..", "a/.", "/a/..")
  below = if start == "/" { "/b" } else { "{start}/b" }
  expect trimmed([start], start) == start
  expect trimmed([start, below], "{below}/c") == "{below}/c"
}

// Returns how each start is printed. Each is given with its inode, or with 0 if it's missing.
fn printed_starts(starts: [(Str, Int)], list: Str) -> Text {
  trim = Trim.new(
    starts.map(((path, inode)) => Start {
      path: path.bytes,
      object: if inode == 0 { none } else { ObjectId { device: 1, inode } },
    }),
    list.words().map(path => copy path.bytes),
  )

  starts.map(start => trim.apply(start.0).utf8_lossy()).join(" ")
}

test "two objects with one last name stay whole, and the other starts don't" {
  expect printed_starts([("a/x", 1), ("b/x", 2), ("c/y", 3)], "a/x b/x c/y") == "a/x b/x y"
  expect printed_starts([("a/x", 1), ("x", 2)], "a/x x") == "a/x x"
  expect printed_starts([("a/x", 0), ("b/x", 0)], "") == "a/x b/x"

  // A start below another isn't trimmed to its own name.
  expect printed_starts([("a/x", 1), ("a/x/x", 2)], "a/x a/x/x") == "x x/x"
}

test "a start that's in the list gets the name before one that isn't" {
  expect printed_starts([("a/x", 0), ("b/x", 2)], "b/x") == "a/x x"
  expect printed_starts([("a/x", 1), ("b/x", 2), ("c", 1)], "b/x c") == "a/x x c"

  // A start of one name has no other path to fall back on.
  expect printed_starts([("x", 0), ("b/x", 2)], "b/x") == "x b/x"
}

test "spellings of one object are trimmed to one path, unless the list would lose one" {
  expect printed_starts([("a/x", 0), ("a/x", 0)], "") == "x x"
  starts = [("a/x", 1), ("./a/x", 1), ("./a/x/link", 2)]
  expect printed_starts(starts, "a/x a/x/link") == "x x x/link"
  expect printed_starts(starts, "./a/x/link a/x a/x/link") == "a/x ./a/x ./a/x/link"
}

test "no start is trimmed into one that stays whole" {
  expect printed_starts([("a/x", 1), ("b/x", 2), ("c/a", 3), ("d/c", 4)], "a/x b/x c/a d/c")
    == "a/x b/x c/a d/c"
  expect printed_starts([("o/z", 1), ("z/e/.", 2)], "o/z z/e/.") == "z z/e/."
  expect printed_starts([("o/z", 1), ("z/e/.", 2), ("o/z/e/.", 3)], "o/z o/z/e z/e/.")
    == "o/z z/e/. o/z/e/."
}
