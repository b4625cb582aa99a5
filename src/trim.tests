fn trimmed(starts: [Str], path: Str) -> Text {
  Trim.new(starts.map(start => copy start.bytes)).apply(path).utf8_lossy()
}

test "a path is trimmed to the last name of its start" {
  expect trimmed(["snap/monday/home"], "snap/monday/home") == "home"
  expect trimmed(["snap/monday/home"], "snap/monday/home/home/note") == "home/home/note"
  expect trimmed(["home"], "home/note") == "home/note"
  expect trimmed(["/home"], "/home/note") == "home/note"
  expect trimmed(["../..."], "../.../note") == ".../note"
}

test "the shortest start counts, name for name" {
  expect trimmed(["a/b/c", "a/b"], "a/b/c/d") == "b/c/d"
  expect trimmed(["a/b", "a/b-old/c"], "a/b-old/c/d") == "c/d"
  expect trimmed(["a", "/a/b", "./a/b"], each("/a/b/c", "./a/b/c")) == "b/c"
  expect trimmed(["/", "", "a/b"], "a/b/c") == "b/c"
  expect trimmed(["a/b", "a/b/.."], "a/b/../c") == "b/../c"
}

test "nothing is trimmed for the top, or for a start that ends in dots" {
  start = each("/", ".", "..", "a/.", "/a/..")
  below = if start == "/" { "/b" } else { "{start}/b" }
  expect trimmed([start], start) == start
  expect trimmed([start, below], "{below}/c") == "{below}/c"
}
