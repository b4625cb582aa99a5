test "a starting folder loses its spare slashes, and its names are counted" {
  for (given, path, components) in [
    ("a", "a", 1),
    ("a//b/", "a/b", 2),
    ("./a/..", "./a/..", 3),
    ("//a", "/a", 1),
    ("/", "/", 0),
  ] {
    expect Route.start(given) == Route { path: path.bytes, components, depth: 0 }
  }
}

test "a child is one name deeper" {
  expect Route.start("a/b").child("c") == Route { path: "a/b/c".bytes, components: 3, depth: 1 }
  expect Route.start("/").child("c") == Route { path: "/c".bytes, components: 1, depth: 1 }
}

test "fewer components win, and then the lower bytes of the whole path" {
  for (better, worse) in [
    ("zzzzzz", "a/b"),
    ("B", "a"),
    ("a", "a-b"),
    ("a-b/x", "a/x"),
    ("z", "é"),
  ] {
    expect Route.start(better).beats(Route.start(worse))
    expect not Route.start(worse).beats(Route.start(better))
  }

  expect not Route.start("a").beats(Route.start("a/"))
}
