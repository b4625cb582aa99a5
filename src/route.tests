fn Route.fields(self) -> (Text, Int, Int) { (@path.utf8_lossy(), @components, @depth) }

test "a starting folder loses its spare slashes, and its names are counted" {
  for (given, path, components) in [
    ("a", "a", 1),
    ("a//b/", "a/b", 2),
    ("./a/..", "./a/..", 3),
    ("//a", "/a", 1),
    ("/", "/", 0),
  ] {
    expect Route.start(given).fields() == (path, components, 0)
  }
}

test "a child is one name deeper" {
  expect Route.start("a/b").child("c").fields() == ("a/b/c", 3, 1)
  expect Route.start("/").child("c").fields() == ("/c", 1, 1)
}

test "fewer components win, and then the lower bytes of the whole path" {
  for (better, worse) in [
    ("zzzzzz", "a/b"),
    ("B", "a"),
    ("a", "a-b"),
    ("a-b/x", "a/x"),
    ("z", "é"),
  ] {
    expect Route.start(better).beats(Route.start(worse))
    expect not Route.start(worse).beats(Route.start(better))
  }

  expect not Route.start("a").beats(Route.start("a/"))
}
