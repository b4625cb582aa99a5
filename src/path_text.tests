test "a path's first name, folder and last name" {
  for (path, first, folder, last) in [
    ("a/b/c", "a", "a/b", "c"),
    ("a", "a", ".", "a"),
    ("/a", "", "/", "a"),
    ("/", "", "/", ""),
    ("./a/..", ".", "./a", ".."),
  ] {
    expect first_name(path) == first.bytes
    expect folder_of(path) == folder.bytes and last_name(path) == last.bytes
  }
}

expect base_of("/a", "here") == "/".bytes and base_of("a", "here") == "here".bytes
expect way_to("/a/../b").join(" ".bytes) == "/a /a/..".bytes

expect has_climb("a/../b") and not has_climb("a/..b/...")
expect has_own_name("a/...") and not ["/", ".", "a/.."].any(path => has_own_name(path))

test "`..` takes a name off, unless that's `.` or `..`, and stays at the top" {
  for (folder, expected) in [("a/b", "a"), ("a", "."), ("/", "/"), (".", "./.."), ("..", "../..")] {
    expect above(folder) == expected.bytes
  }
}

expect without_dots("/a/./b") == "/a/b".bytes
expect without_dots("a/..").is_empty()
