// Returns the doubts after one inode is seen by these paths, with these change times.
fn doubts_after(sightings: [(Str, Int)]) -> List<Text> {
  id = ObjectId { device: 1, inode: 7 }
  var doubts = Doubts.new(), visited = Visited.new(none)
  for (path, seconds) in sightings {
    doubts.note(id, FileTime.from_seconds(seconds), Route.start(path), visited)
    visited.offer(id, Route.start(path))
  }

  doubts.list(visited).map(doubt => doubt.route.path.utf8_lossy())
}

// Hard links cost no second look, however many there are.
expect doubts_after([("b", 1), ("a", 1), ("c", 1)]) == []

expect doubts_after([("a", 1), ("b", 2)]) == ["b"]
expect doubts_after([("b", 1), ("a", 2)]) == ["b"]
expect doubts_after([("a", 1), ("a", 2)]) == []

// A slow reader may hand in the first file's other name after the second file.
expect doubts_after([("b", 1), ("a", 2), ("c", 1)]) == ["b", "c"]
