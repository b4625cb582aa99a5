// Takes the way to a starting folder off the front of its paths.

pub type Trim { starts: Set<List<u8>> }

// `starts` are as the walk spells them, with no doubled or trailing slash.
pub fn Trim.new(starts: [List<u8>]) -> Trim { Trim { starts: Set.of(starts) } }

// Returns the path from the last name of its starting folder on.
pub fn Trim.apply(self, path: [u8]) -> [u8] {
  start = @start_of(path) else return path
  if not has_own_name(start) { return path }
  path[last_name_at(start)..]
}

// Returns the shortest starting folder that the path begins with, name for name.
fn Trim.start_of(self, path: [u8]) -> [u8]? {
  for end in 1..=path.size {
    is_boundary = end == path.size or path[end] == '/' or (end == 1 and path[0] == '/')
    if is_boundary and @starts.has(path[..end]) { return path[..end] }
  }

  none
}

fn last_name_at(path: [u8]) -> Size {
  if path.find_last('/') is some(slash) { slash + 1 } else { 0 }
}

// Returns false for `/`, and for a path that ends in `.` or `..`.
fn has_own_name(start: [u8]) -> Bool {
  name = start[last_name_at(start)..]
  not name.is_empty() and name != ".".bytes and name != "..".bytes
}
