// Takes the way to a starting folder off the front of its paths.
// clashes.stet decides which starts keep their whole paths.
import ./path_text { has_climb, has_own_name, last_name_at, names, names_join }

pub type Trim { starts: Set<List<u8>>, kept_whole: Set<List<u8>> = Set() }

// Returns the trim that keeps no start whole. The starts have no doubled or trailing slash.
pub fn Trim.new(starts: [List<u8>]) -> Trim { Trim { starts: Set.of(starts) } }

pub fn Trim.keep_whole(edit self, start: [u8]) { @kept_whole.add(start) }

pub fn Trim.trims(self, start: [u8]) -> Bool { has_own_name(start) and not @kept_whole.has(start) }

// Returns true if no two paths of the list are trimmed to one.
pub spec fn Trim.keeps_apart(self, list: [List<u8>]) -> Bool {
  every one in list {
    every other in list {
      if @apply(one) == @apply(other) { one == other }
    }
  }
}

// Returns the trimmed paths, sorted bytewise.
pub fn Trim.apply_to_list(self, list: [List<u8>]) -> List<List<u8>> {
  claim is_permutation(result, list.map(path => copy @apply(path)))
  claim every i in 1..result.size { result[i - 1] <= result[i] }

  var trimmed = list.map(path => copy @apply(path))
  trimmed.sort()
  trimmed
}

// Returns the path from the last name of its starting folder on.
pub fn Trim.apply(self, path: [u8]) -> [u8] {
  // Only whole names are taken off, from the front, and never the last one.
  claim result.size <= path.size and result == path[path.size - result.size..]
  claim names(path) == names(path[..path.size - result.size]) + names(result)
  claim if not names(path).is_empty() { not names(result).is_empty() }

  // What's left has no `..`, so it can't climb out of the folder that it's restored into.
  claim if result.size < path.size { not result.parts('/').has("..".bytes) }

  start = @start_of(path) else return path
  if not @trims(start) { return path }
  cut = last_name_at(start)
  proof if cut > 0 {
    prove path[..cut] == path[..cut - 1] + ['/'] + []
    names_join(path[..cut - 1], path[cut..])
  }

  path[cut..]
}

// Returns the shortest starting folder that the path begins with, name for name, and that has no
// `..` after it.
pub fn Trim.start_of(self, path: [u8]) -> [u8]? {
  claim if result is some(start) { @starts.has(start) and counts_for(path, start) }
  claim every other in @starts {
    if counts_for(path, other) { result is some(start) and start.size <= other.size }
  }

  for at in 0..path.size {
    end = at + 1
    is_boundary = end == path.size or path[end] == '/' or (end == 1 and path[0] == '/')
    if is_boundary and @starts.has(path[..end]) and not has_climb(path[end..]) {
      return path[..end]
    }
  }

  none
}

spec fn counts_for(path: [u8], start: [u8]) -> Bool {
  not start.is_empty()
    and start.is_prefix_of(path)
    and (start.size == path.size or path[start.size] == '/' or start == ['/'])
    and not path[start.size..].parts('/').has("..".bytes)
}
