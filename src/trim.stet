// Takes the way to a starting folder off the front of its paths.
// clashes.stet decides which starts keep their whole paths.
import ./listing { Target }
import ./path_text { has_climb, has_own_name, last_name_at, names, names_join }
import ./places { Mark, Places, Thing, place_of }
import ./visited { ObjectId }

// A starting folder, with no doubled or trailing slash, and what it led to, if anything.
pub data Start {
  path: List<u8>,
  object: ObjectId?,
  way: List<(List<u8>, ObjectId?)> = [],  // the same for each folder that its path passes through
}

// A name that the walk met. For a folder, `folder_paths` has the paths that it's listed and read
// by.
pub data Met { path: List<u8>, target: Target, folder_paths: List<List<u8>> }

pub type Trim { starts: Set<List<u8>>, kept_whole: Set<List<u8>> = Set() }

// Returns the trim that keeps no start whole. The starts have no doubled or trailing slash.
pub fn Trim.new(starts: [List<u8>]) -> Trim { Trim { starts: Set.of(starts) } }

pub fn Trim.keep_whole(edit self, start: [u8]) { @kept_whole.add(start) }

// What goes with one start that counts: the names met, and the ways to it and to starts below it.
pub data Group { met: List<Met> = [], ways: List<(List<u8>, ObjectId?)> = [] }

pub fn Trim.group_by_start(self, starts: [Start], met: [Met]) -> Map<List<u8>, Group> {
  var groups = Map<List<u8>, Group>()
  for name in met {
    // Only an empty path has no start.
    groups.get_or_insert(@start_of(name.path) else continue, Group {}).met.push(name)
  }

  for start in starts {
    if start.object is none { continue }  // Nothing is restored for it.
    edit group =
      groups.get_or_insert(@start_of(start.path) else panic("a path has a start"), Group {})
    for (path, object) in start.way {
      // After a link, `..` leaves the folder that the text stays in, so it may bring in anything.
      group.ways.push((path, if has_climb(start.path[path.size..]) { none } else { object }))
    }
  }

  groups
}

pub fn Trim.places(self, groups: Map<List<u8>, Group>) -> Places {
  var places = Places.new()
  for start, group in groups {
    if not has_own_name(start) or @kept_whole.has(start) { continue }
    for mark in @marks(start, group) { places.add(mark) }
  }

  places
}

// Returns what a restore would put where for this start, as things stand.
pub fn Trim.marks(self, start: [u8], group: Group) -> List<Mark> {
  cut = start.size - @apply(start).size
  ways = group.ways.filter(way => way.0.size > cut)
  ways.map(((whole, object)) => Mark { thing: :way(object), whole, printed: whole[cut..] })
    + group.met.filter_map(name => {
      Mark { thing: try @thing_for(name), whole: name.path, printed: name.path[cut..] }
    })
}

fn Trim.thing_for(self, name: Met) -> Thing? {
  if name.target is :problem(:broken_link(_) | :link_cycle(_)) { return :dead_link }
  id = try name.target.object()
  place = place_of(@apply(name.path))
  is_plain =
    name.target is :folder(_, _) and name.folder_paths.all(path => place_of(@apply(path)) == place)
  if is_plain { :plain_folder(id) } else { :object(id) }
}

// Returns true if no two paths of the list are trimmed to one.
pub spec fn Trim.keeps_apart(self, list: [List<u8>]) -> Bool {
  every one in list {
    every other in list {
      if @apply(one) == @apply(other) { one == other }
    }
  }
}

// Returns the trimmed paths, sorted bytewise.
pub fn Trim.apply_to_list(self, list: [List<u8>]) -> List<List<u8>> {
  claim is_permutation(result, list.map(path => copy @apply(path)))
  claim every i in 1..result.size { result[i - 1] <= result[i] }

  var trimmed = list.map(path => copy @apply(path))
  trimmed.sort()
  trimmed
}

// Returns the path from the last name of its starting folder on.
pub fn Trim.apply(self, path: [u8]) -> [u8] {
  // Only whole names are taken off, from the front, and never the last one.
  claim result.size <= path.size and result == path[path.size - result.size..]
  claim names(path) == names(path[..path.size - result.size]) + names(result)
  claim if not names(path).is_empty() { not names(result).is_empty() }

  // What's left has no `..`, so it can't climb out of the folder that it's restored into.
  claim if result.size < path.size { not result.parts('/').has("..".bytes) }

  start = @start_of(path) else return path
  if not has_own_name(start) or @kept_whole.has(start) { return path }
  cut = last_name_at(start)
  proof if cut > 0 {
    prove path[..cut] == path[..cut - 1] + ['/'] + []
    names_join(path[..cut - 1], path[cut..])
  }

  path[cut..]
}

// Returns the shortest starting folder that the path begins with, name for name, and that has no
// `..` after it.
pub fn Trim.start_of(self, path: [u8]) -> [u8]? {
  claim if result is some(start) { @starts.has(start) and counts_for(path, start) }
  claim every other in @starts {
    if counts_for(path, other) { result is some(start) and start.size <= other.size }
  }

  for at in 0..path.size {
    end = at + 1
    is_boundary = end == path.size or path[end] == '/' or (end == 1 and path[0] == '/')
    if is_boundary and @starts.has(path[..end]) and not has_climb(path[end..]) {
      return path[..end]
    }
  }

  none
}

spec fn counts_for(path: [u8], start: [u8]) -> Bool {
  not start.is_empty()
    and start.is_prefix_of(path)
    and (start.size == path.size or path[start.size] == '/' or start == ['/'])
    and not path[start.size..].parts('/').has("..".bytes)
}
