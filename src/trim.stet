// Takes the way to a starting folder off the front of its paths.
//
// Trimming `a/home` and `b/home` would give two folders one path. Starts that clash like that keep
// their whole paths. It's decided in the same way with a manifest and without, so the two agree.
import ./listing { Target }
import ./path_text {
  first_name, has_climb, has_own_name, last_name, last_name_at, names, names_join,
}
import ./places { Mark, Places, Thing, place_of }
import ./visited { ObjectId }

// A starting folder, with no doubled or trailing slash, and what it led to, if anything.
pub data Start {
  path: List<u8>,
  object: ObjectId?,
  way: List<(List<u8>, ObjectId?)> = [],  // the same for each folder that its path passes through
}

// A name that the walk met. For a folder, `folder_paths` has the paths that it's listed and read
// by.
pub data Met { path: List<u8>, target: Target, folder_paths: List<List<u8>> }

pub type Trim { starts: Set<List<u8>>, kept_whole: Set<List<u8>> = Set() }

// `list` is the walk's list, and `met` has each name that's also a name in some start's path.
pub fn Trim.new(starts: [Start], list: [List<u8>], met: [Met] = []) -> Trim {
  proved require every i in 1..list.size { list[i - 1] < list[i] }
  claim result.keeps_apart(list)

  var trim = Trim { starts: Set.of(starts.map(start => start.path)) }
  var by_name = Map<List<u8>, List<Start>>()  // the starts that count, by their last names
  var taken = List<List<u8>>()                // names that no path may be trimmed to
  for start in starts {
    if trim.start_of(start.path) == start.path and has_own_name(start.path) {
      by_name.get_or_insert(last_name(start.path), []).push(start)
    }

    // With `o/zone`, the start `o/zone/etc/.` would run into the start `zone/etc/.`.
    short = trim.apply(start.path)
    if short != start.path and trim.start_of(short) is some(other) and not has_own_name(other) {
      taken.push(first_name(short))
    }
  }

  for _, namesakes in by_name {
    for start in giving_way(namesakes, list) { trim.keep_whole(start, edit taken) }
  }

  _ = trim.give_up(edit taken, edit by_name)
  groups = trim.group_by_start(starts, met)
  places = trim.places(groups)
  var unchecked = groups.keys()
  loop {
    // Once a start stays whole, its paths have other places, and may clash there.
    while not unchecked.is_empty() {
      for start in unchecked {
        for mark in trim.marks(start, groups.get(start) else continue) {
          if places.clashes_with(mark) { taken.push(first_name(place_of(mark.printed))) }
        }
      }

      unchecked = trim.give_up(edit taken, edit by_name)
    }

    // Two spellings of one folder can still list two objects by one name: a link and its target.
    repeats = trim.repeats(list)
    if repeats.is_empty() { return trim }
    for path in repeats { taken.push(first_name(path)) }
    unchecked = trim.give_up(edit taken, edit by_name)
  }
}

// Keeps whole each start that would be trimmed to a name that's taken, and returns those starts.
fn Trim.give_up(
  edit self,
  edit taken: List<List<u8>>,
  edit by_name: Map<List<u8>, List<Start>>,
) -> List<List<u8>> {
  var given_up = List<List<u8>>()
  while taken.pop() is some(name) {
    for start in by_name.swap_remove(name) else [] {
      @keep_whole(start, edit taken)
      given_up.push(start.path)
    }
  }

  given_up
}

// What goes with one start that counts: the names met, and the ways to it and to starts below it.
data Group { met: List<Met> = [], ways: List<(List<u8>, ObjectId?)> = [] }

fn Trim.group_by_start(self, starts: [Start], met: [Met]) -> Map<List<u8>, Group> {
  var groups = Map<List<u8>, Group>()
  for name in met {
    // Only an empty path has no start.
    groups.get_or_insert(@start_of(name.path) else continue, Group {}).met.push(name)
  }

  for start in starts {
    if start.object is none { continue }  // Nothing is restored for it.
    edit group =
      groups.get_or_insert(@start_of(start.path) else panic("a path has a start"), Group {})
    for (path, object) in start.way {
      // After a link, `..` leaves the folder that the text stays in, so it may bring in anything.
      group.ways.push((path, if has_climb(start.path[path.size..]) { none } else { object }))
    }
  }

  groups
}

fn Trim.places(self, groups: Map<List<u8>, Group>) -> Places {
  var places = Places.new()
  for start, group in groups {
    if not has_own_name(start) or @kept_whole.has(start) { continue }
    for mark in @marks(start, group) { places.add(mark) }
  }

  places
}

// Returns what a restore would put where for this start, as things stand.
fn Trim.marks(self, start: [u8], group: Group) -> List<Mark> {
  cut = start.size - @apply(start).size
  ways = group.ways.filter(way => way.0.size > cut)
  ways.map(((whole, object)) => Mark { thing: :way(object), whole, printed: whole[cut..] })
    + group.met.filter_map(name => {
      Mark { thing: try @thing_for(name), whole: name.path, printed: name.path[cut..] }
    })
}

fn Trim.thing_for(self, name: Met) -> Thing? {
  if name.target is :problem(:broken_link(_) | :link_cycle(_)) { return :dead_link }
  id = try name.target.object()
  place = place_of(@apply(name.path))
  is_plain =
    name.target is :folder(_, _) and name.folder_paths.all(path => place_of(@apply(path)) == place)
  if is_plain { :plain_folder(id) } else { :object(id) }
}

// Returns the paths that the trimmed list would have twice.
fn Trim.repeats(self, list: [List<u8>]) -> List<List<u8>> {
  claim if result.is_empty() { @keeps_apart(list) }

  var seen = Set<List<u8>>(), repeats = List<List<u8>>()
  for at, path in list {
    invariant every done in list[..at] { seen.has(@apply(done)) }

    short = @apply(path)
    if not seen.add(short) { repeats.push(short) }
  }

  repeats
}

// Returns true if no two paths of the list are trimmed to one.
pub spec fn Trim.keeps_apart(self, list: [List<u8>]) -> Bool {
  every one in list {
    every other in list {
      if @apply(one) == @apply(other) { one == other }
    }
  }
}

// A path that stays whole may begin with the last name of yet another start.
fn Trim.keep_whole(edit self, start: Start, edit taken: List<List<u8>>) {
  @kept_whole.add(start.path)
  taken.push(first_name(start.path))
}

// Of some starts with the same last name, returns those that can't be trimmed to it. The name goes
// to one object or to none, and a start that's in the list comes before one that isn't.
fn giving_way(namesakes: [Start], list: [List<u8>]) -> List<Start> {
  listed = namesakes.filter(start => {
    list.get(list.partition_point(path => path < start.path)) == start.path
  })

  contenders = if listed.is_empty() { namesakes } else { listed[..] }
  first = contenders[0]
  if not contenders.all(start => start.is_same_as(first)) { return namesakes }
  namesakes.filter(start => not start.is_same_as(first))
}

fn Start.is_same_as(self, other: Start) -> Bool {
  @path == other.path or (@object is not none and @object == other.object)
}

// Returns the trimmed paths, sorted bytewise.
pub fn Trim.apply_to_list(self, list: [List<u8>]) -> List<List<u8>> {
  claim is_permutation(result, list.map(path => copy @apply(path)))
  claim every i in 1..result.size { result[i - 1] <= result[i] }

  var trimmed = list.map(path => copy @apply(path))
  trimmed.sort()
  trimmed
}

// Returns the path from the last name of its starting folder on.
pub fn Trim.apply(self, path: [u8]) -> [u8] {
  // Only whole names are taken off, from the front, and never the last one.
  claim result.size <= path.size and result == path[path.size - result.size..]
  claim names(path) == names(path[..path.size - result.size]) + names(result)
  claim if not names(path).is_empty() { not names(result).is_empty() }

  // What's left has no `..`, so it can't climb out of the folder that it's restored into.
  claim if result.size < path.size { not result.parts('/').has("..".bytes) }

  start = @start_of(path) else return path
  if not has_own_name(start) or @kept_whole.has(start) { return path }
  cut = last_name_at(start)
  proof if cut > 0 {
    prove path[..cut] == path[..cut - 1] + ['/'] + []
    names_join(path[..cut - 1], path[cut..])
  }

  path[cut..]
}

// Returns the shortest starting folder that the path begins with, name for name, and that has no
// `..` after it.
fn Trim.start_of(self, path: [u8]) -> [u8]? {
  claim if result is some(start) { @starts.has(start) and counts_for(path, start) }
  claim every other in @starts {
    if counts_for(path, other) { result is some(start) and start.size <= other.size }
  }

  for at in 0..path.size {
    end = at + 1
    is_boundary = end == path.size or path[end] == '/' or (end == 1 and path[0] == '/')
    if is_boundary and @starts.has(path[..end]) and not has_climb(path[end..]) {
      return path[..end]
    }
  }

  none
}

spec fn counts_for(path: [u8], start: [u8]) -> Bool {
  not start.is_empty()
    and start.is_prefix_of(path)
    and (start.size == path.size or path[start.size] == '/' or start == ['/'])
    and not path[start.size..].parts('/').has("..".bytes)
}
