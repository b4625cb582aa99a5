// Decides which starting folders keep their whole paths under `--trim`.
//
// No path may be printed twice, and a restore may lose nothing. Each of the five rules here finds
// one way in which trimming would break that. None asks whether there's a manifest, so the list and
// the manifest agree.
import ./path_text { first_name, has_own_name, last_name }
import ./places { Places, place_of }
import ./trim { Group, Met, Start, Trim }

// `list` is the walk's list, and `met` has each name that's also a name in some start's path.
pub fn plan_trim(starts: [Start], list: [List<u8>], met: [Met] = []) -> Trim {
  proved require every i in 1..list.size { list[i - 1] < list[i] }
  claim result.keeps_apart(list)

  full_trim = Trim.new(starts.map(start => start.path))
  var plan = Plan.new(full_trim, starts)
  _ = plan.keep_whole(namesakes_that_give_way(plan.by_name, list))
  _ = plan.refuse(names_that_run_into_dots(full_trim, starts))

  // Once a start stays whole, its paths are somewhere else, so it's checked again there.
  groups = full_trim.group_by_start(starts, met)
  places = plan.trim.places(groups)
  var unchecked = groups.keys()
  loop {
    while not unchecked.is_empty() {
      unchecked = plan.refuse(names_of_shared_places(places, plan.trim, groups, unchecked))
    }

    repeated = names_of_repeated_paths(plan.trim, list)
    if repeated.is_empty() { return plan.trim }
    unchecked = plan.refuse(repeated)
  }
}

// The trim so far, and for each name that hasn't been refused, the starts that count and end in it.
type Plan { trim: Trim, by_name: Map<List<u8>, List<Start>> }

fn Plan.new(trim: Trim, starts: [Start]) -> Plan {
  var by_name = Map<List<u8>, List<Start>>()
  for start in starts {
    if trim.start_of(start.path) == start.path and has_own_name(start.path) {
      by_name.get_or_insert(last_name(start.path), []).push(start)
    }
  }

  Plan { trim, by_name }
}

// Lets no start be trimmed to any of these names. Returns the starts that this keeps whole.
fn Plan.refuse(edit self, names: [List<u8>]) -> List<List<u8>> {
  var starts = List<Start>()
  for name in names { starts.append(@by_name.swap_remove(name) else []) }
  @keep_whole(starts)
}

// Rule 1, namesakes. `a/home` and `b/home` can't both become `home`, unless they're one object.
fn namesakes_that_give_way(by_name: Map<List<u8>, List<Start>>, list: [List<u8>]) -> List<Start> {
  var giving_way = List<Start>()
  for _, namesakes in by_name {
    owner = owner_of_name(namesakes, list)
    giving_way.append(namesakes.filter(start => not (owner is some(one) and are_one(start, one))))
  }

  giving_way
}

// The name goes to one object or to none, and a start that's in the list comes before one that
// isn't.
fn owner_of_name(namesakes: [Start], list: [List<u8>]) -> Start? {
  listed = namesakes.filter(start => {
    list.get(list.partition_point(path => path < start.path)) == start.path
  })

  contenders = if listed.is_empty() { namesakes } else { listed[..] }
  first = contenders[0]
  if contenders.all(start => are_one(start, first)) { first } else { none }
}

fn are_one(start: Start, other: Start) -> Bool {
  start.path == other.path or (start.object is not none and start.object == other.object)
}

// Rule 2, running into dots. A start that ends in dots is never trimmed, so it can't give way, and
// has no name for rule 1 to compare. Yet with `o/zone`, the start `o/zone/etc/.` would become
// another start's `zone/etc/.`.
fn names_that_run_into_dots(full_trim: Trim, starts: [Start]) -> List<List<u8>> {
  starts.filter_map(start => {
    short = full_trim.apply(start.path)
    if short == start.path or has_own_name(try full_trim.start_of(short)) { return none }
    copy first_name(short)
  })
}

// Rule 3, a shared place. Paths that differ can have one place in a restore, as `home/note` and
// `home/./note` do, and then only one of two objects would come back. So `old/home` can't become
// `home` beside `home/.`.
fn names_of_shared_places(
  places: Places,
  trim: Trim,
  groups: Map<List<u8>, Group>,
  starts: [List<u8>],
) -> List<List<u8>> {
  var names = List<List<u8>>()
  for start in starts {
    for mark in trim.marks(start, groups.get(start) else continue) {
      if places.clashes_with(mark) { names.push(first_name(place_of(mark.printed))) }
    }
  }

  names
}

// Rule 4, a repeated path. Two spellings of one folder pass rule 1, but can still list two objects
// by one name: a link and its target. This looks at the whole list, so it also catches whatever the
// other rules have missed.
fn names_of_repeated_paths(trim: Trim, list: [List<u8>]) -> List<List<u8>> {
  claim if result.is_empty() { trim.keeps_apart(list) }

  var seen = Set<List<u8>>(), names = List<List<u8>>()
  for at, path in list {
    invariant every done in list[..at] { seen.has(trim.apply(done)) }

    short = trim.apply(path)
    if not seen.add(short) { names.push(first_name(short)) }
  }

  names
}

// Rule 5, a taken name. Once `a/home` stays whole, its paths begin with `a`, so `c/a` can't become
// `a` and stays whole in its turn. Returns the paths of these starts, and of all that follow from
// them.
fn Plan.keep_whole(edit self, take starts: List<Start>) -> List<List<u8>> {
  var paths = List<List<u8>>()
  while starts.pop() is some(start) {
    @trim.keep_whole(start.path)
    starts.append(@by_name.swap_remove(first_name(start.path)) else [])
    paths.push(start.path)
  }

  paths
}
