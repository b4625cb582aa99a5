// Decides which starting folders keep their whole paths under `--trim`.
//
// No path may be printed twice, and a restore may lose nothing. Each of the five rules here finds
// one way in which trimming would break that. None asks whether there's a manifest, so the list and
// the manifest agree.
import ./path_text { first_name, has_own_name, last_name, without_dots }
import ./survey { Start, Survey, Thing }
import ./trim { Trim }

// Returns how to trim the walk's list.
pub fn plan_trim(survey: Survey, list: [List<u8>]) -> Trim {
  proved require every i in 1..list.size { list[i - 1] < list[i] }
  claim result.keeps_apart(list)

  var plan = Plan.new(survey)
  _ = plan.keep_whole(namesakes_that_give_way(plan.by_name, list))
  _ = plan.refuse(names_that_run_into_dots(survey))

  // Once a start stays whole, its paths are somewhere else, so it's checked again there.
  places = Places.new(survey, plan.trim)
  var unchecked = survey.marks.keys()
  loop {
    while not unchecked.is_empty() {
      unchecked =
        plan.refuse(names_of_shared_places(places, landings(survey, plan.trim, unchecked)))
    }

    repeated = names_of_repeated_paths(plan.trim, list)
    if repeated.is_empty() { return plan.trim }
    unchecked = plan.refuse(repeated)
  }
}

// The trim so far, and for each name that hasn't been refused, the starts that count and end in it.
type Plan { trim: Trim, by_name: Map<List<u8>, List<Start>> }

fn Plan.new(survey: Survey) -> Plan {
  trim = survey.full_trim
  var by_name = Map<List<u8>, List<Start>>()
  for start in survey.starts {
    if trim.start_of(start.path) == start.path and has_own_name(start.path) {
      by_name.get_or_insert(last_name(start.path), []).push(start)
    }
  }

  Plan { trim, by_name }
}

// Lets no start be trimmed to any of these names. Returns the starts that this keeps whole.
fn Plan.refuse(edit self, names: [List<u8>]) -> List<List<u8>> {
  var starts = List<Start>()
  for name in names { starts.append(@by_name.swap_remove(name) else []) }
  @keep_whole(starts)
}

// Rule 1, namesakes. `a/home` and `b/home` can't both become `home`, unless they're one object.
fn namesakes_that_give_way(by_name: Map<List<u8>, List<Start>>, list: [List<u8>]) -> List<Start> {
  var giving_way = List<Start>()
  for _, namesakes in by_name {
    owner = owner_of_name(namesakes, list)
    giving_way.append(namesakes.filter(start => not (owner is some(one) and are_one(start, one))))
  }

  giving_way
}

// The name goes to one object or to none, and a start that's in the list comes before one that
// isn't.
fn owner_of_name(namesakes: [Start], list: [List<u8>]) -> Start? {
  listed = namesakes.filter(start => {
    list.get(list.partition_point(path => path < start.path)) == start.path
  })

  contenders = if listed.is_empty() { namesakes } else { listed[..] }
  first = contenders[0]
  if contenders.all(start => are_one(start, first)) { first } else { none }
}

fn are_one(start: Start, other: Start) -> Bool {
  start.path == other.path or (start.object is not none and start.object == other.object)
}

// Rule 2, running into dots. A start that ends in dots is never trimmed, so it can't give way, and
// has no name for rule 1 to compare. Yet with `o/zone`, the start `o/zone/etc/.` would become
// another start's `zone/etc/.`.
fn names_that_run_into_dots(survey: Survey) -> List<List<u8>> {
  survey.starts.filter_map(start => {
    short = survey.full_trim.apply(start.path)
    if short == start.path or has_own_name(try survey.full_trim.start_of(short)) { return none }
    copy first_name(short)
  })
}

// Rule 3, a shared place. Paths that differ can have one place in a restore, as `home/note` and
// `home/./note` do, and then only one of two objects would come back. So `old/home` can't become
// `home` beside `home/.`.
fn names_of_shared_places(places: Places, arriving: [Landing]) -> List<List<u8>> {
  arriving.filter_map(landing => {
    // Things that have one place without trimming too, as a link and its target can, don't clash.
    clashes = (try places.brought.get(landing.place)).any((other, origins) => {
      not can_share(other, landing.occupant) and origins.any(origin => origin != landing.origin)
    })

    if clashes { copy first_name(landing.place) } else { none }
  })
}

// Two names for one object can share a place. A folder that's only on the way to a start can also
// be merged into a plain one, since any two names that then meet are compared in their turn.
fn can_share(one: Occupant, other: Occupant) -> Bool {
  (one.thing.id() is some(id) and other.thing.id() == id)
    or (one.thing is :way(_) and other.is_plain_folder)
    or (other.thing is :way(_) and one.is_plain_folder)
}

// Rule 4, a repeated path. Two spellings of one folder pass rule 1, but can still list two objects
// by one name: a link and its target. This looks at the whole list, so it also catches whatever the
// other rules have missed.
fn names_of_repeated_paths(trim: Trim, list: [List<u8>]) -> List<List<u8>> {
  claim if result.is_empty() { trim.keeps_apart(list) }

  var seen = Set<List<u8>>(), names = List<List<u8>>()
  for at, path in list {
    invariant every done in list[..at] { seen.has(trim.apply(done)) }

    short = trim.apply(path)
    if not seen.add(short) { names.push(first_name(short)) }
  }

  names
}

// Rule 5, a taken name. Once `a/home` stays whole, its paths begin with `a`, so `c/a` can't become
// `a` and stays whole in its turn. Returns the paths of these starts, and of all that follow from
// them.
fn Plan.keep_whole(edit self, take starts: List<Start>) -> List<List<u8>> {
  var paths = List<List<u8>>()
  while starts.pop() is some(start) {
    @trim.keep_whole(start.path)
    starts.append(@by_name.swap_remove(first_name(start.path)) else [])
    paths.push(start.path)
  }

  paths
}

// The rest works out what a restore would put where, for rule 3.

// A plain folder is one that's made at this place. Any other is a link, or has its files put
// elsewhere.
data Occupant { thing: Thing, is_plain_folder: Bool }

// Where a mark goes as the plan stands, and the place that it would have without trimming.
data Landing { occupant: Occupant, place: List<u8>, origin: List<u8> }

fn landings(survey: Survey, trim: Trim, starts: [List<u8>]) -> List<Landing> {
  var found = List<Landing>()
  for start in starts {
    cut = start.size - trim.apply(start).size
    for mark in survey.marks.get(start) else continue {
      if mark.path.size <= cut { continue }  // This part of the way is trimmed off.
      place = place_of(mark.path[cut..])
      is_plain_folder = match mark.thing {
        :way(_) => true
        :folder(id) => survey.folder_paths[id].all(path => place_of(trim.apply(path)) == place)
        :file(_) | :dead_link => false
      }

      occupant = Occupant { thing: mark.thing, is_plain_folder }
      found.push(Landing { occupant, place, origin: without_dots(mark.path) })
    }
  }

  found
}

// For each place, what the starts that are still to be trimmed bring there, and from which origins.
type Places { brought: Map<List<u8>, Map<Occupant, Set<List<u8>>>> = Map() }

fn Places.new(survey: Survey, trim: Trim) -> Places {
  var places = Places {}
  trimmed = survey.marks.keys().filter(start => trim.trims(start))
  for landing in landings(survey, trim, trimmed) {
    edit occupants = places.brought.get_or_insert(landing.place, Map())
    occupants.get_or_insert(landing.occupant, Set()).add(landing.origin)
  }

  places
}

// Returns where a path goes below the restore's folder, as even an absolute one does.
fn place_of(path: [u8]) -> List<u8> { without_dots(path.strip_prefix("/") else path) }
