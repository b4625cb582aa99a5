// What a walk has to remember for trimming: which thing is at each path where a clash could be.
//
// If two trees meet in a restore, they meet first at a starting folder or on the way to one. So
// only a path whose last name is in some start's path needs a mark.
import ./listing { Listing, Target }
import ./path_text { has_climb, last_name, way_to }
import ./route { Route }
import ./trim { Trim }
import ./visited { ObjectId, Visited }

// A starting folder, and what it led to, if anything.
pub data Start { path: List<u8>, object: ObjectId? }

// What a restore has to put at a whole path.
pub data Mark { path: List<u8>, thing: Thing }

pub type Thing =
  | way(ObjectId?)  // a folder that a start's path passes through, and which one, if that's certain
  | folder(ObjectId)
  | file(ObjectId)
  | dead_link  // a broken link, or part of a cycle

pub fn Thing.id(self) -> ObjectId? {
  match self {
    :way(id) => id
    :folder(id) | :file(id) => id
    :dead_link => none
  }
}

pub type Survey {
  pub readonly starts: List<Start>,
  pub readonly full_trim: Trim,                           // keeps no start whole
  pub readonly marks: Map<List<u8>, List<Mark>> = Map(),  // by the start that they're trimmed with
  // The path that each marked folder is listed by, and any other that a folder is read by.
  pub readonly folder_paths: Map<ObjectId, List<List<u8>>> = Map(),
  watched_names: Set<List<u8>>,
}

// Marks the way to each start, which the walk doesn't see. `object_at` follows a path on the disk.
pub fn Survey.new(starts: [(Route, Target)], object_at: fn([u8]) -> ObjectId?) -> Survey {
  paths = starts.map(start => start.0.path)
  var survey = Survey {
    starts: starts.map(((route, target)) => Start { path: route.path, object: target.object() }),
    full_trim: Trim.new(paths),
    watched_names: Set.of(paths.flat_map(path => path.split('/').map(name => copy name))),
  }

  for (route, target) in starts {
    if target.object() is none { continue }  // Nothing is restored for it.
    for path in way_to(route.path) {
      // After a link, `..` leaves the folder that the text stays in, so it may bring in anything.
      object = if has_climb(route.path[path.size..]) { none } else { object_at(path) }
      survey.add(Mark { path, thing: :way(object) }, route.path)
    }
  }

  survey
}

// Call this for every route.
pub fn Survey.note_arrival(edit self, path: [u8], target: Target) {
  if not @watched_names.has(last_name(path)) { return }
  thing: Thing = match target {
    :folder(id, _) => :folder(id)
    :file(id, _) => :file(id)
    :problem(:broken_link(_) | :link_cycle(_)) => :dead_link
    :problem(_) => return  // Nothing is restored for it.
  }

  @add(Mark { path, thing }, path)
}

// A mark goes with the start that counts for the path that it's printed in.
fn Survey.add(edit self, take mark: Mark, printed_in: [u8]) {
  start = @full_trim.start_of(printed_in) else panic("only an empty path has no start")
  @marks.get_or_insert(start, []).push(mark)
}

pub fn Survey.note_listing(edit self, listing: Listing, visited: Visited) {
  // Only under a depth limit are entries found by a path that isn't their folder's listed one.
  if visited.max_depth is none or listing.entries.is_empty() { return }
  (id, path) = (listing.job.id, listing.job.route.path[..])
  if path != visited.best[id].path { @folder_paths[id] = [path] }
}

// Call this once the walk has ended, when each folder's listed path is final.
pub fn Survey.note_listed_paths(edit self, visited: Visited) {
  for _, marks in @marks {
    for mark in marks {
      if mark.thing is :folder(id) {
        @folder_paths.get_or_insert(id, []).push_unique(visited.best[id].path)
      }
    }
  }
}
