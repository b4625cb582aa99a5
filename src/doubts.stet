// Notices when two names with one inode may not be one object.
//
// A disk gives a freed inode to the next new file, so it can pass from one file to another during a
// walk. The two then have different change times. But so does one file that was written between
// two of its names, and only another look at the disk can tell which it was.
import system { FileTime }
import ./listing { Problem }
import ./route { Route }
import ./visited { ObjectId, Visited }

// A route that was left out of the list, because it seemed to lead to what's listed by another.
pub data Doubt { route: Route, listed_as: Route }

// What another look at a doubt's route shows.
pub type Verdict = same_object | gone | problem(Problem)

pub type Doubts {
  change_times: Map<ObjectId, FileTime> = Map(),  // as they were first seen
  routes: Map<ObjectId, List<Route>> = Map(),     // only for an inode whose time has changed
}

pub fn Doubts.new() -> Doubts { Doubts {} }

// Call this before the route is offered, since it may push out the one that was kept.
pub fn Doubts.note(edit self, id: ObjectId, changed: FileTime, route: Route, visited: Visited) {
  if @change_times.get_or_insert(id, changed) == changed and not @routes.has(id) { return }
  edit routes = @routes.get_or_insert(id, [])
  if routes.is_empty() and visited.best.get(id) is some(kept) { routes.push(kept) }
  routes.push(route)
}

pub fn Doubts.list(self, visited: Visited) -> List<Doubt> {
  var doubts = List<Doubt>()
  for id, routes in @routes {
    listed_as = visited.best[id]
    for route in routes {
      if route.path != listed_as.path { doubts.push(Doubt { route, listed_as }) }
    }
  }

  doubts
}
