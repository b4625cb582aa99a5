// Goes through a folder again under a depth limit, without reading it again.
//
// A folder's shortest path may be near the limit while a longer one, from another starting folder,
// isn't. What only the longer one can reach is found from the entries that were kept.
import ./listing { Entry, Job, Listing, Target }
import ./route { Route }
import ./skip { Skip }
import ./visited { Doubt, ObjectId, Visited }

data Kept {
  entries: List<Entry>,
  depth: Size,  // the least from which the walk has gone through them
  // the last way in that wasn't the listed path, which few folders have
  detour: Box<Route>? = none,
}

pub type Revisits {
  skip: Skip,
  folders: Map<ObjectId, Kept> = Map(),
  pub readonly doubts: List<Doubt> = [],  // the routes that were taken for a detour
}

pub fn Revisits.new(take skip: Skip) -> Revisits { Revisits { skip } }

pub fn Revisits.keep(edit self, listing: Listing, visited: Visited) {
  var kept = Kept { entries: listing.entries, depth: listing.job.route.depth }
  kept.note_way_in(listing.job, visited)
  @folders[listing.job.id] = kept
}

pub fn Revisits.has_kept(self, folder: ObjectId) -> Bool { @folders.has(folder) }

// Returns a kept folder's entries if this job has more depth to spare than any before it.
pub fn Revisits.enter(edit self, job: Job, visited: Visited) -> List<Entry> {
  edit kept = @folders[job.id]

  // What's below this route was found below the detour, so it's taken for that one too.
  if kept.detour is some(detour)
      and detour.value.path != job.route.path
      and job.route.depth != visited.max_depth {
    @doubts.push(Doubt { route: job.route, taken_for: detour.value })
  }

  if job.route.depth >= kept.depth { return [] }
  kept.depth = job.route.depth
  kept.note_way_in(job, visited)
  kept.entries
}

fn Kept.note_way_in(edit self, job: Job, visited: Visited) {
  if visited.best[job.id].path != job.route.path { @detour = Box.of(job.route) }
}

// Returns true if one of those entries counts as found again, by this route.
pub fn Revisits.finds_again(self, route: Route, target: Target, visited: Visited) -> Bool {
  match target {
    :problem(_) => false  // It was reported when the folder was read.
    // A file that keeps its path needs no second look at this one, since the folder's covers it.
    :file(id, _) if visited.best[id].beats(route) => false
    :file(_, _) | :folder(_, _) => not @skip.matches(route.path)
  }
}
