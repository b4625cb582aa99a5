// What a walk has to remember for its manifest, beyond the visited set.
import ./listing { Listing, Target }
import ./route { Route }
import ./visited { ObjectId, Visited }

pub type Reading = read | failed | limit

pub type Sightings {
  // The starting folders, and then each name under the path that its folder was read by.
  pub readonly names: List<(Route, Target)> = [],
  pub readonly listed: Map<ObjectId, Target> = Map(),  // each object, as its best path showed it
  readings: Map<ObjectId, Reading> = Map(),
}

pub fn Sightings.new() -> Sightings { Sightings {} }

pub fn Sightings.note_start(edit self, route: Route, target: Target) {
  @names.push((route, target))
}

pub fn Sightings.note_listing(edit self, listing: Listing) {
  @readings[listing.job.id] = if listing.problem is none { :read } else { :failed }
  for entry in listing.entries {
    @names.push((listing.job.route.child(entry.name), entry.target))
  }
}

// Call this for every route, before it's offered.
pub fn Sightings.note_offer(
  edit self,
  id: ObjectId,
  route: Route,
  target: Target,
  visited: Visited,
) {
  if visited.best.get(id) is some(kept) and kept.beats(route) { return }
  @listed[id] = target
}

// Once the walk has ended, only the depth limit can have kept a folder from being read.
pub fn Sightings.reading(self, folder: ObjectId) -> Reading { @readings.get(folder) else :limit }
