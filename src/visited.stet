// The visited set. It keeps one path for each object, and gives out each folder to be read once.
import ./route { Route }

pub data ObjectId { device: Int, inode: Int }

// A route that was left out of the list, because it seemed to lead to the same object as
// another: the one by which that's listed, or by which what it holds was found.
pub data Doubt { route: Route, taken_for: Route }

pub type Visited {
  pub readonly max_depth: Size?,
  pub readonly best: Map<ObjectId, Route> = Map(),
  pub readonly beaten: List<(ObjectId, Route)> = [],  // the objects' other paths
  pub readonly claimed: Set<ObjectId> = Set(),        // the folders that were given out to be read
  pub readonly offers: ProofOnly<List<(ObjectId, Route)>> = proof_only([]),
}
  // No path is deeper than the limit.
  claim every _, route in @best { is_within(route.depth, @max_depth) }

  // No object that was offered within the limit is lost, or has a worse path than was offered.
  claim every (id, route) in @offers {
    if is_within(route.depth, @max_depth) { @best.get(id) is some(kept) and not route.beats(kept) }
  }

  // Nor is any of its other paths forgotten.
  claim every (id, route) in @offers {
    if is_within(route.depth, @max_depth) {
      @best.get(id)?.path == route.path
        or any (other_id, other) in @beaten { other_id == id and other.path == route.path }
    }
  }

  // No path is made up, or given to another object.
  claim every id, route in @best { @offers.has((id, route)) }

  // A folder stays claimed.
  claim every method {
    every id in old @claimed { @claimed.has(id) }
  }

  // The limit never changes, and no offer is forgotten.
  claim every method {
    @max_depth == old @max_depth and (old @offers).is_prefix_of(@offers)
  }

pub spec fn is_within(depth: Int, max_depth: Size?) -> Bool {
  if max_depth is some(limit) { depth <= limit } else { true }
}

pub fn Visited.new(max_depth: Size?) -> Visited {
  claim result.max_depth == max_depth and result.best.is_empty() and result.claimed.is_empty()
  claim result.offers.is_empty()

  Visited { max_depth }
}

// Records that a route leads to an object. The order of the offers doesn't affect which path is
// kept.
pub fn Visited.offer(edit self, id: ObjectId, take route: Route) {
  claim @offers == old @offers + [(id, old route)]
  claim @max_depth == old @max_depth and identical(@claimed, old @claimed)

  @offers = proof_only(@offers + [(id, route)])
  if @max_depth is some(limit) and route.depth > limit { return }
  edit kept = @best.get(id) else {
    @best[id] = route
    return
  }

  if route.path == kept.path { return }
  @beaten.push((id, if route.beats(kept) { replace(edit kept, route) } else { route }))
}

// Returns true if the caller is to read this folder, which it has reached at this depth.
pub fn Visited.claim_folder(edit self, id: ObjectId, depth: Size) -> Bool {
  claim result == (not (old @claimed).has(id) and is_within(depth + 1, @max_depth))
  claim if result { @claimed.has(id) }

  // Nothing else changes, and a folder that's refused for its depth can still be claimed later.
  claim every other in @claimed { (old @claimed).has(other) or (result and other == id) }
  claim @max_depth == old @max_depth and identical(@offers, old @offers)
  claim identical(@best, old @best)

  if @max_depth is some(limit) and depth >= limit { return false }
  @claimed.add(id)
}

// Returns true if each path that was offered within the limit is its object's listed one, or has a
// doubt that names the listed one.
pub spec fn Visited.is_covered_by(self, doubts: [Doubt]) -> Bool {
  every (id, route) in @offers {
    if is_within(route.depth, @max_depth) {
      @best.get(id) is some(listed)
        and (listed.path == route.path or any doubt in doubts {
          doubt.route.path == route.path and doubt.taken_for.path == listed.path
        })
    }
  }
}

// Returns each path that was taken for its object's listed one.
pub fn Visited.doubts(self) -> List<Doubt> {
  claim @is_covered_by(result)

  @beaten.map(((id, route)) => Doubt { route, taken_for: @best[id] })
}

// Returns the objects' paths, sorted bytewise. Two objects can have the same one, as when a link is
// followed as a starting folder and also found in another. That path then stands for both.
pub fn Visited.paths(self) -> List<List<u8>> {
  claim every _, route in @best { result.has(route.path) }
  claim every path in result { @best.values().any(route => route.path == path) }
  claim every i in 1..result.size { result[i - 1] < result[i] }

  var paths = @best.values().map(route => route.path).sorted()
  paths.dedup()
  paths
}
