// Decides which folders are read, and by which paths.
//
// A folder can only be read once, so its path has to be final by then. The walk therefore goes in
// rounds, each for the folders whose paths have the same number of components. A round begins when
// the last one's listings are all in, since no better path to its folders can turn up after that.
import ./findings { Finding }
import ./listing { Job, Listing, Target }
import ./loops { Edge }
import ./outcome { Outcome }
import ./path_text { join }
import ./revisits { Revisits }
import ./route { Route }
import ./sightings { Sightings }
import ./skip { Skip }
import ./survey { Survey }
import ./visited { ObjectId, Visited, is_within }

pub type Registry {
  pub readonly visited: Visited,
  waiting: List<Job> = [],  // every route to a folder that's for a later round
  ready: List<Job> = [],    // this round's jobs that no reader has yet
  jobs_out: Size = 0,
  pub readonly findings: List<Finding> = [],
  edges: List<Edge> = [],
  revisits: Revisits,  // stays empty without a depth limit
  survey: Survey?,  // only for trimming
  pub readonly sightings: Sightings?,  // only for a manifest
  pub readonly given: ProofOnly<List<ObjectId>> = proof_only([]),  // the folders of all jobs so far
  pub readonly folders_found: ProofOnly<List<(ObjectId, Size)>> = proof_only([]),  // with depths
}
  // A job is only for a folder that was claimed, and whose entries are within the limit.
  claim every id in @given { @visited.claimed.has(id) }
  claim every job in @ready {
    @visited.claimed.has(job.id) and is_within(job.route.depth + 1, @visited.max_depth)
  }

  // No folder has two jobs.
  claim every job in @ready { not @given.has(job.id) }
  claim every i in 0..@ready.size {
    every j in 0..i { @ready[j].id != @ready[i].id }
  }

  // No folder is dropped on its way from being found to being given out.
  claim every (id, depth) in @folders_found {
    if is_within(depth + 1, @visited.max_depth) {
      @visited.claimed.has(id) or any job in @waiting { job.id == id and job.route.depth == depth }
    }
  }

  claim every id in @visited.claimed {
    @given.has(id) or any job in @ready { job.id == id }
  }

  // The limit never changes, and nothing that was found is forgotten.
  claim every method {
    @visited.max_depth == old @visited.max_depth
      and (old @given).is_prefix_of(@given)
      and (old @visited.offers).is_prefix_of(@visited.offers)
      and (old @folders_found).is_prefix_of(@folders_found)
      and (old @findings).is_prefix_of(@findings)
  }

  claim every method { (@sightings is none) == (old @sightings is none) }

// Returns true if what a route leads to is on its way to the list, or else to the report.
pub spec fn Registry.has_noted(self, route: Route, target: Target) -> Bool {
  match target {
    :file(id, _) => @visited.offers.has((id, route))
    :folder(id, _) => @visited.offers.has((id, route)) and @folders_found.has((id, route.depth))
    :problem(problem) => @findings.has(Finding { path: route.path, problem })
  }
}

pub fn Registry.new(
  max_depth: Size?,
  take skip: Skip = Skip.new_empty(),
  makes_manifest: Bool = false,
  take survey: Survey? = none,
) -> Registry {
  claim result.visited.max_depth == max_depth and result.given.is_empty()
  claim (result.sightings is not none) == makes_manifest

  sightings = if makes_manifest { some(Sightings.new()) } else { none }
  Registry { visited: Visited.new(max_depth), revisits: Revisits.new(skip), survey, sightings }
}

// Call this for every starting folder before asking for a job.
pub fn Registry.start_at(edit self, route: Route, target: Target) {
  claim @has_noted(route, target)

  if edit @sightings is some(seen) { seen.note_start(route, target) }
  @arrive(route, route.path, target)
}

fn Registry.arrive(edit self, take route: Route, location: [u8], target: Target) {
  claim @has_noted(old route, target)

  if edit @survey is some(noted) { noted.note_arrival(route.path, target) }
  if edit @sightings is some(seen) and target.object() is some(id) {
    seen.note_offer(id, route, target, @visited)
  }

  match target {
    :file(id, _) => @visited.offer(id, route)
    :folder(id, real_path) => {
      @visited.offer(id, route)
      @folders_found = proof_only(@folders_found + [(id, route.depth)])
      @waiting.push(Job { id, route, location: real_path else location })
    }
    :problem(problem) => @findings.push(Finding { path: route.path, problem })
  }
}

// Returns a folder to read, or none if there's none until another listing is recorded.
pub fn Registry.next_job(edit self) -> Job? {
  claim if result is some(job) {
    @visited.claimed.has(job.id)
      and not (old @given).has(job.id)
      and @given == old @given + [job.id]
  }

  claim if result is some(job) { is_within(job.route.depth + 1, @visited.max_depth) }

  while @ready.is_empty() and @jobs_out == 0 and not @waiting.is_empty() { @begin_round() }
  job = try @ready.pop()
  @jobs_out += 1
  @given = proof_only(@given + [job.id])
  job
}

fn Registry.begin_round(edit self) {
  shortest = @waiting.map(job => job.route.components).min() else return
  spec all = @waiting
  var round = List<Job>()
  for job in replace(edit @waiting, []) {
    if job.route.components == shortest { round.push(job) } else { @waiting.push(job) }
  }

  // One path can be found from two starting folders, and the nearer one lets it go deeper.
  round.sort_by(job => (job.route.path[..], job.route.depth))
  var repeats = List<Job>()
  spec sorted = round
  prove every job in all { sorted.has(job) or @waiting.has(job) }
  for at, job in take round {
    invariant every done in sorted[..at] {
      if is_within(done.route.depth + 1, @visited.max_depth) { @visited.claimed.has(done.id) }
    }

    if @visited.claim_folder(job.id, job.route.depth) {
      @ready.push(job)
    } else if @visited.max_depth is not none and @visited.claimed.has(job.id) {
      repeats.push(job)
    }
  }

  for job in take repeats { @revisit(job) }
}

fn Registry.revisit(edit self, take job: Job) {
  if not @revisits.has_kept(job.id) {
    @waiting.push(job)  // The folder is being read in this round, so this goes first in the next.
    return
  }

  for entry in @revisits.enter(job, @visited) {
    child = job.route.child(entry.name)
    if @revisits.finds_again(child, entry.target, @visited) {
      @arrive(child, join(job.location, entry.name), entry.target)
    }
  }
}

// Takes the result of a job that `next_job` gave out.
pub fn Registry.record(edit self, listing: Listing) {
  require @jobs_out > 0
  claim every entry in listing.entries {
    @has_noted(listing.job.route.child(entry.name), entry.target)
  }

  claim if listing.problem is some(problem) { @has_noted(listing.job.route, :problem(problem)) }

  @jobs_out -= 1
  if edit @sightings is some(seen) { seen.note_listing(listing) }
  if edit @survey is some(noted) { noted.note_listing(listing, @visited) }
  route = listing.job.route
  if listing.problem is some(problem) { @findings.push(Finding { path: route.path, problem }) }
  for entry in listing.entries {
    child = route.child(entry.name)
    if entry.target is :folder(to, _) {
      @edges.push(Edge { from: listing.job.id, to, path: child.path })
    }

    @arrive(child, join(listing.job.location, entry.name), entry.target)
  }

  if @visited.max_depth is not none { @revisits.keep(listing, @visited) }
}

pub fn Registry.is_finished(self) -> Bool {
  // The walk isn't over until every folder that was found with depth to spare has had a job.
  claim if result {
    every (id, depth) in @folders_found {
      if is_within(depth + 1, @visited.max_depth) { @given.has(id) }
    }
  }

  @jobs_out == 0 and @ready.is_empty() and @waiting.is_empty()
}

// The listed paths alone never form a cycle, so every cycle has a name that's reported here.
fn Registry.loop_findings(self) -> List<Finding> {
  loops.edges_on_cycles(@edges).filter_map(edge => {
    listed_as = @visited.best[edge.to].path
    if edge.path == listed_as { return none }
    Finding { path: edge.path, problem: :folder_loop(listed_as) }
  })
}

pub fn Registry.outcome(self) -> Outcome {
  require @is_finished()

  claim every finding in @findings { result.findings.has(finding) }
  claim identical(result.visited, @visited)
  claim (result.manifest is none) == (@sightings is none) and result.trim is none

  Outcome.new(@visited, @findings + @loop_findings(), @revisits.doubts, @sightings, @survey)
}
