// Decides what the manifest says of each path.
import ./doubts { Doubt, Verdict }
import ./listing { Problem, Target }
import ./registry { Finding }
import ./sightings { Reading, Sightings }
import ./visited { ObjectId, Visited }

pub type Row =
  | folder(Reading)
  | file(size: Int)
  | special
  | link(text: List<u8>)
  | same(listed_as: List<u8>)
  | broken(text: List<u8>)
  | cycle(text: List<u8>)
  | unreadable(Problem)

pub data Line { path: List<u8>, row: Row }

// A path can be seen more than once, as when it's both a starting folder and a name in another. It
// gets the row with the lowest rank, so what a link leads to comes before the link.
table rank(row: Row) -> Int {
  :folder(_)     => 0
  :file(_)       => 1
  :special       => 2
  :link(_)       => 3
  :same(_)       => 4
  :broken(_)     => 5
  :cycle(_)      => 6
  :unreadable(_) => 7
}

// A listed path's row, and which of the objects that are listed by that path it describes.
data Listed { id: ObjectId, row: Row }

pub type Manifest {
  listed: Map<List<u8>, Listed>,
  others: Map<List<u8>, Row>,  // the paths that aren't in the list
  doubts: List<Doubt>,
}

pub fn Manifest.new(seen: Sightings, visited: Visited) -> Manifest {
  listed = listed_rows(seen, visited)
  var others = Map<List<u8>, Row>(), doubts = List<Doubt>()
  for (route, target) in seen.names {
    if listed.has(route.path) { continue }
    var row = own_row(target, seen)
    if target is :file(id, _, _) | :folder(id, _, _) {
      listed_as = visited.best[id]
      if not looks_alike(target, seen.listed[id]) { doubts.push(Doubt { route, listed_as }) }
      if describes(listed[listed_as.path], id, row) { row = :same(listed_as.path) }
    }

    if others.get(route.path) is some(kept) and rank(kept) < rank(row) { continue }
    others[route.path] = row
  }

  Manifest { listed, others, doubts }
}

fn listed_rows(seen: Sightings, visited: Visited) -> Map<List<u8>, Listed> {
  var listed = Map<List<u8>, Listed>()
  for id, route in visited.best {
    row = own_row(seen.listed[id], seen)
    if listed.get(route.path) is some(kept) and rank(kept.row) < rank(row) { continue }
    listed[route.path] = Listed { id, row }
  }

  listed
}

// Returns the row that a name would have if it were the only one for what it leads to.
fn own_row(target: Target, seen: Sightings) -> Row {
  match target {
    :folder(id, _, _) => :folder(seen.reading(id))
    :file(_, _, kind) => match (kind else panic("a manifest's readers tell kinds")).value {
      :regular(size) => :file(size)
      :special => :special
      :link(text) => :link(text)
      :unreadable_link(reason) => :unreadable(:unreadable(reason))
    }
    :problem(:broken_link(text)) => :broken(text)
    :problem(:link_cycle(text)) => :cycle(text)
    :problem(problem) => :unreadable(problem)
  }
}

// Two sightings of an inode that differ may be of two objects. Every name is compared with the
// listed one, since `Doubts` doesn't have those that lost to a better name before the inode
// changed.
fn looks_alike(one: Target, other: Target) -> Bool {
  match (one, other) {
    (:folder(_, changed, _), :folder(_, other_changed, _)) => changed == other_changed
    else => one == other
  }
}

// Returns true if a name with this object and row can be restored from the listed path's line.
fn describes(listed: Listed, id: ObjectId, row: Row) -> Bool {
  listed.id == id and match row {
    :file(_) => listed.row is :file(_)  // It may have been written between its names.
    :unreadable(_) => false
    else => listed.row == row
  }
}

// Corrects the lines of names whose inodes may have changed hands. `reported` has those that have
// already been looked at again and found wanting, and `judge` is asked about the rest.
pub fn Manifest.settle(edit self, reported: [Finding], judge: fn(Doubt) -> Verdict) {
  for finding in reported {
    if edit @others.get(finding.path) is some(row) { row = :unreadable(finding.problem) }
  }

  for doubt in replace(edit @doubts, []) {
    path = doubt.route.path
    if @others.get(path) is none | some(:unreadable(_)) { continue }
    match judge(doubt) {
      :same_object => {}
      :gone => @others.swap_remove(path)
      :problem(problem) => @others[path] = :unreadable(problem)
    }
  }
}

// Returns the reason for each `unreadable` line.
pub fn Manifest.findings(self) -> List<Finding> {
  @listed.filter_map((path, listed) => finding_for(path, listed.row))
    + @others.filter_map((path, row) => finding_for(path, row))
}

fn finding_for(path: [u8], row: Row) -> Finding? {
  if row is :unreadable(problem) { Finding { path, problem } } else { none }
}

// Returns the lines, sorted bytewise by path.
pub fn Manifest.lines(self) -> List<Line> {
  (@listed.keys() + @others.keys()).sorted().map(path => Line { path, row: @row(path) })
}

fn Manifest.row(self, path: List<u8>) -> Row {
  if @listed.get(path) is some(listed) { listed.row } else { @others[path] }
}
