// Decides what the manifest says of each path.
import ./findings { Finding, Problem }
import ./listing { Target }
import ./sightings { Reading, Sightings }
import ./trim { Trim }
import ./visited { ObjectId, Visited }

pub type Row =
  | folder(Reading)
  | file(size: Int)
  | special
  | link(text: List<u8>)
  | same(listed_as: List<u8>)
  | broken(text: List<u8>)
  | cycle(text: List<u8>)
  | unreadable(Problem)

pub data Line { path: List<u8>, row: Row }

// A path can be seen more than once, as when it's both a starting folder and a name in another. It
// gets the row with the lowest rank, so what a link leads to comes before the link.
table rank(row: Row) -> Int {
  :folder(_)     => 0
  :file(_)       => 1
  :special       => 2
  :link(_)       => 3
  :same(_)       => 4
  :broken(_)     => 5
  :cycle(_)      => 6
  :unreadable(_) => 7
}

// A listed path's row, and which of the objects that are listed by that path it describes.
pub data Listed { id: ObjectId, row: Row }

pub type Manifest {
  pub readonly listed: Map<List<u8>, Listed>,
  pub readonly others: Map<List<u8>, Row>,  // the paths that aren't in the list
}
  claim every path, _ in @others { not @listed.has(path) }

  // A `same` line names a listed path, and a listed path is never `same`.
  claim every _, row in @others {
    if row is :same(listed_as) { @listed.has(listed_as) }
  }
  claim every _, listed in @listed { listed.row is not :same(_) }

pub fn Manifest.new(seen: Sightings, visited: Visited) -> Manifest {
  // Every path of the list has a line, which describes an object that's listed by that path.
  claim every _, route in visited.best { result.listed.has(route.path) }
  claim every path, listed in result.listed { visited.best.get(listed.id)?.path == path }

  // So has every start, and every name that was read.
  claim every (route, _) in seen.names {
    result.listed.has(route.path) or result.others.has(route.path)
  }

  // A path is only `same` if it was seen to lead to the object that the other line describes.
  claim every path, row in result.others {
    if row is :same(listed_as) { was_seen(path, result.listed[listed_as].id, seen) }
  }

  listed = listed_rows(seen, visited)
  var others = Map<List<u8>, Row>()
  for (route, target) in seen.names {
    if listed.has(route.path) { continue }
    var row = own_row(target, seen)
    if target is :file(id, _) | :folder(id, _) {
      listed_as = visited.best[id]
      if describes(listed[listed_as.path], id, row) { row = :same(listed_as.path) }
    }

    if others.get(route.path) is some(kept) and rank(kept) < rank(row) { continue }
    others[route.path] = row
  }

  Manifest { listed, others }
}

spec fn was_seen(path: [u8], object: ObjectId, seen: Sightings) -> Bool {
  any (route, target) in seen.names {
    route.path == path and target is :file(id, _) | :folder(id, _) and id == object
  }
}

fn listed_rows(seen: Sightings, visited: Visited) -> Map<List<u8>, Listed> {
  claim every _, route in visited.best { result.has(route.path) }
  claim every path, listed in result { visited.best.get(listed.id)?.path == path }
  claim every _, listed in result { listed.row is not :same(_) }

  var listed = Map<List<u8>, Listed>()
  for id, route in visited.best {
    row = own_row(seen.listed[id], seen)
    if listed.get(route.path) is some(kept) and rank(kept.row) < rank(row) { continue }
    listed[route.path] = Listed { id, row }
  }

  listed
}

// Returns the row that a name would have if it were the only one for what it leads to.
fn own_row(target: Target, seen: Sightings) -> Row {
  match target {
    :folder(id, _) => :folder(seen.reading(id))
    :file(_, kind) => match (kind else panic("a manifest's readers tell kinds")).value {
      :regular(size) => :file(size)
      :special => :special
      :link(text) => :link(text)
      :unreadable_link(reason) => :unreadable(:unreadable(reason))
    }
    :problem(:broken_link(text)) => :broken(text)
    :problem(:link_cycle(text)) => :cycle(text)
    :problem(problem) => :unreadable(problem)
  }
}

// Returns true if a name with this object and row can be restored from the listed path's line.
fn describes(listed: Listed, id: ObjectId, row: Row) -> Bool {
  listed.id == id and match row {
    :file(_) => listed.row is :file(_)  // It may have been written between its names.
    :unreadable(_) => false
    else => listed.row == row
  }
}

// Corrects the lines of the names that a second look found wanting, or found to be gone.
pub fn Manifest.settle(edit self, reported: [Finding], gone: [List<u8>]) {
  claim identical(@listed, old @listed)

  // A line is dropped only if its name is gone.
  claim every path, _ in old @others { @others.has(path) or gone.has(path) }

  // A line can only become `unreadable`, and one that was reported does.
  claim every path, row in @others { (old @others).get(path) == row or row is :unreadable(_) }
  claim every finding in reported { @others.get(finding.path) is none | some(:unreadable(_)) }

  for finding in reported {
    if edit @others.get(finding.path) is some(row) { row = :unreadable(finding.problem) }
  }

  for path in gone {
    if @others.get(path) is not some(:unreadable(_)) { @others.swap_remove(path) }
  }
}

// Returns the reason for each `unreadable` line.
pub fn Manifest.findings(self) -> List<Finding> {
  claim every path, listed in @listed {
    if listed.row is :unreadable(problem) { result.has(Finding { path, problem }) }
  }

  claim every path, row in @others {
    if row is :unreadable(problem) { result.has(Finding { path, problem }) }
  }

  @listed.filter_map((path, listed) => finding_for(path, listed.row))
    + @others.filter_map((path, row) => finding_for(path, row))
}

fn finding_for(path: [u8], row: Row) -> Finding? {
  if row is :unreadable(problem) { Finding { path, problem } } else { none }
}

// Returns the manifest by trimmed paths. Two spellings of one starting folder then share their
// lines, as if it had been spelled one way.
pub fn Manifest.trimmed(self, trim: Trim) -> Manifest {
  proved require trim.keeps_apart(@listed.keys())

  // Each listed path keeps its own line, so a `same` line still names its object.
  claim every path, line in @listed { result.listed.get(trim.apply(path)) == line }
  claim every short, row in result.others {
    any path, whole in @others {
      trim.apply(path) == short and match whole {
        :same(listed_as) => row is :same(named) and named == trim.apply(listed_as)
        else => row == whole
      }
    }
  }

  // No other path is left without a line.
  claim every path, _ in @others {
    result.listed.has(trim.apply(path)) or result.others.has(trim.apply(path))
  }

  var listed = Map<List<u8>, Listed>(), others = Map<List<u8>, Row>()
  for path, line in @listed { listed[trim.apply(path)] = line }
  for path, row in @others {
    short = trim.apply(path)
    if listed.has(short) or (others.get(short) is some(kept) and rank(kept) < rank(row)) {
      continue
    }

    others[short] = if row is :same(listed_as) { :same(trim.apply(listed_as)) } else { row }
  }

  Manifest { listed, others }
}

// Returns the lines, sorted bytewise by path.
pub fn Manifest.lines(self) -> List<Line> {
  // They're in order, and no path has two.
  claim every i in 1..result.size { result[i - 1].path < result[i].path }

  // None is lost or made up.
  claim every path, listed in @listed { result.has(Line { path, row: listed.row }) }
  claim every path, row in @others { result.has(Line { path, row }) }
  claim every line in result {
    @listed.get(line.path)?.row == line.row or @others.get(line.path) == line.row
  }

  (@listed.keys() + @others.keys()).sorted().map(path => Line { path, row: @row(path) })
}

fn Manifest.row(self, path: List<u8>) -> Row {
  if @listed.get(path) is some(listed) { listed.row } else { @others[path] }
}
