import io
import sim
import system { FakeDisk }
import unix { FileControl, FileInfo }
import ./disk/reader { Reader }
import ./helpers { apply }
import ./model { Run }
import ./output
import ./route { Route }
import ./skip { Skip }

// What the readers have been asked to read, by the inode that the disk itself gives for the path.
locked port Reads = ReadLog { begin, end, has_no_repeat, total, most_at_once }

type ReadLog { inodes: List<Int> = [], under_way: Int = 0, peak: Int = 0 }

fn ReadLog.begin(edit self, inode: Int) {
  @inodes.push(inode)
  @under_way += 1
  @peak = max(@peak, @under_way)
}

fn ReadLog.end(edit self) { @under_way -= 1 }
fn ReadLog.has_no_repeat(self) -> Bool { Set.of(@inodes).size == @inodes.size }
fn ReadLog.total(self) -> Int { @inodes.size }
fn ReadLog.most_at_once(self) -> Int { @peak }

with Fs, Disk, FileInfo, FileControl = FakeDisk.new(), Reads = ReadLog {}

// Three folders race to find `shared`, which is outside the tree and leads back into it.
fn make_tangle() {
  for path in ["r/a/file", "r/b/deep/file", "r/c/file", "shared/inner/file"] { Fs.files[path] = [] }
  apply(:link("r/a/z", "../../shared"))
  apply(:link("r/b/y", "../../shared"))
  apply(:link("r/c/x", "../../shared"))
  apply(:link("r/c/inner", "../../shared/inner"))
  apply(:link("shared/back", "../r"))
  apply(:hard_link("r/c/hard", "r/b/deep/file"))
}

const tangle_paths =
  "r r/a r/a/file r/a/z r/b r/b/deep r/c r/c/file r/c/hard r/c/inner r/c/inner/file"

data Plan {
  starts: List<Text>,
  readers: ReaderCount,
  limit: Size? = none,
  disk: Reader = Reader { follows_links: true },
}

// Walks as main does, but logs each read and has it take some time.
fn Plan.walk(self, delay: concurrent fn() -> Duration) -> Outcome {
  var registry = Registry.new(@limit, @disk.skip, @disk.tells_kinds)
  for start in @starts {
    registry.start_at(Route.start(start), reader.look_up_start(start, @disk.tells_kinds))
  }

  run(registry, @readers, job => {
    stat = io.stat(system.any_path(job.route.path.utf8_lossy())) catch _ { none }
    Reads.begin(stat?.inode else panic("a job's folder is missing"))
    sim.sleep(delay())
    listing = @disk.read(job)
    Reads.end()
    listing
  })
}

// Walks in many orders of the readers, and checks at every step that no inode was read twice.
fn Plan.walk_in_any_order(self) -> Outcome {
  always(
    () => Reads.has_no_repeat(),
    () => simulate(only: [], () => @walk(() => 10ms * Sim.below(5))),
  )
}

fn text_of(outcome: Outcome) -> Text { outcome.paths.map(path => path.utf8_lossy()).join(" ") }

test "in any order of the readers, no inode is read twice and the paths are the same" {
  make_tangle()
  expect text_of(Plan { starts: ["r"], readers: each(1, 2, 5) }.walk_in_any_order()) == tangle_paths
  expect Reads.total() == 7
}

test "in any order, a folder that's reached again with more depth left isn't read again" {
  for path in ["r/file", "x/y/z/a/b/c/too-deep"] { Fs.files[path] = [] }
  apply(:link("r/link", "../x/y/z"))
  apply(:link("x/near", "y/z"))
  apply(:link("x/y/z/a/up", ".."))

  // The second route to the folder comes in the round that reads it, or in the next.
  far = each("x/near", "x/y/z")
  outcome = Plan { starts: ["r", far], readers: each(1, 2, 5), limit: 3 }.walk_in_any_order()
  expect text_of(outcome) == "r r/file r/link r/link/a r/link/a/b {far}/a/b/c"
  expect outcome.findings.map(finding => finding.path.utf8_lossy()) == ["r/link/a/up"]
  expect Reads.total() == 4
}

test "in any order on a drawn tangle, the plain walk's folders are read once each" (drawn: Run) {
  for path in model.files { Fs.files[path] = [] }
  for change in drawn.link_edits() { apply(change) }
  outcome = Plan {
    starts: drawn.starts().map(start => start.0),
    readers: drawn.readers,
    limit: drawn.limit,
    disk: Reader { follows_links: drawn.follows, skip: Skip.new(drawn.patterns()) },
  }.walk_in_any_order()

  expected = drawn.expected()
  expect text_of(outcome) == expected.stdout.lines().join(" ")
  expect outcome.findings.flat_map(finding => output.report_line(finding)) == expected.stderr.bytes
  expect Reads.total() == drawn.folders_read()
}

test "in any order on a drawn tangle, the manifest is the model's" (drawn: Run) {
  for path in model.files { Fs.files[path] = path.bytes }
  for change in drawn.link_edits() { apply(change) }
  outcome = Plan {
    starts: drawn.starts().map(start => start.0),
    readers: drawn.readers,
    limit: drawn.limit,
    disk: Reader {
      follows_links: drawn.follows,
      skip: Skip.new(drawn.patterns()),
      tells_kinds: true,
    },
  }.walk_in_any_order()

  lines = (outcome.manifest else panic("no manifest")).lines()
  expect lines.flat_map(line => output.manifest_line(line, false))
    == drawn.expected_manifest().bytes
}

test "the readers work at the same time, up to their number" {
  make_tangle()
  readers = each(1, 2, 3)
  expect text_of(Plan { starts: ["r"], readers }.walk(() => 1s)) == tangle_paths
  expect Reads.most_at_once() == readers
}
