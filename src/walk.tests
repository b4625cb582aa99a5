import file_details
import io
import sim
import system { FakeDisk }
import unix { FileControl, FileInfo }
import ./reader { Reader }
import ./route { Route }

// What the readers have been asked to read, by the inode that the disk itself gives for the path.
locked port Reads = ReadLog { begin, end, has_no_repeat, total, most_at_once }

type ReadLog { inodes: List<Int> = [], under_way: Int = 0, peak: Int = 0 }

fn ReadLog.begin(edit self, inode: Int) {
  @inodes.push(inode)
  @under_way += 1
  @peak = max(@peak, @under_way)
}

fn ReadLog.end(edit self) { @under_way -= 1 }
fn ReadLog.has_no_repeat(self) -> Bool { Set.of(@inodes).size == @inodes.size }
fn ReadLog.total(self) -> Int { @inodes.size }
fn ReadLog.most_at_once(self) -> Int { @peak }

with Fs, Disk, FileInfo, FileControl = FakeDisk.new(), Reads = ReadLog {}

// Three folders race to find `shared`, which is outside the tree and leads back into it.
fn make_tangle() {
  for path in ["r/a/file", "r/b/deep/file", "r/c/file", "shared/inner/file"] { Fs.files[path] = [] }
  file_details.make_symlink("../../shared", "r/a/z")
  file_details.make_symlink("../../shared", "r/b/y")
  file_details.make_symlink("../../shared", "r/c/x")
  file_details.make_symlink("../../shared/inner", "r/c/inner")
  file_details.make_symlink("../r", "shared/back")
  file_details.make_hard_link("r/b/deep/file", "r/c/hard")
}

const tangle_paths =
  "r r/a r/a/file r/a/z r/b r/b/deep r/c r/c/file r/c/hard r/c/inner r/c/inner/file"

fn walk_tangle(readers: ReaderCount, delay: concurrent fn() -> Duration) -> Text {
  var registry = Registry.new(none)
  registry.start_at(Route.start("r"), reader.look_up_start("r"))
  outcome = run(registry, readers, job => {
    stat = io.stat(system.any_path(job.route.path.utf8_lossy())) catch _ { none }
    Reads.begin(stat?.inode else panic("a job's folder is missing"))
    sim.sleep(delay())
    listing = Reader { follows_links: true }.read(job)
    Reads.end()
    listing
  })

  outcome.paths.map(path => path.utf8_lossy()).join(" ")
}

test "in any order of the readers, no inode is read twice and the paths are the same" {
  make_tangle()
  readers = each(1, 2, 5)
  paths = always(
    () => Reads.has_no_repeat(),
    () => simulate(only: [], () => walk_tangle(readers, () => 10ms * Sim.below(5))),
  )
  expect paths == tangle_paths
  expect Reads.total() == 7
}

test "the readers work at the same time, up to their number" {
  make_tangle()
  readers = each(1, 2, 3)
  expect walk_tangle(readers, () => 1s) == tangle_paths
  expect Reads.most_at_once() == readers
}
