import system { FakeDisk }
import unix { FileControl }
import ../findings { Problem }
import ../helpers { apply }
import ../many_disks { ManyDisks }
import ../route { Route }

with Fs, Disk, FileInfo, FileControl = FakeDisk.new()

fn job_for(path: Str) -> Job {
  :folder(id, _) = look_up_start(path) else panic("not a folder")
  Job { id, route: Route.start(path), location: path.bytes }
}

fn folder_at(path: Str, real_path: List<u8>?) -> Target {
  :folder(id, _) = look_up_start(path) else panic("not a folder")
  :folder(id, real_path)
}

fn targets(path: Str, follows_links: Bool) -> List<Target> {
  Reader { follows_links }.read(job_for(path)).entries.map(entry => entry.target)
}

// Returns what kept a folder from being read.
fn refusal(job: Job, follows_links: Bool) -> Problem? {
  listing = Reader { follows_links }.read(job)
  expect listing.entries == []
  listing.problem
}

test "a followed link leads to its target's id, and any other is an object itself" {
  Fs.files["r/file"] = []
  apply(:link("r/up", ".."))
  apply(:link("r/link", "file"))
  file = look_up_start("r/file")
  expect targets("r", true) == [file, file, folder_at(".", "/here".bytes)]
  expect targets("r", false) is [first, :file(link, _), :file(_, _)]
    and first == file
    and file is :file(id, _)
    and id != link
}

fn kinds(reader: Reader) -> List<FileKind?> {
  reader.read(job_for("r")).entries.map(entry => {
    :file(_, kind) = entry.target else panic("not a file")
    kind?.value
  })
}

test "a file has its size, and a followed link has its target's kind" {
  Fs.files["r/a"] = "abc".bytes
  apply(:pipe("r/b"))
  apply(:link("r/c", "a"))
  apply(:link("r/d", "/dev/null"))
  expect kinds(Reader { follows_links: true, tells_kinds: true })
    == [:regular(3), :special, :regular(3), :special]
}

test "a link's text is read only if it's asked for, and a failure keeps the link" {
  io.make_folders("r")
  apply(:link("r/a", "../gone"))
  expect kinds(Reader { follows_links: false }) == [none]
  expect FileInfo.read_link_in never called

  reader = Reader { follows_links: false, tells_kinds: true }
  expect kinds(reader) == [:link("../gone".bytes)]
  FileInfo.read_link_in.answer_next(:failed(:denied))
  expect kinds(reader) == [:unreadable_link(:denied)]
}

test "a link that leads nowhere is broken, or part of a cycle" {
  Fs.files["file"] = []
  io.make_folders("r")
  apply(:link("r/a", "gone"))
  apply(:link("r/b", "../file/x"))
  apply(:link("r/c", "c"))
  expect targets("r", true) == [
    :problem(:broken_link("gone".bytes)),
    :problem(:broken_link("../file/x".bytes)),
    :problem(:link_cycle("c".bytes)),
  ]
}

test "a link into a closed folder isn't called broken" {
  Fs.files["closed/file"] = []
  io.make_folders("r")
  apply(:link("r/a", "../closed/file"))
  apply(:close("closed"))
  expect targets("r", true) == [:problem(:unreadable(:denied))]
}

test "a folder that can't be read says why" {
  io.make_folders("r")
  job = job_for("r")
  apply(:close("r"))
  expect refusal(job, true) == :unreadable(:denied)
  expect look_up_start("gone") == :problem(:unreadable(:missing))
}

test "a folder without a usable real path is left to be opened through its link" {
  io.make_folders("r/a")
  apply(:link("r/b", "a"))
  Disk.real_path.answer_next(:failed(:denied))
  folder = folder_at("r/a", none)
  expect targets("r", true) == [folder, folder]
}

test "a folder that a link has replaced isn't read" {
  Fs.files["other/file"] = []
  io.make_folders("r")
  job = job_for("r")
  io.rename("r", "moved")
  apply(:link("r", "other"))
  expect refusal(job, false) == :replaced
}

test "nor is one that has been replaced by the same inode on another disk" {
  Fs.files["other/file"] = []
  io.make_folders("r")
  job = with Fs, Disk, FileInfo = ManyDisks {} { job_for("r") }
  io.rename("r", "moved")
  io.rename("other", "r")
  with Fs, Disk, FileInfo = ManyDisks {} { expect refusal(job, false) == :replaced }
}

// How the link c/N/link leads to the next one.
table Hop      | links: Int {
  relative     | 1
  absolute     | 1
  not_last     | 1  // the next link isn't the last name in the target
  through_same | 2  // by way of one link that every such hop passes through
  hard_linked  | 2  // every such hop is one inode, as in snapshots made by `cp -al`
}

type ChainLength = Size where 1 <= it <= 50
type ChainEnd = folder | nothing | back_to(u8)

fn make_hop(hop: Hop, from: Int, to: Int) {
  io.make_folders(system.any_path("c/{from}"))
  link = "c/{from}/link"
  match hop {
    :relative => apply(:link(link, "../{to}/link"))
    :absolute => apply(:link(link, "/here/c/{to}/link"))
    :not_last => apply(:link(link, "../{to}/link/."))
    :through_same => apply(:link(link, "../same/{to}/link"))
    :hard_linked => {
      apply(:link("c/{from}/next", "../{to}"))
      apply(:hard_link(link, "c/shared"))
    }
  }
}

test "a chain of links is called a cycle just if it leads back into itself" (
  first: Hop,
  others: List<Hop>,
  length: ChainLength,
  end: ChainEnd,
) {
  io.make_folders("c")
  apply(:link("c/same", "."))
  apply(:link("c/shared", "next/link"))
  kinds = [first] + others
  hops = List.filled_by(length, at => kinds[at % kinds.size])
  for at, hop in hops {
    make_hop(
      hop,
      at,
      if at == length - 1 and end is :back_to(pick) { pick % length } else { at + 1 },
    )
  }

  last = "c/{length}/link"
  if end is :folder { io.make_folders(system.any_path(last)) }
  expected: Target = match end {
    :back_to(_) => :problem(:link_cycle(file_details.link_target("c/0/link")))
    _ if hops.sum(hop => hop.links) > 40 => :problem(:unreadable(:invalid))
    :nothing => :problem(:broken_link(file_details.link_target("c/0/link")))
    :folder => folder_at(last, "/here/{last}".bytes)
  }

  expect targets("c/0", true)[0] == expected
}

test "a ring of links that's too long to trace is unreadable" {
  size = each(100, 101)
  for at in 0..size { make_hop(:relative, at, (at + 1) % size) }
  problem: Problem = if size == 100 {
    :link_cycle("../1/link".bytes)
  } else {
    :unreadable(:invalid)
  }

  expect targets("c/0", true) == [:problem(problem)]
}
