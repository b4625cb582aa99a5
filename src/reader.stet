// Looks at the disk. Whatever goes wrong becomes a `Problem`, so that the walk can go on.
import file_details
import io
import system
import unix { FileInfo, Metadata }
import ./doubts { Doubt, Verdict }
import ./listing { Entry, FileKind, Job, Listing, Target }
import ./path_text { above, base_of, folder_of, join, last_name }
import ./route { Route }
import ./skip { Skip }
import ./visited { ObjectId }

const too_many_links = 40      // ELOOP
const max_links_traced = 100   // Each link of a ring is traced, so this keeps the work linear.
const max_links_followed = 40  // The system follows no more for one path.
const max_piece_bytes = 4000   // The system takes about 4,096 bytes of a path in one call.

pub data Reader {
  follows_links: Bool,
  skip: Skip = Skip.new_empty(),
  tells_kinds: Bool = false,  // gives each file its `FileKind`
}

// Returns what a starting folder leads to. The user named it, so a link there is always followed.
pub fn look_up_start(path: [u8], tells_kind: Bool = false) -> Target {
  stat = file_details.metadata(path_of(path), follow: true) catch e {
    return :problem(:unreadable(e.reason))
  }

  target_of(stat else return :problem(:unreadable(:missing)), tells_kind)
}

pub fn Reader.read(self, job: Job) -> Listing {
  claim identical(result.job, job)

  // It lists just one folder, and only after the open folder has shown the job's device and inode.
  claim io.Folder.list_names.calls.size <= 1
  claim before io.Folder.list_names(listed, below) {
    below.is_empty() and any io.Folder.stat(checked, name) returned found {
      identical(checked, listed)
        and name.is_empty()
        and found is some(stat)
        and stat.device == job.id.device
        and stat.inode == job.id.inode
    }
  }

  {
    folder = open_folder(job.location)

    // The path may lead somewhere else by now, even to a folder that has been read.
    if folder.stat() is not some(stat)
        or stat.device != job.id.device
        or stat.inode != job.id.inode {
      return Listing { job, problem: :replaced }
    }

    Listing { job, entries: folder.list_names().filter_map(name => @entry(job, folder, name)) }
  } catch e {
    Listing { job, problem: :unreadable(e.reason) }
  }
}

// Opens a folder at any depth, by going down a long path a piece at a time.
fn open_folder(location: [u8]) -> io.Folder {
  var done = end_of_piece(location)
  var folder = io.Folder.open_to_read(path_of(location[..done]))
  while done < location.size {
    rest = location[done + 1..]
    piece = rest[..end_of_piece(rest)]
    folder = folder.subfolder(system.decode_file_name(piece))
    done += 1 + piece.size
  }

  folder
}

// A name that's too long to cut is left whole, for the system to refuse.
fn end_of_piece(path: [u8]) -> Size {
  if path.size <= max_piece_bytes { return path.size }
  path[..max_piece_bytes].find_last('/') else path.size
}

// Returns none if the name is skipped, or has been removed since the folder was listed.
fn Reader.entry(self, job: Job, folder: io.Folder, name: Str) -> Entry? {
  raw_name = system.raw_name_bytes(name)
  if @skip.matches(join(job.route.path, raw_name)) { return none }
  target: Target = {
    stat = try file_details.metadata_in(folder, name)
    if stat.kind is :link and @follows_links {
      follow(job.location, raw_name, @tells_kinds)
    } else if stat.kind is :link and @tells_kinds {
      :file(id_of(stat), Frozen.of(read_link(folder, name)))
    } else {
      target_of(stat, @tells_kinds)
    }
  } catch e {
    :problem(:unreadable(e.reason))
  }

  Entry { name: raw_name, target }
}

fn read_link(folder: io.Folder, name: Str) -> FileKind {
  :link(file_details.link_target_in(folder, name) catch e { return :unreadable_link(e.reason) })
}

fn follow(location: [u8], name: [u8], tells_kind: Bool) -> Target {
  link = path_of(join(location, name))
  FileInfo.forget_causes()
  stat = file_details.metadata(link, follow: true) catch e {
    // `e.reason` is the same for a cycle as for a path that's too long.
    if FileInfo.take_cause(e.reason)?.number != too_many_links { fail e }

    // So is the system's own error for a chain that does end, but after more than 40 links.
    var links_left = max_links_traced
    if trace_links(location, name, [], edit links_left) is not :cycle { fail e }
    return :problem(:link_cycle(file_details.link_target(link)))
  }

  found = stat else return :problem(:broken_link(file_details.link_target(link)))
  if found.kind is :folder {
    :folder(id_of(found), usable_real_path(link, found))
  } else {
    target_of(found, tells_kind)
  }
}

type Trace = ends_at(List<u8>) | cycle | unknown

// One link can have names in several folders, and lead somewhere else from each.
data LinkInFolder { link: ObjectId, folder: ObjectId }

// Goes along a path from a folder, one link at a time. It's a cycle if it comes to one of the links
// that it's still in the middle of following.
fn trace_links(from: [u8], path: [u8], following: [LinkInFolder], edit links_left: Int) -> Trace {
  var at = base_of(path, from)
  for name in path.split('/') {
    if name.is_empty() { continue }
    next = join(at, name)
    found = file_details.metadata(path_of(next), follow: false) else return :unknown
    if found.kind is not :link {
      at = next
      continue
    }

    link = LinkInFolder { link: id_of(found), folder: id_at(at, follow: true) else return :unknown }
    if following.has(link) { return :cycle }
    if links_left == 0 { return :unknown }
    links_left -= 1
    target = file_details.link_target(path_of(next))
    at = match trace_links(at, target, following + [link], edit links_left) {
      :ends_at(end) => end
      :cycle => return :cycle
      :unknown => return :unknown
    }
  }

  :ends_at(at)
}

// Returns none if the link's folder can't be reached from the top, as when a folder above the
// working one is closed. The folder is then opened through the link.
fn usable_real_path(link: Path, folder: Metadata) -> List<u8>? {
  {
    real_path = system.raw_name_bytes(io.real_path(link))
    if id_at(real_path, follow: true) == id_of(folder) { real_path } else { none }
  } catch _ {
    none
  }
}

// Looks at a doubt's two names again. A link is still there when what it led to has gone.
pub fn Reader.judge(self, doubt: Doubt, edit real_paths: RealPaths) -> Verdict {
  // A failure on the disk is never taken to mean that they're one object, or that the name is gone.
  claim every file_details.metadata(_, _) failed e {
    e.reason is :invalid or result == :problem(:unreadable(e.reason))
  }

  {
    // A file can be saved between two looks, and pass its inode on, so the first look is repeated.
    if @id_now(doubt.route, edit real_paths) is some(id)
        and @id_now(doubt.taken_for, edit real_paths) == id
        and @id_now(doubt.route, edit real_paths) == id {
      return :same_object
    }

    if real_paths.id_at(doubt.route.path, follow: false) is none { return :gone }
    :problem(:taken_for(doubt.taken_for.path))
  } catch e {
    :problem(:unreadable(e.reason))
  }
}

fn Reader.id_now(self, route: Route, edit real_paths: RealPaths) -> ObjectId? {
  real_paths.id_at(route.path, follow: @follows_links or route.depth == 0)
}

// Looks up the walk's paths, which may be longer, or pass through more links, than the system takes
// in one call. For those it finds a real path, which here is any with no link in it.
pub type RealPaths { of_folders: Map<List<u8>, List<u8>> = Map() }

pub fn RealPaths.new() -> RealPaths { RealPaths {} }

fn RealPaths.id_at(edit self, path: [u8], follow: Bool) -> ObjectId? {
  claim every file_details.metadata(_, _) failed e {
    e.reason is :invalid or (fails io.Error(cause) and cause == e)
  }

  id_at(path, follow) catch io.Error { reason: :invalid, .. } {
    (folder, name) = (folder_of(path), last_name(path))

    // A path that's only long needn't be followed a name at a time. If this fails, that's tried.
    found = file_details.metadata_in(open_folder(folder), system.decode_file_name(name)) catch _ {
      none
    }

    if found is some(stat) and not (follow and stat.kind is :link) { return id_of(stat) }

    real_folder = try @of_folder(folder)
    var links_left = max_links_followed
    real = if follow {
      try real_path_from(real_folder, name, edit links_left)
    } else {
      join(real_folder, name)
    }

    id_of(try metadata_below(folder_of(real), last_name(real)))
  }
}

// Goes on from the last folder on the way whose real path is known.
fn RealPaths.of_folder(edit self, path: [u8]) -> List<u8>? {
  claim every file_details.metadata(_, _) failed e { fails io.Error(cause) and cause == e }

  var done = path.size
  while done > 0 and not @of_folders.has(path[..done]) { done = path[..done].find_last('/') else 0 }

  var real = copy @of_folders.get(path[..done]) else base_of(path, ".")
  while done < path.size {
    end = done + 1 + path[done + 1..].find_or_end('/')
    var links_left = max_links_followed
    real = try real_path_from(real, path[done..end].trim_chars("/"), edit links_left)
    @of_folders[path[..end]] = real
    done = end
  }

  real
}

// Follows a path from a real one. Returns none if it leads to nothing.
fn real_path_from(from: [u8], path: [u8], edit links_left: Int) -> List<u8>? {
  claim every file_details.metadata(_, _) failed e { fails io.Error(cause) and cause == e }

  var at = base_of(path, from)
  for name in path.split('/') {
    if name.is_empty() or name == ".".bytes { continue }
    if name == "..".bytes {
      at = above(at)
    } else if (try metadata_below(at, name)).kind is :link {
      if links_left == 0 { fail io.error(path_of(at), :invalid) }
      links_left -= 1
      at = try real_path_from(at, link_text_below(at, name), edit links_left)
    } else {
      at = join(at, name)
    }
  }

  at
}

// These two only open the folder if they must, since one that can be searched may not be readable.
fn metadata_below(folder: [u8], name: [u8]) -> Metadata? {
  path = join(folder, name)
  if path.size <= max_piece_bytes { return file_details.metadata(path_of(path), follow: false) }
  opened = open_folder(folder) catch io.Error { reason: :missing | :not_folder, .. } { return none }
  file_details.metadata_in(opened, system.decode_file_name(name))
}

fn link_text_below(folder: [u8], name: [u8]) -> List<u8> {
  path = join(folder, name)
  if path.size <= max_piece_bytes { return file_details.link_target(path_of(path)) }
  file_details.link_target_in(open_folder(folder), system.decode_file_name(name))
}

fn id_at(path: [u8], follow: Bool) -> ObjectId? {
  id_of(try file_details.metadata(path_of(path), follow))
}

fn target_of(stat: Metadata, tells_kind: Bool) -> Target {
  id = id_of(stat)
  if stat.kind is :folder { return :folder(id, none) }
  kind: FileKind = if stat.kind is :file { :regular(stat.size) } else { :special }
  :file(id, if tells_kind { Frozen.of(kind) } else { none })
}

fn id_of(stat: Metadata) -> ObjectId { ObjectId { device: stat.device, inode: stat.inode } }

// Following links to wherever they lead is this program's job, so no folder confines a path.
fn path_of(bytes: [u8]) -> Path { system.any_path(system.decode_file_name(bytes)) }
