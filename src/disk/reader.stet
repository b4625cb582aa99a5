// Reads folders. Whatever goes wrong becomes a `Problem`, so that the walk can go on.
import file_details
import io
import system
import unix { FileInfo, Metadata }
import ../listing { Entry, FileKind, Job, Listing, Target }
import ../path_text { join }
import ../skip { Skip }
import ./link_cycles { leads_into_cycle }
import ./lookups { id_at, id_of, open_folder, path_of }

pub data Reader {
  follows_links: Bool,
  skip: Skip = Skip.new_empty(),
  tells_kinds: Bool = false,  // gives each file its `FileKind`
}

// Returns what a starting folder leads to. The user named it, so a link there is always followed.
pub fn look_up_start(path: [u8], tells_kind: Bool = false) -> Target {
  stat = file_details.metadata(path_of(path), follow: true) catch e {
    return :problem(:unreadable(e.reason))
  }

  target_of(stat else return :problem(:unreadable(:missing)), tells_kind)
}

pub fn Reader.read(self, job: Job) -> Listing {
  claim identical(result.job, job)

  // It lists just one folder, and only after the open folder has shown the job's device and inode.
  claim io.Folder.list_names.calls.size <= 1
  claim before io.Folder.list_names(listed, below) {
    below.is_empty() and any io.Folder.stat(checked, name) returned found {
      identical(checked, listed)
        and name.is_empty()
        and found is some(stat)
        and stat.device == job.id.device
        and stat.inode == job.id.inode
    }
  }

  {
    folder = open_folder(job.location)

    // The path may lead somewhere else by now, even to a folder that has been read.
    if folder.stat() is not some(stat)
        or stat.device != job.id.device
        or stat.inode != job.id.inode {
      return Listing { job, problem: :replaced }
    }

    Listing { job, entries: folder.list_names().filter_map(name => @entry(job, folder, name)) }
  } catch e {
    Listing { job, problem: :unreadable(e.reason) }
  }
}

// Returns none if the name is skipped, or has been removed since the folder was listed.
fn Reader.entry(self, job: Job, folder: io.Folder, name: Str) -> Entry? {
  raw_name = system.raw_name_bytes(name)
  if @skip.matches(join(job.route.path, raw_name)) { return none }
  target: Target = {
    stat = try file_details.metadata_in(folder, name)
    if stat.kind is :link and @follows_links {
      follow(job.location, raw_name, @tells_kinds)
    } else if stat.kind is :link and @tells_kinds {
      :file(id_of(stat), Frozen.of(read_link(folder, name)))
    } else {
      target_of(stat, @tells_kinds)
    }
  } catch e {
    :problem(:unreadable(e.reason))
  }

  Entry { name: raw_name, target }
}

fn read_link(folder: io.Folder, name: Str) -> FileKind {
  :link(file_details.link_target_in(folder, name) catch e { return :unreadable_link(e.reason) })
}

fn follow(location: [u8], name: [u8], tells_kind: Bool) -> Target {
  link = path_of(join(location, name))
  FileInfo.forget_causes()
  stat = file_details.metadata(link, follow: true) catch e {
    // `e.reason` is the same for a cycle as for a path that's too long.
    if FileInfo.take_cause(e.reason)?.name() != "ELOOP" { fail e }

    // So is the system's own error for a chain that does end, but after more than 40 links.
    if not leads_into_cycle(location, name) { fail e }
    return :problem(:link_cycle(file_details.link_target(link)))
  }

  found = stat else return :problem(:broken_link(file_details.link_target(link)))
  if found.kind is :folder {
    :folder(id_of(found), usable_real_path(link, found))
  } else {
    target_of(found, tells_kind)
  }
}

// Returns none if the link's folder can't be reached from the top, as when a folder above the
// working one is closed. The folder is then opened through the link.
fn usable_real_path(link: Path, folder: Metadata) -> List<u8>? {
  {
    real_path = system.raw_name_bytes(io.real_path(link))
    if id_at(real_path, follow: true) == id_of(folder) { real_path } else { none }
  } catch _ {
    none
  }
}

fn target_of(stat: Metadata, tells_kind: Bool) -> Target {
  id = id_of(stat)
  if stat.kind is :folder { return :folder(id, none) }
  kind: FileKind = if stat.kind is :file { :regular(stat.size) } else { :special }
  :file(id, if tells_kind { Frozen.of(kind) } else { none })
}
