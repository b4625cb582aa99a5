// Looks at the disk. Whatever goes wrong becomes a `Problem`, so that the walk can go on.
import file_details
import io
import system
import unix { FileInfo }
import ./listing { Entry, Job, Listing, Target }
import ./route { join }
import ./skip { Skip }
import ./visited { ObjectId }

const too_many_links = 40  // ELOOP

pub data Reader { follows_links: Bool, skip: Skip = Skip.new_empty() }

// Returns what a starting folder leads to. The user named it, so a link there is always followed.
pub fn look_up_start(path: [u8]) -> Target {
  stat = io.stat(path_of(path)) catch e { return :problem(:unreadable(e.reason)) }
  target_of(stat else return :problem(:unreadable(:missing)))
}

pub fn Reader.read(self, job: Job) -> Listing {
  {
    folder = io.Folder.open_to_read(path_of(job.route.path))

    // The path may lead somewhere else by now, even to a folder that has been read.
    if folder.stat() is not some(stat) or id_of(stat) != job.id {
      return Listing { job, problem: :replaced }
    }

    Listing { job, entries: folder.list_names().filter_map(name => @entry(job, folder, name)) }
  } catch e {
    Listing { job, problem: :unreadable(e.reason) }
  }
}

// Returns none if the name is skipped, or has been removed since the folder was listed.
fn Reader.entry(self, job: Job, folder: io.Folder, name: Str) -> Entry? {
  raw_name = system.raw_name_bytes(name)
  path = join(job.route.path, raw_name)
  if @skip.matches(path) { return none }
  target: Target = {
    stat = try folder.stat(name)
    if stat.kind is :link and @follows_links { follow(path_of(path)) } else { target_of(stat) }
  } catch e {
    :problem(:unreadable(e.reason))
  }

  Entry { name: raw_name, target }
}

fn follow(link: Path) -> Target {
  FileInfo.forget_causes()
  stat = io.stat(link) catch e {
    // `e.reason` is the same for a cycle as for a path that's too long.
    if FileInfo.take_cause(e.reason)?.number != too_many_links { fail e }
    return :problem(:link_cycle(file_details.link_target(link)))
  }

  target_of(stat else return :problem(:broken_link(file_details.link_target(link))))
}

fn target_of(stat: io.Stat) -> Target {
  if stat.kind is :folder { :folder(id_of(stat)) } else { :file(id_of(stat)) }
}

fn id_of(stat: io.Stat) -> ObjectId { ObjectId { device: stat.device, inode: stat.inode } }

// Following links to wherever they lead is this program's job, so no folder confines a path.
fn path_of(bytes: [u8]) -> Path { system.any_path(system.decode_file_name(bytes)) }
