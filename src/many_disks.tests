// Real disks use the same inode numbers as each other, but the fake disk's mounts never do. This
// provider swaps the two numbers, so that objects all have one inode and differ only by device.
import io
import system { At, OpenFile, Stat }
import unix { FileInfo, Metadata }

pub data ManyDisks {}

fn swapped(stat: Stat) -> Stat { Stat { ..stat, device: stat.inode, inode: stat.device } }

fn swapped_metadata(stat: Metadata) -> Metadata {
  Metadata { ..stat, device: stat.inode, inode: stat.device }
}

pub ManyDisks is Fs {
  fn stat_path(self, at: At) -> Fs.stat_path {
    answer = Fs.stat_path(at)
    if answer is :ok(stat) { :ok(swapped(stat)) } else { answer }
  }

  forward begin, read, write, list, list_with_stat, prefetch, mkdir, mkdir_above, rename, remove
}

pub ManyDisks is Disk {
  fn stat_file(self, file: OpenFile) -> Disk.stat_file {
    answer = Disk.stat_file(file)
    if answer is :ok(stat) { :ok(swapped(stat)) } else { answer }
  }

  forward open, open_like, open_to_change, open_above, save_target, draft, draft_in_turn, draft_like
  forward create_to_replace, publish, copy_range, read_at, read_at_yielding, write_at, sync
  forward sync_yielding, resize, reserve, truncate_and_reopen, size, lock, is_locked, sync_parent
  forward unlink, keep_open, free_space, close, real_path
}

pub ManyDisks is FileInfo {
  fn stat(self, at: At, follow: Bool) -> FileInfo.stat {
    answer = FileInfo.stat(at, follow)
    if answer is :ok(stat) { :ok(swapped_metadata(stat)) } else { answer }
  }

  fn stat_of(self, file: OpenFile) -> FileInfo.stat_of {
    answer = FileInfo.stat_of(file)
    if answer is :ok(stat) { :ok(swapped_metadata(stat)) } else { answer }
  }

  forward id_of, open_parent, read_folder, read_names, read_link_in, disk_space, get_attribute
  forward read_attributes, check_access, has_writer_in, real_path_of, take_cause, forget_causes
  forward are_new_files_private
}

test "a folder and its file have the same inode, however they're looked at"
    with Fs, Disk, FileInfo, unix.FileControl = system.FakeDisk.new() {
  Fs.files["r/file"] = []
  with Fs, Disk, FileInfo = ManyDisks {} {
    folder = io.Folder.open_to_read("r")
    stats = [io.stat("r"), folder.stat(), io.stat("r/file"), folder.stat("file")]
    expect stats.all(stat => stat?.inode == 1)
    expect Set.of(stats.filter_map(stat => stat?.device)).size == 2
  }
}
