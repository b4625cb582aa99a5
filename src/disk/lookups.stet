// The calls on the disk that this folder's modules share. They take paths as bytes.
import file_details
import io
import system
import unix { Metadata }
import ../path_text { join }
import ../visited { ObjectId }

const max_piece_bytes = 4000  // The system takes about 4,096 bytes of a path in one call.

internal fn id_of(stat: Metadata) -> ObjectId {
  ObjectId { device: stat.device, inode: stat.inode }
}

// Following links to wherever they lead is this program's job, so no folder confines a path.
internal fn path_of(bytes: [u8]) -> Path { system.any_path(system.decode_file_name(bytes)) }

// Asks the system in one call, so this fails if the path is too long or has too many links.
internal fn id_at(path: [u8], follow: Bool) -> ObjectId? {
  id_of(try file_details.metadata(path_of(path), follow))
}

// Opens a folder at any depth, by going down a long path a piece at a time.
internal fn open_folder(location: [u8]) -> io.Folder {
  var done = end_of_piece(location)
  var folder = io.Folder.open_to_read(path_of(location[..done]))
  while done < location.size {
    rest = location[done + 1..]
    piece = rest[..end_of_piece(rest)]
    folder = folder.subfolder(system.decode_file_name(piece))
    done += 1 + piece.size
  }

  folder
}

// A name that's too long to cut is left whole, for the system to refuse.
fn end_of_piece(path: [u8]) -> Size {
  if path.size <= max_piece_bytes { return path.size }
  path[..max_piece_bytes].find_last('/') else path.size
}

// These two only open the folder if they must, since one that can be searched may not be readable.
internal fn metadata_below(folder: [u8], name: [u8]) -> Metadata? {
  path = join(folder, name)
  if path.size <= max_piece_bytes { return file_details.metadata(path_of(path), follow: false) }
  opened = open_folder(folder) catch io.Error { reason: :missing | :not_folder, .. } { return none }
  file_details.metadata_in(opened, system.decode_file_name(name))
}

internal fn link_text_below(folder: [u8], name: [u8]) -> List<u8> {
  path = join(folder, name)
  if path.size <= max_piece_bytes { return file_details.link_target(path_of(path)) }
  file_details.link_target_in(open_folder(folder), system.decode_file_name(name))
}
