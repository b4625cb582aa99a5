// Looks up the walk's paths, which may be longer, or pass through more links, than the system takes
// in one call. For those it finds a real path, which here is any with no link in it.
//
// It follows links by hand to get the answer that the system would give, at any length. So, unlike
// link_cycles.stet, it works out dots, opens long paths in pieces, and doesn't ask if it's in a
// cycle.
import file_details
import io
import system
import ../path_text { above, base_of, folder_of, join, last_name }
import ../visited { ObjectId }
import ./lookups { id_at, id_of, link_text_below, metadata_below, open_folder, path_of }

const max_links_followed = 40  // The system follows no more for one path.

pub type RealPaths { of_folders: Map<List<u8>, List<u8>> = Map() }

pub fn RealPaths.new() -> RealPaths { RealPaths {} }

// Gives what `id_at` would if the system had no limits on a path, by the cheapest way that works.
internal fn RealPaths.look_up(edit self, path: [u8], follow: Bool) -> ObjectId? {
  claim every file_details.metadata(_, _) failed e {
    e.reason is :invalid or (fails io.Error(cause) and cause == e)
  }

  id_at(path, follow) catch io.Error { reason: :invalid, .. } {
    id_in_opened_folder(path, follow) else @id_by_real_path(path, follow)
  }
}

// A path that's only long needn't be followed a name at a time. Returns none if this way can't
// tell.
fn id_in_opened_folder(path: [u8], follow: Bool) -> ObjectId? {
  name = system.decode_file_name(last_name(path))
  stat = try (file_details.metadata_in(open_folder(folder_of(path)), name) catch _ { none })
  if follow and stat.kind is :link { none } else { id_of(stat) }
}

fn RealPaths.id_by_real_path(edit self, path: [u8], follow: Bool) -> ObjectId? {
  claim every file_details.metadata(_, _) failed e { fails io.Error(cause) and cause == e }

  (folder, name) = (try @of_folder(folder_of(path)), last_name(path))
  var links_left = max_links_followed
  real = if follow { try real_path_from(folder, name, edit links_left) } else { join(folder, name) }
  id_of(try metadata_below(folder_of(real), last_name(real)))
}

// Goes on from the last folder on the way whose real path is known.
fn RealPaths.of_folder(edit self, path: [u8]) -> List<u8>? {
  claim every file_details.metadata(_, _) failed e { fails io.Error(cause) and cause == e }

  var done = path.size
  while done > 0 and not @of_folders.has(path[..done]) { done = path[..done].find_last('/') else 0 }

  var real = copy @of_folders.get(path[..done]) else base_of(path, ".")
  while done < path.size {
    end = done + 1 + path[done + 1..].find_or_end('/')
    var links_left = max_links_followed
    real = try real_path_from(real, path[done..end].trim_chars("/"), edit links_left)
    @of_folders[path[..end]] = real
    done = end
  }

  real
}

// Follows a path from a real one. Returns none if it leads to nothing.
fn real_path_from(from: [u8], path: [u8], edit links_left: Int) -> List<u8>? {
  claim every file_details.metadata(_, _) failed e { fails io.Error(cause) and cause == e }

  var at = base_of(path, from)
  for name in path.split('/') {
    if name.is_empty() or name == ".".bytes { continue }
    if name == "..".bytes {
      at = above(at)
    } else if (try metadata_below(at, name)).kind is :link {
      if links_left == 0 { fail io.error(path_of(at), :invalid) }
      links_left -= 1
      at = try real_path_from(at, link_text_below(at, name), edit links_left)
    } else {
      at = join(at, name)
    }
  }

  at
}
