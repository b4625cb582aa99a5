// Takes a path's text apart and puts it together, without looking at the disk.
//
// A path is the system's bytes. The functions that return a part of one expect it as the walk makes
// it, with no doubled or trailing slash. Only `has_climb`, `has_own_name`, `above` and
// `without_dots` give `.` and `..` a meaning. To the rest they're names like any other.

// One name in a folder.
pub type Name = List<u8> where not it.is_empty() and not it.has('/')

pub spec fn names(path: [u8]) -> [[u8]] { path.parts('/').filter(part => not part.is_empty()) }

pub proof fn names_join(left: [u8], right: [u8]) {
  claim names(left + ['/'] + right) == names(left) + names(right)

  // A slash ends one part and begins the next, so neither side's names are changed by the other.
  parts_join(left, '/', right)
}

pub fn join(folder: [u8], name: [u8]) -> List<u8> {
  claim folder.is_prefix_of(result)
  claim names(result) == names(folder) + names(name)

  proof if folder.ends_with("/") { names_join(folder[..folder.size - 1], []) }

  if folder.ends_with("/") { concat([folder, name]) } else { concat([folder, "/", name]) }
}

// Returns the folder that a path is followed from: `/` if it's absolute, and otherwise `here`.
pub fn base_of(path: [u8], here: [u8]) -> List<u8> {
  if path.starts_with("/") { ['/'] } else { here }
}

// Returns what comes before the first slash, which is nothing for an absolute path.
pub fn first_name(path: [u8]) -> [u8] { path.cut('/').0 }

// Returns what comes after the last slash, which is nothing for `/`.
pub fn last_name(path: [u8]) -> [u8] { path[last_name_at(path)..] }

pub fn last_name_at(path: [u8]) -> Size {
  if path.find_last('/') is some(slash) { slash + 1 } else { 0 }
}

// Returns the folder in which the last name is looked up.
pub fn folder_of(path: [u8]) -> [u8] {
  slash = path.find_last('/') else return ".".bytes
  path[..max(slash, 1)]
}

// Returns the folders that a path names before its last name, from the top down.
pub fn way_to(path: [u8]) -> List<List<u8>> {
  var way = List<List<u8>>()
  for at in 1..path.size {
    if path[at] == '/' { way.push(path[..at]) }
  }

  way
}

pub fn has_climb(path: [u8]) -> Bool { path.split('/').has("..".bytes) }

// Returns false for `/`, and for a path that ends in `.` or `..`.
pub fn has_own_name(path: [u8]) -> Bool {
  name = last_name(path)
  not name.is_empty() and name != ".".bytes and name != "..".bytes
}

// Returns where `..` leads from a folder. The disk agrees only if its last name isn't a link.
pub fn above(folder: [u8]) -> List<u8> {
  name = last_name(folder)
  if name == ".".bytes or name == "..".bytes { join(folder, "..") } else { folder_of(folder) }
}

// Works out each `.` and `..` from the text, as a restore does, and so whatever links there are. A
// `..` with no name before it stays, and the working folder is the empty path.
pub fn without_dots(path: [u8]) -> List<u8> {
  var kept = List<List<u8>>()
  for name in path.split('/') {
    if name == "..".bytes and kept.last() is some(last) and last != name {
      _ = kept.pop()
    } else if not name.is_empty() and name != ".".bytes {
      kept.push(name)
    }
  }

  concat([base_of(path, ""), kept.join("/".bytes)])
}
