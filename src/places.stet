// Notices when trimming would bring two objects to one place in a restore.
//
// Paths that differ can share a place, as `home/note` and `home/./note` do. If two trees meet, they
// meet first at a starting folder or on the way to one, so only those places need watching.
import ./path_text { without_dots }
import ./visited { ObjectId }

// What a restore has to put at a path.
pub type Thing =
  | way(ObjectId?)  // a folder that a starting folder's path passes through
  | object(ObjectId)
  | plain_folder(ObjectId)  // one that's restored here, with all that it holds
  | dead_link               // a broken link, or part of a cycle

// Other folders on the way to a start can be merged into a plain one, since any two names that then
// meet are compared in their turn.
fn can_share(one: Thing, other: Thing) -> Bool {
  match (one, other) {
    (:way(_), :way(_) | :plain_folder(_)) | (:plain_folder(_), :way(_)) => true
    else => one.id() is some(id) and other.id() == id
  }
}

fn Thing.id(self) -> ObjectId? {
  match self {
    :way(id) => id
    :object(id) | :plain_folder(id) => id
    :dead_link => none
  }
}

// A thing, with its whole path and the path that it's printed by.
pub data Mark { thing: Thing, whole: List<u8>, printed: List<u8> }

// For each place, what trimming has brought there, and from which places.
pub type Places { brought: Map<List<u8>, Map<Thing, Set<List<u8>>>> = Map() }

pub fn Places.new() -> Places { Places {} }

pub fn Places.add(edit self, mark: Mark) {
  edit things = @brought.get_or_insert(place_of(mark.printed), Map())
  things.get_or_insert(mark.thing, Set()).add(without_dots(mark.whole))
}

// Things that have one place without trimming too, as a link and its target can, don't clash.
pub fn Places.clashes_with(self, mark: Mark) -> Bool {
  things = @brought.get(place_of(mark.printed)) else return false
  from = without_dots(mark.whole)
  things.any((thing, places) => {
    not can_share(thing, mark.thing) and places.any(place => place != from)
  })
}

// Returns where a path goes below the restore's folder, as even an absolute one does.
pub fn place_of(path: [u8]) -> List<u8> { without_dots(path.strip_prefix("/") else path) }

expect place_of("./a/b/../c/.") == "a/c".bytes
expect place_of("a/../../../b") == "../../b".bytes
expect place_of("/a/..") == place_of(".")
