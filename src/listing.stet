// What the registry and the readers tell each other.
import system { FsError }
import ./findings { Problem }
import ./path_text { Name }
import ./route { Route }
import ./visited { ObjectId }

// A folder to read, and the route by which the walk enters it. It's opened at `location`, since the
// system follows only 40 links in one path, and the route may pass through more.
pub data Job { id: ObjectId, route: Route, location: List<u8> }

// What a name leads to. Anything but a folder counts as a file, even a link that isn't followed.
pub type Target =
  | file(id: ObjectId, kind: Frozen<FileKind>?)
  | folder(id: ObjectId, real_path: List<u8>?)  // only a link has a real path
  | problem(Problem)

pub fn Target.object(self) -> ObjectId? {
  if self is :file(id, _) | :folder(id, _) { id } else { none }
}

// Only the manifest needs this. It's kept behind a pointer, so that it makes no entry larger.
pub type FileKind =
  | regular(size: Int)
  | special  // a pipe, a socket or a device
  | link(text: List<u8>)
  | unreadable_link(FsError)  // still has a path in the list, unlike a `Problem`

pub data Entry { name: Name, target: Target }

// What came of a job. The entries may be in any order.
pub data Listing { job: Job, entries: List<Entry> = [], problem: Problem? = none }
