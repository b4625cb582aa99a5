// The paths by which the walk arrives somewhere, and which of two is the better one.

// A path that begins at one of the starting folders. It's kept as the system's bytes, since names
// needn't be UTF-8, and ties are broken on those bytes.
pub type Route {
  pub readonly path: List<u8>,
  pub readonly components: Size,  // the names in the whole path
  pub readonly depth: Size,       // the names after the starting folder
}

// Returns the route to a starting folder, without any doubled or trailing slashes.
pub fn Route.start(given: [u8]) -> Route {
  claim result.depth == 0

  var path = List<u8>(), components: Size = 0
  if given.starts_with("/") { path.push('/') }
  for name in given.split('/') {
    if name.is_empty() { continue }
    if components > 0 { path.push('/') }
    path.extend(name)
    components += 1
  }

  Route { path, components, depth: 0 }
}

// Returns the route to a name in this route's folder.
pub fn Route.child(self, name: [u8]) -> Route {
  claim result.components == @components + 1 and result.depth == @depth + 1

  Route { path: join(@path, name), components: @components + 1, depth: @depth + 1 }
}

pub fn join(folder: [u8], name: [u8]) -> List<u8> {
  if folder.ends_with("/") { concat([folder, name]) } else { concat([folder, "/", name]) }
}

// Returns true if this route is better than the other as an object's listed path.
pub fn Route.beats(self, other: Route) -> Bool {
  claim if @components != other.components { result == (@components < other.components) }
  claim if @components == other.components { result == (@path < other.path) }

  @components < other.components or (@components == other.components and @path < other.path)
}
