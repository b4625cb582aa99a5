// The paths by which the walk arrives somewhere, and which of two is the better one.
import ./path_text { join, names, names_join }

// A path that begins at one of the starting folders. It's kept as the system's bytes, since names
// needn't be UTF-8, and ties are broken on those bytes.
pub type Route {
  pub readonly path: List<u8>,
  pub readonly components: Size,
  pub readonly depth: Size,
  pub readonly origin: ProofOnly<List<u8>>,  // the starting folder, as it was given
}
  // `components` counts the names in the whole path.
  claim @components == names(@path).size

  // The path begins with the starting folder's names, and `depth` counts those after them.
  claim names(@origin).is_prefix_of(names(@path))
  claim @depth == names(@path).size - names(@origin).size

// Returns the route to a starting folder, without any doubled or trailing slashes.
pub fn Route.start(given: [u8]) -> Route {
  claim result.origin == given and result.depth == 0
  claim names(result.path) == names(given)
  claim result.path.starts_with("/") == given.starts_with("/")

  var path = List<u8>(), components: Size = 0
  if given.starts_with("/") { path.push('/') }
  for name in given.split('/') {
    invariant names(path) + _rest.remaining().filter(part => not part.is_empty()) == names(given)
    invariant components == names(path).size
    invariant path.starts_with("/") == given.starts_with("/")
    invariant if components == 0 { path.is_empty() or path == "/".bytes }

    if name.is_empty() { continue }
    proof names_join(path, name)
    proof names_join([], name)
    proof parts_one(name, '/')
    if components > 0 { path.push('/') }
    path.extend(name)
    components += 1
  }

  Route { path, components, depth: 0, origin: proof_only(given) }
}

// Returns the route to a name in this route's folder.
pub fn Route.child(self, name: [u8]) -> Route {
  require not name.is_empty() and not name.has('/')
  claim result.path == join(@path, name) and result.origin == @origin
  claim names(result.path) == names(@path) + [name]
  claim result.components == @components + 1 and result.depth == @depth + 1

  Route { path: join(@path, name), components: @components + 1, depth: @depth + 1, origin: @origin }
}

// Returns true if this route is better than the other as an object's listed path.
pub fn Route.beats(self, other: Route) -> Bool {
  claim if @components != other.components { result == (@components < other.components) }
  claim if @components == other.components { result == (@path < other.path) }

  @components < other.components or (@components == other.components and @path < other.path)
}
