// Tells a cycle of links from a chain that's only too long, since the system gives one error for
// both.
//
// real_paths.stet follows links by hand too, but it asks where a path ends, and has to give up
// where the system would. This asks why the system gave up, so it goes on past that, and remembers
// which links it's inside. It hands the system each path whole, dots and all, so it never opens a
// folder, and fails once the links' texts add up to more than a path can hold.
import file_details
import ../path_text { base_of, join }
import ../visited { ObjectId }
import ./lookups { id_at, id_of, path_of }

const max_links_traced = 100  // Each link of a ring is traced, so this keeps the work linear.

internal fn leads_into_cycle(folder: [u8], link: [u8]) -> Bool {
  var links_left = max_links_traced
  trace_links(folder, link, [], edit links_left) is :cycle
}

type Trace = ends_at(List<u8>) | cycle | unknown

// One link can have names in several folders, and lead somewhere else from each.
data LinkInFolder { link: ObjectId, folder: ObjectId }

// Goes along a path from a folder, one link at a time. It's a cycle if it comes to one of the links
// that it's still in the middle of following.
fn trace_links(from: [u8], path: [u8], following: [LinkInFolder], edit links_left: Int) -> Trace {
  var at = base_of(path, from)
  for name in path.split('/') {
    if name.is_empty() { continue }
    next = join(at, name)
    found = file_details.metadata(path_of(next), follow: false) else return :unknown
    if found.kind is not :link {
      at = next
      continue
    }

    link = LinkInFolder { link: id_of(found), folder: id_at(at, follow: true) else return :unknown }
    if following.has(link) { return :cycle }
    if links_left == 0 { return :unknown }
    links_left -= 1
    target = file_details.link_target(path_of(next))
    at = match trace_links(at, target, following + [link], edit links_left) {
      :ends_at(end) => end
      :cycle => return :cycle
      :unknown => return :unknown
    }
  }

  :ends_at(at)
}
