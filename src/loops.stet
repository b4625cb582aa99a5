// Finds the loops among the folders that were read.
//
// Comparing a link with the folders above it isn't enough. If a/x leads to b and b/y leads to a,
// neither target is above its link, and no folder is entered again to find out.
import graph
import ./visited { ObjectId }

// A name in one folder that leads to another, or to the same one.
pub data Edge { from: ObjectId, to: ObjectId, path: List<u8> }

// Returns the edges from whose end the walk could get back to their start.
pub fn edges_on_cycles(edges: [Edge]) -> List<Edge> {
  var folders = Set<ObjectId>()
  for edge in edges { folders.extend([edge.from, edge.to]) }

  var group_of = Map<ObjectId, Int>()
  pairs = edges.map(edge => (edge.from, edge.to))
  for number, group in graph.strongly_connected_components(folders.keys(), pairs) {
    for id in group { group_of[id] = number }
  }

  edges.filter(edge => group_of[edge.from] == group_of[edge.to])
}
