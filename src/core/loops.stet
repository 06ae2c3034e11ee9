// Finds the loop that a new link would close.
import graph { Graph }
import ./plan { Plan }

// Returns the positions along the shortest such loop, in the links' direction. It begins with
// `from` and `to`, and ends with `from` again.
pub fn closed_by(whole: Plan, from: Size, to: Size) -> List<Int>? {
  require from < whole.nodes.size and to < whole.nodes.size

  if from == to { return [from, from] }
  waits_for = Graph.of(whole.nodes, (edges, node) => {
    for link in node.links { edges.add(link.from) }
  })

  var path = try waits_for.shortest_path(from, at => at == to)
  path.push(from)
  path.reversed()
}
