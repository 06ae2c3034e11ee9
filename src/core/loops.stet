// Finds the loop that a new link would close.
part proofs/loops

import ./plan { Node, Plan }

// Whether the plan has a link from the first position to the second.
pub spec fn is_linked(whole: Plan, from: Int, to: Int) -> Bool {
  0 <= to < whole.nodes.size and any link in whole.nodes[to].links { link.from == from }
}

// Whether the path takes the new link, and then the plan's own links back to where it began.
pub spec fn is_loop(whole: Plan, from: Int, to: Int, path: [Int]) -> Bool {
  path.size >= 2
    and path[0] == from
    and path[1] == to
    and path[path.size - 1] == from
    and every i in 2..path.size { is_linked(whole, path[i - 1], path[i]) }
}

// Whether each step of the path is one of the plan's links, or the new one.
pub spec fn follows_links(whole: Plan, from: Int, to: Int, path: [Int]) -> Bool {
  every i in 1..path.size {
    is_linked(whole, path[i - 1], path[i]) or (path[i - 1] == from and path[i] == to)
  }
}

// Returns the positions along the shortest such loop, in the links' direction. It begins with
// `from` and `to`, and ends with `from` again.
pub fn closed_by(whole: Plan, from: Size, to: Size) -> List<Int>? {
  require from < whole.nodes.size and to < whole.nodes.size

  // The loop that's shown is real. If there is any, one is shown, and none is shorter.
  claim if result is some(path) { is_loop(whole, from, to, path) }
  claim every other: [Int] {
    if is_loop(whole, from, to, other) { result is some(path) and path.size <= other.size }
  }

  // If the link is let through, no task anywhere in the plan ends up waiting for itself.
  claim every path: [Int] {
    if result is none and path.size >= 2 and follows_links(whole, from, to, path) {
      path[0] != path[path.size - 1]
    }
  }

  ways = ways_from(whole, to)
  prove every other: [Int] {
    if is_loop(whole, from, to, other) { ways[from] is some(way) and way.links + 2 <= other.size }
  } by {
    no_loop_is_shorter(whole, from, to, ways, other, other.size - 1)
  }

  prove every path: [Int] {
    if ways[from] is none and path.size >= 2 and follows_links(whole, from, to, path) {
      path[0] != path[path.size - 1]
    }
  } by {
    links_lead_onward(whole, from, to, ways, path, path.size - 1)
  }

  shortest = try ways[from]
  var path = List.filled(shortest.links + 2, Int(from))
  for i in reverse 1..path.size - 1 {
    invariant path.size == shortest.links + 2 and path[0] == from and path[path.size - 1] == from
    invariant 0 <= path[i] < ways.size and ways[path[i]] is some(way) and way.links == i - 1
    invariant every done in i + 1..path.size { is_linked(whole, path[done - 1], path[done]) }

    path[i] = (ways[path[i + 1]] else panic("each task on a way was reached")).previous
  }

  path
}

// How a task is reached: by how many links, and from which task last.
data Way { links: Size, previous: Size }

// Returns the shortest way from `start` to each task. One pass is enough, since a task comes after
// all that it waits for.
fn ways_from(whole: Plan, start: Size) -> List<Way?> {
  claim result.size == whole.nodes.size and are_shortest(whole, start, result)

  var ways = List<Way?>()
  for at, node in whole.nodes {
    ways.push(if at == start { Way { links: 0, previous: start } } else { way_to(node, ways) })
  }

  ways
}

fn way_to(node: Node, ways: [Way?]) -> Way? {
  proved require every link in node.links { link.from < ways.size }
  claim extends_best(node, ways, result)

  node.links
    .filter_map(link => Way { links: (try ways[link.from]).links + 1, previous: link.from })
    .min_by(way => way.links)
}
