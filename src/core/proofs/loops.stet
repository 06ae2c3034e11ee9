part of loops

// Whether `found` adds one link to the shortest way to any task that this one waits for.
spec fn extends_best(node: Node, ways: [Way?], found: Way?) -> Bool {
  (every link in node.links {
    if link.from < ways.size and ways[link.from] is some(before) {
      found is some(way) and way.links <= before.links + 1
    }
  })
    and if found is some(way) {
      way.previous < ways.size
        and ways[way.previous] is some(before)
        and way.links == before.links + 1
        and any link in node.links { link.from == way.previous }
    }
}

spec fn are_shortest(whole: Plan, start: Int, ways: [Way?]) -> Bool {
  ways.size <= whole.nodes.size and every at, found in ways {
    if at == start {
      found is some(way) and way.links == 0
    } else {
      extends_best(whole.nodes[at], ways, found)
    }
  }
}

proof fn no_loop_is_shorter(whole: Plan, from: Size, to: Size, ways: [Way?], path: [Int], i: Int) {
  require ways.size == whole.nodes.size and to < ways.size and are_shortest(whole, to, ways)
  require is_loop(whole, from, to, path) and 1 <= i < path.size
  claim 0 <= path[i] < ways.size and ways[path[i]] is some(way) and way.links < i
  decreases i

  if i > 1 { no_loop_is_shorter(whole, from, to, ways, path, i - 1) }
}

// A task's place in an order that suits the new link too: those that `to` leads to go last.
spec fn new_place(ways: [Way?], at: Int) -> Int {
  if 0 <= at < ways.size and ways[at] is not none { at + ways.size } else { at }
}

proof fn links_lead_onward(whole: Plan, from: Size, to: Size, ways: [Way?], path: [Int], i: Int) {
  require ways.size == whole.nodes.size and to < ways.size and are_shortest(whole, to, ways)
  require from < ways.size and ways[from] is none
  require follows_links(whole, from, to, path) and 1 <= i < path.size
  claim new_place(ways, path[0]) < new_place(ways, path[i])
  decreases i

  if i > 1 { links_lead_onward(whole, from, to, ways, path, i - 1) }
}
