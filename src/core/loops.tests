import ./model { Sketch }

// Returns the fewest links that lead from one task to the other.
fn distance(whole: Plan, from: Int, to: Int) -> Int? {
  if from == to { return 0 }
  whole.nodes[to].links.filter_map(link => (try distance(whole, from, link.from)) + 1).min()
}

test "a loop is found just when there'd be one, and is real" (sketches: List<Sketch>) {
  few = sketches.first_items(5)
  whole = model.plan_of(few)
  for from in 0..few.size {
    for to in 0..few.size {
      found = closed_by(whole, from, to)
      expect found.map(path => path.size - 2) == distance(whole, to, from)
      path = found else continue
      expect path[0] == from and path[1] == to and path.last() == from
      for i in 2..path.size {
        expect whole.nodes[path[i]].links.any(link => link.from == path[i - 1])
      }
    }
  }
}
