import ./milestones
import ./model { Few, Sketch, Soon, State, Wait }

// A task's id is its position.
fn side_of(sketches: [Sketch]) -> Side {
  ids = List.filled_by(sketches.size, at => Int(at))
  Side.of(Snapshot.of(model.plan_of(sketches), ids, model.dates_of(sketches)))
}

fn chain_of(id: Int, before: [Sketch], after: [Sketch]) -> List<Int> {
  responsible_for(id, side_of(before), side_of(after)).map(step => step.id)
}

test "when one task is changed, every chain begins there, and follows links" (
  sketches: List<Sketch>,
  changed: Few,
  duration: Few,
  not_before: Soon,
  days_off: List<Soon>,
) {
  before = sketches.first_items(8)
  if changed >= before.size { return }
  var after = copy before
  after[changed] = Sketch { ..copy before[changed], duration, not_before, days_off }

  (was, now, whole) = (model.dates_of(before), model.dates_of(after), model.plan_of(after))
  for id in 0..before.size {
    steps = responsible_for(id, side_of(before), side_of(after))
    expect steps.is_empty() == (was[id].finish == now[id].finish)
    if steps.is_empty() { continue }
    expect steps[0].id == changed and steps.last() == Step { id, link: none }
    for i in 1..steps.size {
      cause = steps[i - 1]
      expect was[cause.id] != now[cause.id]
      expect whole.nodes[steps[i].id].links.any(
        link => link.from == cause.id and link.kind == cause.link
      )
    }
  }
}

test "when one link's lag is changed, every chain begins with that link's two tasks" (
  sketches: List<Sketch>,
  lag: Wait,
) {
  before = sketches.first_items(8)
  for at, node in model.plan_of(before).nodes {
    link = node.links.first() else continue
    var after = copy before
    for edit drawn in after[at].links {
      if at - 1 - drawn.0 == link.from and drawn.1 == link.kind { drawn.2 = lag }
    }

    (was, now) = (model.dates_of(before), model.dates_of(after))
    (old_side, new_side) = (side_of(before), side_of(after))
    for id in 0..before.size {
      steps = responsible_for(id, old_side, new_side)
      expect steps.is_empty() == (was[id].finish == now[id].finish)
      if steps.is_empty() { continue }
      expect steps[0] == Step { id: link.from, link: link.kind } and steps[1].id == at
    }
  }
}

// A task that works every day, and starts after the tasks that are `back` places before it.
fn taking(duration: Few, back: [Few] = [], state: State = :waiting) -> Sketch {
  Sketch {
    week: [true; 7],
    days_off: [],
    duration,
    not_before: 5,
    is_in_second_project: false,
    state,
    links: back.map(places => (places, Kind.finish_to_start, 0)),
  }
}

test "a task that slips within its slack isn't blamed, nor one that's on time" {
  before = [taking(1), taking(1), taking(3, [0]), taking(0, [0, 2])]
  after = [taking(5), taking(1), taking(5, [0]), taking(0, [0, 2])]
  expect chain_of(3, before, after) == [2, 3]
  expect milestones.moved(side_of(before), side_of(after))
    == [milestones.Move { id: 3, was: 13, now: 15 }]
}

test "a milestone that comes forward names the task that used to hold it" {
  before = [taking(5), taking(3), taking(0, [0, 1])]
  expect chain_of(2, before, [taking(1), taking(3), taking(0, [0, 1])]) == [0, 2]
}

test "a link that's added or removed ends the chain at its source" {
  apart = [taking(2), taking(2, [0]), taking(0)]
  joined = [taking(2), taking(2, [0]), taking(0, [0])]
  expect chain_of(2, apart, joined) == [1, 2] and chain_of(2, joined, apart) == [1, 2]
}

test "a delay is traced through work that's already done" {
  before = [taking(1, [], :done(5, 0)), taking(1, [0], :done(4, 0)), taking(0, [0], :done(4, 0))]
  after = [taking(1, [], :done(3, 2)), taking(1, [0], :done(1, 0)), taking(0, [0])]
  expect chain_of(2, before, after) == [0, 1, 2]
}

test "a task that went ahead, but late, blames the one that it was waiting for" {
  before = [taking(1, [], :done(5, 0)), taking(1, [0], :done(4, 0)), taking(0, [0], :done(4, 0))]
  after = [taking(5), taking(1, [0], :done(1, 0)), taking(0, [0])]
  expect chain_of(2, before, after) == [0, 1, 2]
}

test "with nothing to compare, the chain is the one that sets the date" {
  expect chain_of(3, [], [taking(1), taking(4), taking(1, [0, 1]), taking(0, [0])]) == [1, 2, 3]
}
