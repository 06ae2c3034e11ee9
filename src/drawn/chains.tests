// Judges the real code's chains in drawn runs. There's no server here, which allows far more runs.
import random { Rng }
import ../core/calendar { day_of }
import ../core/chains
import ../core/milestones
import ../core/plan
import ../core/sides { Side }
import ./actions { Action }
import ./judge { Outlook, check_chain, day_held, moves_between }
import ./plain { Link, Model, date_of }
import ./rows { side_of }

fn draw_model(edit rng: Rng) -> Model {
  var model = Model {}
  for action in actions.draw_plan(edit rng) { _ = actions.act(edit model, action) }
  model
}

// Compares the model with each earlier moment, and then adds it to them.
fn check_since(edit history: List<(Outlook, Side)>, model: Model) {
  (after, new_side) = (Outlook.of(model), side_of(model))
  for (before, old_side) in history {
    origin = day_of(date_of(0))
    expect milestones.moved(old_side, new_side)
        .map(move => (move.id, move.was - origin, move.now - origin))
      == moves_between(before, after)
    for id, _ in model.tasks {
      chain = chains.responsible_for(id, old_side, new_side).map(step => step.id)
      check_chain(chain, id, before, after)
    }
  }

  history.push((after, new_side))
}

// Draws a plan, and then rounds of actions on it. It judges the chains between every two moments,
// and returns how many of the actions were refused.
fn check_run(seed: u32, rounds: Int, draw_round: fn(edit Rng, Model) -> List<Action>) -> Int {
  var rng = random.new(seed), history = List<(Outlook, Side)>(), refusals = 0
  var model = draw_model(edit rng)
  check_since(edit history, model)
  for _ in 0..rounds {
    var has_changed = false
    for action in draw_round(edit rng, model) {
      Log.line("{action}")
      if actions.act(edit model, action).is_empty() { has_changed = true } else { refusals += 1 }
    }

    if has_changed { check_since(edit history, model) }
  }

  refusals
}

test "between any two moments of a drawn run, each chain leads back to a real cause" (seed: u32) {
  _ = check_run(seed, rounds: 30, (rng, model) => [actions.draw(edit rng, model)])
}

// Drawn reports seldom start a task just as its links let go of it, as a real team does.
test "as a drawn plan is carried out, each chain leads back to a real cause" (seed: u32) {
  refusals = check_run(seed, rounds: 20, (rng, model) => actions.draw_working_day(edit rng, model))
  expect refusals == 0
}

test "as a team goes ahead and its lead cuts the waits, each chain leads back to a real cause" (
  seed: u32,
) {
  _ = check_run(seed, rounds: 15, (rng, model) => actions.draw_hurried_day(edit rng, model))
}

// Drawn runs seldom link a task that they've added.
test "whichever task the baseline lacks, its chain is the one that sets its finish" (seed: u32) {
  var rng = random.new(seed)
  var model = draw_model(edit rng)
  saved = copy model
  for _ in 0..rng.below(10) { _ = actions.act(edit model, actions.draw(edit rng, model)) }

  (after, new_side) = (Outlook.of(model), side_of(model))
  for id, _ in model.tasks {
    var without = copy saved
    without.tasks.retain((other, _) => other != id)
    without.links.retain(link => link.from != id and link.to != id)
    steps = chains.responsible_for(id, side_of(without), new_side)
    expect steps == chains.responsible_for(id, side_of(Model {}), new_side)
    check_chain(steps.map(step => step.id), id, Outlook.of(without), after)
  }
}

// This takes nothing from the rules in judge.tests. Task 2 is late only because it waited for
// task 1.
test "a crew that waited for an overrun doesn't take the blame, however long they then overlap" (
  kind: plan.Kind,
  seed: u32,
) {
  var rng = random.new(seed), model = Model {}
  link = Link { from: 1, to: 2, kind, lag: each(0, 3, 14) }
  model.tasks[1] = plain.Task { project: 1, duration: 1 + rng.below(5), not_before: 7 }
  model.tasks[2] = plain.Task { project: 1, duration: 1 + rng.below(5) }
  model.links.push(link)
  (planned, baseline) = (Outlook.of(model), side_of(model))

  // Task 2 waits for a week or more, and then goes ahead.
  ahead = day_held(link, planned) + 7 + rng.below(20)
  model.today = ahead + 1 + rng.below(10)
  model.tasks[1].started_on = if link.follows_start() { model.today } else { 7 }
  model.tasks[1].finished_on = if rng.chance(0.5) { model.today } else { none }
  model.tasks[2].started_on = if link.holds_start() { ahead } else { planned.spans[2].start }
  model.tasks[2].finished_on = if link.holds_start() { none } else { ahead }
  expect chains.responsible_for(2, baseline, side_of(model)).map(step => step.id) == [1, 2]
}

// Nor does this. It asks what task 2's dates would be if task 1 hadn't slipped.
test "whatever days a crew is away, the slip before it is blamed just if it delays their task" (
  kind: plan.Kind,
  seed: u32,
) {
  var rng = random.new(seed), model = Model {}
  model.tasks[1] = plain.Task { project: 1, duration: 1 + rng.below(5), not_before: 14 }
  model.tasks[2] = plain.Task { project: 1, duration: rng.below(2), assignee: 2 }
  model.links.push(Link { from: 1, to: 2, kind, lag: each(0, 3, 14) })
  (planned, baseline) = (model.earliest()[2], side_of(model))

  var away = actions.draw_calendar(edit rng, planned.start)
  first_off = planned.start - 2 + rng.below(4)
  for day in first_off..first_off + rng.below(12) { away.days_off.push(day) }
  model.people[2] = away
  on_time = model.earliest()[2]

  model.tasks[1].not_before = 15 + rng.below(8)
  spans = model.earliest()
  if spans[2].finish <= planned.finish { return }

  // New weekdays can make `on_time` sooner than planned, and losing that gain is no delay.
  is_to_blame = spans[2] != on_time and model.is_against(model.links[0], spans[1], planned)
  chain: List<Int> = if is_to_blame { [1, 2] } else { [2] }
  slipped = side_of(model)
  expect chains.responsible_for(2, baseline, slipped).map(step => step.id) == chain
  expect chains.responsible_for(2, slipped, baseline).map(step => step.id) == chain
}

test "the snapshot that chains are found in is the same without its due dates" (seed: u32) {
  var rng = random.new(seed)
  var model = draw_model(edit rng)
  for _ in 0..30 { _ = actions.act(edit model, actions.draw(edit rng, model)) }

  dated = side_of(model)
  for id in model.tasks.keys() { model.tasks[id].due_on = none }
  for id in model.projects.keys() { model.projects[id].due_on = none }
  expect side_of(model).entries == dated.entries
}
