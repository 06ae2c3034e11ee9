// Judges a chain by the plain model: what really changed between two moments, and what that forced.
import random
import ./actions
import ./core/calendar { day_of }
import ./core/chains
import ./core/milestones
import ./core/sides { Side }
import ./core/task { End }
import ./forecast
import ./linked { LinkRow, Linked, PersonRow, ProjectRow, TaskRow }
import ./plain { Calendar, Day, Link, Model, Span, date_of }
import ./recorded { Recorded }
import ./working_days { WorkingDays }
import ./core/plan

// The model at one moment, with its dates. `all_spans` also has those of unlinked projects.
pub data Outlook { model: Model, spans: Map<Int, Span>, all_spans: Map<Int, Span> }

pub fn Outlook.of(model: Model) -> Outlook {
  spans = model.earliest()
  Outlook { model, spans, all_spans: spans }
}

pub fn Outlook.around(project: Int, model: Model) -> Outlook {
  Outlook { ..Outlook.of(model.around(project)), all_spans: model.earliest() }
}

// Returns each milestone's id, and its dates before and after, if those differ.
pub fn moves_between(before: Outlook, after: Outlook) -> List<(Int, Day, Day)> {
  moves = after.spans.filter_map((id, now) => {
    was = try before.spans.get(id)
    if after.model.tasks[id].duration > 0 or was.finish == now.finish { return none }
    (id, was.finish, now.finish)
  })

  moves.sorted_by(((id, _, now)) => (now, id))
}

pub fn check_chain(chain: [Int], id: Int, before: Outlook, after: Outlook) {
  (was, now) = (before.spans.get(id)?.finish, after.spans[id].finish)
  expect chain.is_empty() == (was == now)
  if chain.is_empty() { return }

  has_come_forward = was is some(day) and day > now
  late = if has_come_forward { before } else { after }
  blank = Outlook.of(Model {})  // A new task is judged as if there were nothing to compare with.
  early = if was is none { blank } else if has_come_forward { after } else { before }
  expect chain.last() == id and explains(chain, :finish, late, early)

  // It begins where something was changed, or where the days ran out.
  expect has_own_reason(chain[0], late, early) or late.model.links.any(link => {
    link.from == chain[0] and link.to == chain.get(1) and is_new_wait(link, early)
  })
}

// Whether the link wasn't there at the other moment, or had a shorter lag.
fn is_new_wait(link: Link, early: Outlook) -> Bool {
  (early.model.lag_of(link) else return true) < link.lag
}

// Whether the chain accounts for this end of its last task. If a link that passed on a delay sets
// that date, the chain has to go on by such a link. If none does, it has to go on by one that kept
// the task waiting longest. It stops only where no link passed on a delay.
fn explains(chain: [Int], end: End, late: Outlook, early: Outlook) -> Bool {
  id = chain[chain.size - 1]
  is_fixed = end is :start and late.model.tasks[id].started_on is not none
  pushes = late.model.links.filter(link => {
    link.to == id
      and has_slipped(id, end, late, early)
      and (link.holds_start() or not is_fixed)
      and passes_on_delay(link, late, early)
  })

  if chain.size == 1 { return pushes.is_empty() }

  // Once a task has started, the link that set its start no longer sets its finish.
  has_left_start = end is :finish and late.model.tasks[id].started_on is not none
  setting = pushes.filter(link => {
    sets_date(link, late) and not (has_left_start and link.holds_start())
  })

  longest = pushes.map(link => days_waited(link, late, early)).max()
  costliest = pushes.filter(link => days_waited(link, late, early) == longest)
  (if setting.is_empty() { costliest } else { setting }).any(link => {
    link.from == chain[chain.size - 2]
      and explains(chain[..chain.size - 1], end_followed(link), late, early)
  })
}

fn end_followed(link: Link) -> End {
  if link.follows_start() { :start } else { :finish }
}

fn day_at(span: Span, end: End) -> Day {
  if end is :start { span.start } else { span.finish }
}

fn day_held(link: Link, at: Outlook) -> Day {
  day_at(at.spans[link.to], if link.holds_start() { :start } else { :finish })
}

fn has_slipped(id: Int, end: End, late: Outlook, early: Outlook) -> Bool {
  day_at(early.spans.get(id) else return true, end) < day_at(late.spans[id], end)
}

// Whether the link is against its task being on this day.
fn forbids(link: Link, day: Day, at: Outlook) -> Bool {
  at.model.is_against(link, at.spans[link.from], Span { start: day, finish: day })
}

// Whether the link would be against the task being a working day before this one.
fn holds_until(link: Link, day: Day, at: Outlook) -> Bool {
  var sooner = day - 1
  while not at.model.calendar_of(link.to).works(sooner) { sooner -= 1 }
  forbids(link, sooner, at)
}

fn has_gone_ahead(link: Link, at: Outlook) -> Bool {
  day_held(link, at) < day_at(at.spans[link.from], end_followed(link)) + link.lag
}

fn sets_date(link: Link, at: Outlook) -> Bool {
  not has_gone_ahead(link, at) and holds_until(link, day_held(link, at), at)
}

// Counts the days, from the task's other date to its date now, that the link was against.
fn days_waited(link: Link, late: Outlook, early: Outlook) -> Int {
  if not early.spans.has(link.to) { return 0 }
  var count = 0
  for day in day_held(link, early)..day_held(link, late) { count += Int(forbids(link, day, late)) }
  count
}

fn passes_on_delay(link: Link, late: Outlook, early: Outlook) -> Bool {
  has_source_slipped = has_slipped(link.from, end_followed(link), late, early)
  if not early.spans.has(link.to) { return has_source_slipped and sets_date(link, late) }

  // With the source where it is, the task couldn't have kept its other date.
  (day, other_day) = (day_held(link, late), day_held(link, early))
  if not (other_day < day and forbids(link, other_day, late)) { return false }
  is_slip_on_old_link = has_source_slipped and early.model.lag_of(link) is not none
  if has_gone_ahead(link, late) { return is_slip_on_old_link }

  is_due = day <= late.model.calendar_of(link.to).last_of(1, late.model.today)
  opening = late.model.opening_of(link.to)
  is_overtaken = opening <= day and not holds_until(link, opening, late)
  if not (sets_date(link, late) or (is_due and not is_overtaken)) { return false }
  if has_gone_ahead_since(link, early) { return is_slip_on_old_link }
  is_new_wait(link, early)
    or first_allowed(link, early.spans[link.from], late.model)
      < first_allowed(link, late.spans[link.from], late.model)
}

// This goes by the lag that the link has now, or had if it's gone. A deleted source has no dates.
fn has_gone_ahead_since(link: Link, now: Outlook) -> Bool {
  source = now.all_spans.get(link.from) else return false
  lag = now.model.lag_of(link) else link.lag
  now.model.is_spent(link) and day_held(link, now) < day_at(source, end_followed(link)) + lag
}

// Returns the first of the waiting task's working days that the link isn't against.
fn first_allowed(link: Link, source: Span, model: Model) -> Day {
  var day = source.start
  while not model.calendar_of(link.to).works(day)
      or model.is_against(link, source, Span { start: day, finish: day }) {
    day += 1
  }

  day
}

// Whether something about the task itself is different, or it was to have been worked on by now.
fn has_own_reason(id: Int, late: Outlook, early: Outlook) -> Bool {
  (task, other) = (late.model.tasks[id], early.model.tasks.get(id) else return true)
  due = if task.started_on is none { early.spans[id].start } else { early.spans[id].finish }
  task != other
    or late.model.calendar_of(id) != early.model.calendar_of(id)
    or late.model.opening_of(id) != early.model.opening_of(id)
    or (task.finished_on is none and due < late.model.today)
}

// ## Without the server, which allows far more runs

fn days_in(own: Calendar) -> WorkingDays {
  WorkingDays { weekdays: own.weekdays, days_off: own.days_off.map(day => date_of(day)) }
}

fn row_of(id: Int, task: plain.Task) -> TaskRow {
  estimate = if task.finished_on is none {
    task.estimate else task.started_on.map(start => (start, task.duration))
  } else {
    none
  }

  TaskRow {
    id,
    project_id: task.project,
    name: "Task",
    duration_days: task.duration,
    assignee_id: task.assignee,
    not_before: task.not_before.map(day => date_of(day)),
    due_on: task.due_on.map(day => date_of(day)),
    recorded: Recorded {
      started_on: task.started_on.map(day => date_of(day)),
      finished_on: task.finished_on.map(day => date_of(day)),
      counted_from: estimate.map(((day, _)) => date_of(day)),
      days_left: estimate?.1,
    },
  }
}

fn side_of(model: Model) -> Side {
  stored = Linked {
    projects: model.projects.map((id, project) => ProjectRow {
      id,
      starts_on: date_of(project.starts_on),
      due_on: project.due_on.map(day => date_of(day)),
      days: days_in(project.calendar),
    }),
    people: model.people.map((id, own) => PersonRow { id, days: days_in(own) }),
    tasks: model.tasks.map((id, task) => row_of(id, task)),
    links: model.links.map(link => LinkRow {
      id: 0,
      from_task_id: link.from,
      to_task_id: link.to,
      kind: link.kind,
      lag_days: link.lag,
    }),
  }

  Side.of(forecast.of(stored, day_of(date_of(model.today))).snapshot())
}

// Compares the model with each earlier moment, and then adds it to them.
fn check_since(edit history: List<(Outlook, Side)>, model: Model) {
  (after, new_side) = (Outlook.of(model), side_of(model))
  for (before, old_side) in history {
    origin = day_of(date_of(0))
    expect milestones.moved(old_side, new_side)
        .map(move => (move.id, move.was - origin, move.now - origin))
      == moves_between(before, after)
    for id, _ in model.tasks {
      chain = chains.responsible_for(id, old_side, new_side).map(step => step.id)
      check_chain(chain, id, before, after)
    }
  }

  history.push((after, new_side))
}

test "between any two moments of a drawn run, each chain leads back to a real cause" (seed: u32) {
  var rng = random.new(seed), model = Model {}
  for action in actions.draw_plan(edit rng) { _ = actions.act(edit model, action) }

  var history = List<(Outlook, Side)>()
  for _ in 0..30 {
    action = actions.draw(edit rng, model)
    if not actions.act(edit model, action).is_empty() { continue }
    Log.line("{action}")
    check_since(edit history, model)
  }
}

// Drawn reports seldom start a task just as its links let go of it, as a real team does.
test "as a drawn plan is carried out, each chain leads back to a real cause" (seed: u32) {
  var rng = random.new(seed), model = Model {}
  for action in actions.draw_plan(edit rng) { _ = actions.act(edit model, action) }

  var history = List<(Outlook, Side)>()
  for _ in 0..20 {
    check_since(edit history, model)
    for action in actions.draw_working_day(edit rng, model) {
      Log.line("{action}")
      expect actions.act(edit model, action).is_empty()
    }
  }
}

test "as a team goes ahead and its lead cuts the waits, each chain leads back to a real cause" (
  seed: u32,
) {
  var rng = random.new(seed), model = Model {}
  for action in actions.draw_plan(edit rng) { _ = actions.act(edit model, action) }

  var history = List<(Outlook, Side)>()
  for _ in 0..15 {
    check_since(edit history, model)
    for action in actions.draw_hurried_day(edit rng, model) { _ = actions.act(edit model, action) }
  }
}

// Drawn runs seldom link a task that they've added.
test "whichever task the baseline lacks, its chain is the one that sets its finish" (seed: u32) {
  var rng = random.new(seed), model = Model {}
  for action in actions.draw_plan(edit rng) { _ = actions.act(edit model, action) }
  saved = copy model
  for _ in 0..rng.below(10) { _ = actions.act(edit model, actions.draw(edit rng, model)) }

  (after, new_side) = (Outlook.of(model), side_of(model))
  for id, _ in model.tasks {
    var without = copy saved
    without.tasks.retain((other, _) => other != id)
    without.links.retain(link => link.from != id and link.to != id)
    steps = chains.responsible_for(id, side_of(without), new_side)
    expect steps == chains.responsible_for(id, side_of(Model {}), new_side)
    check_chain(steps.map(step => step.id), id, Outlook.of(without), after)
  }
}

// This takes nothing from the rules above. Task 2 is late only because it waited for task 1.
test "a crew that waited for an overrun doesn't take the blame, however long they then overlap" (
  kind: plan.Kind,
  seed: u32,
) {
  var rng = random.new(seed), model = Model {}
  link = Link { from: 1, to: 2, kind, lag: each(0, 3, 14) }
  model.tasks[1] = plain.Task { project: 1, duration: 1 + rng.below(5), not_before: 7 }
  model.tasks[2] = plain.Task { project: 1, duration: 1 + rng.below(5) }
  model.links.push(link)
  (planned, baseline) = (Outlook.of(model), side_of(model))

  // Task 2 waits for a week or more, and then goes ahead.
  ahead = day_held(link, planned) + 7 + rng.below(20)
  model.today = ahead + 1 + rng.below(10)
  model.tasks[1].started_on = if link.follows_start() { model.today } else { 7 }
  model.tasks[1].finished_on = if rng.chance(0.5) { model.today } else { none }
  model.tasks[2].started_on = if link.holds_start() { ahead } else { planned.spans[2].start }
  model.tasks[2].finished_on = if link.holds_start() { none } else { ahead }
  expect chains.responsible_for(2, baseline, side_of(model)).map(step => step.id) == [1, 2]
}

// Nor does this. It asks what task 2's dates would be if task 1 hadn't slipped.
test "whatever days a crew is away, the slip before it is blamed just if it delays their task" (
  kind: plan.Kind,
  seed: u32,
) {
  var rng = random.new(seed), model = Model {}
  model.tasks[1] = plain.Task { project: 1, duration: 1 + rng.below(5), not_before: 14 }
  model.tasks[2] = plain.Task { project: 1, duration: rng.below(2), assignee: 2 }
  model.links.push(Link { from: 1, to: 2, kind, lag: each(0, 3, 14) })
  (planned, baseline) = (model.earliest()[2], side_of(model))

  var away = actions.draw_calendar(edit rng, planned.start)
  first_off = planned.start - 2 + rng.below(4)
  for day in first_off..first_off + rng.below(12) { away.days_off.push(day) }
  model.people[2] = away
  on_time = model.earliest()[2]

  model.tasks[1].not_before = 15 + rng.below(8)
  spans = model.earliest()
  if spans[2].finish <= planned.finish { return }

  // New weekdays can make `on_time` sooner than planned, and losing that gain is no delay.
  is_to_blame = spans[2] != on_time and model.is_against(model.links[0], spans[1], planned)
  chain: List<Int> = if is_to_blame { [1, 2] } else { [2] }
  slipped = side_of(model)
  expect chains.responsible_for(2, baseline, slipped).map(step => step.id) == chain
  expect chains.responsible_for(2, slipped, baseline).map(step => step.id) == chain
}

test "the snapshot that chains are found in is the same without its due dates" (seed: u32) {
  var rng = random.new(seed), model = Model {}
  for action in actions.draw_plan(edit rng) { _ = actions.act(edit model, action) }
  for _ in 0..30 { _ = actions.act(edit model, actions.draw(edit rng, model)) }

  dated = side_of(model)
  for id in model.tasks.keys() { model.tasks[id].due_on = none }
  for id in model.projects.keys() { model.projects[id].due_on = none }
  expect side_of(model).entries == dated.entries
}
