// All that people can do to the plain model, and a way to draw a run of it.
import random { Rng }
import ../core/plan { Kind }
import ./plain { Calendar, Day, Link, Model, Task }
import ../working_days { Weekday }

pub data Report { started_on: Day? = none, finished_on: Day? = none, days_left: Int? = none }

// The first number is the id of the task, the project or the person.
pub type Action =
  | add_task(Task)
  | set_duration(Int, Int)
  | set_assignee(Int, Int?)
  | set_not_before(Int, Day?)
  | set_task_due(Int, Day?)
  | delete_task(Int)
  | report(Int, Report)
  | add_link(Link)
  | set_lag(Link)
  | delete_link(Link)
  | set_start(Int, Day)
  | set_project_due(Int, Day?)
  | set_project_calendar(Int, Calendar)
  | set_person_calendar(Int, Calendar)
  | pass_days(Int)

// Returns the code of each reason to refuse the action. If there's none, it takes the action.
pub fn act(edit model: Model, action: Action) -> List<Str> {
  reasons = objections(model, action).filter_map(((code, holds)) => if holds { code } else { none })
  if not reasons.is_empty() { return reasons }

  match action {
    :add_task(task) => {
      model.last_task_id += 1
      model.tasks[model.last_task_id] = task
    }
    :set_duration(id, days) => model.tasks[id].duration = days
    :set_assignee(id, person) => if person != model.tasks[id].assignee {
      model.tasks[id].estimate = work_left(model, id, model.calendar_of(id))
      model.tasks[id].assignee = person
    }
    :set_not_before(id, day) => model.tasks[id].not_before = day
    :set_task_due(id, day) => model.tasks[id].due_on = day
    :delete_task(id) => {
      model.tasks.retain((other, _) => other != id)
      model.links.retain(link => link.from != id and link.to != id)
    }
    :report(id, report) => model.tasks[id] = reported(model.tasks[id], report, model.today)
    :add_link(link) => model.links.push(link)
    :set_lag(link) => for edit other in model.links {
      if other.key() == link.key() { other.lag = link.lag }
    }
    :delete_link(link) => model.links.retain(other => other != link)
    :set_start(id, day) => model.projects[id].starts_on = day
    :set_project_due(id, day) => model.projects[id].due_on = day
    :set_project_calendar(id, calendar) => {
      settle(edit model, calendar, task => task.project == id and task.assignee is none)
      model.projects[id].calendar = calendar
    }
    :set_person_calendar(id, calendar) => {
      settle(edit model, calendar, task => task.assignee == id)
      model.people[id] = calendar
    }
    :pass_days(count) => model.today += count
  }

  []
}

// Ticks off each day of this calendar that has gone by on the task. Open work has at least one
// left.
fn work_left(model: Model, id: Int, own: Calendar) -> (Day, Int)? {
  task = model.tasks[id]
  if task.finished_on is not none { return none }
  (from, days) = task.estimate else (try task.started_on, task.duration)
  var left = days
  for day in from..model.today {
    if left > 1 and own.works(day) { left -= 1 }
  }

  (model.today, left)
}

// Settles the days gone by, for each task on the calendar where the new one would recount them.
fn settle(edit model: Model, next: Calendar, is_on_it: fn(Task) -> Bool) {
  for id, task in copy model.tasks {
    if not is_on_it(task) or task.finished_on is not none { continue }
    from = task.estimate?.0 else task.started_on else continue
    last = model.calendar_of(id)
    unbroken = Calendar { weekdays: last.weekdays }
    skipped = last.days_off.filter(day => from <= day < model.today and unbroken.works(day))
    if Set.of(next.weekdays) != Set.of(last.weekdays)
        or skipped.any(day => not next.days_off.has(day)) {
      corrected = Calendar { weekdays: last.weekdays, days_off: last.days_off + next.days_off }
      model.tasks[id].estimate = work_left(model, id, corrected)
    }
  }
}

fn reported(task: Task, report: Report, today: Day) -> Task {
  start = if task.duration == 0 { report.finished_on } else { report.started_on }
  Task {
    ..task,
    started_on: task.started_on else start,
    finished_on: task.finished_on else report.finished_on,
    estimate: report.days_left.map(days => (today, days)) else task.estimate,
  }
}

fn objections(model: Model, action: Action) -> List<(Str, Bool)> {
  match action {
    :set_duration(id, days) => [
      ("started", model.tasks[id].started_on is not none and days != model.tasks[id].duration),
    ]
    :delete_task(id) => [
      ("started", model.tasks[id].started_on is not none),
      (
        "awaited",
        model.links.any(
          link => link.from == id and model.tasks[link.to].project != model.tasks[id].project
        ),
      ),
    ]
    :add_link(link) => [
      ("loop", model.distance(link.to, link.from) is not none),
      ("already_linked", model.lag_of(link) is not none),
    ]
    :report(id, report) => {
      task = reported(model.tasks[id], report, model.today)
      (start, finish) = (report.started_on, report.finished_on)
      [
        (
          "actual_date_recorded",
          (start is not none and start != task.started_on)
            or (finish is not none and finish != task.finished_on),
        ),
        ("in_the_future", [start, finish].any(sent => sent is some(day) and day > model.today)),
        ("not_started", task.duration > 0 and task.started_on is none),
        (
          "finish_before_start",
          task.started_on is some(first) and task.finished_on is some(last) and last < first,
        ),
        ("nothing_left", task.finished_on is not none and report.days_left is not none),
        (
          "milestone_only_finishes",
          task.duration == 0
            and (start is not none or report.days_left is not none or task.finished_on is none),
        ),
      ]
    }
    else => []
  }
}

// ## Drawing a run
// An action is drawn from the model as it stands, so that most name a task or a link that's there.

// Returns the actions that enter a first plan. Its links take no notice of the tasks' order.
pub fn draw_plan(edit rng: Rng) -> List<Action> {
  ids = List.filled_by(rng.between(3, 8), at => at + 1)
  var actions: List<Action> = ids.map(_ => :add_task(draw_task(edit rng, 0)))
  for _ in 0..rng.between(2, 12) { actions.push(:add_link(draw_link(edit rng, ids))) }
  for project in 1..=3 {
    actions.push(:set_project_due(project, draw_due(edit rng, 0.4, 0)))
  }

  actions
}

pub fn draw(edit rng: Rng, model: Model) -> Action {
  ids = model.tasks.keys()
  id = rng.choice(ids) else return :add_task(draw_task(edit rng, model.today))
  match rng.below(24) {
    0 | 1 => :add_task(draw_task(edit rng, model.today))
    2 | 3 => :set_duration(id, rng.below(7))
    4 => :set_assignee(id, draw_assignee(edit rng))
    5 => :set_not_before(id, maybe(edit rng, 0.8, near(edit rng, model.today)))
    6 => :delete_task(id)
    7..=10 => :report(id, draw_report(edit rng, model.tasks[id], model.today))
    11 | 12 => :add_link(draw_link(edit rng, ids))
    13 => :delete_link(rng.choice(model.links) else return :add_link(draw_link(edit rng, ids)))
    14 => :set_start(1 + rng.below(3), near(edit rng, model.today))
    15 => {
      project = 1 + rng.below(3)
      last = model.projects[project].calendar
      :set_project_calendar(project, draw_next_calendar(edit rng, last, model.today))
    }
    16 => {
      person = 2 + rng.below(2)
      :set_person_calendar(person, draw_next_calendar(edit rng, model.people[person], model.today))
    }
    17 => :set_task_due(id, draw_due(edit rng, 0.8, model.today))
    18 => :set_project_due(1 + rng.below(3), draw_due(edit rng, 0.8, model.today))
    19 | 20 => {
      link = rng.choice(model.links) else return :add_link(draw_link(edit rng, ids))
      :set_lag(Link { ..link, lag: rng.below(10) })
    }
    else => :pass_days(1 + rng.below(4))
  }
}

// Returns one day's reports, and then the night. Most work starts and ends on the day that it's
// due. The rest is late, or gets a new estimate, or goes ahead a few days before it's due.
pub fn draw_working_day(edit rng: Rng, model: Model) -> List<Action> {
  var actions = List<Action>()
  for id, span in model.earliest() {
    task = model.tasks[id]
    horizon = model.today + if rng.chance(0.2) { 3 } else { 0 }
    if task.finished_on is not none or span.start > horizon or rng.chance(0.2) { continue }
    started_on = if task.duration > 0 { task.started_on else model.today } else { none }
    report = if task.duration > 0 and rng.chance(0.3) {
      Report { started_on, days_left: 1 + rng.below(6) }
    } else {
      Report { started_on, finished_on: if span.finish <= horizon { model.today } else { none } }
    }

    actions.push(:report(id, report))
  }

  actions + [:pass_days(1)]
}

// The same, but a task that's waiting may first go ahead, and a link may be shortened or removed.
pub fn draw_hurried_day(edit rng: Rng, model: Model) -> List<Action> {
  var actions = List<Action>()
  if rng.choice(model.links) is some(link) {
    started_on = if model.tasks[link.to].duration > 0 { model.today } else { none }
    finished_on = if started_on is none or rng.chance(0.5) { model.today } else { none }
    if rng.chance(0.5) {
      actions.push(:report(link.to, Report { started_on, finished_on }))
    }

    match rng.below(3) {
      0 => actions.push(:set_lag(Link { ..link, lag: rng.below(link.lag + 1) }))
      1 => actions.push(:delete_link(link))
      else => {}
    }
  }

  actions + draw_working_day(edit rng, model)
}

fn maybe(edit rng: Rng, chance: F64, value: Int) -> Int? {
  if rng.chance(chance) { value } else { none }
}

fn near(edit rng: Rng, today: Day) -> Day { today - 2 + rng.below(12) }

fn draw_due(edit rng: Rng, chance: F64, today: Day) -> Day? {
  maybe(edit rng, chance, today - 4 + rng.below(25))
}

pub fn draw_assignee(edit rng: Rng) -> Int? { maybe(edit rng, 0.5, 2 + rng.below(2)) }

fn draw_task(edit rng: Rng, today: Day) -> Task {
  Task {
    project: 1 + rng.below(3),
    duration: if rng.chance(0.3) { 0 } else { 1 + rng.below(4) },
    assignee: draw_assignee(edit rng),
    not_before: maybe(edit rng, 0.2, near(edit rng, today)),
    due_on: draw_due(edit rng, 0.3, today),
  }
}

fn draw_link(edit rng: Rng, ids: [Int]) -> Link {
  kind = if rng.chance(0.4) { Kind.finish_to_start } else { Kind.all[rng.below(4)] }
  Link {
    from: ids[rng.below(ids.size)],
    to: ids[rng.below(ids.size)],
    kind,
    lag: draw_lag(edit rng),
  }
}

fn draw_lag(edit rng: Rng) -> Int {
  if rng.chance(0.6) { 0 } else { 1 + rng.below(9) }
}

pub fn draw_calendar(edit rng: Rng, today: Day) -> Calendar {
  Calendar {
    weekdays: rng.sample(Weekday.all, 2 + rng.below(6)),
    days_off: List.filled_by(rng.below(4), _ => near(edit rng, today)),
  }
}

// Half keep their weekdays. Any of the days off may be dropped, and others are added.
pub fn draw_next_calendar(edit rng: Rng, last: Calendar, today: Day) -> Calendar {
  var next = draw_calendar(edit rng, today)
  if rng.chance(0.5) { next.weekdays = last.weekdays }
  next.days_off += rng.sample(last.days_off, rng.below(last.days_off.size + 1))
  next
}

// Most reports are the next that the task could have. The rest have any fields, up to tomorrow.
pub fn draw_report(edit rng: Rng, task: Task, today: Day) -> Report {
  (day, days) = (today - rng.below(3), 1 + rng.below(5))
  if rng.chance(0.25) {
    return Report {
      started_on: maybe(edit rng, 0.5, task.started_on else day),
      finished_on: maybe(edit rng, 0.5, today + 1 - rng.below(4)),
      days_left: maybe(edit rng, 0.3, days),
    }
  }

  if task.started_on is none and task.duration > 0 { return Report { started_on: day } }
  if task.duration > 0 and rng.chance(0.5) {
    Report { days_left: days }
  } else {
    Report { finished_on: day }
  }
}
