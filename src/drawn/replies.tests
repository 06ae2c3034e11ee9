// Checks each kind of reply from the real server against the plain model.
import json { Json }
import time { Date }
import server/scenarios { Reply, TestClient }
import ../core/plan { Kind }
import ../scenes { ints_at }
import ./judge { Outlook }
import ./plain { Link, Model, date_of, maybe_date }

data ShownTask is Json {
  id: Int,
  duration_days: Int,
  assignee_id: Int?,
  not_before: Date?,
  due_on: Date?,
  started_on: Date?,
  finished_on: Date?,
  earliest_start: Date,
  earliest_finish: Date,
  latest_start: Date,
  latest_finish: Date,
  slack_days: Int?,
  days_late: Int?,
  needed_by: Date?,
  due_slack_days: Int?,
}

data ShownSchedule is Json { today: Date, finish: Date?, days_late: Int?, tasks: List<ShownTask> }

pub fn check_schedules(reader: TestClient, model: Model) {
  spans = model.earliest()
  late = model.days_late(spans)
  needs = Map.of(spans.keys(), id => (id, model.need_of(id, spans[id].finish)))
  tasks = model.dates().map((id, dates) => ShownTask {
    id,
    duration_days: model.tasks[id].duration,
    assignee_id: model.tasks[id].assignee,
    not_before: maybe_date(model.tasks[id].not_before),
    due_on: maybe_date(model.tasks[id].due_on),
    started_on: maybe_date(model.tasks[id].started_on),
    finished_on: maybe_date(model.tasks[id].finished_on),
    earliest_start: date_of(dates.earliest.start),
    earliest_finish: date_of(dates.earliest.finish),
    latest_start: date_of(dates.latest.start),
    latest_finish: date_of(dates.latest.finish),
    slack_days: dates.slack,
    days_late: late.get((model.tasks[id].project, id)),
    needed_by: maybe_date(needs[id]?.finish),
    due_slack_days: needs[id]?.slack,
  })

  for project, _ in model.projects {
    own = tasks.filter(task => model.tasks[task.id].project == project)
    reply = reader.get("/projects/{project}/schedule")
    expect json.decode<ShownSchedule>(reply.body) == ShownSchedule {
      today: date_of(model.today),
      finish: own.map(task => task.earliest_finish).max(),
      days_late: late.get((project, none)),
      tasks: own.sorted_by(task => (task.earliest_start, task.id)),
    }

    // `needed_for` may be any task that one more day would make late.
    for at, id in ints_at(reply, "tasks", ".id") {
      if needs[id] is some(need) {
        too_late = model.calendar_of(id).last_of(2, need.finish)
        expect model.made_late(id, too_late).has(reply.int_at("tasks.{at}.needed_for"))
      } else {
        expect reply.json_at("tasks.{at}.needed_for") == "null"
      }
    }
  }
}

// The loop begins with the refused link, goes on by real ones, and is as short as any.
pub fn check_loop(ids: [Int], refused: Link, model: Model) {
  expect ids[..2] == [refused.from, refused.to] and ids.last() == refused.from
  expect ids.size - 2 == model.distance(refused.to, refused.from)
  for i in 2..ids.size {
    expect model.links.any(link => link.from == ids[i - 1] and link.to == ids[i])
  }
}

data ShownMove is Json { task_id: Int, was: Date, now: Date, chain: List<Int> }
data ShownMoves is Json { moved_milestones: List<ShownMove> }

// The reply has each milestone of these projects that has moved, and no other.
pub fn check_moves(reply: Reply, projects: [Int], before: Outlook, after: Outlook) {
  shown = json.decode<ShownMoves>(reply.body).moved_milestones
  moves = judge.moves_between(before, after)
    .filter(((id, _, _)) => projects.has(after.model.tasks[id].project))
  expect shown.map(move => (move.task_id, move.was, move.now)).sorted()
    == moves.map(((id, was, now)) => (id, date_of(was), date_of(now))).sorted()
  for move in shown { judge.check_chain(move.chain, move.task_id, before, after) }
}

data ShownChange { project_id: Int, task_id: Int?, was: Int, now: Int }
data ShownChanges is Json { late_changes: List<ShownChange> }

pub fn check_late_changes(reply: Reply, before: Model, after: Model) {
  (old_days, new_days) = (before.days_late(before.earliest()), after.days_late(after.earliest()))
  var changes = List<ShownChange>()
  for project_id in 1..=3 {
    for id in 0..=after.last_task_id {
      task_id: Int? = if id == 0 { none } else { id }
      key = (project_id, task_id)
      (was, now) = (old_days.get(key) else 0, new_days.get(key) else 0)
      if was != now { changes.push(ShownChange { project_id, task_id, was, now }) }
    }
  }

  expect json.decode<ShownChanges>(reply.body).late_changes == changes
}

data ShownMiss { task_id: Int?, due_on: Date?, finish: Date, days_late: Int, chain: List<Int> }
data ShownLate is Json { late: List<ShownMiss> }

pub fn check_late(reader: TestClient, model: Model) {
  spans = model.earliest()
  unfinished = model.tasks.keys().filter(id => model.tasks[id].finished_on is none)
  for project, details in model.projects {
    finish = model.finish_of(project, spans)
    lasts =
      unfinished.filter(id => model.tasks[id].project == project and spans[id].finish == finish)

    // These have the project's own date first, and then its tasks' by id.
    misses = model.days_late(spans).filter_map(((project_id, task_id), days_late) => {
      id = try (task_id else lasts.min())
      if project_id != project or days_late == 0 or not unfinished.has(id) { return none }
      ShownMiss {
        task_id,
        due_on: maybe_date(if task_id is none { details.due_on } else { model.tasks[id].due_on }),
        finish: date_of(spans[id].finish),
        days_late,
        chain: model.holding_chain(id, spans),
      }
    })

    expect json.decode<ShownLate>(reader.get("/projects/{project}/late").body).late
      == misses.sorted_by(miss => -miss.days_late)
  }
}

data ShownSpan { start: Date, finish: Date }
data ShownStep { id: Int, was: ShownSpan?, now: ShownSpan?, link: Kind? }
data ShownChain is Json { chain: List<ShownStep> }

fn span_in(outlook: Outlook, id: Int) -> ShownSpan? {
  span = try outlook.spans.get(id)
  ShownSpan { start: date_of(span.start), finish: date_of(span.finish) }
}

pub fn check_baseline(reader: TestClient, project: Int, saved: Outlook, model: Model) {
  now = Outlook.around(project, model)
  check_moves(reader.get("/projects/{project}/moves"), [project], saved, now)
  for id, task in model.tasks {
    if task.project != project { continue }
    steps = json.decode<ShownChain>(reader.get("/tasks/{id}/chain").body).chain
    judge.check_chain(steps.map(step => step.id), id, saved, now)
    for at, step in steps {
      expect step.was == span_in(saved, step.id) and step.now == span_in(now, step.id)
      next = steps.get(at + 1) else continue
      link = Link { from: step.id, to: next.id, kind: step.link else panic("it leads to the next") }
      expect saved.model.lag_of(link) is not none or now.model.lag_of(link) is not none
    }
  }
}
