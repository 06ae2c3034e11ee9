// Sends drawn runs of requests to the real server, and compares all that it says with the model.
import json { Json }
import keys
import random
import time { Date }
import server/db { Schema }
import server/scenarios { Reply, TestClient }
import server/test_db
import ./actions { Action }
import ./judge { Outlook }
import ../core/plan { Kind }
import ../database
import ../main
import ./plain { Calendar, Link, Model, date_of }
import ../scenes { add_account, add_lead, ints_at, start_project, with_server }

with scenarios

// One lead has all three projects, and `link_ids` has what the server called each link.
data Team {
  lead: TestClient,
  members: Map<Int, TestClient>,
  link_ids: Map<(Int, Int, Kind), Int> = Map(),
}

fn set_up_team() -> Team {
  members = Map.of(["mo", "max"], name => {
    (client, id) = add_account(name, "member")
    (id, client)
  })

  lead = add_lead()
  for _ in 0..3 { _ = start_project(lead) }
  Team { lead, members }
}

data SentTask is Json {
  name: Text,
  duration_days: Int,
  assignee_id: Int?,
  not_before: Date?,
  due_on: Date?,
}

data SentReport is Json { started_on: Date?, finished_on: Date?, days_left: Int? }

fn on(day: plain.Day?) -> Date? { date_of(try day) }

fn body_of(days: Calendar) -> Text {
  days_off = days.days_off.map(day => date_of(day))
  json.object().put("weekdays", days.weekdays).put("days_off", days_off).finish()
}

// Returns none if the action isn't a request.
fn Team.send(edit self, action: Action, model: Model) -> Reply? {
  match action {
    :add_task(task) => @lead.post("/projects/{task.project}/tasks", json.encode(SentTask {
      name: "Task",
      duration_days: task.duration,
      assignee_id: task.assignee,
      not_before: on(task.not_before),
      due_on: on(task.due_on),
    }))
    :set_duration(id, days) => @patch("/tasks/{id}", "duration_days", json.encode(days))
    :set_assignee(id, person) => @patch("/tasks/{id}", "assignee_id", json.encode(person))
    :set_not_before(id, day) => @patch("/tasks/{id}", "not_before", json.encode(on(day)))
    :set_task_due(id, day) => @patch("/tasks/{id}", "due_on", json.encode(on(day)))
    :delete_task(id) => @lead.delete("/tasks/{id}")
    :report(id, report) => {
      reporter = if model.tasks[id].assignee is some(person) { @members[person] } else { @lead }
      (started_on, finished_on) = (on(report.started_on), on(report.finished_on))
      sent = SentReport { started_on, finished_on, days_left: report.days_left }
      scenes.report(reporter, id, json.encode(sent))
    }
    :add_link(link) => {
      reply = scenes.link(@lead, link.from, link.to, link.kind.name, link.lag)
      if reply.status() == 201 { @link_ids[link.key()] = reply.int_at("id") }
      reply
    }
    :set_lag(link) => @patch("/links/{@link_ids[link.key()]}", "lag_days", json.encode(link.lag))
    :delete_link(link) => @lead.delete("/links/{@link_ids[link.key()]}")
    :set_start(id, day) => @patch("/projects/{id}", "starts_on", json.encode(date_of(day)))
    :set_project_due(id, day) => @patch("/projects/{id}", "due_on", json.encode(on(day)))
    :set_project_calendar(id, days) => @lead.put("/projects/{id}/calendar", body_of(days))
    :set_person_calendar(id, days) => @members[id].put("/accounts/{id}/calendar", body_of(days))
    :pass_days(count) => {
      scenarios.move_clock(scenarios.day * count)
      none
    }
  }
}

fn Team.patch(self, path: Str, field: Str, value: Str) -> Reply {
  @lead.patch(path, json.object().raw(field, value).finish())
}

data ShownTask is Json {
  id: Int,
  duration_days: Int,
  assignee_id: Int?,
  not_before: Date?,
  due_on: Date?,
  started_on: Date?,
  finished_on: Date?,
  earliest_start: Date,
  earliest_finish: Date,
  latest_start: Date,
  latest_finish: Date,
  slack_days: Int?,
  days_late: Int?,
  needed_by: Date?,
  due_slack_days: Int?,
}

data ShownSchedule is Json { today: Date, finish: Date?, days_late: Int?, tasks: List<ShownTask> }

fn check_schedules(reader: TestClient, model: Model) {
  spans = model.earliest()
  late = model.days_late(spans)
  needs = Map.of(spans.keys(), id => (id, model.need_of(id, spans[id].finish)))
  tasks = model.dates().map((id, dates) => ShownTask {
    id,
    duration_days: model.tasks[id].duration,
    assignee_id: model.tasks[id].assignee,
    not_before: on(model.tasks[id].not_before),
    due_on: on(model.tasks[id].due_on),
    started_on: on(model.tasks[id].started_on),
    finished_on: on(model.tasks[id].finished_on),
    earliest_start: date_of(dates.earliest.start),
    earliest_finish: date_of(dates.earliest.finish),
    latest_start: date_of(dates.latest.start),
    latest_finish: date_of(dates.latest.finish),
    slack_days: dates.slack,
    days_late: late.get((model.tasks[id].project, id)),
    needed_by: on(needs[id]?.finish),
    due_slack_days: needs[id]?.slack,
  })

  for project, _ in model.projects {
    own = tasks.filter(task => model.tasks[task.id].project == project)
    reply = reader.get("/projects/{project}/schedule")
    expect json.decode<ShownSchedule>(reply.body) == ShownSchedule {
      today: date_of(model.today),
      finish: own.map(task => task.earliest_finish).max(),
      days_late: late.get((project, none)),
      tasks: own.sorted_by(task => (task.earliest_start, task.id)),
    }

    // `needed_for` may be any task that one more day would make late.
    for at, id in ints_at(reply, "tasks", ".id") {
      if needs[id] is some(need) {
        too_late = model.calendar_of(id).last_of(2, need.finish)
        expect model.made_late(id, too_late).has(reply.int_at("tasks.{at}.needed_for"))
      } else {
        expect reply.json_at("tasks.{at}.needed_for") == "null"
      }
    }
  }
}

// The loop begins with the refused link, goes on by real ones, and is as short as any.
fn check_loop(ids: [Int], refused: Link, model: Model) {
  expect ids[..2] == [refused.from, refused.to] and ids.last() == refused.from
  expect ids.size - 2 == model.distance(refused.to, refused.from)
  for i in 2..ids.size {
    expect model.links.any(link => link.from == ids[i - 1] and link.to == ids[i])
  }
}

data ShownMove is Json { task_id: Int, was: Date, now: Date, chain: List<Int> }
data ShownMoves is Json { moved_milestones: List<ShownMove> }

// The reply has each milestone of these projects that has moved, and no other.
fn check_moves(reply: Reply, projects: [Int], before: Outlook, after: Outlook) {
  shown = json.decode<ShownMoves>(reply.body).moved_milestones
  moves = judge.moves_between(before, after)
    .filter(((id, _, _)) => projects.has(after.model.tasks[id].project))
  expect shown.map(move => (move.task_id, move.was, move.now)).sorted()
    == moves.map(((id, was, now)) => (id, date_of(was), date_of(now))).sorted()
  for move in shown { judge.check_chain(move.chain, move.task_id, before, after) }
}

data ShownChange { project_id: Int, task_id: Int?, was: Int, now: Int }
data ShownChanges is Json { late_changes: List<ShownChange> }

fn check_late_changes(reply: Reply, before: Model, after: Model) {
  (old_days, new_days) = (before.days_late(before.earliest()), after.days_late(after.earliest()))
  var changes = List<ShownChange>()
  for project_id in 1..=3 {
    for id in 0..=after.last_task_id {
      task_id: Int? = if id == 0 { none } else { id }
      key = (project_id, task_id)
      (was, now) = (old_days.get(key) else 0, new_days.get(key) else 0)
      if was != now { changes.push(ShownChange { project_id, task_id, was, now }) }
    }
  }

  expect json.decode<ShownChanges>(reply.body).late_changes == changes
}

data ShownMiss { task_id: Int?, due_on: Date?, finish: Date, days_late: Int, chain: List<Int> }
data ShownLate is Json { late: List<ShownMiss> }

fn check_late(reader: TestClient, model: Model) {
  spans = model.earliest()
  unfinished = model.tasks.keys().filter(id => model.tasks[id].finished_on is none)
  for project, details in model.projects {
    finish = model.finish_of(project, spans)
    lasts =
      unfinished.filter(id => model.tasks[id].project == project and spans[id].finish == finish)

    // These have the project's own date first, and then its tasks' by id.
    misses = model.days_late(spans).filter_map(((project_id, task_id), days_late) => {
      id = try (task_id else lasts.min())
      if project_id != project or days_late == 0 or not unfinished.has(id) { return none }
      ShownMiss {
        task_id,
        due_on: on(if task_id is none { details.due_on } else { model.tasks[id].due_on }),
        finish: date_of(spans[id].finish),
        days_late,
        chain: model.holding_chain(id, spans),
      }
    })

    expect json.decode<ShownLate>(reader.get("/projects/{project}/late").body).late
      == misses.sorted_by(miss => -miss.days_late)
  }
}

data ShownSpan { start: Date, finish: Date }
data ShownStep { id: Int, was: ShownSpan?, now: ShownSpan?, link: Kind? }
data ShownChain is Json { chain: List<ShownStep> }

fn span_in(outlook: Outlook, id: Int) -> ShownSpan? {
  span = try outlook.spans.get(id)
  ShownSpan { start: date_of(span.start), finish: date_of(span.finish) }
}

fn check_baseline(reader: TestClient, project: Int, saved: Outlook, model: Model) {
  now = Outlook.around(project, model)
  check_moves(reader.get("/projects/{project}/moves"), [project], saved, now)
  for id, task in model.tasks {
    if task.project != project { continue }
    steps = json.decode<ShownChain>(reader.get("/tasks/{id}/chain").body).chain
    judge.check_chain(steps.map(step => step.id), id, saved, now)
    for at, step in steps {
      expect step.was == span_in(saved, step.id) and step.now == span_in(now, step.id)
      next = steps.get(at + 1) else continue
      link = Link { from: step.id, to: next.id, kind: step.link else panic("it leads to the next") }
      expect saved.model.lag_of(link) is not none or now.model.lag_of(link) is not none
    }
  }
}

fn take_action(edit team: Team, edit model: Model, action: Action) {
  Log.line("{action}")
  before = copy model
  reasons = actions.act(edit model, action)
  reply = team.send(action, before) else return
  if not reasons.is_empty() {
    expect reply.status() == 409 and reasons.has(reply.text_at("code"))
    if action is :add_link(link) and reasons.has("loop") {
      check_loop(ints_at(reply, "loop", ".id"), link, model)
    }

    return
  }

  expect reply.status() == if action is :add_task(_) | :add_link(_) { 201 } else { 200 }
  check_moves(reply, model.projects.keys(), Outlook.of(before), Outlook.of(model))
  check_late_changes(reply, before, model)
}

test "after each request of a drawn run, the dates, slack, moves and lateness are the model's" (
  seed: u32,
) {
  set_time_limit(5m)
  with_server(() => {
    var rng = random.new(seed), team = set_up_team(), model = Model {}
    for action in actions.draw_plan(edit rng) { take_action(edit team, edit model, action) }
    for _ in 0..2 {
      project = 1 + rng.below(3)
      expect team.lead.put("/projects/{project}/baseline", "").status() == 204
      saved = Outlook.around(project, model)
      for count in 1..=15 {
        take_action(edit team, edit model, actions.draw(edit rng, model))
        check_schedules(team.lead, model)
        check_late(team.lead, model)
        if count % 3 == 0 { check_baseline(team.lead, project, saved, model) }
      }
    }
  })
}

// Removing a link can unlink two projects, and only the server chooses which ones to load.
test "as a team goes ahead and its lead cuts the waits, the chains are the model's" (seed: u32) {
  set_time_limit(5m)
  with_server(() => {
    var rng = random.new(seed), team = set_up_team(), model = Model {}
    most_links = each(2, 12)  // With few, a link is often all that joins its two projects.
    for action in actions.draw_plan(edit rng) {
      if model.links.size < most_links { take_action(edit team, edit model, action) }
    }

    saved = Map.of(model.projects.keys(), project => {
      expect team.lead.put("/projects/{project}/baseline", "").status() == 204
      (project, Outlook.around(project, model))
    })

    for _ in 0..4 {
      for action in actions.draw_hurried_day(edit rng, model) {
        take_action(edit team, edit model, action)
      }

      for project, baseline in saved { check_baseline(team.lead, project, baseline, model) }
    }
  })
}

test "however a task changes hands, it takes its duration in days that its holders work" (
  seed: u32,
) {
  set_time_limit(5m)
  with_server(() => {
    var rng = random.new(seed), team = set_up_team(), model = Model {}
    duration = 10 + rng.below(10)
    for action in [
      Action.set_project_calendar(1, actions.draw_calendar(edit rng, 0)),
      :set_person_calendar(2, actions.draw_calendar(edit rng, 0)),
      :set_person_calendar(3, actions.draw_calendar(edit rng, 0)),
      :add_task(plain.Task { project: 1, duration }),
      :report(1, actions.Report { started_on: 0 }),
    ] {
      take_action(edit team, edit model, action)
    }

    var left = duration
    while left > 0 {
      take_action(edit team, edit model, :set_assignee(1, actions.draw_assignee(edit rng)))
      holder = copy model.calendar_of(1)
      expect team.lead.get("/tasks/1").text_at("earliest_finish")
        == "{date_of(holder.last_of(left, model.today))}"

      days = rng.below(8)
      for day in model.today..model.today + days { left -= Int(holder.works(day)) }
      take_action(edit team, edit model, :pass_days(days))
    }
  })
}

test "however its calendar changes, a task takes its duration in days that were really worked" (
  seed: u32,
) {
  set_time_limit(5m)
  with_server(() => {
    var rng = random.new(seed), team = set_up_team(), model = Model {}

    // Member 2 works in two projects that aren't linked, and member 3's calendar is left alone.
    var left = Map<Int, Int>()
    holders: List<(Int, Int?)> = [(1, none), (1, 2), (2, 2), (1, 3), (2, none)]
    for (project, assignee) in holders {
      task = plain.Task { project, duration: 1 + rng.below(25), assignee }
      take_action(edit team, edit model, :add_task(task))
      id = model.last_task_id
      take_action(edit team, edit model, :report(id, actions.Report { started_on: 0 }))
      left[id] = task.duration
    }

    for _ in 0..8 {
      changed = 1 + rng.below(2)
      days = 1 + rng.below(6)
      today = model.today + days
      last = copy model.calendar_of(changed)
      var next = actions.draw_next_calendar(edit rng, last, today)

      // Sick days are entered late, but never for days that an earlier change may have settled.
      next.days_off.retain(day => day >= model.today or last.days_off.has(day))
      for id, task in model.tasks {
        is_affected = if changed == 1 { id == 1 } else { task.assignee == 2 }
        for day in model.today..today {
          was_sick = is_affected and next.days_off.has(day)
          if model.calendar_of(id).works(day) and not was_sick { left[id] -= 1 }
        }
      }

      take_action(edit team, edit model, :pass_days(days))
      change: Action = if changed == 1 {
        :set_project_calendar(1, next)
      } else {
        :set_person_calendar(2, next)
      }

      take_action(edit team, edit model, change)
      for id, count in left {
        expect team.lead.get("/tasks/{id}").text_at("earliest_finish")
          == "{date_of(model.calendar_of(id).last_of(max(count, 1), today))}"
      }
    }
  })
}

// Adds a row of another lead's projects, each with one task, that waits for task 1. All but the
// last take 191 years, and that's a milestone. They go straight into the tables, so no limit
// applies.
fn add_neighbors(count: Int, kind: Kind) {
  with db.Pool = db.new_pool(), db.Db = test_db.of_scene() {
    db.transaction(tx => {
      tx.execute("""
        insert into project (name, lead_id, starts_on, weekdays)
        select 'Other', 1, '2027-03-01', array['mon'] from generate_series(1, {count}::int8)
        """)

      tx.execute("""
        insert into task (project_id, name, duration_days)
        select 3 + i, 'Other', case when i < {count} then 10000 else 0 end
        from generate_series(1, {count}::int8) i
        """)

      tx.execute("""
        insert into link (from_project_id, from_task_id, to_project_id, to_task_id, kind)
        select a.project_id, a.id, b.project_id, b.id,
          case when a.id = 1 then {kind} else 'finish_to_start' end
        from task a, task b where b.id = a.id + 1
        """)
    })
  }
}

// Adds a line of tasks to project 1, in the order of these ids. Each even one is a milestone, and
// each odd one takes 10,000 days. They go straight into the tables, so no limit applies.
fn add_long_line(ids: [Int]) {
  with db.Pool = db.new_pool(), db.Db = test_db.of_scene() {
    db.transaction(tx => {
      tx.execute("""
        insert into task (id, project_id, name, duration_days, due_on)
        select id, 1, 'Long', id % 2 * 10000, '2027-03-01' from unnest({ids}::int8[]) id
        """)

      tx.execute("""
        insert into link (from_project_id, from_task_id, to_project_id, to_task_id, kind)
        select 1, a, 1, b, 'finish_to_start'
        from unnest({ids[..ids.size - 1]}::int8[], {ids[1..]}::int8[]) pair (a, b)
        """)
    })
  }
}

// Returns the date and the id of each item in a list. The date is its year, month and day.
fn dated_ids(reply: Reply, list: Str, date: Str, id: Str) -> List<(List<Int>, Int)> {
  json.parse(reply.body).at(list).items().map(item => {
    parts = item.at(date).text().split('-').map(part => part.to_int() else panic("it's a number"))
    (parts, item.at(id).int())
  })
}

test "each list that goes by date keeps its order, however many digits the years have" (seed: u32)
    with Keys, keys.KeyChecks = scenes.secrets() {
  set_time_limit(5m)
  test_db.run(main.main, database.Migrations.steps, () => {
    var rng = random.new(seed)
    lead = add_lead()
    _ = start_project(lead)
    _ = lead.put("/projects/1/calendar", `{"weekdays":["mon"],"days_off":[]}`)

    // 100 tasks run past 9999, and 1,100 past 99999.
    var ids = List.filled_by([10, 100, 1_100][rng.below(3)], at => at + 1)
    rng.shuffle(edit ids)
    add_long_line(ids)
    _ = lead.put("/projects/1/baseline", "")
    scenarios.move_clock(scenarios.day)

    tasks = dated_ids(lead.get("/projects/1/schedule"), "tasks", "earliest_start", "id")
    expect tasks.size == ids.size and tasks.is_sorted()
    moved = dated_ids(lead.get("/projects/1/moves"), "moved_milestones", "now", "task_id")
    expect moved.size == ids.size / 2 and moved.is_sorted()
    late = dated_ids(lead.get("/projects/1/late"), "late", "finish", "task_id")
    expect late.size == ids.size
      and late.map(((finish, id)) => (finish, -id)).reversed().is_sorted()
  })
}

test "a report is judged by its own task alone, however late or large the projects that wait" (
  kind: Kind,
  seed: u32,
) with Keys, keys.KeyChecks = scenes.secrets() {
  set_time_limit(5m)
  test_db.run(main.main, database.Migrations.steps, () => {
    var rng = random.new(seed), team = set_up_team(), model = Model {}
    take_action(edit team, edit model, :add_task(plain.Task { project: 1, duration: rng.below(4) }))

    // Seven run past 2999, 43 past 9999, and 200 are too many. The model knows of none.
    add_neighbors([1, 7, 43, 200][rng.below(4)] + rng.below(5), kind)
    for _ in 0..8 {
      take_action(edit team, edit model, :pass_days(rng.below(4)))
      action: Action = :report(1, actions.draw_report(edit rng, model.tasks[1], model.today))
      reply = team.send(action, model) else panic("a report is a request")
      reasons = actions.act(edit model, action)
      expect reply.status() == if reasons.is_empty() { 200 } else { 409 }
      expect reasons.is_empty() or reasons.has(reply.text_at("code"))
      expect team.lead.get("/tasks/1").text_at("earliest_finish")
        == "{date_of(model.earliest()[1].finish)}"
    }
  })
}
