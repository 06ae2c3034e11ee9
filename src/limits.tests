// Plans that reach the limits, or that reports have carried past them. test/largest.py has the
// limits on size.
import json
import random
import server/scenarios { Reply }
import ./scenes {
  add_account, add_lead, dates_of, enter_chain, enter_task, link, report, run_sql, set_today,
  start_project, with_server,
}
import ./site { Site }

with scenarios

// ## The year 2999

test "a change that would end a project after 2999 is refused, and saves nothing" {
  with_server(() => {
    (lea, id) = add_account("lea", "lead")
    project = start_project(lea, starts_on: "2999-12-30")
    (first, second) = (enter_task(lea, project, 2, id), enter_task(lea, project, 1))
    for refused in [
      lea.patch("/tasks/{first}", `{"duration_days":3}`),
      link(lea, first, second),
      lea.put("/accounts/{id}/calendar", `{"weekdays":["mon"],"days_off":[]}`),
    ] {
      expect refused.status() == 409 and refused.text_at("code") == "too_late"
    }

    expect dates_of(lea, first) == "2999-12-30 to 2999-12-31, slack 0"
  })
}

test "a report may push another lead's project past 2999, and they can still shorten it" {
  with_server(() => {
    (lea, max) = (add_lead(), add_lead("max"))
    project = start_project(lea, starts_on: "2027-01-06")
    set_today("2027-01-06")
    mine = enter_task(lea, project, 5)
    durations = List.filled(25, 10_000) + [3835]
    theirs = enter_chain(max, start_project(max, starts_on: "2027-01-06"), durations)
    _ = link(max, mine, theirs[0])
    expect max.get("/projects/2/schedule").text_at("finish") == "2999-12-31"

    expect report(lea, mine, `{"started_on":"2027-01-06","days_left":9}`).status() == 200
    expect dates_of(lea, mine) == "2027-01-06 to 2027-01-18, slack 0"
    expect max.get("/projects/2/schedule").text_at("finish") == "3000-01-06"

    longer = max.patch("/tasks/{theirs[25]}", `{"duration_days":3836}`)
    expect longer.status() == 409 and longer.text_at("code") == "too_late"
    expect max.patch("/tasks/{theirs[25]}", `{"duration_days":3834}`).status() == 200
    expect max.get("/projects/2/schedule").text_at("finish") == "3000-01-03"
  })
}

// ## Past the year 9999

const rounds = 42

// Project 1 works on Mondays, and its baseline has just the milestone Done. Each round puts two
// tasks in front of the last round's: "Long 1" of 9,999 days, and "Short 1" before it, which has
// started. The report on that one adds 191 years, which leaves room for the next round.
fn plan_past_9999(starts_on: Str = "2027-03-01", today: Str? = none) -> Site {
  var site = Site.new(starts_on, today)
  _ = site.lead().put("/projects/1/calendar", `{"weekdays":["mon"],"days_off":[]}`)
  site.add("Done", 0)
  site.save_baseline()

  report = json.object().put("started_on", starts_on).put("days_left", 10_000).finish()
  var first: Text = "Done"
  for round in 1..=rounds {
    (short, long) = ("Short {round}", "Long {round}")
    site.add_line([(short, 1), (long, 9_999)])
    expect site.link(long, first).status() == 201
    expect site.report(short, report).status() == 200
    first = long
  }

  site
}

test "reports can carry a project past 9999, and it can still be read and shortened" {
  with_server(() => {
    site = plan_past_9999()
    lea = site.lead()
    expect lea.get("/projects/1/schedule").text_at("finish") == "10267-06-10"
    expect site.get("Done").text_at("latest_finish") == "10267-06-10"
    expect lea.get("/projects/1/moves").text_at("moved_milestones.0.now") == "10267-06-10"
    expect site.get_chain("Done").text_at("chain.{rounds + 1}.now.finish") == "10267-06-10"
    site.save_baseline()
    expect site.set_days("Long 1", 10_000).text_at("code") == "too_late"
    expect site.moves_in(site.set_days("Long 1", 9_998))
      == ["10267-06-10 to 10267-06-03 by Long 1, Done"]

    // Working back through those 42 * 9,999 - 1 Mondays ends long before the year 0.
    expect site.patch("Done", `{"due_on":"1900-01-01"}`).status() == 200
    expect site.get("Short {rounds}").text_at("needed_by") == "-6149-05-19"
  })
}

test "tasks that start after 9999 come last in the schedule" {
  with_server(() => {
    site = plan_past_9999("2027-01-04", today: "2027-01-07")
    schedule = site.lead().get("/projects/1/schedule")
    shorts = List.filled_by(rounds, at => "Short {at + 1}")
    longs = List.filled_by(rounds, at => "Long {rounds - at}")
    expect site.names_at(schedule, "tasks", ".id") == (shorts + longs + ["Done"]).join(", ")

    starts = [0, 41, 83, 84].map(at => schedule.text_at("tasks.{at}.earliest_start"))
    expect starts.map(date => date.cut('-').0.to_int()) == [2027, 2027, 10075, 10267]
  })
}

// Adds a line of tasks to project 1, in the order of these ids. Each even one is a milestone, and
// each odd one takes 10,000 days. They go straight into the tables, so no limit applies.
fn add_long_line(ids: [Int]) {
  run_sql("""
    insert into task (id, project_id, name, duration_days, due_on)
    select id, 1, 'Long', id % 2 * 10000, '2027-03-01' from unnest({ids}::int8[]) id
    """)

  run_sql("""
    insert into link (from_project_id, from_task_id, to_project_id, to_task_id, kind)
    select 1, a, 1, b, 'finish_to_start'
    from unnest({ids[..ids.size - 1]}::int8[], {ids[1..]}::int8[]) pair (a, b)
    """)
}

// Returns the date and the id of each item in a list. The date is its year, month and day.
fn dated_ids(reply: Reply, list: Str, date: Str, id: Str) -> List<(List<Int>, Int)> {
  json.parse(reply.body).at(list).items().map(item => {
    parts = item.at(date).text().split('-').map(part => part.to_int() else panic("it's a number"))
    (parts, item.at(id).int())
  })
}

test "each list that goes by date keeps its order, however many digits the years have" (seed: u32) {
  set_time_limit(5m)
  with_server(() => {
    var rng = random.new(seed)
    lead = add_lead()
    _ = start_project(lead)
    _ = lead.put("/projects/1/calendar", `{"weekdays":["mon"],"days_off":[]}`)

    // 100 tasks run past 9999, and 1,100 past 99999.
    var ids = List.filled_by([10, 100, 1_100][rng.below(3)], at => at + 1)
    rng.shuffle(edit ids)
    add_long_line(ids)
    _ = lead.put("/projects/1/baseline", "")
    scenarios.move_clock(scenarios.day)

    tasks = dated_ids(lead.get("/projects/1/schedule"), "tasks", "earliest_start", "id")
    expect tasks.size == ids.size and tasks.is_sorted()
    moved = dated_ids(lead.get("/projects/1/moves"), "moved_milestones", "now", "task_id")
    expect moved.size == ids.size / 2 and moved.is_sorted()
    late = dated_ids(lead.get("/projects/1/late"), "late", "finish", "task_id")
    expect late.size == ids.size
      and late.map(((finish, id)) => (finish, -id)).reversed().is_sorted()
  })
}

// ## Chains

test "only the first 100 late dates have chains" {
  with_server(() => {
    lea = add_lead()
    path = "/projects/{start_project(lea)}"
    for _ in 0..101 {
      _ = lea.post("{path}/tasks", `{"name":"Dig","duration_days":1,"due_on":"2027-02-28"}`)
    }

    reply = lea.get("{path}/late")
    expect reply.json_at("late.99.chain") == "[100]"
    expect reply.json_at("late.100")
      == `{"task_id":101,"due_on":"2027-02-28","finish":"2027-03-01","days_late":1}`
  })
}

test "only the first 100 moved milestones have chains, counting across projects that aren't linked" {
  with_server(() => {
    var site = Site.new("2040-01-02", today: "2027-01-07")
    site.add_project()
    site.add_person("mo")
    var expected = List<Text>()
    for (project, work, days, was, now) in [
      (1, "Dig", 10, "2040-01-13", "2040-01-16"),
      (2, "Pour", 2, "2040-01-03", "2040-01-04"),
    ] {
      site.add(work, days, project, assignee: "mo")
      for count in 1..=60 {
        milestone = "{work} done {count}"
        site.add(milestone, 0, project)
        _ = site.link(work, milestone)
        var move = json.object().put("task_id", site.id(milestone)).put("was", was).put("now", now)
        if expected.size < 100 {
          move = move.put("chain", [site.id(work), site.id(milestone)])
        }

        expected.push(move.finish())
      }
    }

    reply = site.set_calendar("mo", scenes.leave("2040-01-03", "2040-01-03"))
    expect reply.json_at("moved_milestones") == "[{expected.join(",")}]"
  })
}
