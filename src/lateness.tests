import json
import tasks
import server/scenarios { Reply }
import ./scenes { add_account, add_lead, enter_task, ints_at, report, start_project, with_server }
import ./site { Site }

with scenarios

// Pour waits for Dig, and the milestone Done waits for both Pour and Fence.
fn plan_two_branches(starts_on: Str = "2040-01-02") -> Site {
  var site = Site.new(starts_on, today: "2027-01-06")
  site.add_line([("Dig", 5), ("Pour", 10)])
  site.add("Fence", 13)
  site.add("Done", 0)
  for last in ["Pour", "Fence"] { _ = site.link(last, "Done") }
  site
}

fn due_by(date: Str) -> Text { json.object().put("due_on", date).finish() }

fn days_late(site: Site, task: Str) -> Text { site.get(task).json_at("days_late") }

fn project_days_late(site: Site) -> Text {
  site.lead().get("/projects/1/schedule").json_at("days_late")
}

// Names the task whose id is at this path, or returns `if_null`.
fn name_at(site: Site, reply: Reply, path: Str, if_null: Str) -> Text {
  if reply.json_at(path) == "null" { if_null } else { site.name_of(reply.int_at(path)) }
}

// Returns each as its project, its task and its days late, as in "1/Done: 0 to 5".
fn changes_in(site: Site, reply: Reply) -> List<Text> {
  List.filled_by(reply.int_at("late_changes.size"), i => {
    at = "late_changes.{i}"
    owner = "{reply.int_at("{at}.project_id")}/{name_at(site, reply, "{at}.task_id", "project")}"
    "{owner}: {reply.int_at("{at}.was")} to {reply.int_at("{at}.now")}"
  })
}

// Returns a task's `needed_by`, due slack and `needed_for`, as in "2040-01-13 (5) for Done".
fn need_of(site: Site, task: Str) -> Text {
  reply = site.get(task)
  day = reply.json_at("needed_by").replace(`"`, "")
  "{day} ({reply.json_at("due_slack_days")}) for {name_at(site, reply, "needed_for", "null")}"
}

const no_need: Str = "null (null) for null"

// Returns a project's missed dates, as in "Done: 2040-01-15 to 2040-01-20 (5) by Dig, Done".
fn late_in(site: Site, project: Int = 1) -> List<Text> {
  reply = site.lead().get("/projects/{project}/late")
  List.filled_by(reply.int_at("late.size"), i => {
    at = "late.{i}"
    (due_on, finish) = (reply.text_at("{at}.due_on"), reply.text_at("{at}.finish"))
    (name, days) = (name_at(site, reply, "{at}.task_id", "project"), reply.int_at("{at}.days_late"))
    "{name}: {due_on} to {finish} ({days}) by {site.names_at(reply, "{at}.chain")}"
  })
}

// ## Days late

test "a task is late by calendar days, and only against its own due date" {
  with_server(() => {
    site = plan_two_branches()
    for (date, days) in [("2040-01-29", "0"), ("2040-01-20", "0"), ("2040-01-15", "5")] {
      _ = site.patch("Done", due_by(date))
      expect days_late(site, "Done") == days
      expect days_late(site, "Dig") == "null" and project_days_late(site) == "null"
    }

    _ = site.lead().patch("/projects/1", due_by("2040-01-18"))
    expect project_days_late(site) == "2" and days_late(site, "Pour") == "null"
  })
}

test "a project with no tasks isn't late" {
  with_server(() => {
    site = Site.new()
    _ = site.lead().patch("/projects/1", due_by("2020-01-01"))
    expect project_days_late(site) == "null" and late_in(site) == []
  })
}

test "finished work stays as late as it was, but isn't there to chase" {
  with_server(() => {
    var site = Site.new()
    site.add("Dig", 5)
    _ = site.report("Dig", `{"started_on":"2027-02-22","finished_on":"2027-02-27"}`)
    _ = site.patch("Dig", due_by("2027-02-25"))
    _ = site.lead().patch("/projects/1", due_by("2027-02-26"))
    expect days_late(site, "Dig") == "2" and project_days_late(site) == "1"
    expect late_in(site) == []
  })
}

// ## What a request made more or less late

test "a change replies with each days_late that it changed" {
  with_server(() => {
    site = plan_two_branches()
    expect changes_in(site, site.patch("Done", due_by("2040-01-29"))) == []
    sooner = site.patch("Done", due_by("2040-01-15"))
    expect site.moves_in(sooner) == [] and changes_in(site, sooner) == ["1/Done: 0 to 5"]
    expect changes_in(site, site.set_days("Pour", 5)) == ["1/Done: 5 to 3"]

    mended = match each(0..3) {
      0 => site.patch("Done", `{"due_on":null}`)
      1 => site.delete("Done")
      else => site.set_days("Fence", 10)
    }

    expect changes_in(site, mended) == ["1/Done: 3 to 0"] and late_in(site) == []
  })
}

test "a report replies with each days_late that it changed" {
  with_server(() => {
    site = plan_two_branches(starts_on: "2026-12-28")
    for task in ["Dig", "Fence"] { _ = site.report(task, `{"started_on":"2026-12-28"}`) }
    _ = site.patch("Dig", due_by("2027-01-01"))
    _ = site.patch("Done", due_by("2027-01-15"))

    expect changes_in(site, site.report("Dig", `{"days_left":3}`))
      == ["1/Dig: 5 to 7", "1/Done: 5 to 7"]
    expect need_of(site, "Dig").starts_with("2027-01-01 (-5)")
    expect changes_in(site, site.report("Pour", `{"started_on":"2027-01-04"}`))
      == ["1/Done: 7 to 0"]
    expect changes_in(site, site.report("Dig", `{"finished_on":"2027-01-06"}`)) == ["1/Dig: 7 to 5"]
    expect days_late(site, "Dig") == "5" and need_of(site, "Dig") == no_need
    expect late_in(site) == []
  })
}

test "a person's calendar lists its changes by project, across groups that aren't linked" {
  with_server(() => {
    var site = Site.new()
    site.add_person("mo")
    for _ in 0..2 { site.add_project() }
    for (project, task) in [(1, "Dig"), (2, "Fence"), (3, "Pour")] {
      _ = site.lead().patch("/projects/{project}", due_by("2027-03-01"))
      site.add(task, 1, project, assignee: "mo")
    }

    _ = site.link("Dig", "Pour", "start_to_start")
    _ = site.patch("Dig", due_by("2027-02-28"))
    once = site.client("mo").with_header("idempotency-key", "tuesdays")
    for _ in 0..2 {
      reply = once.put(site.calendar_path("mo"), `{"weekdays":["tue"],"days_off":[]}`)
      expect changes_in(site, reply)
        == ["1/project: 0 to 1", "1/Dig: 1 to 2", "2/project: 0 to 1", "3/project: 0 to 1"]
    }
  })
}

test "of reports that arrive together, each is told just the lateness that it added" {
  with_server(() => {
    site = Site.new()
    lea = site.lead()
    ids = [1, 1, 1].map(days => enter_task(lea, 1, days))
    _ = lea.patch("/projects/1", due_by("2027-03-01"))
    added = tasks.map(ids, id => {
      reply = report(lea, id, "\{\"started_on\":\"2027-03-01\",\"days_left\":{id + 1}}")
      ints_at(reply, "late_changes", ".now").sum() - ints_at(reply, "late_changes", ".was").sum()
    })

    expect added.sum() == 3 and project_days_late(site) == "3"
  })
}

// ## When a task is needed

test "a milestone's due date gives time to the work before it, or takes it away" {
  with_server(() => {
    site = plan_two_branches()
    all = ["Dig", "Pour", "Fence", "Done"]
    for task in all {
      expect need_of(site, task) == no_need and days_late(site, task) == "null"
    }

    _ = site.patch("Done", due_by("2040-01-29"))
    expect all.map(task => need_of(site, task)) == [
      "2040-01-13 (5) for Done",
      "2040-01-27 (5) for Done",
      "2040-01-27 (7) for Done",
      "2040-01-27 (5) for Done",
    ]

    _ = site.patch("Done", due_by("2040-01-15"))
    expect all.map(task => need_of(site, task)) == [
      "2039-12-30 (-5) for Done",
      "2040-01-13 (-5) for Done",
      "2040-01-13 (-3) for Done",
      "2040-01-13 (-5) for Done",
    ]

    expect all.map(task => site.get(task).int_at("slack_days")) == [0, 0, 2, 0]
    _ = site.set_days("Pour", 5)
    expect need_of(site, "Dig") == "2040-01-06 (0) for Done"
  })
}

test "a task is needed by the sooner of its own due date and its project's" {
  with_server(() => {
    site = plan_two_branches()
    _ = site.lead().patch("/projects/1", due_by("2040-01-18"))
    _ = site.patch("Dig", due_by("2040-01-03"))
    expect need_of(site, "Dig") == "2040-01-03 (-3) for Dig"
    expect need_of(site, "Pour").starts_with("2040-01-18 (-2)")
    expect need_of(site, "Fence").starts_with("2040-01-18 (0)")
  })
}

test "a supplier sees when another lead's project needs their work" {
  with_server(() => {
    var site = Site.new("2040-01-02")
    site.add_project("max")
    site.add_person("mo")
    _ = site.set_calendar("mo", `{"weekdays":["mon","tue"],"days_off":[]}`)
    site.add("Steel", 3, assignee: "mo")
    site.add("Erect", 5, project: 2)
    _ = site.lead(2).patch("/projects/2", due_by("2040-03-09"))
    _ = site.patch("Erect", `{"not_before":"2040-03-01"}`)
    _ = site.link("Steel", "Erect")
    expect site.dates_of("Steel") == "2040-01-02 to 2040-01-09, slack 0"
    expect need_of(site, "Steel") == "2040-02-28 (15) for Erect"

    expect changes_in(site, site.set_days("Steel", 18)) == []
    longer = site.set_days("Steel", 19)
    expect longer.status() == 200 and changes_in(site, longer) == ["2/project: 0 to 3"]
    expect need_of(site, "Steel") == "2040-02-28 (-1) for Erect"
    expect late_in(site, project: 2) == ["project: 2040-03-09 to 2040-03-12 (3) by Steel, Erect"]
    expect late_in(site, project: 1) == []
  })
}

test "each kind of link carries a due date back" {
  (kind, need) = each(
    ("finish_to_start", "2040-01-10 (2) for Frame"),
    ("start_to_start", "2040-01-17 (7) for Frame"),
    ("finish_to_finish", "2040-01-13 (5) for Frame"),
    ("start_to_finish", "2040-01-19 (9) for Frame"),
  )

  with_server(() => {
    var site = Site.with_pour_and_frame("2040-01-02", today: "2027-01-06")
    _ = site.patch("Frame", due_by("2040-01-13"))
    _ = site.link("Pour", "Frame", kind)
    expect need_of(site, "Pour") == need
  })
}

test "work that's underway can be needed before the day that it started" {
  with_server(() => {
    var site = Site.new()
    site.add_line([("Dig", 2), ("Pour", 1)])
    _ = site.report("Dig", `{"started_on":"2027-03-01"}`)
    _ = site.patch("Pour", due_by("2027-02-24"))
    expect need_of(site, "Dig") == "2027-02-23 (-5) for Pour"
  })
}

// ## What to chase

test "a late milestone is listed with the work that's holding it now" {
  with_server(() => {
    site = plan_two_branches()
    expect late_in(site) == []
    _ = site.patch("Done", due_by("2040-01-15"))
    expect late_in(site) == ["Done: 2040-01-15 to 2040-01-20 (5) by Dig, Pour, Done"]
    _ = site.set_days("Pour", 5)
    expect late_in(site) == ["Done: 2040-01-15 to 2040-01-18 (3) by Fence, Done"]

    // Now Pour and Fence both hold it, and Pour has the lower id.
    _ = site.set_days("Pour", 8)
    expect late_in(site) == ["Done: 2040-01-15 to 2040-01-18 (3) by Dig, Pour, Done"]
  })
}

test "finished work leaves a late milestone's chain, though its wait is still running" {
  with_server(() => {
    var site = Site.with_pour_and_frame("2026-12-28", today: "2027-01-07")
    site.add("Done", 0)
    _ = site.link("Pour", "Frame", lag: 20)
    _ = site.link("Frame", "Done")
    _ = site.patch("Done", due_by("2027-01-20"))
    _ = site.report("Pour", `{"started_on":"2026-12-28"}`)
    expect late_in(site) == ["Done: 2027-01-20 to 2027-02-01 (12) by Pour, Frame, Done"]
    _ = site.report("Pour", `{"finished_on":"2027-01-07"}`)
    expect late_in(site) == ["Done: 2027-01-20 to 2027-02-01 (12) by Frame, Done"]
  })
}

test "the most days late comes first, then the project's own date, then the lowest id" {
  with_server(() => {
    site = plan_two_branches()
    _ = site.lead().patch("/projects/1", due_by("2040-01-18"))
    _ = site.patch("Dig", due_by("2040-01-03"))
    worst: List<Text> = [
      "Dig: 2040-01-03 to 2040-01-06 (3) by Dig",
      "project: 2040-01-18 to 2040-01-20 (2) by Dig, Pour",
    ]

    expect late_in(site) == worst

    _ = site.patch("Fence", due_by("2040-01-16"))
    _ = site.patch("Pour", due_by("2040-01-18"))
    expect late_in(site)
      == worst + [
        "Pour: 2040-01-18 to 2040-01-20 (2) by Dig, Pour",
        "Fence: 2040-01-16 to 2040-01-18 (2) by Fence",
      ]
  })
}

test "any account reads what's late" {
  with_server(() => {
    _ = start_project(add_lead())
    for role in ["member", "sponsor", "lead"] {
      (reader, _) = add_account(role, role)
      expect reader.get("/projects/1/late").status() == 200
      expect reader.get("/projects/99/late").status() == 404
    }
  })
}
