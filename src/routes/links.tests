import json
import tasks
import server/scenarios
import ../scenes { add_lead, dates_of, enter_task, link, set_lag, start_project, with_server }
import ../site { Site }

with scenarios

test "each kind of link holds back the end that it names" {
  with_server(() => {
    lea = add_lead()
    project = start_project(lea)
    (later, first) = (enter_task(lea, project, 2), enter_task(lea, project, 3))
    _ = lea.patch("/tasks/{first}", `{"not_before":"2027-03-03"}`)
    for (kind, dates) in [
      ("finish_to_start", "2027-03-08 to 2027-03-09, slack 0"),
      ("start_to_start", "2027-03-03 to 2027-03-04, slack 1"),
      ("finish_to_finish", "2027-03-04 to 2027-03-05, slack 0"),
      ("start_to_finish", "2027-03-02 to 2027-03-03, slack 2"),
    ] {
      id = link(lea, first, later, kind).int_at("id")
      expect dates_of(lea, later) == dates
      expect link(lea, first, later, kind).text_at("code") == "already_linked"
      expect lea.delete("/links/{id}").status() == 200
    }
  })
}

test "a milestone shares the last day of the task before it" {
  with_server(() => {
    lea = add_lead()
    ids = scenes.enter_chain(lea, start_project(lea), [5, 0, 1])
    expect dates_of(lea, ids[1]) == "2027-03-05 to 2027-03-05, slack 0"
    expect dates_of(lea, ids[2]) == "2027-03-08 to 2027-03-08, slack 0"
  })
}

test "dates and slack follow links through other projects" {
  with_server(() => {
    (lea, max) = (add_lead(), add_lead("max"))
    (quarry, bridge, road) = (start_project(lea), start_project(max), start_project(max))
    (stone, _) = (enter_task(lea, quarry, 2), enter_task(lea, quarry, 20))
    (pier, _) = (enter_task(max, bridge, 2), enter_task(max, bridge, 10))
    (ramp, _) = (enter_task(max, road, 2), enter_task(max, road, 7))
    expect link(max, stone, pier).status() == 201 and link(max, pier, ramp).status() == 201
    expect dates_of(lea, ramp) == "2027-03-05 to 2027-03-08, slack 1"
    expect dates_of(lea, stone) == "2027-03-01 to 2027-03-02, slack 1"
    expect lea.get("/projects/{bridge}/schedule").int_at("tasks.size") == 2
    expect lea.get("/projects/{bridge}/links").int_at("items.size") == 2
  })
}

test "only the lead of the task that waits can add or remove a link" {
  with_server(() => {
    (lea, max) = (add_lead(), add_lead("max"))
    (stone, pier) = (enter_task(lea, start_project(lea), 2), enter_task(max, start_project(max), 2))
    expect link(lea, stone, pier).status() == 403 and link(max, 99, pier).status() == 404
    id = link(max, stone, pier).int_at("id")
    expect lea.delete("/links/{id}").status() == 403
    expect lea.delete("/tasks/{stone}").text_at("code") == "awaited"
    expect max.delete("/tasks/{pier}").status() == 200
    expect lea.delete("/tasks/{stone}").status() == 200
  })
}

test "a link that would close a loop is refused, and the loop is shown" {
  with_server(() => {
    lea = add_lead()
    (bridge, road) = (start_project(lea), start_project(lea))
    ids = scenes.enter_chain(lea, bridge, [1, 2])
    ramp = enter_task(lea, road, 3)
    expect link(lea, ids[1], ramp, "start_to_start").status() == 201

    refused = link(lea, ramp, ids[0], "finish_to_finish")
    expect refused.status() == 409 and refused.text_at("code") == "loop"
    expect scenes.ints_at(refused, "loop", ".id") == [ramp, ids[0], ids[1], ramp]
    expect refused.json_at("loop.0") == `{"id":3,"project_id":2,"name":"3 days"}`
    expect scenes.ints_at(link(lea, ramp, ramp), "loop", ".id") == [ramp, ramp]
    expect lea.get("/projects/{bridge}/links").int_at("items.size") == 2
  })
}

test "when leads link their projects in a ring at once, just one is refused" {
  with_server(() => {
    leads = [add_lead("lea"), add_lead("max"), add_lead("ned"), add_lead("ola")]
    ids = leads.map(lead => enter_task(lead, start_project(lead), 1))
    statuses = tasks.map_index(4, i => link(leads[i], ids[(i + 1) % 4], ids[i]).status())
    expect statuses.sorted() == [201, 201, 201, 409]
  })
}

test "a project's links are listed a page at a time" {
  with_server(() => {
    lea = add_lead()
    _ = scenes.enter_chain(lea, start_project(lea), [1, 1, 1, 1])
    first = lea.get("/projects/1/links?limit=2")
    expect scenes.ints_at(first, "items", ".id") == [1, 2]
    last = lea.get("/projects/1/links?limit=2&after={first.text_at("next")}")
    expect scenes.ints_at(last, "items", ".id") == [3] and not last.body.contains("next")
  })
}

// ## Waiting time

const today: Str = "2027-01-06"

fn lags_in(site: Site, project: Int = 1) -> List<Int> {
  scenes.ints_at(site.lead().get("/projects/{project}/links"), "items", ".lag_days")
}

test "a lag is 0 unless it's given, and counts weekends" {
  with_server(() => {
    var site = Site.with_pour_and_frame("2040-01-02", today)
    cases: List<(Int?, Str)> = [
      (none, "2040-01-09 to 2040-01-11, slack 0"),
      (2, "2040-01-09 to 2040-01-11, slack 0"),
      (3, "2040-01-10 to 2040-01-12, slack 0"),
      (7, "2040-01-16 to 2040-01-18, slack 0"),
      (1_000, "2042-10-03 to 2042-10-07, slack 0"),
    ]

    for (lag, dates) in cases {
      _ = site.link("Pour", "Frame", lag: lag)
      expect lags_in(site) == [lag else 0] and site.dates_of("Frame") == dates
      _ = site.unlink("Pour", "Frame")
    }
  })
}

test "a wait runs through days off, but the task that waits keeps to its working days" {
  with_server(() => {
    var site = Site.with_pour_and_frame("2040-01-02", today)
    _ = site.link("Pour", "Frame", lag: 7)
    days = `{"weekdays":["mon","tue","wed","thu","fri"],"days_off":["2040-01-10","2040-01-16"]}`
    _ = site.lead().put("/projects/1/calendar", days)
    expect site.dates_of("Frame") == "2040-01-17 to 2040-01-19, slack 0"
  })
}

test "a milestone shares the last day of a wait, if that's a working day" {
  with_server(() => {
    var site = Site.with_pour_and_frame("2040-01-02", today)
    for (milestone, lag, dates) in [
      ("Set", 7, "2040-01-13 to 2040-01-13, slack 0"),
      ("Cured", 8, "2040-01-16 to 2040-01-16, slack 0"),
    ] {
      site.add(milestone, 0)
      _ = site.link("Pour", milestone, lag: lag)
      expect site.dates_of(milestone) == dates
    }
  })
}

test "each kind of link has its wait, within a project or between two" {
  with_server(() => {
    var site = Site.with_pour_and_frame("2040-01-02", today, is_pour_apart: each(false, true))
    for (kind, dates) in [
      ("finish_to_start", "2040-01-16 to 2040-01-18, slack 0"),
      ("start_to_start", "2040-01-11 to 2040-01-13, slack 0"),
      ("finish_to_finish", "2040-01-12 to 2040-01-16, slack 0"),
      ("start_to_finish", "2040-01-09 to 2040-01-11, slack 0"),
    ] {
      _ = site.link("Pour", "Frame", kind, lag: 9)
      expect site.dates_of("Frame") == dates
      _ = site.unlink("Pour", "Frame", kind)
    }
  })
}

test "a wait runs from an actual finish, and work may be reported during it" {
  with_server(() => {
    var site = Site.with_pour_and_frame("2026-12-28", today)
    _ = site.report("Pour", `{"started_on":"2026-12-28","finished_on":"2027-01-01"}`)
    _ = site.link("Pour", "Frame", lag: 2)
    expect site.dates_of("Frame") == "2027-01-06 to 2027-01-08, slack 0"

    _ = site.unlink("Pour", "Frame")
    _ = site.link("Pour", "Frame", lag: 10)
    expect site.dates_of("Frame") == "2027-01-12 to 2027-01-14, slack 0"
    expect site.report("Frame", `{"started_on":"2027-01-06"}`).status() == 200
    expect site.dates_of("Frame") == "2027-01-06 to 2027-01-08, slack 0"

    _ = site.link("Pour", "Frame", "finish_to_finish", lag: 10)
    expect site.dates_of("Frame") == "2027-01-06 to 2027-01-11, slack 0"
    expect site.report("Frame", `{"finished_on":"2027-01-06"}`).status() == 200
    expect site.dates_of("Frame") == "2027-01-06 to 2027-01-06, slack null"
  })
}

test "another lag doesn't make a second link of the same kind" {
  with_server(() => {
    var site = Site.with_pour_and_frame("2040-01-02", today)
    _ = site.link("Pour", "Frame", lag: 3)
    refused = site.link("Pour", "Frame", lag: 7)
    expect refused.status() == 409 and refused.text_at("code") == "already_linked"
    expect lags_in(site) == [3]
  })
}

test "a change of lag keeps the link, and replies with what it made late" {
  with_server(() => {
    var site = Site.with_pour_and_frame("2040-01-02", today)
    lea = site.lead()
    _ = lea.patch("/projects/1", `{"due_on":"2040-01-13"}`)
    id = site.link("Pour", "Frame").int_at("id")
    longer = set_lag(lea, id, 7)
    expect longer.status() == 200
    expect longer.body
      == `{"moved_milestones":[],"late_changes":[{"project_id":1,"task_id":null,"was":0,"now":5}]}`
    expect lea.get("/projects/1/links").json_at("items")
      == `[{"id":1,"from_task_id":1,"to_task_id":2,"kind":"finish_to_start","lag_days":7}]`

    expect lea.patch("/links/{id}", "\{}").status() == 200 and lags_in(site) == [7]
    expect set_lag(lea, id, 2).json_at("late_changes")
      == `[{"project_id":1,"task_id":null,"was":5,"now":0}]`
  })
}

test "only the lead of the task that waits, or an admin, can change a lag" {
  with_server(() => {
    var site = Site.new()
    site.add_project("max")
    site.add_person("mo")
    site.add_person("sam", "sponsor")
    site.add("Pour", 5)
    site.add("Frame", 3, project: 2, assignee: "mo")
    id = site.link("Pour", "Frame").int_at("id")
    for other in ["lea", "mo", "sam"] { expect set_lag(site.client(other), id, 7).status() == 403 }
    expect lags_in(site) == [0]

    expect set_lag(site.client("max"), id, 7).status() == 200 and lags_in(site) == [7]
    expect set_lag(scenes.admin(), id, 9).status() == 200 and lags_in(site, project: 2) == [9]
    expect set_lag(site.client("max"), 99, 7).status() == 404
  })
}

test "a lag has to be a whole number from 0 to 1,000, and is all that a PATCH takes" {
  with_server(() => {
    var site = Site.with_pour_and_frame("2040-01-02", today)
    lea = site.lead()
    id = site.link("Pour", "Frame", "start_to_start", lag: 3).int_at("id")
    for lag in ["-1", "1001", "1.5", `"7"`, "null"] {
      new = json.object().put("from_task_id", site.id("Pour")).put("to_task_id", site.id("Frame"))
      for refused in [
        lea.post("/links", new.raw("lag_days", lag).finish()),
        lea.patch("/links/{id}", json.object().raw("lag_days", lag).finish()),
      ] {
        expect refused.status() == 400 and refused.text_at("field") == "lag_days"
      }
    }

    for body in [`{"kind":"start_to_start"}`, `{"lag_days":7,"to_task_id":2}`, `{"id":1}`] {
      expect lea.patch("/links/{id}", body).status() == 400
    }

    expect lags_in(site) == [3]
  })
}

test "a lag can't make a project finish after 2999" {
  with_server(() => {
    var site = Site.with_pour_and_frame("2999-12-02", today)
    expect site.link("Pour", "Frame", lag: 30).text_at("code") == "too_late"
    _ = site.link("Pour", "Frame")
    expect site.dates_of("Frame") == "2999-12-09 to 2999-12-11, slack 0"
    refused = site.set_lag("Pour", "Frame", 30)
    expect refused.status() == 409 and refused.text_at("code") == "too_late"
    expect lags_in(site) == [0]
  })
}

test "two lags that each fit by 2999, but not together, can't both be set at once" {
  with_server(() => {
    var site = Site.with_pour_and_frame("2999-12-02", today)
    site.add("Roof", 1)
    links = [("Pour", "Frame"), ("Frame", "Roof")]
    for (from, to) in links { _ = site.link(from, to) }
    statuses = tasks.map(links, ((from, to)) => site.set_lag(from, to, 14).status())
    expect statuses.sorted() == [200, 409] and lags_in(site).sorted() == [0, 14]
  })
}
