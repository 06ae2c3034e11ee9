import json
import time { Date }
import server/scenarios { TestClient }
import ../scenes {
  add_account, add_lead, enter_chain, enter_task, ints_at, link, moves_in, report, set_lag,
  set_today, skip_days, start_project, with_server,
}

with scenarios

test "a sponsor sees a delay that built up in another project, and its chain" {
  with_server(() => {
    (lea, max, (sam, _)) = (add_lead(), add_lead("max"), add_account("sam", "sponsor"))
    _ = enter_chain(max, start_project(max), [1, 2, 0])
    _ = enter_chain(lea, start_project(lea), [3, 0])
    _ = link(lea, 2, 4)
    expect sam.get("/projects/2/moves").text_at("code") == "no_baseline"
    expect ints_at(sam.get("/tasks/5/chain"), "chain", ".id") == [1, 2, 4, 5]

    for other in [max, sam] { expect other.put("/projects/2/baseline", "").status() == 403 }
    expect lea.put("/projects/2/baseline", "").status() == 204
    expect moves_in(sam.get("/projects/2/moves")) == []
    expect sam.get("/tasks/5/chain").int_at("chain.size") == 0

    _ = max.patch("/tasks/2", `{"duration_days":3}`)
    _ = max.patch("/tasks/2", `{"duration_days":4,"name":"Cut"}`)
    expect moves_in(sam.get("/projects/2/moves")) == ["2027-03-08 to 2027-03-10 by [2,4,5]"]
    expect sam.get("/tasks/5/chain").json_at("chain.0")
      == `{"id":2,"project_id":1,"name":"Cut","was":{"start":"2027-03-02","finish":"2027-03-03"},`
        + `"now":{"start":"2027-03-02","finish":"2027-03-05"},"link":"finish_to_start"}`

    _ = lea.put("/projects/2/baseline", "")
    expect moves_in(sam.get("/projects/2/moves")) == []
  })
}

test "a task that overruns is blamed with no report, and still after it's done" {
  with_server(() => {
    lea = add_lead()
    _ = enter_chain(lea, start_project(lea), [1, 1, 2, 0])
    _ = lea.put("/projects/1/baseline", "")
    _ = report(lea, 1, `{"started_on":"2027-03-01","finished_on":"2027-03-01"}`)
    skip_days(1)
    _ = report(lea, 2, `{"started_on":"2027-03-02"}`)
    expect moves_in(lea.get("/projects/1/moves")) == []

    skip_days(2)
    expect moves_in(lea.get("/projects/1/moves")) == ["2027-03-04 to 2027-03-08 by [2,3,4]"]
    _ = report(lea, 2, `{"finished_on":"2027-03-04"}`)

    // The next task isn't started on time either, which doesn't let the first off.
    skip_days(4)
    expect moves_in(lea.get("/projects/1/moves")) == ["2027-03-04 to 2027-03-09 by [2,3,4]"]
  })
}

test "a slip that a not_before has overtaken isn't blamed, even once that day has come" {
  with_server(() => {
    lea = add_lead()
    _ = enter_chain(lea, start_project(lea), [1, 2, 0])
    _ = lea.put("/projects/1/baseline", "")
    _ = lea.patch("/tasks/2", `{"not_before":"2027-03-15"}`)
    skip_days(1)
    _ = report(lea, 1, `{"started_on":"2027-03-01","finished_on":"2027-03-02"}`)
    expect moves_in(lea.get("/projects/1/moves")) == ["2027-03-03 to 2027-03-16 by [2,3]"]

    skip_days(13)
    expect moves_in(lea.get("/projects/1/moves")) == ["2027-03-03 to 2027-03-16 by [2,3]"]
    _ = report(lea, 2, `{"started_on":"2027-03-15"}`)
    expect moves_in(lea.get("/projects/1/moves")) == ["2027-03-03 to 2027-03-16 by [2,3]"]
  })
}

// Task 2 starts after task 1, can't finish before task 3 does, and leads to a milestone on 03-15.
fn plan_two_holds(lea: TestClient) {
  project = start_project(lea)
  _ = enter_chain(lea, project, [1, 10])
  _ = link(lea, enter_task(lea, project, 11), 2, "finish_to_finish")
  _ = link(lea, 2, enter_task(lea, project, 0))
  _ = lea.put("/projects/1/baseline", "")
}

test "the task that holds a finish is blamed, and not a late start that was made up for" {
  with_server(() => {
    lea = add_lead()
    plan_two_holds(lea)
    skip_days(7)
    _ = report(lea, 1, `{"started_on":"2027-03-01","finished_on":"2027-03-05"}`)
    _ = report(lea, 2, `{"started_on":"2027-03-08","days_left":3}`)
    _ = report(lea, 3, `{"started_on":"2027-03-01"}`)
    expect moves_in(lea.get("/projects/1/moves")) == []

    _ = report(lea, 3, `{"days_left":7}`)
    expect moves_in(lea.get("/projects/1/moves")) == ["2027-03-15 to 2027-03-16 by [3,2,4]"]
  })
}

test "a task that held a finish for weeks is still blamed once it's done" {
  with_server(() => {
    lea = add_lead()
    plan_two_holds(lea)
    skip_days(2)
    _ = report(lea, 1, `{"started_on":"2027-03-01","finished_on":"2027-03-02"}`)
    _ = report(lea, 2, `{"started_on":"2027-03-03"}`)
    _ = report(lea, 3, `{"started_on":"2027-03-01","days_left":25}`)
    expect moves_in(lea.get("/projects/1/moves")) == ["2027-03-15 to 2027-04-06 by [3,2,4]"]

    skip_days(35)
    _ = report(lea, 3, `{"finished_on":"2027-04-06"}`)
    expect moves_in(lea.get("/projects/1/moves")) == ["2027-03-15 to 2027-04-07 by [3,2,4]"]
    _ = report(lea, 2, `{"finished_on":"2027-04-07"}`)
    expect moves_in(lea.get("/projects/1/moves")) == ["2027-03-15 to 2027-04-07 by [3,2,4]"]
  })
}

// The baseline has Dig (5 days), Pour (10 days) and then Done, on 2026-12-29. Dig started on time,
// and it's now 2027-01-06.
fn plan_dig_and_pour(lea: TestClient) {
  project = start_project(lea, starts_on: "2026-12-09")
  set_today("2026-12-09")
  _ = enter_chain(lea, project, [5, 10, 0])
  _ = lea.put("/projects/1/baseline", "")
  set_today("2027-01-06")
  _ = report(lea, 1, `{"started_on":"2026-12-09"}`)
}

test "a task that overran is still blamed when the next one starts just before it ends" {
  with_server(() => {
    lea = add_lead()
    plan_dig_and_pour(lea)
    _ = report(lea, 1, each(`{"finished_on":"2027-01-04"}`, `{"days_left":2}`))
    _ = report(lea, 2, `{"started_on":"2027-01-01"}`)
    expect moves_in(lea.get("/projects/1/moves")) == ["2026-12-29 to 2027-01-14 by [1,2,3]"]
    expect ints_at(lea.get("/tasks/3/chain"), "chain", ".id") == [1, 2, 3]
  })
}

test "a task that started on time doesn't blame the one that overran before it" {
  with_server(() => {
    lea = add_lead()
    plan_dig_and_pour(lea)
    _ = report(lea, 1, `{"finished_on":"2027-01-04"}`)
    _ = report(lea, 2, `{"started_on":"2026-12-16","days_left":7}`)
    expect moves_in(lea.get("/projects/1/moves")) == ["2026-12-29 to 2027-01-14 by [2,3]"]
  })
}

test "going ahead clears a link that isn't in the baseline" {
  with_server(() => {
    lea = add_lead()
    plan_dig_and_pour(lea)
    _ = report(lea, 1, `{"finished_on":"2026-12-15"}`)
    _ = link(lea, enter_task(lea, 1, 2), 2)
    _ = report(lea, 2, `{"started_on":"2027-01-01"}`)
    expect moves_in(lea.get("/projects/1/moves")) == ["2026-12-29 to 2027-01-14 by [2,3]"]
  })
}

test "a chain shows a task that was added, and names one that was deleted" {
  with_server(() => {
    lea = add_lead()
    project = start_project(lea)
    _ = enter_chain(lea, project, [4, 0])
    _ = lea.put("/projects/1/baseline", "")
    extra = enter_task(lea, project, 2)
    _ = (link(lea, 1, extra), link(lea, extra, 2))
    added = lea.get("/tasks/2/chain")
    expect ints_at(added, "chain", ".id") == [extra, 2] and added.json_at("chain.0.was") == "null"

    _ = lea.delete("/tasks/1")
    deleted = lea.get("/tasks/2/chain")
    expect deleted.text_at("chain.0.name") == "4 days" and deleted.json_at("chain.0.now") == "null"
  })
}

// ## Waiting time

// Pour (5 days) is followed by link 2, with this lag, then Frame (3 days) and a milestone. That's
// saved as the baseline, and Pour has started on time.
fn plan_pour_and_frame(lea: TestClient, lag: Int) {
  project = start_project(lea)
  _ = enter_task(lea, project, 5)
  _ = enter_chain(lea, project, [3, 0])
  _ = link(lea, 1, 2, lag: lag)
  _ = lea.put("/projects/1/baseline", "")
  _ = report(lea, 1, `{"started_on":"2027-03-01"}`)
}

test "a plan that's on time doesn't move while a wait runs" {
  with_server(() => {
    lea = add_lead()
    plan_pour_and_frame(lea, 14)
    skip_days(4)
    _ = report(lea, 1, `{"finished_on":"2027-03-05"}`)
    skip_days(17)
    expect moves_in(lea.get("/projects/1/moves")) == []

    skip_days(1)
    expect moves_in(lea.get("/projects/1/moves")) == ["2027-03-24 to 2027-03-25 by [2,3]"]
  })
}

test "a lag that isn't the baseline's begins the chain at its link's source" {
  (lag, move) =
    each((14, "2027-03-17 to 2027-03-24 by [1,2,3]"), (0, "2027-03-17 to 2027-03-10 by [1,2,3]"))
  with_server(() => {
    lea = add_lead()
    plan_pour_and_frame(lea, 7)
    expect moves_in(set_lag(lea, 2, lag)) == [move]
    expect moves_in(lea.get("/projects/1/moves")) == [move]
  })
}

test "starting during a wait clears its longer lag, but not its source's slip" {
  (finished_on, started_on, move) = each(
    ("2027-03-05", "2027-03-18", "2027-03-17 to 2027-03-22 by [2,3]"),
    ("2027-03-05", "2027-03-19", "2027-03-17 to 2027-03-23 by [1,2,3]"),
    ("2027-03-08", "2027-03-18", "2027-03-17 to 2027-03-22 by [1,2,3]"),
  )

  with_server(() => {
    lea = add_lead()
    plan_pour_and_frame(lea, 7)
    _ = set_lag(lea, 2, 14)
    set_today("2027-03-19")
    _ = report(lea, 1, `{"finished_on":"` + finished_on + `"}`)
    _ = report(lea, 2, `{"started_on":"` + started_on + `"}`)
    expect moves_in(lea.get("/projects/1/moves")) == [move]
  })
}

// ## A slip that falls on days off

// Returns the one milestone's move since the baseline. Its own route has to give the same chain.
fn move_since_baseline(client: TestClient) -> Text {
  reply = client.get("/projects/1/moves")
  [move] = moves_in(reply) else panic("one milestone has moved")
  steps = client.get("/tasks/{reply.int_at("moved_milestones.0.task_id")}/chain")
  expect ints_at(steps, "chain", ".id") == ints_at(reply, "moved_milestones.0.chain")
  move
}

// Dig (2 days), Pour (3 days, which account 2 has) and a milestone, saved as the baseline.
fn plan_dig_for_member(lead: TestClient, starts_on: Str = "2040-01-02", today: Str = "2027-01-07") {
  _ = add_account("mo", "member")
  project = start_project(lead, starts_on: starts_on)
  set_today(today)
  _ = enter_chain(lead, project, [2, 3, 0])
  _ = lead.patch("/tasks/2", `{"assignee_id":2}`)
  _ = lead.put("/projects/1/baseline", "")
}

// Returns a calendar of Monday to Friday, with each day from `first` to `last` off.
fn leave(first: Str, last: Str) -> Text {
  (some(from), some(to)) = (Date.parse(first), Date.parse(last)) else panic("both are dates")
  days_off = List.filled_by(to.day_number() - from.day_number() + 1, at => {
    from.plus_days(at) else panic("it's between the two")
  })

  `{"weekdays":["mon","tue","wed","thu","fri"],"days_off":` + json.encode(days_off) + `}`
}

fn set_first_task(lead: TestClient, days: Int) {
  expect lead.patch("/tasks/1", json.object().put("duration_days", days).finish()).status() == 200
}

test "a slip that ends within the next crew's leave isn't blamed" {
  (leave_from, dig_days, move) = each(
    ("2040-01-04", 3, "2040-01-06 to 2040-02-01 by [2,3]"),
    ("2040-01-04", 20, "2040-01-06 to 2040-02-01 by [2,3]"),
    ("2040-01-04", 21, "2040-01-06 to 2040-02-02 by [1,2,3]"),
    ("2040-01-05", 2, "2040-01-06 to 2040-01-31 by [2,3]"),
    ("2040-01-05", 3, "2040-01-06 to 2040-02-01 by [1,2,3]"),
  )

  with_server(() => {
    lead = scenes.admin()
    plan_dig_for_member(lead)
    _ = lead.put("/accounts/2/calendar", leave(leave_from, "2040-01-27"))
    set_first_task(lead, dig_days)
    expect move_since_baseline(lead) == move
  })
}

test "a slip is judged on the calendar of the waiting task's new assignee" {
  with_server(() => {
    lead = scenes.admin()
    plan_dig_for_member(lead)
    set_first_task(lead, 3)
    _ = add_account("max", "member")
    _ = lead.put("/accounts/3/calendar", leave("2040-01-04", "2040-01-27"))
    _ = lead.patch("/tasks/2", `{"assignee_id":3}`)
    expect move_since_baseline(lead) == "2040-01-06 to 2040-02-01 by [2,3]"
  })
}

test "a slip is judged on the waiting task's new weekdays" {
  with_server(() => {
    lead = scenes.admin()
    plan_dig_for_member(lead)
    set_first_task(lead, 3)
    _ = lead.put("/accounts/2/calendar", `{"weekdays":["mon","tue"],"days_off":[]}`)
    expect move_since_baseline(lead) == "2040-01-06 to 2040-01-16 by [2,3]"
  })
}

test "a slip that ends within a shutdown isn't blamed" {
  with_server(() => {
    lead = scenes.admin()
    plan_dig_for_member(lead)
    _ = lead.patch("/tasks/1", `{"assignee_id":2}`)
    _ = lead.patch("/tasks/2", `{"assignee_id":null}`)
    _ = lead.put("/projects/1/baseline", "")
    set_first_task(lead, 3)
    _ = lead.put("/projects/1/calendar", leave("2040-01-04", "2040-01-27"))
    expect move_since_baseline(lead) == "2040-01-06 to 2040-02-01 by [2,3]"
  })
}

test "a day that's made up within a leave isn't credited when the leave is canceled" {
  with_server(() => {
    lead = scenes.admin()
    plan_dig_for_member(lead)
    _ = lead.put("/accounts/2/calendar", leave("2040-01-04", "2040-01-27"))
    set_first_task(lead, 3)
    _ = lead.put("/projects/1/baseline", "")
    set_first_task(lead, 2)
    _ = lead.put(
      "/accounts/2/calendar",
      `{"weekdays":["mon","tue","wed","thu","fri"],"days_off":[]}`,
    )
    expect move_since_baseline(lead) == "2040-02-01 to 2040-01-06 by [2,3]"
  })
}

test "a slip that ended within a leave still isn't blamed once the work is done" {
  with_server(() => {
    lead = scenes.admin()
    plan_dig_for_member(lead, starts_on: "2026-12-14", today: "2026-12-14")
    _ = lead.put("/accounts/2/calendar", leave("2026-12-16", "2027-01-01"))
    set_today("2027-01-07")
    _ = report(lead, 1, `{"started_on":"2026-12-14","finished_on":"2026-12-16"}`)
    _ = report(lead, 2, `{"started_on":"2027-01-04","finished_on":"2027-01-06"}`)
    _ = report(lead, 3, `{"finished_on":"2027-01-06"}`)
    expect move_since_baseline(lead) == "2026-12-18 to 2027-01-06 by [2,3]"
  })
}

test "a slip within a leave is still blamed by a link that's new, longer or gone ahead of" {
  change = each("new", "longer", "gone ahead of")
  with_server(() => {
    lead = scenes.admin()
    plan_dig_for_member(lead, starts_on: "2027-01-11")
    set_first_task(lead, 10)
    _ = lead.put("/accounts/2/calendar", leave("2027-01-13", "2027-01-29"))
    expect move_since_baseline(lead) == "2027-01-15 to 2027-02-03 by [2,3]"

    match change {
      "new" => _ = link(lead, 1, 2, "start_to_start", lag: 3)
      "longer" => _ = set_lag(lead, 1, 1)
      else => {
        set_today("2027-01-21")
        _ = report(lead, 1, `{"started_on":"2027-01-11"}`)
        _ = report(lead, 2, `{"started_on":"2027-01-21"}`)
      }
    }

    expect move_since_baseline(lead) == "2027-01-15 to 2027-02-03 by [1,2,3]"
  })
}

test "a slip into a leave is judged by its own link alone" {
  with_server(() => {
    lead = scenes.admin()
    plan_dig_for_member(lead)
    other = enter_task(lead, 1, 1)
    _ = link(lead, other, 2)
    _ = lead.put("/projects/1/baseline", "")
    _ = lead.put("/accounts/2/calendar", leave("2040-01-04", "2040-01-27"))
    _ = lead.patch("/tasks/{other}", `{"duration_days":3}`)
    expect move_since_baseline(lead) == "2040-01-06 to 2040-02-01 by [4,2,3]"
  })
}

// ## A task that isn't in the baseline

test "a milestone that's added after the baseline has the chain that sets its date" {
  (dig_days, finish) = each((5, "2040-01-11"), (4, "2040-01-10"), (6, "2040-01-12"))
  with_server(() => {
    lea = add_lead()
    project = start_project(lea, starts_on: "2040-01-02")
    _ = enter_chain(lea, project, [5, 3])
    _ = lea.put("/projects/1/baseline", "")
    _ = link(lea, 2, enter_task(lea, project, 0))
    set_first_task(lea, dig_days)

    shown = lea.get("/tasks/3/chain")
    expect ints_at(shown, "chain", ".id") == [1, 2, 3]
    expect shown.text_at("chain.0.was.finish") == "2040-01-06"
    expect shown.text_at("chain.1.was.finish") == "2040-01-11"
    expect shown.json_at("chain.2.was") == "null" and shown.text_at("chain.2.now.finish") == finish
    expect moves_in(lea.get("/projects/1/moves")) == []
  })
}

// ## Going ahead, and then changing the link

// Pour (5 days) has finished, on 2027-01-01. After it come link 2, with a lag of 20, Frame (3 days)
// and a milestone, in project 1. That's saved as the baseline, and today is 01-07.
fn plan_frame_after_wait(lea: TestClient, pour_project: Int = 1) {
  for _ in 0..2 { _ = start_project(lea, starts_on: "2026-12-28") }
  set_today("2027-01-07")
  _ = enter_task(lea, pour_project, 5)
  _ = enter_chain(lea, 1, [3, 0])
  _ = link(lea, 1, 2, lag: 20)
  _ = report(lea, 1, `{"started_on":"2026-12-28","finished_on":"2027-01-01"}`)
  _ = lea.put("/projects/1/baseline", "")
}

test "a shorter lag isn't credited with a move that came from going ahead" {
  (lag, chain) = each((20, "[2,3]"), (19, "[2,3]"), (7, "[2,3]"), (6, "[1,2,3]"), (0, "[1,2,3]"))
  with_server(() => {
    lea = add_lead()
    plan_frame_after_wait(lea)
    _ = report(lea, 2, `{"started_on":"2027-01-07"}`)
    expect moves_in(set_lag(lea, 2, lag)) == []
    expect move_since_baseline(lea) == "2027-01-26 to 2027-01-11 by {chain}"
  })
}

// Where Pour is in project 2, removing the link also unlinks the two projects.
test "nor is removing the link, even from another project" {
  pour_project = each(1, 2)
  with_server(() => {
    lea = add_lead()
    plan_frame_after_wait(lea, pour_project)
    _ = report(lea, 2, `{"started_on":"2027-01-07"}`)
    expect moves_in(lea.delete("/links/2")) == []
    expect move_since_baseline(lea) == "2027-01-26 to 2027-01-11 by [2,3]"
  })
}

test "a link that was removed first is credited until its task starts" {
  pour_project = each(1, 2)
  with_server(() => {
    lea = add_lead()
    plan_frame_after_wait(lea, pour_project)
    expect moves_in(lea.delete("/links/2")) == ["2027-01-26 to 2027-01-11 by [1,2,3]"]
    expect move_since_baseline(lea) == "2027-01-26 to 2027-01-11 by [1,2,3]"
    _ = report(lea, 2, `{"started_on":"2027-01-07"}`)
    expect move_since_baseline(lea) == "2027-01-26 to 2027-01-11 by [2,3]"
  })
}

// As above, but Pour is still a forecast, of 01-07 to 01-13, and the link has this kind and no lag.
fn plan_frame_after_forecast(lea: TestClient, pour_project: Int, kind: Str = "finish_to_start") {
  for _ in 0..2 { _ = start_project(lea, starts_on: "2027-01-07") }
  set_today("2027-01-07")
  _ = enter_task(lea, pour_project, 5)
  _ = enter_chain(lea, 1, [3, 0])
  _ = link(lea, 1, 2, kind)
  _ = lea.put("/projects/1/baseline", "")
}

test "going ahead of a removed link goes by its source's present dates, if it has any" {
  pour_project = each(1, 2)
  with_server(() => {
    lea = add_lead()
    plan_frame_after_forecast(lea, pour_project)
    _ = report(lea, 2, `{"started_on":"2027-01-07"}`)
    _ = lea.delete("/links/2")
    for (pour_days, chain) in [(5, "[2,3]"), (1, "[1,2,3]"), (2, "[2,3]")] {
      set_first_task(lea, pour_days)
      expect move_since_baseline(lea) == "2027-01-18 to 2027-01-11 by {chain}"
    }

    expect lea.delete("/tasks/1").status() == 200
    expect move_since_baseline(lea) == "2027-01-18 to 2027-01-11 by [1,2,3]"
  })
}

test "a task only goes ahead of a link to its finish by finishing" {
  pour_project = each(1, 2)
  with_server(() => {
    lea = add_lead()
    plan_frame_after_forecast(lea, pour_project, "finish_to_finish")
    _ = report(lea, 2, `{"started_on":"2027-01-07"}`)
    _ = lea.delete("/links/2")
    expect move_since_baseline(lea) == "2027-01-13 to 2027-01-11 by [1,2,3]"
    _ = report(lea, 2, `{"finished_on":"2027-01-07"}`)
    expect move_since_baseline(lea) == "2027-01-13 to 2027-01-07 by [2,3]"
  })
}

test "going ahead of a shortened link doesn't clear its source's own move" {
  with_server(() => {
    lea = add_lead()
    plan_frame_after_forecast(lea, 1)
    _ = set_lag(lea, 2, 7)
    _ = lea.put("/projects/1/baseline", "")
    _ = report(lea, 2, `{"started_on":"2027-01-07"}`)
    _ = set_lag(lea, 2, 6)
    expect move_since_baseline(lea) == "2027-01-25 to 2027-01-11 by [2,3]"
    set_first_task(lea, 4)
    expect move_since_baseline(lea) == "2027-01-25 to 2027-01-11 by [1,2,3]"
  })
}
