import json
import tasks
import server/scenarios { Reply, TestClient }
import ../scenes {
  add_account, add_lead, admin, enter_task, link, moves_in, report, set_today, start_project,
  with_server,
}

with scenarios

const office: Str = `{"weekdays":["mon","tue","wed","thu","fri"],"days_off":[]}`
const weekends: Str = `{"weekdays":["sat","sun"],"days_off":["2027-03-06","2027-03-13"]}`

test "a person's calendar is theirs or an admin's to set" {
  with_server(() => {
    (lea, (mo, id)) = (add_lead(), add_account("mo", "member"))
    path = "/accounts/{id}/calendar"
    expect lea.get(path).body == office and lea.put(path, weekends).status() == 403

    untidy = `{"weekdays":["sun","sat","sun"],"days_off":["2027-03-13","2027-03-06","2027-03-13"]}`
    expect mo.put(path, untidy).status() == 200 and lea.get(path).body == weekends
    expect admin().put(path, office).status() == 200 and lea.get(path).body == office
    expect admin().put("/accounts/99/calendar", office).status() == 404
  })
}

test "a project's calendar is its lead's to set, and needs a working day" {
  with_server(() => {
    (lea, max) = (add_lead(), add_lead("max"))
    path = "/projects/{start_project(lea)}/calendar"
    expect max.put(path, weekends).status() == 403
    expect lea.put(path, `{"weekdays":[],"days_off":[]}`).status() == 400
    expect lea.put(path, weekends).status() == 200 and max.get(path).body == weekends
  })
}

// ## Work that's underway

const full_time: List<Text> = ["mon", "tue", "wed", "thu", "fri"]
const part_time: List<Text> = ["mon", "tue"]
const sick_days: List<Text> = ["2027-01-04", "2027-01-05"]

// Whoever may change the calendar that task 1 is on, and that calendar's path.
data Owner { client: TestClient, path: Text }

fn Owner.send(self, weekdays: [Text], days_off: [Text] = []) -> Reply {
  body = json.object().put("weekdays", copy weekdays).put("days_off", copy days_off)
  reply = @client.put(@path, body.finish())
  expect reply.status() == 200
  reply
}

fn finish_of(id: Int) -> Text { admin().get("/tasks/{id}").text_at("earliest_finish") }

// It's Wednesday 2027-01-06. Task 1 takes 22 days from 2026-12-09, and milestone 2 waits for it.
fn begin_work(weekdays: [Text], days_off: [Text] = [], is_assigned: Bool = true) -> Owner {
  (lea, (mo, mo_id)) = (add_lead(), add_account("mo", "member"))
  project = start_project(lea, starts_on: "2026-12-09")
  set_today("2027-01-06")
  work = enter_task(lea, project, 22, if is_assigned { mo_id } else { none })
  _ = link(lea, work, enter_task(lea, project, 0))
  owner = if is_assigned {
    Owner { client: mo, path: "/accounts/{mo_id}/calendar" }
  } else {
    Owner { client: lea, path: "/projects/{project}/calendar" }
  }

  _ = owner.send(weekdays, days_off)
  expect report(owner.client, work, `{"started_on":"2026-12-09"}`).status() == 200
  owner
}

test "going part-time keeps the two days that were left" {
  with_server(() => {
    owner = begin_work(full_time, is_assigned: each(true, false))
    expect finish_of(1) == "2027-01-07" and finish_of(2) == "2027-01-07"
    expect moves_in(owner.send(part_time)) == ["2027-01-07 to 2027-01-12 by [1,2]"]
    expect finish_of(1) == "2027-01-12" and finish_of(2) == "2027-01-12"
    expect admin().get("/projects/1/schedule").text_at("finish") == "2027-01-12"
    expect admin().get("/tasks/1").text_at("started_on") == "2026-12-09"
  })
}

test "going full-time keeps the fourteen days that were left" {
  with_server(() => {
    owner = begin_work(part_time)
    expect finish_of(1) == "2027-02-23"
    _ = owner.send(full_time)
    expect finish_of(1) == "2027-01-25"
  })
}

test "clearing a past holiday moves nothing" {
  with_server(() => {
    owner = begin_work(full_time, List.filled_by(7, i => "2026-12-{23 + i}"))
    expect finish_of(1) == "2027-01-14"
    expect moves_in(owner.send(full_time)) == [] and finish_of(1) == "2027-01-14"
  })
}

test "sick days that are entered late give their work back once, with or without new weekdays" {
  with_server(() => {
    (weekdays, finish) = each((full_time, "2027-01-11"), (part_time, "2027-01-19"))
    owner = begin_work(full_time)
    _ = owner.send(weekdays, sick_days)
    expect finish_of(1) == finish
    expect moves_in(owner.send(weekdays, sick_days)) == [] and finish_of(1) == finish
  })
}

test "a sick day goes by the old weekdays" {
  with_server(() => {
    // A Thursday was worked, and a Saturday wasn't.
    (day_off, finish) = each(("2026-12-31", "2027-01-12"), ("2027-01-02", "2027-01-11"))
    _ = begin_work(full_time).send(["mon", "tue", "sat"], [day_off])
    expect finish_of(1) == finish
  })
}

test "settled days are corrected by days_left, and not by a later calendar" {
  with_server(() => {
    owner = begin_work(full_time)
    _ = owner.send(part_time)
    expect moves_in(owner.send(part_time, sick_days)) == [] and finish_of(1) == "2027-01-12"
    _ = report(owner.client, 1, `{"days_left":4}`)
    expect finish_of(1) == "2027-01-19"
  })
}

test "nothing is settled by reordering weekdays, or by dropping a day off that wasn't skipped" {
  with_server(() => {
    // These are before the start, on a Saturday, today and still to come.
    owner = begin_work(full_time, ["2026-12-08", "2026-12-12", "2027-01-06", "2027-01-07"])
    _ = owner.send(full_time.reversed() + part_time)
    expect finish_of(1) == "2027-01-07"
    _ = owner.send(full_time, sick_days)
    expect finish_of(1) == "2027-01-11"
  })
}

test "a report that's sent along with a new calendar isn't overwritten by the settling" {
  with_server(() => {
    owner = begin_work(full_time)
    first = each(0, 1)
    statuses = tasks.map_index(2, i => {
      if i == first { return owner.send(part_time).status() }
      report(owner.client, 1, `{"days_left":3}`).status()
    })

    expect statuses == [200, 200] and finish_of(1) == "2027-01-18"
  })
}
