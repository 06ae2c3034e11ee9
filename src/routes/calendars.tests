import json
import tasks
import server/scenarios { Reply, TestClient }
import ../scenes { add_account, add_lead, admin, office, start_project, with_server }
import ../site { Site }

with scenarios

const weekends: Str = `{"weekdays":["sat","sun"],"days_off":["2027-03-06","2027-03-13"]}`

test "a person's calendar is theirs or an admin's to set" {
  with_server(() => {
    (lea, (mo, id)) = (add_lead(), add_account("mo", "member"))
    path = "/accounts/{id}/calendar"
    expect lea.get(path).body == office and lea.put(path, weekends).status() == 403

    untidy = `{"weekdays":["sun","sat","sun"],"days_off":["2027-03-13","2027-03-06","2027-03-13"]}`
    expect mo.put(path, untidy).status() == 200 and lea.get(path).body == weekends
    expect admin().put(path, office).status() == 200 and lea.get(path).body == office
    expect admin().put("/accounts/99/calendar", office).status() == 404
  })
}

test "a project's calendar is its lead's to set, and needs a working day" {
  with_server(() => {
    (lea, max) = (add_lead(), add_lead("max"))
    path = "/projects/{start_project(lea)}/calendar"
    expect max.put(path, weekends).status() == 403
    expect lea.put(path, `{"weekdays":[],"days_off":[]}`).status() == 400
    expect lea.put(path, weekends).status() == 200 and max.get(path).body == weekends
  })
}

// ## Work that's underway

const full_time: List<Text> = ["mon", "tue", "wed", "thu", "fri"]
const part_time: List<Text> = ["mon", "tue"]
const sick_days: List<Text> = ["2027-01-04", "2027-01-05"]

// Dig, which is underway, with whoever may change its calendar, and that calendar's path.
data Work { site: Site, owner: TestClient, path: Text }

// It's Wednesday 2027-01-06. Dig takes 22 days from 2026-12-09, and the milestone Done waits for
// it.
fn begin_work(weekdays: [Text], days_off: [Text] = [], is_assigned: Bool = true) -> Work {
  var site = Site.new("2026-12-09", today: "2027-01-06")
  site.add_person("mo")
  site.add("Dig", 22, assignee: if is_assigned { "mo" } else { none })
  site.add("Done", 0)
  _ = site.link("Dig", "Done")
  work = if is_assigned {
    Work { owner: site.client("mo"), path: site.calendar_path("mo"), site }
  } else {
    Work { owner: site.lead(), path: "/projects/1/calendar", site }
  }

  _ = work.set_calendar(weekdays, days_off)
  expect work.report(`{"started_on":"2026-12-09"}`).status() == 200
  work
}

// Returns the milestones that it moved.
fn Work.set_calendar(self, weekdays: [Text], days_off: [Text] = []) -> List<Text> {
  body = json.object().put("weekdays", copy weekdays).put("days_off", copy days_off)
  reply = @owner.put(@path, body.finish())
  expect reply.status() == 200
  @site.moves_in(reply)
}

fn Work.report(self, body: Str) -> Reply { scenes.report(@owner, @site.id("Dig"), body) }

fn Work.finish(self, task: Str = "Dig") -> Text { @site.get(task).text_at("earliest_finish") }

test "going part-time keeps the two days that were left" {
  with_server(() => {
    work = begin_work(full_time, is_assigned: each(true, false))
    expect work.finish() == "2027-01-07" and work.finish("Done") == "2027-01-07"
    expect work.set_calendar(part_time) == ["2027-01-07 to 2027-01-12 by Dig, Done"]
    expect work.finish() == "2027-01-12" and work.finish("Done") == "2027-01-12"
    expect admin().get("/projects/1/schedule").text_at("finish") == "2027-01-12"
    expect work.site.get("Dig").text_at("started_on") == "2026-12-09"
  })
}

test "going full-time keeps the fourteen days that were left" {
  with_server(() => {
    work = begin_work(part_time)
    expect work.finish() == "2027-02-23"
    _ = work.set_calendar(full_time)
    expect work.finish() == "2027-01-25"
  })
}

test "clearing a past holiday moves nothing" {
  with_server(() => {
    work = begin_work(full_time, List.filled_by(7, i => "2026-12-{23 + i}"))
    expect work.finish() == "2027-01-14"
    expect work.set_calendar(full_time) == [] and work.finish() == "2027-01-14"
  })
}

test "sick days that are entered late give their work back once, with or without new weekdays" {
  with_server(() => {
    (weekdays, finish) = each((full_time, "2027-01-11"), (part_time, "2027-01-19"))
    work = begin_work(full_time)
    _ = work.set_calendar(weekdays, sick_days)
    expect work.finish() == finish
    expect work.set_calendar(weekdays, sick_days) == [] and work.finish() == finish
  })
}

test "a sick day goes by the old weekdays" {
  with_server(() => {
    // A Thursday was worked, and a Saturday wasn't.
    (day_off, finish) = each(("2026-12-31", "2027-01-12"), ("2027-01-02", "2027-01-11"))
    work = begin_work(full_time)
    _ = work.set_calendar(["mon", "tue", "sat"], [day_off])
    expect work.finish() == finish
  })
}

test "settled days are corrected by days_left, and not by a later calendar" {
  with_server(() => {
    work = begin_work(full_time)
    _ = work.set_calendar(part_time)
    expect work.set_calendar(part_time, sick_days) == [] and work.finish() == "2027-01-12"
    _ = work.report(`{"days_left":4}`)
    expect work.finish() == "2027-01-19"
  })
}

test "nothing is settled by reordering weekdays, or by dropping a day off that wasn't skipped" {
  with_server(() => {
    // These are before the start, on a Saturday, today and still to come.
    work = begin_work(full_time, ["2026-12-08", "2026-12-12", "2027-01-06", "2027-01-07"])
    _ = work.set_calendar(full_time.reversed() + part_time)
    expect work.finish() == "2027-01-07"
    _ = work.set_calendar(full_time, sick_days)
    expect work.finish() == "2027-01-11"
  })
}

test "a report that's sent along with a new calendar isn't overwritten by the settling" {
  with_server(() => {
    work = begin_work(full_time)
    days = `{"weekdays":["mon","tue"],"days_off":[]}`
    first = each(0, 1)
    statuses = tasks.map_index(2, i => {
      if i == first { return work.owner.put(work.path, days).status() }
      work.report(`{"days_left":3}`).status()
    })

    expect statuses == [200, 200] and work.finish() == "2027-01-18"
  })
}
