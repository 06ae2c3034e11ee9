// Who is blamed when a slip falls on days that the next crew has off.
import server/scenarios
import ../scenes { leave, set_today, with_server }
import ../site { Site }

with scenarios

// The baseline has Dig (2 days), Pour (3 days, which mo has) and then Done.
fn plan_pour_for_mo(starts_on: Str = "2040-01-02", today: Str = "2027-01-07") -> Site {
  var site = Site.new(starts_on, today)
  site.add_person("mo")
  site.add_line([("Dig", 2), ("Pour", 3), ("Done", 0)])
  site.assign("Pour", "mo")
  site.save_baseline()
  site
}

test "a slip that ends within the next crew's leave isn't blamed" {
  (leave_from, dig_days, move) = each(
    ("2040-01-04", 3, "2040-01-06 to 2040-02-01 by Pour, Done"),
    ("2040-01-04", 20, "2040-01-06 to 2040-02-01 by Pour, Done"),
    ("2040-01-04", 21, "2040-01-06 to 2040-02-02 by Dig, Pour, Done"),
    ("2040-01-05", 2, "2040-01-06 to 2040-01-31 by Pour, Done"),
    ("2040-01-05", 3, "2040-01-06 to 2040-02-01 by Dig, Pour, Done"),
  )

  with_server(() => {
    site = plan_pour_for_mo()
    _ = site.set_calendar("mo", leave(leave_from, "2040-01-27"))
    expect site.set_days("Dig", dig_days).status() == 200
    expect site.moves() == [move]
  })
}

test "a slip is judged on the calendar of the waiting task's new assignee" {
  with_server(() => {
    var site = plan_pour_for_mo()
    expect site.set_days("Dig", 3).status() == 200
    site.add_person("max")
    _ = site.set_calendar("max", leave("2040-01-04", "2040-01-27"))
    site.assign("Pour", "max")
    expect site.moves() == ["2040-01-06 to 2040-02-01 by Pour, Done"]
  })
}

test "a slip is judged on the waiting task's new weekdays" {
  with_server(() => {
    site = plan_pour_for_mo()
    expect site.set_days("Dig", 3).status() == 200
    _ = site.set_calendar("mo", `{"weekdays":["mon","tue"],"days_off":[]}`)
    expect site.moves() == ["2040-01-06 to 2040-01-16 by Pour, Done"]
  })
}

test "a slip that ends within a shutdown isn't blamed" {
  with_server(() => {
    site = plan_pour_for_mo()
    site.assign("Dig", "mo")
    site.assign("Pour", none)
    site.save_baseline()
    expect site.set_days("Dig", 3).status() == 200
    _ = site.lead().put("/projects/1/calendar", leave("2040-01-04", "2040-01-27"))
    expect site.moves() == ["2040-01-06 to 2040-02-01 by Pour, Done"]
  })
}

// The baseline has Dig at 3 days, ending within mo's leave.
fn plan_dig_into_leave() -> Site {
  site = plan_pour_for_mo()
  _ = site.set_calendar("mo", leave("2040-01-04", "2040-01-27"))
  expect site.set_days("Dig", 3).status() == 200
  site.save_baseline()
  site
}

test "a day that's made up within a leave isn't credited when the leave is canceled" {
  with_server(() => {
    site = plan_dig_into_leave()
    expect site.set_days("Dig", 2).status() == 200
    _ = site.set_calendar("mo", scenes.office)
    expect site.moves() == ["2040-02-01 to 2040-01-06 by Pour, Done"]
  })
}

test "a baseline that has no record of the leave credits the day that was made up" {
  with_server(() => {
    site = plan_dig_into_leave()
    newer_fields = `"(idle_days|has_finished)":[a-z0-9]+,`
    scenes.run_sql("update baseline set content = regexp_replace(content, {newer_fields}, '', 'g')")
    expect site.set_days("Dig", 2).status() == 200
    _ = site.set_calendar("mo", scenes.office)
    expect site.moves() == ["2040-02-01 to 2040-01-06 by Dig, Pour, Done"]
  })
}

test "a slip that ended within a leave still isn't blamed once the work is done" {
  with_server(() => {
    site = plan_pour_for_mo(starts_on: "2026-12-14", today: "2026-12-14")
    _ = site.set_calendar("mo", leave("2026-12-16", "2027-01-01"))
    set_today("2027-01-07")
    _ = site.report("Dig", `{"started_on":"2026-12-14","finished_on":"2026-12-16"}`)
    _ = site.report("Pour", `{"started_on":"2027-01-04","finished_on":"2027-01-06"}`)
    _ = site.report("Done", `{"finished_on":"2027-01-06"}`)
    expect site.moves() == ["2026-12-18 to 2027-01-06 by Pour, Done"]
  })
}

test "a slip within a leave is still blamed by a link that's new, longer or gone ahead of" {
  change = each("new", "longer", "gone ahead of")
  with_server(() => {
    var site = plan_pour_for_mo(starts_on: "2027-01-11")
    expect site.set_days("Dig", 10).status() == 200
    _ = site.set_calendar("mo", leave("2027-01-13", "2027-01-29"))
    expect site.moves() == ["2027-01-15 to 2027-02-03 by Pour, Done"]

    match change {
      "new" => _ = site.link("Dig", "Pour", "start_to_start", lag: 3)
      "longer" => _ = site.set_lag("Dig", "Pour", 1)
      else => {
        set_today("2027-01-21")
        _ = site.report("Dig", `{"started_on":"2027-01-11"}`)
        _ = site.report("Pour", `{"started_on":"2027-01-21"}`)
      }
    }

    expect site.moves() == ["2027-01-15 to 2027-02-03 by Dig, Pour, Done"]
  })
}

test "a slip into a leave is judged by its own link alone" {
  with_server(() => {
    var site = plan_pour_for_mo()
    site.add("Drain", 1)
    _ = site.link("Drain", "Pour")
    site.save_baseline()
    _ = site.set_calendar("mo", leave("2040-01-04", "2040-01-27"))
    _ = site.set_days("Drain", 3)
    expect site.moves() == ["2040-01-06 to 2040-02-01 by Drain, Pour, Done"]
  })
}
