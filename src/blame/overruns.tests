// Who is blamed as work runs late, starts late and overlaps.
import server/scenarios
import ../scenes { set_today, skip_days, with_server }
import ../site { Site }

with scenarios

test "a task that overruns is blamed with no report, and still after it's done" {
  with_server(() => {
    var site = Site.new()
    site.add_line([("Dig", 1), ("Pour", 1), ("Frame", 2), ("Done", 0)])
    site.save_baseline()
    _ = site.report("Dig", `{"started_on":"2027-03-01","finished_on":"2027-03-01"}`)
    skip_days(1)
    _ = site.report("Pour", `{"started_on":"2027-03-02"}`)
    expect site.moves() == []

    skip_days(2)
    expect site.moves() == ["2027-03-04 to 2027-03-08 by Pour, Frame, Done"]
    _ = site.report("Pour", `{"finished_on":"2027-03-04"}`)

    // Frame isn't started on time either, which doesn't let Pour off.
    skip_days(4)
    expect site.moves() == ["2027-03-04 to 2027-03-09 by Pour, Frame, Done"]
  })
}

test "a slip that a not_before has overtaken isn't blamed, even once that day has come" {
  with_server(() => {
    var site = Site.new()
    site.add_line([("Dig", 1), ("Pour", 2), ("Done", 0)])
    site.save_baseline()
    _ = site.patch("Pour", `{"not_before":"2027-03-15"}`)
    skip_days(1)
    _ = site.report("Dig", `{"started_on":"2027-03-01","finished_on":"2027-03-02"}`)
    expect site.moves() == ["2027-03-03 to 2027-03-16 by Pour, Done"]

    skip_days(13)
    expect site.moves() == ["2027-03-03 to 2027-03-16 by Pour, Done"]
    _ = site.report("Pour", `{"started_on":"2027-03-15"}`)
    expect site.moves() == ["2027-03-03 to 2027-03-16 by Pour, Done"]
  })
}

// ## A link to each end

// In the baseline, Pour starts after Dig and can't finish before Drain does. Done follows on 03-15.
fn plan_link_to_each_end() -> Site {
  var site = Site.new()
  site.add_line([("Dig", 1), ("Pour", 10), ("Done", 0)])
  site.add("Drain", 11)
  _ = site.link("Drain", "Pour", "finish_to_finish")
  site.save_baseline()
  site
}

test "the task that holds a finish is blamed, and not a late start that was made up for" {
  with_server(() => {
    site = plan_link_to_each_end()
    skip_days(7)
    _ = site.report("Dig", `{"started_on":"2027-03-01","finished_on":"2027-03-05"}`)
    _ = site.report("Pour", `{"started_on":"2027-03-08","days_left":3}`)
    _ = site.report("Drain", `{"started_on":"2027-03-01"}`)
    expect site.moves() == []

    _ = site.report("Drain", `{"days_left":7}`)
    expect site.moves() == ["2027-03-15 to 2027-03-16 by Drain, Pour, Done"]
  })
}

test "a task that held a finish for weeks is still blamed once it's done" {
  with_server(() => {
    site = plan_link_to_each_end()
    skip_days(2)
    _ = site.report("Dig", `{"started_on":"2027-03-01","finished_on":"2027-03-02"}`)
    _ = site.report("Pour", `{"started_on":"2027-03-03"}`)
    _ = site.report("Drain", `{"started_on":"2027-03-01","days_left":25}`)
    expect site.moves() == ["2027-03-15 to 2027-04-06 by Drain, Pour, Done"]

    skip_days(35)
    _ = site.report("Drain", `{"finished_on":"2027-04-06"}`)
    expect site.moves() == ["2027-03-15 to 2027-04-07 by Drain, Pour, Done"]
    _ = site.report("Pour", `{"finished_on":"2027-04-07"}`)
    expect site.moves() == ["2027-03-15 to 2027-04-07 by Drain, Pour, Done"]
  })
}

// ## Crews that overlap

// The baseline has Dig (5 days), Pour (10 days) and then Done, on 2026-12-29. Dig started on time,
// and it's now 2027-01-06.
fn plan_overdue_dig() -> Site {
  var site = Site.new("2026-12-09", today: "2026-12-09")
  site.add_line([("Dig", 5), ("Pour", 10), ("Done", 0)])
  site.save_baseline()
  set_today("2027-01-06")
  _ = site.report("Dig", `{"started_on":"2026-12-09"}`)
  site
}

test "a task that overran is still blamed when the next one starts just before it ends" {
  with_server(() => {
    site = plan_overdue_dig()
    _ = site.report("Dig", each(`{"finished_on":"2027-01-04"}`, `{"days_left":2}`))
    _ = site.report("Pour", `{"started_on":"2027-01-01"}`)
    expect site.moves() == ["2026-12-29 to 2027-01-14 by Dig, Pour, Done"]
  })
}

test "a task that started on time doesn't blame the one that overran before it" {
  with_server(() => {
    site = plan_overdue_dig()
    _ = site.report("Dig", `{"finished_on":"2027-01-04"}`)
    _ = site.report("Pour", `{"started_on":"2026-12-16","days_left":7}`)
    expect site.moves() == ["2026-12-29 to 2027-01-14 by Pour, Done"]
  })
}

test "going ahead clears a link that isn't in the baseline" {
  with_server(() => {
    var site = plan_overdue_dig()
    _ = site.report("Dig", `{"finished_on":"2026-12-15"}`)
    site.add("Drain", 2)
    _ = site.link("Drain", "Pour")
    _ = site.report("Pour", `{"started_on":"2027-01-01"}`)
    expect site.moves() == ["2026-12-29 to 2027-01-14 by Pour, Done"]
  })
}
