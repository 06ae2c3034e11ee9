// Who is blamed when a link's wait is changed or removed, or a task goes ahead during it.
import server/scenarios
import ../scenes { set_today, skip_days, with_server }
import ../site { Site }

with scenarios

// It's the first day, and the baseline has Pour (5 days), a link with this lag, Frame (3 days) and
// then Done. If Pour is apart, removing that link also unlinks the two projects.
fn plan_wait(
  starts_on: Str,
  lag: Int = 0,
  kind: Str = "finish_to_start",
  is_pour_apart: Bool = false,
) -> Site {
  var site = Site.with_pour_and_frame(starts_on, today: starts_on, is_pour_apart: is_pour_apart)
  site.add("Done", 0)
  _ = site.link("Frame", "Done")
  _ = site.link("Pour", "Frame", kind, lag)
  site.save_baseline()
  site
}

// ## A wait that's changed

test "a plan that's on time doesn't move while a wait runs" {
  with_server(() => {
    site = plan_wait("2027-03-01", lag: 14)
    _ = site.report("Pour", `{"started_on":"2027-03-01"}`)
    skip_days(4)
    _ = site.report("Pour", `{"finished_on":"2027-03-05"}`)
    skip_days(17)
    expect site.moves() == []

    skip_days(1)
    expect site.moves() == ["2027-03-24 to 2027-03-25 by Frame, Done"]
  })
}

test "a lag that isn't the baseline's begins the chain at its link's source" {
  (lag, move) = each(
    (14, "2027-03-17 to 2027-03-24 by Pour, Frame, Done"),
    (0, "2027-03-17 to 2027-03-10 by Pour, Frame, Done"),
  )

  with_server(() => {
    site = plan_wait("2027-03-01", lag: 7)
    _ = site.report("Pour", `{"started_on":"2027-03-01"}`)
    expect site.moves_in(site.set_lag("Pour", "Frame", lag)) == [move]
    expect site.moves() == [move]
  })
}

test "starting during a wait clears its longer lag, but not its source's slip" {
  (finished_on, started_on, move) = each(
    ("2027-03-05", "2027-03-18", "2027-03-17 to 2027-03-22 by Frame, Done"),
    ("2027-03-05", "2027-03-19", "2027-03-17 to 2027-03-23 by Pour, Frame, Done"),
    ("2027-03-08", "2027-03-18", "2027-03-17 to 2027-03-22 by Pour, Frame, Done"),
  )

  with_server(() => {
    site = plan_wait("2027-03-01", lag: 7)
    _ = site.report("Pour", `{"started_on":"2027-03-01"}`)
    _ = site.set_lag("Pour", "Frame", 14)
    set_today("2027-03-19")
    _ = site.report("Pour", `{"finished_on":"` + finished_on + `"}`)
    _ = site.report("Frame", `{"started_on":"` + started_on + `"}`)
    expect site.moves() == [move]
  })
}

// ## Going ahead of the wait after finished work

const started_today: Str = `{"started_on":"2027-01-07"}`

// It's 2027-01-07. In the baseline, Pour finished on 01-01, and Frame is waiting for 20 days.
fn plan_wait_after_pour(is_pour_apart: Bool = false) -> Site {
  site = plan_wait("2026-12-28", lag: 20, is_pour_apart: is_pour_apart)
  set_today("2027-01-07")
  _ = site.report("Pour", `{"started_on":"2026-12-28","finished_on":"2027-01-01"}`)
  site.save_baseline()
  site
}

test "a shorter lag isn't credited with a move that came from going ahead" {
  (lag, chain) = each(
    (20, "Frame, Done"),
    (19, "Frame, Done"),
    (7, "Frame, Done"),
    (6, "Pour, Frame, Done"),
    (0, "Pour, Frame, Done"),
  )

  with_server(() => {
    site = plan_wait_after_pour()
    _ = site.report("Frame", started_today)
    expect site.moves_in(site.set_lag("Pour", "Frame", lag)) == []
    expect site.moves() == ["2027-01-26 to 2027-01-11 by {chain}"]
  })
}

test "a removed link isn't credited with a move that came from going ahead" {
  is_pour_apart = each(false, true)
  with_server(() => {
    site = plan_wait_after_pour(is_pour_apart)
    _ = site.report("Frame", started_today)
    expect site.moves_in(site.unlink("Pour", "Frame")) == []
    expect site.moves() == ["2027-01-26 to 2027-01-11 by Frame, Done"]
  })
}

test "a link that was removed first is credited until its task starts" {
  is_pour_apart = each(false, true)
  with_server(() => {
    site = plan_wait_after_pour(is_pour_apart)
    credited: List<Text> = ["2027-01-26 to 2027-01-11 by Pour, Frame, Done"]
    expect site.moves_in(site.unlink("Pour", "Frame")) == credited and site.moves() == credited
    _ = site.report("Frame", started_today)
    expect site.moves() == ["2027-01-26 to 2027-01-11 by Frame, Done"]
  })
}

// ## Going ahead of work that's still a forecast, of 01-07 to 01-13

test "going ahead of a removed link goes by its source's present dates, if it has any" {
  is_pour_apart = each(false, true)
  with_server(() => {
    site = plan_wait("2027-01-07", is_pour_apart: is_pour_apart)
    _ = site.report("Frame", started_today)
    _ = site.unlink("Pour", "Frame")
    for (pour_days, chain) in [(5, "Frame, Done"), (1, "Pour, Frame, Done"), (2, "Frame, Done")] {
      expect site.set_days("Pour", pour_days).status() == 200
      expect site.moves() == ["2027-01-18 to 2027-01-11 by {chain}"]
    }

    expect site.delete("Pour").status() == 200
    expect site.moves() == ["2027-01-18 to 2027-01-11 by Pour, Frame, Done"]
  })
}

test "a chain has no present dates for a source whose project has been unlinked" {
  with_server(() => {
    site = plan_wait("2027-01-07", is_pour_apart: true)
    _ = site.report("Frame", started_today)
    _ = site.unlink("Pour", "Frame")
    _ = site.set_days("Pour", 1)

    shown = site.get_chain("Done")
    expect site.names_at(shown, "chain", ".id") == "Pour, Frame, Done"
    expect shown.text_at("chain.0.was.finish") == "2027-01-13"
    expect shown.json_at("chain.0.now") == "null"
    for step in ["chain.1", "chain.2"] {
      expect shown.text_at("{step}.was.finish") == "2027-01-18"
      expect shown.text_at("{step}.now.finish") == "2027-01-11"
    }
  })
}

test "a task only goes ahead of a link to its finish by finishing" {
  (kind, is_pour_apart) = ("finish_to_finish", each(false, true))
  with_server(() => {
    site = plan_wait("2027-01-07", kind: kind, is_pour_apart: is_pour_apart)
    _ = site.report("Frame", started_today)
    _ = site.unlink("Pour", "Frame", kind)
    expect site.moves() == ["2027-01-13 to 2027-01-11 by Pour, Frame, Done"]
    _ = site.report("Frame", `{"finished_on":"2027-01-07"}`)
    expect site.moves() == ["2027-01-13 to 2027-01-07 by Frame, Done"]
  })
}

test "going ahead of a shortened link doesn't clear its source's own move" {
  with_server(() => {
    site = plan_wait("2027-01-07", lag: 7)
    _ = site.report("Frame", started_today)
    _ = site.set_lag("Pour", "Frame", 6)
    expect site.moves() == ["2027-01-25 to 2027-01-11 by Frame, Done"]
    expect site.set_days("Pour", 4).status() == 200
    expect site.moves() == ["2027-01-25 to 2027-01-11 by Pour, Frame, Done"]
  })
}
