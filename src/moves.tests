import server/scenarios
import ./scenes { report, with_server }
import ./site { Site }

with scenarios

test "a change to a task replies with the milestones that it moved, in any project" {
  with_server(() => {
    var site = Site.new()
    site.add_project("max")
    site.add_line([("Dig", 1), ("Pour", 2), ("Done", 0)])
    site.add_line([("Pave", 7), ("Open", 0)], project: 2)
    linked = site.link("Pour", "Open")
    expect site.moves_in(linked) == []
    expect site.moves_in(site.patch("Pour", `{"name":"Cast"}`)) == []
    expect site.moves_in(site.set_days("Pour", 3)) == ["2027-03-03 to 2027-03-04 by Pour, Done"]
    expect site.moves_in(site.report("Dig", `{"started_on":"2027-03-01","days_left":6}`)) == [
      "2027-03-04 to 2027-03-11 by Dig, Pour, Done",
      "2027-03-09 to 2027-03-11 by Dig, Pour, Open",
    ]

    expect site.moves_in(site.report("Dig", `{"finished_on":"2027-03-01"}`)) == [
      "2027-03-11 to 2027-03-04 by Dig, Pour, Done",
      "2027-03-11 to 2027-03-09 by Dig, Pour, Open",
    ]
  })
}

test "a repeat under the same idempotency key gets the same moves" {
  with_server(() => {
    var site = Site.new()
    site.add_line([("Dig", 1), ("Done", 0)])
    once = site.lead().with_header("idempotency-key", "first-report")
    for _ in 0..2 {
      reply = report(once, site.id("Dig"), `{"started_on":"2027-03-01","days_left":2}`)
      expect site.moves_in(reply) == ["2027-03-01 to 2027-03-02 by Dig, Done"]
    }
  })
}

test "adding or removing a link or a task moves a milestone" {
  with_server(() => {
    var site = Site.new()
    site.add_line([("Dig", 1), ("Done", 0)])
    site.add_project()
    site.add("Survey", 4, project: 2)
    added = site.link("Survey", "Dig")
    expect site.moves_in(added) == ["2027-03-01 to 2027-03-05 by Survey, Dig, Done"]
    expect site.moves_in(site.unlink("Survey", "Dig"))
      == ["2027-03-05 to 2027-03-01 by Survey, Dig, Done"]
    _ = site.set_days("Dig", 3)
    expect site.moves_in(site.delete("Dig")) == ["2027-03-03 to 2027-03-01 by Dig, Done"]
  })
}

test "a project's start or calendar moves a milestone" {
  with_server(() => {
    var site = Site.new()
    site.add_line([("Dig", 2), ("Done", 0)])
    later = site.lead().patch("/projects/1", `{"starts_on":"2027-03-03"}`)
    expect site.moves_in(later) == ["2027-03-02 to 2027-03-04 by Dig, Done"]
    fridays = site.lead().put("/projects/1/calendar", `{"weekdays":["fri"],"days_off":[]}`)
    expect site.moves_in(fridays) == ["2027-03-04 to 2027-03-12 by Dig, Done"]
  })
}

const tuesday_off: Str = `{"weekdays":["mon","tue","wed"],"days_off":["2027-03-02"]}`

test "a day off moves milestones in each of a person's projects, once" {
  with_server(() => {
    var site = Site.new()
    site.add_person("mo")
    for _ in 0..2 { site.add_project() }
    for (project, work, milestone) in [(1, "Dig", "Dug"), (2, "Pour", "Set"), (3, "Pave", "Open")] {
      site.add(work, 2, project, assignee: "mo")
      site.add(milestone, 0, project)
      _ = site.link(work, milestone)
    }

    _ = site.link("Dig", "Pour", "start_to_start")
    expect site.moves_in(site.set_calendar("mo", tuesday_off)) == [
      "2027-03-02 to 2027-03-03 by Dig, Dug",
      "2027-03-02 to 2027-03-03 by Pour, Set",
      "2027-03-02 to 2027-03-03 by Pave, Open",
    ]
  })
}

test "a day off moves the milestone after work that's already underway" {
  with_server(() => {
    var site = Site.new()
    site.add_person("mo")
    site.add("Dig", 2, assignee: "mo")
    site.add("Done", 0)
    _ = site.link("Dig", "Done")
    _ = report(site.client("mo"), site.id("Dig"), `{"started_on":"2027-03-01"}`)
    expect site.moves_in(site.set_calendar("mo", tuesday_off))
      == ["2027-03-02 to 2027-03-03 by Dig, Done"]
  })
}
