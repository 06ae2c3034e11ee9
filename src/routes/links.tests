import tasks
import server/scenarios
import ../scenes { add_lead, dates_of, enter_task, link, start_project, with_server }

with scenarios

test "each kind of link holds back the end that it names" {
  with_server(() => {
    lea = add_lead()
    project = start_project(lea)
    (later, first) = (enter_task(lea, project, 2), enter_task(lea, project, 3))
    _ = lea.patch("/tasks/{first}", `{"not_before":"2027-03-03"}`)
    for (kind, dates) in [
      ("finish_to_start", "03-08 to 03-09, slack 0"),
      ("start_to_start", "03-03 to 03-04, slack 1"),
      ("finish_to_finish", "03-04 to 03-05, slack 0"),
      ("start_to_finish", "03-02 to 03-03, slack 2"),
    ] {
      id = link(lea, first, later, kind).int_at("id")
      expect dates_of(lea, later) == dates
      expect link(lea, first, later, kind).text_at("code") == "already_linked"
      expect lea.delete("/links/{id}").status() == 200
    }
  })
}

test "a milestone shares the last day of the task before it" {
  with_server(() => {
    lea = add_lead()
    ids = scenes.enter_chain(lea, start_project(lea), [5, 0, 1])
    expect dates_of(lea, ids[1]) == "03-05 to 03-05, slack 0"
    expect dates_of(lea, ids[2]) == "03-08 to 03-08, slack 0"
  })
}

test "dates and slack follow links through other projects" {
  with_server(() => {
    (lea, max) = (add_lead(), add_lead("max"))
    (quarry, bridge, road) = (start_project(lea), start_project(max), start_project(max))
    (stone, _) = (enter_task(lea, quarry, 2), enter_task(lea, quarry, 20))
    (pier, _) = (enter_task(max, bridge, 2), enter_task(max, bridge, 10))
    (ramp, _) = (enter_task(max, road, 2), enter_task(max, road, 7))
    expect link(max, stone, pier).status() == 201 and link(max, pier, ramp).status() == 201
    expect dates_of(lea, ramp) == "03-05 to 03-08, slack 1"
    expect dates_of(lea, stone) == "03-01 to 03-02, slack 1"
    expect lea.get("/projects/{bridge}/schedule").int_at("tasks.size") == 2
    expect lea.get("/projects/{bridge}/links").int_at("items.size") == 2
  })
}

test "only the lead of the task that waits can add or remove a link" {
  with_server(() => {
    (lea, max) = (add_lead(), add_lead("max"))
    (stone, pier) = (enter_task(lea, start_project(lea), 2), enter_task(max, start_project(max), 2))
    expect link(lea, stone, pier).status() == 403 and link(max, 99, pier).status() == 404
    id = link(max, stone, pier).int_at("id")
    expect lea.delete("/links/{id}").status() == 403
    expect lea.delete("/tasks/{stone}").text_at("code") == "awaited"
    expect max.delete("/tasks/{pier}").status() == 200
    expect lea.delete("/tasks/{stone}").status() == 200
  })
}

test "a link that would close a loop is refused, and the loop is shown" {
  with_server(() => {
    lea = add_lead()
    (bridge, road) = (start_project(lea), start_project(lea))
    ids = scenes.enter_chain(lea, bridge, [1, 2])
    ramp = enter_task(lea, road, 3)
    expect link(lea, ids[1], ramp, "start_to_start").status() == 201

    refused = link(lea, ramp, ids[0], "finish_to_finish")
    expect refused.status() == 409 and refused.text_at("code") == "loop"
    expect scenes.ints_at(refused, "loop", ".id") == [ramp, ids[0], ids[1], ramp]
    expect refused.json_at("loop.0") == `{"id":3,"project_id":2,"name":"3 days"}`
    expect scenes.ints_at(link(lea, ramp, ramp), "loop", ".id") == [ramp, ramp]
    expect lea.get("/projects/{bridge}/links").int_at("items.size") == 2
  })
}

test "when leads link their projects in a ring at once, just one is refused" {
  with_server(() => {
    leads = [add_lead("lea"), add_lead("max"), add_lead("ned"), add_lead("ola")]
    ids = leads.map(lead => enter_task(lead, start_project(lead), 1))
    statuses = tasks.map_index(4, i => link(leads[i], ids[(i + 1) % 4], ids[i]).status())
    expect statuses.sorted() == [201, 201, 201, 409]
  })
}
