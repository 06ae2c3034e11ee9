import server/scenarios
import ../scenes { add_account, add_lead, dates_of, enter_task, start_project, with_server }

with scenarios

test "a project finishes with its last task, and the others have slack" {
  with_server(() => {
    lea = add_lead()
    project = start_project(lea, starts_on: "2027-03-04")
    expect lea.get("/projects/{project}/schedule").json_at("finish") == "null"
    expect lea.get("/projects/99/schedule").status() == 404

    (short, _) = (enter_task(lea, project, 2), enter_task(lea, project, 5))
    schedule = lea.get("/projects/{project}/schedule")
    expect schedule.text_at("finish") == "2027-03-10"
    expect dates_of(lea, short) == "2027-03-04 to 2027-03-05, slack 3"
    expect schedule.text_at("tasks.0.latest_start") == "2027-03-09"
    expect schedule.text_at("tasks.0.latest_finish") == "2027-03-10"

    _ = lea.patch("/tasks/{short}", `{"not_before":"2027-03-06"}`)
    expect dates_of(lea, short) == "2027-03-08 to 2027-03-09, slack 1"
    _ = lea.patch("/tasks/{short}", `{"not_before":"2027-03-02"}`)
    expect dates_of(lea, short) == "2027-03-04 to 2027-03-05, slack 3"
  })
}

test "a task follows its assignee's calendar, or else its project's" {
  with_server(() => {
    (lea, (mo, mo_id)) = (add_lead(), add_account("mo", "member"))
    project = start_project(lea)
    id = enter_task(lea, project, 3, mo_id)
    _ = mo.put("/accounts/{mo_id}/calendar", `{"weekdays":["tue","sun"],"days_off":["2027-03-09"]}`)
    _ = lea.put("/projects/{project}/calendar", `{"weekdays":["wed","thu"],"days_off":[]}`)
    expect dates_of(lea, id) == "2027-03-02 to 2027-03-14, slack 0"
    _ = lea.patch("/tasks/{id}", `{"assignee_id":null}`)
    expect dates_of(lea, id) == "2027-03-03 to 2027-03-10, slack 0"
  })
}

test "a task that nobody starts moves on with the days, and outlasts a restart" {
  with_server(() => {
    lea = add_lead()
    id = enter_task(lea, start_project(lea), 2)
    scenes.skip_days(4)
    expect dates_of(lea, id) == "2027-03-05 to 2027-03-08, slack 0"
  })
}

test "today is the date in TIME_ZONE" {
  with_server(settings: ["TIME_ZONE=Pacific/Honolulu"], () => {
    lea = add_lead()
    expect lea.get("/projects/{start_project(lea)}/schedule").text_at("today") == "2027-02-28"
  })
}
