import server/scenarios
import ../scenes { add_account, add_lead, start_project, with_server }

with scenarios

const bridge: Str = `{"name":"Bridge","starts_on":"2027-03-01"}`

test "a lead starts a project, and a member or a sponsor can't" {
  with_server(() => {
    (lea, id) = add_account("lea", "lead")
    expect lea.post("/projects", bridge).int_at("lead_id") == id
    for role in ["member", "sponsor"] {
      expect add_account(role, role).0.post("/projects", bridge).status() == 403
    }
  })
}

test "a start has to be a real date in range" {
  with_server(() => {
    lea = add_lead()
    for date in ["2027-02-29", "1899-12-31", "3000-01-01", "soon"] {
      expect lea.post("/projects", bridge.replace("2027-03-01", date)).status() == 400
    }
  })
}

test "a lead hands a project to another lead, and then can't change it" {
  with_server(() => {
    (lea, (max, max_id), (mo, mo_id)) =
      (add_lead(), add_account("max", "lead"), add_account("mo", "member"))
    path = "/projects/{start_project(lea)}"
    expect max.patch(path, `{"name":"Mine"}`).status() == 403
    expect lea.patch("/projects/99", `{"name":"Mine"}`).status() == 404
    for id in [mo_id, 99] {
      expect lea.patch(path, "\{\"lead_id\":{id}}").status() == 400
    }

    expect lea.patch(path, "\{\"lead_id\":{max_id}}").status() == 200
    expect lea.patch(path, `{"name":"Mine"}`).status() == 403
    expect max.patch(path, `{"name":"Tunnel"}`).status() == 200
    expect mo.get(path).text_at("name") == "Tunnel"
    expect mo.get("/projects").int_at("items.0.lead_id") == max_id
  })
}

test "a project may be started with a due date, which is shown wherever its start is" {
  with_server(() => {
    lea = add_lead()
    due = `{"name":"Bridge","starts_on":"2027-03-01","due_on":"2020-01-01"}`
    expect lea.post("/projects", due).text_at("due_on") == "2020-01-01"
    expect lea.post("/projects", bridge).json_at("due_on") == "null"
    expect lea.post("/projects", due.replace("2020", "3000")).status() == 400
    expect lea.get("/projects/1").text_at("due_on") == "2020-01-01"
    expect lea.get("/projects").text_at("items.0.due_on") == "2020-01-01"
  })
}
