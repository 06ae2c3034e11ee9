import server/scenarios
import ../scenes { add_account, add_lead, with_server }

with scenarios

const bridge: Str = `{"name":"Bridge","starts_on":"2027-03-01"}`

test "a lead starts a project, and a member or a sponsor can't" {
  with_server(() => {
    (lea, id) = add_account("lea", "lead")
    expect lea.post("/projects", bridge).int_at("lead_id") == id
    for role in ["member", "sponsor"] {
      expect add_account(role, role).0.post("/projects", bridge).status() == 403
    }
  })
}

test "a start has to be a real date in range" {
  with_server(() => {
    lea = add_lead()
    for date in ["2027-02-29", "1899-12-31", "3000-01-01", "soon"] {
      expect lea.post("/projects", bridge.replace("2027-03-01", date)).status() == 400
    }
  })
}
