import server/scenarios
import ../scenes { add_account, add_lead, admin, start_project, with_server }

with scenarios

const office: Str = `{"weekdays":["mon","tue","wed","thu","fri"],"days_off":[]}`
const weekends: Str = `{"weekdays":["sat","sun"],"days_off":["2027-03-06","2027-03-13"]}`

test "a person's calendar is theirs or an admin's to set" {
  with_server(() => {
    (lea, (mo, id)) = (add_lead(), add_account("mo", "member"))
    path = "/accounts/{id}/calendar"
    expect lea.get(path).body == office and lea.put(path, weekends).status() == 403

    untidy = `{"weekdays":["sun","sat","sun"],"days_off":["2027-03-13","2027-03-06","2027-03-13"]}`
    expect mo.put(path, untidy).status() == 200 and lea.get(path).body == weekends
    expect admin().put(path, office).status() == 200 and lea.get(path).body == office
    expect admin().put("/accounts/99/calendar", office).status() == 404
  })
}

test "a project's calendar is its lead's to set, and needs a working day" {
  with_server(() => {
    (lea, max) = (add_lead(), add_lead("max"))
    path = "/projects/{start_project(lea)}/calendar"
    expect max.put(path, weekends).status() == 403
    expect lea.put(path, `{"weekdays":[],"days_off":[]}`).status() == 400
    expect lea.put(path, weekends).status() == 200 and max.get(path).body == weekends
  })
}
