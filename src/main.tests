import keys { FakeKeys }
import server/access_test { Customer }
import server/request_search
import server/scenarios { anonymous }
import server/test_db
import ./scenes { add_account, enter_chain, enter_task, link, report, start_project }

with scenarios

fn with_server(scene: fn()) { scenes.with_server(scene) }

test "the server won't start with a missing or short ADMIN_TOKEN, or an unknown TIME_ZONE" {
  cases: List<(Str?, Str, Str?)> = [
    (none, "UTC", "ADMIN_TOKEN"),
    ("just 15 bytes..", "UTC", "ADMIN_TOKEN"),
    ("just 16 bytes...", "Mars/Olympus", "TIME_ZONE"),
    ("just 16 bytes...", "UTC", none),
  ]

  (token, zone, bad_setting) = each(cases)
  var secrets: List<(Str, [u8])> = [("DATABASE_URL", "".bytes)]
  if token is some(text) { secrets.push(("ADMIN_TOKEN", text.bytes)) }
  with Keys, KeyChecks = FakeKeys.with_keys(secrets) {
    test_db.run(main, database.Migrations.steps, autostart: false, () => {
      since = scenarios.checkpoint()
      scenarios.start(["TIME_ZONE={zone}"])
      if bad_setting is some(name) {
        expect since.exit_codes() == [2] and since.was_logged(name)
      } else {
        expect scenarios.becomes_true(10s, () => anonymous().get("/healthz").end is :status(200))
      }
    })
  }
}

test "the health check needs no token, but reading a plan does" {
  with_server(() => {
    expect anonymous().get("/healthz").status() == 200
    expect anonymous().get("/projects").status() == 401
  })
}

// ## Every route
// These tests find each route by themselves, including any that are added later.

// A lead, their team and a project that's underway.
fn set_up_team(name: Str) -> Customer {
  (lead, _) = add_account("{name} lead", "lead")
  (member, member_id) = add_account("{name} member", "member")
  (rival, _) = add_account("{name} rival", "lead")
  (sponsor, _) = add_account("{name} sponsor", "sponsor")

  project = start_project(lead, name)
  ids = enter_chain(lead, project, [2, 1, 0])
  assigned = enter_task(lead, project, 3, member_id)
  _ = link(lead, assigned, ids[2])
  _ = lead.patch("/projects/{project}", `{"due_on":"2027-03-02"}`)
  _ = lead.patch("/tasks/{assigned}", `{"due_on":"2027-03-02"}`)
  _ = lead.put("/projects/{project}/baseline", "")
  _ = report(member, assigned, `{"started_on":"2027-03-01","days_left":5}`)
  _ = report(lead, ids[0], `{"started_on":"2027-02-26","finished_on":"2027-03-01"}`)
  days = `{"weekdays":["mon","tue"],"days_off":["2027-03-02"]}`
  _ = member.put("/accounts/{member_id}/calendar", days)
  _ = lead.put("/projects/{project}/calendar", days)

  outsiders = [rival, sponsor]
  not_leading = [member, rival, sponsor]
  Customer {
    people: [lead, member, rival, sponsor],
    staff: [scenes.admin()],
    staff_only: ["POST /accounts", "POST /accounts/:id/token"],
    refused: [(sponsor, "POST PUT PATCH DELETE /*")],
    never_changes: [
      (not_leading, "select * from project where id = {project}"),
      (not_leading, "select * from link where to_project_id = {project}"),
      (not_leading, "select * from baseline where project_id = {project}"),
      (not_leading, "select * from task where project_id = {project} and id <> {assigned}"),
      (
        not_leading,
        "select name, duration_days, assignee_id, due_on from task where id = {assigned}",
      ),
      (outsiders, "select * from task where id = {assigned}"),
      ([lead, rival, sponsor], "select weekdays, days_off from account where id = {member_id}"),
    ],
  }
}

test "each route keeps each role to what it may change" {
  set_time_limit(5m)
  access_test.run(with_server, set_up_team, [:shared("/*")], read_rows: test_db.rows)
}

test "no run of requests panics or gets a 500" (seed: request_search.Seed) {
  set_time_limit(5m)
  request_search.run(with_server, seed, set_up_team)
}
