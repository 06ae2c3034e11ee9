// Helpers for tests that run the real server beside an empty database, on a simulated network and
// clock. The clock starts on Monday 2027-03-01.
import json
import keys { FakeKeys }
import sql
import time { Date }
import server/db { Schema }
import server/scenarios { Reply, TestClient, as_user, day, kill, start, wait }
import server/test_db
import ./database
import ./main

const admin_token: Str = "the admin's token for tests"

// The test database accepts any client, so its password is empty.
pub fn secrets() -> FakeKeys {
  FakeKeys.with_keys([("DATABASE_URL", "".bytes), ("ADMIN_TOKEN", admin_token.bytes)])
}

pub fn with_server(settings: [Str] = [], scene: fn()) {
  with Keys, KeyChecks = secrets() {
    test_db.run(main.main, database.Migrations.steps, settings: settings, scene)
  }
}

// Runs a statement on the server's database, for rows that no request could leave there.
pub fn run_sql(statement: sql.Statement) {
  with Keys, KeyChecks = secrets() {
    with db.Pool = db.new_pool(), db.Db = test_db.of_scene() {
      db.transaction(tx => tx.execute(statement))
    }
  }
}

// Time passes quickest while the server is off.
pub fn skip_days(count: Int) {
  kill()
  wait(day * count)
  start([])
}

// Sets the server's date. It reads the present one from project 1, which has to be there.
pub fn set_today(date: Str) {
  present = admin().get("/projects/1/schedule").text_at("today")
  (some(from), some(to)) = (Date.parse(present), Date.parse(date)) else panic("both are dates")
  scenarios.move_clock(day * (to.day_number() - from.day_number()))
}

fn with_token(name: Str, token: Str) -> TestClient {
  as_user(name).with_header("authorization", "Bearer {token}")
}

pub fn admin() -> TestClient { with_token("admin", admin_token) }

// Returns a client who is signed in, and their account's id.
pub fn add_account(name: Str, role: Str) -> (TestClient, Int) {
  body = json.object().put("name", name).put("role", role).finish()
  id = created(admin().post("/accounts", body))
  (with_token(name, admin().post("/accounts/{id}/token", "").text_at("token")), id)
}

pub fn add_lead(name: Str = "lea") -> TestClient { add_account(name, "lead").0 }

pub fn created(reply: Reply) -> Int {
  expect reply.status() == 201
  reply.int_at("id")
}

pub fn start_project(lead: TestClient, name: Str = "Bridge", starts_on: Str = "2027-03-01") -> Int {
  created(
    lead.post("/projects", json.object().put("name", name).put("starts_on", starts_on).finish())
  )
}

pub fn enter_task(lead: TestClient, project: Int, days: Int, assignee: Int? = none) -> Int {
  body = json.object().put("name", "{days} days").put("duration_days", days)
  created(lead.post("/projects/{project}/tasks", body.put("assignee_id", assignee).finish()))
}

// Returns a task's earliest dates and its slack, as in "2027-03-01 to 2027-03-02, slack 0".
pub fn dates_of(client: TestClient, id: Int) -> Text {
  task = client.get("/tasks/{id}")
  (first, last) = (task.text_at("earliest_start"), task.text_at("earliest_finish"))
  "{first} to {last}, slack {task.json_at("slack_days")}"
}

pub fn link(
  lead: TestClient,
  from: Int,
  to: Int,
  kind: Str = "finish_to_start",
  lag: Int? = none,
) -> Reply {
  var body = json.object().put("from_task_id", from).put("to_task_id", to).put("kind", kind)
  if lag is some(days) { body = body.put("lag_days", days) }
  lead.post("/links", body.finish())
}

pub fn set_lag(lead: TestClient, link_id: Int, days: Int) -> Reply {
  lead.patch("/links/{link_id}", json.object().put("lag_days", days).finish())
}

// Enters tasks that each start after the last has finished.
pub fn enter_chain(lead: TestClient, project: Int, durations: [Int]) -> List<Int> {
  ids = durations.map(days => enter_task(lead, project, days))
  for i in 1..ids.size { _ = created(link(lead, ids[i - 1], ids[i])) }
  ids
}

// Returns the number at `field` in each item of a list in the reply.
pub fn ints_at(reply: Reply, list: Str, field: Str = "") -> List<Int> {
  List.filled_by(reply.int_at("{list}.size"), i => reply.int_at("{list}.{i}{field}"))
}

pub fn report(client: TestClient, task_id: Int, body: Str) -> Reply {
  client.post("/tasks/{task_id}/progress", body)
}

// The calendar that each person and project begins with.
pub const office: Str = `{"weekdays":["mon","tue","wed","thu","fri"],"days_off":[]}`

// Returns that calendar with each day from `first` to `last` off.
pub fn leave(first: Str, last: Str) -> Text {
  (some(from), some(to)) = (Date.parse(first), Date.parse(last)) else panic("both are dates")
  days_off = List.filled_by(to.day_number() - from.day_number() + 1, at => {
    from.plus_days(at) else panic("it's between the two")
  })

  office.replace("[]", json.encode(days_off))
}
