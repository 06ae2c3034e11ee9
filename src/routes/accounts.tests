import keys
import tasks
import server/db { Schema }
import server/scenarios { anonymous, set_peer, wait }
import server/test_db
import ../access { Role }
import ../database
import ../main
import ../scenes { admin, with_server }

with scenarios

test "only an admin hands out tokens, and a new token ends the last one" {
  with_server(() => {
    (lea, id) = scenes.add_account("lea", "lead")
    expect anonymous().post("/accounts/{id}/token", "").status() == 401
    expect lea.post("/accounts/{id}/token", "").status() == 403
    expect lea.post("/accounts", `{"name":"eve","role":"admin"}`).status() == 403
    expect admin().post("/accounts/{id}/token", "").status() == 201
    expect lea.post("/accounts/{id}/token", "").status() == 401
  })
}

test "the first admin's token is a setting, so no other is handed out for that account" {
  with_server(() => {
    refused = admin().post("/accounts/1/token", "")
    expect refused.status() == 409 and refused.text_at("code") == "token_is_a_setting"
  })
}

test "once a new token is handed out for any account, the last one gets nowhere" {
  with_server(() => {
    others = Role.all.map(role => scenes.add_account(role.name, role.name))
    for (holder, id) in others + [(admin(), 1)] {
      is_replaced = admin().post("/accounts/{id}/token", "").status() == 201
      expect is_replaced or id == 1
      expect holder.get("/projects").status() == if is_replaced { 401 } else { 200 }
    }
  })
}

test "changes that are waiting their turn aren't saved once their token has been replaced" {
  with_server(() => {
    (thief, id) = scenes.add_account("lea", "lead")
    set_peer("sql", :slow(100ms))
    (statuses, count) = tasks.all(
      () => tasks.map_index(10, _ => {
        thief.post("/projects", `{"name":"Mine","starts_on":"2027-03-01"}`).status()
      }),
      () => {
        wait(1s)
        expect admin().post("/accounts/{id}/token", "").status() == 201
        admin().get("/projects").int_at("items.size")
      },
    )

    expect count < 10
      and statuses.sorted() == List.filled(count, 201) + List.filled(10 - count, 401)
    expect admin().get("/projects").int_at("items.size") == count
  })
}

fn all_rows() -> List<List<Text?>> {
  test_db.rows("""
    select account::text from account union all select project::text from project
    union all select task::text from task order by 1
    """)
}

test "whenever a token is replaced, and whatever it's doing, it saves nothing afterward"
    with Keys, keys.KeyChecks = scenes.secrets() {
  (method, path, body) = each(
    ("POST", "/accounts", `{"name":"eve","role":"admin"}`),
    ("POST", "/accounts/2/token", ""),
    ("PUT", "/accounts/2/calendar", `{"weekdays":["mon"],"days_off":[]}`),
    ("PATCH", "/projects/1", `{"name":"Mine"}`),
    ("POST", "/tasks/1/progress", `{"started_on":"2027-03-01"}`),
  )

  delay = 150ms * each(0..8)
  test_db.run(main.main, database.Migrations.steps, () => {
    (thief, id) = scenes.add_account("ada", "admin")
    _ = scenes.enter_task(thief, scenes.start_project(thief), 1)
    set_peer("sql", :slow(100ms))
    (status, rows) = tasks.all(
      () => {
        wait(500ms)
        thief.call(method, path, body).status()
      },
      () => {
        wait(delay)
        expect admin().post("/accounts/{id}/token", "").status() == 201
        all_rows()
      },
    )

    expect status is 200 | 201 | 401 and all_rows() == rows
  })
}

test "anyone who is signed in can see who there is, but not their tokens" {
  with_server(() => {
    (sam, id) = scenes.add_account("sam", "sponsor")
    expect sam.get("/accounts").json_at("items.1") == `{"id":2,"name":"sam","role":"sponsor"}`
    expect id == 2 and anonymous().get("/accounts").status() == 401
  })
}
