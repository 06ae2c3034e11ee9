import server/scenarios { anonymous }
import ../access { Role }
import ../scenes { admin, with_server }

with scenarios

test "only an admin hands out tokens, and a new token ends the last one" {
  with_server(() => {
    (lea, id) = scenes.add_account("lea", "lead")
    expect anonymous().post("/accounts/{id}/token", "").status() == 401
    expect lea.post("/accounts/{id}/token", "").status() == 403
    expect lea.post("/accounts", `{"name":"eve","role":"admin"}`).status() == 403
    expect admin().post("/accounts/{id}/token", "").status() == 201
    expect lea.post("/accounts/{id}/token", "").status() == 401
  })
}

test "the first admin's token is a setting, so no other is handed out for that account" {
  with_server(() => {
    refused = admin().post("/accounts/1/token", "")
    expect refused.status() == 409 and refused.text_at("code") == "token_is_a_setting"
  })
}

test "once a new token is handed out for any account, the last one gets nowhere" {
  with_server(() => {
    others = Role.all.map(role => scenes.add_account(role.name, role.name))
    for (holder, id) in others + [(admin(), 1)] {
      is_replaced = admin().post("/accounts/{id}/token", "").status() == 201
      expect is_replaced or id == 1
      expect holder.get("/projects").status() == if is_replaced { 401 } else { 200 }
    }
  })
}

test "anyone who is signed in can see who there is, but not their tokens" {
  with_server(() => {
    (sam, id) = scenes.add_account("sam", "sponsor")
    expect sam.get("/accounts").json_at("items.1") == `{"id":2,"name":"sam","role":"sponsor"}`
    expect id == 2 and anonymous().get("/accounts").status() == 401
  })
}
