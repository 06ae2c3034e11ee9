// Upgrades from the databases that earlier builds left.
import keys
import sql
import server/scenarios { anonymous }
import server/test_db
import ./main
import ./scenes { admin }

with scenarios, Keys, keys.KeyChecks = scenes.secrets()

// Returns the migrations of the last build that didn't have this column or constraint.
fn steps_before(name: Str) -> List<db.Step> {
  first = Migrations.steps.find_where(step => step.statement().with_placeholders().contains(name))
    else panic("a migration adds it")

  copy Migrations.steps[..first]
}

test "a token that an older build stored for the first admin stops working" {
  older = steps_before("first_admin_has_no_stored_token")
  stored: Sql =
    "update account set token_hash = sha256('[REDACTED]') where id = 1"
  test_db.run(main.main, older, inserts: [stored], () => {
    holder = anonymous().with_header("authorization", "Bearer [REDACTED]")
    expect holder.get("/projects").status() == 401 and admin().get("/projects").status() == 200
    expect test_db.rows("select count(token_hash) from account") == [["0"]]
  })
}

type BeforeLags {}
BeforeLags is db.Schema { steps = steps_before("lag_days") }

test "a build from before lags won't start on a database that this one has started on" {
  first_lags = db.step("add_lag", "alter table link add lag_days bigint not null default 0")
  already_run = match each("new", "from before lags", "from the first build with lags") {
    "new" => List<db.Step>()
    "from before lags" => copy BeforeLags.steps
    else => BeforeLags.steps + [first_lags]
  }

  test_db.run(main.main, already_run, () => {
    with db.Pool = db.new_pool() {
      var older = test_db.of_scene()
      older.migrate<BeforeLags>() catch e {
        expect "{e}".contains("add_lag")
        return
      }

      panic("it would serve, and ignore every wait")
    }
  })
}

// As the last build without lags saved it, for Dig (5 days) and then the milestone Done.
const old_baseline: Str = `{"snapshot":{"entries":[`
  + `{"id":1,"span":{"start":740040,"finish":740044},"is_milestone":false,"has_started":false,`
  + `"ties":[]},`
  + `{"id":2,"span":{"start":740044,"finish":740044},"is_milestone":true,"has_started":false,`
  + `"ties":[{"from":0,"kind":"finish_to_start","first_day":740044,"grip":"tight"}]}]},`
  + `"labels":[[1,{"project_id":1,"name":"Dig"}],[2,{"project_id":1,"name":"Done"}]]}`

test "a link and a baseline from before there were lags have a lag of 0" {
  (dig, done, link_id) = (1, 2, 1)
  inserts: List<Sql> = [
    "insert into project (name, lead_id, starts_on) values ('Bridge', 1, '2027-03-01')",
    "insert into task (project_id, name, duration_days) values (1, 'Dig', 5), (1, 'Done', 0)",
    """
      insert into link (from_project_id, from_task_id, to_project_id, to_task_id, kind)
      values (1, {dig}, 1, {done}, 'finish_to_start')
      """,
    "insert into baseline values (1, '2027-03-01', {old_baseline})",
  ]

  test_db.run(main.main, BeforeLags.steps, inserts: inserts, () => {
    expect admin().get("/projects/1/links").int_at("items.0.lag_days") == 0
    expect admin().get("/projects/1/moves").json_at("moved_milestones") == "[]"

    _ = scenes.set_lag(admin(), link_id, 7)
    moves = admin().get("/projects/1/moves")
    expect moves.int_at("moved_milestones.size") == 1
    expect moves.int_at("moved_milestones.0.task_id") == done
    expect moves.text_at("moved_milestones.0.was") == "2027-03-05"
    expect moves.text_at("moved_milestones.0.now") == "2027-03-12"
    expect scenes.ints_at(moves, "moved_milestones.0.chain") == [dig, done]
  })
}
