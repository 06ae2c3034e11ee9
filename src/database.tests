import keys
import server/scenarios
import server/test_db
import ./main
import ./scenes

with scenarios, Keys, keys.KeyChecks = scenes.secrets()

// The migrations of the last build that had no lags.
type BeforeLags {}
BeforeLags is db.Schema { steps = copy Migrations.steps[..14] }

test "a build from before lags won't start on a database that this one has started on" {
  first_lags = db.step("add_lag", "alter table link add lag_days bigint not null default 0")
  already_run = match each("new", "from before lags", "from the first build with lags") {
    "new" => List<db.Step>()
    "from before lags" => copy BeforeLags.steps
    else => BeforeLags.steps + [first_lags]
  }

  test_db.run(main.main, already_run, () => {
    with db.Pool = db.new_pool() {
      var older = test_db.of_scene()
      older.migrate<BeforeLags>() catch e {
        expect "{e}".contains("add_lag")
        return
      }

      panic("it would serve, and ignore every wait")
    }
  })
}
