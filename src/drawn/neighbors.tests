// Drawn reports, beside projects that are past the limits.
import random
import server/scenarios
import ../core/plan { Kind }
import ../scenes { run_sql, with_server }
import ./actions { Action }
import ./driver { set_up_team, take_action }
import ./plain { Model, date_of }

with scenarios

// Adds a row of another lead's projects, each with one task, that waits for task 1. All but the
// last take 191 years, and that's a milestone. They go straight into the tables, so no limit
// applies.
fn add_neighbors(count: Int, kind: Kind) {
  run_sql("""
    insert into project (name, lead_id, starts_on, weekdays)
    select 'Other', 1, '2027-03-01', array['mon'] from generate_series(1, {count}::int8)
    """)

  run_sql("""
    insert into task (project_id, name, duration_days)
    select 3 + i, 'Other', case when i < {count} then 10000 else 0 end
    from generate_series(1, {count}::int8) i
    """)

  run_sql("""
    insert into link (from_project_id, from_task_id, to_project_id, to_task_id, kind)
    select a.project_id, a.id, b.project_id, b.id,
      case when a.id = 1 then {kind} else 'finish_to_start' end
    from task a, task b where b.id = a.id + 1
    """)
}

test "a report is judged by its own task alone, however late or large the projects that wait" (
  kind: Kind,
  seed: u32,
) {
  set_time_limit(5m)
  with_server(() => {
    var rng = random.new(seed), team = set_up_team(), model = Model {}
    take_action(edit team, edit model, :add_task(plain.Task { project: 1, duration: rng.below(4) }))

    // Seven run past 2999, 43 past 9999, and 200 are too many. The model knows of none.
    add_neighbors([1, 7, 43, 200][rng.below(4)] + rng.below(5), kind)
    for _ in 0..8 {
      take_action(edit team, edit model, :pass_days(rng.below(4)))
      action: Action = :report(1, actions.draw_report(edit rng, model.tasks[1], model.today))
      reply = team.send(action, model) else panic("a report is a request")
      reasons = actions.act(edit model, action)
      expect reply.status() == if reasons.is_empty() { 200 } else { 409 }
      expect reasons.is_empty() or reasons.has(reply.text_at("code"))
      expect team.lead.get("/tasks/1").text_at("earliest_finish")
        == "{date_of(model.earliest()[1].finish)}"
    }
  })
}
