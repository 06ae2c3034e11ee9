// Sends drawn runs of requests to the real server, and compares all that it says with the model.
import random
import server/scenarios
import ../scenes { with_server }
import ./actions { Action }
import ./driver { set_up_team, take_action }
import ./judge { Outlook }
import ./plain { Model, date_of }
import ./replies { check_baseline, check_late, check_schedules }

with scenarios

test "after each request of a drawn run, the dates, slack, moves and lateness are the model's" (
  seed: u32,
) {
  set_time_limit(5m)
  with_server(() => {
    var rng = random.new(seed), team = set_up_team(), model = Model {}
    for action in actions.draw_plan(edit rng) { take_action(edit team, edit model, action) }
    for _ in 0..2 {
      project = 1 + rng.below(3)
      expect team.lead.put("/projects/{project}/baseline", "").status() == 204
      saved = Outlook.around(project, model)
      for count in 1..=15 {
        take_action(edit team, edit model, actions.draw(edit rng, model))
        check_schedules(team.lead, model)
        check_late(team.lead, model)
        if count % 3 == 0 { check_baseline(team.lead, project, saved, model) }
      }
    }
  })
}

// Removing a link can unlink two projects, and only the server chooses which ones to load.
test "as a team goes ahead and its lead cuts the waits, the chains are the model's" (seed: u32) {
  set_time_limit(5m)
  with_server(() => {
    var rng = random.new(seed), team = set_up_team(), model = Model {}
    most_links = each(2, 12)  // With few, a link is often all that joins its two projects.
    for action in actions.draw_plan(edit rng) {
      if model.links.size < most_links { take_action(edit team, edit model, action) }
    }

    saved = Map.of(model.projects.keys(), project => {
      expect team.lead.put("/projects/{project}/baseline", "").status() == 204
      (project, Outlook.around(project, model))
    })

    for _ in 0..4 {
      for action in actions.draw_hurried_day(edit rng, model) {
        take_action(edit team, edit model, action)
      }

      for project, baseline in saved { check_baseline(team.lead, project, baseline, model) }
    }
  })
}

test "however a task changes hands, it takes its duration in days that its holders work" (
  seed: u32,
) {
  set_time_limit(5m)
  with_server(() => {
    var rng = random.new(seed), team = set_up_team(), model = Model {}
    duration = 10 + rng.below(10)
    for action in [
      Action.set_project_calendar(1, actions.draw_calendar(edit rng, 0)),
      :set_person_calendar(2, actions.draw_calendar(edit rng, 0)),
      :set_person_calendar(3, actions.draw_calendar(edit rng, 0)),
      :add_task(plain.Task { project: 1, duration }),
      :report(1, actions.Report { started_on: 0 }),
    ] {
      take_action(edit team, edit model, action)
    }

    var left = duration
    while left > 0 {
      take_action(edit team, edit model, :set_assignee(1, actions.draw_assignee(edit rng)))
      holder = copy model.calendar_of(1)
      expect team.lead.get("/tasks/1").text_at("earliest_finish")
        == "{date_of(holder.last_of(left, model.today))}"

      days = rng.below(8)
      for day in model.today..model.today + days { left -= Int(holder.works(day)) }
      take_action(edit team, edit model, :pass_days(days))
    }
  })
}

test "however its calendar changes, a task takes its duration in days that were really worked" (
  seed: u32,
) {
  set_time_limit(5m)
  with_server(() => {
    var rng = random.new(seed), team = set_up_team(), model = Model {}

    // Member 2 works in two projects that aren't linked, and member 3's calendar is left alone.
    var left = Map<Int, Int>()
    holders: List<(Int, Int?)> = [(1, none), (1, 2), (2, 2), (1, 3), (2, none)]
    for (project, assignee) in holders {
      task = plain.Task { project, duration: 1 + rng.below(25), assignee }
      take_action(edit team, edit model, :add_task(task))
      id = model.last_task_id
      take_action(edit team, edit model, :report(id, actions.Report { started_on: 0 }))
      left[id] = task.duration
    }

    for _ in 0..8 {
      changed = 1 + rng.below(2)
      days = 1 + rng.below(6)
      today = model.today + days
      last = copy model.calendar_of(changed)
      var next = actions.draw_next_calendar(edit rng, last, today)

      // Sick days are entered late, but never for days that an earlier change may have settled.
      next.days_off.retain(day => day >= model.today or last.days_off.has(day))
      for id, task in model.tasks {
        is_affected = if changed == 1 { id == 1 } else { task.assignee == 2 }
        for day in model.today..today {
          was_sick = is_affected and next.days_off.has(day)
          if model.calendar_of(id).works(day) and not was_sick { left[id] -= 1 }
        }
      }

      take_action(edit team, edit model, :pass_days(days))
      change: Action = if changed == 1 {
        :set_project_calendar(1, next)
      } else {
        :set_person_calendar(2, next)
      }

      take_action(edit team, edit model, change)
      for id, count in left {
        expect team.lead.get("/tasks/{id}").text_at("earliest_finish")
          == "{date_of(model.calendar_of(id).last_of(max(count, 1), today))}"
      }
    }
  })
}
