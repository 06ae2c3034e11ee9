// How a forecast stands against its projects' and its tasks' due dates.
import ./core/calendar { Day, day_of }
import ./core/due
import ./forecast { Forecast }

// A due date, and the finish that it's judged by. `task_id` is none for a project's own.
pub data Standing { project_id: Int, task_id: Int?, due_on: Day, finish: Day }

pub fn Standing.days_late(self) -> Int { due.days_late(@due_on, @finish) }

// Returns none if the task at this position has no due date of its own.
pub fn of_task(found: Forecast, at: Size) -> Standing? {
  row = found.rows[at]
  Standing {
    project_id: row.project_id,
    task_id: row.id,
    due_on: day_of(try row.due_on),
    finish: found.schedule.earliest[at].finish,
  }
}

// Returns none if the project has no due date, or no tasks.
pub fn of_project(found: Forecast, project_id: Int) -> Standing? {
  Standing {
    project_id,
    task_id: none,
    due_on: try found.projects_due_on.get(project_id),
    finish: try found.schedule.finishes.get(project_id),
  }
}
