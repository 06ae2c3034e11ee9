// Turns the plain model into the rows that the server would load, to run the real code without it.
import ../core/calendar { day_of }
import ../core/sides { Side }
import ../forecast
import ../linked { LinkRow, Linked, PersonRow, ProjectRow, TaskRow }
import ../recorded { Recorded }
import ../working_days { WorkingDays }
import ./plain { Calendar, Model, date_of, maybe_date }

fn days_in(own: Calendar) -> WorkingDays {
  WorkingDays { weekdays: own.weekdays, days_off: own.days_off.map(day => date_of(day)) }
}

fn row_of(id: Int, task: plain.Task) -> TaskRow {
  estimate = if task.finished_on is none {
    task.estimate else task.started_on.map(start => (start, task.duration))
  } else {
    none
  }

  TaskRow {
    id,
    project_id: task.project,
    name: "Task",
    duration_days: task.duration,
    assignee_id: task.assignee,
    not_before: maybe_date(task.not_before),
    due_on: maybe_date(task.due_on),
    recorded: Recorded {
      started_on: maybe_date(task.started_on),
      finished_on: maybe_date(task.finished_on),
      counted_from: estimate.map(((day, _)) => date_of(day)),
      days_left: estimate?.1,
    },
  }
}

pub fn side_of(model: Model) -> Side {
  stored = Linked {
    projects: model.projects.map((id, project) => ProjectRow {
      id,
      starts_on: date_of(project.starts_on),
      due_on: maybe_date(project.due_on),
      days: days_in(project.calendar),
    }),
    people: model.people.map((id, own) => PersonRow { id, days: days_in(own) }),
    tasks: model.tasks.map((id, task) => row_of(id, task)),
    links: model.links.map(link => LinkRow {
      id: 0,
      from_task_id: link.from,
      to_task_id: link.to,
      kind: link.kind,
      lag_days: link.lag,
    }),
  }

  Side.of(forecast.of(stored, day_of(date_of(model.today))).snapshot())
}
