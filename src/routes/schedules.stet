// The results: dates and slack, for a project or for one task.
import error
import json { Json }
import time { Date }
import server/db { Tx }
import server/http { SignedIn }
import server/verbs { Verbs }
import ../access { Bearer }
import ../core/due { Need }
import ../core/slack
import ../dates
import ../forecast { Forecast }
import ../lateness

pub fn add_routes(edit router: http.Router<Bearer>) {
  router.query("GET /projects/:id/schedule", show_schedule)
  router.query("GET /tasks/:id", show_task)
}

data TaskView {
  id: Int,
  project_id: Int,
  name: Text,
  duration_days: Int,
  assignee_id: Int?,
  not_before: Date?,
  due_on: Date?,
  started_on: Date?,
  finished_on: Date?,
  earliest_start: Text,
  earliest_finish: Text,
  latest_start: Text,
  latest_finish: Text,
  slack_days: Int?,
  days_late: Int?,
  needed_by: Text?,
  due_slack_days: Int?,
  needed_for: Int?,
}

TaskView is Json { writes_null = true }

data ScheduleView { today: Text, finish: Text?, days_late: Int?, tasks: List<TaskView> }
ScheduleView is Json { writes_null = true }

fn show_schedule(_: SignedIn<Bearer>, edit tx: Tx, id: Int) -> ScheduleView {
  access.check_project(edit tx, id)
  found = forecast.load(edit tx, [id])
  needs = lateness.needs(found)
  var listed = List<Size>()
  for at, row in found.rows {
    if row.project_id == id { listed.push(at) }
  }

  listed.sort_by(at => (found.schedule.earliest[at].start, found.rows[at].id))
  ScheduleView {
    today: dates.shown(found.plan.today),
    finish: found.schedule.finishes.get(id).map(day => dates.shown(day)),
    days_late: lateness.of_project(found, id).map(own => own.days_late()),
    tasks: listed.map(at => view(found, at, needs[at])),
  }
}

fn show_task(_: SignedIn<Bearer>, edit tx: Tx, id: Int) -> TaskView {
  found = forecast.load(edit tx, [error.found(access.project_of(edit tx, id))])
  at = found.position_of(id)
  view(found, at, lateness.needs(found)[at])
}

fn view(found: Forecast, at: Size, need: Need?) -> TaskView {
  (row, node) = (found.rows[at], found.plan.nodes[at])
  (earliest, latest) = (found.schedule.earliest[at], found.schedule.latest[at])
  TaskView {
    id: row.id,
    project_id: row.project_id,
    name: row.name,
    duration_days: row.duration_days,
    assignee_id: row.assignee_id,
    not_before: row.not_before,
    due_on: row.due_on,
    started_on: row.recorded.started_on,
    finished_on: row.recorded.finished_on,
    earliest_start: dates.shown(earliest.start),
    earliest_finish: dates.shown(earliest.finish),
    latest_start: dates.shown(latest.start),
    latest_finish: dates.shown(latest.finish),
    slack_days: slack.days_of_slack(node, earliest, latest),
    days_late: lateness.of_task(found, at).map(own => own.days_late()),
    needed_by: need.map(last => dates.shown(last.span.finish)),
    due_slack_days: if need is some(last) {
      slack.days_of_slack(node, earliest, last.span)
    } else {
      none
    },
    needed_for: need.map(last => found.rows[last.set_by].id),
  }
}
