// How a forecast stands against its projects' and its tasks' due dates.
import json { Json }
import ./core/calendar { Day, day_of }
import ./core/due { Need }
import ./forecast { Forecast }
import ./linked { TaskRow }

// A due date, and the finish that it's judged by. `task_id` is none for a project's own.
pub data Standing { project_id: Int, task_id: Int?, due_on: Day, finish: Day }

pub fn Standing.days_late(self) -> Int { due.days_late(@due_on, @finish) }

// Returns none if the task at this position has no due date of its own.
pub fn of_task(found: Forecast, at: Size) -> Standing? {
  row = found.rows[at]
  Standing {
    project_id: row.project_id,
    task_id: row.id,
    due_on: day_of(try row.due_on),
    finish: found.schedule.earliest[at].finish,
  }
}

// Returns none if the project has no due date, or no tasks.
pub fn of_project(found: Forecast, project_id: Int) -> Standing? {
  Standing {
    project_id,
    task_id: none,
    due_on: try found.projects_due_on.get(project_id),
    finish: try found.schedule.finishes.get(project_id),
  }
}

// Returns the project's due dates that unfinished work misses, with the most days late first. Each
// comes with the position of the task that its chain ends at.
pub fn misses(found: Forecast, project_id: Int) -> List<(Standing, Size)> {
  var unfinished = List<Size>()
  for at, node in found.plan.nodes {
    if node.project_id == project_id and node.task.can_move(:finish) { unfinished.push(at) }
  }

  var missed = unfinished.filter_map(at => (try of_task(found, at), at))

  // No forecast is before today, and no actual date after it, so this has the project's finish.
  last = unfinished.min_by(at => (-found.schedule.earliest[at].finish, found.rows[at].id))
  if last is some(at) and of_project(found, project_id) is some(own) { missed.push((own, at)) }

  missed.retain(((standing, _)) => standing.days_late() > 0)
  missed.sorted_by(((standing, _)) => (-standing.days_late(), place_of(standing.task_id)))
}

// Returns what the due dates need of each task, in the order of the plan's nodes.
pub fn needs(found: Forecast) -> List<Need?> {
  claim due.are_needs(found.plan, found.rows.map(row => first_due(found, row)), result)

  due.needs(found.plan, found.rows.map(row => first_due(found, row)))
}

// Returns the sooner of the task's own due date and its project's.
fn first_due(found: Forecast, row: TaskRow) -> Day? {
  claim every finish: Int {
    (result is some(first) and finish > first)
      == ((row.due_on is some(date) and finish > day_of(date))
        or (found.projects_due_on.get(row.project_id) is some(day) and finish > day))
  }

  for_project = found.projects_due_on.get(row.project_id)
  own = day_of(row.due_on else return for_project)
  min(own, for_project else own)
}

pub data LateChange { project_id: Int, task_id: Int?, was: Int, now: Int }
pub LateChange is Json { writes_null = true }

// Returns each `days_late` that differs, in no order. One that isn't there counts as 0.
pub fn changes(before: Forecast, after: Forecast) -> List<LateChange> {
  (old_days, new_days) = (days_late_in(before), days_late_in(after))
  keys = old_days.keys() + new_days.keys().filter(key => not old_days.has(key))
  keys.filter_map(key => {
    (was, now) = (old_days.get(key) else 0, new_days.get(key) else 0)
    if was == now { return none }
    LateChange { project_id: key.0, task_id: key.1, was, now }
  })
}

pub fn in_order(changed: [LateChange]) -> List<LateChange> {
  changed.sorted_by(change => (change.project_id, place_of(change.task_id)))
}

// A project's own date sorts before its tasks', whose ids begin at 1.
fn place_of(task_id: Int?) -> Int { task_id else 0 }

// Each key is a Standing's two ids.
fn days_late_in(found: Forecast) -> Map<(Int, Int?), Int> {
  var standings = found.project_ids.filter_map(id => of_project(found, id))
  for at in 0..found.rows.size { standings.push(of_task(found, at) else continue) }
  Map.of(standings, each => ((each.project_id, each.task_id), each.days_late()))
}
