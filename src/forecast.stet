// Turns stored rows into a plan, and schedules it. Forecasts aren't stored, so none can be stale.
import server/db { Tx }
import ./core/calendar { Day, day_of }
import ./core/plan { Node, Plan }
import ./core/slack { Schedule }
import ./core/task { Task }
import ./dates
import ./linked { Linked, TaskRow }

// `rows` is in the order of the plan's nodes.
pub data Forecast { rows: List<TaskRow>, plan: Plan, schedule: Schedule }

pub fn load(edit tx: Tx, project_id: Int) -> Forecast {
  of(linked.load(edit tx, [project_id]), dates.today())
}

pub fn of(stored: Linked, today: Day) -> Forecast {
  people = Map.of(stored.people, person => (person.id, Frozen.of(person.days.calendar())))
  projects = Map.of(stored.projects, project => {
    (project.id, (day_of(project.starts_on), Frozen.of(project.days.calendar())))
  })

  rows = stored.tasks
  nodes = rows.map(row => {
    (starts_on, shared_calendar) = projects.get(row.project_id) else panic("its project was loaded")
    work = Task {
      calendar: match row.assignee_id {
        some(id) => people.get(id) else panic("its assignee was loaded")
        none => shared_calendar
      },
      duration: row.duration_days,
      not_before: max(starts_on, row.not_before.map(date => day_of(date)) else starts_on),
    }

    Node { task: work, project_id: row.project_id, links: [] }
  })

  whole = Plan { nodes, today }
  Forecast { schedule: slack.schedule(whole), rows, plan: whole }
}

pub fn Forecast.position_of(self, task_id: Int) -> Size {
  @rows.find_where(row => row.id == task_id) else panic("the task's project was loaded")
}
