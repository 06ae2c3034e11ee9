// Turns stored rows into a plan, and schedules it. Forecasts aren't stored, so none can be stale.
import graph { Graph }
import server/db { Tx }
import ./core/calendar { Day, day_of }
import ./core/plan { Link, Node, Plan }
import ./core/slack { Schedule }
import ./core/snapshot { Snapshot }
import ./core/task { Task }
import ./dates
import ./linked { Linked, TaskRow }

// `rows` is in the order of the plan's nodes, and `positions` finds a task there by its id.
pub data Forecast {
  project_ids: List<Int>,
  rows: List<TaskRow>,
  positions: Map<Int, Size>,
  plan: Plan,
  schedule: Schedule,
}

pub fn load(edit tx: Tx, project_ids: [Int]) -> Forecast {
  of(linked.load(edit tx, project_ids), dates.today())
}

pub fn of(stored: Linked, today: Day) -> Forecast {
  people = Map.of(stored.people, person => (person.id, Frozen.of(person.days.calendar())))
  projects = Map.of(stored.projects, project => {
    (project.id, (day_of(project.starts_on), Frozen.of(project.days.calendar())))
  })

  rows = in_link_order(stored)
  positions = positions_in(rows)
  var nodes = rows.map(row => {
    (starts_on, shared_calendar) = projects.get(row.project_id) else panic("its project was loaded")
    work = Task {
      calendar: match row.assignee_id {
        some(id) => people.get(id) else panic("its assignee was loaded")
        none => shared_calendar
      },
      duration: row.duration_days,
      not_before: max(starts_on, row.not_before.map(date => day_of(date)) else starts_on),
      progress: row.recorded.progress(),
    }

    Node { task: work, project_id: row.project_id, links: [] }
  })

  for link in stored.links {
    from = position(positions, link.from_task_id)
    nodes[position(positions, link.to_task_id)].links.push(Link { from, kind: link.kind })
  }

  whole = Plan { nodes, today }
  project_ids = projects.keys()
  Forecast { project_ids, schedule: slack.schedule(whole), rows, positions, plan: whole }
}

pub fn Forecast.position_of(self, task_id: Int) -> Size { position(@positions, task_id) }

pub fn Forecast.snapshot(self) -> Snapshot {
  Snapshot.of(@plan, @rows.map(row => row.id), @schedule.earliest)
}

// Puts each task after those that it waits for.
fn in_link_order(stored: Linked) -> List<TaskRow> {
  positions = positions_in(stored.tasks)
  edges = stored.links.map(link => {
    (Int(position(positions, link.to_task_id)), Int(position(positions, link.from_task_id)))
  })

  waits_for = Graph.from_edges(stored.tasks.size, edges) else panic("each edge joins two tasks")
  order = waits_for.reverse_toposort() catch _ { panic("a link that closes a loop is refused") }
  order.map(at => stored.tasks[at])
}

fn positions_in(rows: [TaskRow]) -> Map<Int, Size> {
  var positions = Map<Int, Size>()
  for at, row in rows { positions[row.id] = at }
  positions
}

fn position(positions: Map<Int, Size>, task_id: Int) -> Size {
  positions.get(task_id) else panic("the task's project was loaded")
}
