// Turns stored rows into a plan, and schedules it. Forecasts aren't stored, so none can be stale.
import graph { Graph }
import server/db { Tx }
import ./core/calendar { Calendar, Day, day_of }
import ./core/plan { Link, Node, Plan }
import ./core/slack { Schedule }
import ./core/snapshot { Snapshot }
import ./core/task { Task }
import ./dates
import ./linked { LinkRow, Linked, ProjectRow, TaskRow }

// `rows` is in the order of the plan's nodes, and `positions` finds a task there by its id.
pub data Forecast {
  project_ids: List<Int>,
  projects_due_on: Map<Int, Day>,
  rows: List<TaskRow>,
  positions: Map<Int, Size>,
  plan: Plan,
  schedule: Schedule,
}

pub fn load(edit tx: Tx, project_ids: [Int]) -> Forecast {
  of(linked.load(edit tx, project_ids), dates.today())
}

// Whether the node is this row's task, with the calendar and the first day that the rules give it.
spec fn stands_for(node: Node, row: TaskRow, stored: Linked) -> Bool {
  work = node.task
  node.project_id == row.project_id
    and work.duration == row.duration_days
    and row.recorded.says(work.progress)
    and any project in stored.projects {
      project.id == row.project_id
        and work.not_before
          == max(day_of(project.starts_on), day_of(row.not_before else project.starts_on))
        and match row.assignee_id {
          some(id) => any person in stored.people {
            person.id == id and person.days.describes(work.calendar)
          }
          none => project.days.describes(work.calendar)
        }
    }
}

// Whether the link of the node at `to` joins the same tasks as the stored one, in the same way.
spec fn is_same_link(link: Link, to: Int, entered: LinkRow, positions: Map<Int, Size>) -> Bool {
  link.kind == entered.kind
    and link.lag_days == entered.lag_days
    and positions.get(entered.from_task_id) == link.from
    and positions.get(entered.to_task_id) is some(at)
    and at == to
}

// Whether the nodes have each of these links, and no other.
spec fn has_just(nodes: [Node], links: [LinkRow], positions: Map<Int, Size>) -> Bool {
  (every entered in links {
    positions.get(entered.to_task_id) is some(to)
      and to < nodes.size
      and any link in nodes[to].links { is_same_link(link, to, entered, positions) }
  })
    and every to, node in nodes {
      every link in node.links {
        any entered in links { is_same_link(link, to, entered, positions) }
      }
    }
}

// Whether `positions` finds each row by its id, and finds nothing else.
spec fn is_index(positions: Map<Int, Size>, rows: [TaskRow]) -> Bool {
  (every row in rows { positions.has(row.id) })
    and every id, at in positions { at < rows.size and rows[at].id == id }
}

// Whether each project that has a due date is listed with it, and no other is.
spec fn are_due_dates_of(due_dates: Map<Int, Day>, projects: [ProjectRow]) -> Bool {
  (every project in projects { project.due_on is none or due_dates.has(project.id) })
    and every id, day in due_dates {
      any project in projects {
        project.id == id and project.due_on is some(date) and day_of(date) == day
      }
    }
}

pub fn of(stored: Linked, today: Day) -> Forecast {
  // No task is lost, repeated or made up, and each is found by its id.
  claim result.rows.size == stored.tasks.size and is_index(result.positions, result.rows)
  claim every row in stored.tasks { result.rows.has(row) }
  claim every row in result.rows { stored.tasks.has(row) }

  // The plan is what was stored, and the schedule is that plan's.
  claim result.plan.today == today and result.plan.nodes.size == result.rows.size
  claim every at, row in result.rows { stands_for(result.plan.nodes[at], row, stored) }
  claim has_just(result.plan.nodes, stored.links, result.positions)
  claim identical(result.schedule, slack.schedule(result.plan))
  claim are_due_dates_of(result.projects_due_on, stored.projects)

  // So every link that a lead entered is kept, and nobody is told to start before their project
  // does, or before the day that their task was put off to.
  claim every link in stored.links {
    result.positions.get(link.from_task_id) is some(from)
      and result.positions.get(link.to_task_id) is some(to)
      and plan.is_kept(
        Link { from, kind: link.kind, lag_days: link.lag_days },
        result.schedule.earliest[from],
        result.schedule.earliest[to],
        result.plan.nodes[to].task,
      )
  }

  claim every at, row in result.rows {
    start = result.schedule.earliest[at].start
    if row.recorded.started_on is none {
      (row.not_before is none or (row.not_before is some(date) and start >= day_of(date)))
        and any project in stored.projects {
          project.id == row.project_id and start >= day_of(project.starts_on)
        }
    }
  }

  // Nobody is sent to build on concrete that's still curing. Whatever the calendars, and whether or
  // not the first task has been reported on, each day of the stored wait lies between the two.
  claim every link in stored.links {
    if link.kind is :finish_to_start
        and result.positions.get(link.from_task_id) is some(from)
        and result.positions.get(link.to_task_id) is some(to)
        and result.rows[to].duration_days > 0
        and result.rows[to].recorded.started_on is none {
      result.schedule.earliest[to].start - result.schedule.earliest[from].finish > link.lag_days
    }
  }

  rows = in_link_order(stored)
  positions = positions_in(rows)
  var nodes = nodes_without_links(rows, stored)
  add_links(edit nodes, stored.links, positions)

  whole = Plan { nodes, today }
  project_ids = stored.projects.map(project => project.id)
  projects_due_on = due_dates_of(stored.projects)
  Forecast {
    project_ids,
    projects_due_on,
    schedule: slack.schedule(whole),
    rows,
    positions,
    plan: whole,
  }
}

fn due_dates_of(projects: [ProjectRow]) -> Map<Int, Day> {
  claim are_due_dates_of(result, projects)

  var due_dates = Map<Int, Day>()
  for project in projects {
    if project.due_on is some(date) { due_dates[project.id] = day_of(date) }
  }

  due_dates
}

// Tasks that have the same calendar share one copy of it.
fn nodes_without_links(rows: [TaskRow], stored: Linked) -> List<Node> {
  claim result.size == rows.size
  claim every at, node in result { node.links.is_empty() and stands_for(node, rows[at], stored) }

  var people = Map<Int, Frozen<Calendar>>()
  for person in stored.people {
    invariant every id, own in people {
      any each in stored.people { each.id == id and each.days.describes(own) }
    }

    people[person.id] = Frozen.of(person.days.calendar())
  }

  var projects = Map<Int, (Day, Frozen<Calendar>)>()
  for project in stored.projects {
    invariant every id, found in projects {
      any each in stored.projects {
        each.id == id and day_of(each.starts_on) == found.0 and each.days.describes(found.1)
      }
    }

    projects[project.id] = (day_of(project.starts_on), Frozen.of(project.days.calendar()))
  }

  rows.map(row => {
    (starts_on, shared_calendar) = projects.get(row.project_id) else panic("its project was loaded")
    work = Task {
      calendar: match row.assignee_id {
        some(id) => people.get(id) else panic("its assignee was loaded")
        none => shared_calendar
      },
      duration: row.duration_days,
      not_before: max(starts_on, row.not_before.map(date => day_of(date)) else starts_on),
      progress: row.recorded.progress(),
    }

    Node { task: work, project_id: row.project_id, links: [] }
  })
}

fn add_links(edit nodes: List<Node>, links: [LinkRow], positions: Map<Int, Size>) {
  proved require every node in nodes { node.links.is_empty() }
  claim has_just(nodes, links, positions) and nodes.size == (old nodes).size
  claim every at, node in nodes {
    node.task == (old nodes)[at].task and node.project_id == (old nodes)[at].project_id
  }

  for count, link in links {
    invariant has_just(nodes, links[..count], positions)

    from = position(positions, link.from_task_id)
    to = position(positions, link.to_task_id)
    nodes[to].links.push(Link { from, kind: link.kind, lag_days: link.lag_days })
  }
}

pub fn Forecast.position_of(self, task_id: Int) -> Size { position(@positions, task_id) }

pub fn Forecast.task(self, id: Int) -> read Task { @plan.nodes[@position_of(id)].task }

pub fn Forecast.snapshot(self) -> Snapshot {
  Snapshot.of(@plan, @rows.map(row => row.id), @schedule.earliest)
}

// Puts each task after those that it waits for.
fn in_link_order(stored: Linked) -> List<TaskRow> {
  claim result.size == stored.tasks.size
  claim every row in stored.tasks { result.has(row) }
  claim every row in result { stored.tasks.has(row) }

  positions = positions_in(stored.tasks)
  edges = stored.links.map(link => {
    (Int(position(positions, link.to_task_id)), Int(position(positions, link.from_task_id)))
  })

  waits_for = Graph.from_edges(stored.tasks.size, edges) else panic("each edge joins two tasks")
  order = waits_for.reverse_toposort() catch _ { panic("a link that closes a loop is refused") }
  order.map(at => stored.tasks[at])
}

fn positions_in(rows: [TaskRow]) -> Map<Int, Size> {
  claim is_index(result, rows)

  var positions = Map<Int, Size>()
  for at, row in rows { positions[row.id] = at }
  positions
}

fn position(positions: Map<Int, Size>, task_id: Int) -> Size {
  positions.get(task_id) else panic("the task's project was loaded")
}
