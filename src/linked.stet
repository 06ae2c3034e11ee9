// Reads all that some projects' dates depend on.
import json { Json }
import sql { Row }
import time { Date }
import server/db { Tx }
import ./access
import ./core/plan { Kind, LagDays }
import ./core/task { WorkDays }
import ./recorded { Recorded }
import ./working_days { WorkingDays }

pub data ProjectRow is Row { id: Int, starts_on: Date, due_on: Date?, days: WorkingDays }
pub data PersonRow is Row { id: Int, days: WorkingDays }

pub data TaskRow is Row {
  id: Int,
  project_id: Int,
  name: Text,
  duration_days: WorkDays,
  assignee_id: Int?,
  not_before: Date?,
  due_on: Date?,
  recorded: Recorded,
}

pub data LinkRow is Json, Row {
  id: Int,
  from_task_id: Int,
  to_task_id: Int,
  kind: Kind,
  lag_days: LagDays,
}

// `people` are the tasks' assignees.
pub data Linked {
  projects: List<ProjectRow>,
  people: List<PersonRow>,
  tasks: List<TaskRow>,
  links: List<LinkRow>,
}

// Reads the group of each of these projects, which needn't be linked, and visits it once. Only one
// group is in memory at a time.
pub fn each_group<E>(edit tx: Tx, project_ids: [Int], visit: fn(edit Tx, take Linked) fails E) {
  var done = Set<Int>()
  for id in project_ids {
    if done.has(id) { continue }
    group = load(edit tx, [id])
    for project in group.projects { done.add(project.id) }
    visit(edit tx, group)
  }
}

// Reads these projects, and every other that a run of links in either direction leads to.
pub fn load(edit tx: Tx, project_ids: [Int]) -> Linked {
  // Postgres expects the search to find millions of rows, and would compile it on every call, which
  // takes a hundred times as long as running it. This lasts until the transaction ends.
  _ = tx.one<Text>("select set_config('jit', 'off', true)")

  projects = tx.all<ProjectRow>("""
    with recursive reached (id) as (
      select unnest({project_ids}::int8[])
      union
      select other.id from reached, lateral (
        select to_project_id as id from {access.links()} where from_project_id = reached.id
        union
        select from_project_id from {access.links()} where to_project_id = reached.id) other)
    select id, starts_on, due_on, weekdays, days_off from {access.projects()}
    where id in (select id from reached) order by id
    """)

  ids = projects.map(project => project.id)
  tasks =
    tx.all<TaskRow>("select * from {access.tasks()} where project_id = any({ids}) order by id")
  assignee_ids = Set.of(tasks.filter_map(row => row.assignee_id)).keys()
  people = tx.all<PersonRow>(
    "select id, weekdays, days_off from {access.accounts()} where id = any({assignee_ids})"
  )

  links = tx.all<LinkRow>("""
    select id, from_task_id, to_task_id, kind, lag_days from {access.links()}
    where to_project_id = any({ids}) order by id
    """)

  Linked { projects, people, tasks, links }
}
