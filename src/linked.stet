// Reads all that some projects' dates depend on.
import sql { Row }
import time { Date }
import server/db { Tx }
import ./access
import ./core/task { WorkDays }
import ./working_days { WorkingDays }

pub data ProjectRow is Row { id: Int, starts_on: Date, days: WorkingDays }
pub data PersonRow is Row { id: Int, days: WorkingDays }

pub data TaskRow is Row {
  id: Int,
  project_id: Int,
  name: Text,
  duration_days: WorkDays,
  assignee_id: Int?,
  not_before: Date?,
}

// `people` are the tasks' assignees.
pub data Linked { projects: List<ProjectRow>, people: List<PersonRow>, tasks: List<TaskRow> }

pub fn load(edit tx: Tx, project_ids: [Int]) -> Linked {
  projects = tx.all<ProjectRow>("""
    select id, starts_on, weekdays, days_off from {access.projects()}
    where id = any({project_ids}) order by id
    """)

  ids = projects.map(project => project.id)
  tasks =
    tx.all<TaskRow>("select * from {access.tasks()} where project_id = any({ids}) order by id")
  assignee_ids = Set.of(tasks.filter_map(row => row.assignee_id)).keys()
  people = tx.all<PersonRow>(
    "select id, weekdays, days_off from {access.accounts()} where id = any({assignee_ids})"
  )

  Linked { projects, people, tasks }
}
