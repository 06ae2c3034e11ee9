// Saves a new calendar, and settles the work that's underway on it.
import error
import sql
import server/db { Tx }
import ./access { CalendarOwner, Lead }
import ./core/settling { Change }
import ./dates
import ./forecast { Forecast }
import ./limits
import ./linked { Linked, TaskRow }
import ./moves { Moves }
import ./recorded { Recorded }
import ./working_days { WorkingDays }

pub fn set_for_project(edit tx: Tx, lead: Lead, sent: WorkingDays) -> Moves {
  id = lead.project_id
  change = error.found(tx.find<linked.ProjectRow>(access.projects(), id)).days.change_to(sent)
  before = forecast.load(edit tx, [id])
  _ = settle(edit tx, lead.tasks(), before, change, row => {
    row.project_id == id and row.assignee_id is none
  })

  tx.must_change("update {lead.project()} set {sent.columns<access.Projects>()} where id = {id}")
  moves.since(edit tx, before)
}

// A person may work in many projects that aren't linked, and each group has to be read with the old
// calendar, to see what moves. So the new one is only saved at the end. Reading a group again would
// still give the old one, which is why its rows are changed in memory, unlike a project's.
pub fn set_for_person(edit tx: Tx, owner: CalendarOwner, sent: WorkingDays) -> Moves {
  id = owner.account_id
  change = error.found(tx.find<linked.PersonRow>(access.accounts(), id)).days.change_to(sent)
  project_ids = tx.all<Int>("""
    select distinct project_id from {access.tasks()}
    where assignee_id = {id} and finished_on is null order by project_id
    """)

  today = dates.today()
  var tally = moves.Tally()
  linked.each_group(edit tx, project_ids, (group_tx, group) => {
    before = forecast.of(group, today)
    settled = settle(edit group_tx, owner.tasks(), before, change, row => row.assignee_id == id)
    after = forecast.of(with_calendar(group, id, sent, settled), today)
    limits.check_finishes(before, after)
    tally.add(before, after)
  })

  tx.must_change(owner.set_calendar(sent))
  tally.reply()
}

// Returns the rows as they'll be once the person's calendar and the settled progress are saved.
fn with_calendar(
  take group: Linked,
  person_id: Int,
  days: WorkingDays,
  settled: Map<Int, Recorded>,
) -> Linked {
  for edit person in group.people {
    if person.id == person_id { person.days = days }
  }

  for edit row in group.tasks {
    if settled.get(row.id) is some(progress) { row.recorded = progress }
  }

  group
}

// Saves the progress of each task whose past days the change settles, and returns it by task id.
fn settle(
  edit tx: Tx,
  tasks: sql.Writable<access.Tasks, sql.Everyone>,
  before: Forecast,
  change: Change,
  is_on_calendar: fn(TaskRow) -> Bool,
) -> Map<Int, Recorded> {
  var settled = Map<Int, Recorded>()
  for row in before.rows {
    if not is_on_calendar(row) { continue }
    work = before.task(row.id)
    progress = change.settle(work, before.plan.today)
    if progress == work.progress { continue }
    kept = Recorded.of(progress)
    tx.must_change("""
      update {tasks} set counted_from = {kept.counted_from}, days_left = {kept.days_left}
      where id = {row.id}
      """)

    settled[row.id] = kept
  }

  settled
}
