// Judges a chain by the plain model: what really changed between two moments, and what that forced.
// It calls none of the real code.
import ../core/task { End }
import ./plain { Day, Link, Model, Span }

// The model at one moment, with its dates. `all_spans` also has those of unlinked projects.
pub data Outlook { model: Model, spans: Map<Int, Span>, all_spans: Map<Int, Span> }

pub fn Outlook.of(model: Model) -> Outlook {
  spans = model.earliest()
  Outlook { model, spans, all_spans: spans }
}

pub fn Outlook.around(project: Int, model: Model) -> Outlook {
  Outlook { ..Outlook.of(model.around(project)), all_spans: model.earliest() }
}

// Returns each milestone's id, and its dates before and after, if those differ.
pub fn moves_between(before: Outlook, after: Outlook) -> List<(Int, Day, Day)> {
  moves = after.spans.filter_map((id, now) => {
    was = try before.spans.get(id)
    if after.model.tasks[id].duration > 0 or was.finish == now.finish { return none }
    (id, was.finish, now.finish)
  })

  moves.sorted_by(((id, _, now)) => (now, id))
}

pub fn check_chain(chain: [Int], id: Int, before: Outlook, after: Outlook) {
  (was, now) = (before.spans.get(id)?.finish, after.spans[id].finish)
  expect chain.is_empty() == (was == now)
  if chain.is_empty() { return }

  has_come_forward = was is some(day) and day > now
  late = if has_come_forward { before } else { after }
  blank = Outlook.of(Model {})  // A new task is judged as if there were nothing to compare with.
  early = if was is none { blank } else if has_come_forward { after } else { before }
  expect chain.last() == id and explains(chain, :finish, late, early)

  // It begins where something was changed, or where the days ran out.
  expect has_own_reason(chain[0], late, early) or late.model.links.any(link => {
    link.from == chain[0] and link.to == chain.get(1) and is_new_wait(link, early)
  })
}

// Whether the link wasn't there at the other moment, or had a shorter lag.
fn is_new_wait(link: Link, early: Outlook) -> Bool {
  (early.model.lag_of(link) else return true) < link.lag
}

// Whether the chain accounts for this end of its last task. If a link that passed on a delay sets
// that date, the chain has to go on by such a link. If none does, it has to go on by one that kept
// the task waiting longest. It stops only where no link passed on a delay.
fn explains(chain: [Int], end: End, late: Outlook, early: Outlook) -> Bool {
  id = chain[chain.size - 1]
  is_fixed = end is :start and late.model.tasks[id].started_on is not none
  pushes = late.model.links.filter(link => {
    link.to == id
      and has_slipped(id, end, late, early)
      and (link.holds_start() or not is_fixed)
      and passes_on_delay(link, late, early)
  })

  if chain.size == 1 { return pushes.is_empty() }

  // Once a task has started, the link that set its start no longer sets its finish.
  has_left_start = end is :finish and late.model.tasks[id].started_on is not none
  setting = pushes.filter(link => {
    sets_date(link, late) and not (has_left_start and link.holds_start())
  })

  longest = pushes.map(link => days_waited(link, late, early)).max()
  costliest = pushes.filter(link => days_waited(link, late, early) == longest)
  (if setting.is_empty() { costliest } else { setting }).any(link => {
    link.from == chain[chain.size - 2]
      and explains(chain[..chain.size - 1], end_followed(link), late, early)
  })
}

fn end_followed(link: Link) -> End {
  if link.follows_start() { :start } else { :finish }
}

fn day_at(span: Span, end: End) -> Day {
  if end is :start { span.start } else { span.finish }
}

pub fn day_held(link: Link, at: Outlook) -> Day {
  day_at(at.spans[link.to], if link.holds_start() { :start } else { :finish })
}

fn has_slipped(id: Int, end: End, late: Outlook, early: Outlook) -> Bool {
  day_at(early.spans.get(id) else return true, end) < day_at(late.spans[id], end)
}

// Whether the link is against its task being on this day.
fn forbids(link: Link, day: Day, at: Outlook) -> Bool {
  at.model.is_against(link, at.spans[link.from], Span { start: day, finish: day })
}

// Whether the link would be against the task being a working day before this one.
fn holds_until(link: Link, day: Day, at: Outlook) -> Bool {
  var sooner = day - 1
  while not at.model.calendar_of(link.to).works(sooner) { sooner -= 1 }
  forbids(link, sooner, at)
}

fn has_gone_ahead(link: Link, at: Outlook) -> Bool {
  day_held(link, at) < day_at(at.spans[link.from], end_followed(link)) + link.lag
}

fn sets_date(link: Link, at: Outlook) -> Bool {
  not has_gone_ahead(link, at) and holds_until(link, day_held(link, at), at)
}

// Counts the days, from the task's other date to its date now, that the link was against.
fn days_waited(link: Link, late: Outlook, early: Outlook) -> Int {
  if not early.spans.has(link.to) { return 0 }
  var count = 0
  for day in day_held(link, early)..day_held(link, late) { count += Int(forbids(link, day, late)) }
  count
}

fn passes_on_delay(link: Link, late: Outlook, early: Outlook) -> Bool {
  has_source_slipped = has_slipped(link.from, end_followed(link), late, early)
  if not early.spans.has(link.to) { return has_source_slipped and sets_date(link, late) }

  // With the source where it is, the task couldn't have kept its other date.
  (day, other_day) = (day_held(link, late), day_held(link, early))
  if not (other_day < day and forbids(link, other_day, late)) { return false }
  is_slip_on_old_link = has_source_slipped and early.model.lag_of(link) is not none
  if has_gone_ahead(link, late) { return is_slip_on_old_link }

  is_due = day <= late.model.calendar_of(link.to).last_of(1, late.model.today)
  opening = late.model.opening_of(link.to)
  is_overtaken = opening <= day and not holds_until(link, opening, late)
  if not (sets_date(link, late) or (is_due and not is_overtaken)) { return false }
  if has_gone_ahead_since(link, early) { return is_slip_on_old_link }
  is_new_wait(link, early)
    or first_allowed(link, early.spans[link.from], late.model)
      < first_allowed(link, late.spans[link.from], late.model)
}

// This goes by the lag that the link has now, or had if it's gone. A deleted source has no dates.
fn has_gone_ahead_since(link: Link, now: Outlook) -> Bool {
  source = now.all_spans.get(link.from) else return false
  lag = now.model.lag_of(link) else link.lag
  now.model.is_spent(link) and day_held(link, now) < day_at(source, end_followed(link)) + lag
}

// Returns the first of the waiting task's working days that the link isn't against.
fn first_allowed(link: Link, source: Span, model: Model) -> Day {
  var day = source.start
  while not model.calendar_of(link.to).works(day)
      or model.is_against(link, source, Span { start: day, finish: day }) {
    day += 1
  }

  day
}

// Whether something about the task itself is different, or it was to have been worked on by now.
fn has_own_reason(id: Int, late: Outlook, early: Outlook) -> Bool {
  (task, other) = (late.model.tasks[id], early.model.tasks.get(id) else return true)
  due = if task.started_on is none { early.spans[id].start } else { early.spans[id].finish }
  task != other
    or late.model.calendar_of(id) != early.model.calendar_of(id)
    or late.model.opening_of(id) != early.model.opening_of(id)
    or (task.finished_on is none and due < late.model.today)
}
