// Each project's finish, and how late each task can be without moving any of those.
import ./calendar { Day }
import ./plan { Node, Plan, are_by, gap, is_kept }
import ./task { Span }

// The lists are in the order of the plan's nodes. A project with no tasks has no finish.
pub data Schedule { earliest: List<Span>, latest: List<Span>, finishes: Map<Int, Day> }

// Whether, on these dates, no project finishes later than `finishes` says.
pub spec fn is_on_time(plan: Plan, dates: [Span], finishes: Map<Int, Day>) -> Bool {
  dates.size == plan.nodes.size and every at, node in plan.nodes {
    finishes.get(node.project_id) is some(finish) and dates[at].finish <= finish
  }
}

pub fn schedule(plan: Plan) -> Schedule {
  // Both sets of dates would work, and neither moves a project's finish.
  claim plan.allows(result.earliest) and is_on_time(plan, result.earliest, result.finishes)
  claim plan.allows(result.latest) and is_on_time(plan, result.latest, result.finishes)

  // No task could be any earlier, and none can be any later without moving a finish.
  claim every other: [Span] {
    if plan.allows(other) { are_by(result.earliest, other) }
  }

  claim every other: [Span] {
    if plan.allows(other) and is_on_time(plan, other, result.finishes) {
      are_by(other, result.latest)
    }
  }

  // Each task's earliest dates are set by the task itself or by one of its links.
  claim plan.has_reasons_for(result.earliest)

  // A project's finish isn't padded.
  claim every project_id, finish in result.finishes {
    any at, node in plan.nodes {
      node.project_id == project_id and result.earliest[at].finish == finish
    }
  }

  // Whatever the links say, nobody is told to start in the past or on a day off, an actual date is
  // shown as it was recorded, and slack is never negative.
  claim every at, node in plan.nodes {
    early = result.earliest[at]
    late = result.latest[at]
    early.finish <= late.finish and match node.task.progress {
      :unstarted => early.start >= plan.today and node.task.calendar.works(early.start)
      :underway(work) => early.start == work.started_on and late.start == work.started_on
      :finished(actual) => early == actual and late == actual
    }
  }

  earliest = plan.earliest()
  finishes = project_finishes(plan, earliest)
  Schedule { latest: latest_dates(plan, finishes), earliest, finishes }
}

// Returns how many of its own working days lie after a task's earliest finish, up to its latest.
// A finished task has no slack to speak of.
pub fn days_of_slack(node: Node, earliest: Span, latest: Span) -> Int? {
  claim (result is none) == (node.task.progress is :finished(_))
  claim if result is some(days) {
    days == node.task.calendar.rank(latest.finish) - node.task.calendar.rank(earliest.finish)
  }

  if not node.task.can_move(:finish) { return none }
  node.task.calendar.number_of(latest.finish) - node.task.calendar.number_of(earliest.finish)
}

fn project_finishes(plan: Plan, dates: [Span]) -> Map<Int, Day> {
  require dates.size == plan.nodes.size
  claim is_on_time(plan, dates, result)
  claim every project_id, finish in result {
    any at, node in plan.nodes { node.project_id == project_id and dates[at].finish == finish }
  }

  var finishes = Map<Int, Day>()
  for at, node in plan.nodes {
    invariant every done in 0..at {
      finishes.get(plan.nodes[done].project_id) is some(finish) and dates[done].finish <= finish
    }

    finish = dates[at].finish
    finishes[node.project_id] = max(finishes.get(node.project_id) else finish, finish)
  }

  finishes
}

// Every task begins with its project's finish as its limit. Going backward, each is put as late as
// its limit allows, and then lowers the limits of the tasks that it waits for.
fn latest_dates(plan: Plan, finishes: Map<Int, Day>) -> List<Span> {
  claim every other: [Span] {
    if plan.allows(other) and is_on_time(plan, other, finishes) {
      are_by(other, result) and plan.allows(result) and is_on_time(plan, result, finishes)
    }
  }

  var dates = plan.nodes.map(node => {
    finish = finishes.get(node.project_id) else panic("a project that has a task has a finish")
    Span { start: finish, finish }
  })

  prove every node in plan.nodes {
    every span: Span {
      if node.task.fits(span, plan.today) { span.start <= span.finish }
    }
  } by {
    task.never_finishes_before_it_starts(node.task)
  }

  for at, node in reverse plan.nodes {
    invariant every other: [Span] {
      if plan.allows(other) and is_on_time(plan, other, finishes) {
        are_by(other, dates)
          and is_on_time(plan, dates, finishes)
          and every done in at..dates.size {
            plan.nodes[done].allows(dates[done], dates, plan.today)
          }
      }
    }

    put_late(node, at, edit dates)
  }

  dates
}

fn put_late(node: Node, at: Size, edit dates: List<Span>) {
  proved require at < dates.size and every link in node.links { link.from < at }
  claim dates.size == (old dates).size
  claim every later in at + 1..dates.size { dates[later] == (old dates)[later] }
  claim every other: [Span], today: Int {
    if other.size == dates.size
        and are_by(other, old dates)
        and node.allows(other[at], other, today) {
      are_by(other, dates) and are_by(dates, old dates) and node.allows(dates[at], dates, today)
    }
  }

  span = node.task.latest(dates[at])
  dates[at] = span
  spec placed = dates
  for count, link in node.links {
    invariant dates.size == placed.size and are_by(dates, placed)
    invariant every later in at..dates.size { dates[later] == placed[later] }
    invariant every done in node.links[..count] { is_kept(done, dates[done.from], span, node.task) }

    invariant every other: [Span], today: Int {
      if other.size == dates.size
          and are_by(other, placed)
          and node.allows(other[at], other, today) {
        are_by(other, dates)
      }
    }

    if not node.task.can_move(link.kind.to_end) { continue }
    last_day = span.at(link.kind.to_end) - gap(link, node.task)
    edit limit = dates[link.from]
    match link.kind.from_end {
      :start => limit.start = min(limit.start, last_day)
      :finish => limit.finish = min(limit.finish, last_day)
    }
  }
}
