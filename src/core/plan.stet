// Linked tasks, and the earliest dates that their links allow.
import json { Json }
import sql { Row }
import ./calendar { Day }
import ./task { End, Span, Task }

// Which end of the earlier task holds back which end of the later one.
pub table Kind     | from_end: End | to_end: End {
  finish_to_start  | :finish       | :start
  start_to_start   | :start        | :start
  finish_to_finish | :finish       | :finish
  start_to_finish  | :start        | :finish
}

pub Kind is Json
pub Kind is Row

// A link's wait, in calendar days.
pub type LagDays = Int where 0 <= it <= 1_000

// `from` is the earlier task's position in the plan.
pub data Link { from: Size, kind: Kind, lag_days: LagDays }

pub data Node { task: Task, project_id: Int, links: List<Link> }

// Each task comes after all that it waits for, so there's no loop.
pub data Plan { nodes: List<Node>, today: Day }
  where every at, node in nodes {
    every link in node.links { link.from < at }
  }

// The days between a link's two ends. With no lag, work begins the day after a finish, but a
// milestone marks the end of its day, so it can share that day.
pub fn gap(link: Link, later: Task) -> Int {
  link.lag_days + Int(link.kind is :finish_to_start and not later.is_milestone())
}

// Whether a link is kept. It can't hold back an end that has already happened.
pub spec fn is_kept(link: Link, earlier: Span, later: Span, later_task: Task) -> Bool {
  lag = link.lag_days
  match link.kind {
    :finish_to_start => not later_task.can_move(:start)
      or later.start > earlier.finish + lag
      or (later_task.duration == 0 and later.start == earlier.finish + lag)
    :start_to_start => not later_task.can_move(:start) or later.start >= earlier.start + lag
    :finish_to_finish => not later_task.can_move(:finish) or later.finish >= earlier.finish + lag
    :start_to_finish => not later_task.can_move(:finish) or later.finish >= earlier.start + lag
  }
}

// Whether the task could take this span, if the tasks before it had these dates.
pub spec fn Node.allows(self, span: Span, dates: [Span], today: Int) -> Bool {
  @task.fits(span, today) and every link in @links {
    link.from < dates.size and is_kept(link, dates[link.from], span, @task)
  }
}

// Whether the work could be done on these dates, which have a span for each task.
pub spec fn Plan.allows(self, dates: [Span]) -> Bool {
  dates.size == @nodes.size and every at, node in @nodes { node.allows(dates[at], dates, @today) }
}

pub spec fn are_by(first: [Span], second: [Span]) -> Bool {
  first.size <= second.size and every at, span in first { span.is_by(second[at]) }
}

// The day on which a link lets go of the end that it holds back.
pub spec fn release_day(link: Link, earlier: Span, later_task: Task) -> Int {
  link.lag_days + match link.kind {
    :finish_to_start => if later_task.duration == 0 { earlier.finish } else { earlier.finish + 1 }
    :finish_to_finish => earlier.finish
    :start_to_start | :start_to_finish => earlier.start
  }
}

// Whether something sets this span: the task itself, or one of its links.
pub spec fn Node.has_reason_for(self, span: Span, dates: [Span], today: Int) -> Bool {
  @task.is_soonest(span, today) or any link in @links {
    link.from < dates.size
      and @task.is_held_to(release_day(link, dates[link.from], @task), link.kind.to_end, span)
  }
}

pub spec fn Plan.has_reasons_for(self, dates: [Span]) -> Bool {
  dates.size == @nodes.size
    and every at, node in @nodes { node.has_reason_for(dates[at], dates, @today) }
}

// Returns the first day that a link allows for the end that it holds back.
pub fn Node.first_day(self, link: Link, dates: [Span]) -> Day {
  dates[link.from].at(link.kind.from_end) + gap(link, @task)
}

// Whether neither of the two ends that the node's link joins has happened.
pub fn Plan.joins_forecasts(self, node: Node, link: Link) -> Bool {
  @nodes[link.from].task.can_move(link.kind.from_end) and node.task.can_move(link.kind.to_end)
}

pub fn Plan.earliest(self) -> List<Span> {
  claim @allows(result) and @has_reasons_for(result)
  claim every other: [Span] {
    if @allows(other) { are_by(result, other) }
  }

  var dates = List<Span>()
  for node in @nodes { dates.push(node.earliest(dates, @today)) }

  dates
}

fn Node.earliest(self, dates: [Span], today: Day) -> Span {
  proved require every link in @links { link.from < dates.size }
  claim @allows(result, dates, today) and @has_reason_for(result, dates, today)
  claim every other: [Span], span: Span {
    if are_by(dates, other) and @allows(span, other, today) { result.is_by(span) }
  }

  proof calendar.ranks_are_in_order(@task.calendar)
  var floor = Span { start: today, finish: today }
  for at, link in @links {
    invariant every done in @links[..at] { floor.at(done.kind.to_end) >= @first_day(done, dates) }
    invariant every end: End {
      floor.at(end) == today or any done in @links {
        done.kind.to_end == end and floor.at(end) == release_day(done, dates[done.from], @task)
      }
    }

    // The floor rules out no dates that would work.
    invariant every other: [Span], span: Span {
      if are_by(dates, other) and @allows(span, other, today) { @task.in_order(floor, span) }
    }

    match link.kind.to_end {
      :start => floor.start = max(floor.start, @first_day(link, dates))
      :finish => floor.finish = max(floor.finish, @first_day(link, dates))
    }
  }

  @task.earliest(floor, today)
}
