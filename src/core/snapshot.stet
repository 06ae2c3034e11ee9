// A schedule as it stood at one moment, with enough about its links to explain a move later.
import ./calendar { Day }
import ./plan { Kind, LagDays, Link, Node, Plan, release_day }
import ./task { End, Span, Task }

// How a link bears on the end that it holds back.
// - `tight`: that end is on the first working day that the link allows.
// - `passed`: the link let go of it earlier, but that end has happened since, or is due now.
// - `loose`: something else sets that end, or the task went ahead without waiting, or it had to
//   wait longer for its `not_before`.
pub type Grip = tight | passed | loose

// `from` is a position in the snapshot, and `first_day` is the first that the link allows.
// `idle_days` counts the days just before that one on which the waiting task doesn't work, so a
// link that let go that much sooner would gain it nothing. Older baselines lack the defaulted
// fields.
pub data Tie {
  from: Size,
  kind: Kind,
  lag_days: LagDays = 0,
  first_day: Day,
  idle_days: Int = 0,
  grip: Grip,
}

// Older baselines lack `has_finished`. It can't matter there, since a finish that had already
// happened hasn't moved.
pub data Entry {
  id: Int,
  span: Span,
  is_milestone: Bool,
  has_started: Bool,
  has_finished: Bool = false,
  ties: List<Tie>,
}

pub fn Entry.has_happened(self, end: End) -> Bool {
  match end {
    :start => @has_started
    :finish => @has_finished
  }
}

pub data Snapshot { entries: List<Entry> = [] }
  where every at, entry in entries {
    every tie in entry.ties { tie.from < at }
  }

// Whether the tie is that link, with the grip that it has on these dates.
pub spec fn Tie.shows(self, link: Link, work: Task, span: Span, dates: [Span], today: Int) -> Bool {
  earlier = dates.get(link.from) else return false
  (own, day) = (work.calendar, span.at(link.kind.to_end))
  has_waited = day >= earlier.at(link.kind.from_end) + link.lag_days
  is_overtaken = work.not_before <= day and own.rank(@first_day) < own.rank(work.not_before)
  @from == link.from
    and @kind == link.kind
    and @lag_days == link.lag_days
    and @first_day == release_day(link, earlier, work)
    and own.works(@first_day - @idle_days - 1)
    and own.rank(@first_day - @idle_days - 1) == own.rank(@first_day) - 1
    and (@grip is :tight) == (has_waited and own.rank(day) <= own.rank(@first_day))
    and (@grip is :tight
      or (@grip is :passed)
        == (has_waited and own.rank(day) <= own.rank(today) and not is_overtaken))
}

pub spec fn Entry.shows(self, node: Node, span: Span, dates: [Span], today: Int) -> Bool {
  @span == span
    and @is_milestone == (node.task.duration == 0)
    and @has_started == (node.task.progress is not :unstarted)
    and @has_finished == (node.task.progress is :finished(_))
    and @ties.size == node.links.size
    and every i, tie in @ties { tie.shows(node.links[i], node.task, span, dates, today) }
}

// Whether the entries are the plan's tasks and links, on these dates.
pub spec fn shows(entries: [Entry], whole: Plan, dates: [Span]) -> Bool {
  entries.size == whole.nodes.size
    and entries.size <= dates.size
    and every at, entry in entries { entry.shows(whole.nodes[at], dates[at], dates, whole.today) }
}

// `ids` and `dates` are in the order of the plan's nodes.
pub fn Snapshot.of(whole: Plan, ids: [Int], dates: [Span]) -> Snapshot {
  claim shows(result.entries, whole, dates)
  claim every at, entry in result.entries { ids.get(at) == entry.id }

  var entries = List<Entry>()
  for at, node in whole.nodes {
    entries.push(Entry {
      id: ids[at],
      span: dates[at],
      is_milestone: node.task.is_milestone(),
      has_started: not node.task.can_move(:start),
      has_finished: not node.task.can_move(:finish),
      ties: node.links.map(link => tie_of(node, link, dates[at], dates, whole.today)),
    })
  }

  Snapshot { entries }
}

fn tie_of(node: Node, link: Link, span: Span, dates: [Span], today: Day) -> Tie {
  claim result.shows(link, node.task, span, dates, today)

  first_day = node.first_day(link, dates)
  day = span.at(link.kind.to_end)
  own = node.task.calendar
  opening = node.task.not_before
  is_overtaken = opening <= day and own.number_of(first_day) < own.number_of(opening)
  grip: Grip = if day < dates[link.from].at(link.kind.from_end) + link.lag_days {
    :loose
  } else if own.number_of(day) <= own.number_of(first_day) {
    :tight
  } else if own.number_of(day) <= own.number_of(today) and not is_overtaken {
    :passed
  } else {
    :loose
  }

  idle_days = first_day - 1 - own.working_day(own.number_of(first_day) - 1)
  Tie { from: link.from, kind: link.kind, lag_days: link.lag_days, first_day, idle_days, grip }
}
