// One side of a comparison between two schedules.
import ./plan { Kind, LagDays }
import ./snapshot { Entry, Snapshot }
import ./task { Span }

// A snapshot whose tasks and links can be looked up by the tasks' ids. `unlinked` has the dates of
// tasks that still exist, but whose projects have left it. They only serve to judge going ahead.
pub type Side {
  pub readonly entries: List<Entry>,
  pub readonly unlinked: Map<Int, Span>,
  positions: Map<Int, Size>,
  lags: Map<(Int, Int, Kind), LagDays>,
}
  claim every at, entry in @entries {
    @positions.get(entry.id) == at and every tie in entry.ties { tie.from < at }
  }
  claim every id, at in @positions { at < @entries.size and @entries[at].id == id }
  claim every from: Int, to: Int, kind: Kind, days: Int {
    (@lags.get((from, to, kind)) is some(lag) and lag >= days)
      == has_wait(@entries, from, to, kind, days)
  }

// Whether the tasks with these ids have a link of this kind.
pub spec fn has_link(entries: [Entry], from: Int, to: Int, kind: Kind) -> Bool {
  has_wait(entries, from, to, kind, 0)
}

// Whether they have one whose lag is at least this many days.
pub spec fn has_wait(entries: [Entry], from: Int, to: Int, kind: Kind, days: Int) -> Bool {
  any entry in entries {
    entry.id == to and any tie in entry.ties {
      tie.kind == kind
        and tie.lag_days >= days
        and tie.from < entries.size
        and entries[tie.from].id == from
    }
  }
}

// Whether they have one whose lag is longer than the days between its two ends, so that the task
// that waits has gone ahead. Lags are whole days, so that's a lag of at least one more.
pub spec fn cuts_wait_short(
  entries: [Entry],
  from: Int,
  to: Int,
  kind: Kind,
  days_between: Int,
) -> Bool {
  has_wait(entries, from, to, kind, days_between + 1)
}

pub fn Side.of(take taken: Snapshot) -> Side {
  claim result.entries == taken.entries and result.unlinked.is_empty()

  Side {
    positions: positions_in(taken.entries),
    lags: lags_in(taken),
    entries: taken.entries,
    unlinked: Map(),
  }
}

pub fn Side.with_unlinked(take self, take spans: Map<Int, Span>) -> Side {
  claim result.entries == (old self).entries and result.unlinked == spans

  @unlinked = spans
  self
}

fn positions_in(entries: [Entry]) -> Map<Int, Size> {
  claim every at, entry in entries { result.get(entry.id) == at }
  claim every id, at in result { at < entries.size and entries[at].id == id }

  var positions = Map<Int, Size>()
  for at, entry in entries {
    if positions.put(entry.id, at) is not none { panic("no two tasks have the same id") }
  }

  positions
}

// The database allows two tasks one link of each kind, but a Snapshot's type doesn't say so, and
// the claims are about any snapshot. If a link were repeated, its longest lag would be the one that
// held.
fn lags_in(taken: Snapshot) -> Map<(Int, Int, Kind), LagDays> {
  claim every from: Int, to: Int, kind: Kind, days: Int {
    (result.get((from, to, kind)) is some(lag) and lag >= days)
      == has_wait(taken.entries, from, to, kind, days)
  }

  var lags = Map<(Int, Int, Kind), LagDays>()
  for at, entry in taken.entries {
    invariant every from: Int, to: Int, kind: Kind {
      if lags.get((from, to, kind)) is some(lag) { has_wait(taken.entries, from, to, kind, lag) }
    }

    for count, tie in entry.ties {
      invariant every done in taken.entries[..at] {
        every each in done.ties {
          lags.get((taken.entries[each.from].id, done.id, each.kind)) is some(lag)
            and lag >= each.lag_days
        }
      }

      invariant every done in entry.ties[..count] {
        lags.get((taken.entries[done.from].id, entry.id, done.kind)) is some(lag)
          and lag >= done.lag_days
      }

      key = (taken.entries[tie.from].id, entry.id, tie.kind)
      lags[key] = max(lags.get(key) else tie.lag_days, tie.lag_days)
    }
  }

  lags
}

// The task with this id, if it's on this side.
pub spec fn Side.find(self, id: Int) -> Entry? {
  claim if result is some(entry) { entry.id == id and @entries.has(entry) }
  claim every entry in @entries { entry.id != id or result == entry }

  @entries[try @positions.get(id)]
}

pub fn Side.position_of(self, id: Int) -> Size? {
  claim match result {
    some(at) => at < @entries.size and @find(id) == @entries[at]
    none => @find(id) is none
  }

  @positions.get(id)
}

pub fn Side.span_of(self, id: Int) -> Span? {
  claim result == @find(id)?.span

  @entries[try @positions.get(id)].span
}

// The same, even if the task's project has been unlinked.
pub fn Side.known_span(self, id: Int) -> Span? {
  claim result == (@find(id)?.span else @unlinked.get(id))

  @span_of(id) else @unlinked.get(id)
}

// Returns the lag of the link of this kind between the tasks with these ids, if they have one.
pub fn Side.lag_of(self, from: Int, to: Int, kind: Kind) -> LagDays? { @lags.get((from, to, kind)) }
