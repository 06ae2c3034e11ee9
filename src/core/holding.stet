// The work that's holding a date now. Unlike a move's chain, this needs no earlier schedule.
import ./plan { Link, Plan, release_day }
import ./task { Span }

// Whether this link of the task at `at` joins two forecasts, and the end that it holds is on the
// first working day that it allows.
spec fn holds(whole: Plan, dates: [Span], link: Link, at: Int) -> Bool {
  link.from < at < min(whole.nodes.size, dates.size)
    and whole.nodes[link.from].task.can_move(link.kind.from_end)
    and whole.nodes[at].task.is_held_to(
      release_day(link, dates[link.from], whole.nodes[at].task),
      link.kind.to_end,
      dates[at],
    )
}

// Whether `holder` has the lowest id of the tasks that hold this one, or is none if none does.
pub spec fn is_holder(holder: Size?, whole: Plan, dates: [Span], ids: [Int], at: Int) -> Bool {
  node = whole.nodes.get(at) else return false
  match holder {
    some(from) => (any link in node.links { link.from == from and holds(whole, dates, link, at) })
      and every link in node.links {
        if holds(whole, dates, link, at) {
          max(from, link.from) < ids.size and ids[from] <= ids[link.from]
        }
      }
    none => every link in node.links { not holds(whole, dates, link, at) }
  }
}

// Returns the position of the task that's holding each task, if any is. `dates` and `ids` are in
// the order of the plan's nodes.
pub fn holders(whole: Plan, dates: [Span], ids: [Int]) -> List<Size?> {
  require dates.size == whole.nodes.size, ids.size == whole.nodes.size
  claim result.size == whole.nodes.size
  claim every at, holder in result { is_holder(holder, whole, dates, ids, at) }

  List.filled_by(whole.nodes.size, at => holder_of(whole, dates, ids, at))
}

fn holder_of(whole: Plan, dates: [Span], ids: [Int], at: Size) -> Size? {
  require dates.size == whole.nodes.size, ids.size == whole.nodes.size
  claim is_holder(result, whole, dates, ids, at)

  holding = whole.nodes[at].links.filter(link => is_holding(whole, dates, link, at))
  holding.min_by(link => ids[link.from])?.from
}

fn is_holding(whole: Plan, dates: [Span], link: Link, at: Size) -> Bool {
  node = whole.nodes[at]
  own = node.task.calendar
  whole.joins_forecasts(node, link)
    and own.number_of(dates[at].at(link.kind.to_end)) == own.number_of(node.first_day(link, dates))
}

// Returns the positions of the tasks that each hold the next, ending at `last`.
pub fn chain_to(last: Size, held_by: [Size?]) -> List<Size> {
  claim result.last() == last and held_by.get(result[0]) is some(none)
  claim every i in 1..result.size {
    held_by.get(result[i]) is some(some(holder)) and holder == result[i - 1]
  }

  var back: List<Size> = [last]
  while held_by[back[back.size - 1]] is some(holder) {
    invariant every i in 1..back.size {
      held_by.get(back[i - 1]) is some(some(next)) and next == back[i]
    }

    back.push(holder)
  }

  back.reversed()
}
