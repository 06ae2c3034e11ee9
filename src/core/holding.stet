// The work that's holding a date now. Unlike a move's chain, this needs no earlier schedule.
import ./plan { Link, Plan }
import ./task { Span }

// Returns the position of the task that's holding each task, if any is. Of several, it's the one
// with the lowest id. `dates` and `ids` are in the order of the plan's nodes.
pub fn holders(whole: Plan, dates: [Span], ids: [Int]) -> List<Size?> {
  List.filled_by(whole.nodes.size, at => holder_of(whole, dates, ids, at))
}

fn holder_of(whole: Plan, dates: [Span], ids: [Int], at: Size) -> Size? {
  holding = whole.nodes[at].links.filter(link => is_holding(whole, dates, link, at))
  holding.min_by(link => ids[link.from])?.from
}

fn is_holding(whole: Plan, dates: [Span], link: Link, at: Size) -> Bool {
  node = whole.nodes[at]
  own = node.task.calendar
  whole.joins_forecasts(node, link)
    and own.number_of(dates[at].at(link.kind.to_end)) == own.number_of(node.first_day(link, dates))
}

// Returns the positions of the tasks that each hold the next, ending at `last`.
pub fn chain_to(last: Size, held_by: [Size?]) -> List<Size> {
  var back: List<Size> = [last]
  while held_by[back[back.size - 1]] is some(holder) { back.push(holder) }
  back.reversed()
}
