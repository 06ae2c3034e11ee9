// The milestones whose dates differ between two schedules.
import ./calendar { Day }
import ./sides { Side }

pub data Move { id: Int, was: Day, now: Day }

// Returns the milestones that are on both sides with different dates, soonest first.
pub fn moved(before: Side, after: Side) -> List<Move> {
  // Each has moved, and has its real dates.
  claim every move in result {
    before.find(move.id) is some(was)
      and after.find(move.id) is some(now)
      and now.is_milestone
      and move.was == was.span.finish
      and move.now == now.span.finish
      and move.was != move.now
  }

  // None is missed.
  claim every now in after.entries {
    if now.is_milestone
        and before.find(now.id) is some(was)
        and was.span.finish != now.span.finish {
      any move in result { move.id == now.id }
    }
  }

  claim every i in 1..result.size { result[i - 1].now <= result[i].now }

  moves = after.entries.filter_map(entry => {
    was = (try before.span_of(entry.id)).finish
    if not entry.is_milestone or was == entry.span.finish { return none }
    Move { id: entry.id, was, now: entry.span.finish }
  })

  moves.sorted_by(move => (move.now, move.id))
}
