// What people rely on the needs for: rules 6 and 7 in NOTES.md.
part of due

// Some task is past the day that it's needed by just when some unfinished work is late.
pub proof fn overrun_just_when_late(plan: Plan, due_on: [Day?], found: [Need?], dates: [Span]) {
  require are_needs(plan, due_on, found), plan.allows(dates)
  claim (any at, each in found { each is some(need) and dates[at].finish > need.span.finish })
    == any at in 0..found.size { is_late(plan, due_on, dates, at) }
}

// A task's due slack is how many working days later it can finish, and still be in time.
pub proof fn due_slack_reaches_the_need(node: Node, now: Span, need: Need, day: Day) {
  require node.task.could_span(need.span), node.task.calendar.works(day)
  claim slack.days_of_slack(node, now, need.span) is some(days)
    and (day <= need.span.finish)
      == (node.task.calendar.rank(day) - node.task.calendar.rank(now.finish) <= days)

  calendar.ranks_are_in_order(node.task.calendar)
}

// Whether any tasks that have been put off still finish when they're needed, and the rest are
// as soon as that allows.
pub spec fn slips_within(plan: Plan, found: [Need?], slipped: [Span]) -> Bool {
  plan.allows(slipped) and every at, node in plan.nodes {
    if found.get(at) is some(some(need)) and slipped[at].finish > need.span.finish {
      node.has_reason_for(slipped[at], slipped, plan.today)
    }
  }
}

// Whatever is late after such a slip was at least as late already.
pub proof fn slipping_is_safe(
  plan: Plan,
  due_on: [Day?],
  found: [Need?],
  dates: [Span],
  slipped: [Span],
) {
  require are_needs(plan, due_on, found), plan.allows(dates), slips_within(plan, found, slipped)
  claim every at in 0..found.size {
    if is_late(plan, due_on, slipped, at) { slipped[at].finish <= dates[at].finish }
  } by {
    none_is_pushed_past_its_need(plan, due_on, found, dates, slipped, at)
  }
}

proof fn none_is_pushed_past_its_need(
  plan: Plan,
  due_on: [Day?],
  found: [Need?],
  dates: [Span],
  slipped: [Span],
  at: Int,
) {
  require are_needs(plan, due_on, found), plan.allows(dates), slips_within(plan, found, slipped)
  require 0 <= at < found.size
  claim if found[at] is some(need) {
    slipped[at].finish <= max(need.span.finish, dates[at].finish)
  }

  decreases at

  node = plan.nodes[at]
  if found[at] is some(need) {
    prove is_enough(plan, due_on, found, at)
    prove every link in node.links {
      is_kept(link, slipped[link.from], need.span, node.task)
        or is_kept(link, slipped[link.from], dates[at], node.task)
    } by {
      none_is_pushed_past_its_need(plan, due_on, found, dates, slipped, link.from)
      task.ends_move_together(plan.nodes[link.from].task)
    }

    calendar.ranks_are_in_order(node.task.calendar)
  }
}
