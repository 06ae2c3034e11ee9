// What a chain says about the two plans that it compares: nobody is blamed for nothing.
part of chains

// A plan at one moment, with its earliest dates and the side that's made of them.
pub spec data Version { whole: Plan, dates: List<Span>, side: Side }

pub spec fn Version.is_sound(self) -> Bool {
  @whole.allows(@dates)
    and @whole.has_reasons_for(@dates)
    and snapshot.shows(@side.entries, @whole, @dates)
}

// These are the calls by which a route makes each side.
pub proof fn a_schedule_is_sound(whole: Plan, ids: [Int], unlinked: Map<Int, Span>) {
  require ids.size == whole.nodes.size
  claim if slack.schedule(whole) returns found {
    if Side.of(Snapshot.of(whole, ids, found.earliest)) returns side {
      Version { whole, dates: found.earliest, side }.is_sound()
        and Version { whole, dates: found.earliest, side: side.with_unlinked(unlinked) }.is_sound()
    }
  }
}

spec fn Version.has_at(self, at: Int, id: Int) -> Bool { @side.entries.get(at)?.id == id }

// Whether the task could have had these dates by itself, and links would hold it as they do its
// other version.
pub spec fn could_have_kept(work: Task, other: Task, span: Span, today: Int) -> Bool {
  work.fits(span, today)
    and work.is_milestone() == other.is_milestone()
    and work.can_move(:start) == other.can_move(:start)
    and work.can_move(:finish) == other.can_move(:finish)
}

// Whether these dates have the task begin or end in the past, though it hasn't.
pub spec fn is_overdue(work: Task, span: Span, today: Int) -> Bool {
  match work.progress {
    :unstarted => span.start < today
    :underway(_) => span.finish < today
    :finished(_) => false
  }
}

// Whether the link between the two steps is only on the late side, or has a longer lag there.
pub spec fn is_new_wait(cause: Step, effect: Step, late: Side, early: Side) -> Bool {
  late.find(effect.id) is some(entry) and any tie in entry.ties {
    late.entries.get(tie.from)?.id == cause.id
      and cause.link == tie.kind
      and not has_wait(early.entries, cause.id, effect.id, tie.kind, tie.lag_days)
  }
}

// A chain begins at a real cause. Its first task is on one side only, or its link to the second
// is, or that link's lag is longer. Or else the task couldn't have kept its other dates even with
// no links. In that case it has been changed or reported on, or it's overdue.
pub proof fn a_chain_begins_at_a_cause(
  id: Int,
  steps: [Step],
  late: Version,
  early: Version,
  at: Size,
  other_at: Size,
) {
  require late.is_sound() and early.is_sound()
  require late.side.find(id) is some(entry) and has_slipped(entry, :finish, early.side)
  require is_chain_to(id, steps, late.side, early.side)
  require late.has_at(at, steps[0].id) and early.has_at(other_at, steps[0].id)

  spec work = late.whole.nodes[at].task
  spec other = early.whole.nodes[other_at].task
  spec span = early.dates[other_at]
  spec has_new_wait = steps.size > 1 and is_new_wait(steps[0], steps[1], late.side, early.side)

  claim has_new_wait or not could_have_kept(work, other, span, late.whole.today)
  claim has_new_wait or not identical(work, other) or is_overdue(work, span, late.whole.today)

  if not has_new_wait and could_have_kept(work, other, span, late.whole.today) {
    a_link_is_blamed(steps[0].end(), late, early, at, other_at)
  }
}

// A new task's date is explained as fully as if there were no baseline.
pub proof fn a_baseline_hides_nothing_from_a_new_task(id: Int, baseline: Side, now: Side) {
  require baseline.find(id) is none
  claim if responsible_for(id, baseline, now) returns steps {
    if responsible_for(id, Side.of(Snapshot {}), now) returns in_full { steps == in_full }
  }
}

// A task that started on time never passes blame back through a link to its start.
pub proof fn a_start_on_time_blames_nobody(id: Int, steps: [Step], late: Side, early: Side) {
  require is_chain_to(id, steps, late, early)
  claim every i in 1..steps.size {
    if late.find(steps[i].id) is some(now)
        and early.find(steps[i].id) is some(was)
        and now.span.start <= was.span.start {
      steps[i - 1].link is some(:finish_to_finish | :start_to_finish)
    }
  }
}

// A task that's on time isn't blamed for the wait that follows it, unless that's new or longer.
pub proof fn a_planned_wait_blames_nobody(id: Int, steps: [Step], late: Side, early: Side) {
  require is_chain_to(id, steps, late, early)
  claim every i in 1..steps.size {
    if late.find(steps[i - 1].id) is some(source)
        and not has_slipped(source, steps[i - 1].end(), early) {
      is_new_wait(steps[i - 1], steps[i], late, early)
    }
  }
}

// Where a task keeps to a link whose lag is no longer than it was, a slip is only blamed if it put
// off the first day that the task could work. That's by its own calendar, on the late side.
pub proof fn a_slip_that_cost_no_working_day_is_not_blamed(
  end: End,
  late: Version,
  early: Side,
  at: Size,
  link_at: Size,
) {
  require late.is_sound() and at < late.side.entries.size
  require link_at < late.whole.nodes[at].links.size

  spec entry = late.side.entries[at]
  spec tie = entry.ties[link_at]
  spec source = late.side.entries[tie.from]
  spec work = late.whole.nodes[at].task
  spec link = late.whole.nodes[at].links[link_at]

  require has_wait(early.entries, source.id, entry.id, link.kind, link.lag_days)
  require keeps_to(late.side, source.id, entry.id, link.kind)
  require keeps_to(early, source.id, entry.id, link.kind)
  require may_blame(tie, entry, end, late.side, early)

  claim early.find(source.id) is some(on_time)
    and work.calendar.rank(plan.release_day(link, on_time.span, work))
      < work.calendar.rank(plan.release_day(link, source.span, work))

  prove tie.shows(link, work, entry.span, late.dates, late.whole.today)
  prove source.span == late.dates[link.from]
  prove slip_cost_a_day(tie, source, early)
  if early.find(source.id) is some(on_time) {
    calendar.rank_keeps_order(
      work.calendar,
      plan.release_day(link, on_time.span, work),
      tie.first_day - tie.idle_days - 1,
    )
  }
}

// Whether both tasks are on this side, and their dates leave room for their link's lag there.
pub spec fn keeps_to(side: Side, from: Int, to: Int, kind: Kind) -> Bool {
  source = side.find(from) else return false
  entry = side.find(to) else return false
  days_between = entry.span.at(kind.to_end) - source.span.at(kind.from_end)
  not cuts_wait_short(side.entries, from, to, kind, days_between)
}

// A link that has been shortened or removed isn't credited with a move that came from going ahead
// of it. If it's in the chain at all, it's still there, and its source has moved too.
pub proof fn going_ahead_is_not_credited_to_a_changed_link(
  tie: Tie,
  entry: Entry,
  end: End,
  baseline: Side,
  now: Version,
  at: Size,
) {
  require now.is_sound() and now.has_at(at, entry.id) and tie.from < baseline.entries.size

  spec source = baseline.entries[tie.from]
  spec is_still_linked = has_link(now.side.entries, source.id, entry.id, tie.kind)

  require now.whole.nodes[at].task.progress.actual(tie.kind.to_end) is some(day)
    and now.side.known_span(source.id) is some(source_span)
    and if is_still_linked {
      not keeps_to(now.side, source.id, entry.id, tie.kind)
    } else {
      day < source_span.at(tie.kind.from_end) + tie.lag_days
    }

  claim if may_blame(tie, entry, end, baseline, now.side) {
    is_still_linked and has_slipped(source, tie.kind.from_end, now.side)
  }
}

// A task that waited past its date for a late one, and then went ahead of it, isn't left with the
// blame for its finish. This holds for each kind of link that's on both sides.
pub proof fn an_overlap_lets_nobody_off(late: Version, early: Side, at: Size, tie: Tie) {
  require late.is_sound() and at < late.side.entries.size and late.side.entries[at].ties.has(tie)

  spec entry = late.side.entries[at]
  spec source = late.side.entries[tie.from]

  require has_link(early.entries, source.id, entry.id, tie.kind)
  require has_slipped(source, tie.kind.from_end, early)
  require has_slipped(entry, tie.kind.to_end, early) and has_slipped(entry, :finish, early)
  require entry.span.at(tie.kind.to_end) < source.span.at(tie.kind.from_end) + tie.lag_days

  claim not is_origin(Step { id: entry.id, link: none }, late.side, early)
}

// Whether the end that the link holds is still a forecast, and is as soon as the link allows. Its
// source may have finished.
pub spec fn sets_forecast(tie: Tie, work: Task, span: Span) -> Bool {
  work.is_held_to(tie.first_day, tie.kind.to_end, span)
}

// While a delay is holding a task up, the chain follows a link that holds it. So nobody is sent
// after a slip that no longer matters, in place of one that does.
pub proof fn a_chain_follows_what_holds_a_task(
  followed: Tie,
  other: Tie,
  end: End,
  late: Version,
  early: Side,
  at: Size,
) {
  require late.is_sound() and at < late.side.entries.size

  spec entry = late.side.entries[at]
  spec work = late.whole.nodes[at].task

  require entry.ties.has(followed) and is_most_to_blame(followed, entry, end, late.side, early)
  require entry.ties.has(other) and may_blame(other, entry, end, late.side, early)

  claim if sets_forecast(other, work, entry.span) { sets_forecast(followed, work, entry.span) }

  calendar.ranks_are_in_order(work.calendar)
}

// If a task has slipped though it could have kept its dates, the link that holds it may be blamed.
proof fn a_link_is_blamed(end: End, late: Version, early: Version, at: Size, other_at: Size) {
  require late.is_sound() and early.is_sound()
  require at < late.side.entries.size and early.has_at(other_at, late.side.entries[at].id)

  spec entry = late.side.entries[at]
  spec node = late.whole.nodes[at]
  spec span = early.dates[other_at]

  require has_slipped(entry, end, early.side)
  require could_have_kept(node.task, early.whole.nodes[other_at].task, span, late.whole.today)

  claim any tie in entry.ties { may_blame(tie, entry, end, late.side, early.side) }

  prove early.side.find(entry.id)?.span == span
  prove not node.task.is_soonest(entry.span, late.whole.today)
  prove every i, link in node.links {
    if node.task.is_held_to(entry.ties[i].first_day, link.kind.to_end, entry.span) {
      may_blame(entry.ties[i], entry, end, late.side, early.side)
    }
  } by {
    spec tie = entry.ties[i]
    calendar.ranks_are_in_order(node.task.calendar)
    prove tie.grip is :tight
    prove span.at(link.kind.to_end) < entry.span.at(link.kind.to_end)
    prove span.at(link.kind.to_end) < tie.first_day
    spec source = late.side.entries[tie.from]
    prove node.task.calendar.works(span.at(link.kind.to_end))
    prove tie.shows(link, node.task, entry.span, late.dates, late.whole.today)
    prove span.at(link.kind.to_end) < tie.first_day - tie.idle_days by {
      calendar.rank_keeps_order(
        node.task.calendar,
        tie.first_day - tie.idle_days - 1,
        span.at(link.kind.to_end),
      )
      calendar.rank_keeps_order(node.task.calendar, span.at(link.kind.to_end), tie.first_day)
    }

    prove (has_slipped(source, link.kind.from_end, early.side)
          and slip_cost_a_day(tie, source, early.side))
        or not has_wait(early.side.entries, source.id, entry.id, link.kind, link.lag_days) by {
      an_old_link_was_kept(early, other_at, source.id, link)
    }
  }
}

proof fn an_old_link_was_kept(version: Version, at: Size, source_id: Int, link: Link) {
  require version.is_sound() and at < version.side.entries.size
  claim if has_wait(
    version.side.entries,
    source_id,
    version.side.entries[at].id,
    link.kind,
    link.lag_days,
  ) {
    version.side.find(source_id) is some(source)
      and plan.is_kept(link, source.span, version.dates[at], version.whole.nodes[at].task)
  }
}
