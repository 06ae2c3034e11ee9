// Which of a task's links is to blame for its slip. NOTES.md has the rule in words.
//
// The task is on the `late` side, and is compared with its sooner dates on the `early` side. For a
// delay, `late` is the present. For a date that has come forward, `late` is the past, and `early`
// is the present. The rule is the same either way, except for `went_ahead_since`.
import ./plan { Kind, LagDays }
import ./sides { Side, cuts_wait_short, has_link, has_wait }
import ./snapshot { Entry, Tie }
import ./task { End, Span }

// ## The rule, as the claims state it

// Whether this end of the task has slipped, and the link may be blamed for it.
pub spec fn may_blame(tie: Tie, entry: Entry, end: End, late: Side, early: Side) -> Bool {
  source = late.entries.get(tie.from) else return false
  has_slipped(entry, end, early)
    and can_delay(tie, entry, end)
    and has_pushed(tie, entry, source, early)
}

// Whether the link pushed the end that it holds back. A new task has no date to be pushed past, and
// only passes on a delay that it directly follows.
pub spec fn has_pushed(tie: Tie, entry: Entry, source: Entry, early: Side) -> Bool {
  if early.find(entry.id) is none {
    tie.grip is :tight and has_slipped(source, tie.kind.from_end, early)
  } else {
    kept_waiting(tie, entry, source, early) and has_cause(tie, entry, source, early)
  }
}

// Whether this end of the task is later than it is on the early side, or isn't on that side.
pub spec fn has_slipped(entry: Entry, end: End, early: Side) -> Bool {
  other = early.find(entry.id) else return true
  match end {
    :start => other.span.start < entry.span.start
    :finish => other.span.finish < entry.span.finish
  }
}

// A link to the finish drags the start along, but only until the task has started.
pub spec fn can_delay(tie: Tie, entry: Entry, end: End) -> Bool {
  end is :finish or tie.kind.to_end is :start or not entry.has_started
}

// Whether the link cost the task its early date, and held it until it let go or the task went
// ahead.
pub spec fn kept_waiting(tie: Tie, entry: Entry, source: Entry, early: Side) -> Bool {
  days_lost(tie, entry, early) > 0 and (tie.grip is not :loose or went_ahead(tie, entry, source))
}

// How many days the link has made the task wait past its date on the early side.
pub spec fn days_lost(tie: Tie, entry: Entry, early: Side) -> Int {
  other = early.find(entry.id) else return 0
  match tie.kind.to_end {
    :start => min(tie.first_day, entry.span.start) - other.span.start
    :finish => min(tie.first_day, entry.span.finish) - other.span.finish
  }
}

// Whether something about the link or its source differs, in a way that answers for the waiting.
pub spec fn has_cause(tie: Tie, entry: Entry, source: Entry, early: Side) -> Bool {
  has_source_slipped = has_slipped(source, tie.kind.from_end, early)
  if went_ahead(tie, entry, source) or went_ahead_since(tie, entry, source, present: early) {
    // The task didn't keep to the link, so a change to the link answers for nothing.
    has_source_slipped and has_link(early.entries, source.id, entry.id, tie.kind)
  } else {
    is_new_or_longer = not has_wait(early.entries, source.id, entry.id, tie.kind, tie.lag_days)
    is_new_or_longer or (has_source_slipped and slip_cost_a_day(tie, source, early))
  }
}

// Whether the source's slip has put off the first working day that the link allows.
pub spec fn slip_cost_a_day(tie: Tie, source: Entry, early: Side) -> Bool {
  other = early.find(source.id) else return true
  source.span.at(tie.kind.from_end) - other.span.at(tie.kind.from_end) > tie.idle_days
}

// Whether the end that the link holds back came before the end that it was to wait for, plus the
// lag.
pub spec fn went_ahead(tie: Tie, entry: Entry, source: Entry) -> Bool {
  entry.span.at(tie.kind.to_end) < source.span.at(tie.kind.from_end) + tie.lag_days
}

// Whether the task has gone ahead of a link from the past. It goes by the link's present lag, or by
// its past one if it's gone. A forecast can be sooner than a link that's gone would allow, so the
// end has to have happened.
//
// This is for a date that has come forward. For a delay, it's given the past as `present`, and then
// makes no difference, as the proof below shows.
pub spec fn went_ahead_since(tie: Tie, entry: Entry, source: Entry, present: Side) -> Bool {
  now = present.find(entry.id) else return false
  source_span = present.known_span(source.id) else return false
  days_between = now.span.at(tie.kind.to_end) - source_span.at(tie.kind.from_end)
  now.has_happened(tie.kind.to_end)
    and if has_link(present.entries, source.id, entry.id, tie.kind) {
      cuts_wait_short(present.entries, source.id, entry.id, tie.kind, days_between)
    } else {
      days_between < tie.lag_days
    }
}

// An end that had happened in the past still has that date, so no link has kept it waiting since.
pub proof fn a_delay_ignores_went_ahead_since(tie: Tie, entry: Entry, source: Entry, past: Side) {
  require if past.find(entry.id) is some(was) and was.has_happened(tie.kind.to_end) {
    was.span.at(tie.kind.to_end) == entry.span.at(tie.kind.to_end)
  }

  claim if kept_waiting(tie, entry, source, past) { not went_ahead_since(tie, entry, source, past) }
}

// A link that sets the date is more to blame than one that doesn't, and then one that cost more.
pub spec fn is_most_to_blame(tie: Tie, entry: Entry, end: End, late: Side, early: Side) -> Bool {
  may_blame(tie, entry, end, late, early) and every other in entry.ties {
    if may_blame(other, entry, end, late, early) {
      if sets_date(tie, entry, end) == sets_date(other, entry, end) {
        days_lost(tie, entry, early) >= days_lost(other, entry, early)
      } else {
        sets_date(tie, entry, end)
      }
    }
  }
}

// Whether the link sets this end of the task. The two ends only move together until it has started.
pub spec fn sets_date(tie: Tie, entry: Entry, end: End) -> Bool {
  tie.grip is :tight and (tie.kind.to_end == end or not entry.has_started)
}

// ## The code

// Returns the link that did most to make this end of a task slip, if any did.
pub fn pushed_by(entry: Entry, end: End, late: Side, early: Side) -> Tie? {
  claim if result is some(tie) {
    entry.ties.has(tie) and is_most_to_blame(tie, entry, end, late, early)
  } else {
    every tie in entry.ties { not may_blame(tie, entry, end, late, early) }
  }

  if days_behind(entry, end, early) is some(days) and days <= 0 { return none }

  // A link to the finish drags the start along, but only until the task has started.
  has_fixed_start = end is :start and entry.has_started
  pushes = entry.ties.filter_map(tie => {
    if has_fixed_start and tie.kind.to_end is :finish { return none }
    (tie, try days_pushed(tie, entry, late.entries[tie.from], early))
  })

  // Nor does a link to the start set the finish from then on, though it may still have cost most.
  pushes.max_by(((tie, days)) => {
    (tie.grip is :tight and (tie.kind.to_end == end or not entry.has_started), days)
  })?.0
}

// Returns how far past the task's early date this link pushed it, or none if it isn't to blame.
fn days_pushed(tie: Tie, entry: Entry, source: Entry, early: Side) -> Int? {
  claim (result is not none) == has_pushed(tie, entry, source, early)
  claim if result is some(days) { days == days_lost(tie, entry, early) }

  slip = slip_of(tie, source, early)
  early_at = early.position_of(entry.id) else return days_pushed_if_new(tie, slip)
  (sooner, end) = (early.entries[early_at], tie.kind.to_end)

  // A loose link kept nobody waiting, unless it's only loose because the task went ahead.
  days = min(tie.first_day, entry.span.at(end)) - sooner.span.at(end)
  has_gone_ahead = is_ahead(entry.span, source.span, tie.kind, tie.lag_days)
  if days <= 0 or (tie.grip is :loose and not has_gone_ahead) { return none }

  early_lag = early.lag_of(source.id, entry.id, tie.kind)
  has_gone_ahead_since = sooner.has_happened(end)
    and early.known_span(source.id) is some(source_span)
    and is_ahead(sooner.span, source_span, tie.kind, early_lag else tie.lag_days)

  wait = Wait.of(tie.lag_days, early_lag)
  if is_to_blame(has_gone_ahead or has_gone_ahead_since, wait, slip) { days } else { none }
}

// A new task has no early date, so it can only pass on its source's slip.
fn days_pushed_if_new(tie: Tie, slip: Slip) -> Int? {
  if tie.grip is :tight and slip is not :on_time { 0 } else { none }
}

// Whether a link that kept its task waiting is to blame.
table is_to_blame(has_gone_ahead: Bool, wait: Wait, slip: Slip) -> Bool {
  false | :added or :longer     | _                    => true
  false | :no_longer            | :costly              => true
  true  | :longer or :no_longer | :absorbed or :costly => true
  _     | _                     | _                    => false
}

// How a link compares with the early side's.
type Wait = added | longer | no_longer

fn Wait.of(lag: LagDays, early_lag: LagDays?) -> Wait {
  if lag > (early_lag else return :added) { :longer } else { :no_longer }
}

// How the end that a link waits for compares with the early side's. A slip is `absorbed` if it only
// used up days on which the waiting task isn't worked on anyway.
type Slip = on_time | absorbed | costly

fn slip_of(tie: Tie, source: Entry, early: Side) -> Slip {
  days = days_behind(source, tie.kind.from_end, early) else return :costly
  if days <= 0 { :on_time } else if days <= tie.idle_days { :absorbed } else { :costly }
}

// Returns how much later this end is than on the early side, or none if the task isn't there.
fn days_behind(entry: Entry, end: End, early: Side) -> Int? {
  entry.span.at(end) - (try early.span_of(entry.id)).at(end)
}

// Whether a task on these dates has gone ahead of a link from a source on those.
fn is_ahead(span: Span, source: Span, kind: Kind, lag: LagDays) -> Bool {
  span.at(kind.to_end) < source.at(kind.from_end) + lag
}

// Returns the id of each past link's source, if the end that it held back has happened early. Only
// these sources' present dates can matter once they're unlinked. `went_ahead_since` is all that
// reads such dates, and it needs the end to have happened. And unless that was early, the link cost
// the task nothing, so it isn't to blame either way.
pub fn sources_of_early_work(past: Side, present: Side) -> List<Int> {
  claim every entry in past.entries {
    every tie in entry.ties {
      if present.find(entry.id) is some(now)
          and now.has_happened(tie.kind.to_end)
          and days_lost(tie, entry, present) > 0 {
        result.has(past.entries[tie.from].id)
      }
    }
  }

  var ids = List<Int>()
  for entry in past.entries {
    now = present.entries[present.position_of(entry.id) else continue]
    for tie in entry.ties {
      end = tie.kind.to_end
      if now.has_happened(end) and now.span.at(end) < entry.span.at(end) {
        ids.push(past.entries[tie.from].id)
      }
    }
  }

  ids
}
