// Small plans to generate, and a slow scheduler for them, which tries one day after another. It's
// written from README.md's words, and calls none of the real scheduler.
//
// It checks this folder's functions by themselves, on plans at one moment that needn't have come
// from any requests. They're a test's parameters, so one that fails is shrunk to a small example.
// ../drawn/plain.tests is a model of the whole service, which is drawn from a seed and can't be.
import ./calendar { Calendar, Day, Week }
import ./plan { Kind, Link, Node, Plan }
import ./task { Progress, Span, Task, Underway }

pub const today: Day = 10

pub type Few = Int where 0 <= it <= 5
pub type Soon = Int where 5 <= it <= 30
pub type Wait = Int where 0 <= it <= 9
pub type State = waiting | also_waiting | started(Few, Few) | done(Few, Few)

// A link names its task by how far back in the list that is.
pub data Sketch {
  week: Week,
  days_off: List<Soon>,
  duration: Few,
  not_before: Soon,
  is_in_second_project: Bool,
  state: State,
  links: List<(Few, Kind, Wait)>,
}

// Everyone works on Thursdays, so that no week is empty.
pub fn Sketch.works(self, day: Day) -> Bool {
  (day % 7 == 3 or @week[day % 7]) and not @days_off.any(off => off == day)
}

fn Sketch.links_at(self, at: Int) -> List<Link> {
  @links.filter_map(((back, kind, lag_days)) => {
    Link { from: try Size.of(at - 1 - back), kind, lag_days }
  })
}

fn Sketch.progress(self) -> Progress {
  match @state {
    :waiting | :also_waiting => :unstarted
    :started(ago, left) =>
      :underway(Underway { started_on: 4, counted_from: today - ago, days_left: left + 1 })
    :done(ago, length) => :finished(Span { start: today - ago - length, finish: today - ago })
  }
}

pub fn plan_of(sketches: [Sketch]) -> Plan {
  var nodes = List<Node>()
  for at, sketch in sketches {
    var week = sketch.week
    week[3] = true
    own = Calendar.of(week, sketch.days_off.map(off => Int(off))) else panic("Thursday is worked")
    work = Task {
      calendar: Frozen.of(own),
      duration: sketch.duration,
      not_before: sketch.not_before,
      progress: sketch.progress(),
    }

    project_id = Int(sketch.is_in_second_project)
    nodes.push(Node { task: work, project_id, links: sketch.links_at(at) })
  }

  Plan { nodes, today }
}

// Returns the last of `count` working days that begin on or after `from`.
fn Sketch.last_of(self, count: Int, from: Day) -> Day {
  var day = from - 1
  for _ in 0..count {
    day += 1
    while not @works(day) { day += 1 }
  }

  day
}

// Returns the task's dates if it's put off by this many working days, whatever its links say.
fn Sketch.put_off(self, days: Int) -> Span {
  match @progress() {
    :unstarted => {
      start = @last_of(days + 1, max(today, @not_before))
      Span { start, finish: @last_of(max(@duration, 1), start) }
    }
    :underway(work) => {
      due = max(today, @last_of(work.days_left, work.counted_from))
      Span { start: work.started_on, finish: @last_of(days + 1, due) }
    }
    :finished(actual) => actual
  }
}

fn Sketch.is_too_soon(self, span: Span, link: Link, source: Span) -> Bool {
  if @state is :done(_, _) { return false }
  has_started = @state is :started(_, _)
  earlier = Span { start: source.start + link.lag_days, finish: source.finish + link.lag_days }
  match link.kind {
    :finish_to_start if @duration == 0 => not has_started and span.start < earlier.finish
    :finish_to_start => not has_started and span.start <= earlier.finish
    :start_to_start => not has_started and span.start < earlier.start
    :finish_to_finish => span.finish < earlier.finish
    :start_to_finish => span.finish < earlier.start
  }
}

// Returns each task's earliest dates, if the task at `late` slips by `slip` working days.
pub fn dates_of(sketches: [Sketch], late: Int = 0, slip: Int = 0) -> List<Span> {
  var dates = List<Span>()
  for at, sketch in sketches {
    links = sketch.links_at(at)
    var days = 0
    while links.any(link => sketch.is_too_soon(sketch.put_off(days), link, dates[link.from])) {
      days += 1
    }

    dates.push(sketch.put_off(if at == late { days + slip } else { days }))
  }

  dates
}
