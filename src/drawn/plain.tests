// A slow model of the whole service, as plain lists, with a search that puts tasks off a day at a
// time. It's written from README.md and NOTES.md, calls none of the real code, and needs the tasks
// in no order.
//
// It has ids, projects, people and due dates, and changes over time, so it checks what the server
// stores, loads and replies. ../core/model.tests is a smaller one, for the scheduler alone.
import time { Date }
import ../core/plan { Kind }
import ../working_days { Weekday }

// Days since Monday 2027-03-01, when a test's clock starts.
pub type Day = Int

pub fn date_of(day: Day) -> Date {
  Date { year: 2027, month: 3, day: 1 }.plus_days(day) else panic("a test's days are near")
}

pub fn maybe_date(day: Day?) -> Date? { date_of(try day) }

pub data Calendar {
  weekdays: List<Weekday> = [:mon, :tue, :wed, :thu, :fri],
  days_off: List<Day> = [],
}

pub fn Calendar.works(self, day: Day) -> Bool {
  @weekdays.has(Weekday.all[day.floor_mod(7)]) and not @days_off.has(day)
}

// Returns the last of `count` working days that begin on or after `from`.
pub fn Calendar.last_of(self, count: Int, from: Day) -> Day {
  var day = from - 1
  for _ in 0..count {
    day += 1
    while not @works(day) { day += 1 }
  }

  day
}

fn Calendar.day_before(self, from: Day) -> Day {
  var day = from - 1
  while not @works(day) { day -= 1 }
  day
}

pub data Project { starts_on: Day = 0, due_on: Day? = none, calendar: Calendar = Calendar {} }

// `estimate` is the day of the last report of `days_left`, and that number.
pub data Task {
  project: Int,
  duration: Int,
  assignee: Int? = none,
  not_before: Day? = none,
  due_on: Day? = none,
  started_on: Day? = none,
  finished_on: Day? = none,
  estimate: (Day, Int)? = none,
}

pub data Link { from: Int, to: Int, kind: Kind, lag: Int = 0 }
pub data Span { start: Day, finish: Day }

// A link is the same one whatever its lag.
pub fn Link.key(self) -> (Int, Int, Kind) { (@from, @to, @kind) }

pub fn Link.holds_start(self) -> Bool { @kind is :finish_to_start | :start_to_start }
pub fn Link.follows_start(self) -> Bool { @kind is :start_to_start | :start_to_finish }

// Each Map is by id. It begins with projects 1 to 3, and with accounts 2 and 3 for two members.
pub data Model {
  today: Day = 0,
  projects: Map<Int, Project> = Map.of([1, 2, 3], id => (id, Project {})),
  people: Map<Int, Calendar> = Map.of([2, 3], id => (id, Calendar {})),
  tasks: Map<Int, Task> = Map(),
  links: List<Link> = [],
  last_task_id: Int = 0,
}

pub fn Model.calendar_of(self, id: Int) -> Calendar {
  task = @tasks[id]
  if task.assignee is some(person) { @people[person] } else { @projects[task.project].calendar }
}

// Returns the lag of the link of this kind between these two tasks, if they have one.
pub fn Model.lag_of(self, link: Link) -> Int? {
  @links.first_where(other => other.key() == link.key())?.lag
}

// The first day that the task's lead has allowed for it.
pub fn Model.opening_of(self, id: Int) -> Day {
  task = @tasks[id]
  [@projects[task.project].starts_on, task.not_before].filter_map(day => day).max() else never
}

// Returns the task's dates if it's put off by this many working days, whatever its links say.
fn Model.put_off(self, id: Int, days: Int) -> Span {
  (task, own) = (@tasks[id], @calendar_of(id))
  match (task.started_on, task.finished_on) {
    (some(start), some(finish)) => Span { start, finish }
    (some(start), none) => {
      (from, left) = task.estimate else (start, task.duration)
      Span { start, finish: own.last_of(days + 1, max(@today, own.last_of(left, from))) }
    }
    else => {
      start = own.last_of(days + 1, max(@today, @opening_of(id)))
      Span { start, finish: own.last_of(max(task.duration, 1), start) }
    }
  }
}

// Whether the link is against these dates for its two tasks, even if they've already happened.
pub fn Model.is_against(self, link: Link, source: Span, later: Span) -> Bool {
  earlier = Span { start: source.start + link.lag, finish: source.finish + link.lag }
  match link.kind {
    :finish_to_start if @tasks[link.to].duration == 0 => later.start < earlier.finish
    :finish_to_start => later.start <= earlier.finish
    :start_to_start => later.start < earlier.start
    :finish_to_finish => later.finish < earlier.finish
    :start_to_finish => later.finish < earlier.start
  }
}

// Whether the end that this link would hold back has already happened.
pub fn Model.is_spent(self, link: Link) -> Bool {
  task = @tasks[link.to]
  (if link.holds_start() { task.started_on } else { task.finished_on }) is not none
}

// Each task's dates, and how many days it has been put off to reach them.
data Search { spans: Map<Int, Span>, delays: Map<Int, Int> }

// Puts a task off by one more day, and then each task that this leaves too soon.
fn Model.delay(self, edit search: Search, id: Int) {
  search.delays[id] += 1
  search.spans[id] = @put_off(id, search.delays[id])
  for link in @links.filter(link => link.from == id) { @keep(edit search, link) }
}

fn Model.keep(self, edit search: Search, link: Link) {
  while not @is_spent(link) and @is_against(link, search.spans[link.from], search.spans[link.to]) {
    @delay(edit search, link.to)
  }
}

fn Model.search(self) -> Search {
  ids = @tasks.keys()
  var search = Search {
    spans: Map.of(ids, id => (id, @put_off(id, 0))),
    delays: Map.of(ids, id => (id, 0)),
  }

  for link in @links { @keep(edit search, link) }
  search
}

pub fn Model.earliest(self) -> Map<Int, Span> { @search().spans }

pub fn Model.finish_of(self, project: Int, spans: Map<Int, Span>) -> Day? {
  spans
    .filter_map((id, span) => if @tasks[id].project == project { span.finish } else { none })
    .max()
}

// Returns how late each due date is that has a finish. Its key is the project's id and the task's,
// which is none for the project's own date.
pub fn Model.days_late(self, spans: Map<Int, Span>) -> Map<(Int, Int?), Int> {
  var late = Map<(Int, Int?), Int>()
  for project_id, project in @projects {
    if project.due_on is some(day) and @finish_of(project_id, spans) is some(finish) {
      late[(project_id, none)] = if finish <= day { 0 } else { finish - day }
    }
  }

  for id, task in @tasks {
    (day, finish) = (task.due_on else continue, spans[id].finish)
    late[(task.project, id)] = if finish <= day { 0 } else { finish - day }
  }

  late
}

pub data Dates { earliest: Span, latest: Span, slack: Int? }

// Finds each task's slack by slipping it until some project finishes later.
pub fn Model.dates(self) -> Map<Int, Dates> {
  on_time = @search()
  finishes = @projects.map((project, _) => @finish_of(project, on_time.spans))
  Map.of(@tasks.keys(), id => {
    earliest = on_time.spans[id]
    if @tasks[id].finished_on is not none {
      return (id, Dates { earliest, latest: earliest, slack: none })
    }

    var slipped = copy on_time, latest = earliest, slack = 0
    loop {
      @delay(edit slipped, id)
      if @projects.map((project, _) => @finish_of(project, slipped.spans)) != finishes { break }
      (latest, slack) = (slipped.spans[id], slack + 1)
    }

    (id, Dates { earliest, latest, slack })
  })
}

// Whether both of the ends that the link joins are still to come.
fn Model.is_open(self, link: Link) -> Bool {
  source = @tasks[link.from]
  (if link.follows_start() { source.started_on } else { source.finished_on }) is none
    and not @is_spent(link)
}

// Returns an unfinished task's days if it finishes on this working day, which may be any.
fn Model.ending_on(self, id: Int, finish: Day) -> Span {
  task = @tasks[id]
  var start = finish
  for _ in 1..task.duration { start = @calendar_of(id).day_before(start) }
  Span { start: task.started_on else start, finish }
}

// Returns the tasks that couldn't meet a due date if this one finished on this working day. It
// works forward, where the real code works back.
pub fn Model.made_late(self, id: Int, finish: Day) -> List<Int> {
  task = @tasks[id]
  dues = [task.due_on, @projects[task.project].due_on]
  var late: List<Int> = if dues.any(due => due is some(day) and finish > day) { [id] } else { [] }
  span = @ending_on(id, finish)
  for link in @links.filter(link => link.from == id and @is_open(link)) {
    own = @calendar_of(link.to)
    var next = own.last_of(1, min(span.start, finish))
    while @is_against(link, span, @ending_on(link.to, next)) { next = own.last_of(2, next) }
    late += @made_late(link.to, next)
  }

  late
}

pub data Need { finish: Day, slack: Int }

// Moves the task a working day at a time from its earliest finish, to the last that makes nothing
// late.
pub fn Model.need_of(self, id: Int, earliest: Day) -> Need? {
  own = @calendar_of(id)
  years_later = own.last_of(1, earliest + 5_000)
  if @tasks[id].finished_on is not none or @made_late(id, years_later).is_empty() { return none }

  var finish = earliest, slack = 0
  while @made_late(id, finish).is_empty() { (finish, slack) = (own.last_of(2, finish), slack + 1) }
  while not @made_late(id, finish).is_empty() {
    (finish, slack) = (own.day_before(finish), slack - 1)
  }

  Need { finish, slack }
}

// A link is holding its task if it would be against that task being one working day sooner.
pub fn Model.holding_chain(self, id: Int, spans: Map<Int, Span>) -> List<Int> {
  own = @calendar_of(id)
  sooner = Span { start: own.day_before(spans[id].start), finish: own.day_before(spans[id].finish) }
  holding = @links.filter(link => {
    link.to == id and @is_open(link) and @is_against(link, spans[link.from], sooner)
  })

  @holding_chain(holding.map(link => link.from).min() else return [id], spans) + [id]
}

// Returns the fewest links that lead from one task to the other.
pub fn Model.distance(self, from: Int, to: Int) -> Int? {
  if from == to { return 0 }
  @links
    .filter(link => link.from == from)
    .filter_map(link => (try @distance(link.to, to)) + 1)
    .min()
}

// Returns the model with just the tasks of this project, and of those that links lead to.
pub fn Model.around(self, project: Int) -> Model {
  var reached = Set.of([project])
  for _ in 0..@projects.size {
    for link in @links {
      ends = [@tasks[link.from].project, @tasks[link.to].project]
      if ends.any(end => reached.has(end)) { reached.extend(ends) }
    }
  }

  var part = copy self
  part.tasks.retain((_, task) => reached.has(task.project))
  part.links.retain(link => reached.has(@tasks[link.to].project))
  part
}
