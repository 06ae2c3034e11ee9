// Enters a plan on the server by name, and reads replies back in the same names, so that a test can
// say "by Dig, Pour, Done". Each change is sent by the lead whose project it's in.
import json
import server/scenarios { Reply, TestClient }
import ./scenes { add_account, created, ints_at, start_project }

data Person { client: TestClient, id: Int }
data Entered { id: Int, project: Int }

// `leads` has the name of each project's lead, by the project's id.
pub type Site {
  starts_on: Text,
  people: Map<Text, Person> = Map(),
  leads: Map<Int, Text> = Map(),
  tasks: Map<Text, Entered> = Map(),
  link_ids: Map<(Int, Int, Text), Int> = Map(),
}

// Starts project 1, which lea leads, and then sets the server's date.
pub fn Site.new(starts_on: Str = "2027-03-01", today: Str? = none) -> Site {
  var site = Site { starts_on }
  site.add_person("lea", "lead")
  site.add_project()
  if today is some(date) { scenes.set_today(date) }
  site
}

// Enters Pour (5 days) and Frame (3 days), with no link. Pour may be in a project of its own.
pub fn Site.with_pour_and_frame(starts_on: Str, today: Str, is_pour_apart: Bool = false) -> Site {
  var site = Site.new(starts_on, today)
  if is_pour_apart { site.add_project() }
  site.add("Pour", 5, project: if is_pour_apart { 2 } else { 1 })
  site.add("Frame", 3)
  site
}

// ## People and projects

pub fn Site.add_person(edit self, name: Str, role: Str = "member") {
  (client, id) = add_account(name, role)
  @people[name] = Person { client, id }
}

pub fn Site.client(self, person: Str) -> TestClient { @people[person].client }

pub fn Site.calendar_path(self, person: Str) -> Text { "/accounts/{@people[person].id}/calendar" }

pub fn Site.set_calendar(self, person: Str, days: Str) -> Reply {
  @client(person).put(@calendar_path(person), days)
}

// Projects are numbered in the order that they're added, and all start on the same day.
pub fn Site.add_project(edit self, lead: Str = "lea") {
  if not @people.has(lead) { @add_person(lead, "lead") }
  project = start_project(@client(lead), starts_on: @starts_on)
  @leads[project] = lead
}

pub fn Site.lead(self, project: Int = 1) -> TestClient { @client(@leads[project]) }

// ## Tasks

pub fn Site.add(edit self, name: Str, days: Int, project: Int = 1, assignee: Str? = none) {
  body = json.object()
    .put("name", name)
    .put("duration_days", days)
    .put("assignee_id", assignee.map(person => @people[person].id))
  id = created(@lead(project).post("/projects/{project}/tasks", body.finish()))
  @tasks[name] = Entered { id, project }
}

// Adds tasks, given by name and days, that each start after the last has finished.
pub fn Site.add_line(edit self, line: [(Str, Int)], project: Int = 1) {
  for (name, days) in line { @add(name, days, project) }
  for i in 1..line.size { _ = created(@link(line[i - 1].0, line[i].0)) }
}

pub fn Site.id(self, task: Str) -> Int { @tasks[task].id }

fn Site.lead_of(self, task: Str) -> TestClient { @lead(@tasks[task].project) }

pub fn Site.get(self, task: Str) -> Reply { @lead().get("/tasks/{@id(task)}") }

pub fn Site.dates_of(self, task: Str) -> Text { scenes.dates_of(@lead(), @id(task)) }

pub fn Site.patch(self, task: Str, body: Str) -> Reply {
  @lead_of(task).patch("/tasks/{@id(task)}", body)
}

pub fn Site.set_days(self, task: Str, days: Int) -> Reply {
  @patch(task, json.object().put("duration_days", days).finish())
}

pub fn Site.assign(self, task: Str, person: Str?) {
  id = person.map(name => @people[name].id)
  expect @patch(task, json.object().raw("assignee_id", json.encode(id)).finish()).status() == 200
}

pub fn Site.delete(self, task: Str) -> Reply { @lead_of(task).delete("/tasks/{@id(task)}") }

pub fn Site.report(self, task: Str, body: Str) -> Reply {
  scenes.report(@lead_of(task), @id(task), body)
}

// ## Links

const usual_kind: Str = "finish_to_start"

pub fn Site.link(edit self, from: Str, to: Str, kind: Str = usual_kind, lag: Int? = none) -> Reply {
  reply = scenes.link(@lead_of(to), @id(from), @id(to), kind, lag)
  if reply.status() == 201 { @link_ids[(@id(from), @id(to), kind)] = reply.int_at("id") }
  reply
}

pub fn Site.link_id(self, from: Str, to: Str, kind: Str = usual_kind) -> Int {
  @link_ids[(@id(from), @id(to), kind)]
}

pub fn Site.set_lag(self, from: Str, to: Str, days: Int) -> Reply {
  scenes.set_lag(@lead_of(to), @link_id(from, to), days)
}

pub fn Site.unlink(self, from: Str, to: Str, kind: Str = usual_kind) -> Reply {
  @lead_of(to).delete("/links/{@link_id(from, to, kind)}")
}

// ## Baselines

pub fn Site.save_baseline(self, project: Int = 1) {
  expect @lead(project).put("/projects/{project}/baseline", "").status() == 204
}

pub fn Site.get_chain(self, task: Str) -> Reply { @lead().get("/tasks/{@id(task)}/chain") }

// Returns project 1's moves since its baseline. Each milestone's own route has to give its chain
// too.
pub fn Site.moves(self) -> List<Text> {
  reply = @lead().get("/projects/1/moves")
  for i, id in ints_at(reply, "moved_milestones", ".task_id") {
    expect ints_at(@get_chain(@name_of(id)), "chain", ".id")
      == ints_at(reply, "moved_milestones.{i}.chain")
  }

  @moves_in(reply)
}

// ## Reading replies

pub fn Site.name_of(self, id: Int) -> Text {
  @tasks.keys().first_where(name => @id(name) == id) else panic("task {id} was entered by name")
}

// Returns the names of the tasks in one of the reply's lists, as in "Dig, Pour".
pub fn Site.names_at(self, reply: Reply, list: Str, field: Str = "") -> Text {
  ints_at(reply, list, field).map(id => @name_of(id)).join(", ")
}

// Returns each milestone that moved, as in "2027-03-01 to 2027-03-02 by Dig, Done".
pub fn Site.moves_in(self, reply: Reply) -> List<Text> {
  List.filled_by(reply.int_at("moved_milestones.size"), i => {
    at = "moved_milestones.{i}"
    expect ints_at(reply, "{at}.chain").last() == reply.int_at("{at}.task_id")
    (was, now) = (reply.text_at("{at}.was"), reply.text_at("{at}.now"))
    "{was} to {now} by {@names_at(reply, "{at}.chain")}"
  })
}
