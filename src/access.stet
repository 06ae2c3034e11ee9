// Who is calling, and which rows they may change. A statement takes each table from one of these
// functions, so a handler can't forget a rule. Anyone who is signed in may read every plan.

import error
import json { Json }
import keys
import sql { Row }
import server/auth
import server/db { Tx }
import server/http { SignedIn, Staff }
import server/row
import server/row_ids { Id }
import server/tables
import server/verbs
import ./recorded { Recorded }
import ./working_days { WorkingDays }

// ## Callers

// In order of rank, since the library knows a role by its number.
pub type Role = sponsor | member | lead | admin
pub Role is Json
pub Role is Row

pub fn Role.can_lead(self) -> Bool { self is :lead | :admin }

// The first migration adds this account.
pub const first_admin_id = 1

data Person is Row { id: Int, role: Role }

// Who has signed in, and by which token. The first admin's is a setting. Every other is stored, as
// its hash.
pub type Bearer { account_id: Int, token_hash: [u8; 32]? }

fn Bearer.key(self) -> Text { "{@account_id}" }

pub fn sign_in(request: http.SignInRequest, admin_token: keys.Key) -> auth.SignIn<Bearer> {
  proof = auth.verify_key("ADMIN_TOKEN", request.bearer(), admin_token) catch e {
    return auth.key_unavailable(e)
  }

  if proof is not none {
    return auth.by_proof_lookup_with_id(
      proof,
      _ => :found(Bearer { account_id: first_admin_id, token_hash: none }, Int(Role.admin)),
      bearer => bearer.key(),
    )
  }

  auth.by_hash_with_id(
    request.bearer(),
    hash => {
      owner = Accounts.whole().find_by_token<Person>("token_hash", hash) else return :unknown
      :found(Bearer { account_id: owner.id, token_hash: hash }, Int(owner.role))
    },
    bearer => bearer.key(),
  )
}

// A change may wait long after its caller signed in. This fails with 401 if their token has been
// replaced since, and otherwise keeps it from being replaced until the change is over. The lock
// isn't a shared one, since a stream of those could put the replacement off for good.
fn Bearer.hold_token(self, edit tx: Tx) -> Role {
  tx.one<Role>("""
    select role from {Accounts.rows()}
    where id = {@account_id} and token_hash is not distinct from {@token_hash} for no key update
    """)
    else fail error.new(401, code: "token_replaced")
}

// A caller who isn't a sponsor, and whose turn it is to change the plans. Every change to a plan
// needs one, so what it has read stays true until it commits, on any number of servers.
pub check Editor { pub readonly id: Int, role: Role }

pub Editor is verbs.Caller<Bearer> {
  checks = ["not a sponsor"]
  role = Int(Role.member)

  fn admit(take by: SignedIn<Bearer>, _given: (), edit tx: Tx) -> Editor {
    _ = row.required(tx.one<Int>("select id from {Turn.rows()} for update"))
    Editor { id: by.id.account_id, role: by.id.hold_token(edit tx) }
  }
}

// A caller who may change accounts. They don't wait for a turn, so a token can be replaced at once.
pub check Admin {}

pub Admin is verbs.Caller<Bearer> {
  checks = ["an admin"]

  fn admit(take by: Staff<Bearer>, _given: (), edit tx: Tx) -> Admin {
    _ = by.id.hold_token(edit tx)
    Admin {}
  }
}

// ## Tables

// Its one row is the lock that an Editor holds.
type Turn {}
Turn is tables.Shared { name = "turn" }

pub type Accounts {}
Accounts is tables.Shared { name = "account" }

pub type Projects {}
Projects is tables.Shared { name = "project" }

// This allows an `Id<Projects>`. A change that replies with a row's text needs one, so that the
// reply isn't repeated after the row has been deleted.
pub Projects is row_ids.Table {
  Key = Int
  fn column() -> row_ids.Column { Projects.whole().ids_in("id") }
}

pub type Tasks {}

Tasks is tables.Shared {
  name = "task"
  fixed = ["project_id"]
}

pub type Links {}
Links is tables.Shared { name = "link" }

pub type Baselines {}
Baselines is tables.Shared { name = "baseline" }

// ## Reading

pub fn accounts() -> sql.Rows<Accounts> { Accounts.rows().read_only() }
pub fn projects() -> sql.Rows<Projects> { Projects.rows().read_only() }
pub fn tasks() -> sql.Rows<Tasks> { Tasks.rows().read_only() }
pub fn links() -> sql.Rows<Links> { Links.rows().read_only() }
pub fn baselines() -> sql.Rows<Baselines> { Baselines.rows().read_only() }

// Fails with 404 if there's no such project.
pub fn check_project(edit tx: Tx, project_id: Int) { _ = lead_of(edit tx, project_id) }

// Returns none if there's no such task.
pub fn project_of(edit tx: Tx, task_id: Int) -> Int? {
  tx.one<Int>("select project_id from {tasks()} where id = {task_id}")
}

// Returns none if there's no such account.
pub fn role_of(edit tx: Tx, account_id: Int) -> Role? {
  tx.one<Role>("select role from {accounts()} where id = {account_id}")
}

// ## Changing

pub fn accounts_for_admin(_: Admin) -> sql.Writable<Accounts, sql.Everyone> { Accounts.rows() }

// The projects that this caller leads, to add to.
pub fn own_projects(editor: Editor) -> sql.Writable<Projects, sql.Everyone> {
  if not editor.role.can_lead() { fail error.forbidden("only a lead can start a project") }
  Projects.rows().restrict_to("lead_id = {editor.id}")
}

fn Editor.can_act_as(self, account_id: Int) -> Bool { @id == account_id or @role is :admin }

// The right to change one person's calendar, and to settle the work that's counted on it.
pub check CalendarOwner { pub readonly account_id: Int }

pub fn Editor.as_calendar_owner(self, account_id: Int) -> CalendarOwner {
  if not @can_act_as(account_id) { fail error.forbidden("that's someone else's calendar") }
  CalendarOwner { account_id }
}

pub fn CalendarOwner.set_calendar(self, days: WorkingDays) -> sql.Statement {
  "update {Accounts.rows()} set {days.columns<Accounts>()} where id = {@account_id}"
}

pub fn CalendarOwner.tasks(self) -> sql.Writable<Tasks, sql.Everyone> {
  Tasks.rows().restrict_to("assignee_id = {@account_id}")
}

// The right to change one project's plan.
pub check Lead { pub readonly project_id: Int }

pub fn Editor.as_lead(self, edit tx: Tx, project_id: Int) -> Lead {
  if not @can_act_as(lead_of(edit tx, project_id)) {
    fail error.forbidden("only the project's lead can do that")
  }

  Lead { project_id }
}

fn lead_of(edit tx: Tx, project_id: Int) -> Int {
  error.found(tx.one<Int>("select lead_id from {projects()} where id = {project_id}"))
}

pub fn Lead.project(self) -> sql.Writable<Projects, sql.Everyone> {
  Projects.rows().restrict_to("id = {@project_id}")
}

pub fn Lead.tasks(self) -> sql.Writable<Tasks, sql.Everyone> {
  Tasks.rows().restrict_to("project_id = {@project_id}")
}

// The links that the project's tasks wait on.
pub fn Lead.links(self) -> sql.Writable<Links, sql.Everyone> {
  Links.rows().restrict_to("to_project_id = {@project_id}")
}

pub fn Lead.baseline(self) -> sql.Writable<Baselines, sql.Everyone> {
  Baselines.rows().restrict_to("project_id = {@project_id}")
}

// The right to record one task's progress.
pub check Reporter { pub readonly project_id: Int, task_id: Int }

data Assignment is Row { id: Int, project_id: Int, assignee_id: Int? }

pub fn Editor.as_reporter(self, edit tx: Tx, task_id: Int) -> Reporter {
  task = error.found(tx.find<Assignment>(tasks(), task_id))
  if task.assignee_id != @id and not @can_act_as(lead_of(edit tx, task.project_id)) {
    fail error.forbidden("only the task's assignee or its project's lead can report on it")
  }

  Reporter { project_id: task.project_id, task_id }
}

pub fn Reporter.record(self, progress: Recorded) -> sql.Statement {
  """
    update {Tasks.rows()}
    set started_on = {progress.started_on}, finished_on = {progress.finished_on},
      counted_from = {progress.counted_from}, days_left = {progress.days_left}
    where id = {@task_id}
    """
}
