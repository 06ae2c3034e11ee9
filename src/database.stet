// The tables.
import server/db
import server/db_rules
import server/idempotency_sql

pub type Migrations {}

// At startup the server runs any of these that it hasn't run before. To change a table, add a step
// at the end, and never edit one that has run. If an older build would give wrong answers without a
// step, add `block_rollback`.
pub Migrations is db.Schema {
  steps = [
    db.app_id("2fb1848bc12f6c86"),
    idempotency_sql.create_table,
    db.step(
      "create_account",
      """
        create table account (
          id bigserial primary key,
          name text not null,
          role text not null,
          token_hash bytea unique);
        insert into account (name, role) values ('admin', 'admin')
        """,
    ),
    db.step(
      "create_project",
      """
        create table project (
          id bigserial primary key,
          name text not null,
          lead_id bigint not null references account,
          starts_on date not null)
        """,
    ),
    db.step(
      "create_turn",
      "create table turn (id bigint primary key); insert into turn values (1)",
    ),
    db.step(
      "add_calendars",
      """
        alter table account
          add weekdays text[] not null default array['mon', 'tue', 'wed', 'thu', 'fri'],
          add days_off date[] not null default array[]::date[];
        alter table project
          add weekdays text[] not null default array['mon', 'tue', 'wed', 'thu', 'fri'],
          add days_off date[] not null default array[]::date[]
        """,
    ),
    db.step(
      "create_task",
      """
        create table task (
          id bigserial primary key,
          project_id bigint not null references project,
          name text not null,
          duration_days bigint not null,
          assignee_id bigint references account,
          not_before date,
          unique (project_id, id));
        create index task_by_assignee on task (assignee_id, project_id)
        """,
    ),
    db.step(
      "create_link",
      """
        create table link (
          id bigserial primary key,
          from_project_id bigint not null,
          from_task_id bigint not null,
          to_project_id bigint not null,
          to_task_id bigint not null,
          kind text not null,
          foreign key (from_project_id, from_task_id) references task (project_id, id)
            on delete cascade,
          foreign key (to_project_id, to_task_id) references task (project_id, id)
            on delete cascade,
          unique (to_task_id, from_task_id, kind));
        create index link_by_from_task on link (from_task_id);
        create index link_by_from_project on link (from_project_id, to_project_id);
        create index link_by_to_project on link (to_project_id, from_project_id)
        """,
    ),
    db.step(
      "add_progress",
      """
        alter table task
          add started_on date,
          add finished_on date,
          add counted_from date,
          add days_left bigint,
          add constraint progress_is_whole check (case
            when started_on is null then num_nonnulls(finished_on, counted_from, days_left) = 0
            when finished_on is null
              then num_nulls(counted_from, days_left) = 0 and started_on <= counted_from
            else num_nonnulls(counted_from, days_left) = 0 and started_on <= finished_on end)
        """,
    ),
    db_rules.on_update(
      "actual_dates_never_move",
      "task",
      """
        (old.started_on is null or new.started_on is not distinct from old.started_on)
        and (old.finished_on is null or new.finished_on is not distinct from old.finished_on)
        """,
    ),
    db_rules.on_delete("started_tasks_stay", "task", "old.started_on is null"),
    db.step(
      "create_baseline",
      """
        create table baseline (
          project_id bigint primary key references project,
          saved_on date not null,
          content text not null)
        """,
    ),
    db.step(
      "first_admin_has_no_stored_token",
      """
        update account set token_hash = null where id = 1;
        alter table account add constraint first_admin_has_no_stored_token
          check (id <> 1 or token_hash is null)
        """,
    ),
    db.step(
      "add_due_dates",
      "alter table project add due_on date; alter table task add due_on date",
    ),
    // A build from before lags would ignore every wait, so it mustn't start.
    db.step("add_lag", "alter table link add lag_days bigint not null default 0").block_rollback(),
  ]
}
