# Project Slack Tracker

An HTTP service on Postgres that follows chains of tasks across working calendars, to find each project's finish date, each task's slack and the chain behind a delay. Leads enter tasks and links, team members report progress, and sponsors read the results.

## Running it
`stet build` writes tmp/main. It needs Postgres 14 or later, and creates its own tables.

    export DATABASE_URL=postgres://user:password@127.0.0.1/tracker
    export ADMIN_TOKEN=$(openssl rand -hex 16)
    tmp/main &

It listens on 127.0.0.1:8080, unless HOST or PORT says otherwise. TIME_ZONE, such as Europe/Berlin, says when a day begins, and is UTC if it isn't set.

On a new database, this plans five days of digging and a milestone, and then makes the digging take longer:

    api() { curl -s -X "$1" "127.0.0.1:8080$2" -H "Authorization: Bearer $ADMIN_TOKEN" ${3:+--json "$3"}; echo; }
    api POST /projects '{"name": "Bridge", "starts_on": "2040-01-02"}'
    api POST /projects/1/tasks '{"name": "Dig", "duration_days": 5}'
    api POST /projects/1/tasks '{"name": "Site ready", "duration_days": 0}'
    api POST /links '{"from_task_id": 1, "to_task_id": 2}'
    api PUT /projects/1/baseline
    api PATCH /tasks/1 '{"duration_days": 7}'
    # {"moved_milestones":[{"task_id":2,"was":"2040-01-06","now":"2040-01-10","chain":[1,2]}]}
    api GET /tasks/2/chain
    api GET /projects/1/schedule
    api POST /links '{"from_task_id": 2, "to_task_id": 1}'
    # {"error":"that link would close a loop","code":"loop","loop":[{"id":2,…},{"id":1,…},{"id":2,…}]}

## Routes
Each takes a bearer token. Any account may use each GET, and an admin may do anything. Below, "its lead" is the project's own.

| Route | Who | Body, or what it shows |
|-|-|-|
| `POST /accounts` | An admin | `name`, and a `role` of `sponsor`, `member`, `lead` or `admin` |
| `POST /accounts/:id/token` | An admin | Replies with a new token, and ends the last one |
| `PUT /accounts/:id/calendar` | That person | `weekdays`, such as `["mon", "tue"]`, and a list of `days_off` |
| `POST /projects` | Any lead | `name` and `starts_on` |
| `PATCH /projects/:id` | Its lead | `name`, `starts_on` or `lead_id` |
| `PUT /projects/:id/calendar` | Its lead | As for a person |
| `POST /projects/:id/tasks`, `PATCH /tasks/:id` | Its lead | `name`, `duration_days`, and optionally `assignee_id` and `not_before` |
| `DELETE /tasks/:id` | Its lead | |
| `POST /links` | The lead of the task that waits | `from_task_id`, `to_task_id`, and optionally `kind` |
| `DELETE /links/:id` | The same | |
| `POST /tasks/:id/progress` | The assignee or its lead | Any of `started_on`, `days_left` and `finished_on` |
| `PUT /projects/:id/baseline` | Its lead | Saves the schedule as it is now, in place of the last baseline |
| `GET /projects/:id/schedule`, `GET /tasks/:id` | | The project's finish, and each task's earliest and latest dates and `slack_days` |
| `GET /projects/:id/moves` | | Its milestones that have moved since the baseline, each with its chain |
| `GET /tasks/:id/chain` | | A task's chain in full, with names, links, and dates in the baseline and now |
| `GET /accounts`, `/projects`, `/projects/:id/links` | | A page of `items`. Pass its `next` as `?after=` |
| `GET /projects/:id`, and either `/calendar` | | What was entered |

A change to a plan or a calendar replies with `moved_milestones`, and with an `id` if it added a task or a link. Each `chain` there runs from the cause to the milestone. To make a retry safe, send an `idempotency-key` header. A refusal is JSON, with an `error` and often a `code`.

## How dates are worked out
- A task takes whole working days, on its assignee's calendar, or on its project's if it has no assignee. A new calendar is Monday to Friday.
- An unstarted task begins as soon as its links allow, but not before today, its project's `starts_on` or its own `not_before`.
- With `finish_to_start`, the default kind, a task starts the day after the other finishes at the soonest. With `start_to_start`, `finish_to_finish` and `start_to_finish`, the two ends may share a day.
- A task of 0 days is a milestone. It marks the end of its day, so it can share the last day of the task before it. For work to begin on a kick-off's own day, link it `start_to_start`.
- A task that's underway takes its duration from its actual start, or `days_left` working days from the day of that report, counting that day. It can't be forecast to finish before today.
- Slack is how many of its own working days a task can slip before any project finishes later. A finished task's is null.

## What's proved
These hold for every plan that the scheduler in src/core is given. Reading that plan from the database, and turning the answer into JSON, are only tested.
- No unstarted task is scheduled before its links allow or in the past, and none starts or finishes on a day off. None could be any earlier.
- A project's finish is that of its last task. The latest dates keep every link and move no project's finish, and no task could be later without moving one. Slack is the count of working days between the earliest and the latest finish.
- A schedule shows each actual date as it was recorded, and an accepted report never changes one. Which reports are accepted is only tested.
- As a chain is traced, each task that's added is linked to the next, and it has moved the same way, or it or that link was added or removed. That the chain goes back to the real cause is only tested.

## What's checked as it runs
- Each time a plan is scheduled, it's checked to have no loop.
- The database refuses to change an actual date, or to delete a task that has one.

## What's only tested
- That a link is refused just when it would close a loop, and that the loop shown is real, including when several leads add links at once.
- Who may change what, on every route.
- The largest plan that the limits in NOTES.md allow, where a request takes under a second. Changes take turns across the whole service, so a burst of changes to a plan of that size makes other requests wait.
