# Project Slack Tracker

This HTTP service tells you when a project will finish, how far each task can slip, and which tasks are behind a delay. Leads enter tasks and the links between them, team members report their progress, and sponsors read the results. It keeps its data in Postgres.

## The words it uses
- A **task** takes a number of working days. A **milestone** is a task of 0 days.
- A **link** makes one task wait for another, its **source**, which may be in another project. Its **lag** is an extra wait in calendar days, such as for concrete to cure.
- An **actual date** is a start or a finish that someone has reported. Every other date is a **forecast**.
- A task's **slack** is how many of its working days it can slip before any project finishes later.
- A **baseline** is a copy of the schedule that a lead saves, to compare with later.
- A milestone **moves** when its date changes. Its **chain** is the list of linked tasks that led to the move, from the cause to the milestone, and those tasks are said to be **blamed**.
- A task **goes ahead** of a link when its crew starts or finishes without waiting for the source and the lag.

## Running it
You need Stet, and an empty database on Postgres 14 or later. Set DATABASE_URL to its address, such as `postgres://user:password@127.0.0.1/tracker`. Then build and start the server, which creates its own tables:

    stet build
    export ADMIN_TOKEN=$(openssl rand -hex 16)
    tmp/main &
    curl -s --retry 10 --retry-connrefused 127.0.0.1:8080/healthz; echo

ADMIN_TOKEN is the first admin's token, and needs at least 16 bytes. The server listens on 127.0.0.1:8080, unless HOST or PORT says otherwise. TIME_ZONE, such as Europe/Berlin, says when a day begins, and is UTC if it isn't set.

**Stop any older copies before you upgrade.** A build from before links had lags would ignore every wait. It refuses to start on a database that this build has started on, but a copy that's already running isn't stopped.

In the same shell, plan five days of digging and a milestone that waits for it, and save a baseline:

    api() { curl -s -X "$1" "127.0.0.1:8080$2" -H "Authorization: Bearer $ADMIN_TOKEN" -H "Content-Type: application/json" -d "${3-}"; echo; }
    api POST /projects '{"name": "Bridge", "starts_on": "2040-01-02"}'
    api POST /projects/1/tasks '{"name": "Dig", "duration_days": 5}'
    api POST /projects/1/tasks '{"name": "Site ready", "duration_days": 0}'
    api POST /links '{"from_task_id": 1, "to_task_id": 2}'
    api PUT /projects/1/baseline

Now make the digging take longer. The reply says that the milestone has moved, and that its chain is Dig (task 1) and then Site ready (task 2):

    api PATCH /tasks/1 '{"duration_days": 7}'
    # {"moved_milestones":[{"task_id":2,"was":"2040-01-06","now":"2040-01-10","chain":[1,2]}],"late_changes":[]}

The first of these shows that chain with names and dates, and the second shows every task's dates and slack:

    api GET /tasks/2/chain
    api GET /projects/1/schedule

Give the milestone a due date, and ask what's late:

    api PATCH /tasks/2 '{"due_on": "2040-01-08"}'
    # {"moved_milestones":[],"late_changes":[{"project_id":1,"task_id":2,"was":0,"now":2}]}
    api GET /projects/1/late
    # {"late":[{"task_id":2,"due_on":"2040-01-08","finish":"2040-01-10","days_late":2,"chain":[1,2]}]}

## Routes
Each route takes a bearer token. Any account may use each GET, and an admin may do anything. Below, "its lead" is the project's own.

| Route | Who | Body, or what it shows |
|-|-|-|
| `POST /accounts` | An admin | `name`, and a `role` of `sponsor`, `member`, `lead` or `admin` |
| `POST /accounts/:id/token` | An admin | Replies with a new token, and ends the last one. Account 1 is refused, since it uses ADMIN_TOKEN |
| `PUT /accounts/:id/calendar` | That person | `weekdays`, such as `["mon", "tue"]`, and a list of `days_off` |
| `POST /projects` | Any lead | `name`, `starts_on`, and optionally `due_on` |
| `PATCH /projects/:id` | Its lead | `name`, `starts_on`, `due_on` or `lead_id` |
| `PUT /projects/:id/calendar` | Its lead | As for a person |
| `POST /projects/:id/tasks`, `PATCH /tasks/:id` | Its lead | `name`, `duration_days`, and optionally `assignee_id`, `not_before` and `due_on` |
| `DELETE /tasks/:id` | Its lead | |
| `POST /links` | The lead of the task that waits | `from_task_id`, `to_task_id`, and optionally `kind` and `lag_days` |
| `PATCH /links/:id`, `DELETE /links/:id` | The same | A PATCH takes `lag_days` |
| `POST /tasks/:id/progress` | The assignee or its lead | Any of `started_on`, `days_left` and `finished_on` |
| `PUT /projects/:id/baseline` | Its lead | Saves a baseline, in place of the last one |
| `GET /projects/:id/schedule`, `GET /tasks/:id` | | The project's finish, and each task's earliest and latest dates, slack and lateness |
| `GET /projects/:id/moves` | | Its milestones that have moved since the baseline, by changes or by days passing |
| `GET /tasks/:id/chain` | | A task's chain, with names, links, and dates in the baseline and now |
| `GET /projects/:id/late` | | Its due dates that unfinished work misses, worst first |
| `GET /accounts`, `/projects`, `/projects/:id/links` | | A page of up to `?limit=` `items`. Pass its `next` as `?after=` |
| `GET /projects/:id`, and either `/calendar` | | What was entered |

A change to a plan or a calendar replies with the milestones that it moved and the due dates that it made more or less late, and with an `id` if it added a task or a link. To make a retry safe, send an `idempotency-key` header. A refusal is JSON, with an `error` and often a `code`. NOTES.md has the limits, and the finer rules for all that follows.

## How dates are worked out
A task takes whole working days on its assignee's calendar, or on its project's if it has no assignee. A new calendar is Monday to Friday. An unstarted task begins as soon as its links allow, but not before today, its project's `starts_on` or its own `not_before`.

With `finish_to_start`, the default kind of link, a task starts the day after its source finishes at the soonest. With `start_to_start`, `finish_to_finish` and `start_to_finish`, the two ends may share a day. A milestone marks the end of its day, so it can share the last day of the task before it. A lag counts weekends and days off, so after a Friday finish, the next task starts on Monday with a lag of up to 2, and on Tuesday with 3.

A task that's underway takes its duration from its actual start, or `days_left` working days from the day of that report, counting that day. It's never forecast to finish before today. Sick days can be entered late, as days off. If a forecast looks wrong after a change of calendar or assignee, report `days_left` to correct it.

## Due dates
A project or a task may have a `due_on`. It's a date to measure against, so it moves nothing, and nothing is refused for missing it. `days_late` counts the calendar days by which the finish misses it.

A task's `needed_by` is the last day on which it could finish and let every due date that depends on it be met, and `needed_for` is the task whose due date sets that day. `due_slack_days` counts the working days until then, and is negative if the task has to be sooner. It differs from `slack_days`, which protects the forecast finish. With a week to spare, a task that sets the project's finish has a `slack_days` of 0 and a `due_slack_days` of 5.

`late` shows what to chase. Its chains need no baseline, since they list the unfinished work that's holding each date now.

## How blame can mislead
Blame is judged from dates alone, since a report gives no reason. A chain goes back through each link that ruled out a task's earlier date, even if the two crews overlapped in the end. A slip isn't blamed if it only used up days when the next task couldn't be worked on anyway. If a changed lag moved a date, the chain has that link's source, even if the source hasn't moved. These rules can mislead in five ways:
- A task is late for its own reasons, and goes ahead of another that's also late. The chain blames that other task, though nobody was waiting for it. But a task that started on time never passes blame back through a link to its start.
- A task is pushed by a day, and then slips much further by itself. The chain begins with that task only if the link no longer sets its date, and only while that date is still ahead. If it just takes longer, or once it's due or has happened, the chain goes on to the task that pushed it.
- A link to a task's finish puts off its start. Once it has started, a chain about that start begins with it, and leaves out the link's source.
- A task slips into the leave of the crew that waits for it. It's blamed, even if another link or a `not_before` would have kept that crew waiting until their leave anyway, since each link is judged by itself.
- A link is removed, and its task then starts or finishes sooner than the link would have allowed. Dates can't show which came first, so it counts as going ahead, and the link's source leaves the chain.

## What's proved
`stet prove` shows that the following hold for every input, whenever the calculation returns an answer. The proofs begin with the rows that a request has loaded, and end with the dates, loops and chains that are worked out from them.
- **Dates.** No unstarted task is scheduled before its links and their lags allow, on a day off, or in the past, and none could be any earlier. Actual dates stay as they were recorded.
- **Slack.** No project finishes later if tasks slip to their latest dates, and no task could be later than that. Slack is the working days between the earliest and the latest finish.
- **Due dates.** They change no scheduled date. Tasks can slip as far as their `needed_by` without making anything late or later, and a task that finishes after it leaves the task that it's needed for late.
- **Loops.** A loop is found just when a new link would close one, and no other such loop is shorter.
- **Reports.** A report is refused just when it would change an actual date, or doesn't fit its task, as with a date after today or a finish before the start. An accepted one records the dates that it gives, and no others. Handing a task over, or changing its weekdays, keeps the work that was left.
- **Chains.** Just the milestones that have moved are found. A chain follows real links, by the rules in NOTES.md, and begins at a task or a link that has changed, or at a task that's overdue. That first task needn't account for the move, since a later one may have caused some or all of it. A chain in `late` follows the links that are holding its task now.

The database also refuses to change an actual date, and each change is checked for loops again before it's saved.

## What's only tested
`stet test --scripts` sends drawn runs of requests to the real server, and compares its answers with a slow, plain model. It also has tests of particular cases. These things rest on tests alone:
- The SQL and the JSON are only tested. That includes turning dates into day numbers, loading the right projects, refusing the link once a loop is found, choosing the tasks that a new calendar affects, saving the work that they had left, and reading a baseline back.
- So are who may change what, requests that arrive together, and upgrades from older databases.
- It's only tested that due dates don't change a move's chain, and that the right two schedules are compared, with the dates of any source that's no longer linked.
- Which finish `days_late` is counted to, and what each reply lists and in what order, are only tested. So is whether `needed_by` is as late as it could be, once some due date is being missed.
- The limits and the speed are only tested. On the largest plan that's allowed, a request takes up to about a second and a half. Changes take turns across the whole service, so a burst of them on such a plan makes other changes wait.
