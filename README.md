# Project Slack Tracker

An HTTP service on Postgres that follows chains of tasks across working calendars, to find each project's finish date, each task's slack, what's late and the chain behind a delay. Leads enter tasks and links, team members report progress, and sponsors read the results.

## Running it
`stet build` writes tmp/main. It needs Postgres 14 or later, and creates its own tables.

    export DATABASE_URL=postgres://user:password@127.0.0.1/tracker
    export ADMIN_TOKEN=$(openssl rand -hex 16)
    tmp/main &

It listens on 127.0.0.1:8080, unless HOST or PORT says otherwise. TIME_ZONE, such as Europe/Berlin, says when a day begins, and is UTC if it isn't set.

**Stop any older copies before you upgrade.** A build from before links had lags would ignore every wait. It refuses to start on a database that this build has started on, but a copy that's already running isn't stopped.

On a new database, this plans five days of digging and a milestone, and then makes the digging take longer:

    api() { curl -s -X "$1" "127.0.0.1:8080$2" -H "Authorization: Bearer $ADMIN_TOKEN" ${3:+--json "$3"}; echo; }
    api POST /projects '{"name": "Bridge", "starts_on": "2040-01-02"}'
    api POST /projects/1/tasks '{"name": "Dig", "duration_days": 5}'
    api POST /projects/1/tasks '{"name": "Site ready", "duration_days": 0}'
    api POST /links '{"from_task_id": 1, "to_task_id": 2}'
    api PUT /projects/1/baseline
    api PATCH /tasks/1 '{"duration_days": 7}'
    # {"moved_milestones":[{"task_id":2,"was":"2040-01-06","now":"2040-01-10","chain":[1,2]}],"late_changes":[]}
    api GET /tasks/2/chain
    api GET /projects/1/schedule
    api PATCH /tasks/2 '{"due_on": "2040-01-08"}'
    # {"moved_milestones":[],"late_changes":[{"project_id":1,"task_id":2,"was":0,"now":2}]}
    api GET /projects/1/late
    # {"late":[{"task_id":2,"due_on":"2040-01-08","finish":"2040-01-10","days_late":2,"chain":[1,2]}]}
    api POST /links '{"from_task_id": 2, "to_task_id": 1}'
    # {"error":"that link would close a loop","code":"loop","loop":[{"id":2,…},{"id":1,…},{"id":2,…}]}

## Routes
Each takes a bearer token. Any account may use each GET, and an admin may do anything. Below, "its lead" is the project's own.

| Route | Who | Body, or what it shows |
|-|-|-|
| `POST /accounts` | An admin | `name`, and a `role` of `sponsor`, `member`, `lead` or `admin` |
| `POST /accounts/:id/token` | An admin | Replies with a new token, and ends the last one. Account 1 is refused, since its only token is ADMIN_TOKEN |
| `PUT /accounts/:id/calendar` | That person | `weekdays`, such as `["mon", "tue"]`, and a list of `days_off` |
| `POST /projects` | Any lead | `name`, `starts_on`, and optionally `due_on` |
| `PATCH /projects/:id` | Its lead | `name`, `starts_on`, `due_on` or `lead_id` |
| `PUT /projects/:id/calendar` | Its lead | As for a person |
| `POST /projects/:id/tasks`, `PATCH /tasks/:id` | Its lead | `name`, `duration_days`, and optionally `assignee_id`, `not_before` and `due_on` |
| `DELETE /tasks/:id` | Its lead | |
| `POST /links` | The lead of the task that waits | `from_task_id`, `to_task_id`, and optionally `kind` and `lag_days` |
| `PATCH /links/:id` | The same | `lag_days` |
| `DELETE /links/:id` | The same | |
| `POST /tasks/:id/progress` | The assignee or its lead | Any of `started_on`, `days_left` and `finished_on` |
| `PUT /projects/:id/baseline` | Its lead | Saves the schedule as it is now, in place of the last baseline |
| `GET /projects/:id/schedule`, `GET /tasks/:id` | | The project's finish and `days_late`, and each task's earliest and latest dates, `slack_days`, `days_late`, `needed_by`, `due_slack_days` and `needed_for` |
| `GET /projects/:id/late` | | Its due dates that unfinished work misses, worst first, each with the chain that's holding it |
| `GET /projects/:id/moves` | | Its milestones that have moved since the baseline, each with its chain |
| `GET /tasks/:id/chain` | | A task's chain in full, with names, links, and dates in the baseline and now. For a task that isn't in the baseline, it's the chain that sets its finish |
| `GET /accounts`, `/projects`, `/projects/:id/links` | | A page of `items`. Pass its `next` as `?after=` |
| `GET /projects/:id`, and either `/calendar` | | What was entered |

A change to a plan or a calendar replies with `moved_milestones` and `late_changes`, and with an `id` if it added a task or a link. Each `chain` there runs from the cause to the milestone. To make a retry safe, send an `idempotency-key` header. A change is refused if it passes the limits in NOTES.md, but a progress report never is. A refusal is JSON, with an `error` and often a `code`.

## How dates are worked out
- A task takes whole working days, on its assignee's calendar, or on its project's if it has no assignee. A new calendar is Monday to Friday.
- An unstarted task begins as soon as its links allow, but not before today, its project's `starts_on` or its own `not_before`.
- With `finish_to_start`, the default kind, a task starts the day after the other finishes at the soonest. With `start_to_start`, `finish_to_finish` and `start_to_finish`, the two ends may share a day.
- A link can hold a wait, such as concrete curing. Its `lag_days`, from 0 (the default) to 1,000, puts the first day that it allows that many calendar days later, so weekends and days off count. The task that waits still keeps to its own working days: after a Friday finish, it starts on Monday with a lag of up to 2, and on Tuesday with 3.
- A wait runs from an actual date as it does from a forecast, and needs no reports. A report that work started or finished during it is still accepted.
- A task of 0 days is a milestone. It marks the end of its day, so it can share the last day of the task before it. For work to begin on a kick-off's own day, link it `start_to_start`.
- A milestone stays on a working day of its own calendar, which can cost days. After work that ends on a Saturday, a milestone on a Monday to Friday calendar is on Monday, and the next task starts on Tuesday. To avoid that, give the milestone the assignee of the work before it.
- A task that's underway takes its duration from its actual start, or `days_left` working days from the day of that report, counting that day. It can't be forecast to finish before today. If its assignee changes, the days that were left are counted from that day, on the new calendar.
- When a calendar changes, a past day that's newly listed as off gives that day's work back to each task that's underway on it, so sick days can be entered late. This goes by the old weekdays. Then, if the weekdays have changed, or a past day off that the task had skipped is dropped, its days gone by are settled: the days that were left, at least one, are counted from today on the new calendar.
- Later calendar changes don't affect days that were settled, by a calendar or by a change of assignee. **To correct them, report `days_left`.** A start that's reported late is counted on the calendar as it stands at that report.
- Slack is how many of its own working days a task can slip before any project finishes later. A finished task's is null.

## Due dates, and the two slacks
A project, task or milestone may have a `due_on`, which a PATCH with null clears. It's a date to measure against, so it moves nothing, and nothing is refused for missing it. `days_late` counts the calendar days from it to the finish, forecast or actual. That's 0 if the date is met, and null without a due date or a finish.

Each task has two slacks, both in its own working days:

| | `slack_days` | `due_slack_days` |
|-|-|-|
| It's how far the task can slip before | Any project finishes later than it's now forecast to | A due date is missed |
| It counts from the earliest finish to | `latest_finish` | `needed_by` |
| It's negative | Never | If the task has to be sooner |
| It's null | Once the task has finished | Then, or if no due date depends on the task |

Either can be the smaller. With a week to spare, a task that sets the project's finish has a `slack_days` of 0 and a `due_slack_days` of 5. With the plan a week late, a task with a `slack_days` of 2 has a `due_slack_days` of -3: it isn't what sets the finish, but it has to be sooner too. For both, an unstarted task slips as a whole, start and finish together.

- `needed_by` is the last of the task's working days on which it could finish, and still let every due date that depends on it be met. Those are its own and its project's, and the same for each task that waits on it, however indirectly, in any project. It ignores today, `starts_on` and `not_before`, so it may be in the past. `needed_for` is the task whose due date, its own or its project's, sets it.
- A `due_slack_days` of 0 or more says that this task isn't making anything late. The due date may still be missed because of other work.
- `late` shows what to chase. Each chain has the work that's holding the date now, and ends at the late task. It needs no baseline. Finished work isn't in it, so while the wait after such work runs, the chain begins with the task that waits.
- `late_changes` has each `days_late` that a request changed, in any project, as `was` and `now`. Null, or a task that isn't there, counts as 0. There and in `late`, `task_id` is null for a project's own date.

## How blame is judged
Blame is judged from dates alone, since a report gives no reason. A chain goes back through each link that ruled out a task's earlier date, even if the two crews overlapped in the end. But a slip that only used up days when the next task couldn't be worked on anyway, such as its assignee's leave, isn't blamed. If a changed lag moved a date, the chain has that link's source, even if that task hasn't moved, unless the other went ahead without waiting. NOTES.md has the exact rules. They can mislead in five ways:
- A task is late for its own reasons, and goes ahead of another that's also late. The chain blames that other task, though nobody was waiting for it. But a task that started on time never passes blame back through a link to its start.
- A task is pushed by a day, and then slips much further by itself. The chain begins with that task only if the link no longer sets its date, and only while that date is still ahead. If it just takes longer, or once it's due or has happened, the chain goes on to the task that pushed it.
- A link to a task's finish puts off its start. Once it has started, a chain about that start begins with it, and leaves out the link's source.
- A task slips into the leave of the crew that waits for it. It's blamed, even if another link or a `not_before` would have kept that crew waiting until their leave anyway, since each link is judged by itself.
- A link is removed, and its task then starts sooner than it would have allowed. Dates can't show whether the link was removed before or after the start, so either way it counts as going ahead, and the link's source leaves the chain. For a link to a finish, the same goes for the finish.

## What's proved
The proofs begin with the rows that a request has loaded, and end with the dates, loops and chains that are worked out from them. They're about calls that return. The SQL, and the handlers that pass those answers on as JSON, are only tested.

**The plan**
- The plan that's scheduled has just the tasks and links that were loaded, and each link has its stored lag. Each task has its stored duration and progress, its assignee's calendar or else its project's, and the later of `starts_on` and `not_before`. Turning a date into a day's number and a weekday is only tested.

**Dates and slack**
- No unstarted task is scheduled before its links, its project or its `not_before` allow, or in the past, and none starts or finishes on a day off. None could be any earlier.
- A forecast never cuts a link's wait short. That holds for each kind of link, and whether the wait runs from a forecast or from an actual date. Reported work may still go ahead of it.
- A project's finish is that of its last task. The latest dates keep every link and move no project's finish, and no task could be later without moving one. Slack is the count of working days between the earliest and the latest finish.
- A schedule has each actual date as it was recorded.

**Due dates**
- The plan that's scheduled has no due dates in it, so none can change a date or `slack_days`. That none changes a move's chain is only tested.
- It's safe for tasks to slip as far as their `needed_by`, even several at once. If the rest are done as soon as they then can be, nothing becomes late or later against its own due date or its project's. A task with no `needed_by` can slip any distance.
- If a task finishes after its `needed_by`, then however the rest is done, the task that it's needed for is late.
- Some task finishes after its `needed_by` just when some unfinished task misses its own due date or its project's.
- `needed_by` is one of the task's working days, `due_slack_days` is the count of them that it takes to reach it, and a finished task has neither.
- Once unfinished work is forecast to miss a due date, it isn't proved that `needed_by` is as late as it could be, for any task in the linked projects. So which tasks have to be sooner, by how many days and for which due date, is only tested.
- From the task that it ends at, a chain in `late` goes back through just the links that NOTES.md says, taking the lowest id, until there's none.
- Which finish each `days_late` is counted to, what's listed in `late` and `late_changes` and in what order, and where a project's chain ends, are only tested.

**Loops**
- A loop is found just when the new link would close one. It's made of that link and real ones, and no such loop is shorter. If none is found, the plan with the link has no loop anywhere. That the route then refuses the link, and names those tasks, is only tested.

**Reports**
- A report is refused just when it would change an actual date, has a date after today, leaves the task with no start, finishes it before its start, gives days left to a finished task, or gives a milestone anything but `finished_on`. The reason that's given is a true one. An unstarted task that's told to send `started_on`, or a milestone that's told to send `finished_on`, accepts today's.
- An accepted report records the dates that it gives, makes none up and changes none. The days left are as reported, from today. If none are reported, the last estimate stands, or else the duration.
- Sending a report again on the same day changes nothing, and a task that has started can always be finished today.
- The progress that's handed over with a task has the same actual dates and the same work left, counted from today on. That a change of assignee saves it is only tested.
- The progress that a new calendar leaves a task with has the same actual dates. It has the same days of work left too, except that a past working day that's newly listed as off no longer counts as worked, unless it was settled or came before the last `days_left`. Which tasks get that progress, just when their days are settled, and saving it, are only tested.

**Moves and chains**, for any two schedules
- The milestones that are found to have moved are just those that are in both with different dates. A task's chain is empty just when its finish is the same in both.
- A task that's only in the later schedule gets the same chain as if the earlier one were empty. For that chain, read the points below as comparing with an empty schedule.
- Each task in a chain has a real link to the next, and a reason to be there: it moved the same way, it or the link was added or removed, or the link's lag grew for a delay or shrank for an earlier date. If the next task is in both schedules, the link rules out the earlier of its two dates.
- Of the links that may be blamed, the chain follows the one that NOTES.md says, and it goes back until there's none. If one of them is still holding the task up, it follows one that is.
- If a task keeps to a link that's in both schedules, and whose lag hasn't grown, the source's slip is only blamed for a delay when it put off the first working day that the link allows. The same holds for an earlier date, with the schedules swapped.
- Once a task has gone ahead of a link, its removal or its shorter lag isn't credited with an earlier date. The link is only followed if it's still there, and its source has come forward too. Finding the dates of a source whose project has been unlinked is only tested.
- A delay's chain never goes back through a link to a start that's no later than it was. If a task's finish is late, its chain doesn't begin with it when it waited past its date for a late task and then went ahead, by a link that's in both schedules.
- A chain begins where something changed. Its first task was added, removed, changed or reported on, or is overdue. Or else its link to the second was added or removed, or has another lag. Linking or unlinking a project counts as adding or removing its tasks.
- A harmless change to a task isn't enough to begin a chain: it has to rule out the task's earlier dates, even with no links. That isn't proved for a task that started, finished, or became or stopped being a milestone between the two schedules.
- It isn't proved that the first task accounts for the move. A later task or a changed lag may have caused some or all of it. That the routes compare the right two schedules, and that a baseline reads back, are only tested.

## What's checked as it runs
- Each time a plan is scheduled, it's checked that every task comes after those that it waits for. A change is scheduled before it commits, so one that left a loop would be undone.
- The database refuses to change an actual date, to delete a task that has one, or to store a token for account 1.

## What's only tested
- Drawn runs of requests go to the real server and to a plain model (src/runs.tests). They add, change and delete tasks and links in three projects, with and without lags, report progress, change calendars and due dates, save baselines and let days pass. The model judges each reply's refusal, loop, moved milestones, chains and late changes, and then every task's dates, slacks and lateness, and each project's `late`. That covers which projects are loaded, and the replies' JSON. src/blame.tests judges the chains between every two moments of many more runs, and of plans that are carried out day by day.
- Links and baselines that were saved before there were lags read as having a lag of 0, and a build with only the migrations from back then refuses the database.
- The schedule, `moves` and `late` keep their order past the year 9999.
- A report is accepted however late or large the projects that wait for its task, and they can still be read and shortened.
- Leads who add links at once can't close a loop between them, and of two starts that are reported at once, one is kept.
- Who may change what, on every route, and that a token saves nothing once it has been replaced.
- A small project stays quick beside large ones that it has no link to.
- The largest plan that the limits in NOTES.md allow, with every task late, and with every lag at its longest, where a request takes up to about a second and a half. Changes take turns across the whole service, so a burst of changes to a plan of that size makes other requests wait.
