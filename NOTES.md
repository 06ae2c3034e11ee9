# Notes
README.md explains the words that are used here.

## Rules that always hold
**Dates and slack**

1. My plan never has a loop. A link that would close one is refused, and I'm shown the loop.
2. No start or finish is forecast before its links allow, with their waits. No unstarted task is scheduled on a day off, in the past, or later than it has to be.
3. If I slip a task by its slack, in whole working days, no project finishes later, whether it's mine or one that waits on it. One more day, and one does.
4. A recorded actual date never moves.
5. Changing my weekdays, or dropping a past day off, never changes how many days of work I have left.

**Due dates**

6. If my task's `due_slack_days` is 0 or more, slipping that far makes nothing late or later against a due date. With one day more, some due date is missed.
7. Some task has negative `due_slack_days` just when some unfinished work misses a due date.
8. A due date never changes a scheduled date, `slack_days` or a move's chain.

**Who may do what**

9. Only a project's lead changes its plan, and only a task's assignee or that lead reports on it. An admin can stand in for either. A sponsor changes nothing.
10. Whether my report is accepted never depends on anyone else's project.

**Blame**

11. When my milestone moves, I'm shown linked tasks that led to the move, and no task is blamed that had nothing to do with it.
12. A task that started on time never passes blame back through a link to its start.
13. Where my task keeps to a link that's neither new nor longer, its delay isn't blamed on a slip that made no difference to the first working day that the link allows.
14. Shortening or removing a link isn't credited with a move that came from going ahead of it.
15. A task that I add after the baseline has its date explained as fully as if there were no baseline.

## Other rules

### Blame
**Which chain a task gets**
- A task's chain is empty if its finish is as in the baseline. If it's later, the chain goes back a link at a time, until no link may be blamed.
- If the task isn't in its project's baseline, or there's none, the chain is the one that sets its finish. That explains a date and blames nobody, so it has tasks that are on time too, each with its `was`.
- In a chain, `was` or `now` is null for a task that has been added or deleted since the baseline, or whose project has been linked or unlinked.

**Which links may be blamed for a delay**
- Each link is judged by itself. It has to rule out the earlier date of the end that it holds back. That end also has to be where the link puts it, or be due, or have happened.
- A link isn't blamed if its task had to wait longer for its `not_before` or its project's `starts_on`.
- Once a task has started, a link to its finish isn't blamed for its start.
- A link that's new or has a longer lag is blamed even if its source hasn't moved. The chain begins at that source, unless the source was pushed too, or its project is in only one of the two schedules.
- Any other link is only blamed for its source's slip. Rule 13 then goes by the calendar that the waiting task has now.
- A task has gone ahead of a link if the end that the link holds back happened on an earlier day than the source's plus the lag. Starting on the day that the source finishes, or with a lag on the last day of the wait, still counts as waiting for it.
- Going ahead clears a new link or a longer lag. A link that's in both schedules may still be blamed for its source's slip, and rule 13 doesn't clear it. Its push counts only up to the actual date, and it doesn't count as setting that date.
- In another task's chain, a task that was added or deleted only passes on a delay by a link that sets its date.

**Which of them the chain follows**
- It follows the link that sets the task's date. If several do, or none, it follows the one that pushed furthest. Once a task has started, a link to its start no longer counts as setting its finish.

**A move to an earlier date**
- It gets the chain that used to hold the task back, by the same rules with the two schedules swapped. So a removed link counts as a new one, and a shorter lag as a longer one.
- Rule 13 then goes by the calendar that the task had. An older baseline, with no record of that calendar, clears nothing this way.
- Going ahead is also judged by the two tasks' present dates, even if their projects are no longer linked, and by the link's present lag, or its baseline's if it's gone. That doesn't clear a link whose source was deleted.

### Links
- A lead may link to another's task without asking. Until the link is removed, both projects share the limits below.
- Two tasks may have one link of each kind, whatever the lags.
- `lag_days` is from 0, the default, to 1,000, and a PATCH that leaves it out changes nothing. A wait runs from an actual date as it does from a forecast, and needs no reports.
- Any loop of tasks is refused, even one whose kinds of link could be kept together. The shortest is shown.
- A link can't hold back a start or a finish that has already happened, so work may be reported out of order, or during a wait.
- Deleting a task deletes its links. It's refused while a task in another project waits for it.

### Reports
- An actual date may be a day off, but can't be after today. Reporting the same one again is accepted. It can't be corrected, even by an admin, and its task can't be deleted.
- A milestone is reported with `finished_on` alone. Until it has been reached, an empty report on it gets `milestone_only_finishes`.
- Once a task has started, its duration can't be changed. Report `days_left` instead.

### Calendars
- One person's tasks may overlap.
- A milestone stays on a working day of its own calendar, even where that costs days. After work that ends on a Saturday, one on a Monday to Friday calendar is on Monday, and the next task starts on Tuesday.
- When a calendar changes, a past day that's newly listed as off gives that day's work back to each task that's underway on it. This goes by the old weekdays.
- Then, if the weekdays have changed, or a past day off that the task had skipped is dropped, its days gone by are settled: the days that were left, at least one, are counted from today on the new calendar. A change of assignee settles them too.
- No later change of calendar, the last assignee's or the new one's, affects days that were settled. A start that's reported late is counted on the calendar as it stands at that report.
- A task has skipped a day off if that's on one of the old weekdays, before today, and no earlier than the day that its work is counted from: its start, its last `days_left` or the day it was last settled. Dropping any other day off settles nothing.

### Due dates
- A due date may be a past day or a day off, and may be set on finished work. A PATCH with null clears it.
- `days_late` goes by the finish, forecast or actual. It's 0 if the date is met, and null without a due date or a finish.
- `late_changes` has each `days_late` that a request changed, in any project. Null, or a task that isn't there, counts as 0. There and in `late`, `task_id` is null for a project's own date.
- The due dates that depend on a task are its own and its project's, and the same for each task that waits on it, however indirectly, in any project. A link carries none back once either of the two ends that it joins has happened.
- `needed_by` is one of the task's working days. It ignores today, `starts_on` and `not_before`, so it may be in the past. It and `due_slack_days` are null if no due date depends on the task.
- For both slacks, an unstarted task slips as a whole, start and finish together. A finished task has neither, and no `needed_by`.
- If several due dates set a task's `needed_by`, `needed_for` may name any of their tasks.
- Finished work keeps its `days_late`, and can be in `late_changes`, but isn't in `late`. Nor is a project whose tasks have all finished.
- A chain in `late` goes back through links whose two ends are both forecasts, where the held end is on the first working day that the link allows. So it leaves out finished work whose wait is still running. A project's ends at an unfinished task that has its finish. Wherever there's a choice of task, it takes the lowest id.

### The order of lists
- A schedule lists its tasks by earliest start, and then by id, whatever the year.
- `late` has the most days late first, then the project's own date, then the lowest id. `late_changes` is sorted by project id, then the project's own date, then task id.

### Accounts
- A sponsor can't be assigned a task. Accounts and projects can't be deleted, and a role can't be changed.
- Once a token has been replaced, it saves nothing more. A change that was still waiting gets 401.
- `GET /healthz` needs no token. It says that the server is up, even if its database isn't.

### Limits
- Projects that are linked to each other can have 200 projects, 1,000 assignees, 10,000 tasks and 30,000 links between them, counting finished work. There's no rate limit.
- A name has up to 200 characters, a task up to 10,000 working days, and a calendar up to 1,000 days off.
- A reply has chains for its first 100 moved milestones, or the first 100 due dates in `late`. The rest have no `chain` field.
- Dates are entered in the years 1900 to 2999, and a change that would make a project finish after 2999 is refused. One that's past 2999 already can be changed in any way that doesn't make it finish later.
- A progress report is never refused as `too_late` or `too_large`. If reports carry a forecast past 9999, its year is shown with more digits, as in 10000-01-03. Working back through such a plan can put `needed_by` before the year 0, which is shown with a minus sign, as in -0001-12-31.
