# Notes

## Open questions about the spec
- Should rule 15 look at a task's other links too? It's built as the ticket words the fault, which is one link at a time. So if a slip carries a link's first day from before a leave into it, it's blamed, even if another link or `not_before` would have put the task in that leave anyway.

## Rules that always hold
1. My plan never has a loop. A link that would close one is refused, and I'm shown the loop.
2. No unstarted task is scheduled before its links allow, on a day off, or in the past. Nor is it scheduled later than it has to be.
3. If I slip a task by its slack, in whole working days, no project finishes later. One more day, and one does.
4. A recorded actual date never moves.
5. When my milestone moves, I'm shown linked tasks that led to the move, and no task is blamed that had nothing to do with it.
6. Only a project's lead changes its plan, and only a task's assignee or that lead reports on it. An admin can stand in for either. A sponsor changes nothing.
7. Changing my weekdays, or dropping a past day off, never changes how many days of work I have left.
8. A task that started on time never passes blame back through a link to its start.
9. Whether my report is accepted never depends on anyone else's project.
10. If my task's `due_slack_days` is 0 or more, slipping that far makes nothing late or later against a due date. With one day more, some due date is missed.
11. Some task has negative `due_slack_days` just when some unfinished work misses a due date.
12. A due date never changes a scheduled date, `slack_days` or a move's chain.
13. No start or finish is forecast before the wait on a link to it is over.
14. A plan whose lags are all 0 gets the same answers as it would if links had no lags.
15. Where my task keeps to a link that hasn't changed, its delay isn't blamed on a slip that made no difference to the first day that it could work.
16. A task that I add after the baseline has its date explained as fully as if there were no baseline.
17. Shortening or removing a link isn't credited with a move that came from going ahead of it.

## Other rules
- Slack protects every linked project's finish. It ends where the task's own project, or any that waits on it, would finish later.
- A move is measured for each change, in its reply, and against the baseline, which also shows moves that build up or come from days passing.
- A milestone stays on a working day of its own calendar, even where that costs days.
- A lead may link to another's task without asking. Only the waiting task's lead or an admin removes the link. Until then, both projects share the limits below.
- A link can't hold back a start or a finish that has already happened, so work may be reported out of order, or during a wait.
- Any loop of tasks is refused, even one whose kinds of link could be kept together. The shortest is shown.
- Two tasks may have one link of each kind, whatever the lags.
- A link's `lag_days`, from 0 to 1,000, puts off the first day that it allows by that many calendar days, even if the end that's waited for has happened. Whoever may remove the link may change it, and a PATCH that leaves it out changes nothing.
- One person's tasks may overlap. A project's days off don't apply to a task that has an assignee.
- Once a task has changed hands, a change to its last assignee's calendar no longer affects it, even for days gone by.
- A task has skipped a day off if that's on one of the old weekdays, before today, and no earlier than the day that its work is counted from: its start, its last `days_left` or the day it was last settled. Dropping any other day off settles nothing.
- An actual date may be a day off, but can't be after today. Reporting the same one again is accepted. It can't be corrected, even by an admin, and its task can't be deleted.
- A milestone is reported with `finished_on` alone. Until it has been reached, an empty report on it gets `milestone_only_finishes`.
- Once a task has started, its duration can't be changed. Report `days_left` instead.
- Deleting a task deletes its links. It's refused while a task in another project waits for it.
- Every account reads every project, and there's no rate limit.
- A sponsor can't be assigned a task. Accounts and projects can't be deleted, and a role can't be changed.
- Once a token has been replaced, it saves nothing more. A change that was still waiting gets 401.
- Blame is judged from dates alone, and a report gives no reason.
- If a task was pushed, and then slipped further by itself, its chain begins with it only if the link no longer sets its date, and only while that date is still ahead. Once it's due or has happened, the chain goes on to the task that pushed it.
- Once a task has started, a link to its finish isn't blamed for its start.
- Where several links pushed a task, its chain follows the one that sets its date. If several do, or none, it follows the one that pushed furthest. Once a task has started, a link to its start no longer counts as setting its finish.
- A link isn't blamed if its task had to wait longer for its `not_before` or its project's `starts_on`.
- A link isn't blamed for its source's slip if the first working day that it allows is the same with and without that slip, on the calendar that the waiting task has now. This doesn't clear a link that's new, that has a longer lag, or that the task went ahead of.
- For a move to an earlier date, that rule swaps the two schedules, so it goes by the calendar that the task had, and doesn't clear a link whose lag has been shortened. A baseline that was saved before the rule has no record of that calendar, and clears nothing this way.
- A task has gone ahead of a link if the end that the link holds back happened on an earlier day than the source's plus the lag. Starting on the day that the source finishes, or with a lag on the last day of the wait, still counts as waiting for it.
- Going ahead clears a link that's in only one of the two schedules. One that's in both may be blamed when its source has slipped, the end that it holds back has slipped, and it rules out that end's earlier date. Its push counts only up to the actual date, and it doesn't count as setting that date.
- A milestone that moves earlier gets the chain that used to hold it back. Going ahead is then judged by the two tasks' present dates, even if their projects are no longer linked, and by the link's present lag, or its baseline's if it's gone. It doesn't clear a link whose source was deleted.
- If a link was added or removed, and the task didn't go ahead of it, the chain has that link's source, even if that task hasn't moved. It begins there, unless the source was pushed too, or its project is on only one side of the comparison.
- The same goes for a link whose longer lag delayed a task, or whose shorter lag brought one forward. Going ahead clears the change of lag, but the link is still in both schedules, so it may be blamed for its source's slip.
- In another task's chain, a task that was added or deleted only passes on a delay by a link that sets its date.
- A task's chain is empty if its finish is as in the baseline. If it isn't in its project's baseline, or there's none, the chain is the one that sets its finish. That explains a date and blames nobody, so it has tasks that are on time too, each with its `was`.
- In a chain, `was` or `now` is null for a task that has been added or deleted since the baseline, or whose project has been linked or unlinked.
- A due date may be a past day or a day off, and may be set on finished work. Nothing is refused for missing one.
- A link carries no due date back once either of the two ends that it joins has happened.
- If several due dates set a task's `needed_by`, `needed_for` may name any of their tasks.
- Finished work keeps its `days_late`, and can be in `late_changes`, but isn't in `late`. Nor is a project whose tasks have all finished.
- A chain in `late` goes back through links whose two ends are both forecasts, where the held end is on the first working day that the link allows. So it leaves out finished work whose wait is still running. A project's ends at an unfinished task that has its finish. Wherever there's a choice of task, it takes the lowest id.
- A schedule lists its tasks by earliest start, and then by id, whatever the year.
- `late` has the most days late first, then the project's own date, then the lowest id. `late_changes` is sorted by project id, then the project's own date, then task id.
- A reply has chains for its first 100 moved milestones, or the first 100 due dates in `late`. The rest have no `chain` field.
- Projects that are linked to each other can have 200 projects, 1,000 assignees, 10,000 tasks and 30,000 links between them, counting finished work.
- A name has up to 200 characters, a task up to 10,000 working days, and a calendar up to 1,000 days off.
- Dates are entered in the years 1900 to 2999, and a change that would make a project finish after 2999 is refused. One that's past 2999 already can be changed in any way that doesn't make it finish later.
- A progress report is never refused as `too_late` or `too_large`. If reports carry a forecast past 9999, its year is shown with more digits, as in 10000-01-03. Working back through such a plan can put `needed_by` before the year 0, which is shown with a minus sign, as in -0001-12-31.
- `GET /healthz` needs no token. It says that the server is up, even if its database isn't.
