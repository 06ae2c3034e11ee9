# Reviews

## 2027-01-07, after lags were added (39d48f6)
One small bug, in a chain. No wrong date, slack or lateness, lost data, panic or access to another's plan was found.

### Bug: a shorter lag is credited with a move that came from going ahead
Today is 2027-01-07, and calendars are Monday to Friday.

1. Start a project on 2026-12-28, with Pour (5 days), Frame (3 days) and a milestone. Link Pour to Frame with a lag of 20, and Frame to the milestone.
2. Report that Pour started on 2026-12-28 and finished on 2027-01-01. Save a baseline. Frame is to start on 01-22.
3. Report that Frame started on 2027-01-07, during the wait. `GET /projects/:id/moves` has the milestone going from 01-26 to 01-11, by the chain Frame, milestone. That's right.
4. PATCH the lag to 19. The reply rightly says that nothing moved. Get the moves again.

**The right answer** is the same chain. Pour hasn't moved, and a lag of 19 would still hold Frame until 01-21, so it brought nothing forward. NOTES.md puts the source in the chain for a link "whose shorter lag brought one forward", and adds "Going ahead clears the change of lag". Rule 5 says that no task is blamed that had nothing to do with it.

**The program** gives Pour, Frame, milestone, and so does `GET /tasks/:id/chain`. It does the same if step 4 deletes the link, though "Going ahead clears a link that's in only one of the two schedules". With a lag of 21, Pour is left out. NOTES.md also says that a milestone that moves earlier "gets the chain that used to hold it back", but step 3 shows that this doesn't bring in Pour by itself.

### For the owner to decide
Each was seen, and is as NOTES.md says.
- **A chain doesn't show that a lag changed, and can begin at a slip that cost nothing.** From 2040-01-02, Dig (1 day), Pour (2), Frame (3) and a milestone follow each other, with a lag of 2 before Frame. After a baseline, Dig takes 2 days, which moves no milestone. Then the lag becomes 30, and the milestone goes from 01-11 to 02-08. The sponsor's chain begins with Dig, though the date would be the same without its slip. No step shows a lag.
- **Raising a lag afterward puts blame on the task before it.** Pour finished on time on 12-15, and Frame started on 12-28, twelve days late, so the chain begins with Frame. Once both have finished, Frame's lead changes the lag from 0 to 1. Nothing moves, but the chain now begins with Pour, which could be another lead's. A lag of 28 does the same if Pour had slipped by one day that didn't matter, though Frame went ahead of that wait.
- **A mistyped actual date is permanent, and now cancels a wait too.** With a lag of 28, Pour is reported with 2026 for 2027, as finishing on 2026-01-06. Frame is then forecast to start today, a day after the real pour. Not even an admin can correct the date.
- **Any lead can stop another's plan from growing.** They link a plan of their own that ends on 2999-12-31 to the other's task. Its lead can then neither lengthen it (`too_late`) nor delete it (`awaited`), and its assignee can't enter a day off during it. Only the first lead or an admin can remove the link.
- **Removing a sick day that was entered by mistake doesn't take its day back.** A finish went from 01-29 to 02-01, and stayed there. Reporting `days_left` is the only cure.
- **A task that's late by itself can pass the blame to one that it went ahead of,** as README.md warns.

### What was tried
- 1,000 random plans through the built server, against a separate day-by-day model: all four kinds of link, lags and changes of lag, odd calendars, and reports during a wait. It compared dates, moved milestones and `late_changes`, and tested both slacks by slipping each task.
- Chains against a baseline when a lag is raised, lowered or removed, before and after work starts, and when a lag replaces a dummy task. For days passing, the stored plan and baseline were moved back four weeks.
- Odd values and fields on both link routes, odd names, paging, each role on `PATCH /links/:id`, and repeats under an idempotency key.
- Twelve callers changing links and reading on two servers at once, and then a kill and a restart.
- 10,000 tasks with nearly 30,000 lagged links, 100 chains of nearly that length and a 16 MB baseline, each request in under a second. A calendar for someone in 40 such plans took 3 seconds, and in 3,000 small ones, 6.

## 2027-01-07, a second look (14b0b4d)
Two more bugs, both in chains. No wrong date, lost data, panic or access fault was found. Calendars below are Monday to Friday, links are finish to start, and projects start on 2040-01-02.

### Bug: a delay that's all due to someone's leave is blamed on the task before theirs
1. Enter Dig (2 days), Pour (3 days, assigned to a member) and a milestone, each waiting for the last. Save a baseline. The milestone is on 01-06.
2. Give that member each day from 01-04 to 01-27 off. Pour now starts on 01-30. `GET /projects/:id/moves` has the milestone going to 02-01, by the chain Pour, milestone. That's right, and Dig has 18 days of slack.
3. PATCH Dig to 3 days. The reply rightly says that nothing moved, and Dig has 17 days of slack. Get the moves again.

**The right answer** is the same chain. The milestone is on 02-01 with or without Dig's extra day, and rule 5 says that no task is blamed that had nothing to do with it. README.md's "each link that ruled out a task's earlier date" could be read as allowing Dig. But it and NOTES.md both say that when a task is pushed and then slips further by itself, the chain begins with that task while its date is still ahead. If step 2 sets Pour's `not_before` to 01-30 instead, the dates are the same, and Dig is left out.

**The program** gives Dig, Pour, milestone, and so does `GET /tasks/:id/chain`. So the sponsor is told that 26 days were lost to a crew that cost none. It's the same if Dig is in another project, or if the days off are a shutdown on the project's calendar that Dig's assignee doesn't share. It also happens in reverse. After step 3, save a baseline, put Dig back to 2 days and cancel the leave, and the chain for the earlier date begins with Dig.

### Bug: a milestone that was added after the baseline has nothing in its chain but itself
1. Enter Dig (5 days) and Pour (3 days), which waits for it. Save a baseline.
2. Add a milestone that waits for Pour, so it's on 01-11. Get `/tasks/:id/chain` for it.

**The right answer** is Dig, Pour, milestone. NOTES.md says of a task, "If it's in no baseline, the chain is the one that sets its finish", and that the chain has the source of a link that was added. That's also the answer if step 1 saves no baseline.

**The program** gives just the milestone, with nothing to explain its date. Dig and Pour appear if Dig then grows to 6 days, and go again if it shrinks to 4. If the rule was only meant for a project that has no baseline at all, then it's NOTES.md that's wrong.

### For the owner to decide
Each was seen.
- **A task that grows by itself doesn't begin its chain.** In the first bug's plan, with no leave, Dig grows by 1 day and Pour by 27. The chain is Dig, Pour, milestone. That's fair, since Dig did cost a day, but README.md and NOTES.md say that it begins with Pour. The rule had "If the link no longer sets its date" until 3bac946.
- **A build from before lags serves the upgraded database, and ignores every wait.** With a lag of 20, it showed a start on 01-09 where today's build showed 01-27. It starts with only a line in its log. That matters in a rollback, or while copies are upgraded one at a time.
- **A lead can take a slipped milestone out of `moves` by giving it a duration.** One that had gone from 01-03 to 01-27 was changed to 1 day. Neither that reply nor `moves` then listed it, though its own chain still showed the slip.
- **A plan can only be entered a request at a time, and each takes longer as it grows.** 500 tasks with two links each took 17 seconds, and 2,000 took two minutes.

### What was tried
- Chains when leave, a shutdown, `not_before`, a duration or another link's lag meets a small slip. Chains for new tasks, with no baseline, and for a milestone that's reached out of order.
- A real upgrade. The build from before lags (60fd33f) took 200 random pairs of projects, with reports, calendars and baselines. Today's build then migrated that database, and gave the same answer to all 3,528 reads, and to a repeat under an old key.
- Eight readers beside four callers who added, deleted, reassigned and reported on tasks, and changed calendars and baselines, in about 25,000 requests. Two admins replacing each other's tokens at once.
- The database's connections cut 20 times while 1,000 tasks were added with retries. Each was saved once. A database with another date style, time zone and default isolation level, where a ring of links sent at once was still refused.
- Two servers a day apart by TIME_ZONE, so that today goes back past a recorded start.
- Nulls, repeated and unknown fields, and bad text in changes to tasks, projects and calendars.
- One task with 30,000 links, and a loop of 10,000 tasks, each request in under half a second. A repeat of a report whose reply was 3 MB gets 409 `already_done`, which is the library's way.
