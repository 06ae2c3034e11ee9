# Reviews

## 2027-01-07, after lags were added (39d48f6)
One small bug, in a chain. No wrong date, slack or lateness, lost data, panic or access to another's plan was found.

### Bug: a shorter lag is credited with a move that came from going ahead
Today is 2027-01-07, and calendars are Monday to Friday.

1. Start a project on 2026-12-28, with Pour (5 days), Frame (3 days) and a milestone. Link Pour to Frame with a lag of 20, and Frame to the milestone.
2. Report that Pour started on 2026-12-28 and finished on 2027-01-01. Save a baseline. Frame is to start on 01-22.
3. Report that Frame started on 2027-01-07, during the wait. `GET /projects/:id/moves` has the milestone going from 01-26 to 01-11, by the chain Frame, milestone. That's right.
4. PATCH the lag to 19. The reply rightly says that nothing moved. Get the moves again.

**The right answer** is the same chain. Pour hasn't moved, and a lag of 19 would still hold Frame until 01-21, so it brought nothing forward. NOTES.md puts the source in the chain for a link "whose shorter lag brought one forward", and adds "Going ahead clears the change of lag". Rule 5 says that no task is blamed that had nothing to do with it.

**The program** gives Pour, Frame, milestone, and so does `GET /tasks/:id/chain`. It does the same if step 4 deletes the link, though "Going ahead clears a link that's in only one of the two schedules". With a lag of 21, Pour is left out. NOTES.md also says that a milestone that moves earlier "gets the chain that used to hold it back", but step 3 shows that this doesn't bring in Pour by itself.

### For the owner to decide
Each was seen, and is as NOTES.md says.
- **A chain doesn't show that a lag changed, and can begin at a slip that cost nothing.** From 2040-01-02, Dig (1 day), Pour (2), Frame (3) and a milestone follow each other, with a lag of 2 before Frame. After a baseline, Dig takes 2 days, which moves no milestone. Then the lag becomes 30, and the milestone goes from 01-11 to 02-08. The sponsor's chain begins with Dig, though the date would be the same without its slip. No step shows a lag.
- **Raising a lag afterward puts blame on the task before it.** Pour finished on time on 12-15, and Frame started on 12-28, twelve days late, so the chain begins with Frame. Once both have finished, Frame's lead changes the lag from 0 to 1. Nothing moves, but the chain now begins with Pour, which could be another lead's. A lag of 28 does the same if Pour had slipped by one day that didn't matter, though Frame went ahead of that wait.
- **A mistyped actual date is permanent, and now cancels a wait too.** With a lag of 28, Pour is reported with 2026 for 2027, as finishing on 2026-01-06. Frame is then forecast to start today, a day after the real pour. Not even an admin can correct the date.
- **Any lead can stop another's plan from growing.** They link a plan of their own that ends on 2999-12-31 to the other's task. Its lead can then neither lengthen it (`too_late`) nor delete it (`awaited`), and its assignee can't enter a day off during it. Only the first lead or an admin can remove the link.
- **Removing a sick day that was entered by mistake doesn't take its day back.** A finish went from 01-29 to 02-01, and stayed there. Reporting `days_left` is the only cure.
- **A task that's late by itself can pass the blame to one that it went ahead of,** as README.md warns.

### What was tried
- 1,000 random plans through the built server, against a separate day-by-day model: all four kinds of link, lags and changes of lag, odd calendars, and reports during a wait. It compared dates, moved milestones and `late_changes`, and tested both slacks by slipping each task.
- Chains against a baseline when a lag is raised, lowered or removed, before and after work starts, and when a lag replaces a dummy task. For days passing, the stored plan and baseline were moved back four weeks.
- Odd values and fields on both link routes, odd names, paging, each role on `PATCH /links/:id`, and repeats under an idempotency key.
- Twelve callers changing links and reading on two servers at once, and then a kill and a restart.
- 10,000 tasks with nearly 30,000 lagged links, 100 chains of nearly that length and a 16 MB baseline, each request in under a second. A calendar for someone in 40 such plans took 3 seconds, and in 3,000 small ones, 6.
