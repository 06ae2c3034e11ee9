# Notes

## Open questions about the spec
- **Whose finish does slack protect?** Every project's. A task's slack ends where its own project, or any project that waits on it, would finish later.
- **A milestone moves from what?** From two things. Each change replies with the milestones that it moved. A lead can also save a baseline, which shows moves that build up over many changes, or that come from days passing.
- **Can a mistyped actual date be corrected?** No, since "recorded actual dates never move". Not even an admin can, and the task can't be deleted.
- **Who may read a project?** Everyone with an account. One deployment serves one organization, and a chain has to be shown across projects.

## Rules that always hold
1. My plan never has a loop. A link that would close one is refused, and I'm shown the loop.
2. No unstarted task is scheduled before its links allow, on a day off, or in the past. Nor is it scheduled later than it has to be.
3. If I slip a task by its slack, in whole working days, no project finishes later. One more day, and one does.
4. A recorded actual date never moves.
5. When my milestone moves, I'm shown linked tasks that led to the move, and no task is blamed that had nothing to do with it.
6. Only a project's lead changes its plan, and only a task's assignee or that lead reports on it. An admin can stand in for either. A sponsor changes nothing.
