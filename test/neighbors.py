#!/usr/bin/env python3
"""Checks that a small project's requests don't slow down as unrelated projects fill the database."""
from harness import running_server, send, sql

MONDAYS = {"weekdays": ["mon"], "days_off": []}
REQUESTS = [
    ("GET", "/tasks/1", None),
    ("GET", "/tasks/1/chain", None),
    ("GET", "/projects/1/schedule", None),
    ("GET", "/projects/1/moves", None),
    ("GET", "/projects/1/links", None),
    ("PATCH", "/projects/1", {"name": "Renamed"}),
    ("PUT", "/projects/1/baseline", None, 204),
    ("PUT", "/projects/1/calendar", MONDAYS),
    ("PUT", "/accounts/1/calendar", MONDAYS),
    ("PATCH", "/tasks/1", {"name": "Renamed"}),
    ("POST", "/tasks/1/progress", {"started_on": "2020-01-01"}),
    ("POST", "/projects/1/tasks", {"name": "Pour", "duration_days": 1}, 201),
]


def add_neighbors():
    """Adds 30 projects, each with 2,000 tasks and about 6,000 links of its own."""
    sql("""
        insert into project (name, lead_id, starts_on)
          select 'project', 1, '2100-01-04' from generate_series(1, 30);
        insert into task (project_id, name, duration_days)
          select project, 'task', 1 from generate_series(2, 31) project, generate_series(1, 2000)
          order by project;
        insert into link (from_project_id, from_task_id, to_project_id, to_task_id, kind)
          select a.project_id, a.id, b.project_id, b.id, 'finish_to_start'
          from generate_series(1, 3) step, task a, task b
          where b.id = a.id + step and a.project_id = b.project_id and a.project_id > 1
          order by a.id;
        analyze project, task, link
        """)


def best_times():
    """Takes the best of many tries, so that a busy machine makes little difference."""
    return [min(send(*request)[1] for _ in range(20)) for request in REQUESTS]


with running_server():
    send("POST", "/projects", {"name": "Small", "starts_on": "2100-01-04"}, 201)
    send("POST", "/projects/1/tasks", {"name": "Dig", "duration_days": 1, "assignee_id": 1}, 201)
    send("PUT", "/projects/1/baseline", status=204)
    alone = best_times()
    add_neighbors()
    times = list(zip(REQUESTS, alone, best_times()))
    for (method, path, *_), before, after in times:
        print(f"{before * 1000:6.1f} ms alone, {after * 1000:6.1f} ms among others  {method} {path}")
    assert all(after < 5 * before + 0.03 for _, before, after in times)
