#!/usr/bin/env python3
"""Checks that a small project's requests don't slow down as unrelated projects fill the database."""
import json
import os
import subprocess
import time
import urllib.request

TOKEN = "the-admins-token-for-this-script"
MONDAYS = {"weekdays": ["mon"], "days_off": []}
REQUESTS = [
    ("GET", "/tasks/1", None),
    ("GET", "/tasks/1/chain", None),
    ("GET", "/projects/1/schedule", None),
    ("GET", "/projects/1/moves", None),
    ("GET", "/projects/1/links", None),
    ("PATCH", "/projects/1", {"name": "Renamed"}),
    ("PUT", "/projects/1/baseline", None),
    ("PUT", "/projects/1/calendar", MONDAYS),
    ("PUT", "/accounts/1/calendar", MONDAYS),
    ("PATCH", "/tasks/1", {"name": "Renamed"}),
    ("POST", "/tasks/1/progress", {"started_on": "2020-01-01"}),
    ("POST", "/projects/1/tasks", {"name": "Pour", "duration_days": 1}),
]


def call(method, path, body=None):
    data = None if body is None else json.dumps(body).encode()
    headers = {"authorization": f"Bearer {TOKEN}", "content-type": "application/json"}
    request = urllib.request.Request(os.environ["URL"] + path, data, headers, method=method)
    began = time.monotonic()
    urllib.request.urlopen(request, timeout=60).read()
    return time.monotonic() - began


def wait_for_server():
    for _ in range(300):
        try:
            return call("GET", "/healthz")
        except OSError:
            time.sleep(0.1)
    raise SystemExit("the server didn't start")


def add_neighbors():
    """Adds 30 projects, each with 2,000 tasks and about 6,000 links of its own."""
    statements = """
        insert into project (name, lead_id, starts_on)
          select 'project', 1, '2100-01-04' from generate_series(1, 30);
        insert into task (project_id, name, duration_days)
          select project, 'task', 1 from generate_series(2, 31) project, generate_series(1, 2000)
          order by project;
        insert into link (from_project_id, from_task_id, to_project_id, to_task_id, kind)
          select a.project_id, a.id, b.project_id, b.id, 'finish_to_start'
          from generate_series(1, 3) step, task a, task b
          where b.id = a.id + step and a.project_id = b.project_id and a.project_id > 1
          order by a.id;
        analyze project, task, link
        """
    command = ["psql", os.environ["DATABASE_URL"], "-q", "-v", "ON_ERROR_STOP=1"]
    subprocess.run(command, input=statements.encode(), check=True)


def best_times():
    """Takes the best of many tries, so that a busy machine makes little difference."""
    return [min(call(*request) for _ in range(20)) for request in REQUESTS]


server = subprocess.Popen([os.environ["PROGRAM"]], env={**os.environ, "ADMIN_TOKEN": TOKEN})
try:
    wait_for_server()
    call("POST", "/projects", {"name": "Small", "starts_on": "2100-01-04"})
    call("POST", "/projects/1/tasks", {"name": "Dig", "duration_days": 1, "assignee_id": 1})
    call("PUT", "/projects/1/baseline")
    alone = best_times()
    add_neighbors()
    times = list(zip(REQUESTS, alone, best_times()))
    for (method, path, _), before, after in times:
        print(f"{before * 1000:6.1f} ms alone, {after * 1000:6.1f} ms among others  {method} {path}")
    assert all(after < 5 * before + 0.03 for _, before, after in times)
finally:
    server.terminate()
    server.wait()
