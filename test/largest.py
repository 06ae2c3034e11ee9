#!/usr/bin/env python3
"""Runs the largest linked groups that the limits allow through every route of the built server.

The rows are put in with psql, since entering them one request at a time takes too long. The checks
share that one plan and run in order, so each says what it needs of the others and leaves for them.
"""
import datetime
import json
import time
from concurrent.futures import ThreadPoolExecutor

from harness import running_server, send, sql

TASKS, LINKS, PROJECTS, PEOPLE = 10_000, 30_000, 200, 1_000
WEEK = ["mon", "tue", "wed", "thu", "fri", "sat", "sun"]


def call(method, path, body=None, status=200):
    text, seconds = send(method, path, body, status)
    print(f"{seconds:5.2f} s {len(text):>9} bytes  {method} {path}")
    return json.loads(text) if text else None


def fill():
    """Makes one chain through every project, one task and one link short of the limits.

    The chain runs in the order of the tasks' ids, and link n joins task n to the next. Task 1 is in
    project 200, and project 1 has most of the tasks, at the end. Project 201 is empty and unlinked.
    The second half of the tasks are milestones, every name is as long as it can be, every calendar
    has all the days off that it can, and everything is late.
    """
    days_off = "array(select date '2100-01-01' + 3 * n + i from generate_series(1, 1000) n)"
    sql(f"""
        insert into account (name, role, days_off)
          select 'member', 'member', {days_off} from generate_series(1, {PEOPLE}) i;
        insert into project (name, lead_id, starts_on, days_off)
          select 'project', 1, '2100-01-04', {days_off} from generate_series(1, {PROJECTS + 1}) i;
        insert into task (project_id, name, duration_days, assignee_id)
          select greatest(1, {PROJECTS + 1} - i), repeat('𝄞', 200), 3 * (i <= {TASKS // 2})::int,
            case when i % 2 = 1 then 2 + i / 2 % {PEOPLE} end
          from generate_series(1, {TASKS - 1}) i;
        insert into link (from_project_id, from_task_id, to_project_id, to_task_id, kind)
          select a.project_id, a.id, b.project_id, b.id,
            case when step = 1 then 'finish_to_start' else 'start_to_start' end
          from generate_series(1, 4) step, task a, task b where b.id = a.id + step
          order by step, a.id limit {LINKS - 1};
        update project set due_on = '1900-01-01';
        update task set due_on = '1900-01-01';
        analyze account, project, task, link
        """)


def check_limits():
    """Passes each limit by one.

    Needs the plan as it was filled. Returns the last task and link that fit, and leaves them in.
    """
    task = {"name": "x", "duration_days": 1}
    outsider = call("POST", f"/projects/{PROJECTS + 1}/tasks", task, 201)["id"]
    outward = {"from_task_id": 1, "to_task_id": outsider}
    assert call("POST", "/links", outward, 409)["code"] == "too_large"

    assert call("PATCH", "/tasks/2", {"assignee_id": 1}, 409)["code"] == "too_large"

    last = call("POST", "/projects/1/tasks", task, 201)["id"]
    assert call("POST", "/projects/1/tasks", task, 409)["code"] == "too_large"

    link = call("POST", "/links", {"from_task_id": 1, "to_task_id": last}, 201)["id"]
    extra = {"from_task_id": 2, "to_task_id": last}
    assert call("POST", "/links", extra, 409)["code"] == "too_large"
    return last, link


def check_routes(spare_task, spare_link):
    """Sends the main requests to a plan that's at its limits.

    Leaves room for one task again, task 1 underway and holding nothing up, and account 2 and
    project 1 working on Mondays and Tuesdays.
    """
    end = TASKS - 1
    loop = call("POST", "/links", {"from_task_id": end, "to_task_id": 1}, 409)["loop"]
    assert [loop[0]["id"], loop[1]["id"], loop[-1]["id"]] == [end, 1, end]

    call("PUT", "/projects/1/baseline", status=204)
    moved = call("PATCH", "/tasks/1", {"duration_days": 10_000})["moved_milestones"]
    assert len(moved) == end - TASKS // 2
    assert sum("chain" in move for move in moved) == 100
    assert moved[0]["chain"] == list(range(1, moved[0]["task_id"] + 1))
    assert call("GET", "/projects/1/moves")["moved_milestones"] == moved
    assert len(call("GET", f"/tasks/{end}/chain")["chain"]) == end

    schedule = call("GET", "/projects/1/schedule")
    assert len(schedule["tasks"]) == TASKS - PROJECTS + 1
    assert call("GET", f"/tasks/{end}")["earliest_finish"] == schedule["finish"]
    call("GET", "/projects/1/links?limit=200")

    first_day = datetime.date(2100, 1, 1)
    days_off = [str(first_day + datetime.timedelta(n)) for n in range(1001)]
    call("PUT", "/accounts/2/calendar", {"weekdays": ["mon"], "days_off": days_off}, 400)
    for owner in ["accounts/2", "projects/1"]:
        days = {"weekdays": ["mon", "tue"], "days_off": days_off[:1000]}
        assert call("PUT", f"/{owner}/calendar", days)["moved_milestones"]

    call("PATCH", f"/projects/{PROJECTS}", {"starts_on": "2110-01-01"})
    call("POST", "/tasks/1/progress", {"started_on": "2020-01-01", "days_left": 5})
    call("DELETE", f"/links/{spare_link}")
    call("DELETE", f"/tasks/{spare_task}")


def check_due_dates():
    """Reads and changes what's late.

    Needs task 1 underway, so that chains begin at task 2, and the spare task gone.
    """
    end = TASKS - 1
    late = call("GET", "/projects/1/late")["late"]
    assert len(late) == TASKS - PROJECTS + 1
    assert sum("chain" in missed for missed in late) == 100
    assert late[0]["task_id"] is None and late[0]["chain"][0] == 2

    tasks = call("GET", "/projects/1/schedule")["tasks"]
    assert all(task["days_late"] > 0 > task["due_slack_days"] for task in tasks)

    changes = call("PATCH", "/tasks/2", {"duration_days": 10_000})["late_changes"]
    assert len(changes) == (end - 1) + (PROJECTS - 1)
    assert changes == sorted(changes, key=lambda each: (each["project_id"], each["task_id"] or 0))
    call("PATCH", "/tasks/2", {"duration_days": 3})
    for path in [f"/tasks/{end}", "/projects/1"]:
        assert len(call("PATCH", path, {"due_on": "1900-01-02"})["late_changes"]) == 1


def check_lags():
    """Changes one lag. Then every link gets the longest, which no run of requests could do.

    Needs task 1 underway, and the spare task gone. Leaves every lag at 0 again.
    """
    end = TASKS - 1
    moved = call("PATCH", "/links/2", {"lag_days": 1_000})["moved_milestones"]
    assert len(moved) == end - TASKS // 2
    assert moved[0]["chain"] == list(range(2, moved[0]["task_id"] + 1))

    sql("update link set lag_days = 1000")
    call("PUT", "/projects/1/baseline", status=204)
    assert int(call("GET", "/projects/1/schedule")["finish"].split("-")[0]) > 29_000
    assert call("GET", "/projects/1/late")["late"][0]["chain"] == list(range(2, end + 1))
    moved = call("PATCH", "/links/2", {"lag_days": 0})["moved_milestones"]
    assert call("GET", "/projects/1/moves")["moved_milestones"] == moved
    assert len(call("GET", f"/tasks/{end}/chain")["chain"]) == end - 1
    assert call("PATCH", "/links/2", {"lag_days": 1_000}, 409)["code"] == "too_late"
    sql("update link set lag_days = 0")


def check_report_over_the_limits():
    """No request makes a group too large, but a report has to be accepted even in one that is.

    Needs task 1 underway and holding nothing up, and room for just one task, which it leaves.
    """
    sql("""
        insert into task (project_id, name, duration_days)
        select 1, 'extra', 1 from generate_series(1, 2)
        """)
    assert call("PATCH", "/tasks/2", {"duration_days": 4}, 409)["code"] == "too_large"
    assert call("POST", "/tasks/1/progress", {"days_left": 6})["moved_milestones"] == []
    sql("delete from task where name = 'extra'")


def check_many_at_once():
    """Reads and changes the plan from twelve threads.

    Needs tasks 2 to 12 unstarted, since it changes their durations.
    """
    def act(n):
        if n % 2:
            return call("GET", "/projects/1/schedule")
        return call("PATCH", f"/tasks/{n + 2}", {"duration_days": 4})

    with ThreadPoolExecutor(12) as pool:
        list(pool.map(act, range(12)))


def check_settling():
    """Changes a calendar on which nearly every task is underway: a project's, then a person's.

    Needs every lag at 0, and both calendars on Mondays and Tuesdays. Leaves every task underway,
    which can't be undone.
    """
    today = datetime.date.fromisoformat(call("GET", f"/projects/{PROJECTS}/schedule")["today"])
    start = today - datetime.timedelta(1400)
    days_off = [str(start - datetime.timedelta(1 + n)) for n in range(1000)]
    for owner, assignee in [("projects/1", "null"), ("accounts/2", "2")]:
        sql(f"""
            update task set assignee_id = {assignee}, duration_days = 500,
              started_on = '{start}', counted_from = '{start}', days_left = 500
            where id > 1
            """)
        call("PUT", f"/{owner}/calendar", {"weekdays": WEEK, "days_off": days_off})

        # They've worked two days a week for 200 weeks, so 100 days are left.
        finishes = {task["earliest_finish"] for task in call("GET", "/projects/1/schedule")["tasks"]}
        assert finishes == {str(today + datetime.timedelta(99))}, finishes


def check_unlinked_sources():
    """A milestone goes ahead of a task in every other project, and then they're all unlinked.

    Needs room for one task, and the other projects' tasks unfinished. It takes the chain apart, so
    it comes last.
    """
    added = call("POST", "/projects/1/tasks", {"name": "x", "duration_days": 0}, 201)["id"]
    sql(f"""
        delete from link where from_project_id <> to_project_id;
        insert into link (from_project_id, from_task_id, to_project_id, to_task_id, kind)
          select project_id, id, 1, {added}, 'finish_to_start' from task
          where project_id between 2 and {PROJECTS}
        """)
    call("PUT", "/projects/1/baseline", status=204)
    today = call("GET", f"/projects/{PROJECTS}/schedule")["today"]
    call("POST", f"/tasks/{added}/progress", {"finished_on": today})
    sql(f"delete from link where to_task_id = {added}")
    moved = call("GET", "/projects/1/moves")["moved_milestones"]
    assert [move["chain"] for move in moved] == [[added]]
    assert [step["id"] for step in call("GET", f"/tasks/{added}/chain")["chain"]] == [added]


# It's about noon for the server, so its date doesn't change while this runs.
zone = f"Etc/GMT{time.gmtime().tm_hour - 12:+d}"
with running_server(TIME_ZONE=zone):
    fill()
    spare_task, spare_link = check_limits()
    check_routes(spare_task, spare_link)
    check_due_dates()
    check_lags()
    check_report_over_the_limits()
    check_many_at_once()
    check_settling()
    check_unlinked_sources()
