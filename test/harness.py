"""What the scripts in this folder share. It has no #! line, so `stet test` doesn't run it."""
import contextlib
import json
import os
import subprocess
import time
import urllib.error
import urllib.request

TOKEN = "the-admins-token-for-these-scripts"


def send(method, path, body=None, status=200):
    """Sends a request as the admin, and returns the reply's bytes and the seconds that it took."""
    data = None if body is None else json.dumps(body).encode()
    headers = {"authorization": f"Bearer {TOKEN}", "content-type": "application/json"}
    request = urllib.request.Request(os.environ["URL"] + path, data, headers, method=method)
    began = time.monotonic()
    try:
        reply = urllib.request.urlopen(request, timeout=60)
    except urllib.error.HTTPError as refusal:
        reply = refusal
    text = reply.read()
    seconds = time.monotonic() - began
    assert reply.status == status, (method, path, reply.status, text[:300])
    return text, seconds


def sql(statements):
    command = ["psql", os.environ["DATABASE_URL"], "-q", "-v", "ON_ERROR_STOP=1"]
    subprocess.run(command, input=statements.encode(), check=True)


@contextlib.contextmanager
def running_server(**settings):
    """Runs the built server for the length of a `with` block, which begins once it answers."""
    environment = {**os.environ, "ADMIN_TOKEN": TOKEN, **settings}
    server = subprocess.Popen([os.environ["PROGRAM"]], env=environment)
    try:
        wait_for_server()
        yield
    finally:
        server.terminate()
        server.wait()


def wait_for_server():
    for _ in range(300):
        try:
            return urllib.request.urlopen(os.environ["URL"] + "/healthz")
        except OSError:
            time.sleep(0.1)
    raise SystemExit("the server didn't start")
