"""Helpers for scripts that run the built server. This isn't a script itself."""
import contextlib
import http.client
import json
import math
import os
import subprocess
import time

PASSWORD = "a password for tests"
PORT = int(os.environ["PORT"])


def send(token, method, path, body=None, port=PORT, timeout=60):
    """Returns the reply's status and its JSON."""
    headers = {"content-type": "application/json"}
    if token:
        headers["authorization"] = "Bearer " + token
    compact = None if body is None else json.dumps(body, separators=(",", ":"))
    with contextlib.closing(http.client.HTTPConnection("127.0.0.1", port, timeout=timeout)) as connection:
        connection.request(method, path, compact, headers)
        reply = connection.getresponse()
        text = reply.read()
    return reply.status, json.loads(text) if text else None


def call(token, method, path, body=None, status=200, **options):
    """Returns the reply's JSON, which has to come with that status."""
    got, reply = send(token, method, path, body, **options)
    assert got == status, (method, path, got, str(reply)[:300])
    return reply


def timed(token, method, path, body=None, status=200, max_seconds=math.inf):
    """Like `call`, but also prints how long it took."""
    start = time.monotonic()
    reply = call(token, method, path, body, status)
    seconds = time.monotonic() - start
    print(f"{method} {path}: {status} in {seconds:.2f} s", flush=True)
    assert seconds < max_seconds
    return reply


def pages(admin, path, fetch=call):
    """Yields each page's items. The path has to have a query already."""
    page = fetch(admin, "GET", path)
    yield page["items"]
    while "next" in page:
        page = fetch(admin, "GET", f"{path}&after={page['next']}")
        yield page["items"]


def rollout(version, items):
    """Returns the body that saves these items of a rollout's preview."""
    machines = [{"id": item["id"], "preview_id": item["preview_id"]} for item in items]
    return {"version": version, "machines": machines}


def issue_key(admin, machine_path):
    return call(admin, "POST", machine_path + "/api-keys", {"label": "a", "password": PASSWORD}, 201)["key"]


def log_in():
    return call(None, "POST", "/login", {"name": "root", "password": PASSWORD})["token"]


def sql(statement):
    """Adds and changes machines far faster than a request and a password hash for each would."""
    subprocess.run(["psql", "-qc", statement, os.environ["DATABASE_URL"]], check=True)


def wait_for_server(port):
    for _ in range(600):
        try:
            return http.client.HTTPConnection("127.0.0.1", port).connect()
        except OSError:
            time.sleep(0.1)
    raise SystemExit("the server didn't start")


@contextlib.contextmanager
def server(schema="public", port=PORT):
    """Runs a copy of the server. A new `schema` is as good as a new database."""
    sql(f"create schema if not exists {schema}")
    url = os.environ["DATABASE_URL"]
    url += ("&" if "?" in url else "?") + "schema=" + schema
    settings = {"ADMIN_NAME": "root", "ADMIN_PASSWORD": PASSWORD, "PORT": str(port), "DATABASE_URL": url}
    process = subprocess.Popen([os.environ["PROGRAM"]], env={**os.environ, **settings})
    try:
        wait_for_server(port)
        yield
    finally:
        process.terminate()
        process.wait()
