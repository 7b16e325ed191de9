"""Helpers for scripts that run the built server. This isn't a script itself."""
import contextlib
import http.client
import json
import os
import subprocess
import time

PASSWORD = "a password for tests"
PORT = int(os.environ["PORT"])


def send(token, method, path, body=None, port=PORT):
    """Returns the reply's status and its JSON."""
    headers = {"content-type": "application/json"}
    if token:
        headers["authorization"] = "Bearer " + token
    with contextlib.closing(http.client.HTTPConnection("127.0.0.1", port, timeout=600)) as connection:
        connection.request(method, path, None if body is None else json.dumps(body), headers)
        reply = connection.getresponse()
        text = reply.read()
    return reply.status, json.loads(text) if text else None


def call(token, method, path, body=None, status=200, port=PORT):
    got, reply = send(token, method, path, body, port)
    assert got == status, (method, path, got, str(reply)[:300])
    return reply


def log_in():
    return call(None, "POST", "/login", {"name": "root", "password": PASSWORD})["token"]


def sql(statement):
    """Adds and changes machines far faster than a request and a password hash for each would."""
    subprocess.run(["psql", "-qc", statement, os.environ["DATABASE_URL"]], check=True)


def wait_for_server(port):
    for _ in range(600):
        try:
            return http.client.HTTPConnection("127.0.0.1", port).connect()
        except OSError:
            time.sleep(0.1)
    raise SystemExit("the server didn't start")


@contextlib.contextmanager
def server(schema, port=PORT):
    """Runs a copy of the server. A new `schema` is as good as a new database."""
    sql(f"create schema if not exists {schema}")
    url = os.environ["DATABASE_URL"]
    url += ("&" if "?" in url else "?") + "schema=" + schema
    settings = {"ADMIN_NAME": "root", "ADMIN_PASSWORD": PASSWORD, "PORT": str(port), "DATABASE_URL": url}
    process = subprocess.Popen([os.environ["PROGRAM"]], env={**os.environ, **settings})
    try:
        wait_for_server(port)
        yield
    finally:
        process.terminate()
        process.wait()
