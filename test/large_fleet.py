#!/usr/bin/env python3
"""Runs the built server on the ticket's fleet: 10,000 machines of 50 short keys, each booted 10
versions above its stored one. Some keep booting throughout. Then it tries what's too much work."""
import contextlib
import http.client
import json
import os
import subprocess
import threading
import time

PASSWORD = "a password for tests"
MACHINES, KEYS, TARGET, SECONDS = 10_000, 50, 11, 10


def call(token, method, path, body=None, status=200):
    headers = {"content-type": "application/json"}
    if token:
        headers["authorization"] = "Bearer " + token
    connection = http.client.HTTPConnection("127.0.0.1", int(os.environ["PORT"]), timeout=60)
    with contextlib.closing(connection):
        connection.request(method, path, None if body is None else json.dumps(body), headers)
        reply = connection.getresponse()
        text = reply.read()
    assert reply.status == status, (method, path, reply.status, text[:300])
    return json.loads(text) if text else None


def timed(token, method, path, body=None, status=200):
    start = time.monotonic()
    reply = call(token, method, path, body, status)
    seconds = time.monotonic() - start
    print(f"{method} {path}: {status} in {seconds:.2f} s", flush=True)
    assert seconds < SECONDS
    return reply


def sql(statement):
    """Adds and changes machines far faster than a request and a password hash for each would."""
    subprocess.run(["psql", "-qc", statement, os.environ["DATABASE_URL"]], check=True)


def wait_for_server():
    for _ in range(600):
        try:
            return http.client.HTTPConnection("127.0.0.1", int(os.environ["PORT"])).connect()
        except OSError:
            time.sleep(0.1)
    raise SystemExit("the server didn't start")


def step_to(version):
    return {"renames": {f"key_{version}": f"new_{version}"}}


def keys_at(version):
    return {f"{'new' if 2 <= n <= version else 'key'}_{n}": f"value_{n}" for n in range(KEYS)}


@contextlib.contextmanager
def booting(api_keys):
    """Has each machine boot again and again, never twice at one version, so that each boot writes."""
    is_over, failures = threading.Event(), []

    def keep_booting(key):
        try:
            while not is_over.is_set():
                for version in (TARGET + 1, TARGET):
                    assert call(key, "GET", f"/boot?version={version}")["keys"] == keys_at(version)
        except Exception as failure:
            failures.append(failure)

    threads = [threading.Thread(target=keep_booting, args=(key,)) for key in api_keys]
    for thread in threads:
        thread.start()
    try:
        yield
    finally:
        is_over.set()
        for thread in threads:
            thread.join()
    assert not failures, failures


def preview(admin, version):
    page = timed(admin, "GET", f"/rollout?version={version}")
    yield page["items"]
    while "next" in page:
        page = timed(admin, "GET", f"/rollout?version={version}&after={page['next']}")
        yield page["items"]


def rollout(version, items):
    machines = [{"id": item["id"], "preview_id": item["preview_id"]} for item in items]
    return {"version": version, "machines": machines}


def check_largest_configs(admin):
    """Each config is 12 MB of JSON, and the step renames every key."""
    count, version = 12, TARGET + 2
    keys = {str(n): "\x01" * 4096 for n in range(500)}
    step = {"renames": {name: "new_" + name for name in keys}}
    call(admin, "POST", "/steps", {"version": version, "step": step}, 201)
    sql("delete from machine")
    new = [{"name": f"large{n}", "version": version - 1, "keys": keys} for n in range(count)]
    ids = [call(admin, "POST", "/machines", machine, 201)["id"] for machine in new]

    pages = list(preview(admin, version))
    items = [item for page in pages for item in page]
    assert len(pages) > 1 and [item["id"] for item in items] == ids
    assert all(len(item["changes"]) == 1_000 for item in items)

    assert timed(admin, "POST", "/rollout", rollout(version, items), 409)["code"] == "too_large"
    assert all(item["revision"] == 1 for item in call(admin, "GET", "/machines")["items"])
    assert not call(admin, "GET", f"/steps/{version}")["is_frozen"]
    timed(admin, "POST", "/rollout", rollout(version, items[:4]))


def check():
    admin = call(None, "POST", "/login", {"name": "root", "password": PASSWORD})["token"]
    for version in range(2, TARGET + 2):
        call(admin, "POST", "/steps", {"version": version, "step": step_to(version)}, 201)
    sql(f"""insert into machine (name, version, booted, keys)
        select 'm' || n, 1, {TARGET}, '{json.dumps(keys_at(1))}' from generate_series(1, {MACHINES}) n""")
    new_key = {"label": "a", "password": PASSWORD}
    api_keys = [call(admin, "POST", f"/machines/{n}/api-keys", new_key, 201)["key"] for n in range(1, 5)]

    last = {"revision": 1, "version": 1, "keys": {**keys_at(1), "odd": "1"}}
    call(admin, "PUT", f"/machines/{MACHINES}", last)

    # There are more callers than the server has connections to the database.
    with booting(api_keys * 5):
        for revision in (1, 2):
            timed(admin, "PUT", "/steps/5", {"revision": revision, "step": step_to(5)})
        edit = {"revision": 3, "step": {"renames": {"odd": "key_0"}}}
        assert timed(admin, "PUT", "/steps/5", edit, 409)["field"] == f"machines.{MACHINES}"

        edit = {"revision": 3, "step": {"removals": [str(n) for n in range(6_000)]}}
        assert timed(admin, "PUT", "/steps/5", edit, 409)["code"] == "too_large"
        assert call(admin, "GET", "/steps/5")["revision"] == 3

        pages = list(preview(admin, TARGET))
        assert [len(page) for page in pages] == [1_000] * 10
        assert [item["id"] for page in pages for item in page] == list(range(1, MACHINES + 1))
        assert all(item["status"] == "ready" for page in pages for item in page)

        for _ in range(2):
            saved = timed(admin, "POST", "/rollout", rollout(TARGET, pages[0]))["items"]
            assert [(item["id"], item["revision"]) for item in saved] == [(n + 1, 2) for n in range(1_000)]
        assert call(admin, "GET", "/machines/1000")["keys"] == keys_at(TARGET)
        assert call(admin, "GET", "/machines/1001")["version"] == 1

    check_largest_configs(admin)


settings = {**os.environ, "ADMIN_NAME": "root", "ADMIN_PASSWORD": PASSWORD}
server = subprocess.Popen([os.environ["PROGRAM"]], env=settings)
try:
    wait_for_server()
    check()
finally:
    server.terminate()
    server.wait()
