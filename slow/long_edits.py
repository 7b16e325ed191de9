#!/usr/bin/env python3
"""Boots a machine on two copies of the built server, during edits to steps that take seconds each,
and behind more large rollouts than fit in a request's time. This takes a few minutes:

    stet build && PROGRAM=tmp/main PORT=8080 kit/bin/with-database slow/long_edits.py
"""
import json
import os
import sys
import time
from concurrent.futures import ThreadPoolExecutor

sys.path.insert(0, os.path.join(os.path.dirname(__file__), "..", "test"))
from served import PORT, call, issue_key, log_in, send, server, sql

SCHEMA, LAST, SECONDS, CROWD = "long_edits", 201, 10, 200
COPIES = [PORT, PORT + 1]
pool = ThreadPoolExecutor(CROWD + 100)


def defaulting(value):
    return {"defaults": {"n": value}}


def add_with_key(name):
    new = {"name": name, "version": 1, "keys": {"disk": "sda1"}}
    path = f"/machines/{call(admin, 'POST', '/machines', new, 201)['id']}"
    return path, issue_key(admin, path)


def add_many(first_id, count, booted):
    keys = json.dumps({f"k{n}": "v" for n in range(480)})
    sql(f"""insert into {SCHEMA}.machine (id, name, version, booted, keys)
        select n, 'm' || n, 1, {booted}, '{keys}' from generate_series({first_id}, {first_id + count - 1}) n""")


def boot(key, version, port=PORT):
    """Returns the keys, or the code of the refusal."""
    start = time.monotonic()
    _, reply = send(key, "GET", f"/boot?version={version}", port=port)
    assert time.monotonic() - start < SECONDS
    return reply.get("keys") or reply["code"]


def edit(version, value, port=PORT):
    """Starts an edit, which has to get 200, or else get 503 and change nothing."""
    path = f"/steps/{version}"
    revision = call(admin, "GET", path)["revision"]

    def run():
        status, _ = send(admin, "PUT", path, {"revision": revision, "step": defaulting(value)}, port)
        assert (status, call(admin, "GET", path)["revision"]) in [(200, revision + 1), (503, revision)]
        return status

    return pool.submit(run)


def boot_twice_during_edit(value, later_version, later_port):
    editing = edit(3, value)
    time.sleep(0.25)
    earlier = pool.submit(boot, key, 2)
    time.sleep(0.35)
    assert not earlier.done(), "the edit was too quick to keep a boot waiting"
    later = boot(key, later_version, later_port)
    assert earlier.result() == {"root": "sda1"} and editing.result() == 200
    return later, call(admin, "GET", machine)["booted"]


def boot_behind_edits(edit_ports, crowd):
    for each_key in [key] + crowd:
        boot(each_key, 2)
    edits = [edit(version, "y", edit_ports[version % len(edit_ports)]) for version in range(4, 18)]
    time.sleep(0.5)
    start = time.monotonic()
    boots = [pool.submit(boot, each_key, 3) for each_key in crowd + [key]]
    assert all(booting.result() == {"root": "sda1", "n": "x"} for booting in boots)
    assert [editing.done() for editing in edits].count(True) <= 1
    seconds = time.monotonic() - start
    saved = [editing.result() for editing in edits].count(200)
    print(f"{len(boots)} boots behind 14 edits on {edit_ports}: {seconds:.2f} s, and {saved} edits saved", flush=True)


def boot_behind_rollouts():
    count, size, first_id = 50, 400, 10_000
    add_many(first_id, count * size, "null")
    preview_id = call(admin, "GET", f"/machines/{first_id}/upgrade?version={LAST}")["preview_id"]

    def roll_out(first):
        machines = [{"id": n, "preview_id": preview_id.replace(str(first_id), str(n), 1)} for n in range(first, first + size)]
        call(admin, "POST", "/rollout", {"version": LAST, "machines": machines}, timeout=600)

    start = time.monotonic()
    rollouts = [pool.submit(roll_out, first_id + n * size) for n in range(count)]
    time.sleep(1)
    boot(key, 1)
    print(f"a boot behind {count} large rollouts: {time.monotonic() - start - 1:.2f} s", flush=True)
    for rollout in rollouts:
        rollout.result()
    print(f"the rollouts: {time.monotonic() - start:.2f} s", flush=True)


sql(f"drop schema if exists {SCHEMA} cascade")
with server(SCHEMA, COPIES[0]), server(SCHEMA, COPIES[1]):
    admin = log_in()
    call(admin, "POST", "/steps", {"version": 2, "step": {"renames": {"disk": "root"}}}, 201)
    for version in range(3, LAST + 1):
        call(admin, "POST", "/steps", {"version": version, "step": defaulting("x")}, 201)
    machine, key = add_with_key("a")
    crowd = [add_with_key(f"crowd{n}")[1] for n in range(CROWD)]
    add_many(1_000, 400, LAST)

    for port in COPIES:
        boot(key, 1)
        assert boot_twice_during_edit("w", 1, port) == ({"disk": "sda1"}, 1)
    assert boot_twice_during_edit("x", LAST + 1, PORT) == ("unknown_version", 2)

    boot_behind_edits([PORT], [])
    boot_behind_edits(COPIES, crowd)
    boot_behind_rollouts()
