#!/usr/bin/env python3
"""Runs the built server on the most that its limits allow: 1,000 versions whose steps fill the
schema's quota, and a config of 500 keys with the longest names and values."""
import json

from served import call, issue_key, log_in, rollout, server, timed

LAST_VERSION, KEYS, VALUE_BYTES = 1000, 500, 4096
STEP_BYTES, SCHEMA_BYTES = 65536, 4 << 20


def name(n):
    return str(n).rjust(128, "k")


def step_of_size(size):
    """Rotates the first 10 keys. Short declarations, which cost the most to read, fill the rest."""
    step = {"renames": {name(n): name((n + 1) % 10) for n in range(10)}}
    room = size - 100 - len(json.dumps(step))
    step["renames"].update({f"{n:04}": "x" for n in range(room // len('"0000":"x",'))})
    return step


def check():
    admin = log_in()
    step, largest_step = step_of_size(SCHEMA_BYTES // LAST_VERSION), step_of_size(STEP_BYTES)
    call(admin, "POST", "/steps", {"version": 2, "step": largest_step}, 201)
    for version in range(3, LAST_VERSION):
        call(admin, "POST", "/steps", {"version": version, "step": step}, 201)

    last = {"version": LAST_VERSION, "step": largest_step}
    assert call(admin, "POST", "/steps", last, 409)["code"] == "schema_full"
    call(admin, "POST", "/steps", {**last, "step": step}, 201)
    edit = {"revision": 1, "step": largest_step}
    assert call(admin, "PUT", "/steps/3", edit, 409)["code"] == "schema_full"
    assert call(admin, "GET", "/steps/3")["revision"] == 1
    call(admin, "POST", "/steps", {"version": LAST_VERSION + 1, "step": {}}, 400)
    assert len(timed(admin, "GET", "/steps")["items"]) == 100

    # JSON takes six bytes for each of these control characters.
    values = [str(n).ljust(VALUE_BYTES, "\x01") for n in range(KEYS)]
    before = {name(n): value for n, value in enumerate(values)}
    after = {**before, **{name((n + LAST_VERSION - 1) % 10): values[n] for n in range(10)}}

    added = timed(admin, "POST", "/machines", {"name": "gate", "version": 1, "keys": before}, 201)
    machine = f"/machines/{added['id']}"
    timed(admin, "PUT", machine, {"revision": 1, "version": 1, "keys": before})
    key = issue_key(admin, machine)
    assert timed(key, "GET", f"/boot?version={LAST_VERSION}")["keys"] == after

    # One machine is never too much work, even when its whole boot has to be checked.
    timed(admin, "PUT", machine, {"revision": 2, "version": 1, "keys": before})
    timed(admin, "PUT", "/steps/3", {"revision": 1, "step": step})

    timed(admin, "PUT", machine, {"revision": 3, "version": 1, "keys": after})
    assert timed(admin, "POST", machine + "/undo", {"revision": 4})["keys"] == before

    preview = timed(admin, "GET", f"{machine}/upgrade?version={LAST_VERSION}")
    assert len(preview["changes"]) == 10
    approval = {"version": LAST_VERSION, "preview_id": preview["preview_id"]}
    assert timed(admin, "POST", machine + "/upgrade", approval)["keys"] == after

    twin = call(admin, "POST", "/machines", {"name": "door", "version": 1, "keys": before}, 201)
    [item] = timed(admin, "GET", f"/rollout?version={LAST_VERSION}")["items"]
    assert item["id"] == twin["id"] and item["changes"] == preview["changes"]
    timed(admin, "POST", "/rollout", rollout(LAST_VERSION, [item]))
    assert call(admin, "GET", f"/machines/{twin['id']}")["keys"] == after

    assert timed(admin, "GET", machine)["keys"] == after
    assert timed(key, "GET", f"/boot?version={LAST_VERSION}")["keys"] == after
    assert call(key, "GET", "/boot?version=1", status=409)["code"] == "downgrade"
    assert timed(admin, "DELETE", machine + "?revision=5", status=409)["code"] == "stale_revision"
    timed(admin, "DELETE", machine + "?revision=6", status=204)


with server():
    check()
