#!/usr/bin/env python3
"""Runs the built server on 10,000 machines of 50 short keys, each booted 10 versions above its
stored one. Some keep booting throughout. A page of a preview, a rollout and an edit to a step each
have to take under 10 seconds. Then it tries what's too much work."""
import contextlib
import functools
import json
import threading

from served import call, issue_key, log_in, pages, rollout, server, sql, timed

MACHINES, KEYS, TARGET, SECONDS = 10_000, 50, 11, 10
in_time = functools.partial(timed, max_seconds=SECONDS)


def step_to(version):
    return {"renames": {f"key_{version}": f"new_{version}"}}


def keys_at(version):
    return {f"{'new' if 2 <= n <= version else 'key'}_{n}": f"value_{n}" for n in range(KEYS)}


@contextlib.contextmanager
def booting(api_keys):
    """Has each machine boot again and again, never twice at one version, so that each boot writes."""
    is_over, failures = threading.Event(), []

    def keep_booting(key):
        try:
            while not is_over.is_set():
                for version in (TARGET + 1, TARGET):
                    assert call(key, "GET", f"/boot?version={version}")["keys"] == keys_at(version)
        except Exception as failure:
            failures.append(failure)

    threads = [threading.Thread(target=keep_booting, args=(key,)) for key in api_keys]
    for thread in threads:
        thread.start()
    try:
        yield
    finally:
        is_over.set()
        for thread in threads:
            thread.join()
    assert not failures, failures


def preview(admin, version):
    return list(pages(admin, f"/rollout?version={version}", in_time))


def check_largest_configs(admin):
    """Each config is 12 MB of JSON, and the step renames every key."""
    count, version = 12, TARGET + 2
    keys = {str(n): "\x01" * 4096 for n in range(500)}
    step = {"renames": {name: "new_" + name for name in keys}}
    call(admin, "POST", "/steps", {"version": version, "step": step}, 201)
    sql("delete from machine")
    new = [{"name": f"large{n}", "version": version - 1, "keys": keys} for n in range(count)]
    ids = [call(admin, "POST", "/machines", machine, 201)["id"] for machine in new]

    previewed = preview(admin, version)
    items = [item for page in previewed for item in page]
    assert len(previewed) > 1 and [item["id"] for item in items] == ids
    assert all(len(item["changes"]) == 1_000 for item in items)

    assert in_time(admin, "POST", "/rollout", rollout(version, items), 409)["code"] == "too_large"
    assert all(item["revision"] == 1 for item in call(admin, "GET", "/machines")["items"])
    assert not call(admin, "GET", f"/steps/{version}")["is_frozen"]
    in_time(admin, "POST", "/rollout", rollout(version, items[:4]))


def check():
    admin = log_in()
    for version in range(2, TARGET + 2):
        call(admin, "POST", "/steps", {"version": version, "step": step_to(version)}, 201)
    sql(f"""insert into machine (name, version, booted, keys)
        select 'm' || n, 1, {TARGET}, '{json.dumps(keys_at(1))}' from generate_series(1, {MACHINES}) n""")
    api_keys = [issue_key(admin, f"/machines/{n}") for n in range(1, 5)]

    last = {"revision": 1, "version": 1, "keys": {**keys_at(1), "odd": "1"}}
    call(admin, "PUT", f"/machines/{MACHINES}", last)

    # There are more callers than the server has connections to the database.
    with booting(api_keys * 5):
        for revision in (1, 2):
            in_time(admin, "PUT", "/steps/5", {"revision": revision, "step": step_to(5)})
        edit = {"revision": 3, "step": {"renames": {"odd": "key_0"}}}
        assert in_time(admin, "PUT", "/steps/5", edit, 409)["field"] == f"machines.{MACHINES}"

        edit = {"revision": 3, "step": {"removals": [str(n) for n in range(6_000)]}}
        assert in_time(admin, "PUT", "/steps/5", edit, 409)["code"] == "too_large"
        assert call(admin, "GET", "/steps/5")["revision"] == 3

        previewed = preview(admin, TARGET)
        assert [len(page) for page in previewed] == [1_000] * 10
        assert [item["id"] for page in previewed for item in page] == list(range(1, MACHINES + 1))
        assert all(item["status"] == "ready" for page in previewed for item in page)

        for _ in range(2):
            saved = in_time(admin, "POST", "/rollout", rollout(TARGET, previewed[0]))["items"]
            assert [(item["id"], item["revision"]) for item in saved] == [(n + 1, 2) for n in range(1_000)]
        assert call(admin, "GET", "/machines/1000")["keys"] == keys_at(TARGET)
        assert call(admin, "GET", "/machines/1001")["version"] == 1

    check_largest_configs(admin)


with server():
    check()
