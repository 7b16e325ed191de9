#!/usr/bin/env python3
"""Sends the built server 20 rollouts of 500 at once, for 10,000 machines at 11 versions."""
import time
from concurrent.futures import ThreadPoolExecutor

from served import call, log_in, pages, rollout, server, sql

MACHINES, TARGET, SECONDS = 10_000, 12, 10


def check(schema, is_mixed):
    admin = log_in()
    for version in range(2, TARGET + 1):
        call(admin, "POST", "/steps", {"version": version, "step": {"defaults": {f"n{version}": "x"}}}, 201)
    sql(f"""insert into {schema}.machine (name, version, keys)
        select 'm' || n, n % 11 + 1, '{{"disk":"sda1"}}' from generate_series(0, {MACHINES - 1}) n""")

    lists = list(pages(admin, f"/rollout?version={TARGET}&limit=500"))
    assert len(lists) == 20
    if is_mixed:
        for items in lists[::2]:
            items.sort(key=lambda item: -item["version"])

    def roll_out(items):
        call(admin, "POST", "/rollout", rollout(TARGET, items))

    start = time.monotonic()
    with ThreadPoolExecutor(len(lists)) as pool:
        list(pool.map(roll_out, lists))
    seconds = time.monotonic() - start
    print(f"20 rollouts, {schema}: {seconds:.2f} s", flush=True)
    assert seconds < SECONDS

    stored = [item for items in pages(admin, "/machines?limit=1000") for item in items]
    assert [(item["version"], item["revision"]) for item in stored] == [(TARGET, 2)] * MACHINES


for schema, is_mixed in [("in_order", False), ("mixed", True)]:
    with server(schema):
        check(schema, is_mixed)
