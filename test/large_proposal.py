#!/usr/bin/env python3
"""Ten maintainers promote their new packages together, and no call takes over ten seconds.

PACKAGES sets how many there are in all. 28,000 are as many as fit in a request.
"""
import os
import sys
import time
from concurrent.futures import ThreadPoolExecutor

sys.dont_write_bytecode = True
from harness import ADMIN, running

COUNT = int(os.environ.get("PACKAGES", 10_000))
NAMES = [f"m{number}" for number in range(10)]

with running() as server:

    def timed(expected, token, method, path, body=None):
        start = time.monotonic()
        status, reply = server.call(token, method, path, body)
        seconds = time.monotonic() - start
        print(f"{method} {path}: {seconds:.2f} s", flush=True)
        assert status == expected and seconds < COUNT / 1_000, (status, str(reply)[:500])
        return reply

    server.assign("ssl", "admin")
    server.upload(ADMIN, "ssl", "1")
    assert server.promote(ADMIN, ["ssl"], "1")[0] == 201
    tokens = {name: server.add_maintainer(name) for name in NAMES}
    owners = {f"p{number}": NAMES[number % 10] for number in range(COUNT)}

    def add(package):
        server.assign(package, owners[package])
        server.upload(tokens[owners[package]], package, "1", requires=[{"name": "ssl"}])

    with ThreadPoolExecutor(4) as pool:
        list(pool.map(add, owners))

    batch = {"versions": [{"package": package, "version": "1"} for package in owners]}
    path, rival = [
        f"/proposals/{timed(201, tokens['m0'], 'POST', '/proposals', batch)['id']}" for _ in range(2)
    ]
    assert timed(200, tokens["m0"], "GET", f"{path}/check") == {"is_safe": True}
    for done, name in enumerate(NAMES, 1):
        assert timed(200, tokens[name], "POST", f"{path}/approval")["waiting_for"] == NAMES[done:]

    timed(200, tokens["m1"], "DELETE", f"{path}/approval")
    tokens["m2"] = timed(201, ADMIN, "POST", "/accounts/m2/token")["token"]
    timed(200, ADMIN, "PUT", "/packages/p3", {"maintainer": "m4"})
    owners["p3"] = "m4"
    assert timed(409, tokens["m0"], "POST", f"{path}/promote")["waiting_for"] == ["m1", "m2", "m4"]
    assert len(timed(200, ADMIN, "GET", "/proposals?waiting_for=m4")["items"]) == 2
    for name in ["m1", "m2", "m4"]:
        timed(200, tokens[name], "POST", f"{path}/approval")

    promotion = timed(201, tokens["m9"], "POST", f"{path}/promote")
    assert {it["package"]: it["approved_by"] for it in promotion["versions"]} == owners
    assert timed(200, ADMIN, "GET", f"/promotions/{promotion['id']}") == promotion
    assert timed(200, ADMIN, "GET", rival)["state"] == "stale"
