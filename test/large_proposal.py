#!/usr/bin/env python3
"""Ten maintainers promote their new packages together, and no call takes over ten seconds.

PACKAGES sets how many there are in all. 28,000 are as many as fit in a request.
"""
import functools
import os
import sys

sys.dont_write_bytecode = True
from harness import ADMIN, batch, requiring, running

COUNT = int(os.environ.get("PACKAGES", 10_000))
NAMES = [f"m{number}" for number in range(10)]

with running() as server:
    in_time = functools.partial(server.must_within, COUNT / 1_000)
    assert server.ship(ADMIN, {"ssl": {}}, "1")[0] == 201
    tokens = {name: server.add_maintainer(name) for name in NAMES}
    owners = {f"p{number}": NAMES[number % 10] for number in range(COUNT)}
    for name in NAMES:
        own = {package: requiring("ssl") for package in owners if owners[package] == name}
        server.add_all(tokens[name], own, "1")

    body = batch(dict.fromkeys(owners, "1"))
    ids = [in_time(201, tokens["m0"], "POST", "/proposals", body)["id"] for _ in range(2)]
    path, rival = [f"/proposals/{id}" for id in ids]
    assert in_time(200, tokens["m0"], "GET", f"{path}/check") == {"is_safe": True}
    for done, name in enumerate(NAMES, 1):
        assert in_time(200, tokens[name], "POST", f"{path}/approval")["waiting_for"] == NAMES[done:]

    in_time(200, tokens["m1"], "DELETE", f"{path}/approval")
    tokens["m2"] = in_time(201, ADMIN, "POST", "/accounts/m2/token")["token"]
    in_time(200, ADMIN, "PUT", "/packages/p3", {"maintainer": "m4"})
    owners["p3"] = "m4"
    assert in_time(409, tokens["m0"], "POST", f"{path}/promote")["waiting_for"] == ["m1", "m2", "m4"]
    assert len(in_time(200, ADMIN, "GET", "/proposals?waiting_for=m4")["items"]) == 2
    for name in ["m1", "m2", "m4"]:
        in_time(200, tokens[name], "POST", f"{path}/approval")

    promotion = in_time(201, tokens["m9"], "POST", f"{path}/promote")
    assert {it["package"]: it["approved_by"] for it in promotion["versions"]} == owners
    assert in_time(200, ADMIN, "GET", f"/promotions/{promotion['id']}") == promotion
    assert in_time(200, ADMIN, "GET", rival)["state"] == "stale"
