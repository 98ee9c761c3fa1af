#!/usr/bin/env python3
"""A change would break 3,400 apps, and each way of asking for it is told the cause."""
import sys

sys.dont_write_bytecode = True
from harness import requiring, running

APPS = [f"app-{number}" for number in range(1, 3_401)]


def cause(answer):
    status, reply = answer
    assert (status, reply["code"]) == (409, "would_break"), (status, str(reply)[:500])
    assert [it["package"] for it in reply["would_break"]] == sorted(APPS)
    return next(it["why"] for it in reply["would_break"] if not it["is_cut_short"])


with running() as server:
    ann, bob = server.add_maintainer("ann"), server.add_maintainer("bob")

    assert server.ship(ann, {"ssl": {}, "tls": {}}, "1")[0] == 201
    ways = {"http": "ssl", "web": "http", "smtp": "tls", "mail": "smtp"}
    bobs = {name: requiring(needed) for name, needed in ways.items()}
    assert server.ship(bob, bobs | {app: requiring("web", "mail") for app in APPS}, "1")[0] == 201

    conflict = "ssl 2.0.0 conflicts with tls, and so with tls 1.0.0"
    refusal = server.ship(ann, {"ssl": {"conflicts": [{"name": "tls"}]}}, "2")
    assert len(cause(refusal)) == 7 and conflict in cause(refusal), cause(refusal)

    id = server.propose(ann, {"ssl": "2"})
    server.approve(ann, id)
    path = f"/proposals/{id}"
    assert server.call(ann, "GET", f"{path}/check") == refusal
    assert server.call(ann, "POST", f"{path}/promote") == refusal

    assert server.ship(ann, {"libressl": {"provides": ["ssl"]}}, "1")[0] == 201
    assert server.call(ann, "POST", f"{path}/promote")[0] == 201
    assert conflict in cause(server.retire(ann, "libressl", "1"))
