#!/usr/bin/env python3
"""A change would break 3,400 apps, and each way of asking for it is told the cause."""
import sys
from concurrent.futures import ThreadPoolExecutor

sys.dont_write_bytecode = True
from harness import running

APPS = [f"app-{number}" for number in range(1, 3_401)]


def requiring(*names):
    return {"requires": [{"name": name} for name in names]}


def cause(answer):
    status, reply = answer
    assert (status, reply["code"]) == (409, "would_break"), (status, str(reply)[:500])
    assert [it["package"] for it in reply["would_break"]] == sorted(APPS)
    return next(it["why"] for it in reply["would_break"] if not it["is_cut_short"])


with running() as server:
    ann, bob = server.add_maintainer("ann"), server.add_maintainer("bob")

    def ship(token, maintainer, version, packages):
        def add(name):
            server.assign(name, maintainer)
            server.upload(token, name, version, **packages[name])

        with ThreadPoolExecutor(3) as pool:
            list(pool.map(add, packages))
        return server.promote(token, packages, version)

    assert ship(ann, "ann", "1", {"ssl": {}, "tls": {}})[0] == 201
    ways = {"http": "ssl", "web": "http", "smtp": "tls", "mail": "smtp"}
    bobs = {name: requiring(needed) for name, needed in ways.items()}
    assert ship(bob, "bob", "1", bobs | {app: requiring("web", "mail") for app in APPS})[0] == 201

    conflict = "ssl 2.0.0 conflicts with tls, and so with tls 1.0.0"
    refusal = ship(ann, "ann", "2", {"ssl": {"conflicts": [{"name": "tls"}]}})
    assert len(cause(refusal)) == 7 and conflict in cause(refusal), cause(refusal)

    opened = server.must(ann, "POST", "/proposals", {"versions": [{"package": "ssl", "version": "2"}]})
    path = f"/proposals/{opened['id']}"
    server.must(ann, "POST", f"{path}/approval")
    assert server.call(ann, "GET", f"{path}/check") == refusal
    assert server.call(ann, "POST", f"{path}/promote") == refusal

    assert ship(ann, "ann", "1", {"libressl": {"provides": ["ssl"]}})[0] == 201
    assert server.call(ann, "POST", f"{path}/promote")[0] == 201
    assert conflict in cause(server.retire(ann, "libressl", "1"))
