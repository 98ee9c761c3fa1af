#!/usr/bin/env python3
"""Many callers change proposals, maintainers and tokens at once, on two copies of the server.

Nothing deadlocks, a proposal that has closed stays as it was, and each list agrees with the versions.
"""
import os
import random
import sys
from concurrent.futures import ThreadPoolExecutor

sys.dont_write_bytecode = True
from harness import ADMIN, batch, running

STEPS = int(os.environ.get("STEPS", 200))
NAMES = ["ann", "bob", "cy"]
PACKAGES = [f"p{number}" for number in range(6)]


def approvers(proposal):
    return [it.get("approved_by") for it in proposal["versions"]]


with running(0) as first, running(1) as second, ThreadPoolExecutor(8) as pool:
    tokens = {name: first.add_maintainer(name) for name in NAMES}
    for package in PACKAGES:
        first.assign(package, "admin")
        for version in range(STEPS):
            first.upload(ADMIN, package, str(version))
        first.assign(package, "ann")
    ids, promoted, closed = [], [], {}

    def keep_calling(seed):
        rng, server = random.Random(seed), [first, second][seed % 2]

        def call(token, method, path, body=None):
            status, reply = server.call(token, method, path, body)
            assert status in (200, 201, 401, 403, 409), (method, path, status, reply)
            return reply

        for _ in range(STEPS):
            step, name = rng.randrange(12), rng.choice(NAMES)
            if step < 2 or not ids:
                version = str(len(promoted) % STEPS)
                versions = dict.fromkeys(rng.sample(PACKAGES, 2), version)
                reply = call(tokens[name], "POST", "/proposals", batch(versions))
                ids.extend([reply["id"]] if "id" in reply else [])
                continue

            path = f"/proposals/{rng.choice(ids[-4:])}"
            if step < 6:
                call(tokens[name], "POST", f"{path}/approval")
            elif step < 8:
                reply = call(tokens[name], "POST", f"{path}/promote")
                promoted.extend([reply["id"]] if "id" in reply else [])
            elif step == 8:
                call(tokens[name], "DELETE", f"{path}/approval")
            elif step == 9:
                call(ADMIN, "POST", f"{path}/cancel")
            elif step == 10:
                server.assign(rng.choice(PACKAGES), name)
            else:
                tokens[name] = server.must(ADMIN, "POST", f"/accounts/{name}/token")["token"]

            shown = server.must(ADMIN, "GET", path)
            if shown["state"] != "open":
                assert closed.setdefault(path, approvers(shown)) == approvers(shown), path

    list(pool.map(keep_calling, range(8)))

    for id in ids:
        shown = first.must(ADMIN, "GET", f"/proposals/{id}")
        awaited = {it["maintainer"] for it in shown["versions"] if "approved_by" not in it}
        assert shown["waiting_for"] == (sorted(awaited) if shown["state"] == "open" else []), shown
        assert closed.get(f"/proposals/{id}", approvers(shown)) == approvers(shown), shown
        assert shown["state"] != "promoted" or not awaited, shown
    print(f"{len(ids)} proposals, of which {len(promoted)} were promoted")
