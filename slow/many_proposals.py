#!/usr/bin/env python3
"""Ann opens and approves 400 proposals of 10,000 packages, which holds up no list and no new token.

ROUNDS sets how many she opens. With 0, it only tries the lists, and takes about a minute.
"""
import os
import sys
import time
from concurrent.futures import ThreadPoolExecutor

sys.dont_write_bytecode = True
sys.path.append(os.path.join(os.path.dirname(__file__), "..", "test"))
from harness import ADMIN, running

ROUNDS = int(os.environ.get("ROUNDS", 400))


def batch(packages):
    return {"versions": [{"package": package, "version": "1"} for package in packages]}


with running() as server, ThreadPoolExecutor(4) as pool:
    tokens = {name: server.add_maintainer(name) for name in ["ann", "bob", "cy", "dee"]}

    def timed(limit, method, path, token=ADMIN):
        start = time.monotonic()
        status, reply = server.call(token, method, path)
        seconds = time.monotonic() - start
        print(f"{method} {path}: {status} in {seconds:.2f} s", flush=True)
        assert status in (200, 201) and seconds <= limit, str(reply)[:500]
        return reply

    def add_all(maintainer, packages):
        def add(package):
            server.assign(package, maintainer)
            server.upload(tokens[maintainer], package, "1")

        list(pool.map(add, packages))
        return packages

    def propose(maintainer, packages):
        return server.must(tokens[maintainer], "POST", "/proposals", batch(packages))["id"]

    def listed(query):
        page = timed(2, "GET", f"/proposals?{query}")
        return [item["id"] for item in page["items"]], page.get("next") is not None

    anns = add_all("ann", [f"a{number}" for number in range(10_000 if ROUNDS else 0)])
    approved = []
    for _ in range(ROUNDS):
        approved.append(propose("ann", anns))
        server.must(tokens["ann"], "POST", f"/proposals/{approved[-1]}/approval")

    dees = add_all("dee", [f"d{number}" for number in range(27_999)])
    large = propose("dee", dees + add_all("bob", ["b"]))
    small = sorted(pool.map(lambda at: propose("dee", dees[2 * at : 2 * at + 2]), range(3_000)))

    assert listed("waiting_for=bob") == ([large], False)
    assert listed("waiting_for=cy") == listed("waiting_for=ann") == ([], False)
    assert listed("waiting_for=dee") == ([large] + small[:499], True)
    assert listed("") == listed("state=open") == ((approved + [large] + small)[:500], True)

    if ROUNDS:
        first, second, last = [f"/proposals/{approved[at]}" for at in (0, 1, -1)]
        server.must(tokens["ann"], "POST", f"{first}/cancel")
        ann = timed(10, "POST", "/accounts/ann/token")["token"]
        assert server.promote(tokens["ann"], anns[:1], "1")[0] == 401

        def shown(path):
            reply = server.must(ann, "GET", path)
            approvers = {it.get("approved_by") for it in reply["versions"]}
            return reply["state"], reply["waiting_for"], approvers

        assert shown(first) == ("cancelled", [], {"ann"})
        for path in [second, last]:
            assert shown(path) == ("open", ["ann"], {None})
            status, reply = server.call(ann, "POST", f"{path}/promote")
            assert (status, reply["code"]) == (409, "not_approved")

        assert server.must(ann, "POST", f"{last}/approval")["waiting_for"] == []
        assert shown(second) == ("open", ["ann"], {None})
        assert listed("waiting_for=ann") == (approved[1:-1], False)

        # This makes all of the rest stale, and they stay as they were.
        timed(10, "POST", f"{last}/promote", ann)
        assert shown(second) == ("stale", [], {None}) and shown(last) == ("promoted", [], {"ann"})
