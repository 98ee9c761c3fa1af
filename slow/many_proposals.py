#!/usr/bin/env python3
"""Ann opens and approves 400 proposals of 10,000 packages, which holds nobody up.

ROUNDS sets how many she opens. With 0, it takes about a minute.
"""
import os
import sys
import time
from concurrent.futures import ThreadPoolExecutor

sys.dont_write_bytecode = True
sys.path.append(os.path.join(os.path.dirname(__file__), "..", "test"))
from harness import ADMIN, running

ROUNDS = int(os.environ.get("ROUNDS", 400))


def batch(packages):
    return {"versions": [{"package": package, "version": "1"} for package in packages]}


with running() as server, ThreadPoolExecutor(4) as pool:
    tokens = {name: server.add_maintainer(name) for name in ["ann", "bob", "cy", "dee"]}

    def timed(limit, method, path):
        start = time.monotonic()
        status, reply = server.call(ADMIN, method, path)
        seconds = time.monotonic() - start
        print(f"{method} {path}: {status} in {seconds:.2f} s", flush=True)
        assert status in (200, 201) and seconds <= limit, str(reply)[:500]
        return reply

    def add_all(maintainer, packages):
        def add(package):
            server.assign(package, maintainer)
            server.upload(tokens[maintainer], package, "1")

        list(pool.map(add, packages))
        return packages

    def propose(maintainer, packages):
        return server.must(tokens[maintainer], "POST", "/proposals", batch(packages))["id"]

    def listed(query):
        page = timed(2, "GET", f"/proposals?{query}")
        return [item["id"] for item in page["items"]], page.get("next") is not None

    anns = add_all("ann", [f"a{number}" for number in range(10_000 if ROUNDS else 0)])
    approved = []
    for _ in range(ROUNDS):
        approved.append(propose("ann", anns))
        server.must(tokens["ann"], "POST", f"/proposals/{approved[-1]}/approval")

    dees = add_all("dee", [f"d{number}" for number in range(27_999)])
    large = propose("dee", dees + add_all("bob", ["b"]))
    small = sorted(pool.map(lambda at: propose("dee", dees[2 * at : 2 * at + 2]), range(3_000)))

    assert listed("waiting_for=bob") == ([large], False)
    assert listed("waiting_for=cy") == listed("waiting_for=ann") == ([], False)
    assert listed("waiting_for=dee") == ([large] + small[:499], True)
    assert listed("") == listed("state=open") == ((approved + [large] + small)[:500], True)
