#!/usr/bin/env python3
"""Two copies of the server race a retirement against all that could stop it."""
import random
import sys
import time
from concurrent.futures import ThreadPoolExecutor

sys.dont_write_bytecode = True
from harness import ADMIN, running

ROUNDS = 60
rng = random.Random(1)

# What Cy and her rival get if her retirement comes first, and if it comes second.
OUTCOMES = {
    "same retirement": [(201, "not_in_stable"), ("not_in_stable", 201)],
    "next version": [(201, 201), ("not_in_stable", 201)],
    "handover": [(201, 200), ("not_yours", 200)],
    "new dependent": [(201, "would_break"), ("would_break", 201)],
    "other provider": [(201, "would_break"), ("would_break", 201)],
}

with running(0) as first, running(1) as second, ThreadPoolExecutor(1) as pool:
    cy, bob = first.add_maintainer("cy"), first.add_maintainer("bob")
    entries = []

    for round, rival in zip(range(ROUNDS), list(OUTCOMES) * ROUNDS):
        game, clone, menu, mod, fun = [f"{name}{round}" for name in ["game", "clone", "menu", "mod", "fun"]]
        for package, maintainer in [(game, "cy"), (clone, "bob"), (menu, "bob"), (mod, "bob")]:
            first.assign(package, maintainer)
        first.upload(cy, game, "1", provides=[fun])
        first.upload(cy, game, "2")
        first.upload(bob, clone, "1", provides=[fun])
        first.upload(bob, menu, "1", requires=[{"name": fun}])
        first.upload(bob, mod, "1", requires=[{"name": game}])
        entries += [first.promote(cy, [game], "1")[1], first.promote(bob, [clone, menu], "1")[1]]

        def run_rival(delay):
            time.sleep(delay)
            return {
                "same retirement": lambda: second.retire(cy, game, "1"),
                "next version": lambda: second.promote(cy, [game], "2"),
                "handover": lambda: second.call(ADMIN, "PUT", f"/packages/{game}", {"maintainer": "bob"}),
                "new dependent": lambda: second.promote(bob, [mod], "1"),
                "other provider": lambda: second.retire(bob, clone, "1"),
            }[rival]()

        racing = pool.submit(run_rival, rng.random() * 0.004)
        time.sleep(0.002)
        replies = [first.retire(cy, game, "1"), racing.result()]
        found = tuple(reply.get("code", status) for status, reply in replies)
        assert found in OUTCOMES[rival], (rival, replies)
        entries += [reply for status, reply in replies if status == 201]

    # The history has just what was answered with 201, and replaying it gives stable.
    listed = second.must(ADMIN, "GET", "/promotions?limit=500")["items"]
    history = [second.must(ADMIN, "GET", f"/promotions/{entry['id']}") for entry in listed]
    assert history == sorted(entries, key=lambda entry: entry["id"])
    mirror = {}
    for entry in history:
        if "retired" in entry:
            assert mirror.pop(entry["retired"]["package"]) == entry["retired"]["version"], entry
        for move in entry["versions"]:
            assert mirror.get(move["package"]) == move.get("replaced"), entry
            mirror[move["package"]] = move["version"]
    stable = second.must(ADMIN, "GET", "/versions?area=stable&limit=500")["items"]
    assert mirror == {it["package"]: it["version"] for it in stable}
