#!/usr/bin/env python3
"""Two copies of the server race a proposal's promotion against all that could stop it."""
import random
import sys
import time
from concurrent.futures import ThreadPoolExecutor

sys.dont_write_bytecode = True
from harness import ADMIN, batch, running

ROUNDS = 90
OLD_SSL, NEW_SSL = {"at_least": "1", "below": "2"}, {"at_least": "3"}
rng = random.Random(1)

# What Ann and her rival get if her promotion comes first, and if it comes second.
OUTCOMES = {
    "withdrawal": [(201, "not_open"), ("not_approved", 200)],
    "handover": [(201, 200), ("not_approved", 200)],
    "new token": [(201, 201), ("not_approved", 201)],
    "cancellation": [(201, "not_open"), ("not_open", 200)],
    "other batch": [(201, "would_break"), ("would_break", 201)],
    "same proposal": [(201, "not_open"), ("not_open", 201)],
}

with running(0) as first, running(1) as second, ThreadPoolExecutor(2) as pool:
    tokens = {name: first.add_maintainer(name) for name in ["ann", "bob", "dee"]}
    promoted = 0

    for round, rival in zip(range(ROUNDS), list(OUTCOMES) * ROUNDS):
        ann, bob = tokens["ann"], tokens["bob"]
        ssl, curl, wget = [f"{name}{round}" for name in ["ssl", "curl", "wget"]]
        for package, maintainer in [(ssl, "ann"), (curl, "bob"), (wget, "bob")]:
            first.assign(package, maintainer)
        first.upload(ann, ssl, "1")
        first.upload(ann, ssl, "3")
        for package, version, needs in [(curl, "7", OLD_SSL), (curl, "8", NEW_SSL), (wget, "1", OLD_SSL)]:
            first.upload(bob, package, version, requires=[{"name": ssl, "range": needs}])
        assert first.promote(ann, [ssl], "1")[0] == first.promote(bob, [curl], "7")[0] == 201

        # The promotion makes the other two stale, and a rival locks them too.
        ids = [first.propose(ann, {ssl: "3", curl: "8"}) for _ in range(3)]
        for id in ids:
            for token in [ann, bob]:
                first.approve(token, id)
        paths = [f"/proposals/{id}" for id in ids]
        path = paths[1]

        request = {
            "withdrawal": (bob, "DELETE", f"{path}/approval"),
            "handover": (ADMIN, "PUT", f"/packages/{curl}", {"maintainer": "dee"}),
            "new token": (ADMIN, "POST", "/accounts/bob/token"),
            "cancellation": (ADMIN, "POST", f"{path}/cancel"),
            "other batch": (bob, "POST", "/promotions", batch({wget: "1"})),
            "same proposal": (bob, "POST", f"{path}/promote"),
        }[rival]

        def run_rival(delay):
            time.sleep(delay)
            return second.call(*request), second.must(ADMIN, "GET", path)

        racing = pool.submit(run_rival, rng.random() ** 2 * 0.02)
        hers = first.call(ann, "POST", f"{path}/promote")
        theirs, when_answered = racing.result()
        found = tuple(reply["code"] if status == 409 else status for status, reply in [hers, theirs])
        assert found in OUTCOMES[rival], (rival, hers, theirs)

        # Nothing happens to the proposal once her rival has been answered.
        assert first.must(ADMIN, "GET", path) == when_answered, rival
        if hers[0] == 201:
            assert [it["approved_by"] for it in hers[1]["versions"]] == ["bob", "ann"]
            for other in [first.must(ADMIN, "GET", paths[at]) for at in [0, 2]]:
                assert (other["state"], other["versions"]) == ("stale", when_answered["versions"])

        tokens["bob"] = theirs[1].get("token", bob)
        promoted += 2 + sum("promoted_by" in reply for _, reply in [hers, theirs])

    assert len(second.must(ADMIN, "GET", "/promotions?limit=500")["items"]) == promoted
