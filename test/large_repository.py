#!/usr/bin/env python3
"""Fills a repository that's shaped like a Linux distribution, and times its largest requests.

PACKAGES sets its size. Debian has about 60,000.
"""
import os
import random
import sys
from concurrent.futures import ThreadPoolExecutor

sys.dont_write_bytecode = True
from harness import requiring, running, timed

COUNT = int(os.environ.get("PACKAGES", 10_000))
BATCH = 28_000  # As many as fit in a request.
SERVICES = 50
PROVIDERS = 5
rng = random.Random(1)


def relations(number):
    """p0 is the C library. Then come rival providers of each service, and then everything else."""
    if number == 0:
        return {}
    libc = {"name": "p0", "range": {"at_least": "1", "below": "2"}}
    first_plain = 1 + SERVICES * PROVIDERS
    if number < first_plain:
        service = f"service {number % SERVICES}"
        return {"requires": [libc], "provides": [service], "conflicts": [{"name": service}]}

    # Earlier packages are the more popular.
    earlier = {int(number * rng.random() ** 3) for _ in range(5)}
    requires = [libc] + [{"name": f"p{other}"} for other in earlier if other >= first_plain]
    if rng.random() < 0.1:
        requires.append({"name": f"service {rng.randrange(SERVICES)}"})
    conflicts = []
    if rng.random() < 0.05:
        conflicts.append({"name": f"p{rng.randrange(1, SERVICES * (PROVIDERS - 1))}"})
    return {"requires": requires, "conflicts": conflicts}


with running() as server, ThreadPoolExecutor(24) as pool:
    ann = server.add_maintainer("ann")

    releases = {f"p{number}": relations(number) for number in range(COUNT)}
    names = timed(f"uploading {COUNT}", lambda: server.add_all(ann, releases, "1"))
    for start in range(0, COUNT, BATCH):
        batch = names[start : start + BATCH]
        status, reply = timed(f"promoting {len(batch)}", lambda: server.promote(ann, batch, "1"))
        assert status == 201 and len(reply["versions"]) == len(batch), str(reply)[:500]

    reply = timed("dependents of all", lambda: server.must(ann, "GET", "/packages/p0/dependents"))
    assert len(reply["dependents"]) == COUNT - 1

    server.upload(ann, "p0", "1.0.1")
    server.upload(ann, "p0", "1.1", provides=["libc"])  # This isn't a drop-in, so it's searched.
    server.upload(ann, "p0", "2")
    assert timed("a drop-in under all", lambda: server.promote(ann, ["p0"], "1.0.1"))[0] == 201
    assert timed("upgrading under all", lambda: server.promote(ann, ["p0"], "1.1"))[0] == 201
    status, reply = timed("breaking all", lambda: server.promote(ann, ["p0"], "2"))
    assert status == 409 and len(reply["would_break"]) == COUNT - 1, str(reply)[:500]

    status, reply = timed("retiring what all need", lambda: server.retire(ann, "p0", "1.1"))
    assert status == 409 and len(reply["would_break"]) == COUNT - 1, str(reply)[:500]
    assert timed("retiring a provider", lambda: server.retire(ann, "p1", "1"))[0] == 201

    # The largest upload, and then more promotions at once than there are database connections.
    wide = server.add_all(ann, {"wide": requiring(*names[300:3_800])}, "1")
    assert timed("promoting one", lambda: server.promote(ann, wide, "1"))[0] == 201
    leaves = server.add_all(ann, {f"leaf{number}": requiring("p0") for number in range(20)}, "1")
    replies = pool.map(lambda leaf: server.promote(ann, [leaf], "1")[0], leaves)
    timed("a read meanwhile", lambda: server.must(ann, "GET", "/packages/p0"))
    assert timed("20 promotions at once", lambda: list(replies)) == [201] * 20
    replies = pool.map(lambda _: server.call(ann, "GET", "/packages/p0/dependents")[0], range(20))
    assert timed("20 lists of dependents at once", lambda: list(replies)) == [200] * 20

    # Thirteen pigeons in twelve holes use up the search's budget.
    puzzle = {"loft": requiring(*[f"pigeon{pigeon}" for pigeon in range(13)])}
    for pigeon in range(13):
        for hole in range(12):
            offers = [f"pigeon{pigeon}", f"hole{hole}"]
            puzzle[f"in{pigeon}-{hole}"] = {"provides": offers, "conflicts": [{"name": offers[1]}]}
    batch = server.add_all(ann, puzzle, "1")
    status, reply = timed("giving up", lambda: server.promote(ann, batch, "1"))
    assert (status, reply["code"], reply["undecided"]) == (409, "undecided", "loft"), reply
