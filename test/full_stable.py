#!/usr/bin/env python3
"""One maintainer puts all that they can in stable, and the server still works for everyone."""
import itertools
import string
import sys
from concurrent.futures import ThreadPoolExecutor

sys.dont_write_bytecode = True
from harness import running

# As many virtual names as fit in an upload.
SHORT = (itertools.product(string.ascii_lowercase + string.digits, repeat=n) for n in (1, 2, 3))
NAMES = ["".join(letters) for letters in itertools.chain(*SHORT)][:11_000]
BATCH = 45

with running() as server, ThreadPoolExecutor(3) as pool:
    ann, eve = server.add_maintainer("ann"), server.add_maintainer("eve")
    server.assign("lone-lib", "ann")

    def add(package):
        server.assign(package, "eve")
        server.upload(eve, package, "1", provides=NAMES)
        return package

    for round in range(10):
        batch = list(pool.map(add, [f"wide-{round}-{number}" for number in range(BATCH)]))
        status, reply = server.promote(eve, batch, "1")
        assert status in (201, 409), (round, status, reply)
        if status == 409:
            break

    server.upload(ann, "lone-lib", "1")
    assert server.promote(ann, ["lone-lib"], "1")[0] == 201
    server.must(ann, "GET", "/packages/lone-lib/dependents")

    # What filled it can be replaced.
    server.upload(eve, "wide-0-0", "2")
    assert server.promote(eve, ["wide-0-0"], "2")[0] == 201
