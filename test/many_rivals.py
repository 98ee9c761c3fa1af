#!/usr/bin/env python3
"""A library gets a patch release, though it has more dependents than the search could decide."""
import sys
from concurrent.futures import ThreadPoolExecutor

sys.dont_write_bytecode = True
from harness import running

LIB = {"name": "lib", "range": {"at_least": "1", "below": "2"}}
KERNEL = {"requires": [{"name": "base-500"}], "provides": ["kernel"], "conflicts": [{"name": "kernel"}]}


def base(number):
    earlier = range(max(number - 10, 1), number)
    return {"requires": [LIB] + [{"name": f"base-{other}"} for other in earlier]}


with running() as server, ThreadPoolExecutor(3) as pool:
    tokens = {name: server.add_maintainer(name) for name in ("ann", "bob")}

    def ship(maintainer, version, packages):
        def add(name):
            server.assign(name, maintainer)
            server.upload(tokens[maintainer], name, version, **packages[name])

        list(pool.map(add, packages))
        status, reply = server.promote(tokens[maintainer], packages, version)
        assert status == 201, (status, str(reply)[:500])
        return reply["versions"]

    ship("ann", "1", {"lib": {}})
    ship("bob", "1", {f"base-{number}": base(number) for number in range(1, 501)})
    for start in range(1, 5_001, 1_000):
        ship("bob", "1", {f"kernel-{number}": KERNEL for number in range(start, start + 1_000)})

    moved = ship("ann", "1.0.1", {"lib": {}})
    assert moved == [{"package": "lib", "version": "1.0.1", "replaced": "1.0.0"}], moved
