#!/usr/bin/env python3
"""A library gets a patch release, though it has more dependents than the search could decide."""
import sys

sys.dont_write_bytecode = True
from harness import running, shared_base

LIB = {"name": "lib", "range": {"at_least": "1", "below": "2"}}
KERNEL = {"requires": [{"name": "base-500"}], "provides": ["kernel"], "conflicts": [{"name": "kernel"}]}

with running() as server:
    ann, bob = server.add_maintainer("ann"), server.add_maintainer("bob")
    assert server.ship(ann, {"lib": {}}, "1")[0] == 201
    assert server.ship(bob, shared_base(LIB), "1")[0] == 201
    for start in range(1, 5_001, 1_000):
        kernels = {f"kernel-{number}": KERNEL for number in range(start, start + 1_000)}
        assert server.ship(bob, kernels, "1")[0] == 201

    status, reply = server.ship(ann, {"lib": {}}, "1.0.1")
    assert status == 201, (status, str(reply)[:500])
    assert reply["versions"] == [{"package": "lib", "version": "1.0.1", "replaced": "1.0.0"}], reply
