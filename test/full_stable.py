#!/usr/bin/env python3
"""One maintainer puts all that they can in stable, and it can still be read and changed."""
import itertools
import string
import sys

sys.dont_write_bytecode = True
from harness import running

# As many virtual names as fit in an upload.
SHORT = (itertools.product(string.ascii_lowercase + string.digits, repeat=n) for n in (1, 2, 3))
NAMES = ["".join(letters) for letters in itertools.chain(*SHORT)][:11_000]
BATCH = 45
ALLOWED, FULL = (201, None), (409, "stable_full")

with running() as server:
    ann, eve = server.add_maintainer("ann"), server.add_maintainer("eve")
    server.assign("lone-lib", "ann")

    def outcome(token, batch, version):
        status, reply = server.promote(token, batch, version)
        return status, reply.get("code")

    for round, expected in enumerate([ALLOWED, ALLOWED, FULL]):
        wide = {f"wide-{round}-{number}": {"provides": NAMES} for number in range(BATCH)}
        assert outcome(eve, server.add_all(eve, wide, "1"), "1") == expected, round

    # Those came to 990,000, and it holds just a million.
    other = {"name": "other"}
    server.add_all(eve, {"the-last": {"provides": NAMES[:9_999], "conflicts": [other]}}, "1")
    assert outcome(eve, ["the-last"], "1") == ALLOWED
    server.upload(ann, "lone-lib", "2", conflicts=[other])
    assert outcome(ann, ["lone-lib"], "2") == FULL

    # A drop-in needs room too, if it repeats a conflict.
    server.upload(eve, "the-last", "2", provides=NAMES[:9_999], conflicts=[other, other])
    assert outcome(eve, ["the-last"], "2") == FULL

    server.upload(ann, "lone-lib", "1")
    assert outcome(ann, ["lone-lib"], "1") == ALLOWED
    server.must(ann, "GET", "/packages/lone-lib/dependents")

    # What filled it can be replaced, which makes room.
    server.upload(eve, "wide-0-0", "2")
    assert outcome(eve, ["wide-0-0"], "2") == ALLOWED
    assert outcome(ann, ["lone-lib"], "2") == ALLOWED

    # It can also be retired.
    server.upload(ann, "lone-lib", "3", provides=NAMES, conflicts=[other])
    assert outcome(ann, ["lone-lib"], "3") == FULL
    assert server.retire(eve, "wide-0-1", "1")[0] == 201
    assert outcome(ann, ["lone-lib"], "3") == ALLOWED
