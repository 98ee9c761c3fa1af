#!/usr/bin/env python3
"""Two copies of the server race batches that are each safe alone, but not together."""
import sys
import threading
from concurrent.futures import ThreadPoolExecutor

sys.dont_write_bytecode = True
from harness import ADMIN, running

ROUNDS = 40

with running(0) as first, running(1) as second, ThreadPoolExecutor(2) as pool:
    servers = [first, second]
    names = ["ann", "bo"]
    tokens = [first.add_maintainer(name) for name in names]
    start = threading.Barrier(2)

    for round in range(ROUNDS):
        # Either provider may drop the virtual name, as long as the other keeps it.
        mail, providers = f"mail server {round}", [f"exim{round}", f"postfix{round}"]
        for name, token, provider in zip(names, tokens, providers):
            first.assign(provider, name)
            first.upload(token, provider, "1", provides=[mail])
            first.upload(token, provider, "2")
            assert first.promote(token, [provider], "1")[0] == 201
        first.assign(f"cron{round}", "admin")
        first.upload(ADMIN, f"cron{round}", "1", requires=[{"name": mail}])
        assert second.promote(ADMIN, [f"cron{round}"], "1")[0] == 201

        def drop(side):
            start.wait()
            return servers[side].promote(tokens[side], [providers[side]], "2")

        replies = sorted(pool.map(drop, [0, 1]), key=lambda reply: reply[0])
        assert [status for status, _ in replies] == [201, 409], replies
        assert [it["package"] for it in replies[1][1]["would_break"]] == [f"cron{round}"], replies

    history = second.must(ADMIN, "GET", "/promotions")["items"]
    assert [promotion["id"] for promotion in history] == list(range(1, 4 * ROUNDS + 1))
