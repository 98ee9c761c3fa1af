#!/usr/bin/env python3
"""However busy a maintainer keeps two copies of the server, an administrator can soon stop them."""
import itertools
import sys
import threading
import time
from concurrent.futures import ThreadPoolExecutor

sys.dont_write_bytecode = True
from harness import ADMIN, running

STREAMS = 12
UNMET = [{"name": "nothing"}] * 1_000  # It makes each write last long enough to overlap the next.
numbers = itertools.count(2)


def upload(server, token, name):
    body = {"version": str(next(numbers)), "requires": UNMET}
    return server.call(token, "POST", f"/packages/{name}/versions", body)[0]


def promote(server, token, name):
    return server.promote(token, [name], "1")[0]


def hand_over(server, name):
    return server.call(ADMIN, "PUT", f"/packages/{name}", {"maintainer": "admin"})[0]


def replace_token(server, name):
    return server.call(ADMIN, "POST", f"/accounts/{name}/token")[0]


with running(0) as first, running(1) as second:
    for (write, usual), (stop, done, refused) in itertools.product(
        [(upload, 201), (promote, 409)], [(hand_over, 200, 403), (replace_token, 201, 401)]
    ):
        # The account and its package have the same name.
        name = f"{write.__name__}-{stop.__name__}"
        token = first.add_maintainer(name)
        first.assign(name, name)
        first.upload(token, name, "1", requires=UNMET)
        has_begun, is_over, writes = threading.Barrier(STREAMS + 1), threading.Event(), []

        def keep_writing(server):
            assert write(server, token, name) == usual
            has_begun.wait(60)
            while True:
                was_over = is_over.is_set()
                status = write(server, token, name)
                if status != usual or was_over:
                    return status
                writes.append(status)

        with ThreadPoolExecutor(STREAMS) as pool:
            streams = pool.map(keep_writing, [first, second] * (STREAMS // 2))
            has_begun.wait(60)
            time.sleep(0.2)
            earlier = len(writes)
            status = stop(first, name)
            ahead = len(writes) - earlier
            is_over.set()

            # Writes are counted, and not seconds, so that a slow machine gives the same answer.
            assert status == done and ahead <= 10 * STREAMS, (name, status, ahead)
            assert list(streams) == [refused] * STREAMS, name
            print(f"{name}: {ahead} writes went first", flush=True)
