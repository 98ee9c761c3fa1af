#!/usr/bin/env python3
"""Changes under 8,000 apps are decided, though they were uploaded for two desktops by turns."""
import os
import sys

sys.dont_write_bytecode = True
sys.path.append(os.path.join(os.path.dirname(__file__), "..", "test"))
from harness import requiring, running, shared_base

with running() as server:
    ann, bob = server.add_maintainer("ann"), server.add_maintainer("bob")
    libc, clash = {"provides": ["libc"]}, {"conflicts": [{"name": "kde"}]}
    desktop = requiring("base-500")
    assert server.ship(ann, {"glibc": libc, "musl": libc}, "1", in_order=True)[0] == 201
    assert server.ship(bob, shared_base({"name": "libc"}), "1", in_order=True)[0] == 201
    assert server.ship(bob, {"gnome": desktop | clash, "kde": desktop}, "1", in_order=True)[0] == 201
    for start in range(1, 8_001, 1_000):
        numbers = range(start, start + 1_000)
        apps = {f"app-{number}": requiring("gnome" if number % 2 else "kde") for number in numbers}
        assert server.ship(bob, apps, "1", in_order=True)[0] == 201

    assert server.ship(ann, {"glibc": {"provides": ["libc", "iconv"]}}, "1.1")[0] == 201
    assert server.retire(ann, "musl", "1")[0] == 201

    status, reply = server.ship(ann, {"glibc": libc | clash}, "2")
    assert status == 409 and reply["code"] == "would_break" and "undecided" not in reply
    even_apps = [f"app-{number}" for number in range(2, 8_001, 2)]
    assert [it["package"] for it in reply["would_break"]] == sorted(even_apps + ["kde"])
