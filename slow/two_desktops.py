#!/usr/bin/env python3
"""Changes under 8,000 apps are decided, though they were uploaded for two desktops by turns."""
import os
import sys
from concurrent.futures import ThreadPoolExecutor

sys.dont_write_bytecode = True
sys.path.append(os.path.join(os.path.dirname(__file__), "..", "test"))
from harness import running


def requiring(*names):
    return {"requires": [{"name": name} for name in names]}


def base(number):
    return requiring("libc", *[f"base-{other}" for other in range(max(number - 10, 1), number)])


with running() as server, ThreadPoolExecutor(3) as pool:
    tokens = {name: server.add_maintainer(name) for name in ("ann", "bob")}

    def ship(maintainer, version, packages):
        list(pool.map(lambda name: server.assign(name, maintainer), packages))
        for name, relations in packages.items():
            server.upload(tokens[maintainer], name, version, **relations)
        return server.promote(tokens[maintainer], packages, version)

    libc, clash = {"provides": ["libc"]}, {"conflicts": [{"name": "kde"}]}
    assert ship("ann", "1", {"glibc": libc, "musl": libc})[0] == 201
    assert ship("bob", "1", {f"base-{number}": base(number) for number in range(1, 501)})[0] == 201
    desktop = requiring("base-500")
    assert ship("bob", "1", {"gnome": desktop | clash, "kde": desktop})[0] == 201
    for start in range(1, 8_001, 1_000):
        numbers = range(start, start + 1_000)
        apps = {f"app-{number}": requiring("gnome" if number % 2 else "kde") for number in numbers}
        assert ship("bob", "1", apps)[0] == 201

    assert ship("ann", "1.1", {"glibc": {"provides": ["libc", "iconv"]}})[0] == 201
    assert server.retire(tokens["ann"], "musl", "1")[0] == 201

    status, reply = ship("ann", "2", {"glibc": libc | clash})
    assert status == 409 and reply["code"] == "would_break" and "undecided" not in reply
    even_apps = [f"app-{number}" for number in range(2, 8_001, 2)]
    assert [it["package"] for it in reply["would_break"]] == sorted(even_apps + ["kde"])
