#!/usr/bin/env python3
"""Ann opens and approves 400 proposals of 10,000 packages, which holds up no list and no new token.

ROUNDS sets how many she opens. With 0, it only tries the lists, and takes about a minute.
"""
import os
import sys
from concurrent.futures import ThreadPoolExecutor

sys.dont_write_bytecode = True
sys.path.append(os.path.join(os.path.dirname(__file__), "..", "test"))
from harness import ADMIN, running

ROUNDS = int(os.environ.get("ROUNDS", 400))

with running() as server, ThreadPoolExecutor(4) as pool:
    tokens = {name: server.add_maintainer(name) for name in ["ann", "bob", "cy", "dee"]}

    def add_empty(maintainer, packages):
        """Returns the new versions, as a proposal takes them."""
        server.add_all(tokens[maintainer], dict.fromkeys(packages, {}), "1")
        return dict.fromkeys(packages, "1")

    def listed(query):
        page = server.must_within(2, 200, ADMIN, "GET", f"/proposals?{query}")
        return [item["id"] for item in page["items"]], page.get("next") is not None

    anns = add_empty("ann", [f"a{number}" for number in range(10_000 if ROUNDS else 0)])
    approved = []
    for _ in range(ROUNDS):
        approved.append(server.propose(tokens["ann"], anns))
        server.approve(tokens["ann"], approved[-1])

    dees = add_empty("dee", [f"d{number}" for number in range(27_999)])
    large = server.propose(tokens["dee"], dees | add_empty("bob", ["b"]))
    pairs = [{f"d{2 * at}": "1", f"d{2 * at + 1}": "1"} for at in range(3_000)]
    small = sorted(pool.map(lambda pair: server.propose(tokens["dee"], pair), pairs))

    assert listed("waiting_for=bob") == ([large], False)
    assert listed("waiting_for=cy") == listed("waiting_for=ann") == ([], False)
    assert listed("waiting_for=dee") == ([large] + small[:499], True)
    assert listed("") == listed("state=open") == ((approved + [large] + small)[:500], True)

    if ROUNDS:
        first, second, last = [f"/proposals/{approved[at]}" for at in (0, 1, -1)]
        server.must(tokens["ann"], "POST", f"{first}/cancel")
        ann = server.must_within(10, 201, ADMIN, "POST", "/accounts/ann/token")["token"]
        assert server.promote(tokens["ann"], ["a0"], "1")[0] == 401

        def shown(path):
            reply = server.must(ann, "GET", path)
            approvers = {it.get("approved_by") for it in reply["versions"]}
            return reply["state"], reply["waiting_for"], approvers

        assert shown(first) == ("cancelled", [], {"ann"})
        for path in [second, last]:
            assert shown(path) == ("open", ["ann"], {None})
            status, reply = server.call(ann, "POST", f"{path}/promote")
            assert (status, reply["code"]) == (409, "not_approved")

        assert server.approve(ann, approved[-1])["waiting_for"] == []
        assert shown(second) == ("open", ["ann"], {None})
        assert listed("waiting_for=ann") == (approved[1:-1], False)

        # This makes all of the rest stale, and they stay as they were.
        server.must_within(10, 201, ann, "POST", f"{last}/promote")
        assert shown(second) == ("stale", [], {None}) and shown(last) == ("promoted", [], {"ann"})
