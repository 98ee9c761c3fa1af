// How large a request may be, how long it may wait, and what happens if it's sent twice.
import tasks
import server/scenarios { wait }
import ../main { with_server }
import ./by_hand { head_start, while_uncommitted }
import ./calls {
  add_maintainer, admin, assign, batch_body, check_proposal, opened, outcome, promote, proposal,
}
import ./setups { maintainer_of }

with main

test "an upload may be 64 KiB, and a proposal or a promotion 1 MiB" {
  with_server(() => {
    ann = add_maintainer("ann")
    _ = assign(admin(), "lib", "ann")
    for (path, body, limit) in [
      ("/packages/lib/versions", Text(`{"version":"1"}`), 65_536),
      ("/proposals", batch_body(["lib 1"]), 1_048_576),
      ("/promotions", batch_body(["lib 1"]), 1_048_576),
    ] {
      expect ann.post(path, body.pad_end(limit + 1)).status() == 413
      expect ann.post(path, body.pad_end(limit)).status() == 201
    }
  })
}

test "a promotion or a check that waits for over a minute behind another gets `busy`" {
  is_check = each(true, false)
  with_server(() => {
    ann = maintainer_of("ann", ["lib 1"]).with_timeout(2m)
    id = opened(ann, ["lib 1"])
    found = while_uncommitted("lock table relation", 70s, () => tasks.map_index(2, at => {
      wait(head_start * at)
      outcome(if is_check { check_proposal(ann, id) } else { promote(ann, ["lib 1"]) })
    }))

    expect found == [if is_check { "200" } else { "201" }, "503 busy"]
  })
}

test "a request that repeats an idempotency key is answered as a new one" {
  with_server(() => {
    ann = maintainer_of("ann", ["game 1"]).with_header("idempotency-key", "k1")
    ids = List.filled_by(2, _ => opened(ann, ["game 1"]))
    expect ids == [1, 2]

    expect promote(ann, ["game 1"]).status() == 201
    expect outcome(promote(ann, ["game 1"])) == "409 not_in_testing"
    expect ids.map(id => proposal(id).text_at("state")) == ["stale", "stale"]
  })
}
