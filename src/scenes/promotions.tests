// Batches that their maintainer promotes directly.
import tasks
import server/scenarios { anonymous, wait }
import ../main { with_server }
import ./by_hand { taking_turn, while_uncommitted }
import ./calls {
  add_maintainer, admin, approve, area, assign, check_proposal, opened, outcome, promote,
  promote_proposal, upload, would_break,
}
import ./setups { maintainer_of, puzzle, ship }

with main

// ## Promoting

test "a batch moves whole, and replaces what was in stable" {
  with_server(() => {
    ann = maintainer_of("ann", [
      "lib 1",
      "lib 2",
      "app 1, requires lib <2",
      "app 2, requires lib >=2",
    ])
    expect promote(ann, ["app 1"]).status() == 409
    expect promote(ann, ["app 1", "lib 1"]).status() == 201
    expect promote(ann, ["lib 2"]).status() == 409 and promote(ann, ["app 2"]).status() == 409
    expect area("stable") == "app 1.0.0, lib 1.0.0" and area("testing") == "app 2.0.0, lib 2.0.0"

    expect promote(ann, ["lib 2", "app 2"]).status() == 201
    expect area("stable") == "app 2.0.0, lib 2.0.0" and area("testing") == ""
    expect area("superseded") == "app 1.0.0, lib 1.0.0"
  })
}

test "a refusal says what would break, why and whose it is, and moves nothing" {
  with_server(() => {
    ann = maintainer_of("ann", ["lib 1", "lib 2", "harmless 1"])
    bo = maintainer_of("bo", ["app 1, requires lib <2", "addon 1, requires app"])
    expect promote(ann, ["lib 1"]).status() == 201
      and promote(bo, ["app 1", "addon 1"]).status() == 201

    refusal = promote(ann, ["harmless 1", "lib 2"])
    expect refusal.status() == 409 and refusal.text_at("code") == "would_break"
    expect refusal.int_at("would_break.size") == 2
    expect refusal.text_at("would_break.0.package") == "addon"
    expect refusal.text_at("would_break.0.why.1") == "app 1.0.0 couldn't be installed either"
    expect refusal.json_at("would_break.1")
      == `{"package":"app","version":"1.0.0","maintainer":"bo","why":["app 1.0.0 requires lib < 2.0.0, but stable would have lib 2.0.0"],"is_cut_short":false}`
    expect area("stable") == "addon 1.0.0, app 1.0.0, lib 1.0.0"
  })
}

test "one bad item keeps a whole batch where it is" {
  with_server(() => {
    (ann, _) = (maintainer_of("ann", ["a 1", "b 1", "b 2", "b 3"]), maintainer_of("bo", ["c 1"]))
    expect promote(ann, ["b 1"]).status() == 201 and promote(ann, ["b 2"]).status() == 201

    for (item, status, code) in [
      ("c 1", 403, "not_yours"),
      ("d 1", 404, "no_such_package"),
      ("b 9", 404, "no_such_version"),
      ("b 1", 409, "not_in_testing"),
      ("b 2", 409, "not_in_testing"),
    ] {
      refusal = promote(ann, ["a 1", item])
      expect refusal.status() == status and refusal.text_at("code") == code
      expect refusal.text_at("package") == item[..1]
    }

    expect promote(ann, []).status() == 400 and promote(ann, ["b 3", "b 3"]).status() == 400
    expect promote(admin(), ["a 1"]).status() == 403
    expect promote(anonymous(), ["a 1"]).status() == 401
    expect area("stable") == "b 2.0.0"
  })
}

test "the right to promote goes with the package" {
  with_server(() => {
    (ann, bo) = (maintainer_of("ann", ["lib 1"]), add_maintainer("bo"))
    _ = assign(admin(), "lib", "bo")
    expect promote(ann, ["lib 1"]).status() == 403 and promote(bo, ["lib 1"]).status() == 201
  })
}

test "a lower version may be promoted if it breaks nothing, and the higher one can't come back" {
  with_server(() => {
    (ann, bob) = (add_maintainer("ann"), add_maintainer("bob"))
    expect ship(ann, ["lib 1.10"]).status() == 201
    expect ship(bob, ["app 1, requires lib >1.8"]).status() == 201
    lower = ship(ann, ["lib 1.9"])
    expect lower.status() == 201 and lower.text_at("versions.0.replaced") == "1.10.0"

    refusal = ship(ann, ["lib 1.8"])
    expect would_break(refusal) == ["app"]
    expect refusal.json_at("would_break.0.why")
      == `["app 1.0.0 requires lib > 1.8.0, but stable would have lib 1.8.0"]`
    expect outcome(promote(ann, ["lib 1.10"])) == "409 not_in_testing"
  })
}

test "the history has each promotion that went through, and what it replaced" {
  with_server(() => {
    ann = maintainer_of("ann", ["lib 1", "lib 2", "app 1, requires lib >=2"])
    expect promote(ann, ["lib 1"]).int_at("id") == 1 and promote(ann, ["app 1"]).status() == 409
    wait(2h)
    second = promote(ann, ["lib 2", "app 1"])
    expect second.json_at("versions")
      == `[{"package":"app","version":"1.0.0"},{"package":"lib","version":"2.0.0","replaced":"1.0.0"}]`
    expect second.text_at("promoted_at").starts_with("2027-03-01T11:")

    // A handover doesn't rewrite it.
    _ = assign(admin(), "lib", "admin")
    expect admin().get("/promotions/2").body == second.body
      and second.text_at("promoted_by") == "ann"
    expect ann.get("/promotions/3").status() == 404
    expect ann.get("/promotions?package=lib").int_at("items.size") == 2
    expect ann.get("/promotions?package=app").text_at("items.0.id") == "2"
  })
}

// ## Drop-in upgrades

test "a library under hard puzzles gets its drop-in upgrades, but not one that breaks them" {
  set_time_limit(5m)
  with_server(() => {
    (ann, bob) = (add_maintainer("ann"), add_maintainer("bob"))
    expect ship(ann, ["lib 1"]).status() == 201
    for k in 1..=7 { expect ship(bob, puzzle(k)).status() == 201 }

    patch = ship(ann, ["lib 1.0.1"])
    expect patch.status() == 201
    expect bob.get("/promotions/{patch.int_at("id")}").json_at("versions")
      == `[{"package":"lib","version":"1.0.1","replaced":"1.0.0"}]`

    expect would_break(ship(ann, ["lib 2"])) == List.filled_by(7, at => "loft-{at + 1}")
    expect ann.get("/versions?area=stable&package=lib").text_at("items.0.version") == "1.0.1"

    expect ship(ann, ["lib-dev 1, requires lib >=1.0.1 <=1.0.1"]).status() == 201
    expect ship(ann, ["lib 1.0.2", "lib-dev 2, requires lib >=1.0.2 <=1.0.2"]).status() == 201

    // A drop-in still has to be its caller's, and in testing.
    expect upload(ann, "lib-dev 3").status() == 201
    expect promote(bob, ["lib-dev 3"]).text_at("code") == "not_yours"
    expect promote(ann, ["lib 1.0.1", "lib-dev 1"]).text_at("code") == "not_in_testing"

    // A proposal that's a drop-in needs no search either.
    expect upload(ann, "lib 1.0.3").status() == 201
    id = opened(ann, ["lib 1.0.3", "lib-dev 3"])
    expect check_proposal(bob, id).status() == 200 and approve(ann, id).status() == 200
    expect promote_proposal(ann, id).status() == 201
  })
}

test "a patch release that walks into a conflict is refused" {
  (conflict, patch) = each(("lib >=1.0.1", "lib 1.0.1"), ("tls", "lib 1.0.1, provides tls"))
  with_server(() => {
    (ann, bob) = (add_maintainer("ann"), add_maintainer("bob"))
    expect ship(ann, ["lib 1"]).status() == 201
    expect ship(bob, ["app 1, requires lib, conflicts {conflict}"]).status() == 201
    expect would_break(ship(ann, [patch])) == ["app"]
  })
}

// ## Giving up

// The loft needs thirteen pigeons in twelve holes, and the search can't try every way.
fn hopeless_puzzle() -> List<Text> {
  var seats = List<Text>(), loft: Text = "loft 1"
  for p in 1..=13 {
    for h in 1..=12 {
      seats.push("seat-{p}-{h} 1, provides pigeon-{p}, provides hole-{h}, conflicts hole-{h}")
    }

    loft += ", requires pigeon-{p}"
  }

  seats + [loft]
}

test "a refusal says where the search gave up, and what it had found by then" {
  set_time_limit(5m)
  with_server(() => {
    hopeless = hopeless_puzzle()
    ann = add_maintainer("ann")
    partial = ship(ann, ["orphan 1, requires gone"] + hopeless)
    expect would_break(partial) == ["orphan"] and partial.text_at("undecided") == "loft"

    refusal = promote(ann, hopeless)
    expect outcome(refusal) == "409 undecided" and refusal.json_at("would_break") == "[]"
    expect refusal.text_at("undecided") == "loft"
    expect refusal.text_at("error")
      == "the search ran out of steps before it could tell whether this batch is safe"

    checked = check_proposal(ann, opened(ann, hopeless))
    expect checked.status() == 409 and checked.body == refusal.body
  })
}

// ## Races and failures

test "of two batches that are only safe alone, just one gets in" {
  with_server(() => {
    ann = maintainer_of("ann", ["exim 1, provides mail", "exim 2"])
    bo = maintainer_of("bo", ["postfix 1, provides mail", "postfix 2", "cron 1, requires mail"])
    expect promote(ann, ["exim 1"]).status() == 201
    expect promote(bo, ["postfix 1", "cron 1"]).status() == 201

    batches = [(ann, "exim 2"), (bo, "postfix 2")]
    statuses = simulate(only: [], () => {
      tasks.map_index(2, at => promote(batches[at].0, [batches[at].1]).status())
    })

    expect (statuses, area("stable")[..]) is ([201, 409], "cron 1.0.0, exim 2.0.0, postfix 1.0.0")
      | ([409, 201], "cron 1.0.0, exim 1.0.0, postfix 2.0.0")
  })
}

test "a batch that's sent several times at once is promoted once" {
  with_server(() => {
    ann = maintainer_of("ann", ["lib 1"])
    expect tasks.map_index(3, _ => promote(ann, ["lib 1"]).status()).sorted() == [201, 409, 409]
  })
}

test "a promotion waits for a handover that's under way, and then respects it" {
  with_server(() => {
    ann = maintainer_of("ann", ["lib 1"])
    expect while_uncommitted(
      "update package set maintainer_id = 1",
      () => promote(ann, ["lib 1"]).status(),
    ) == 403
  })
}

test "a promotion waits for one on another copy of the server" {
  with_server(() => {
    ann = maintainer_of("ann", ["lib 1"])
    expect while_uncommitted(taking_turn(1), () => promote(ann, ["lib 1"]).int_at("id")) == 2
  })
}

test "a batch moves whole or not at all, whatever fails" {
  set_time_limit(5m)
  with_server(() => {
    ann = maintainer_of("ann", [
      "lib 1",
      "lib 2",
      "app 1, requires lib <2",
      "app 2, requires lib >=2",
    ])
    expect promote(ann, ["lib 1", "app 1"]).status() == 201

    reply = simulate(() => promote(ann, ["lib 2", "app 2"]))

    // A promotion runs to its end even if its client has gone, so it may not be over yet.
    if reply.end is not :status(_) {
      expect area("stable")[..] is "app 1.0.0, lib 1.0.0" | "app 2.0.0, lib 2.0.0"
      wait(5s)
    }

    has_moved = area("stable") == "app 2.0.0, lib 2.0.0"
    expect has_moved or area("stable") == "app 1.0.0, lib 1.0.0"
    if reply.end is :status(201) { expect has_moved }
    expect ann.get("/promotions").int_at("items.size") == if has_moved { 2 } else { 1 }

    // The lock isn't left held, so the batch can be sent again.
    expect promote(ann, ["lib 2", "app 2"]).status() == if has_moved { 409 } else { 201 }
  })
}
