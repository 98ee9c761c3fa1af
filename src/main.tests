// These tests run the real server beside an empty database, on a simulated network and clock.
import random
import sql
import tasks
import server/access_test { Customer }
import server/db { Schema }
import server/scenarios { Reply, anonymous, wait }
import server/test_db
import ./model
import ./releases { Release }
import ./scenes/by_hand {
  adding_entry, adding_move, at_once, each_while_uncommitted, head_start, other_promotion, run_sql,
  setting_area, storing_token, taking_turn, while_uncommitted, without_waiting,
}
import ./scenes/calls {
  add_maintainer, admin, approve, approvers, area, assign, batch_body, cancel, check_proposal,
  history_size, listed, mirrored, not_approved, opened, outcome, promote, promote_proposal,
  proposal, proposal_ids, propose, replace_token, retire, upload, upload_release, waiting_for,
  with_new_token, with_token, withdraw, would_break,
}
import ./scenes/setups {
  Team, after_trio, approved_trio, before_trio, maintainer_of, puzzle, ship, trio, upload_own,
  with_game, with_game_1, with_game_2, with_team,
}

with main

// ## Accounts

test "a second token that an older build gave admin stops working" {
  (second, anns) = ("a".repeat(43), "b".repeat(43))
  inserts: List<Sql> = [
    "insert into account (name, role) values ('ann', 'maintainer')",
    storing_token("ann", anns),
    storing_token("admin", second),
  ]

  test_db.run(main, database.Migrations.steps[..20], inserts: inserts, () => {
    expect with_token("ann", anns).get("/packages").status() == 200
    expect admin().get("/packages").status() == 200
    expect with_token("thief", second).get("/packages").status() == 401

    // An older copy that shares the database won't find it either. It could still save another.
    expect test_db.rows("select token_hash::text from account where name = 'admin'") == [[none]]
    expect run_sql(storing_token("admin", second)) == 1
    expect with_token("thief", second).get("/packages").status() == 401
  })
}

// ## Promotions

test "a batch moves whole, and replaces what was in stable" {
  with_server(() => {
    ann = maintainer_of("ann", [
      "lib 1",
      "lib 2",
      "app 1, requires lib <2",
      "app 2, requires lib >=2",
    ])
    expect promote(ann, ["app 1"]).status() == 409
    expect promote(ann, ["app 1", "lib 1"]).status() == 201
    expect promote(ann, ["lib 2"]).status() == 409 and promote(ann, ["app 2"]).status() == 409
    expect area("stable") == "app 1.0.0, lib 1.0.0" and area("testing") == "app 2.0.0, lib 2.0.0"

    expect promote(ann, ["lib 2", "app 2"]).status() == 201
    expect area("stable") == "app 2.0.0, lib 2.0.0" and area("testing") == ""
    expect area("superseded") == "app 1.0.0, lib 1.0.0"
  })
}

test "a refusal says what would break, why and whose it is, and moves nothing" {
  with_server(() => {
    ann = maintainer_of("ann", ["lib 1", "lib 2", "harmless 1"])
    bo = maintainer_of("bo", ["app 1, requires lib <2", "addon 1, requires app"])
    expect promote(ann, ["lib 1"]).status() == 201
      and promote(bo, ["app 1", "addon 1"]).status() == 201

    refusal = promote(ann, ["harmless 1", "lib 2"])
    expect refusal.status() == 409 and refusal.text_at("code") == "would_break"
    expect refusal.int_at("would_break.size") == 2
    expect refusal.text_at("would_break.0.package") == "addon"
    expect refusal.text_at("would_break.0.why.1") == "app 1.0.0 couldn't be installed either"
    expect refusal.json_at("would_break.1")
      == `{"package":"app","version":"1.0.0","maintainer":"bo","why":["app 1.0.0 requires lib < 2.0.0, but stable would have lib 2.0.0"],"is_cut_short":false}`
    expect area("stable") == "addon 1.0.0, app 1.0.0, lib 1.0.0"
  })
}

test "one bad item keeps a whole batch where it is" {
  with_server(() => {
    (ann, _) = (maintainer_of("ann", ["a 1", "b 1", "b 2", "b 3"]), maintainer_of("bo", ["c 1"]))
    expect promote(ann, ["b 1"]).status() == 201 and promote(ann, ["b 2"]).status() == 201

    for (item, status, code) in [
      ("c 1", 403, "not_yours"),
      ("d 1", 404, "no_such_package"),
      ("b 9", 404, "no_such_version"),
      ("b 1", 409, "not_in_testing"),
      ("b 2", 409, "not_in_testing"),
    ] {
      refusal = promote(ann, ["a 1", item])
      expect refusal.status() == status and refusal.text_at("code") == code
      expect refusal.text_at("package") == item[..1]
    }

    expect promote(ann, []).status() == 400 and promote(ann, ["b 3", "b 3"]).status() == 400
    expect promote(admin(), ["a 1"]).status() == 403
    expect promote(anonymous(), ["a 1"]).status() == 401
    expect area("stable") == "b 2.0.0"
  })
}

test "the right to promote goes with the package" {
  with_server(() => {
    (ann, bo) = (maintainer_of("ann", ["lib 1"]), add_maintainer("bo"))
    _ = assign(admin(), "lib", "bo")
    expect promote(ann, ["lib 1"]).status() == 403 and promote(bo, ["lib 1"]).status() == 201
  })
}

// ## Drop-in upgrades

test "a library under hard puzzles gets its drop-in upgrades, but not one that breaks them" {
  set_time_limit(5m)
  with_server(() => {
    (ann, bob) = (add_maintainer("ann"), add_maintainer("bob"))
    expect ship(ann, ["lib 1"]).status() == 201
    for k in 1..=7 { expect ship(bob, puzzle(k)).status() == 201 }

    patch = ship(ann, ["lib 1.0.1"])
    expect patch.status() == 201
    expect bob.get("/promotions/{patch.int_at("id")}").json_at("versions")
      == `[{"package":"lib","version":"1.0.1","replaced":"1.0.0"}]`

    expect would_break(ship(ann, ["lib 2"])) == List.filled_by(7, at => "loft-{at + 1}")
    expect ann.get("/versions?area=stable&package=lib").text_at("items.0.version") == "1.0.1"

    expect ship(ann, ["lib-dev 1, requires lib >=1.0.1 <=1.0.1"]).status() == 201
    expect ship(ann, ["lib 1.0.2", "lib-dev 2, requires lib >=1.0.2 <=1.0.2"]).status() == 201

    // A drop-in still has to be its caller's, and in testing.
    expect upload(ann, "lib-dev 3").status() == 201
    expect promote(bob, ["lib-dev 3"]).text_at("code") == "not_yours"
    expect promote(ann, ["lib 1.0.1", "lib-dev 1"]).text_at("code") == "not_in_testing"

    // A proposal that's a drop-in needs no search either.
    expect upload(ann, "lib 1.0.3").status() == 201
    id = opened(ann, ["lib 1.0.3", "lib-dev 3"])
    expect check_proposal(bob, id).status() == 200 and approve(ann, id).status() == 200
    expect promote_proposal(ann, id).status() == 201
  })
}

test "a patch release that walks into a conflict is refused" {
  (conflict, patch) = each(("lib >=1.0.1", "lib 1.0.1"), ("tls", "lib 1.0.1, provides tls"))
  with_server(() => {
    (ann, bob) = (add_maintainer("ann"), add_maintainer("bob"))
    expect ship(ann, ["lib 1"]).status() == 201
    expect ship(bob, ["app 1, requires lib, conflicts {conflict}"]).status() == 201
    expect would_break(ship(ann, [patch])) == ["app"]
  })
}

// ## Races and failures

test "of two batches that are only safe alone, just one gets in" {
  with_server(() => {
    ann = maintainer_of("ann", ["exim 1, provides mail", "exim 2"])
    bo = maintainer_of("bo", ["postfix 1, provides mail", "postfix 2", "cron 1, requires mail"])
    expect promote(ann, ["exim 1"]).status() == 201
    expect promote(bo, ["postfix 1", "cron 1"]).status() == 201

    batches = [(ann, "exim 2"), (bo, "postfix 2")]
    statuses = simulate(only: [], () => {
      tasks.map_index(2, at => promote(batches[at].0, [batches[at].1]).status())
    })

    expect (statuses, area("stable")[..]) is ([201, 409], "cron 1.0.0, exim 2.0.0, postfix 1.0.0")
      | ([409, 201], "cron 1.0.0, exim 1.0.0, postfix 2.0.0")
  })
}

test "a batch that's sent several times at once is promoted once" {
  with_server(() => {
    ann = maintainer_of("ann", ["lib 1"])
    expect tasks.map_index(3, _ => promote(ann, ["lib 1"]).status()).sorted() == [201, 409, 409]
  })
}

test "a promotion waits for a handover that's under way, and then respects it" {
  with_server(() => {
    ann = maintainer_of("ann", ["lib 1"])
    expect while_uncommitted(
      "update package set maintainer_id = 1",
      () => promote(ann, ["lib 1"]).status(),
    ) == 403
  })
}

test "a promotion waits for one on another copy of the server" {
  with_server(() => {
    ann = maintainer_of("ann", ["lib 1"])
    expect while_uncommitted(taking_turn(1), () => promote(ann, ["lib 1"]).int_at("id")) == 2
  })
}

test "a batch moves whole or not at all, whatever fails" {
  set_time_limit(5m)
  with_server(() => {
    ann = maintainer_of("ann", [
      "lib 1",
      "lib 2",
      "app 1, requires lib <2",
      "app 2, requires lib >=2",
    ])
    expect promote(ann, ["lib 1", "app 1"]).status() == 201

    reply = simulate(() => promote(ann, ["lib 2", "app 2"]))

    // A promotion runs to its end even if its client has gone, so it may not be over yet.
    if reply.end is not :status(_) {
      expect area("stable")[..] is "app 1.0.0, lib 1.0.0" | "app 2.0.0, lib 2.0.0"
      wait(5s)
    }

    has_moved = area("stable") == "app 2.0.0, lib 2.0.0"
    expect has_moved or area("stable") == "app 1.0.0, lib 1.0.0"
    if reply.end is :status(201) { expect has_moved }
    expect ann.get("/promotions").int_at("items.size") == if has_moved { 2 } else { 1 }

    // The lock isn't left held, so the batch can be sent again.
    expect promote(ann, ["lib 2", "app 2"]).status() == if has_moved { 409 } else { 201 }
  })
}

// ## History

test "the history has each promotion that went through, and what it replaced" {
  with_server(() => {
    ann = maintainer_of("ann", ["lib 1", "lib 2", "app 1, requires lib >=2"])
    expect promote(ann, ["lib 1"]).int_at("id") == 1 and promote(ann, ["app 1"]).status() == 409
    wait(2h)
    second = promote(ann, ["lib 2", "app 1"])
    expect second.json_at("versions")
      == `[{"package":"app","version":"1.0.0"},{"package":"lib","version":"2.0.0","replaced":"1.0.0"}]`
    expect second.text_at("promoted_at").starts_with("2027-03-01T11:")

    // A handover doesn't rewrite it.
    _ = assign(admin(), "lib", "admin")
    expect admin().get("/promotions/2").body == second.body
      and second.text_at("promoted_by") == "ann"
    expect ann.get("/promotions/3").status() == 404
    expect ann.get("/promotions?package=lib").int_at("items.size") == 2
    expect ann.get("/promotions?package=app").text_at("items.0.id") == "2"
  })
}

// ## Proposals

test "a member opens a proposal, which waits for every member" {
  with_team(team => {
    reply = propose(team.ann, trio)
    expect reply.status() == 201
    expect reply.body
      == `{"id":1,"opened_by":"ann","state":"open","waiting_for":["ann","bob","cy"],"versions":[`
        + `{"package":"curl","version":"8.0.0","maintainer":"bob"},`
        + `{"package":"git","version":"2.0.0","maintainer":"cy"},`
        + `{"package":"ssl","version":"3.0.0","maintainer":"ann"}]}`
    expect team.dee.get("/proposals/1").body == reply.body
    expect proposal(2).status() == 404 and anonymous().get("/proposals/1").status() == 401

    // It needn't be safe, and a version may be in several.
    expect waiting_for(propose(team.bob, ["wget 1", "ssl 3", "curl 8"])) == ["ann", "bob"]
  })
}

test "opening is refused for what's missing, then to an outsider, then for what's been promoted" {
  with_team(team => {
    for outsider in [team.dee, admin()] {
      expect outcome(propose(outsider, trio)) == "403 not_yours"
      expect outcome(propose(outsider, ["ssl 3", "curl 7"])) == "403 not_yours"
      expect outcome(propose(outsider, ["ssl 3", "curl 9"])) == "404 no_such_version"
    }

    for (first, second, expected, package) in [
      ("ssl 3", "curl 9", "404 no_such_version", "curl"),
      ("ssl 3", "curl 7", "409 not_in_testing", "curl"),
      ("ssl 1", "curl 9", "404 no_such_version", "curl"),
      ("ssl 9", "zsh 1", "404 no_such_package", "zsh"),
    ] {
      refusal = propose(team.ann, [first, second])
      expect outcome(refusal) == expected and refusal.text_at("package") == package
    }

    expect propose(team.ann, []).status() == 400
    expect propose(team.bob, ["curl 8", "curl 7"]).status() == 400
    expect proposal_ids("") == []
  })
}

test "proposals are listed oldest first, a page at a time, without their versions" {
  with_team(team => {
    ids = [opened(team.ann, trio), opened(team.cy, ["git 2"]), opened(team.bob, ["wget 1"])]
    first = team.dee.get("/proposals?limit=2")
    expect first.json_at("items.1")
      == `{"id":2,"opened_by":"cy","state":"open","waiting_for":["cy"]}`
    expect proposal_ids("after={first.text_at("next")}") == [ids[2]]
    expect proposal_ids("state=open&waiting_for=bob") == [ids[0], ids[2]]
    expect proposal_ids("state=stale") == [] and proposal_ids("waiting_for=nobody") == []
    expect team.dee.get("/proposals?state=closed").status() == 400
  })
}

test "only its opener or an administrator cancels a proposal, and just once" {
  with_team(team => {
    (first, second) = (opened(team.ann, trio), opened(team.ann, trio))
    expect outcome(cancel(team.bob, first)) == "403 not_yours"
    expect cancel(team.bob, 9).status() == 404

    reply = cancel(admin(), first)
    expect reply.status() == 200 and reply.text_at("state") == "cancelled"
    expect waiting_for(reply) == [] and proposal_ids("waiting_for=bob") == [second]
    expect outcome(cancel(team.ann, first)) == "409 not_open"
    expect outcome(cancel(team.bob, first)) == "403 not_yours"

    // The opener needn't still be a member.
    _ = assign(admin(), "ssl", "dee")
    expect cancel(team.dee, second).status() == 403 and cancel(team.ann, second).status() == 200
  })
}

test "an open proposal goes stale when a promotion takes one of its versions" {
  with_team(team => {
    expect upload(team.cy, "git 1.1").status() == 201
    ids = List.filled_by(2, _ => opened(team.bob, ["wget 1", "git 2"])) + [opened(team.ann, trio)]
    expect cancel(team.bob, ids[1]).status() == 200

    // A refusal takes nothing, and nor does another version of the same package.
    expect promote(team.cy, ["git 2"]).status() == 409
    expect promote(team.cy, ["git 1.1"]).status() == 201 and proposal_ids("state=stale") == []

    expect promote(team.bob, ["wget 1"]).status() == 201
    expect ids.map(id => proposal(id).text_at("state")) == ["stale", "cancelled", "open"]
    expect waiting_for(proposal(ids[0])) == []
    expect outcome(cancel(team.bob, ids[0])) == "409 not_open"
  })
}

test "a proposal isn't opened on a version that's being promoted" {
  with_team(team => {
    statuses = each_while_uncommitted(other_promotion, 2, at => match at {
      0 => promote(team.bob, ["wget 1"]).status()
      else => propose(team.ann, ["ssl 3", "wget 1"]).status()
    })

    expect statuses == [201, 409]
  })
}

test "a member approves and withdraws all of their own versions, in one proposal" {
  with_team(team => {
    (id, other) = (opened(team.ann, ["ssl 3", "curl 8", "wget 1"]), opened(team.ann, trio))
    for _ in 0..2 {
      reply = approve(team.bob, id)
      expect approvers(reply) == ["bob", "-", "bob"] and waiting_for(reply) == ["ann"]
    }

    expect waiting_for(proposal(other)) == ["ann", "bob", "cy"]
    expect proposal_ids("waiting_for=bob") == [other]
    expect waiting_for(approve(team.ann, id)) == [] and approve(team.bob, other).status() == 200

    for _ in 0..2 {
      reply = withdraw(team.bob, id)
      expect approvers(reply) == ["-", "ann", "-"] and waiting_for(reply) == ["bob"]
    }

    expect approvers(proposal(other)) == ["bob", "-", "-"]
    expect approve(team.bob, 9).status() == 404 and withdraw(team.bob, 9).status() == 404
  })
}

test "a body doesn't narrow an approval" {
  with_team(team => {
    id = opened(team.bob, ["curl 8", "wget 1"])
    expect approvers(team.bob.post("/proposals/{id}/approval", batch_body(["curl 8"])))
      == ["bob", "bob"]
  })
}

test "a handover or a new token ends approvals in each open proposal, and in no other" {
  is_handover = each(true, false)
  with_team(team => {
    ids = List.filled_by(3, _ => approved_trio(team))
    expect cancel(team.ann, ids[1]).status() == 200
    stale = opened(team.bob, ["curl 8", "wget 1"])
    expect approve(team.bob, stale).status() == 200
      and promote(team.bob, ["wget 1"]).status() == 201

    if is_handover { _ = assign(admin(), "curl", "dee") } else { _ = replace_token("bob") }
    expect approvers(proposal(ids[0])) == ["-", "cy", "ann"]
    expect approvers(proposal(ids[1])) == ["bob", "cy", "ann"]
    expect approvers(proposal(ids[2])) == ["-", "cy", "ann"]
    expect approvers(proposal(stale)) == ["bob", "bob"] and waiting_for(proposal(stale)) == []
  })
}

test "a handover ends only that package's approval" {
  with_team(team => {
    id = opened(team.bob, ["curl 8", "wget 1"])
    _ = approve(team.bob, id)
    expect assign(admin(), "wget", "dee").status() == 200
    expect approvers(proposal(id)) == ["bob", "-"]
  })
}

test "changing ADMIN_TOKEN ends no approval" {
  with_team(team => {
    _ = assign(admin(), "curl", "admin")
    id = opened(team.ann, trio)
    expect approve(admin(), id).status() == 200
    Keys.put("ADMIN_TOKEN", "another token for the admin".bytes)
    scenarios.start([])
    expect approvers(team.ann.get("/proposals/{id}")) == ["admin", "-", "-"]
  })
}

test "an approval that's under way doesn't outlive a handover or a new token" {
  is_handover = each(true, false)
  with_team(team => {
    id = opened(team.ann, trio)
    statuses = each_while_uncommitted("select from proposal for update", 2, at => match at {
      0 => approve(team.bob, id).status()
      else =>
        (if is_handover { assign(admin(), "curl", "dee") } else { replace_token("bob") }).status()
    })

    expect statuses == [200, if is_handover { 200 } else { 201 }]
    expect approvers(proposal(id)) == ["-", "-", "-"]
  })
}

test "an approval waits for a handover or a cancellation that's under way, and then respects it" {
  with_team(team => {
    id = opened(team.ann, trio)
    handover: Sql = "update package set maintainer_id = 1 where name = 'curl'"
    expect while_uncommitted(handover, () => approve(team.bob, id).status()) == 403
    cancellation: Sql = "update proposal set state = 'cancelled'"
    expect while_uncommitted(cancellation, () => approve(team.cy, id).status()) == 409
    expect approvers(proposal(id)) == ["-", "-", "-"]
  })
}

test "a proposal is promoted once everyone approves, and the history shows them for good" {
  with_team(team => {
    id = opened(team.ann, trio)
    expect check_proposal(team.dee, id).body == `{"is_safe":true}`
    for client in [team.ann, team.bob, team.bob] { expect approve(client, id).status() == 200 }
    expect not_approved(promote_proposal(team.ann, id)) == ["cy"] and area("stable") == before_trio
    expect approve(team.cy, id).status() == 200

    promotion = promote_proposal(team.bob, id)
    expect promotion.status() == 201 and area("stable") == after_trio
    expect promotion.text_at("promoted_by") == "bob" and promotion.int_at("proposal") == id
    expect promotion.json_at("versions")
      == `[{"package":"curl","version":"8.0.0","replaced":"7.0.0","approved_by":"bob"},`
        + `{"package":"git","version":"2.0.0","replaced":"1.0.0","approved_by":"cy"},`
        + `{"package":"ssl","version":"3.0.0","replaced":"1.0.0","approved_by":"ann"}]`
    expect proposal(id).text_at("state") == "promoted"
    expect proposal(id).int_at("promotion") == promotion.int_at("id")
    expect outcome(promote_proposal(team.bob, id)) == "409 not_open"

    expect assign(admin(), "curl", "dee").status() == 200 and replace_token("cy").status() == 201
    expect approvers(proposal(id)) == ["bob", "cy", "ann"] and waiting_for(proposal(id)) == []
    expect proposal(id).text_at("versions.0.maintainer") == "dee"
    expect team.dee.get("/promotions/{promotion.int_at("id")}").body == promotion.body
    expect team.dee.get("/promotions").int_at("items.3.proposal") == id
    expect not team.dee.get("/promotions/1").body.contains("proposal")
  })
}

test "only a member approves, withdraws or promotes, and an outsider gets 403 before `not_open`" {
  with_team(team => {
    id = opened(team.ann, trio)
    for is_open in [true, false] {
      for outsider in [team.dee, admin()] {
        for reply in [
          approve(outsider, id),
          withdraw(outsider, id),
          promote_proposal(outsider, id),
        ] {
          expect outcome(reply) == "403 not_yours"
        }
      }

      if is_open { expect cancel(admin(), id).status() == 200 }
    }

    for reply in [approve(team.bob, id), withdraw(team.bob, id), promote_proposal(team.bob, id)] {
      expect outcome(reply) == "409 not_open"
    }

    expect promote_proposal(team.dee, 9).status() == 404
  })
}

test "approvals count for just their own proposal, and its promotion makes the other stale" {
  with_team(team => {
    (first, second) = (approved_trio(team), opened(team.ann, trio))
    expect not_approved(promote_proposal(team.ann, second)) == ["ann", "bob", "cy"]
    expect proposal_ids("waiting_for=bob") == [second]
    expect outcome(promote(team.ann, trio)) == "403 not_yours"

    expect withdraw(team.bob, first).status() == 200
    expect not_approved(promote_proposal(team.ann, first)) == ["bob"]
    expect approve(team.bob, first).status() == 200
    expect promote_proposal(team.cy, first).status() == 201

    expect proposal(second).text_at("state") == "stale"
    expect outcome(check_proposal(team.dee, second)) == "409 not_open"
    expect proposal_ids("waiting_for=bob") == [] and proposal_ids("state=stale") == [second]
  })
}

test "a package that changes hands has to be approved again, even if it's handed back" {
  with_team(team => {
    id = approved_trio(team)
    expect assign(admin(), "curl", "bob").status() == 200 and waiting_for(proposal(id)) == []
    _ = assign(admin(), "curl", "dee")
    expect waiting_for(proposal(id)) == ["dee"] and approve(team.bob, id).status() == 403
    _ = assign(admin(), "curl", "bob")
    expect waiting_for(proposal(id)) == ["bob"]
    _ = assign(admin(), "git", "ann")
    expect waiting_for(proposal(id)) == ["ann", "bob"]
    expect approvers(proposal(id)) == ["-", "-", "ann"]

    expect approve(team.ann, id).status() == 200 and approve(team.bob, id).status() == 200
    expect approvers(promote_proposal(team.ann, id)) == ["bob", "ann", "ann"]
  })
}

test "a member whose token is replaced approves again, and approvals outlast a restart" {
  with_team(team => {
    id = approved_trio(team)
    bob = with_new_token("bob")
    expect not_approved(promote_proposal(team.ann, id)) == ["bob"]
    expect approve(team.bob, id).status() == 401 and approve(bob, id).status() == 200

    scenarios.kill()
    scenarios.start([])
    expect promote_proposal(team.ann, id).status() == 201
  })
}

test "a check gives the refusal that promoting would, and reserves nothing" {
  with_team(team => {
    id = opened(team.ann, ["ssl 3", "curl 8"])
    refusal = check_proposal(team.dee, id)
    expect would_break(refusal) == ["git"] and refusal.text_at("would_break.0.maintainer") == "cy"
    expect approve(team.ann, id).status() == 200
    approved = approve(team.bob, id)
    expect approved.text_at("state") == "open" and waiting_for(approved) == []
    expect promote_proposal(team.ann, id).body == refusal.body
      and proposal(id).body == approved.body

    expect ship(team.cy, ["git 1.1"]).status() == 201
    expect check_proposal(team.dee, id).status() == 200
    expect area("stable") == "curl 7.0.0, git 1.1.0, ssl 1.0.0"

    expect promote(team.bob, ["wget 1"]).status() == 201
    expect would_break(promote_proposal(team.ann, id)) == ["wget"]
    expect check_proposal(team.dee, 9).status() == 404
    expect check_proposal(anonymous(), id).status() == 401
  })
}

test "checks and early refusals don't wait for a promotion" {
  with_team(team => {
    id = opened(team.ann, trio)
    start = Clock.monotonic()
    statuses = each_while_uncommitted(other_promotion, 4, at => {
      if at == 0 { return promote(team.bob, ["wget 1"]).status() }
      reply = match at {
        1 => check_proposal(team.dee, id)
        2 => promote_proposal(team.dee, id)
        else => promote_proposal(team.ann, id)
      }

      expect Clock.monotonic() - start < 2s
      reply.status()
    })

    expect statuses == [201, 200, 403, 409]
  })
}

test "a promotion doesn't wait for checks" {
  with_team(team => {
    id = opened(team.ann, trio)

    // A check reads this table, and a refusal for a missing version doesn't.
    start = Clock.monotonic()
    statuses = each_while_uncommitted("lock table relation", 3, at => {
      if at < 2 { return check_proposal(team.dee, id).status() }
      status = promote(team.ann, ["ssl 9"]).status()
      expect Clock.monotonic() - start < 2s
      status
    })

    expect statuses == [200, 200, 404]
  })
}

test "no list of proposals takes longer for their having more versions" {
  with_team(team => {
    _ = approve(team.ann, opened(team.ann, trio))
    for state in ["", "open"] {
      for (name, count) in [("", 1), ("ann", 0), ("bob", 1), ("dee", 0)] {
        expect without_waiting(
          "lock table proposed_version, version, package",
          () => proposal_ids("state={state}&waiting_for={name}").size,
        ) == count
      }
    }
  })
}

// This finds each table by itself, including any that's added later.
const locking_all_but_accounts: Sql = """
  do $$ begin execute (
    select 'lock table ' || string_agg(tablename, ', ') from pg_tables
    where schemaname = 'public' and tablename <> 'account');
  end $$
  """

test "replacing a token reads nothing that the token could have saved" {
  with_team(team => {
    id = approved_trio(team)
    expect without_waiting(locking_all_but_accounts, () => replace_token("bob").status()) == 201
    expect not_approved(promote_proposal(team.ann, id)) == ["bob"]
  })
}

// A replacement waits for the token's writes, and this is one that could be sent again and again.
test "a promotion that's refused doesn't go through the other proposals of its versions" {
  with_team(team => {
    (id, other) = (opened(team.ann, ["ssl 3"]), opened(team.ann, trio))
    expect approve(team.ann, id).status() == 200
    expect without_waiting(
      "select from proposal where id = {other} for update",
      () => promote_proposal(team.ann, id).status(),
    ) == 409
  })
}

test "proposals that an older build saved wait for the same people" {
  inserts: List<Sql> = [
    "insert into account (name, role) values ('ann', 'maintainer'), ('bob', 'maintainer')",
    "insert into package (name, maintainer_id) values ('a', 2), ('b', 3), ('c', 3)",
    """
      insert into version (package_id, number, area, uploaded_by)
      select id, '1.0.0', 'testing', maintainer_id from package order by id
      """,
    """
      with made as (insert into proposal (opened_by) values (2), (2), (2))
      insert into proposed_version (proposal_id, version_id, approved_by)
      values (1, 1, 2), (1, 2, 3), (1, 3, null), (2, 1, 2), (2, 2, 3), (3, 1, 2), (3, 2, null)
      """,
    "update proposal set state = 'cancelled' where id = 3",
  ]

  test_db.run(main, database.Migrations.steps[..42], inserts: inserts, () => {
    expect [1, 2, 3].map(id => waiting_for(proposal(id)).join(" ")) == ["bob", "", ""]
    expect proposal_ids("waiting_for=bob") == [1] and proposal_ids("waiting_for=ann") == []

    expect replace_token("ann").status() == 201 and proposal_ids("waiting_for=ann") == [1, 2]
    expect [1, 2, 3].map(id => approvers(proposal(id)).join(" ")) == ["- bob -", "- bob", "ann -"]
    expect assign(admin(), "c", "ann").status() == 200 and proposal_ids("waiting_for=bob") == []
  })
}

// ## Proposals that race

type Rival = withdrawal | handover | new_token | cancellation | other_batch | same_proposal

fn act(team: Team, id: Int, rival: Rival) -> Reply {
  match rival {
    :withdrawal => withdraw(team.bob, id)
    :handover => assign(admin(), "curl", "dee")
    :new_token => replace_token("bob")
    :cancellation => cancel(admin(), id)
    :other_batch => promote(team.bob, ["wget 1"])
    :same_proposal => promote_proposal(team.cy, id)
  }
}

// What Ann's promotion and its rival get, if hers comes first and if it comes second.
table outcomes(rival: Rival) -> ((Str, Str), (Str, Str)) {
  :withdrawal    => (("201", "409 not_open"), ("409 not_approved", "200"))
  :handover      => (("201", "200"), ("409 not_approved", "200"))
  :new_token     => (("201", "201"), ("409 not_approved", "201"))
  :cancellation  => (("201", "409 not_open"), ("409 not_open", "200"))
  :other_batch   => (("201", "409 would_break"), ("409 would_break", "201"))
  :same_proposal => (("201", "409 not_open"), ("409 not_open", "201"))
}

// Returns Ann's outcome and her rival's, which starts `delay` after her.
fn race(team: Team, id: Int, rival: Rival, delay: Duration) -> List<Text> {
  replies = tasks.map_index(2, at => {
    if at == 0 { return (promote_proposal(team.ann, id), "") }
    wait(delay)
    (act(team, id, rival), area("stable"))
  })

  // If Ann's went through, it had done so by the time that her rival was answered.
  if replies[0].0.status() == 201 {
    expect replies[1].1 == after_trio and approvers(proposal(id)) == ["bob", "cy", "ann"]
  }

  found = replies.map(it => outcome(it.0))
  for at, it in replies {
    if found[at] == "409 would_break" { expect would_break(it.0) == ["wget"] }
  }

  promoted =
    Int(found[0] == "201") + Int(rival is :other_batch | :same_proposal and found[1] == "201")
  expect history_size() == 3 + promoted
  found
}

test "a promotion and its rival are answered as if one had come first" {
  set_time_limit(5m)
  rival = each(Rival.all)
  with_team(team => {
    id = approved_trio(team)
    found = simulate(only: [], () => race(team, id, rival, 0s))
    (first, second) = outcomes(rival)
    expect (found[0][..], found[1][..]) == first or (found[0][..], found[1][..]) == second
  })
}

test "once a promotion has read its approvals, whatever would end one waits for it" {
  rival = each(Rival.all)
  with_team(team => {
    id = approved_trio(team)

    // Reading stable is the next thing that it does.
    found = while_uncommitted("lock table relation", () => race(team, id, rival, head_start))
    expect (found[0][..], found[1][..]) == outcomes(rival).0
  })
}

test "a promotion that's waiting for its turn respects a new token or a cancellation" {
  rival = each(Rival.new_token, Rival.cancellation)
  with_team(team => {
    id = approved_trio(team)
    found = while_uncommitted(other_promotion, () => race(team, id, rival, head_start))
    expect (found[0][..], found[1][..]) == outcomes(rival).1
  })
}

test "a proposal that goes stale while a handover waits for it keeps its approvals" {
  with_team(team => {
    id = approved_trio(team)
    staling: Sql = "update proposal set state = 'stale'"
    expect while_uncommitted(staling, () => assign(admin(), "curl", "dee").status()) == 200
    expect approvers(proposal(id)) == ["bob", "cy", "ann"]
  })
}

test "a proposal that closes while a token is being replaced shows what came first" {
  with_team(team => {
    (first, second) = (approved_trio(team), approved_trio(team))
    cancellation: Sql = "update proposal set state = 'cancelled' where id = {first}"
    expect while_uncommitted(cancellation, () => {
      status = replace_token("bob").status()
      expect proposal(first).text_at("state") == "cancelled"
      status
    }) == 201

    expect while_uncommitted(storing_token("cy", "new"), () => cancel(admin(), second).status())
      == 200

    expect replace_token("ann").status() == 201
    expect approvers(proposal(first)) == ["bob", "cy", "ann"]
    expect approvers(proposal(second)) == ["-", "-", "ann"]
  })
}

test "a proposal moves whole or not at all, whatever fails" {
  set_time_limit(5m)
  with_team(team => {
    (id, other) = (approved_trio(team), opened(team.cy, ["git 2"]))
    reply = simulate(() => promote_proposal(team.ann, id))

    // A promotion runs to its end even if its client has gone, so it may not be over yet.
    if reply.end is not :status(_) { wait(5s) }

    has_moved = area("stable") == after_trio
    expect has_moved or area("stable") == before_trio
    if reply.end is :status(201) { expect has_moved }
    expect proposal(id).text_at("state") == if has_moved { "promoted" } else { "open" }
    expect proposal(other).text_at("state") == if has_moved { "stale" } else { "open" }
    expect promote_proposal(team.ann, id).status() == if has_moved { 409 } else { 201 }
  })
}

// ## Retirements

test "a retired version leaves stable, can still be read, and is in the history" {
  with_game(team => {
    reply = retire(team.bob, "wget 1")
    summary = `{"id":5,"promoted_by":"bob","promoted_at":`
      + reply.json_at("promoted_at")
      + `,"retired":{"package":"wget","version":"1.0.0"}`
    expect reply.status() == 201 and reply.body == summary + `,"versions":[]}`

    for _ in 0..2 {
      expect area("stable") == "curl 7.0.0, game 1.0.0, ssl 1.0.0"
      expect area("retired") == "wget 1.0.0" and area("superseded") == ""
      wget = team.dee.get("/packages/wget/versions/1")
      expect wget.text_at("area") == "retired" and wget.text_at("maintainer") == "bob"
      expect wget.json_at("requires")
        == `[{"name":"ssl","range":{"at_least":"1.0.0","below":"2.0.0"}}]`
      expect listed(team.dee.get("/packages/ssl/dependents"), "dependents") == ["curl 7.0.0 of bob"]

      expect team.dee.get("/promotions/5").body == reply.body
      entries = team.dee.get("/promotions?package=wget")
      expect entries.int_at("items.size") == 2 and entries.json_at("items.1") == summary + "}"
      expect not entries.json_at("items.0").contains("retired")

      scenarios.kill()
      scenarios.start([])
    }
  })
}

test "a retired version can't come back, and the next one replaces nothing" {
  with_game(team => {
    expect retire(team.cy, "game 1").status() == 201
    expect outcome(retire(team.cy, "game 1")) == "409 not_in_stable"
    expect outcome(upload(team.cy, "game 1.0")) == "409 version_taken"
    expect outcome(promote(team.cy, ["game 1"])) == "409 not_in_testing"
    expect outcome(propose(team.cy, ["game 1"])) == "409 not_in_testing"

    next = promote(team.cy, ["game 2"])
    expect next.int_at("id") == 6
      and next.json_at("versions") == `[{"package":"game","version":"2.0.0"}]`
    expect outcome(retire(team.cy, "game 1")) == "409 not_in_stable"
    expect area("stable") == with_game_2 and area("retired") == "game 1.0.0"
  })
}

test "retiring is refused for what's missing, then to an outsider, then for what isn't in stable" {
  with_game(team => {
    expect outcome(retire(team.cy, "chess 1")) == "404 no_such_package"
    expect outcome(retire(team.cy, "game 2")) == "409 not_in_stable"
    expect outcome(retire(team.bob, "game 9")) == "404 no_such_version"
    for outsider in [team.bob, admin()] {
      for item in ["game 1", "game 2", "ssl 1"] {
        expect outcome(retire(outsider, item)) == "403 not_yours"
      }
    }

    expect retire(anonymous(), "game 1").status() == 401
      and retire(team.cy, "game x").status() == 404
    expect history_size() == 4 and area("stable") == with_game_1

    _ = assign(admin(), "game", "bob")
    expect outcome(retire(team.cy, "game 1")) == "403 not_yours"
    expect retire(team.bob, "game 1").int_at("id") == 5
  })
}

test "retiring what stood in a proposal's way lets it through" {
  with_game(team => {
    id = opened(team.ann, ["ssl 3", "curl 8"])
    for client in [team.ann, team.bob] { expect approve(client, id).status() == 200 }
    expect would_break(check_proposal(team.dee, id)) == ["wget"]

    expect retire(team.bob, "wget 1").status() == 201
    expect proposal(id).text_at("state") == "open" and waiting_for(proposal(id)) == []
    expect check_proposal(team.dee, id).status() == 200
    expect promote_proposal(team.ann, id).status() == 201
    expect outcome(retire(team.ann, "ssl 1")) == "409 not_in_stable"
  })
}

test "a proposal of a package's next version outlasts its retirement" {
  with_game(team => {
    id = opened(team.cy, ["game 2"])
    expect approve(team.cy, id).status() == 200 and retire(team.cy, "game 1").status() == 201
    expect proposal(id).text_at("state") == "open" and waiting_for(proposal(id)) == []
    expect promote_proposal(team.cy, id).json_at("versions")
      == `[{"package":"game","version":"2.0.0","approved_by":"cy"}]`
  })
}

test "a version isn't retired while others need it" {
  with_game(team => {
    expect ship(team.cy, ["addon 1, requires wget"]).status() == 201
    refusal = retire(team.ann, "ssl 1")
    expect would_break(refusal) == ["addon", "curl", "wget"]
    expect refusal.text_at("error").starts_with("this retirement would leave")
    expect refusal.json_at("would_break.1")
      == `{"package":"curl","version":"7.0.0","maintainer":"bob","why":["curl 7.0.0 requires ssl >= 1.0.0 and < 2.0.0, which nothing in stable would provide"],"is_cut_short":false}`
    expect history_size() == 5 and area("retired") == ""

    for (client, item) in [
      (team.cy, "addon 1"),
      (team.bob, "wget 1"),
      (team.bob, "curl 7"),
      (team.ann, "ssl 1"),
      (team.cy, "game 1"),
    ] {
      expect retire(client, item).status() == 201
    }

    expect area("stable") == "" and would_break(promote(team.bob, ["curl 8"])) == ["curl"]
  })
}

test "a version that's pinned exactly can be covered by one that provides its name" {
  with_server(() => {
    (ann, bob) = (add_maintainer("ann"), add_maintainer("bob"))
    expect ship(ann, ["ssl 1"]).status() == 201
    expect ship(bob, ["curl 1, requires ssl >=1 <=1"]).status() == 201
    expect would_break(retire(ann, "ssl 1")) == ["curl"]
    expect would_break(ship(ann, ["ssl 1.0.1"])) == ["curl"]
    expect ship(ann, ["ssl 1.0.2, provides ssl"]).status() == 201
  })
}

test "a provider can be retired, but only if another will do" {
  with_server(() => {
    ann = add_maintainer("ann")
    providers: List<Text> = [
      "exim 1, provides mail",
      "postfix 1, provides mail",
      "qmail 1, provides mail",
    ]
    expect ship(ann, providers + ["cron 1, requires mail, conflicts qmail"]).status() == 201
    expect retire(ann, "exim 1").status() == 201
    expect would_break(retire(ann, "postfix 1")) == ["cron"]
  })
}

test "hard puzzles don't hold up a retirement, unless they depend on it" {
  set_time_limit(5m)
  with_server(() => {
    ann = add_maintainer("ann")
    expect ship(ann, ["game 1", "lib 1", "shim 1, provides lib"]).status() == 201
    for k in 1..=7 { expect ship(ann, puzzle(k)).status() == 201 }

    expect retire(ann, "game 1").status() == 201
    expect outcome(retire(ann, "shim 1")) == "409 undecided" and area("retired") == "game 1.0.0"
  })
}

test "a version that an older build promoted can be retired" {
  inserts: List<Sql> = [
    "insert into package (name, maintainer_id) values ('lib', 1)",
    at_once([
      taking_turn(1),
      adding_entry(1),
      adding_move(1, 1),
      "insert into version (package_id, number, area, uploaded_by) values (1, '1.0.0', 'stable', 1)",
    ]),
  ]

  test_db.run(main, database.Migrations.steps[..33], inserts: inserts, () => {
    expect mirrored() == "lib 1.0.0"
    expect retire(admin(), "lib 1").int_at("id") == 2 and mirrored() == "" and area("stable") == ""
  })
}

// ## Retirements that race

test "a retirement that's sent twice at once is in the history once" {
  with_game(team => {
    found = simulate(only: [], () => tasks.map_index(2, _ => outcome(retire(team.cy, "game 1"))))
    expect found.sorted() == ["201", "409 not_in_stable"] and history_size() == 5
  })
}

test "a retirement never takes out the version that's promoted beside it" {
  with_game(team => {
    replies = simulate(only: [], () => tasks.map_index(2, at => {
      if at == 0 { retire(team.cy, "game 1") } else { promote(team.cy, ["game 2"]) }
    }))

    expect replies[1].status() == 201 and area("stable") == with_game_2
    expect (outcome(replies[0])[..], replies[1].json_at("versions")[..]) is (
      "201",
      `[{"package":"game","version":"2.0.0"}]`,
    ) | ("409 not_in_stable", `[{"package":"game","version":"2.0.0","replaced":"1.0.0"}]`)
  })
}

test "of a retirement and a batch that needs that version, just one goes through" {
  with_game(team => {
    upload_own(team.dee, ["mod 1, requires game"])
    found = simulate(only: [], () => tasks.map_index(2, at => {
      outcome(if at == 0 { retire(team.cy, "game 1") } else { promote(team.dee, ["mod 1"]) })
    }))

    expect found.sorted() == ["201", "409 would_break"] and history_size() == 5
  })
}

test "a retirement waits for a handover or a promotion that's under way, and then respects it" {
  with_game(team => {
    handover: Sql = "update package set maintainer_id = 1 where name = 'wget'"
    expect while_uncommitted(handover, () => retire(team.bob, "wget 1").status()) == 403

    // Another copy of the server promotes version 8.
    _ = assign(admin(), "mod", "dee")
    expect upload(team.dee, "mod 1, requires game").int_at("id") == 8
    promotion =
      at_once([taking_turn(5), adding_entry(5), adding_move(5, 8), setting_area(8, "stable")])
    expect while_uncommitted(promotion, () => retire(team.cy, "game 1").status()) == 409
    expect area("retired") == ""
  })
}

test "a handover or a new token is only answered once a retirement that's under way is over" {
  is_handover = each(true, false)
  with_game(team => {
    statuses = each_while_uncommitted(other_promotion, 2, at => {
      if at == 0 { return retire(team.cy, "game 1").status() }
      reply = if is_handover { assign(admin(), "game", "dee") } else { replace_token("cy") }
      expect area("retired") == "game 1.0.0"
      reply.status()
    })

    expect statuses == [201, if is_handover { 200 } else { 201 }]
  })
}

test "a retirement that's in the queue respects a handover or a new token" {
  is_handover = each(true, false)
  with_game(team => {
    statuses = each_while_uncommitted(other_promotion, 3, at => match at {
      0 => retire(team.bob, "wget 1").status()
      1 => retire(team.cy, "game 1").status()
      else =>
        (if is_handover { assign(admin(), "game", "dee") } else { replace_token("cy") }).status()
    })

    expect statuses == if is_handover { [201, 403, 200] } else { [201, 401, 201] }
    expect area("retired") == "wget 1.0.0"
  })
}

test "a retirement is saved whole or not at all, whatever fails" {
  set_time_limit(5m)
  with_game(team => {
    reply = simulate(() => retire(team.cy, "game 1"))

    // A retirement runs to its end even if its client has gone, so it may not be over yet.
    if reply.end is not :status(_) { wait(5s) }
    is_retired = area("retired") == "game 1.0.0"
    if reply.end is :status(201) { expect is_retired }
    expect area("stable")
      == if is_retired { "curl 7.0.0, ssl 1.0.0, wget 1.0.0" } else { with_game_1 }
    expect history_size() == if is_retired { 5 } else { 4 }
    expect outcome(retire(team.cy, "game 1"))
      == if is_retired { "409 not_in_stable" } else { "201" }
  })
}

// ## The whole server

test "over many random batches, stable changes just as the model says" {
  set_time_limit(2m)
  with_server(() => {
    for package in 0..model.package_count { _ = assign(admin(), "p{package}", "admin") }

    var rng = random.new(4), stable = List<Release>(), allowed = 0
    for round in 0..120 {
      var batch = List<Release>()
      first = rng.below(model.package_count - 1)
      for package in first..=first + rng.below(2) {
        var release = model.any_release(edit rng, package)
        release.version.patch = u64(round)
        expect upload_release(admin(), release).status() == 201
        batch.push(release)
      }

      after = with_releases(stable, batch)
      broken = broken_names(after)
      reply = promote(admin(), batch.map(release => release.label()))
      if broken.is_empty() {
        expect reply.status() == 201
        stable = after
        allowed += 1
      } else {
        count = reply.int_at("would_break.size")
        expect List.filled_by(count, at => reply.text_at("would_break.{at}.package")) == broken
      }

      expect area("stable") == stable.map(release => release.label()).sorted().join(", ")
    }

    expect 20 < allowed < 100
  })
}

data Attempt { by: Size, batch: List<Release> }

fn with_releases(stable: [Release], batch: [Release]) -> List<Release> {
  stable.filter(kept => batch.all(new => new.name != kept.name)) + batch
}

fn broken_names(releases: [Release]) -> List<Text> {
  model.broken(releases).map(at => copy releases[at].name).sorted()
}

const people: List<Text> = ["ann", "bo", "cy"]

fn labels(releases: [Release], places: [Size], owners: Map<Text, Size>) -> List<Text> {
  places.map(at => "{releases[at].label()} of {people[owners[releases[at].name]]}").sorted()
}

test "batches that are sent at once are answered as if they had come in turn" (seed: u16) {
  set_time_limit(2m)
  with_server(() => {
    clients = people.map(name => add_maintainer(name))
    var rng = random.new(u64(seed))
    var owners = Map<Text, Size>()
    var stable = List<Release>()
    var promoted = 0
    for round in 0..6 {
      // Some packages change hands, and each maintainer uploads a batch of some of theirs.
      var attempts = List.filled_by(people.size, by => Attempt { by, batch: [] })
      for package in 0..model.package_count {
        var release = model.any_release(edit rng, package)
        if round == 0 or rng.below(5) == 0 {
          owners[release.name] = Size(rng.below(people.size))
          _ = assign(admin(), release.name, people[owners[release.name]])
        }

        // The others are left out, and so is a version that was uploaded in an earlier round.
        by = owners[release.name]
        if round == 0 { release.requires.clear() } else if rng.below(2) == 0 { continue }
        if upload_release(clients[by], release).status() == 201 { attempts[by].batch.push(release) }
      }

      attempts.retain(attempt => not attempt.batch.is_empty())
      replies = tasks.map_index(attempts.size, at => {
        promote(clients[attempts[at].by], attempts[at].batch.map(release => release.label()))
      })

      // In the order of the history, each batch that went through left everything installable.
      var states: List<List<Release>> = [stable]
      for _ in 0..replies.count(reply => reply.status() == 201) {
        promoted += 1
        at = replies.find_where(reply => reply.status() == 201 and reply.int_at("id") == promoted)
          else panic("a promotion's id was skipped")
        expect replies[at].text_at("promoted_by") == people[attempts[at].by]
        expect replies[at].int_at("versions.size") == attempts[at].batch.size
        stable = with_releases(stable, attempts[at].batch)
        expect broken_names(stable) == []
        states.push(stable)
      }

      // Each of the others would have broken just what its refusal says, at one of those moments.
      for at, reply in replies {
        if reply.status() == 201 { continue }
        expect reply.status() == 409 and reply.text_at("code") == "would_break"
        expect states.any(state => {
          after = with_releases(state, attempts[at].batch)
          listed(reply, "would_break") == labels(after, model.broken(after), owners)
        })
      }

      expect area("stable") == stable.map(release => release.label()).sorted().join(", ")
      for start, release in stable {
        expect listed(admin().get("/packages/{release.name}/dependents"), "dependents")
          == labels(stable, model.dependents(stable, start)[1..], owners)
      }
    }

    expect history_size() == promoted
  })
}

test "over many random retirements, just those that break something are refused" {
  set_time_limit(2m)
  with_server(() => {
    for package in 0..model.package_count { _ = assign(admin(), "p{package}", "admin") }

    var rng = random.new(5), stable = List<Release>(), retired = 0, refused = 0
    for round in 0..300 {
      is_retirement = round % 3 == 2 and not stable.is_empty()
      var release = model.any_release(edit rng, rng.below(model.package_count))
      release.version.patch = u64(round)
      if is_retirement {
        release = stable[rng.below(stable.size)]
      } else {
        expect upload_release(admin(), release).status() == 201
      }

      (after, reply) = if is_retirement {
        (stable.filter(kept => kept.name != release.name), retire(admin(), release.label()))
      } else {
        (with_releases(stable, [release]), promote(admin(), [release.label()]))
      }

      broken = broken_names(after)
      if broken.is_empty() {
        expect reply.status() == 201
        stable = after
        retired += Int(is_retirement)
      } else {
        expect would_break(reply) == broken
        refused += Int(is_retirement)
      }

      expect area("stable") == stable.map(it => it.label()).sorted().join(", ")
    }

    expect mirrored() == area("stable") and retired > 30 and refused > 10
  })
}

// A slow model of a proposal, from README.md's words. Each version is its package's next one, and
// `approvers` has an item for each of `packages`, which is "-" if nobody has approved it.
data Paper { packages: List<Size>, approvers: List<Text>, state: Text = "open" }

// `owners` and `numbers` have each package's maintainer and its next version.
data Desk { owners: List<Text>, numbers: List<Int>, papers: List<Paper> = [] }

fn Desk.items(self, packages: [Size]) -> List<Text> { packages.map(at => "p{at} {@numbers[at]}") }

fn Desk.awaited(self, paper: Paper) -> List<Text> {
  var names = List<Text>()
  for at, package in paper.packages {
    if paper.state == "open" and paper.approvers[at] == "-" { names.push_unique(@owners[package]) }
  }

  names.sorted()
}

// Ends the approvals in open proposals that `is_ended` picks, by their package and their approver.
fn Desk.end_approvals(edit self, is_ended: fn(Size, Str) -> Bool) {
  for edit paper in @papers {
    for at, package in paper.packages {
      if paper.state == "open" and is_ended(package, paper.approvers[at]) {
        paper.approvers[at] = "-"
      }
    }
  }
}

fn Desk.expect_shown(self) {
  page = admin().get("/proposals")
  for at, paper in @papers {
    shown = proposal(at + 1)
    expect shown.text_at("state") == paper.state and approvers(shown) == paper.approvers
    expect waiting_for(shown) == @awaited(paper)
    expect page.json_at("items.{at}.waiting_for") == shown.json_at("waiting_for")
  }

  for name in people {
    ids = List.filled_by(@papers.size, at => at + 1)
    expect proposal_ids("waiting_for={name}")
      == ids.filter(id => @awaited(@papers[id - 1]).has(name))
  }
}

test "over many random steps, approvals and whom they wait for are as the model says" {
  set_time_limit(5m)
  seed = each(0..6)
  with_server(() => {
    var rng = random.new(u64(seed))
    var clients = Map.of(people, name => (copy name, add_maintainer(name)))
    var desk = Desk {
      owners: List.filled_by(5, at => copy people[at % 3]),
      numbers: List.filled(5, 1),
    }

    for at, owner in desk.owners {
      _ = assign(admin(), "p{at}", owner)
      expect upload(clients[owner], "p{at} 1").status() == 201
    }

    for _ in 0..80 {
      (step, name, package) = (rng.below(14), people[rng.below(3)], Size(rng.below(5)))
      open_ids = List
        .filled_by(desk.papers.size, at => at + 1)
        .filter(id => desk.papers[id - 1].state == "open")
      if open_ids.size < 3 {
        packages =
          List.filled_by(5, at => Size(at)).filter(at => at == package or rng.below(3) == 0)
        _ = opened(clients[desk.owners[package]], desk.items(packages))
        desk.papers.push(Paper { packages, approvers: List.filled(packages.size, "-") })
        continue
      }

      id = open_ids[rng.below(open_ids.size)]
      paper = copy desk.papers[id - 1]
      member = copy desk.owners[paper.packages[rng.below(paper.packages.size)]]
      match step {
        0..=6 => {
          reply = if step == 0 {
            withdraw(clients[member], id)
          } else {
            approve(clients[member], id)
          }

          expect reply.status() == 200
          for at, own in paper.packages {
            if desk.owners[own] != member { continue }
            desk.papers[id - 1].approvers[at] = if step == 0 { "-" } else { member }
          }
        }
        7 | 8 => {
          expect assign(admin(), "p{package}", name).status() == 200
          if desk.owners[package] != name { desk.end_approvals((at, _) => at == package) }
          desk.owners[package] = name
        }
        9 | 10 => {
          clients[name] = with_new_token(name)
          desk.end_approvals((_, approver) => approver == name)
        }
        11 => {
          expect cancel(admin(), id).status() == 200
          desk.papers[id - 1].state = "cancelled"
        }
        else => {
          reply = promote_proposal(clients[member], id)
          if not desk.awaited(paper).is_empty() {
            expect not_approved(reply) == desk.awaited(paper)
            continue
          }

          expect reply.status() == 201 and approvers(reply) == paper.approvers
          desk.papers[id - 1].state = "promoted"
          for edit other in desk.papers {
            if other.state == "open" and other.packages.any(at => paper.packages.has(at)) {
              other.state = "stale"
            }
          }

          for at in paper.packages {
            desk.numbers[at] += 1
            expect upload(clients[desk.owners[at]], desk.items([at])[0]).status() == 201
          }
        }
      }

      desk.expect_shown()
    }
  })
}

fn set_up_maintainer(name: Str) -> Customer {
  client = maintainer_of(name, [
    "{name}-lib 1",
    "{name}-app 1, requires {name}-lib",
    "{name}-app 2",
    "{name}-tool 1",
    "{name}-tool 2",
    "{name}-old 1",
  ])
  rival = maintainer_of("rival-of-{name}", ["rival-{name} 1", "rival-{name} 2"])
  _ = promote(client, ["{name}-lib 1", "{name}-app 1"])
  _ = promote(rival, ["rival-{name} 1"])
  _ = promote(client, ["{name}-old 1"])
  _ = retire(client, "{name}-old 1")
  _ = client.get("/promotions?after={client.get("/promotions?limit=1").text_at("next")}")

  // The rival has approved a proposal of their own, but not the one that they share.
  own = opened(client, ["{name}-tool 1"])
  _ = approve(client, own)
  _ = promote_proposal(client, own)
  _ = approve(rival, opened(rival, ["rival-{name} 2"]))
  _ = approve(client, opened(client, ["{name}-tool 2", "rival-{name} 2"]))
  dropped = opened(client, ["{name}-app 2"])
  _ = withdraw(client, dropped)
  _ = cancel(client, dropped)
  _ = client.get("/proposals?after={client.get("/proposals?limit=1").text_at("next")}")
  _ = admin().get("/accounts?after={admin().get("/accounts?limit=1").text_at("next")}")
  _ = client.get("/packages/{name}-lib/dependents")
  _ = client.get("/packages/{name}-lib/versions/1")
  Customer {
    people: [client],
    staff: [admin()],
    refused: [(client, "GET /accounts"), (client, "POST /accounts/*"), (client, "PUT /packages/*")],
    never_changes: [
      ([client], "select id, name, role, token_hash::text from account"),
      ([client], "select * from package"),
      (
        [client],
        "select proposed_version.* from proposed_version join account on account.id = approved_by where name <> {name}",
      ),
      (
        [client],
        "select version.* from version join package on package.id = package_id where name not like {name} || '-%'",
      ),
    ],
  }
}

// This finds each route by itself, including any that's added later. Everyone may read everything
// but the accounts.
test "no route lets a maintainer change accounts, ownership or another's package" {
  set_time_limit(5m)
  access_test.run(with_server, set_up_maintainer, [:shared("/*")], read_rows: test_db.rows)
}
