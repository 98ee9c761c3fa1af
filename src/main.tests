// These tests run the real server beside an empty database, on a simulated network and clock.
import random
import sql
import tasks
import server/access_test { Customer }
import server/db { Schema }
import server/scenarios { Reply, anonymous, wait }
import server/test_db
import ./model
import ./releases { Release }
import ./scenes/by_hand {
  adding_entry, adding_move, at_once, each_while_uncommitted, head_start, other_promotion, run_sql,
  storing_token, taking_turn, while_uncommitted, without_waiting,
}
import ./scenes/calls {
  add_maintainer, admin, approve, approvers, area, assign, batch_body, cancel, check_proposal,
  history_size, listed, mirrored, not_approved, opened, outcome, promote, promote_proposal,
  proposal, proposal_ids, propose, replace_token, retire, upload, upload_release, waiting_for,
  with_new_token, with_token, withdraw, would_break,
}
import ./scenes/setups {
  Team, after_trio, approved_trio, before_trio, maintainer_of, ship, trio, with_team,
}

with main

// ## Accounts

test "a second token that an older build gave admin stops working" {
  (second, anns) = ("a".repeat(43), "b".repeat(43))
  inserts: List<Sql> = [
    "insert into account (name, role) values ('ann', 'maintainer')",
    storing_token("ann", anns),
    storing_token("admin", second),
  ]

  test_db.run(main, database.Migrations.steps[..20], inserts: inserts, () => {
    expect with_token("ann", anns).get("/packages").status() == 200
    expect admin().get("/packages").status() == 200
    expect with_token("thief", second).get("/packages").status() == 401

    // An older copy that shares the database won't find it either. It could still save another.
    expect test_db.rows("select token_hash::text from account where name = 'admin'") == [[none]]
    expect run_sql(storing_token("admin", second)) == 1
    expect with_token("thief", second).get("/packages").status() == 401
  })
}

// ## Proposals

test "a member opens a proposal, which waits for every member" {
  with_team(team => {
    reply = propose(team.ann, trio)
    expect reply.status() == 201
    expect reply.body
      == `{"id":1,"opened_by":"ann","state":"open","waiting_for":["ann","bob","cy"],"versions":[`
        + `{"package":"curl","version":"8.0.0","maintainer":"bob"},`
        + `{"package":"git","version":"2.0.0","maintainer":"cy"},`
        + `{"package":"ssl","version":"3.0.0","maintainer":"ann"}]}`
    expect team.dee.get("/proposals/1").body == reply.body
    expect proposal(2).status() == 404 and anonymous().get("/proposals/1").status() == 401

    // It needn't be safe, and a version may be in several.
    expect waiting_for(propose(team.bob, ["wget 1", "ssl 3", "curl 8"])) == ["ann", "bob"]
  })
}

test "opening is refused for what's missing, then to an outsider, then for what's been promoted" {
  with_team(team => {
    for outsider in [team.dee, admin()] {
      expect outcome(propose(outsider, trio)) == "403 not_yours"
      expect outcome(propose(outsider, ["ssl 3", "curl 7"])) == "403 not_yours"
      expect outcome(propose(outsider, ["ssl 3", "curl 9"])) == "404 no_such_version"
    }

    for (first, second, expected, package) in [
      ("ssl 3", "curl 9", "404 no_such_version", "curl"),
      ("ssl 3", "curl 7", "409 not_in_testing", "curl"),
      ("ssl 1", "curl 9", "404 no_such_version", "curl"),
      ("ssl 9", "zsh 1", "404 no_such_package", "zsh"),
    ] {
      refusal = propose(team.ann, [first, second])
      expect outcome(refusal) == expected and refusal.text_at("package") == package
    }

    expect propose(team.ann, []).status() == 400
    expect propose(team.bob, ["curl 8", "curl 7"]).status() == 400
    expect proposal_ids("") == []
  })
}

test "proposals are listed oldest first, a page at a time, without their versions" {
  with_team(team => {
    ids = [opened(team.ann, trio), opened(team.cy, ["git 2"]), opened(team.bob, ["wget 1"])]
    first = team.dee.get("/proposals?limit=2")
    expect first.json_at("items.1")
      == `{"id":2,"opened_by":"cy","state":"open","waiting_for":["cy"]}`
    expect proposal_ids("after={first.text_at("next")}") == [ids[2]]
    expect proposal_ids("state=open&waiting_for=bob") == [ids[0], ids[2]]
    expect proposal_ids("state=stale") == [] and proposal_ids("waiting_for=nobody") == []
    expect team.dee.get("/proposals?state=closed").status() == 400
  })
}

test "only its opener or an administrator cancels a proposal, and just once" {
  with_team(team => {
    (first, second) = (opened(team.ann, trio), opened(team.ann, trio))
    expect outcome(cancel(team.bob, first)) == "403 not_yours"
    expect cancel(team.bob, 9).status() == 404

    reply = cancel(admin(), first)
    expect reply.status() == 200 and reply.text_at("state") == "cancelled"
    expect waiting_for(reply) == [] and proposal_ids("waiting_for=bob") == [second]
    expect outcome(cancel(team.ann, first)) == "409 not_open"
    expect outcome(cancel(team.bob, first)) == "403 not_yours"

    // The opener needn't still be a member.
    _ = assign(admin(), "ssl", "dee")
    expect cancel(team.dee, second).status() == 403 and cancel(team.ann, second).status() == 200
  })
}

test "an open proposal goes stale when a promotion takes one of its versions" {
  with_team(team => {
    expect upload(team.cy, "git 1.1").status() == 201
    ids = List.filled_by(2, _ => opened(team.bob, ["wget 1", "git 2"])) + [opened(team.ann, trio)]
    expect cancel(team.bob, ids[1]).status() == 200

    // A refusal takes nothing, and nor does another version of the same package.
    expect promote(team.cy, ["git 2"]).status() == 409
    expect promote(team.cy, ["git 1.1"]).status() == 201 and proposal_ids("state=stale") == []

    expect promote(team.bob, ["wget 1"]).status() == 201
    expect ids.map(id => proposal(id).text_at("state")) == ["stale", "cancelled", "open"]
    expect waiting_for(proposal(ids[0])) == []
    expect outcome(cancel(team.bob, ids[0])) == "409 not_open"
  })
}

test "a proposal isn't opened on a version that's being promoted" {
  with_team(team => {
    statuses = each_while_uncommitted(other_promotion, 2, at => match at {
      0 => promote(team.bob, ["wget 1"]).status()
      else => propose(team.ann, ["ssl 3", "wget 1"]).status()
    })

    expect statuses == [201, 409]
  })
}

test "a member approves and withdraws all of their own versions, in one proposal" {
  with_team(team => {
    (id, other) = (opened(team.ann, ["ssl 3", "curl 8", "wget 1"]), opened(team.ann, trio))
    for _ in 0..2 {
      reply = approve(team.bob, id)
      expect approvers(reply) == ["bob", "-", "bob"] and waiting_for(reply) == ["ann"]
    }

    expect waiting_for(proposal(other)) == ["ann", "bob", "cy"]
    expect proposal_ids("waiting_for=bob") == [other]
    expect waiting_for(approve(team.ann, id)) == [] and approve(team.bob, other).status() == 200

    for _ in 0..2 {
      reply = withdraw(team.bob, id)
      expect approvers(reply) == ["-", "ann", "-"] and waiting_for(reply) == ["bob"]
    }

    expect approvers(proposal(other)) == ["bob", "-", "-"]
    expect approve(team.bob, 9).status() == 404 and withdraw(team.bob, 9).status() == 404
  })
}

test "a body doesn't narrow an approval" {
  with_team(team => {
    id = opened(team.bob, ["curl 8", "wget 1"])
    expect approvers(team.bob.post("/proposals/{id}/approval", batch_body(["curl 8"])))
      == ["bob", "bob"]
  })
}

test "a handover or a new token ends approvals in each open proposal, and in no other" {
  is_handover = each(true, false)
  with_team(team => {
    ids = List.filled_by(3, _ => approved_trio(team))
    expect cancel(team.ann, ids[1]).status() == 200
    stale = opened(team.bob, ["curl 8", "wget 1"])
    expect approve(team.bob, stale).status() == 200
      and promote(team.bob, ["wget 1"]).status() == 201

    if is_handover { _ = assign(admin(), "curl", "dee") } else { _ = replace_token("bob") }
    expect approvers(proposal(ids[0])) == ["-", "cy", "ann"]
    expect approvers(proposal(ids[1])) == ["bob", "cy", "ann"]
    expect approvers(proposal(ids[2])) == ["-", "cy", "ann"]
    expect approvers(proposal(stale)) == ["bob", "bob"] and waiting_for(proposal(stale)) == []
  })
}

test "a handover ends only that package's approval" {
  with_team(team => {
    id = opened(team.bob, ["curl 8", "wget 1"])
    _ = approve(team.bob, id)
    expect assign(admin(), "wget", "dee").status() == 200
    expect approvers(proposal(id)) == ["bob", "-"]
  })
}

test "changing ADMIN_TOKEN ends no approval" {
  with_team(team => {
    _ = assign(admin(), "curl", "admin")
    id = opened(team.ann, trio)
    expect approve(admin(), id).status() == 200
    Keys.put("ADMIN_TOKEN", "another token for the admin".bytes)
    scenarios.start([])
    expect approvers(team.ann.get("/proposals/{id}")) == ["admin", "-", "-"]
  })
}

test "an approval that's under way doesn't outlive a handover or a new token" {
  is_handover = each(true, false)
  with_team(team => {
    id = opened(team.ann, trio)
    statuses = each_while_uncommitted("select from proposal for update", 2, at => match at {
      0 => approve(team.bob, id).status()
      else =>
        (if is_handover { assign(admin(), "curl", "dee") } else { replace_token("bob") }).status()
    })

    expect statuses == [200, if is_handover { 200 } else { 201 }]
    expect approvers(proposal(id)) == ["-", "-", "-"]
  })
}

test "an approval waits for a handover or a cancellation that's under way, and then respects it" {
  with_team(team => {
    id = opened(team.ann, trio)
    handover: Sql = "update package set maintainer_id = 1 where name = 'curl'"
    expect while_uncommitted(handover, () => approve(team.bob, id).status()) == 403
    cancellation: Sql = "update proposal set state = 'cancelled'"
    expect while_uncommitted(cancellation, () => approve(team.cy, id).status()) == 409
    expect approvers(proposal(id)) == ["-", "-", "-"]
  })
}

test "a proposal is promoted once everyone approves, and the history shows them for good" {
  with_team(team => {
    id = opened(team.ann, trio)
    expect check_proposal(team.dee, id).body == `{"is_safe":true}`
    for client in [team.ann, team.bob, team.bob] { expect approve(client, id).status() == 200 }
    expect not_approved(promote_proposal(team.ann, id)) == ["cy"] and area("stable") == before_trio
    expect approve(team.cy, id).status() == 200

    promotion = promote_proposal(team.bob, id)
    expect promotion.status() == 201 and area("stable") == after_trio
    expect promotion.text_at("promoted_by") == "bob" and promotion.int_at("proposal") == id
    expect promotion.json_at("versions")
      == `[{"package":"curl","version":"8.0.0","replaced":"7.0.0","approved_by":"bob"},`
        + `{"package":"git","version":"2.0.0","replaced":"1.0.0","approved_by":"cy"},`
        + `{"package":"ssl","version":"3.0.0","replaced":"1.0.0","approved_by":"ann"}]`
    expect proposal(id).text_at("state") == "promoted"
    expect proposal(id).int_at("promotion") == promotion.int_at("id")
    expect outcome(promote_proposal(team.bob, id)) == "409 not_open"

    expect assign(admin(), "curl", "dee").status() == 200 and replace_token("cy").status() == 201
    expect approvers(proposal(id)) == ["bob", "cy", "ann"] and waiting_for(proposal(id)) == []
    expect proposal(id).text_at("versions.0.maintainer") == "dee"
    expect team.dee.get("/promotions/{promotion.int_at("id")}").body == promotion.body
    expect team.dee.get("/promotions").int_at("items.3.proposal") == id
    expect not team.dee.get("/promotions/1").body.contains("proposal")
  })
}

test "only a member approves, withdraws or promotes, and an outsider gets 403 before `not_open`" {
  with_team(team => {
    id = opened(team.ann, trio)
    for is_open in [true, false] {
      for outsider in [team.dee, admin()] {
        for reply in [
          approve(outsider, id),
          withdraw(outsider, id),
          promote_proposal(outsider, id),
        ] {
          expect outcome(reply) == "403 not_yours"
        }
      }

      if is_open { expect cancel(admin(), id).status() == 200 }
    }

    for reply in [approve(team.bob, id), withdraw(team.bob, id), promote_proposal(team.bob, id)] {
      expect outcome(reply) == "409 not_open"
    }

    expect promote_proposal(team.dee, 9).status() == 404
  })
}

test "approvals count for just their own proposal, and its promotion makes the other stale" {
  with_team(team => {
    (first, second) = (approved_trio(team), opened(team.ann, trio))
    expect not_approved(promote_proposal(team.ann, second)) == ["ann", "bob", "cy"]
    expect proposal_ids("waiting_for=bob") == [second]
    expect outcome(promote(team.ann, trio)) == "403 not_yours"

    expect withdraw(team.bob, first).status() == 200
    expect not_approved(promote_proposal(team.ann, first)) == ["bob"]
    expect approve(team.bob, first).status() == 200
    expect promote_proposal(team.cy, first).status() == 201

    expect proposal(second).text_at("state") == "stale"
    expect outcome(check_proposal(team.dee, second)) == "409 not_open"
    expect proposal_ids("waiting_for=bob") == [] and proposal_ids("state=stale") == [second]
  })
}

test "a package that changes hands has to be approved again, even if it's handed back" {
  with_team(team => {
    id = approved_trio(team)
    expect assign(admin(), "curl", "bob").status() == 200 and waiting_for(proposal(id)) == []
    _ = assign(admin(), "curl", "dee")
    expect waiting_for(proposal(id)) == ["dee"] and approve(team.bob, id).status() == 403
    _ = assign(admin(), "curl", "bob")
    expect waiting_for(proposal(id)) == ["bob"]
    _ = assign(admin(), "git", "ann")
    expect waiting_for(proposal(id)) == ["ann", "bob"]
    expect approvers(proposal(id)) == ["-", "-", "ann"]

    expect approve(team.ann, id).status() == 200 and approve(team.bob, id).status() == 200
    expect approvers(promote_proposal(team.ann, id)) == ["bob", "ann", "ann"]
  })
}

test "a member whose token is replaced approves again, and approvals outlast a restart" {
  with_team(team => {
    id = approved_trio(team)
    bob = with_new_token("bob")
    expect not_approved(promote_proposal(team.ann, id)) == ["bob"]
    expect approve(team.bob, id).status() == 401 and approve(bob, id).status() == 200

    scenarios.kill()
    scenarios.start([])
    expect promote_proposal(team.ann, id).status() == 201
  })
}

test "a check gives the refusal that promoting would, and reserves nothing" {
  with_team(team => {
    id = opened(team.ann, ["ssl 3", "curl 8"])
    refusal = check_proposal(team.dee, id)
    expect would_break(refusal) == ["git"] and refusal.text_at("would_break.0.maintainer") == "cy"
    expect approve(team.ann, id).status() == 200
    approved = approve(team.bob, id)
    expect approved.text_at("state") == "open" and waiting_for(approved) == []
    expect promote_proposal(team.ann, id).body == refusal.body
      and proposal(id).body == approved.body

    expect ship(team.cy, ["git 1.1"]).status() == 201
    expect check_proposal(team.dee, id).status() == 200
    expect area("stable") == "curl 7.0.0, git 1.1.0, ssl 1.0.0"

    expect promote(team.bob, ["wget 1"]).status() == 201
    expect would_break(promote_proposal(team.ann, id)) == ["wget"]
    expect check_proposal(team.dee, 9).status() == 404
    expect check_proposal(anonymous(), id).status() == 401
  })
}

test "checks and early refusals don't wait for a promotion" {
  with_team(team => {
    id = opened(team.ann, trio)
    start = Clock.monotonic()
    statuses = each_while_uncommitted(other_promotion, 4, at => {
      if at == 0 { return promote(team.bob, ["wget 1"]).status() }
      reply = match at {
        1 => check_proposal(team.dee, id)
        2 => promote_proposal(team.dee, id)
        else => promote_proposal(team.ann, id)
      }

      expect Clock.monotonic() - start < 2s
      reply.status()
    })

    expect statuses == [201, 200, 403, 409]
  })
}

test "a promotion doesn't wait for checks" {
  with_team(team => {
    id = opened(team.ann, trio)

    // A check reads this table, and a refusal for a missing version doesn't.
    start = Clock.monotonic()
    statuses = each_while_uncommitted("lock table relation", 3, at => {
      if at < 2 { return check_proposal(team.dee, id).status() }
      status = promote(team.ann, ["ssl 9"]).status()
      expect Clock.monotonic() - start < 2s
      status
    })

    expect statuses == [200, 200, 404]
  })
}

test "no list of proposals takes longer for their having more versions" {
  with_team(team => {
    _ = approve(team.ann, opened(team.ann, trio))
    for state in ["", "open"] {
      for (name, count) in [("", 1), ("ann", 0), ("bob", 1), ("dee", 0)] {
        expect without_waiting(
          "lock table proposed_version, version, package",
          () => proposal_ids("state={state}&waiting_for={name}").size,
        ) == count
      }
    }
  })
}

// This finds each table by itself, including any that's added later.
const locking_all_but_accounts: Sql = """
  do $$ begin execute (
    select 'lock table ' || string_agg(tablename, ', ') from pg_tables
    where schemaname = 'public' and tablename <> 'account');
  end $$
  """

test "replacing a token reads nothing that the token could have saved" {
  with_team(team => {
    id = approved_trio(team)
    expect without_waiting(locking_all_but_accounts, () => replace_token("bob").status()) == 201
    expect not_approved(promote_proposal(team.ann, id)) == ["bob"]
  })
}

// A replacement waits for the token's writes, and this is one that could be sent again and again.
test "a promotion that's refused doesn't go through the other proposals of its versions" {
  with_team(team => {
    (id, other) = (opened(team.ann, ["ssl 3"]), opened(team.ann, trio))
    expect approve(team.ann, id).status() == 200
    expect without_waiting(
      "select from proposal where id = {other} for update",
      () => promote_proposal(team.ann, id).status(),
    ) == 409
  })
}

test "proposals that an older build saved wait for the same people" {
  inserts: List<Sql> = [
    "insert into account (name, role) values ('ann', 'maintainer'), ('bob', 'maintainer')",
    "insert into package (name, maintainer_id) values ('a', 2), ('b', 3), ('c', 3)",
    """
      insert into version (package_id, number, area, uploaded_by)
      select id, '1.0.0', 'testing', maintainer_id from package order by id
      """,
    """
      with made as (insert into proposal (opened_by) values (2), (2), (2))
      insert into proposed_version (proposal_id, version_id, approved_by)
      values (1, 1, 2), (1, 2, 3), (1, 3, null), (2, 1, 2), (2, 2, 3), (3, 1, 2), (3, 2, null)
      """,
    "update proposal set state = 'cancelled' where id = 3",
  ]

  test_db.run(main, database.Migrations.steps[..42], inserts: inserts, () => {
    expect [1, 2, 3].map(id => waiting_for(proposal(id)).join(" ")) == ["bob", "", ""]
    expect proposal_ids("waiting_for=bob") == [1] and proposal_ids("waiting_for=ann") == []

    expect replace_token("ann").status() == 201 and proposal_ids("waiting_for=ann") == [1, 2]
    expect [1, 2, 3].map(id => approvers(proposal(id)).join(" ")) == ["- bob -", "- bob", "ann -"]
    expect assign(admin(), "c", "ann").status() == 200 and proposal_ids("waiting_for=bob") == []
  })
}

// ## Proposals that race

type Rival = withdrawal | handover | new_token | cancellation | other_batch | same_proposal

fn act(team: Team, id: Int, rival: Rival) -> Reply {
  match rival {
    :withdrawal => withdraw(team.bob, id)
    :handover => assign(admin(), "curl", "dee")
    :new_token => replace_token("bob")
    :cancellation => cancel(admin(), id)
    :other_batch => promote(team.bob, ["wget 1"])
    :same_proposal => promote_proposal(team.cy, id)
  }
}

// What Ann's promotion and its rival get, if hers comes first and if it comes second.
table outcomes(rival: Rival) -> ((Str, Str), (Str, Str)) {
  :withdrawal    => (("201", "409 not_open"), ("409 not_approved", "200"))
  :handover      => (("201", "200"), ("409 not_approved", "200"))
  :new_token     => (("201", "201"), ("409 not_approved", "201"))
  :cancellation  => (("201", "409 not_open"), ("409 not_open", "200"))
  :other_batch   => (("201", "409 would_break"), ("409 would_break", "201"))
  :same_proposal => (("201", "409 not_open"), ("409 not_open", "201"))
}

// Returns Ann's outcome and her rival's, which starts `delay` after her.
fn race(team: Team, id: Int, rival: Rival, delay: Duration) -> List<Text> {
  replies = tasks.map_index(2, at => {
    if at == 0 { return (promote_proposal(team.ann, id), "") }
    wait(delay)
    (act(team, id, rival), area("stable"))
  })

  // If Ann's went through, it had done so by the time that her rival was answered.
  if replies[0].0.status() == 201 {
    expect replies[1].1 == after_trio and approvers(proposal(id)) == ["bob", "cy", "ann"]
  }

  found = replies.map(it => outcome(it.0))
  for at, it in replies {
    if found[at] == "409 would_break" { expect would_break(it.0) == ["wget"] }
  }

  promoted =
    Int(found[0] == "201") + Int(rival is :other_batch | :same_proposal and found[1] == "201")
  expect history_size() == 3 + promoted
  found
}

test "a promotion and its rival are answered as if one had come first" {
  set_time_limit(5m)
  rival = each(Rival.all)
  with_team(team => {
    id = approved_trio(team)
    found = simulate(only: [], () => race(team, id, rival, 0s))
    (first, second) = outcomes(rival)
    expect (found[0][..], found[1][..]) == first or (found[0][..], found[1][..]) == second
  })
}

test "once a promotion has read its approvals, whatever would end one waits for it" {
  rival = each(Rival.all)
  with_team(team => {
    id = approved_trio(team)

    // Reading stable is the next thing that it does.
    found = while_uncommitted("lock table relation", () => race(team, id, rival, head_start))
    expect (found[0][..], found[1][..]) == outcomes(rival).0
  })
}

test "a promotion that's waiting for its turn respects a new token or a cancellation" {
  rival = each(Rival.new_token, Rival.cancellation)
  with_team(team => {
    id = approved_trio(team)
    found = while_uncommitted(other_promotion, () => race(team, id, rival, head_start))
    expect (found[0][..], found[1][..]) == outcomes(rival).1
  })
}

test "a proposal that goes stale while a handover waits for it keeps its approvals" {
  with_team(team => {
    id = approved_trio(team)
    staling: Sql = "update proposal set state = 'stale'"
    expect while_uncommitted(staling, () => assign(admin(), "curl", "dee").status()) == 200
    expect approvers(proposal(id)) == ["bob", "cy", "ann"]
  })
}

test "a proposal that closes while a token is being replaced shows what came first" {
  with_team(team => {
    (first, second) = (approved_trio(team), approved_trio(team))
    cancellation: Sql = "update proposal set state = 'cancelled' where id = {first}"
    expect while_uncommitted(cancellation, () => {
      status = replace_token("bob").status()
      expect proposal(first).text_at("state") == "cancelled"
      status
    }) == 201

    expect while_uncommitted(storing_token("cy", "new"), () => cancel(admin(), second).status())
      == 200

    expect replace_token("ann").status() == 201
    expect approvers(proposal(first)) == ["bob", "cy", "ann"]
    expect approvers(proposal(second)) == ["-", "-", "ann"]
  })
}

test "a proposal moves whole or not at all, whatever fails" {
  set_time_limit(5m)
  with_team(team => {
    (id, other) = (approved_trio(team), opened(team.cy, ["git 2"]))
    reply = simulate(() => promote_proposal(team.ann, id))

    // A promotion runs to its end even if its client has gone, so it may not be over yet.
    if reply.end is not :status(_) { wait(5s) }

    has_moved = area("stable") == after_trio
    expect has_moved or area("stable") == before_trio
    if reply.end is :status(201) { expect has_moved }
    expect proposal(id).text_at("state") == if has_moved { "promoted" } else { "open" }
    expect proposal(other).text_at("state") == if has_moved { "stale" } else { "open" }
    expect promote_proposal(team.ann, id).status() == if has_moved { 409 } else { 201 }
  })
}

// ## Retirements

test "a version that an older build promoted can be retired" {
  inserts: List<Sql> = [
    "insert into package (name, maintainer_id) values ('lib', 1)",
    at_once([
      taking_turn(1),
      adding_entry(1),
      adding_move(1, 1),
      "insert into version (package_id, number, area, uploaded_by) values (1, '1.0.0', 'stable', 1)",
    ]),
  ]

  test_db.run(main, database.Migrations.steps[..33], inserts: inserts, () => {
    expect mirrored() == "lib 1.0.0"
    expect retire(admin(), "lib 1").int_at("id") == 2 and mirrored() == "" and area("stable") == ""
  })
}

// ## The whole server

test "over many random batches, stable changes just as the model says" {
  set_time_limit(2m)
  with_server(() => {
    for package in 0..model.package_count { _ = assign(admin(), "p{package}", "admin") }

    var rng = random.new(4), stable = List<Release>(), allowed = 0
    for round in 0..120 {
      var batch = List<Release>()
      first = rng.below(model.package_count - 1)
      for package in first..=first + rng.below(2) {
        var release = model.any_release(edit rng, package)
        release.version.patch = u64(round)
        expect upload_release(admin(), release).status() == 201
        batch.push(release)
      }

      after = with_releases(stable, batch)
      broken = broken_names(after)
      reply = promote(admin(), batch.map(release => release.label()))
      if broken.is_empty() {
        expect reply.status() == 201
        stable = after
        allowed += 1
      } else {
        count = reply.int_at("would_break.size")
        expect List.filled_by(count, at => reply.text_at("would_break.{at}.package")) == broken
      }

      expect area("stable") == stable.map(release => release.label()).sorted().join(", ")
    }

    expect 20 < allowed < 100
  })
}

data Attempt { by: Size, batch: List<Release> }

fn with_releases(stable: [Release], batch: [Release]) -> List<Release> {
  stable.filter(kept => batch.all(new => new.name != kept.name)) + batch
}

fn broken_names(releases: [Release]) -> List<Text> {
  model.broken(releases).map(at => copy releases[at].name).sorted()
}

const people: List<Text> = ["ann", "bo", "cy"]

fn labels(releases: [Release], places: [Size], owners: Map<Text, Size>) -> List<Text> {
  places.map(at => "{releases[at].label()} of {people[owners[releases[at].name]]}").sorted()
}

test "batches that are sent at once are answered as if they had come in turn" (seed: u16) {
  set_time_limit(2m)
  with_server(() => {
    clients = people.map(name => add_maintainer(name))
    var rng = random.new(u64(seed))
    var owners = Map<Text, Size>()
    var stable = List<Release>()
    var promoted = 0
    for round in 0..6 {
      // Some packages change hands, and each maintainer uploads a batch of some of theirs.
      var attempts = List.filled_by(people.size, by => Attempt { by, batch: [] })
      for package in 0..model.package_count {
        var release = model.any_release(edit rng, package)
        if round == 0 or rng.below(5) == 0 {
          owners[release.name] = Size(rng.below(people.size))
          _ = assign(admin(), release.name, people[owners[release.name]])
        }

        // The others are left out, and so is a version that was uploaded in an earlier round.
        by = owners[release.name]
        if round == 0 { release.requires.clear() } else if rng.below(2) == 0 { continue }
        if upload_release(clients[by], release).status() == 201 { attempts[by].batch.push(release) }
      }

      attempts.retain(attempt => not attempt.batch.is_empty())
      replies = tasks.map_index(attempts.size, at => {
        promote(clients[attempts[at].by], attempts[at].batch.map(release => release.label()))
      })

      // In the order of the history, each batch that went through left everything installable.
      var states: List<List<Release>> = [stable]
      for _ in 0..replies.count(reply => reply.status() == 201) {
        promoted += 1
        at = replies.find_where(reply => reply.status() == 201 and reply.int_at("id") == promoted)
          else panic("a promotion's id was skipped")
        expect replies[at].text_at("promoted_by") == people[attempts[at].by]
        expect replies[at].int_at("versions.size") == attempts[at].batch.size
        stable = with_releases(stable, attempts[at].batch)
        expect broken_names(stable) == []
        states.push(stable)
      }

      // Each of the others would have broken just what its refusal says, at one of those moments.
      for at, reply in replies {
        if reply.status() == 201 { continue }
        expect reply.status() == 409 and reply.text_at("code") == "would_break"
        expect states.any(state => {
          after = with_releases(state, attempts[at].batch)
          listed(reply, "would_break") == labels(after, model.broken(after), owners)
        })
      }

      expect area("stable") == stable.map(release => release.label()).sorted().join(", ")
      for start, release in stable {
        expect listed(admin().get("/packages/{release.name}/dependents"), "dependents")
          == labels(stable, model.dependents(stable, start)[1..], owners)
      }
    }

    expect history_size() == promoted
  })
}

test "over many random retirements, just those that break something are refused" {
  set_time_limit(2m)
  with_server(() => {
    for package in 0..model.package_count { _ = assign(admin(), "p{package}", "admin") }

    var rng = random.new(5), stable = List<Release>(), retired = 0, refused = 0
    for round in 0..300 {
      is_retirement = round % 3 == 2 and not stable.is_empty()
      var release = model.any_release(edit rng, rng.below(model.package_count))
      release.version.patch = u64(round)
      if is_retirement {
        release = stable[rng.below(stable.size)]
      } else {
        expect upload_release(admin(), release).status() == 201
      }

      (after, reply) = if is_retirement {
        (stable.filter(kept => kept.name != release.name), retire(admin(), release.label()))
      } else {
        (with_releases(stable, [release]), promote(admin(), [release.label()]))
      }

      broken = broken_names(after)
      if broken.is_empty() {
        expect reply.status() == 201
        stable = after
        retired += Int(is_retirement)
      } else {
        expect would_break(reply) == broken
        refused += Int(is_retirement)
      }

      expect area("stable") == stable.map(it => it.label()).sorted().join(", ")
    }

    expect mirrored() == area("stable") and retired > 30 and refused > 10
  })
}

// A slow model of a proposal, from README.md's words. Each version is its package's next one, and
// `approvers` has an item for each of `packages`, which is "-" if nobody has approved it.
data Paper { packages: List<Size>, approvers: List<Text>, state: Text = "open" }

// `owners` and `numbers` have each package's maintainer and its next version.
data Desk { owners: List<Text>, numbers: List<Int>, papers: List<Paper> = [] }

fn Desk.items(self, packages: [Size]) -> List<Text> { packages.map(at => "p{at} {@numbers[at]}") }

fn Desk.awaited(self, paper: Paper) -> List<Text> {
  var names = List<Text>()
  for at, package in paper.packages {
    if paper.state == "open" and paper.approvers[at] == "-" { names.push_unique(@owners[package]) }
  }

  names.sorted()
}

// Ends the approvals in open proposals that `is_ended` picks, by their package and their approver.
fn Desk.end_approvals(edit self, is_ended: fn(Size, Str) -> Bool) {
  for edit paper in @papers {
    for at, package in paper.packages {
      if paper.state == "open" and is_ended(package, paper.approvers[at]) {
        paper.approvers[at] = "-"
      }
    }
  }
}

fn Desk.expect_shown(self) {
  page = admin().get("/proposals")
  for at, paper in @papers {
    shown = proposal(at + 1)
    expect shown.text_at("state") == paper.state and approvers(shown) == paper.approvers
    expect waiting_for(shown) == @awaited(paper)
    expect page.json_at("items.{at}.waiting_for") == shown.json_at("waiting_for")
  }

  for name in people {
    ids = List.filled_by(@papers.size, at => at + 1)
    expect proposal_ids("waiting_for={name}")
      == ids.filter(id => @awaited(@papers[id - 1]).has(name))
  }
}

test "over many random steps, approvals and whom they wait for are as the model says" {
  set_time_limit(5m)
  seed = each(0..6)
  with_server(() => {
    var rng = random.new(u64(seed))
    var clients = Map.of(people, name => (copy name, add_maintainer(name)))
    var desk = Desk {
      owners: List.filled_by(5, at => copy people[at % 3]),
      numbers: List.filled(5, 1),
    }

    for at, owner in desk.owners {
      _ = assign(admin(), "p{at}", owner)
      expect upload(clients[owner], "p{at} 1").status() == 201
    }

    for _ in 0..80 {
      (step, name, package) = (rng.below(14), people[rng.below(3)], Size(rng.below(5)))
      open_ids = List
        .filled_by(desk.papers.size, at => at + 1)
        .filter(id => desk.papers[id - 1].state == "open")
      if open_ids.size < 3 {
        packages =
          List.filled_by(5, at => Size(at)).filter(at => at == package or rng.below(3) == 0)
        _ = opened(clients[desk.owners[package]], desk.items(packages))
        desk.papers.push(Paper { packages, approvers: List.filled(packages.size, "-") })
        continue
      }

      id = open_ids[rng.below(open_ids.size)]
      paper = copy desk.papers[id - 1]
      member = copy desk.owners[paper.packages[rng.below(paper.packages.size)]]
      match step {
        0..=6 => {
          reply = if step == 0 {
            withdraw(clients[member], id)
          } else {
            approve(clients[member], id)
          }

          expect reply.status() == 200
          for at, own in paper.packages {
            if desk.owners[own] != member { continue }
            desk.papers[id - 1].approvers[at] = if step == 0 { "-" } else { member }
          }
        }
        7 | 8 => {
          expect assign(admin(), "p{package}", name).status() == 200
          if desk.owners[package] != name { desk.end_approvals((at, _) => at == package) }
          desk.owners[package] = name
        }
        9 | 10 => {
          clients[name] = with_new_token(name)
          desk.end_approvals((_, approver) => approver == name)
        }
        11 => {
          expect cancel(admin(), id).status() == 200
          desk.papers[id - 1].state = "cancelled"
        }
        else => {
          reply = promote_proposal(clients[member], id)
          if not desk.awaited(paper).is_empty() {
            expect not_approved(reply) == desk.awaited(paper)
            continue
          }

          expect reply.status() == 201 and approvers(reply) == paper.approvers
          desk.papers[id - 1].state = "promoted"
          for edit other in desk.papers {
            if other.state == "open" and other.packages.any(at => paper.packages.has(at)) {
              other.state = "stale"
            }
          }

          for at in paper.packages {
            desk.numbers[at] += 1
            expect upload(clients[desk.owners[at]], desk.items([at])[0]).status() == 201
          }
        }
      }

      desk.expect_shown()
    }
  })
}

fn set_up_maintainer(name: Str) -> Customer {
  client = maintainer_of(name, [
    "{name}-lib 1",
    "{name}-app 1, requires {name}-lib",
    "{name}-app 2",
    "{name}-tool 1",
    "{name}-tool 2",
    "{name}-old 1",
  ])
  rival = maintainer_of("rival-of-{name}", ["rival-{name} 1", "rival-{name} 2"])
  _ = promote(client, ["{name}-lib 1", "{name}-app 1"])
  _ = promote(rival, ["rival-{name} 1"])
  _ = promote(client, ["{name}-old 1"])
  _ = retire(client, "{name}-old 1")
  _ = client.get("/promotions?after={client.get("/promotions?limit=1").text_at("next")}")

  // The rival has approved a proposal of their own, but not the one that they share.
  own = opened(client, ["{name}-tool 1"])
  _ = approve(client, own)
  _ = promote_proposal(client, own)
  _ = approve(rival, opened(rival, ["rival-{name} 2"]))
  _ = approve(client, opened(client, ["{name}-tool 2", "rival-{name} 2"]))
  dropped = opened(client, ["{name}-app 2"])
  _ = withdraw(client, dropped)
  _ = cancel(client, dropped)
  _ = client.get("/proposals?after={client.get("/proposals?limit=1").text_at("next")}")
  _ = admin().get("/accounts?after={admin().get("/accounts?limit=1").text_at("next")}")
  _ = client.get("/packages/{name}-lib/dependents")
  _ = client.get("/packages/{name}-lib/versions/1")
  Customer {
    people: [client],
    staff: [admin()],
    refused: [(client, "GET /accounts"), (client, "POST /accounts/*"), (client, "PUT /packages/*")],
    never_changes: [
      ([client], "select id, name, role, token_hash::text from account"),
      ([client], "select * from package"),
      (
        [client],
        "select proposed_version.* from proposed_version join account on account.id = approved_by where name <> {name}",
      ),
      (
        [client],
        "select version.* from version join package on package.id = package_id where name not like {name} || '-%'",
      ),
    ],
  }
}

// This finds each route by itself, including any that's added later. Everyone may read everything
// but the accounts.
test "no route lets a maintainer change accounts, ownership or another's package" {
  set_time_limit(5m)
  access_test.run(with_server, set_up_maintainer, [:shared("/*")], read_rows: test_db.rows)
}
