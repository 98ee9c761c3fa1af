// Opening, listing, closing, promoting and checking a proposal. approvals.tests has who has
// approved one.
import server/scenarios { anonymous }
import ../main
import ./by_hand { each_while_uncommitted, other_promotion, without_waiting }
import ./calls {
  admin, approve, approvers, area, assign, cancel, check_proposal, not_approved, opened, outcome,
  promote, promote_proposal, proposal, proposal_ids, propose, replace_token, upload, waiting_for,
  withdraw, would_break,
}
import ./setups { after_trio, before_trio, ship, trio, with_team }

with main

// ## Opening and listing

test "a member opens a proposal, which waits for every member" {
  with_team(team => {
    reply = propose(team.ann, trio)
    expect reply.status() == 201
    expect reply.body
      == `{"id":1,"opened_by":"ann","state":"open","waiting_for":["ann","bob","cy"],"versions":[`
        + `{"package":"curl","version":"8.0.0","maintainer":"bob"},`
        + `{"package":"git","version":"2.0.0","maintainer":"cy"},`
        + `{"package":"ssl","version":"3.0.0","maintainer":"ann"}]}`
    expect team.dee.get("/proposals/1").body == reply.body
    expect proposal(2).status() == 404 and anonymous().get("/proposals/1").status() == 401

    // It needn't be safe, and a version may be in several.
    expect waiting_for(propose(team.bob, ["wget 1", "ssl 3", "curl 8"])) == ["ann", "bob"]
  })
}

test "opening is refused for what's missing, then to an outsider, then for what's been promoted" {
  with_team(team => {
    for outsider in [team.dee, admin()] {
      expect outcome(propose(outsider, trio)) == "403 not_yours"
      expect outcome(propose(outsider, ["ssl 3", "curl 7"])) == "403 not_yours"
      expect outcome(propose(outsider, ["ssl 3", "curl 9"])) == "404 no_such_version"
    }

    for (first, second, expected, package) in [
      ("ssl 3", "curl 9", "404 no_such_version", "curl"),
      ("ssl 3", "curl 7", "409 not_in_testing", "curl"),
      ("ssl 1", "curl 9", "404 no_such_version", "curl"),
      ("ssl 9", "zsh 1", "404 no_such_package", "zsh"),
    ] {
      refusal = propose(team.ann, [first, second])
      expect outcome(refusal) == expected and refusal.text_at("package") == package
    }

    expect propose(team.ann, []).status() == 400
    expect propose(team.bob, ["curl 8", "curl 7"]).status() == 400
    expect proposal_ids("") == []
  })
}

test "a proposal isn't opened on a version that's being promoted" {
  with_team(team => {
    statuses = each_while_uncommitted(other_promotion, 2, at => match at {
      0 => promote(team.bob, ["wget 1"]).status()
      else => propose(team.ann, ["ssl 3", "wget 1"]).status()
    })

    expect statuses == [201, 409]
  })
}

test "proposals are listed oldest first, a page at a time, without their versions" {
  with_team(team => {
    ids = [opened(team.ann, trio), opened(team.cy, ["git 2"]), opened(team.bob, ["wget 1"])]
    first = team.dee.get("/proposals?limit=2")
    expect first.json_at("items.1")
      == `{"id":2,"opened_by":"cy","state":"open","waiting_for":["cy"]}`
    expect proposal_ids("after={first.text_at("next")}") == [ids[2]]
    expect proposal_ids("state=open&waiting_for=bob") == [ids[0], ids[2]]
    expect proposal_ids("state=stale") == [] and proposal_ids("waiting_for=nobody") == []
    expect team.dee.get("/proposals?state=closed").status() == 400
  })
}

test "no list of proposals takes longer for their having more versions" {
  with_team(team => {
    _ = approve(team.ann, opened(team.ann, trio))
    for state in ["", "open"] {
      for (name, count) in [("", 1), ("ann", 0), ("bob", 1), ("dee", 0)] {
        expect without_waiting(
          "lock table proposed_version, version, package",
          () => proposal_ids("state={state}&waiting_for={name}").size,
        ) == count
      }
    }
  })
}

// ## Closing

test "only its opener or an administrator cancels a proposal, and just once" {
  with_team(team => {
    (first, second) = (opened(team.ann, trio), opened(team.ann, trio))
    expect outcome(cancel(team.bob, first)) == "403 not_yours"
    expect cancel(team.bob, 9).status() == 404

    reply = cancel(admin(), first)
    expect reply.status() == 200 and reply.text_at("state") == "cancelled"
    expect waiting_for(reply) == [] and proposal_ids("waiting_for=bob") == [second]
    expect outcome(cancel(team.ann, first)) == "409 not_open"
    expect outcome(cancel(team.bob, first)) == "403 not_yours"

    // The opener needn't still be a member.
    _ = assign(admin(), "ssl", "dee")
    expect cancel(team.dee, second).status() == 403 and cancel(team.ann, second).status() == 200
  })
}

test "an open proposal goes stale when a promotion takes one of its versions" {
  with_team(team => {
    expect upload(team.cy, "git 1.1").status() == 201
    ids = List.filled_by(2, _ => opened(team.bob, ["wget 1", "git 2"])) + [opened(team.ann, trio)]
    expect cancel(team.bob, ids[1]).status() == 200

    // A refusal takes nothing, and nor does another version of the same package.
    expect promote(team.cy, ["git 2"]).status() == 409
    expect promote(team.cy, ["git 1.1"]).status() == 201 and proposal_ids("state=stale") == []

    expect promote(team.bob, ["wget 1"]).status() == 201
    expect ids.map(id => proposal(id).text_at("state")) == ["stale", "cancelled", "open"]
    expect waiting_for(proposal(ids[0])) == []
    expect outcome(cancel(team.bob, ids[0])) == "409 not_open"
  })
}

// ## Promoting

test "a proposal is promoted once everyone approves, and the history shows them for good" {
  with_team(team => {
    id = opened(team.ann, trio)
    expect check_proposal(team.dee, id).body == `{"is_safe":true}`
    for client in [team.ann, team.bob, team.bob] { expect approve(client, id).status() == 200 }
    expect not_approved(promote_proposal(team.ann, id)) == ["cy"] and area("stable") == before_trio
    expect approve(team.cy, id).status() == 200

    promotion = promote_proposal(team.bob, id)
    expect promotion.status() == 201 and area("stable") == after_trio
    expect promotion.text_at("promoted_by") == "bob" and promotion.int_at("proposal") == id
    expect promotion.json_at("versions")
      == `[{"package":"curl","version":"8.0.0","replaced":"7.0.0","approved_by":"bob"},`
        + `{"package":"git","version":"2.0.0","replaced":"1.0.0","approved_by":"cy"},`
        + `{"package":"ssl","version":"3.0.0","replaced":"1.0.0","approved_by":"ann"}]`
    expect proposal(id).text_at("state") == "promoted"
    expect proposal(id).int_at("promotion") == promotion.int_at("id")
    expect outcome(promote_proposal(team.bob, id)) == "409 not_open"

    expect assign(admin(), "curl", "dee").status() == 200 and replace_token("cy").status() == 201
    expect approvers(proposal(id)) == ["bob", "cy", "ann"] and waiting_for(proposal(id)) == []
    expect proposal(id).text_at("versions.0.maintainer") == "dee"
    expect team.dee.get("/promotions/{promotion.int_at("id")}").body == promotion.body
    expect team.dee.get("/promotions").int_at("items.3.proposal") == id
    expect not team.dee.get("/promotions/1").body.contains("proposal")
  })
}

test "only a member approves, withdraws or promotes, and an outsider gets 403 before `not_open`" {
  with_team(team => {
    id = opened(team.ann, trio)
    for is_open in [true, false] {
      for outsider in [team.dee, admin()] {
        for reply in [
          approve(outsider, id),
          withdraw(outsider, id),
          promote_proposal(outsider, id),
        ] {
          expect outcome(reply) == "403 not_yours"
        }
      }

      if is_open { expect cancel(admin(), id).status() == 200 }
    }

    for reply in [approve(team.bob, id), withdraw(team.bob, id), promote_proposal(team.bob, id)] {
      expect outcome(reply) == "409 not_open"
    }

    expect promote_proposal(team.dee, 9).status() == 404
  })
}

// A replacement waits for the token's writes, and this is one that could be sent again and again.
test "a promotion that's refused doesn't go through the other proposals of its versions" {
  with_team(team => {
    (id, other) = (opened(team.ann, ["ssl 3"]), opened(team.ann, trio))
    expect approve(team.ann, id).status() == 200
    expect without_waiting(
      "select from proposal where id = {other} for update",
      () => promote_proposal(team.ann, id).status(),
    ) == 409
  })
}

// ## Checking

test "a check gives the refusal that promoting would, and reserves nothing" {
  with_team(team => {
    id = opened(team.ann, ["ssl 3", "curl 8"])
    refusal = check_proposal(team.dee, id)
    expect would_break(refusal) == ["git"] and refusal.text_at("would_break.0.maintainer") == "cy"
    expect approve(team.ann, id).status() == 200
    approved = approve(team.bob, id)
    expect approved.text_at("state") == "open" and waiting_for(approved) == []
    expect promote_proposal(team.ann, id).body == refusal.body
      and proposal(id).body == approved.body

    expect ship(team.cy, ["git 1.1"]).status() == 201
    expect check_proposal(team.dee, id).status() == 200
    expect area("stable") == "curl 7.0.0, git 1.1.0, ssl 1.0.0"

    expect promote(team.bob, ["wget 1"]).status() == 201
    expect would_break(promote_proposal(team.ann, id)) == ["wget"]
    expect check_proposal(team.dee, 9).status() == 404
    expect check_proposal(anonymous(), id).status() == 401
  })
}

test "checks and early refusals don't wait for a promotion" {
  with_team(team => {
    id = opened(team.ann, trio)
    start = Clock.monotonic()
    statuses = each_while_uncommitted(other_promotion, 4, at => {
      if at == 0 { return promote(team.bob, ["wget 1"]).status() }
      reply = match at {
        1 => check_proposal(team.dee, id)
        2 => promote_proposal(team.dee, id)
        else => promote_proposal(team.ann, id)
      }

      expect Clock.monotonic() - start < 2s
      reply.status()
    })

    expect statuses == [201, 200, 403, 409]
  })
}

test "a promotion doesn't wait for checks" {
  with_team(team => {
    id = opened(team.ann, trio)

    // A check reads this table, and a refusal for a missing version doesn't.
    start = Clock.monotonic()
    statuses = each_while_uncommitted("lock table relation", 3, at => {
      if at < 2 { return check_proposal(team.dee, id).status() }
      status = promote(team.ann, ["ssl 9"]).status()
      expect Clock.monotonic() - start < 2s
      status
    })

    expect statuses == [200, 200, 404]
  })
}
