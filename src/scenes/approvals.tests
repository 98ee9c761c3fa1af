// Which versions an approval covers, and what ends it.
import sql
import server/scenarios
import ../main { with_server }
import ./by_hand {
  each_while_uncommitted, run_sql, storing_token, while_uncommitted, without_waiting,
}
import ./calls {
  add_administrator, add_maintainer, admin, approve, approvers, assign, batch_body, cancel,
  check_proposal, not_approved, opened, outcome, promote, promote_proposal, proposal, proposal_ids,
  replace_token, waiting_for, with_new_token, with_token, withdraw,
}
import ./setups { approved_trio, maintainer_of, trio, upload_own, with_team }

with main

// ## Approving and withdrawing

test "a member approves and withdraws all of their own versions, in one proposal" {
  with_team(team => {
    (id, other) = (opened(team.ann, ["ssl 3", "curl 8", "wget 1"]), opened(team.ann, trio))
    for _ in 0..2 {
      reply = approve(team.bob, id)
      expect approvers(reply) == ["bob", "-", "bob"] and waiting_for(reply) == ["ann"]
    }

    expect waiting_for(proposal(other)) == ["ann", "bob", "cy"]
    expect proposal_ids("waiting_for=bob") == [other]
    expect waiting_for(approve(team.ann, id)) == [] and approve(team.bob, other).status() == 200

    for _ in 0..2 {
      reply = withdraw(team.bob, id)
      expect approvers(reply) == ["-", "ann", "-"] and waiting_for(reply) == ["bob"]
    }

    expect approvers(proposal(other)) == ["bob", "-", "-"]
    expect approve(team.bob, 9).status() == 404 and withdraw(team.bob, 9).status() == 404
  })
}

test "a body doesn't narrow an approval" {
  with_team(team => {
    id = opened(team.bob, ["curl 8", "wget 1"])
    expect approvers(team.bob.post("/proposals/{id}/approval", batch_body(["curl 8"])))
      == ["bob", "bob"]
  })
}

test "approvals count for just their own proposal, and its promotion makes the other stale" {
  with_team(team => {
    (first, second) = (approved_trio(team), opened(team.ann, trio))
    expect not_approved(promote_proposal(team.ann, second)) == ["ann", "bob", "cy"]
    expect proposal_ids("waiting_for=bob") == [second]
    expect outcome(promote(team.ann, trio)) == "403 not_yours"

    expect withdraw(team.bob, first).status() == 200
    expect not_approved(promote_proposal(team.ann, first)) == ["bob"]
    expect approve(team.bob, first).status() == 200
    expect promote_proposal(team.cy, first).status() == 201

    expect proposal(second).text_at("state") == "stale"
    expect outcome(check_proposal(team.dee, second)) == "409 not_open"
    expect proposal_ids("waiting_for=bob") == [] and proposal_ids("state=stale") == [second]
  })
}

// ## Handovers and new tokens

test "a handover or a new token ends approvals in each open proposal, and in no other" {
  is_handover = each(true, false)
  with_team(team => {
    ids = List.filled_by(3, _ => approved_trio(team))
    expect cancel(team.ann, ids[1]).status() == 200
    stale = opened(team.bob, ["curl 8", "wget 1"])
    expect approve(team.bob, stale).status() == 200
      and promote(team.bob, ["wget 1"]).status() == 201

    if is_handover { _ = assign(admin(), "curl", "dee") } else { _ = replace_token("bob") }
    expect approvers(proposal(ids[0])) == ["-", "cy", "ann"]
    expect approvers(proposal(ids[1])) == ["bob", "cy", "ann"]
    expect approvers(proposal(ids[2])) == ["-", "cy", "ann"]
    expect approvers(proposal(stale)) == ["bob", "bob"] and waiting_for(proposal(stale)) == []
  })
}

test "a handover ends only that package's approval" {
  with_team(team => {
    id = opened(team.bob, ["curl 8", "wget 1"])
    _ = approve(team.bob, id)
    expect assign(admin(), "wget", "dee").status() == 200
    expect approvers(proposal(id)) == ["bob", "-"]
  })
}

test "a package that changes hands has to be approved again, even if it's handed back" {
  with_team(team => {
    id = approved_trio(team)
    expect assign(admin(), "curl", "bob").status() == 200 and waiting_for(proposal(id)) == []
    _ = assign(admin(), "curl", "dee")
    expect waiting_for(proposal(id)) == ["dee"] and approve(team.bob, id).status() == 403
    _ = assign(admin(), "curl", "bob")
    expect waiting_for(proposal(id)) == ["bob"]
    _ = assign(admin(), "git", "ann")
    expect waiting_for(proposal(id)) == ["ann", "bob"]
    expect approvers(proposal(id)) == ["-", "-", "ann"]

    expect approve(team.ann, id).status() == 200 and approve(team.bob, id).status() == 200
    expect approvers(promote_proposal(team.ann, id)) == ["bob", "ann", "ann"]
  })
}

test "a member whose token is replaced approves again, and approvals outlast a restart" {
  with_team(team => {
    id = approved_trio(team)
    bob = with_new_token("bob")
    expect not_approved(promote_proposal(team.ann, id)) == ["bob"]
    expect approve(team.bob, id).status() == 401 and approve(bob, id).status() == 200

    scenarios.kill()
    scenarios.start([])
    expect promote_proposal(team.ann, id).status() == 201
  })
}

// Accounts whose ids are 64 apart share an approver's lock.
test "a new token ends only its own account's approvals, even if another shares its lock" {
  with_server(() => {
    ann = maintainer_of("ann", ["a 1"])
    for at in 0..63 { _ = add_maintainer("other-{at}") }
    bob = maintainer_of("bob", ["b 1"])
    id = opened(ann, ["a 1", "b 1"])
    for client in [ann, bob] { expect approve(client, id).status() == 200 }

    new_ann = with_new_token("ann")
    expect waiting_for(proposal(id)) == ["ann"] and approvers(proposal(id)) == ["-", "bob"]
    expect approve(new_ann, id).status() == 200
    promotion = promote_proposal(bob, id)
    expect promotion.status() == 201 and approvers(promotion) == ["ann", "bob"]
  })
}

test "a stale proposal shows the approvals that stood as it closed, whatever tokens came and went" {
  with_server(() => {
    var eve = add_administrator("eve")
    upload_own(eve, ["c 1"])
    bob = maintainer_of("bob", ["d 1"])
    id = opened(eve, ["c 1", "d 1"])
    for client in [eve, bob] { expect approve(client, id).status() == 200 }

    for _ in 0..2 {
      eve = with_token("eve", eve.post("/accounts/eve/token", "").text_at("token"))
    }

    withdrawn = withdraw(eve, id)
    expect withdrawn.status() == 200 and waiting_for(withdrawn) == ["eve"]
    expect approvers(withdrawn) == ["-", "bob"]

    expect approve(eve, id).status() == 200 and replace_token("bob").status() == 201
    expect promote(eve, ["c 1"]).status() == 201 and replace_token("eve").status() == 201
    stale = proposal(id)
    expect stale.text_at("state") == "stale" and waiting_for(stale) == []
    expect approvers(stale) == ["eve", "-"]
    expect not stale.json_at("versions.1").contains("approved_by")
  })
}

test "changing ADMIN_TOKEN ends no approval" {
  with_team(team => {
    _ = assign(admin(), "curl", "admin")
    id = opened(team.ann, trio)
    expect approve(admin(), id).status() == 200
    Keys.put("ADMIN_TOKEN", "another token for the admin".bytes)
    scenarios.start([])
    expect approvers(team.ann.get("/proposals/{id}")) == ["admin", "-", "-"]
  })
}

// This finds each table by itself, including any that's added later.
const locking_all_but_accounts: Sql = """
  do $$ begin execute (
    select 'lock table ' || string_agg(tablename, ', ') from pg_tables
    where schemaname = 'public' and tablename <> 'account');
  end $$
  """

test "replacing a token reads nothing that the token could have saved" {
  with_team(team => {
    id = approved_trio(team)
    expect without_waiting(locking_all_but_accounts, () => replace_token("bob").status()) == 201
    expect not_approved(promote_proposal(team.ann, id)) == ["bob"]
  })
}

// ## Races

test "an approval that's under way doesn't outlive a handover or a new token" {
  is_handover = each(true, false)
  with_team(team => {
    id = opened(team.ann, trio)
    statuses = each_while_uncommitted("select from proposal for update", 2, at => match at {
      0 => approve(team.bob, id).status()
      else =>
        (if is_handover { assign(admin(), "curl", "dee") } else { replace_token("bob") }).status()
    })

    expect statuses == [200, if is_handover { 200 } else { 201 }]
    expect approvers(proposal(id)) == ["-", "-", "-"]
  })
}

test "an approval waits for a handover or a cancellation that's under way, and then respects it" {
  with_team(team => {
    id = opened(team.ann, trio)
    handover: Sql = "update package set maintainer_id = 1 where name = 'curl'"
    expect while_uncommitted(handover, () => approve(team.bob, id).status()) == 403
    cancellation: Sql = "update proposal set state = 'cancelled'"
    expect while_uncommitted(cancellation, () => approve(team.cy, id).status()) == 409
    expect approvers(proposal(id)) == ["-", "-", "-"]
  })
}

test "a proposal that goes stale while a handover waits for it keeps its approvals" {
  with_team(team => {
    id = approved_trio(team)
    staling: Sql = "update proposal set state = 'stale'"
    expect while_uncommitted(staling, () => assign(admin(), "curl", "dee").status()) == 200
    expect approvers(proposal(id)) == ["bob", "cy", "ann"]
  })
}

test "a proposal that closes while a token is being replaced shows what came first" {
  with_team(team => {
    (first, second) = (approved_trio(team), approved_trio(team))
    cancellation: Sql = "update proposal set state = 'cancelled' where id = {first}"
    expect while_uncommitted(cancellation, () => {
      status = replace_token("bob").status()
      expect proposal(first).text_at("state") == "cancelled"
      status
    }) == 201

    expect while_uncommitted(storing_token("cy", "new"), () => cancel(admin(), second).status())
      == 200

    expect replace_token("ann").status() == 201
    expect approvers(proposal(first)) == ["bob", "cy", "ann"]
    expect approvers(proposal(second)) == ["-", "-", "ann"]
  })
}

test "the server holds an approver by the lock that the database's `approver_lock` names" {
  with_server(() => {
    _ = run_sql("alter sequence account_id_seq restart with 100")  // Past the number of locks.
    ann = maintainer_of("ann", ["lib 1"])
    id = opened(ann, ["lib 1"])
    expect approve(ann, id).status() == 200

    waited = while_uncommitted("select pg_advisory_xact_lock(approver_lock(100))", () => {
      start = Clock.monotonic()
      expect withdraw(ann, id).status() == 200
      Clock.monotonic() - start
    })

    expect waited > 1s
  })
}
