// A proposal's promotion against whatever could stop it, and against failures.
import tasks
import server/scenarios { Reply, wait }
import ../main
import ./by_hand { head_start, other_promotion, while_uncommitted }
import ./calls {
  admin, approvers, area, assign, cancel, history_size, opened, outcome, promote, promote_proposal,
  proposal, replace_token, withdraw, would_break,
}
import ./setups { Team, after_trio, approved_trio, before_trio, with_team }

with main

type Rival = withdrawal | handover | new_token | cancellation | other_batch | same_proposal

fn act(team: Team, id: Int, rival: Rival) -> Reply {
  match rival {
    :withdrawal => withdraw(team.bob, id)
    :handover => assign(admin(), "curl", "dee")
    :new_token => replace_token("bob")
    :cancellation => cancel(admin(), id)
    :other_batch => promote(team.bob, ["wget 1"])
    :same_proposal => promote_proposal(team.cy, id)
  }
}

// What Ann's promotion and its rival get, if hers comes first and if it comes second.
table outcomes(rival: Rival) -> ((Str, Str), (Str, Str)) {
  :withdrawal    => (("201", "409 not_open"), ("409 not_approved", "200"))
  :handover      => (("201", "200"), ("409 not_approved", "200"))
  :new_token     => (("201", "201"), ("409 not_approved", "201"))
  :cancellation  => (("201", "409 not_open"), ("409 not_open", "200"))
  :other_batch   => (("201", "409 would_break"), ("409 would_break", "201"))
  :same_proposal => (("201", "409 not_open"), ("409 not_open", "201"))
}

// Returns Ann's outcome and her rival's, which starts `delay` after her.
fn race(team: Team, id: Int, rival: Rival, delay: Duration) -> List<Text> {
  replies = tasks.map_index(2, at => {
    if at == 0 { return (promote_proposal(team.ann, id), "") }
    wait(delay)
    (act(team, id, rival), area("stable"))
  })

  // If Ann's went through, it had done so by the time that her rival was answered.
  if replies[0].0.status() == 201 {
    expect replies[1].1 == after_trio and approvers(proposal(id)) == ["bob", "cy", "ann"]
  }

  found = replies.map(it => outcome(it.0))
  for at, it in replies {
    if found[at] == "409 would_break" { expect would_break(it.0) == ["wget"] }
  }

  promoted =
    Int(found[0] == "201") + Int(rival is :other_batch | :same_proposal and found[1] == "201")
  expect history_size() == 3 + promoted
  found
}

test "a promotion and its rival are answered as if one had come first" {
  set_time_limit(5m)
  rival = each(Rival.all)
  with_team(team => {
    id = approved_trio(team)
    found = simulate(only: [], () => race(team, id, rival, 0s))
    (first, second) = outcomes(rival)
    expect (found[0][..], found[1][..]) == first or (found[0][..], found[1][..]) == second
  })
}

test "once a promotion has read its approvals, whatever would end one waits for it" {
  rival = each(Rival.all)
  with_team(team => {
    id = approved_trio(team)

    // Reading stable is the next thing that it does.
    found = while_uncommitted("lock table relation", () => race(team, id, rival, head_start))
    expect (found[0][..], found[1][..]) == outcomes(rival).0
  })
}

test "a promotion that's waiting for its turn respects a new token or a cancellation" {
  rival = each(Rival.new_token, Rival.cancellation)
  with_team(team => {
    id = approved_trio(team)
    found = while_uncommitted(other_promotion, () => race(team, id, rival, head_start))
    expect (found[0][..], found[1][..]) == outcomes(rival).1
  })
}

test "a proposal moves whole or not at all, whatever fails" {
  set_time_limit(5m)
  with_team(team => {
    (id, other) = (approved_trio(team), opened(team.cy, ["git 2"]))
    reply = simulate(() => promote_proposal(team.ann, id))

    // A promotion runs to its end even if its client has gone, so it may not be over yet.
    if reply.end is not :status(_) { wait(5s) }

    has_moved = area("stable") == after_trio
    expect has_moved or area("stable") == before_trio
    if reply.end is :status(201) { expect has_moved }
    expect proposal(id).text_at("state") == if has_moved { "promoted" } else { "open" }
    expect proposal(other).text_at("state") == if has_moved { "stale" } else { "open" }
    expect promote_proposal(team.ann, id).status() == if has_moved { 409 } else { 201 }
  })
}
