// Taking a version out of stable.
import sql
import tasks
import server/scenarios { anonymous, wait }
import ../main { with_server }
import ./by_hand {
  adding_entry, adding_move, at_once, each_while_uncommitted, other_promotion, setting_area,
  taking_turn, while_uncommitted,
}
import ./calls {
  add_maintainer, admin, approve, area, assign, check_proposal, history_size, listed, opened,
  outcome, promote, promote_proposal, proposal, propose, replace_token, retire, upload, waiting_for,
  would_break,
}
import ./setups { puzzle, ship, upload_own, with_game, with_game_1, with_game_2 }

with main

// ## Retiring

test "a retired version leaves stable, can still be read, and is in the history" {
  with_game(team => {
    reply = retire(team.bob, "wget 1")
    summary = `{"id":5,"promoted_by":"bob","promoted_at":`
      + reply.json_at("promoted_at")
      + `,"retired":{"package":"wget","version":"1.0.0"}`
    expect reply.status() == 201 and reply.body == summary + `,"versions":[]}`

    for _ in 0..2 {
      expect area("stable") == "curl 7.0.0, game 1.0.0, ssl 1.0.0"
      expect area("retired") == "wget 1.0.0" and area("superseded") == ""
      wget = team.dee.get("/packages/wget/versions/1")
      expect wget.text_at("area") == "retired" and wget.text_at("maintainer") == "bob"
      expect wget.json_at("requires")
        == `[{"name":"ssl","range":{"at_least":"1.0.0","below":"2.0.0"}}]`
      expect listed(team.dee.get("/packages/ssl/dependents"), "dependents") == ["curl 7.0.0 of bob"]

      expect team.dee.get("/promotions/5").body == reply.body
      entries = team.dee.get("/promotions?package=wget")
      expect entries.int_at("items.size") == 2 and entries.json_at("items.1") == summary + "}"
      expect not entries.json_at("items.0").contains("retired")

      scenarios.kill()
      scenarios.start([])
    }
  })
}

test "a retired version can't come back, and the next one replaces nothing" {
  with_game(team => {
    expect retire(team.cy, "game 1").status() == 201
    expect outcome(retire(team.cy, "game 1")) == "409 not_in_stable"
    expect outcome(upload(team.cy, "game 1.0")) == "409 version_taken"
    expect outcome(promote(team.cy, ["game 1"])) == "409 not_in_testing"
    expect outcome(propose(team.cy, ["game 1"])) == "409 not_in_testing"

    next = promote(team.cy, ["game 2"])
    expect next.int_at("id") == 6
      and next.json_at("versions") == `[{"package":"game","version":"2.0.0"}]`
    expect outcome(retire(team.cy, "game 1")) == "409 not_in_stable"
    expect area("stable") == with_game_2 and area("retired") == "game 1.0.0"
  })
}

test "retiring is refused for what's missing, then to an outsider, then for what isn't in stable" {
  with_game(team => {
    expect outcome(retire(team.cy, "chess 1")) == "404 no_such_package"
    expect outcome(retire(team.cy, "game 2")) == "409 not_in_stable"
    expect outcome(retire(team.bob, "game 9")) == "404 no_such_version"
    for outsider in [team.bob, admin()] {
      for item in ["game 1", "game 2", "ssl 1"] {
        expect outcome(retire(outsider, item)) == "403 not_yours"
      }
    }

    expect retire(anonymous(), "game 1").status() == 401
      and retire(team.cy, "game x").status() == 404
    expect history_size() == 4 and area("stable") == with_game_1

    _ = assign(admin(), "game", "bob")
    expect outcome(retire(team.cy, "game 1")) == "403 not_yours"
    expect retire(team.bob, "game 1").int_at("id") == 5
  })
}

test "retiring what stood in a proposal's way lets it through" {
  with_game(team => {
    id = opened(team.ann, ["ssl 3", "curl 8"])
    for client in [team.ann, team.bob] { expect approve(client, id).status() == 200 }
    expect would_break(check_proposal(team.dee, id)) == ["wget"]

    expect retire(team.bob, "wget 1").status() == 201
    expect proposal(id).text_at("state") == "open" and waiting_for(proposal(id)) == []
    expect check_proposal(team.dee, id).status() == 200
    expect promote_proposal(team.ann, id).status() == 201
    expect outcome(retire(team.ann, "ssl 1")) == "409 not_in_stable"
  })
}

test "a proposal of a package's next version outlasts its retirement" {
  with_game(team => {
    id = opened(team.cy, ["game 2"])
    expect approve(team.cy, id).status() == 200 and retire(team.cy, "game 1").status() == 201
    expect proposal(id).text_at("state") == "open" and waiting_for(proposal(id)) == []
    expect promote_proposal(team.cy, id).json_at("versions")
      == `[{"package":"game","version":"2.0.0","approved_by":"cy"}]`
  })
}

test "a version isn't retired while others need it" {
  with_game(team => {
    expect ship(team.cy, ["addon 1, requires wget"]).status() == 201
    refusal = retire(team.ann, "ssl 1")
    expect would_break(refusal) == ["addon", "curl", "wget"]
    expect refusal.text_at("error").starts_with("this retirement would leave")
    expect refusal.json_at("would_break.1")
      == `{"package":"curl","version":"7.0.0","maintainer":"bob","why":["curl 7.0.0 requires ssl >= 1.0.0 and < 2.0.0, which nothing in stable would provide"],"is_cut_short":false}`
    expect history_size() == 5 and area("retired") == ""

    for (client, item) in [
      (team.cy, "addon 1"),
      (team.bob, "wget 1"),
      (team.bob, "curl 7"),
      (team.ann, "ssl 1"),
      (team.cy, "game 1"),
    ] {
      expect retire(client, item).status() == 201
    }

    expect area("stable") == "" and would_break(promote(team.bob, ["curl 8"])) == ["curl"]
  })
}

test "a version that's pinned exactly can be covered by one that provides its name" {
  with_server(() => {
    (ann, bob) = (add_maintainer("ann"), add_maintainer("bob"))
    expect ship(ann, ["ssl 1"]).status() == 201
    expect ship(bob, ["curl 1, requires ssl >=1 <=1"]).status() == 201
    expect would_break(retire(ann, "ssl 1")) == ["curl"]
    expect would_break(ship(ann, ["ssl 1.0.1"])) == ["curl"]
    expect ship(ann, ["ssl 1.0.2, provides ssl"]).status() == 201
  })
}

test "a provider can be retired, but only if another will do" {
  with_server(() => {
    ann = add_maintainer("ann")
    providers: List<Text> = [
      "exim 1, provides mail",
      "postfix 1, provides mail",
      "qmail 1, provides mail",
    ]
    expect ship(ann, providers + ["cron 1, requires mail, conflicts qmail"]).status() == 201
    expect retire(ann, "exim 1").status() == 201
    expect would_break(retire(ann, "postfix 1")) == ["cron"]
  })
}

test "hard puzzles don't hold up a retirement, unless they depend on it" {
  set_time_limit(5m)
  with_server(() => {
    ann = add_maintainer("ann")
    expect ship(ann, ["game 1", "lib 1", "shim 1, provides lib"]).status() == 201
    for k in 1..=7 { expect ship(ann, puzzle(k)).status() == 201 }

    expect retire(ann, "game 1").status() == 201
    refusal = retire(ann, "shim 1")
    expect outcome(refusal) == "409 undecided" and area("retired") == "game 1.0.0"
    expect refusal.text_at("error").ends_with("whether this retirement is safe")
  })
}

// ## Races and failures

test "a retirement that's sent twice at once is in the history once" {
  with_game(team => {
    found = simulate(only: [], () => tasks.map_index(2, _ => outcome(retire(team.cy, "game 1"))))
    expect found.sorted() == ["201", "409 not_in_stable"] and history_size() == 5
  })
}

test "a retirement never takes out the version that's promoted beside it" {
  with_game(team => {
    replies = simulate(only: [], () => tasks.map_index(2, at => {
      if at == 0 { retire(team.cy, "game 1") } else { promote(team.cy, ["game 2"]) }
    }))

    expect replies[1].status() == 201 and area("stable") == with_game_2
    expect (outcome(replies[0])[..], replies[1].json_at("versions")[..]) is (
      "201",
      `[{"package":"game","version":"2.0.0"}]`,
    ) | ("409 not_in_stable", `[{"package":"game","version":"2.0.0","replaced":"1.0.0"}]`)
  })
}

test "of a retirement and a batch that needs that version, just one goes through" {
  with_game(team => {
    upload_own(team.dee, ["mod 1, requires game"])
    found = simulate(only: [], () => tasks.map_index(2, at => {
      outcome(if at == 0 { retire(team.cy, "game 1") } else { promote(team.dee, ["mod 1"]) })
    }))

    expect found.sorted() == ["201", "409 would_break"] and history_size() == 5
  })
}

test "a retirement waits for a handover or a promotion that's under way, and then respects it" {
  with_game(team => {
    handover: Sql = "update package set maintainer_id = 1 where name = 'wget'"
    expect while_uncommitted(handover, () => retire(team.bob, "wget 1").status()) == 403

    // Another copy of the server promotes version 8.
    _ = assign(admin(), "mod", "dee")
    expect upload(team.dee, "mod 1, requires game").int_at("id") == 8
    promotion =
      at_once([taking_turn(5), adding_entry(5), adding_move(5, 8), setting_area(8, "stable")])
    expect while_uncommitted(promotion, () => retire(team.cy, "game 1").status()) == 409
    expect area("retired") == ""
  })
}

test "a handover or a new token is only answered once a retirement that's under way is over" {
  is_handover = each(true, false)
  with_game(team => {
    statuses = each_while_uncommitted(other_promotion, 2, at => {
      if at == 0 { return retire(team.cy, "game 1").status() }
      reply = if is_handover { assign(admin(), "game", "dee") } else { replace_token("cy") }
      expect area("retired") == "game 1.0.0"
      reply.status()
    })

    expect statuses == [201, if is_handover { 200 } else { 201 }]
  })
}

test "a retirement that's in the queue respects a handover or a new token" {
  is_handover = each(true, false)
  with_game(team => {
    statuses = each_while_uncommitted(other_promotion, 3, at => match at {
      0 => retire(team.bob, "wget 1").status()
      1 => retire(team.cy, "game 1").status()
      else =>
        (if is_handover { assign(admin(), "game", "dee") } else { replace_token("cy") }).status()
    })

    expect statuses == if is_handover { [201, 403, 200] } else { [201, 401, 201] }
    expect area("retired") == "wget 1.0.0"
  })
}

test "a retirement is saved whole or not at all, whatever fails" {
  set_time_limit(5m)
  with_game(team => {
    reply = simulate(() => retire(team.cy, "game 1"))

    // A retirement runs to its end even if its client has gone, so it may not be over yet.
    if reply.end is not :status(_) { wait(5s) }
    is_retired = area("retired") == "game 1.0.0"
    if reply.end is :status(201) { expect is_retired }
    expect area("stable")
      == if is_retired { "curl 7.0.0, ssl 1.0.0, wget 1.0.0" } else { with_game_1 }
    expect history_size() == if is_retired { 5 } else { 4 }
    expect outcome(retire(team.cy, "game 1"))
      == if is_retired { "409 not_in_stable" } else { "201" }
  })
}
