// These tests run the real server beside an empty database, on a simulated network and clock.
import random
import sql
import tasks
import server/access_test { Customer }
import server/db { Schema }
import server/test_db
import ./model
import ./releases { Release }
import ./scenes/by_hand { adding_entry, adding_move, at_once, run_sql, storing_token, taking_turn }
import ./scenes/calls {
  add_maintainer, admin, approve, approvers, area, assign, cancel, history_size, listed, mirrored,
  not_approved, opened, promote, promote_proposal, proposal, proposal_ids, replace_token, retire,
  upload, upload_release, waiting_for, with_new_token, with_token, withdraw, would_break,
}
import ./scenes/setups { maintainer_of }

with main

// ## Accounts

test "a second token that an older build gave admin stops working" {
  (second, anns) = ("a".repeat(43), "b".repeat(43))
  inserts: List<Sql> = [
    "insert into account (name, role) values ('ann', 'maintainer')",
    storing_token("ann", anns),
    storing_token("admin", second),
  ]

  test_db.run(main, database.Migrations.steps[..20], inserts: inserts, () => {
    expect with_token("ann", anns).get("/packages").status() == 200
    expect admin().get("/packages").status() == 200
    expect with_token("thief", second).get("/packages").status() == 401

    // An older copy that shares the database won't find it either. It could still save another.
    expect test_db.rows("select token_hash::text from account where name = 'admin'") == [[none]]
    expect run_sql(storing_token("admin", second)) == 1
    expect with_token("thief", second).get("/packages").status() == 401
  })
}

// ## Proposals

test "proposals that an older build saved wait for the same people" {
  inserts: List<Sql> = [
    "insert into account (name, role) values ('ann', 'maintainer'), ('bob', 'maintainer')",
    "insert into package (name, maintainer_id) values ('a', 2), ('b', 3), ('c', 3)",
    """
      insert into version (package_id, number, area, uploaded_by)
      select id, '1.0.0', 'testing', maintainer_id from package order by id
      """,
    """
      with made as (insert into proposal (opened_by) values (2), (2), (2))
      insert into proposed_version (proposal_id, version_id, approved_by)
      values (1, 1, 2), (1, 2, 3), (1, 3, null), (2, 1, 2), (2, 2, 3), (3, 1, 2), (3, 2, null)
      """,
    "update proposal set state = 'cancelled' where id = 3",
  ]

  test_db.run(main, database.Migrations.steps[..42], inserts: inserts, () => {
    expect [1, 2, 3].map(id => waiting_for(proposal(id)).join(" ")) == ["bob", "", ""]
    expect proposal_ids("waiting_for=bob") == [1] and proposal_ids("waiting_for=ann") == []

    expect replace_token("ann").status() == 201 and proposal_ids("waiting_for=ann") == [1, 2]
    expect [1, 2, 3].map(id => approvers(proposal(id)).join(" ")) == ["- bob -", "- bob", "ann -"]
    expect assign(admin(), "c", "ann").status() == 200 and proposal_ids("waiting_for=bob") == []
  })
}

// ## Retirements

test "a version that an older build promoted can be retired" {
  inserts: List<Sql> = [
    "insert into package (name, maintainer_id) values ('lib', 1)",
    at_once([
      taking_turn(1),
      adding_entry(1),
      adding_move(1, 1),
      "insert into version (package_id, number, area, uploaded_by) values (1, '1.0.0', 'stable', 1)",
    ]),
  ]

  test_db.run(main, database.Migrations.steps[..33], inserts: inserts, () => {
    expect mirrored() == "lib 1.0.0"
    expect retire(admin(), "lib 1").int_at("id") == 2 and mirrored() == "" and area("stable") == ""
  })
}

// ## The whole server

test "over many random batches, stable changes just as the model says" {
  set_time_limit(2m)
  with_server(() => {
    for package in 0..model.package_count { _ = assign(admin(), "p{package}", "admin") }

    var rng = random.new(4), stable = List<Release>(), allowed = 0
    for round in 0..120 {
      var batch = List<Release>()
      first = rng.below(model.package_count - 1)
      for package in first..=first + rng.below(2) {
        var release = model.any_release(edit rng, package)
        release.version.patch = u64(round)
        expect upload_release(admin(), release).status() == 201
        batch.push(release)
      }

      after = with_releases(stable, batch)
      broken = broken_names(after)
      reply = promote(admin(), batch.map(release => release.label()))
      if broken.is_empty() {
        expect reply.status() == 201
        stable = after
        allowed += 1
      } else {
        count = reply.int_at("would_break.size")
        expect List.filled_by(count, at => reply.text_at("would_break.{at}.package")) == broken
      }

      expect area("stable") == stable.map(release => release.label()).sorted().join(", ")
    }

    expect 20 < allowed < 100
  })
}

data Attempt { by: Size, batch: List<Release> }

fn with_releases(stable: [Release], batch: [Release]) -> List<Release> {
  stable.filter(kept => batch.all(new => new.name != kept.name)) + batch
}

fn broken_names(releases: [Release]) -> List<Text> {
  model.broken(releases).map(at => copy releases[at].name).sorted()
}

const people: List<Text> = ["ann", "bo", "cy"]

fn labels(releases: [Release], places: [Size], owners: Map<Text, Size>) -> List<Text> {
  places.map(at => "{releases[at].label()} of {people[owners[releases[at].name]]}").sorted()
}

test "batches that are sent at once are answered as if they had come in turn" (seed: u16) {
  set_time_limit(2m)
  with_server(() => {
    clients = people.map(name => add_maintainer(name))
    var rng = random.new(u64(seed))
    var owners = Map<Text, Size>()
    var stable = List<Release>()
    var promoted = 0
    for round in 0..6 {
      // Some packages change hands, and each maintainer uploads a batch of some of theirs.
      var attempts = List.filled_by(people.size, by => Attempt { by, batch: [] })
      for package in 0..model.package_count {
        var release = model.any_release(edit rng, package)
        if round == 0 or rng.below(5) == 0 {
          owners[release.name] = Size(rng.below(people.size))
          _ = assign(admin(), release.name, people[owners[release.name]])
        }

        // The others are left out, and so is a version that was uploaded in an earlier round.
        by = owners[release.name]
        if round == 0 { release.requires.clear() } else if rng.below(2) == 0 { continue }
        if upload_release(clients[by], release).status() == 201 { attempts[by].batch.push(release) }
      }

      attempts.retain(attempt => not attempt.batch.is_empty())
      replies = tasks.map_index(attempts.size, at => {
        promote(clients[attempts[at].by], attempts[at].batch.map(release => release.label()))
      })

      // In the order of the history, each batch that went through left everything installable.
      var states: List<List<Release>> = [stable]
      for _ in 0..replies.count(reply => reply.status() == 201) {
        promoted += 1
        at = replies.find_where(reply => reply.status() == 201 and reply.int_at("id") == promoted)
          else panic("a promotion's id was skipped")
        expect replies[at].text_at("promoted_by") == people[attempts[at].by]
        expect replies[at].int_at("versions.size") == attempts[at].batch.size
        stable = with_releases(stable, attempts[at].batch)
        expect broken_names(stable) == []
        states.push(stable)
      }

      // Each of the others would have broken just what its refusal says, at one of those moments.
      for at, reply in replies {
        if reply.status() == 201 { continue }
        expect reply.status() == 409 and reply.text_at("code") == "would_break"
        expect states.any(state => {
          after = with_releases(state, attempts[at].batch)
          listed(reply, "would_break") == labels(after, model.broken(after), owners)
        })
      }

      expect area("stable") == stable.map(release => release.label()).sorted().join(", ")
      for start, release in stable {
        expect listed(admin().get("/packages/{release.name}/dependents"), "dependents")
          == labels(stable, model.dependents(stable, start)[1..], owners)
      }
    }

    expect history_size() == promoted
  })
}

test "over many random retirements, just those that break something are refused" {
  set_time_limit(2m)
  with_server(() => {
    for package in 0..model.package_count { _ = assign(admin(), "p{package}", "admin") }

    var rng = random.new(5), stable = List<Release>(), retired = 0, refused = 0
    for round in 0..300 {
      is_retirement = round % 3 == 2 and not stable.is_empty()
      var release = model.any_release(edit rng, rng.below(model.package_count))
      release.version.patch = u64(round)
      if is_retirement {
        release = stable[rng.below(stable.size)]
      } else {
        expect upload_release(admin(), release).status() == 201
      }

      (after, reply) = if is_retirement {
        (stable.filter(kept => kept.name != release.name), retire(admin(), release.label()))
      } else {
        (with_releases(stable, [release]), promote(admin(), [release.label()]))
      }

      broken = broken_names(after)
      if broken.is_empty() {
        expect reply.status() == 201
        stable = after
        retired += Int(is_retirement)
      } else {
        expect would_break(reply) == broken
        refused += Int(is_retirement)
      }

      expect area("stable") == stable.map(it => it.label()).sorted().join(", ")
    }

    expect mirrored() == area("stable") and retired > 30 and refused > 10
  })
}

// A slow model of a proposal, from README.md's words. Each version is its package's next one, and
// `approvers` has an item for each of `packages`, which is "-" if nobody has approved it.
data Paper { packages: List<Size>, approvers: List<Text>, state: Text = "open" }

// `owners` and `numbers` have each package's maintainer and its next version.
data Desk { owners: List<Text>, numbers: List<Int>, papers: List<Paper> = [] }

fn Desk.items(self, packages: [Size]) -> List<Text> { packages.map(at => "p{at} {@numbers[at]}") }

fn Desk.awaited(self, paper: Paper) -> List<Text> {
  var names = List<Text>()
  for at, package in paper.packages {
    if paper.state == "open" and paper.approvers[at] == "-" { names.push_unique(@owners[package]) }
  }

  names.sorted()
}

// Ends the approvals in open proposals that `is_ended` picks, by their package and their approver.
fn Desk.end_approvals(edit self, is_ended: fn(Size, Str) -> Bool) {
  for edit paper in @papers {
    for at, package in paper.packages {
      if paper.state == "open" and is_ended(package, paper.approvers[at]) {
        paper.approvers[at] = "-"
      }
    }
  }
}

fn Desk.expect_shown(self) {
  page = admin().get("/proposals")
  for at, paper in @papers {
    shown = proposal(at + 1)
    expect shown.text_at("state") == paper.state and approvers(shown) == paper.approvers
    expect waiting_for(shown) == @awaited(paper)
    expect page.json_at("items.{at}.waiting_for") == shown.json_at("waiting_for")
  }

  for name in people {
    ids = List.filled_by(@papers.size, at => at + 1)
    expect proposal_ids("waiting_for={name}")
      == ids.filter(id => @awaited(@papers[id - 1]).has(name))
  }
}

test "over many random steps, approvals and whom they wait for are as the model says" {
  set_time_limit(5m)
  seed = each(0..6)
  with_server(() => {
    var rng = random.new(u64(seed))
    var clients = Map.of(people, name => (copy name, add_maintainer(name)))
    var desk = Desk {
      owners: List.filled_by(5, at => copy people[at % 3]),
      numbers: List.filled(5, 1),
    }

    for at, owner in desk.owners {
      _ = assign(admin(), "p{at}", owner)
      expect upload(clients[owner], "p{at} 1").status() == 201
    }

    for _ in 0..80 {
      (step, name, package) = (rng.below(14), people[rng.below(3)], Size(rng.below(5)))
      open_ids = List
        .filled_by(desk.papers.size, at => at + 1)
        .filter(id => desk.papers[id - 1].state == "open")
      if open_ids.size < 3 {
        packages =
          List.filled_by(5, at => Size(at)).filter(at => at == package or rng.below(3) == 0)
        _ = opened(clients[desk.owners[package]], desk.items(packages))
        desk.papers.push(Paper { packages, approvers: List.filled(packages.size, "-") })
        continue
      }

      id = open_ids[rng.below(open_ids.size)]
      paper = copy desk.papers[id - 1]
      member = copy desk.owners[paper.packages[rng.below(paper.packages.size)]]
      match step {
        0..=6 => {
          reply = if step == 0 {
            withdraw(clients[member], id)
          } else {
            approve(clients[member], id)
          }

          expect reply.status() == 200
          for at, own in paper.packages {
            if desk.owners[own] != member { continue }
            desk.papers[id - 1].approvers[at] = if step == 0 { "-" } else { member }
          }
        }
        7 | 8 => {
          expect assign(admin(), "p{package}", name).status() == 200
          if desk.owners[package] != name { desk.end_approvals((at, _) => at == package) }
          desk.owners[package] = name
        }
        9 | 10 => {
          clients[name] = with_new_token(name)
          desk.end_approvals((_, approver) => approver == name)
        }
        11 => {
          expect cancel(admin(), id).status() == 200
          desk.papers[id - 1].state = "cancelled"
        }
        else => {
          reply = promote_proposal(clients[member], id)
          if not desk.awaited(paper).is_empty() {
            expect not_approved(reply) == desk.awaited(paper)
            continue
          }

          expect reply.status() == 201 and approvers(reply) == paper.approvers
          desk.papers[id - 1].state = "promoted"
          for edit other in desk.papers {
            if other.state == "open" and other.packages.any(at => paper.packages.has(at)) {
              other.state = "stale"
            }
          }

          for at in paper.packages {
            desk.numbers[at] += 1
            expect upload(clients[desk.owners[at]], desk.items([at])[0]).status() == 201
          }
        }
      }

      desk.expect_shown()
    }
  })
}

fn set_up_maintainer(name: Str) -> Customer {
  client = maintainer_of(name, [
    "{name}-lib 1",
    "{name}-app 1, requires {name}-lib",
    "{name}-app 2",
    "{name}-tool 1",
    "{name}-tool 2",
    "{name}-old 1",
  ])
  rival = maintainer_of("rival-of-{name}", ["rival-{name} 1", "rival-{name} 2"])
  _ = promote(client, ["{name}-lib 1", "{name}-app 1"])
  _ = promote(rival, ["rival-{name} 1"])
  _ = promote(client, ["{name}-old 1"])
  _ = retire(client, "{name}-old 1")
  _ = client.get("/promotions?after={client.get("/promotions?limit=1").text_at("next")}")

  // The rival has approved a proposal of their own, but not the one that they share.
  own = opened(client, ["{name}-tool 1"])
  _ = approve(client, own)
  _ = promote_proposal(client, own)
  _ = approve(rival, opened(rival, ["rival-{name} 2"]))
  _ = approve(client, opened(client, ["{name}-tool 2", "rival-{name} 2"]))
  dropped = opened(client, ["{name}-app 2"])
  _ = withdraw(client, dropped)
  _ = cancel(client, dropped)
  _ = client.get("/proposals?after={client.get("/proposals?limit=1").text_at("next")}")
  _ = admin().get("/accounts?after={admin().get("/accounts?limit=1").text_at("next")}")
  _ = client.get("/packages/{name}-lib/dependents")
  _ = client.get("/packages/{name}-lib/versions/1")
  Customer {
    people: [client],
    staff: [admin()],
    refused: [(client, "GET /accounts"), (client, "POST /accounts/*"), (client, "PUT /packages/*")],
    never_changes: [
      ([client], "select id, name, role, token_hash::text from account"),
      ([client], "select * from package"),
      (
        [client],
        "select proposed_version.* from proposed_version join account on account.id = approved_by where name <> {name}",
      ),
      (
        [client],
        "select version.* from version join package on package.id = package_id where name not like {name} || '-%'",
      ),
    ],
  }
}

// This finds each route by itself, including any that's added later. Everyone may read everything
// but the accounts.
test "no route lets a maintainer change accounts, ownership or another's package" {
  set_time_limit(5m)
  access_test.run(with_server, set_up_maintainer, [:shared("/*")], read_rows: test_db.rows)
}
