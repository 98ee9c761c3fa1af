// Random batches and retirements go through the whole server, beside the slow model.
import random
import tasks
import ../main { with_server }
import ../model
import ../releases { Release }
import ./calls {
  add_maintainer, admin, area, assign, history_size, listed, mirrored, promote, retire,
  upload_release, would_break,
}

with main

fn with_releases(stable: [Release], batch: [Release]) -> List<Release> {
  stable.filter(kept => batch.all(new => new.name != kept.name)) + batch
}

fn broken_names(releases: [Release]) -> List<Text> {
  model.broken(releases).map(at => copy releases[at].name).sorted()
}

// ## One at a time

test "over many random batches, stable changes just as the model says" {
  set_time_limit(2m)
  with_server(() => {
    for package in 0..model.package_count { _ = assign(admin(), "p{package}", "admin") }

    var rng = random.new(4), stable = List<Release>(), allowed = 0
    for round in 0..120 {
      var batch = List<Release>()
      first = rng.below(model.package_count - 1)
      for package in first..=first + rng.below(2) {
        var release = model.any_release(edit rng, package)
        release.version.patch = u64(round)
        expect upload_release(admin(), release).status() == 201
        batch.push(release)
      }

      after = with_releases(stable, batch)
      broken = broken_names(after)
      reply = promote(admin(), batch.map(release => release.label()))
      if broken.is_empty() {
        expect reply.status() == 201
        stable = after
        allowed += 1
      } else {
        count = reply.int_at("would_break.size")
        expect List.filled_by(count, at => reply.text_at("would_break.{at}.package")) == broken
      }

      expect area("stable") == stable.map(release => release.label()).sorted().join(", ")
    }

    expect 20 < allowed < 100
  })
}

test "over many random retirements, just those that break something are refused" {
  set_time_limit(2m)
  with_server(() => {
    for package in 0..model.package_count { _ = assign(admin(), "p{package}", "admin") }

    var rng = random.new(5), stable = List<Release>(), retired = 0, refused = 0
    for round in 0..300 {
      is_retirement = round % 3 == 2 and not stable.is_empty()
      var release = model.any_release(edit rng, rng.below(model.package_count))
      release.version.patch = u64(round)
      if is_retirement {
        release = stable[rng.below(stable.size)]
      } else {
        expect upload_release(admin(), release).status() == 201
      }

      (after, reply) = if is_retirement {
        (stable.filter(kept => kept.name != release.name), retire(admin(), release.label()))
      } else {
        (with_releases(stable, [release]), promote(admin(), [release.label()]))
      }

      broken = broken_names(after)
      if broken.is_empty() {
        expect reply.status() == 201
        stable = after
        retired += Int(is_retirement)
      } else {
        expect would_break(reply) == broken
        refused += Int(is_retirement)
      }

      expect area("stable") == stable.map(it => it.label()).sorted().join(", ")
    }

    expect mirrored() == area("stable") and retired > 30 and refused > 10
  })
}

// ## Several at once

data Attempt { by: Size, batch: List<Release> }

const people: List<Text> = ["ann", "bo", "cy"]

fn labels(releases: [Release], places: [Size], owners: Map<Text, Size>) -> List<Text> {
  places.map(at => "{releases[at].label()} of {people[owners[releases[at].name]]}").sorted()
}

test "batches that are sent at once are answered as if they had come in turn" (seed: u16) {
  set_time_limit(2m)
  with_server(() => {
    clients = people.map(name => add_maintainer(name))
    var rng = random.new(u64(seed))
    var owners = Map<Text, Size>()
    var stable = List<Release>()
    var promoted = 0
    for round in 0..6 {
      // Some packages change hands, and each maintainer uploads a batch of some of theirs.
      var attempts = List.filled_by(people.size, by => Attempt { by, batch: [] })
      for package in 0..model.package_count {
        var release = model.any_release(edit rng, package)
        if round == 0 or rng.below(5) == 0 {
          owners[release.name] = Size(rng.below(people.size))
          _ = assign(admin(), release.name, people[owners[release.name]])
        }

        // The others are left out, and so is a version that was uploaded in an earlier round.
        by = owners[release.name]
        if round == 0 { release.requires.clear() } else if rng.below(2) == 0 { continue }
        if upload_release(clients[by], release).status() == 201 { attempts[by].batch.push(release) }
      }

      attempts.retain(attempt => not attempt.batch.is_empty())
      replies = tasks.map_index(attempts.size, at => {
        promote(clients[attempts[at].by], attempts[at].batch.map(release => release.label()))
      })

      // In the order of the history, each batch that went through left everything installable.
      var states: List<List<Release>> = [stable]
      for _ in 0..replies.count(reply => reply.status() == 201) {
        promoted += 1
        at = replies.find_where(reply => reply.status() == 201 and reply.int_at("id") == promoted)
          else panic("a promotion's id was skipped")
        expect replies[at].text_at("promoted_by") == people[attempts[at].by]
        expect replies[at].int_at("versions.size") == attempts[at].batch.size
        stable = with_releases(stable, attempts[at].batch)
        expect broken_names(stable) == []
        states.push(stable)
      }

      // Each of the others would have broken just what its refusal says, at one of those moments.
      for at, reply in replies {
        if reply.status() == 201 { continue }
        expect reply.status() == 409 and reply.text_at("code") == "would_break"
        expect states.any(state => {
          after = with_releases(state, attempts[at].batch)
          listed(reply, "would_break") == labels(after, model.broken(after), owners)
        })
      }

      expect area("stable") == stable.map(release => release.label()).sorted().join(", ")
      for start, release in stable {
        expect listed(admin().get("/packages/{release.name}/dependents"), "dependents")
          == labels(stable, model.dependents(stable, start)[1..], owners)
      }
    }

    expect history_size() == promoted
  })
}
