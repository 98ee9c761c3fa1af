// A slow version of the rules, written from their words, and random repositories to try it on.
import random
import ./releases { Relation, Release }
import ./versions { Range, Version }

// Only right for numbers below 1,000, which are all that random versions have.
fn rank(version: Version) -> u64 {
  version.major * 1_000_000 + version.minor * 1_000 + version.patch
}

pub fn is_match(release: Release, relation: Relation) -> Bool {
  (number, range) = (rank(release.version), relation.range)
  is_in_range = (range.at_least.map(low => number >= rank(low)) else true)
    and (range.above.map(low => number > rank(low)) else true)
    and (range.at_most.map(high => number <= rank(high)) else true)
    and (range.below.map(high => number < rank(high)) else true)
  relation.name == release.name and is_in_range or release.provides.keys().has(relation.name)
}

fn works(releases: [Release], members: [Int]) -> Bool {
  members.all(a => {
    releases[a].requires.all(need => members.any(b => is_match(releases[b], need)))
      and not releases[a].conflicts.any(
        it => members.any(b => a != b and is_match(releases[b], it))
      )
  })
}

// The positions of the releases that can't be installed, found by trying every subset.
pub fn broken(releases: [Release]) -> List<Size> {
  var left = List.filled_by(releases.size, at => Size(at))
  for subset in 0..(1 << releases.size) {
    members = List.filled_by(releases.size, at => at).filter(at => (subset >> at) & 1 == 1)
    if left.any(at => members.has(at)) and works(releases, members) {
      left.retain(at => not members.has(at))
    }
  }

  left
}

// The position of `start`, and then those of its dependents, found by repeated passes over every
// pair.
pub fn dependents(releases: [Release], start: Size) -> List<Size> {
  var found: List<Size> = [start]
  for _ in releases {
    for at, candidate in releases {
      if found.any(known => candidate.requires.any(need => is_match(releases[known], need))) {
        found.push_unique(at)
      }
    }
  }

  found
}

// The names of the packages that match a relation.
fn matching(releases: [Release], relation: Relation) -> Set<Text> {
  Set.of(releases.filter(release => is_match(release, relation)).map(release => copy release.name))
}

// Compares packages by name, and tries every pair of relations.
pub fn is_drop_in(before: [Release], after: [Release]) -> Bool {
  after.all(now => {
    was = before.first_where(release => release.name == now.name) else return false
    was.provides == now.provides
      and now.requires.all(need => was.requires.any(earlier => {
        earlier.name == need.name and matching(after, need).has_all(matching(before, earlier))
      }))
      and now.conflicts.all(conflict => was.conflicts.any(earlier => {
        earlier.name == conflict.name
          and matching(after, conflict)
            .all(name => name == now.name or matching(before, earlier).has(name))
      }))
  })
}

pub const package_count = 8

fn any_virtual_name(edit rng: random.Rng) -> Text { "virtual{rng.below(3)}" }

fn any_name(edit rng: random.Rng, percent_virtual: Int) -> Text {
  if rng.below(100) < percent_virtual { return any_virtual_name(edit rng) }
  "p{rng.below(package_count)}"
}

// There are few, so that a version is often just at a bound. As text, 10 would come before 9.
fn any_version(edit rng: random.Rng) -> Version {
  Version { major: u64(1 + rng.below(3)), minor: u64(9 + rng.below(2)), patch: u64(rng.below(2)) }
}

fn any_relation(edit rng: random.Rng, percent_virtual: Int) -> Relation {
  var range = Range {}
  if rng.below(12) == 0 { range.at_least = any_version(edit rng) }
  if rng.below(12) == 0 { range.above = any_version(edit rng) }
  if rng.below(20) == 0 { range.at_most = any_version(edit rng) }
  if rng.below(20) == 0 { range.below = any_version(edit rng) }
  Relation { name: any_name(edit rng, percent_virtual), range }
}

pub fn any_release(edit rng: random.Rng, package: Int) -> Release {
  var release = Release { name: "p{package}", version: any_version(edit rng) }
  for _ in 0..rng.below(3) { release.requires.push(any_relation(edit rng, 60)) }
  for _ in 0..rng.below(3) { release.conflicts.push(any_relation(edit rng, 20)) }
  for _ in 0..rng.below(3) { release.provides.add(any_name(edit rng, 90)) }
  release
}

// Each relation is left out, kept or repeated, in any order, and some get another range.
fn any_revision(edit rng: random.Rng, relations: [Relation]) -> List<Relation> {
  var revised = List<Relation>()
  for relation in relations {
    for _ in 0..rng.below(4) {
      range = if rng.below(2) == 0 { any_relation(edit rng, 0).range } else { relation.range }
      revised.push(Relation { name: relation.name, range })
    }
  }

  if rng.below(8) == 0 { revised.push(any_relation(edit rng, 20)) }
  rng.shuffle(edit revised)
  revised
}

// Another version of a release, which is often a drop-in or nearly one.
pub fn any_successor(edit rng: random.Rng, release: Release) -> Release {
  var next = Release {
    ..release,
    version: any_version(edit rng),
    requires: any_revision(edit rng, release.requires),
    conflicts: any_revision(edit rng, release.conflicts),
  }

  if rng.below(20) == 0 { next.provides.clear() }
  if rng.below(20) == 0 { next.provides.add(any_name(edit rng, 50)) }
  next
}

pub fn any_repository(edit rng: random.Rng) -> List<Release> {
  var releases = List<Release>()
  for package in 0..package_count { releases.push(any_release(edit rng, package)) }
  releases
}

// A puzzle that has no solution, and that takes this kind of search exponentially long. "loft"
// needs a hole for each pigeon, and there's one pigeon too many. It's the last release.
pub fn pigeonholes(holes: Int) -> List<Release> {
  version = Version { major: 1 }
  var releases = List<Release>(), loft = Release { name: "loft", version }
  for pigeon in 0..=holes {
    loft.requires.push(Relation { name: "pigeon{pigeon}" })
    for hole in 0..holes {
      releases.push(Release {
        name: "pigeon{pigeon}-in-{hole}",
        version,
        conflicts: [Relation { name: "hole{hole}" }],
        provides: Set.of(["pigeon{pigeon}", "hole{hole}"]),
      })
    }
  }

  releases + [loft]
}
