// A slow version of the rules, written from SPEC.md alone, and random repositories to try it on.
import random
import ./releases { Relation, Release }
import ./versions { Range, Version }

// Random versions differ only in their first number.
pub fn is_match(release: Release, relation: Relation) -> Bool {
  (number, range) = (release.version.major, relation.range)
  is_in_range = (range.at_least is none or range.at_least?.major is some(low) and number >= low)
    and (range.below is none or range.below?.major is some(high) and number < high)
  relation.name == release.name and is_in_range or release.provides.keys().has(relation.name)
}

fn works(releases: [Release], members: [Int]) -> Bool {
  members.all(a => {
    releases[a].requires.all(need => members.any(b => is_match(releases[b], need)))
      and not releases[a].conflicts.any(
        it => members.any(b => a != b and is_match(releases[b], it))
      )
  })
}

// The positions of the releases that can't be installed, found by trying every subset.
pub fn broken(releases: [Release]) -> List<Size> {
  var left = List.filled_by(releases.size, at => Size(at))
  for subset in 0..(1 << releases.size) {
    members = List.filled_by(releases.size, at => at).filter(at => (subset >> at) & 1 == 1)
    if left.any(at => members.has(at)) and works(releases, members) {
      left.retain(at => not members.has(at))
    }
  }

  left
}

pub const package_count = 8

fn any_virtual_name(edit rng: random.Rng) -> Text { "virtual{rng.below(3)}" }

fn any_name(edit rng: random.Rng, percent_virtual: Int) -> Text {
  if rng.below(100) < percent_virtual { return any_virtual_name(edit rng) }
  "p{rng.below(package_count)}"
}

fn any_version(edit rng: random.Rng) -> Version { Version { major: u64(1 + rng.below(3)) } }

fn any_relation(edit rng: random.Rng, percent_virtual: Int) -> Relation {
  var range = Range {}
  if rng.below(6) == 0 { range.at_least = any_version(edit rng) }
  if rng.below(10) == 0 { range.below = any_version(edit rng) }
  Relation { name: any_name(edit rng, percent_virtual), range }
}

pub fn any_release(edit rng: random.Rng, package: Int) -> Release {
  var release = Release { name: "p{package}", version: any_version(edit rng) }
  for _ in 0..rng.below(3) { release.requires.push(any_relation(edit rng, 60)) }
  for _ in 0..rng.below(3) { release.conflicts.push(any_relation(edit rng, 20)) }
  for _ in 0..rng.below(3) { release.provides.add(any_name(edit rng, 90)) }
  release
}

pub fn any_repository(edit rng: random.Rng) -> List<Release> {
  var releases = List<Release>()
  for package in 0..package_count { releases.push(any_release(edit rng, package)) }
  releases
}

// A puzzle that has no solution, and that takes this kind of search exponentially long. "loft"
// needs a hole for each pigeon, and there's one pigeon too many. It's the last release.
pub fn pigeonholes(holes: Int) -> List<Release> {
  version = Version { major: 1 }
  var releases = List<Release>(), loft = Release { name: "loft", version }
  for pigeon in 0..=holes {
    loft.requires.push(Relation { name: "pigeon{pigeon}" })
    for hole in 0..holes {
      releases.push(Release {
        name: "pigeon{pigeon}-in-{hole}",
        version,
        conflicts: [Relation { name: "hole{hole}" }],
        provides: Set.of(["pigeon{pigeon}", "hole{hole}"]),
      })
    }
  }

  releases + [loft]
}
