// One version of a package, and how it relates to other packages.
import json { Json }
import sql { Row }
import ./names { Name }
import ./versions { Range, Version }

// What a release requires or conflicts with. `name` is a package's name or a virtual one.
pub data Relation { name: Name, range: Range = Range {} }
pub Relation is Json
pub Relation is Row

pub data Release {
  name: Text,
  version: Version,
  requires: List<Relation> = [],
  conflicts: List<Relation> = [],
  provides: Set<Text> = Set(),
}

// One requirement in a list of releases. `requirement` is a position in the package's `requires`.
pub data Need { package: Size, requirement: Size }

// Whether this release meets that requirement, or is what that conflict is with. A provided name
// has no version, so it matches any range.
pub fn Release.matches(self, relation: Relation) -> Bool {
  // A virtual name satisfies anything that requires it.
  claim if @provides.has(relation.name) { result }

  // Otherwise only the package of that name will do, and just if its version is in the range.
  claim if not @provides.has(relation.name) {
    if @name == relation.name { result == relation.range.has(@version) } else { not result }
  }

  @provides.has(relation.name) or (@name == relation.name and relation.range.has(@version))
}

pub spec fn has_each_name_once(releases: [Release]) -> Bool {
  every j in 0..releases.size {
    every i in 0..j { releases[i].name != releases[j].name }
  }
}

pub spec fn is_index_of(places: Map<Str, Size>, releases: [Release]) -> Bool {
  (every release in releases { places.has(release.name) })
    and every name, at in places { at < releases.size and releases[at].name == name }
}

// Their requirements, conflicts and virtual names, in all.
pub fn relation_count(releases: [Release]) -> Int {
  releases.sum(release => release.requires.size + release.conflicts.size + release.provides.size)
}

// Such as "lib 1.4.0".
pub fn Release.label(self) -> Text { "{@name} {@version}" }

// Such as "lib >= 1.2.0 and < 2.0.0".
pub fn Relation.label(self) -> Text {
  bounds = @range.bounds_in_words()
  if bounds.is_empty() { copy @name } else { "{@name} {bounds.join(" and ")}" }
}
