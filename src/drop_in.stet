// A drop-in is a change to stable that every installation survives, with its packages upgraded. A
// package has the same position before and after.
import ./installs { is_installable }
import ./releases { Relation, Release, has_each_name_once, is_index_of }

pub spec fn is_drop_in(before: [Release], after: [Release]) -> Bool {
  offers_the_same(before, after) and every package in 0..after.size {
    requires_no_more(before, after, package) and conflicts_no_more(before, after, package)
  }
}

// No package is new, and each provides the names that it did.
spec fn offers_the_same(before: [Release], after: [Release]) -> Bool {
  before.size == after.size and every package in 0..after.size {
    after[package].name == before[package].name
      and after[package].provides == before[package].provides
  }
}

// Each requirement is on a name that the package required before, and is met by every package that
// met that earlier requirement.
spec fn requires_no_more(before: [Release], after: [Release], package: Size) -> Bool {
  package < before.size and before.size == after.size and every need in after[package].requires {
    any earlier in before[package].requires {
      earlier.name == need.name and every other in 0..after.size {
        if before[other].matches(earlier) { after[other].matches(need) }
      }
    }
  }
}

// Each conflict is with a name that the package conflicted with before, and matches only packages
// that the earlier conflict matched. A package never conflicts with itself.
spec fn conflicts_no_more(before: [Release], after: [Release], package: Size) -> Bool {
  package < before.size
    and before.size == after.size
    and every conflict in after[package].conflicts {
      any earlier in before[package].conflicts {
        earlier.name == conflict.name and every other in 0..after.size {
          if other != package and after[other].matches(conflict) { before[other].matches(earlier) }
        }
      }
    }
}

// Whether the change is a drop-in. Takes time in proportion to stable's relations.
pub fn applies(before: [Release], after: [Release]) -> Bool {
  claim result == (has_each_name_once(before) and is_drop_in(before, after))

  // A drop-in breaks nothing.
  claim every package in 0..after.size {
    if result and is_installable(before, package) { is_installable(after, package) }
  }

  if before.size != after.size { return false }
  var places = Map<Str, Size>()
  for package, release in before {
    invariant is_index_of(places, before[..package]) and has_each_name_once(before[..package])

    if after[package].name != release.name or places.has(release.name) { return false }
    if after[package].provides != release.provides { return false }
    places[release.name] = package
  }

  for package in 0..after.size {
    if needs_more(before, after, places, package) or bars_more(before, after, places, package) {
      return false
    }
  }

  true
}

spec fn are_comparable(before: [Release], after: [Release], places: Map<Str, Size>) -> Bool {
  offers_the_same(before, after) and has_each_name_once(before) and is_index_of(places, before)
}

// Whatever provides a name matches every relation on it, before and after. So two relations on one
// name can only differ over its namesake, which is the package that has that name.
fn matches_namesake(stable: [Release], places: Map<Str, Size>, relation: Relation) -> Bool {
  places.get(relation.name) is some(namesake) and stable[namesake].matches(relation)
}

// Each relation's name, and whether its namesake matches it. A package can have thousands of
// relations on one name, so comparing them in pairs would be too slow.
fn summarize(stable: [Release], places: Map<Str, Size>, relations: [Relation]) -> Set<(Str, Bool)> {
  Set.of(relations.map(relation => (relation.name[..], matches_namesake(stable, places, relation))))
}

fn needs_more(before: [Release], after: [Release], places: Map<Str, Size>, package: Size) -> Bool {
  proved require are_comparable(before, after, places) and package < after.size
  claim result == not requires_no_more(before, after, package)

  earlier = summarize(before, places, before[package].requires)
  for need in after[package].requires {
    is_met = matches_namesake(after, places, need)
    if not (earlier.has((need.name, is_met)) or earlier.has((need.name, false))) { return true }
  }

  false
}

fn bars_more(before: [Release], after: [Release], places: Map<Str, Size>, package: Size) -> Bool {
  proved require are_comparable(before, after, places) and package < after.size
  claim result == not conflicts_no_more(before, after, package)

  earlier = summarize(before, places, before[package].conflicts)
  for conflict in after[package].conflicts {
    is_barred = conflict.name != after[package].name and matches_namesake(after, places, conflict)
    if not (earlier.has((conflict.name, is_barred)) or earlier.has((conflict.name, true))) {
      return true
    }
  }

  false
}
