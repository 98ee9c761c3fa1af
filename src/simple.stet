// Defines the packages that the search is proved not to give up on. No search can promise that of
// every package, since installability is NP-complete. Only claims use this.
import ./name_index { offers }
import ./releases { Relation, Release }

// Nothing that the package could pull in has a conflict, or a requirement that nothing meets.
pub spec fn is_simple(stable: [Release], package: Size) -> Bool {
  opaque
  any group: List<Size> { group.has(package) and is_simple_group(stable, group) }
}

spec fn is_simple_group(stable: [Release], group: [Size]) -> Bool {
  every package in group {
    package < stable.size
      and stable[package].conflicts.is_empty()
      and every need in stable[package].requires {
        (any other in 0..stable.size { stable[other].matches(need) })
          and every other in 0..stable.size {
            if stable[other].matches(need) { group.has(other) }
          }
      }
  }
}

pub proof fn needs_only_simple_ones(stable: [Release], package: Size) {
  require is_simple(stable, package)
  claim package < stable.size and stable[package].conflicts.is_empty()
  claim every need in stable[package].requires {
    any other in 0..stable.size { stable[other].matches(need) }
  }

  claim every need in stable[package].requires {
    every other in 0..stable.size {
      if stable[other].matches(need) { is_simple(stable, other) }
    }
  }
}

// This shows that `is_simple` doesn't ask the impossible.
pub proof fn all_may_be_simple(stable: [Release], everything: List<Size>) {
  require every package: Size { everything.has(package) == (package < stable.size) }
  require every release in stable {
    release.conflicts.is_empty() and every need in release.requires {
      any other in stable { other.matches(need) }
    }
  }

  claim every package in everything { is_simple(stable, package) }
}

// A budget that's enough for any number of simple packages. It allows a few steps for each package,
// virtual name and requirement, and two more for each package that has a requirement's name.
pub spec fn enough_steps(stable: [Release]) -> Int {
  stable.sum(release => steps_to_choose(release) + steps_to_meet(stable, release.requires))
}

pub spec fn steps_to_choose(release: Release) -> Int { 1 + release.provides.size }

pub spec fn steps_to_meet(stable: [Release], needs: [Relation]) -> Int {
  claim result >= 1

  1 + needs.sum(need => 1 + 2 * offer_count(stable, need.name))
}

pub spec fn offer_count(stable: [Release], name: Str) -> Int {
  claim result >= 0

  stable.count(release => offers(release, name))
}
