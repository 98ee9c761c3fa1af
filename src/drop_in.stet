// A drop-in is a change to stable that every installation survives, with its packages upgraded. A
// package has the same position before and after.
import ./releases { Relation, Release }

pub spec fn is_drop_in(before: [Release], after: [Release]) -> Bool {
  offers_the_same(before, after) and every package in 0..after.size {
    requires_no_more(before, after, package) and conflicts_no_more(before, after, package)
  }
}

// No package is new, and each provides the names that it did.
spec fn offers_the_same(before: [Release], after: [Release]) -> Bool {
  before.size == after.size and every package in 0..after.size {
    after[package].name == before[package].name
      and after[package].provides == before[package].provides
  }
}

// Each requirement is on a name that the package required before, and is met by every package that
// met that earlier requirement.
spec fn requires_no_more(before: [Release], after: [Release], package: Size) -> Bool {
  package < before.size and before.size == after.size and every need in after[package].requires {
    any earlier in before[package].requires {
      earlier.name == need.name and every other in 0..after.size {
        if before[other].matches(earlier) { after[other].matches(need) }
      }
    }
  }
}

// Each conflict is with a name that the package conflicted with before, and matches only packages
// that the earlier conflict matched. A package never conflicts with itself.
spec fn conflicts_no_more(before: [Release], after: [Release], package: Size) -> Bool {
  package < before.size
    and before.size == after.size
    and every conflict in after[package].conflicts {
      any earlier in before[package].conflicts {
        earlier.name == conflict.name and every other in 0..after.size {
          if other != package and after[other].matches(conflict) { before[other].matches(earlier) }
        }
      }
    }
}
