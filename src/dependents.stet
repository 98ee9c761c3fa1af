// Finds the packages that depend on others, directly or indirectly.
import ./name_index { NameIndex, offers }
import ./releases { Release }

// This holds even if something else would meet the requirement as well.
pub fn depends_on(release: Release, other: Release) -> Bool {
  release.requires.any(need => other.matches(need))
}

// `through` has an item for each package. It's the next package on a shortest way to a start, or
// the package itself for a start, or none if there's no way. `found` has those with a way, nearest
// first.
pub data Walk { through: List<Size?>, found: List<Size> = [] }

pub spec fn Walk.has(self, package: Size) -> Bool {
  package < @through.size and @through[package] is not none
}

spec fn has_dependents_of(walk: Walk, stable: [Release], package: Size) -> Bool {
  package < stable.size and every other in 0..stable.size {
    if depends_on(stable[other], stable[package]) { walk.has(other) }
  }
}

pub fn of(stable: [Release], starts: [Size]) -> Walk {
  proved require every start in starts { start < stable.size }
  claim result.through.size == stable.size
  claim every start in starts { result.has(start) }

  // No dependent is left out, however indirect it is.
  claim every package in 0..stable.size {
    if result.has(package) { has_dependents_of(result, stable, package) }
  }

  claim every package in 0..stable.size {
    if result.has(package) { result.found.has(package) }
  }

  requirers = index_requirers(stable)
  var walk = Walk { through: List.filled(stable.size, none) }, next: Size = 0
  for start in starts { walk.reach(start, start) }

  while next < walk.found.size {
    invariant every package in walk.found[..next] { has_dependents_of(walk, stable, package) }

    walk.reach_dependents(stable, requirers, walk.found[next])
    next += 1
  }

  walk
}

spec fn Walk.is_in_order(self, size: Int) -> Bool {
  @through.size == size
    and (every package in @found { package < size })
    and every package in 0..@through.size {
      if @has(package) { @found.has(package) }
    }
}

spec fn Walk.continues(self, earlier: Walk) -> Bool {
  @is_in_order(earlier.through.size)
    and @found.size >= earlier.found.size
    and (every at in 0..earlier.found.size { @found[at] == earlier.found[at] })
    and every package in 0..@through.size {
      if earlier.has(package) { @has(package) }
    }
}

fn Walk.reach(edit self, package: Size, through: Size) {
  proved require @is_in_order(@through.size)
  claim @continues(old self) and @has(package)

  if @through[package] is not none { return }
  @through[package] = through
  @found.push(package)
}

fn Walk.reach_dependents(edit self, stable: [Release], requirers: NameIndex, package: Size) {
  proved require @is_in_order(stable.size) and package < stable.size
  proved require lists_requirers(requirers, stable)
  claim @continues(old self) and has_dependents_of(self, stable, package)

  others = requirers_of(requirers, stable[package])
  for at, other in others {
    invariant every done in others[..at] {
      done < stable.size and if depends_on(stable[done], stable[package]) { @has(done) }
    }

    if @through[other] is none and depends_on(stable[other], stable[package]) {
      @reach(other, package)
    }
  }
}

// The packages that require one of a release's names, in any range.
fn requirers_of(requirers: NameIndex, release: Release) -> List<Size> {
  claim every name: Text {
    if offers(release, name) {
      every package in requirers.under(name) { result.has(package) }
    }
  }

  var found = copy requirers.under(release.name)
  for name in release.provides { found.extend(requirers.under(name)) }
  found
}

spec fn lists_requirers(index: NameIndex, stable: [Release]) -> Bool {
  every package in 0..stable.size {
    every need in stable[package].requires { index.under(need.name).has(package) }
  }
}

fn index_requirers(stable: [Release]) -> NameIndex {
  claim lists_requirers(result, stable)

  var index = NameIndex()
  for package, release in stable {
    for need in release.requires { index.add(need.name, package) }
  }

  index
}
