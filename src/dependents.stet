// Finds the packages that depend on others, directly or indirectly.
import ./name_index { NameIndex, offers }
import ./releases { Release }

// This holds even if something else would meet the requirement as well.
pub fn depends_on(release: Release, other: Release) -> Bool {
  claim result == any need in release.requires { other.matches(need) }

  release.requires.any(need => other.matches(need))
}

// The package is one of `starts`, or depends on one of them, directly or indirectly.
pub spec fn leads_to(stable: [Release], package: Size, starts: [Size]) -> Bool {
  any hops: Size { leads_in(stable, package, starts, hops) }
}

spec fn leads_in(stable: [Release], package: Size, starts: [Size], hops: Int) -> Bool {
  decreases max(hops, 0)

  if package >= stable.size { return false }
  if hops <= 0 { return starts.has(package) }
  any next in 0..stable.size {
    depends_on(stable[package], stable[next]) and leads_in(stable, next, starts, hops - 1)
  }
}

// `through` has an item for each package. It's the next package on a shortest way to a start, or
// the package itself for a start, or none if there's no way. `found` has those with a way, nearest
// first.
pub data Walk { through: List<Size?>, found: List<Size> = [] }

pub spec fn Walk.has(self, package: Size) -> Bool {
  package < @through.size and @through[package] is not none
}

spec fn has_dependents_of(walk: Walk, stable: [Release], package: Size) -> Bool {
  package < stable.size and every other in 0..stable.size {
    if depends_on(stable[other], stable[package]) { walk.has(other) }
  }
}

// `next` is a step from the package toward a start, and is itself a start if any step could be.
pub spec fn is_way(stable: [Release], starts: [Size], package: Size, next: Size) -> Bool {
  if starts.has(package) { return next == package }
  package < stable.size
    and next < stable.size
    and next != package
    and depends_on(stable[package], stable[next])
    and leads_to(stable, next, starts)
    and starts.has(next) == any start in starts {
      start < stable.size and depends_on(stable[package], stable[start])
    }
}

pub fn of(stable: [Release], starts: [Size]) -> Walk {
  proved require every start in starts { start < stable.size }
  claim result.through.size == stable.size
  claim every start in starts { result.has(start) }

  // No dependent is left out, however indirect it is.
  claim every package in 0..stable.size {
    if result.has(package) { has_dependents_of(result, stable, package) }
  }

  // It finds the starts and their dependents, and nothing else.
  claim every package in 0..stable.size { result.has(package) == leads_to(stable, package, starts) }

  // `found` lists just those, once each.
  claim result.is_in_order(stable.size)

  claim every package, through in result.through {
    if through is some(next) { is_way(stable, starts, package, next) }
  }

  requirers = index_requirers(stable)
  var walk = Walk { through: List.filled(stable.size, none) }, next: Size = 0
  for start in starts {
    invariant every package in walk.found {
      starts.has(package) and walk.through[package] == package
    }

    walk.reach(start, start)
  }

  spec start_count = walk.found.size
  while next < walk.found.size {
    invariant walk.is_in_order(stable.size) and next <= walk.found.size
    invariant every start in starts { walk.found[..start_count].has(start) }
    invariant every package in walk.found[..next] { has_dependents_of(walk, stable, package) }
    invariant every at, package in walk.found {
      any hops in 0..=at { leads_in(stable, package, starts, hops) }
    }

    invariant every package, through in walk.through {
      if through is some(step) { is_way(stable, starts, package, step) }
    }

    spec earlier = walk
    spec from = walk.found[next]
    walk.reach_dependents(stable, requirers, walk.found[next])
    prove leads_to(stable, from, starts)
    prove every at in earlier.found.size..walk.found.size {
      any hops in 0..=at { leads_in(stable, walk.found[at], starts, hops) }
    } by {
      one_hop_more(stable, starts, walk.found[at], from, next)
    }

    prove if not starts.has(from) {
      every start in starts { has_dependents_of(earlier, stable, start) }
    }

    next += 1
  }

  prove every package in 0..stable.size {
    every hops: Size {
      if leads_in(stable, package, starts, hops) { walk.has(package) }
    }
  } by {
    misses_none(walk, stable, starts, hops)
  }

  walk
}

proof fn one_hop_more(stable: [Release], starts: [Size], package: Size, next: Size, most: Size) {
  require package < stable.size, next < stable.size, depends_on(stable[package], stable[next])
  require any hops in 0..=most { leads_in(stable, next, starts, hops) }
  claim any hops in 0..=most + 1 { leads_in(stable, package, starts, hops) }

  prove every hops in 0..=most {
    if leads_in(stable, next, starts, hops) { leads_in(stable, package, starts, hops + 1) }
  }
}

proof fn misses_none(walk: Walk, stable: [Release], starts: [Size], hops: Size) {
  require every start in starts { walk.has(start) }
  require every package in 0..stable.size {
    if walk.has(package) { has_dependents_of(walk, stable, package) }
  }

  claim every package in 0..stable.size {
    if leads_in(stable, package, starts, hops) { walk.has(package) }
  }

  if hops > 0 { misses_none(walk, stable, starts, hops - 1) }
}

pub spec fn Walk.is_in_order(self, size: Int) -> Bool {
  @through.size == size
    and (every package in @found { @has(package) })
    and (every j in 0..@found.size {
      every i in 0..j { @found[i] != @found[j] }
    })
    and every package in 0..@through.size {
      if @has(package) { @found.has(package) }
    }
}

spec fn Walk.continues(self, earlier: Walk) -> Bool {
  @is_in_order(earlier.through.size)
    and @found.size >= earlier.found.size
    and (every at in 0..earlier.found.size { @found[at] == earlier.found[at] })
    and every package in 0..@through.size {
      if earlier.has(package) { @through[package] == earlier.through[package] }
    }
}

fn Walk.reach(edit self, package: Size, through: Size) {
  proved require @is_in_order(@through.size)
  claim @continues(old self) and @has(package)
  claim every other in 0..@through.size {
    if @has(other) and not (old self).has(other) { other == package and @through[other] == through }
  }

  if @through[package] is not none { return }
  @through[package] = through
  @found.push(package)
}

// Whatever the walk has found since `earlier` depends directly on `package`, and goes through it.
spec fn Walk.came_through(self, earlier: Walk, stable: [Release], package: Size) -> Bool {
  package < stable.size and every other in 0..stable.size {
    if @has(other) and not earlier.has(other) {
      @through[other] == package and depends_on(stable[other], stable[package])
    }
  }
}

fn Walk.reach_dependents(edit self, stable: [Release], requirers: NameIndex, package: Size) {
  proved require @is_in_order(stable.size) and package < stable.size
  proved require lists_requirers(requirers, stable)
  claim @continues(old self) and has_dependents_of(self, stable, package)
  claim @came_through(old self, stable, package)

  others = requirers_of(requirers, stable[package])
  for at, other in others {
    invariant @continues(old self) and @came_through(old self, stable, package)
    invariant every done in others[..at] {
      done < stable.size and if depends_on(stable[done], stable[package]) { @has(done) }
    }

    if @through[other] is none and depends_on(stable[other], stable[package]) {
      @reach(other, package)
    }
  }
}

// The packages that require one of a release's names, in any range.
fn requirers_of(requirers: NameIndex, release: Release) -> List<Size> {
  claim every name: Text {
    if offers(release, name) {
      every package in requirers.under(name) { result.has(package) }
    }
  }

  var found = copy requirers.under(release.name)
  for name in release.provides { found.extend(requirers.under(name)) }
  found
}

spec fn lists_requirers(index: NameIndex, stable: [Release]) -> Bool {
  every package in 0..stable.size {
    every need in stable[package].requires { index.under(need.name).has(package) }
  }
}

fn index_requirers(stable: [Release]) -> NameIndex {
  claim lists_requirers(result, stable)

  var index = NameIndex()
  for package, release in stable {
    for need in release.requires { index.add(need.name, package) }
  }

  index
}
