// Finds the packages that depend on others, directly or indirectly.
import ./releases { Need, Release }

// This holds even if something else would meet the requirement as well.
pub fn depends_on(release: Release, other: Release) -> Bool {
  claim result == any need in release.requires { other.matches(need) }

  release.requires.any(need => other.matches(need))
}

// The package is one of `starts`, or depends on one of them, directly or indirectly.
pub spec fn leads_to(stable: [Release], package: Size, starts: [Size]) -> Bool {
  any hops: Size { leads_in(stable, package, starts, hops) }
}

spec fn leads_in(stable: [Release], package: Size, starts: [Size], hops: Int) -> Bool {
  decreases max(hops, 0)

  if package >= stable.size { return false }
  if hops <= 0 { return starts.has(package) }
  any next in 0..stable.size {
    depends_on(stable[package], stable[next]) and leads_in(stable, next, starts, hops - 1)
  }
}

// Nothing depends on the starts indirectly, unless something does directly.
pub proof fn none_lead_to(stable: [Release], starts: [Size], package: Size) {
  require have_no_dependents(stable, starts)
  claim starts.has(package) or not leads_to(stable, package, starts)

  prove every hops: Size {
    starts.has(package) or not leads_in(stable, package, starts, hops)
  } by {
    none_lead_in(stable, starts, hops)
  }
}

proof fn none_lead_in(stable: [Release], starts: [Size], hops: Size) {
  require have_no_dependents(stable, starts)
  claim every package: Size {
    starts.has(package) or not leads_in(stable, package, starts, hops)
  }

  if hops > 0 { none_lead_in(stable, starts, hops - 1) }
}

spec fn have_no_dependents(stable: [Release], starts: [Size]) -> Bool {
  every start in starts {
    start < stable.size and every other in 0..stable.size {
      starts.has(other) or not depends_on(stable[other], stable[start])
    }
  }
}

// `through` has an item for each package. It's the next package on a shortest way to a start, or
// the package itself for a start, or none if there's no way. `found` has those with a way, nearest
// first.
pub data Walk { through: List<Size?>, found: List<Size> = [] }

pub spec fn Walk.has(self, package: Size) -> Bool {
  package < @through.size and @through[package] is not none
}

spec fn has_dependents_of(walk: Walk, stable: [Release], package: Size) -> Bool {
  package < stable.size and every other in 0..stable.size {
    if depends_on(stable[other], stable[package]) { walk.has(other) }
  }
}

// `next` is a step from the package toward a start, and is itself a start if any step could be.
pub spec fn is_way(stable: [Release], starts: [Size], package: Size, next: Size) -> Bool {
  if starts.has(package) { return next == package }
  package < stable.size
    and next < stable.size
    and next != package
    and depends_on(stable[package], stable[next])
    and leads_to(stable, next, starts)
    and starts.has(next) == any start in starts {
      start < stable.size and depends_on(stable[package], stable[start])
    }
}

pub fn of(stable: [Release], starts: [Size]) -> Walk {
  proved require every start in starts { start < stable.size }
  claim result.through.size == stable.size
  claim every start in starts { result.has(start) }

  // No dependent is left out, however indirect it is.
  claim every package in 0..stable.size {
    if result.has(package) { has_dependents_of(result, stable, package) }
  }

  // It finds the starts and their dependents, and nothing else.
  claim every package in 0..stable.size { result.has(package) == leads_to(stable, package, starts) }

  // `found` lists just those, once each.
  claim result.is_in_order(stable.size)

  claim every package, through in result.through {
    if through is some(next) { is_way(stable, starts, package, next) }
  }

  index = index_needs(stable)
  var provided = Set<Text>()
  var walk = Walk { through: List.filled(stable.size, none) }, next: Size = 0
  for start in starts {
    invariant every package in walk.found {
      starts.has(package) and walk.through[package] == package
    }

    walk.reach(start, start)
  }

  spec start_count = walk.found.size
  while next < walk.found.size {
    invariant walk.is_in_order(stable.size) and next <= walk.found.size
    invariant every start in starts { walk.found[..start_count].has(start) }
    invariant every package in walk.found[..next] { has_dependents_of(walk, stable, package) }
    invariant every at, package in walk.found {
      any hops in 0..=at { leads_in(stable, package, starts, hops) }
    }

    invariant every package, through in walk.through {
      if through is some(step) { is_way(stable, starts, package, step) }
    }

    spec earlier = walk
    spec from = walk.found[next]
    walk.reach_dependents(stable, index, edit provided, walk.found[next])
    prove leads_to(stable, from, starts)
    prove every at in earlier.found.size..walk.found.size {
      any hops in 0..=at { leads_in(stable, walk.found[at], starts, hops) }
    } by {
      one_hop_more(stable, starts, walk.found[at], from, next)
    }

    prove if not starts.has(from) {
      every start in starts { has_dependents_of(earlier, stable, start) }
    }

    next += 1
  }

  prove every package in 0..stable.size {
    every hops: Size {
      if leads_in(stable, package, starts, hops) { walk.has(package) }
    }
  } by {
    misses_none(walk, stable, starts, hops)
  }

  walk
}

proof fn one_hop_more(stable: [Release], starts: [Size], package: Size, next: Size, most: Size) {
  require package < stable.size, next < stable.size, depends_on(stable[package], stable[next])
  require any hops in 0..=most { leads_in(stable, next, starts, hops) }
  claim any hops in 0..=most + 1 { leads_in(stable, package, starts, hops) }

  prove every hops in 0..=most {
    if leads_in(stable, next, starts, hops) { leads_in(stable, package, starts, hops + 1) }
  }
}

proof fn misses_none(walk: Walk, stable: [Release], starts: [Size], hops: Size) {
  require every start in starts { walk.has(start) }
  require every package in 0..stable.size {
    if walk.has(package) { has_dependents_of(walk, stable, package) }
  }

  claim every package in 0..stable.size {
    if leads_in(stable, package, starts, hops) { walk.has(package) }
  }

  if hops > 0 { misses_none(walk, stable, starts, hops - 1) }
}

pub spec fn Walk.is_in_order(self, size: Int) -> Bool {
  @through.size == size
    and (every package in @found { @has(package) })
    and (every j in 0..@found.size {
      every i in 0..j { @found[i] != @found[j] }
    })
    and every package in 0..@through.size {
      if @has(package) { @found.has(package) }
    }
}

spec fn Walk.continues(self, earlier: Walk) -> Bool {
  @is_in_order(earlier.through.size)
    and @found.size >= earlier.found.size
    and (every at in 0..earlier.found.size { @found[at] == earlier.found[at] })
    and every package in 0..@through.size {
      if earlier.has(package) { @through[package] == earlier.through[package] }
    }
}

fn Walk.reach(edit self, package: Size, through: Size) {
  proved require @is_in_order(@through.size)
  claim @continues(old self) and @has(package)
  claim every other in 0..@through.size {
    if @has(other) and not (old self).has(other) { other == package and @through[other] == through }
  }

  if @through[package] is not none { return }
  @through[package] = through
  @found.push(package)
}

// Whatever the walk has found since `earlier` depends directly on `package`, and goes through it.
spec fn Walk.came_through(self, earlier: Walk, stable: [Release], package: Size) -> Bool {
  package < stable.size and every other in 0..stable.size {
    if @has(other) and not earlier.has(other) {
      @through[other] == package and depends_on(stable[other], stable[package])
    }
  }
}

// A provided name meets every requirement on it, so only its first provider has any left to reach.
// `provided` has the names that have had one, which keeps the walk to a few steps for each
// relation.
fn Walk.reach_dependents(
  edit self,
  stable: [Release],
  index: NeedIndex,
  edit provided: Set<Text>,
  package: Size,
) {
  proved require @is_in_order(stable.size) and package < stable.size
  proved require index.lists_needs(stable) and @has_all_that_need(stable, provided)
  claim @continues(old self) and has_dependents_of(self, stable, package)
  claim @came_through(old self, stable, package)
  claim @has_all_that_need(stable, provided)

  release = stable[package]
  @reach_by_name(stable, index, release.name, package)
  for name in release.provides {
    invariant @continues(old self) and @came_through(old self, stable, package)
    invariant @has_all_that_need(stable, provided) and @has_met(stable, release.name, package)
    invariant every done in release.provides { _rest.has(done) or provided.has(done) }

    if provided.has(name) { continue }
    @reach_by_name(stable, index, name, package)
    provided.add(name)
  }
}

spec fn Walk.has_all_that_need(self, stable: [Release], names: Set<Text>) -> Bool {
  every other in 0..stable.size {
    every need in stable[other].requires {
      if names.has(need.name) { @has(other) }
    }
  }
}

// It has whatever has a requirement on `name` that `package` meets.
spec fn Walk.has_met(self, stable: [Release], name: Str, package: Size) -> Bool {
  package < stable.size and every other in 0..stable.size {
    every need in stable[other].requires {
      if need.name == name and stable[package].matches(need) { @has(other) }
    }
  }
}

fn Walk.reach_by_name(edit self, stable: [Release], index: NeedIndex, name: Str, package: Size) {
  proved require @is_in_order(stable.size) and package < stable.size and index.lists_needs(stable)
  claim @continues(old self) and @came_through(old self, stable, package)
  claim @has_met(stable, name, package)

  needs = index.under(name)
  for at, need in needs {
    invariant @continues(old self) and @came_through(old self, stable, package)
    invariant every done in needs[..at] {
      done.package < stable.size
        and done.requirement < stable[done.package].requires.size
        and if stable[package].matches(stable[done.package].requires[done.requirement]) {
          @has(done.package)
        }
    }

    if stable[package].matches(stable[need.package].requires[need.requirement]) {
      @reach(need.package, package)
    }
  }
}

// Finds requirements by the name in them.
type NeedIndex { lists: Map<Text, List<Need>> = Map() }

fn NeedIndex.under(self, name: Str) -> [Need] { @lists.get(name) else return [] }

fn NeedIndex.add(edit self, name: Str, need: Need) {
  claim @under(name) == (old self).under(name) + [need]
  claim every other: Text { other == name or @under(other) == (old self).under(other) }

  @lists.get_or_insert(name, []).push(need)
}

spec fn NeedIndex.lists_needs(self, stable: [Release]) -> Bool {
  every package in 0..stable.size {
    every requirement, relation in stable[package].requires {
      @under(relation.name).has(Need { package, requirement })
    }
  }
}

fn index_needs(stable: [Release]) -> NeedIndex {
  claim result.lists_needs(stable)

  var index = NeedIndex {}
  for package, release in stable {
    for requirement, relation in release.requires {
      index.add(relation.name, Need { package, requirement })
    }
  }

  index
}
