// Decides whether stable may change. Nothing here reads the database.
import ./budgets
import ./dependents { Walk, depends_on, leads_to }
import ./drop_in { is_drop_in }
import ./explain { Explanation }
import ./installs { is_installable, is_installation }
import ./lessons { Lessons }
import ./releases { Release, has_each_name_once, is_index_of }
import ./search
import ./simple { is_simple }

spec fn names(batch: [Release], release: Release) -> Bool {
  any other in batch { other.name == release.name }
}

// `after` has the whole batch and the packages that it doesn't name, once each, and nothing else.
spec fn is_outcome(after: [Release], stable: [Release], batch: [Release]) -> Bool {
  has_each_name_once(after)
    and (every release in batch { after.has(release) })
    and (every release in stable { names(batch, release) or after.has(release) })
    and every release in after {
      batch.has(release) or (stable.has(release) and not names(batch, release))
    }
}

// Stable as it would be. A release takes the place of the one with its name, or goes at the end.
pub fn with_batch(stable: [Release], batch: [Release]) -> List<Release> {
  claim if has_each_name_once(stable) and has_each_name_once(batch) {
    is_outcome(result, stable, batch)
  }

  // Each package keeps its position, so the gate can tell which ones have changed.
  claim result.size >= stable.size
  claim every at in 0..stable.size { result[at].name == stable[at].name }
  claim if every release in batch { names(stable, release) } { result.size == stable.size }

  var places = Map<Str, Size>(), after = copy stable
  for at, release in stable {
    invariant is_index_of(places, stable[..at])

    places[release.name] = at
  }

  for done, release in batch {
    invariant is_index_of(places, after)
    invariant if has_each_name_once(stable) and has_each_name_once(batch) {
      is_outcome(after, stable, batch[..done])
    }

    at = places.get_or_insert(release.name, after.size)
    if at == after.size { after.push(release) } else { after[at] = release }
  }

  after
}

pub spec fn is_all_installable(stable: [Release]) -> Bool {
  every package in 0..stable.size { is_installable(stable, package) }
}

// Packages are positions in stable as it would be.
pub data Breakage { package: Size, why: Explanation }
pub data Refusal { broken: List<Breakage>, gave_up_on: Size? }

// The explanation that gives a refusal's cause may have this many sentences.
const max_reasons_of_cause = 10_000

// A refusal names everything that would break, so the other explanations share these out.
const shared_reasons = 10_000
const min_reasons_each = 3

// Returns none if stable may go from `before` to `after`. It only searches for the packages that
// the change could affect, so one that's slow to decide doesn't hold up unrelated batches. A
// drop-in needs no search at all. budgets.stet says how `budget` is spent.
pub fn refusal(before: [Release], after: [Release], budget: Int) -> Refusal? {
  // A change that's allowed leaves every package installable.
  claim if result is none and is_all_installable(before) { is_all_installable(after) }

  // A refusal blames only packages that really couldn't be installed, and names at least one unless
  // the search gave up.
  claim if result is some(refused) {
    (every breakage in refused.broken { not is_installable(after, breakage.package) })
      and (not refused.broken.is_empty() or refused.gave_up_on is not none)
  }

  // Unless the search gave up, a refusal leaves out nothing that would break.
  claim if is_all_installable(before) and result is some(refused) and refused.gave_up_on is none {
    every package in 0..after.size {
      is_installable(after, package) or blames(refused.broken, package)
    }
  }

  // It doesn't give up on an easy change. That's one whose packages are simple, and so are their
  // dependents, whatever the rest of stable is like.
  claim if budget >= simple.enough_steps(after)
      and are_simple(before, after, changes(before, after)) {
    result is none
  }

  // A drop-in is allowed, however hard stable is to search, and whatever the budget.
  claim if has_each_name_once(before) and is_drop_in(before, after) { result is none }

  // So is taking out a package that no other depends on.
  claim if drops_a_leaf(before, after) { result is none }

  if drop_in.applies(before, after) { return none }

  at_risk = packages_at_risk(before, after)
  var known = Lessons(after)
  var findings = search.run(after, edit known, at_risk, budget, budgets.filling_steps(budget))

  // A hard package can be easy beside the one before it, and filling may have taken that one away.
  if findings.gave_up_on is not none and findings.has_filled {
    known = Lessons(after)
    findings = search.run(after, edit known, at_risk, budget, filling_budget: 0)
  }

  broken = breakages(known)
  if findings.gave_up_on is not none { return Refusal { broken, gave_up_on: findings.gave_up_on } }

  is_decided = decided(after, findings.installations, broken)
  if not at_risk.all(package => is_decided[package]) {
    panic("the search decides each package, unless it gives up")
  }

  if broken.is_empty() { none } else { Refusal { broken, gave_up_on: none } }
}

pub spec fn lacks_the_last(after: [Release], before: [Release]) -> Bool {
  before.size == after.size + 1 and every at, release in after { release == before[at] }
}

spec fn drops_a_leaf(before: [Release], after: [Release]) -> Bool {
  lacks_the_last(after, before)
    and every release in after { not depends_on(release, before[after.size]) }
}

spec fn are_simple(before: [Release], after: [Release], changed: [Size]) -> Bool {
  every package in 0..after.size {
    if package >= before.size or leads_to(before, package, changed) { is_simple(after, package) }
  }
}

spec fn blames(broken: [Breakage], package: Size) -> Bool {
  any breakage in broken { breakage.package == package }
}

fn breakages(known: Lessons) -> List<Breakage> {
  claim every breakage in result { not is_installable(known.stable, breakage.package) }
  claim if known.learned.is_empty() { result.is_empty() }

  count = known.learned.count(lesson => lesson.packages.size == 1)
  cause = explain.simplest_cause(known)
  var broken = List<Breakage>()
  for id in 0..known.learned.size {
    package = known.broken_by(id) else continue
    share = if cause == id {
      max_reasons_of_cause
    } else {
      max(shared_reasons / count, min_reasons_each)
    }

    broken.push(Breakage { package, why: explain.why(known, id, share) })
  }

  broken
}

// Flags the packages that are broken, or are in one of `installations` that passes the check.
fn decided(stable: [Release], installations: [List<Size>], broken: [Breakage]) -> List<Bool> {
  claim result.size == stable.size
  claim every package in 0..stable.size {
    if result[package] { is_installable(stable, package) or blames(broken, package) }
  }

  var is_decided = List.filled(stable.size, false)
  for breakage in broken { is_decided[breakage.package] = true }
  for chosen in installations {
    if not installs.can_install_together(stable, chosen) { continue }
    for package in chosen { is_decided[package] = true }
  }

  is_decided
}

// The packages that are new or changed, or that used to depend on one that's changed. Any other can
// be installed just as it was.
fn packages_at_risk(before: [Release], after: [Release]) -> List<Size> {
  claim every package in result { package < after.size }
  claim if is_all_installable(before) {
    every package in 0..after.size { result.has(package) or is_installable(after, package) }
  }

  claim every package in result {
    package >= before.size or leads_to(before, package, changes(before, after))
  }

  claim if drops_a_leaf(before, after) { result.is_empty() }

  prove every package in 0..after.size {
    if drops_a_leaf(before, after) { not leads_to(before, package, changes(before, after)) }
  } by {
    dependents.none_lead_to(before, changes(before, after), package)
  }

  affected = dependents.of(before, changes(before, after))

  // This is why the rest needn't be searched for.
  prove is_fenced_off(before, after, affected)
  prove every package in 0..before.size {
    if is_installable(before, package) and not affected.has(package) {
      is_installable(after, package)
    }
  } by {
    stays_installable(before, after, affected, package)
  }

  var at_risk = List<Size>()
  for package in 0..after.size {
    if package >= before.size or affected.through[package] is not none { at_risk.push(package) }
  }

  at_risk
}

// The packages in `before` that are replaced or removed.
fn changes(before: [Release], after: [Release]) -> List<Size> {
  claim every package in result { package < before.size }
  claim every package in 0..before.size {
    result.has(package) == (package >= after.size or after[package] != before[package])
  }

  var changed = List<Size>()
  for package, release in before {
    if package >= after.size or after[package] != release { changed.push(package) }
  }

  changed
}

// The packages that aren't affected are unchanged, and depend only on each other.
spec fn is_fenced_off(before: [Release], after: [Release], affected: Walk) -> Bool {
  every package in 0..before.size {
    if not affected.has(package) {
      package < after.size and after[package] == before[package] and every other in 0..before.size {
        if depends_on(before[package], before[other]) { not affected.has(other) }
      }
    }
  }
}

proof fn stays_installable(before: [Release], after: [Release], affected: Walk, package: Size) {
  require is_fenced_off(before, after, affected)
  require is_installable(before, package), not affected.has(package)
  claim is_installable(after, package)

  prove every chosen: List<Size> {
    if chosen.has(package) and is_installation(before, chosen) { is_installable(after, package) }
  } by {
    kept = chosen.filter(member => not affected.has(member))
    still_works(before, after, affected, chosen, kept)
  }
}

// An installation still works without its affected packages.
proof fn still_works(
  before: [Release],
  after: [Release],
  affected: Walk,
  chosen: [Size],
  kept: [Size],
) {
  require is_fenced_off(before, after, affected), is_installation(before, chosen)
  require every member in kept { chosen.has(member) and not affected.has(member) }
  require every member in chosen { affected.has(member) or kept.has(member) }
  claim is_installation(after, kept)
}
