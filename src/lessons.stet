// What the search has learned about packages that can't be installed together. Each lesson follows
// from one requirement, some conflicts and earlier lessons, and `learn` is the only way to add one.
// So a bug in the search can't blame a package wrongly, and each lesson can be explained.
import ./installs { is_installable, is_installation }
import ./name_index { NameIndex, offers }
import ./releases { Need, Relation, Release }
import ./simple { offer_count }

// `conflict` is a position in the package's `conflicts`, and `other` matches that.
pub data Clash { package: Size, conflict: Size, other: Size }

// Why a package can't join some others. A lesson is named by its position in `learned`.
pub type Obstacle = clash(Clash) | lesson(Size)

// A package that would meet a need, but for an obstacle.
pub data Candidate { package: Size, obstacle: Obstacle }

// No installation has all of `packages`, because `need` could then be met by none of `candidates`.
pub data Lesson { packages: List<Size>, need: Need, candidates: List<Candidate> }

spec fn never_together(stable: [Release], packages: [Size]) -> Bool {
  every chosen: List<Size> {
    if is_installation(stable, chosen) {
      any package in packages { not chosen.has(package) }
    }
  }
}

pub type Lessons {
  pub readonly stable: [Release],
  pub readonly learned: List<Lesson> = [],
  index: NameIndex,
}
  claim every lesson in @learned { never_together(@stable, lesson.packages) }
  claim every name: Text {
    every package in 0..@stable.size {
      if offers(@stable[package], name) { @index.under(name).has(package) }
    }
  }
  claim every name: Text { @index.under(name).size <= 2 * offer_count(@stable, name) }

pub fn Lessons.new(stable: [Release]) -> Lessons {
  claim identical(result.stable, stable) and result.learned.is_empty()

  Lessons {
    stable,
    index: name_index.of_offers(stable, List.filled_by(stable.size, at => Size(at))),
  }
}

pub fn Lessons.requirement(self, need: Need) -> read Relation {
  @stable[need.package].requires[need.requirement]
}

// The packages that have this name or provide it.
pub fn Lessons.offering(self, name: Str) -> [Size] { @index.under(name) }

// The packages that would meet a need.
pub fn Lessons.candidates(self, need: Need) -> List<Size> {
  claim every package in 0..@stable.size {
    if @stable[package].matches(@requirement(need)) { result.has(package) }
  }

  claim every package in result {
    package < @stable.size and @stable[package].matches(@requirement(need))
  }

  claim result.size <= 2 * offer_count(@stable, @requirement(need).name)

  requirement = @requirement(need)
  var found = @offering(requirement.name).filter(package => @stable[package].matches(requirement))
  found.dedup()  // A package that provides its own name is listed twice.
  found
}

// The packages that an obstacle keeps from being installed together.
fn Lessons.kept_apart(self, obstacle: Obstacle) -> List<Size> {
  claim never_together(@stable, result)

  match obstacle {
    :lesson(id) => copy @learned[id].packages
    :clash(clash) => {
      conflict = @stable[clash.package].conflicts[clash.conflict]
      if clash.other == clash.package or not @stable[clash.other].matches(conflict) {
        panic("the search reports only real conflicts")
      }

      [clash.package, clash.other]
    }
  }
}

// Records that a need can't be met, given an obstacle for each of its `candidates`. Whichever of
// them were installed, the rest of its obstacle couldn't be.
pub fn Lessons.learn(edit self, need: Need, obstacles: [Obstacle]) {
  claim identical(@stable, old @stable)

  candidates = @candidates(need)
  var packages = Set.of([need.package]), blocked = List<Candidate>()
  for at, candidate in candidates {
    invariant packages.has(need.package)
    invariant every earlier in candidates[..at] { rules_out(@stable, packages, earlier) }

    add_others(edit packages, @kept_apart(obstacles[at]), candidate)
    blocked.push(Candidate { package: candidate, obstacle: obstacles[at] })
  }

  lesson = Lesson { packages: packages.keys(), need, candidates: blocked }
  prove every chosen: List<Size> {
    if is_installation(@stable, chosen) {
      any package in packages { not chosen.has(package) }
    }
  } by {
    if chosen.has(need.package) { lacks_one(@stable, packages, need, candidates, chosen) }
  }

  @learned.push(lesson)
}

// A lesson only follows from earlier ones, so those that are kept can still be explained.
pub fn Lessons.keep_first(edit self, count: Size) {
  claim identical(@stable, old @stable)

  @learned.truncate(count)
}

// No installation that has all of `packages` has `candidate` too.
spec fn rules_out(stable: [Release], packages: Set<Size>, candidate: Size) -> Bool {
  every chosen: List<Size> {
    if is_installation(stable, chosen) and chosen.has(candidate) {
      any package in packages { not chosen.has(package) }
    }
  }
}

// An installation meets the need with some candidate, which `packages` together rule out.
proof fn lacks_one(
  stable: [Release],
  packages: Set<Size>,
  need: Need,
  candidates: [Size],
  chosen: List<Size>,
) {
  require is_installation(stable, chosen), chosen.has(need.package)
  require need.requirement < stable[need.package].requires.size
  require every package in 0..stable.size {
    if stable[package].matches(stable[need.package].requires[need.requirement]) {
      candidates.has(package)
    }
  }

  require every candidate in candidates { rules_out(stable, packages, candidate) }
  claim any package in packages { not chosen.has(package) }
}

fn add_others(edit packages: Set<Size>, more: [Size], candidate: Size) {
  claim every package in old packages { packages.has(package) }
  claim every package in more { package == candidate or packages.has(package) }

  for package in more {
    if package != candidate { packages.add(package) }
  }
}

// The package that a lesson shows can't be installed at all, if there's one.
pub fn Lessons.broken_by(self, id: Size) -> Size? {
  claim if result is some(package) { not is_installable(@stable, package) }

  [package] = @learned[id].packages else return none
  package
}
