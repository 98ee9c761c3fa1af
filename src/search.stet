// Looks for installations, by backtracking. It chooses a package for each unmet requirement in
// turn. At a dead end it learns which of its choices can't go together, and undoes the latest of
// those.
//
// Its installations are checked by installs.stet, and it can only blame a package through
// lessons.stet. All that's proved here is that it doesn't give up on simple packages.
part filling, proofs/search

import ./budgets
import ./lessons { Clash, Lessons, Obstacle }
import ./name_index { NameIndex, offers }
import ./releases { Need, Relation, Release }
import ./simple { is_simple, offer_count, steps_to_choose, steps_to_meet }

pub data Findings {
  // Between them, these have each wanted package that isn't broken, unless the search gave up.
  installations: List<List<Size>> = [],
  // The package that it was working on when its budget ran out.
  gave_up_on: Size? = none,
  // Whether it decided any package ahead of its turn.
  has_filled: Bool = false,
}

// The requirements before this one are all met. `choice` is a position in `Search.chosen`.
data Cursor { choice: Size, requirement: Size }

// `made_at` is where to resume if it's undone.
data Choice { package: Size, made_at: Cursor }

// `conflict` is a position in the package's `conflicts`.
data Objection { package: Size, conflict: Size }

type Search {
  stable: [Release],
  chosen: List<Choice> = [],
  // For each package, its position in `chosen`.
  places: List<Size?>,
  // The chosen packages by the names that they offer, and their conflicts by the names in those.
  offered: NameIndex = NameIndex(),
  objections: Map<Text, List<Objection>> = Map(),
  // For each package, the lesson that shows it's broken, if there's one.
  verdicts: List<Size?>,
  // Every other lesson is filed under one of its packages that isn't chosen, since it can't apply
  // before that one is tried.
  waiting: List<List<Size>>,
  // How many lessons each package is in.
  troubles: List<Int>,
  steps_left: Int,
  // The installations that are finished, and for each package, whether it's in one of them.
  installations: List<List<Size>> = [],
  is_covered: List<Bool>,
  // What `steps_left` was when the present installation began.
  steps_at_start: Int,
  filling: Filling,
}

type Outcome = added | blocked | out_of_steps

// Decides each of `wanted`, in about `budget` steps at most, and `filling_budget` for `fill`.
// `lessons` has to be new, and ends up with one for each package that's broken.
//
// Each package is added to the installation that's already there, so what many of them require is
// worked out once. Only if that's blocked does the package start another. The last one is filled
// first, or packages that need two rivals by turns would each start one.
pub fn run(
  stable: [Release],
  edit lessons: Lessons,
  wanted: [Size],
  budget: Int,
  filling_budget: Int,
) -> Findings {
  proved require identical(lessons.stable, stable) and lessons.learned.is_empty()
  claim identical(lessons.stable, old lessons.stable)
  claim if budget >= simple.enough_steps(stable)
      and every package in wanted { is_simple(stable, package) } {
    result.gave_up_on is none and lessons.learned.is_empty()
  }

  claim if wanted.is_empty() { result.gave_up_on is none and lessons.learned.is_empty() }

  spec is_easy = budget >= simple.enough_steps(stable)
    and every package in wanted { is_simple(stable, package) }
  var search = Search {
    stable,
    places: List.filled(stable.size, none),
    verdicts: List.filled(stable.size, none),
    waiting: List.filled(stable.size, []),
    troubles: List.filled(stable.size, 0),
    steps_left: budget,
    is_covered: List.filled(stable.size, false),
    steps_at_start: budget,
    filling: Filling { budget: filling_budget, steps_left: filling_budget },
  }

  for at, package in wanted {
    // `enough_steps` covers what's set aside for every package, so there are steps to spare at
    // first.
    invariant if is_easy { search.is_calm(lessons) and search.spare_steps() >= 0 }

    if search.has_installed(package) { continue }
    var outcome = search.add(edit lessons, package)
    if outcome == :blocked and search.verdicts[package] is none {
      search.fill(edit lessons, wanted[at + 1..])
      search.finish_installation()
      outcome = search.add(edit lessons, package)
    }

    if outcome == :out_of_steps { return search.findings(gave_up_on: package) }
  }

  search.finish_installation()
  search.findings(gave_up_on: none)
}

// Whether the package is in the present installation, or in one that's finished.
fn Search.has_installed(self, package: Size) -> Bool {
  @is_covered[package] or @places[package] is not none
}

// Keeps the chosen packages as an installation, and starts an empty one.
fn Search.finish_installation(edit self) {
  installation = @chosen.map(choice => choice.package)
  for package in installation { @is_covered[package] = true }
  @installations.push(installation)
  @undo_to(0)
  @steps_at_start = @steps_left
}

fn Search.findings(take self, gave_up_on: Size?) -> Findings {
  Findings { installations: take @installations, gave_up_on, has_filled: @filling.has_added }
}

// Adds a package and all that it needs. If it's blocked, the chosen packages are as they were.
fn Search.add(edit self, edit lessons: Lessons, package: Size) -> Outcome {
  from constants
  claim identical(lessons.stable, old lessons.stable)
  claim if (old self).can_add(old lessons, package) and (old self).spare_steps() >= 0 {
    result == :added and @is_calm(lessons) and @spare_steps() >= 0
  }

  spec is_easy = @can_add(lessons, package) and @spare_steps() >= 0
  if @obstacle(lessons, package) is not none { return :blocked }
  start = @chosen.size
  var cursor = Cursor { choice: start, requirement: 0 }
  @choose(package, cursor)

  while cursor.choice < @chosen.size {
    invariant if is_easy { @is_calm(lessons) and @is_inside(cursor) }
    invariant if is_easy { @spare_steps() >= @backlog_from(cursor) }

    if @steps_left <= 0 { return :out_of_steps }
    @steps_left -= 1
    need = Need { package: @chosen[cursor.choice].package, requirement: cursor.requirement }
    spec earlier = self
    if need.requirement == @stable[need.package].requires.size {
      prove if is_easy {
        @backlog_from(cursor)
          == 1 + @backlog_from(Cursor { choice: cursor.choice + 1, requirement: 0 })
      } by {
        finishing_a_choice(self, cursor)
      }

      cursor = Cursor { choice: cursor.choice + 1, requirement: 0 }
    } else if @meet(edit lessons, need, cursor) {
      prove if is_easy {
        @spare_steps() >= @backlog_from(Cursor { ..cursor, requirement: cursor.requirement + 1 })
      } by {
        meeting_a_need(self, earlier, cursor, need)
      }

      cursor.requirement += 1
    } else {
      prove not is_easy

      // The new lesson has the package that's in need, so this never undoes an earlier `add`.
      culprit = @note_lesson(lessons, lessons.learned.size - 1)
      cursor = copy @chosen[culprit].made_at
      @undo_to(culprit)
      if culprit == start { return :blocked }
    }
  }

  :added
}

// Chooses a package for a need that isn't met yet. If none can be chosen, it learns why, and
// returns false.
fn Search.meet(edit self, edit lessons: Lessons, need: Need, cursor: Cursor) -> Bool {
  from constants
  claim identical(lessons.stable, old lessons.stable)
  claim if (old self).can_meet(old lessons, need) {
    result and @is_calm(lessons) and @has_met(old self, need)
  }

  spec is_easy = @can_meet(lessons, need)
  prove if is_easy { @has_simple_options(need) } by {
    simple.needs_only_simple_ones(@stable, need.package)
  }

  if @chosen_match(lessons.requirement(need)) is not none { return true }
  candidates = lessons.candidates(need)
  @steps_left -= candidates.size

  // The one that has caused least trouble is the likeliest to suit the packages still to come.
  var obstacles = Map<Size, Obstacle>()
  spec untried = self
  for tries, candidate in candidates.sorted_by(package => @troubles[package]) {
    invariant if is_easy { tries == 0 and identical(self, untried) }

    prove if is_easy { @can_add(lessons, candidate) }
    obstacles[candidate] = @obstacle(lessons, candidate) else {
      @choose(candidate, cursor)
      return true
    }
  }

  lessons.learn(need, candidates.map(candidate => obstacles[candidate]))
  false
}

fn Search.chosen_match(self, relation: Relation) -> Size? {
  @offered.under(relation.name).first_where(package => @stable[package].matches(relation))
}

// Why a package that isn't chosen can't join those that are.
fn Search.obstacle(edit self, lessons: Lessons, package: Size) -> Obstacle? {
  claim if (old self).can_add(lessons, package) {
    result is none
      and identical(self, Search { ..old self, steps_left: @steps_left })
      and @steps_left == old @steps_left - steps_to_choose(@stable[package])
  }

  spec is_easy = @can_add(lessons, package)

  if @verdicts[package] is some(id) { return :lesson(id) }
  while @waiting[package].last() is some(id) {
    invariant if is_easy { identical(self, old self) }

    others = lessons.learned[id].packages
    absent = others.find_where(other => other != package and @places[other] is none)
    @steps_left -= 1 + (absent else others.size)
    at = absent else return :lesson(id)
    @waiting[others[at]].push(id)
    _ = @waiting[package].pop()
  }

  release = @stable[package]
  @steps_left -= 1 + release.conflicts.size + release.provides.size
  for conflict, relation in release.conflicts {
    if @chosen_match(relation) is some(other) { return :clash(Clash { package, conflict, other }) }
  }

  if @objection_to(package, release.name) is some(clash) { return :clash(clash) }
  for name in release.provides {
    if @objection_to(package, name) is some(clash) { return :clash(clash) }
  }

  none
}

// A chosen package's conflict with one of the names that `other` offers.
fn Search.objection_to(edit self, other: Size, name: Str) -> Clash? {
  claim if (old @objections).is_empty() { result is none and identical(self, old self) }

  for objection in try @objections.get(name) {
    @steps_left -= 1
    if @stable[other].matches(@stable[objection.package].conflicts[objection.conflict]) {
      return Clash { package: objection.package, conflict: objection.conflict, other }
    }
  }

  none
}

// Files a new lesson, whose packages are all chosen, under the latest of them. Returns the position
// of that choice, which has to be undone.
fn Search.note_lesson(edit self, lessons: Lessons, id: Size) -> Size {
  packages = lessons.learned[id].packages
  @steps_left -= packages.size

  var latest: Size = 0
  for package in packages {
    @troubles[package] += 1
    latest = max(latest, @places[package] else panic("a lesson is about chosen packages"))
  }

  culprit = @chosen[latest].package
  if packages.size == 1 { @verdicts[culprit] = id } else { @waiting[culprit].push(id) }
  latest
}

fn Search.choose(edit self, package: Size, made_at: Cursor) {
  claim if (old self).is_choosable(package) { @has_chosen(old self, package) }

  @places[package] = @chosen.size
  @chosen.push(Choice { package, made_at })
  @offered.add_offers(@stable[package], package)
  for conflict, relation in @stable[package].conflicts {
    @objections.get_or_insert(relation.name, []).push(Objection { package, conflict })
  }

  prove if (old self).is_choosable(package) { @has_chosen(old self, package) } by {
    simple.needs_only_simple_ones(@stable, package)
    choosing_frees_steps(@stable, old @places, @places, package, @stable.size)
  }
}

// Keeps only the first `count` choices.
fn Search.undo_to(edit self, count: Size) {
  for choice in reverse @chosen[count..] {
    release = @stable[choice.package]
    @places[choice.package] = none
    @offered.remove_latest_offers(release)
    for relation in release.conflicts {
      edit objections = @objections.get(relation.name) else panic("choose added it")
      _ = objections.pop()
    }
  }

  @chosen.truncate(count)
}
