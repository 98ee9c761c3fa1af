// Why the search adds simple packages within `simple.enough_steps`: it meets no obstacle, so it
// chooses each package once at most, and looks at each of its requirements once.
part of search

// It has chosen only simple packages, and has met no obstacle.
spec fn Search.is_calm(self, lessons: Lessons) -> Bool {
  identical(@stable, lessons.stable)
    and lessons.learned.is_empty()
    and @places.size == @stable.size
    and (every verdict in @verdicts { verdict is none })
    and (every ids in @waiting { ids.is_empty() })
    and @objections.is_empty()
    and (every choice in @chosen {
      choice.package < @stable.size and is_simple(@stable, choice.package)
    })
    and @lists_offers()
}

spec fn Search.lists_offers(self) -> Bool {
  @places.size == @stable.size and every name: Text {
    every package in 0..@stable.size {
      if @places[package] is not none and offers(@stable[package], name) {
        @offered.under(name).has(package)
      }
    }
  }
}

spec fn Search.is_choosable(self, package: Size) -> Bool {
  package < @stable.size
    and @lists_offers()
    and @places[package] is none
    and is_simple(@stable, package)
}

spec fn Search.can_add(self, lessons: Lessons, package: Size) -> Bool {
  @is_calm(lessons) and @is_choosable(package)
}

// What `choose` does with a simple package, whose steps then needn't be set aside.
spec fn Search.has_chosen(self, earlier: Search, package: Size) -> Bool {
  identical(self, Search { ..earlier, places: @places, chosen: @chosen, offered: @offered })
    and @lists_offers()
    and package < @stable.size
    and @has_pushed(earlier)
    and @chosen[earlier.chosen.size].package == package
    and @spare_steps()
      == earlier.spare_steps() + steps_to_choose(@stable[package]) + work_for(@stable, package)
}

spec fn Search.has_pushed(self, earlier: Search) -> Bool {
  @chosen.size == earlier.chosen.size + 1 and @chosen[..earlier.chosen.size] == earlier.chosen
}

spec fn Search.has_need(self, need: Need) -> Bool {
  need.package < @stable.size and need.requirement < @stable[need.package].requires.size
}

spec fn Search.can_meet(self, lessons: Lessons, need: Need) -> Bool {
  @is_calm(lessons) and @has_need(need) and is_simple(@stable, need.package)
}

spec fn Search.has_simple_options(self, need: Need) -> Bool {
  if not @has_need(need) { return false }
  relation = @stable[need.package].requires[need.requirement]
  (any other in 0..@stable.size { @stable[other].matches(relation) })
    and every other in 0..@stable.size {
      if @stable[other].matches(relation) { is_simple(@stable, other) }
    }
}

// What `meet` does with a simple package's need: nothing, or else it chooses one package.
spec fn Search.has_met(self, earlier: Search, need: Need) -> Bool {
  if not (identical(@stable, earlier.stable) and @has_need(need)) { return false }
  name = @stable[need.package].requires[need.requirement].name
  identical(self, earlier)
    or (@has_pushed(earlier)
      and @spare_steps()
        >= earlier.spare_steps()
          - 2 * offer_count(@stable, name)
          + work_for(@stable, @chosen[earlier.chosen.size].package))
}

spec fn Search.is_inside(self, cursor: Cursor) -> Bool {
  cursor.choice >= @chosen.size
    or (@stable.get(@chosen[cursor.choice].package) is some(release)
      and cursor.requirement <= release.requires.size)
}

// The steps that would be left after choosing every other package, and meeting its requirements.
spec fn Search.spare_steps(self) -> Int { @steps_left - reserve(@stable, @places, @stable.size) }

// The steps to set aside for those of the first `count` packages that aren't chosen.
spec fn reserve(stable: [Release], places: [Size?], count: Int) -> Int {
  decreases max(count, 0)
  claim result >= 0

  if count <= 0 or count > stable.size or count > places.size { return 0 }
  release = stable[count - 1]
  own = steps_to_choose(release) + steps_to_meet(stable, release.requires)
  reserve(stable, places, count - 1) + if places[count - 1] is none { own } else { 0 }
}

// The steps that it takes to meet these choices' requirements.
spec fn backlog(stable: [Release], choices: [Choice]) -> Int {
  claim result >= 0

  choices.sum(choice => work_for(stable, choice.package))
}

spec fn work_for(stable: [Release], package: Size) -> Int {
  claim result >= 1

  if package < stable.size { steps_to_meet(stable, stable[package].requires) } else { 1 }
}

// The same, for what's left from the cursor on.
spec fn Search.backlog_from(self, cursor: Cursor) -> Int {
  if cursor.choice >= @chosen.size { return 0 }
  release = @stable.get(@chosen[cursor.choice].package) else return 0
  if cursor.requirement > release.requires.size { return 0 }
  steps_to_meet(@stable, release.requires[cursor.requirement..])
    + backlog(@stable, @chosen[cursor.choice + 1..])
}

proof fn choosing_frees_steps(
  stable: [Release],
  was: [Size?],
  now: [Size?],
  package: Size,
  count: Size,
) {
  require was.size == stable.size,
    now.size == stable.size,
    count <= stable.size,
    package < stable.size
  require was[package] is none, now[package] is not none
  require every other in 0..stable.size { other == package or now[other] == was[other] }
  claim reserve(stable, was, count)
    == reserve(stable, now, count)
      + if package < count {
        steps_to_choose(stable[package]) + work_for(stable, package)
      } else {
        0
      }

  if count > 0 { choosing_frees_steps(stable, was, now, package, count - 1) }
}

proof fn finishing_a_choice(search: Search, cursor: Cursor) {
  require cursor.choice < search.chosen.size
  require every choice in search.chosen { choice.package < search.stable.size }
  require cursor.requirement == search.stable[search.chosen[cursor.choice].package].requires.size
  claim search.backlog_from(cursor)
    == 1 + search.backlog_from(Cursor { choice: cursor.choice + 1, requirement: 0 })
}

proof fn meeting_a_need(search: Search, earlier: Search, cursor: Cursor, need: Need) {
  require cursor.choice < earlier.chosen.size, search.has_met(earlier, need)
  require need.package == earlier.chosen[cursor.choice].package,
    need.requirement == cursor.requirement
  require earlier.spare_steps() + 1 >= earlier.backlog_from(cursor)
  claim search.spare_steps()
    >= search.backlog_from(Cursor { ..cursor, requirement: cursor.requirement + 1 })

  needs = search.stable[need.package].requires
  prove steps_to_meet(search.stable, needs[need.requirement..])
    == 1
      + 2 * offer_count(search.stable, needs[need.requirement].name)
      + steps_to_meet(search.stable, needs[need.requirement + 1..])
  prove if search.has_pushed(earlier) {
    search.chosen[cursor.choice + 1..]
      == earlier.chosen[cursor.choice + 1..] + [search.chosen[earlier.chosen.size]]
  }
}
