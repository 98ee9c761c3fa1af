// Before the search leaves an installation, it adds the later packages that fit, so that they don't
// have to build that one again.
part of search

// It has a budget of its own, so that a package is never given up on because filling was tried.
data Filling { budget: Int, steps_left: Int, has_added: Bool = false }

// Adds those of `later` that fit. It stops once it has run out of patience, so it costs little
// where nothing does.
fn Search.fill(edit self, edit lessons: Lessons, later: [Size]) {
  from constants
  claim identical(lessons.stable, old lessons.stable)

  cost = @steps_at_start - @steps_left
  patience = budgets.patience(cost, @installations.size + 1, @filling.budget)
  lesson_count = lessons.learned.size
  var wasted = 0
  for package in later {
    allowed = min(patience - wasted, @filling.steps_left)
    if allowed <= 0 { break }

    size = @chosen.size
    spent = @try_to_fit(edit lessons, package, allowed)
    @filling.steps_left -= spent
    if @chosen.size > size {
      @filling.has_added = true
      wasted = 0
    } else {
      wasted += spent
    }
  }

  // What it learned is mostly about this installation, and could hide a more useful lesson later.
  @forget_lessons(edit lessons, lesson_count)
}

// Adds a package if that takes about `allowed` steps at most, and returns how many it took. Even
// passing over one takes a step.
fn Search.try_to_fit(edit self, edit lessons: Lessons, package: Size, allowed: Int) -> Int {
  from constants
  claim identical(lessons.stable, old lessons.stable)

  if @has_installed(package) { return 1 }

  // `add` spends `steps_left`, and stops when that runs out. So that holds the allowance for now,
  // and then gets the search's own steps back untouched.
  own_steps = replace(edit @steps_left, allowed - 1)
  size = @chosen.size
  if @add(edit lessons, package) == :out_of_steps { @undo_to(size) }
  allowed - replace(edit @steps_left, own_steps)
}

// Keeps only the first `count` lessons.
fn Search.forget_lessons(edit self, edit lessons: Lessons, count: Size) {
  from constants
  claim identical(lessons.stable, old lessons.stable)

  var involved = Set<Size>()
  for lesson in lessons.learned[count..] {
    if lesson.packages is [broken] { @verdicts[broken] = none }
    for package in lesson.packages {
      @troubles[package] -= 1
      involved.add(package)
    }
  }

  for package in involved {
    @filling.steps_left -= @waiting[package].size
    @waiting[package].retain(id => id < count)
  }

  lessons.keep_first(count)
}
