import random
import ./installs
import ./model
import ./notation { release }

fn everything(stable: [Release]) -> List<Size> { List.filled_by(stable.size, at => Size(at)) }

// Also expects a valid installation for each package that isn't broken.
fn broken_in(
  stable: [Release],
  budget: Int = 1_000_000,
  filling_budget: Int = 500_000,
) -> List<Size> {
  var lessons = Lessons(stable)
  findings = run(stable, edit lessons, everything(stable), budget, filling_budget)
  expect findings.gave_up_on is none
  expect findings.installations.all(chosen => installs.can_install_together(stable, chosen))

  broken = List.filled_by(lessons.learned.size, id => lessons.broken_by(id)).filter_map(it => it)
  covered = Set.of(findings.installations.flat_map(chosen => chosen))
  expect covered.size + broken.size == stable.size
  broken.sorted()
}

test "it goes back on a provider that turns out not to fit" {
  stable = [
    "app 1, requires mail-server, requires gui",
    "exim 4, provides mail-server, requires old-tls",
    "postfix 3, provides mail-server",
    "gui 1, requires tls",
    "tls 3, conflicts old-tls",
    "old-tls 1",
  ].map(text => release(text))
  expect broken_in(stable) == []
  expect broken_in(stable.filter(each_one => each_one.name != "postfix")) == [0]
}

test "packages may require each other, or themselves" {
  expect broken_in(["a 1, requires b", "b 1, requires a, requires b"].map(text => release(text)))
    == []
  expect broken_in(["a 1, requires b", "b 1, requires a >=2"].map(text => release(text))) == [0, 1]
  expect broken_in([]) == []
}

test "it agrees with trying every subset" {
  var rng = random.new(1), broken_count = 0
  for _ in 0..3_000 {
    stable = model.any_repository(edit rng)
    broken = broken_in(stable)
    expect broken == model.broken(stable)
    broken_count += broken.size
  }

  // Both answers are common.
  expect 6_000 < broken_count < 18_000
}

test "a long chain takes steps in proportion to its length, whether or not it's broken" {
  var chain = List.filled_by(20_000, at => release("p{at} 1, requires p{at + 1}"))
  expect broken_in(chain, 200_000).size == 20_000
  chain.push(release("p20000 1"))
  expect broken_in(chain, 200_000) == [] and broken_in(chain.reversed(), 200_000) == []
}

test "choices that have nothing to do with a dead end aren't tried again" {
  var app = release("app 1"), stable = List<Release>()
  for choice in 0..100 {
    app.requires.push(Relation { name: "v{choice}" })
    for side in ["a", "b"] { stable.push(release("{side}{choice} 1, provides v{choice}")) }
  }

  app.requires.push(Relation { name: "x" })
  stable.extend([release("x 1, requires y"), release("y 1, conflicts app"), app])
  expect broken_in(stable, 5_000) == [202]
}

test "it solves a small puzzle, and gives up on a large one" {
  expect broken_in(model.pigeonholes(4)) == [20]

  stable = model.pigeonholes(12)
  var lessons = Lessons(stable)
  expect run(stable, edit lessons, everything(stable), 100_000, 50_000).gave_up_on
    == stable.size - 1
}

test "what's learned about one package doesn't slow down the next" {
  stable = List.filled_by(5_000, at => release("p{at} 1, requires a, requires b"))
    + ["a 1, requires c", "b 1", "c 2, conflicts b"].map(text => release(text))
  expect broken_in(stable, 200_000).size == 5_000
}

// Each package requires a few earlier ones, some need one of 50 services, and a few rule out one of
// a service's five rival providers. Only the middle provider is never ruled out.
fn distribution(size: Int) -> List<Release> {
  var rng = random.new(5)
  var stable = List.filled_by(250, at => {
    release("p{at} 1, provides service{at % 50}, conflicts service{at % 50}")
  })

  for at in 250..size {
    var next = release("p{at} 1")
    for _ in 0..5 {
      earlier = at * rng.below(10_000).pow(3) / 10_000.pow(3)
      if earlier >= 250 { next.requires.push(Relation { name: "p{earlier}" }) }
    }

    if rng.below(10) == 0 {
      next.requires.push(Relation { name: "service{rng.below(50)}" })
    }

    if rng.below(20) == 0 {
      next.conflicts.push(Relation { name: "p{(150 + rng.below(200)) % 250}" })
    }

    stable.push(next)
  }

  stable
}

test "a whole distribution takes a few dozen steps for each package" {
  expect broken_in(distribution(60_000), 4_000_000) == []
}

test "so do very many packages that all conflict with each other" {
  rivals = List.filled_by(10_000, at => release("p{at} 1, provides mail, conflicts mail"))
  expect broken_in(rivals, 300_000) == []
}

test "filling an installation changes no answer, wherever it runs out of steps" {
  var rng = random.new(2), filled = 0
  for _ in 0..3_000 {
    stable = model.any_repository(edit rng)
    filling_budget = rng.below(200)
    expect broken_in(stable, filling_budget: filling_budget) == model.broken(stable)

    var lessons = Lessons(stable)
    filled += Int(run(stable, edit lessons, everything(stable), 100_000, filling_budget).has_filled)
  }

  expect filled > 200
}
