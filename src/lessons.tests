import ./notation { release }

test "lessons build on each other until one package is left to blame" {
  stable = [
    "app 1, requires gui, requires tls",
    "gui 1, requires qt",
    "qt 5, conflicts tls",
    "tls 3",
  ].map(text => release(text))
  var lessons = Lessons(stable)

  clash = Clash { package: 2, conflict: 0, other: 3 }
  lessons.learn(Need { package: 1, requirement: 0 }, [:clash(clash)])
  expect lessons.learned[0].packages == [1, 3] and lessons.broken_by(0) is none

  lessons.learn(Need { package: 0, requirement: 1 }, [:lesson(0)])
  lessons.learn(Need { package: 0, requirement: 0 }, [:lesson(1)])
  expect lessons.broken_by(2) == 0
}

test "a requirement that nothing meets breaks its package" {
  stable = ["app 1, requires lib <2", "lib 2"].map(text => release(text))
  var lessons = Lessons(stable)
  lessons.learn(Need { package: 0, requirement: 0 }, [])
  expect lessons.broken_by(0) == 0
}
