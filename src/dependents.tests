import random
import ./model
import ./notation { release }

test "dependents are found through ranges, virtual names and cycles, nearest first" {
  stable = [
    "cron 1, requires mail-server, requires backup",
    "backup 1, requires cron",
    "exim 4, provides mail-server, requires tls >=3",
    "postfix 3, provides mail-server, conflicts tls",
    "old-tool 1, requires tls <3",
    "tls 3",
  ].map(text => release(text))
  expect of(stable, [5]) == Walk { through: [2, 0, 5, none, none, 5], found: [5, 2, 0, 1] }
}

test "it finds just what repeated passes over every pair do" {
  var rng = random.new(2)
  for _ in 0..1_000 {
    stable = model.any_repository(edit rng)
    expect of(stable, [0]).found.sorted() == model.dependents(stable, 0).sorted()
  }
}

// It's as large as uploads and stable can be, and only finishes in time if that takes a few steps
// for each requirement.
test "a requirement that's repeated isn't compared with its repeats" {
  var fussy = release("fussy 1")
  fussy.requires = List.filled(1_850, notation.relation("l >5"))
  stable = [release("l 1"), release("stand-in 1, provides l")]
    + List.filled_by(540, at => Release { ..fussy, name: "fussy{at}" })
  expect of(stable, [0]).found == [0] and of(stable, [1]).found.size == 541
}
