import random
import ./model
import ./notation { release }

fn applies_to(before: [Str], after: [Str]) -> Bool {
  applies(before.map(text => release(text)), after.map(text => release(text)))
}

test "a drop-in adds no package, and provides the same names" {
  expect applies_to(["a 1, provides x, provides y"], ["a 2, provides y, provides x"])
  expect not applies_to(["a 1"], ["a 2", "b 1"])
  expect not applies_to(["a 1"], ["a 2, provides x"])
  expect not applies_to(["a 1, provides x"], ["a 2"])
}

test "a drop-in may drop, repeat and reorder relations, but has none on a new name" {
  kind = each("requires", "conflicts")
  expect applies_to(["a 1, {kind} x, {kind} y, {kind} z"], ["a 2, {kind} z, {kind} x, {kind} z"])
  expect not applies_to(["a 1, {kind} x"], ["a 2, {kind} y"])
}

test "ranges count for what they match, in the batch or out of it" {
  expect applies_to(["lib 1", "app 1, requires lib <2"], ["lib 2", "app 2, requires lib >=2"])
  expect not applies_to(["lib 1", "app 1, requires lib <2"], ["lib 2", "app 1, requires lib <2"])
  expect applies_to(["lib 1", "app 1, conflicts lib <2"], ["lib 2", "app 1, conflicts lib <2"])
  expect not applies_to(["lib 1", "app 1, conflicts lib >1"], ["lib 2", "app 1, conflicts lib >1"])
  expect applies_to(["lib 1, conflicts lib >1"], ["lib 2, conflicts lib >1"])
}

test "any one of several relations on a name may be the earlier one" {
  shim = "shim 1, provides lib"
  expect applies_to(
    ["lib 1", shim, "app 1, requires lib, requires lib >5, requires lib <2"],
    ["lib 2", shim, "app 2, requires lib <2"],
  )
  expect applies_to(
    ["lib 1", "app 1, conflicts lib >1, conflicts lib <2, conflicts lib >5"],
    ["lib 2", "app 2, conflicts lib >1"],
  )
}

test "drop-ins are just what the model says, and break nothing" {
  var rng = random.new(5), count = 0
  for _ in 0..500 {
    var stable = model.any_repository(edit rng)
    for _ in 0..10 {
      var after = copy stable
      for _ in 0..=rng.below(3) {
        package = rng.below(stable.size)
        after[package] = model.any_successor(edit rng, stable[package])
      }

      expect applies(stable, after) == model.is_drop_in(stable, after)
      if applies(stable, after) {
        expect Set.of(model.broken(stable)).has_all(Set.of(model.broken(after)))
        count += 1
      }

      stable = after
    }
  }

  expect 1_000 < count < 4_000
}

// This would pass its time limit if relations were compared in pairs, or with each provider.
test "very many relations on a name that very many provide are compared in linear time" {
  var app = release("app 1")
  app.requires = List.filled(200_000, notation.relation("lib <2")) + [notation.relation("lib >5")]
  app.conflicts = List.filled(200_000, notation.relation("lib >1")) + [notation.relation("lib")]
  rest = [app] + List.filled_by(100_000, at => release("shim{at} 1, provides lib"))
  expect applies(rest + [release("lib 1")], rest + [release("lib 2")])
}
