import ./model
import ./notation { release }
import ./releases { Release }
import ./search

// Explains the first release.
fn explained(stable: [Release], max_reasons: Int = 100) -> Explanation {
  var lessons = Lessons(stable)
  _ = search.run(stable, edit lessons, [0], 100_000, 0)
  id = lessons.learned.size - 1
  expect lessons.broken_by(id) == 0
  why(lessons, id, max_reasons)
}

fn reasons(stable: [Str]) -> List<Text> {
  explanation = explained(stable.map(text => release(text)))
  expect not explanation.is_cut_short
  explanation.reasons
}

expect reasons(["app 1, requires lib"])
  == ["app 1.0.0 requires lib, which nothing in stable would provide"]

expect reasons(["app 1, requires lib >=1 <2", "lib 2"])
  == ["app 1.0.0 requires lib >= 1.0.0 and < 2.0.0, but stable would have lib 2.0.0"]

expect reasons(["app 1, requires lib", "lib 2, requires gone"]) == [
  "app 1.0.0 requires lib, which only lib 2.0.0 would meet",
  "lib 2.0.0 couldn't be installed either",
]

test "every provider is accounted for, and what's beside the point is left out" {
  stable = [
    "app 1, requires libc, requires tls, requires mail-server",
    "libc 2",
    "tls 3, conflicts exim <5",
    "exim 4, provides mail-server",
    "postfix 3, provides mail-server, requires old-tls",
    "old-tls 1, conflicts tls",
  ]
  expect reasons(stable) == [
    "app 1.0.0 requires tls, which only tls 3.0.0 would meet",
    "app 1.0.0 requires mail-server, which only exim 4.0.0 or postfix 3.0.0 would meet",
    "tls 3.0.0 conflicts with exim < 5.0.0, and so with exim 4.0.0",
    "postfix 3.0.0 requires old-tls, which only old-tls 1.0.0 would meet",
    "old-tls 1.0.0 conflicts with tls, and so with tls 3.0.0",
  ]
}

test "a long list of providers is counted" {
  providers = List.filled_by(7, at => release("m{at} 1, provides mail"))
  expect explained([release("app 1, requires mail, conflicts mail")] + providers).reasons[0]
    == "app 1.0.0 requires mail, which only m0 1.0.0 or m1 1.0.0 or m2 1.0.0 or m3 1.0.0 or m4 1.0.0 or 2 others would meet"
}

test "an explanation says when it's cut short" {
  stable = model.pigeonholes(3).reversed()
  whole = explained(stable)
  expect not whole.is_cut_short and explained(stable, whole.reasons.size) == whole
  expect explained(stable, 3)
    == Explanation { reasons: copy whole.reasons[..3], is_cut_short: true }
}

expect reasons(["app 1, requires lib, conflicts lib", "lib 2, provides lib"])[0]
  == "app 1.0.0 requires lib, which only lib 2.0.0 would meet"
