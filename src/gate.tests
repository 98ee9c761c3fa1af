import random
import ./model
import ./notation { release }

fn all(texts: [Str]) -> List<Release> { texts.map(text => release(text)) }

// The names of what the batch would break.
fn broken_by(stable: [Str], batch: [Str]) -> List<Text> {
  after = with_batch(all(stable), all(batch))
  refused = refusal(all(stable), after, 100_000) else return []
  expect refused.gave_up_on is none
  refused.broken.map(breakage => copy after[breakage.package].name).sorted()
}

expect with_batch(all(["a 1", "b 1"]), all(["c 1", "a 2"])) == all(["a 2", "b 1", "c 1"])

test "an upgrade that strands its dependents has to move with them" {
  stable = ["lib 1", "app 1, requires lib <2", "plugin 1, requires app", "other 1"]
  expect broken_by(stable, ["lib 2"]) == ["app", "plugin"]
  expect broken_by(stable, ["app 2, requires lib >=2"]) == ["app", "plugin"]
  expect broken_by(stable, ["lib 2", "app 2, requires lib >=2"]) == []
  expect broken_by(stable, ["lib 1.5"]) == []
}

test "packages may conflict, until one needs both" {
  stable = ["a 1", "b 1"]
  expect broken_by(stable, ["a 2, conflicts b"]) == []
  expect broken_by(stable + ["both 1, requires a, requires b"], ["a 2, conflicts b"]) == ["both"]
}

test "the last provider of a name can't drop it" {
  stable = ["cron 1, requires mail", "exim 1, provides mail", "postfix 1, provides mail"]
  expect broken_by(stable, ["exim 2"]) == []
  expect broken_by(stable, ["exim 2", "postfix 2"]) == ["cron"]
}

test "over many batches, just those that break something are refused" {
  var rng = random.new(3), allowed = 0, refused = 0
  for _ in 0..100 {
    var stable = List<Release>()
    for _ in 0..60 {
      var batch = List<Release>()
      for _ in 0..=rng.below(2) {
        batch.push(model.any_release(edit rng, rng.below(model.package_count)))
      }

      after = with_batch(stable, batch)
      if refusal(stable, after, 100_000) is some(found) {
        expect found.broken.map(breakage => breakage.package).sorted() == model.broken(after)
        refused += 1
      } else {
        expect model.broken(after) == []
        stable = after
        allowed += 1
      }
    }
  }

  expect allowed > 1_000 and refused > 1_000
}

test "a batch that can't be decided in time is refused" {
  puzzle = model.pigeonholes(12)
  expect refusal([], puzzle, 100_000) == Refusal { broken: [], gave_up_on: puzzle.size - 1 }
}

test "a package that's slow to decide doesn't hold up an unrelated batch" {
  stable = model.pigeonholes(12) + all(["way-out 1, provides pigeon0", "lib 1"])
  batch = all([each("lib 2", "lib 2, provides api")])
  expect refusal(stable, with_batch(stable, batch), 100) is none
}

fn sizes_unless_cut_to_three(refused: Refusal) -> List<Int> {
  refused.broken
    .filter(it => not (it.why.reasons.size == 3 and it.why.is_cut_short))
    .map(it => Int(it.why.reasons.size))
}

test "when very much would break, all of it is named, with a few reasons each" {
  stable = List.filled_by(5_000, at => release("p{at} 1, requires a, requires b"))
    + all(["a 1, requires c", "b 1", "c 1"])
  refused = refusal(stable, with_batch(stable, all(["c 2, conflicts b"])), 1_000_000)
    else panic("it should be refused")
  expect refused.broken.size == 5_000
  expect sizes_unless_cut_to_three(refused) == [4]
}

// Packages 1 to `name_count` require package 0. Then come `user_count` more, which share out
// 100,000 requirements on those names, and may provide them too.
fn tangle(name_count: Int, user_count: Int, range: Str, do_users_provide: Bool) -> List<Release> {
  var stable =
    [release("root 1")] + List.filled_by(name_count, at => release("n{at} 1, requires root"))
  needs = List.filled_by(name_count, at => notation.relation("n{at} {range}"))
  share = 100_000 / user_count
  for user in 0..user_count {
    var next = release("user{user} 1")
    next.requires = List.filled_by(share, at => needs[(user * share + at) % name_count])
    if do_users_provide {
      next.provides = Set.of(next.requires.map(need => Text(need.name)))
    }

    stable.push(next)
  }

  stable
}

// The search has a budget, but the work around it doesn't. A run takes about a second, and would
// pass its time limit if that work grew with the square of stable's size.
test "however stable is tangled, the gate's work is in proportion to it" {
  (name_count, user_count) = (each(1, 50_000), each(1, 100_000))
  (range, do_users_provide) = each((">5", false), ("", false), ("", true))
  stable = tangle(name_count, user_count, range, do_users_provide)
  expect refusal(stable, with_batch(stable, all(["root 2"])), 0) is none

  // This isn't a drop-in, so it's searched.
  after = with_batch(stable, all(["root 2, provides api"]))
  expect packages_at_risk(stable, after).size
    == 1 + name_count + if range.is_empty() { user_count } else { 0 }
  expect refusal(stable, after, 2_000_000) is none
}

test "very many broken packages can share a reason that involves very many others" {
  stable = all(["x 1", "y 1", "hub 1, requires v"])
    + List.filled_by(2_000, at => release("p{at} 1, provides v, requires y"))
    + List.filled_by(200_000, at => release("u{at} 1, requires x, requires hub"))
  refused = refusal(stable, with_batch(stable, all(["y 2, conflicts x"])), budgets.search_steps)
    else panic("it should be refused")
  expect refused.broken.size == 200_000
  expect sizes_unless_cut_to_three(refused) == [2_004]
}

// Each of 3,400 apps needs ssl by way of two packages, and tls by way of two others.
fn with_apps(libraries: [Str]) -> List<Release> {
  all(["http 1, requires ssl", "web 1, requires http"])
    + all(["smtp 1, requires tls", "mail 1, requires smtp"])
    + List.filled_by(3_400, at => release("app-{at} 1, requires web, requires mail"))
    + all(libraries)
}

// Expects just the apps to break, and returns the first explanation that's whole.
fn cause(before: [Release], after: [Release]) -> List<Text> {
  refused = refusal(before, after, 1_000_000) else panic("it should be refused")
  expect refused.gave_up_on is none and refused.broken.size == 3_400
  expect refused.broken.all(it => after[it.package].name.starts_with("app-"))
  refused.broken.first_where(it => not it.why.is_cut_short)?.why.reasons else []
}

test "a large refusal of a batch gives its cause" {
  stable = with_apps(["ssl 1", "tls 1"])
  expect cause(stable, with_batch(stable, all(["ssl 2, conflicts tls"]))).sorted() == [
    "app-0 1.0.0 requires mail, which only mail 1.0.0 would meet",
    "app-0 1.0.0 requires web, which only web 1.0.0 would meet",
    "http 1.0.0 requires ssl, which only ssl 2.0.0 would meet",
    "mail 1.0.0 requires smtp, which only smtp 1.0.0 would meet",
    "smtp 1.0.0 requires tls, which only tls 1.0.0 would meet",
    "ssl 2.0.0 conflicts with tls, and so with tls 1.0.0",
    "web 1.0.0 requires http, which only http 1.0.0 would meet",
  ]
}

test "a large refusal of a retirement gives its cause" {
  stable = with_apps(["tls 1", "ssl 1, conflicts tls", "libressl 1, provides ssl"])
  expect cause(stable, stable[..stable.size - 1])
    .has("ssl 1.0.0 conflicts with tls, and so with tls 1.0.0")
}

// The same packages, with only the requirements and conflicts that these sentences give.
fn as_told(releases: [Release], reasons: [Text]) -> List<Release> {
  releases.map(it => Release {
    ..it,
    requires: it.requires.filter(need => {
      reasons.any(reason => reason.starts_with("{it.label()} requires {need.label()},"))
    }),
    conflicts: it.conflicts.filter(conflict => {
      reasons.any(reason => reason.starts_with("{it.label()} conflicts with {conflict.label()},"))
    }),
  })
}

fn stands_alone(why: Explanation) -> Bool {
  not why.is_cut_short and not why.reasons.any(reason => reason.ends_with("installed either"))
}

fn crowd(size: Int, name: Str) -> List<Release> {
  List.filled_by(size, at => release("user{at} 1, requires {name}"))
}

test "however much would break, one explanation is enough by itself to show what's wrong" {
  set_time_limit(2m)
  var rng = random.new(6), long_causes = 0
  for _ in 0..3_000 {
    releases = model.any_repository(edit rng)
    broken = model.broken(releases)
    if broken.is_empty() { continue }

    // Where little is broken, no other package has a shorter story to tell.
    users = crowd(if broken.size == 1 { 2_600 } else { 0 }, releases[broken[0]].name)
    refused = refusal([], releases + users, 1_000_000) else panic("it should be refused")
    found = refused.broken.first_where(it => stands_alone(it.why))
      else panic("no explanation stands alone")
    expect model.broken(as_told(releases, found.why.reasons)).has(found.package)
    long_causes += Int(not users.is_empty() and found.why.reasons.size > min_reasons_each)
  }

  expect long_causes > 10
}

// The first of these conflicts with the last, which it needs. That takes `size` sentences to say.
fn ring(name: Str, size: Int) -> List<Release> {
  [release("{name}0 1, requires {name}1, conflicts {name}{size - 1}")]
    + List.filled_by(size - 2, at => release("{name}{at + 1} 1, requires {name}{at + 2}"))
    + [release("{name}{size - 1} 1")]
}

// The size of the longest explanation, and whether it stands alone.
fn longest(after: [Release]) -> (Int, Bool) {
  refused = refusal([], after, 1_000_000) else panic("it should be refused")
  found = refused.broken.max_by(it => it.why.reasons.size) else panic("something should break")
  (found.why.reasons.size, stands_alone(found.why))
}

test "a cause is only cut if it has over 10,000 sentences, and no shorter one can be given" {
  expect longest(ring("a", 10_000) + crowd(4_000, "a0")) == (10_000, true)
  expect longest(ring("a", 10_001) + crowd(4_000, "a0")) == (10_000, false)
  expect longest(ring("a", 10_001) + ring("b", 9) + crowd(4_000, "a0")) == (9, true)
}

// Two C libraries, and 500 bases that each require one of those and the ten bases before it.
fn shared_base() -> List<Release> {
  all(["glibc 1, provides libc", "musl 1, provides libc"]) + List.filled_by(500, at => {
    var base = release("base-{at + 1} 1, requires libc")
    for earlier in max(at - 9, 1)..=at { base.requires.push(notation.relation("base-{earlier}")) }
    base
  })
}

fn apps_by_turns(count: Int, rivals: [Str]) -> List<Release> {
  List.filled_by(count, at => release("app-{at + 1} 1, requires {rivals[at % rivals.size]}"))
}

// Asks as a retirement does.
fn retiring(stable: [Release], name: Str, budget: Int = budgets.search_steps) -> Refusal? {
  staying = stable.filter(it => it.name != name)
  refusal(staying + stable.filter(it => it.name == name), staying, budget)
}

test "changes under apps that need two desktops by turns are decided" {
  var stable = shared_base()
    + all(["gnome 1, requires base-500, conflicts kde", "kde 1, requires base-500"])
    + apps_by_turns(8_000, ["gnome", "kde"])
  with_iconv = with_batch(stable, all(["glibc 1.1, provides libc, provides iconv"]))
  expect refusal(stable, with_iconv, budgets.search_steps) is none
  expect retiring(with_iconv, "musl") is none

  stable = with_iconv.filter(it => it.name != "musl")
  after = with_batch(stable, all(["glibc 2, provides libc, conflicts kde"]))
  refused = refusal(stable, after, budgets.search_steps) else panic("it should be refused")
  expect refused.gave_up_on is none
  expect refused.broken.map(it => copy after[it.package].name).sorted()
    == (List.filled_by(4_000, at => "app-{2 * at + 2}") + ["kde"]).sorted()
}

test "a retirement under apps that need three mail servers by turns is decided" {
  servers: List<Str> = ["postfix", "sendmail", "exim"]
  stable = shared_base()
    + ["exim", "postfix", "sendmail"].map(name => {
      release("{name} 1, requires base-500, provides mail-server, conflicts mail-server")
    })
    + apps_by_turns(9_000, servers)
  expect retiring(stable, "musl") is none
}

// One or two sets of two or three rivals over the shared base, some with a stack of their own. Each
// app needs some bases, and one rival of each set, which it may reach through a library of its own.
fn any_rivalry(edit rng: random.Rng) -> List<Release> {
  var stable = shared_base()
  sets = List.filled_by(1 + rng.below(2), _ => 2 + rng.below(2))
  for set, size in sets {
    for rival in 0..size {
      var below: Text = "base-500"
      for layer in 0..rng.below(2) * 200 {
        stable.push(release("stack-{set}-{rival}-{layer} 1, requires {below}"))
        below = "stack-{set}-{rival}-{layer}"
      }

      stable.push(
        release("rival-{set}-{rival} 1, requires {below}, provides set-{set}, conflicts set-{set}")
      )
    }
  }

  (run, base_count, has_library) = (1 + rng.below(3).pow(3), rng.below(5), rng.below(2) == 0)
  for app in 0..3_000 {
    var needs: Text = "", turn = app / run
    for _ in 0..base_count { needs += ", requires base-{1 + rng.below(500)}" }
    for set, size in sets {
      needs += ", requires rival-{set}-{turn % size}"
      turn /= size
    }

    if has_library {
      stable.push(release("lib-{app} 1{needs}"))
      needs = ", requires lib-{app}"
    }

    stable.push(release("app-{app} 1{needs}"))
  }

  stable
}

// A twentieth of the server's budget would install the base fewer than 200 times.
test "with a few rivals over a shared base, no order of uploads makes a safe change undecided" {
  set_time_limit(2m)
  var rng = random.new(7)
  for _ in 0..20 {
    var stable = any_rivalry(edit rng)
    expect retiring(stable, "musl", budgets.search_steps / 20) is none
    expect retiring(stable.reversed(), "musl", budgets.search_steps / 20) is none
    rng.shuffle(edit stable)
    expect retiring(stable, "musl", budgets.search_steps / 20) is none
  }
}

// Each of these needs an installation of its own, which takes nearly 7,000 steps.
test "packages that can't share an installation take no more of the budget than their own" {
  stable = shared_base() + List.filled_by(300, at => {
    release("kernel-{at} 1, requires base-500, provides kernel, conflicts kernel")
  })

  expect retiring(stable, "musl", 300 * 7_000) is none
}

// The loft is easy in the installation that kde starts and the spare joins, and hopeless in any
// other.
test "what the order of uploads happens to make easy is still decided" {
  var puzzle = model.pigeonholes(12)
  var (loft, spare) = (puzzle.pop() else panic("it has a loft"), release("spare 1"))
  spare.provides = Set.of(loft.requires.map(need => Text(need.name)))
  spare.conflicts = List.filled_by(12, hole => notation.relation("hole{hole}"))
  loft.requires.push(notation.relation("kde"))
  stable =
    shared_base() + all(["gnome 1, requires base-500, conflicts kde", "kde 1"]) + [spare, loft]
  expect refusal(puzzle, puzzle + stable, 100_000) is none
}

// It takes as long to find that an app doesn't fit as it would to install its desktop.
test "rivals are decided even if they only conflict at the bottom of long stacks" {
  desktops = List.filled_by(each(2, 3, 6), at => "desktop{at}")
  var stable = shared_base()
  for name in desktops {
    stable.push(release("{name}-0 1, requires base-500, provides toolkit, conflicts toolkit"))
    stable.extend(List.filled_by(2_000, at => release("{name}-{at + 1} 1, requires {name}-{at}")))
    stable.push(release("{name} 1, requires {name}-2000"))
  }

  stable.extend(apps_by_turns(9_000, desktops.map(name => name[..])))
  expect retiring(stable, "musl") is none and retiring(stable.reversed(), "musl") is none
}
