// Moves a batch from testing to stable, if the gate allows it.
import error
import json { Json }
import server/db { Tx }
import server/http { SignedIn }
import server/slots
import server/verbs { Verbs }
import ./access { Turn }
import ./catalog { Entry }
import ./failures
import ./gate { Refusal }
import ./history
import ./names { Name }
import ./releases { Release }
import ./versions { Version }

// The steps that the search may take for one batch, which is a second or two of work.
const search_budget = 20_000_000

// How long a batch may wait behind others.
const max_wait = 60s

pub fn add_routes(edit router: http.Router<Text>) {
  router.with(
    http.Options { max_body: 1 << 20, time_limit: max_wait + 60s, cpu: 20s, memory: 1 << 30 },
    group => { group.write("POST /promotions", promote) },
  )
}

data Item is Json { package: Name, version: Version }

data Batch is Json { versions: List<Item> }
  where not versions.is_empty(), "a batch needs at least one version",
    Set.of(versions.map(item => item.package)).size == versions.size,
    "a batch can have only one version of each package"

// Promotions take turns anyway, so they queue here, where they don't hold a database connection.
fn promote(caller: SignedIn<Text>, request: http.Request, batch: Batch) -> http.Response {
  slots.run_when_free("promotions", () => 1, max_wait, () => {
    // Only this kind of transaction may call `compute`, which keeps other requests from waiting for
    // the search. Nothing in it can deadlock, so it needs no retries.
    promoted = db.transaction_no_retry(
      tx => try_to_promote(edit tx, caller, request, batch)
    ) catch Refused(refused) {
      return http.json(409, json.encode(refused))
    }

    http.json(201, json.encode(promoted))
  }) else fail error.unavailable("too many promotions are waiting", code: "busy")
}

fn try_to_promote(
  edit tx: Tx,
  caller: SignedIn<Text>,
  request: http.Request,
  batch: Batch,
) -> history.Promotion {
  // Stable is read only once it's locked, and changed only once the gate has allowed that.
  claim before catalog.stable_entries(_) { access.wait_for_turn returned _ }
  claim before save(_, _, _, _) { gate.refusal returned none }

  packages = access.lock_own_packages(edit tx, caller, batch.versions.map(item => item.package))

  // Stable can't change between here and the commit.
  turn = access.wait_for_turn(edit tx, caller)
  entering = find_in_testing(edit tx, batch)
  current = catalog.stable_entries(edit tx)
  before = catalog.releases_of(edit tx, current)
  after = gate.with_batch(before, catalog.releases_of(edit tx, entering))
  if request.compute(() => gate.refusal(before, after, search_budget)) is some(refusal) {
    fail describe(refusal, after, current + entering)
  }

  save(edit tx, turn, packages, entering)
  history.find(edit tx, turn.number)
}

fn find_in_testing(edit tx: Tx, batch: Batch) -> List<Entry> {
  names = batch.versions.map(item => item.package)
  numbers = batch.versions.map(item => "{item.version}")
  rows = tx.all<Entry>("""
    select entry.* from {catalog.entries(access.versions())} entry
    join unnest({names}::text[], {numbers}::text[]) item (package, version) using (package, version)
    """)
  found = Map.of(rows, entry => (entry.package, entry))

  batch.versions.map(item => {
    entry = found.get(item.package) else fail failures.about(
      item.package,
      error.new(404, "that version hasn't been uploaded", code: "no_such_version"),
    )
    if entry.area != :testing {
      fail failures.about(
        item.package,
        error.conflict("that version has already been promoted", code: "not_in_testing"),
      )
    }

    copy entry
  })
}

fn save(edit tx: Tx, turn: Turn, packages: [access.OwnPackage], entering: [Entry]) {
  ids = entering.map(entry => entry.id)
  history.record(edit tx, turn, ids)

  versions = access.versions_to_promote(turn, packages)
  tx.execute("update {versions} set area = 'superseded' where area = 'stable'")
  tx.must_change("update {versions} set area = 'stable' where id = any({ids})")
}

data Broken is Json {
  package: Text,
  version: Version,
  maintainer: Text,
  why: List<Text>,
  is_cut_short: Bool,
}

data Refused is Json {
  error: Text,
  code: Text,
  would_break: List<Broken>,
  // The package that the search gave up on. More may break than it had found by then.
  undecided: Text?,
}

// `entries` has a version of each package in `after`.
fn describe(refusal: Refusal, after: [Release], entries: [Entry]) -> Refused {
  maintainers = Map.of(entries, entry => (Text(entry.package), entry.maintainer))
  broken = refusal.broken.map(breakage => {
    release = after[breakage.package]
    Broken {
      package: release.name,
      version: release.version,
      maintainer: maintainers.get(release.name) else panic("each release came from an entry"),
      why: breakage.why.reasons,
      is_cut_short: breakage.why.is_cut_short,
    }
  })

  (code, message) = if broken.is_empty() {
    ("undecided", "the search ran out of steps before it could tell whether this batch is safe")
  } else {
    ("would_break", "this batch would leave packages in stable that can't be installed")
  }

  Refused {
    error: message,
    code,
    would_break: broken.sorted_by(it => it.package[..]),
    undecided: refusal.gave_up_on.map(package => copy after[package].name),
  }
}
