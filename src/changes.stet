// Reads what a batch or a retirement would do to stable, and asks the gate about it. Nothing here
// locks or saves anything.
import error
import server/db { Tx }
import server/http
import ./batches { Batch, Item }
import ./budgets
import ./catalog { Entry }
import ./failures
import ./gate
import ./refusals
import ./releases { Release, relation_count }

// Each promotion reads all of stable, even one that would make it smaller. So if stable outgrew a
// request's memory, it could never be changed again. With the longest names and ranges, replacing
// this many takes under 2 GiB.
pub const max_relations = 1_000_000

// A refusal calls the change by this name.
type Kind = batch | retirement

// Stable as it is, and as it would be. `entries` has a version of each package in `after`.
pub type Change { kind: Kind, before: List<Release>, after: List<Release>, entries: List<Entry> }

// Returns the entries that would enter stable, and the change. Fails if one of the versions isn't
// in testing, or if stable has no room for them.
pub fn read_batch(edit tx: Tx, batch: Batch) -> (List<Entry>, Change) {
  entering = batches.find_in_testing(edit tx, batch)
  var entries = catalog.stable_entries(edit tx)
  before = catalog.releases_of(edit tx, entries)

  // The batch is counted before it's read, since it too could be larger than memory.
  room = max(max_relations, relation_count(before))
  check_room(catalog.count_relations(edit tx, entering), room)
  after = gate.with_batch(before, catalog.releases_of(edit tx, entering))
  check_room(relation_count(after), room)

  entries.extend(entering)
  (entering, Change { kind: :batch, before, after, entries })
}

fn check_room(relations: Int, room: Int) {
  claim succeeds == (relations <= room)

  if relations > room {
    fail error.conflict(
      "stable can't hold this many requirements, conflicts and virtual names",
      code: "stable_full",
    )
  }
}

// Returns the entry that would leave stable, and the change. Fails with 409 if it isn't there.
pub fn read_retirement(edit tx: Tx, item: Item) -> (Entry, Change) {
  (staying, leaving) = set_apart(catalog.stable_entries(edit tx), item)

  // The gate compares packages by position. With this one last, the rest keep theirs, and so only
  // its dependents are searched.
  entries = staying + [leaving]
  before = catalog.releases_of(edit tx, entries)
  after = copy before[..entries.size - 1]
  (leaving, Change { kind: :retirement, before, after, entries })
}

// Returns the rest of stable, and the item's entry.
fn set_apart(stable: [Entry], item: Item) -> (List<Entry>, Entry) {
  at = stable.find_where(entry => entry.package == item.package and entry.version == item.version)
    else fail failures.about(
      item.package,
      error.conflict("that version isn't in stable", code: "not_in_stable"),
    )
  (stable[..at] + stable[at + 1..], stable[at])
}

// Fails with `Refused` unless the gate allows the change.
pub fn ask_gate(request: http.Request, change: Change) {
  refusal = request.compute(() => gate.refusal(change.before, change.after, budgets.search_steps))
    else return
  fail refusals.describe(refusal, change.after, change.entries, change.kind.name)
}
