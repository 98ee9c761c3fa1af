// Takes a version out of stable and puts nothing in its place, if the gate allows it.
import error
import server/db { Tx }
import server/http { SignedIn }
import server/verbs { Verbs }
import ./access { Login, OwnPackage, Turn }
import ./batches { Batch, Item }
import ./catalog { Entry }
import ./failures
import ./history
import ./names { Name }
import ./promotions { Change }
import ./versions { Version }

pub fn add_routes(edit router: http.Router<Login>) {
  router.with(promotions.limits, group => {
    group.write("POST /packages/:name/versions/:version/retire", retire)
  })
}

fn retire(
  caller: SignedIn<Login>,
  request: http.Request,
  name: Name,
  version: Version,
) -> http.Response {
  promotions.run_in_queue(tx => try_to_retire(edit tx, caller, request, Item {
    package: name,
    version,
  }))
}

fn try_to_retire(
  edit tx: Tx,
  caller: SignedIn<Login>,
  request: http.Request,
  item: Item,
) -> history.Promotion {
  access.hold_token(edit tx, caller.id)
  batches.check_uploaded(edit tx, Batch { versions: [item] })
  package = access.lock_own_packages(edit tx, caller, [item.package])[0]
  turn = access.wait_for_turn(edit tx, caller)

  // With the turn held, stable can't change between here and the commit.
  (staying, leaving) = set_apart(catalog.stable_entries(edit tx), item)

  // The gate compares packages by position. With this one last, the rest keep theirs, and so only
  // its dependents are searched.
  current = staying + [leaving]
  before = catalog.releases_of(edit tx, current)
  after = copy before[..staying.size]
  promotions.ask_gate(request, Change { current, entering: [], before, after })

  save(edit tx, turn, package, leaving)
  history.find(edit tx, turn.number)
}

// Returns the rest of stable, and the item's entry. Fails with 409 if it isn't there.
fn set_apart(stable: [Entry], item: Item) -> (List<Entry>, Entry) {
  at = stable.find_where(entry => entry.package == item.package and entry.version == item.version)
    else fail failures.about(
      item.package,
      error.conflict("that version isn't in stable", code: "not_in_stable"),
    )
  (stable[..at] + stable[at + 1..], stable[at])
}

fn save(edit tx: Tx, turn: Turn, package: OwnPackage, leaving: Entry) {
  history.record_retirement(edit tx, turn, leaving.id)
  tx.must_change(
    "update {access.version_to_retire(turn, package)} set area = 'retired' where id = {leaving.id}"
  )
}
