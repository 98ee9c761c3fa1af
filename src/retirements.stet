// Takes a version out of stable and puts nothing in its place, if the gate allows it.
import server/db { Tx }
import server/http { SignedIn }
import server/verbs { Verbs }
import ./access { Login, OwnPackage, Turn }
import ./batches { Item }
import ./catalog { Entry }
import ./changes
import ./gate
import ./history
import ./names { Name }
import ./queues
import ./refusals { Refused }
import ./versions { Version }

pub fn add_routes(edit router: http.Router<Login>) {
  router.with(queues.limits, group => {
    group.write("POST /packages/:name/versions/:version/retire", retire)
  })
}

fn retire(
  caller: SignedIn<Login>,
  request: http.Request,
  name: Name,
  version: Version,
) -> http.Response {
  claim before try_to_retire(_, by, _, item) {
    by.id.account_id == caller.id.account_id and item.package == name and item.version == version
  }

  // A version is only reported as retired once that's committed.
  claim if succeeds and result.status != 409 {
    db.transaction_no_retry returned _ and save returned _
  }

  queues.change_stable(tx => try_to_retire(edit tx, caller, request, Item {
    package: name,
    version,
  }))
}

fn try_to_retire(
  edit tx: Tx,
  caller: SignedIn<Login>,
  request: http.Request,
  item: Item,
) -> history.Promotion {
  // Stable is read only once it's locked.
  claim before catalog.stable_entries(_) { access.wait_for_turn returned _ }

  // What's retired is the version that was named, of the caller's own package, and the gate has
  // allowed just that.
  claim before save(_, turn, package, leaving) {
    leaving.package == item.package
      and leaving.version == item.version
      and package.is_held_by(caller, item.package)
      and (any access.wait_for_turn(_, _) returned given { given.number == turn.number })
      and was_allowed(leaving)
  }

  // It's saved once if it's reported as retired, and not at all if the gate refuses it.
  claim save.calls.size <= 1
  claim if succeeds { save returned _ }
  claim if fails Refused(_) { save never called }

  access.hold_token(edit tx, caller.id)
  batches.check_uploaded(edit tx, [item])
  package = access.lock_own_packages(edit tx, caller, [item.package])[0]
  turn = access.wait_for_turn(edit tx, caller)

  // With the turn held, stable can't change between here and the commit.
  (leaving, change) = changes.read_retirement(edit tx, item)
  changes.ask_gate(request, change)
  save(edit tx, turn, package, leaving)
  history.find(edit tx, turn.number)
}

// The gate was asked about all of stable as it was read, and about that without `leaving`.
spec fn was_allowed(leaving: Entry) -> Bool {
  any catalog.stable_entries(_) returned stable {
    any catalog.releases_of(_, asked) returned found {
      ends_with_leaving(asked, stable, leaving)
        and any gate.refusal(before, after, _) returned none {
          identical(before, found) and gate.lacks_the_last(after, before)
        }
    }
  }
}

// It's stable in the same order, but with `leaving` moved to the end.
spec fn ends_with_leaving(entries: [Entry], stable: [Entry], leaving: Entry) -> Bool {
  any at in 0..stable.size {
    stable[at] == leaving and entries == stable[..at] + stable[at + 1..] + [leaving]
  }
}

fn save(edit tx: Tx, turn: Turn, package: OwnPackage, leaving: Entry) {
  // The history gets just this version, and the database then lets no other be retired.
  claim if succeeds { history.record_retirement returned _ }
  claim before history.record_retirement(_, given, id) {
    given.number == turn.number and id == leaving.id
  }

  history.record_retirement(edit tx, turn, leaving.id)
  tx.must_change(
    "update {access.version_to_retire(turn, package)} set area = 'retired' where id = {leaving.id}"
  )
}
