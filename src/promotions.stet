// Moves a batch from testing to stable, if the gate allows it.
import server/db { Tx }
import server/http { SignedIn }
import server/verbs { Verbs }
import ./access { Login, Mandate, OwnPackage, Turn }
import ./batches { Batch, find_in_testing, is_batch }
import ./budgets
import ./catalog { Entry }
import ./changes
import ./gate
import ./history
import ./queues
import ./refusals { Refused }
import ./releases { Release, relation_count }
import ./versions { Version }

pub fn add_routes(edit router: http.Router<Login>) {
  router.with(http.Options { ..queues.limits, max_body: batches.max_bytes }, group => {
    group.write("POST /promotions", promote)
  })
}

fn promote(caller: SignedIn<Login>, request: http.Request, batch: Batch) -> http.Response {
  claim before try_to_promote(_, by, _, asked) {
    by.id.account_id == caller.id.account_id and asked == batch
  }

  // A batch is only reported as promoted once it's committed.
  claim if succeeds and result.status != 409 {
    db.transaction_no_retry returned _ and save returned _
  }

  queues.change_stable(tx => try_to_promote(edit tx, caller, request, batch))
}

fn try_to_promote(
  edit tx: Tx,
  caller: SignedIn<Login>,
  request: http.Request,
  batch: Batch,
) -> history.Promotion {
  // The batch and stable are read only once stable is locked.
  claim before find_in_testing(_, _) { access.wait_for_turn returned _ }
  claim before catalog.stable_entries(_) { access.wait_for_turn returned _ }

  // What's saved is the caller's batch, of their own packages, and the gate has allowed just that.
  claim before save(_, turn, mandate, entering) {
    is_batch(entering, batch)
      and (mandate is :own(packages) and are_own(packages, caller, batch))
      and (any access.wait_for_turn(_, _) returned given { given.number == turn.number })
      and was_allowed(entering)
  }

  claim if succeeds { save returned _ }
  claim move_batch.calls.size <= 1

  access.hold_token(edit tx, caller.id)
  packages = access.lock_own_packages(edit tx, caller, batch.packages())
  turn = access.wait_for_turn(edit tx, caller)
  move_batch(edit tx, request, turn, :own(packages), batch)
}

// A proposal's batch moves by this too. With the turn held, stable can't change between here and
// the commit.
pub fn move_batch(
  edit tx: Tx,
  request: http.Request,
  turn: Turn,
  mandate: Mandate,
  batch: Batch,
) -> history.Promotion {
  // What's saved is this batch, and the gate has allowed just that.
  claim before save(_, in_turn, by, entering) {
    in_turn.number == turn.number
      and identical(by, mandate)
      and is_batch(entering, batch)
      and was_allowed(entering)
  }

  // Stable never grows past its limit.
  claim before save(_, _, _, _) {
    any gate.refusal(before, after, _) returned none {
      relation_count(after) <= max(changes.max_relations, relation_count(before))
    }
  }

  // A batch is saved once if it's reported as promoted, and not at all if it's refused.
  claim save.calls.size <= 1
  claim if succeeds { save returned _ }
  claim if fails Refused(_) { save never called }

  // A refusal reports what the gate said about this batch.
  claim if fails Refused(refused) {
    any find_in_testing(_, _) returned entering {
      is_batch(entering, batch) and was_refused(entering, refused)
    }
  }

  (entering, change) = changes.read_batch(edit tx, batch)
  changes.ask_gate(request, change)
  save(edit tx, turn, mandate, entering)
  history.find(edit tx, turn.number)
}

spec fn are_own(packages: [OwnPackage], caller: SignedIn<Login>, batch: Batch) -> Bool {
  packages.size == batch.versions.size
    and every at, item in batch.versions { packages[at].is_held_by(caller, item.package) }
}

spec fn was_allowed(entering: [Entry]) -> Bool {
  any gate.refusal(before, after, budget) returned none {
    is_question(before, after, budget, entering)
  }
}

spec fn was_refused(entering: [Entry], refused: Refused) -> Bool {
  any gate.refusal(before, after, budget) returned some(refusal) {
    is_question(before, after, budget, entering) and refusals.reports(refused, refusal, after)
  }
}

// `before` is stable as it was read, and `after` is that with the releases of `entering`.
spec fn is_question(before: [Release], after: [Release], budget: Int, entering: [Entry]) -> Bool {
  budget == budgets.search_steps
    and (any catalog.stable_entries(_) returned current { were_read(before, current) })
    and any gate.with_batch(stable, added) returned outcome {
      identical(stable, before) and were_read(added, entering) and identical(outcome, after)
    }
}

spec fn were_read(releases: [Release], entries: [Entry]) -> Bool {
  any catalog.releases_of(_, asked) returned found {
    asked == entries and identical(found, releases)
  }
}

fn save(edit tx: Tx, turn: Turn, mandate: Mandate, entering: [Entry]) {
  // The history gets just these versions, and the database then lets no others enter stable.
  claim if succeeds { history.record returned _ }
  claim before history.record(_, given, ids, _) {
    given.number == turn.number and ids == entering.map(entry => entry.id)
  }

  // Recording the moves makes any proposal of these versions stale, if it's still open.
  var proposal_id: Int? = none
  if mandate is :proposal(proposal, _) {
    tx.must_change("update {access.proposal_to_promote(turn, proposal)} set state = 'promoted'")
    proposal_id = proposal.id
  }

  ids = entering.map(entry => entry.id)
  history.record(edit tx, turn, ids, proposal_id)

  versions = access.versions_to_promote(turn, mandate)
  tx.execute("update {versions} set area = 'superseded' where area = 'stable'")
  tx.must_change("update {versions} set area = 'stable' where id = any({ids})")
}
