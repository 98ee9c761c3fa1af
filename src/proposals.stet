// Proposals: batches that may hold several maintainers' packages. A member of one is anyone who now
// maintains one of its packages.
import error
import format { Flat }
import json { Json }
import sql { Row }
import server/db { Page, Tx }
import server/http { Created, SignedIn }
import server/owned
import server/row
import server/verbs { Verbs }
import ./access { Login }
import ./approvals
import ./batches { Batch, Item }
import ./changes
import ./failures
import ./history
import ./names { Name }
import ./promotions
import ./queues
import ./versions { Version }

pub fn add_routes(edit router: http.Router<Login>) {
  router.with(http.Options { max_body: batches.max_bytes, cpu: 10s }, group => {
    group.change("POST /proposals", open)
  })

  router.with(queues.limits, group => {
    group.write("POST /proposals/:id/promote", promote)
    group.read("GET /proposals/:id/check", check_safety)
  })

  router.change("POST /proposals/:id/approval", approve)
  router.change("DELETE /proposals/:id/approval", withdraw)
  router.change("POST /proposals/:id/cancel", cancel)
  router.query("GET /proposals", list)
  router.query("GET /proposals/:id", show)
}

// ## Reading

type State = open | promoted | cancelled | stale
State is Json
State is Row

data Summary is Json, Row {
  id: Int,
  opened_by: Text,
  state: State,
  promotion: Int?,
  waiting_for: List<Text>,
}

fn summaries() -> sql.Rows<Summary> {
  """
    select proposal.id, opener.name as opened_by, proposal.state, promotion.id as promotion,
      array(
        select awaited.name from {approvals.awaited()} awaited
        where awaited.proposal_id = proposal.id order by awaited.name collate "C"
      ) as waiting_for
    from {access.proposals()} join {access.accounts()} opener on opener.id = proposal.opened_by
    left join {access.promotions()} on promotion.proposal_id = proposal.id
    """
}

data Proposed is Row {
  package: Name,
  version: Version,
  maintainer: Text,
  maintainer_id: Int = 0,
  approved_by: Text?,
}

Proposed is Json { skip maintainer_id }

data Proposal is Json { summary: Flat<Summary>, versions: List<Proposed> }

// Fails with 404 if there's no such proposal.
fn find(edit tx: Tx, id: Int) -> Proposal {
  summary = error.found(tx.one<Summary>("select * from {summaries()} found where id = {id}"))
  versions = tx.all<Proposed>("""
    select package.name as package, version.number as version, maintainer.name as maintainer,
      package.maintainer_id, approval.approved_by
    from {approvals.by_version(id)} approval
    join {access.versions()} on version.id = approval.version_id
    join {access.packages()} on package.id = version.package_id
    join {access.accounts()} maintainer on maintainer.id = package.maintainer_id
    order by package.name collate "C"
    """)
  Proposal { summary: Flat(summary), versions }
}

// Fails with 404, 403 or 409 `not_open`, in that order. This takes no lock, so an outsider can't
// hold anyone up, and a write has to ask again once it has its locks.
fn find_as_member(edit tx: Tx, caller: SignedIn<Login>, id: Int) -> Proposal {
  proposal = find(edit tx, id)
  access.check_member(caller, proposal.versions.map(it => it.maintainer_id))
  proposal.check_open()
  proposal
}

fn Proposal.check_open(self) {
  if @summary.value.state != :open { fail failures.not_open() }
}

fn Proposal.packages(self) -> List<Name> { @versions.map(it => it.package) }

fn Proposal.batch(self) -> Batch {
  Batch { versions: @versions.map(it => Item { package: it.package, version: it.version }) }
}

fn show(_: SignedIn<Login>, edit tx: Tx, id: Int) -> Proposal { find(edit tx, id) }

data Filter is http.Query { state: State? = none, waiting_for: Name? = none }

// Oldest first.
fn list(
  _: SignedIn<Login>,
  edit tx: Tx,
  filter: Filter,
  paging: owned.Wanted<500>,
) -> Page<Summary> {
  var rows = summaries()
  if filter.state is some(state) { rows = rows.where("state = {state}") }
  if filter.waiting_for is some(name) {
    rows = rows.where("""
      id in (select awaited.proposal_id from {approvals.awaited()} awaited where awaited.name = {name})
      """)
  }

  tx.page<Summary>(rows, "id", paging.page())
}

// ## Changing

// A proposal needn't be safe, and opening one approves nothing.
fn open(caller: SignedIn<Login>, edit tx: Tx, batch: Batch) -> Created<Proposal> {
  access.hold_token(edit tx, caller.id)
  batches.check_uploaded(edit tx, batch.versions)
  member = access.lock_as_member(edit tx, caller, batch.packages())

  // With their packages locked, these stay in testing until a promotion can see the proposal.
  version_ids = batches.find_in_testing(edit tx, batch).map(entry => entry.id)
  id = row.required(
    tx.execute_one<Int>(
      "insert into {access.new_proposal(member)} (opened_by) values ({member.account_id}) returning id"
    )
  )
  tx.execute("""
    insert into {access.new_proposed_versions(member, id)} (proposal_id, version_id)
    select {id}, unnest({version_ids}::bigint[])
    """)
  Created(find(edit tx, id))
}

fn approve(caller: SignedIn<Login>, edit tx: Tx, id: Int) -> Proposal {
  set_approver(edit tx, caller, id, caller.id.account_id)
}

// A handover ends an approval, so the caller's are all on packages that they still maintain.
fn withdraw(caller: SignedIn<Login>, edit tx: Tx, id: Int) -> Proposal {
  set_approver(edit tx, caller, id, none)
}

fn set_approver(edit tx: Tx, caller: SignedIn<Login>, id: Int, approver: Int?) -> Proposal {
  access.hold_token(edit tx, caller.id)
  member = access.lock_as_member(edit tx, caller, find_as_member(edit tx, caller, id).packages())
  proposal = access.lock_open_proposal(edit tx, id)
  approvals.set(edit tx, member, proposal, approver)
  find(edit tx, id)
}

fn cancel(caller: SignedIn<Login>, edit tx: Tx, id: Int) -> Proposal {
  access.hold_token(edit tx, caller.id)
  proposal = access.proposal_to_cancel(edit tx, caller, id)
  tx.must_change("update {proposal} set state = 'cancelled'")
  find(edit tx, id)
}

// ## Promoting

data NotApproved is Json { error: Text, code: Text, waiting_for: List<Text> }

spec fn Proposal.is_approved(self) -> Bool {
  every proposed in @versions {
    proposed.approved_by is some(name) and name == proposed.maintainer
  }
}

// The batch has each of the proposal's versions, and no other.
spec fn Proposal.is_of(self, batch: Batch) -> Bool {
  batch.versions.size == @versions.size and every at, proposed in @versions {
    batch.versions[at].package == proposed.package
      and batch.versions[at].version == proposed.version
  }
}

fn Proposal.check_approved(self) {
  claim succeeds == @is_approved()

  if not @versions.all(it => it.approved_by == it.maintainer) {
    fail NotApproved {
      error: "some of this proposal's versions aren't approved",
      code: "not_approved",
      waiting_for: @summary.value.waiting_for,
    }
  }
}

fn promote(caller: SignedIn<Login>, request: http.Request, id: Int) -> http.Response {
  // The packages that are locked are this proposal's.
  claim before try_to_promote(_, by, _, asked, packages) {
    by.id.account_id == caller.id.account_id
      and asked == id
      and any find(_, found) returned seen { found == id and packages == seen.packages() }
  }

  // A proposal is only reported as promoted once it's committed.
  claim if succeeds and result.status != 409 {
    db.transaction_no_retry returned _ and promotions.move_batch returned _
  }

  {
    // These refusals come before `busy`, and needn't wait in the queue.
    seen = db.snapshot(tx => find_as_member(edit tx, caller, id))
    seen.check_approved()
    queues.change_stable(tx => try_to_promote(edit tx, caller, request, id, seen.packages()))
  } catch NotApproved(refusal) {
    http.json(409, json.encode(refusal))
  }
}

fn try_to_promote(
  edit tx: Tx,
  caller: SignedIn<Login>,
  request: http.Request,
  id: Int,
  packages: [Name],
) -> history.Promotion {
  // Approvals, the batch and stable are read only once they're locked.
  claim before find(_, _) {
    (any access.lock_as_member(_, _, names) returned _ { names == packages })
      and any access.lock_open_proposal(_, asked) returned _ { asked == id }
  }

  claim before changes.read_batch(_, _) { access.wait_for_turn returned _ }

  // What moves is just this proposal's batch, and each version's maintainer has approved it.
  claim before promotions.move_batch(_, _, turn, mandate, batch) {
    (any access.wait_for_turn(_, _) returned given { given.number == turn.number })
      and (mandate is :proposal(locked, _) and locked.id == id)
      and any find(_, asked) returned proposal {
        asked == id and proposal.is_approved() and proposal.is_of(batch)
      }
  }

  claim promotions.move_batch.calls.size <= 1
  claim if succeeds { promotions.move_batch returned _ }

  access.hold_token(edit tx, caller.id)
  member = access.lock_as_member(edit tx, caller, packages)
  turn = access.wait_for_turn(edit tx, caller)
  locked = access.lock_open_proposal(edit tx, id)

  // Its maintainers and their approvals can't change between here and the commit.
  proposal = find(edit tx, id)
  proposal.check_approved()
  promotions.move_batch(edit tx, request, turn, :proposal(locked, member), proposal.batch())
}

// ## Checking

data Safe is Json { is_safe: Bool }

// A check takes no lock, so promotions don't wait for it.
fn check_safety(_: SignedIn<Login>, request: http.Request, id: Int) -> http.Response {
  claim access.wait_for_turn never called and access.lock_as_member never called

  // It only says that a proposal is safe if the gate, asked as a promotion asks it, allowed that
  // batch.
  claim before changes.read_batch(_, batch) {
    any find(_, asked) returned proposal { asked == id and proposal.is_of(batch) }
  }

  claim before changes.ask_gate(_, change) {
    any changes.read_batch(_, _) returned found { identical(found.1, change) }
  }

  claim if succeeds and result.status != 409 { changes.ask_gate returned _ }

  // These refusals come before `busy`.
  db.snapshot(tx => find(edit tx, id)).check_open()

  queues.answer_in_turn(:checks, () => {
    (_, change) = db.snapshot(tx => {
      proposal = find(edit tx, id)
      proposal.check_open()
      changes.read_batch(edit tx, proposal.batch())
    })

    changes.ask_gate(request, change)
    http.json(200, json.encode(Safe { is_safe: true }))
  })
}
