// Who is calling, and which rows they may reach. A statement takes each table from one of these
// functions.

import error
import json { Json }
import keys
import sql { Row }
import server/auth
import server/db { Tx }
import server/http { SignedIn, Staff }
import server/row
import server/tables
import ./failures
import ./names { Name }

// ## Callers

// In order of rank, since the library knows a role by its number. A `Staff` is an administrator.
pub type Role = maintainer | administrator
pub Role is Json
pub Role is Row

// A caller's account, and the hash of the token that they sent, unless that was ADMIN_TOKEN.
pub type Login { pub readonly account_id: Int, token_hash: [u8; 32]? }
  // No stored token signs in as admin, whatever the database holds, and ADMIN_TOKEN as nobody else.
  claim (@account_id == admin_id) == (@token_hash is none)

// The first migration adds this account, which is an administrator.
pub const admin_id = 1

data TokenOwner is Row { id: Int, role: Role }

// The first administrator's token is a setting. Every other is stored, as its hash.
pub fn sign_in(request: http.SignInRequest, admin_token: keys.Key) -> auth.SignIn<Login> {
  proof = auth.verify_key("ADMIN_TOKEN", request.bearer(), admin_token) catch e {
    return auth.key_unavailable(e)
  }

  if proof is not none {
    admin = Login { account_id: admin_id, token_hash: none }
    return auth.by_proof_lookup_with_id(proof, _ => :found(admin, Int(Role.administrator)), id_of)
  }

  auth.by_hash_with_id(request.bearer(), find_login, id_of)
}

fn find_login(take hash: [u8; 32]) -> auth.LookupResult<Login> {
  owner = Accounts.whole().find_by_token<TokenOwner>("token_hash", hash) else return :unknown

  // An older build that shares the database can still store a token for admin.
  if owner.id == admin_id { return :unknown }
  :found(Login { account_id: owner.id, token_hash: hash }, Int(owner.role))
}

fn id_of(login: Login) -> Text { "{login.account_id}" }

// Each account's token has an advisory lock, since those are given out in order. With a lock on its
// row, a stream of writes that overlap would never let a replacement have its turn.
const token_locks: Sql = "current_schema() || '.token'"

// Fails with 401 if the caller's token has been replaced since they signed in. If it hasn't, it
// can't be until the transaction ends.
pub fn hold_token(edit tx: Tx, login: Login) {
  hash = login.token_hash else return
  tx.execute(
    "select pg_advisory_xact_lock_shared(hashtextextended({token_locks}, {login.account_id}))"
  )
  _ = Accounts.whole().any_owner_lookup_in<TokenOwner>(edit tx, "token_hash", hash)
    else fail error.new(401, "that token has been replaced", code: "token_replaced")
}

// Waits for the writes that hold an account's token, and keeps others waiting until the transaction
// ends.
pub fn take_token(edit tx: Tx, account_id: Int) {
  tx.execute("select pg_advisory_xact_lock(hashtextextended({token_locks}, {account_id}))")
}

// ## Tables
// Anyone who is signed in may read the whole repository.

pub type Accounts {}
pub data Account is Row { id: Int, name: Text, token_number: Int }

Accounts is tables.Unowned {
  name = "account"
  Public = Account
}

pub fn accounts() -> sql.Rows<Account> { Accounts.readable() }

// Only an administrator sees who has which role.
pub fn accounts_with_roles(admin: Staff<Login>) -> sql.Rows<Accounts> {
  Accounts.whole().for_staff(admin).read_only()
}

pub fn accounts_for_admin(admin: Staff<Login>) -> sql.Writable<Accounts, sql.Everyone> {
  Accounts.whole().for_staff(admin)
}

pub type Packages {}

Packages is tables.Shared {
  name = "package"
  fixed = ["name"]
}

pub fn packages() -> sql.Rows<Packages> { Packages.rows().read_only() }

pub fn packages_for_admin(_: Staff<Login>) -> sql.Writable<Packages, sql.Everyone> {
  Packages.rows()
}

// A package that the caller maintains, and that can't be reassigned until the transaction ends.
pub check OwnPackage { pub readonly id: Int, name: Text, pub readonly maintainer_id: Int }

pub spec fn OwnPackage.is_held_by(self, caller: SignedIn<Login>, name: Str) -> Bool {
  @name == name and caller.id.account_id == @maintainer_id
}

data Ownership is Row { id: Int, name: Text, maintainer_id: Int }

// Shared locks would pass a handover that's waiting, for as long as they kept coming. These take
// turns with it, and the order keeps two batches from deadlocking.
fn lock_packages(edit tx: Tx, names: [Name]) -> List<Ownership> {
  tx.all<Ownership>(
    "select * from {Packages.rows()} where name = any({names}) order by id for no key update"
  )
}

// Fails with 404 if one of the packages doesn't exist, or 403 if it's someone else's.
pub fn lock_own_packages(edit tx: Tx, caller: SignedIn<Login>, names: [Name]) -> List<OwnPackage> {
  claim if succeeds {
    result.size == names.size and every at, name in names { result[at].is_held_by(caller, name) }
  }

  // That's what their rows say.
  claim if succeeds {
    any Tx.all<Ownership>(_, _) returned locked {
      every package in result {
        locked.has(Ownership {
          id: package.id,
          name: package.name,
          maintainer_id: package.maintainer_id,
        })
      }
    }
  }

  rows = lock_packages(edit tx, names)
  by_name = Map.of(rows, row => (row.name, row))
  names.map(name => {
    found = by_name.get(name) else fail failures.no_such_package(name)
    if found.maintainer_id != caller.id.account_id {
      fail failures.about(
        name,
        error.forbidden("you don't maintain that package", code: "not_yours"),
      )
    }

    OwnPackage { id: found.id, name: found.name, maintainer_id: found.maintainer_id }
  })
}

// A caller who maintains one of a proposal's packages. Until the transaction ends, none of those
// can be reassigned, and nobody else can promote one.
pub check Member { pub readonly account_id: Int, packages: List<Ownership> }

// Fails with 403 if the caller maintains none of the packages.
pub fn lock_as_member(edit tx: Tx, caller: SignedIn<Login>, names: [Name]) -> Member {
  claim if succeeds {
    result.account_id == caller.id.account_id
      and any Tx.all<Ownership>(_, _) returned locked {
        any package in locked { package.maintainer_id == caller.id.account_id }
      }
  }

  rows = lock_packages(edit tx, names)
  check_member(caller, rows.map(row => row.maintainer_id))
  Member { account_id: caller.id.account_id, packages: rows }
}

pub fn check_member(caller: SignedIn<Login>, maintainer_ids: [Int]) {
  if not maintainer_ids.has(caller.id.account_id) {
    fail error.forbidden("you maintain none of this proposal's packages", code: "not_yours")
  }
}

pub type Versions {}

Versions is tables.Shared {
  name = "version"
  fixed = ["package_id", "number", "uploaded_by"]
}

pub fn versions() -> sql.Rows<Versions> { Versions.rows().read_only() }

pub fn uploads(package: OwnPackage) -> sql.Writable<Versions, sql.Everyone> {
  Versions.rows().restrict_to("package_id = {package.id} and area = 'testing'")
}

pub type Relations {}
Relations is tables.Shared { name = "relation" }

pub fn relations() -> sql.Rows<Relations> { Relations.rows().read_only() }

pub fn uploaded_relations(package: OwnPackage) -> sql.Writable<Relations, sql.Everyone> {
  Relations.rows().restrict_to("""
    exists (select 1 from {uploads(package)} where version.id = relation.version_id)
    """)
}

// Its one row counts the promotions and retirements, and is the lock on stable.
type Counter {}
Counter is tables.Shared { name = "promotion_counter" }

// The sole right to change stable, until the transaction ends. `number` is the id that the
// change gets in the history.
pub check Turn { pub readonly number: Int, pub readonly account_id: Int }

// Waits for any other promotion or retirement to end, on every copy of the server. Statements that
// come after this see what that one did.
pub fn wait_for_turn(edit tx: Tx, caller: SignedIn<Login>) -> Turn {
  number = tx.execute_one<Int>("update {Counter.rows()} set latest = latest + 1 returning latest")
  Turn { number: row.required(number), account_id: caller.id.account_id }
}

// Why a promotion may change its packages.
pub type Mandate = own(List<OwnPackage>) | proposal(OpenProposal, Member)

pub fn versions_to_promote(_: Turn, mandate: Mandate) -> sql.Writable<Versions, sql.Everyone> {
  package_ids = match mandate {
    :own(packages) => packages.map(package => package.id)
    :proposal(_, member) => member.packages.map(package => package.id)
  }

  Versions.rows().where("package_id = any({package_ids})")
}

pub fn version_to_retire(_: Turn, package: OwnPackage) -> sql.Writable<Versions, sql.Everyone> {
  Versions.rows().where("package_id = {package.id}")
}

pub type Promotions {}
Promotions is tables.Shared { name = "promotion" }

pub fn promotions() -> sql.Rows<Promotions> { Promotions.rows().read_only() }

pub fn new_promotion(turn: Turn) -> sql.Writable<Promotions, sql.Everyone> {
  Promotions.rows().restrict_to("id = {turn.number}")
}

pub type Moves {}
Moves is tables.Shared { name = "promotion_move" }

pub fn moves() -> sql.Rows<Moves> { Moves.rows().read_only() }

pub fn new_moves(turn: Turn) -> sql.Writable<Moves, sql.Everyone> {
  Moves.rows().restrict_to("promotion_id = {turn.number}")
}

pub type Proposals {}

Proposals is tables.Shared {
  name = "proposal"
  fixed = ["opened_by"]
}

pub fn proposals() -> sql.Rows<Proposals> { Proposals.rows().read_only() }

pub fn new_proposal(member: Member) -> sql.Writable<Proposals, sql.Everyone> {
  Proposals.rows().restrict_to("opened_by = {member.account_id}")
}

// A proposal that was open when it was locked. Until the transaction ends, nobody else can change
// its state or its approvals.
pub check OpenProposal { pub readonly id: Int }

// Fails with 409 if it isn't open.
pub fn lock_open_proposal(edit tx: Tx, id: Int) -> OpenProposal {
  _ = tx.one<Int>(
    "select id from {Proposals.rows()} where id = {id} and state = 'open' for no key update"
  ) else fail failures.not_open()
  hold_approvers(edit tx, id)
  OpenProposal { id }
}

// Keeps the tokens of those who have approved it from being replaced, until the transaction ends.
//
// This spells out the database's `approver_lock`, since calling that takes an opt-out from the
// check on which rows a statement reaches. A test in scenes/approvals.tests fails if the two
// differ.
pub fn hold_approvers(edit tx: Tx, id: Int) {
  tx.execute("""
    select pg_advisory_xact_lock_shared(hashtextextended(current_schema() || '.approver', account_id % 64))
    from {member_counts()} where proposal_id = {id} and approved > 0
    """)
}

pub fn proposal_to_promote(
  _: Turn,
  proposal: OpenProposal,
) -> sql.Writable<Proposals, sql.Everyone> {
  Proposals.rows().where("id = {proposal.id}")
}

// Fails with 404 if there's no such proposal, 403 unless the caller opened it or is an
// administrator, and 409 if it isn't open.
pub fn proposal_to_cancel(
  edit tx: Tx,
  caller: SignedIn<Login>,
  id: Int,
) -> sql.Writable<Proposals, sql.Everyone> {
  opener = error.found(tx.one<Int>("select opened_by from {proposals()} where id = {id}"))
  if opener != caller.id.account_id and caller.role != Int(Role.administrator) {
    fail error.forbidden(
      "only its opener or an administrator cancels a proposal",
      code: "not_yours",
    )
  }

  _ = lock_open_proposal(edit tx, id)
  Proposals.rows().where("id = {id}")
}

// How many versions each member of an open proposal maintains and has approved. Only the database's
// triggers write to this.
pub type MemberCounts {}
MemberCounts is tables.Shared { name = "member" }

pub fn member_counts() -> sql.Rows<MemberCounts> { MemberCounts.rows().read_only() }

pub type ProposedVersions {}

ProposedVersions is tables.Shared {
  name = "proposed_version"
  fixed = ["proposal_id", "version_id"]
}

pub fn proposed_versions() -> sql.Rows<ProposedVersions> { ProposedVersions.rows().read_only() }

pub fn new_proposed_versions(_: Member, id: Int) -> sql.Writable<ProposedVersions, sql.Everyone> {
  ProposedVersions.rows().restrict_to("proposal_id = {id} and approved_by is null")
}

// The versions of the member's own packages, in just this proposal. Nobody approves in another's
// name.
pub fn own_approvals(
  member: Member,
  proposal: OpenProposal,
) -> sql.Writable<ProposedVersions, sql.Everyone> {
  own = member.packages.filter(package => package.maintainer_id == member.account_id)
  ProposedVersions.rows()
    .where("""
      proposal_id = {proposal.id} and version_id in (
        select version.id from {versions()} where version.package_id = any({own.map(it => it.id)}))
      """)
    .restrict_to("true", after_write: "approved_by is null or approved_by = {member.account_id}")
}
