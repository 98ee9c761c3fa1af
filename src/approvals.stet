// Says which approvals still stand, and whom a proposal waits for.
//
// A version's approval *stands* if `proposed_version.approved_by` names an account whose approvals
// in that proposal haven't lapsed. Three things end one while the proposal is open:
// - A withdrawal clears `approved_by`.
// - So does a handover of the package, so an approver is always its maintainer.
// - A new token makes the account's approvals *lapse*. There may be millions, so it leaves
//   `approved_by` as it is, and only raises `account.token_number`. Approving copies that number to
//   `member.token_number`, so they've lapsed if that one is lower.
//
// `member` also counts the versions that each account maintains and has approved, so that a list of
// proposals needn't read their versions.
//
// A proposal that closes loses its rows in `member`, and keeps whose approvals had lapsed by then
// in `proposal.lapsed_approvers`. Nothing ends its approvals after that. If it was promoted, none
// had lapsed, so the history just reads `approved_by`. schema.sql has the triggers.
import sql { Row }
import server/db { Tx }
import ./access { Member, OpenProposal }

const has_lapsed: Sql = "member.approved > 0 and member.token_number < account.token_number"

data Approver is Row { id: Int }

// The accounts whose approvals in a proposal have lapsed, or had when it closed.
fn accounts_that_lapsed(id: Int) -> sql.Rows<Approver> {
  """
    select account.id
    from {access.member_counts()} join {access.accounts()} on account.id = member.account_id
    where member.proposal_id = {id} and {has_lapsed}
    union all
    select unnest(proposal.lapsed_approvers) from {access.proposals()} where proposal.id = {id}
    """
}

pub data Approval is Row { version_id: Int, approved_by: Text? }

// Each version in a proposal, with its approver's name if the approval stands.
pub fn by_version(id: Int) -> sql.Rows<Approval> {
  """
    select proposed_version.version_id, approver.name as approved_by
    from {access.proposed_versions()}
    left join {access.accounts()} approver on approver.id = proposed_version.approved_by
      and approver.id not in (select lapsed.id from {accounts_that_lapsed(id)} lapsed)
    where proposed_version.proposal_id = {id}
    """
}

pub data Awaited is Row { proposal_id: Int, name: Text }

// Each member of an open proposal who maintains a version that has no standing approval.
pub fn awaited() -> sql.Rows<Awaited> {
  """
    select member.proposal_id, account.name
    from {access.member_counts()} join {access.accounts()} on account.id = member.account_id
    where (member.approved < member.maintained or ({has_lapsed}))
    """
}

// Approves the member's versions, or withdraws that if `approver` is none. An approval that has
// lapsed is written again, which gives it the present token's number.
pub fn set(edit tx: Tx, member: Member, proposal: OpenProposal, approver: Int?) {
  tx.execute("""
    update {access.own_approvals(member, proposal)} set approved_by = {approver}
    where approved_by is distinct from {approver}
      or approved_by in (select lapsed.id from {accounts_that_lapsed(proposal.id)} lapsed)
    """)
}
