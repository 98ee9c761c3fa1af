// The record of promotions: who moved which versions to stable, when, in place of what, and on
// whose approval. A retirement is an entry in it too.
import error
import format
import json { Json }
import sql { Row }
import server/db { Page, Tx }
import server/http { SignedIn }
import server/owned
import server/verbs { Verbs }
import ./access { Login, Turn }
import ./names { Name }
import ./versions { Version }

pub fn add_routes(edit router: http.Router<Login>) {
  router.query("GET /promotions", list)
  router.query("GET /promotions/:id", show)
}

// Call this before the versions move, while the ones that they replace are still stable.
pub fn record(edit tx: Tx, turn: Turn, version_ids: [Int], proposal_id: Int?) {
  tx.execute("""
    insert into {access.new_promotion(turn)} (id, promoted_by, promoted_at, proposal_id)
    values ({turn.number}, {turn.account_id}, {Clock.now()}, {proposal_id})
    """)
  tx.execute("""
    insert into {access.new_moves(turn)} (promotion_id, version_id, replaced_id)
    select {turn.number}, entering.id, leaving.id
    from {access.versions()} entering
    left join {access.versions()} leaving
      on leaving.package_id = entering.package_id and leaving.area = 'stable'
    where entering.id = any({version_ids})
    """)
}

pub fn record_retirement(edit tx: Tx, turn: Turn, version_id: Int) {
  tx.execute("""
    insert into {access.new_promotion(turn)} (id, promoted_by, promoted_at, retired_id)
    values ({turn.number}, {turn.account_id}, {Clock.now()}, {version_id})
    """)
}

data Retired is Json { package: Text, version: Version }

data Summary is Json, Row {
  id: Int,
  promoted_by: Text,
  promoted_at: Moment,
  proposal: Int?,
  retired: json.AsText<Retired>?,
}

fn summaries() -> sql.Rows<Summary> {
  """
    select promotion.id, account.name as promoted_by, promotion.promoted_at,
      promotion.proposal_id as proposal,
      (select json_build_object('package', package.name, 'version', version.number)
        from {access.versions()} join {access.packages()} on package.id = version.package_id
        where version.id = promotion.retired_id) as retired
    from {access.promotions()} join {access.accounts()} on account.id = promotion.promoted_by
    """
}

data Move is Json, Row { package: Text, version: Version, replaced: Version?, approved_by: Text? }
pub data Promotion is Json { summary: format.Flat<Summary>, versions: List<Move> }

// Fails with 404 if there's no such promotion.
pub fn find(edit tx: Tx, id: Int) -> Promotion {
  summary = error.found(tx.one<Summary>("select * from {summaries()} found where id = {id}"))
  versions = tx.all<Move>("""
    select package.name as package, entering.number as version, leaving.number as replaced,
      approver.name as approved_by
    from {access.moves()}
    join {access.versions()} entering on entering.id = promotion_move.version_id
    left join {access.versions()} leaving on leaving.id = promotion_move.replaced_id
    join {access.packages()} on package.id = entering.package_id
    left join {access.proposed_versions()}
      on proposed_version.proposal_id = {summary.proposal} and proposed_version.version_id = entering.id
    left join {access.accounts()} approver on approver.id = proposed_version.approved_by
    where promotion_move.promotion_id = {id}
    order by package.name
    """)
  Promotion { summary: format.Flat(summary), versions }
}

fn show(_: SignedIn<Login>, edit tx: Tx, id: Int) -> Promotion { find(edit tx, id) }

data Filter is http.Query { package: Name? = none }

// Oldest first. Promotions are committed in the order of their ids, so a client can follow along.
fn list(
  _: SignedIn<Login>,
  edit tx: Tx,
  filter: Filter,
  paging: owned.Wanted<500>,
) -> Page<Summary> {
  var rows = summaries()
  if filter.package is some(name) {
    rows = rows.where("""
      id in (
        select promotion_move.promotion_id from {access.moves()}
        join {access.versions()} on version.id = promotion_move.version_id
        join {access.packages()} on package.id = version.package_id
        where package.name = {name}
        union all
        select promotion.id from {access.promotions()}
        join {access.versions()} on version.id = promotion.retired_id
        join {access.packages()} on package.id = version.package_id
        where package.name = {name})
      """)
  }

  tx.page<Summary>(rows, "id", paging.page())
}
