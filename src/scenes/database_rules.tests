// What the database refuses, whoever writes to it.
import sql
import ../main { with_server }
import ./by_hand {
  adding_entry, adding_move, at_once, expect_to_break, other_promotion, run_sql, setting_area,
}
import ./calls { admin, approve, area, opened, promote, promote_proposal, replace_token }
import ./setups { approved_trio, maintainer_of, with_team }

with main

// Most rules' errors have their name. These have a code in place of one.
const relation_comes_with_its_version: Str = "RG001"
const move_comes_with_its_promotion: Str = "RG002"
const move_replaces_its_own_package: Str = "RG003"
const version_is_proposed_with_its_proposal: Str = "RG004"
const closed_proposal_keeps_its_approvals: Str = "RG005"
const proposal_moves_whole: Str = "RG006"
const proposal_moves_once_approved: Str = "RG007"
const retirement_moves_nothing: Str = "RG008"
const is_never_truncated: Str = "55000"  // db_rules adds this one to each of its tables.

// ## Versions and their history

// Versions 1 to 3 were promoted together, and then 4 replaced 1. Versions 5 and 6 are in testing.
fn with_history(scene: fn()) {
  with_server(() => {
    ann = maintainer_of("ann", [
      "lib 1",
      "app 1, requires lib",
      "loner 1",
      "lib 2, provides api",
      "draft 1",
      "lib 3",
    ])
    expect promote(ann, ["lib 1", "app 1", "loner 1"]).status() == 201
    expect promote(ann, ["lib 2"]).status() == 201
    scene()
  })
}

test "the database itself refuses to rewrite a version or its history" {
  with_history(() => {
    expect run_sql(other_promotion) == 1
    expect_to_break("history_accounts_for_area", setting_area(5, "stable"))
    expect_to_break("history_accounts_for_area", setting_area(2, "superseded"))
    expect_to_break(
      "version_only_moves_forward",
      "update version set number = '9.0.0' where id = 5",
    )
    expect_to_break("relation_never_changes", "update relation set name = 'other'")
    expect_to_break("promotion_never_changes", "update promotion set promoted_by = 1")
    expect_to_break("move_never_changes", "update promotion_move set promotion_id = 1")
  })
}

test "nothing is deleted from the versions or the history" {
  with_history(() => {
    expect_to_break("relation_is_never_deleted", "delete from relation")
    expect_to_break("version_is_never_deleted", "delete from version where id = 5")
    expect_to_break("move_is_never_deleted", "delete from promotion_move")

    // Each of these leaves nothing behind for `history_accounts_for_area` to object to.
    expect_to_break(
      "is_never_deleted",
      """
        with gone as (delete from promotion_move where version_id = 3 returning version_id)
        delete from version where id in (select version_id from gone)
        """,
    )
    expect_to_break(
      "promotion_is_never_deleted",
      """
        with gone as (delete from promotion where id = 1 returning *)
        insert into promotion (id, promoted_by, promoted_at) select id, 1, promoted_at from gone
        """,
    )
    expect_to_break(
      "move_is_never_deleted",
      """
        with gone as (delete from promotion_move where version_id = 3 returning version_id),
          made as ({adding_entry(3)})
        insert into promotion_move (promotion_id, version_id) select 3, version_id from gone
        """,
    )

    expect_to_break(is_never_truncated, "truncate relation")
    expect_to_break(is_never_truncated, "truncate promotion_move")
    expect_to_break(is_never_truncated, "truncate account cascade")
    expect area("stable") == "app 1.0.0, lib 2.0.0, loner 1.0.0"
  })
}

fn adding_relation(version: Int) -> Sql {
  "insert into relation (version_id, kind, position, name) values ({version}, 'requires', 9, 'nothing')"
}

test "nothing is added to a version once it's uploaded" {
  with_history(() => {
    // One is superseded, one is stable and one is in testing.
    for id in [1, 2, 5] {
      expect_to_break(relation_comes_with_its_version, adding_relation(id))
    }

    // Promoting a version writes its row again, which doesn't reopen it.
    expect_to_break(relation_comes_with_its_version, at_once([
      adding_entry(3),
      adding_move(3, 5),
      adding_relation(5),
      setting_area(5, "stable"),
    ]))
  })
}

// A promotion of version 5 that's in order, but for `change`.
fn promoting_draft(change: Sql) -> Sql {
  at_once([
    adding_entry(3),
    adding_move(3, 5),
    "update version set area = 'stable', {change} where id = 5",
  ])
}

test "a version keeps its uploader, its time and its package's name" {
  with_history(() => {
    expect_to_break("version_keeps_its_origin", promoting_draft("uploaded_by = 1"))
    expect_to_break("version_keeps_its_origin", promoting_draft("uploaded_at = '2001-01-01'"))
    expect_to_break(
      "package_keeps_its_name",
      "update package set name = 'other' where name = 'lib'",
    )
    expect_to_break(
      "package_outlasts_its_versions",
      """
        with gone as (delete from package where name = 'lib' returning *)
        insert into package (id, name, maintainer_id) select id, 'other', maintainer_id from gone
        """,
    )
  })
}

test "a move can't join an earlier promotion, or push another package out of stable" {
  with_history(() => {
    expect_to_break(move_comes_with_its_promotion, at_once([
      adding_move(1, 5),
      setting_area(5, "stable"),
    ]))
    expect_to_break(move_replaces_its_own_package, at_once([
      adding_entry(3),
      adding_move(3, 5, replaced: 3),
      setting_area(3, "superseded"),
      setting_area(5, "stable"),
    ]))
  })
}

// ## Retirements

// Entry 3 of the history, as the retirement of one version, with another put in that area.
fn retiring(recorded: Int, moved: Int, area_name: Str = "retired") -> Sql {
  at_once([adding_entry(3, retired: recorded), setting_area(moved, area_name)])
}

test "a version is only retired from stable, by an entry in the history that does nothing else" {
  with_history(() => {
    expect_to_break("history_accounts_for_area", setting_area(3, "retired"))
    expect_to_break("history_accounts_for_area", retiring(3, 2))
    expect_to_break("history_accounts_for_area", retiring(3, 3, "superseded"))
    expect_to_break("history_accounts_for_area", adding_entry(3, retired: 3))

    // One is superseded, and one is in testing.
    for id in [1, 5] {
      expect_to_break("history_accounts_for_area", retiring(id, id))
    }

    // The history would account for this one, but it skips stable.
    expect_to_break("version_only_moves_forward", at_once([
      adding_entry(3),
      adding_move(3, 5),
      adding_entry(4, retired: 5),
      setting_area(5, "retired"),
    ]))

    expect_to_break(retirement_moves_nothing, at_once([
      adding_entry(3, retired: 3),
      adding_move(3, 5),
      setting_area(3, "retired"),
      setting_area(5, "stable"),
    ]))
    expect_to_break("retirement_has_no_proposal", at_once([
      "insert into proposal (id, opened_by) values (1, 1)",
      adding_entry(3, retired: 3, proposal: 1),
      setting_area(3, "retired"),
    ]))
  })
}

test "a retirement shows in the history, and can't be undone" {
  with_history(() => {
    expect run_sql(retiring(3, 3)) == 1
    expect_to_break("history_accounts_for_area", setting_area(3, "stable"))
    expect_to_break(
      "promotion_never_changes",
      "update promotion set retired_id = null where id = 3",
    )

    loner = `{"package":"loner","version":"1.0.0"}`
    expect area("retired") == "loner 1.0.0"
    expect admin().get("/promotions/3").json_at("retired") == loner
    expect admin().get("/promotions").json_at("items.2.retired") == loner
    expect admin().get("/promotions?package=loner").json_at("items.1.retired") == loner
    for path in ["/promotions/1", "/promotions?package=lib"] {
      expect not admin().get(path).body.contains("retired")
    }
  })
}

// ## Proposals

test "the database itself refuses to rewrite a proposal, or its approvers in the history" {
  with_team(team => {
    expect promote_proposal(team.ann, approved_trio(team)).status() == 201
    expect opened(team.bob, ["wget 1"]) == 2

    expect_to_break("proposal_only_closes", "update proposal set state = 'open' where id = 1")
    expect_to_break("proposal_only_closes", "update proposal set state = 'stale' where id = 1")
    expect_to_break("proposal_only_closes", "update proposal set opened_by = 1 where id = 2")
    expect_to_break("promotion_never_changes", "update promotion set proposal_id = null")
    expect_to_break("proposed_version_is_never_deleted", "delete from proposed_version")
    expect_to_break(
      "proposal_is_never_deleted",
      """
        with gone as (delete from proposal where id = 2 returning *)
        insert into proposal (id, opened_by) select id, 1 from gone
        """,
    )
    expect_to_break(
      "proposal_keeps_its_versions",
      "update proposed_version set version_id = 1 where proposal_id = 2",
    )
    expect_to_break(
      closed_proposal_keeps_its_approvals,
      "update proposed_version set approved_by = 1 where proposal_id = 1",
    )
    for id in [1, 2] {
      expect_to_break(
        version_is_proposed_with_its_proposal,
        "insert into proposed_version (proposal_id, version_id) values ({id}, 1)",
      )
    }
  })
}

// A promotion of wget 1 that says it's of that proposal, and leaves the proposal in that state.
fn promoting_wget(id: Int, state: Str) -> Sql {
  at_once([
    "update proposal set state = {state} where id = {id}",
    adding_entry(4, proposal: id),
    adding_move(4, 5),
    setting_area(5, "stable"),
  ])
}

test "the database itself refuses a proposal that's moved in part, or without approval" {
  with_team(team => {
    (both, alone) = (opened(team.bob, ["curl 8", "wget 1"]), opened(team.bob, ["wget 1"]))
    expect approve(team.bob, both).status() == 200
    expect_to_break(proposal_moves_whole, promoting_wget(both, "promoted"))
    expect_to_break(proposal_moves_once_approved, promoting_wget(alone, "promoted"))
    expect approve(team.bob, alone).status() == 200
    expect_to_break(proposal_moves_whole, promoting_wget(alone, "cancelled"))
    expect replace_token("bob").status() == 201
    expect_to_break("lapsed_approval_promotes_nothing", promoting_wget(alone, "promoted"))
  })
}
