import sql
import server/test_db
import ./main { with_upgraded_server }
import ./scenes/by_hand { adding_entry, adding_move, at_once, run_sql, storing_token, taking_turn }
import ./scenes/calls {
  admin, approvers, area, assign, mirrored, proposal, proposal_ids, replace_token, retire,
  waiting_for, with_token,
}

with main

// ## Upgrading from an older build

// The steps that each of these builds had.
const before_one_admin_token = first_build
const before_retirements = before_one_admin_token + one_admin_token + proposals
const before_member_counts = before_retirements + retirements

test "a second token that an older build gave admin stops working" {
  (second, anns) = ("a".repeat(43), "b".repeat(43))
  inserts: List<Sql> = [
    "insert into account (name, role) values ('ann', 'maintainer')",
    storing_token("ann", anns),
    storing_token("admin", second),
  ]

  with_upgraded_server(before_one_admin_token, inserts, () => {
    expect with_token("ann", anns).get("/packages").status() == 200
    expect admin().get("/packages").status() == 200
    expect with_token("thief", second).get("/packages").status() == 401

    // An older copy that shares the database won't find it either. It could still save another.
    expect test_db.rows("select token_hash::text from account where name = 'admin'") == [[none]]
    expect run_sql(storing_token("admin", second)) == 1
    expect with_token("thief", second).get("/packages").status() == 401
  })
}

test "a version that an older build promoted can be retired" {
  inserts: List<Sql> = [
    "insert into package (name, maintainer_id) values ('lib', 1)",
    at_once([
      taking_turn(1),
      adding_entry(1),
      adding_move(1, 1),
      "insert into version (package_id, number, area, uploaded_by) values (1, '1.0.0', 'stable', 1)",
    ]),
  ]

  with_upgraded_server(before_retirements, inserts, () => {
    expect mirrored() == "lib 1.0.0"
    expect retire(admin(), "lib 1").int_at("id") == 2 and mirrored() == "" and area("stable") == ""
  })
}

test "proposals that an older build saved wait for the same people" {
  inserts: List<Sql> = [
    "insert into account (name, role) values ('ann', 'maintainer'), ('bob', 'maintainer')",
    "insert into package (name, maintainer_id) values ('a', 2), ('b', 3), ('c', 3)",
    """
      insert into version (package_id, number, area, uploaded_by)
      select id, '1.0.0', 'testing', maintainer_id from package order by id
      """,
    """
      with made as (insert into proposal (opened_by) values (2), (2), (2))
      insert into proposed_version (proposal_id, version_id, approved_by)
      values (1, 1, 2), (1, 2, 3), (1, 3, null), (2, 1, 2), (2, 2, 3), (3, 1, 2), (3, 2, null)
      """,
    "update proposal set state = 'cancelled' where id = 3",
  ]

  with_upgraded_server(before_member_counts, inserts, () => {
    expect [1, 2, 3].map(id => waiting_for(proposal(id)).join(" ")) == ["bob", "", ""]
    expect proposal_ids("waiting_for=bob") == [1] and proposal_ids("waiting_for=ann") == []

    expect replace_token("ann").status() == 201 and proposal_ids("waiting_for=ann") == [1, 2]
    expect [1, 2, 3].map(id => approvers(proposal(id)).join(" ")) == ["- bob -", "- bob", "ann -"]
    expect assign(admin(), "c", "ann").status() == 200 and proposal_ids("waiting_for=bob") == []
  })
}
