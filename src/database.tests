import sql
import server/test_db
import ./main { with_server, with_upgraded_server }
import ./scenes/by_hand { adding_entry, adding_move, at_once, run_sql, storing_token, taking_turn }
import ./scenes/calls {
  admin, approvers, area, assign, mirrored, proposal, proposal_ids, replace_token, retire,
  waiting_for, with_token,
}

with main

// ## Today's schema

const described: Sql = embed "schema.sql"
const described_text: Str = embed "schema.sql"

// Each column, constraint, index, trigger and function in a schema, apart from the library's own.
fn definitions(schema: Str) -> Set<Text> {
  rows = test_db.rows("""
    with own as (
      select oid, relname from pg_class
      where relnamespace = {schema}::text::regnamespace and relkind in ('r', 'v') and relname !~ '^st_')
    select concat_ws(' ', relname, attnum, attname, format_type(atttypid, atttypmod), attnotnull,
      pg_get_expr(adbin, adrelid))
    from own join pg_attribute on attrelid = own.oid and attnum > 0
    left join pg_attrdef on adrelid = attrelid and adnum = attnum
    union all
    select relname || ' ' || pg_get_constraintdef(pg_constraint.oid)
    from own join pg_constraint on conrelid = own.oid and conname !~ '^st_'
    union all
    select pg_get_indexdef(indexrelid) from own join pg_index on indrelid = own.oid
    union all
    select pg_get_triggerdef(pg_trigger.oid)
    from own join pg_trigger on tgrelid = own.oid and not tgisinternal and tgname !~ '^st_'
    union all
    select pg_get_functiondef(oid) from pg_proc
    where pronamespace = {schema}::text::regnamespace and proname !~ '^st_'
    """)
  Set.of(values(rows).map(it => it.replace("{schema}.", "").words().list().join(" ")))
}

fn values(rows: [List<Text?>]) -> List<Text> {
  rows.map(row => copy row[0] else panic("these queries give no nulls"))
}

test "schema.sql has just what the steps make" {
  with_server(() => {
    setup: List<Sql> = ["create schema described", "set local search_path = described"]
    with db.Pool = db.new_pool(), db.Db = test_db.of_scene() {
      db.transaction_no_retry(tx => {
        for statement in setup + described.statements() { tx.execute(db.unchecked(copy statement)) }
      })
    }

    (made, shown) = (definitions("public"), definitions("described"))
    expect not made.is_empty()
    expect made.difference(shown).keys() == [] and shown.difference(made).keys() == []

    rules = test_db.rows("select substr(proname, 9) from pg_proc where proname ~ '^st_rule_'")
    named = described_text.lines().filter_map(line => line.strip_prefix("-- rule "))
    expect named.map(line => Text(line.cut(':').0)).sorted() == values(rules).sorted()
  })
}

// ## Upgrading from an older build

// The steps that each of these builds had.
const before_one_admin_token = first_build
const before_retirements = before_one_admin_token + one_admin_token + proposals
const before_member_counts = before_retirements + retirements

test "a second token that an older build gave admin stops working" {
  (second, anns) = ("a".repeat(43), "b".repeat(43))
  inserts: List<Sql> = [
    "insert into account (name, role) values ('ann', 'maintainer')",
    storing_token("ann", anns),
    storing_token("admin", second),
  ]

  with_upgraded_server(before_one_admin_token, inserts, () => {
    expect with_token("ann", anns).get("/packages").status() == 200
    expect admin().get("/packages").status() == 200
    expect with_token("thief", second).get("/packages").status() == 401

    // An older copy that shares the database won't find it either. It could still save another.
    expect test_db.rows("select token_hash::text from account where name = 'admin'") == [[none]]
    expect run_sql(storing_token("admin", second)) == 1
    expect with_token("thief", second).get("/packages").status() == 401
  })
}

test "a version that an older build promoted can be retired" {
  inserts: List<Sql> = [
    "insert into package (name, maintainer_id) values ('lib', 1)",
    at_once([
      taking_turn(1),
      adding_entry(1),
      adding_move(1, 1),
      "insert into version (package_id, number, area, uploaded_by) values (1, '1.0.0', 'stable', 1)",
    ]),
  ]

  with_upgraded_server(before_retirements, inserts, () => {
    expect mirrored() == "lib 1.0.0"
    expect retire(admin(), "lib 1").int_at("id") == 2 and mirrored() == "" and area("stable") == ""
  })
}

test "proposals that an older build saved wait for the same people" {
  inserts: List<Sql> = [
    "insert into account (name, role) values ('ann', 'maintainer'), ('bob', 'maintainer')",
    "insert into package (name, maintainer_id) values ('a', 2), ('b', 3), ('c', 3)",
    """
      insert into version (package_id, number, area, uploaded_by)
      select id, '1.0.0', 'testing', maintainer_id from package order by id
      """,
    """
      with made as (insert into proposal (opened_by) values (2), (2), (2))
      insert into proposed_version (proposal_id, version_id, approved_by)
      values (1, 1, 2), (1, 2, 3), (1, 3, null), (2, 1, 2), (2, 2, 3), (3, 1, 2), (3, 2, null)
      """,
    "update proposal set state = 'cancelled' where id = 3",
  ]

  with_upgraded_server(before_member_counts, inserts, () => {
    expect [1, 2, 3].map(id => waiting_for(proposal(id)).join(" ")) == ["bob", "", ""]
    expect proposal_ids("waiting_for=bob") == [1] and proposal_ids("waiting_for=ann") == []

    expect replace_token("ann").status() == 201 and proposal_ids("waiting_for=ann") == [1, 2]
    expect [1, 2, 3].map(id => approvers(proposal(id)).join(" ")) == ["- bob -", "- bob", "ann -"]
    expect assign(admin(), "c", "ann").status() == 200 and proposal_ids("waiting_for=bob") == []
  })
}
