// Reaches the scene's database directly, as another copy of the server or someone with psql would.
import error
import sql
import tasks
import server/db
import server/scenarios { wait }
import server/test_db

// ## Running a statement

// Returns how many rows it changed.
pub fn run_sql(statement: Sql) -> Int {
  with db.Pool = db.new_pool(), db.Db = test_db.of_scene() {
    db.execute(db.unchecked(copy statement))
  }
}

// Naming the rule shows that the statement didn't fail for another reason, such as a typo.
pub fn expect_to_break(rule: Str, statement: Sql) {
  _ = run_sql(statement) catch error.Error(e) {
    expect e.status == 500 and "{e.code} {e}".contains(rule)
    return
  }

  panic("the database accepted it")
}

// ## Holding its locks

// Long enough for whatever started earlier to have reached its lock.
pub const head_start = 400ms

// Runs `action` while another connection is partway through a transaction that has run `statement`.
// That commits `hold` after it began.
pub fn while_uncommitted<T: Copy + Owned>(
  statement: Sql,
  hold: Duration = 2s,
  action: fn() -> T,
) -> T {
  var connection = test_db.of_scene()
  connection.idle_transaction_timeout = hold + 1s
  with db.Pool = db.new_pool(), db.Db = connection {
    results = tasks.map_index(2, at => {
      if at == 1 {
        wait(head_start)
        return some(action())
      }

      db.transaction_no_retry(tx => {
        _ = tx.execute_and_count(db.unchecked(copy statement))
        wait(hold)
      })

      none
    })

    copy results[1] else panic("the action has a result")
  }
}

// The same for several actions, which start a moment apart and don't wait for each other.
pub fn each_while_uncommitted(statement: Sql, count: Size, action: fn(Int) -> Int) -> List<Int> {
  while_uncommitted(statement, () => tasks.map_index(count, at => {
    wait(head_start * at)
    action(at)
  }))
}

// Runs `action` while `statement` holds its locks, and expects it not to wait. So its time can't
// depend on how much they cover.
pub fn without_waiting(statement: Sql, action: fn() -> Int) -> Int {
  while_uncommitted(statement, () => {
    start = Clock.monotonic()
    found = action()
    expect Clock.monotonic() - start < 1s
    found
  })
}

// ## Statements

// While this is uncommitted, a promotion waits as it would for one on another copy of the server.
pub const other_promotion: Sql = "update promotion_counter set latest = latest"

// Saves a token as the server does.
pub fn storing_token(name: Str, token: Str) -> Sql {
  "update account set token_hash = sha256(convert_to({token}, 'utf8')) where name = {name}"
}

// ## Writing the history
// These give the parts of a promotion or a retirement, so that a test can leave one out or spoil
// it. They name no column that they needn't, so they suit an older build's tables too.

// Takes the lock on stable, for the entry with this id.
pub fn taking_turn(id: Int) -> Sql { "update promotion_counter set latest = {id}" }

pub fn adding_entry(id: Int, retired: Int? = none, proposal: Int? = none) -> Sql {
  var columns: Sql = "id, promoted_by, promoted_at", values: Sql = "{id}, 1, now()"
  if retired is some(version) {
    columns.add(", retired_id")
    values.add(", {version}")
  }

  if proposal is some(proposal_id) {
    columns.add(", proposal_id")
    values.add(", {proposal_id}")
  }

  "insert into promotion ({columns}) values ({values})"
}

pub fn adding_move(entry: Int, version: Int, replaced: Int? = none) -> Sql {
  """
    insert into promotion_move (promotion_id, version_id, replaced_id)
    values ({entry}, {version}, {replaced})
    """
}

pub fn setting_area(version: Int, area: Str) -> Sql {
  "update version set area = {area} where id = {version}"
}

// Joins several writes in one statement, so that the database only judges them together.
pub fn at_once(writes: [Sql]) -> Sql {
  names: List<Sql> = ["first_write", "second_write", "third_write", "fourth_write"]
  earlier = List.filled_by(writes.size - 1, at => {
    named: Sql = "{names[at]} as ({writes[at]})"
    named
  })

  "with {Sql.join(earlier, ", ")} {writes[writes.size - 1]}"
}
