// Administrators add and list accounts, and hand out their tokens.
import error
import json { Json }
import sql { Row }
import server/auth
import server/db { Page, Tx }
import server/http { Staff }
import server/owned
import server/verbs { Verbs }
import ./access { Login, Role }
import ./names { Name }

pub fn add_routes(edit router: http.Router<Login>) {
  router.change("POST /accounts", add_account)
  router.change("POST /accounts/:name/token", replace_token)
  router.query("GET /accounts", list)
}

data NewAccount is Json { name: Name, role: Role }

fn add_account(admin: Staff<Login>, edit tx: Tx, new: NewAccount) -> http.Response {
  access.hold_token(edit tx, admin.id)
  token = auth.new_token()
  added = tx.execute_and_count("""
    insert into {access.accounts_for_admin(admin)} (name, role, token_hash)
    values ({new.name}, {new.role}, {token.hash})
    on conflict (name) do nothing
    """)
  if added == 0 {
    fail error.conflict("an account already has that name", code: "name_taken")
  }

  http.json(201, json.encode(new)).with_token("token", token)
}

// The account's last token stops working. By the time that this answers, any write that it had
// started has either been saved or never will be.
fn replace_token(admin: Staff<Login>, edit tx: Tx, name: Name) -> http.Response {
  access.hold_token(edit tx, admin.id)
  id = error.found(tx.one<Int>("select id from {access.accounts()} where name = {name}"))
  if id == access.admin_id {
    fail error.conflict(
      "admin's token is a setting, so change ADMIN_TOKEN and restart each copy of the server",
      code: "token_is_a_setting",
    )
  }

  access.take_token(edit tx, id)
  token = auth.new_token()
  tx.must_change(
    "update {access.accounts_for_admin(admin)} set token_hash = {token.hash} where id = {id}"
  )
  http.json_with_token(201, "token", token)
}

data Listed is Row { id: Int = 0, name: Text, role: Role }
Listed is Json { skip id }

// Oldest first.
fn list(admin: Staff<Login>, edit tx: Tx, paging: owned.Wanted<500>) -> Page<Listed> {
  rows: sql.Rows<Listed> = "select id, name, role from {access.accounts_with_roles(admin)}"
  tx.page<Listed>(rows, "id", paging.page())
}
