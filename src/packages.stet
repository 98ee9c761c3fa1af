// Packages, and who maintains each.
import error
import json { Json }
import sql { Row }
import server/db { Page, Tx }
import server/http { SignedIn, Staff }
import server/owned
import server/verbs { Verbs }
import ./access { Login }
import ./names { Name }

pub fn add_routes(edit router: http.Router<Login>) {
  router.change("PUT /packages/:name", assign)
  router.query("GET /packages/:name", show)
  router.query("GET /packages", list)
}

pub data Package { name: Text, maintainer: Text }
pub Package is Json
pub Package is Row

fn all() -> sql.Rows<Package> {
  """
    select package.name, account.name as maintainer
    from {access.packages()} join {access.accounts()} on account.id = package.maintainer_id
    """
}

// Fails with 404 if there's no such package.
pub fn find(edit tx: Tx, name: Name) -> Package {
  error.found(tx.one<Package>("select * from {all()} found where name = {name}"))
}

data Assignment is Json { maintainer: Name }

// Creates the package, or hands it to another maintainer.
fn assign(admin: Staff<Login>, edit tx: Tx, name: Name, to: Assignment) -> Package {
  access.hold_token(edit tx, admin.id)
  account_id = tx.one<Int>("select id from {access.accounts()} where name = {to.maintainer}")
    else fail error.new(422, "no account has that name", code: "no_such_account")
  tx.execute("""
    insert into {access.packages_for_admin(admin)} (name, maintainer_id) values ({name}, {account_id})
    on conflict (name) do update set maintainer_id = excluded.maintainer_id
    """)
  find(edit tx, name)
}

fn show(_: SignedIn<Login>, edit tx: Tx, name: Name) -> Package { find(edit tx, name) }

fn list(_: SignedIn<Login>, edit tx: Tx, paging: owned.Wanted<500>) -> Page<Package> {
  tx.page<Package>(all(), "name", paging.page())
}
