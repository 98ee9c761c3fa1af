// Who is calling, and which rows they may reach. A statement takes each table from one of these
// functions.

import json { Json }
import keys
import sql { Row }
import server/auth
import server/http { Staff }
import server/tables

// ## Callers

// In order of rank, since the library knows a role by its number. A `Staff` is an administrator.
pub type Role = maintainer | administrator
pub Role is Json
pub Role is Row

// The first migration adds this account, which is an administrator.
const admin_id: Str = "1"

data TokenOwner is Row { id: Int, role: Role }

// The first administrator's token is a setting. Every other is stored, as its hash.
pub fn sign_in(request: http.SignInRequest, admin_token: keys.Key) -> auth.SignIn<Text> {
  proof = auth.verify_key("ADMIN_TOKEN", request.bearer(), admin_token) catch e {
    return auth.key_unavailable(e)
  }

  if proof is not none {
    return auth.by_proof_lookup(proof, _ => :found(copy admin_id, Int(Role.administrator)))
  }

  auth.by_hash(request.bearer(), hash => {
    owner = Accounts.whole().find_by_token<TokenOwner>("token_hash", hash) else return :unknown
    :found("{owner.id}", Int(owner.role))
  })
}

// ## Tables
// Anyone who is signed in may read the whole repository.

pub type Accounts {}
pub data Account is Row { id: Int, name: Text }

Accounts is tables.Unowned {
  name = "account"
  Public = Account
}

pub fn accounts() -> sql.Rows<Account> { Accounts.readable() }

pub fn accounts_for_admin(admin: Staff<Text>) -> sql.Writable<Accounts, sql.Everyone> {
  Accounts.whole().for_staff(admin)
}

pub type Packages {}

Packages is tables.Shared {
  name = "package"
  fixed = ["name"]
}

pub fn packages() -> sql.Rows<Packages> { Packages.rows().read_only() }

pub fn packages_for_admin(_: Staff<Text>) -> sql.Writable<Packages, sql.Everyone> {
  Packages.rows()
}
