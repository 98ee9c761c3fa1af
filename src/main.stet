// A package repository that promotes batches from testing to stable, as long as every stable
// package stays installable. Any number of copies can share the database. NOTES.md lists what must
// always hold.

import cores
import keys
import settings
import system
import server/config
import server/db { Db }
import server/http
import ./access { Login, Role }
import ./accounts
import ./approvals
import ./catalog
import ./database
import ./failures
import ./history
import ./impact
import ./packages
import ./promotions
import ./proposals
import ./retirements
import ./uploads

// These are the only writers, so a new route can't get round what's claimed of them.
claim never uses Db.write except [
  accounts.add_account,
  accounts.replace_token,
  packages.assign,
  catalog.add,
  promotions.save,
  proposals.open,
  approvals.set,
  proposals.cancel,
  retirements.save,
  access.wait_for_turn,
  access.hold_token,
  access.take_token,
  access.hold_approvers,
]

claim never uses catalog.add except [uploads.upload]
claim never uses promotions.move_batch except [promotions.try_to_promote, proposals.try_to_promote]
claim never uses promotions.save except [promotions.move_batch]
claim never uses access.versions_to_promote except [promotions.save]
claim never uses retirements.save except [retirements.try_to_retire]
claim never uses access.version_to_retire except [retirements.save]

// Nothing is written unless that transaction has found the caller's token still good.
claim before access.accounts_for_admin(admin) inside db.change {
  any access.hold_token(_, login) returned _ { identical(login, admin.id) }
}

claim before access.packages_for_admin(admin) inside db.change {
  any access.hold_token(_, login) returned _ { identical(login, admin.id) }
}

claim before access.lock_own_packages(_, caller, _) inside db.change, db.transaction_no_retry {
  any access.hold_token(_, login) returned _ { identical(login, caller.id) }
}

claim before access.lock_as_member(_, caller, _) inside db.change, db.transaction_no_retry {
  any access.hold_token(_, login) returned _ { identical(login, caller.id) }
}

claim before access.proposal_to_cancel(_, caller, _) inside db.change {
  any access.hold_token(_, login) returned _ { identical(login, caller.id) }
}

claim before access.wait_for_turn(_, caller) inside db.transaction_no_retry {
  any access.hold_token(_, login) returned _ { identical(login, caller.id) }
}

// Approvals are changed in the transaction that has locked the proposal and its packages.
claim before access.own_approvals(_, _) inside db.change {
  access.lock_as_member returned _ and access.lock_open_proposal returned _
}

// The lock is taken in the transaction that reads stable and saves the change.
claim before promotions.save(_, _, _, _) inside db.transaction_no_retry {
  access.wait_for_turn returned _ and catalog.stable_entries returned _
}

claim before retirements.save(_, _, _, _) inside db.transaction_no_retry {
  access.lock_own_packages returned _
    and access.wait_for_turn returned _
    and catalog.stable_entries returned _
}

fn add_routes(edit router: http.Router<Login>) {
  // A repeated upload, promotion or retirement is refused, so a client may simply send one again.
  router.ignore_idempotency_keys()
  accounts.add_routes(edit router)
  packages.add_routes(edit router)
  uploads.add_routes(edit router)
  promotions.add_routes(edit router)
  proposals.add_routes(edit router)
  retirements.add_routes(edit router)
  history.add_routes(edit router)
  impact.add_routes(edit router)
  router.health("/healthz", () => true)
}

// HOSTS lists the names that the server answers to, and DATABASE_URL names the database.
fn main() {
  system.private_file_modes()
  host = settings.host("HOST") else "127.0.0.1"
  port = settings.port("PORT") else 8080
  admin_token = Keys.get("ADMIN_TOKEN") else fail config.invalid("ADMIN_TOKEN", "it isn't set")
  if not keys.has_min_size(admin_token, 16) {
    fail config.invalid("ADMIN_TOKEN", "it's under 16 bytes, so it could be guessed")
  }

  http_config = http.Config { max_body: 65_536, staff_role: Int(Role.administrator) }

  // Check the settings first, since a migration can't be undone.
  http_config.validate(host)

  // Every promotion reads stable and then changes it, so serializable ones would keep undoing each
  // other's work. They take turns on a lock instead, and each then reads what the last committed.
  var opened = db.open_from_settings(db.all_read_committed())

  // A promotion's transaction is idle while it searches.
  opened.idle_transaction_timeout = 30s
  opened.migrate<database.Migrations>()

  cores.each(config.core_count(port), _ => {
    with Db = opened {
      http.serve(
        host,
        port,
        http_config,
        request => access.sign_in(request, admin_token),
        failures.respond,
        add_routes,
      )
    }
  })
}
