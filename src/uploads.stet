// Maintainers upload versions to testing, and anyone who is signed in can look them up.
import error
import format { Flat }
import json { Json }
import server/db { Page, Tx }
import server/http { Created, SignedIn }
import server/owned
import server/verbs { Verbs }
import ./access { Login }
import ./catalog { Area, Entry }
import ./names { Name }
import ./releases { Relation, Release }
import ./versions { Version }

pub fn add_routes(edit router: http.Router<Login>) {
  router.change("POST /packages/:name/versions", upload)
  router.query("GET /packages/:name/versions/:version", show)
  router.query("GET /versions", list)
}

data Upload is Json {
  version: Version,
  requires: List<Relation> = [],
  conflicts: List<Relation> = [],
  provides: List<Name> = [],
}

data Details is Json {
  entry: Flat<Entry>,
  requires: List<Relation>,
  conflicts: List<Relation>,
  provides: List<Text>,
}

// Testing takes any release, whether or not it can be installed yet.
fn upload(caller: SignedIn<Login>, edit tx: Tx, name: Name, new: Upload) -> Created<Details> {
  // Only the package's maintainer adds to it, and what's added is what they sent.
  claim before catalog.add(_, package, release) {
    package.is_held_by(caller, name)
      and release.version == new.version
      and release.requires == new.requires
      and release.conflicts == new.conflicts
      and (every provided in new.provides { release.provides.has(provided) })
      and every provided in release.provides {
        any sent in new.provides { sent == provided }
      }
  }

  claim if succeeds { catalog.add returned true }

  access.hold_token(edit tx, caller.id)
  package = access.lock_own_packages(edit tx, caller, [name])[0]
  release = Release {
    name,
    version: new.version,
    requires: new.requires,
    conflicts: new.conflicts,
    provides: Set.of(new.provides.map(provided => Text(provided))),
  }

  if not catalog.add(edit tx, package, release) {
    fail error.conflict("that version has already been uploaded", code: "version_taken")
  }

  Created(show(caller, edit tx, name, new.version))
}

fn show(_: SignedIn<Login>, edit tx: Tx, name: Name, version: Version) -> Details {
  entry = error.found(tx.one<Entry>("""
    select * from {catalog.entries(access.versions())} entry
    where package = {name} and version = {version}
    """))
  release = catalog.releases_of(edit tx, [entry])[0]
  Details {
    entry: Flat(entry),
    requires: release.requires,
    conflicts: release.conflicts,
    provides: release.provides.keys(),
  }
}

data Filter is http.Query { area: Area? = none, package: Name? = none }

// In the order that they were uploaded.
fn list(_: SignedIn<Login>, edit tx: Tx, filter: Filter, paging: owned.Wanted<500>) -> Page<Entry> {
  var rows = catalog.entries(access.versions())
  if filter.area is some(area) { rows = rows.where("area = {area}") }
  if filter.package is some(package) { rows = rows.where("package = {package}") }
  tx.page<Entry>(rows, "id", paging.page())
}
