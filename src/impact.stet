// Shows which stable packages depend on a package, and who maintains them.
import error
import json { Json }
import server/db
import server/http { SignedIn }
import server/slots
import server/verbs { Verbs }
import ./catalog
import ./dependents
import ./names { Name }
import ./packages
import ./versions { Version }

pub fn add_routes(edit router: http.Router<Text>) {
  router.with(http.Options { cpu: 10s, memory: 1 << 30 }, group => {
    group.read("GET /packages/:name/dependents", list)
  })
}

// `through` is the next package on a shortest way to the one that was asked about.
data Dependent is Json {
  package: Text,
  version: Version,
  maintainer: Text,
  is_direct: Bool,
  through: Text,
}

data Impact is Json { dependents: List<Dependent> }

// Each answer reads all of stable, so only two are worked out at once.
fn list(_: SignedIn<Text>, name: Name) -> Impact {
  slots.run_when_free("dependents", () => 2, 20s, () => db.snapshot(tx => find(edit tx, name)))
    else fail error.unavailable("too many of these requests are waiting", code: "busy")
}

// Nearest first. Nothing in stable can depend on a package that has no stable version.
fn find(edit tx: db.Tx, name: Name) -> Impact {
  _ = packages.find(edit tx, name)
  entries = catalog.stable_entries(edit tx)
  start = entries.find_where(entry => entry.package == name) else return Impact { dependents: [] }

  walk = dependents.of(catalog.releases_of(edit tx, entries), [start])
  found = walk.found.filter(package => package != start).map(package => {
    entry = entries[package]
    through = walk.through[package] else panic("each package that's found has a way to the start")
    Dependent {
      package: entry.package,
      version: entry.version,
      maintainer: entry.maintainer,
      is_direct: through == start,
      through: entries[through].package,
    }
  })

  Impact { dependents: found }
}
