// Shows which stable packages depend on a package, and who maintains them.
import json { Json }
import server/db
import server/http { SignedIn }
import server/verbs { Verbs }
import ./catalog
import ./dependents
import ./names { Name }
import ./packages
import ./versions { Version }

pub fn add_routes(edit router: http.Router<Text>) {
  router.with(http.Options { cpu: 10s, memory: 1 << 30 }, group => {
    group.query("GET /packages/:name/dependents", list)
  })
}

// `through` is the next package on a shortest way to the one that was asked about.
data Dependent is Json {
  package: Text,
  version: Version,
  maintainer: Text,
  is_direct: Bool,
  through: Text,
}

data Impact is Json { dependents: List<Dependent> }

// Nearest first. Nothing in stable can depend on a package that has no stable version.
fn list(_: SignedIn<Text>, edit tx: db.Tx, name: Name) -> Impact {
  _ = packages.find(edit tx, name)
  entries = catalog.stable_entries(edit tx)
  start = entries.find_where(entry => entry.package == name) else return Impact { dependents: [] }

  walk = dependents.of(catalog.releases_of(edit tx, entries), [start])
  found = walk.found.filter(package => package != start).map(package => {
    entry = entries[package]
    through = walk.through[package] else panic("each package that's found has a way to the start")
    Dependent {
      package: entry.package,
      version: entry.version,
      maintainer: entry.maintainer,
      is_direct: through == start,
      through: entries[through].package,
    }
  })

  Impact { dependents: found }
}
