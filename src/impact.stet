// Shows which stable packages depend on a package, and who maintains them.
import error
import json { Json }
import server/db
import server/http { SignedIn }
import server/slots
import server/verbs { Verbs }
import ./access { Login }
import ./catalog { Entry }
import ./dependents { depends_on, is_way, leads_to }
import ./names { Name }
import ./packages
import ./releases { Release }
import ./versions { Version }

pub fn add_routes(edit router: http.Router<Login>) {
  router.with(http.Options { cpu: 10s, memory: 2 << 30 }, group => {
    group.read("GET /packages/:name/dependents", list)
  })
}

// `through` is the next package on a shortest way to the one that was asked about.
data Dependent is Json {
  package: Text,
  version: Version,
  maintainer: Text,
  is_direct: Bool,
  through: Text,
}

data Impact is Json { dependents: List<Dependent> }

// Each answer reads all of stable, so only two are worked out at once.
fn list(_: SignedIn<Login>, name: Name) -> Impact {
  claim if succeeds {
    any find(_, asked) returned found { asked == name and found == result }
  }

  slots.run_when_free("dependents", () => 2, 20s, () => db.snapshot(tx => find(edit tx, name)))
    else fail error.unavailable("too many of these requests are waiting", code: "busy")
}

// Nothing in stable can depend on a package that has no stable version.
fn find(edit tx: db.Tx, name: Name) -> Impact {
  // The answer is about all of stable, and the package that was asked about.
  claim if succeeds {
    any catalog.stable_entries(_) returned entries {
      if entries.find_where(entry => entry.package == name) is some(start) {
        any catalog.releases_of(_, asked) returned stable {
          asked == entries and is_impact(result, entries, stable, start)
        }
      } else {
        result.dependents.is_empty()
      }
    }
  }

  _ = packages.find(edit tx, name)
  entries = catalog.stable_entries(edit tx)
  start = entries.find_where(entry => entry.package == name) else return Impact { dependents: [] }
  impact_of(entries, catalog.releases_of(edit tx, entries), start)
}

// It describes each of the start's dependents, and nothing else.
spec fn is_impact(impact: Impact, entries: [Entry], stable: [Release], start: Size) -> Bool {
  (every dependent in impact.dependents {
    any package in 0..stable.size {
      is_dependent(stable, package, start) and describes(dependent, entries, stable, package, start)
    }
  })
    and every package in 0..stable.size {
      if is_dependent(stable, package, start) {
        any dependent in impact.dependents { describes(dependent, entries, stable, package, start) }
      }
    }
}

spec fn is_dependent(stable: [Release], package: Size, start: Size) -> Bool {
  package != start and leads_to(stable, package, [start])
}

spec fn describes(
  dependent: Dependent,
  entries: [Entry],
  stable: [Release],
  package: Size,
  start: Size,
) -> Bool {
  entries.size == stable.size
    and package < stable.size
    and start < stable.size
    and dependent.package == entries[package].package
    and dependent.version == entries[package].version
    and dependent.maintainer == entries[package].maintainer
    and dependent.is_direct == depends_on(stable[package], stable[start])
    and any next in 0..entries.size {
      dependent.through == entries[next].package and is_way(stable, [start], package, next)
    }
}

// Nearest first. `stable` has the release of each entry.
fn impact_of(entries: [Entry], stable: [Release], start: Size) -> Impact {
  proved require stable.size == entries.size and start < stable.size
  claim is_impact(result, entries, stable, start)

  walk = dependents.of(stable, [start])
  found = walk.found.filter(package => package != start).map(package => {
    entry = entries[package]
    through = walk.through[package] else panic("each package that's found has a way to the start")
    Dependent {
      package: entry.package,
      version: entry.version,
      maintainer: entry.maintainer,
      is_direct: through == start,
      through: entries[through].package,
    }
  })

  Impact { dependents: found }
}
