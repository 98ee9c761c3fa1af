// Saves releases as rows, and reads them back.
import json { Json }
import sql { Row }
import server/db { Tx }
import server/row as server_row
import ./access { OwnPackage, Relations, Versions }
import ./names { Name }
import ./releases { Relation, Release }
import ./versions { Range, Version }

// A version only moves forward through these. It leaves stable for good, as superseded if another
// takes its place, or as retired if nothing does.
pub type Area = testing | stable | superseded | retired
pub Area is Json
pub Area is Row

// An uploaded version, without its relations.
pub data Entry { id: Int, package: Name, version: Version, area: Area, maintainer: Text }
pub Entry is Json
pub Entry is Row

pub fn entries(wanted: sql.Rows<Versions>) -> sql.Rows<Entry> {
  """
    select version.id, package.name as package, version.number as version, version.area,
      account.name as maintainer
    from {wanted}
    join {access.packages()} on package.id = version.package_id
    join {access.accounts()} on account.id = package.maintainer_id
    """
}

pub fn stable_entries(edit tx: Tx) -> List<Entry> {
  tx.all<Entry>(
    "select * from {entries(access.versions())} entry where area = 'stable' order by id"
  )
}

type Kind = requires | conflicts | provides
Kind is Row

data RelationRow is Row { version_id: Int, position: Int, kind: Kind, relation: Relation }

// The rows for this version have the release's relations, in order, and no others.
spec fn is_stored_as(release: Release, id: Int, rows: [RelationRow]) -> Bool {
  release.requires == stored(rows, id, :requires)
    and release.conflicts == stored(rows, id, :conflicts)
    and every name: Text {
      release.provides.has(name) == any row in rows {
        row.version_id == id and row.kind == :provides and row.relation.name == name
      }
    }
}

spec fn stored(rows: [RelationRow], id: Int, kind: Kind) -> [Relation] {
  rows.filter(row => row.version_id == id and row.kind == kind).map(row => row.relation)
}

// Adds a release to testing. Returns false if its package already has that version.
pub fn add(edit tx: Tx, package: OwnPackage, release: Release) -> Bool {
  claim if succeeds and result {
    any Tx.execute_one<Int>(_, _) returned some(id) {
      any Tx.insert_all<Relations, sql.Everyone, RelationRow>(_, _, items, _) returned _ {
        is_stored_as(release, id, items)
      }
    }
  }

  version_id = tx.execute_one<Int>("""
    insert into {access.uploads(package)} (package_id, number, area, uploaded_by)
    values ({package.id}, {release.version}, 'testing', {package.maintainer_id})
    on conflict (package_id, number) do nothing returning id
    """)
    else return false

  _ = tx.insert_all(access.uploaded_relations(package), rows_of(version_id, release))
  true
}

fn rows_of(version_id: Int, release: Release) -> List<RelationRow> {
  claim is_stored_as(release, version_id, result)

  var rows = List<RelationRow>()
  for position, relation in release.requires {
    invariant stored(rows, version_id, :requires) == release.requires[..position]
    invariant stored(rows, version_id, :conflicts).is_empty()
    invariant every row in rows { row.kind != :provides }

    rows.push(RelationRow { version_id, position, kind: :requires, relation })
  }

  for position, relation in release.conflicts {
    invariant stored(rows, version_id, :requires) == release.requires
    invariant stored(rows, version_id, :conflicts) == release.conflicts[..position]
    invariant every row in rows { row.kind != :provides }

    rows.push(RelationRow { version_id, position, kind: :conflicts, relation })
  }

  provided = release.provides.keys()
  for position, name in provided {
    invariant stored(rows, version_id, :requires) == release.requires
    invariant stored(rows, version_id, :conflicts) == release.conflicts
    invariant every row in rows {
      row.kind != :provides or release.provides.has(row.relation.name)
    }

    invariant every done in provided[..position] {
      any row in rows {
        row.version_id == version_id and row.kind == :provides and row.relation.name == done
      }
    }

    rows.push(RelationRow { version_id, position, kind: :provides, relation: Relation { name } })
  }

  rows
}

// How many rows `releases_of` would read.
pub fn count_relations(edit tx: Tx, entries: [Entry]) -> Int {
  ids = entries.map(entry => entry.id)
  server_row.required(
    tx.one<Int>("select count(*) from {access.relations()} where version_id = any({ids})")
  )
}

// Returns the release that each entry stands for, in the same order.
pub fn releases_of(edit tx: Tx, entries: [Entry]) -> List<Release> {
  claim if succeeds { result.size == entries.size }
  claim if succeeds {
    any Tx.all<RelationRow>(_, _) returned rows { are_releases(result, entries, rows) }
  }

  rows = tx.all<RelationRow>("""
    select * from {access.relations()} where version_id = any({entries.map(entry => entry.id)})
    order by version_id, kind, position
    """)
  assemble(entries, rows)
}

// The ids are a primary key's, so they differ.
spec fn are_releases(releases: [Release], entries: [Entry], rows: [RelationRow]) -> Bool {
  releases.size == entries.size and every at, entry in entries {
    releases[at].name == entry.package
      and releases[at].version == entry.version
      and if every other in 0..entries.size { other == at or entries[other].id != entry.id } {
        is_stored_as(releases[at], entry.id, rows)
      }
  }
}

fn assemble(entries: [Entry], take rows: List<RelationRow>) -> List<Release> {
  claim are_releases(result, entries, old rows)

  var places = Map<Int, Size>()
  for at, entry in entries {
    invariant every id, place in places { place < at and entries[place].id == id }

    places[entry.id] = at
  }

  var found = entries.map(entry => Release { name: entry.package, version: entry.version })
  for done, row in take rows {
    invariant are_releases(found, entries, (old rows)[..done])

    edit release = found[places.get(row.version_id) else panic("only these ids were selected")]
    match row.kind {
      :requires => release.requires.push(row.relation)
      :conflicts => release.conflicts.push(row.relation)
      :provides => release.provides.add(row.relation.name)
    }
  }

  found
}
