// Saves releases as rows, and reads them back.
import json { Json }
import sql { Row }
import server/db { Tx }
import ./access { OwnPackage, Versions }
import ./names { Name }
import ./releases { Relation, Release }
import ./versions { Range, Version }

// A version only moves forward through these. It's superseded when another takes its place.
pub type Area = testing | stable | superseded
pub Area is Json
pub Area is Row

// An uploaded version, without its relations.
pub data Entry { id: Int, package: Name, version: Version, area: Area, maintainer: Text }
pub Entry is Json
pub Entry is Row

pub fn entries(wanted: sql.Rows<Versions>) -> sql.Rows<Entry> {
  """
    select version.id, package.name as package, version.number as version, version.area,
      account.name as maintainer
    from {wanted}
    join {access.packages()} on package.id = version.package_id
    join {access.accounts()} on account.id = package.maintainer_id
    """
}

pub fn stable_entries(edit tx: Tx) -> List<Entry> {
  tx.all<Entry>(
    "select * from {entries(access.versions())} entry where area = 'stable' order by id"
  )
}

type Kind = requires | conflicts | provides
Kind is Row

data RelationRow is Row { version_id: Int, position: Int, kind: Kind, relation: Relation }

// Adds a release to testing. Returns false if its package already has that version.
pub fn add(edit tx: Tx, package: OwnPackage, release: Release) -> Bool {
  version_id = tx.execute_one<Int>("""
    insert into {access.uploads(package)} (package_id, number, area, uploaded_by)
    values ({package.id}, {release.version}, 'testing', {package.maintainer_id})
    on conflict (package_id, number) do nothing returning id
    """)
    else return false

  var rows = List<RelationRow>()
  for position, relation in release.requires {
    rows.push(RelationRow { version_id, position, kind: :requires, relation })
  }

  for position, relation in release.conflicts {
    rows.push(RelationRow { version_id, position, kind: :conflicts, relation })
  }

  for position, name in release.provides.keys() {
    rows.push(RelationRow { version_id, position, kind: :provides, relation: Relation { name } })
  }

  _ = tx.insert_all(access.uploaded_relations(package), rows)
  true
}

// Returns the release that each entry stands for, in the same order.
pub fn releases_of(edit tx: Tx, entries: [Entry]) -> List<Release> {
  claim if succeeds { result.size == entries.size }

  ids = entries.map(entry => entry.id)
  rows = tx.all<RelationRow>("""
    select * from {access.relations()} where version_id = any({ids})
    order by version_id, kind, position
    """)

  var places = Map<Int, Size>()
  for at, id in ids { places[id] = at }

  var found = entries.map(entry => Release { name: entry.package, version: entry.version })
  for row in take rows {
    edit release = found[places.get(row.version_id) else panic("only these ids were selected")]
    match row.kind {
      :requires => release.requires.push(row.relation)
      :conflicts => release.conflicts.push(row.relation)
      :provides => release.provides.add(row.relation.name)
    }
  }

  found
}
