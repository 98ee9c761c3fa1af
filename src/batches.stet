// The versions that a promotion, a proposal or a retirement names.
import error
import json { Json }
import server/db { Tx }
import ./access
import ./catalog { Entry }
import ./failures
import ./names { Name }
import ./versions { Version }

// The largest request that holds a batch.
pub const max_bytes = 1 << 20

pub data Item { package: Name, version: Version }
pub Item is Json

pub data Batch { versions: List<Item> }
  where not versions.is_empty(), "a batch needs at least one version",
    Set.of(versions.map(item => item.package)).size == versions.size,
    "a batch can have only one version of each package"

pub Batch is Json

pub fn Batch.packages(self) -> List<Name> { @versions.map(item => item.package) }

// There's an entry for each of the batch's items, and it's in testing.
pub spec fn is_batch(entries: [Entry], batch: Batch) -> Bool {
  entries.size == batch.versions.size and every at, item in batch.versions {
    entries[at].package == item.package
      and entries[at].version == item.version
      and entries[at].area == :testing
  }
}

pub fn find_in_testing(edit tx: Tx, batch: Batch) -> List<Entry> {
  claim if succeeds { is_batch(result, batch) }

  found = look_up(edit tx, batch.versions)
  batch.versions.map(item => {
    entry = found.get((item.package, item.version)) else fail no_such_version(item.package)
    if entry.area != :testing {
      fail failures.about(
        item.package,
        error.conflict("that version has already been promoted", code: "not_in_testing"),
      )
    }

    copy entry
  })
}

// Fails with 404 if one of the packages doesn't exist, or else if one of the versions doesn't.
pub fn check_uploaded(edit tx: Tx, items: [Item]) {
  names = items.map(item => item.package)
  known = Set.of(tx.all<Text>("select name from {access.packages()} where name = any({names})"))
  for name in names {
    if not known.has(name) { fail failures.no_such_package(name) }
  }

  found = look_up(edit tx, items)
  for item in items {
    if not found.has((item.package, item.version)) { fail no_such_version(item.package) }
  }
}

fn look_up(edit tx: Tx, items: [Item]) -> Map<(Name, Version), Entry> {
  names = items.map(item => item.package)
  numbers = items.map(item => "{item.version}")
  rows = tx.all<Entry>("""
    select entry.* from {catalog.entries(access.versions())} entry
    join unnest({names}::text[], {numbers}::text[]) item (package, version) using (package, version)
    """)
  Map.of(rows, entry => ((entry.package, entry.version), entry))
}

fn no_such_version(package: Str) -> error.Error {
  failures.about(
    package,
    error.new(404, "that version hasn't been uploaded", code: "no_such_version"),
  )
}
