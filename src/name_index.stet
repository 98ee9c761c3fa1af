// Finds packages by a name. Here and in the rest of the gate, a package is its position in a list
// of releases.
import ./releases { Release }

pub type NameIndex { lists: Map<Text, List<Size>> = Map() }

pub fn NameIndex.new() -> NameIndex {
  claim every name: Text { result.under(name).is_empty() }

  NameIndex {}
}

pub fn NameIndex.under(self, name: Str) -> [Size] { @lists.get(name) else return [] }

pub fn NameIndex.add(edit self, name: Str, package: Size) {
  claim @under(name) == (old self).under(name) + [package]
  claim every other: Text { other == name or @under(other) == (old self).under(other) }

  @lists.get_or_insert(name, []).push(package)
}

pub spec fn offers(release: Release, name: Str) -> Bool {
  release.name == name or release.provides.has(name)
}

// Lists a package under its own name, and under those that it provides.
pub fn NameIndex.add_offers(edit self, release: Release, package: Size) {
  claim every name: Text {
    every other: Size {
      @under(name).has(other)
        == ((old self).under(name).has(other) or (other == package and offers(release, name)))
    }
  }

  claim every name: Text {
    @under(name).size <= (old self).under(name).size + if offers(release, name) { 2 } else { 0 }
  }

  @add(release.name, package)
  for provided in release.provides {
    invariant every name: Text {
      @under(name).size
        == (old self).under(name).size
          + (if name == release.name { 1 } else { 0 })
          + if release.provides.has(name) and not _rest.has(name) { 1 } else { 0 }
    }

    invariant every name: Text {
      every other: Size {
        @under(name).has(other)
          == ((old self).under(name).has(other)
            or (other == package
              and (name == release.name or (release.provides.has(name) and not _rest.has(name)))))
      }
    }

    @add(provided, package)
  }
}

// Undoes the latest `add_offers` that hasn't been undone, which has to have been for this release.
pub fn NameIndex.remove_latest_offers(edit self, release: Release) {
  @remove_latest(release.name)
  for provided in release.provides { @remove_latest(provided) }
}

fn NameIndex.remove_latest(edit self, name: Str) {
  edit packages = @lists.get(name) else panic("nothing was added under that name")
  _ = packages.pop()
}

pub fn of_offers(stable: [Release], packages: [Size]) -> NameIndex {
  proved require every package in packages { package < stable.size }
  claim every name: Text {
    every package in result.under(name) { packages.has(package) }
  }

  claim every name: Text {
    every package in packages {
      if offers(stable[package], name) { result.under(name).has(package) }
    }
  }

  claim every name: Text {
    result.under(name).size
      <= 2 * packages.count(package => package < stable.size and offers(stable[package], name))
  }

  var index = NameIndex()
  for at, package in packages {
    invariant every name: Text {
      index.under(name).size
        <= 2 * packages[..at].count(done => done < stable.size and offers(stable[done], name))
    }

    index.add_offers(stable[package], package)
  }

  index
}
