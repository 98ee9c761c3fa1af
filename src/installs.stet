// What it means for a package to be installable, and a check of a proposed installation.
import ./name_index
import ./releases { Release }

// The chosen packages meet all of their requirements, without a conflict. A package never conflicts
// with itself, so each mail server can both provide "mail server" and conflict with it.
pub spec fn is_installation(stable: [Release], chosen: [Size]) -> Bool {
  (every package in chosen { package < stable.size })
    and every package in chosen { is_content(stable, chosen, package) }
}

spec fn is_content(stable: [Release], chosen: [Size], package: Size) -> Bool {
  (every need in stable[package].requires {
    any other in chosen { stable[other].matches(need) }
  })
    and every conflict in stable[package].conflicts {
      every other in chosen { other == package or not stable[other].matches(conflict) }
    }
}

pub spec fn is_installable(stable: [Release], package: Size) -> Bool {
  any chosen: List<Size> { chosen.has(package) and is_installation(stable, chosen) }
}

// Takes time in proportion to the chosen packages' relations.
pub fn can_install_together(stable: [Release], chosen: [Size]) -> Bool {
  claim result == is_installation(stable, chosen)

  if chosen.any(package => package >= stable.size) { return false }
  index = name_index.of_offers(stable, chosen)
  for at, package in chosen {
    invariant every done in chosen[..at] { is_content(stable, chosen, done) }

    for need in stable[package].requires {
      if not index.under(need.name).any(other => stable[other].matches(need)) { return false }
    }

    for conflict in stable[package].conflicts {
      others = index.under(conflict.name)
      if others.any(other => other != package and stable[other].matches(conflict)) { return false }
    }
  }

  true
}
