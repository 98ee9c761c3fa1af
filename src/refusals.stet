// Words the gate's refusal for the caller.
import json { Json }
import ./catalog { Entry }
import ./gate { Breakage, Refusal }
import ./releases { Release }
import ./versions { Version }

data Broken is Json {
  package: Text,
  version: Version,
  maintainer: Text,
  why: List<Text>,
  is_cut_short: Bool,
}

pub type Refused {
  error: Text,
  code: Text,
  would_break: List<Broken>,
  // The package that the search gave up on. More may break than it had found by then.
  undecided: Text?,
}

pub Refused is Json

// It names just the packages that the gate blamed, each with the gate's reasons.
pub spec fn reports(refused: Refused, refusal: Refusal, after: [Release]) -> Bool {
  refused.would_break.size == refusal.broken.size
    and (every breakage in refusal.broken {
      any broken in refused.would_break { tells_of(broken, breakage, after) }
    })
    and (every broken in refused.would_break {
      any breakage in refusal.broken { tells_of(broken, breakage, after) }
    })
    and refused.code == (if refusal.broken.is_empty() { "undecided" } else { "would_break" })
    and (refused.undecided is none) == (refusal.gave_up_on is none)
}

spec fn tells_of(broken: Broken, breakage: Breakage, after: [Release]) -> Bool {
  after.get(breakage.package) is some(release)
    and broken.package == release.name
    and broken.version == release.version
    and broken.why == breakage.why.reasons
}

// `entries` has a version of each package in `after`, and `subject` is what was refused, such as
// "batch".
pub fn describe(refusal: Refusal, after: [Release], entries: [Entry], subject: Str) -> Refused {
  claim reports(result, refusal, after)

  maintainers = Map.of(entries, entry => (Text(entry.package), entry.maintainer))
  broken = refusal.broken.map(breakage => {
    release = after[breakage.package]
    Broken {
      package: release.name,
      version: release.version,
      maintainer: maintainers.get(release.name) else panic("each release came from an entry"),
      why: breakage.why.reasons,
      is_cut_short: breakage.why.is_cut_short,
    }
  })

  (code, message) = if broken.is_empty() {
    ("undecided", "the search ran out of steps before it could tell whether this {subject} is safe")
  } else {
    ("would_break", "this {subject} would leave packages in stable that can't be installed")
  }

  Refused {
    error: message,
    code,
    would_break: broken.sorted_by(it => it.package[..]),
    undecided: refusal.gave_up_on.map(package => copy after[package].name),
  }
}
