// Puts into words why a package can't be installed.
import ./lessons { Clash, Lesson, Lessons }

pub data Explanation { reasons: List<Text>, is_cut_short: Bool }

// Lists the requirements and conflicts that a lesson rests on, starting from its own package, in at
// most `max_reasons` sentences. Another package that's broken is only named, since it gets an
// explanation of its own.
pub fn why(lessons: Lessons, id: Size, max_reasons: Int) -> Explanation {
  var reasons = Set<Text>(), queue: List<Size> = [id], seen = Set.of([id]), next = 0
  var has_skipped = false
  while next < queue.size and reasons.size <= max_reasons {
    lesson = lessons.learned[queue[next]]
    next += 1
    reasons.add(need_in_words(lessons, lesson))

    // Many packages may share this lesson, so each only looks at as much of it as it could show.
    if lesson.candidates.size > max_reasons { has_skipped = true }
    for candidate in lesson.candidates.first_items(max_reasons) {
      if reasons.size > max_reasons { break }
      match candidate.obstacle {
        :clash(clash) => reasons.add(clash_in_words(lessons, clash))
        :lesson(earlier) => if lessons.broken_by(earlier) is some(package) {
          reasons.add("{lessons.stable[package].label()} couldn't be installed either")
        } else if not seen.has(earlier) {
          seen.add(earlier)
          queue.push(earlier)
        }
      }
    }
  }

  Explanation {
    reasons: copy reasons.keys().first_items(max_reasons),
    is_cut_short: has_skipped or reasons.size > max_reasons,
  }
}

// The lesson that breaks a package most simply, without resting on another that's broken. The first
// one that breaks a package can't rest on another, so this is only none if nothing is broken.
pub fn simplest_cause(lessons: Lessons) -> Size? {
  // A lesson that's used twice is counted twice, so these can outgrow an Int.
  var lengths = List<F64>(), simplest: Size? = none
  for id, lesson in lessons.learned {
    length = 1.0 + lesson.candidates.sum(candidate => match candidate.obstacle {
      :clash(_) => 1.0
      :lesson(earlier) if lessons.broken_by(earlier) is none => lengths[earlier]
      :lesson(_) => F64.infinity()
    })

    lengths.push(length)
    if lessons.broken_by(id) is none { continue }
    if simplest is some(best) and lengths[best] <= length { continue }
    simplest = id
  }

  simplest
}

const max_named_candidates = 5

fn need_in_words(lessons: Lessons, lesson: Lesson) -> Text {
  requirement = lessons.requirement(lesson.need)
  start = "{lessons.stable[lesson.need.package].label()} requires {requirement.label()}"
  if lesson.candidates.is_empty() {
    // A provider would have been a candidate, so this is the package itself, out of range.
    if lessons.offering(requirement.name) is [other] {
      return "{start}, but stable would have {lessons.stable[other].label()}"
    }

    return "{start}, which nothing in stable would provide"
  }

  named = lesson.candidates.first_items(max_named_candidates)
  var choices = named.map(candidate => lessons.stable[candidate.package].label())
  unnamed = lesson.candidates.size - named.size
  if unnamed > 0 { choices.push(unnamed.with_noun("other", "others")) }
  "{start}, which only {choices.join(" or ")} would meet"
}

fn clash_in_words(lessons: Lessons, clash: Clash) -> Text {
  (release, other) = (lessons.stable[clash.package], lessons.stable[clash.other])
  conflict = release.conflicts[clash.conflict]
  "{release.label()} conflicts with {conflict.label()}, and so with {other.label()}"
}
