fn v(text: Str) -> Version { Version.read(text) else panic("not a version") }

test "versions are ordered by number, and not as text" {
  rising = ["0", "0.0.1", "0.9.9", "1", "1.0.2", "1.0.10", "1.9", "1.10", "2", "20270106"]
  for i, earlier in rising {
    for later in rising[i + 1..] { expect v(earlier) < v(later) }
  }
}

expect v("2") == v("2.0.0") and "{v("2027.01")}" == "2027.1.0"

test "other spellings are refused" {
  text = each("", ".", "1.", ".1", "1..2", "1.2.3.4", "-1", "+1", "v1", "1.0-rc1", " 1")
  expect Version.read(text) is none
  expect Version.read("18446744073709551616") is none
}

test "a version reads back as itself" (version: Version) {
  expect Version.read("{version}") == version
}

fn allowed_by(range: Range) -> List<Bool> {
  ["1.9.9", "2", "2.0.1"].map(text => range.has(v(text)))
}

test "each bound includes or excludes its own version" {
  expect allowed_by(Range {}) == [true, true, true]
  expect allowed_by(Range { at_least: v("2") }) == [false, true, true]
  expect allowed_by(Range { above: v("2") }) == [false, false, true]
  expect allowed_by(Range { at_most: v("2") }) == [true, true, false]
  expect allowed_by(Range { below: v("2") }) == [true, false, false]
  expect allowed_by(Range { at_least: v("2"), at_most: v("2") }) == [false, true, false]
  expect allowed_by(Range { above: v("2"), below: v("2") }) == [false, false, false]
}

expect Range { at_least: v("1"), below: v("2") }.bounds_in_words() == [">= 1.0.0", "< 2.0.0"]
expect Range { above: v("1"), at_most: v("2") }.bounds_in_words() == ["> 1.0.0", "<= 2.0.0"]
