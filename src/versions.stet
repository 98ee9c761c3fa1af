// Version numbers, and ranges of them.
import json { Json }
import sql { Row }

// Versions are ordered by their numbers from left to right, so 1.10.0 comes after 1.9.0.
pub data Version { major: u64, minor: u64 = 0, patch: u64 = 0 }
pub Version is Ordered

pub spec fn Version.is_before(self, other: Version) -> Bool {
  if @major != other.major { return @major < other.major }
  if @minor != other.minor { return @minor < other.minor }
  @patch < other.patch
}

// `<` goes by the order of the fields, so this keeps them from being rearranged.
pub proof fn are_ordered_from_the_left(a: Version, b: Version) {
  claim (a < b) == a.is_before(b)

  // Two versions are never tied, unless they're the same.
  claim a == b or (a < b) != (b < a)
}

// A version is stored as its text, so this is why the gate sees the one that was uploaded.
pub proof fn reads_back(version: Version) { claim Version.read(version.text()) == version }

pub Version is Shown {
  fn text(self) -> Text { "{@major}.{@minor}.{@patch}" }
}

pub Version is FromText {
  misfit = "must be one to three numbers with dots between them, such as 1.4.2"

  // A number that's left out is 0, so "2" and "2.0.0" are the same version.
  fn read(text: Str) -> Version? {
    var numbers = [u64(0); 3], count = 0
    for part in text.split('.') {
      if count == 3 { return none }
      numbers[count] = try part.to_u64()
      count += 1
    }

    Version { major: numbers[0], minor: numbers[1], patch: numbers[2] }
  }
}

// The versions that satisfy every bound that's given. With no bounds, that's all of them.
pub data Range {
  at_least: Version? = none,
  above: Version? = none,
  at_most: Version? = none,
  below: Version? = none,
}

pub Range is Json
pub Range is Row

pub fn Range.has(self, version: Version) -> Bool {
  claim result
    == ((if @at_least is some(low) { low.is_before(version) or low == version })
      and (if @above is some(low) { low.is_before(version) })
      and (if @at_most is some(high) { version.is_before(high) or version == high })
      and (if @below is some(high) { version.is_before(high) }))

  if @at_least is some(bound) and version < bound { return false }
  if @above is some(bound) and version <= bound { return false }
  if @at_most is some(bound) and version > bound { return false }
  if @below is some(bound) and version >= bound { return false }
  true
}

// A range has no holes, and one that's split at a version loses nothing and has nothing twice.
pub proof fn ranges_fit_together(range: Range, a: Version, b: Version, c: Version) {
  claim if a < b < c and range.has(a) and range.has(c) { range.has(b) }
  claim Range { below: a }.has(b) != Range { at_least: a }.has(b)
  claim Range { at_most: a }.has(b) != Range { above: a }.has(b)
  claim Range { at_least: a, at_most: a }.has(b) == (a == b)
}

// Such as [">= 1.2.0", "< 2.0.0"].
pub fn Range.bounds_in_words(self) -> List<Text> {
  var words = List<Text>()
  if @at_least is some(bound) { words.push(">= {bound}") }
  if @above is some(bound) { words.push("> {bound}") }
  if @at_most is some(bound) { words.push("<= {bound}") }
  if @below is some(bound) { words.push("< {bound}") }
  words
}
