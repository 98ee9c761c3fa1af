// Version numbers, and ranges of them.
import json { Json }
import sql { Row }

// Versions are ordered by their numbers from left to right, so 1.10.0 comes after 1.9.0.
pub data Version { major: u64, minor: u64 = 0, patch: u64 = 0 }
pub Version is Ordered

pub Version is Shown {
  fn text(self) -> Text { "{@major}.{@minor}.{@patch}" }
}

pub Version is FromText {
  misfit = "must be one to three numbers with dots between them, such as 1.4.2"

  // A number that's left out is 0, so "2" and "2.0.0" are the same version.
  fn read(text: Str) -> Version? {
    var numbers = [u64(0); 3], count = 0
    for part in text.split('.') {
      if count == 3 { return none }
      numbers[count] = try part.to_u64()
      count += 1
    }

    Version { major: numbers[0], minor: numbers[1], patch: numbers[2] }
  }
}

// The versions that satisfy every bound that's given. With no bounds, that's all of them.
pub data Range {
  at_least: Version? = none,
  above: Version? = none,
  at_most: Version? = none,
  below: Version? = none,
}

pub Range is Json
pub Range is Row

pub fn Range.has(self, version: Version) -> Bool {
  if @at_least is some(bound) and version < bound { return false }
  if @above is some(bound) and version <= bound { return false }
  if @at_most is some(bound) and version > bound { return false }
  if @below is some(bound) and version >= bound { return false }
  true
}

// Such as [">= 1.2.0", "< 2.0.0"].
pub fn Range.bounds_in_words(self) -> List<Text> {
  var words = List<Text>()
  if @at_least is some(bound) { words.push(">= {bound}") }
  if @above is some(bound) { words.push("> {bound}") }
  if @at_most is some(bound) { words.push("<= {bound}") }
  if @below is some(bound) { words.push("< {bound}") }
  words
}
