// A short way for tests to write a release:
//
//     "app 2, requires lib >=1.2 <2, conflicts old-app, provides mail-server"
import ./releases { Relation, Release }
import ./versions { Range, Version }

fn version(text: Str) -> Version { Version.read(text) else panic("not a version") }

pub fn relation(text: Str) -> Relation {
  words = text.words().list()
  var range = Range {}
  for word in words[1..] {
    if word.strip_prefix(">=") is some(bound) {
      range.at_least = version(bound)
    } else if word.strip_prefix("<=") is some(bound) {
      range.at_most = version(bound)
    } else if word.strip_prefix(">") is some(bound) {
      range.above = version(bound)
    } else {
      range.below = version(word.strip_prefix("<") else panic("not a bound"))
    }
  }

  Relation { name: words[0], range }
}

pub fn release(text: Str) -> Release {
  clauses = text.split_text(", ").list()
  (name, number) = clauses[0].cut(' ')
  var made = Release { name, version: version(number else panic("no version")) }
  for clause in clauses[1..] {
    match clause.cut(' ') {
      ("requires", some(rest)) => made.requires.push(relation(rest))
      ("conflicts", some(rest)) => made.conflicts.push(relation(rest))
      ("provides", some(rest)) => made.provides.add(rest)
      else => panic("not a clause")
    }
  }

  made
}
