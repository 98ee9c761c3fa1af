import ./notation { relation, release }

test "a package matches its own name, within the range" {
  lib = release("lib 1.5")
  expect lib.matches(relation("lib")) and lib.matches(relation("lib >=1 <2"))
  expect not lib.matches(relation("lib >=2")) and not lib.matches(relation("libx"))
}

test "a provided name matches whatever the range is" {
  exim = release("exim 4, provides mail-server")
  expect exim.matches(relation("mail-server")) and exim.matches(relation("mail-server >=9"))
  expect not exim.matches(relation("web-server"))
}

expect release("lib 1.5").label() == "lib 1.5.0"
expect relation("lib").label() == "lib"
expect relation("lib >=1 <2").label() == "lib >= 1.0.0 and < 2.0.0"

test "each requirement, conflict and virtual name is counted" {
  texts = ["a 1, requires b, requires b, conflicts c", "b 1", "c 1, provides d"]
  expect relation_count(texts.map(text => notation.release(text))) == 4
}
