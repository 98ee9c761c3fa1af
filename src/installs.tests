import ./notation { release }

fn mail() -> List<Release> {
  [
    "cron 1, requires mail-server, requires libc >=2",
    "libc 2",
    "exim 4, provides mail-server, conflicts mail-server",
    "postfix 3, provides mail-server, conflicts mail-server, conflicts libc <2",
    "old-tool 1, requires libc <2",
  ].map(text => release(text))
}

test "either provider will do, and doesn't conflict with itself" {
  expect can_install_together(mail(), [0, 1, 2]) and can_install_together(mail(), [3, 1, 0])
}

test "an unmet requirement, a conflict and an unknown package are each refused" {
  expect not can_install_together(mail(), [0, 1])
  expect not can_install_together(mail(), [4, 1])
  expect not can_install_together(mail(), [0, 1, 2, 3])
  expect not can_install_together(mail(), [5])
}
