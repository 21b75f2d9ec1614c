fn ip(text: Str, owner: HostId? = none) -> Interface {
  Interface.of(addr.parse(text) else panic("a test's address"), owner)
}

test "localhost is 127.0.0.1 and ::1, and no other loopback address" {
  expect Interface.localhost.overlaps(ip(each("127.0.0.1", "::1")))
  expect not Interface.localhost.overlaps(ip(each("127.0.0.2", "10.0.0.1")))
  expect not ip("127.0.0.1").overlaps(ip("::1"))
}

test "* overlaps every address, and 0.0.0.0 and :: those of their own version" {
  other = each("127.0.0.2", "10.0.0.1", "::1")
  expect Interface.all.overlaps(ip(other))
  expect ip("0.0.0.0").overlaps(ip(other)) == (other != "::1")
  expect ip("::").overlaps(ip(other)) == (other == "::1")
}

test "a name may stand for an address of either version" {
  expect ip(each("0.0.0.0", "::")).overlaps(each(Interface.localhost, Interface.by_name))
}

test "a machine's name overlaps just the outside addresses that are on its host line" {
  expect Interface.by_name.overlaps(ip("10.0.0.1", owner: HostId(0)))
  expect not Interface.by_name.overlaps(ip("10.0.0.1"))
  expect ip("10.0.0.1").overlaps(ip("10.0.0.1"))
  expect not ip("10.0.0.1").overlaps(ip("10.0.0.2"))
}
