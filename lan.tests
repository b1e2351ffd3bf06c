import ./helpers { connection, ip }

fn lan_of(ipv4: Str) -> Lan { Lan.new(Prefixes.parse(ipv4, "2001:db8::/64")) }

test "members get the lowest IPv4 addresses, and IPv6 addresses that spell their numbers" {
  var lan = lan_of("192.0.2.0/24")
  made = [lan.assign(64496), lan.assign(4_200_012_345), lan.assign(64496)]
  expect made.map(a => "{a.ipv4} {a.ipv6}") == [
    "192.0.2.1 2001:db8::6:4496:1",
    "192.0.2.2 2001:db8::42:1:2345:1",
    "192.0.2.3 2001:db8::6:4496:2",
  ]

  expect lan.assignments() == made
}

test "either address leads back to its member" {
  var lan = lan_of("192.0.2.0/24")
  made = lan.assign(64496)
  address = each(made.ipv4, made.ipv6)
  expect lan.owner(address) == connection(64496, 1)
  expect lan.status(address) == :assigned(made)
}

test "an address that nobody has is free only if a member could have it" {
  lan = lan_of("192.0.2.0/24")
  expect lan.status(ip(each("192.0.2.1", "2001:db8::6:4496:1"))) == :free
  other = ip(each("192.0.2.0", "192.0.2.255", "192.0.3.1", "2001:db8::", "2001:db8::a", "::1"))
  expect lan.status(other) == :unassignable and lan.owner(other) is none
}

test "a full LAN keeps its first and last addresses" {
  var lan = lan_of("255.255.255.252/30")
  expect lan.assign(1).ipv4 == ip("255.255.255.253")
  expect lan.assign(2).ipv4 == ip("255.255.255.254")
  expect lan.assign(3) fails :no_ipv4_left
}

test "a member can use up its indexes, and others still join" {
  var lan = lan_of("10.0.0.0/16")
  for index in 1..=max_index {
    _ = lan.assign_exactly(connection(7, index), :v4(u32(0x0a00_1000 + index)))
  }

  expect lan.assign(7) fails :no_index_left(7)
  expect lan.assign(8).ipv4 == ip("10.0.0.1")
}

test "addresses that were chosen by hand are skipped" {
  var lan = lan_of("192.0.2.0/24")
  _ = lan.assign_exactly(connection(64496, 2), ip("192.0.2.2"))
  expect [lan.assign(64496), lan.assign(64496)].map(a => "{a.ipv4} {a.connection.index}")
    == ["192.0.2.1 1", "192.0.2.3 3"]
}

test "a choice is refused if either address is taken, or isn't for members" {
  var lan = lan_of("192.0.2.0/24")
  made = lan.assign(64496)
  expect lan.assign_exactly(connection(64497, 1), made.ipv4) fails :in_use(made.ipv4)
  expect lan.assign_exactly(made.connection, ip("192.0.2.9")) fails :in_use(made.ipv6)
  bad = ip(each("192.0.2.0", "192.0.2.255", "10.0.0.1", "2001:db8::6:4497:1"))
  expect lan.assign_exactly(connection(64497, 1), bad) fails :unassignable(bad)
  expect lan.assignments() == [made]
}
