import ./helpers { connection, cool_off, ip, lan_of, start }

test "members get the lowest IPv4 addresses, and IPv6 addresses that spell their numbers" {
  var lan = lan_of("192.0.2.0/24")
  made = [lan.assign(64496, start), lan.assign(4_200_012_345, start), lan.assign(64496, start)]
  expect made.map(a => "{a.ipv4} {a.ipv6}") == [
    "192.0.2.1 2001:db8::6:4496:1",
    "192.0.2.2 2001:db8::42:1:2345:1",
    "192.0.2.3 2001:db8::6:4496:2",
  ]

  expect lan.assignments() == made
}

test "either address leads back to its member" {
  var lan = lan_of("192.0.2.0/24")
  made = lan.assign(64496, start)
  address = each(made.ipv4, made.ipv6)
  expect lan.owner(address) == connection(64496, 1)
  expect lan.status(address, start) == :assigned(made)
}

test "an address that nobody has is free only if a member could have it" {
  lan = lan_of("192.0.2.0/24")
  expect lan.status(ip(each("192.0.2.1", "2001:db8::6:4496:1")), start) == :free
  other = ip(each("192.0.2.0", "192.0.2.255", "192.0.3.1", "2001:db8::", "2001:db8::a", "::1"))
  expect lan.status(other, start) == :unassignable and lan.owner(other) is none
}

test "a full LAN keeps its first and last addresses" {
  var lan = lan_of("255.255.255.252/30")
  expect lan.assign(1, start).ipv4 == ip("255.255.255.253")
  expect lan.assign(2, start).ipv4 == ip("255.255.255.254")
  expect lan.assign(3, start) fails :no_ipv4_left
}

test "a member can use up its indexes, and others still join" {
  var lan = lan_of("10.0.0.0/16")
  for index in 1..=max_index {
    _ = lan.assign_exactly(connection(7, index), :v4(u32(0x0a00_1000 + index)), start)
  }

  expect lan.assign(7, start) fails :no_index_left(7)
  expect lan.assign(8, start).ipv4 == ip("10.0.0.1")
}

test "addresses that were chosen by hand are skipped" {
  var lan = lan_of("192.0.2.0/24")
  _ = lan.assign_exactly(connection(64496, 2), ip("192.0.2.2"), start)
  expect [lan.assign(64496, start), lan.assign(64496, start)].map(
    a => "{a.ipv4} {a.connection.index}"
  ) == ["192.0.2.1 1", "192.0.2.3 3"]
}

test "a choice is refused if either address is taken, or isn't for members" {
  var lan = lan_of("192.0.2.0/24")
  made = lan.assign(64496, start)
  expect lan.assign_exactly(connection(64497, 1), made.ipv4, start) fails :in_use(made.ipv4)
  expect lan.assign_exactly(made.connection, ip("192.0.2.9"), start) fails :in_use(made.ipv6)
  bad = ip(each("192.0.2.0", "192.0.2.255", "10.0.0.1", "2001:db8::6:4497:1"))
  expect lan.assign_exactly(connection(64497, 1), bad, start) fails :unassignable(bad)
  expect lan.assignments() == [made]
}

test "a member who leaves gives up all of its addresses, and nobody else's" {
  var lan = lan_of("192.0.2.0/24")
  first = lan.assign(64496, start)
  other = lan.assign(64497, start)
  second = lan.assign(64496, start)
  expect lan.leave(64496, start) == [first, second]
  expect lan.assignments() == [other] and lan.owner(first.ipv4) is none
  expect lan.holds(start).map(hold => hold.address)
    == [first.ipv4, second.ipv4, first.ipv6, second.ipv6]

  expect lan.leave(64496, start + 1h) fails :not_a_member(64496)
}

test "holds are listed in order of address, whatever order they began in" {
  var lan = lan_of("192.0.2.0/24")
  for number in [9, 10, 2] { _ = lan.assign(u32(number), start) }
  for number in [10, 2, 9] { _ = lan.leave(u32(number), start) }
  expect lan.holds(start).map(hold => "{hold.address}") == [
    "192.0.2.1",
    "192.0.2.2",
    "192.0.2.3",
    "2001:db8::2:1",
    "2001:db8::9:1",
    "2001:db8::10:1",
  ]
}

test "one connection can end while the member keeps another" {
  var lan = lan_of("192.0.2.0/24")
  first = lan.assign(64496, start)
  second = lan.assign(64496, start)
  expect lan.disconnect(first.connection, start) == first
  expect lan.assignments() == [second]
  expect lan.disconnect(first.connection, start) fails :not_connected(first.connection)
}

test "a newcomer waits until the very end of the cool-off, which runs from the leaving" {
  var lan = lan_of("192.0.2.0/30")
  made = lan.assign(1, start)
  _ = lan.assign(2, start)
  left = start + 1000 * 24h
  _ = lan.leave(1, left)

  end = left + cool_off
  early = each(start, left, end - 1us)  // The first is a clock that has gone back.
  hold = Hold { address: made.ipv4, connection: made.connection, freed_at: left }
  expect lan.status(made.ipv4, early) == :held(hold)
  expect lan.assign(3, early) fails :no_ipv4_left
  expect lan.assign_exactly(connection(3, 1), made.ipv4, early) fails :held(made.ipv4, end)

  expect lan.status(made.ipv4, end) == :free and lan.holds(end).is_empty()
  expect lan.assign(3, end).ipv4 == made.ipv4
}

test "a member who returns early gets other addresses" {
  var lan = lan_of("192.0.2.0/24")
  made = lan.assign(64496, start)
  _ = lan.leave(64496, start)
  expect lan.assign_exactly(made.connection, ip("192.0.2.9"), start) fails :held(
    made.ipv6,
    start + cool_off,
  )
  again = lan.assign(64496, start)
  expect "{again.ipv4} {again.ipv6}" == "192.0.2.2 2001:db8::6:4496:2"
}

test "one call with a clock that's far ahead leaves the other holds alone" {
  var lan = lan_of("192.0.2.0/30")
  _ = [lan.assign(1, start), lan.assign(1, start)]
  _ = lan.leave(1, start)
  _ = lan.assign(2, start + 10 * cool_off)
  expect lan.assign(3, start) fails :no_ipv4_left
}

test "a hold outlasts the last Moment, if its cool-off does" {
  var lan = lan_of("192.0.2.0/30")
  last = start + Duration.from_ms(Int.max_value())
  expect last + 1us == last
  made = lan.assign(1, start)
  _ = lan.leave(1, last - 1s)
  expect lan.status(made.ipv4, last) is :held(hold) and lan.end_of(hold) == last
}

test "a cool-off may be zero, but not negative" {
  prefixes = Prefixes.parse("192.0.2.0/24", "2001:db8::/64")
  expect Lan.new(prefixes, -1us) fails NegativeCoolOff {}
  var lan = Lan.new(prefixes, 0s)
  made = lan.assign(1, start)
  _ = lan.leave(1, start)
  expect lan.assign(1, start) == made
}

test "after an early release, a member can have its old addresses back" {
  var lan = lan_of("192.0.2.0/24")
  made = lan.assign(64496, start)
  _ = lan.leave(64496, start)

  now = start + 1h
  expect lan.release_early(made.ipv4, now).connection == made.connection
  expect lan.holds(now).map(hold => hold.address) == [made.ipv6]
  expect lan.assign_exactly(made.connection, made.ipv4, now) fails :held(
    made.ipv6,
    start + cool_off,
  )

  _ = lan.release_early(made.ipv6, now)
  expect lan.assign_exactly(made.connection, made.ipv4, now) == made

  // A release isn't remembered, so the next leaving gets a whole cool-off.
  _ = lan.leave(64496, now)
  expect lan.status(each(made.ipv4, made.ipv6), now + cool_off - 1us) is :held(_)
}

test "only a held address can be released" {
  var lan = lan_of("192.0.2.0/24")
  kept = lan.assign(1, start)
  ended = lan.assign(2, start)
  _ = lan.leave(2, start)
  address = each(kept.ipv4, kept.ipv6, ended.ipv4, ip("192.0.2.9"), ip("10.0.0.1"))
  expect lan.release_early(address, start + cool_off) fails :not_held(address)
  expect lan.assignments() == [kept]
}

test "a /20 fills, empties, and fills again after the cool-off" {
  var lan = lan_of("10.0.0.0/20")
  for now in [start, start + cool_off] {
    for number in 0..4094 { _ = lan.assign(u32(number), now) }
    expect Set.of(lan.assignments().flat_map(a => [a.ipv4, a.ipv6])).size == 2 * 4094
    for number in 0..4094 { _ = lan.leave(u32(number), now) }
    expect lan.assign(64496, now + cool_off - 1us) fails :no_ipv4_left
  }
}
