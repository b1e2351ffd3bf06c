// What an operator reads when something is refused. Each message comes from a real call, so this
// also checks the values that the call puts in it.

import json
import peering { BadPrefix, Lan, NegativeCoolOff, Prefixes, Refusal }
import ../helpers { connection, ip, lan_of, load, start }

fn message_of<T>(call: fn() -> T fails Refusal) -> Text {
  _ = call() catch refusal { return "{refusal}" }
  "not refused"
}

test "a refusal names what's in the way" {
  var lan = lan_of("192.0.2.0/30", with_cool_off: 24h)
  _ = [lan.assign(64496, start), lan.assign(64497, start)]
  _ = lan.leave(64497, start)
  now = start + 1h
  unused = connection(64500, 2)

  expect message_of(() => lan.assign(64500, now)) == "no IPv4 address is free"
  expect message_of(() => lan.assign_exactly(unused, ip("192.0.2.3"), now))
    == "192.0.2.3 isn't one of this LAN's IPv4 addresses for members"
  expect message_of(() => lan.assign_exactly(unused, ip("192.0.2.1"), now))
    == "192.0.2.1 is already assigned"
  expect message_of(() => lan.assign_exactly(unused, ip("192.0.2.2"), now))
    == "192.0.2.2 is held until 2027-01-16T08:00:00.000Z"
  expect message_of(() => lan.leave(64500, now)) == "AS64500 has no addresses"
  expect message_of(() => lan.disconnect(unused, now)) == "AS64500 has no connection 2"
  expect message_of(() => lan.leave(64496, start - 1h))
    == "AS64496's connection 1 can't end before 2027-01-15T08:00:00.000Z, when it was made"
  expect message_of(() => lan.move(connection(64496, 1), 64496, now))
    == "AS64496's connection 1 already has that network number"
  expect message_of(() => lan.release_early(ip("2001:db8::6:4496:1"), now))
    == "2001:db8::6:4496:1 isn't being held"
}

test "a refusal about a reservation names what's in the way" {
  var lan = lan_of("192.0.2.0/24")
  _ = lan.reserve(ip("192.0.2.10"), ip("192.0.2.19"), :network(64500), "route servers")

  expect message_of(() => lan.reserve(ip("192.0.2.9"), ip("192.0.2.5"), :no_network, ""))
    == "192.0.2.9 to 192.0.2.5 runs backwards"
  expect message_of(() => lan.reserve(ip("192.0.2.1"), ip("192.0.2.25"), :no_network, ""))
    == "192.0.2.10 to 192.0.2.19 is already reserved"
  newcomer = connection(64496, 1)
  expect message_of(() => lan.assign_exactly(newcomer, ip("192.0.2.12"), start))
    == "192.0.2.12 is reserved for AS64500"
  expect message_of(() => lan.lift_reservation(ip("192.0.2.3"))) == "192.0.2.3 isn't reserved"
}

test "a refusal names a reservation of one address as a range" {
  var lan = lan_of("192.0.2.0/24")
  address = ip("192.0.2.10")
  _ = lan.reserve(address, address, :no_network, "")
  expect message_of(() => lan.reserve(address, address, :no_network, ""))
    == "192.0.2.10 to 192.0.2.10 is already reserved"
}

test "a member with no index left is named" {
  var lan = lan_of("10.0.0.0/16")
  for index in 1..=9999 {
    _ = lan.assign_exactly(connection(7, index), :v4(u32(0x0a00_0000 + index)), start)
  }

  expect message_of(() => lan.assign(7, start)) == "no IPv6 address is free for AS7"
}

fn problem_with(ipv4: Str, ipv6: Str) -> Text {
  _ = Prefixes.parse(ipv4, ipv6) catch BadPrefix(problem) { return "{problem}" }
  "accepted"
}

test problem_with {
  "192.0.2.1/24", "2001:db8::/64" => "192.0.2.1/24 isn't an IPv4 prefix, such as 192.0.2.0/24"
  "fd00::/64", "2001:db8::/64"    => "fd00::/64 isn't an IPv4 prefix, such as 192.0.2.0/24"
  "192.0.2.0/24", "fd00::1/64"    => "fd00::1/64 isn't an IPv6 prefix, such as 2001:db8::/64"
  "192.0.2.0/24", "10.0.0.0/8"    => "10.0.0.0/8 isn't an IPv6 prefix, such as 2001:db8::/64"
  "192.0.2.0/31", "2001:db8::/64" => "192.0.2.0/31 has no addresses for members: use a /30 or wider"
  "192.0.2.0/24", "fd00::/73"     => "fd00::/73 can't hold every network number: use a /72 or wider"

  // Taking that advice works.
  "192.0.2.0/30", "fd00::/72"     => "accepted"
}

expect "{NegativeCoolOff {}}" == "the cool-off can't be negative"

const the_rules = "must have valid prefixes and a cool-off of 0 or more, and list each address once, as the LAN would assign it, with only reservations that it could have made"

test "a file that breaks a rule is told the rules" {
  broken = json.encode(lan_of("192.0.2.0/30")).replace("/30", "/31")
  expect load(broken) fails json.Error { reason, .. } and "{reason}" == the_rules
  expect json.decode<Lan>(broken) fails json.Error { reason: same, .. } and "{same}" == the_rules
}

test "a loader that would let something through is told of one that says where it is" {
  (good, bad) = each((`"holds"`, `"note":0,"holds"`), (`"index":1`, `"index":1.0`))
  var lan = lan_of("192.0.2.0/30")
  _ = lan.assign(64496, Moment.epoch())
  damaged = json.encode(lan).replace(good, bad)
  expect json.decode<Lan>(damaged) fails json.Error {
    reason: "has an unknown field or an oddly written value, and json.decode_strict says where",
    ..,
  }

  expect load(damaged) fails json.Error { path, .. } and not path.is_empty()
}

test "a misspelled field is shown with its line" {
  damaged = json.pretty(json.encode(lan_of("192.0.2.0/30"))).replace("holds", "hold")
  expect load(damaged) fails json.Error(error)
    and "{error}" == "line 6: hold isn't allowed here. Did you mean holds?"
}
