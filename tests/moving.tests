// A router changes its network number, and keeps its IPv4 address.

import addr { Addr }
import json
import peering { Assignment, Lan }
import ../helpers { connection, day, dot, ip, lan_of, load, restarted, today, undated_file }

fn assignment(number: u32, index: Int, last_byte: Int, ipv6: Str) -> Assignment {
  Assignment { connection: connection(number, index), ipv4: dot(last_byte), ipv6: ip(ipv6) }
}

// Each held address, and when it's free.
fn held(lan: Lan, now: Moment) -> List<(Addr, Moment)> {
  lan.holds(now).map(hold => (hold.address, lan.end_of(hold)))
}

test "a moved router keeps its IPv4 address, is listed last, and has its old IPv6 address held" {
  var lan = lan_of("192.0.2.0/24")
  _ = lan.assign(64496, today)
  other = lan.assign(64497, today)

  now = day("2027-02-01")
  moved = lan.move(connection(64496, 1), 64511, now)
  expect moved == assignment(64511, 1, 1, "2001:db8::6:4511:1")
  expect not lan.is_member(64496)
  expect held(lan, now) == [(ip("2001:db8::6:4496:1"), day("2027-05-02"))]
  expect lan.assignments() == [other, moved] and restarted(lan).assignments() == [other, moved]
  expect lan.assign(64498, now).ipv4 == dot(3)
}

test "a moved connection was made at the time of the move, even after a restart" {
  var lan = lan_of("192.0.2.0/24")
  _ = [lan.assign(64496, today), lan.assign(64497, today)]
  moved = lan.move(connection(64496, 1), 64511, day("2027-02-01")).connection
  _ = lan.assign(64498, day("2027-02-01"))

  lan = restarted(lan)
  expect lan.disconnect(moved, day("2027-01-31")) fails :too_early(moved, day("2027-02-01"))
  _ = lan.disconnect(moved, day("2027-03-01"))
  expect lan.status(dot(1), day("2027-03-01")) is :held(hold)
    and hold.connection == connection(64511, 1)
    and lan.end_of(hold) == day("2027-05-30")
}

test "one of a member's connections can move to another member" {
  var lan = lan_of("192.0.2.0/24")
  made = [lan.assign(64496, today), lan.assign(64496, today), lan.assign(64497, today)]
  moved = lan.move(connection(64496, 2), 64497, today)
  expect moved == assignment(64497, 2, 2, "2001:db8::6:4497:2")

  expect lan.leave(64496, today) == [made[0]]
  expect lan.assignments() == [assignment(64497, 1, 3, "2001:db8::6:4497:1"), moved]
}

test "a router that moves back during the cool-off gets another index" {
  var lan = lan_of("192.0.2.0/24")
  made = lan.assign(64496, today)
  away = lan.move(made.connection, 4_200_012_345, day("2027-02-01"))
  expect away == assignment(4_200_012_345, 1, 1, "2001:db8::42:1:2345:1")

  now = day("2027-02-02")
  expect lan.move(away.connection, 64496, now) == assignment(64496, 2, 1, "2001:db8::6:4496:2")
  expect held(lan, now) == [(made.ipv6, day("2027-05-02")), (away.ipv6, day("2027-05-03"))]
}

test "a router that moves back when the cool-off ends has its old addresses, and no hold on them" {
  var lan = lan_of("192.0.2.0/24")
  made = lan.assign(64496, today)
  away = lan.move(made.connection, 64497, day("2027-02-01"))
  expect lan.move(away.connection, 64496, day("2027-05-02")) == made
  expect held(restarted(lan), today) == [(away.ipv6, day("2027-07-31"))]
}

test "a move works on a full LAN" {
  var lan = lan_of("192.0.2.0/30")
  _ = [lan.assign(64496, today), lan.assign(64497, today)]
  expect lan.move(connection(64497, 1), 0, today) == assignment(0, 1, 2, "2001:db8::1")
  expect lan.assign(64498, today) fails :no_ipv4_left
}

test "a move is refused for the first reason that applies" {
  var lan = lan_of("192.0.2.0/24")
  made = lan.assign(64496, today).connection
  saved = json.encode(lan)

  now = day("2027-01-06")
  expect lan.move(connection(64496, 2), 64496, now) fails :not_connected(connection(64496, 2))
  expect lan.move(made, 64496, now) fails :same_number(made)
  expect lan.move(made, 64497, now) fails :too_early(made, today)
  expect json.encode(lan) == saved

  expect lan.move(made, 64497, today).connection == connection(64497, 1)
}

test "a connection from an older file can move at any time, and the new one has that time" {
  var lan = load(undated_file)
  moved = lan.move(connection(64496, 1), 64497, day("2026-12-01")).connection
  expect lan.move(moved, 64498, day("2026-11-30")) fails :too_early(moved, day("2026-12-01"))
}

test "a move to a network with no free index is refused" {
  var lan = lan_of("10.0.0.0/16")
  made = lan.assign(64496, today)
  for index in 1..=9999 {
    _ = lan.assign_exactly(connection(64500, index), :v4(u32(0x0a00_0001 + index)), today)
  }

  expect lan.move(made.connection, 64500, today) fails :no_index_left(64500)
  expect lan.owner(made.ipv4) == made.connection and lan.owner(made.ipv6) == made.connection
  expect lan.holds(today).is_empty()

  // That reason comes after the time, and before a reservation.
  _ = lan.reserve(made.ipv4, made.ipv4, :network(64496), "")
  expect lan.move(made.connection, 64500, today - 1us) fails :too_early(made.connection, today)
  expect lan.move(made.connection, 64500, today) fails :no_index_left(64500)
}

test "an address that's reserved for the old network can't move until that's lifted" {
  var lan = lan_of("192.0.2.0/24")
  _ = lan.reserve(dot(1), dot(9), :network(64496), "route servers")
  made = lan.assign(64496, today)
  saved = json.encode(lan)
  expect lan.move(made.connection, 64497, today) fails :reserved(dot(1), 64496)
  expect json.encode(lan) == saved

  _ = lan.lift_reservation(dot(1))
  expect lan.move(made.connection, 64497, today).ipv4 == dot(1)
}

test "a router keeps an address that's reserved for no network, though its new network has a range" {
  var lan = lan_of("192.0.2.0/24")
  spare = lan.reserve(dot(10), dot(19), :no_network, "reseller")
  own = lan.reserve(dot(20), dot(29), :network(64497), "on order")
  made = lan.assign_exactly(connection(64496, 1), dot(12), today)
  expect lan.move(made.connection, 64497, today).ipv4 == dot(12)
  expect restarted(lan).reservations() == [spare, own]
}

test "a network is a member until its last connection ends or moves" {
  var lan = lan_of("192.0.2.0/24")
  _ = [lan.assign(64496, today), lan.assign(64496, today)]
  expect lan.is_member(64496)
  _ = lan.disconnect(connection(64496, 1), today)
  expect lan.is_member(64496)

  _ = lan.move(connection(64496, 2), 64511, today)
  after = each(lan, restarted(lan))
  expect not after.is_member(64496) and after.is_member(64511)
}

test "a router that moves back after an early release has its old addresses" {
  var lan = lan_of("192.0.2.0/24")
  made = lan.assign(64496, today)
  away = lan.move(made.connection, 64511, today)
  expect lan.release_early(dot(1), today) fails :not_held(dot(1))
  _ = lan.release_early(ip("2001:db8::6:4496:1"), today)

  expect lan.move(away.connection, 64496, today) == assignment(64496, 1, 1, "2001:db8::6:4496:1")
  expect held(lan, today) == [(ip("2001:db8::6:4511:1"), day("2027-04-07"))]
}

test "with a cool-off of zero, a move holds nothing, and the router can move back at once" {
  var lan = lan_of("192.0.2.0/24", with_cool_off: 0s)
  made = lan.assign(64496, today)
  away = lan.move(made.connection, 64511, today)
  expect lan.holds(today).is_empty()
  expect lan.move(away.connection, 64496, today) == assignment(64496, 1, 1, "2001:db8::6:4496:1")
}
