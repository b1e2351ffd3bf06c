// Ranges of IPv4 addresses that are kept for one network, or for the operator to give out.

import addr { Addr }
import peering { Connection, Lan, Prefixes, Reservation, ReservedFor }
import time

fn lan_of(ipv4: Str) -> Lan { Lan.new(Prefixes.parse(ipv4, "2001:db8::/64"), 90 * 24h) }

fn ip(text: Str) -> Addr { addr.parse(text) else panic("not an address") }

fn dot(last_byte: Int) -> Addr { ip("192.0.2.{last_byte}") }

fn day(date: Str) -> Moment { time.parse("{date}T00:00:00Z") else panic("not a date") }

const today = day("2027-01-07")

test "a reservation is refused for the first reason that applies" {
  var lan = lan_of("192.0.2.0/24")
  expect [64496, 64497, 64498].map(number => lan.assign(u32(number), today).ipv4)
    == [dot(1), dot(2), dot(3)]
  high = lan.reserve(dot(20), dot(29), :no_network, "high")
  middle = lan.reserve(dot(10), dot(19), :no_network, "middle")

  before = copy lan
  expect lan.reserve(dot(255), dot(0), :network(64496), "") fails :unassignable(dot(255))
  expect lan.reserve(dot(9), dot(5), :network(64496), "") fails :backwards(dot(9), dot(5))
  expect lan.reserve(dot(25), dot(15), :network(64496), "") fails :backwards(dot(25), dot(15))
  expect lan.reserve(dot(1), dot(25), :network(64496), "") fails :already_reserved(middle)
  expect lan.reserve(dot(1), dot(9), :network(64496), "") fails :in_use(dot(2))
  expect lan == before

  low = lan.reserve(dot(1), dot(9), :no_network, "low")
  expect low == Reservation { first: dot(1), last: dot(9), reserved_for: :no_network, label: "low" }
  expect lan.reservations() == [low, middle, high]
}

test "both ends have to be IPv4 addresses for members" {
  var lan = lan_of("192.0.2.0/24")
  bad = ip(each("192.0.2.0", "192.0.2.255", "10.0.0.1", "::ffff:192.0.2.5", "2001:db8::6:4496:1"))
  (first, last) = each((bad, dot(5)), (dot(5), bad))
  expect lan.reserve(first, last, :no_network, "") fails :unassignable(bad)
}

test "one shared address is an overlap, even for the same network, and neighbors don't merge" {
  var lan = lan_of("192.0.2.0/24")
  made = lan.reserve(dot(10), dot(19), :network(64500), "")
  (first, last) = each((1, 10), (19, 30), (10, 19), (12, 12))
  expect lan.reserve(dot(first), dot(last), :network(64500), "") fails :already_reserved(made)

  above = lan.reserve(dot(20), dot(20), :network(64500), "")
  below = lan.reserve(dot(9), dot(9), :network(64500), "")
  expect lan.reservations() == [below, made, above]
}

test "the refusal names another network's lowest address, whichever was assigned first" {
  var lan = lan_of("192.0.2.0/24")
  for last_byte in [7, 5, 6, 1] {
    _ = lan.assign_exactly(Connection { number: u32(last_byte), index: 1 }, dot(last_byte), today)
  }

  expect lan.reserve(dot(2), dot(9), :network(64500), "") fails :in_use(dot(5))
  expect lan.reserve(dot(2), dot(9), :network(5), "") fails :in_use(dot(6))
}

test "making and lifting a reservation leave its addresses assigned or held" {
  var lan = lan_of("192.0.2.0/24")
  kept = lan.assign(64496, today)
  _ = lan.assign(64497, today)
  _ = lan.leave(64497, today)
  before = copy lan

  made = lan.reserve(dot(1), dot(3), each(ReservedFor.network(64496), ReservedFor.no_network), "")
  expect lan.status(dot(1), today) == :assigned(kept)
  expect lan.status(dot(2), today) is :held(_) and lan.holds(today) == before.holds(today)
  expect lan.status(dot(3), today) == :reserved(made) and lan.status(dot(4), today) == :free
  expect lan.status(dot(2), day("2027-04-07")) == :reserved(made)

  named = dot(each(1, 2, 3))
  expect lan.reservation_of(named) == made
  expect lan.lift_reservation(named) == made
  expect lan == before
}

test "an address that's in no reservation lifts none" {
  var lan = lan_of("192.0.2.0/24")
  made = lan.reserve(dot(10), dot(19), :network(64496), "")
  address = ip(each("192.0.2.9", "192.0.2.20", "10.0.0.1", "::ffff:192.0.2.10", "::c000:20a"))
  expect lan.reservation_of(address) is none
  expect lan.lift_reservation(address) fails :not_reserved(address)
  expect lan.reservations() == [made]
}
