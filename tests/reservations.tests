// Ranges of IPv4 addresses that are kept for one network, or for the operator to give out.

import json
import peering { Reservation, ReservedFor }
import ../helpers { connection, day, dot, ip, lan_of, load, today }

test "a reservation is refused for the first reason that applies" {
  var lan = lan_of("192.0.2.0/24")
  expect [64496, 64497, 64498].map(number => lan.assign(u32(number), today).ipv4)
    == [dot(1), dot(2), dot(3)]
  high = lan.reserve(dot(20), dot(29), :no_network, "high")
  middle = lan.reserve(dot(10), dot(19), :no_network, "middle")

  before = copy lan
  expect lan.reserve(dot(255), dot(0), :network(64496), "") fails :unassignable(dot(255))
  expect lan.reserve(dot(9), dot(5), :network(64496), "") fails :backwards(dot(9), dot(5))
  expect lan.reserve(dot(25), dot(15), :network(64496), "") fails :backwards(dot(25), dot(15))
  expect lan.reserve(dot(1), dot(25), :network(64496), "") fails :already_reserved(middle)
  expect lan.reserve(dot(1), dot(9), :network(64496), "") fails :in_use(dot(2))
  expect lan == before

  low = lan.reserve(dot(1), dot(9), :no_network, "low")
  expect low == Reservation { first: dot(1), last: dot(9), reserved_for: :no_network, label: "low" }
  expect lan.reservations() == [low, middle, high]
}

test "both ends of a reservation have to be IPv4 addresses for members" {
  var lan = lan_of("192.0.2.0/24")
  bad = ip(each("192.0.2.0", "192.0.2.255", "10.0.0.1", "::ffff:192.0.2.5", "2001:db8::6:4496:1"))
  (first, last) = each((bad, dot(5)), (dot(5), bad))
  expect lan.reserve(first, last, :no_network, "") fails :unassignable(bad)
}

test "one shared address is an overlap, even for the same network, and neighbors don't merge" {
  var lan = lan_of("192.0.2.0/24")
  made = lan.reserve(dot(10), dot(19), :network(64500), "")
  (first, last) = each((1, 10), (19, 30), (10, 19), (12, 12))
  expect lan.reserve(dot(first), dot(last), :network(64500), "") fails :already_reserved(made)

  above = lan.reserve(dot(20), dot(20), :network(64500), "")
  below = lan.reserve(dot(9), dot(9), :network(64500), "")
  expect lan.reservations() == [below, made, above]
}

test "a refused reservation names another network's lowest address, whichever was assigned first" {
  var lan = lan_of("192.0.2.0/24")
  for last_byte in [7, 5, 6, 1] {
    _ = lan.assign_exactly(connection(u32(last_byte), 1), dot(last_byte), today)
  }

  expect lan.reserve(dot(2), dot(9), :network(64500), "") fails :in_use(dot(5))
  expect lan.reserve(dot(2), dot(9), :network(5), "") fails :in_use(dot(6))
}

test "making and lifting a reservation leave its addresses assigned or held" {
  var lan = lan_of("192.0.2.0/24")
  kept = lan.assign(64496, today)
  _ = lan.assign(64497, today)
  _ = lan.leave(64497, today)
  before = copy lan

  made = lan.reserve(dot(1), dot(3), each(ReservedFor.network(64496), ReservedFor.no_network), "")
  expect lan.status(dot(1), today) == :assigned(kept)
  expect lan.status(dot(2), today) is :held(_) and lan.holds(today) == before.holds(today)
  expect lan.status(dot(3), today) == :reserved(made) and lan.status(dot(4), today) == :free
  expect lan.status(dot(2), day("2027-04-07")) == :reserved(made)

  named = dot(each(1, 2, 3))
  expect lan.reservation_of(named) == made
  expect lan.lift_reservation(named) == made
  expect lan == before
}

test "an address that's in no reservation lifts none" {
  var lan = lan_of("192.0.2.0/24")
  made = lan.reserve(dot(10), dot(19), :network(64496), "")
  address = ip(each("192.0.2.9", "192.0.2.20", "10.0.0.1", "::ffff:192.0.2.10", "::c000:20a"))
  expect lan.reservation_of(address) is none
  expect lan.lift_reservation(address) fails :not_reserved(address)
  expect lan.reservations() == [made]
}

test "newcomers pass over reservations, and a network starts in its own" {
  var lan = lan_of("192.0.2.0/24")
  _ = lan.reserve(dot(1), dot(9), :network(64500), "route servers")
  reseller = lan.reserve(dot(10), dot(19), :no_network, "reseller")
  expect lan.assign(64496, today).ipv4 == dot(20)
  server = lan.assign(64500, today)
  expect server.ipv4 == dot(1) and server.ipv6 == ip("2001:db8::6:4500:1")

  customer = connection(64497, 1)
  expect lan.assign_exactly(customer, dot(2), today) fails :reserved(dot(2), 64500)
  expect lan.assign_exactly(customer, dot(1), today) fails :reserved(dot(1), 64500)
  made = lan.assign_exactly(customer, dot(10), today)

  expect lan.status(dot(10), today) == :assigned(made)
  expect lan.status(dot(11), today) == :reserved(reseller)
  expect lan.status(dot(21), today) == :free
  expect lan.reservation_of(dot(each(10, 11))) == reseller
  expect lan.reservation_of(dot(20)) is none
}

test "a reservation outlasts its connections, and a hold binds its network too" {
  var lan = lan_of("192.0.2.0/24")
  ordered = lan.reserve(dot(200), dot(200), :network(64496), "on order")
  expect not lan.is_member(64496)
  expect lan.assign(64496, today).ipv4 == dot(200)
  expect lan.assign(64496, today).ipv4 == dot(1)
  _ = lan.leave(64496, day("2027-02-01"))

  early = day("2027-05-01")
  end = day("2027-05-02")
  expect lan.status(dot(200), early) is :held(_)
  expect lan.assign_exactly(connection(64496, 9), dot(200), early) fails :held(dot(200), end)
  expect lan.assign_exactly(connection(64497, 9), dot(200), early) fails :reserved(dot(200), 64496)
  third = lan.assign(64496, early)
  expect third.ipv4 == dot(2) and third.connection.index == 3

  expect lan.status(dot(200), end) == :reserved(ordered)
  expect lan.assign(64497, end).ipv4 == dot(1)
  again = lan.assign(64496, end)
  expect again.ipv4 == dot(200) and again.connection.index == 1
}

test "a lifted range is free at once, but for what's assigned or held" {
  var lan = lan_of("192.0.2.0/24")
  _ = lan.assign(64496, today)
  _ = lan.leave(64496, today)
  made = lan.reserve(dot(1), dot(3), :network(64497), "")
  kept = lan.assign(64497, today)
  expect kept.ipv4 == dot(2)

  expect lan.lift_reservation(dot(3)) == made
  expect lan.assign(64498, today).ipv4 == dot(3)
  expect lan.owner(dot(2)) == kept.connection
  expect lan.status(dot(1), today) is :held(hold) and lan.end_of(hold) == day("2027-04-07")
  expect lan.lift_reservation(dot(3)) fails :not_reserved(dot(3))
}

test "a reservation outlasts an early release" {
  var lan = lan_of("192.0.2.0/30")
  _ = lan.reserve(dot(1), dot(1), :network(64496), "")
  expect [lan.assign(64496, today).ipv4, lan.assign(64497, today).ipv4] == [dot(1), dot(2)]
  _ = lan.leave(64496, today)
  _ = lan.release_early(dot(1), today)

  expect lan.assign(64498, today) fails :no_ipv4_left
  again = lan.assign(64496, today)
  expect again.ipv4 == dot(1) and again.connection.index == 2
}

test "a member can't have back a released address that's been reserved for another network" {
  var lan = lan_of("192.0.2.0/24")
  _ = lan.assign(64496, today)
  _ = lan.leave(64496, today)
  _ = lan.reserve(dot(1), dot(1), :network(64500), "")
  _ = lan.release_early(dot(1), today)
  expect lan.assign_exactly(connection(64496, 2), dot(1), today) fails :reserved(dot(1), 64500)

  _ = lan.lift_reservation(dot(1))
  expect lan.assign_exactly(connection(64496, 2), dot(1), today).ipv4 == dot(1)
}

test "a network fills its reservations in order of address, and then the gaps" {
  var lan = lan_of("192.0.2.0/29")
  _ = lan.reserve(dot(6), dot(6), :network(0), "")
  _ = lan.reserve(dot(4), dot(4), :no_network, "")
  _ = lan.reserve(dot(2), dot(3), :network(0), "")
  expect List.filled_by(5, _ => lan.assign(0, today).ipv4) == [2, 3, 6, 1, 5].map(dot)
  expect lan.assign(0, today) fails :no_ipv4_left
}

test "every address of the widest LAN can be reserved" {
  var lan = lan_of("0.0.0.0/0")
  _ = lan.reserve(ip("0.0.0.1"), ip("255.255.255.254"), :network(64500), "")
  expect lan.assign(64496, today) fails :no_ipv4_left
  expect lan.assign(64500, today).ipv4 == ip("0.0.0.1")
}

// Stepping through the range at each call would take minutes.
test "a range of millions of addresses is small to save and quick to pass" {
  var lan = lan_of("10.0.0.0/8")
  _ = lan.reserve(ip("10.0.0.1"), ip("10.255.0.0"), :network(64500), "big")
  text = json.encode(lan)
  expect text.size < 1000

  lan = load(text)
  for number in 1..=1000 {
    expect lan.assign(u32(number), today).ipv4 == ip("10.255.{number / 256}.{number % 256}")
  }

  expect lan.assign(64500, today).ipv4 == ip("10.0.0.1")
}
