// A connection can't end before it was made.

import addr
import json
import peering { Connection, Lan, Prefixes }
import time

fn empty_lan() -> Lan {
  Lan.new(Prefixes.parse("192.0.2.0/24", "2001:db8::/64"), 90 * 24h)
}

fn ip(text: Str) -> addr.Addr { addr.parse(text) else panic("not an address") }

fn day(date: Str) -> Moment { time.parse("{date}T00:00:00Z") else panic("not a date") }

fn connection(index: Int) -> Connection { Connection { number: 64496, index } }

fn restarted(lan: Lan) -> Lan { json.decode<Lan>(json.encode(lan)) }

test "a leaving under a clock that was reset doesn't give a newcomer the address" {
  var lan = empty_lan()
  _ = lan.assign(64496, day("2027-01-07"))
  expect lan.leave(64496, day("1970-01-01")) fails :too_early(connection(1), day("2027-01-07"))
  expect lan.assign(64497, day("2027-01-08")).ipv4 == ip("192.0.2.2")
  address = ip(each("192.0.2.1", "2001:db8::6:4496:1"))
  expect lan.owner(address) == connection(1)

  _ = lan.leave(64496, day("2027-01-08"))
  expect lan.status(address, day("2027-01-08")) is :held(hold)
    and lan.end_of(hold) == day("2027-04-08")
}

test "after a restart, a connection can end at the very moment that it was made, and no sooner" {
  var lan = empty_lan()
  made_at = day("2027-01-07") + 12h + 500us
  made = lan.assign_exactly(connection(7), ip("192.0.2.50"), made_at)
  lan = restarted(lan)
  expect lan.disconnect(connection(7), made_at - 1us) fails :too_early(connection(7), made_at)
  expect lan.disconnect(connection(7), made_at) == made
}

test "a leaving that's too early for one connection ends none, but an older one can end alone" {
  var lan = empty_lan()
  made = ["2027-01-07", "2027-03-01", "2027-03-01"].map(date => lan.assign(64496, day(date)))
  now = day("2027-02-01")
  expect lan.leave(64496, now) fails :too_early(connection(2), day("2027-03-01"))
  expect lan.assignments() == made and lan.holds(now).is_empty()

  expect lan.disconnect(connection(1), now) == made[0]
  expect lan.status(ip("192.0.2.1"), now) is :held(hold) and lan.end_of(hold) == day("2027-05-02")
}

test "a leaving names the latest time and then the lowest index, whatever order they came in" {
  var lan = empty_lan()
  _ = lan.assign_exactly(connection(9), ip("192.0.2.1"), day("2027-03-01"))
  _ = lan.assign_exactly(connection(4), ip("192.0.2.2"), day("2027-03-01"))
  _ = lan.assign_exactly(connection(6), ip("192.0.2.3"), day("2027-03-01"))
  _ = lan.assign_exactly(connection(1), ip("192.0.2.4"), day("2027-02-01"))
  expect lan.leave(64496, day("2027-01-07")) fails :too_early(connection(4), day("2027-03-01"))
}

test "another member's time doesn't count" {
  var lan = empty_lan()
  made = lan.assign(64496, day("2027-01-07"))
  future = lan.assign(64497, day("2037-01-07"))
  expect lan.leave(64496, day("2027-02-01")) == [made]
  expect lan.leave(64497, day("2027-02-01")) fails :too_early(future.connection, day("2037-01-07"))
  expect lan.leave(64498, day("1970-01-01")) fails :not_a_member(64498)
}

test "nor does the time of a connection that has ended" {
  var lan = empty_lan()
  kept = lan.assign(64496, day("2027-01-07"))
  _ = lan.assign(64496, day("2027-03-01"))
  _ = lan.disconnect(connection(2), day("2027-03-02"))
  expect lan.leave(64496, day("2027-02-01")) == [kept]
}

test "a connection that's made again has its new time" {
  var lan = empty_lan()
  first = lan.assign(64496, day("2027-01-07"))
  _ = lan.leave(64496, day("2027-01-08"))
  expect lan.assign(64496, day("2027-06-01")) == first
  expect lan.leave(64496, day("2027-05-31")) fails :too_early(connection(1), day("2027-06-01"))
}

const older_file = `{"ipv4_prefix":"192.0.2.0/24","ipv6_prefix":"2001:db8::/64",`
  + `"cool_off_seconds":7776000,"assignments":[{"connection":{"number":64496,"index":1},`
  + `"ipv4":"192.0.2.1","ipv6":"2001:db8::6:4496:1"}],"holds":[]}`

test "a connection from an older file can end at any time, even after a restart" {
  var lan = json.decode<Lan>(older_file)
  made = lan.assign(64496, day("2027-01-07"))
  expect made.connection == connection(2) and made.ipv4 == ip("192.0.2.2")

  lan = restarted(lan)
  expect lan.leave(64496, day("1969-12-31")) fails :too_early(connection(2), day("2027-01-07"))
  expect lan.disconnect(connection(1), day("1969-12-31")).ipv4 == ip("192.0.2.1")
}

test "a member whose connections are all from an older file can leave at any time" (now: Moment) {
  var lan = restarted(json.decode<Lan>(older_file))
  expect lan.leave(64496, now).map(ended => ended.connection) == [connection(1)]
}

test "a connection that was made in the future can end once its time is corrected in the file" {
  var lan = empty_lan()
  made = lan.assign(64496, day("2037-01-07"))
  lan = json.decode<Lan>(json.encode(lan).replace("2037-01-07", "2027-01-07"))
  expect lan.leave(64496, day("2027-02-01")) == [made]
}

test "or it can end at that future time, and is held from now until a cool-off after it" {
  var lan = empty_lan()
  made = lan.assign(64496, day("2037-01-07"))
  _ = lan.disconnect(made.connection, day("2037-01-07"))

  now = day("2027-02-01")
  expect lan.status(made.ipv4, now) is :held(hold) and lan.end_of(hold) == day("2037-04-07")
  _ = lan.release_early(made.ipv4, now)
  expect lan.assign(64497, now).ipv4 == made.ipv4
}
