// A connection can't end before it was made.

import ../helpers { connection, day, ip, lan_of, load, restarted, today, undated_file }

test "a leaving under a clock that was reset doesn't give a newcomer the address" {
  var lan = lan_of("192.0.2.0/24")
  _ = lan.assign(64496, today)
  expect lan.leave(64496, day("1970-01-01")) fails :too_early(connection(64496, 1), today)
  expect lan.assign(64497, day("2027-01-08")).ipv4 == ip("192.0.2.2")
  address = ip(each("192.0.2.1", "2001:db8::6:4496:1"))
  expect lan.owner(address) == connection(64496, 1)

  _ = lan.leave(64496, day("2027-01-08"))
  expect lan.status(address, day("2027-01-08")) is :held(hold)
    and lan.end_of(hold) == day("2027-04-08")
}

test "after a restart, a connection can end at the very moment that it was made, and no sooner" {
  var lan = lan_of("192.0.2.0/24")
  made_at = today + 12h + 500us
  chosen = connection(64496, 7)
  made = lan.assign_exactly(chosen, ip("192.0.2.50"), made_at)
  lan = restarted(lan)
  expect lan.disconnect(chosen, made_at - 1us) fails :too_early(chosen, made_at)
  expect lan.disconnect(chosen, made_at) == made
}

test "a leaving that's too early for one connection ends none, but an older one can end alone" {
  var lan = lan_of("192.0.2.0/24")
  made = ["2027-01-07", "2027-03-01", "2027-03-01"].map(date => lan.assign(64496, day(date)))
  now = day("2027-02-01")
  expect lan.leave(64496, now) fails :too_early(connection(64496, 2), day("2027-03-01"))
  expect lan.assignments() == made and lan.holds(now).is_empty()

  expect lan.disconnect(connection(64496, 1), now) == made[0]
  expect lan.status(ip("192.0.2.1"), now) is :held(hold) and lan.end_of(hold) == day("2027-05-02")
}

test "a leaving names the latest time and then the lowest index, whatever order they came in" {
  var lan = lan_of("192.0.2.0/24")
  _ = lan.assign_exactly(connection(64496, 9), ip("192.0.2.1"), day("2027-03-01"))
  _ = lan.assign_exactly(connection(64496, 4), ip("192.0.2.2"), day("2027-03-01"))
  _ = lan.assign_exactly(connection(64496, 6), ip("192.0.2.3"), day("2027-03-01"))
  _ = lan.assign_exactly(connection(64496, 1), ip("192.0.2.4"), day("2027-02-01"))
  expect lan.leave(64496, today) fails :too_early(connection(64496, 4), day("2027-03-01"))
}

test "another member's connection doesn't make a leaving too early" {
  var lan = lan_of("192.0.2.0/24")
  made = lan.assign(64496, today)
  future = lan.assign(64497, day("2037-01-07"))
  expect lan.leave(64496, day("2027-02-01")) == [made]
  expect lan.leave(64497, day("2027-02-01")) fails :too_early(future.connection, day("2037-01-07"))
  expect lan.leave(64498, day("1970-01-01")) fails :not_a_member(64498)
}

test "a connection that has ended doesn't make its member's leaving too early" {
  var lan = lan_of("192.0.2.0/24")
  kept = lan.assign(64496, today)
  _ = lan.assign(64496, day("2027-03-01"))
  _ = lan.disconnect(connection(64496, 2), day("2027-03-02"))
  expect lan.leave(64496, day("2027-02-01")) == [kept]
}

test "a connection that's made again has its new time" {
  var lan = lan_of("192.0.2.0/24")
  first = lan.assign(64496, today)
  _ = lan.leave(64496, day("2027-01-08"))
  expect lan.assign(64496, day("2027-06-01")) == first
  expect lan.leave(64496, day("2027-05-31")) fails :too_early(first.connection, day("2027-06-01"))
}

test "a connection from an older file can end at any time, even after a restart" {
  var lan = load(undated_file)
  made = lan.assign(64496, today)
  expect made.connection == connection(64496, 2) and made.ipv4 == ip("192.0.2.2")

  lan = restarted(lan)
  expect lan.leave(64496, day("1969-12-31")) fails :too_early(connection(64496, 2), today)
  expect lan.disconnect(connection(64496, 1), day("1969-12-31")).ipv4 == ip("192.0.2.1")
}

test "a member whose connections are all from an older file can leave at any time" (now: Moment) {
  var lan = restarted(load(undated_file))
  expect lan.leave(64496, now).map(ended => ended.connection) == [connection(64496, 1)]
}
