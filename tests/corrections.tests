// README.md's steps for an operator who corrects a wrong time, or changes the prefix or the
// cool-off.

import addr { Addr, Net }
import json
import peering { Lan }
import ../helpers { connection, day, ip, lan_of, load, today }

const mistyped = day("2072-01-07")

fn edited(lan: Lan, from: Str, to: Str) -> Lan { load(json.encode(lan).replace(from, to)) }

// Gives the true date to each field of this name that has the mistyped one.
fn corrected(lan: Lan, field: Str) -> Lan {
  edited(lan, "\"{field}\":\"2072-01-07", "\"{field}\":\"2027-01-07")
}

fn expect_held_until(lan: Lan, address: Addr, end: Moment) {
  expect lan.status(address, today) is :held(hold) and lan.end_of(hold) == end
  expect lan.status(address, end - 1us) is :held(_)
  expect lan.status(address, end) == :free
}

test "a leaving that's dated far ahead is held that long, until its holds are corrected" {
  var lan = lan_of("192.0.2.0/24")
  made = lan.assign(64496, today)
  _ = lan.leave(64496, mistyped)
  address = each(made.ipv4, made.ipv6)
  expect_held_until(lan, address, day("2072-04-06"))
  expect_held_until(corrected(lan, "freed_at"), address, day("2027-04-07"))
}

test "a move that's dated far ahead needs its hold and its new connection corrected" {
  var lan = lan_of("192.0.2.0/24")
  made = lan.assign(64496, today)
  moved = lan.move(made.connection, 64511, mistyped)
  expect_held_until(lan, ip("2001:db8::6:4496:1"), day("2072-04-06"))

  lan = corrected(lan, "freed_at")
  expect lan.leave(64511, today) fails :too_early(moved.connection, mistyped)

  lan = corrected(lan, "made_at")
  expect_held_until(lan, ip("2001:db8::6:4496:1"), day("2027-04-07"))
  expect lan.leave(64511, today) == [moved]
}

test "a connection that was made in the future can end once its time is corrected in the file" {
  var lan = lan_of("192.0.2.0/24")
  made = lan.assign(64496, day("2037-01-07"))
  lan = edited(lan, "2037-01-07", "2027-01-07")
  expect lan.leave(64496, day("2027-02-01")) == [made]
}

test "a connection that was made in the future can end then, and is held until a cool-off later" {
  var lan = lan_of("192.0.2.0/24")
  made = lan.assign(64496, day("2037-01-07"))
  _ = lan.disconnect(made.connection, day("2037-01-07"))

  now = day("2027-02-01")
  expect lan.status(made.ipv4, now) is :held(hold) and lan.end_of(hold) == day("2037-04-07")
  _ = lan.release_early(made.ipv4, now)
  expect lan.assign(64497, now).ipv4 == made.ipv4
}

test "a file whose prefix is widened or whose cool-off is changed keeps its holds" {
  var lan = lan_of("192.0.2.0/30", with_cool_off: 1h)
  _ = [lan.assign(64496, today), lan.assign(64497, today)]
  _ = lan.leave(64497, today)

  lan = edited(edited(lan, "/30", "/29"), "3600", "7200")
  expect lan.holds(today).map(hold => lan.end_of(hold)) == [today + 2h, today + 2h]
  expect lan.assign(64498, today + 1h).ipv4 == ip("192.0.2.3")
}

test "a cool-off that's shortened in the file applies to the holds that are there" {
  var lan = lan_of("192.0.2.0/24")
  _ = lan.assign(64496, today)
  _ = lan.leave(64496, today)

  lan = edited(lan, "7776000", "2592000")
  end = day("2027-02-06")
  expect lan.holds(today).map(hold => lan.end_of(hold)) == [end, end]
  expect lan.assign(64497, end - 1us).ipv4 == ip("192.0.2.2")
  expect lan.assign(64498, end).ipv4 == ip("192.0.2.1")
}

test "a prefix can't be narrowed past a held address" {
  var lan = lan_of("192.0.2.0/24")
  expect edited(lan, "/24", "/25") succeeds

  _ = lan.assign_exactly(connection(64498, 1), ip("192.0.2.200"), today)
  _ = lan.leave(64498, today)
  expect edited(lan, "/24", "/25") fails json.Error { .. }
}

// These are README.md's steps.
fn widened(before: Lan, prefix: Str) -> Lan {
  narrow = before.prefixes.ipv4
  var lan = edited(before, "{narrow}", prefix)
  for end in [narrow.first, narrow.last()] {
    if lan.status(end, today) is :free { _ = lan.reserve(end, end, :no_network, "old mask") }
  }

  lan
}

// Newcomers join until one is refused, and this returns their addresses.
fn fill(edit lan: Lan) -> List<Addr> {
  var given = List<Addr>()
  loop {
    made = lan.assign(u32(lan.assignments().size), today) catch :no_ipv4_left { return given }
    given.push(made.ipv4)
  }
}

test "a newcomer to a widened LAN doesn't get the old broadcast address" {
  var lan = lan_of("192.0.2.0/24")
  expect fill(edit lan).size == 254
  lan = widened(lan, "192.0.2.0/23")
  expect lan.assign(64496, today).ipv4 == ip("192.0.3.0")
}

test "newcomers to a widened LAN don't get the old first address" {
  var lan = lan_of("192.0.3.0/24")
  expect fill(edit lan).size == 254
  lan = widened(lan, "192.0.2.0/23")
  expect fill(edit lan) == List.filled_by(255, at => ip("192.0.2.{at + 1}"))
}

type Length = Int where 29 <= it <= 30
type Growth = Int where 1 <= it <= 2

test "however a LAN is widened, members get every address but the ends that it has had" (
  inside: u32,
  length: Length,
  growths: (Growth, Growth),
) {
  lengths = [length, length - growths.0, length - growths.0 - growths.1]
  nets = lengths.map(bits => Net.new(:v4(inside), bits) else panic("the length is in range"))
  var lan = lan_of("{nets[0]}"), ends = Set<Addr>()
  for at, net in nets {
    if at > 0 { lan = widened(lan, "{net}") }
    ends.extend([net.first, net.last()])
    expect not fill(edit lan).any(address => ends.has(address))
    expect lan.assignments().size == 2.pow(32 - net.prefix_length) - ends.size
  }
}
