// A connection can't end before it was made.

import addr
import peering { Connection, Lan, Prefixes, Refusal }
import time

fn empty_lan() -> Lan {
  Lan.new(Prefixes.parse("192.0.2.0/24", "2001:db8::/64"), 90 * 24h)
}

fn ip(text: Str) -> addr.Addr { addr.parse(text) else panic("not an address") }

fn day(date: Str) -> Moment { time.parse("{date}T00:00:00Z") else panic("not a date") }

fn connection(index: Int) -> Connection { Connection { number: 64496, index } }

test "a leaving under a clock that was reset doesn't give a newcomer the address" {
  var lan = empty_lan()
  _ = lan.assign(64496, day("2027-01-07"))
  _ = lan.leave(64496, day("1970-01-01")) catch Refusal(_) { [] }
  expect lan.assign(64497, day("2027-01-08")).ipv4 == ip("192.0.2.2")
  expect lan.owner(ip(each("192.0.2.1", "2001:db8::6:4496:1"))) == connection(1)
}
