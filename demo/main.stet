// A few months at a small exchange, whose members come and go.

import json
import peering { Assignment, Lan, Prefixes }

const day = 24h

fn show(event: Str, assignment: Assignment) {
  Console.print("AS{assignment.connection.number} {event}: {assignment.ipv4} {assignment.ipv6}")
}

fn main() {
  var lan = Lan.new(Prefixes.parse("192.0.2.0/24", "2001:db8::/64"), 90 * day)
  var now = Moment.from_seconds(1_800_000_000)  // A real tool passes Clock.now() to each call.

  first = lan.assign(64496, now)
  show("joins", first)
  second = lan.assign(4_200_012_345, now)
  show("joins", second)

  // Reading an IPv6 address takes only the prefix, so any member can do it.
  if lan.prefixes.decode(second.ipv6) is some(connection) {
    Console.print("{second.ipv6} is connection {connection.index} of AS{connection.number}")
  }

  for ended in lan.leave(64496, now) { show("leaves", ended) }
  if lan.status(first.ipv4, now) is :held(hold) {
    Console.print("{hold.address} is held until {lan.end_of(hold)}")
  }

  // A real tool keeps this in a file between runs.
  lan = json.decode_strict<Lan>(json.encode(lan))

  now += 30 * day
  show("joins after 30 days", lan.assign(64500, now))
  now += 60 * day
  show("joins after 90 days", lan.assign(64501, now))

  // A member is cut off by mistake, and needs the addresses that its peers have configured.
  show("is cut off", lan.disconnect(second.connection, now))
  _ = lan.release_early(second.ipv4, now)
  _ = lan.release_early(second.ipv6, now)
  show("is reconnected", lan.assign_exactly(second.connection, second.ipv4, now))
}
