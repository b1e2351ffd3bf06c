// A file is read whole or refused. A field that was skipped would be lost at the next save.

import addr { Addr }
import json
import peering { Lan, Prefixes }
import time

fn ip(text: Str) -> Addr { addr.parse(text) else panic("not an address") }

const today = time.parse("2027-01-07T00:00:00Z") else panic("not a date")

// This is how README.md loads a file.
fn load(text: Str) -> Lan { json.decode<Lan>(text) }

// .1 to .9 are reserved for AS64500, and AS64496 has .10.
fn lan_labeled(label: Str) -> Lan {
  var lan = Lan.new(Prefixes.parse("192.0.2.0/24", "2001:db8::/64"), 90 * 24h)
  _ = lan.reserve(ip("192.0.2.1"), ip("192.0.2.9"), :network(64500), label)
  expect lan.assign(64496, today).ipv4 == ip("192.0.2.10")
  lan
}

fn saved() -> Text { json.encode(lan_labeled("route servers")) }

fn newcomer_gets(text: Str) -> Addr {
  var lan = load(text)
  lan.assign(64497, today).ipv4
}

expect newcomer_gets(saved()) == ip("192.0.2.11")

test "a misspelled field is refused, and named" {
  (good, bad, path) = each(
    ("reservations", "reservation", "reservation"),
    ("reservations", "Reservations", "Reservations"),
    ("made_at", "made-at", "assignments[0].made-at"),
  )

  expect load(saved().replace(good, bad)) fails json.Error { path: found, .. } and found == path
}

test "so is one that's added" {
  (next, added, path) = each(
    (`"cool_off_seconds"`, `"cool_off_days":180,`, "cool_off_days"),
    (`"ipv4"`, `"note":"rack 4",`, "assignments[0].note"),
    (`"index"`, `"note":"rack 4",`, "assignments[0].connection.note"),
    (`"label"`, `"note":"rack 4",`, "reservations[0].note"),
  )

  expect load(saved().replace(next, added + next)) fails json.Error { path: found, .. }
    and found == path
}

test "so is one that's added to a hold" {
  var lan = lan_labeled("route servers")
  _ = lan.leave(64496, today)
  noted = json.encode(lan).replace(`"freed_at"`, `"note":"rack 4","freed_at"`)
  expect load(noted) fails json.Error { path: "holds[0].note", .. }
}

test "a file that just lacks made_at and the reservations loads" {
  var file = json.parse(saved()).tree()
  expect file.remove("reservations") is not none
  expect file.remove_at(["assignments", "0", "made_at"]) is not none
  expect newcomer_gets(file.json()) == ip("192.0.2.1")
}

test "a label isn't taken for a field, and the fields' order and spacing don't matter" {
  lan = lan_labeled(`"reservation":[]`)
  var sorted = json.parse(json.encode(lan)).tree()
  sorted.sort()
  expect sorted.json() != json.encode(lan)

  loaded = load(each(json.encode(lan), json.pretty(sorted.json())))
  expect loaded.reservations().map(reservation => reservation.label) == [`"reservation":[]`]
  expect loaded == lan
}
