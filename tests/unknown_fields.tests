// A file is read whole or refused. A field that was skipped would be lost at the next save.

import addr { Addr }
import json { Json, Tree }
import peering { Lan }
import ../helpers { ip, lan_of, load, today }

// .1 to .9 are reserved for AS64500, and AS64496 has .10.
fn lan_labeled(label: Str) -> Lan {
  var lan = lan_of("192.0.2.0/24")
  _ = lan.reserve(ip("192.0.2.1"), ip("192.0.2.9"), :network(64500), label)
  expect lan.assign(64496, today).ipv4 == ip("192.0.2.10")
  lan
}

fn saved() -> Text { json.encode(lan_labeled("route servers")) }

fn newcomer_gets(text: Str) -> Addr {
  var lan = load(text)
  lan.assign(64497, today).ipv4
}

expect newcomer_gets(saved()) == ip("192.0.2.11")

test "a misspelled field is refused, and named" {
  (good, bad, path) = each(
    ("reservations", "reservation", "reservation"),
    ("reservations", "Reservations", "Reservations"),
    ("made_at", "made-at", "assignments[0].made-at"),
  )

  expect load(saved().replace(good, bad)) fails json.Error { path: found, .. } and found == path
}

test "so is one that's added" {
  (next, added, path) = each(
    (`"cool_off_seconds"`, `"cool_off_days":180,`, "cool_off_days"),
    (`"ipv4"`, `"note":"rack 4",`, "assignments[0].note"),
    (`"index"`, `"note":"rack 4",`, "assignments[0].connection.note"),
    (`"label"`, `"note":"rack 4",`, "reservations[0].note"),
  )

  expect load(saved().replace(next, added + next)) fails json.Error { path: found, .. }
    and found == path
}

test "so is one that's added to a hold" {
  var lan = lan_labeled("route servers")
  _ = lan.leave(64496, today)
  noted = json.encode(lan).replace(`"freed_at"`, `"note":"rack 4","freed_at"`)
  expect load(noted) fails json.Error { path: "holds[0].note", .. }
}

test "a file that just lacks made_at and the reservations loads" {
  var file = json.parse(saved()).tree()
  expect file.remove("reservations") is not none
  expect file.remove_at(["assignments", "0", "made_at"]) is not none
  expect newcomer_gets(file.json()) == ip("192.0.2.1")
}

test "a label isn't taken for a field, and the fields' order and spacing don't matter" {
  lan = lan_labeled(`"reservation":[]`)
  var sorted = json.parse(json.encode(lan)).tree()
  sorted.sort()
  expect sorted.json() != json.encode(lan)

  loaded = load(each(json.encode(lan), json.pretty(sorted.json())))
  expect loaded.reservations().map(reservation => reservation.label) == [`"reservation":[]`]
  expect loaded == lan
}

// Every way in which a tool might read the file.
type Loader =
  | decode
  | try_decode
  | decode_strict
  | decode_saved
  | inside_its_own_record
  | from_a_node

data Exchange is Json { lan: Lan }

fn Loader.load(self, text: Str) -> Lan? {
  {
    match self {
      :decode => some(json.decode<Lan>(text))
      :try_decode => json.try_decode<Lan>(text)
      :decode_strict => json.decode_strict<Lan>(text)
      :decode_saved => json.decode_saved<Lan>(text)
      :inside_its_own_record => json.decode<Exchange>("\{\"lan\":{text}}").lan
      :from_a_node => json.parse(text).root().decode<Lan>()
    }
  } catch _ {
    none
  }
}

// It has an assignment, holds, and both kinds of reservation.
fn full_file() -> Tree {
  var lan = lan_labeled("route servers")
  _ = lan.reserve(ip("192.0.2.20"), ip("192.0.2.29"), :no_network, "reseller")
  _ = lan.assign(64497, today)
  _ = lan.leave(64497, today)
  json.parse(json.encode(lan)).tree()
}

// The path of each field at any depth, so that one that's added to the layout is tried too.
fn fields_of(tree: Tree, path: List<Text>) -> List<List<Text>> {
  var found = List<List<Text>>()
  match tree {
    :object(fields) => for at, name in fields.names {
      found.push(path + [name])
      found.append(fields_of(fields.values[at], path + [name]))
    }
    :list(items) => for at, item in items { found.append(fields_of(item, path + ["{at}"])) }
    else => {}
  }

  found
}

type Slip = rename(to: Text) | add_beside(name: Text, value: json.Sample)

// Returns none if the slip has no effect, or would just overwrite another field.
fn slipped(take file: Tree, field: List<Text>, slip: Slip) -> Tree? {
  steps = field.map(step => step[..])
  (name, value) = match slip {
    :rename(to) => (to, try file.remove_at(steps))
    :add_beside(name, value) => (name, value.tree())
  }

  is_added = try file.edit_at(
    steps[..steps.size - 1],
    record => name != steps[steps.size - 1]
      and record.get(name) is none
      and record.put(name, value),
  )

  if is_added { file } else { none }
}

// No slip that's drawn here leaves a file that the package could have written.
test "no loader drops a field, whatever its name and wherever it is" (slip: Slip) {
  file = full_file()
  for field in fields_of(file, []) {
    damaged = (slipped(file, field, slip) else continue).json()
    for loader in Loader.all { expect loader.load(damaged) is none }
  }
}

test "every loader reads a file that has no slip" {
  text = full_file().json()
  expect each(Loader.all).load(text).map(lan => json.encode(lan)) == text
}
