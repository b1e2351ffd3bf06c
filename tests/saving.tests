// The saved file: its layout, what reads back from it, and which files are refused. The edits that
// README.md has an operator make are in corrections.tests.

import addr { Addr, Net }
import json { Json, Tree }
import peering { Lan, Prefixes, Reservation, ReservedFor }
import ../helpers { dot, lan_of, load, start, today }

// Every way in which a tool might read the file.
type Loader =
  | decode
  | try_decode
  | decode_strict
  | decode_saved
  | inside_its_own_record
  | from_a_node

data Exchange is Json { lan: Lan }

fn Loader.load(self, text: Str) -> Lan? {
  {
    match self {
      :decode => some(json.decode<Lan>(text))
      :try_decode => json.try_decode<Lan>(text)
      :decode_strict => json.decode_strict<Lan>(text)
      :decode_saved => json.decode_saved<Lan>(text)
      :inside_its_own_record => json.decode<Exchange>("\{\"lan\":{text}}").lan
      :from_a_node => json.parse(text).root().decode<Lan>()
    }
  } catch _ {
    none
  }
}

// Loads a file as README.md shows, and checks that every other loader finds the same in it.
fn load_every_way(text: Str) -> Lan {
  lan = load(text)
  for loader in Loader.all {
    expect loader.load(text) is some(other)
      and other == lan
      and json.encode(other) == json.encode(lan)
  }

  lan
}

fn expect_refused(text: Str) {
  for loader in Loader.all { expect loader.load(text) is none }
}

// The layout, and the sample files that the tests below start from.

// Two members joined at that time, and one of them left at once.
fn lan_with_holds(cool_off: Duration, left: Moment) -> Lan {
  var lan = lan_of("192.0.2.0/30", cool_off)
  _ = lan.assign(64496, left)
  _ = lan.assign(64497, left)
  _ = lan.leave(64497, left)
  lan
}

const held_file =
  `{"ipv4_prefix":"192.0.2.0/30","ipv6_prefix":"2001:db8::/64","cool_off_seconds":3600,`
    + `"assignments":[{"connection":{"number":64496,"index":1},`
    + `"ipv4":"192.0.2.1","ipv6":"2001:db8::6:4496:1","made_at":"2027-01-15T08:00:00.000Z"}],`
    + `"holds":[{"address":"192.0.2.2","connection":{"number":64497,"index":1},`
    + `"freed_at":"2027-01-15T08:00:00.000Z"},`
    + `{"address":"2001:db8::6:4497:1","connection":{"number":64497,"index":1},`
    + `"freed_at":"2027-01-15T08:00:00.000Z"}]}`

// Users have files in this format, so it mustn't change.
expect json.encode(lan_with_holds(1h, start)) == held_file

fn lan_with_reservations() -> Lan {
  var lan = lan_of("192.0.2.0/24")
  _ = lan.reserve(dot(1), dot(9), :network(0), `Zürich "RS"`)
  _ = lan.reserve(dot(10), dot(10), :no_network, "")
  expect lan.assign(0, today).ipv4 == dot(1)
  lan
}

const servers = `{"first":"192.0.2.1","last":"192.0.2.9","reserved_for":{"network":0},`
  + `"label":"Zürich \"RS\""}`

const spare = `{"first":"192.0.2.10","last":"192.0.2.10","reserved_for":"no_network","label":""}`

fn file_with_reservations(reservations: Str) -> Text {
  `{"ipv4_prefix":"192.0.2.0/24","ipv6_prefix":"2001:db8::/64","cool_off_seconds":7776000,`
    + `"assignments":[{"connection":{"number":0,"index":1},"ipv4":"192.0.2.1",`
    + `"ipv6":"2001:db8::1","made_at":"2027-01-07T00:00:00.000Z"}],"holds":[],"reservations":`
    + "{reservations}}"
}

const reserved_file = file_with_reservations("[{servers},{spare}]")

// Users have files in this format, so it mustn't change.
expect json.encode(lan_with_reservations()) == reserved_file

// .1 to .9 are reserved for AS64500, and AS64496 has .10.
fn lan_labeled(label: Str) -> Lan {
  var lan = lan_of("192.0.2.0/24")
  _ = lan.reserve(dot(1), dot(9), :network(64500), label)
  expect lan.assign(64496, today).ipv4 == dot(10)
  lan
}

fn labeled_file() -> Text { json.encode(lan_labeled("route servers")) }

fn newcomer_gets(text: Str) -> Addr {
  var lan = load(text)
  lan.assign(64497, today).ipv4
}

expect newcomer_gets(labeled_file()) == dot(11)

// It has an assignment, holds, and both kinds of reservation.
fn full_file() -> Tree {
  var lan = lan_labeled("route servers")
  _ = lan.reserve(dot(20), dot(29), :no_network, "reseller")
  _ = lan.assign(64497, today)
  _ = lan.leave(64497, today)
  json.parse(json.encode(lan)).tree()
}

// What reads back.

test "every loader reads a file that has no slip" {
  text = full_file().json()
  expect json.encode(load_every_way(text)) == text
}

test "a hold survives a restart" {
  var lan = load_every_way(held_file)
  expect lan.assign(64498, start + 1h - 1us) fails :no_ipv4_left
  expect "{lan.assign(64498, start + 1h).ipv4}" == "192.0.2.2"
}

test "any time and any cool-off read back exactly" (cool_off: Duration, left: Moment) {
  before = lan_with_holds(cool_off.abs(), left)
  after = load_every_way(json.encode(before))
  expect after.cool_off == before.cool_off
  expect after.holds(left - 1us) == before.holds(left - 1us)
  expect after == before
}

test "the longest cool-off, and the first and last Moments, read back exactly" {
  longest = Duration.from_ms(Int.max_value())
  left = each(start - longest, start + longest)
  before = lan_with_holds(longest, left)
  after = load_every_way(json.encode(before))
  expect after.cool_off == longest and after.holds(left).map(hold => hold.freed_at) == [left, left]
  expect after == before
}

// Two members join, one leaves, and the LAN is the same after a restart.
fn expect_restart_keeps(prefixes: Prefixes, staying: u32, leaving: u32) {
  var before = Lan.new(prefixes, 1h)
  gone = before.assign(leaving, start)
  kept = before.assign(staying, start)
  _ = before.disconnect(gone.connection, start)

  after = load_every_way(json.encode(before))
  expect after.prefixes.ipv4 == prefixes.ipv4 and after.prefixes.ipv6 == prefixes.ipv6
  expect after.assignments() == [kept]
  expect after.holds(start) == before.holds(start) and after.holds(start).size == 2
}

type Ipv4Length = Int where 0 <= it <= 30
type Ipv6Length = Int where 0 <= it <= 72

test "a LAN reads back under any prefixes" (
  ipv4: (u32, Ipv4Length),
  ipv6: (u64, u64, Ipv6Length),
  staying: u32,
  leaving: u32,
) {
  net4 = Net.new(:v4(ipv4.0), ipv4.1) else panic("the length is in range")
  net6 = Net.new(:v6(ipv6.0, ipv6.1), ipv6.2) else panic("the length is in range")
  expect_restart_keeps(Prefixes.parse("{net4}", "{net6}"), staying, leaving)
}

test "a LAN reads back under the widest and the narrowest prefixes" {
  ipv4 = each("0.0.0.0/0", "198.51.100.0/22", "255.255.255.252/30")
  ipv6 = each("::/0", "2001:db8:7f8::/48", "ffff:ffff:ffff:ffff:ff00::/72")
  expect_restart_keeps(Prefixes.parse(ipv4, ipv6), 0, 4_294_967_295)
}

test "a restart keeps the order of the assignments, and a hold that has ended" {
  var before = lan_of("192.0.2.0/24", with_cool_off: 1h)
  made = [3, 2, 1].map(number => before.assign(u32(number), start))
  _ = [before.leave(3, start), before.leave(2, start)]
  newest = before.assign(0, start + 1h)

  after = load_every_way(json.encode(before))
  expect after.assignments() == [made[2], newest]
  expect after.holds(start).map(hold => hold.address) == [made[1].ipv4, made[1].ipv6, made[0].ipv6]
}

test "a restart keeps the reservations, in whatever order the file has them" {
  text = each(reserved_file, file_with_reservations("[{spare},{servers}]"))
  var lan = load_every_way(text)
  expect lan.reservations() == lan_with_reservations().reservations()
  expect lan.assign(64496, today).ipv4 == dot(11)
}

test "any label and any network read back exactly" (label: Text, reserved_for: ReservedFor) {
  var lan = lan_of("192.0.2.0/24")
  _ = lan.reserve(dot(1), dot(254), reserved_for, label)
  expect load_every_way(json.encode(lan)).reservations()
    == [Reservation { first: dot(1), last: dot(254), reserved_for, label }]
}

test "a label isn't taken for a field, and the fields' order and spacing don't matter" {
  lan = lan_labeled(`"reservation":[]`)
  var sorted = json.parse(json.encode(lan)).tree()
  sorted.sort()
  expect sorted.json() != json.encode(lan)

  loaded = load_every_way(each(json.encode(lan), json.pretty(sorted.json())))
  expect loaded.reservations().map(reservation => reservation.label) == [`"reservation":[]`]
  expect loaded == lan
}

test "a label may be written as a surrogate pair, but not as half of one" {
  lan = load_every_way(labeled_file().replace("route servers", `\ud83d\ude00`))
  expect lan.reservations().map(reservation => reservation.label) == ["\u{1F600}"]
  expect_refused(labeled_file().replace("route servers", `\ud800`))
}

test "the cool-off may be written with a decimal point, but an index or a network number can't" {
  expect load_every_way(labeled_file().replace("7776000", "7776000.0")).cool_off == 90 * 24h
  number = each(`"index":1`, `"number":64496`, `"network":64500`)
  expect_refused(labeled_file().replace(number, "{number}.0"))
}

// The files of earlier versions.

// The package has had three layouts. These pieces are from files that its versions really wrote.
const without_times = `{"ipv4_prefix":"192.0.2.0/24","ipv6_prefix":"2001:db8::/64",`
  + `"cool_off_seconds":7776000,"assignments":[{"connection":{"number":64496,"index":1},`
  + `"ipv4":"192.0.2.1","ipv6":"2001:db8::6:4496:1"}],`
  + `"holds":[{"address":"192.0.2.2","connection":{"number":64497,"index":1},`
  + `"freed_at":"2027-01-07T00:00:00.000500Z"},`
  + `{"address":"2001:db8::6:4497:1","connection":{"number":64497,"index":1},`
  + `"freed_at":"2027-01-07T00:00:00.000500Z"}]}`

const with_times = without_times.replace(`4496:1"`, `4496:1","made_at":"2027-01-07T00:00:00.000Z"`)

const with_reservations = with_times.replace(
  "]}",
  `],"reservations":[{"first":"192.0.2.20","last":"192.0.2.29","reserved_for":{"network":64500},`
    + `"label":"route servers"},`
    + `{"first":"192.0.2.30","last":"192.0.2.30","reserved_for":"no_network","label":""}]}`,
)

test "a file of any version loads with all that it has, whichever way a tool reads it" {
  text = each(without_times, with_times, with_reservations)
  lan = load_every_way(text)
  expect json.encode(lan) == text
}

const made_at = `,"made_at":"2027-01-15T08:00:00.000Z"`

test "a file without made_at loads, and is saved as it was" {
  older = held_file.replace(made_at, "")
  expect older != held_file
  expect json.encode(load_every_way(older)) == older
}

const unreserved_file = `{"ipv4_prefix":"192.0.2.0/24","ipv6_prefix":"2001:db8::/64",`
  + `"cool_off_seconds":7776000,"assignments":[{"connection":{"number":64496,"index":1},`
  + `"ipv4":"192.0.2.1","ipv6":"2001:db8::6:4496:1","made_at":"2027-01-07T00:00:00.000Z"}],`
  + `"holds":[]}`

test "an older file has no reservations, and is saved as it was while it has none" {
  var lan = load_every_way(unreserved_file)
  expect lan.reservations().is_empty()
  _ = lan.reserve(dot(1), dot(2), :network(64496), "")
  expect lan.assign(64497, today).ipv4 == dot(3)

  lan = load_every_way(unreserved_file)
  _ = lan.reserve(dot(1), dot(2), :network(64496), "")
  _ = lan.lift_reservation(dot(1))
  expect json.encode(lan) == unreserved_file
}

test "a file that just lacks made_at and the reservations loads" {
  var file = json.parse(labeled_file()).tree()
  expect file.remove("reservations") is not none
  expect file.remove_at(["assignments", "0", "made_at"]) is not none
  expect newcomer_gets(file.json()) == dot(1)
}

// Files that are damaged, or break a rule.

// The path of each field at any depth, so that one that's added to the layout is tried too.
fn fields_of(tree: Tree, path: List<Text>) -> List<List<Text>> {
  var found = List<List<Text>>()
  match tree {
    :object(fields) => for at, name in fields.names {
      found.push(path + [name])
      found.append(fields_of(fields.values[at], path + [name]))
    }
    :list(items) => for at, item in items { found.append(fields_of(item, path + ["{at}"])) }
    else => {}
  }

  found
}

// A default for any of these would give out addresses that are in use, or cut a cool-off short.
test "a file that has lost any field but made_at is refused" {
  var file = json.parse(held_file).tree()
  fields = fields_of(file, []).filter(path => not path.has("made_at"))
  field = fields[each(0..fields.size)]

  // A field that's misspelled is lost too. `json.decode` reports that before the unknown name.
  misspelled = try slipped(file, field, :rename("other"))
  expect json.decode<Lan>(misspelled.json()) fails json.Error { cause: :missing, .. }

  expect file.remove_at(field.map(step => step[..])) is not none
  expect load(file.json()) fails json.Error { cause: :missing, .. }
  expect_refused(file.json())
}

test "a file that has a null for any field is refused" {
  var file = full_file()
  fields = fields_of(file, [])
  expect file.put_at(fields[each(0..fields.size)].map(step => step[..]), :null)
  expect_refused(file.json())
}

test "a file is refused if a reservation lacks a part, or has a null for it" {
  part = each(
    `"first":"192.0.2.1"`,
    `"last":"192.0.2.9"`,
    `"reserved_for":{"network":0}`,
    `"network":0`,
    `"reserved_for":"no_network"`,
    `"label":""`,
  )

  (name, _) = part.cut(':')
  without = reserved_file.replace("{part},", "").replace(",{part}", "").replace(part, "")
  damaged = each(without, reserved_file.replace(part, "{name}:null"))
  expect json.parse(damaged).json() != reserved_file
  expect_refused(damaged)
}

test "a file whose made_at isn't one time is refused" {
  bad = each(
    "null",
    "0",
    "false",
    "[]",
    `{}`,
    `""`,
    `"2027-01-15"`,
    `"2027-02-30T08:00:00Z"`,
    `"2027-01-15T08:00:00Z"` + made_at,
  )
  damaged = held_file.replace(made_at, `,"made_at":` + bad)
  expect_refused(damaged)
}

test "a file can't empty a list by a null or by naming it again" {
  list = each("assignments", "holds")
  var nulled = json.parse(held_file).tree()
  expect nulled.put(list, :null)
  damaged = each(nulled.json(), held_file.replace("]}", "],\"{list}\":[]}"))
  expect_refused(damaged)
}

test "a file can't empty its reservations by a null or by naming the list again" {
  damaged = file_with_reservations(each("null", "[null]", "[{spare}]" + `,"reservations":[]`))
  expect_refused(damaged)
  expect load_every_way(file_with_reservations("[]")).reservations().is_empty()
}

test "a file that has its cool-off twice is refused" {
  field = `"cool_off_seconds":7776000,`
  expect_refused(labeled_file().replace(field, field + field))
}

test "a file that's cut short is refused" {
  for size in 0..held_file.size { expect_refused(held_file[..size]) }
}

test "a file that breaks a rule is refused" {
  (good, bad) = each(
    ("192.0.2.0/30", "192.0.2.0/31"),
    ("3600", "-1"),
    (`"holds"`, `"other"`),
    ("192.0.2.1", "192.0.2.0"),
    ("192.0.2.1", "192.0.2.3"),
    ("2001:db8::6:4496:1", "2001:db8::6:4495:1"),
    ("192.0.2.2", "192.0.2.1"),
    ("192.0.2.2", "10.0.0.1"),
    ("192.0.2.2", "192.0.2.0"),
    ("192.0.2.2", "192.0.2.3"),
    ("192.0.2.2", "::ffff:192.0.2.2"),
    ("2001:db8::6:4497:1", "2001:db8::"),
    ("2001:db8::/64", "2001:db8:1::/64"),
    ("2001:db8::6:4497:1", "192.0.2.2"),
    ("2001:db8::6:4497:1", "2001:db8::6:4497:2"),
    (`"index":1`, `"index":0`),
    (
      `"assignments":[`,
      `"assignments":[{"connection":{"number":1,"index":1},"ipv4":"192.0.2.1","ipv6":"2001:db8::1:1"},`,
    ),
  )

  expect_refused(held_file.replace(good, bad))
}

test "a file is refused if its reservations couldn't have been made" {
  (good, bad) = each(
    (`"network":0`, `"network":64500`),
    (`"last":"192.0.2.9"`, `"last":"192.0.2.10"`),
    (`"last":"192.0.2.9"`, `"last":"192.0.2.20"`),
    (`"last":"192.0.2.10"`, `"last":"192.0.2.255"`),
    (`"last":"192.0.2.10"`, `"last":"2001:db8::1"`),
    (`"first":"192.0.2.1"`, `"first":"192.0.2.0"`),
    (`"first":"192.0.2.10"`, `"first":"192.0.2.11"`),
    (spare, "{spare},{spare}"),
    ("/24", "/29"),
  )

  expect_refused(reserved_file.replace(good, bad))
}

// Unknown fields. One that was skipped would be lost at the next save.

test "a misspelled field is refused, and named" {
  (good, bad, path) = each(
    ("reservations", "reservation", "reservation"),
    ("reservations", "Reservations", "Reservations"),
    ("made_at", "made-at", "assignments[0].made-at"),
  )

  expect load(labeled_file().replace(good, bad)) fails json.Error { path: found, .. }
    and found == path
}

test "a field that's added to the file is refused, and named" {
  (next, added, path) = each(
    (`"cool_off_seconds"`, `"cool_off_days":180,`, "cool_off_days"),
    (`"ipv4"`, `"note":"rack 4",`, "assignments[0].note"),
    (`"index"`, `"note":"rack 4",`, "assignments[0].connection.note"),
    (`"label"`, `"note":"rack 4",`, "reservations[0].note"),
  )

  expect load(labeled_file().replace(next, added + next)) fails json.Error { path: found, .. }
    and found == path
}

test "a field that's added to a hold is refused, and named" {
  var lan = lan_labeled("route servers")
  _ = lan.leave(64496, today)
  noted = json.encode(lan).replace(`"freed_at"`, `"note":"rack 4","freed_at"`)
  expect load(noted) fails json.Error { path: "holds[0].note", .. }
}

type Slip = rename(to: Text) | add_beside(name: Text, value: json.Sample)

// Returns none if the slip has no effect, or would just overwrite another field.
fn slipped(take file: Tree, field: List<Text>, slip: Slip) -> Tree? {
  steps = field.map(step => step[..])
  (name, value) = match slip {
    :rename(to) => (to, try file.remove_at(steps))
    :add_beside(name, value) => (name, value.tree())
  }

  is_added = try file.edit_at(
    steps[..steps.size - 1],
    record => name != steps[steps.size - 1]
      and record.get(name) is none
      and record.put(name, value),
  )

  if is_added { file } else { none }
}

// No slip that's drawn here leaves a file that the package could have written.
test "no loader drops a field, whatever its name and wherever it is" (slip: Slip) {
  file = full_file()
  for field in fields_of(file, []) {
    if slipped(file, field, slip) is some(damaged) { expect_refused(damaged.json()) }
  }
}
