import addr { Net }
import json
import peering { Lan, Prefixes }
import ../helpers { lan_of, start }

// Two members joined at that time, and one of them left at once.
fn lan_with_holds(cool_off: Duration, left: Moment) -> Lan {
  var lan = lan_of("192.0.2.0/30", cool_off)
  _ = lan.assign(64496, left)
  _ = lan.assign(64497, left)
  _ = lan.leave(64497, left)
  lan
}

const saved = `{"ipv4_prefix":"192.0.2.0/30","ipv6_prefix":"2001:db8::/64","cool_off_seconds":3600,`
  + `"assignments":[{"connection":{"number":64496,"index":1},`
  + `"ipv4":"192.0.2.1","ipv6":"2001:db8::6:4496:1","made_at":"2027-01-15T08:00:00.000Z"}],`
  + `"holds":[{"address":"192.0.2.2","connection":{"number":64497,"index":1},`
  + `"freed_at":"2027-01-15T08:00:00.000Z"},`
  + `{"address":"2001:db8::6:4497:1","connection":{"number":64497,"index":1},`
  + `"freed_at":"2027-01-15T08:00:00.000Z"}]}`

// Users have files in this format, so it mustn't change.
expect json.encode(lan_with_holds(1h, start)) == saved

test "a hold survives a restart" {
  var lan = json.decode<Lan>(saved)
  expect lan.assign(64498, start + 1h - 1us) fails :no_ipv4_left
  expect "{lan.assign(64498, start + 1h).ipv4}" == "192.0.2.2"
}

test "any time and any cool-off read back exactly" (cool_off: Duration, left: Moment) {
  before = lan_with_holds(cool_off.abs(), left)
  after = json.decode<Lan>(json.encode(before))
  expect after.cool_off == before.cool_off
  expect after.holds(left - 1us) == before.holds(left - 1us)
  expect after == before
}

test "so do the longest cool-off, and the first and last Moments" {
  longest = Duration.from_ms(Int.max_value())
  left = each(start - longest, start + longest)
  before = lan_with_holds(longest, left)
  after = json.decode<Lan>(json.encode(before))
  expect after.cool_off == longest and after.holds(left).map(hold => hold.freed_at) == [left, left]
  expect after == before
}

// Two members join, one leaves, and the LAN is the same after a restart.
fn expect_restart_keeps(prefixes: Prefixes, staying: u32, leaving: u32) {
  var before = Lan.new(prefixes, 1h)
  gone = before.assign(leaving, start)
  kept = before.assign(staying, start)
  _ = before.disconnect(gone.connection, start)

  after = json.decode<Lan>(json.encode(before))
  expect after.prefixes.ipv4 == prefixes.ipv4 and after.prefixes.ipv6 == prefixes.ipv6
  expect after.assignments() == [kept]
  expect after.holds(start) == before.holds(start) and after.holds(start).size == 2
}

type Ipv4Length = Int where 0 <= it <= 30
type Ipv6Length = Int where 0 <= it <= 72

test "a LAN reads back under any prefixes" (
  ipv4: (u32, Ipv4Length),
  ipv6: (u64, u64, Ipv6Length),
  staying: u32,
  leaving: u32,
) {
  net4 = Net.new(:v4(ipv4.0), ipv4.1) else panic("the length is in range")
  net6 = Net.new(:v6(ipv6.0, ipv6.1), ipv6.2) else panic("the length is in range")
  expect_restart_keeps(Prefixes.parse("{net4}", "{net6}"), staying, leaving)
}

test "a LAN reads back under the widest and the narrowest prefixes" {
  ipv4 = each("0.0.0.0/0", "198.51.100.0/22", "255.255.255.252/30")
  ipv6 = each("::/0", "2001:db8:7f8::/48", "ffff:ffff:ffff:ffff:ff00::/72")
  expect_restart_keeps(Prefixes.parse(ipv4, ipv6), 0, 4_294_967_295)
}

test "a restart keeps the order of the assignments, and a hold that has ended" {
  var before = lan_of("192.0.2.0/24", with_cool_off: 1h)
  made = [3, 2, 1].map(number => before.assign(u32(number), start))
  _ = [before.leave(3, start), before.leave(2, start)]
  newest = before.assign(0, start + 1h)

  after = json.decode<Lan>(json.encode(before))
  expect after.assignments() == [made[2], newest]
  expect after.holds(start).map(hold => hold.address) == [made[1].ipv4, made[1].ipv6, made[0].ipv6]
}

// A default for any of these would give out addresses that are in use, or cut a cool-off short.
test "a file that has lost any field but made_at is refused" {
  name = each(
    "ipv4_prefix",
    "ipv6_prefix",
    "cool_off_seconds",
    "assignments",
    "holds",
    "connection",
    "number",
    "index",
    "ipv4",
    "ipv6",
    "address",
    "freed_at",
  )

  // Each place that has the name loses it in turn. `decode` reports that before the unknown name.
  pieces = saved.split_text("\"{name}\":").list()
  lost = each(1..pieces.size)
  damaged = [pieces[..lost], pieces[lost..]].map(part => part.join("\"{name}\":")).join(`"other":`)
  expect json.decode<Lan>(damaged) fails json.Error { cause: :missing, .. }
}

const made_at = `,"made_at":"2027-01-15T08:00:00.000Z"`

test "a file without made_at loads, and is saved as it was" {
  older = saved.replace(made_at, "")
  expect older != saved
  expect json.encode(each(json.decode<Lan>(older), json.decode_saved<Lan>(older))) == older
}

test "a file whose made_at isn't one time is refused" {
  bad = each(
    "null",
    "0",
    "false",
    "[]",
    `{}`,
    `""`,
    `"2027-01-15"`,
    `"2027-02-30T08:00:00Z"`,
    `"2027-01-15T08:00:00Z"` + made_at,
  )
  damaged = saved.replace(made_at, `,"made_at":` + bad)
  expect json.decode<Lan>(damaged) fails json.Error { .. }
  expect json.decode_saved<Lan>(damaged) fails json.Error { .. }
}

test "a file whose prefix is widened or whose cool-off is changed keeps its holds" {
  var lan = json.decode<Lan>(saved.replace("/30", "/29").replace("3600", "7200"))
  expect lan.holds(start).map(hold => lan.end_of(hold)) == [start + 2h, start + 2h]
  expect "{lan.assign(64498, start + 1h).ipv4}" == "192.0.2.3"
}

test "a file can't empty a list by a null or by naming it again" {
  list = each("assignments", "holds")
  var nulled = json.parse(saved).tree()
  expect nulled.put(list, :null)
  damaged = each(nulled.json(), saved.replace("]}", "],\"{list}\":[]}"))
  expect json.decode<Lan>(damaged) fails json.Error { .. }
}

test "a file that's cut short is refused" {
  for size in 0..saved.size {
    expect json.decode<Lan>(saved[..size]) fails json.Error { .. }
  }
}

test "a file that breaks a rule is refused" {
  (good, bad) = each(
    ("192.0.2.0/30", "192.0.2.0/31"),
    ("3600", "-1"),
    (`"holds"`, `"other"`),
    ("192.0.2.1", "192.0.2.0"),
    ("192.0.2.1", "192.0.2.3"),
    ("2001:db8::6:4496:1", "2001:db8::6:4495:1"),
    ("192.0.2.2", "192.0.2.1"),
    ("192.0.2.2", "10.0.0.1"),
    ("192.0.2.2", "192.0.2.0"),
    ("192.0.2.2", "192.0.2.3"),
    ("192.0.2.2", "::ffff:192.0.2.2"),
    ("2001:db8::6:4497:1", "2001:db8::"),
    ("2001:db8::/64", "2001:db8:1::/64"),
    ("2001:db8::6:4497:1", "192.0.2.2"),
    ("2001:db8::6:4497:1", "2001:db8::6:4497:2"),
    (`"index":1`, `"index":0`),
    (
      `"assignments":[`,
      `"assignments":[{"connection":{"number":1,"index":1},"ipv4":"192.0.2.1","ipv6":"2001:db8::1:1"},`,
    ),
  )

  expect json.decode<Lan>(saved.replace(good, bad)) fails json.Error { .. }
}

// The package has had three layouts. These pieces are from files that its versions really wrote.
const without_times = `{"ipv4_prefix":"192.0.2.0/24","ipv6_prefix":"2001:db8::/64",`
  + `"cool_off_seconds":7776000,"assignments":[{"connection":{"number":64496,"index":1},`
  + `"ipv4":"192.0.2.1","ipv6":"2001:db8::6:4496:1"}],`
  + `"holds":[{"address":"192.0.2.2","connection":{"number":64497,"index":1},`
  + `"freed_at":"2027-01-07T00:00:00.000500Z"},`
  + `{"address":"2001:db8::6:4497:1","connection":{"number":64497,"index":1},`
  + `"freed_at":"2027-01-07T00:00:00.000500Z"}]}`

const with_times = without_times.replace(`4496:1"`, `4496:1","made_at":"2027-01-07T00:00:00.000Z"`)

const with_reservations = with_times.replace(
  "]}",
  `],"reservations":[{"first":"192.0.2.20","last":"192.0.2.29","reserved_for":{"network":64500},`
    + `"label":"route servers"},`
    + `{"first":"192.0.2.30","last":"192.0.2.30","reserved_for":"no_network","label":""}]}`,
)

test "a file of any version loads with all that it has, whichever way a tool reads it" {
  text = each(without_times, with_times, with_reservations)
  lan = each(json.decode<Lan>(text), json.decode_strict<Lan>(text), json.decode_saved<Lan>(text))
  expect json.encode(lan) == text
}
