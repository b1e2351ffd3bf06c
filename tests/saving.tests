import json
import peering { Lan, Prefixes }

const start = Moment.from_seconds(1_800_000_000)

// One member is connected, and another has left.
fn lan_with_holds(cool_off: Duration, left: Moment) -> Lan {
  var lan = Lan.new(Prefixes.parse("192.0.2.0/30", "2001:db8::/64"), cool_off)
  _ = lan.assign(64496, start)
  _ = lan.assign(64497, start)
  _ = lan.leave(64497, left)
  lan
}

const saved = `{"ipv4_prefix":"192.0.2.0/30","ipv6_prefix":"2001:db8::/64","cool_off_seconds":3600,`
  + `"assignments":[{"connection":{"number":64496,"index":1},`
  + `"ipv4":"192.0.2.1","ipv6":"2001:db8::6:4496:1"}],`
  + `"holds":[{"address":"192.0.2.2","connection":{"number":64497,"index":1},`
  + `"freed_at":"2027-01-15T08:00:00.000Z"},`
  + `{"address":"2001:db8::6:4497:1","connection":{"number":64497,"index":1},`
  + `"freed_at":"2027-01-15T08:00:00.000Z"}]}`

// Users have files in this format, so it mustn't change.
expect json.encode(lan_with_holds(1h, start)) == saved

test "a hold survives a restart" {
  var lan = json.decode<Lan>(saved)
  expect lan.assign(64498, start + 1h - 1us) fails :no_ipv4_left
  expect "{lan.assign(64498, start + 1h).ipv4}" == "192.0.2.2"
}

test "any time and any cool-off read back exactly" (cool_off: Duration, left: Moment) {
  before = lan_with_holds(cool_off.abs(), left)
  after = json.decode<Lan>(json.encode(before))
  expect after.cool_off == before.cool_off
  expect after.holds(left - 1us) == before.holds(left - 1us)
}

test "a file that breaks a rule is refused" {
  (good, bad) = each(
    ("192.0.2.0/30", "192.0.2.0/31"),
    ("3600", "-1"),
    (`"holds"`, `"other"`),
    ("192.0.2.1", "192.0.2.0"),
    ("2001:db8::6:4496:1", "2001:db8::6:4495:1"),
    ("192.0.2.2", "192.0.2.1"),
    ("192.0.2.2", "10.0.0.1"),
    ("2001:db8::6:4497:1", "192.0.2.2"),
    ("2001:db8::6:4497:1", "2001:db8::6:4497:2"),
    (`"index":1`, `"index":0`),
    (
      `"assignments":[`,
      `"assignments":[{"connection":{"number":1,"index":1},"ipv4":"192.0.2.1","ipv6":"2001:db8::1:1"},`,
    ),
  )

  expect json.decode<Lan>(saved.replace(good, bad)) fails json.Error { .. }
}
