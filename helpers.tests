// What the tests share, whether they're beside a module or in tests/.

import addr { Addr }
import json
import time
import ./interface_id { Connection, Index, NetworkNumber }
import ./lan { Lan }
import ./prefixes { Prefixes }

pub const today = day("2027-01-07")

// 2027-01-15T08:00:00Z, for a test that counts from a moment and not by dates.
pub const start = Moment.from_seconds(1_800_000_000)

pub const cool_off = 90 * 24h

pub fn day(date: Str) -> Moment { time.parse("{date}T00:00:00Z") else panic("not a date") }

pub fn ip(text: Str) -> Addr { addr.parse(text) else panic("not an address") }

// An address in 192.0.2.0/24.
pub fn dot(last_byte: Int) -> Addr { ip("192.0.2.{last_byte}") }

pub fn connection(number: NetworkNumber, index: Index) -> Connection {
  Connection { number, index }
}

// An empty LAN with the IPv6 prefix 2001:db8::/64.
pub fn lan_of(ipv4: Str, with_cool_off: Duration = cool_off) -> Lan {
  Lan.new(Prefixes.parse(ipv4, "2001:db8::/64"), with_cool_off)
}

// This is how README.md loads a file.
pub fn load(text: Str) -> Lan { json.decode_strict<Lan>(text) }

pub fn restarted(lan: Lan) -> Lan { load(json.encode(lan)) }

// AS64496 has 192.0.2.1, in a file from before connections had a `made_at`.
pub const undated_file = `{"ipv4_prefix":"192.0.2.0/24","ipv6_prefix":"2001:db8::/64",`
  + `"cool_off_seconds":7776000,"assignments":[{"connection":{"number":64496,"index":1},`
  + `"ipv4":"192.0.2.1","ipv6":"2001:db8::6:4496:1"}],"holds":[]}`
