import addr { Addr }
import ./interface_id { Connection, Index, NetworkNumber }
import ./lan { Lan }
import ./prefixes { Prefixes }

pub const start = Moment.from_seconds(1_800_000_000)
pub const cool_off = 90 * 24h

pub fn lan_of(ipv4: Str) -> Lan { Lan.new(Prefixes.parse(ipv4, "2001:db8::/64"), cool_off) }

pub fn ip(text: Str) -> Addr { addr.parse(text) else panic("not an address") }

pub fn connection(number: NetworkNumber, index: Index) -> Connection {
  Connection { number, index }
}
