// A LAN's two prefixes, and all that follows from them alone: which IPv4 addresses members may
// have, and which IPv6 address belongs to which connection.

import addr { Addr, Net }
import u128 { U128 }
import ./interface_id { Connection }

// A longer prefix would leave too little room for some network numbers.
const longest_ipv6 = 128 - interface_id.bits

// A longer prefix has nothing between its first address and its broadcast address.
const longest_ipv4 = 30

// A LAN's IPv4 and IPv6 prefixes, which `Prefixes.parse` reads from text.
pub type Prefixes { pub readonly ipv4: Net, pub readonly ipv6: Net }
  claim @ipv4.first is :v4(_) and @ipv4.prefix_length <= longest_ipv4
  claim @ipv6.first is :v6(_, _) and @ipv6.prefix_length <= longest_ipv6
  claim addr.is_network_start(@ipv4.first, @ipv4.prefix_length)
  claim addr.is_network_start(@ipv6.first, @ipv6.prefix_length)

// Why `Prefixes.parse` refused a prefix.
pub type BadPrefix = not_ipv4(Text) | not_ipv6(Text) | ipv4_too_long(Net) | ipv6_too_long(Net)

BadPrefix is Shown {
  fn text(self) -> Text {
    match self {
      :not_ipv4(text) => "{text} isn't an IPv4 prefix, such as 192.0.2.0/24"
      :not_ipv6(text) => "{text} isn't an IPv6 prefix, such as 2001:db8::/64"
      :ipv4_too_long(net) => "{net} has no addresses for members: use a /{longest_ipv4} or wider"
      :ipv6_too_long(net) => "{net} can't hold every network number: use a /{longest_ipv6} or wider"
    }
  }
}

// Reads two prefixes in CIDR notation. One with bits set past its length, such as 192.0.2.1/24, is
// refused, since either its address or its length is a slip.
pub fn Prefixes.parse(ipv4: Str, ipv6: Str) -> Prefixes fails BadPrefix {
  claim succeeds == are_usable(addr.parse_net(ipv4), addr.parse_net(ipv6))
  claim if succeeds {
    result.ipv4 == addr.parse_net(ipv4) and result.ipv6 == addr.parse_net(ipv6)
  }

  net4 = addr.parse_net(ipv4) else fail :not_ipv4(ipv4)
  net6 = addr.parse_net(ipv6) else fail :not_ipv6(ipv6)
  if net4.first is not :v4(_) { fail :not_ipv4(ipv4) }
  if net6.first is not :v6(_, _) { fail :not_ipv6(ipv6) }
  if net4.prefix_length > longest_ipv4 { fail :ipv4_too_long(net4) }
  if net6.prefix_length > longest_ipv6 { fail :ipv6_too_long(net6) }
  Prefixes { ipv4: net4, ipv6: net6 }
}

// The limits are README.md's, and are written out so that a slip in a constant can't change them.
spec fn are_usable(ipv4: Net?, ipv6: Net?) -> Bool {
  ipv4 is some(net4)
    and net4.first is :v4(_)
    and net4.prefix_length <= 30
    and ipv6 is some(net6)
    and net6.first is :v6(_, _)
    and net6.prefix_length <= 72
}

// A saved LAN has its prefixes as text.
pub proof fn prefix_reads_back(net: Net) {
  require addr.is_network_start(net.first, net.prefix_length)
  claim addr.parse_net("{net}") == net

  cidr_reads_back(net.first, net.prefix_length)
}

proof fn cidr_reads_back(first: Addr, length: Int) {
  require 0 <= length <= 128

  spec text = addr.text_of(first) + ['/'] + signed_decimal(length)
  claim addr.parsed_cidr(text) == some((first, length))

  addr.text_round_trip(first)

  // So the reader cuts the text just where the length was joined on.
  prove not addr.text_of(first).has('/')
}

// Returns a connection's IPv6 address, whether or not it's assigned.
pub fn Prefixes.encode(self, connection: Connection) -> Addr {
  claim @ipv6.contains_exact(result) and result != @ipv6.first

  id = U128 { low: interface_id.encode(connection) }
  number = as_number(@ipv6.first).checked_add(id) else panic("the prefix leaves room for it")
  proof interface_part_fits(@ipv6, id.low)
  :v6(number.high, number.low)
}

pub proof fn an_address_is_the_prefix_and_the_interface_part(
  prefixes: Prefixes,
  connection: Connection,
) {
  claim prefixes.ipv6.first is :v6(high, low)
    and prefixes.encode(connection) is :v6(encoded_high, encoded_low)
    and encoded_high == high
    and encoded_low == low + interface_id.encode(connection)
}

// The prefix ends before the interface part begins, so adding one carries nothing into it.
proof fn interface_part_fits(net: Net, id: u64) {
  require addr.is_network_start(net.first, net.prefix_length), net.prefix_length <= longest_ipv6
  require id < 1 << interface_id.bits
  claim if net.first is :v6(high, low) {
    low + id < 1 << 64 and net.contains_exact(:v6(high, low + id))
  } by bits
}

// Reads the connection out of an IPv6 address, whether or not it's assigned. Returns none for any
// address that `encode` doesn't make.
pub fn Prefixes.decode(self, address: Addr) -> Connection? {
  claim if result is some(connection) { @encode(connection) == address }

  if address is not :v6(_, _) { return none }
  id = try as_number(address).checked_sub(as_number(@ipv6.first))
  if id.high != 0 { return none }
  interface_id.decode(id.low)
}

pub proof fn decode_undoes_encode(prefixes: Prefixes, connection: Connection) {
  claim prefixes.decode(prefixes.encode(connection)) == connection

  interface_id.decode_undoes_encode(connection)
}

// Whether this is an IPv4 address that a member may have.
pub fn Prefixes.is_ipv4_host(self, address: Addr) -> Bool {
  claim result
    == (@ipv4.contains_exact(address) and address != @ipv4.first and address != @ipv4.last())

  (first, last) = @ipv4_hosts()
  address is :v4(number) and first <= number <= last
}

// The lowest and the highest IPv4 address that a member may have.
internal fn Prefixes.ipv4_hosts(self) -> (u32, u32) {
  network = as_number(@ipv4.first).low
  size = u64(1) << (32 - @ipv4.prefix_length)
  (u32(network + 1), u32(network + size - 2))
}

fn as_number(address: Addr) -> U128 {
  match address {
    :v4(number) => U128 { low: number }
    :v6(high, low) => U128 { high, low }
  }
}

// Addresses are in numeric order, with IPv4 first.
internal spec fn is_lower(a: Addr, b: Addr) -> Bool { rank(a) < rank(b) }

spec fn rank(address: Addr) -> Int {
  match address {
    :v4(number) => Int(number)
    :v6(high, low) => (1 << 32) + Int(high) * (1 << 64) + Int(low)
  }
}
