import ./helpers { connection, ip }

test "the example in RFC 5963 is encoded and decoded" {
  prefixes = Prefixes.parse("192.0.2.0/24", "2001:db8::/64")
  expect prefixes.encode(connection(64496, 1)) == ip("2001:db8::6:4496:1")
  expect prefixes.decode(ip("2001:db8::6:4496:1")) == connection(64496, 1)
}

test "the largest connection fits the longest prefix" {
  prefixes = Prefixes.parse("192.0.2.0/24", "ffff:ffff:ffff:ffff:ff00::/72")
  address = ip("ffff:ffff:ffff:ffff:ff42:9496:7295:9999")
  expect prefixes.encode(connection(4_294_967_295, 9999)) == address
  expect prefixes.decode(address) == connection(4_294_967_295, 9999)
}

test "a prefix longer than /64 shares a group with the number" {
  prefixes = Prefixes.parse("192.0.2.0/24", "2001:db8:0:0:100::/72")
  expect prefixes.encode(connection(64496, 1)) == ip("2001:db8::100:6:4496:1")
  expect prefixes.decode(ip("2001:db8::100:6:4496:1")) == connection(64496, 1)
  expect prefixes.decode(ip("2001:db8::6:4496:1")) is none
}

test "an address that encode doesn't make belongs to nobody" {
  prefixes = Prefixes.parse("0.0.0.0/0", each("2001:db8::/48", "2001:db8::/64", "::/0"))
  text = each("2001:db8::", "2001:db8:0:1:0:6:4496:1", "2001:db9::6:4496:1", "0.0.0.1", "::a")
  expect prefixes.decode(ip(text)) is none
}

type Ipv6Length = Int where 0 <= it <= 72

test "any connection reads back under any prefix" (
  high: u64,
  low: u64,
  length: Ipv6Length,
  given: Connection,
) {
  net = Net.new(:v6(high, low), length) else panic("the length is in range")
  prefixes = Prefixes.parse("192.0.2.0/24", "{net}")
  address = prefixes.encode(given)
  expect net.contains_exact(address) and address != net.first
  expect prefixes.decode(address) == given
}

test "members may have each IPv4 address but the first and the last" {
  prefixes = Prefixes.parse("192.0.2.8/29", "2001:db8::/64")
  last_byte = each(0..=255)
  expect prefixes.is_ipv4_host(ip("192.0.2.{last_byte}")) == (9 <= last_byte <= 14)
  expect not prefixes.is_ipv4_host(ip("::ffff:192.0.2.9"))
}

test "members may have all but the ends of the widest IPv4 prefix" {
  prefixes = Prefixes.parse("0.0.0.0/0", "2001:db8::/64")
  expect prefixes.is_ipv4_host(ip(each("0.0.0.1", "255.255.255.254")))
  expect not prefixes.is_ipv4_host(ip(each("0.0.0.0", "255.255.255.255")))
}

test "a prefix has to be well formed, and of the right family" {
  bad4 = each("", "192.0.2.1/24", "192.0.2.0/33", "2001:db8::/64")
  expect Prefixes.parse(bad4, "2001:db8::/64") fails :not_ipv4(_)
  bad6 = each("", "2001:db8::1/64", "192.0.2.0/24")
  expect Prefixes.parse("192.0.2.0/24", bad6) fails :not_ipv6(_)
}

test "a prefix has to leave room for members" {
  expect Prefixes.parse(each("192.0.2.0/31", "192.0.2.0"), "2001:db8::/64") fails :ipv4_too_long(_)
  expect Prefixes.parse("192.0.2.0/30", "2001:db8::/73") fails :ipv6_too_long(_)
}
