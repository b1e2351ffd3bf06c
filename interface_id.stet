// The interface part of a member's IPv6 address. It's four groups of 16 bits, and each hexadecimal
// digit in them stands for one decimal digit. Three groups spell the network number and the last
// spells the index, so network 4200012345 with index 2 is 42:1:2345:2 (RFC 5963, section 3).

// An autonomous system number.
pub type NetworkNumber = u32

// The index has one group of four digits.
pub const max_index = 9999

// Tells a member's connections apart. It starts at 1, so that no interface part is all zeros.
pub type Index = Int where 1 <= it <= max_index

// One of a member's connections to the LAN.
pub data Connection { number: NetworkNumber, index: Index }

// A network number has up to ten digits and an index has four, at four bits each.
pub const bits = 56

pub fn encode(connection: Connection) -> u64 {
  claim 0 < result < 1 << bits

  number = Int(connection.number)
  high = write_group(number / 100_000_000)
  middle = write_group(number / 10_000 % 10_000)
  low = write_group(number % 10_000)
  u64(((high * 0x1_0000 + middle) * 0x1_0000 + low) * 0x1_0000 + write_group(connection.index))
}

// This isn't a claim on `encode`, where its arithmetic would slow the proof of every caller.
pub proof fn digits_are_the_number_and_then_the_index(connection: Connection) {
  spec id = encode(connection)
  claim reads_as(id / 0x1_0000_0000_0000, connection.number / 100_000_000)
    and reads_as(id / 0x1_0000_0000 % 0x1_0000, connection.number / 10_000 % 10_000)
    and reads_as(id / 0x1_0000 % 0x1_0000, connection.number % 10_000)
    and reads_as(id % 0x1_0000, connection.index)
}

// A group's four hexadecimal digits are the four decimal digits of n.
spec fn reads_as(group: Int, n: Int) -> Bool {
  group / 0x1000 == n / 1000
    and group / 0x100 % 0x10 == n / 100 % 10
    and group / 0x10 % 0x10 == n / 10 % 10
    and group % 0x10 == n % 10
}

// Returns none if no connection has this interface part.
pub fn decode(id: u64) -> Connection? {
  claim if result is some(connection) { encode(connection) == id }

  high = try read_group(Int(id / 0x1_0000_0000_0000))
  middle = try read_group(Int(id / 0x1_0000_0000 % 0x1_0000))
  low = try read_group(Int(id / 0x1_0000 % 0x1_0000))
  index = try read_group(Int(id % 0x1_0000))
  number = (high * 10_000 + middle) * 10_000 + low
  Connection { number: try NetworkNumber.of(number), index: try Index.of(index) }
}

pub proof fn decode_undoes_encode(connection: Connection) {
  claim decode(encode(connection)) == connection
}

type FourDigits = Int where 0 <= it <= 9999
type Group = Int where 0 <= it <= 0xffff

// Turns 1234 into 0x1234.
fn write_group(n: FourDigits) -> Group {
  n / 1000 * 0x1000 + n / 100 % 10 * 0x100 + n / 10 % 10 * 0x10 + n % 10
}

// Turns 0x1234 into 1234. Returns none if the group has a digit from a to f.
fn read_group(group: Group) -> FourDigits? {
  (a, b, c, d) = (group / 0x1000, group / 0x100 % 0x10, group / 0x10 % 0x10, group % 0x10)
  if a > 9 or b > 9 or c > 9 or d > 9 { return none }
  a * 1000 + b * 100 + c * 10 + d
}
