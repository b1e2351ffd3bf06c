expect encode(Connection { number: 64496, index: 1 }) == 0x0000_0006_4496_0001
expect encode(Connection { number: 0, index: 1 }) == 1
expect encode(Connection { number: 4_294_967_295, index: 9999 }) == 0x0042_9496_7295_9999

test "an interface part reads in hex as the number and then the index" (connection: Connection) {
  digits = connection.number.zero_pad(12) + connection.index.zero_pad(4)
  expect encode(connection).hex(16) == digits
  expect decode(encode(connection)) == connection
}

test "a letter in any place isn't a digit" {
  shift = 4 * each(0..16)
  others = 0x0000_0006_4496_0001 & ~(u64(0xf) << shift)
  expect decode(others | (u64(each(0xa..=0xf)) << shift)) is none
}

test "index 0 and numbers over 32 bits belong to nobody" {
  expect decode(each(0, 0x0006_4496_0000, 0x0042_9496_7296_0001, 0x9999_9999_9999_0001)) is none
}
