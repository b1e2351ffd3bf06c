import ./helpers { cool_off, lan_of, start }

// A law whose conditions could never be met would be proved too, so this meets them.
test "the laws apply to a real history" {
  var lan = lan_of("192.0.2.0/30")
  made = lan.assign(64496, start)
  address = each(made.ipv4, made.ipv6)
  newcomer = Step { call: :assign(64497), now: start + cool_off - 1us }
  steps = [Step { call: :restart, now: start }, newcomer]

  an_address_is_kept(edit lan, address, made.connection, steps)
  expect lan.owner(address) == made.connection

  a_freed_address_rests(edit lan, address, Step { call: :leave(64496), now: start }, steps)
  expect lan.owner(address) is none and lan.assignments().size == 1
}
