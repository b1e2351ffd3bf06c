import ./helpers { connection, cool_off, ip, lan_of, start }

// A law whose conditions could never be met would be proved too, so this meets them.
test "the laws apply to a real history" {
  var lan = lan_of("192.0.2.0/30")
  made = lan.assign(64496, start)
  address = each(made.ipv4, made.ipv6)
  newcomer = Step { call: :assign(64497), now: start + cool_off - 1us }
  steps = [Step { call: :restart, now: start }, newcomer]

  an_address_is_kept(edit lan, address, made.connection, steps)
  expect lan.owner(address) == made.connection

  expect a_freed_address_rests(edit lan, address, Step { call: :leave(64496), now: start }, steps)
  expect lan.owner(address) is none and lan.assignments().size == 1
}

test "the laws about a wrong clock apply to a real history" {
  address = ip(each("192.0.2.1", "2001:db8::6:4496:1"))
  making = Step { call: :assign(64496), now: start }
  ending = each(Call.leave(64496), Call.disconnect(connection(64496, 1)))
  steps = [
    Step { call: :restart, now: start },
    Step { call: ending, now: Moment.epoch() },
    Step { call: :assign(64497), now: start + 1h },
    Step { call: ending, now: start + 2h },
  ]

  var lan = lan_of("192.0.2.0/30")
  expect a_connection_never_ends_before_it_was_made(edit lan, address, making, steps) == start + 2h

  lan = lan_of("192.0.2.0/30")
  expect a_slow_clock_hands_no_new_address_on(edit lan, address, making, steps)
    == connection(64496, 1)
  expect lan.owner(address) is none
}

test "the laws about a move apply to a real history" {
  var before = lan_of("192.0.2.0/30")
  made = before.assign(64496, start)
  moved = connection(64497, 1)
  moving = Step { call: :move(made.connection, 64497), now: start + 1h }
  steps = [
    Step { call: :restart, now: start },
    Step { call: :move(moved, 64498), now: start },
    Step { call: :assign(64496), now: start + cool_off },
  ]

  var lan = copy before
  ipv6 =
    a_moved_router_is_where_its_peers_expect(edit lan, made.ipv4, made.connection, 64497, start)
  expect ipv6 == ip("2001:db8::6:4497:1")

  lan = copy before
  expect a_freed_address_rests(edit lan, made.ipv6, moving, steps)
  expect lan.owner(made.ipv6) is none and lan.assignments().size == 2

  lan = copy before
  expect a_slow_clock_hands_no_new_address_on(edit lan, made.ipv4, moving, steps[2..]) == moved

  lan = copy before
  moving_on = Step { call: :move(moved, 64498), now: start + 2h }
  expect a_connection_never_ends_before_it_was_made(edit lan, ipv6, moving, steps + [moving_on])
    == start + 2h
}

test "the laws about reservations apply to a real history" {
  var lan = lan_of("192.0.2.0/29")
  address = ip("192.0.2.1")
  spare = lan.reserve(address, ip("192.0.2.2"), :no_network, "reseller")
  steps = [
    Call.reserve(ip("192.0.2.3"), ip("192.0.2.3"), :network(64496), "on order"),
    Call.assign(64496),
    Call.restart,
    Call.assign_exactly(connection(64497, 1), ip("192.0.2.2")),
    Call.lift_reservation(ip("192.0.2.3")),
    Call.leave(64497),
  ].map(call => Step { call, now: start })

  a_spare_address_waits_to_be_chosen(edit lan, address, spare, steps)
  expect lan.owner(address) is none and lan.owner(ip("192.0.2.3")) == connection(64496, 1)

  a_reservation_is_kept(edit lan, spare, steps)
  expect lan.reservations() == [spare]
}
