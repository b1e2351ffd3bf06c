// The promises in README.md that span several calls, or hold for every Lan. This file is only here
// for its proofs, and the package's users can't import it.

import addr { Addr }
import json
import ./interface_id { Connection, NetworkNumber }
import ./lan { Lan, SavedLan, loading_undoes_saving }
import ./prefixes
import ./reservations { Reservation, ReservedFor }

// Every call that may change a connection or a reservation or end a hold, and a restart, which
// saves the Lan and loads it. The claims on Lan stop any other method from doing so, so it can't
// break the laws below.
pub type Call =
  | assign(NetworkNumber)
  | assign_exactly(Connection, Addr)
  | leave(NetworkNumber)
  | disconnect(Connection)
  | move(Connection, NetworkNumber)
  | release_early(Addr)
  | reserve(Addr, Addr, ReservedFor, Text)
  | lift_reservation(Addr)
  | restart

// The times of a list of steps needn't be in order.
pub data Step { call: Call, now: Moment }

// Returns false if the step is refused. That changes nothing, and the history goes on.
fn perform(edit lan: Lan, step: Step) -> Bool {
  {
    match step.call {
      :assign(number) => _ = lan.assign(number, step.now)
      :assign_exactly(connection, ipv4) => _ = lan.assign_exactly(connection, ipv4, step.now)
      :leave(number) => _ = lan.leave(number, step.now)
      :disconnect(connection) => _ = lan.disconnect(connection, step.now)
      :move(connection, number) => _ = lan.move(connection, number, step.now)
      :release_early(address) => _ = lan.release_early(address, step.now)
      :reserve(first, last, whom, label) => _ = lan.reserve(first, last, whom, label)
      :lift_reservation(address) => _ = lan.lift_reservation(address)
      :restart => restart(edit lan)
    }
  } catch _ {
    return false
  }

  true
}

fn restart(edit lan: Lan) {
  claim never panics
  claim lan.cool_off == old lan.cool_off and every address: Addr {
    lan.owner(address) == (old lan).owner(address)
      and lan.made_at(address) == (old lan).made_at(address)
      and lan.freed_at(address) == (old lan).freed_at(address)
  }

  claim lan.reservations() == (old lan).reservations()

  proof loading_undoes_saving(lan)
  lan = Lan.from_stand_in(lan.stand_in()) else panic("a saved Lan always loads")
}

// The other half of a restart. A Lan is written as its stand-in, which is read strictly.
pub fn what_is_saved_reads_back(saved: SavedLan) -> SavedLan {
  claim succeeds and result == saved

  json.decode_strict<SavedLan>(json.encode(saved))
}

spec fn ends(call: Call, connection: Connection) -> Bool {
  call == :leave(connection.number) or call == :disconnect(connection) or moves(call, connection)
}

spec fn moves(call: Call, connection: Connection) -> Bool {
  call is :move(moved, _) and moved == connection
}

// A move ends a connection without freeing its IPv4 address, which stays with the router.
spec fn carries_over(call: Call, owner: Connection, address: Addr) -> Bool {
  moves(call, owner) and address is :v4(_)
}

// Whatever else happens, an address stays with its connection until that ends, and so does the time
// at which that was made.
pub fn an_address_is_kept(edit lan: Lan, address: Addr, owner: Connection, steps: [Step]) {
  proved require lan.owner(address) == owner
  proved require every step in steps { not ends(step.call, owner) }
  claim lan.owner(address) == owner and lan.made_at(address) == (old lan).made_at(address)

  for step in steps {
    invariant lan.owner(address) == owner and lan.made_at(address) == (old lan).made_at(address)

    _ = perform(edit lan, step)
  }
}

// Once a connection ends, nobody gets an address that it gave up during the cool-off, unless that's
// released. Returns whether the ending was accepted.
pub fn a_freed_address_rests(edit lan: Lan, address: Addr, ending: Step, steps: [Step]) -> Bool {
  proved require lan.owner(address) is some(owner)
    and ends(ending.call, owner)
    and not carries_over(ending.call, owner, address)
  proved require every step in steps {
    step.now.micros() < ending.now.micros() + lan.cool_off.micros()
      and step.call != :release_early(address)
  }

  claim if result { lan.owner(address) is none } else { identical(lan, old lan) }

  if not perform(edit lan, ending) { return false }
  for step in steps {
    invariant lan.cool_off == old lan.cool_off
    invariant lan.owner(address) is none and lan.freed_at(address) == ending.now

    _ = perform(edit lan, step)
  }

  true
}

// A router that's moved has the IPv4 address that it had before, and an IPv6 address that spells
// its new number. Returns the IPv6 address.
pub fn a_moved_router_is_where_its_peers_expect(
  edit lan: Lan,
  ipv4: Addr,
  owner: Connection,
  number: NetworkNumber,
  now: Moment,
) -> Addr {
  proved require ipv4 is :v4(_) and lan.owner(ipv4) == owner
  claim if succeeds {
    lan.prefixes.decode(result) is some(spelled)
      and spelled.number == number
      and lan.owner(result) == spelled
      and lan.owner(ipv4) == spelled
  }

  moved = lan.move(owner, number, now)
  proof prefixes.decode_undoes_encode(lan.prefixes, moved.connection)
  moved.ipv6
}

// Returns the time of the step that ends the connection to which `making` gave the address.
pub fn a_connection_never_ends_before_it_was_made(
  edit lan: Lan,
  address: Addr,
  making: Step,
  steps: [Step],
) -> Moment? {
  proved require lan.owner(address) is none
  claim if result is some(ended_at) { ended_at >= making.now }

  _ = perform(edit lan, making)
  owner = try lan.owner(address)
  for step in steps {
    invariant lan.owner(address) == owner and lan.made_at(address) == making.now

    _ = perform(edit lan, step)
    if lan.owner(address) != owner { return step.now }
  }

  none
}

// However far back a clock goes, an address that was given out goes to nobody else for a whole
// cool-off, unless it's released or stays with its router in a move. Returns the connection to
// which `making`, which may itself be a move, gave it.
pub fn a_slow_clock_hands_no_new_address_on(
  edit lan: Lan,
  address: Addr,
  making: Step,
  steps: [Step],
) -> Connection? {
  proved require every step in steps {
    step.now.micros() < making.now.micros() + lan.cool_off.micros()
      and step.call != :release_early(address)
  }

  claim if result is some(owner) {
    lan.owner(address) is none
      or lan.owner(address) == owner
      or any step in steps { carries_over(step.call, owner, address) }
  }

  previous = lan.owner(address)
  _ = perform(edit lan, making)
  owner = try lan.owner(address)
  if previous == owner { return none }
  for step in steps {
    invariant lan.cool_off == old lan.cool_off
    invariant (lan.owner(address) == owner and lan.made_at(address) == making.now)
      or (lan.owner(address) is none
        and lan.freed_at(address) is some(freed_at)
        and freed_at >= making.now)
      or any other in steps { carries_over(other.call, owner, address) }

    _ = perform(edit lan, step)
  }

  owner
}

spec fn lifts(call: Call, reservation: Reservation) -> Bool {
  call is :lift_reservation(address) and reservation.includes(address)
}

// A reservation stays just as it was made until it's lifted, whoever comes and goes in it.
pub fn a_reservation_is_kept(edit lan: Lan, reservation: Reservation, steps: [Step]) {
  proved require lan.reservations().has(reservation)
  proved require every step in steps { not lifts(step.call, reservation) }
  claim lan.reservations().has(reservation)

  for step in steps { _ = perform(edit lan, step) }
}

// This is about every Lan, so it holds after any calls and restarts.
pub proof fn no_other_network_has_a_reserved_address(lan: Lan, address: Addr) {
  claim every reservation in lan.reservations() {
    if reservation.includes(address)
        and reservation.reserved_for is :network(number)
        and lan.owner(address) is some(owner) {
      owner.number == number
    }
  }
}

// An address that's reserved for no network goes to nobody until an operator chooses it.
pub fn a_spare_address_waits_to_be_chosen(
  edit lan: Lan,
  address: Addr,
  spare: Reservation,
  steps: [Step],
) {
  proved require lan.reservations().has(spare) and spare.reserved_for == :no_network
  proved require spare.includes(address) and lan.owner(address) is none
  proved require every step in steps {
    not lifts(step.call, spare)
      and not (step.call is :assign_exactly(_, chosen) and chosen == address)
  }

  claim lan.owner(address) is none

  for step in steps {
    invariant lan.reservations().has(spare) and lan.owner(address) is none

    _ = perform(edit lan, step)
  }
}

pub proof fn an_assigned_address_is_inside_its_prefix(lan: Lan, address: Addr) {
  require lan.owner(address) is not none

  spec prefix = if address is :v4(_) { lan.prefixes.ipv4 } else { lan.prefixes.ipv6 }
  claim prefix.contains_exact(address) and address != prefix.first
  claim address != lan.prefixes.ipv4.last()
}

pub proof fn an_ipv6_address_spells_its_owner(lan: Lan, address: Addr) {
  require address is :v6(_, _), lan.owner(address) is not none
  claim lan.prefixes.decode(address) == lan.owner(address)

  if lan.owner(address) is some(owner) { prefixes.decode_undoes_encode(lan.prefixes, owner) }
}

pub proof fn assignments_share_no_address(lan: Lan) {
  claim every a in lan.assignments() {
    every b in lan.assignments() { a == b or (a.ipv4 != b.ipv4 and a.ipv6 != b.ipv6) }
  }
}
