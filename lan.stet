// A Lan, the records in it, and the rules that it always keeps. Each of its jobs is a part in lan/,
// which ends with the terms that its claims use.

part lan/assigning
part lan/holding
part lan/leaving
part lan/moving
part lan/reading
part lan/refusals
part lan/reserving
part lan/saving
part lan/searching

import addr { Addr }
import ./interface_id { Connection, Index, NetworkNumber, max_index }
import ./prefixes { Prefixes, decode_undoes_encode, is_lower, prefix_reads_back }
import ./reservations { Reservation, Reservations, ReservedFor, are_in_order, could_be_made }

// The two addresses of one connection.
pub data Assignment { connection: Connection, ipv4: Addr, ipv6: Addr }

// An assignment, and when it was made. The time is none if it came from a file that didn't have it.
//
// This is the shape that a Lan keeps and saves, and callers get an Assignment. It repeats that
// type's fields because the file has `made_at` beside them. A `format.Flat<Assignment>` would do
// that too, but std's laws of JSON leave one out, so the file wouldn't be proved to read back.
internal data Entry { connection: Connection, ipv4: Addr, ipv6: Addr, made_at: Moment? }

fn Entry.assignment(self) -> Assignment {
  Assignment { connection: @connection, ipv4: @ipv4, ipv6: @ipv6 }
}

// An address that a connection has given up. `Lan.end_of` says when it's free again.
pub data Hold { address: Addr, connection: Connection, freed_at: Moment }

// Who has which address on one LAN, and which addresses are held or reserved. Save it with
// `json.encode`, and load it with `json.decode_strict`.
pub type Lan {
  pub readonly prefixes: Prefixes,
  pub readonly cool_off: Duration,

  // Each entry is here twice, once under each of its addresses.
  assigned: Map<Addr, Entry>,

  // A hold stays here after it ends, until its address is assigned again. If ended holds were swept
  // out, one call with a clock that's far ahead would erase them all.
  freed: Map<Addr, Hold>,

  reserved: Reservations,
}
  claim @cool_off >= 0s
  claim every address, entry in @assigned {
    (address == entry.ipv4 or address == entry.ipv6)
      and @assigned.get(entry.ipv4) == entry
      and @assigned.get(entry.ipv6) == entry
  }

  claim every _, entry in @assigned { fits(@prefixes, entry) }
  claim every address, hold in @freed { hold.address == address and not @assigned.has(address) }
  claim every _, hold in @freed { was_assignable(@prefixes, hold) }
  claim every reservation in @reserved.all { is_inside(@prefixes, reservation) }
  claim every address, entry in @assigned { @reserved.is_open_to(address, entry.connection.number) }

  // These bind a method that's added later too. The exceptions have claims of their own, and one
  // that's added to them belongs in proved.stet's `Call`, which proves the rules for it.
  claim every pub method { @has_settings_of(old self) }

  // It ends no connection, and changes none.
  claim every pub method except [leave, disconnect, move] {
    every address, entry in (old @assigned) { @assigned.get(address) == entry }
  }

  // It makes no connection.
  claim every pub method except [assign, assign_exactly, move] {
    every address, entry in @assigned { (old @assigned).get(address) == entry }
  }

  // It drops no hold, and changes none.
  claim every pub method except [assign, assign_exactly, move, release_early] {
    every address, hold in (old @freed) { @freed.get(address) == hold }
  }

  claim every pub method except [reserve, lift_reservation] { identical(@reserved, old @reserved) }

// Makes an empty LAN, which holds each address that's given up for `cool_off`. That may be zero,
// but not negative. No call changes the prefixes or the cool-off later, since a shorter cool-off
// would get round a ban on `release_early`. An operator can edit them in the saved file, as
// README.md says.
pub fn Lan.new(prefixes: Prefixes, cool_off: Duration) -> Lan fails NegativeCoolOff {
  claim fails == (cool_off < 0s)
  claim if succeeds {
    result.prefixes == prefixes and result.cool_off == cool_off and every address: Addr {
      result.owner(address) is none and result.freed_at(address) is none
    }
  }

  claim if succeeds { result.reservations().is_empty() }

  if cool_off < 0s { fail NegativeCoolOff {} }
  Lan { prefixes, cool_off, assigned: Map(), freed: Map(), reserved: Reservations() }
}

// The terms that Lan's own claims use.

// The entry's addresses are ones that these prefixes allow its connection.
spec fn fits(prefixes: Prefixes, entry: Entry) -> Bool {
  prefixes.is_ipv4_host(entry.ipv4) and entry.ipv6 == prefixes.encode(entry.connection)
}

// These prefixes allow the held address to the connection that gave it up.
spec fn was_assignable(prefixes: Prefixes, hold: Hold) -> Bool {
  prefixes.is_ipv4_host(hold.address) or hold.address == prefixes.encode(hold.connection)
}

spec fn is_inside(prefixes: Prefixes, reservation: Reservation) -> Bool {
  prefixes.is_ipv4_host(reservation.first) and prefixes.is_ipv4_host(reservation.last)
}

spec fn Lan.has_settings_of(self, other: Lan) -> Bool {
  @prefixes == other.prefixes and @cool_off == other.cool_off
}

// The terms that the claims of several parts use.

// This is `Entry.assignment`, as claims say it. They're written apart so that one checks the other.
spec fn without_time(entry: Entry) -> Assignment {
  Assignment { connection: entry.connection, ipv4: entry.ipv4, ipv6: entry.ipv6 }
}

spec fn Lan.assignment_of(self, address: Addr) -> Assignment? {
  without_time(try @assigned.get(address))
}

// When the connection that has this address was made, if that's known.
pub spec fn Lan.made_at(self, address: Addr) -> Moment? { (try @assigned.get(address)).made_at }

// When an address was given up, unless it has been assigned or released since.
pub spec fn Lan.freed_at(self, address: Addr) -> Moment? { @freed.get(address)?.freed_at }

// The address is neither assigned nor held. It may still be reserved, or not be for members at all.
pub spec fn Lan.is_free(self, address: Addr, now: Moment) -> Bool {
  @owner(address) is none
    and if @freed_at(address) is some(freed_at) {
      now.micros() >= freed_at.micros() + @cool_off.micros()
    } else {
      true
    }
}

spec fn Lan.agrees_on(self, other: Lan, address: Addr) -> Bool {
  @assigned.get(address) == other.assigned.get(address)
    and @freed.get(address) == other.freed.get(address)
}

// The member's connection with this index has the address, or with no index, any of its
// connections.
spec fn Lan.is_owned_by(self, address: Addr, number: NetworkNumber, index: Index?) -> Bool {
  @owner(address) is some(owner)
    and owner.number == number
    and (index is none or index == owner.index)
}
