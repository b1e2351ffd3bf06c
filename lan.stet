// The record of who has which address on one LAN, and which addresses are held back or reserved.

part lan/assigning
part lan/leaving
part lan/moving
part lan/refusals
part lan/saving
part lan/searching

import addr { Addr }
import ./interface_id { Connection, Index, NetworkNumber, max_index }
import ./prefixes { Prefixes, decode_undoes_encode, is_lower, prefix_reads_back }
import ./reservations { Reservation, Reservations, ReservedFor, are_in_order, could_be_made }

// The two addresses of one connection.
pub data Assignment { connection: Connection, ipv4: Addr, ipv6: Addr }

// An assignment, and when it was made. The time is none if it came from a file that didn't have it.
//
// This is the shape that a Lan keeps and saves, and callers get an Assignment. It repeats that
// type's fields because the file has `made_at` beside them. A `format.Flat<Assignment>` would do
// that too, but std's laws of JSON leave one out, so the file wouldn't be proved to read back.
internal data Entry { connection: Connection, ipv4: Addr, ipv6: Addr, made_at: Moment? }

fn Entry.assignment(self) -> Assignment {
  Assignment { connection: @connection, ipv4: @ipv4, ipv6: @ipv6 }
}

// An address that a connection has given up.
pub data Hold { address: Addr, connection: Connection, freed_at: Moment }

pub type Lan {
  pub readonly prefixes: Prefixes,
  pub readonly cool_off: Duration,

  // Each entry is here twice, once under each of its addresses.
  assigned: Map<Addr, Entry>,

  // A hold stays here after it ends, until its address is assigned again. If ended holds were swept
  // out, one call with a clock that's far ahead would erase them all.
  freed: Map<Addr, Hold>,

  reserved: Reservations,
}
  claim @cool_off >= 0s
  claim every address, entry in @assigned {
    (address == entry.ipv4 or address == entry.ipv6)
      and @assigned.get(entry.ipv4) == entry
      and @assigned.get(entry.ipv6) == entry
  }

  claim every _, entry in @assigned { fits(@prefixes, entry) }
  claim every address, hold in @freed { hold.address == address and not @assigned.has(address) }
  claim every _, hold in @freed { was_assignable(@prefixes, hold) }
  claim every reservation in @reserved.all { is_inside(@prefixes, reservation) }
  claim every address, entry in @assigned { @reserved.is_open_to(address, entry.connection.number) }

  // These bind a method that's added later too. The exceptions have claims of their own, and one
  // that's added to them belongs in proved.stet's `Call`, which proves the rules for it.
  claim every pub method { @has_settings_of(old self) }
  claim every pub method except [leave, disconnect, move] { @keeps_connections_of(old self) }
  claim every pub method except [assign, assign_exactly, move, release_early] {
    @keeps_holds_of(old self)
  }

  claim every pub method except [assign, assign_exactly, move] { @adds_no_connection_to(old self) }
  claim every pub method except [reserve, lift_reservation] { identical(@reserved, old @reserved) }

spec fn fits(prefixes: Prefixes, entry: Entry) -> Bool {
  prefixes.is_ipv4_host(entry.ipv4) and entry.ipv6 == prefixes.encode(entry.connection)
}

spec fn was_assignable(prefixes: Prefixes, hold: Hold) -> Bool {
  prefixes.is_ipv4_host(hold.address) or hold.address == prefixes.encode(hold.connection)
}

spec fn is_inside(prefixes: Prefixes, reservation: Reservation) -> Bool {
  prefixes.is_ipv4_host(reservation.first) and prefixes.is_ipv4_host(reservation.last)
}

// A `reserved` address is neither assigned nor held. An `unassignable` one is outside the prefixes,
// is a prefix's first or the broadcast address, or spells no connection.
pub type Status = free | assigned(Assignment) | held(Hold) | reserved(Reservation) | unassignable

// The cool-off can't be changed later, since shortening it would release addresses without the
// marked call.
pub fn Lan.new(prefixes: Prefixes, cool_off: Duration) -> Lan fails NegativeCoolOff {
  claim fails == (cool_off < 0s)
  claim if succeeds {
    result.prefixes == prefixes and result.cool_off == cool_off and every address: Addr {
      result.owner(address) is none and result.freed_at(address) is none
    }
  }

  claim if succeeds { result.reservations().is_empty() }

  if cool_off < 0s { fail NegativeCoolOff {} }
  Lan { prefixes, cool_off, assigned: Map(), freed: Map(), reserved: Reservations() }
}

// Returns the connection that has this IPv4 or IPv6 address now.
pub fn Lan.owner(self, address: Addr) -> Connection? { @assigned.get(address)?.connection }

// Whether the network has at least one connection.
pub fn Lan.is_member(self, number: NetworkNumber) -> Bool {
  claim result == any address: Addr { @is_owned_by(address, number, none) }

  @assigned.any((_, entry) => entry.connection.number == number)
}

pub fn Lan.status(self, address: Addr, now: Moment) -> Status {
  claim match result {
    :assigned(assignment) => @assignment_of(address) == assignment
    :held(hold) => @is_holding(hold, now) and hold.address == address
    :reserved(reservation) =>
      @is_free(address, now) and @reserved.all.has(reservation) and reservation.includes(address)
    :free => @is_free(address, now)
      and is_for_members(@prefixes, address)
      and not @reserved.is_reserved(address)
    :unassignable => @is_free(address, now)
      and not is_for_members(@prefixes, address)
      and not @reserved.is_reserved(address)
  }

  prove every connection: Connection {
    @prefixes.decode(@prefixes.encode(connection)) == connection
  } by {
    decode_undoes_encode(@prefixes, connection)
  }

  if @assigned.get(address) is some(entry) { return :assigned(entry.assignment()) }
  if @hold_on(address, now) is some(hold) { return :held(hold) }
  if @reserved.covering(address) is some(reservation) { return :reserved(reservation) }
  if @prefixes.is_ipv4_host(address) or @prefixes.decode(address) is not none { return :free }
  :unassignable
}

// Returns the current assignments, in the order they were made.
pub fn Lan.assignments(self) -> List<Assignment> {
  claim result == @entries().map(entry => without_time(entry))

  // This doesn't call `entries`, since making a second list doubles its time.
  @assigned.filter_map((address, entry) => if address is :v4(_) {
    entry.assignment()
  } else {
    none
  })
}

// Returns each connection's entry once, in the order they were made.
fn Lan.entries(self) -> List<Entry> {
  claim @has_entries(result) and are_apart(result)

  // Each entry is under just one IPv4 address.
  prove every address, entry in @assigned { (address is :v4(_)) == (address == entry.ipv4) }

  @assigned.filter_map((address, entry) => if address is :v4(_) { entry } else { none })
}

// Returns the holds that haven't ended, in order of address.
pub fn Lan.holds(self, now: Moment) -> List<Hold> {
  claim every hold: Hold { result.has(hold) == @is_holding(hold, now) }
  claim every i in 1..result.size { is_lower(result[i - 1].address, result[i].address) }

  var holds = @freed.filter_map((address, _) => @hold_on(address, now))

  // No two of them tie, so the sort's order is strict.
  prove holds_are_apart(holds)
  holds.sort_with((a, b) => a.address.is_before(b.address))
  holds
}

// Returns the reservations, in order of address.
pub fn Lan.reservations(self) -> List<Reservation> {
  claim result == @reserved.all and are_in_order(result)

  @reserved.all
}

// Returns the reservation that covers this address, even if the address is assigned or held.
pub fn Lan.reservation_of(self, address: Addr) -> Reservation? {
  claim if result is some(found) { @reserved.all.has(found) and found.includes(address) }
  claim every each in @reserved.all {
    if each.includes(address) { result == each }
  }

  @reserved.covering(address)
}

// Returns the first moment at which a held address is free.
pub fn Lan.end_of(self, hold: Hold) -> Moment {
  // No Moment is later than 2^59 microseconds.
  claim result.micros() == min(hold.freed_at.micros() + @cool_off.micros(), 1 << 59)

  hold.freed_at + @cool_off
}

// Ends the hold on one address, for an urgent reconnection, and returns the hold. The connection's
// other address stays held until it's released too.
pub restricted fn Lan.release_early(edit self, address: Addr, now: Moment) -> Hold fails Refusal {
  weakens "The address can be reassigned before its cool-off ends, so stale routes may reach its next owner."

  claim succeeds == ((old self).owner(address) is none and not (old self).is_free(address, now))
  claim if succeeds {
    (old @freed).get(address) == result and @only_released(old self, address)
  } else {
    identical(self, old self)
  }

  hold = @hold_on(address, now) else fail :not_held(address)
  _ = @freed.swap_remove(address)
  hold
}

// Reserves the IPv4 addresses from `first` to `last`, with both included. Those that are assigned
// or held stay so.
pub fn Lan.reserve(
  edit self,
  first: Addr,
  last: Addr,
  reserved_for: ReservedFor,
  label: Str,
) -> Reservation fails Refusal {
  spec wanted = Reservation { first, last, reserved_for, label }
  claim if not @prefixes.is_ipv4_host(first) {
    fails :unassignable(named) and named == first
  } else if not @prefixes.is_ipv4_host(last) {
    fails :unassignable(named) and named == last
  } else if is_lower(last, first) {
    fails :backwards(from, to) and from == first and to == last
  } else if not (old @reserved).are_clear_of(first, last) {
    fails :already_reserved(named) and (old @reserved).is_lowest_overlapping(named, first, last)
  } else if not (old self).has_nobody_barred_by(wanted) {
    fails :in_use(named) and (old self).is_lowest_barred_by(named, wanted)
  } else {
    succeeds and result == wanted and @reserved.only_added(old @reserved, wanted)
  }

  claim if fails { identical(self, old self) }
  claim identical(@assigned, old @assigned) and identical(@freed, old @freed)

  if not @prefixes.is_ipv4_host(first) { fail :unassignable(first) }
  if not @prefixes.is_ipv4_host(last) { fail :unassignable(last) }
  if last.is_before(first) { fail :backwards(first, last) }
  if @reserved.lowest_overlapping(first, last) is some(other) { fail :already_reserved(other) }

  reservation = Reservation { first, last, reserved_for, label }
  if @lowest_barred_by(reservation) is some(address) { fail :in_use(address) }
  @reserved.add(reservation)
  reservation
}

// Lifts the whole of the reservation that covers this address, and returns it. No cool-off starts.
pub fn Lan.lift_reservation(edit self, address: Addr) -> Reservation fails Refusal {
  claim succeeds == (old @reserved).is_reserved(address)
  claim if succeeds {
    result.includes(address) and @reserved.only_removed(old @reserved, result)
  } else {
    identical(self, old self)
  }

  claim identical(@assigned, old @assigned) and identical(@freed, old @freed)

  @reserved.remove(address) else fail :not_reserved(address)
}

// Returns the lowest address in a network's reservation that another network has. It goes through
// the assignments, since the range may be far longer.
fn Lan.lowest_barred_by(self, reservation: Reservation) -> Addr? {
  claim if result is some(address) {
    @is_lowest_barred_by(address, reservation)
  } else {
    @has_nobody_barred_by(reservation)
  }

  var lowest: Addr? = none
  for address, entry in @assigned {
    if reservation.covers(address)
        and reservation.network_other_than(entry.connection.number) is not none
        and (lowest is not some(found) or address.is_before(found)) {
      lowest = address
    }
  }

  lowest
}

// This subtracts the times, because that's always exact, and `end_of` stops at the last Moment.
fn Lan.hold_on(self, address: Addr, now: Moment) -> Hold? {
  hold = try @freed.get(address)
  if now - hold.freed_at < @cool_off { hold } else { none }
}

// The terms that the claims above use.

// This is `Entry.assignment`, as claims say it. They're written apart so that one checks the other.
spec fn without_time(entry: Entry) -> Assignment {
  Assignment { connection: entry.connection, ipv4: entry.ipv4, ipv6: entry.ipv6 }
}

spec fn Lan.assignment_of(self, address: Addr) -> Assignment? {
  without_time(try @assigned.get(address))
}

// When the connection that has this address was made, if that's known.
pub spec fn Lan.made_at(self, address: Addr) -> Moment? { (try @assigned.get(address)).made_at }

// When an address was given up, unless it has been assigned or released since.
pub spec fn Lan.freed_at(self, address: Addr) -> Moment? { @freed.get(address)?.freed_at }

pub spec fn Lan.is_free(self, address: Addr, now: Moment) -> Bool {
  @owner(address) is none
    and if @freed_at(address) is some(freed_at) {
      now.micros() >= freed_at.micros() + @cool_off.micros()
    } else {
      true
    }
}

spec fn Lan.is_holding(self, hold: Hold, now: Moment) -> Bool {
  @freed.get(hold.address) == hold and not @is_free(hold.address, now)
}

spec fn is_for_members(prefixes: Prefixes, address: Addr) -> Bool {
  prefixes.is_ipv4_host(address)
    or any connection: Connection { prefixes.encode(connection) == address }
}

spec fn Lan.has_nobody_barred_by(self, reservation: Reservation) -> Bool {
  every address, entry in @assigned { not reservation.bars(address, entry.connection.number) }
}

spec fn Lan.is_lowest_barred_by(self, lowest: Addr, reservation: Reservation) -> Bool {
  @owner(lowest) is some(owner)
    and reservation.bars(lowest, owner.number)
    and every address, entry in @assigned {
      if reservation.bars(address, entry.connection.number) { not is_lower(address, lowest) }
    }
}

spec fn Lan.has_settings_of(self, other: Lan) -> Bool {
  @prefixes == other.prefixes and @cool_off == other.cool_off
}

// Every connection from before is still here, with the same addresses and time.
spec fn Lan.keeps_connections_of(self, before: Lan) -> Bool {
  every address, entry in before.assigned { @assigned.get(address) == entry }
}

// Every connection that's here was there before, with the same addresses and time.
spec fn Lan.adds_no_connection_to(self, before: Lan) -> Bool {
  every address, entry in @assigned { before.assigned.get(address) == entry }
}

spec fn Lan.keeps_holds_of(self, before: Lan) -> Bool {
  every address, hold in before.freed { @freed.get(address) == hold }
}

spec fn Lan.agrees_on(self, other: Lan, address: Addr) -> Bool {
  @assigned.get(address) == other.assigned.get(address)
    and @freed.get(address) == other.freed.get(address)
}

spec fn Lan.is_owned_by(self, address: Addr, number: NetworkNumber, index: Index?) -> Bool {
  @owner(address) is some(owner)
    and owner.number == number
    and (index is none or index == owner.index)
}

// The address is free at any time, and nothing else has changed.
spec fn Lan.only_released(self, before: Lan, released: Addr) -> Bool {
  @has_settings_of(before)
    and @owner(released) is none
    and @freed_at(released) is none
    and every address: Addr { address == released or @agrees_on(before, address) }
}
