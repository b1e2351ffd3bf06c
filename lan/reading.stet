// Who is connected, and what each address is being used for.

part of lan

// Returns the connection that has this IPv4 or IPv6 address now.
pub fn Lan.owner(self, address: Addr) -> Connection? { @assigned.get(address)?.connection }

// Whether the network has at least one connection.
pub fn Lan.is_member(self, number: NetworkNumber) -> Bool {
  claim result == any address: Addr { @is_owned_by(address, number, none) }

  @assigned.any((_, entry) => entry.connection.number == number)
}

// What an address is being used for. A `reserved` address is neither assigned nor held. An
// `unassignable` one is outside the prefixes, is a prefix's first or the broadcast address, or
// spells no connection.
pub type Status = free | assigned(Assignment) | held(Hold) | reserved(Reservation) | unassignable

// Says whether an IPv4 or IPv6 address is assigned, held, reserved, free or unassignable at `now`.
// If it's in a reservation but is assigned or held, `reservation_of` finds the reservation.
pub fn Lan.status(self, address: Addr, now: Moment) -> Status {
  claim match result {
    :assigned(assignment) => @assignment_of(address) == assignment
    :held(hold) => @is_holding(hold, now) and hold.address == address
    :reserved(reservation) =>
      @is_free(address, now) and @reserved.all.has(reservation) and reservation.includes(address)
    :free => @is_free(address, now)
      and is_for_members(@prefixes, address)
      and not @reserved.is_reserved(address)
    :unassignable => @is_free(address, now)
      and not is_for_members(@prefixes, address)
      and not @reserved.is_reserved(address)
  }

  prove every connection: Connection {
    @prefixes.decode(@prefixes.encode(connection)) == connection
  } by {
    decode_undoes_encode(@prefixes, connection)
  }

  if @assigned.get(address) is some(entry) { return :assigned(entry.assignment()) }
  if @hold_on(address, now) is some(hold) { return :held(hold) }
  if @reserved.covering(address) is some(reservation) { return :reserved(reservation) }
  if @prefixes.is_ipv4_host(address) or @prefixes.decode(address) is not none { return :free }
  :unassignable
}

// Returns the current assignments, in the order they were made.
pub fn Lan.assignments(self) -> List<Assignment> {
  claim result == @entries().map(entry => without_time(entry))

  // This doesn't call `entries`, since making a second list doubles its time.
  @assigned.filter_map((address, entry) => if address is :v4(_) {
    entry.assignment()
  } else {
    none
  })
}

// Returns each connection's entry once, in the order they were made.
fn Lan.entries(self) -> List<Entry> {
  claim @has_entries(result) and are_apart(result)

  // Each entry is under just one IPv4 address.
  prove every address, entry in @assigned { (address is :v4(_)) == (address == entry.ipv4) }

  @assigned.filter_map((address, entry) => if address is :v4(_) { entry } else { none })
}

// The terms that these claims use.

spec fn is_for_members(prefixes: Prefixes, address: Addr) -> Bool {
  prefixes.is_ipv4_host(address)
    or any connection: Connection { prefixes.encode(connection) == address }
}

// The Lan has the listed entries and no others.
spec fn Lan.has_entries(self, listed: [Entry]) -> Bool {
  (every entry in listed { @assigned.get(entry.ipv4) == entry })
    and every _, entry in @assigned { listed.has(entry) }
}

// No two of them share an address.
spec fn are_apart(listed: [Entry]) -> Bool {
  every i in 0..listed.size {
    every j in 0..i {
      listed[i].ipv4 != listed[j].ipv4 and listed[i].ipv6 != listed[j].ipv6
    }
  }
}
