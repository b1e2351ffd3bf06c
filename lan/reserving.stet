// Making, lifting and finding a Lan's reservations. ../reservations.stet keeps the list, and has
// the terms about it.

part of lan

// Reserves the IPv4 addresses from `first` to `last`, with both included. Those that are assigned
// or held stay so.
pub fn Lan.reserve(
  edit self,
  first: Addr,
  last: Addr,
  reserved_for: ReservedFor,
  label: Str,
) -> Reservation fails Refusal {
  spec wanted = Reservation { first, last, reserved_for, label }
  claim if not @prefixes.is_ipv4_host(first) {
    fails :unassignable(named) and named == first
  } else if not @prefixes.is_ipv4_host(last) {
    fails :unassignable(named) and named == last
  } else if is_lower(last, first) {
    fails :backwards(from, to) and from == first and to == last
  } else if not (old @reserved).are_clear_of(first, last) {
    fails :already_reserved(named) and (old @reserved).is_lowest_overlapping(named, first, last)
  } else if not (old self).has_nobody_barred_by(wanted) {
    fails :in_use(named) and (old self).is_lowest_barred_by(named, wanted)
  } else {
    succeeds and result == wanted and @reserved.only_added(old @reserved, wanted)
  }

  claim if fails { identical(self, old self) }
  claim identical(@assigned, old @assigned) and identical(@freed, old @freed)

  if not @prefixes.is_ipv4_host(first) { fail :unassignable(first) }
  if not @prefixes.is_ipv4_host(last) { fail :unassignable(last) }
  if last.is_before(first) { fail :backwards(first, last) }
  if @reserved.lowest_overlapping(first, last) is some(other) { fail :already_reserved(other) }

  reservation = Reservation { first, last, reserved_for, label }
  if @lowest_barred_by(reservation) is some(address) { fail :in_use(address) }
  @reserved.add(reservation)
  reservation
}

// Lifts the whole of the reservation that covers this address, and returns it. No cool-off starts.
pub fn Lan.lift_reservation(edit self, address: Addr) -> Reservation fails Refusal {
  claim succeeds == (old @reserved).is_reserved(address)
  claim if succeeds {
    result.includes(address) and @reserved.only_removed(old @reserved, result)
  } else {
    identical(self, old self)
  }

  claim identical(@assigned, old @assigned) and identical(@freed, old @freed)

  @reserved.remove(address) else fail :not_reserved(address)
}

// Returns the reservations, in order of address.
pub fn Lan.reservations(self) -> List<Reservation> {
  claim result == @reserved.all and are_in_order(result)

  @reserved.all
}

// Returns the reservation that covers this address, even if the address is assigned or held.
pub fn Lan.reservation_of(self, address: Addr) -> Reservation? {
  claim if result is some(found) { @reserved.all.has(found) and found.includes(address) }
  claim every each in @reserved.all {
    if each.includes(address) { result == each }
  }

  @reserved.covering(address)
}

// Returns the lowest address in a network's reservation that another network has. It goes through
// the assignments, since the range may be far longer.
fn Lan.lowest_barred_by(self, reservation: Reservation) -> Addr? {
  claim if result is some(address) {
    @is_lowest_barred_by(address, reservation)
  } else {
    @has_nobody_barred_by(reservation)
  }

  var lowest: Addr? = none
  for address, entry in @assigned {
    if reservation.covers(address)
        and reservation.network_other_than(entry.connection.number) is not none
        and (lowest is not some(found) or address.is_before(found)) {
      lowest = address
    }
  }

  lowest
}

// The terms that these claims use.

spec fn Lan.has_nobody_barred_by(self, reservation: Reservation) -> Bool {
  every address, entry in @assigned { not reservation.bars(address, entry.connection.number) }
}

spec fn Lan.is_lowest_barred_by(self, lowest: Addr, reservation: Reservation) -> Bool {
  @owner(lowest) is some(owner)
    and reservation.bars(lowest, owner.number)
    and every address, entry in @assigned {
      if reservation.bars(address, entry.connection.number) { not is_lower(address, lowest) }
    }
}
