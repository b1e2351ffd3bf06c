// Moving a connection to another network number.

part of lan

// Ends a connection, and gives its router a new one with another network's lowest free index. The
// IPv4 address stays with the router, and the old IPv6 address starts its cool-off.
pub fn Lan.move(edit self, connection: Connection, number: NetworkNumber, now: Moment) -> Assignment
    fails Refusal {
  spec before = old self
  claim match before.assigned.get(@prefixes.encode(connection)) {
    none => fails :not_connected(named) and named == connection
    some(entry) => if number == connection.number {
      fails :same_number(named) and named == connection
    } else if entry.made_at is some(made_at) and now < made_at {
      fails :too_early(named, time) and named == connection and time == made_at
    } else if not before.has_free_index(number, now) {
      fails :no_index_left(named) and named == number
    } else if not @reserved.is_open_to(entry.ipv4, number) {
      fails :reserved(named, other) and named == entry.ipv4 and other == connection.number
    } else {
      succeeds and result.connection.number == number and result.ipv4 == entry.ipv4
    }
  }

  claim if succeeds {
    @only_moved(before, connection, result, now)
      and before.has_no_index_below(result.connection, now)
  } else {
    identical(self, before)
  }

  ending = @assigned.get(@prefixes.encode(connection)) else fail :not_connected(connection)

  // No other connection has that IPv6 address, so only the old network's reservation can bar a
  // move.
  proof decode_undoes_encode(@prefixes, connection)
  proof decode_undoes_encode(@prefixes, ending.connection)
  prove ending.connection == connection and @reserved.is_open_to(ending.ipv4, connection.number)
  if number == connection.number { fail :same_number(connection) }
  if too_early([ending], now) is some(refusal) { fail refusal }
  successor = @lowest_free_connection(number, now) else fail :no_index_left(number)
  if @reserved.barring(ending.ipv4, number) is some(other) { fail :reserved(ending.ipv4, other) }

  // The connection has just its two addresses. This step and the next keep the proof well inside
  // its limit, which matters because each user's `stet add` proves it again.
  prove every address, entry in @assigned {
    (entry.connection == connection) == (address == ending.ipv4 or address == ending.ipv6)
  }

  // The IPv4 address is taken out too, so that the new connection is listed last.
  @assigned.retain((_, entry) => entry.connection != connection)

  // So only those two are gone.
  prove every address: Addr {
    if address == ending.ipv4 or address == ending.ipv6 {
      not @assigned.has(address)
    } else {
      @assigned.get(address) == before.assigned.get(address)
    }
  }

  @freed[ending.ipv6] = Hold { address: ending.ipv6, connection, freed_at: now }
  @assign_exactly(successor, ending.ipv4, now)
}

// The terms that these claims use.

// The new connection has the old one's IPv4 address and an IPv6 address that was free. The old IPv6
// address is held from now on, and nothing else has changed.
spec fn Lan.only_moved(
  self,
  before: Lan,
  ended: Connection,
  made: Assignment,
  now: Moment,
) -> Bool {
  entry = Entry { connection: made.connection, ipv4: made.ipv4, ipv6: made.ipv6, made_at: now }
  @has_settings_of(before) and fits(@prefixes, entry) and every address: Addr {
    if address == made.ipv4 {
      before.owner(address) == ended and @assigned.get(address) == entry
    } else if address == made.ipv6 {
      before.is_free(address, now) and @assigned.get(address) == entry
    } else if address == @prefixes.encode(ended) {
      before.owner(address) == ended
        and @owner(address) is none
        and @freed.get(address) == Hold { address, connection: ended, freed_at: now }
    } else {
      before.owner(address) != ended and @agrees_on(before, address)
    }
  }
}
