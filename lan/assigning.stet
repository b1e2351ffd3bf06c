// Making a connection. searching.stet finds its addresses, and has the terms for that choice.

part of lan

// Gives a member a new connection, with its lowest free index. The IPv4 address is the lowest free
// one that's reserved for it, or else the lowest that's in no reservation. Each call adds another.
pub fn Lan.assign(edit self, number: NetworkNumber, now: Moment) -> Assignment fails Refusal {
  claim succeeds == (old self).has_room_for(number, now)
  claim if succeeds {
    result.connection.number == number and @only_added(old self, result, now)
  } else {
    identical(self, old self)
  }

  claim if succeeds {
    (old self).is_first_choice(result.ipv4, number, now)
      and (old self).has_no_index_below(result.connection, now)
  } else if (old self).has_free_ipv4(number, now) {
    fails :no_index_left(named) and named == number
  } else {
    fails :no_ipv4_left
  }

  claim if succeeds { not @reserved.is_reserved_for(result.ipv4, :no_network) }

  ipv4 = @lowest_free_ipv4(number, now) else fail :no_ipv4_left
  connection = @lowest_free_connection(number, now) else fail :no_index_left(number)

  // Those two are the room that the first claim asks for.
  prove @has_free_ipv4(number, now) and @has_free_index(number, now)
  @assign_exactly(connection, ipv4, now)
}

// Makes a connection with the index and the IPv4 address that the caller chooses, such as one that
// the member already has. The address may be reserved for no network, but not for another.
pub fn Lan.assign_exactly(edit self, connection: Connection, ipv4: Addr, now: Moment) -> Assignment
    fails Refusal {
  claim succeeds
    == (@prefixes.is_ipv4_host(ipv4)
      and @reserved.is_open_to(ipv4, connection.number)
      and (old self).is_free(ipv4, now)
      and (old self).is_free(@prefixes.encode(connection), now))
  claim if succeeds {
    result.connection == connection and result.ipv4 == ipv4 and @only_added(old self, result, now)
  } else {
    identical(self, old self)
  }

  claim if not @reserved.is_open_to(ipv4, connection.number) {
    fails :reserved(named, other)
      and named == ipv4
      and @reserved.is_reserved_for(ipv4, :network(other))
  }

  if not @prefixes.is_ipv4_host(ipv4) { fail :unassignable(ipv4) }
  if @reserved.barring(ipv4, connection.number) is some(other) { fail :reserved(ipv4, other) }
  ipv6 = @prefixes.encode(connection)
  if (@obstacle(ipv4, now) else @obstacle(ipv6, now)) is some(refusal) { fail refusal }

  _ = @freed.swap_remove(ipv4)
  _ = @freed.swap_remove(ipv6)
  entry = Entry { connection, ipv4, ipv6, made_at: now }
  @assigned[ipv4] = entry
  @assigned[ipv6] = entry
  entry.assignment()
}

// Returns the reason that an address can't be given out, if there's one.
fn Lan.obstacle(self, address: Addr, now: Moment) -> Refusal? {
  claim (result is none) == @is_free(address, now)

  if @assigned.has(address) { return :in_use(address) }
  hold = try @hold_on(address, now)
  :held(address, @end_of(hold))
}

// The terms that these claims use.

spec fn Lan.has_room_for(self, number: NetworkNumber, now: Moment) -> Bool {
  @has_free_ipv4(number, now) and @has_free_index(number, now)
}

// Both addresses were free and belong to the connection from now on, and nothing else has changed.
spec fn Lan.only_added(self, before: Lan, added: Assignment, now: Moment) -> Bool {
  entry = Entry { connection: added.connection, ipv4: added.ipv4, ipv6: added.ipv6, made_at: now }
  @has_settings_of(before) and fits(@prefixes, entry) and every address: Addr {
    if address == added.ipv4 or address == added.ipv6 {
      before.is_free(address, now) and @assigned.get(address) == entry
    } else {
      @agrees_on(before, address)
    }
  }
}
