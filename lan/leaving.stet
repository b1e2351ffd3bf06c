// Ending a member's connections, or one of them, which starts the cool-off of their addresses.

part of lan

// Ends all of a member's connections, starts the cool-off of their addresses, and returns them.
// If any of them was made after `now`, it ends none.
pub fn Lan.leave(edit self, number: NetworkNumber, now: Moment) -> List<Assignment> fails Refusal {
  claim succeeds == ((old self).is_member(number) and (old self).were_made_by(number, none, now))
  claim if fails and (old self).is_member(number) {
    fails :too_early(named, made_at) and (old self).is_newest(number, named, made_at)
  }

  claim if succeeds { @only_ended(old self, number, none, now) } else { identical(self, old self) }
  claim if succeeds {
    result.all_distinct(ended => ended.ipv4) and every assignment: Assignment {
      result.has(assignment)
        == ((old self).assignment_of(assignment.ipv4) == assignment
          and assignment.connection.number == number)
    }
  }

  if not @is_member(number) { fail :not_a_member(number) }
  ending = @entries().filter(entry => entry.connection.number == number)
  prove every entry in ending {
    @is_owned_by(entry.ipv6, number, none)
      and @made_at(@prefixes.encode(entry.connection)) == entry.made_at
  }

  prove every _, entry in @assigned {
    if entry.connection.number == number { ending.has(entry) }
  }

  if too_early(ending, now) is some(refusal) { fail refusal }
  @end_connections(number, none, now)
  ending.map(entry => entry.assignment())
}

// Ends one connection, starts the cool-off of its addresses, and returns them. It's refused if the
// connection was made after `now`.
pub fn Lan.disconnect(edit self, connection: Connection, now: Moment) -> Assignment fails Refusal {
  claim succeeds
    == ((old self).owner(@prefixes.encode(connection)) is not none
      and (old self).were_made_by(connection.number, connection.index, now))
  claim if fails and (old self).made_at(@prefixes.encode(connection)) is some(made_at) {
    fails :too_early(named, time) and named == connection and time == made_at
  }

  claim if succeeds {
    (old self).assignment_of(@prefixes.encode(connection)) == result
      and @only_ended(old self, connection.number, connection.index, now)
  } else {
    identical(self, old self)
  }

  ending = @assigned.get(@prefixes.encode(connection)) else fail :not_connected(connection)

  // No other connection has that IPv6 address.
  proof decode_undoes_encode(@prefixes, connection)
  proof decode_undoes_encode(@prefixes, ending.connection)
  prove @is_owned_by(ending.ipv6, connection.number, connection.index)
    and @made_at(ending.ipv6) == ending.made_at
  if too_early([ending], now) is some(refusal) { fail refusal }
  @end_connections(connection.number, connection.index, now)
  ending.assignment()
}

// Returns a refusal if any of these was made after `now`. It names the one that was made last, and
// the lowest index on a tie.
fn too_early(ending: [Entry], now: Moment) -> Refusal? {
  claim (result is none) == every entry in ending {
    if entry.made_at is some(time) { time <= now }
  }

  claim if result is some(refusal) {
    refusal is :too_early(named, latest)
      and (any entry in ending { entry.connection == named and entry.made_at == latest })
      and every entry in ending {
        if entry.made_at is some(time) {
          time < latest or (time == latest and entry.connection.index >= named.index)
        }
      }
  }

  dated = ending.filter_map(entry => (entry.connection, try entry.made_at))
  (newest, made_at) = try dated.max_by(((connection, time)) => (time, -connection.index))
  if now < made_at { :too_early(newest, made_at) } else { none }
}

// Ends the member's connection with this index, or with no index, all of its connections. Their
// addresses are held from `now`.
fn Lan.end_connections(edit self, number: NetworkNumber, index: Index?, now: Moment) {
  claim @only_ended(old self, number, index, now)

  for address, entry in @assigned {
    invariant every other: Addr {
      if not _rest.has(other)
          and @assigned.get(other) is some(done)
          and is_selected(done.connection, number, index) {
        @freed.get(other) == Hold { address: other, connection: done.connection, freed_at: now }
      } else {
        @freed.get(other) == (old @freed).get(other)
      }
    }

    if is_selected(entry.connection, number, index) {
      @freed[address] = Hold { address, connection: entry.connection, freed_at: now }
    }
  }

  @assigned.retain((_, entry) => not is_selected(entry.connection, number, index))
}

fn is_selected(connection: Connection, number: NetworkNumber, index: Index?) -> Bool {
  connection.number == number and (index is none or index == connection.index)
}

// The terms that these claims use. Those that other parts use too are in lan.stet.

// None of the connections that `is_owned_by` picks is known to have been made after `now`.
spec fn Lan.were_made_by(self, number: NetworkNumber, index: Index?, now: Moment) -> Bool {
  every address: Addr {
    if @is_owned_by(address, number, index) and @made_at(address) is some(made_at) {
      made_at <= now
    }
  }
}

// It's the member's connection with the latest time, and the lowest index on a tie.
spec fn Lan.is_newest(self, number: NetworkNumber, named: Connection, made_at: Moment) -> Bool {
  named.number == number
    and @made_at(@prefixes.encode(named)) == made_at
    and every _, other in @assigned {
      if other.connection.number == number and other.made_at is some(time) {
        time < made_at or (time == made_at and other.connection.index >= named.index)
      }
    }
}

// The addresses that `is_owned_by` picked are held from now on, and nothing else has changed.
spec fn Lan.only_ended(
  self,
  before: Lan,
  number: NetworkNumber,
  index: Index?,
  now: Moment,
) -> Bool {
  @has_settings_of(before) and every address: Addr {
    if before.is_owned_by(address, number, index) {
      @owner(address) is none
        and @freed_at(address) == now
        and @freed.get(address)?.connection == before.owner(address)
    } else {
      @agrees_on(before, address)
    }
  }
}
