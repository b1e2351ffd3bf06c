// The search for the IPv4 address and the index that a new connection gets.

part of lan

fn Lan.lowest_free_ipv4(self, number: NetworkNumber, now: Moment) -> Addr? {
  claim if result is some(ipv4) {
    @prefixes.is_ipv4_host(ipv4)
      and @is_free(ipv4, now)
      and @is_first_choice(ipv4, number, now)
      and @reserved.is_open_to(ipv4, number)
  }

  claim (result is not none) == @has_free_ipv4(number, now)
  claim if result is some(ipv4) { not @reserved.is_reserved_for(ipv4, :no_network) }

  @lowest_free_reserved_for(number, now) else @lowest_free_unreserved(now)
}

fn Lan.lowest_free_reserved_for(self, number: NetworkNumber, now: Moment) -> Addr? {
  claim if result is some(ipv4) { @is_free_in_own(ipv4, number, now) }
  claim every host: u32 {
    if @is_free_in_own(:v4(host), number, now) {
      result is some(ipv4) and not is_lower(:v4(host), ipv4)
    }
  }

  for reservation in @reserved.all {
    if reservation.reserved_for != :network(number) { continue }
    (first, last) = reservation.hosts()
    if @lowest_free_in(first, last, now) is some(ipv4) { return ipv4 }
  }

  none
}

// Searches the gaps around the reservations, so that a long one is passed in a single step.
fn Lan.lowest_free_unreserved(self, now: Moment) -> Addr? {
  claim if result is some(ipv4) { @is_free_and_unreserved(ipv4, now) }
  claim every host: u32 {
    if @is_free_and_unreserved(:v4(host), now) {
      result is some(ipv4) and not is_lower(:v4(host), ipv4)
    }
  }

  (first_host, last_host) = @prefixes.ipv4_hosts()
  var gap_start = first_host
  for at, reservation in @reserved.all {
    invariant gap_start >= first_host and every i in 0..@reserved.all.size {
      if i < at {
        is_lower(@reserved.all[i].last, :v4(gap_start))
      } else {
        not is_lower(@reserved.all[i].first, :v4(gap_start))
      }
    }

    invariant every host: u32 {
      if host < gap_start { not @is_free_and_unreserved(:v4(host), now) }
    }

    (first, last) = reservation.hosts()
    if @lowest_free_in(gap_start, first - 1, now) is some(ipv4) { return ipv4 }
    gap_start = last + 1
  }

  @lowest_free_in(gap_start, last_host, now)
}

fn Lan.lowest_free_in(self, first: u32, last: u32, now: Moment) -> Addr? {
  claim if result is some(ipv4) {
    ipv4 is :v4(host) and first <= host <= last and @is_free(ipv4, now)
  }

  claim every host: u32 {
    if first <= host <= last and @is_free(:v4(host), now) {
      result is some(ipv4) and not is_lower(:v4(host), ipv4)
    }
  }

  // This doesn't ask `obstacle`, since a refusal for each address makes the search a third slower.
  for host in first..=last {
    if not @assigned.has(:v4(host)) and @hold_on(:v4(host), now) is none { return :v4(host) }
  }

  none
}

fn Lan.lowest_free_connection(self, number: NetworkNumber, now: Moment) -> Connection? {
  claim if result is some(connection) {
    connection.number == number
      and @is_free(@prefixes.encode(connection), now)
      and @has_no_index_below(connection, now)
  }

  claim if result is none { not @has_free_index(number, now) }

  for index in 1..=max_index {
    connection = Connection { number, index }
    if @obstacle(@prefixes.encode(connection), now) is none { return connection }
  }

  none
}

// The terms that these claims use.

spec fn Lan.is_free_in_own(self, address: Addr, number: NetworkNumber, now: Moment) -> Bool {
  @is_free(address, now) and @reserved.is_reserved_for(address, :network(number))
}

spec fn Lan.is_free_and_unreserved(self, address: Addr, now: Moment) -> Bool {
  @prefixes.is_ipv4_host(address) and @is_free(address, now) and not @reserved.is_reserved(address)
}

spec fn Lan.has_free_ipv4(self, number: NetworkNumber, now: Moment) -> Bool {
  any host: u32 {
    @is_free_in_own(:v4(host), number, now) or @is_free_and_unreserved(:v4(host), now)
  }
}

// It's the lowest free address that's reserved for the network, or if there's none, the lowest
// that's in no reservation.
spec fn Lan.is_first_choice(self, ipv4: Addr, number: NetworkNumber, now: Moment) -> Bool {
  opaque
  if @is_free_in_own(ipv4, number, now) {
    every host: u32 {
      if @is_free_in_own(:v4(host), number, now) { not is_lower(:v4(host), ipv4) }
    }
  } else {
    @is_free_and_unreserved(ipv4, now) and every host: u32 {
      not @is_free_in_own(:v4(host), number, now)
        and if @is_free_and_unreserved(:v4(host), now) { not is_lower(:v4(host), ipv4) }
    }
  }
}

spec fn Lan.has_free_index(self, number: NetworkNumber, now: Moment) -> Bool {
  any index in 1..=max_index {
    @is_free(@prefixes.encode(Connection { number, index }), now)
  }
}

spec fn Lan.has_no_index_below(self, connection: Connection, now: Moment) -> Bool {
  opaque
  every index in 1..connection.index {
    not @is_free(@prefixes.encode(Connection { number: connection.number, index }), now)
  }
}
