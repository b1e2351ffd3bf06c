// The record of who has which address on one LAN.

import addr { Addr }
import ./interface_id { Connection, NetworkNumber, max_index }
import ./prefixes { Prefixes }

// The two addresses of one connection.
pub data Assignment { connection: Connection, ipv4: Addr, ipv6: Addr }

// `assigned` has each assignment twice, once under each of its addresses.
pub type Lan { pub readonly prefixes: Prefixes, assigned: Map<Addr, Assignment> }
  claim every address, assignment in @assigned {
    (address == assignment.ipv4 or address == assignment.ipv6)
      and @assigned.get(assignment.ipv4) == assignment
      and @assigned.get(assignment.ipv6) == assignment
  }

  claim every _, assignment in @assigned { fits(@prefixes, assignment) }

spec fn fits(prefixes: Prefixes, assignment: Assignment) -> Bool {
  prefixes.is_ipv4_host(assignment.ipv4)
    and assignment.ipv6 == prefixes.encode(assignment.connection)
}

// An `unassignable` address is outside the prefixes, is reserved, or spells no connection.
pub type Status = free | assigned(Assignment) | unassignable

// Why a call changed nothing.
pub type Refusal = no_ipv4_left | no_index_left(NetworkNumber) | unassignable(Addr) | in_use(Addr)

Refusal is Shown {
  fn text(self) -> Text {
    match self {
      :no_ipv4_left => "no IPv4 address is free"
      :no_index_left(number) => "no IPv6 address is free for AS{number}"
      :unassignable(address) => "{address} isn't one of this LAN's IPv4 addresses for members"
      :in_use(address) => "{address} is already assigned"
    }
  }
}

pub fn Lan.new(prefixes: Prefixes) -> Lan {
  claim result.prefixes == prefixes
  claim every address: Addr { result.owner(address) is none }

  Lan { prefixes, assigned: Map() }
}

// Returns the connection that has this IPv4 or IPv6 address now.
pub fn Lan.owner(self, address: Addr) -> Connection? { @assigned.get(address)?.connection }

pub fn Lan.status(self, address: Addr) -> Status {
  if @assigned.get(address) is some(assignment) { return :assigned(assignment) }
  if @prefixes.is_ipv4_host(address) or @prefixes.decode(address) is not none { return :free }
  :unassignable
}

// Returns the current assignments, in the order they were made.
pub fn Lan.assignments(self) -> List<Assignment> {
  @assigned.filter_map((address, assignment) => if address is :v4(_) { assignment } else { none })
}

// Gives a member a new connection, with the lowest free IPv4 address and its lowest free index.
// Each call adds another.
pub fn Lan.assign(edit self, number: NetworkNumber) -> Assignment fails Refusal {
  claim succeeds == (old self).has_room_for(number)
  claim if succeeds {
    result.connection.number == number and @only_added(old self, result)
  } else {
    identical(self, old self)
  }

  ipv4 = @lowest_free_ipv4() else fail :no_ipv4_left
  connection = @lowest_free_connection(number) else fail :no_index_left(number)
  @assign_exactly(connection, ipv4)
}

// Makes a connection with the index and the IPv4 address that the caller chooses, such as one that
// the member already has.
pub fn Lan.assign_exactly(edit self, connection: Connection, ipv4: Addr) -> Assignment
    fails Refusal {
  claim succeeds
    == (@prefixes.is_ipv4_host(ipv4)
      and (old self).is_unused(ipv4)
      and (old self).is_unused(@prefixes.encode(connection)))
  claim if succeeds {
    result.connection == connection and result.ipv4 == ipv4 and @only_added(old self, result)
  } else {
    identical(self, old self)
  }

  if not @prefixes.is_ipv4_host(ipv4) { fail :unassignable(ipv4) }
  ipv6 = @prefixes.encode(connection)
  if (@obstacle(ipv4) else @obstacle(ipv6)) is some(refusal) { fail refusal }

  assignment = Assignment { connection, ipv4, ipv6 }
  @assigned[ipv4] = assignment
  @assigned[ipv6] = assignment
  assignment
}

// Returns the reason that an address can't be given out, if there's one.
fn Lan.obstacle(self, address: Addr) -> Refusal? {
  claim (result is none) == @is_unused(address)

  if @assigned.has(address) { return :in_use(address) }
  none
}

fn Lan.lowest_free_ipv4(self) -> Addr? {
  claim if result is some(ipv4) { @prefixes.is_ipv4_host(ipv4) and @is_unused(ipv4) }
  claim if result is none { not @has_free_ipv4() }

  (first, last) = @prefixes.ipv4_hosts()
  for host in first..=last {
    if @obstacle(:v4(host)) is none { return :v4(host) }
  }

  none
}

fn Lan.lowest_free_connection(self, number: NetworkNumber) -> Connection? {
  claim if result is some(connection) {
    connection.number == number and @is_unused(@prefixes.encode(connection))
  }

  claim if result is none { not @has_free_index(number) }

  for index in 1..=max_index {
    connection = Connection { number, index }
    if @obstacle(@prefixes.encode(connection)) is none { return connection }
  }

  none
}

// The terms that the claims above use.

spec fn Lan.is_unused(self, address: Addr) -> Bool { @owner(address) is none }

spec fn Lan.has_free_ipv4(self) -> Bool {
  any host: u32 { @prefixes.is_ipv4_host(:v4(host)) and @is_unused(:v4(host)) }
}

spec fn Lan.has_free_index(self, number: NetworkNumber) -> Bool {
  any index in 1..=max_index { @is_unused(@prefixes.encode(Connection { number, index })) }
}

spec fn Lan.has_room_for(self, number: NetworkNumber) -> Bool {
  @has_free_ipv4() and @has_free_index(number)
}

// Both addresses were unused and now belong to the connection, and nothing else has changed.
spec fn Lan.only_added(self, before: Lan, added: Assignment) -> Bool {
  @prefixes == before.prefixes and fits(@prefixes, added) and every address: Addr {
    if address == added.ipv4 or address == added.ipv6 {
      before.is_unused(address) and @assigned.get(address) == added
    } else {
      @assigned.get(address) == before.assigned.get(address)
    }
  }
}
