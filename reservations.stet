// Ranges of addresses that an operator has set aside. Only a range's two ends are kept, so its
// length costs nothing.

import addr { Addr }
import ./interface_id { NetworkNumber }

// This isn't an optional, since a saved reservation that had lost its network would then load as
// one for no network.
pub type ReservedFor = network(NetworkNumber) | no_network

// The IPv4 addresses from `first` to `last`, with both included.
pub data Reservation { first: Addr, last: Addr, reserved_for: ReservedFor, label: Text }

// Returns the network that it's for, if that's a different one.
internal fn Reservation.network_other_than(self, number: NetworkNumber) -> NetworkNumber? {
  if @reserved_for is :network(other) and other != number { other } else { none }
}

internal fn Reservation.covers(self, address: Addr) -> Bool {
  not address.is_before(@first) and not @last.is_before(address)
}

// The numbers of its first and last addresses.
internal fn Reservation.hosts(self) -> (u32, u32) {
  (:v4(first), :v4(last)) = (@first, @last) else panic("only IPv4 addresses are reserved")
  (first, last)
}

// They're in order of address, and no two overlap.
internal type Reservations { pub readonly all: List<Reservation> }

internal fn Reservations.new() -> Reservations { Reservations { all: [] } }

// Takes them in any order. Returns none if one runs backwards, or two overlap.
internal fn Reservations.of(listed: [Reservation]) -> Reservations? {
  var all = copy listed
  all.sort_with((a, b) => a.first.is_before(b.first))
  for at, reservation in all {
    if reservation.last.is_before(reservation.first) { return none }
    if at > 0 and not all[at - 1].last.is_before(reservation.first) { return none }
  }

  Reservations { all }
}

internal fn Reservations.covering(self, address: Addr) -> read Reservation? {
  @lowest_overlapping(address, address)
}

// If the address is reserved for a network other than this one, returns that network.
internal fn Reservations.barring(self, address: Addr, number: NetworkNumber) -> NetworkNumber? {
  (try @covering(address)).network_other_than(number)
}

internal fn Reservations.lowest_overlapping(self, first: Addr, last: Addr) -> read Reservation? {
  next = try @all.get(@count_below(first))
  if last.is_before(next.first) { none } else { next }
}

internal fn Reservations.add(edit self, take added: Reservation) {
  @all.insert(@count_below(added.first), added)
}

// Removes the one that covers this address, and returns it.
internal fn Reservations.remove(edit self, address: Addr) -> Reservation? {
  if @covering(address) is none { return none }
  @all.remove(@count_below(address))
}

// Returns how many of them end below this address.
fn Reservations.count_below(self, address: Addr) -> Int {
  @all.partition_point(reservation => reservation.last.is_before(address))
}
