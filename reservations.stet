// Ranges of addresses that an operator has set aside. Only a range's two ends are kept, so its
// length costs nothing.

import addr { Addr }
import ./interface_id { NetworkNumber }
import ./prefixes { is_lower }

// Who may have the addresses in a reservation. With `:network(number)`, only that network may. With
// `:no_network`, any network may, but only when an operator gives it one by `Lan.assign_exactly`.
//
// This isn't an optional, since a saved reservation that had lost its network would then load as
// one for no network.
pub type ReservedFor = network(NetworkNumber) | no_network

// The IPv4 addresses from `first` to `last`, with both included.
pub data Reservation { first: Addr, last: Addr, reserved_for: ReservedFor, label: Text }

// Returns the network that it's for, if that's a different one.
internal fn Reservation.network_other_than(self, number: NetworkNumber) -> NetworkNumber? {
  if @reserved_for is :network(other) and other != number { other } else { none }
}

internal fn Reservation.covers(self, address: Addr) -> Bool {
  claim result == @includes(address)

  not address.is_before(@first) and not @last.is_before(address)
}

// The numbers of its first and last addresses.
internal fn Reservation.hosts(self) -> (u32, u32) {
  proved require @is_range()

  (:v4(first), :v4(last)) = (@first, @last) else panic("only IPv4 addresses are reserved")
  (first, last)
}

internal type Reservations { pub readonly all: List<Reservation> }
  claim every reservation in @all { reservation.is_range() }
  claim are_in_order(@all)

internal fn Reservations.new() -> Reservations { Reservations { all: [] } }

// Takes them in any order. Returns none if one runs backwards, or two overlap.
internal fn Reservations.of(listed: [Reservation]) -> Reservations? {
  proved require every one in listed { one.first is :v4(_) and one.last is :v4(_) }
  claim (result is not none) == could_be_made(listed)
  claim if result is some(made) { made.has_exactly(listed) }

  var all = copy listed
  all.sort_with((a, b) => a.first.is_before(b.first))
  for at, reservation in all {
    invariant are_in_order(all[..at]) and every done in all[..at] { done.is_range() }

    if reservation.last.is_before(reservation.first) { return none }
    if at > 0 and not all[at - 1].last.is_before(reservation.first) { return none }
  }

  Reservations { all }
}

internal fn Reservations.covering(self, address: Addr) -> read Reservation? {
  claim if result is some(found) { @all.has(found) and found.includes(address) }
  claim every one in @all {
    if one.includes(address) { result == one }
  }

  @lowest_overlapping(address, address)
}

// If the address is reserved for a network other than this one, returns that network.
internal fn Reservations.barring(self, address: Addr, number: NetworkNumber) -> NetworkNumber? {
  claim (result is none) == @is_open_to(address, number)
  claim if result is some(other) {
    other != number and @is_reserved_for(address, :network(other))
  }

  (try @covering(address)).network_other_than(number)
}

internal fn Reservations.lowest_overlapping(self, first: Addr, last: Addr) -> read Reservation? {
  claim if result is some(lowest) {
    @is_lowest_overlapping(lowest, first, last)
  } else {
    @are_clear_of(first, last)
  }

  next = try @all.get(@count_below(first))
  if last.is_before(next.first) { none } else { next }
}

internal fn Reservations.add(edit self, take added: Reservation) {
  proved require added.is_range() and @are_clear_of(added.first, added.last)
  claim @only_added(old self, added)

  @all.insert(@count_below(added.first), added)
}

// Removes the one that covers this address, and returns it.
internal fn Reservations.remove(edit self, address: Addr) -> Reservation? {
  claim if result is some(removed) {
    removed.includes(address) and @only_removed(old self, removed)
  } else {
    not @is_reserved(address) and identical(self, old self)
  }

  if @covering(address) is none { return none }
  @all.remove(@count_below(address))
}

// Returns how many of them end below this address.
fn Reservations.count_below(self, address: Addr) -> Int {
  claim 0 <= result <= @all.size
  claim every i in 0..@all.size { (i < result) == is_lower(@all[i].last, address) }

  @all.partition_point(reservation => reservation.last.is_before(address))
}

// The terms that claims about reservations use.

internal spec fn Reservation.is_range(self) -> Bool {
  @first is :v4(_) and @last is :v4(_) and not is_lower(@last, @first)
}

// This is `covers`, as claims say it. They're written apart so that one checks the other.
internal spec fn Reservation.includes(self, address: Addr) -> Bool { @overlaps(address, address) }

internal spec fn Reservation.overlaps(self, first: Addr, last: Addr) -> Bool {
  not is_lower(last, @first) and not is_lower(@last, first)
}

// It keeps the address for a network other than this one.
internal spec fn Reservation.bars(self, address: Addr, number: NetworkNumber) -> Bool {
  @includes(address) and @reserved_for != :no_network and @reserved_for != :network(number)
}

// Each one ends below the start of every later one.
internal spec fn are_in_order(listed: [Reservation]) -> Bool {
  every i in 0..listed.size {
    every j in 0..i { is_lower(listed[j].last, listed[i].first) }
  }
}

// None runs backwards, and no two overlap.
internal spec fn could_be_made(listed: [Reservation]) -> Bool {
  (every one in listed { one.is_range() }) and every i in 0..listed.size {
    every j in 0..i { not listed[i].overlaps(listed[j].first, listed[j].last) }
  }
}

// They're the listed ones and no others, in any order.
internal spec fn Reservations.has_exactly(self, listed: [Reservation]) -> Bool {
  (every one in listed { @all.has(one) }) and every one in @all { listed.has(one) }
}

internal spec fn Reservations.is_reserved(self, address: Addr) -> Bool {
  any one in @all { one.includes(address) }
}

internal spec fn Reservations.is_reserved_for(
  self,
  address: Addr,
  reserved_for: ReservedFor,
) -> Bool {
  any one in @all { one.includes(address) and one.reserved_for == reserved_for }
}

// None keeps the address for a network other than this one.
internal spec fn Reservations.is_open_to(self, address: Addr, number: NetworkNumber) -> Bool {
  every one in @all { not one.bars(address, number) }
}

internal spec fn Reservations.are_clear_of(self, first: Addr, last: Addr) -> Bool {
  every one in @all { not one.overlaps(first, last) }
}

internal spec fn Reservations.is_lowest_overlapping(
  self,
  lowest: Reservation,
  first: Addr,
  last: Addr,
) -> Bool {
  @all.has(lowest) and lowest.overlaps(first, last) and every one in @all {
    if one.overlaps(first, last) { not is_lower(one.first, lowest.first) }
  }
}

// They're the ones from before, and one more.
internal spec fn Reservations.only_added(self, before: Reservations, added: Reservation) -> Bool {
  @all.has(added)
    and not before.all.has(added)
    and (every one in before.all { @all.has(one) })
    and every one in @all { one == added or before.all.has(one) }
}

// They're the ones from before, but for one. Adding that one back would give the ones from before.
internal spec fn Reservations.only_removed(
  self,
  before: Reservations,
  removed: Reservation,
) -> Bool {
  before.only_added(self, removed)
}
