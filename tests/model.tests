// Compares the package with a plain model, which keeps addresses as text and calls none of its
// code.

import peering { Lan, Reservation, ReservedFor }
import ../helpers { connection, ip, lan_of, restarted }

// The world is small, so that steps often meet the same member or address, and the LAN fills up.
table Member | number: u32 | groups: Str {
  short      | 42          | "0:0:42"
  usual      | 64496       | "0:6:4496"
  longest    | 4294967295  | "42:9496:7295"
}

type SmallIndex = Int where 1 <= it <= 3
type LastByte = Int where 0 <= it <= 8
type Hours = Int where -1 <= it <= 3

const cool_off_hours = 3

type Step =
  | assign(Member)
  | assign_exactly(Member, SmallIndex, LastByte)
  | leave(Member)
  | disconnect(Member, SmallIndex)
  | move(Member, SmallIndex, Member)
  | release_ipv4(LastByte)
  | release_ipv6(Member, SmallIndex)
  | reserve(LastByte, LastByte, Member?)
  | lift(LastByte)
  | wait(Hours)
  | restart

// One stretch of time in which a connection had an address. None is ever removed.
data Tenancy {
  address: Text,
  member: Member,
  index: Int,
  made: Int,
  ended: Int? = none,
  is_superseded: Bool = false,
}

// A reservation, which the model keeps under each of its addresses.
data Range { first: Int, last: Int, member: Member? }

type Model { hour: Int = 0, tenancies: List<Tenancy> = [], ranges: Map<Int, Range> = Map() }

fn ipv4(last_byte: Int) -> Text { "192.0.2.{last_byte}" }
fn ipv6(member: Member, index: Int) -> Text { "2001:db8:0:0:{member.groups}:{index}" }

fn Model.describe(self, address: Str) -> Text {
  tenancy =
    @tenancies.first_where(t => t.address == address and not t.is_superseded) else return "free"
  who = "{tenancy.member.number} {tenancy.index}"
  ended = tenancy.ended else return "assigned to {who}"
  end = ended + cool_off_hours
  if @hour < end { "held from {who} until {end}" } else { "free" }
}

fn Model.is_free(self, address: Str) -> Bool { @describe(address) == "free" }

fn Model.reservation_of(self, last_byte: Int) -> Text {
  range = @ranges.get(last_byte) else return "none"
  who = if range.member is some(member) { "{member.number}" } else { "nobody" }
  "{ipv4(range.first)} to {ipv4(range.last)} for {who}"
}

fn Model.status_of(self, address: Str) -> Text {
  for last_byte, _ in @ranges {
    if address == ipv4(last_byte) and @is_free(address) {
      return "reserved {@reservation_of(last_byte)}"
    }
  }

  @describe(address)
}

fn Model.supersede(edit self, address: Str) {
  for edit tenancy in @tenancies {
    if tenancy.address == address { tenancy.is_superseded = true }
  }
}

fn Model.connect(edit self, member: Member, index: Int, last_byte: Int) -> Bool {
  addresses = [ipv4(last_byte), ipv6(member, index)]
  if last_byte is not 1..=6 or not addresses.all(address => @is_free(address)) { return false }
  if @is_kept_from(member, last_byte) { return false }
  for address in addresses { @give(address, member, index) }
  true
}

fn Model.is_kept_from(self, member: Member, last_byte: Int) -> Bool {
  @ranges.get(last_byte) is some(range) and range.member is some(other) and other != member
}

fn Model.give(edit self, address: Str, member: Member, index: Int) {
  @supersede(address)
  @tenancies.push(Tenancy { address, member, index, made: @hour })
}

fn Model.lowest_free_index(self, member: Member) -> Int {
  var index = 1
  while not @is_free(ipv6(member, index)) { index += 1 }
  index
}

fn Model.assign(edit self, member: Member) -> Bool {
  index = @lowest_free_index(member)
  for last_byte in 1..=6 {
    is_its_own = @ranges.get(last_byte) is some(range) and range.member == member
    if is_its_own and @connect(member, index, last_byte) { return true }
  }

  for last_byte in 1..=6 {
    if not @ranges.has(last_byte) and @connect(member, index, last_byte) { return true }
  }

  false
}

fn Model.reserve(edit self, first: Int, last: Int, member: Member?) -> Bool {
  if not 1 <= first <= last <= 6 { return false }
  for last_byte in first..=last {
    is_taken =
      @tenancies.any(t => t.address == ipv4(last_byte) and t.ended is none and t.member != member)
    if @ranges.has(last_byte) or (member is not none and is_taken) { return false }
  }

  for last_byte in first..=last { @ranges[last_byte] = Range { first, last, member } }
  true
}

fn Model.lift(edit self, last_byte: Int) -> Bool {
  lifted = @ranges.get(last_byte) else return false
  @ranges.retain((_, range) => range != lifted)
  true
}

fn Model.end(edit self, matches: fn(Tenancy) -> Bool) -> Bool {
  if @tenancies.any(t => t.ended is none and matches(t) and @hour < t.made) { return false }

  var has_ended = false
  for edit tenancy in @tenancies {
    if tenancy.ended is none and matches(tenancy) {
      tenancy.ended = @hour
      has_ended = true
    }
  }

  has_ended
}

fn Model.move(edit self, from: Member, index: Int, to: Member) -> Bool {
  for last_byte in 1..=6 {
    if @describe(ipv4(last_byte)) != "assigned to {from.number} {index}" { continue }
    if to == from or @is_kept_from(to, last_byte) { return false }
    if not @end(t => t.member == from and t.index == index) { return false }

    new_index = @lowest_free_index(to)
    @give(ipv4(last_byte), to, new_index)
    @give(ipv6(to, new_index), to, new_index)
    return true
  }

  false
}

fn Model.release(edit self, address: Str) -> Bool {
  if not @describe(address).starts_with("held") { return false }
  @supersede(address)
  true
}

// Returns false if the step is refused.
fn Model.perform(edit self, step: Step) -> Bool {
  match step {
    :assign(member) => @assign(member)
    :assign_exactly(member, index, last_byte) => @connect(member, index, last_byte)
    :leave(member) => @end(t => t.member == member)
    :disconnect(member, index) => @end(t => t.member == member and t.index == index)
    :move(from, index, to) => @move(from, index, to)
    :release_ipv4(last_byte) => @release(ipv4(last_byte))
    :release_ipv6(member, index) => @release(ipv6(member, index))
    :reserve(first, last, member) => @reserve(first, last, member)
    :lift(last_byte) => @lift(last_byte)
    :wait(hours) => {
      @hour += hours
      true
    }
    :restart => true
  }
}

fn perform(edit lan: Lan, step: Step, now: Moment) {
  match step {
    :assign(member) => _ = lan.assign(member.number, now)
    :assign_exactly(member, index, last_byte) => {
      _ = lan.assign_exactly(connection(member.number, index), ip(ipv4(last_byte)), now)
    }
    :leave(member) => _ = lan.leave(member.number, now)
    :disconnect(member, index) => _ = lan.disconnect(connection(member.number, index), now)
    :move(from, index, to) => _ = lan.move(connection(from.number, index), to.number, now)
    :release_ipv4(last_byte) => _ = lan.release_early(ip(ipv4(last_byte)), now)
    :release_ipv6(member, index) => _ = lan.release_early(ip(ipv6(member, index)), now)
    :reserve(first, last, member) => {
      reserved_for: ReservedFor = if member is some(m) { :network(m.number) } else { :no_network }
      _ = lan.reserve(ip(ipv4(first)), ip(ipv4(last)), reserved_for, "")
    }
    :lift(last_byte) => _ = lan.lift_reservation(ip(ipv4(last_byte)))
    :wait(_) => {}
    :restart => lan = restarted(lan)
  }
}

fn describe_reservation(reservation: Reservation) -> Text {
  who = if reservation.reserved_for is :network(number) { "{number}" } else { "nobody" }
  "{reservation.first} to {reservation.last} for {who}"
}

fn describe(lan: Lan, address: Str, now: Moment) -> Text {
  match lan.status(ip(address), now) {
    :free => "free"
    :unassignable => "unassignable"
    :reserved(reservation) => "reserved {describe_reservation(reservation)}"
    :assigned(made) => "assigned to {made.connection.number} {made.connection.index}"
    :held(hold) => {
      end = (lan.end_of(hold) - Moment.epoch()) / 1h
      "held from {hold.connection.number} {hold.connection.index} until {end}"
    }
  }
}

test "a Lan agrees with the model after every step" (steps: List<Step>) {
  var lan = lan_of("192.0.2.0/29", with_cool_off: cool_off_hours * 1h)
  var model = Model {}
  for step in steps {
    is_allowed = model.perform(step)
    now = Moment.epoch() + model.hour * 1h
    succeeded = {
      perform(edit lan, step, now)
      true
    } catch _ {
      false
    }

    expect succeeded == is_allowed

    var assigned = 0, held = 0
    for address in Set.of(model.tenancies.map(t => t.address)) {
      expected = model.status_of(address)
      expect describe(lan, address, now) == expected
      assigned += Int(expected.starts_with("assigned"))
      held += Int(expected.starts_with("held"))
    }

    expect 2 * lan.assignments().size == assigned and lan.holds(now).size == held
    expect lan.assignments().map(made => "{made.ipv4}")
      == model.tenancies.filter(t => t.ended is none and t.address.has('.')).map(t => t.address)

    var listed = List<Text>()
    for last_byte in 1..=6 {
      address = ipv4(last_byte)
      expected = model.reservation_of(last_byte)
      expect describe(lan, address, now) == model.status_of(address)
      expect (lan.reservation_of(ip(address)).map(describe_reservation) else "none") == expected
      if expected != "none" { listed.push_unique(expected) }
    }

    expect lan.reservations().map(describe_reservation) == listed
  }
}
