// A Lan as JSON. A cool-off lasts longer than a process does, so its holds have to be saved.

part of lan

import format { Levels, Reader }
import json { Json }
import time

// No field has a default, since a file that had lost its holds would then free them all. Only the
// reservations may be left out, as they are in older files, and when there are none.
internal data SavedLan {
  ipv4_prefix: Text,
  ipv6_prefix: Text,
  cool_off_seconds: time.Seconds,
  assignments: List<Entry>,
  holds: List<Hold>,
  reservations: List<Reservation>?,
}

// Older files have no `made_at` or `reservations`. A null isn't taken for that, since no version
// writes one.
Entry is Json { null_is_none = false }
pub SavedLan is Json { null_is_none = false }

// This is written by hand so that no loader can skip a field, which the next save would lose.
pub Lan is Json {
  fn put_to(self, edit out: json.Out, depth: Levels) { @stand_in().put_to(edit out, depth) }

  fn get_from<I: Reader of json.In>(edit input: I, _: Levels) -> Lan? {
    saved = try input.own(own => read_whole(edit own))
    input.read_or_unfit(Lan.from_stand_in(saved), Lan.rejection)
  }
}

const not_whole =
  "has an unknown field or an oddly written value, and json.decode_strict says where"

// The caller's loader reads first, since only its error can say where and why. A strict one then
// reads the same text from a copy of the input. Taking the text from the input itself would have
// `decode_strict` refuse a file of over 1 GiB.
fn read_whole(edit input: json.In) -> SavedLan? {
  var ahead = copy input
  saved = try json.get<SavedLan>(edit input)
  if ahead.json(text => json.decode_strict<SavedLan>(text) catch _ { none }) is none {
    return input.read_or_unfit<SavedLan>(none, not_whole)
  }

  saved
}

pub Lan is StandIn {
  fn stand_in(self) -> SavedLan {
    claim result.describes(self) and result.is_valid_under(@prefixes)

    proof prefix_reads_back(@prefixes.ipv4)
    proof prefix_reads_back(@prefixes.ipv6)
    SavedLan {
      ipv4_prefix: "{@prefixes.ipv4}",
      ipv6_prefix: "{@prefixes.ipv6}",
      cool_off_seconds: @cool_off,
      assignments: @entries(),
      holds: @freed.values(),
      reservations: if @reserved.all.is_empty() { none } else { @reservations() },
    }
  }

  rejection = "must have valid prefixes and a cool-off of 0 or more, and list each address once, as the LAN would assign it, with only reservations that it could have made"

  fn from_stand_in(take saved: SavedLan) -> Lan? {
    claim if result is some(lan) { saved.describes(lan) and saved.is_valid_under(lan.prefixes) }
    claim every named: Prefixes {
      if saved.names(named) and saved.is_valid_under(named) { result is not none }
    }

    prefixes = Prefixes.parse(saved.ipv4_prefix, saved.ipv6_prefix) catch _ { return none }
    var lan = Lan.new(prefixes, saved.cool_off_seconds) catch _ { return none }
    if not lan.load_assignments(saved.assignments) or not lan.load_holds(saved.holds) {
      return none
    }

    if saved.reservations is some(listed) and not lan.load_reservations(listed) { return none }
    lan
  }
}

// Returns false if the LAN couldn't have made all of these.
fn Lan.load_assignments(edit self, listed: [Entry]) -> Bool {
  proved require @assigned.is_empty() and @freed.is_empty() and @reserved.all.is_empty()
  claim result == (are_apart(listed) and every entry in listed { fits(@prefixes, entry) })
  claim @has_settings_of(old self) and @freed.is_empty() and @reserved.all.is_empty()
  claim if result { @has_entries(listed) }

  for at, entry in listed {
    invariant @has_entries(listed[..at]) and are_apart(listed[..at])

    if @assigned.has(entry.ipv4) or @assigned.has(entry.ipv6) { return false }
    if not @prefixes.is_ipv4_host(entry.ipv4) or @prefixes.encode(entry.connection) != entry.ipv6 {
      return false
    }

    @assigned[entry.ipv4] = entry
    @assigned[entry.ipv6] = entry
  }

  true
}

// Returns false if the LAN couldn't have all of these beside its assignments.
fn Lan.load_holds(edit self, listed: [Hold]) -> Bool {
  proved require @freed.is_empty()
  claim result
    == (holds_are_apart(listed) and every hold in listed {
      was_assignable(@prefixes, hold) and not @assigned.has(hold.address)
    })

  claim @has_settings_of(old self)
    and identical(@assigned, old @assigned)
    and identical(@reserved, old @reserved)
  claim if result { @has_holds(listed) }

  for at, hold in listed {
    invariant @has_holds(listed[..at]) and holds_are_apart(listed[..at])

    if @assigned.has(hold.address) or @freed.has(hold.address) { return false }
    if not @prefixes.is_ipv4_host(hold.address)
        and @prefixes.encode(hold.connection) != hold.address {
      return false
    }

    @freed[hold.address] = hold
  }

  true
}

// Returns false if the LAN couldn't have made all of these beside its assignments. Calling
// `reserve` for each would go through all the assignments each time.
fn Lan.load_reservations(edit self, listed: [Reservation]) -> Bool {
  claim result
    == (could_be_made(listed) and every reservation in listed {
      is_inside(@prefixes, reservation) and @has_nobody_barred_by(reservation)
    })

  claim @has_settings_of(old self)
    and identical(@assigned, old @assigned)
    and identical(@freed, old @freed)
  claim if result { @reserved.has_exactly(listed) }

  if not listed.all(r => @prefixes.is_ipv4_host(r.first) and @prefixes.is_ipv4_host(r.last)) {
    return false
  }

  reserved = Reservations.of(listed) else return false
  if @assigned.any(
    (address, entry) => reserved.barring(address, entry.connection.number) is not none
  ) {
    return false
  }

  @reserved = reserved
  true
}

pub proof fn loading_undoes_saving(lan: Lan) {
  claim Lan.from_stand_in(lan.stand_in()) == lan

  spec saved = lan.stand_in()
  if Lan.from_stand_in(saved) is some(loaded) { a_file_describes_one_lan(saved, lan, loaded) }
}

proof fn a_file_describes_one_lan(saved: SavedLan, a: Lan, b: Lan) {
  require saved.describes(a), saved.describes(b)
  claim a == b

  prove every address, entry in a.assigned { b.assigned.get(address) == entry }
  prove every address, entry in b.assigned { a.assigned.get(address) == entry }
  prove a.assigned == b.assigned
  prove every address, hold in a.freed { b.freed.get(address) == hold }
  prove every address, hold in b.freed { a.freed.get(address) == hold }
  prove a.freed == b.freed

  same_members_sorted(a.reserved.all, b.reserved.all, (x, y) => is_lower(x.first, y.first))
}

// The terms that these claims use.

// The Lan has the file's settings, assignments, holds and reservations, and no others.
spec fn SavedLan.describes(self, lan: Lan) -> Bool {
  @names(lan.prefixes)
    and @cool_off_seconds == lan.cool_off
    and lan.has_entries(@assignments)
    and lan.has_holds(@holds)
    and if @reservations is some(listed) {
      lan.reserved.has_exactly(listed)
    } else {
      lan.reserved.all.is_empty()
    }
}

spec fn SavedLan.names(self, prefixes: Prefixes) -> Bool {
  addr.parse_net(@ipv4_prefix) == prefixes.ipv4 and addr.parse_net(@ipv6_prefix) == prefixes.ipv6
}

spec fn Lan.has_holds(self, listed: [Hold]) -> Bool {
  (every hold in listed { @freed.get(hold.address) == hold })
    and every _, hold in @freed { listed.has(hold) }
}

// The file lists each address once, as a LAN with these prefixes would assign it, and that LAN
// could have made its reservations.
spec fn SavedLan.is_valid_under(self, prefixes: Prefixes) -> Bool {
  @cool_off_seconds >= 0s
    and are_apart(@assignments)
    and holds_are_apart(@holds)
    and (every entry in @assignments { fits(prefixes, entry) })
    and (if @reservations is some(listed) {
      could_be_made(listed) and every reservation in listed {
        is_inside(prefixes, reservation) and every entry in @assignments {
          not reservation.bars(entry.ipv4, entry.connection.number)
        }
      }
    })
    and every hold in @holds {
      was_assignable(prefixes, hold) and every other in @assignments {
        hold.address != other.ipv4 and hold.address != other.ipv6
      }
    }
}
