// A Lan as JSON. A cool-off lasts longer than a process does, so its holds have to be saved.

part of lan

import json { Json }
import time

// No field has a default, since a file that had lost its holds would then free them all.
internal data SavedLan {
  ipv4_prefix: Text,
  ipv6_prefix: Text,
  cool_off_seconds: time.Seconds,
  assignments: List<Assignment>,
  holds: List<Hold>,
}

pub SavedLan is Json
pub Lan is Json

pub Lan is StandIn {
  fn stand_in(self) -> SavedLan {
    claim result.describes(self) and result.is_valid_under(@prefixes)

    proof prefix_reads_back(@prefixes.ipv4)
    proof prefix_reads_back(@prefixes.ipv6)
    SavedLan {
      ipv4_prefix: "{@prefixes.ipv4}",
      ipv6_prefix: "{@prefixes.ipv6}",
      cool_off_seconds: @cool_off,
      assignments: @assignments(),
      holds: @freed.values(),
    }
  }

  rejection = "must have valid prefixes and a cool-off of 0 or more, and list each address once, as the LAN would assign it"

  fn from_stand_in(take saved: SavedLan) -> Lan? {
    claim if result is some(lan) { saved.describes(lan) and saved.is_valid_under(lan.prefixes) }
    claim every named: Prefixes {
      if saved.names(named) and saved.is_valid_under(named) { result is not none }
    }

    prefixes = Prefixes.parse(saved.ipv4_prefix, saved.ipv6_prefix) catch _ { return none }
    var lan = Lan.new(prefixes, saved.cool_off_seconds) catch _ { return none }
    if not lan.load_assignments(saved.assignments) or not lan.load_holds(saved.holds) {
      return none
    }

    lan
  }
}

// Returns false if the LAN couldn't have made all of these.
fn Lan.load_assignments(edit self, listed: [Assignment]) -> Bool {
  proved require @assigned.is_empty() and @freed.is_empty()
  claim result == (are_apart(listed) and every assignment in listed { fits(@prefixes, assignment) })
  claim @has_settings_of(old self) and @freed.is_empty()
  claim if result { @has_assignments(listed) }

  // There are no holds yet, so any time will do.
  for at, assignment in listed {
    invariant @has_settings_of(old self) and @freed.is_empty()
    invariant @has_assignments(listed[..at]) and are_apart(listed[..at])

    made = @assign_exactly(assignment.connection, assignment.ipv4, Moment.epoch()) catch _ {
      return false
    }

    if made != assignment { return false }
  }

  true
}

// Returns false if the LAN couldn't have all of these beside its assignments.
fn Lan.load_holds(edit self, listed: [Hold]) -> Bool {
  proved require @freed.is_empty()
  claim result
    == (holds_are_apart(listed) and every hold in listed {
      was_assignable(@prefixes, hold) and not @assigned.has(hold.address)
    })

  claim @has_settings_of(old self) and identical(@assigned, old @assigned)
  claim if result { @has_holds(listed) }

  for at, hold in listed {
    invariant @has_holds(listed[..at]) and holds_are_apart(listed[..at])

    if @assigned.has(hold.address) or @freed.has(hold.address) { return false }
    if not @prefixes.is_ipv4_host(hold.address)
        and @prefixes.encode(hold.connection) != hold.address {
      return false
    }

    @freed[hold.address] = hold
  }

  true
}

pub proof fn loading_undoes_saving(lan: Lan) {
  claim Lan.from_stand_in(lan.stand_in()) == lan

  spec saved = lan.stand_in()
  if Lan.from_stand_in(saved) is some(loaded) { a_file_describes_one_lan(saved, lan, loaded) }
}

proof fn a_file_describes_one_lan(saved: SavedLan, a: Lan, b: Lan) {
  require saved.describes(a), saved.describes(b)
  claim a == b

  prove every address, assignment in a.assigned { b.assigned.get(address) == assignment }
  prove every address, assignment in b.assigned { a.assigned.get(address) == assignment }
  prove a.assigned == b.assigned
  prove every address, hold in a.freed { b.freed.get(address) == hold }
  prove every address, hold in b.freed { a.freed.get(address) == hold }
  prove a.freed == b.freed
}

// The Lan has the file's settings, assignments and holds, and no others.
spec fn SavedLan.describes(self, lan: Lan) -> Bool {
  @names(lan.prefixes)
    and @cool_off_seconds == lan.cool_off
    and lan.has_assignments(@assignments)
    and lan.has_holds(@holds)
}

spec fn SavedLan.names(self, prefixes: Prefixes) -> Bool {
  addr.parse_net(@ipv4_prefix) == prefixes.ipv4 and addr.parse_net(@ipv6_prefix) == prefixes.ipv6
}

spec fn Lan.has_assignments(self, listed: [Assignment]) -> Bool {
  (every assignment in listed { @assigned.get(assignment.ipv4) == assignment })
    and every _, assignment in @assigned { listed.has(assignment) }
}

spec fn Lan.has_holds(self, listed: [Hold]) -> Bool {
  (every hold in listed { @freed.get(hold.address) == hold })
    and every _, hold in @freed { listed.has(hold) }
}

// The file lists each address once, as a LAN with these prefixes would assign it.
spec fn SavedLan.is_valid_under(self, prefixes: Prefixes) -> Bool {
  @cool_off_seconds >= 0s
    and are_apart(@assignments)
    and holds_are_apart(@holds)
    and (every assignment in @assignments { fits(prefixes, assignment) })
    and every hold in @holds {
      was_assignable(prefixes, hold) and every other in @assignments {
        hold.address != other.ipv4 and hold.address != other.ipv6
      }
    }
}

spec fn are_apart(listed: [Assignment]) -> Bool {
  every i in 0..listed.size {
    every j in 0..i {
      listed[i].ipv4 != listed[j].ipv4 and listed[i].ipv6 != listed[j].ipv6
    }
  }
}

spec fn holds_are_apart(listed: [Hold]) -> Bool {
  every i in 0..listed.size {
    every j in 0..i { listed[i].address != listed[j].address }
  }
}
