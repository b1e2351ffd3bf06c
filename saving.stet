// A Lan as JSON. A cool-off lasts longer than a process does, so its holds have to be saved.

part of lan

import json { Json }
import time

// No field has a default, since a file that had lost its holds would then free them all.
data SavedLan {
  ipv4_prefix: Text,
  ipv6_prefix: Text,
  cool_off_seconds: time.Seconds,
  assignments: List<Assignment>,
  holds: List<Hold>,
}

pub Lan is Json

pub Lan is StandIn {
  fn stand_in(self) -> SavedLan {
    SavedLan {
      ipv4_prefix: "{@prefixes.ipv4}",
      ipv6_prefix: "{@prefixes.ipv6}",
      cool_off_seconds: @cool_off,
      assignments: @assignments(),
      holds: @freed.values(),
    }
  }

  rejection = "must have valid prefixes and a cool-off of 0 or more, and list each address once, as the LAN would assign it"

  fn from_stand_in(take saved: SavedLan) -> Lan? {
    prefixes = Prefixes.parse(saved.ipv4_prefix, saved.ipv6_prefix) catch _ { return none }
    var lan = Lan.new(prefixes, saved.cool_off_seconds) catch _ { return none }

    // There are no holds yet, so any time will do.
    for assignment in saved.assignments {
      made = lan.assign_exactly(assignment.connection, assignment.ipv4, Moment.epoch()) catch _ {
        return none
      }

      if made != assignment { return none }
    }

    for hold in saved.holds {
      if lan.assigned.has(hold.address) or lan.freed.has(hold.address) { return none }
      if not prefixes.is_ipv4_host(hold.address)
          and prefixes.encode(hold.connection) != hold.address {
        return none
      }

      lan.freed[hold.address] = hold
    }

    lan
  }
}
