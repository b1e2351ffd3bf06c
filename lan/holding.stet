// The holds on addresses that were given up, and the marked call that ends one early.

part of lan

// Returns the holds that haven't ended, in order of address.
pub fn Lan.holds(self, now: Moment) -> List<Hold> {
  claim every hold: Hold { result.has(hold) == @is_holding(hold, now) }
  claim every i in 1..result.size { is_lower(result[i - 1].address, result[i].address) }

  var holds = @freed.filter_map((address, _) => @hold_on(address, now))

  // No two of them tie, so the sort's order is strict.
  prove holds_are_apart(holds)
  holds.sort_with((a, b) => a.address.is_before(b.address))
  holds
}

// Returns the first moment at which a held address is free.
pub fn Lan.end_of(self, hold: Hold) -> Moment {
  // No Moment is later than 2^59 microseconds.
  claim result.micros() == min(hold.freed_at.micros() + @cool_off.micros(), 1 << 59)

  hold.freed_at + @cool_off
}

// Ends the hold on one address, for an urgent reconnection, and returns the hold. The connection's
// other address stays held until it's released too.
pub restricted fn Lan.release_early(edit self, address: Addr, now: Moment) -> Hold fails Refusal {
  weakens "The address can be reassigned before its cool-off ends, so stale routes may reach its next owner."

  claim succeeds == ((old self).owner(address) is none and not (old self).is_free(address, now))
  claim if succeeds {
    (old @freed).get(address) == result and @only_released(old self, address)
  } else {
    identical(self, old self)
  }

  hold = @hold_on(address, now) else fail :not_held(address)
  _ = @freed.swap_remove(address)
  hold
}

// Returns the hold on an address, unless it has ended. This subtracts the times, because that's
// always exact, and `end_of` stops at the last Moment.
fn Lan.hold_on(self, address: Addr, now: Moment) -> Hold? {
  hold = try @freed.get(address)
  if now - hold.freed_at < @cool_off { hold } else { none }
}

// The terms that these claims use.

spec fn Lan.is_holding(self, hold: Hold, now: Moment) -> Bool {
  @freed.get(hold.address) == hold and not @is_free(hold.address, now)
}

spec fn holds_are_apart(listed: [Hold]) -> Bool {
  every i in 0..listed.size {
    every j in 0..i { listed[i].address != listed[j].address }
  }
}

// The address is free at any time, and nothing else has changed.
spec fn Lan.only_released(self, before: Lan, released: Addr) -> Bool {
  @has_settings_of(before)
    and @owner(released) is none
    and @freed_at(released) is none
    and every address: Addr { address == released or @agrees_on(before, address) }
}
