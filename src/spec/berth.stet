// Which week's window a slot is, and which one a ship makes, as the claims state it.
part of berth

// Weeks run from Monday to Sunday, and 1970 began on a Thursday.
pub spec fn week_number(minutes: Int) -> Int {
  (minutes + 3 * minutes_per_day).floor_div(minutes_per_week)
}

spec fn minute_of_week(minutes: Int) -> Int {
  (minutes + 3 * minutes_per_day).floor_mod(minutes_per_week)
}

// Whether the slot is this window, in some week.
pub spec fn Window.has(self, slot: Slot) -> Bool {
  minute_of_week(slot.opens) == @opens
    and minute_of_week(slot.closes) == @closes
    and 0 <= slot.closes - slot.opens < minutes_per_week
}

// Whether a ship that's ready then is in time for this slot, but not for the one a week earlier.
spec fn Slot.is_first_from(self, ready: Moment, clock: Zone) -> Bool {
  not comes_before(clock, @opens, ready) and comes_before(clock, @opens - minutes_per_week, ready)
}

// Whether a ship that leaves and is ready at these times makes the window that opens then. She does
// if she's in time, or would have been had the clock stayed as it was when she left.
spec fn is_made(clock: Zone, opens: Int, left: Moment, ready: Moment) -> Bool {
  shown = ready.micros() + clock.offset_at(left).seconds * 1_000_000
  not comes_before(clock, opens, ready)
    or (not comes_before(clock, opens, left) and shown <= opens * 60_000_000)
}

// Whether she makes this slot, but not the one a week earlier.
pub spec fn Slot.is_first_made(self, left: Moment, ready: Moment, clock: Zone) -> Bool {
  is_made(clock, @opens, left, ready) and not is_made(clock, @opens - minutes_per_week, left, ready)
}
