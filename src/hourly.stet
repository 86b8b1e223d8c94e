// Rounding to the whole hours of a port's clock, for a port that books a late ship in on the hour.
import time
import zone { Zone }
import ./port_clock { PastCalendar }

part spec/hourly

// Returns the first moment from `at` on at which the clock shows a whole hour.
pub fn next_hour(clock: Zone, at: Moment) -> Moment {
  claim if succeeds { is_next_hour(clock, at.micros(), result) }

  // Each pass tries one stretch of time in which the clocks don't change.
  var since = at
  loop {
    invariant at <= since and every other: Moment {
      if at <= other < since { not is_on_hour(clock, other) }
    }

    if since.ms() > time.max_millis { fail PastCalendar {} }
    shown = port_clock.shown_at(clock, since)
    hour = since + (-shown).floor_mod(1h.micros()) * 1us
    change = clock.next_change(since) else return hour
    if hour < change { return hour }
    since = change
  }
}

// Half past goes up. Some clocks change by half an hour, or at a quarter to, so their whole hours
// aren't always an hour apart.
pub fn nearest_hour(clock: Zone, at: Moment) -> Moment {
  claim if succeeds { is_nearest_hour(clock, at.micros(), result) }

  // Each pass looks for an hour before `at` that's nearer still.
  var nearest = next_hour(clock, at)
  loop {
    nearer = next_hour(clock, at - ((nearest - at).abs() - 1us))
    if nearer >= at { return nearest }
    nearest = nearer
  }
}
