// What a time on a port's clock means, as the claims state it.
part of port_clock

// Whether the clock shows this time or a later one. Each side of the date line has its own offset.
pub spec fn has_reached(clock: Zone, minutes: Int, at: Moment) -> Bool {
  at.micros() + clock.offset_at(at).seconds * 1_000_000 >= minutes * 60_000_000
}

// Whether `at` is the real time that a berth time means: the first at which the clock reaches it.
pub spec fn means(clock: Zone, minutes: Int, at: Moment) -> Bool {
  has_reached(clock, minutes, at) and every earlier: Moment {
    if earlier < at { not has_reached(clock, minutes, earlier) }
  }
}

// Whether the clock reaches this time before `limit`.
pub spec fn comes_before(clock: Zone, minutes: Int, limit: Moment) -> Bool {
  any at: Moment { at < limit and has_reached(clock, minutes, at) }
}

// Whether the time is in the years 0 to 9999.
pub spec fn is_in_calendar(minutes: Int) -> Bool {
  time.min_millis <= minutes * 60_000 <= time.max_millis
}
