// Which moments are whole hours on a port's clock, as the claims state it.
part of hourly

pub spec fn is_on_hour(clock: Zone, at: Moment) -> Bool {
  (at.micros() + clock.offset_at(at).seconds * 1_000_000) % 3_600_000_000 == 0
}

// Whether `hour` is the first whole hour that the clock shows from this time on.
pub spec fn is_next_hour(clock: Zone, micros: Int, hour: Moment) -> Bool {
  micros <= hour.micros() and is_on_hour(clock, hour) and every other: Moment {
    if micros <= other.micros() < hour.micros() { not is_on_hour(clock, other) }
  }
}

// Whether `hour` is the whole hour that's nearest to this time, or the later of two that are as
// near.
pub spec fn is_nearest_hour(clock: Zone, micros: Int, hour: Moment) -> Bool {
  gap = (hour.micros() - micros).abs()
  is_on_hour(clock, hour) and every other: Moment {
    other_gap = (other.micros() - micros).abs()
    if is_on_hour(clock, other) { gap < other_gap or (gap == other_gap and other <= hour) }
  }
}
