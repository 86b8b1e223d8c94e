// How a port's clock relates to real time.
import time
import zone { Zone }

part spec/port_clock

pub const minutes_per_day = 24 * 60

// A time is beyond the years 0 to 9999.
pub data PastCalendar {}

// No clock is this far from UTC.
const beyond_any_offset = 8 * 24h

// Returns what the clock shows at this moment, in microseconds since 1970-01-01 00:00 on that
// clock.
pub fn shown_at(clock: Zone, at: Moment) -> Int {
  at.micros() + clock.offset_at(at).seconds * 1_000_000
}

// Unlike `Zone.to_local`, this never clamps a date to the calendar.
pub fn local_date(clock: Zone, at: Moment) -> time.Date {
  claim if succeeds {
    has_reached(clock, result.day_number() * minutes_per_day, at)
  }

  day = time.DayNumber.of(shown_at(clock, at).floor_div(24h.micros())) else fail PastCalendar {}
  time.Date.from_day_number(day)
}

// Returns the first moment at which the clock shows this time or a later one. Any other reading of
// a time that the clocks jump over could make a window close before it opens.
pub fn first_reaches(clock: Zone, minutes: Int) -> Moment {
  claim if succeeds { means(clock, minutes, result) }
  claim succeeds == is_in_calendar(minutes)

  if time.DayNumber.of(minutes.floor_div(minutes_per_day)) is none { fail PastCalendar {} }
  in_utc = Moment.from_seconds(minutes * 60)

  // Each pass tries one stretch of time in which the clocks don't change.
  var since = in_utc - beyond_any_offset
  loop {
    invariant every earlier: Moment {
      if earlier < since { not has_reached(clock, minutes, earlier) }
    }

    reached = max(since, in_utc - clock.offset_at(since).seconds * 1s)
    change = clock.next_change(since) else return reached
    if reached < change { return reached }
    since = change
  }
}
