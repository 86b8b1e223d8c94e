// Weekly berth windows, and how a port's clock relates to real time.
import time
import zone { Zone }

pub const minutes_per_day = 24 * 60
pub const minutes_per_week = 7 * minutes_per_day
pub const weekday_names: [Str; 7] = ["Mon", "Tue", "Wed", "Thu", "Fri", "Sat", "Sun"]

// Minutes since Monday 00:00 on a port's clock.
pub type MinuteOfWeek = Int where 0 <= it < minutes_per_week

// When a service has the berth each week. It may run over the weekend, as Sat to Tue does.
pub data Window { opens: MinuteOfWeek, closes: MinuteOfWeek }

// One week's window, in minutes since 1970-01-01 00:00 on the port's clock.
pub data Slot { opens: Int, closes: Int }

// The real times at which a ship berths and leaves.
pub data Stay { arrival: Moment, departure: Moment } where arrival <= departure

pub data PastCalendar {}

// No clock is this far from UTC.
const beyond_any_offset = 8 * 24h

// Whether the clock shows this time or a later one. Each side of the date line has its own offset.
pub spec fn has_reached(clock: Zone, minutes: Int, at: Moment) -> Bool {
  at.micros() + clock.offset_at(at).seconds * 1_000_000 >= minutes * 60_000_000
}

// Whether `at` is the real time that a berth time means: the first at which the clock reaches it.
pub spec fn means(clock: Zone, minutes: Int, at: Moment) -> Bool {
  has_reached(clock, minutes, at) and every earlier: Moment {
    if earlier < at { not has_reached(clock, minutes, earlier) }
  }
}

// Weeks run from Monday to Sunday, and 1970 began on a Thursday.
pub spec fn week_number(minutes: Int) -> Int {
  (minutes + 3 * minutes_per_day).floor_div(minutes_per_week)
}

spec fn minute_of_week(minutes: Int) -> Int {
  (minutes + 3 * minutes_per_day).floor_mod(minutes_per_week)
}

// Whether the slot is this window, in some week.
pub spec fn Window.has(self, slot: Slot) -> Bool {
  minute_of_week(slot.opens) == @opens
    and minute_of_week(slot.closes) == @closes
    and 0 <= slot.closes - slot.opens < minutes_per_week
}

// Whether the time is in the years 0 to 9999.
spec fn is_in_calendar(minutes: Int) -> Bool {
  time.min_millis <= minutes * 60_000 <= time.max_millis
}

// Returns the window in the week, from Monday to Sunday, that has this date.
pub fn Window.in_week_of(self, date: time.Date) -> Slot {
  claim @has(result)
  claim week_number(result.opens) == week_number(date.day_number() * minutes_per_day)

  monday = date.day_number() + 1 - date.weekday()
  opens = monday * minutes_per_day + @opens
  Slot { opens, closes: opens + (@closes - @opens).floor_mod(minutes_per_week) }
}

// Returns the first window that opens at or after `ready`.
fn Window.first_from(self, ready: Moment, clock: Zone) -> Slot {
  claim if succeeds { @has(result) and result.is_first_from(ready, clock) }

  // The clocks may jump into a new week at `ready`, over the opening of the last week's window.
  var slot = @in_week_of(local_date(clock, ready - 1us))
  while slot.stay(clock).arrival < ready {
    invariant @has(slot) and comes_before(clock, slot.opens - minutes_per_week, ready)

    slot = slot.weeks_later(1)
  }

  slot
}

// Returns the first window that a ship makes, if she leaves the last port at `left` and is ready
// for this one at `ready`. Clocks that go forward while she's at sea don't cost her the window.
pub fn Window.first_made(self, left: Moment, ready: Moment, clock: Zone) -> Slot {
  require left <= ready
  claim if succeeds { @has(result) and result.is_first_made(left, ready, clock) }

  by_old_clock = ready.micros() + clock.offset_at(left).seconds * 1_000_000
  var slot = @first_from(left, clock)
  while slot.stay(clock).arrival < ready and slot.opens * 1m.micros() < by_old_clock {
    slot = slot.weeks_later(1)
  }

  slot
}

// Whether a ship that's ready then is in time for this slot, but not for the one a week earlier.
spec fn Slot.is_first_from(self, ready: Moment, clock: Zone) -> Bool {
  not comes_before(clock, @opens, ready) and comes_before(clock, @opens - minutes_per_week, ready)
}

// Whether a ship that leaves and is ready at these times makes the window that opens then. She does
// if she's in time, or would have been had the clock stayed as it was when she left.
spec fn is_made(clock: Zone, opens: Int, left: Moment, ready: Moment) -> Bool {
  shown = ready.micros() + clock.offset_at(left).seconds * 1_000_000
  not comes_before(clock, opens, ready)
    or (not comes_before(clock, opens, left) and shown <= opens * 60_000_000)
}

// Whether she makes this slot, but not the one a week earlier.
pub spec fn Slot.is_first_made(self, left: Moment, ready: Moment, clock: Zone) -> Bool {
  is_made(clock, @opens, left, ready) and not is_made(clock, @opens - minutes_per_week, left, ready)
}

// Whether the clock reaches this time before `limit`.
pub spec fn comes_before(clock: Zone, minutes: Int, limit: Moment) -> Bool {
  any at: Moment { at < limit and has_reached(clock, minutes, at) }
}

// Unlike `Zone.to_local`, this never clamps a date to the calendar.
fn local_date(clock: Zone, at: Moment) -> time.Date {
  claim if succeeds {
    has_reached(clock, result.day_number() * minutes_per_day, at)
  }

  seconds = at.seconds() + clock.offset_at(at).seconds
  day = time.DayNumber.of(seconds.floor_div(60 * minutes_per_day)) else fail PastCalendar {}
  time.Date.from_day_number(day)
}

pub fn Slot.weeks_later(self, weeks: Int) -> Slot {
  Slot { opens: @opens + weeks * minutes_per_week, closes: @closes + weeks * minutes_per_week }
}

pub fn Slot.stay(self, clock: Zone) -> Stay {
  claim if succeeds {
    means(clock, @opens, result.arrival) and means(clock, @closes, result.departure)
  }

  claim succeeds == (is_in_calendar(@opens) and is_in_calendar(@closes))

  Stay { arrival: first_reaches(clock, @opens), departure: first_reaches(clock, @closes) }
}

// Returns the first moment at which the clock shows this time or a later one. Any other reading of
// a time that the clocks jump over could make a window close before it opens.
fn first_reaches(clock: Zone, minutes: Int) -> Moment {
  claim if succeeds { means(clock, minutes, result) }
  claim succeeds == is_in_calendar(minutes)

  if time.DayNumber.of(minutes.floor_div(minutes_per_day)) is none { fail PastCalendar {} }
  in_utc = Moment.from_seconds(minutes * 60)

  // Each pass tries one stretch of time in which the clocks don't change.
  var since = in_utc - beyond_any_offset
  loop {
    invariant every earlier: Moment {
      if earlier < since { not has_reached(clock, minutes, earlier) }
    }

    reached = max(since, in_utc - clock.offset_at(since).seconds * 1s)
    change = clock.next_change(since) else return reached
    if reached < change { return reached }
    since = change
  }
}

pub spec fn is_on_hour(clock: Zone, at: Moment) -> Bool {
  (at.micros() + clock.offset_at(at).seconds * 1_000_000) % 3_600_000_000 == 0
}

// Whether `hour` is the first whole hour that the clock shows from this time on.
pub spec fn is_next_hour(clock: Zone, micros: Int, hour: Moment) -> Bool {
  micros <= hour.micros() and is_on_hour(clock, hour) and every other: Moment {
    if micros <= other.micros() < hour.micros() { not is_on_hour(clock, other) }
  }
}

// Whether `hour` is the whole hour that's nearest to this time, or the later of two that are as
// near.
pub spec fn is_nearest_hour(clock: Zone, micros: Int, hour: Moment) -> Bool {
  gap = (hour.micros() - micros).abs()
  is_on_hour(clock, hour) and every other: Moment {
    other_gap = (other.micros() - micros).abs()
    if is_on_hour(clock, other) { gap < other_gap or (gap == other_gap and other <= hour) }
  }
}

// Returns the first moment from `at` on at which the clock shows a whole hour.
pub fn next_hour(clock: Zone, at: Moment) -> Moment {
  claim if succeeds { is_next_hour(clock, at.micros(), result) }

  // Each pass tries one stretch of time in which the clocks don't change.
  var since = at
  loop {
    invariant at <= since and every other: Moment {
      if at <= other < since { not is_on_hour(clock, other) }
    }

    if since.ms() > time.max_millis { fail PastCalendar {} }
    shown = since.micros() + clock.offset_at(since).seconds * 1_000_000
    hour = since + (-shown).floor_mod(1h.micros()) * 1us
    change = clock.next_change(since) else return hour
    if hour < change { return hour }
    since = change
  }
}

// Half past goes up. Some clocks change by half an hour, or at a quarter to, so their whole hours
// aren't always an hour apart.
pub fn nearest_hour(clock: Zone, at: Moment) -> Moment {
  claim if succeeds { is_nearest_hour(clock, at.micros(), result) }

  // Each pass looks for an hour before `at` that's nearer still.
  var nearest = next_hour(clock, at)
  loop {
    nearer = next_hour(clock, at - ((nearest - at).abs() - 1us))
    if nearer >= at { return nearest }
    nearest = nearer
  }
}
