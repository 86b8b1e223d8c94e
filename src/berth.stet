// Weekly berth windows, and which of them a ship makes.
import time
import zone { Zone }
import ./port_clock { comes_before, first_reaches, is_in_calendar, means, minutes_per_day }

part spec/berth

pub const minutes_per_week = 7 * minutes_per_day
pub const weekday_names: [Str; 7] = ["Mon", "Tue", "Wed", "Thu", "Fri", "Sat", "Sun"]

// Minutes since Monday 00:00 on a port's clock.
pub type MinuteOfWeek = Int where 0 <= it < minutes_per_week

// When a service has the berth each week. It may run over the weekend, as Sat to Tue does.
pub data Window { opens: MinuteOfWeek, closes: MinuteOfWeek }

// One week's window, in minutes since 1970-01-01 00:00 on the port's clock.
pub data Slot { opens: Int, closes: Int }

// The real times at which a ship berths and leaves.
pub data Stay { arrival: Moment, departure: Moment } where arrival <= departure

// Returns the window in the week, from Monday to Sunday, that has this date.
pub fn Window.in_week_of(self, date: time.Date) -> Slot {
  claim @has(result)
  claim week_number(result.opens) == week_number(date.day_number() * minutes_per_day)

  monday = date.day_number() + 1 - date.weekday()
  opens = monday * minutes_per_day + @opens
  Slot { opens, closes: opens + (@closes - @opens).floor_mod(minutes_per_week) }
}

// Returns the first window that opens at or after `ready`.
fn Window.first_from(self, ready: Moment, clock: Zone) -> Slot {
  claim if succeeds { @has(result) and result.is_first_from(ready, clock) }

  // The clocks may jump into a new week at `ready`, over the opening of the last week's window.
  var slot = @in_week_of(port_clock.local_date(clock, ready - 1us))
  while slot.stay(clock).arrival < ready {
    invariant @has(slot) and comes_before(clock, slot.opens - minutes_per_week, ready)

    slot = slot.weeks_later(1)
  }

  slot
}

// Returns the first window that a ship makes, if she leaves the last port at `left` and is ready
// for this one at `ready`. Clocks that go forward while she's at sea don't cost her the window.
pub fn Window.first_made(self, left: Moment, ready: Moment, clock: Zone) -> Slot {
  require left <= ready
  claim if succeeds { @has(result) and result.is_first_made(left, ready, clock) }

  by_old_clock = port_clock.shown_at(clock, left) + (ready - left).micros()
  var slot = @first_from(left, clock)
  while slot.stay(clock).arrival < ready and slot.opens * 1m.micros() < by_old_clock {
    slot = slot.weeks_later(1)
  }

  slot
}

pub fn Slot.weeks_later(self, weeks: Int) -> Slot {
  Slot { opens: @opens + weeks * minutes_per_week, closes: @closes + weeks * minutes_per_week }
}

pub fn Slot.stay(self, clock: Zone) -> Stay {
  claim if succeeds {
    means(clock, @opens, result.arrival) and means(clock, @closes, result.departure)
  }

  claim succeeds == (is_in_calendar(@opens) and is_in_calendar(@closes))

  Stay { arrival: first_reaches(clock, @opens), departure: first_reaches(clock, @closes) }
}
