// Weekly berth windows, and how a port's clock relates to real time.
import time
import zone { LocalTime, Zone }

pub const minutes_per_day = 24 * 60
pub const minutes_per_week = 7 * minutes_per_day
pub const weekday_names: [Str; 7] = ["Mon", "Tue", "Wed", "Thu", "Fri", "Sat", "Sun"]

// Minutes since Monday 00:00 on a port's clock.
pub type MinuteOfWeek = Int where 0 <= it < minutes_per_week

// When a service has the berth each week. It may run over the weekend, as Sat to Tue does.
pub data Window { opens: MinuteOfWeek, closes: MinuteOfWeek }

// One week's window, in minutes since 1970-01-01 00:00 on the port's clock.
pub data Slot { opens: Int, closes: Int }

// The real times at which a ship berths and leaves.
pub data Stay { arrival: Moment, departure: Moment } where arrival <= departure

pub data PastCalendar {}

// Returns the window in the week, from Monday to Sunday, that has this date.
pub fn Window.in_week_of(self, date: time.Date) -> Slot {
  opens = date.monday().day_number() * minutes_per_day + @opens
  Slot { opens, closes: opens + (@closes - @opens).floor_mod(minutes_per_week) }
}

// Returns the first window that opens at or after `ready`.
pub fn Window.first_from(self, ready: Moment, clock: Zone) -> Slot {
  var slot = @in_week_of(clock.to_local(ready).date)
  while slot.stay(clock).arrival < ready { slot = slot.weeks_later(1) }
  slot
}

pub fn Slot.weeks_later(self, weeks: Int) -> Slot {
  Slot { opens: @opens + weeks * minutes_per_week, closes: @closes + weeks * minutes_per_week }
}

pub fn Slot.stay(self, clock: Zone) -> Stay {
  Stay { arrival: first_reaches(clock, @opens), departure: first_reaches(clock, @closes) }
}

// Returns the first moment at which the clock shows this time or a later one. Any other reading of
// a time that the clocks jump over could make a window close before it opens.
fn first_reaches(clock: Zone, minutes: Int) -> Moment {
  day = time.DayNumber.of(minutes.floor_div(minutes_per_day)) else fail PastCalendar {}
  date = time.Date.from_day_number(day)
  time_of_day = time.time_of_day(Moment.epoch() + minutes.floor_mod(minutes_per_day) * 1m)
  match clock.to_moment(LocalTime { date, time: time_of_day }) {
    :unique(moment) | :ambiguous(moment, _) => moment
    :skipped(before_jump, _) => clock.next_change(before_jump) else panic("the clocks jump here")
  }
}
