import tzdata
import ./helpers { day, moment }

const sunday = 6 * minutes_per_day

fn los_angeles() -> Zone {
  tzdata.load("America/Los_Angeles") else panic("a known zone")
}

fn stay_in_week(window: Window, date: Str) -> (Moment, Moment) {
  stay = window.in_week_of(day(date)).stay(los_angeles())
  (stay.arrival, stay.departure)
}

test "a window runs over the weekend, and keeps its local times as the clocks change" {
  expect stay_in_week(Window { opens: sunday, closes: 600 }, "2027-03-10")
    == (moment("2027-03-14T00:00:00-08:00"), moment("2027-03-15T10:00:00-07:00"))
}

test "a window that opens in the lost hour opens as the clocks jump" {
  expect stay_in_week(Window { opens: sunday + 150, closes: sunday + 195 }, "2027-03-14")
    == (moment("2027-03-14T03:00:00-07:00"), moment("2027-03-14T03:15:00-07:00"))
}

test "a time in the repeated hour means the first one" {
  expect stay_in_week(Window { opens: sunday + 90, closes: sunday + 120 }, "2027-11-07")
    == (moment("2027-11-07T01:30:00-07:00"), moment("2027-11-07T02:00:00-08:00"))
}

test "a ship makes a window on the dot, and waits a week if it's any later" {
  window = Window { opens: 480, closes: 900 }
  opening = moment("2027-01-04T08:00:00-08:00")
  expect window.first_from(opening, los_angeles()) == window.in_week_of(day("2027-01-04"))
  expect window.first_from(opening + 1us, los_angeles()) == window.in_week_of(day("2027-01-11"))
}

test "a window after the year 9999 is refused" {
  slot = Window { opens: 0, closes: 60 }.in_week_of(day("9999-12-31"))
  expect slot.weeks_later(1).stay(los_angeles()) fails PastCalendar {}
}
