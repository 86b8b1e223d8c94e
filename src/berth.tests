import tzdata
import zone { Offset }
import ./helpers/times { day, moment }

const sunday = 6 * minutes_per_day

fn los_angeles() -> Zone {
  tzdata.load("America/Los_Angeles") else panic("a known zone")
}

fn stay_in_week(window: Window, date: Str) -> (Moment, Moment) {
  stay = window.in_week_of(day(date)).stay(los_angeles())
  (stay.arrival, stay.departure)
}

test "a window runs over the weekend, and keeps its local times as the clocks change" {
  expect stay_in_week(Window { opens: sunday, closes: 600 }, "2027-03-10")
    == (moment("2027-03-14T00:00:00-08:00"), moment("2027-03-15T10:00:00-07:00"))
}

test "a window that opens in the lost hour opens as the clocks jump" {
  expect stay_in_week(Window { opens: sunday + 150, closes: sunday + 195 }, "2027-03-14")
    == (moment("2027-03-14T03:00:00-07:00"), moment("2027-03-14T03:15:00-07:00"))
}

test "a time in the repeated hour means the first one" {
  expect stay_in_week(Window { opens: sunday + 90, closes: sunday + 120 }, "2027-11-07")
    == (moment("2027-11-07T01:30:00-07:00"), moment("2027-11-07T02:00:00-08:00"))
}

test "a ship makes a window on the dot, and waits a week if it's any later" {
  window = Window { opens: 480, closes: 900 }
  opening = moment("2027-01-04T08:00:00-08:00")
  expect window.first_from(opening, los_angeles()) == window.in_week_of(day("2027-01-04"))
  expect window.first_from(opening + 1us, los_angeles()) == window.in_week_of(day("2027-01-11"))
}

fn opening_made(opens: MinuteOfWeek, left: Str, at_sea: Duration) -> Text {
  window = Window { opens, closes: 0 }
  slot = window.first_made(moment(left), moment(left) + at_sea, los_angeles())
  los_angeles().format("%d %R%:z", slot.stay(los_angeles()).arrival)
}

test "a ship makes a window that she'd have made had the clocks not gone forward" {
  expect opening_made(480, "2027-03-13T08:00:00-08:00", 48h) == "15 08:00-07:00"
  expect opening_made(480, "2027-03-13T08:00:00-08:00", 48h + 1us) == "22 08:00-07:00"
  expect opening_made(480, "2027-03-14T03:00:00-07:00", 29h + 1us) == "22 08:00-07:00"
}

test "a ship keeps the hour that she gains as the clocks go back" {
  expect opening_made(480, "2027-11-06T08:00:00-07:00", 49h) == "08 08:00-08:00"
  expect opening_made(480, "2027-11-06T08:00:00-07:00", 49h + 1us) == "15 08:00-08:00"
}

test "a ship misses a window that opened before she left, though its time comes again" {
  expect opening_made(sunday + 100, "2027-11-07T01:10:00-08:00", 20m) == "14 01:40-08:00"
}

test "a window after the year 9999 is refused" {
  slot = Window { opens: 0, closes: 60 }.in_week_of(day("9999-12-31"))
  expect slot.weeks_later(1).stay(los_angeles()) fails port_clock.PastCalendar {}
}

test "a ship makes Sunday's window as the clocks jump over it into Monday" {
  jump = moment("2027-01-03T23:00:00Z")
  clock = Zone.from_changes(Offset { seconds: 0, name: "winter" }, [
    (jump, Offset { seconds: 3600, name: "summer" }),
  ])
  window = Window { opens: sunday + 23 * 60 + 30, closes: 600 }
  expect window.first_from(jump, clock).stay(clock).arrival == jump
}

// Samoa moved across the date line by leaving out Friday 30 December 2011.
test "a window on a day that never came opens as the next day begins" {
  apia = tzdata.load("Pacific/Apia") else panic("a known zone")
  window = Window { opens: 4 * minutes_per_day + 480, closes: 5 * minutes_per_day + 480 }
  expect window.in_week_of(day("2011-12-28")).stay(apia) == Stay {
    arrival: moment("2011-12-31T00:00:00+14:00"),
    departure: moment("2011-12-31T08:00:00+14:00"),
  }
}
