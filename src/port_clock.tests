import tzdata
import zone { LocalTime }
import ./helpers/times { moment }

fn by_library(clock: Zone, minutes: Int) -> Moment {
  in_utc = Moment.from_seconds(minutes * 60)
  match clock.to_moment(LocalTime { date: time.date(in_utc), time: time.time_of_day(in_utc) }) {
    :unique(first) | :ambiguous(first, _) => first
    :skipped(before_jump, _) => clock.next_change(before_jump) else panic("the clocks jump here")
  }
}

test "every real change of clocks is in whole minutes, and is read as the library reads it" {
  set_time_limit(120s)
  (start, end) = (moment("1973-01-01T00:00:00Z"), moment("2040-01-01T00:00:00Z"))
  for name in tzdata.names() {
    clock = tzdata.load(name) else panic("a known zone")
    var since = start
    expect clock.offset_at(since).seconds % 60 == 0
    while clock.next_change(since) is some(change) and change < end {
      for side in [since, change] {
        shown = change.seconds() + clock.offset_at(side).seconds
        expect change.seconds() % 60 == 0 and shown % 60 == 0
        for minutes in shown / 60 - 1..=shown / 60 {
          expect first_reaches(clock, minutes) == by_library(clock, minutes)
        }
      }

      since = change
    }
  }
}
