// The rules on lateness: how it carries on from call to call, and what the command then writes.
// hourly.tests has those on rounding it.
import ./helpers/changes { Change, Loop, Turn, exception_line, grow, two_loops_with }
import ./helpers/plans { feeder, hourly_nagoya, relief, shuttle }
import ./helpers/schedules { check_knock_on, complaint, end_of_march, lateness_of, march }
import ./helpers/times { moment }
import ./parser
import ./plan { Mistake }
import ./schedule { Schedule }

// There are 24 hours from Tokyo to Nagoya, and 200 nm take 13:20 at 15 kn.
test "lateness carries on until the ship has made it up" {
  late = shuttle + feeder + "delay JF 12 JPTYO by"
  expect lateness_of(2, "{late} 10h40m") == ["12.1 10:40"]
  expect lateness_of(2, "{late} 10h41m") == ["12.1 10:41", "12.2 0:01"]
  expect lateness_of(2, "{late} 24h") == ["12.1 24:00", "12.2 13:20"]
  expect lateness_of(2, "{late} 90h") == ["12.1 90:00", "12.2 79:20", "12.3 60:00", "13.1 8:00"]
  expect lateness_of(2, "{late} 24h\ndelay JF 12 JPNGO by 13h") == ["12.1 24:00", "12.2 13:20"]
  expect lateness_of(2, "{late} 24h\ndelay JF 12 JPNGO by 14h") == ["12.1 24:00", "12.2 14:00"]
  expect lateness_of(2, "{late} 24h\nskip JF 12 JPNGO") == ["12.1 24:00"]
}

// Her three legs need 8.4, 7.0 and 4.8 kn to keep to their windows.
test "a late ship sails at her recovery speed, or faster so as to lose no ground" {
  plan = shuttle + feeder + "delay JF 12 JPTYO by 24h\n"
  expect lateness_of(2, plan.replace("15 kn", "15 kn recover 10 kn"))
    == ["12.1 24:00", "12.2 20:00", "12.3 9:00"]

  thrifty = plan.replace("15 kn", "15 kn recover 6 kn")
  expect lateness_of(2, thrifty)[..4] == ["12.1 24:00", "12.2 24:00", "12.3 24:00", "13.1 8:00"]

  // The limit counts from the next call's window, whatever its own delay.
  expect lateness_of(2, thrifty + "delay JF 12 JPNGO by 5h")[1] == "12.2 24:00"
  expect lateness_of(2, thrifty + "delay JF 12 JPNGO by 25h")[1] == "12.2 25:00"
}

// 200 nm take 28:35 at 7 kn, and the timetable allows 24 hours.
test "a ship that's too slow to lose no ground sails at her top speed" {
  plan = shuttle + feeder + """
    ship G Ginga max 7 kn recover 5 kn
    replace JF 12 with G
    hold JF 12 JPTYO by 10h
    delay JF 12 JPNGO by 5h
    """
  expect lateness_of(3, plan)[0] == "12.2 14:35"
}

test "lateness follows a ship into her discharge-only call, and her replacement doesn't wait" {
  plan = shuttle + relief + "delay TP 1 USLAX by 48h"
  expect lateness_of(0, plan) == ["1.2 48:00", "1.3 22:47"]
  expect lateness_of(2, plan).is_empty()
}

test "a call that isn't made neither takes lateness nor passes on its own" {
  plan = shuttle + feeder + each("skip JF 12 JPNGO\n", "cancel JF 12\n")
  expect lateness_of(2, plan + "delay JF 12 JPNGO by 200h").is_empty()
  expect march(plan + "delay JF 11 JPUKB by 400h").dropped == march(plan).dropped
}

test "a late ship takes a minute between two calls at one port" {
  expect lateness_of(1, shuttle + "skip TP 2 USLAX\ndelay TP 2 JPTYO by 336h")
    == ["2.1 336:00", "4.1 12:01"]
}

test "a leg is judged from the window's end, however late the ship leaves" {
  slow = shuttle + feeder.replace("max 15", "max 8.3")
  expect complaint(slow).starts_with("F would need 8.4 kn for 200 nm")
  expect complaint(slow + "delay JF 11 JPTYO by {each(1, 100)}h") == complaint(slow)
  expect complaint(slow + "delay JF 11 JPNGO by 1h").ends_with("(JF 12)")
}

test "holds can't take a ship past the end of the calendar" {
  var text = each(shuttle + feeder, hourly_nagoya)
  for voyage in 11..2500 {
    for port in ["JPTYO", "JPNGO", "JPUKB"] { text += "hold JF {voyage} {port} by 9999h\n" }
  }

  expect schedule.build(parser.parse(text), moment("2080-01-01T00:00:00Z")) fails Mistake {
    message: "JF runs past the year 9999",
    ..,
  }
}

test "a delay or a hold never refuses a plan, and only puts off its own ship" (
  changes: List<(Loop, Turn, Change)>,
  recovery: units.Speed,
  is_hourly: Bool,
) {
  plans = grow(two_loops_with(recovery, is_hourly), changes, end_of_march)
  for i, (service, turn, change) in changes {
    if change is :delay(stop, _) | :hold(stop, _) {
      // The line may repeat an earlier one, or name a call that isn't there.
      longer = plans[i] + exception_line(service, turn, change)
      _ = parser.parse(longer) catch _ { continue }
      check_knock_on(march(plans[i]), march(longer), (Int(service), turn, Int(stop) + 1))
    }
  }
}

fn times_of(dated: Schedule) -> List<(Moment, Moment)> {
  dated.itineraries.flat_map(
    route => route.visits.map(visit => (visit.call.arrival, visit.call.departure))
  )
}

test "writing down any carried call's lateness as its delay moves nothing" (
  changes: List<(Loop, Turn, Change)>,
  recovery: units.Speed,
  is_hourly: Bool,
) {
  text = grow(two_loops_with(recovery, is_hourly), changes, end_of_march)[changes.size]
  plan = parser.parse(text)
  before = march(text)
  for call in before.itineraries.flat_map(route => route.visits.map(visit => visit.call)) {
    if not call.is_carried() { continue }
    var noted = copy plan
    edit own = noted.exceptions_to_edit(call.service, call.voyage)
    own.delays[call.number] = call.lateness()
    expect times_of(schedule.build(noted, end_of_march)) == times_of(before)
  }
}
