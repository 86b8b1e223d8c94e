// The rules on lateness: how it carries on from call to call, and what the command then writes.
// hourly.tests has those on rounding it.
import server/scenarios { CommandResult }
import ./helpers/changes { Change, Loop, Turn, exception_line, grow, two_loops_with }
import ./helpers/command { last_row, remarks_of, run_days, with_plan }
import ./helpers/plans {
  example, feeder, hourly_nagoya, pacific_shuttle, recovering_at, relief, shuttle, with_hourly,
}
import ./helpers/schedules { check_knock_on, complaint, end_of_march, lateness_of, march }
import ./helpers/times { moment }
import ./parser
import ./plan { Mistake }
import ./schedule { Schedule }

// There are 24 hours from Tokyo to Nagoya, and 200 nm take 13:20 at 15 kn.
test "lateness carries on until the ship has made it up" {
  late = shuttle + feeder + "delay JF 12 JPTYO by"
  expect lateness_of(2, "{late} 10h40m") == ["12.1 10:40"]
  expect lateness_of(2, "{late} 10h41m") == ["12.1 10:41", "12.2 0:01"]
  expect lateness_of(2, "{late} 24h") == ["12.1 24:00", "12.2 13:20"]
  expect lateness_of(2, "{late} 90h") == ["12.1 90:00", "12.2 79:20", "12.3 60:00", "13.1 8:00"]
  expect lateness_of(2, "{late} 24h\ndelay JF 12 JPNGO by 13h") == ["12.1 24:00", "12.2 13:20"]
  expect lateness_of(2, "{late} 24h\ndelay JF 12 JPNGO by 14h") == ["12.1 24:00", "12.2 14:00"]
  expect lateness_of(2, "{late} 24h\nskip JF 12 JPNGO") == ["12.1 24:00"]
}

// Her three legs need 8.4, 7.0 and 4.8 kn to keep to their windows.
test "a late ship sails at her recovery speed, or faster so as to lose no ground" {
  plan = shuttle + feeder + "delay JF 12 JPTYO by 24h\n"
  expect lateness_of(2, plan.replace("15 kn", "15 kn recover 10 kn"))
    == ["12.1 24:00", "12.2 20:00", "12.3 9:00"]

  thrifty = plan.replace("15 kn", "15 kn recover 6 kn")
  expect lateness_of(2, thrifty)[..4] == ["12.1 24:00", "12.2 24:00", "12.3 24:00", "13.1 8:00"]

  // The limit counts from the next call's window, whatever its own delay.
  expect lateness_of(2, thrifty + "delay JF 12 JPNGO by 5h")[1] == "12.2 24:00"
  expect lateness_of(2, thrifty + "delay JF 12 JPNGO by 25h")[1] == "12.2 25:00"
}

// 200 nm take 28:35 at 7 kn, and the timetable allows 24 hours.
test "a ship that's too slow to lose no ground sails at her top speed" {
  plan = shuttle + feeder + """
    ship G Ginga max 7 kn recover 5 kn
    replace JF 12 with G
    hold JF 12 JPTYO by 10h
    delay JF 12 JPNGO by 5h
    """
  expect lateness_of(3, plan)[0] == "12.2 14:35"
}

test "lateness follows a ship into her discharge-only call, and her replacement doesn't wait" {
  plan = shuttle + relief + "delay TP 1 USLAX by 48h"
  expect lateness_of(0, plan) == ["1.2 48:00", "1.3 22:47"]
  expect lateness_of(2, plan).is_empty()
}

test "a call that isn't made neither takes lateness nor passes on its own" {
  plan = shuttle + feeder + each("skip JF 12 JPNGO\n", "cancel JF 12\n")
  expect lateness_of(2, plan + "delay JF 12 JPNGO by 200h").is_empty()
  expect march(plan + "delay JF 11 JPUKB by 400h").dropped == march(plan).dropped
}

test "a late ship takes a minute between two calls at one port" {
  expect lateness_of(1, shuttle + "skip TP 2 USLAX\ndelay TP 2 JPTYO by 336h")
    == ["2.1 336:00", "4.1 12:01"]
}

test "a leg is judged from the window's end, however late the ship leaves" {
  slow = shuttle + feeder.replace("max 15", "max 8.3")
  expect complaint(slow).starts_with("F would need 8.4 kn for 200 nm")
  expect complaint(slow + "delay JF 11 JPTYO by {each(1, 100)}h") == complaint(slow)
  expect complaint(slow + "delay JF 11 JPNGO by 1h").ends_with("(JF 12)")
}

test "holds can't take a ship past the end of the calendar" {
  var text = each(shuttle + feeder, hourly_nagoya)
  for voyage in 11..2500 {
    for port in ["JPTYO", "JPNGO", "JPUKB"] { text += "hold JF {voyage} {port} by 9999h\n" }
  }

  expect schedule.build(parser.parse(text), moment("2080-01-01T00:00:00Z")) fails Mistake {
    message: "JF runs past the year 9999",
    ..,
  }
}

test "a delay or a hold never refuses a plan, and only puts off its own ship" (
  changes: List<(Loop, Turn, Change)>,
  recovery: units.Speed,
  is_hourly: Bool,
) {
  plans = grow(two_loops_with(recovery, is_hourly), changes, end_of_march)
  for i, (service, turn, change) in changes {
    if change is :delay(stop, _) | :hold(stop, _) {
      // The line may repeat an earlier one, or name a call that isn't there.
      longer = plans[i] + exception_line(service, turn, change)
      _ = parser.parse(longer) catch _ { continue }
      check_knock_on(march(plans[i]), march(longer), (Int(service), turn, Int(stop) + 1))
    }
  }
}

fn times_of(dated: Schedule) -> List<(Moment, Moment)> {
  dated.itineraries.flat_map(
    route => route.visits.map(visit => (visit.call.arrival, visit.call.departure))
  )
}

test "writing down any carried call's lateness as its delay moves nothing" (
  changes: List<(Loop, Turn, Change)>,
  recovery: units.Speed,
  is_hourly: Bool,
) {
  text = grow(two_loops_with(recovery, is_hourly), changes, end_of_march)[changes.size]
  plan = parser.parse(text)
  before = march(text)
  for call in before.itineraries.flat_map(route => route.visits.map(visit => visit.call)) {
    if not call.is_carried() { continue }
    var noted = copy plan
    edit own = noted.exceptions_to_edit(call.service, call.voyage)
    own.delays[call.number] = call.lateness()
    expect times_of(schedule.build(noted, end_of_march)) == times_of(before)
  }
}

test "a carried call names its cause, and is counted if it's in the period" with scenarios {
  with_plan(pacific_shuttle + "delay TP 101 USLAX by 96h", () => {
    expect run_days("03-01", "04-30") == CommandResult {
      stdout: "Wrote 24 calls (0 skipped or canceled) and 46 port-to-port sailings.\n"
        + "Lateness carries on to 2 calls, by up to 75:50 hours.\n",
    }

    expect remarks_of("A") == [
      "101.2 96:00 hours late",
      "101.3 75:50 hours late from TP 101 USLAX",
      "105.1 19:40 hours late from TP 101 USLAX",
    ]

    // Oakland was due on the 16th, and is now on the 19th.
    expect run_days("03-16", "03-18").stdout.lines().size == 1
    expect run_days("03-29", "03-31").stdout.ends_with("to 1 call, by up to 19:40 hours.\n")
    expect remarks_of("A") == ["105.1 19:40 hours late from TP 101 USLAX"]
  })
}

test "a hold adds to a delay, and a delay that isn't overtaken is a new cause" with scenarios {
  plan = recovering_at("20") + """
    delay TP 101 USLAX by 60h
    hold TP 101 USLAX by 36h
    delay TP 101 USOAK by 6h
    delay TP 105 JPTYO by 70h
    """
  with_plan(plan, () => {
    expect run_days("03-01", "04-30") == CommandResult {
      stdout: "Wrote 24 calls (0 skipped or canceled) and 46 port-to-port sailings.\n"
        + "Lateness carries on to 3 calls, by up to 77:30 hours.\n",
    }

    expect remarks_of("A") == [
      "101.2 60:00 hours late; held 36:00 hours",
      "101.3 77:30 hours late from TP 101 USLAX",
      "105.1 70:00 hours late",
      "105.2 46:30 hours late from TP 105 JPTYO",
      "105.3 28:00 hours late from TP 105 JPTYO",
    ]
  })
}

test "a held ship sails faster than her recovery speed, to lose no more ground" with scenarios {
  plan = recovering_at("14")
  with_plan(plan + "hold TP 101 JPTYO by 30h", () => {
    expect run_days("03-02", "03-14") == CommandResult {
      stdout: "Wrote 3 calls (0 skipped or canceled) and 4 port-to-port sailings.\n"
        + "Lateness carries on to 1 call, by up to 30:00 hours.\n",
    }

    expect last_row("ships/A").ends_with(",4850,18.2,30:00 hours late from TP 101 JPTYO")
  })
}

// Tern is too slow for the timetable, so only the delay at B gets the leg accepted.
test "a ship that can't hold her ground sails at her top speed" with scenarios {
  plan = """
    port A A UTC cutoff 12h
    port B B UTC cutoff 12h
    ship H Heron max 18 kn
    ship T Tern max 10 kn recover 8 kn
    service N North starts 2027-03-01 voyage 1
      ships H
      call A Mon 08:00 to Mon 18:00 then 240 nm at 15 kn
      call B Tue 10:00 to Tue 20:00 then 240 nm at 15 kn
    replace N 1 with T
    delay N 1 A by 10h
    delay N 1 B by 12h
    """
  with_plan(plan, () => {
    expect run_days("03-01", "03-07") == CommandResult {
      stdout: "Wrote 2 calls (0 skipped or canceled) and 2 port-to-port sailings.\n"
        + "Lateness carries on to 1 call, by up to 18:00 hours.\n",
    }

    expect last_row("ships/T").contains(",240,10.0,")
  })
}

test "writing down a ship's lateness as a delay leaves her just as late" with scenarios {
  plan = with_hourly(recovering_at("16"), ["USOAK"]) + "delay TP 101 JPTYO by 24h\n"
  with_plan(plan + "delay TP 101 USLAX by 24h", () => {
    expect run_days("03-01", "03-31") == CommandResult {
      stdout: "Wrote 11 calls (0 skipped or canceled) and 22 port-to-port sailings.\n"
        + "Lateness carries on to 2 calls, by up to 10:00 hours.\n",
    }

    expect remarks_of("A").has("101.2 24:00 hours late")
  })
}

test "a late ship sails the added-up miles past a port that she skips" with scenarios {
  with_plan(pacific_shuttle + "skip TP 101 USOAK\ndelay TP 101 USLAX by 112h", () => {
    expect run_days("03-01", "03-31") == CommandResult {
      stdout: "Wrote 11 calls (1 skipped or canceled) and 18 port-to-port sailings.\n"
        + "Lateness carries on to 1 call, by up to 1:39 hours.\n",
    }

    expect last_row("ships/A")
      == "TP,105,1,JPTYO,Tokyo,2027-03-29T09:39+09:00,2027-03-29T21:39+09:00,4920,22.0,"
        + "1:39 hours late from TP 101 USLAX"
  })
}

test "a hold carries past a skipped call, into the homecoming one" with scenarios {
  plan = pacific_shuttle + """
    hold TP 101 USLAX by 150h
    skip TP 101 USOAK
    hold TP 101 USOAK by 500h
    distance USLAX JPTYO 4850 nm
    replace TP 105 with Z
    """
  with_plan(plan, () => {
    expect run_days("03-01", "04-30") == CommandResult {
      stdout: "Wrote 26 calls (1 skipped or canceled) and 42 port-to-port sailings.\n"
        + "Lateness carries on to 1 call, by up to 36:28 hours.\n",
    }

    expect remarks_of("A").has("101.4 36:28 hours late from TP 101 USLAX; discharge only")
  })
}

test "a feeder that's nine days late sails her voyages in turn" with scenarios {
  with_plan(example + "delay JPF 9 KRPUS call 1 by 216h", () => {
    expect run_days("03-01", "03-31") == CommandResult {
      stdout: "Wrote 57 calls (5 skipped or canceled) and 226 port-to-port sailings.\n"
        + "Lateness carries on to 11 calls, by up to 210:46 hours.\n",
    }
  })
}

test "a feeder that's held four days makes it up on her next voyage" with scenarios {
  with_plan(example + "hold JPF 10 JPHKT by 96h", () => {
    expect run_days("03-01", "03-31") == CommandResult {
      stdout: "Wrote 57 calls (5 skipped or canceled) and 226 port-to-port sailings.\n"
        + "Lateness carries on to 4 calls, by up to 74:39 hours.\n",
    }
  })
}
