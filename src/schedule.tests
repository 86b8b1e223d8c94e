import ./helpers/changes { Change, Loop, Turn, grow, two_loops }
import ./helpers/plans { feeder, relief, shuttle }
import ./helpers/schedules { complaint, legs, march, track_of }
import ./helpers/times { moment }
import ./parser
import ./plan

test "a ship sails on from one turn into its next" {
  expect track_of(1, shuttle) == "(0) 2.1 4800 2.2 4600 4.1 4800 4.2"
}

// The crossing has 159 hours in winter, and 158 once Los Angeles has moved its clocks forward.
test "the hour that's lost to summer time can make a ship too slow" {
  expect complaint(shuttle.replace("Boreas max 36", "Boreas max 30.4")) == "accepted"
  expect complaint(shuttle.replace("Boreas max 36", "Boreas max 30.3"))
    == "B would need 30.4 kn for 4800 nm, but its top speed is 30.3 kn: it leaves JPTYO on "
      + "2027-03-08 20:00 +09:00 (TP 2), and is due at USLAX on 2027-03-14 18:00 -07:00 (TP 2)"
}

test "a ship sails past a skipped port, unless there's a direct distance" {
  plan = shuttle + feeder + "skip JF 11 JPNGO\n"
  expect track_of(2, plan).starts_with("(0) 11.1 450 11.3 360 12.1 200 12.2")
  expect track_of(2, plan + "distance JPUKB JPTYO 355 nm")
    .starts_with("(0) 11.1 355 11.3 360 12.1 200 12.2")
}

test "a skip can be at either end of a voyage, or cover all of it" {
  expect track_of(1, shuttle + "skip TP 2 JPTYO") == "(0) 2.2 4600 4.1 4800 4.2"
  expect track_of(1, shuttle + "skip TP 2 USLAX") == "(0) 2.1 0 4.1 4800 4.2"
  expect track_of(0, shuttle + "skip TP 3 JPTYO\nskip TP 3 USLAX")
    == "(0) 1.1 4800 1.2 14000 5.1 4800 5.2"
}

// Returns the calls of March's five voyages. A skip may have later ones scheduled too.
fn calls_of(text: Str) -> List<Call> {
  dated = march(text)
  made = dated.itineraries.flat_map(route => route.visits.map(visit => visit.call))
  (made + dated.dropped)
    .filter(call => call.voyage <= 5)
    .sorted_by(call => (call.voyage, call.number))
}

test "a skip or a delay changes the call that it names, and no other" {
  plan = shuttle + each("", relief, "cancel TP 3\n", "{relief}cancel TP 5\n")
  before = calls_of(plan)
  for index, call in before {
    name = "TP {call.voyage} {["JPTYO", "USLAX"][Int(call.port)]} call {call.number}"
    var expected = copy before
    if call.status is :made { expected[index].status = :skipped }
    expect calls_of("{plan}skip {name}") == expected

    expected[index] = Call {
      ..call,
      arrival: call.arrival + 1h,
      departure: call.departure + 1h,
      delay: 1h,
    }

    expect calls_of("{plan}delay {name} by 1h") == expected
  }
}

test "a ship can't take a voyage while it's away on another" {
  expect complaint(shuttle + "replace TP 2 with A")
    == "A would be in two places at once: it leaves USLAX on 2027-03-08 06:00 -08:00 (TP 1), "
      + "and is due at JPTYO on 2027-03-08 08:00 +09:00 (TP 2)"
  expect complaint(shuttle + feeder.replace("ships F", "ships A")).contains("two places at once")
}

test "a ship that moves to another port's service needs the distance, and the time" {
  plan = shuttle + feeder + """
    service KN Inland starts 2027-03-11 voyage 1
      ships G
      call JPUKB Thu 08:00 to Thu 12:00 then 250 nm at 12 kn
      call JPNGO Sat 08:00 to Sat 12:00 then 250 nm at 12 kn
    cancel JF 12
    cancel JF 13
    replace KN 1 with F

    """
  moved = "ship G Ginga max 15 kn\n{plan}"
  expect complaint(moved).starts_with(`F needs a line "distance JPTYO JPUKB … nm"`)
  expect complaint(moved + "distance JPTYO JPUKB 721 nm").starts_with("F would need 15.1 kn")
  expect track_of(3, moved + "distance JPTYO JPUKB 720 nm")
    .contains("11.3 360 11.4 (720) 1.1 250 1.2 250 1.3 (720) 14.1")
}

// Fuji goes on from each turn of the feeder to this loop, which starts in Tokyo too.
const weekend: Str = """
  service WE Weekend starts 2027-03-07 voyage 21
    ships F
    call JPTYO Sun 08:00 to Sun 10:00 then 100 nm at 12 kn
    call JPNGO Sun 20:00 to Sun 22:00 then 110 nm at 12 kn

  """

test "a loop's last leg leads to another service's call, unless there's a distance line" {
  plan = shuttle + feeder + weekend
  expect track_of(2, plan).contains("11.3 360 21.1 100 21.2 110 12.1")
  expect track_of(2, plan + "distance JPTYO JPUKB 355 nm").contains("11.3 355 21.1")
  expect track_of(2, plan.replace("JPNGO Sun", "JPTYO Sun")).contains("21.1 100 21.2 0 12.1")
}

test "the last leg is added up past a skipped port, and goes straight past the other loop's" {
  plan = shuttle + feeder + weekend
  expect track_of(2, plan + "skip JF 11 JPUKB").contains("11.2 610 21.1")

  reversed = plan.replace("JPTYO Sun 08", "JPNGO Sun 08").replace("JPNGO Sun 20", "JPTYO Sun 20")
  joined_late = reversed + "distance JPUKB JPNGO 250 nm\nskip WE 21 JPNGO\n"
  expect track_of(2, joined_late).contains("11.3 360 21.2 (0) 12.1 200 12.2 250 12.3 (250) 22.1")
}

test "a refusal doesn't call the last leg's miles added up" {
  plan = shuttle + feeder.replace("max 15", "max 9.9") + weekend + """
    cancel JF 12
    skip JF 11 JPTYO call 4
    """
  expect complaint(plan).starts_with("F would need 10.0 kn for 360 nm")
  expect complaint(plan).ends_with("(WE 21)")
}

const idle_weekend: Str = "skip WE 21 JPTYO\nskip WE 21 JPNGO\n"

test "a voyage with every call skipped counts only on the service that the ship comes from" {
  plan = shuttle + feeder + weekend
  expect track_of(2, plan + idle_weekend).contains("11.3 360 12.1")

  // She sails past all of JF 12, and JF 13 too, on her way from JF 11 to WE 23.
  var idle = plan + idle_weekend + idle_weekend.replace("21", "22") + "skip JF 11 JPUKB\n"
  for port in ["JPTYO", "JPNGO", "JPUKB"] { idle += "skip JF 12 {port}\nskip JF 13 {port}\n" }
  expect track_of(2, idle).contains("11.2 {250 + 360 + 2 * 810} 23.1")
}

test "a voyage whose discharge-only call is made isn't idle" {
  plan = shuttle + feeder + weekend + idle_weekend + "cancel WE 22\ncancel JF 12\n"
  expect track_of(2, plan + "skip JF 11 JPTYO call 4").contains("11.3 (360) 21.3")
  expect track_of(2, plan + "skip JF 11 JPTYO call 4\nskip JF 11 JPUKB").contains("11.2 (820) 21.3")
}

test "a refusal doesn't say that miles were added up past an idle voyage" {
  plan = shuttle + feeder.replace("360 nm", "720 nm").replace("max 15", "max 9") + weekend
  expect complaint(plan + idle_weekend).starts_with("F would need 9.5 kn for 720 nm")
  expect complaint(plan + idle_weekend).ends_with("(JF 12)")
}

test "a refusal says that the miles were added up only if they were" {
  slow = shuttle + feeder.replace("max 15", "max 6")
  expect complaint(slow).ends_with("(JF 11)")
  skipping = "{slow}skip JF 11 JPNGO\n"
  expect complaint(skipping).contains(`skips. A line "distance JPTYO JPUKB … nm"`)
  expect complaint(skipping + "distance JPUKB JPTYO 450 nm").ends_with("(JF 11)")

  skips = "skip TP 1 JPTYO\nskip TP 3 JPTYO\nskip TP 3 USLAX"
  idle = complaint(shuttle.replace("Aurora max 36", "Aurora max 28") + skips)
  expect idle.contains("for 14000 nm") and idle.contains(`A line "distance USLAX JPTYO … nm"`)
}

// A random network found this.
test "a spare that's booked twice on one loop isn't asked for that loop's own distance" {
  plan = """
    port TOKYO Tokyo Asia/Tokyo cutoff 24h
    port OAKLAND Oakland America/Los_Angeles cutoff 24h
    port LONDON London Europe/London cutoff 24h
    ship A Aurora max 25 kn
    ship B Boreas max 25 kn
    ship C Castor max 25 kn
    ship Z Zephyr max 23 kn
    service S Loop starts 2027-03-01 voyage 0
      ships A B C
      call LONDON Mon 00:00 to Mon 12:00 then 400 nm at 20 kn
      call OAKLAND Sat 12:00 to Sat 18:00 then 800 nm at 20 kn
      call TOKYO Mon 00:00 to Mon 06:00 then 900 nm at 20 kn
    replace S 0 with Z
    replace S 2 with Z
    skip S 2 LONDON
    replace S 3 with Z
    """
  expect complaint(plan).starts_with("Z would be in two places at once")
}

// TP 3 begins a day before JF 13, but the ship only joins it in Los Angeles.
test "a ship takes its voyages in the order in which it joins them" {
  plan = shuttle + feeder + """
    ship C Comet max 90 kn
    distance JPUKB USLAX 5100 nm
    replace TP 3 with C
    skip TP 3 JPTYO
    replace JF 13 with C
    skip JF 13 JPTYO call 4
    """
  expect track_of(3, plan) == "(0) 13.1 200 13.2 250 13.3 (5100) 3.2 4600 3.3"
}

// Each call of JF 11 is three weeks late, so Comet would have time to sail JF 13 first.
test "a delay doesn't reorder a ship's voyages" {
  var text =
    shuttle + feeder + "ship C Comet max 15 kn\nreplace JF 11 with C\nreplace JF 13 with C\n"
  for call in ["JPTYO", "JPNGO", "JPUKB", "JPTYO call 4"] { text += "delay JF 11 {call} by 504h\n" }
  plan = parser.parse(text)
  own = voyages.changed(plan, ServiceId.at(plan.services, 1))
  expect track_through(own).map(call => call.voyage) == [11, 11, 11, 11, 13, 13, 13, 13]
}

test "stopping sooner only cuts the end off each ship's itinerary" (
  changes: List<(Loop, Turn, Change)>,
) {
  start = moment("2027-03-01T00:00:00Z")
  far_off = start + 2400h
  plan = parser.parse(grow(two_loops, changes, far_off)[changes.size])
  whole = build(plan, far_off)
  for day in 0..70 {
    for ship, route in build(plan, start + day * 24h).itineraries {
      expect legs(route) == legs(whole.itineraries[ship]).first_items(route.visits.size)
    }
  }
}
