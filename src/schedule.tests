import ./helpers/changes { Change, Loop, Turn, grow, two_loops }
import ./helpers/plans { feeder, idle_weekend, relief, shuttle, weekend }
import ./helpers/schedules { complaint, legs, march, track_of }
import ./helpers/times { moment }
import ./parser
import ./plan

test "a ship sails on from one turn into its next" {
  expect track_of(1, shuttle) == "(0) 2.1 4800 2.2 4600 4.1 4800 4.2"
}

// The crossing has 159 hours in winter, and 158 once Los Angeles has moved its clocks forward.
test "the hour that's lost to summer time can make a ship too slow" {
  expect complaint(shuttle.replace("Boreas max 36", "Boreas max 30.4")) == "accepted"
  expect complaint(shuttle.replace("Boreas max 36", "Boreas max 30.3"))
    == "B would need 30.4 kn for 4800 nm, but its top speed is 30.3 kn: it leaves JPTYO on "
      + "2027-03-08 20:00 +09:00 (TP 2), and is due at USLAX on 2027-03-14 18:00 -07:00 (TP 2)"
}

// Returns the calls of March's five voyages. A skip may have later ones scheduled too.
fn calls_of(text: Str) -> List<Call> {
  dated = march(text)
  made = dated.itineraries.flat_map(route => route.visits.map(visit => visit.call))
  (made + dated.dropped)
    .filter(call => call.voyage <= 5)
    .sorted_by(call => (call.voyage, call.number))
}

test "a skip or a delay changes the call that it names, and no other" {
  plan = shuttle + each("", relief, "cancel TP 3\n", "{relief}cancel TP 5\n")
  before = calls_of(plan)
  for index, call in before {
    name = "TP {call.voyage} {["JPTYO", "USLAX"][Int(call.port)]} call {call.number}"
    var expected = copy before
    if call.status is :made { expected[index].status = :skipped }
    expect calls_of("{plan}skip {name}") == expected

    expected[index] = Call {
      ..call,
      arrival: call.arrival + 1h,
      departure: call.departure + 1h,
      delay: 1h,
    }

    expect calls_of("{plan}delay {name} by 1h") == expected
  }
}

test "a ship can't take a voyage while it's away on another" {
  expect complaint(shuttle + "replace TP 2 with A")
    == "A would be in two places at once: it leaves USLAX on 2027-03-08 06:00 -08:00 (TP 1), "
      + "and is due at JPTYO on 2027-03-08 08:00 +09:00 (TP 2)"
  expect complaint(shuttle + feeder.replace("ships F", "ships A")).contains("two places at once")
}

test "a refusal doesn't call the last leg's miles added up" {
  plan = shuttle + feeder.replace("max 15", "max 9.9") + weekend + """
    cancel JF 12
    skip JF 11 JPTYO call 4
    """
  expect complaint(plan).starts_with("F would need 10.0 kn for 360 nm")
  expect complaint(plan).ends_with("(WE 21)")
}

test "a refusal doesn't say that miles were added up past an idle voyage" {
  plan = shuttle + feeder.replace("360 nm", "720 nm").replace("max 15", "max 9") + weekend
  expect complaint(plan + idle_weekend).starts_with("F would need 9.5 kn for 720 nm")
  expect complaint(plan + idle_weekend).ends_with("(JF 12)")
}

test "a refusal says that the miles were added up only if they were" {
  slow = shuttle + feeder.replace("max 15", "max 6")
  expect complaint(slow).ends_with("(JF 11)")
  skipping = "{slow}skip JF 11 JPNGO\n"
  expect complaint(skipping).contains(`skips. A line "distance JPTYO JPUKB … nm"`)
  expect complaint(skipping + "distance JPUKB JPTYO 450 nm").ends_with("(JF 11)")

  skips = "skip TP 1 JPTYO\nskip TP 3 JPTYO\nskip TP 3 USLAX"
  idle = complaint(shuttle.replace("Aurora max 36", "Aurora max 28") + skips)
  expect idle.contains("for 14000 nm") and idle.contains(`A line "distance USLAX JPTYO … nm"`)
}

// A random network found this.
test "a spare that's booked twice on one loop isn't asked for that loop's own distance" {
  plan = """
    port TOKYO Tokyo Asia/Tokyo cutoff 24h
    port OAKLAND Oakland America/Los_Angeles cutoff 24h
    port LONDON London Europe/London cutoff 24h
    ship A Aurora max 25 kn
    ship B Boreas max 25 kn
    ship C Castor max 25 kn
    ship Z Zephyr max 23 kn
    service S Loop starts 2027-03-01 voyage 0
      ships A B C
      call LONDON Mon 00:00 to Mon 12:00 then 400 nm at 20 kn
      call OAKLAND Sat 12:00 to Sat 18:00 then 800 nm at 20 kn
      call TOKYO Mon 00:00 to Mon 06:00 then 900 nm at 20 kn
    replace S 0 with Z
    replace S 2 with Z
    skip S 2 LONDON
    replace S 3 with Z
    """
  expect complaint(plan).starts_with("Z would be in two places at once")
}

// TP 3 begins a day before JF 13, but the ship only joins it in Los Angeles.
test "a ship takes its voyages in the order in which it joins them" {
  plan = shuttle + feeder + """
    ship C Comet max 90 kn
    distance JPUKB USLAX 5100 nm
    replace TP 3 with C
    skip TP 3 JPTYO
    replace JF 13 with C
    skip JF 13 JPTYO call 4
    """
  expect track_of(3, plan) == "(0) 13.1 200 13.2 250 13.3 (5100) 3.2 4600 3.3"
}

// Each call of JF 11 is three weeks late, so Comet would have time to sail JF 13 first.
test "a delay doesn't reorder a ship's voyages" {
  var text =
    shuttle + feeder + "ship C Comet max 15 kn\nreplace JF 11 with C\nreplace JF 13 with C\n"
  for call in ["JPTYO", "JPNGO", "JPUKB", "JPTYO call 4"] { text += "delay JF 11 {call} by 504h\n" }
  plan = parser.parse(text)
  own = voyages.changed(plan, ServiceId.at(plan.services, 1))
  expect track_through(own).map(call => call.voyage) == [11, 11, 11, 11, 13, 13, 13, 13]
}

test "stopping sooner only cuts the end off each ship's itinerary" (
  changes: List<(Loop, Turn, Change)>,
) {
  start = moment("2027-03-01T00:00:00Z")
  far_off = start + 2400h
  plan = parser.parse(grow(two_loops, changes, far_off)[changes.size])
  whole = build(plan, far_off)
  for day in 0..70 {
    for ship, route in build(plan, start + day * 24h).itineraries {
      expect legs(route) == legs(whole.itineraries[ship]).first_items(route.visits.size)
    }
  }
}
