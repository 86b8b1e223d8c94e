// Which calls a ship makes, and in what order.
import ./helpers/plans { feeder, relief, shuttle }
import ./helpers/schedules { march, track_of }
import ./parser

test "a ship sails on from one turn into its next" {
  expect track_of(1, shuttle) == "(0) 2.1 4800 2.2 4600 4.1 4800 4.2"
}

// Returns the calls of March's five voyages. A skip may have later ones scheduled too.
fn calls_of(text: Str) -> List<Call> {
  dated = march(text)
  made = dated.itineraries.flat_map(route => route.visits.map(visit => visit.call))
  (made + dated.dropped)
    .filter(call => call.voyage <= 5)
    .sorted_by(call => (call.voyage, call.number))
}

test "a skip or a delay changes the call that it names, and no other" {
  plan = shuttle + each("", relief, "cancel TP 3\n", "{relief}cancel TP 5\n")
  before = calls_of(plan)
  for index, call in before {
    name = "TP {call.voyage} {["JPTYO", "USLAX"][Int(call.port)]} call {call.number}"
    var expected = copy before
    if call.status is :made { expected[index].status = :skipped }
    expect calls_of("{plan}skip {name}") == expected

    expected[index] = Call {
      ..call,
      arrival: call.arrival + 1h,
      departure: call.departure + 1h,
      delay: 1h,
    }

    expect calls_of("{plan}delay {name} by 1h") == expected
  }
}

// TP 3 begins a day before JF 13, but the ship only joins it in Los Angeles.
test "a ship takes its voyages in the order in which it joins them" {
  plan = shuttle + feeder + """
    ship C Comet max 90 kn
    distance JPUKB USLAX 5100 nm
    replace TP 3 with C
    skip TP 3 JPTYO
    replace JF 13 with C
    skip JF 13 JPTYO call 4
    """
  expect track_of(3, plan) == "(0) 13.1 200 13.2 250 13.3 (5100) 3.2 4600 3.3"
}

// Each call of JF 11 is three weeks late, so Comet would have time to sail JF 13 first.
test "a delay doesn't reorder a ship's voyages" {
  var text =
    shuttle + feeder + "ship C Comet max 15 kn\nreplace JF 11 with C\nreplace JF 13 with C\n"
  for call in ["JPTYO", "JPNGO", "JPUKB", "JPTYO call 4"] { text += "delay JF 11 {call} by 504h\n" }
  plan = parser.parse(text)
  own = voyages.changed(plan, ServiceId.at(plan.services, 1))
  expect track_through(own).map(call => call.voyage) == [11, 11, 11, 11, 13, 13, 13, 13]
}
