import server/scenarios { CommandResult }
import ./helpers/command { rows_of, run_days, with_plan }
import ./helpers/plans { feeder, shuttle }
import ./helpers/times { day, moment }
import ./parser
import ./period { Period }
import ./schedule
import ./units

const usual = Limits { max_transfers: 2, max_transit: 30 * 24h }

// Lists the journeys that leave by 14 March, each as its rides' calls and its transit hours.
fn between(text: Str, from: Str, to: Str, limits: Limits = usual) -> List<Text> {
  plan = parser.parse(text)
  origin = plan.ports.find_where(port => port.code == from) else panic("no such port")
  span = Period { first: day("2027-03-01"), last: day("2027-03-14") }.at(plan.ports[origin])
  dated = schedule.build(plan, moment("2027-05-01T00:00:00Z"))
  Network(plan.ports, dated.itineraries)
    .journeys_from(PortId.at(plan.ports, origin), span, limits)
    .filter(found => plan.ports[found.destination().port].code == to)
    .sorted_by(found => (found.origin().departure, found.transit()))
    .map(found => "{found.rides.map(show).join(" ")} in {units.hours_text(found.transit())}")
}

fn show(ride: Ride) -> Text {
  "{ride.load.voyage}.{ride.load.number}-{ride.discharge.voyage}.{ride.discharge.number}"
}

// By the ports' clocks, these crossings seem to take 142 hours eastward and 170 westward.
test "transit hours are exact across the date line, and across a change of clocks" {
  expect between(shuttle, "JPTYO", "USLAX") == ["1.1-1.2 in 159:00", "2.1-2.2 in 158:00"]
  expect between(shuttle, "USLAX", "JPTYO") == ["1.2-3.1 in 153:00"]
}

test "a ship can arrive the day before it left" {
  samoa = """
    port WSAPW Apia Pacific/Apia cutoff 6h
    port ASPPG "Pago Pago" Pacific/Pago_Pago cutoff 6h
    ship L Lupe max 14 kn
    service SA Samoa starts 2027-03-09 voyage 1
      ships L
      call WSAPW Tue 02:00 to Tue 08:00 then 80 nm at 10 kn
      call ASPPG Mon 16:00 to Mon 22:20 then 80 nm at 10 kn
    """
  expect between(samoa, "WSAPW", "ASPPG") == ["1.1-1.2 in 8:00"]
  expect between(samoa, "ASPPG", "WSAPW") == ["1.2-2.1 in 147:40"]
}

// The shuttle reaches Tokyo on Monday at 08:00, and the feeder leaves 24 hours later. Voyage 2 is
// canceled, so that cargo which misses the feeder isn't beaten by next week's shuttle.
fn to_kobe(handling: Str, exceptions: Str = "", limits: Limits = usual) -> List<Text> {
  plan = shuttle.replace("hub 12h", handling) + feeder + "cancel TP 2\n{exceptions}"
  between(plan, "USLAX", "JPUKB", limits)
}

test "a transfer needs a hub, and its handling time to the minute" {
  expect to_kobe("hub 24h") == ["1.2-3.1 13.1-13.3 in 249:00"]
  expect to_kobe("hub 24h1m") == ["1.2-3.1 14.1-14.3 in 417:00"]
  expect to_kobe("hub 24h", "delay TP 3 JPTYO by 0h1m") == ["1.2-3.1 14.1-14.3 in 417:00"]
  expect to_kobe("").is_empty()
}

// The shuttle can make up 25:13 hours on her way to Tokyo.
test "a transfer goes by the times that lateness and holds give" {
  expect to_kobe("hub 24h", "hold TP 1 USLAX by 25h13m") == ["1.2-3.1 13.1-13.3 in 223:47"]
  late = "hold TP 1 USLAX by 25h14m\n"
  expect to_kobe("hub 24h", late) == ["1.2-3.1 14.1-14.3 in 391:46"]
  expect to_kobe("hub 24h", "{late}hold JF 13 JPTYO by 0h1m") == ["1.2-3.1 13.1-13.3 in 223:46"]
}

test "a call that isn't made is never an origin, a transfer or a destination" {
  expect to_kobe("hub 24h", "skip TP 1 USLAX").is_empty()
  expect to_kobe("hub 24h", "skip TP 3 JPTYO").is_empty()
  expect to_kobe("hub 24h", each("skip JF 13 JPTYO", "skip JF 13 JPUKB", "cancel JF 13"))
    == ["1.2-3.1 14.1-14.3 in 417:00"]
}

test "cargo that's brought home to a discharge-only call can transfer there" {
  expect to_kobe("hub 24h", "cancel TP 3") == ["1.2-1.3 13.1-13.3 in 249:00"]
}

test "a skipped discharge-only call is never a destination or a transfer" {
  lines = "cancel TP 3\nskip TP 1 JPTYO call 3"
  expect between(shuttle + lines, "USLAX", "JPTYO").is_empty()
  expect to_kobe("hub 24h", lines).is_empty()
}

test "homeward cargo misses its transfer only if its own call is delayed" {
  late = "cancel TP 3\ndelay TP"
  expect to_kobe("hub 24h", "{late} 3 JPTYO by 0h1m") == ["1.2-1.3 13.1-13.3 in 249:00"]
  expect to_kobe("hub 24h", "{late} 1 JPTYO call 3 by 0h1m") == ["1.2-1.3 14.1-14.3 in 417:00"]
}

test "cargo stays aboard into a ship's next turn, but doesn't jump to its replacement" {
  expect between(shuttle + feeder, "JPUKB", "JPNGO")
    == ["11.3-12.2 in 108:00", "12.3-13.2 in 108:00"]
  expect between(
    shuttle + feeder + "ship G Ginga max 15 kn\nreplace JF 13 with G",
    "JPUKB",
    "JPNGO",
  ) == ["11.3-12.2 in 108:00", "12.3-12.4 14.1-14.2 in 276:00"]
}

test "the limits on transfers and transit are kept" {
  expect to_kobe("hub 24h", "", Limits { ..usual, max_transfers: 0 }).is_empty()
  expect to_kobe("hub 24h", "", Limits { max_transfers: 1, max_transit: 249h }).size == 1
  expect to_kobe("hub 24h", "", Limits { ..usual, max_transit: 249h - 1m }).is_empty()
}

test "a connection is left out if a later departure arrives as early" {
  expect between(shuttle + feeder, "JPUKB", "USLAX").size == 2
  expect between(shuttle + feeder + "cancel TP 3", "JPUKB", "USLAX")
    == ["12.3-13.1 4.1-4.2 in 398:00"]
}

test "the later departure may be after the period" {
  expect between(shuttle + feeder + "cancel JF 13", "USLAX", "JPUKB").is_empty()
}

// Egret lies in Hakata from Monday to Saturday. Heron leaves on Tuesday, and is back on Thursday.
test "cargo that's too late for a ship can go out on another, and come back to catch it" {
  plan = """
    port JPHKT Hakata Asia/Tokyo cutoff 12h hub 12h
    port KRPUS Busan Asia/Seoul cutoff 24h hub 18h
    port JPMOJ Moji Asia/Tokyo cutoff 12h
    ship E Egret max 17 kn
    ship H Heron max 17 kn
    ship I Ibis max 17 kn
    service F1 Coast starts 2027-03-08 voyage 1
      ships E
      call JPHKT Mon 08:00 to Sat 20:00 then 60 nm at 12 kn
      call JPMOJ Sun 08:00 to Sun 18:00 then 60 nm at 12 kn
    service F2 Strait starts 2027-03-09 voyage 11
      ships H
      call JPHKT Tue 08:00 to Tue 18:00 then 115 nm at 12 kn
      call KRPUS Wed 08:00 to Wed 18:00 then 115 nm at 12 kn
      call JPHKT Thu 08:00 to Thu 18:00 then 5 nm at 12 kn
    service F3 Ferry starts 2027-03-11 voyage 21
      ships I
      call KRPUS Thu 08:00 to Thu 18:00 then 115 nm at 12 kn
      call JPHKT Fri 08:00 to Fri 18:00 then 115 nm at 12 kn

    """
  direct = "1.1-1.2 in 12:00"
  expect between(plan, "JPHKT", "JPMOJ") == ["11.1-11.3 1.1-1.2 in 110:00", direct]
  expect between(plan + "skip F2 11 JPHKT call 3", "JPHKT", "JPMOJ")
    == ["11.1-11.2 21.1-21.2 1.1-1.2 in 110:00", direct]
  expect between(plan.replace(" hub 12h", ""), "JPHKT", "JPMOJ") == [direct]
  expect between(plan, "JPHKT", "JPHKT").is_empty()
}

// Egret is in Hakata from Monday, and Heron only on Wednesday. Both meet Ibis in Busan.
const two_feeders: Str = """
  port JPHKT Hakata Asia/Tokyo cutoff 12h
  port KRPUS Busan Asia/Seoul cutoff 24h hub 18h
  port CNSHA Shanghai Asia/Shanghai cutoff 24h
  ship E Egret max 17 kn
  ship H Heron max 17 kn
  ship I Ibis max 17 kn
  service F1 "First Feeder" starts 2027-03-01 voyage 1
    ships E
    call JPHKT Mon 08:00 to Wed 20:00 then 115 nm at 12 kn
    call KRPUS Thu 08:00 to Thu 18:00 then 115 nm at 12 kn
  service F2 "Second Feeder" starts 2027-03-03 voyage 1
    ships H
    call JPHKT Wed 08:00 to Wed 18:00 then 115 nm at 12 kn
    call KRPUS Thu 08:00 to Thu 18:00 then 115 nm at 12 kn
  service YS "Yellow Sea" starts 2027-03-05 voyage 1
    ships I
    call KRPUS Fri 08:00 to Fri 20:00 then 490 nm at 14 kn
    call CNSHA Sun 08:00 to Sun 20:00 then 490 nm at 14 kn

  """

// Lists Hakata's sailings to a port, each as its ships.
fn from_hakata(to: Str) -> List<Text> {
  rows = rows_of("connections/JPHKT").filter(row => row[1] == to)
  rows.group_by(row => row[0]).values().map(rides => rides.map(row => row[10]).join(" "))
}

test "a connection isn't beaten by a later departure whose cargo is due sooner" with scenarios {
  with_plan(two_feeders, () => {
    expect run_days("03-01", "03-03") == CommandResult {
      stdout: "Wrote 2 calls (0 skipped or canceled) and 4 port-to-port sailings.\n",
    }

    expect from_hakata("CNSHA") == ["Heron Ibis", "Egret Ibis"]
  })
}

test "of two connections that leave together, the later cargo deadline wins" with scenarios {
  with_plan(two_feeders.replace("Wed 18:00", "Wed 20:00"), () => {
    expect run_days("03-01", "03-03") == CommandResult {
      stdout: "Wrote 2 calls (0 skipped or canceled) and 3 port-to-port sailings.\n",
    }

    expect from_hakata("CNSHA") == ["Heron Ibis"]
  })
}

test "cargo deadlines are compared to the minute, and a tie is listed once" with scenarios {
  (window, count) = each(
    ("Mon 08:01 to Wed 18:00", 2),
    ("Mon 08:00 to Wed 18:00", 1),
    ("Mon 08:00 to Wed 20:00", 1),
    ("Mon 07:59 to Wed 20:00", 1),
  )
  with_plan(two_feeders.replace("03-03", "03-01").replace("Wed 08:00 to Wed 18:00", window), () => {
    expect run_days("03-01", "03-03").exit_code == 0
    expect from_hakata("CNSHA").size == count
    expect from_hakata("KRPUS") == ["Heron", "Egret"]
  })
}
