import server/scenarios { CommandResult }
import ./helpers/command { last_row, rows_of, run_days, with_plan }
import ./helpers/plans { shuttle }
import ./helpers/times { moment }
import ./parser

fn voyages_until(text: Str, horizon: Str) -> List<Voyage> {
  plan = parser.parse(text)
  expand(plan, ServiceId.at(plan.services, 0), moment(horizon))
}

fn march_voyages(text: Str) -> List<Voyage> { voyages_until(text, "2027-03-31T00:00:00Z") }

test "a voyage begins each week, and the ships take turns" {
  calls = voyages_until(shuttle, "2027-03-15T08:00:00+09:00").flat_map(voyage => voyage.calls)
  expect calls.map(call => (call.voyage, call.number, Int(call.ship)))
    == [(1, 1, 0), (1, 2, 0), (2, 1, 1), (2, 2, 1), (3, 1, 0), (3, 2, 0)]
  expect voyages_until(shuttle, "2027-03-01T07:59:00+09:00").is_empty()
}

test "a call keeps its local time when the port's clocks change" {
  voyages = march_voyages(shuttle)
  expect voyages[0].calls[1].arrival == moment("2027-03-07T18:00:00-08:00")
  expect voyages[1].calls[1].arrival == moment("2027-03-14T18:00:00-07:00")
}

// There are 159 hours from Monday 20:00 in Tokyo to Sunday 18:00 in Los Angeles.
test "a leg takes the first window that its speed reaches" {
  plan = "ship C Castor max 36 kn\n" + shuttle.replace("ships A B", "ships A B C")
  just_in_time = march_voyages(plan.replace("20:00 then 4800", "20:00 then {159 * 32}"))
  a_mile_short = march_voyages(plan.replace("20:00 then 4800", "20:00 then {159 * 32 + 1}"))
  expect just_in_time[0].calls[1].arrival == moment("2027-03-07T18:00:00-08:00")
  expect a_mile_short[0].calls[1].arrival == moment("2027-03-14T18:00:00-07:00")
}

test "a loop needs a ship for each of its weeks" {
  expect march_voyages(shuttle.replace("ships A B", "ships A")) fails Mistake {
    message: "TP takes 2 weeks to go around, so it needs 2 ships, but has 1. Its longest wait for a berth is 9:15 hours, at JPTYO",
    ..,
  }
}

// New York's clocks go forward during the first leg, and London's during the second.
test "a loop whose every leg loses an hour has no wait" {
  plan = """
    port GBLON London Europe/London cutoff 24h
    port USNYC "New York" America/New_York cutoff 24h
    ship A Aurora max 20 kn
    service AT Atlantic starts 2027-03-08 voyage 1
      ships A
      call GBLON Mon 08:00 to Mon 20:00 then 2510 nm at 10 kn
      call USNYC Fri 02:00 to Fri 14:00 then 2300 nm at 10 kn
    """
  expect march_voyages(plan) fails Mistake {
    message: "AT takes 3 weeks to go around, so it needs 3 ships, but has 1. Its longest wait for a berth is 0:00 hours, at USNYC",
    ..,
  }
}

// The clocks go forward on Sunday 14 March, so the first leg has 49 hours and not 50.
const coast: Str = """
  port NYC NYC America/New_York cutoff 12h
  port SAV SAV America/New_York cutoff 12h
  ship A A max 22 kn
  ship B B max 22 kn
  service X X starts 2027-03-13 voyage 1
    ships A B
    call NYC Sat 08:00 to Sat 18:00 then 700 nm at 14 kn
    call SAV Mon 20:00 to Tue 08:00 then 700 nm at 14 kn
  """

test "a clock change on the first voyage doesn't add a week to the others" with scenarios {
  with_plan(coast.replace("ships A B", each("ships A B", "ships A")), () => {
    expect run_days("03-13", "03-16") == CommandResult {
      stdout: "Wrote 2 calls (0 skipped or canceled) and 2 port-to-port sailings.\n",
    }

    expect last_row("ships/A").ends_with(",700,14.3,")

    expect run_days("06-01", "06-14").exit_code == 0
    expect rows_of("connections/NYC").map(row => row[3]) == ["50:00", "50:00"]
  })
}

test "the first voyage's top speed is still checked in real hours" with scenarios {
  with_plan(coast.replace("A max 22", "A max 14.2"), () => {
    expect run_days("03-13", "03-16").stderr
      .starts_with("sailings: A would need 14.3 kn for 700 nm")
  })
}
