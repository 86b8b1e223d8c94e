// These tests run the real main on a simulated machine.
import csv
import zone
import server/scenarios {
  CommandResult, check_all_or_nothing, check_concurrent, read_file, run_command, write_file,
}
import ./helpers { feeder, moment, shuttle }
import ./model { Berthing, Place, Trip, World }

const first_week = "plan --from 2027-03-01 --to 2027-03-07 --out sheets"
const second_week = "plan --from 2027-03-08 --to 2027-03-14 --out sheets"

fn with_plan(text: Str, scene: fn()) {
  scenarios.run(main, autostart: false, files: [("plan", text)], scene)
}

test "writes a sheet for each ship and port" with scenarios {
  with_plan(shuttle, () => {
    expect run_command(first_week) == CommandResult {
      stdout: "Wrote 2 calls (0 skipped or canceled) and 1 port-to-port sailing.\n",
    }

    expect read_file("sheets/ships/A.txt") == """
      Schedule of Aurora (A), 2027-03-01 to 2027-03-07
      Times are local. Miles and knots are from the previous call. Top speed 36.0 kn.

      Service  Voyage  Call  Port   Port name    Arrives                      Departs                      Miles  Knots  Remarks
      TP            1     1  JPTYO  Tokyo        Mon 2027-03-01 08:00 +09:00  Mon 2027-03-01 20:00 +09:00
                          2  USLAX  Los Angeles  Sun 2027-03-07 18:00 -08:00  Mon 2027-03-08 06:00 -08:00   4800   30.2

      """
    for name in ["ships/B.txt", "ports/JPTYO.txt", "ports/USLAX.txt"] {
      expect read_file("sheets/{name}") is not none
    }
  })
}

test "a port-to-port table has deadlines, transit hours and a line for each ship" with scenarios {
  with_plan(shuttle + feeder + "skip JF 13 JPNGO", () => {
    expect run_command(second_week).exit_code == 0
    expect read_file("sheets/connections/USLAX.txt") == """
      Sailings from Los Angeles (USLAX), 2027-03-08 to 2027-03-14
      Times are local. Each further line of a sailing is a transfer.

      No.  Destination  Cargo deadline               Transit hours  From   Departs                      To     Arrives                      Service  Voyage  Ship
        1  JPTYO        Fri 2027-03-05 18:00 -08:00         153:00  USLAX  Mon 2027-03-08 06:00 -08:00  JPTYO  Mon 2027-03-15 08:00 +09:00  TP            1  Aurora
        2  JPUKB        Fri 2027-03-05 18:00 -08:00         249:00  USLAX  Mon 2027-03-08 06:00 -08:00  JPTYO  Mon 2027-03-15 08:00 +09:00  TP            1  Aurora
                                                                    JPTYO  Tue 2027-03-16 08:00 +09:00  JPUKB  Fri 2027-03-19 08:00 +09:00  JF           13  Fuji

      """

    for limit in ["--max-transfers 0", "--max-days 10"] {
      expect run_command("{second_week} {limit}").exit_code == 0
      expect read_file("sheets/connections/USLAX.txt") is some(text)
        and text.contains("153:00")
        and not text.contains("JPUKB")
    }
  })
}

const example: Str = embed "../examples/pacific.plan"

test "the example, which has every kind of line, can be sailed" with scenarios {
  with_plan(example, () => {
    march = run_command("plan --from 2027-03-01 --to 2027-03-31 --out sheets --format csv")
    expect march.stdout.starts_with("Wrote 57 calls (5 skipped or canceled)") and march.stderr == ""
  })
}

test "a mistake in the plan exits with 1, and leaves the earlier sheets" with scenarios {
  with_plan(shuttle, () => {
    expect run_command(first_week).exit_code == 0
    before = read_file("sheets/ships/A.txt")
    write_file("plan", shuttle.replace("ships A B", ""))
    expect run_command(second_week)
      == CommandResult { exit_code: 1, stderr: "sailings: line 5: TP has no ships\n" }
    expect read_file("sheets/ships/A.txt") == before
  })
}

test "an exception far in the future gets a note, in case its number is a slip" with scenarios {
  with_plan(shuttle + "skip TP 2 USLAX\nskip TP 222 USLAX", () => {
    noted = run_command(first_week)
    expect noted.exit_code == 0
    expect noted.stderr
      == "sailings: note: TP 222 is beyond these sheets, so its exceptions aren't used\n"
  })
}

test "a wrong command line exits with 2" with scenarios {
  with_plan(shuttle, () => {
    for dates in [
      "2027-03-02 --to 2027-03-01",
      "2027-02-30 --to 2027-03-01",
      "2027-03-01 --to 9999-12-31",
    ] {
      expect run_command("plan --out sheets --from {dates}").exit_code == 2
    }

    expect run_command("--help").stdout.contains("usage")
  })
}

test "a folder with someone else's file in it is left alone" with scenarios {
  name = each("notes.txt", "ships/notes.txt")
  has_sheets = each(true, false)
  with_plan(shuttle, () => {
    if has_sheets { expect run_command(first_week).exit_code == 0 }
    write_file("sheets/{name}", "mine")
    refused = run_command(second_week)
    expect refused.exit_code == 2 and refused.stderr.contains("which this program didn't write")
    expect read_file("sheets/{name}") == "mine"
  })
}

test "whatever fails, the sheets are all old or all new" with scenarios {
  with_plan(shuttle, () => {
    expect run_command(first_week).exit_code == 0
    check_all_or_nothing(second_week)
  })
}

test "two runs at once act as if one came after the other" with scenarios {
  with_plan(shuttle, () => check_concurrent(first_week, second_week, busy: ["busy"]))
}

data CallRow { service: Text, voyage: Int, call: Int, arrives: Text, departs: Text }

CallRow is csv.Csv {
  service as "Service",
  voyage as "Voyage",
  call as "Call",
  arrives as "Arrives",
  departs as "Departs"
}

data RideRow {
  number: Int,
  destination: Text,
  deadline: Text,
  transit: Text,
  from: Text,
  departs: Text,
  to: Text,
  arrives: Text,
  ship: Text,
}

RideRow is csv.Csv {
  number as "No.",
  destination as "Destination",
  deadline as "Cargo deadline",
  transit as "Transit hours",
  from as "From",
  departs as "Departs",
  to as "To",
  arrives as "Arrives",
  ship as "Ship"
}

fn written(name: Str) -> Text { read_file("sheets/{name}.csv") else panic("no such sheet") }

fn model_hour(cell: Str) -> Int {
  shown = zone.parse_iso8601(cell)?.moment() else panic("not a time with an offset")
  (shown - moment("2027-03-01T00:00:00Z")) / 1h
}

fn model_place(code: Str) -> Place {
  Place.from_name(code.lower_ascii()) else panic("no such port")
}

fn check_calls(sheet_name: Str, calls: [Berthing]) {
  listed = csv.decode<CallRow>(written(sheet_name), ',').map(row => {
    times: Text = if row.departs == "" {
      row.arrives.lower_ascii()
    } else {
      "{model_hour(row.arrives)} {model_hour(row.departs)}"
    }

    "{row.service} {row.voyage} {row.call} {times}"
  })

  expected = calls.filter(call => call.is_in_period()).map(call => {
    times: Text = if call.fate is :made {
      "{call.arrival} {call.departure}"
    } else {
      call.fate.name
    }

    "S{call.service} {call.voyage} {call.number} {times}"
  })

  expect listed.sorted() == expected.sorted()
}

// Checks that cargo could really travel as each sailing of a table says, and returns them as trips.
fn checked_trips(world: World, origin: Place) -> List<Trip> {
  hops = world.hops()
  var trips = List<Trip>()
  for _, rows in csv.decode<RideRow>(written("connections/{origin.code()}"), ',')
      .group_by(row => row.number) {
    leaves = model_hour(rows[0].departs)
    var at = origin, arrives = leaves
    for index, row in rows {
      departs = model_hour(row.departs)
      if index > 0 {
        expect world.handling.get(at) is some(hours) and departs - arrives >= hours
      }

      expect model_place(row.from) == at
      ride = (row.ship, at, departs, model_place(row.to), model_hour(row.arrives))
      expect hops.any(hop => (hop.ship, hop.from, hop.leaves, hop.to, hop.arrives) == ride)
      at = model_place(row.to)
      arrives = model_hour(row.arrives)
    }

    expect rows[0].destination == at.code() and rows[0].transit == "{arrives - leaves}:00"
    berths = model_hour(rows[0].deadline) + model.cutoff
    expect world.calls.any(
      call => call.ship == rows[0].ship and call.departure == leaves and call.arrival == berths
    )
    trips.push(Trip { from: origin, leaves, to: at, arrives, transfers: rows.size - 1 })
  }

  trips
}

fn compare_with_model(seed: u32) {
  world = model.generate(seed)
  with_plan(world.plan, () => {
    outcome = run_command("plan {model.options} --out sheets --format csv")
    if not world.can_be_sailed() {
      expect outcome.exit_code == 1
      expect outcome.stderr.contains("two places at once") or outcome.stderr.contains("top speed")
      return
    }

    expect outcome.stderr == "" and outcome.exit_code == 0
    for ship, _ in world.top_speeds {
      check_calls("ships/{ship}", world.calls.filter(call => call.ship == ship))
    }

    var listed = List<Trip>()
    for place in Place.all {
      check_calls("ports/{place.code()}", world.calls.filter(call => call.place == place))
      listed.append(checked_trips(world, place))
    }

    expect listed.map(trip => "{trip}").sorted() == world.trips().map(trip => "{trip}").sorted()
  })
}

test "every sheet of a random network matches the model" (seed: u32) with scenarios {
  set_time_limit(120s)
  compare_with_model(seed)
}

test "a spare that's booked twice on one loop isn't asked for that loop's own distance"
    with scenarios {
  compare_with_model(2227921693)
}
