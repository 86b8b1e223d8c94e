// Runs the command on random networks, and compares its refusal or its sheets with the model's.
import server/scenarios { run_command }
import ../helpers/command { rows_of, with_plan }
import ./fleet { Berthing }
import ./generator
import ./places { Place }
import ./rows as model_rows
import ./trips { Hop, Trip }
import ./world { World }

test "every sheet of a random network matches the model" (seed: u32) with scenarios {
  set_time_limit(120s)
  compare_with_model(generator.generate(seed))
}

test "every sheet matches the model when ships work several loops" (seed: u32) with scenarios {
  set_time_limit(120s)
  compare_with_model(generator.generate_shared(seed))
}

fn compare_with_model(world: World) {
  with_plan(world.plan(), () => {
    outcome = run_command("plan {world.options()} --out sheets --format csv")
    if fleet.complaint(world) is some(complaint) {
      expect outcome.exit_code == 1 and outcome.stderr.starts_with("sailings: {complaint.start}")
      match complaint.added_up {
        some(ports) => expect outcome.stderr.contains("skips. A line \"distance {ports} … nm\"")
        none => expect not outcome.stderr.contains("added up")
      }

      return
    }

    calls = fleet.calls_until(world, fleet.horizon(world))
    expect outcome.exit_code == 0 and outcome.stderr == expected_notes(world, calls)

    // The sheets mustn't show where the program stopped scheduling, so the model looks further.
    further = fleet.calls_until(world, fleet.horizon(world) + 8 * places.week)
    known = if fleet.first_conflict(world, further) is none { further } else { calls }
    check_calls(world, known, outcome.stdout)
    check_tables(world, known)
  })
}

fn expected_notes(world: World, calls: [Berthing]) -> Text {
  var notes = ""
  for service, own in world.loops {
    for turn, _ in own.changes {
      if calls.any(call => call.service == service and call.turn == turn) { continue }
      voyage = "S{service} {own.first_voyage + turn}"
      notes += "sailings: note: {voyage} is beyond these sheets, so its exceptions aren't used\n"
    }
  }

  notes
}

fn check_calls(world: World, calls: [Berthing], printed: Str) {
  all = model_rows.listings(world, calls)
  expect printed.lines()[1..].join("\n") == model_rows.lateness_summary(all)
  for ship, _ in world.top_speeds {
    expect rows_of("ships/{ship}") == model_rows.of_ship(world, all, ship)
  }

  for place, _ in world.ports {
    expect rows_of("ports/{place.code()}") == model_rows.of_port(world, all, place)
  }
}

fn check_tables(world: World, calls: [Berthing]) {
  hops = trips.hops(world, calls)
  by_cells = Map.of(hops, hop => (ride_cells(world, hop), hop))
  for origin, _ in world.ports {
    sailings = rows_of("connections/{origin.code()}").group_by(row => row[0]).values()
    listed = sailings.map(rows => checked_trip(world, by_cells, origin, rows))
    expected = trips.worth_listing(world, hops, origin)
    expect listed == listed.sorted_by(table_order)
    expect listed.sorted_by(trip => (table_order(trip), trip.due))
      == expected.sorted_by(trip => (table_order(trip), trip.due))
  }
}

fn table_order(trip: Trip) -> (Text, Int, Int, Int) {
  (trip.to.code(), trip.leaves, trip.arrives, trip.transfers)
}

// Checks that cargo could really travel as a sailing's rows say, and returns it as a trip.
fn checked_trip(
  world: World,
  hops: Map<List<Text>, Hop>,
  origin: Place,
  rows: [List<Text>],
) -> Trip {
  expect rows.filter(row => not hops.has(row[4..])) == []
  taken = rows.map(row => hops[row[4..]])
  (first, last) = (taken[0].from, taken[taken.size - 1].to)
  expect first.place == origin
  for i in 1..taken.size {
    (inbound, outbound) = (taken[i - 1].to, taken[i].from)
    expect inbound.place == outbound.place
    expect world.ports[inbound.place].handling is some(handling)
      and outbound.departure - inbound.arrival >= handling
  }

  transit = last.arrival - first.departure
  due = first.arrival - world.ports[origin].cutoff
  deadline = origin.shown(due)
  for row in rows {
    expect row[1..4] == [last.place.code(), deadline, "{transit / 60}:{(transit % 60).zero_pad(2)}"]
  }

  Trip {
    due,
    leaves: first.departure,
    to: last.place,
    arrives: last.arrival,
    transfers: rows.size - 1,
  }
}

fn ride_cells(world: World, hop: Hop) -> List<Text> {
  (from, to) = (hop.from, hop.to)
  [
    from.place.code(),
    from.place.shown(from.departure),
    to.place.code(),
    to.place.shown(to.arrival),
    "S{from.service}",
    "{world.loops[from.service].first_voyage + from.turn}",
    from.ship.lower_ascii(),
  ]
}
