// The port-to-port table of one origin.
import ./journey { Journey, Ride }
import ./period { Period }
import ./plan { Plan, Port }
import ./sheet { Format, Group, Sheet, numbers, words }
import ./units

pub fn build(
  plan: Plan,
  take journeys: List<Journey>,
  origin: Port,
  period: Period,
  format: Format,
) -> Sheet {
  // Whoever prints a table has to prove that it has no skipped call, and no transfer that's too
  // short.
  proved require every found in journeys { found.is_planned(plan) }

  journeys.sort_by(
    found => (
      plan.ports[found.destination().port].code[..],
      found.origin().departure,
      found.destination().arrival,
      found.transfers(),
      -Int(found.origin().ship),  // Of direct sailings that tie, the plan's last ship comes first.
    )
  )

  Sheet {
    heading: "Sailings from {origin.name} ({origin.code}), {period.first} to {period.last}\n"
      + "Times are local. Each further line of a sailing is a transfer.",
    columns: [
      numbers("No."),
      words("Destination"),
      words("Cargo deadline"),
      numbers("Transit hours"),
      words("From"),
      words("Departs"),
      words("To"),
      words("Arrives"),
      words("Service"),
      numbers("Voyage"),
      words("Ship"),
    ],
    groups: List.filled_by(journeys.size, index => group(plan, index + 1, journeys[index], format)),
  }
}

fn group(plan: Plan, number: Int, found: Journey, format: Format) -> Group {
  Group {
    leading: [
      "{number}",
      plan.ports[found.destination().port].code,
      format.local_time(plan.ports[found.origin().port], found.origin().cargo_deadline(plan)),
      units.hours_text(found.transit()),
    ],
    rows: found.rides.map(ride => row(plan, ride, format)),
  }
}

fn row(plan: Plan, ride: Ride, format: Format) -> List<Text> {
  from = plan.ports[ride.load.port]
  to = plan.ports[ride.discharge.port]
  [
    from.code,
    format.local_time(from, ride.load.departure),
    to.code,
    format.local_time(to, ride.discharge.arrival),
    plan.services[ride.load.service].code,
    "{ride.load.voyage}",
    plan.ships[ride.load.ship].name,
  ]
}
