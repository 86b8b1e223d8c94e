// Ship schedules and ports' arrival sheets: the same calls, seen from the bridge and the quay.
import ./itinerary { Visit }
import ./period { Period, Span }
import ./plan { Plan, Port, PortId, ShipId }
import ./schedule { Schedule }
import ./sheet { Format, Group, Sheet, numbers, words }
import ./units
import ./voyages { Call }

part spec/call_sheets

// A call, with how its ship gets there and where it goes on to.
pub type Entry {
  pub readonly call: Call,
  approach: Approach? = none,
  next_port: PortId? = none,
  cause: Call? = none,  // Where a carried call's lateness comes from.
}

type Approach { from: Call, miles: Size }

// Returns the calls that lie at least partly in the period, in order of arrival.
pub fn entries(plan: Plan, schedule: Schedule, period: Period) -> List<Entry> {
  proved require schedule.is_planned(plan)
  claim every entry in result {
    schedule.has(entry.call) and entry.call.follows(plan) and is_during(plan, entry.call, period)
  }

  claim every call: Call {
    if schedule.has(call) and is_during(plan, call, period) { lists(result, call) }
  }

  var all = schedule.dropped.map(call => Entry { call })
  for ship, route in schedule.itineraries {
    invariant every entry in all { schedule.has(entry.call) and entry.call.follows(plan) }
    invariant every call in schedule.dropped { lists(all, call) }
    invariant every done in schedule.itineraries[..ship] {
      every visit in done.visits { lists(all, visit.call) }
    }

    all.append(List.filled_by(route.visits.size, index => entry_for(route.visits, index)))
  }

  spans = plan.ports.map(port => period.at(port))
  all.retain(
    entry => spans[Int(entry.call.port)].overlaps(entry.call.arrival, entry.call.departure)
  )
  all.sort_by(entry => (entry.call.arrival, entry.call.service, entry.call.voyage))
  all
}

fn entry_for(visits: [Visit], index: Int) -> Entry {
  var entry = Entry { call: visits[index].call }
  if visits.get(index - 1) is some(previous) {
    entry.approach = Approach { from: previous.call, miles: visits[index].miles }
  }

  if visits[index].cause is some(cause) { entry.cause = visits[cause].call }
  if visits.get(index + 1) is some(next) and next.has_cargo { entry.next_port = next.call.port }
  entry
}

pub fn ship_sheet(plan: Plan, all: [Entry], id: ShipId, period: Period, format: Format) -> Sheet {
  ship = plan.ships[id]
  own = all.filter(entry => entry.call.ship == id)
  var groups = List<Group>()
  for calls in by_voyage(own) {
    groups.push(Group {
      leading: [plan.services[calls[0].call.service].code, "{calls[0].call.voyage}"],
      rows: calls.map(entry => ship_row(plan, entry, format)),
    })
  }

  Sheet {
    heading: "Schedule of {ship.name} ({ship.code}), {period.first} to {period.last}\n"
      + "Times are local. Miles and knots are from the previous call. Top speed {ship.top_speed} kn.",
    columns: [
      words("Service"),
      numbers("Voyage"),
      numbers("Call"),
      words("Port"),
      words("Port name"),
      words("Arrives"),
      words("Departs"),
      numbers("Miles"),
      numbers("Knots"),
      words("Remarks"),
    ],
    groups,
  }
}

// A skipped call keeps its time when its ship is late, but mustn't pull its voyage ahead of one
// that she's still sailing.
fn by_voyage(own: [Entry]) -> List<List<Entry>> {
  var voyages = own.group_by(entry => (entry.call.service, entry.call.voyage)).values()
  voyages.sort_by(calls => {
    (calls.first_where(entry => entry.call.status is :made) else calls[0]).call.arrival
  })

  voyages
}

fn ship_row(plan: Plan, entry: Entry, format: Format) -> List<Text> {
  call = entry.call
  port = plan.ports[call.port]
  (arrives, departs) = berth_times(port, call, format)
  var miles = "", knots = ""
  if entry.approach is some(approach) {
    miles = "{approach.miles}"
    knots = "{units.needed_speed(approach.miles, call.arrival - approach.from.departure)}"
  }

  [
    "{call.number}",
    port.code,
    port.name,
    arrives,
    departs,
    miles,
    knots,
    remarks(plan, entry, format),
  ]
}

pub fn port_sheet(plan: Plan, all: [Entry], id: PortId, period: Period, format: Format) -> Sheet {
  port = plan.ports[id]
  own = all.filter(entry => entry.call.port == id)
  Sheet {
    heading: "Arrivals at {port.name} ({port.code}), {period.first} to {period.last}\n"
      + "Times are local.",
    columns: [
      words("Arrives"),
      words("Departs"),
      words("Ship"),
      words("Service"),
      numbers("Voyage"),
      numbers("Call"),
      words("From"),
      words("Next"),
      words("Cargo deadline"),
      words("Remarks"),
    ],
    groups: own.map(entry => Group { leading: [], rows: [port_row(plan, entry, format)] }),
  }
}

fn port_row(plan: Plan, entry: Entry, format: Format) -> List<Text> {
  call = entry.call
  port = plan.ports[call.port]
  (arrives, departs) = berth_times(port, call, format)
  [
    arrives,
    departs,
    plan.ships[call.ship].name,
    plan.services[call.service].code,
    "{call.voyage}",
    "{call.number}",
    if entry.approach is some(approach) { plan.ports[approach.from.port].code } else { "" },
    if entry.next_port is some(next) { plan.ports[next].code } else { "" },
    if entry.next_port is none { "" } else { format.local_time(port, call.cargo_deadline(plan)) },
    remarks(plan, entry, format),
  ]
}

// A call that isn't made has no times, so that nobody waits for it.
fn berth_times(port: Port, call: Call, format: Format) -> (Text, Text) {
  if call.status is not :made { return (call.status.name.upper_ascii(), "") }
  (format.local_time(port, call.arrival), format.local_time(port, call.departure))
}

fn remarks(plan: Plan, entry: Entry, format: Format) -> Text {
  call = entry.call
  if call.status is not :made {
    return "was due {format.local_time(plan.ports[call.port], call.arrival)}"
  }

  var notes = List<Text>()
  rostered = plan.services[call.service].rostered_ship(call.voyage)
  if call.ship != rostered { notes.push("replaces {plan.ships[rostered].name}") }
  if call.lateness() > 0s { notes.push(lateness_remark(plan, entry)) }
  if call.hold > 0s { notes.push("held {units.hours_text(call.hold)} hours") }
  if call.is_discharge_only(plan) { notes.push("discharge only") }
  notes.join("; ")
}

fn lateness_remark(plan: Plan, entry: Entry) -> Text {
  late = "{units.hours_text(entry.call.lateness())} hours late"
  cause = entry.cause else return late
  "{late} from {call_name(plan, cause)}"
}

// Names a call as a `delay` line has to, with its number only if its port isn't enough.
fn call_name(plan: Plan, call: Call) -> Text {
  service = plan.services[call.service]
  name = "{service.code} {call.voyage} {plan.ports[call.port].code}"
  is_repeated = service.rotation.count(stop => stop.port == call.port) > 1
  if is_repeated or call.is_discharge_only(plan) { "{name} call {call.number}" } else { name }
}
