// Expands a service's loop into dated, numbered voyages.
import zone { Zone }
import ./berth { Slot, Stay }
import ./plan { Mistake, Plan, PortId, Service, ServiceId, ShipId, Stop }
import ./port_clock
import ./units { Hours }

part spec/voyages

pub type Status = made | skipped | canceled

// A ship's turn at a port. `number` is its place in the voyage, from 1.
pub data Call {
  service: ServiceId,
  voyage: Int,
  number: Int,
  ship: ShipId,
  port: PortId,
  window: Stay,     // When it has the berth by the loop's timetable.
  arrival: Moment,  // When it's due, or later once it's in the itinerary of a ship that's late.
  departure: Moment,
  delay: Hours,
  hold: Hours,  // How much longer than her window the ship stays.
  status: Status,
} where arrival <= departure

pub fn Call.due(self) -> Moment { @window.arrival + @delay }

// Whether lateness from an earlier call has pushed this one past due.
pub fn Call.is_carried(self) -> Bool { @arrival > @due() }

pub fn Call.lateness(self) -> Duration { @arrival - @window.arrival }

pub fn Call.later_by(self, time: Duration) -> Call {
  Call { ..self, arrival: @arrival + time, departure: @departure + time }
}

pub fn Call.cargo_deadline(self, plan: Plan) -> Moment { @arrival - plan.ports[@port].cutoff }

pub fn Call.is_discharge_only(self, plan: Plan) -> Bool {
  plan.services[@service].is_discharge_only(@number)
}

pub data Voyage { ship: ShipId, calls: List<Call> }

// When its first berth window opens.
pub fn Voyage.begins(self) -> Moment { @calls[0].window.arrival }

// The window of the first call that's made. A ship joins partway if those before it are skipped.
pub fn Voyage.joined(self) -> Moment {
  @calls.first_where(call => call.status is :made)?.window.arrival else @begins()
}

// Returns the service's voyages, from its first to the last that's due to begin by `horizon`.
pub fn expand(plan: Plan, id: ServiceId, horizon: Moment) -> List<Voyage> {
  claim if succeeds {
    every week, voyage in result {
      voyage.is_numbered(plan, id, plan.services[id].first_voyage + week)
    }
  }

  claim if succeeds {
    every voyage: Int {
      begins_by(plan, id, voyage, horizon)
        == (0 <= voyage - plan.services[id].first_voyage < result.size)
    }
  }

  claim if succeeds {
    every voyage in result { voyage.is_planned(plan) }
  }

  claim if succeeds {
    every call: Call {
      if call.service == id and call.is_planned_by(plan, horizon) { any_has(result, call) }
    }
  }

  claim if succeeds {
    every call: Call {
      copies_among(result, call) <= if call.service == id { 1 } else { 0 }
    }
  }

  service = plan.services[id]
  home = plan.ports[service.rotation[0].port]
  slots = first_voyage_slots(plan, service)

  var voyages = List<Voyage>()
  while slots[0].weeks_later(voyages.size).stay(home.clock).arrival <= horizon {
    invariant every week, voyage in voyages {
      voyage.is_numbered(plan, id, service.first_voyage + week)
    }

    invariant every call: Call {
      copies_among(voyages, call)
        <= if call.service == id and call.voyage < service.first_voyage + voyages.size {
          1
        } else {
          0
        }
    }

    invariant voyages.is_empty()
      or begins_by(plan, id, service.first_voyage + voyages.size - 1, horizon)

    voyages.push(date_voyage(plan, id, service.first_voyage + voyages.size, slots))
  }

  prove every call: Call {
    if call.service == id and call.is_planned_by(plan, horizon) { any_has(voyages, call) }
  } by {
    voyage_has_call(plan, voyages[call.voyage - service.first_voyage], call)
  }

  voyages
}

// Returns the service's voyages that have exceptions, but aren't canceled.
pub fn changed(plan: Plan, id: ServiceId) -> List<Voyage> {
  service = plan.services[id]
  slots = first_voyage_slots(plan, service)

  var voyages = List<Voyage>()
  for number, exceptions in service.exceptions {
    if number < service.first_voyage { panic("the parser refuses an earlier voyage") }
    if exceptions.is_canceled { continue }

    // A mistyped number may be thousands of years away, where no schedule reaches.
    voyage = date_voyage(plan, id, number, slots) catch port_clock.PastCalendar(_) { continue }
    voyages.push(voyage)
  }

  voyages
}

fn date_voyage(plan: Plan, id: ServiceId, voyage: Int, slots: [Slot]) -> Voyage {
  proved require plan.services.get(Int(id)) is some(own)
    and voyage >= own.first_voyage
    and is_first_voyage(plan, own, slots)
  claim if succeeds {
    result.is_numbered(plan, id, voyage) and result.is_planned(plan)
  }

  claim if succeeds {
    every call: Call {
      copies(result.calls, call) <= if call.service == id and call.voyage == voyage { 1 } else { 0 }
    }
  }

  service = plan.services[id]
  var calls = List<Call>()
  for index in 0..service.call_count(voyage) {
    invariant calls.size == index
    invariant every call: Call { copies(calls, call) <= 1 }
    invariant every i, call in calls { call.is_at(plan, id, voyage, i + 1) }

    calls.push(date_call(plan, id, voyage, index + 1, slots))
  }

  Voyage { ship: service.ship_of(voyage), calls }
}

// Every voyage keeps the first one's local times, so a change of clocks never shifts a window.
fn date_call(plan: Plan, id: ServiceId, voyage: Int, number: Int, slots: [Slot]) -> Call {
  proved require plan.services.get(Int(id)) is some(own)
    and own.has_call(voyage, number)
    and is_first_voyage(plan, own, slots)
  claim if succeeds { result.is_at(plan, id, voyage, number) }

  service = plan.services[id]
  stop = service.stop_of(number)
  port = service.rotation[stop].port
  weeks = service.turn_of(voyage, number) - service.first_voyage
  stay = slots[stop].weeks_later(weeks).stay(plan.ports[port].clock)
  status = status_of(service.cancels(voyage), service.skips(voyage, number))
  delay = service.delay(voyage, number)
  hold = if status is :made { service.hold(voyage, number) } else { 0s }
  Call {
    service: id,
    voyage,
    number,
    ship: service.ship_of(voyage),
    port,
    window: stay,
    arrival: stay.arrival + delay,
    departure: stay.departure + delay + hold,
    delay,
    hold,
    status,
  }
}

table status_of(is_canceled: Bool, is_skipped: Bool) -> Status {
  true  | _     => :canceled
  false | true  => :skipped
  false | false => :made
}

// Sails the loop once at its planned speeds, taking the first window within reach at each port.
// Fails if the ship isn't back in time for its next turn.
fn first_voyage_slots(plan: Plan, service: Service) -> List<Slot> {
  claim if succeeds { is_first_voyage(plan, service, result) }

  first = service.rotation[0].window.in_week_of(service.starts)
  var slots = List<Slot>(), waits = List<(Duration, PortId)>(), slot = first
  for index, stop in service.rotation {
    invariant slots.size == index
      and every i, taken in slots { is_first_slot(plan, service, i, taken) }
    invariant if index < service.rotation.size { is_first_slot(plan, service, index, slot) }

    slots.push(slot)
    departure = slot.stay(plan.ports[stop.port].clock).departure
    ready = departure + units.sailing_time(stop.miles, stop.speed)

    next = service.rotation[(index + 1) % service.rotation.size]
    clock = plan.ports[next.port].clock
    slot = next.window.first_made(departure, ready, clock)

    // A ship that has to make up a lost hour doesn't wait at all.
    waits.push((max(slot.stay(clock).arrival - ready, 0s), next.port))
  }

  weeks = (slot.opens - first.opens) / berth.minutes_per_week
  if weeks > service.ships.size {
    // The usual cause is a window that's only just missed.
    (wait, port) = waits.max() else panic("a loop has legs")
    fail Mistake {
      message: "{service.code} takes {weeks} weeks to go around, so it needs {weeks} ships, but has "
        + "{service.ships.size}. Its longest wait for a berth is {units.hours_text(wait)} hours, "
        + "at {plan.ports[port].code}",
    }
  }

  slots
}
