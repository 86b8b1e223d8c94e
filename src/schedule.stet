// Puts the voyages of all services together, ship by ship. Every output is drawn from the result.
import ./berth
import ./itinerary { Conflict, Itinerary, Visit }
import ./plan { Mistake, Plan, PortId, Service, ServiceId, ShipId }
import ./refusals
import ./units
import ./voyages { Call, Voyage, any_has, copies, copies_among }

part spec/schedule

pub data Schedule {
  itineraries: List<Itinerary>,       // One for each of the plan's ships, in the same order.
  dropped: List<Call>,                // The calls that aren't made.
  unreached: List<(ServiceId, Int)>,  // Voyages that have exceptions, but aren't scheduled.
}

// Schedules every voyage that's due to begin by `horizon`, and any that a ship could sail before it
// joins one of those. Fails if a ship couldn't sail them.
pub fn build(plan: Plan, horizon: Moment) -> Schedule {
  // No call goes missing, so none escapes its ship's checks. Nor is any made up.
  claim if succeeds {
    every call: Call {
      if call.is_planned_by(plan, horizon) { result.keeps(call) }
    }
  }

  claim if succeeds { result.is_planned(plan) }

  // Nor is a call made a second time, as if it were late.
  claim if succeeds {
    every route in result.itineraries {
      every call: Call { route.times_made(call) <= 1 }
    }
  }

  // No ship makes a call that the planners skipped or canceled.
  claim if succeeds {
    every route in result.itineraries {
      every visit in route.visits { visit.call.heeds_exceptions(plan) }
    }
  }

  // Each ship has one itinerary, which is held to its own speeds.
  claim if succeeds {
    result.itineraries.size == plan.ships.size and every i, route in result.itineraries {
      Int(route.ship) == i and route.has_speeds_of(plan.ships[i])
    }
  }

  // The plan says which ports are hourly, and what their clocks are.
  claim if succeeds {
    every route in result.itineraries { identical(route.ports, plan.ports) }
  }

  end = clean_break(plan, horizon)
  var by_ship = List.filled(plan.ships.size, List<Voyage>()), dropped = List<Call>()
  var unreached = List<(ServiceId, Int)>()
  for id: ServiceId, service in plan.services {
    invariant every call: Call {
      if Int(call.service) < Int(id) and call.is_planned_by(plan, horizon) {
        is_assigned(by_ship, dropped, call)
      }
    }

    invariant every own in by_ship {
      every call: Call {
        copies_among(own, call) <= if Int(call.service) < Int(id) { 1 } else { 0 }
      }
    }

    expanded = voyages.expand(plan, id, end) catch berth.PastCalendar(_) {
      fail refusals.too_long(service)
    }

    for voyage, _ in service.exceptions {
      if voyage >= service.first_voyage + expanded.size { unreached.push((id, voyage)) }
    }

    assign(plan, expanded, edit by_ship, edit dropped)
  }

  var itineraries = List<Itinerary>()
  for ship: ShipId, _ in plan.ships {
    invariant itineraries.size == Int(ship)
    invariant every i, route in itineraries {
      every call: Call {
        if call.status is :made and any_has(by_ship[i], call) { route.makes(call) }
      }
    }

    itineraries.push(follow(plan, ship, track_through(by_ship[Int(ship)])))
  }

  Schedule { itineraries, dropped, unreached }
}

// Returns the first moment from `horizon` at which every voyage that has begun has been joined.
// Stopping sooner could leave a voyage out of the middle of a ship's track.
fn clean_break(plan: Plan, horizon: Moment) -> Moment {
  claim if succeeds { result >= horizon }

  var changed = List<Voyage>()
  for id: ServiceId, service in plan.services {
    changed.append(voyages.changed(plan, id) catch berth.PastCalendar(_) {
      fail refusals.too_long(service)
    })
  }

  var end = horizon
  for voyage in changed.sorted_by(voyage => voyage.begins()) {
    if voyage.begins() <= end { end = max(end, voyage.joined()) }
  }

  end
}

// Gives each voyage that sails to its ship, and sets aside the calls that aren't made.
fn assign(
  plan: Plan,
  take expanded: List<Voyage>,
  edit by_ship: [List<Voyage>],
  edit dropped: List<Call>,
) {
  proved require are_planned(plan, by_ship, dropped),
    every voyage in expanded { voyage.is_planned(plan) }
  claim are_planned(plan, by_ship, dropped)
  claim every call: Call {
    if is_assigned(old by_ship, old dropped, call) or any_has(old expanded, call) {
      is_assigned(by_ship, dropped, call)
    }
  }

  claim every ship, own in by_ship {
    every call: Call {
      copies_among(own, call)
        <= copies_among((old by_ship)[ship], call) + copies_among(old expanded, call)
    }
  }

  for done, voyage in take expanded {
    invariant every ship, own in by_ship {
      every call: Call {
        copies_among(own, call)
          <= copies_among((old by_ship)[ship], call) + copies_among((old expanded)[..done], call)
      }
    }

    dropped.append(voyage.calls.filter(call => call.status is not :made))
    if voyage.calls[0].status is not :canceled { by_ship[Int(voyage.ship)].push(voyage) }
  }
}

// A ship finishes one voyage before it begins another.
fn track_through(assigned: [Voyage]) -> List<Call> {
  claim every call: Call { result.has(call) == any_has(assigned, call) }
  claim every call: Call { copies(result, call) == copies_among(assigned, call) }

  in_turn = assigned.sorted_by(voyage => voyage.joined())
  proof copies_add_up(in_turn)
  in_turn.flat_map(voyage => voyage.calls)
}

// Takes a ship along its track, stopping at each call that's made.
fn follow(plan: Plan, ship: ShipId, track: [Call]) -> Itinerary {
  proved require every call in track {
    call.is_planned(plan) and call.ship == ship and call.status is not :canceled
  }

  claim if succeeds { result.is_planned(plan) and makes_all(result, track) }
  claim if succeeds { has_planned_legs(plan, result) }
  claim if succeeds {
    every call: Call { result.times_made(call) <= copies(track, call) }
  }

  // No skipped call is left out of the way between two visits.
  claim if succeeds { course(result.visits).is_prefix_of(track) }

  claim if succeeds {
    result.ship == ship and result.has_speeds_of(plan.ships[ship])
  }

  claim if succeeds { identical(result.ports, plan.ports) }

  var route = Itinerary(ship, plan.ships[ship], plan.ports), last_made: Int? = none
  for index, call in track {
    invariant route.is_planned(plan) and has_planned_legs(plan, route)
    invariant match last_made {
      some(at) =>
        0 <= at < index and route.visits.last() is some(last) and last.call.as_due() == track[at]
      none => route.visits.is_empty()
    }

    invariant every i in (last_made else -1) + 1..index { track[i].status is not :made }
    invariant every due: Call { route.times_made(due) <= copies(track[..index], due) }
    invariant course(route.visits) == track[..(last_made else -1) + 1]
    invariant every i in 0..index {
      if track[i].status is :made { route.makes(track[i]) }
    }

    if call.status is not :made { continue }
    visit = if last_made is some(from) {
      passage(plan, track[from..=index])
    } else {
      Visit { call, miles: 0, has_cargo: false, passed: proof_only(track[..index]) }
    }

    route.add(visit, plan.ports[call.port]) catch failure {
      fail match failure {
        Conflict(:overlap(previous)) => refusals.two_places(plan, previous, call)
        Conflict(:too_slow(previous)) => refusals.too_slow(plan, previous, visit)
        berth.PastCalendar(_) => refusals.too_long(plan.services[call.service])
      }
    }

    last_made = index
  }

  route
}

// Works out how a ship comes from the first of these calls to the last, skipping those between.
fn passage(plan: Plan, calls: [Call]) -> Visit {
  proved require calls.size >= 2, every call in calls { call.as_due() == call }
  claim if succeeds {
    result.passed == calls[1..calls.size - 1]
      and result.call == calls[calls.size - 1]
      and result.cause is none
  }

  spec planned = way_between(plan, calls[0], calls[1..calls.size - 1], calls[calls.size - 1])
  claim if succeeds {
    result.miles == planned_miles(plan, planned) and result.has_cargo == is_laden(plan, planned)
  }

  // A distance is asked for only if the plan has no way to tell it.
  claim fails == (planned_miles(plan, planned) is none)

  from = calls[0]
  to = calls[calls.size - 1]
  skipped = calls[1..calls.size - 1]
  way = way_past(plan, from, skipped, to)
  if way.size == 2 and leg_miles(plan, from, to) is some(leg) {
    return Visit { call: to, miles: leg, has_cargo: true, passed: proof_only(skipped) }
  }

  direct = direct_miles(plan, from, to)
  miles = direct else miles_past(plan, way) else fail refusals.unknown_miles(plan, from, to)
  keeps_to_loop = every i in 1..way.size { leg_miles(plan, way[i - 1], way[i]) is not none }
  Visit {
    call: to,
    miles,
    is_added_up: direct is none,
    has_cargo: keeps_to_loop or brings_cargo_home(plan, way),
    passed: proof_only(skipped),
  }
}

// Returns the calls that a passage goes by. A ship doesn't leave her loop for an idle voyage.
fn way_past(plan: Plan, from: Call, skipped: [Call], to: Call) -> List<Call> {
  claim result == way_between(plan, from, skipped, to)

  passed = skipped.filter(call => {
    call.service == from.service or not plan.services[call.service].is_idle(call.voyage)
  })

  [from] + passed + [to]
}

// Whether a ship that leaves her loop for another service takes its cargo to its first port. If she
// skips a closing call, she has to be there sooner than it would have opened.
fn brings_cargo_home(plan: Plan, calls: [Call]) -> Bool {
  proved require calls.size >= 2
  claim result == is_homeward(plan, calls)

  from = calls[0]
  to = calls[calls.size - 1]
  joins_at_first_port(plan, from, to)
    and not from.is_closing(plan)
    and every i in 1..calls.size - 1 {
      not calls[i].is_closing(plan) or to.window.arrival < calls[i].window.arrival
    }
}

// Whether `to` is on another service, at the first port of the loop that the ship is leaving.
fn joins_at_first_port(plan: Plan, from: Call, to: Call) -> Bool {
  to.service != from.service and to.port == plan.services[from.service].rotation[0].port
}

// Without a distance line, a loop's last leg gives the way home, to another service's call.
fn direct_miles(plan: Plan, from: Call, to: Call) -> units.Miles? {
  claim result == straight_miles(plan, from, to)

  if plan.distance(from.port, to.port) is some(miles) { return miles }
  rotation = plan.services[from.service].rotation
  if from.number != rotation.size or not joins_at_first_port(plan, from, to) { return none }
  rotation[rotation.size - 1].miles
}

// Without a direct distance, a ship is taken to sail past each port that it skips.
fn miles_past(plan: Plan, calls: [Call]) -> Int? {
  proved require calls.size >= 1
  claim result == miles_along(plan, calls)

  var total = 0
  for i in 1..calls.size {
    from = calls[i - 1]
    to = calls[i]
    total += try (leg_miles(plan, from, to) else direct_miles(plan, from, to))
  }

  total
}

// Returns the leg's length, or none unless `to` is next as the ship goes on around the same loop.
fn leg_miles(plan: Plan, from: Call, to: Call) -> units.Miles? {
  claim result == loop_leg(plan, from, to)

  if to.service != from.service or from.is_closing(plan) { return none }
  service = plan.services[from.service]
  continues = to.voyage == from.voyage and to.number == from.number + 1
  comes_around = from.number == service.rotation.size and to.number == 1
  if continues or comes_around { service.rotation[from.number - 1].miles } else { none }
}
