// Puts the voyages of all services together, ship by ship. Every output is drawn from the result.
import ./itinerary { Conflict, Itinerary, Visit }
import ./passage { has_planned_legs }
import ./plan { Plan, ServiceId, ShipId }
import ./port_clock
import ./refusals
import ./voyages { Call, Voyage, any_has, copies, copies_among }

part spec/schedule

pub data Schedule {
  itineraries: List<Itinerary>,       // One for each of the plan's ships, in the same order.
  dropped: List<Call>,                // The calls that aren't made.
  unreached: List<(ServiceId, Int)>,  // Voyages that have exceptions, but aren't scheduled.
}

// Schedules every voyage that's due to begin by `horizon`, and any that a ship could sail before it
// joins one of those. Fails if a ship couldn't sail them.
pub fn build(plan: Plan, horizon: Moment) -> Schedule {
  // No call goes missing, so none escapes its ship's checks. Nor is any made up.
  claim if succeeds {
    every call: Call {
      if call.is_planned_by(plan, horizon) { result.keeps(call) }
    }
  }

  claim if succeeds { result.is_planned(plan) }

  // Nor is a call made a second time, as if it were late.
  claim if succeeds {
    every route in result.itineraries {
      every call: Call { route.times_made(call) <= 1 }
    }
  }

  // No ship makes a call that the planners skipped or canceled.
  claim if succeeds {
    every route in result.itineraries {
      every visit in route.visits { visit.call.heeds_exceptions(plan) }
    }
  }

  // Each ship has one itinerary, which is held to its own speeds.
  claim if succeeds {
    result.itineraries.size == plan.ships.size and every i, route in result.itineraries {
      Int(route.ship) == i and route.has_speeds_of(plan.ships[i])
    }
  }

  // The plan says which ports are hourly, and what their clocks are.
  claim if succeeds {
    every route in result.itineraries { identical(route.ports, plan.ports) }
  }

  end = clean_break(plan, horizon)
  var by_ship = List.filled(plan.ships.size, List<Voyage>()), dropped = List<Call>()
  var unreached = List<(ServiceId, Int)>()
  for id: ServiceId, service in plan.services {
    invariant every call: Call {
      if Int(call.service) < Int(id) and call.is_planned_by(plan, horizon) {
        is_assigned(by_ship, dropped, call)
      }
    }

    invariant every own in by_ship {
      every call: Call {
        copies_among(own, call) <= if Int(call.service) < Int(id) { 1 } else { 0 }
      }
    }

    expanded = voyages.expand(plan, id, end) catch port_clock.PastCalendar(_) {
      fail refusals.too_long(service)
    }

    for voyage, _ in service.exceptions {
      if voyage >= service.first_voyage + expanded.size { unreached.push((id, voyage)) }
    }

    assign(plan, expanded, edit by_ship, edit dropped)
  }

  var itineraries = List<Itinerary>()
  for ship: ShipId, _ in plan.ships {
    invariant itineraries.size == Int(ship)
    invariant every i, route in itineraries {
      every call: Call {
        if call.status is :made and any_has(by_ship[i], call) { route.makes(call) }
      }
    }

    itineraries.push(follow(plan, ship, track_through(by_ship[Int(ship)])))
  }

  Schedule { itineraries, dropped, unreached }
}

// Returns the first moment from `horizon` at which every voyage that has begun has been joined.
// Stopping sooner could leave a voyage out of the middle of a ship's track.
fn clean_break(plan: Plan, horizon: Moment) -> Moment {
  claim if succeeds { result >= horizon }

  var changed = List<Voyage>()
  for id: ServiceId, service in plan.services {
    changed.append(voyages.changed(plan, id) catch port_clock.PastCalendar(_) {
      fail refusals.too_long(service)
    })
  }

  var end = horizon
  for voyage in changed.sorted_by(voyage => voyage.begins()) {
    if voyage.begins() <= end { end = max(end, voyage.joined()) }
  }

  end
}

// Gives each voyage that sails to its ship, and sets aside the calls that aren't made.
fn assign(
  plan: Plan,
  take expanded: List<Voyage>,
  edit by_ship: [List<Voyage>],
  edit dropped: List<Call>,
) {
  proved require are_planned(plan, by_ship, dropped),
    every voyage in expanded { voyage.is_planned(plan) }
  claim are_planned(plan, by_ship, dropped)
  claim every call: Call {
    if is_assigned(old by_ship, old dropped, call) or any_has(old expanded, call) {
      is_assigned(by_ship, dropped, call)
    }
  }

  claim every ship, own in by_ship {
    every call: Call {
      copies_among(own, call)
        <= copies_among((old by_ship)[ship], call) + copies_among(old expanded, call)
    }
  }

  for done, voyage in take expanded {
    invariant every ship, own in by_ship {
      every call: Call {
        copies_among(own, call)
          <= copies_among((old by_ship)[ship], call) + copies_among((old expanded)[..done], call)
      }
    }

    dropped.append(voyage.calls.filter(call => call.status is not :made))
    if voyage.calls[0].status is not :canceled { by_ship[Int(voyage.ship)].push(voyage) }
  }
}

// A ship finishes one voyage before it begins another.
fn track_through(assigned: [Voyage]) -> List<Call> {
  claim every call: Call { result.has(call) == any_has(assigned, call) }
  claim every call: Call { copies(result, call) == copies_among(assigned, call) }

  in_turn = assigned.sorted_by(voyage => voyage.joined())
  proof copies_add_up(in_turn)
  in_turn.flat_map(voyage => voyage.calls)
}

// Takes a ship along its track, stopping at each call that's made.
fn follow(plan: Plan, ship: ShipId, track: [Call]) -> Itinerary {
  proved require every call in track {
    call.is_planned(plan) and call.ship == ship and call.status is not :canceled
  }

  claim if succeeds { result.is_planned(plan) and makes_all(result, track) }
  claim if succeeds { has_planned_legs(plan, result) }
  claim if succeeds {
    every call: Call { result.times_made(call) <= copies(track, call) }
  }

  // No skipped call is left out of the way between two visits.
  claim if succeeds { course(result.visits).is_prefix_of(track) }

  claim if succeeds {
    result.ship == ship and result.has_speeds_of(plan.ships[ship])
  }

  claim if succeeds { identical(result.ports, plan.ports) }

  var route = Itinerary(ship, plan.ships[ship], plan.ports), last_made: Int? = none
  for index, call in track {
    invariant route.is_planned(plan) and has_planned_legs(plan, route)
    invariant match last_made {
      some(at) =>
        0 <= at < index and route.visits.last() is some(last) and last.call.as_due() == track[at]
      none => route.visits.is_empty()
    }

    invariant every i in (last_made else -1) + 1..index { track[i].status is not :made }
    invariant every due: Call { route.times_made(due) <= copies(track[..index], due) }
    invariant course(route.visits) == track[..(last_made else -1) + 1]
    invariant every i in 0..index {
      if track[i].status is :made { route.makes(track[i]) }
    }

    if call.status is not :made { continue }
    visit = if last_made is some(from) {
      passage.visit_after(plan, track[from..=index])
    } else {
      Visit { call, miles: 0, has_cargo: false, passed: proof_only(track[..index]) }
    }

    route.add(visit, plan.ports[call.port]) catch failure {
      fail match failure {
        Conflict(:overlap(previous)) => refusals.two_places(plan, previous, call)
        Conflict(:too_slow(previous)) => refusals.too_slow(plan, previous, visit)
        port_clock.PastCalendar(_) => refusals.too_long(plan.services[call.service])
      }
    }

    last_made = index
  }

  route
}
