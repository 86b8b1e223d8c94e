// What makes a journey one that cargo could really take, as the claims state it.
part of journey

// Both calls are this ship's own, and cargo stays aboard all the way from one to the other.
pub spec fn Ride.is_on(self, route: Itinerary) -> Bool {
  opaque
  any to in 0..route.visits.size {
    any from in 0..to {
      @load == route.visits[from].call
        and @discharge == route.visits[to].call
        and route.carries(from, to)
    }
  }
}

pub spec fn Ride.is_scheduled(self, itineraries: [Itinerary]) -> Bool {
  any route in itineraries { @is_on(route) }
}

// Both calls are at the same hub, and its handling time fits between them.
pub spec fn allows_handling(ports: [Port], inbound: Call, outbound: Call) -> Bool {
  inbound.port == outbound.port
    and ports.get(Int(outbound.port)) is some(hub)
    and hub.handling is some(handling)
    and inbound.arrival.micros() + handling.micros() <= outbound.departure.micros()
}

pub spec fn Journey.connects(self, ports: [Port]) -> Bool {
  every i in 1..@rides.size {
    allows_handling(ports, @rides[i - 1].discharge, @rides[i].load)
  }
}

pub spec fn Journey.is_scheduled(self, itineraries: [Itinerary]) -> Bool {
  every ride in @rides { ride.is_scheduled(itineraries) }
}

// The plan has both calls, and neither skips nor cancels them. The ride ends on its own service
// or at that loop's first port, and nothing is loaded at a call that's only for discharging.
spec fn Ride.is_planned(self, plan: Plan) -> Bool {
  service = plan.services.get(Int(@load.service)) else return false
  are_made = every call in [@load, @discharge] { call.follows(plan) and call.status is :made }
  are_made
    and (@discharge.service == @load.service or @discharge.port == service.rotation[0].port)
    and @load.number <= service.rotation.size
}

// What a journey has to be before it goes on sale. This speaks of the plan, and not of a schedule.
pub spec fn Journey.is_planned(self, plan: Plan) -> Bool {
  @connects(plan.ports) and every ride in @rides { ride.is_planned(plan) }
}

pub proof fn scheduled_journey_is_planned(plan: Plan, dated: Schedule, found: Journey) {
  about dated.is_planned(plan), found.is_planned(plan)

  require dated.is_planned(plan), found.is_scheduled(dated.itineraries), found.connects(plan.ports)

  claim found.is_planned(plan)

  prove every ride in found.rides { ride.is_planned(plan) } by {
    if dated.itineraries.first_where(route => ride.is_on(route)) is some(own) {
      ride_is_planned(plan, own, ride)
    }
  }
}

proof fn ride_is_planned(plan: Plan, route: Itinerary, ride: Ride) {
  require route.is_planned(plan), passage.has_planned_legs(plan, route), ride.is_on(route)
  claim ride.is_planned(plan)

  prove every to in 0..route.visits.size {
    every from in 0..to {
      if route.carries(from, to) {
        passage.ends_on_loop_or_at_home(plan, route.visits[from].call, route.visits[to].call)
      }
    }
  } by {
    passage.rides_end_on_loop_or_at_home(plan, route, to)
  }
}
