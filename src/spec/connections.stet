// What every listed journey has to be, as the claims state it.
part of connections

// Cargo could really go this way from `origin`: it rides the schedule's own ships, and has its
// handling time at each hub.
pub spec fn Network.offers(self, found: Journey, origin: PortId) -> Bool {
  found.rides[0].load.port == origin and found.is_scheduled(@itineraries) and found.connects(@ports)
}

// Whether the itineraries have this departure, from this port.
spec fn Departure.leaves(self, port: Int, itineraries: [Itinerary]) -> Bool {
  itineraries.get(@route) is some(route)
    and route.visits.get(@visit) is some(visit)
    and Int(visit.call.port) == port
    and visit.call.departure == @time
}

// Whether it's a journey that the search is looking for, with just this many rides.
spec fn Network.answers(self, search: Search, found: Journey, ride_count: Int) -> Bool {
  end = found.rides[found.rides.size - 1].discharge
  @offers(found, search.origin)
    and found.rides.size == ride_count
    and found.rides[0].load.departure == search.leaves
    and end.arrival <= search.deadline
}

// The journey leaves during the span, and keeps to both limits.
pub spec fn is_within(found: Journey, span: Span, limits: Limits) -> Bool {
  leaves = found.rides[0].load.departure
  span.start <= leaves < span.end
    and found.rides[found.rides.size - 1].discharge.arrival <= leaves + limits.max_transit
    and found.rides.size <= limits.max_transfers + 1
}

// Whether these have every direct sailing to another port that leaves the origin during the span,
// and isn't too long.
pub spec fn lists_every_direct(
  found: [Journey],
  itineraries: [Itinerary],
  origin: PortId,
  span: Span,
  limits: Limits,
) -> Bool {
  opaque
  every route in itineraries {
    every from, start in route.visits {
      every to, end in route.visits {
        if is_direct(route, from, to)
            and start.call.port == origin
            and end.call.port != origin
            and span.start <= start.call.departure < span.end
            and end.call.arrival <= start.call.departure + limits.max_transit {
          has_direct(found, start.call, end.call)
        }
      }
    }
  }
}

// Cargo stays aboard from one visit to the other, and the ship calls at neither port between them.
spec fn is_direct(route: Itinerary, from: Int, to: Int) -> Bool {
  route.carries(from, to) and every i in from + 1..to {
    route.visits[i].call.port != route.visits[from].call.port
      and route.visits[i].call.port != route.visits[to].call.port
  }
}

spec fn has_direct(found: [Journey], load: Call, discharge: Call) -> Bool {
  any listed in found {
    listed.rides.size == 1
      and listed.rides[0].load == load
      and listed.rides[0].discharge == discharge
  }
}

// Whether these have each direct sailing to another port that takes this departure, and is in time.
spec fn Network.lists_direct(
  self,
  found: [Journey],
  departure: Departure,
  deadline: Moment,
) -> Bool {
  opaque
  route = @itineraries.get(departure.route) else return false
  every to, end in route.visits {
    if is_direct(route, departure.visit, to)
        and end.call.port != route.visits[departure.visit].call.port
        and end.call.arrival <= deadline {
      has_direct(found, route.visits[departure.visit].call, end.call)
    }
  }
}

// Whether these have the direct sailings of each departure in the groups that isn't after the span.
spec fn Network.lists_direct_of_groups(
  self,
  found: [Journey],
  groups: [[Departure]],
  span: Span,
  limits: Limits,
) -> Bool {
  every group in groups {
    every departure in group {
      if departure.time < span.end {
        @lists_direct(found, departure, departure.time + limits.max_transit)
      }
    }
  }
}

// Whether each of these visits of one route is among its port's departures.
spec fn are_indexed(departures: [List<Departure>], route: Int, visits: [Visit]) -> Bool {
  every visit, stop in visits {
    departures.get(Int(stop.call.port)) is some(list)
      and any departure in list { departure.route == route and departure.visit == visit }
  }
}

// A direct sailing stays listed as long as no journey to another port is dropped.
proof fn stays_listed(network: Network, origin: PortId, before: [Journey], after: [Journey]) {
  require every listed in before {
    listed.rides[listed.rides.size - 1].discharge.port == origin or after.has(listed)
  }

  claim every departure: Departure {
    every deadline: Moment {
      if departure.leaves(Int(origin), network.itineraries)
          and network.lists_direct(before, departure, deadline) {
        network.lists_direct(after, departure, deadline)
      }
    }
  }
}

// Each departure in the span is in some group, so its direct sailings have been found.
proof fn groups_suffice(
  network: Network,
  found: [Journey],
  groups: [[Departure]],
  origin: PortId,
  span: Span,
  limits: Limits,
) {
  require network.lists_direct_of_groups(found, groups, span, limits)
  require network.departures.get(Int(origin)) is some(own) and every departure in own {
    if span.start <= departure.time < span.end { groups.flat_map(group => group).has(departure) }
  }

  claim lists_every_direct(found, network.itineraries, origin, span, limits)

  departures_suffice(network, found, origin, span, limits)
}

// Every visit is among its port's departures, so it's enough to have tried those.
proof fn departures_suffice(
  network: Network,
  found: [Journey],
  origin: PortId,
  span: Span,
  limits: Limits,
) {
  require network.departures.get(Int(origin)) is some(own) and every departure in own {
    if span.start <= departure.time < span.end {
      network.lists_direct(found, departure, departure.time + limits.max_transit)
    }
  }

  claim lists_every_direct(found, network.itineraries, origin, span, limits)
}
