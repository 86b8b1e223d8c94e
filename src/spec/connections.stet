// What every listed journey has to be, as the claims state it.
part of connections

// Cargo could really go this way from `origin`: it rides the schedule's own ships, and has its
// handling time at each hub.
pub spec fn Network.offers(self, found: Journey, origin: PortId) -> Bool {
  found.rides[0].load.port == origin and found.is_scheduled(@itineraries) and found.connects(@ports)
}

// Whether the itineraries have this departure, from this port.
spec fn Departure.leaves(self, port: Int, itineraries: [Itinerary]) -> Bool {
  itineraries.get(@route) is some(route)
    and route.visits.get(@visit) is some(visit)
    and Int(visit.call.port) == port
    and visit.call.departure == @time
}

// Whether it's a journey that the search is looking for, with just this many rides.
spec fn Network.answers(self, search: Search, found: Journey, ride_count: Int) -> Bool {
  end = found.rides[found.rides.size - 1].discharge
  @offers(found, search.origin)
    and found.rides.size == ride_count
    and found.rides[0].load.departure == search.leaves
    and end.arrival <= search.deadline
}

// The journey leaves during the span, and keeps to both limits.
pub spec fn is_within(found: Journey, span: Span, limits: Limits) -> Bool {
  leaves = found.rides[0].load.departure
  span.start <= leaves < span.end
    and found.rides[found.rides.size - 1].discharge.arrival <= leaves + limits.max_transit
    and found.rides.size <= limits.max_transfers + 1
}
