// Finds the journeys that are worth listing from a port.
//
// Every direct sailing is listed. A journey with transfers is listed only if no other leaves as
// late, arrives as early, has as few transfers and has a cargo deadline as late. A port has one
// cutoff, so the later deadline is that of the ship which berths later.
//
// This is the range form of RAPTOR, the round-based search for timetables. It takes the origin's
// departures latest first, and gives each a round for every number of transfers. What later
// departures have achieved is kept, so an earlier one only explores what it can improve. But it
// isn't compared with a ship that berthed before it, even though that one leaves later.
import ./itinerary { Itinerary, Visit }
import ./journey { Journey, Ride }
import ./period { Span }
import ./plan { Port, PortId }
import ./units { Hours }
import ./voyages { Call }

part spec/connections

pub type Transfers = Int where 0 <= it <= 9
pub data Limits { max_transfers: Transfers, max_transit: Hours }

pub type Network {
  pub readonly ports: [Port],
  pub readonly itineraries: [Itinerary],
  departures: List<List<Departure>>,  // For each port, in order of time, and then of berthing.
}
  claim every port, list in @departures {
    every departure in list { departure.leaves(port, @itineraries) }
  }
  claim every route, ship in @itineraries { are_indexed(@departures, route, ship.visits) }

// A ship leaving port. `route` and `visit` are indexes into the itineraries.
type Departure { time: Moment, berthed: Moment, route: Size, visit: Size }

// What's known so far about the journeys that have at most some number of transfers.
type Round {
  earliest: List<Moment?>,  // The earliest arrival at each port.
  // How many of each hub's departures, from its first, have yet to be boarded.
  untried: List<Size>,
}

// Adds what another search knows.
fn Round.merge(edit self, other: Round) {
  for port, arrival in other.earliest {
    if arrival is some(time) { @earliest[port] = min(@earliest[port] else time, time) }
    @untried[port] = min(@untried[port], other.untried[port])
  }
}

// What has been achieved by departures whose ships berthed no sooner than this.
type Rival { berthed: Moment, rounds: List<Round> }

// What the origin's later departures have achieved.
type Rivals {
  settled: List<Round>,       // By ships that berthed after all those that are left to search.
  in_port: List<Rival> = [],  // By the others, each apart.
}

// Returns what this departure has to beat. It mustn't leave after any that came before it.
fn Rivals.to_beat(edit self, departure: Departure) -> List<Round> {
  merge_since(edit @settled, @in_port, departure.time)
  @in_port.retain(rival => rival.berthed < departure.time)

  var rounds = copy @settled
  merge_since(edit rounds, @in_port, departure.berthed)
  rounds
}

// Adds what's known of the rivals that berthed at this time or later.
fn merge_since(edit rounds: [Round], rivals: [Rival], time: Moment) {
  for rival in rivals {
    if rival.berthed < time { continue }
    for index, round in rival.rounds { rounds[index].merge(round) }
  }
}

// A search for the journeys that leave a port at one time, and arrive by `deadline`.
type Search { origin: PortId, leaves: Moment, deadline: Moment }

// The journeys of one round that beat all that was known, by destination.
type Improvements = Map<PortId, Journey>

pub fn Network.new(ports: [Port], itineraries: [Itinerary]) -> Network {
  claim identical(result.ports, ports) and identical(result.itineraries, itineraries)

  var departures = List.filled(ports.size, List<Departure>())
  for route, ship in itineraries {
    invariant every i in 0..route { are_indexed(departures, i, itineraries[i].visits) }

    for visit, stop in ship.visits {
      invariant are_indexed(departures, route, ship.visits[..visit])

      (berthed, time) = (stop.call.arrival, stop.call.departure)
      departures[Int(stop.call.port)].push(Departure { time, berthed, route, visit })
    }
  }

  for edit list in departures {
    list.sort_by(departure => (departure.time, departure.berthed))
  }

  Network { ports, itineraries, departures }
}

// Returns the journeys that leave `origin` during `span`, in no particular order. The itineraries
// have to reach `limits.max_transit` past its end.
pub fn Network.journeys_from(self, origin: PortId, span: Span, limits: Limits) -> List<Journey> {
  // Cargo rides the schedule's ships, changes them only at a hub, and always has its handling time.
  claim every listed in result { @offers(listed, origin) and is_within(listed, span, limits) }
  claim every listed in result { listed.rides[listed.rides.size - 1].discharge.port != origin }

  // No direct sailing is left out.
  claim lists_every_direct(result, @itineraries, origin, span, limits)

  searched = @departures_to_search(origin, span, limits)
  groups = searched.chunks_by(departure => (departure.time, departure.berthed))
  var rivals = @no_rivals(limits), found = List<Journey>()
  for done, together in groups {
    invariant every listed in found { @offers(listed, origin) and is_within(listed, span, limits) }
    invariant @lists_direct_of_groups(found, groups[..done], span, limits)

    leaves = together[0].time
    search = Search { origin, leaves, deadline: leaves + limits.max_transit }
    var rounds = rivals.to_beat(together[0])
    journeys = @explore(together, search, edit rounds)
    rivals.in_port.push(Rival { berthed: together[0].berthed, rounds })
    proof stays_listed(self, origin, journeys, found + journeys)
    if leaves < span.end { found.append(journeys) }
  }

  // A journey back to the origin is only a way to catch a ship whose cargo deadline had passed.
  found.retain(listed => listed.destination().port != origin)
  proof groups_suffice(self, found, groups, origin, span, limits)
  found
}

// Returns the origin's departures, latest first. Those after the span are searched too, since they
// may beat one that's in it.
fn Network.departures_to_search(
  self,
  origin: PortId,
  span: Span,
  limits: Limits,
) -> List<Departure> {
  claim every departure in @departures[Int(origin)] {
    if span.start <= departure.time < span.end { result.has(departure) }
  }

  @departures[Int(origin)]
    .filter(departure => span.start <= departure.time < span.end + limits.max_transit)
    .reversed()
}

// Returns what the first departure to be searched has to beat, which is nothing.
fn Network.no_rivals(self, limits: Limits) -> Rivals {
  unexplored = Round {
    earliest: List<Moment?>.filled(@ports.size, none),
    untried: @departures.map(list => list.size),
  }

  Rivals { settled: List.filled(limits.max_transfers + 1, unexplored) }
}

// Returns the journeys that begin with one of these departures, whose times are all the same.
fn Network.explore(
  self,
  together: [Departure],
  search: Search,
  edit rounds: List<Round>,
) -> List<Journey> {
  proved require rounds.size >= 1
  proved require every departure in together {
    departure.leaves(Int(search.origin), @itineraries) and departure.time == search.leaves
  }

  claim rounds.size == old rounds.size
  claim every listed in result {
    @answers(search, listed, listed.rides.size) and listed.rides.size <= rounds.size
  }

  claim every departure in together { @lists_direct(result, departure, search.deadline) }

  var found = List<Journey>(), improved = Improvements()
  for done, departure in together {
    invariant every earlier in together[..done] { @lists_direct(found, earlier, search.deadline) }
    invariant every listed in found { @answers(search, listed, 1) }
    invariant every _, kept in improved { @answers(search, kept, 1) }

    for ride in @rides(departure, search.deadline) {
      found.push(Journey { rides: [ride] })
      if record(edit rounds, ride.discharge) {
        improved[ride.discharge.port] = Journey { rides: [ride] }
      }
    }
  }

  for transfers in 1..rounds.size {
    invariant every _, kept in improved { @answers(search, kept, transfers) }

    var next = Improvements()
    for _, inbound in improved {
      @transfer(inbound, search, edit rounds[transfers..], edit next)
    }

    found.append(next.values())
    improved = next
  }

  found
}

// Extends a journey by each ship that it can catch where it ends, and keeps the improvements.
// `rounds` begins with the one for the extended journeys.
fn Network.transfer(
  self,
  inbound: Journey,
  search: Search,
  edit rounds: [Round],
  edit improved: Improvements,
) {
  proved require @answers(search, inbound, inbound.rides.size)
  proved require every _, kept in improved { @answers(search, kept, inbound.rides.size + 1) }
  claim every _, kept in improved { @answers(search, kept, inbound.rides.size + 1) }

  hub = Int(inbound.destination().port)
  while rounds[0].untried[hub] > 0 {
    departure = @departures[hub][rounds[0].untried[hub] - 1]
    if not journey.can_transfer(@ports, inbound.destination(), @call_at(departure)) { break }

    rounds[0].untried[hub] -= 1
    for ride in @rides(departure, search.deadline) {
      if record(edit rounds, ride.discharge) {
        improved[ride.discharge.port] = inbound.followed_by(ride, @ports)
      }
    }
  }
}

fn Network.call_at(self, departure: Departure) -> Call {
  @itineraries[departure.route].visits[departure.visit].call
}

// Returns a ride to the ship's next call at each port, this one too. They end at the deadline, or
// once the ship is back at this port, has joined another service or has to be empty.
fn Network.rides(self, departure: Departure, deadline: Moment) -> List<Ride> {
  claim every ride in result { ride.load == @call_at(departure) }
  claim every ride in result {
    ride.is_scheduled(@itineraries) and ride.discharge.arrival <= deadline
  }

  claim every to, end in @itineraries[departure.route].visits {
    if is_direct(@itineraries[departure.route], departure.visit, to)
        and end.call.arrival <= deadline {
      any ride in result { ride.discharge == end.call }
    }
  }

  route = @itineraries[departure.route]
  from = route.visits[departure.visit].call
  var rides = List<Ride>()
  for index in departure.visit + 1..route.visits.size {
    invariant every ride in rides {
      any i in departure.visit + 1..index { ride.discharge == route.visits[i].call }
    }

    invariant every to in departure.visit + 1..index {
      if is_direct(route, departure.visit, to) {
        any ride in rides { ride.discharge == route.visits[to].call }
      }
    }

    if route.visits[index - 1].call.service != from.service { break }
    visit = route.visits[index]
    if not visit.has_cargo or visit.call.arrival > deadline { break }
    if rides.any(ride => ride.discharge.port == visit.call.port) { continue }
    rides.push(Ride(route, departure.visit, index))
    if visit.call.port == from.port { break }
  }

  rides
}

// Returns whether this is the first round's earliest arrival at that port, and if so records it.
// It counts for the later rounds too, which allow more transfers.
fn record(edit rounds: [Round], call: Call) -> Bool {
  for index in 0..rounds.size {
    edit earliest = rounds[index].earliest[Int(call.port)]
    if earliest is some(best) and best <= call.arrival { return index > 0 }
    earliest = call.arrival
  }

  true
}
