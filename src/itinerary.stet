// The calls that one ship really makes. It's impossible to build one that the ship couldn't sail.
import time
import zone { Zone }
import ./hourly
import ./plan { Plan, Port, Ship, ShipId }
import ./port_clock
import ./units { Speed }
import ./voyages { Call }

part spec/itinerary

pub data Visit {
  call: Call,
  miles: Size,  // From the ship's previous visit.
  is_added_up: Bool = false,  // Whether those miles go by way of each port that it skips.
  has_cargo: Bool,  // Whether cargo stays aboard from the previous visit.
  passed: ProofOnly<List<Call>>,  // The calls that the ship has skipped on its way here.
  cause: Size? = none,  // If the call is carried, the index of the visit that made the ship late.
}

pub type Itinerary {
  pub readonly ship: ShipId,
  pub readonly top_speed: Speed,
  pub readonly recovery_speed: Speed,
  pub readonly ports: ProofOnly<List<Port>>,  // Those that its calls' ids refer to.
  pub readonly visits: List<Visit> = [],
}
  claim @recovery_speed <= @top_speed
  claim every visit in @visits { visit.call.ship == @ship and visit.call.status is :made }

  // The ship is never in two places at once.
  claim every later in 0..@visits.size {
    every earlier in 0..later {
      @visits[earlier].call.departure < @visits[later].call.arrival
    }
  }

  // It never needs more than its top speed.
  claim every i in 1..@visits.size {
    in_reach(@visits[i - 1].call.departure, @visits[i], @top_speed)
  }

  // No call is earlier than it's due, or later than the rules on lateness require.
  claim every visit in @visits { visit.call.is_only_put_off() }
  claim if @visits.first() is some(first) { not first.call.is_past_due() }
  claim every i in 1..@visits.size {
    @ports.get(Int(@visits[i].call.port)) is some(port)
      and arrives_by_rules(@visits[i - 1].call, @visits[i], port, @recovery_speed, @top_speed)
  }

  // At an hourly port, every carried call arrives on a whole hour of that port's clock.
  claim every visit in @visits {
    @ports.get(Int(visit.call.port)) is some(port) and can_be_booked(visit.call, port)
  }

  claim every i in 0..@visits.size { has_right_cause(@visits, i) }

pub spec fn Itinerary.has_speeds_of(self, ship: Ship) -> Bool {
  @top_speed == ship.top_speed and @recovery_speed == ship.recovery_speed
}

pub spec fn Itinerary.has(self, call: Call) -> Bool {
  any visit in @visits { visit.call == call }
}

// Whether the ship makes this call, when it's due or later.
pub spec fn Itinerary.makes(self, due: Call) -> Bool {
  any visit in @visits { visit.call.as_due() == due }
}

pub spec fn Itinerary.times_made(self, due: Call) -> Int {
  @visits.count(visit => visit.call.as_due() == due)
}

pub spec fn Itinerary.is_planned(self, plan: Plan) -> Bool {
  every visit in @visits { visit.call.follows(plan) }
}

// Whether cargo stays aboard from one of the visits to a later one. It comes off at the first call
// of another service.
pub spec fn Itinerary.carries(self, from: Int, to: Int) -> Bool {
  0 <= from < to < @visits.size and every i in from + 1..=to {
    @visits[i].has_cargo and @visits[i - 1].call.service == @visits[from].call.service
  }
}

// Why a ship can't get from `previous` to its next call.
pub type Conflict = overlap(previous: Call) | too_slow(previous: Call)

pub fn Itinerary.new(id: ShipId, ship: Ship, ports: [Port]) -> Itinerary {
  Itinerary {
    ship: id,
    top_speed: ship.top_speed,
    recovery_speed: ship.recovery_speed,
    ports: proof_only(ports),
  }
}

// Adds a visit whose call has the times that it's due, and puts those off if the ship is late.
pub fn Itinerary.add(edit self, take visit: Visit, port: Port) {
  require visit.call.ship == @ship, visit.call.status is :made
  proved require visit.call == visit.call.as_due(), visit.cause is none
  proved require @ports.get(Int(visit.call.port)) is some(own) and identical(own, port)

  // A visit is refused only if the ship couldn't make it even by leaving at her window's end.
  claim (fails Conflict)
    == ((old @visits).last() is some(last)
      and not in_reach(last.call.window.departure, old visit, @top_speed))
  claim if fails {
    @visits == old @visits
  } else {
    @visits.last() is some(added)
      and added.call.as_due() == (old visit).call
      and @visits == old @visits + [Visit { ..old visit, call: added.call, cause: added.cause }]
  }

  if @visits.last() is some(last) {
    allowed = visit.call.arrival - last.call.window.departure
    if allowed <= 0s { fail Conflict.overlap(last.call) }
    if not units.can_sail(visit.miles, @top_speed, allowed) { fail Conflict.too_slow(last.call) }

    due = visit.call.arrival
    var arrival = knock_on(last.call, visit, @recovery_speed, @top_speed)
    if port.is_hourly and arrival > due {
      arrival = round_arrival(last.call, visit, arrival, port.clock, @top_speed)
    }

    visit.call = visit.call.later_by(arrival - due)
    if visit.call.is_carried() {
      only_passed_on = last.call.is_carried() and last.call.hold == 0s
      visit.cause = if only_passed_on { last.cause } else { @visits.size - 1 }
    }
  }

  // Enough holds could take a ship to where times can't be added exactly.
  if visit.call.departure.ms() > time.max_millis { fail port_clock.PastCalendar {} }
  if @visits.last() is some(last) {
    proof stays_in_reach(last.call, visit, port, @recovery_speed, @top_speed)
  }

  @visits.push(visit)
}

// Returns when a ship arrives, before any rounding. She speeds up so as to be no later for this
// window than she left the last, but a ship that needs the call's delay may be too slow for that.
fn knock_on(from: Call, to: Visit, recovery_speed: Speed, top_speed: Speed) -> Moment {
  left_late = from.departure - from.window.departure
  if left_late <= 0s { return to.call.due() }

  gets_there = from.departure + units.passage_time(to.miles, recovery_speed)
  soonest = from.departure + units.passage_time(to.miles, top_speed)
  limit = max(to.call.window.arrival + left_late, soonest)
  max(min(gets_there, limit), to.call.due())
}

// Moves a carried call's arrival to the nearest hour, or to when it's due if that's later. Going
// back may take more speed than the ship has, or put her in two places. Then she takes the next
// hour.
fn round_arrival(from: Call, to: Visit, arrival: Moment, clock: Zone, top_speed: Speed) -> Moment {
  rounded = max(hourly.nearest_hour(clock, arrival), to.call.due())
  at_sea = rounded - from.departure
  if at_sea > 0s and units.can_sail(to.miles, top_speed, at_sea) { return rounded }
  hourly.next_hour(clock, arrival)
}
