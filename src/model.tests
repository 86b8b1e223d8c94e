// A slow and obvious version of the whole program, on small random networks. It shares no code with
// the real one, not even the time zones. Times are hours since Monday 2027-03-01 00:00.
import random

// Each clock's hours ahead of UTC, before and from the local hour at which it changes.
pub table Place | zone: Str             | before: Int | changes: Int | after: Int {
  tokyo         | "Asia/Tokyo"          | 9           | 0            | 9
  oakland       | "America/Los_Angeles" | -8          | 13 * 24 + 2  | -7
  auckland      | "Pacific/Auckland"    | 13          | 34 * 24 + 3  | 12
  pago          | "Pacific/Pago_Pago"   | -11         | 0            | -11
  london        | "Europe/London"       | 0           | 27 * 24 + 1  | 1
}

pub fn Place.code(self) -> Text { @name.upper_ascii() }

fn Place.utc(self, local: Int) -> Int {
  local - if local < @changes { @before } else { @after }
}

pub const options = "--from 2027-03-01 --to 2027-03-21 --max-days 21 --max-transfers 2"
pub const cutoff = 24
const week = 7 * 24
const three_weeks = 3 * week
const planned_knots = 20

pub data Berthing {
  service: Int,
  voyage: Int,
  number: Int,
  ship: Text,
  place: Place,
  arrival: Int,
  departure: Int,
  fate: Fate,
  miles_on: Int,  // To the loop's next port, or 0 at a closing call.
}

pub type Fate = made | skipped | canceled

pub data World {
  plan: Text = "",
  handling: Map<Place, Int> = Map(),
  top_speeds: Map<Text, Int> = Map(),
  calls: List<Berthing> = [],  // In order of service, voyage and number.
}

// A port of a loop, with the local hour at which the first voyage berths there.
type Leg { place: Place, berths: Int, stays: Int, miles: Int }

// The exceptions of one voyage. Calls are given by their numbers, so 0 is none of them.
type Change {
  is_canceled: Bool = false,
  is_replaced: Bool = false,
  skipped: Int = 0,
  delayed: Int = 0,
}

const delay = 6

pub fn generate(seed: u32) -> World {
  var rng = random.new(seed), world = World {}
  for place in Place.all {
    world.plan += "\nport {place.code()} {place.name} {place.zone} cutoff {cutoff}h"
    if rng.below(4) > 0 {
      hours = 6 * rng.below(9)
      world.handling[place] = hours
      world.plan += " hub {hours}h"
    }
  }

  for service in 0..4 { world.add_service(service, edit rng) }
  world
}

// Returns a loop, and how many weeks it takes. Coarse times make ties and exact connections common.
fn random_loop(edit rng: random.Rng) -> (List<Leg>, Int) {
  var legs = List<Leg>()
  for _ in 0..2 + rng.below(3) {
    legs.push(Leg {
      place: Place.all[rng.below(Place.all.size)],
      berths: 12 * rng.below(14),
      stays: 6 + 6 * rng.below(2),
      miles: 200 + 100 * rng.below(8),
    })
  }

  legs.push(legs[0])
  for i in 1..legs.size {
    legs[i].berths -= week  // Across the date line, it may still be last week.
    left = legs[i - 1].place.utc(legs[i - 1].berths + legs[i - 1].stays)
    while (legs[i].place.utc(legs[i].berths) - left) * planned_knots < legs[i - 1].miles {
      legs[i].berths += week
    }
  }

  home = legs.pop() else panic("it was just pushed")
  weeks = (home.berths - legs[0].berths) / week
  (legs, weeks)
}

fn World.add_service(edit self, service: Int, edit rng: random.Rng) {
  (legs, weeks) = random_loop(edit rng)
  roster = List<Text>.filled_by(weeks, turn => "S{service}T{turn}")
  spare = "S{service}SPARE"
  for ship in roster { @add_ship(ship, 25) }
  @add_ship(spare, 10 + rng.below(20))

  @plan += "\nservice S{service} Loop starts 2027-03-0{1 + legs[0].berths / 24} voyage 0"
  @plan += "\nships {roster.join(" ")}"
  for leg in legs {
    window = "{weekly(leg.berths)} to {weekly(leg.berths + leg.stays)}"
    @plan += "\ncall {leg.place.code()} {window} then {leg.miles} nm at {planned_knots} kn"
  }

  var changes = List.filled(8 + weeks, Change {})
  for voyage in 0..5 {
    changes[voyage] = @add_change("S{service}", voyage, legs, edit rng)
  }

  ships = List.filled_by(changes.size, n => if changes[n].is_replaced {
    spare
  } else {
    roster[n % weeks]
  })

  for voyage in 0..8 {
    is_canceled = changes[voyage].is_canceled
    carries_on = not changes[voyage + weeks].is_canceled and ships[voyage + weeks] == ships[voyage]
    call_count = if is_canceled or carries_on { legs.size } else { legs.size + 1 }
    for index in 0..call_count {
      turn = voyage + index / legs.size * weeks
      stop = index % legs.size + 1
      leg = legs[stop - 1]
      late = if changes[turn].delayed == stop { delay } else { 0 }
      @calls.push(Berthing {
        service,
        voyage,
        number: index + 1,
        ship: ships[voyage],
        place: leg.place,
        arrival: leg.place.utc(leg.berths + turn * week) + late,
        departure: leg.place.utc(leg.berths + leg.stays + turn * week) + late,
        fate: if is_canceled {
          :canceled
        } else if changes[turn].skipped == stop {
          :skipped
        } else {
          :made
        },
        miles_on: if index < legs.size { leg.miles } else { 0 },
      })
    }
  }
}

fn World.add_ship(edit self, code: Str, knots: Int) {
  @top_speeds[code] = knots
  @plan += "\nship {code} {code} max {knots} kn"
}

fn World.add_change(
  edit self,
  service: Str,
  voyage: Int,
  legs: [Leg],
  edit rng: random.Rng,
) -> Change {
  // Only the period's own voyages are delayed, so that any conflict lies in what gets scheduled.
  change = Change {
    is_canceled: rng.below(8) == 0,
    is_replaced: rng.below(12) == 0,
    skipped: if rng.below(3) == 0 { 1 + rng.below(legs.size) } else { 0 },
    delayed: if voyage < 3 and rng.below(4) == 0 { 1 + rng.below(legs.size) } else { 0 },
  }

  if change.is_canceled { @plan += "\ncancel {service} {voyage}" }
  if change.is_replaced { @plan += "\nreplace {service} {voyage} with {service}SPARE" }
  for index, leg in legs {
    call = "{service} {voyage} {leg.place.code()} call {index + 1}"
    if change.skipped == index + 1 { @plan += "\nskip {call}" }
    if change.delayed == index + 1 { @plan += "\ndelay {call} by {delay}h" }
  }

  change
}

fn weekly(hour: Int) -> Text {
  weekday = ["Mon", "Tue", "Wed", "Thu", "Fri", "Sat", "Sun"][hour.floor_mod(week) / 24]
  "{weekday} {hour.floor_mod(24).zero_pad(2)}:00"
}

// A ship takes its voyages in the order in which it joins them.
fn World.track(self, ship: Str) -> List<Berthing> {
  own = @calls.filter(call => call.ship == ship and call.fate is not :canceled)
  own
    .group_by(call => call.voyage)
    .values()
    .sorted_by(calls => calls.filter(call => call.fate is :made)[0].arrival)
    .flat_map(calls => calls)
}

pub fn World.can_be_sailed(self) -> Bool {
  for ship, top_speed in @top_speeds {
    var previous: Berthing? = none, miles = 0
    for call in @track(ship) {
      if call.fate is :made {
        if previous is some(from) {
          // A ship that skips its way back to the same port needn't leave it.
          if from.place == call.place and miles != from.miles_on { miles = 0 }
          hours = call.arrival - from.departure
          if hours <= 0 or hours * top_speed < miles { return false }
        }

        previous = call
        miles = 0
      }

      miles += call.miles_on
    }
  }

  true
}

pub fn Berthing.is_in_period(self) -> Bool {
  @departure >= @place.utc(0) and @arrival < @place.utc(three_weeks)
}

// A stretch for which cargo can stay on one ship. It's direct if it passes neither of its ends.
pub data Hop { ship: Text, from: Place, leaves: Int, to: Place, arrives: Int, is_direct: Bool }

pub fn World.hops(self) -> List<Hop> {
  var hops = List<Hop>()
  for ship, _ in @top_speeds {
    track = @track(ship)
    for i, from in track {
      for j in i + 1..track.size {
        to = track[j]
        if track[j - 1].miles_on == 0 { break }
        if from.fate is not :made or to.fate is not :made { continue }
        passes_an_end =
          track[i + 1..j].any(call => call.fate is :made and [from.place, to.place].has(call.place))
        hops.push(Hop {
          ship,
          from: from.place,
          leaves: from.departure,
          to: to.place,
          arrives: to.arrival,
          is_direct: not passes_an_end,
        })
      }
    }
  }

  hops
}

pub data Trip { from: Place, leaves: Int, to: Place, arrives: Int, transfers: Int }

fn Trip.of(hop: Hop) -> Trip {
  Trip { from: hop.from, leaves: hop.leaves, to: hop.to, arrives: hop.arrives, transfers: 0 }
}

fn Trip.beats(self, other: Trip) -> Bool {
  @from == other.from
    and @to == other.to
    and self != other
    and @leaves >= other.leaves
    and @arrives <= other.arrives
    and @transfers <= other.transfers
}

// Tries every chain of up to three hops, and returns the trips that the tables should have.
pub fn World.trips(self) -> List<Trip> {
  hops = @hops().filter(hop => hop.arrives - hop.leaves <= three_weeks)
  var all = Set.of(hops.map(hop => Trip.of(hop)))
  for transfers in 1..=2 {
    for trip in all.keys().filter(trip => trip.transfers == transfers - 1) {
      handling = @handling.get(trip.to) else continue
      for hop in hops {
        connects = hop.from == trip.to and hop.leaves >= trip.arrives + handling
        if connects and hop.arrives - trip.leaves <= three_weeks {
          all.add(Trip { ..trip, to: hop.to, arrives: hop.arrives, transfers })
        }
      }
    }
  }

  direct = hops.filter(hop => hop.is_direct).map(hop => Trip.of(hop))
  unbeaten =
    all.keys().filter(trip => trip.transfers > 0 and not all.any(other => other.beats(trip)))
  (direct + unbeaten).filter(trip => {
    trip.from != trip.to and trip.from.utc(0) <= trip.leaves < trip.from.utc(three_weeks)
  })
}

test "the networks are varied enough to be worth comparing" {
  worlds = List.filled_by(40, seed => generate(u32(seed)))
  sailable = worlds.filter(world => world.can_be_sailed())
  expect 20 <= sailable.size < worlds.size
  expect sailable.any(world => world.trips().any(trip => trip.transfers == 2))
}
