// Checks that the generator draws every hard case, so that the comparison with the model meets
// them.
import ./fleet { Arrival, Berthing }
import ./generator { generate, generate_shared }
import ./places { hour, week }
import ./trips
import ./world { World }

// How a ship gets from one call that she makes to her next.
type Passage { from: Berthing, to: Arrival }

fn passages(world: World, calls: [Berthing]) -> List<Passage> {
  var found = List<Passage>()
  for ship, _ in world.top_speeds {
    made = fleet.arrivals(world, calls, ship)
    for i in 1..made.size { found.push(Passage { from: made[i - 1].call, to: made[i] }) }
  }

  found
}

// Names the hard cases that a network has.
fn features(world: World) -> List<Text> {
  if fleet.complaint(world) is some(complaint) {
    return ["two places", "needs a line", "would need", "discharge only"]
      .filter(words => complaint.start.contains(words))
      .map(words => copy words)
  }

  var found: List<Text> = ["accepted"]
  for own in world.loops {
    for i in 1..own.legs.size {
      if not generator.reaches_in_real_time(own.legs[i - 1], own.legs[i]) {
        found.push("loses an hour")
      }
    }
  }

  calls = fleet.calls_until(world, fleet.horizon(world))
  for passage in passages(world, calls) {
    (from, to) = (passage.from, passage.to.call)
    if to.arrival > to.due() { found.append(carry_features(world, from, to)) }
    if rounding_feature(passage.to) is some(name) { found.push(name) }
    if from.place != to.place and passage.to.miles == fleet.distance(world, from.place, to.place) {
      found.push_unique(if from.service == to.service { "cuts across" } else { "changes service" })
    }
  }

  for call in calls.filter(call => fleet.is_discharge_only(world, call)) {
    if call.fate is :skipped { found.push_unique("skips discharge-only call") }
    if call.hold > 0 { found.push_unique("holds discharge-only call") }
    if call.delay > 0 { found.push_unique("delays discharge-only call") }
  }

  hops = trips.hops(world, calls)
  listed = world.ports.keys().flat_map(origin => trips.worth_listing(world, hops, origin))
  if listed.any(trip => trip.transfers >= 2) { found.push("two transfers") }
  found
}

// Names the hard cases of a leg on which a ship doesn't make up her lateness.
fn carry_features(world: World, from: Berthing, to: Berthing) -> List<Text> {
  var found = List<Text>()
  if from.service != to.service { found.push("late into another service") }
  if fleet.is_discharge_only(world, to) { found.push("late into discharge-only call") }
  if world.recovery_speeds.has(to.ship) {
    gain = (from.departure - from.closes) - (to.arrival - to.opens)
    if gain > 0 { found.push("gains at recovery speed") }
    if gain == 0 { found.push("only holds her ground") }
    if gain < -hour { found.push("loses ground at top speed") }
  }

  if to.hold > 0 { found.push("carried and held") }
  if to.delay > 0 { found.push("carried and delayed") }
  if to.arrival > to.opens + week { found.push("over a week late") }
  found
}

fn rounding_feature(made: Arrival) -> Str? {
  if made.rounded_by == 0 { return none }
  if made.rounded_by > hour / 2 { return "too slow for the nearest hour" }
  if made.rounded_by > 0 { return "rounded up" }
  if made.call.arrival == made.call.due() { "rounded back to due" } else { "rounded down" }
}

test "the networks are varied enough to be worth comparing" {
  set_time_limit(120s)
  seen = List.filled_by(300, seed => features(generate(u32(seed)))).flat_map(names => names)
  expect seen.count(name => name == "accepted") >= 180
  for name in [
    "two places",
    "needs a line",
    "would need",
    "loses an hour",
    "cuts across",
    "changes service",
    "two transfers",
    "discharge only",
    "skips discharge-only call",
    "delays discharge-only call",
    "holds discharge-only call",
    "carried and held",
    "carried and delayed",
    "late into another service",
    "late into discharge-only call",
    "over a week late",
    "gains at recovery speed",
    "only holds her ground",
    "loses ground at top speed",
    "rounded up",
    "rounded down",
    "rounded back to due",
    "too slow for the nearest hour",
  ] {
    expect seen.has(name)
  }
}

// Names the hard cases of ships that are given to several services.
fn sharing_features(world: World) -> List<Text> {
  if fleet.complaint(world) is not none { return [] }
  calls = fleet.calls_until(world, fleet.horizon(world))
  passages(world, calls)
    .flat_map(passage => idle_features(world, calls, passage) + joining_features(world, passage))
}

// Names each voyage that the ship is given during this passage, but never sails.
fn idle_features(world: World, calls: [Berthing], passage: Passage) -> List<Text> {
  (from, to) = (passage.from, passage.to.call)
  var found = List<Text>()
  for idle in calls.filter(call => call.ship == from.ship and call.fate is :skipped) {
    if idle.number == 1
        and from.opens < idle.opens < to.opens
        and not fleet.is_sailed(world, idle) {
      found.push(if idle.service == from.service { "idle turn" } else { "idle on another loop" })
    }
  }

  found
}

// Names the hard cases of a passage from one service to another.
fn joining_features(world: World, passage: Passage) -> List<Text> {
  (from, to) = (passage.from, passage.to.call)
  if from.service == to.service { return [] }
  if not fleet.joins_at_home(world, from, to) { return ["joins elsewhere"] }
  if fleet.is_discharge_only(world, from) { return ["empty from discharge-only call"] }
  if not passage.to.is_laden { return ["empty past discharge-only call"] }

  var found = List<Text>()
  own = world.loops[from.service]
  if own.call_count(from.turn) > own.legs.size { found.push("home before discharge-only call") }
  if to.number > 1 { found.push("joins partway") }
  if from.place == to.place { found.push("already home") }
  if fleet.distance(world, from.place, to.place) is none {
    found.push(if passage.to.is_added_up { "added-up miles home" } else { "last leg home" })
  }

  found
}

test "the networks with shared ships are varied enough too" {
  set_time_limit(120s)
  seen = List
    .filled_by(50, seed => sharing_features(generate_shared(u32(seed))))
    .flat_map(names => names)
  for name in [
    "joins elsewhere",
    "empty from discharge-only call",
    "empty past discharge-only call",
    "home before discharge-only call",
    "joins partway",
    "already home",
    "added-up miles home",
    "last leg home",
    "idle turn",
    "idle on another loop",
  ] {
    expect seen.has(name)
  }
}
