// The model's schedule: where each ship goes, and whether it can. It's written from README.md and
// NOTES.md to be slow and obvious, and shares no code with the program.
import ./places { Place, day, hour, week }
import ./world { Loop, World, knots_text }

pub data Berthing {
  service: Int,
  turn: Int,  // Weeks since the service's first voyage.
  number: Int,
  ship: Text,
  place: Place,
  opens: Int,  // Its berth window.
  closes: Int,
  arrival: Int,
  departure: Int,
  delay: Int,
  hold: Int,
  fate: Fate,
}

pub fn Berthing.due(self) -> Int { @opens + @delay }

pub type Fate = made | skipped | canceled

// A call that's made, and how its ship gets there. `miles` is none if the plan doesn't say.
pub data Arrival {
  call: Berthing,
  miles: Int?,
  is_laden: Bool,
  is_added_up: Bool = false,
  rounded_by: Int = 0,
}

// Ships are checked on the voyages that begin by this time.
pub fn horizon(world: World) -> Int {
  ends = world.ports.keys().map(place => place.utc(world.last_day + day))
  spans = world.loops.map(own => (1 + most_idle_turns(own)) * own.roster.size * week + day)
    + [world.max_days * day]
  var end = (ends.max() else panic("it has ports")) + (spans.max() else panic("it has loops"))
  loop {
    sailing = calls_until(world, end).filter(call => call.fate is not :canceled)
    latest = by_voyage(sailing).map(own => joining_time(own)).max() else return end
    if latest <= end { return end }
    end = latest
  }
}

fn by_voyage(calls: [Berthing]) -> List<List<Berthing>> {
  calls.group_by(call => (call.service, call.turn)).values()
}

fn joining_time(own: [Berthing]) -> Int { (own.filter(call => call.fate is :made) + own)[0].opens }

// Returns the most turns in a row in which one of the loop's ships skips every call.
fn most_idle_turns(own: Loop) -> Int {
  var in_a_row = Map<Int, Int>()
  for turn in own.changes.keys().sorted() {
    if own.change(turn).skipped.count(index => index < own.legs.size) == own.legs.size {
      in_a_row[turn] = 1 + (in_a_row.get(turn - own.roster.size) else 0)
    }
  }

  in_a_row.values().max() else 0
}

// Returns the calls of the voyages that begin by `end`.
pub fn calls_until(world: World, end: Int) -> List<Berthing> {
  var calls = List<Berthing>()
  for service, own in world.loops {
    var turn = 0
    while own.legs[0].place.utc(own.legs[0].berths + turn * week) <= end {
      calls.append(voyage(world, service, turn))
      turn += 1
    }
  }

  calls
}

fn voyage(world: World, service: Int, turn: Int) -> List<Berthing> {
  own = world.loops[service]
  next = turn + own.roster.size
  change = own.change(turn)
  List.filled_by(own.call_count(turn), index => {
    (weeks, stop) = if index < own.legs.size { (turn, index) } else { (next, 0) }
    leg = own.legs[stop]
    delay = change.delays.get(index) else 0
    is_made = not change.is_canceled and not change.skipped.has(index)
    hold = if is_made { change.holds.get(index) else 0 } else { 0 }
    opens = leg.place.utc(leg.berths + weeks * week)
    closes = leg.place.utc(leg.berths + leg.stays + weeks * week)
    Berthing {
      service,
      turn,
      number: index + 1,
      ship: own.ship(turn),
      place: leg.place,
      opens,
      closes,
      arrival: opens + delay,
      departure: closes + delay + hold,
      delay,
      hold,
      fate: if change.is_canceled {
        :canceled
      } else if change.skipped.has(index) {
        :skipped
      } else {
        :made
      },
    }
  })
}

// A ship takes its voyages in the order in which it joins them.
fn track(calls: [Berthing], ship: Str) -> List<Berthing> {
  by_voyage(calls.filter(call => call.ship == ship and call.fate is not :canceled))
    .sorted_by(own => joining_time(own))
    .flat_map(own => own)
}

pub fn arrivals(world: World, calls: [Berthing], ship: Str) -> List<Arrival> {
  var made = List<Arrival>(), skipped = List<Berthing>()
  for call in track(calls, ship) {
    if call.fate is :skipped {
      skipped.push(call)
      continue
    }

    var arrival = Arrival { call, miles: none, is_laden: false }
    if made.last() is some(previous) {
      skipped.retain(one => one.service == previous.call.service or is_sailed(world, one))
      arrival = passage(world, previous.call, skipped, call)
      if arrival.miles is some(miles) and previous.call.departure > previous.call.closes {
        speed = world.recovery_speeds.get(ship) else world.top_speeds[ship]
        arrival.call = after_late_start(previous.call, call, miles, speed, world.top_speeds[ship])
        if world.ports[call.place].is_hourly and arrival.call.arrival > call.due() {
          booked = booked_time(previous.call, arrival.call, miles, world.top_speeds[ship])
          arrival.rounded_by = booked - arrival.call.arrival
          arrival.call.arrival += arrival.rounded_by
          arrival.call.departure += arrival.rounded_by
        }
      }
    }

    made.push(arrival)
    skipped.clear()
  }

  made
}

// Whether any call of this one's voyage is made.
pub fn is_sailed(world: World, call: Berthing) -> Bool {
  voyage(world, call.service, call.turn).any(one => one.fate is :made)
}

fn passage(world: World, from: Berthing, skipped: [Berthing], to: Berthing) -> Arrival {
  way = [from] + skipped + [to]
  var legs = List<Int?>(), stretches = List<Int?>()
  for i in 1..way.size {
    leg = loop_leg(world, way[i - 1], way[i])
    legs.push(leg)
    stretches.push(leg else straight(world, way[i - 1], way[i]))
  }

  // Each of these overrides the one before.
  var miles: Int? = none
  if not stretches.has(none) { miles = stretches.filter_map(stretch => stretch).sum() }
  if straight(world, from, to) is some(direct) { miles = direct }
  if legs is [some(only)] { miles = only }

  var brings_home = joins_at_home(world, from, to) and not is_discharge_only(world, from)
  for call in skipped {
    if is_discharge_only(world, call) and call.opens <= to.opens { brings_home = false }
  }

  Arrival {
    call: to,
    miles,
    is_laden: brings_home or not legs.has(none),
    is_added_up: legs.size > 1 and straight(world, from, to) is none,
  }
}

pub fn is_discharge_only(world: World, call: Berthing) -> Bool {
  call.number > world.loops[call.service].legs.size
}

pub fn joins_at_home(world: World, from: Berthing, to: Berthing) -> Bool {
  from.service != to.service and to.place == world.loops[from.service].legs[0].place
}

fn straight(world: World, from: Berthing, to: Berthing) -> Int? {
  if distance(world, from.place, to.place) is some(miles) { return miles }
  legs = world.loops[from.service].legs
  if from.number != legs.size or not joins_at_home(world, from, to) { return none }
  legs[legs.size - 1].miles
}

// Returns the call as a ship makes it when she has left the one before late.
fn after_late_start(
  from: Berthing,
  to: Berthing,
  miles: Int,
  speed: Int,
  top_speed: Int,
) -> Berthing {
  var arrival = from.departure + minutes_at(speed, miles)
  left_late = from.departure - from.closes
  if arrival - to.opens > left_late { arrival = to.opens + left_late }
  if arrival < to.due() { arrival = to.due() }
  if arrival <= from.departure or speed_for(miles, arrival - from.departure) > top_speed {
    arrival = from.departure + minutes_at(top_speed, miles)
  }

  Berthing { ..to, arrival, departure: arrival + to.closes - to.opens + to.hold }
}

fn minutes_at(speed: Int, miles: Int) -> Int {
  var minutes = miles * 10 * hour / speed
  while minutes == 0 or speed_for(miles, minutes) > speed { minutes += 1 }
  minutes
}

// Returns when a carried call arrives at an hourly port, by trying each minute.
fn booked_time(from: Berthing, to: Berthing, miles: Int, top_speed: Int) -> Int {
  var up = to.arrival, down = to.arrival
  while not to.place.is_on_hour(up) { up += 1 }
  while not to.place.is_on_hour(down) { down -= 1 }

  var booked = if to.arrival - down < up - to.arrival { down } else { up }
  if booked <= to.due() { booked = to.due() }
  if booked <= from.departure or speed_for(miles, booked - from.departure) > top_speed { return up }
  booked
}

fn loop_leg(world: World, from: Berthing, to: Berthing) -> Int? {
  legs = world.loops[from.service].legs
  goes_on = from.turn == to.turn or from.number == legs.size
  if from.service == to.service and goes_on { legs[from.number - 1].miles } else { none }
}

pub fn distance(world: World, from: Place, to: Place) -> Int? {
  for ends, miles in world.distances {
    if ends == (from, to) or ends == (to, from) { return miles }
  }

  if from == to { 0 } else { none }
}

pub fn speed_for(miles: Int, minutes: Int) -> Int { (miles * 10 * hour).ceil_div(minutes) }

// How the program's refusal should begin, and the ports between which it added up the miles.
pub data Complaint { start: Text, added_up: Text? = none }

// Returns none if the program should accept the plan.
pub fn complaint(world: World) -> Complaint? {
  first_missing_call(world) else first_conflict(world, calls_until(world, horizon(world)))
}

fn first_missing_call(world: World) -> Complaint? {
  for service, own in world.loops {
    for turn, change in own.changes {
      index = own.call_count(turn)
      is_named = change.skipped.has(index) or change.delays.has(index) or change.holds.has(index)
      if not is_named { continue }
      name = "S{service} {own.first_voyage + turn}"
      call = "{name} {own.legs[0].place.code()} call {index + 1}"
      above = world.plan().lines().find_where(line => line.contains(call)) else panic("it's there")
      return Complaint { start: "line {above + 1}: {name} has no \"discharge only\" call" }
    }
  }

  none
}

pub fn first_conflict(world: World, calls: [Berthing]) -> Complaint? {
  for ship, top_speed in world.top_speeds {
    made = arrivals(world, calls, ship)
    for i in 1..made.size {
      (from, to) = (made[i - 1].call, made[i].call)
      if to.due() <= from.closes {
        return Complaint { start: "{ship} would be in two places at once" }
      }

      ports = "{from.place.code()} {to.place.code()}"
      miles = made[i].miles
        else return Complaint { start: "{ship} needs a line \"distance {ports} " }

      speed = speed_for(miles, to.due() - from.closes)
      if speed > top_speed {
        return Complaint {
          start: "{ship} would need {knots_text(speed)} kn for {miles} nm",
          added_up: if made[i].is_added_up { ports } else { none },
        }
      }
    }
  }

  none
}
