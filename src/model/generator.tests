// Makes small random networks, most of which can only just be sailed. variety.tests checks that
// they have every hard case.
import random { Rng }
import ./fleet
import ./places { Place, day, hour, week }
import ./world { Change, Leg, Loop, Terminal, World }

const slowest = 10
const fastest = 999

// `grain` is the step between the times that are drawn. A coarse one makes ties and exact
// connections common. In a `long_stay` of most of a week, other ships can come, go and come back.
type Dice { rng: Rng, grain: Int = 1, long_stay: Int = 2 * day }

fn Dice.one_in(edit self, count: Int) -> Bool { @rng.below(count) == 0 }
fn Dice.pick<T: Copy>(edit self, items: [T]) -> T { items[@rng.below(items.size)] }
fn Dice.time_below(edit self, limit: Int) -> Int { @grain * @rng.below(limit / @grain) }

pub fn generate(seed: u32) -> World {
  var dice = Dice { rng: random.new(seed) }
  if dice.one_in(3) { dice.long_stay = 6 * day }
  var (world, monday) = set_up([1, 15, 6 * hour, 6 * hour], edit dice)

  // In a chain, each loop has just two neighboring hubs, so cargo needs several transfers.
  is_chain = dice.one_in(4)
  choices = if dice.grain < hour { Place.all[..] } else { Place.all[..5] }
  while world.ports.size < 5 {
    handling: Int? = if not is_chain and dice.one_in(4) { none } else { dice.time_below(54 * hour) }
    place = dice.pick(choices)
    world.ports[place] = Terminal { cutoff: dice.time_below(3 * day), handling }
  }

  add_distances(edit world, edit dice)

  ports = world.ports.keys()
  for service in 0..4 {
    served = if is_chain { ports[service..service + 2] } else { ports[..] }
    add_loop(edit world, service, served, monday, edit dice)
  }

  finish(world, edit dice)
}

// Makes three short loops, each in its own part of the week, so that one ship can work several.
pub fn generate_shared(seed: u32) -> World {
  var dice = Dice { rng: random.new(seed) }
  var (world, monday) = set_up([1, hour], edit dice)
  ports = Place.all[..4]
  for place in ports {
    handling: Int? = if dice.one_in(4) { none } else { dice.time_below(12 * hour) }
    world.ports[place] = Terminal { cutoff: dice.time_below(day), handling }
  }

  // Loops that all start at one port need no distances.
  has_one_home = dice.one_in(2)
  if not has_one_home { add_distances(edit world, edit dice) }

  var ships: List<Text> = ["A", "B", "C"]
  for ship in ships { world.top_speeds[ship] = fastest }
  for service in 0..3 {
    var legs = List<Leg>()
    for stop in 0..2 + dice.rng.below(2) {
      place = if stop == 0 and (has_one_home or dice.one_in(2)) {
        ports[0]
      } else {
        dice.pick(ports)
      }

      legs.push(Leg {
        place,
        berths: monday + (service * 3 + stop) * 18 * hour + place.winter,
        stays: dice.grain + dice.time_below(8 * hour),
        miles: 50 + dice.rng.below(100),
        speed: 200,
      })
    }

    dice.rng.shuffle(edit ships)
    var own = Loop { first_voyage: 1, roster: copy ships[..dice.pick([1, 1, 2])], legs }
    own.changes[dice.rng.below(4)] = Change { skipped: Set.of([dice.rng.below(legs.size)]) }
    world.loops.push(own)
  }

  finish(world, edit dice)
}

// Gives the dice one of these grains. Returns a world that has only its options, and the Monday of
// the week in which its loops are to start.
fn set_up(grains: [Int], edit dice: Dice) -> (World, Int) {
  dice.grain = dice.pick(grains)
  monday = dice.pick(places.seasons)
  first_day = monday + day * (dice.rng.below(18) - 3)
  world = World {
    first_day,
    last_day: first_day + day * dice.rng.below(24),
    max_days: dice.pick([1, 7, 14, 21, 21, 21, 28, 35]),
    max_transfers: dice.pick([0, 1, 2, 2, 2, 3, 9]),
  }

  (world, monday)
}

// Takes a world that has its ports and loops, and draws all the rest.
fn finish(take world: World, edit dice: Dice) -> World {
  for spare in ["X", "Y", "Z"] { world.top_speeds[spare] = fastest }
  can_be_sailed = add_exceptions(edit world, edit dice)
  if can_be_sailed {
    slow_down(edit world, edit dice)
    add_recovery_speeds(edit world, edit dice)
    if dice.one_in(2) { add_hourly_ports(edit world, edit dice) }
  }

  world
}

// An exception that makes the plan impossible is usually taken back. If not, it's the last, and
// this returns false.
fn add_exceptions(edit world: World, edit dice: Dice) -> Bool {
  for _ in 0..dice.rng.below(46) {
    var changed = copy world
    if dice.one_in(5) {
      change_discharge_only_call(edit changed, edit dice)
    } else {
      add_exception(edit changed, edit dice)
    }

    if fleet.complaint(changed) is none {
      world = changed
    } else if dice.one_in(12) {
      world = changed
      return false
    }
  }

  true
}

fn add_recovery_speeds(edit world: World, edit dice: Dice) {
  for ship, top_speed in world.top_speeds {
    if dice.one_in(2) {
      world.recovery_speeds[ship] = slowest + dice.rng.below(top_speed - slowest + 1)
    }
  }
}

// Each loop also gets holds of under an hour, which rounding may undo.
fn add_hourly_ports(edit world: World, edit dice: Dice) {
  for place in world.ports.keys() { world.ports[place].is_hourly = not dice.one_in(3) }
  for edit own in world.loops {
    for turn in 0..dice.rng.below(3) {
      edit change = own.changes.get_or_insert(turn, Change {})
      stop = dice.rng.below(own.legs.size)
      if not change.holds.has(stop) { change.holds[stop] = dice.rng.below(hour) }
    }
  }
}

fn add_distances(edit world: World, edit dice: Dice) {
  rarity = dice.pick([1, 3, 20])
  ports = world.ports.keys()
  for from in ports {
    for to in ports {
      if fleet.distance(world, from, to) is none and dice.one_in(rarity) {
        world.distances[(from, to)] = 1 + dice.rng.below(1500)
      }
    }
  }
}

fn add_loop(edit world: World, service: Int, served: [Place], monday: Int, edit dice: Dice) {
  var legs = List<Leg>()
  for _ in 0..2 + dice.rng.below(3) { legs.push(random_leg(served, monday, edit dice)) }

  // A link of a chain calls at both of its ports, or the chain would usually be broken.
  if served.size == 2 {
    for i, place in served { legs[i].place = place }
  }

  legs.push(legs[0])
  for i in 1..legs.size {
    if dice.one_in(4) {
      legs[i - 1].miles = tight_miles(legs[i - 1], legs[i]) + dice.rng.below(2)
    }

    legs[i].berths -= week  // Across the date line, it may still be last week.
    while not reaches(legs[i - 1], legs[i]) { legs[i].berths += week }
  }

  home = legs.pop() else panic("it was just pushed")
  ship_count = (home.berths - legs[0].berths) / week + dice.pick([0, 0, 0, 0, 1, 2])
  roster = List<Text>.filled_by(ship_count, turn => "S{service}T{turn}")
  for ship in roster { world.top_speeds[ship] = fastest }
  world.loops.push(Loop { first_voyage: dice.pick([0, 1, 98]), roster, legs })
}

fn Leg.leaves(self) -> Int { @place.utc(@berths + @stays) }
fn Leg.covers(self, minutes: Int) -> Bool { minutes * @speed >= @miles * 10 * hour }

pub fn reaches_in_real_time(from: Leg, to: Leg) -> Bool {
  from.covers(to.place.utc(to.berths) - from.leaves())
}

// The first voyage also makes a window that's still to open, by that port's clock as she left.
fn reaches(from: Leg, to: Leg) -> Bool {
  reaches_in_real_time(from, to)
    or (to.place.utc(to.berths) > from.leaves() and from.covers(time_by_old_clock(from, to)))
}

fn time_by_old_clock(from: Leg, to: Leg) -> Int {
  to.berths - to.place.offset(from.leaves()) - from.leaves()
}

// Returns the most miles that would get to the next window, if the clocks didn't change.
fn tight_miles(from: Leg, to: Leg) -> Int {
  max(time_by_old_clock(from, to).floor_mod(week) * from.speed / (10 * hour), 1)
}

fn random_leg(served: [Place], monday: Int, edit dice: Dice) -> Leg {
  longest = dice.pick([12 * hour, 12 * hour, dice.long_stay])
  stays = dice.grain + dice.time_below(longest)

  // The clocks change in the small hours of Sunday, so windows often open or close then.
  small_hours = 6 * day + dice.time_below(6 * hour) % (3 * hour)
  any_time = dice.time_below(week)
  Leg {
    place: dice.pick(served),
    berths: monday
      + dice.pick([any_time, any_time, any_time, any_time, small_hours, small_hours - stays]),
    stays,
    miles: 200 + 100 * dice.rng.below(8),
    speed: dice.pick([200, 200, 175, 213]),
  }
}

type Exception =
  | cancel
  | skip
  | skip_all
  | delay
  | hold
  | delay_and_hold
  | use_spare
  | use_slow_spare
  | borrow_ship
  | borrow_briefly
  | call_off_loan

fn add_exception(edit world: World, edit dice: Dice) {
  ships = world.top_speeds.keys()
  edit own = world.loops[dice.rng.below(world.loops.size)]
  stop_count = own.legs.size
  stop = dice.rng.below(stop_count)
  edit change = own.changes.get_or_insert(dice.rng.below(7), Change {})
  match dice.pick<Exception>([:skip, :skip, :use_spare] + Exception.all) {
    :cancel => change.is_canceled = true
    :skip => change.skipped.add(stop)
    :skip_all => for index in 0..stop_count { change.skipped.add(index) }
    :delay => {
      longest = dice.pick([day, day, 9 * day])
      change.delays[stop] = dice.time_below(longest)
    }
    :hold => {
      longest = dice.pick([day, 3 * day, 9 * day])
      change.holds[stop] = dice.time_below(longest)
    }
    :delay_and_hold => {
      change.delays[stop] = dice.time_below(3 * day)
      change.holds[stop] = dice.time_below(3 * day)
    }
    :use_spare => change.replacement = dice.pick(ships.last_items(3))
    :use_slow_spare => {
      // With every call delayed, `slow_down` may leave her too slow for the loop's own timetable.
      change.replacement = dice.pick(ships.last_items(3))
      for index in 0..=stop_count { change.delays[index] = day + dice.time_below(day) }
    }
    :borrow_ship => change.replacement = dice.pick(ships)
    :borrow_briefly => {
      change.replacement = dice.pick(ships)
      change.skipped.add(stop_count)
    }
    :call_off_loan => {
      change.replacement = dice.pick(ships)
      for index in 0..=stop_count { change.skipped.add(index) }
    }
  }
}

// Skips, delays or holds a "discharge only" call, and now and then one that the voyage may not
// have.
fn change_discharge_only_call(edit world: World, edit dice: Dice) {
  edit own = world.loops[dice.rng.below(world.loops.size)]
  is_careless = dice.one_in(8)
  turns = List
    .filled_by(7, turn => turn)
    .filter(turn => is_careless or own.call_count(turn) > own.legs.size)
  if turns.is_empty() { return }

  index = own.legs.size
  edit change = own.changes.get_or_insert(dice.pick(turns), Change {})
  if dice.one_in(2) {
    change.skipped.add(index)
  } else if dice.one_in(3) {
    change.holds[index] = dice.time_below(9 * day)
  } else {
    change.delays[index] = dice.time_below(9 * day)
  }
}

// Gives each ship just the speed that it needs, or now and then a tenth of a knot less.
fn slow_down(edit world: World, edit dice: Dice) {
  calls = fleet.calls_until(world, fleet.horizon(world))
  for ship in world.top_speeds.keys() {
    made = fleet.arrivals(world, calls, ship)
    var needed = 11
    for i in 1..made.size {
      at_sea = made[i].call.due() - made[i - 1].call.closes
      if at_sea > 0 and made[i].miles is some(miles) {
        needed = max(needed, fleet.speed_for(miles, at_sea))
      }
    }

    world.top_speeds[ship] = min(needed, fastest) - if dice.one_in(150) { 1 } else { 0 }
  }
}
