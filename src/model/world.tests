// A small network and the options to run it with, as the model holds them.
import ./places { Place, clock_text, date_text, day, hour, week }

pub data World {
  ports: Map<Place, Terminal> = Map(),
  top_speeds: Map<Text, Int> = Map(),  // In tenths of a knot, as are all speeds.
  recovery_speeds: Map<Text, Int> = Map(),
  loops: List<Loop> = [],
  distances: Map<(Place, Place), Int> = Map(),
  first_day: Int,  // Local midnight, as is `last_day`.
  last_day: Int,
  max_days: Int,
  max_transfers: Int,
}

pub data Terminal { cutoff: Int, handling: Int?, is_hourly: Bool = false }

// `changes` goes by weeks since the first voyage.
pub data Loop {
  first_voyage: Int,
  roster: List<Text>,
  legs: List<Leg>,
  changes: Map<Int, Change> = Map(),
}

// A port of a loop, with the local time at which the first voyage berths there.
pub data Leg { place: Place, berths: Int, stays: Int, miles: Int, speed: Int }

// The exceptions of one voyage. Calls are given by their indexes in the voyage.
pub data Change {
  is_canceled: Bool = false,
  replacement: Text? = none,
  skipped: Set<Int> = Set(),
  delays: Map<Int, Int> = Map(),
  holds: Map<Int, Int> = Map(),
}

pub fn Loop.change(self, turn: Int) -> Change { @changes.get(turn) else Change {} }
pub fn Loop.rostered(self, turn: Int) -> Text { @roster[turn % @roster.size] }
pub fn Loop.ship(self, turn: Int) -> Text { @change(turn).replacement else @rostered(turn) }

pub fn Loop.call_count(self, turn: Int) -> Int {
  next = turn + @roster.size
  carries_on = not @change(next).is_canceled and @ship(next) == @ship(turn)
  @legs.size + if @change(turn).is_canceled or carries_on { 0 } else { 1 }
}

pub fn World.options(self) -> Text {
  "--from {date_text(@first_day)} --to {date_text(@last_day)} "
    + "--max-days {@max_days} --max-transfers {@max_transfers}"
}

pub fn World.plan(self) -> Text {
  var plan = ""
  for place, terminal in @ports {
    plan += "\nport {place.code()} {place.name} {place.zone} cutoff {length_text(terminal.cutoff)}"
    if terminal.handling is some(handling) { plan += " hub {length_text(handling)}" }
    if terminal.is_hourly { plan += " hourly" }
  }

  for ship, speed in @top_speeds {
    plan += "\nship {ship} {ship.lower_ascii()} max {knots_text(speed)} kn"
    if @recovery_speeds.get(ship) is some(own) { plan += " recover {knots_text(own)} kn" }
  }

  for (from, to), miles in @distances { plan += "\ndistance {from.code()} {to.code()} {miles} nm" }
  for service, own in @loops { plan += own.lines("S{service}") }
  plan
}

fn Loop.lines(self, code: Str) -> Text {
  var plan = "\nservice {code} Loop starts {date_text(@legs[0].berths)} voyage {@first_voyage}"
  plan += "\nships {@roster.join(" ")}"
  for leg in @legs {
    window = "{weekly(leg.berths)} to {weekly(leg.berths + leg.stays)}"
    plan += "\ncall {leg.place.code()} {window} then {leg.miles} nm at {knots_text(leg.speed)} kn"
  }

  for turn, change in @changes {
    voyage = "{code} {@first_voyage + turn}"
    if change.is_canceled { plan += "\ncancel {voyage}" }
    if change.replacement is some(ship) { plan += "\nreplace {voyage} with {ship}" }
    for index in 0..=@legs.size {
      call = "{voyage} {@legs[index % @legs.size].place.code()} call {index + 1}"
      if change.skipped.has(index) { plan += "\nskip {call}" }
      if change.holds.get(index) is some(hold) { plan += "\nhold {call} by {length_text(hold)}" }
      if change.delays.get(index) is some(delay) {
        plan += "\ndelay {call} by {length_text(delay)}"
      }
    }
  }

  plan
}

pub fn knots_text(tenths: Int) -> Text { "{tenths / 10}.{tenths % 10}" }
fn length_text(minutes: Int) -> Text { "{minutes / hour}h{minutes % hour}m" }

fn weekly(local: Int) -> Text {
  weekday = ["Thu", "Fri", "Sat", "Sun", "Mon", "Tue", "Wed"][local % week / day]
  "{weekday} {clock_text(local)}"
}
