// The rows that the model expects on the ships' and the ports' sheets, cell by cell.
import ./fleet { Arrival, Berthing }
import ./places { Place, day, hour }
import ./world { World, knots_text }

// A call, with its ship's previous one and the port that cargo can go on to.
pub data Listing {
  call: Berthing,
  previous: Berthing? = none,
  miles: Int? = none,
  next: Place? = none,
  cause: Berthing? = none,  // Only a carried call has one.
}

// Returns the calls that are at least partly in the period, in order of arrival.
pub fn listings(world: World, calls: [Berthing]) -> List<Listing> {
  var all = calls.filter(call => call.fate is not :made).map(call => Listing { call })
  for ship, _ in world.top_speeds {
    made = fleet.arrivals(world, calls, ship)
    for i, arrival in made {
      next: Place? = if made.get(i + 1) is some(later) and later.is_laden {
        later.call.place
      } else {
        none
      }

      all.push(Listing {
        call: arrival.call,
        previous: made.get(i - 1)?.call,
        miles: arrival.miles,
        next,
        cause: cause_of(arrival.call, made[..i]),
      })
    }
  }

  all.retain(listing => is_in_period(world, listing.call))
  all.sorted_by(listing => (listing.call.arrival, listing.call.service, listing.call.turn))
}

fn cause_of(call: Berthing, before: [Arrival]) -> Berthing? {
  if call.arrival == call.due() { return none }
  before.last_where(made => {
    made.call.hold > 0 or (made.call.delay > 0 and made.call.arrival == made.call.due())
  })?.call
}

// Returns what the command should print after its first line.
pub fn lateness_summary(all: [Listing]) -> Text {
  carried = all.map(listing => listing.call).filter(call => call.arrival > call.due())
  most = carried.map(call => call.arrival - call.opens).max() else return ""
  count = if carried.size == 1 { "1 call" } else { "{carried.size} calls" }
  "Lateness carries on to {count}, by up to {hours_text(most)} hours."
}

fn is_in_period(world: World, call: Berthing) -> Bool {
  call.departure >= call.place.utc(world.first_day)
    and call.arrival < call.place.utc(world.last_day + day)
}

pub fn of_ship(world: World, all: [Listing], ship: Str) -> List<List<Text>> {
  own = all.filter(listing => listing.call.ship == ship)
  own
    .group_by(listing => (listing.call.service, listing.call.turn))
    .values()
    .sorted_by(voyage => {
      (voyage.filter(listing => listing.call.fate is :made) + voyage)[0].call.arrival
    })
    .flat_map(voyage => voyage.map(listing => ship_row(world, listing)))
}

fn ship_row(world: World, listing: Listing) -> List<Text> {
  call = listing.call
  var leg: List<Text> = ["", ""]
  if listing.previous is some(from) and listing.miles is some(miles) {
    leg = ["{miles}", knots_text(fleet.speed_for(miles, call.arrival - from.departure))]
  }

  numbers(world, call)
    + [call.place.code(), call.place.name]
    + times(call)
    + leg
    + [remarks(world, listing)]
}

pub fn of_port(world: World, all: [Listing], place: Place) -> List<List<Text>> {
  all.filter(listing => listing.call.place == place).map(listing => port_row(world, listing))
}

fn port_row(world: World, listing: Listing) -> List<Text> {
  call = listing.call
  from: Text = if listing.previous is some(previous) { previous.place.code() } else { "" }
  var onward: List<Text> = ["", ""]
  if listing.next is some(next) {
    onward = [next.code(), call.place.shown(call.arrival - world.ports[call.place].cutoff)]
  }

  times(call)
    + [call.ship.lower_ascii()]
    + numbers(world, call)
    + [from]
    + onward
    + [remarks(world, listing)]
}

fn numbers(world: World, call: Berthing) -> List<Text> {
  ["S{call.service}", "{world.loops[call.service].first_voyage + call.turn}", "{call.number}"]
}

fn times(call: Berthing) -> List<Text> {
  match call.fate {
    :made => [call.place.shown(call.arrival), call.place.shown(call.departure)]
    :skipped => ["SKIPPED", ""]
    :canceled => ["CANCELED", ""]
  }
}

fn remarks(world: World, listing: Listing) -> Text {
  call = listing.call
  if call.fate is not :made { return "was due {call.place.shown(call.arrival)}" }
  own = world.loops[call.service]
  var notes = List<Text>()
  if call.ship != own.rostered(call.turn) {
    notes.push("replaces {own.rostered(call.turn).lower_ascii()}")
  }

  late = call.arrival - call.opens
  if listing.cause is some(cause) {
    notes.push("{hours_text(late)} hours late from {cause_name(world, cause)}")
  } else if late > 0 {
    notes.push("{hours_text(late)} hours late")
  }

  if call.hold > 0 { notes.push("held {hours_text(call.hold)} hours") }
  if call.number > own.legs.size { notes.push("discharge only") }
  notes.join("; ")
}

// The number is needed if another of the loop's calls is at the same port.
fn cause_name(world: World, cause: Berthing) -> Text {
  name = "{numbers(world, cause)[..2].join(" ")} {cause.place.code()}"
  for index, leg in world.loops[cause.service].legs {
    if leg.place == cause.place and index + 1 != cause.number {
      return "{name} call {cause.number}"
    }
  }

  name
}

pub fn hours_text(minutes: Int) -> Text { "{minutes / hour}:{(minutes % hour).zero_pad(2)}" }
