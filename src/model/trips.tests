// The model's port-to-port tables, found by trying every chain of ships.
import ./fleet { Berthing }
import ./places { Place, day }
import ./world { World }

// A stretch for which cargo can stay on one ship. It's direct if it passes neither of its ends.
pub data Hop { from: Berthing, to: Berthing, is_direct: Bool }

pub fn hops(world: World, calls: [Berthing]) -> List<Hop> {
  var found = List<Hop>()
  for ship, _ in world.top_speeds {
    made = fleet.arrivals(world, calls, ship)
    for i in 0..made.size {
      for j in i + 1..made.size {
        (from, to) = (made[i].call, made[j].call)
        if not made[j].is_laden or to.arrival - from.departure > world.max_days * day { break }
        passes_an_end = made[i + 1..j].any(stop => [from.place, to.place].has(stop.call.place))
        found.push(Hop { from, to, is_direct: not passes_an_end })
        if to.service != from.service { break }
      }
    }
  }

  found
}

// Its cargo has to be at the terminal by `due`.
pub data Trip { due: Int, leaves: Int, to: Place, arrives: Int, transfers: Int }

fn Trip.of(world: World, hop: Hop) -> Trip {
  due = hop.from.arrival - world.ports[hop.from.place].cutoff
  Trip { due, leaves: hop.from.departure, to: hop.to.place, arrives: hop.to.arrival, transfers: 0 }
}

fn Trip.beats(self, other: Trip) -> Bool {
  @to == other.to
    and @due >= other.due
    and @leaves >= other.leaves
    and @arrives <= other.arrives
    and @transfers <= other.transfers
    and self != other
}

// Returns the trips that the origin's table should have.
pub fn worth_listing(world: World, all_hops: [Hop], origin: Place) -> List<Trip> {
  first_hops = all_hops.filter(
    hop => hop.from.place == origin and hop.from.departure >= origin.utc(world.first_day)
  )
  var all = Set.of(first_hops.map(hop => Trip.of(world, hop)))
  for transfers in 1..=world.max_transfers {
    for trip in all.keys().filter(trip => trip.transfers == transfers - 1) {
      handling = world.ports[trip.to].handling else continue
      for hop in all_hops {
        connects = hop.from.place == trip.to and hop.from.departure >= trip.arrives + handling
        if connects and hop.to.arrival - trip.leaves <= world.max_days * day {
          all.add(Trip { ..trip, to: hop.to.place, arrives: hop.to.arrival, transfers })
        }
      }
    }
  }

  direct = first_hops.filter(hop => hop.is_direct).map(hop => Trip.of(world, hop))
  unbeaten =
    all.keys().filter(trip => trip.transfers > 0 and not all.any(other => other.beats(trip)))
  (direct + unbeaten).filter(
    trip => trip.to != origin and trip.leaves < origin.utc(world.last_day + day)
  )
}
