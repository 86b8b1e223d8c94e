// How a container travels: a ride on one ship, or several with transfers between them.
import ./itinerary { Itinerary }
import ./passage
import ./plan { Plan, Port }
import ./schedule { Schedule }
import ./voyages { Call }

part spec/journey

pub type Ride { pub readonly load: Call, pub readonly discharge: Call }
  // Cargo is never loaded or discharged at a call that's skipped or canceled.
  claim @load.status is :made and @discharge.status is :made
  claim @load.ship == @discharge.ship and @load.departure < @discharge.arrival

// Returns the ride between two of a ship's visits.
pub fn Ride.new(route: Itinerary, from: Size, to: Size) -> Ride {
  require from < to < route.visits.size
  proved require route.carries(from, to)
  claim result.load == route.visits[from].call and result.discharge == route.visits[to].call
  claim result.is_on(route)

  Ride { load: route.visits[from].call, discharge: route.visits[to].call }
}

pub data Journey { rides: List<Ride> } where rides.size >= 1

pub fn Journey.origin(self) -> Call { @rides[0].load }
pub fn Journey.destination(self) -> Call { @rides[@rides.size - 1].discharge }
pub fn Journey.transfers(self) -> Size { @rides.size - 1 }

// Both ends are real times, so no port's clock or calendar comes into it.
pub fn Journey.transit(self) -> Duration {
  claim result.micros()
    == @rides[@rides.size - 1].discharge.arrival.micros() - @rides[0].load.departure.micros()

  @destination().arrival - @origin().departure
}

pub fn Journey.followed_by(self, ride: Ride, ports: [Port]) -> Journey {
  proved require @connects(ports), allows_handling(ports, @destination(), ride.load)
  claim result.connects(ports) and result.rides == @rides + [ride]

  Journey { rides: @rides + [ride] }
}

// Whether cargo that's discharged at one call can be loaded at the other.
pub fn can_transfer(ports: [Port], inbound: Call, outbound: Call) -> Bool {
  claim result == allows_handling(ports, inbound, outbound)

  // Cargo is never booked on a ship that leaves before it gets there.
  claim if result { inbound.arrival <= outbound.departure }

  inbound.port == outbound.port
    and ports[Int(inbound.port)].handling is some(handling)
    and outbound.departure - inbound.arrival >= handling
}
