// What the voyage planners wrote, with every name resolved.
import time
import zone { Zone }
import ./berth { Window }
import ./units { Hours, Miles, Speed }

part discharge_only, spec/plan

pub type PortId = index of Plan.ports
pub type ShipId = index of Plan.ships
pub type ServiceId = index of Plan.services

pub data Plan {
  ports: List<Port> = [],
  ships: List<Ship> = [],
  services: List<Service> = [],
  distances: Map<(PortId, PortId), Miles> = Map(),  // For passages that no loop has.
}

// A distance holds in both directions.
pub fn Plan.distance(self, from: PortId, to: PortId) -> Miles? {
  claim result == @given_distance(from, to)

  if from == to { return 0 }
  try (@distances.get((from, to)) else @distances.get((to, from)))
}

// Gives the voyage an empty set of exceptions, if it has none yet.
pub fn Plan.exceptions_to_edit(edit self, service: ServiceId, voyage: Int) -> edit Exceptions {
  @services[service].exceptions.get_or_insert(voyage, Exceptions {})
}

pub data Port {
  code: Text,
  name: Text,
  clock: Zone,
  cutoff: Hours,     // How long before its ship arrives cargo has to be at the terminal.
  handling: Hours?,  // The least time in which cargo can change ships. Only a hub has one.
  is_hourly: Bool,   // Whether a carried call has to arrive on a whole hour.
}

pub data Ship {
  code: Text,
  name: Text,
  top_speed: Speed,
  recovery_speed: Speed,  // How fast she sails when she's late.
} where recovery_speed <= top_speed

// Until 1972 some clocks were a fraction of a minute off UTC, which the sheets couldn't show.
pub type Day = time.Date where 1973 <= it.year <= 2999, "must be in the years 1973 to 2999"

// A loop of ports. A voyage is one trip around it, and one begins each week.
pub data Service {
  code: Text,
  name: Text,
  starts: Day,  // When the first voyage berths at the first port.
  first_voyage: Int,
  ships: List<ShipId>,  // In the order in which they take turns.
  rotation: List<Stop>,
  exceptions: Map<Int, Exceptions> = Map(),  // By voyage number.
} where ships.size >= 1, rotation.size >= 2

// Returns the numbers of the loop's own calls at this port.
pub fn Service.loop_numbers_at(self, port: PortId) -> List<Int> {
  var numbers = List<Int>()
  for index, stop in @rotation {
    if stop.port == port { numbers.push(index + 1) }
  }

  numbers
}

// Returns the ship whose turn the voyage is, even if another replaces it.
pub fn Service.rostered_ship(self, voyage: Int) -> ShipId {
  @ships[(voyage - @first_voyage).floor_mod(@ships.size)]
}

pub fn Service.ship_of(self, voyage: Int) -> ShipId {
  @exceptions.get(voyage)?.replacement else @rostered_ship(voyage)
}

// Returns the voyage that begins as this one gets back to the first port.
pub fn Service.next_turn(self, voyage: Int) -> Int { voyage + @ships.size }

pub fn Service.cancels(self, voyage: Int) -> Bool {
  @exceptions.get(voyage) is some(exceptions) and exceptions.is_canceled
}

pub fn Service.skips(self, voyage: Int, call: Int) -> Bool {
  @exceptions.get(voyage) is some(exceptions) and exceptions.skipped.has(call)
}

fn Service.skips_up_to(self, voyage: Int, last_call: Int) -> Bool {
  every call in 1..=last_call { @skips(voyage, call) }
}

// Whether the voyage makes no call at all. A ship still has to sail for a "discharge only" call, so
// that has to be skipped too.
pub fn Service.is_idle(self, voyage: Int) -> Bool {
  claim result == @makes_no_call(voyage)

  @skips_up_to(voyage, @call_count(voyage))
}

// Returns the most weeks from the start of a voyage until its ship next begins one that has a call.
// A "discharge only" call doesn't end a gap, since it comes only as the turn after its own begins.
// So this passes over some voyages that aren't idle.
pub fn Service.longest_gap(self) -> Int {
  var longest = @ships.size
  for voyage, _ in @exceptions {
    var resumes = voyage
    while @skips_up_to(resumes, @rotation.size) { resumes = @next_turn(resumes) }
    longest = max(longest, @ships.size + resumes - voyage)
  }

  longest
}

pub fn Service.delay(self, voyage: Int, call: Int) -> Hours {
  exceptions = @exceptions.get(voyage) else return 0s
  exceptions.delays.get(call) else 0s
}

pub fn Service.hold(self, voyage: Int, call: Int) -> Hours {
  exceptions = @exceptions.get(voyage) else return 0s
  exceptions.holds.get(call) else 0s
}

// How one voyage differs from its loop. Calls are given by their numbers, from 1. That includes a
// "discharge only" call, which discharge_only.stet explains.
pub data Exceptions {
  is_canceled: Bool = false,
  replacement: ShipId? = none,
  skipped: Set<Int> = Set(),
  delays: Map<Int, Hours> = Map(),
  holds: Map<Int, Hours> = Map(),
}

// A port of a loop, with the leg from there to the next one.
pub data Stop { port: PortId, window: Window, miles: Miles, speed: Speed }

// Why a plan can't be used, in words for its author.
pub data Mistake { line: Int? = none, message: Text }

pub fn Mistake.text(self) -> Text {
  if @line is some(number) { "line {number}: {@message}" } else { @message }
}
