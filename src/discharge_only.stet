// The "discharge only" call, and how it fits among a voyage's others.
//
// A voyage usually ends at the first call of its ship's next turn. If the ship won't sail that
// turn, the voyage gets one more call, so that homeward cargo isn't stranded. It's at the loop's
// first port, in the next turn's berth window, and is numbered one past the loop's last call.
part of plan

pub fn Service.discharge_only_number(self) -> Int { @rotation.size + 1 }

pub fn Service.is_discharge_only(self, number: Int) -> Bool { number > @rotation.size }

// Whether the voyage sails, and its ship doesn't go on to the next turn.
pub fn Service.has_discharge_only_call(self, voyage: Int) -> Bool {
  claim result == (@planned_calls(voyage) > @rotation.size)

  next = @next_turn(voyage)
  not @cancels(voyage) and (@cancels(next) or @ship_of(next) != @ship_of(voyage))
}

// Counts the voyage's calls, whether or not they're made.
pub fn Service.call_count(self, voyage: Int) -> Int {
  claim result == @planned_calls(voyage)

  if @has_discharge_only_call(voyage) { @discharge_only_number() } else { @rotation.size }
}

// Returns the index in `rotation` of the call with this number.
pub fn Service.stop_of(self, number: Int) -> Int {
  if @is_discharge_only(number) { 0 } else { number - 1 }
}

// Returns the voyage whose berth window this call has.
pub fn Service.turn_of(self, voyage: Int, number: Int) -> Int {
  if @is_discharge_only(number) { @next_turn(voyage) } else { voyage }
}

// Returns every number that a call at this port can have, on one voyage or another.
pub fn Service.possible_numbers_at(self, port: PortId) -> List<Int> {
  var numbers = @loop_numbers_at(port)
  extra = @discharge_only_number()
  if @rotation[@stop_of(extra)].port == port { numbers.push(extra) }
  numbers
}
