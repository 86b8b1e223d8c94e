// What a plan says, as the claims state it. This shares no code with plan.stet, so that one slip
// can't change both.
part of plan

pub spec fn Plan.given_distance(self, from: PortId, to: PortId) -> Miles? {
  if from == to { return 0 }
  if @distances.get((from, to)) is some(miles) { return miles }
  if @distances.get((to, from)) is some(miles) { return miles }
  none
}

pub spec fn Service.changes(self, voyage: Int) -> Exceptions {
  if not Int.min_value() <= voyage <= Int.max_value() { return Exceptions {} }
  @exceptions.get(voyage) else Exceptions {}
}

pub spec fn Service.planned_ship(self, voyage: Int) -> ShipId {
  if @changes(voyage).replacement is some(ship) { return ship }
  @ships[(voyage - @first_voyage).floor_mod(@ships.size)]
}

pub spec fn Service.planned_delay(self, voyage: Int, call: Int) -> Duration {
  @changes(voyage).delays.get(call) else 0s
}

pub spec fn Service.planned_hold(self, voyage: Int, call: Int) -> Duration {
  @changes(voyage).holds.get(call) else 0s
}

// A voyage that sails has one more call than its loop, unless its ship goes on to the next turn.
pub spec fn Service.planned_calls(self, voyage: Int) -> Int {
  next = voyage + @ships.size
  goes_on = not @changes(next).is_canceled and @planned_ship(next) == @planned_ship(voyage)
  if @changes(voyage).is_canceled or goes_on { @rotation.size } else { @rotation.size + 1 }
}

pub spec fn Service.makes_no_call(self, voyage: Int) -> Bool {
  every number in 1..=@planned_calls(voyage) { @changes(voyage).skipped.has(number) }
}

pub spec fn Service.has_call(self, voyage: Int, number: Int) -> Bool {
  voyage >= @first_voyage and 1 <= number <= @planned_calls(voyage)
}
