// Which calls a plan has, and where and when they are, as the claims state it.
part of voyages

// A call is made unless the planners canceled its voyage, or skipped that very call.
pub spec fn Call.heeds_exceptions(self, plan: Plan) -> Bool {
  service = plan.services.get(Int(@service)) else return false
  is_canceled = service.exceptions.get(@voyage) is some(own) and own.is_canceled
  is_skipped = service.exceptions.get(@voyage) is some(own) and own.skipped.has(@number)

  (@status is :made) == not (is_canceled or is_skipped) and (@status is :canceled) == is_canceled
}

// A "discharge only" call is back at the loop's first port.
spec fn stop_index(service: Service, number: Int) -> Int {
  if number > service.rotation.size { 0 } else { number - 1 }
}

// The call is at the port and on the ship that the plan gives it. Apart from its delay and hold,
// it begins and ends as that port's clock reaches its berth window, a week later with each voyage.
spec fn Call.keeps_to(self, plan: Plan, service: Service) -> Bool {
  turn = if @number > service.rotation.size { @voyage + service.ships.size } else { @voyage }
  index = stop_index(service, @number)
  stop = service.rotation.get(index) else return false
  port = plan.ports.get(Int(stop.port)) else return false
  later = (turn - service.first_voyage) * berth.minutes_per_week

  @port == stop.port
    and @ship == service.planned_ship(@voyage)
    and @delay == service.planned_delay(@voyage, @number)
    and @hold == (if @status is :made { service.planned_hold(@voyage, @number) } else { 0s })
    and any first: Slot {
      is_first_slot(plan, service, index, first)
        and @is_due(port.clock, first.opens + later, first.closes + later)
    }
}

// Apart from its delay and hold, the call lasts from one of these times on the clock to the other.
spec fn Call.is_due(self, clock: Zone, opens: Int, closes: Int) -> Bool {
  opaque
  port_clock.means(clock, opens, @window.arrival)
    and port_clock.means(clock, closes, @window.departure)
    and @arrival == @window.arrival + @delay
    and @departure == @window.departure + @delay + @hold
}

// The call as it would be if no lateness were carried into it.
pub spec fn Call.as_due(self) -> Call {
  Call { ..self, arrival: @window.arrival + @delay, departure: @window.departure + @delay + @hold }
}

pub spec fn Call.is_past_due(self) -> Bool { @arrival > @as_due().arrival }

// The call begins no sooner than it's due, and lasts as long as it would have.
pub spec fn Call.is_only_put_off(self) -> Bool {
  due = @as_due()
  @arrival >= due.arrival and @departure - @arrival == due.departure - due.arrival
}

// Whether the plan has this call, apart from any lateness that's carried into it.
pub spec fn Call.follows(self, plan: Plan) -> Bool {
  @as_due().is_planned(plan) and @is_only_put_off()
}

// Whether the plan has this call, with just the times that it's due. It may be one that isn't made.
pub spec fn Call.is_planned(self, plan: Plan) -> Bool {
  opaque

  claim if result { @heeds_exceptions(plan) and @as_due() == self }

  service = plan.services.get(Int(@service)) else return false
  service.has_call(@voyage, @number) and @heeds_exceptions(plan) and @keeps_to(plan, service)
}

// Whether the plan has this call, on a voyage that begins by `horizon`.
pub spec fn Call.is_planned_by(self, plan: Plan, horizon: Moment) -> Bool {
  @is_planned(plan) and begins_by(plan, @service, @voyage, horizon)
}

// Its calls are the plan's, and one ship's. They're canceled together or not at all.
pub spec fn Voyage.is_planned(self, plan: Plan) -> Bool {
  @calls.size >= 2 and every call in @calls {
    call.is_planned(plan)
      and call.ship == @ship
      and (call.status is :canceled) == (@calls[0].status is :canceled)
  }
}

pub spec fn any_has(voyages: [Voyage], call: Call) -> Bool {
  any voyage in voyages { voyage.calls.has(call) }
}

pub spec fn copies(calls: [Call], call: Call) -> Int { calls.count(other => other == call) }

pub spec fn copies_among(voyages: [Voyage], call: Call) -> Int {
  voyages.sum(voyage => copies(voyage.calls, call))
}

pub spec fn Call.is_at(self, plan: Plan, id: ServiceId, voyage: Int, number: Int) -> Bool {
  @service == id and @voyage == voyage and @number == number and @is_planned(plan)
}

// Whether this has all the calls of one of the plan's voyages, in order.
pub spec fn Voyage.is_numbered(self, plan: Plan, id: ServiceId, voyage: Int) -> Bool {
  service = plan.services.get(Int(id)) else return false
  @ship == service.planned_ship(voyage)
    and @calls.size == service.planned_calls(voyage)
    and every i, call in @calls { call.is_at(plan, id, voyage, i + 1) }
}

// Whether the voyage's first berth window opens by `horizon`.
pub spec fn begins_by(plan: Plan, id: ServiceId, voyage: Int, horizon: Moment) -> Bool {
  opaque
  service = plan.services.get(Int(id)) else return false
  home = plan.ports.get(Int(service.rotation[0].port)) else return false
  first = service.rotation[0].window.in_week_of(service.starts)
  opens = first.opens + (voyage - service.first_voyage) * berth.minutes_per_week
  voyage >= service.first_voyage and any at: Moment {
    at <= horizon and port_clock.has_reached(home.clock, opens, at)
  }
}

spec fn is_first_voyage(plan: Plan, service: Service, slots: [Slot]) -> Bool {
  slots.size == service.rotation.size
    and every i, slot in slots { is_first_slot(plan, service, i, slot) }
}

// The first voyage begins in the week that the service starts. At each later port it takes the
// first window that the leg's speed reaches, in real time or by that port's clock as the ship left,
// whichever side of the date line that is.
spec fn is_first_slot(plan: Plan, service: Service, index: Int, slot: Slot) -> Bool {
  stop = service.rotation.get(index) else return false
  if index == 0 { return slot == stop.window.in_week_of(service.starts) }
  any previous: Slot {
    is_first_slot(plan, service, index - 1, previous)
      and leads_to(plan, service.rotation[index - 1], previous, stop, slot)
  }
}

spec fn leads_to(plan: Plan, from: Stop, left: Slot, to: Stop, reached: Slot) -> Bool {
  opaque
  origin = plan.ports.get(Int(from.port)) else return false
  destination = plan.ports.get(Int(to.port)) else return false
  at_sea = units.sailing_time(from.miles, from.speed)
  to.window.has(reached) and any departure: Moment {
    port_clock.means(origin.clock, left.closes, departure)
      and reached.is_first_made(departure, departure + at_sea, destination.clock)
  }
}

// `is_planned` leaves nothing open: a call's numbers settle its ship, port, times and status.
pub proof fn numbers_settle_call(plan: Plan, a: Call, b: Call) {
  require a.is_planned(plan), b.is_at(plan, a.service, a.voyage, a.number)
  claim a == b

  service = plan.services[a.service]
  first_slot_is_unique(plan, service, stop_index(service, a.number))
}

proof fn times_are_unique(a: Call, b: Call, clock: Zone, opens: Int, closes: Int) {
  about a.is_due(clock, opens, closes), b.is_due(clock, opens, closes)

  require a.is_due(clock, opens, closes), b.is_due(clock, opens, closes)
  require a.delay == b.delay, a.hold == b.hold

  claim a.window == b.window and a.arrival == b.arrival and a.departure == b.departure
}

proof fn first_slot_is_unique(plan: Plan, service: Service, index: Int) {
  claim every a: Slot {
    every b: Slot {
      if is_first_slot(plan, service, index, a) and is_first_slot(plan, service, index, b) {
        a == b
      }
    }
  }

  if 0 < index < service.rotation.size { first_slot_is_unique(plan, service, index - 1) }
}

proof fn next_slot_is_unique(plan: Plan, from: Stop, left: Slot, to: Stop, a: Slot, b: Slot) {
  about leads_to(plan, from, left, to, a), leads_to(plan, from, left, to, b)

  require leads_to(plan, from, left, to, a), leads_to(plan, from, left, to, b)

  claim a == b
}

proof fn voyage_has_call(plan: Plan, voyage: Voyage, call: Call) {
  require call.is_planned(plan), voyage.is_numbered(plan, call.service, call.voyage)
  claim voyage.calls.has(call)

  numbers_settle_call(plan, call, voyage.calls[call.number - 1])
}
