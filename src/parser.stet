// Reads a plan. README.md describes the format.
import tzdata
import ./berth { Window }
import ./line as lines { Line }
import ./plan { Mistake, Plan, Port, PortId, Service, ServiceId, Ship, ShipId, Stop }
import ./port_clock
import ./units { Hours }

// The words that begin a line, outside a service.
type Statement = port | ship | service | distance | skip | cancel | replace | delay | hold

const statement_names: Text = Statement.all.map(statement => statement.name).join(", ")

// The statements that are for one call, and the call that one of them names.
type CallChange = skip | delay | hold
type NamedCall { service: ServiceId, voyage: Int, number: Int }

pub fn parse(text: Str) -> Plan {
  var plan = Plan {}, rest = lines.split(text), named = List<(NamedCall, Line)>()
  loop {
    var line = rest.pop_front() else break
    match line.value("one of {statement_names}", word => Statement.from_name(word)) {
      :port => plan.ports.push(read_port(plan, edit line))
      :ship => plan.ships.push(read_ship(plan, edit line))
      :service => plan.services.push(read_service(plan, edit line, edit rest))
      :distance => read_distance(edit plan, edit line)
      :skip => named.push((read_call_change(edit plan, edit line, :skip), line))
      :cancel => read_cancel(edit plan, edit line)
      :replace => read_replace(edit plan, edit line)
      :delay => named.push((read_call_change(edit plan, edit line, :delay), line))
      :hold => named.push((read_call_change(edit plan, edit line, :hold), line))
    }

    line.end()
  }

  if plan.services.is_empty() { fail Mistake { message: "the plan has no service" } }
  for (call, line) in named { check_discharge_only_call(plan, call, line) }
  plan
}

// This needs the whole plan, since any later line may give a voyage its "discharge only" call, or
// remove it.
fn check_discharge_only_call(plan: Plan, call: NamedCall, line: Line) {
  service = plan.services[call.service]
  if service.is_discharge_only(call.number) and not service.has_discharge_only_call(call.voyage) {
    fail line.mistake("{service.code} {call.voyage} has no \"discharge only\" call")
  }
}

// port SGSIN "Singapore" Asia/Singapore cutoff 24h hub 18h hourly
fn read_port(plan: Plan, edit line: Line) -> Port {
  code = line.code()
  if find_port(plan, code) is not none { fail line.mistake("there's already a port {code}") }
  name = line.name()
  clock = line.value("a time zone, such as Asia/Shanghai", word => tzdata.load(word))
  line.keyword("cutoff")
  cutoff = line.hours()
  handling: Hours? = if line.accept("hub") { line.hours() } else { none }
  Port { code, name, clock, cutoff, handling, is_hourly: line.accept("hourly") }
}

// ship AURORA "Pacific Aurora" max 22 kn recover 20 kn
fn read_ship(plan: Plan, edit line: Line) -> Ship {
  code = line.code()
  if find_ship(plan, code) is not none { fail line.mistake("there's already a ship {code}") }
  name = line.name()
  line.keyword("max")
  top_speed = line.speed()
  recovery_speed = if line.accept("recover") { line.speed() } else { top_speed }
  if recovery_speed > top_speed {
    fail line.mistake(
      "{code} can't recover at {recovery_speed} kn, since its top speed is {top_speed} kn"
    )
  }

  Ship { code, name, top_speed, recovery_speed }
}

// service TPX "Transpacific Express" starts 2027-01-04 voyage 101
// Its `ships` line and its `call` lines follow.
fn read_service(plan: Plan, edit line: Line, edit rest: Deque<Line>) -> Service {
  code = line.code()
  if find_service(plan, code) is not none { fail line.mistake("there's already a service {code}") }
  name = line.name()
  line.keyword("starts")
  starts = line.day()
  line.keyword("voyage")
  first_voyage = line.voyage()

  var ships = List<ShipId>(), rotation = List<Stop>()
  while rest.first() is some(next) and not begins_statement(next) {
    var member = rest.pop_front() else panic("it has a first line")
    if member.accept("ships") {
      read_turns(plan, edit member, edit ships)
    } else if member.accept("call") {
      rotation.push(read_stop(plan, edit member))
    } else {
      fail member.expected("one of ships, call, {statement_names}")
    }

    member.end()
  }

  if ships.is_empty() { fail line.mistake("{code} has no ships") }
  if rotation.size < 2 { fail line.mistake("{code} needs at least two calls") }

  // A start on another day is more likely a slip than meant, and would renumber every voyage.
  weekday = berth.weekday_names[rotation[0].window.opens / port_clock.minutes_per_day]
  if weekday != berth.weekday_names[starts.weekday() - 1] {
    fail line.mistake("the first call of {code} is on a {weekday}, but {starts} isn't")
  }

  Service { code, name, starts, first_voyage, ships, rotation }
}

fn begins_statement(line: Line) -> Bool {
  line.peek() is some(word) and Statement.from_name(word) is not none
}

// ships AURORA BOREAS
fn read_turns(plan: Plan, edit line: Line, edit ships: List<ShipId>) {
  while line.peek() is not none {
    ship = known_ship(plan, edit line)
    if ships.has(ship) { fail line.mistake("{plan.ships[ship].code} is listed twice") }
    ships.push(ship)
  }
}

// call CNSHA Mon 08:00 to Tue 14:00 then 490 nm at 16 kn
fn read_stop(plan: Plan, edit line: Line) -> Stop {
  port = known_port(plan, edit line)
  opens = line.minute_of_week()
  line.keyword("to")
  closes = line.minute_of_week()
  if opens == closes { fail line.mistake("the berth window closes as it opens") }
  line.keyword("then")
  miles = line.miles()
  line.keyword("at")
  Stop { port, window: Window { opens, closes }, miles, speed: line.speed() }
}

// distance CNSHA USLAX 5700 nm
fn read_distance(edit plan: Plan, edit line: Line) {
  from = known_port(plan, edit line)
  to = known_port(plan, edit line)
  if plan.distance(from, to) is some(miles) {
    fail line.mistake("that distance is already {miles} nm")
  }

  plan.distances[(from, to)] = line.miles()
}

// skip TPX 103 KRPUS
// delay TPX 103 USLAX by 18h
// hold TPX 103 USLAX by 36h
fn read_call_change(edit plan: Plan, edit line: Line, change: CallChange) -> NamedCall {
  (service, voyage) = known_voyage(plan, edit line)
  number = known_call(plan, plan.services[service], edit line)
  edit exceptions = plan.exceptions_to_edit(service, voyage)
  match change {
    :skip => {
      if exceptions.skipped.has(number) { fail line.mistake("that call is already skipped") }
      exceptions.skipped.add(number)
    }
    :delay => read_hours(edit line, edit exceptions.delays, number, "delayed")
    :hold => read_hours(edit line, edit exceptions.holds, number, "held")
  }

  NamedCall { service, voyage, number }
}

// Reads "by 18h", for a call that isn't yet in `by_call`.
fn read_hours(edit line: Line, edit by_call: Map<Int, Hours>, number: Int, state: Str) {
  line.keyword("by")
  if by_call.has(number) { fail line.mistake("that call is already {state}") }
  by_call[number] = line.hours()
}

// cancel TPX 104
fn read_cancel(edit plan: Plan, edit line: Line) {
  (service, voyage) = known_voyage(plan, edit line)
  edit exceptions = plan.exceptions_to_edit(service, voyage)
  if exceptions.is_canceled { fail line.mistake("that voyage is already canceled") }
  exceptions.is_canceled = true
}

// replace TPX 105 with ZEPHYR
fn read_replace(edit plan: Plan, edit line: Line) {
  (service, voyage) = known_voyage(plan, edit line)
  line.keyword("with")
  ship = known_ship(plan, edit line)
  edit exceptions = plan.exceptions_to_edit(service, voyage)
  if exceptions.replacement is not none {
    fail line.mistake("that voyage already has a replacement")
  }

  exceptions.replacement = ship
}

// Reads "TPX 103".
fn known_voyage(plan: Plan, edit line: Line) -> (ServiceId, Int) {
  id = line.value("a service that's declared above", code => find_service(plan, code))
  service = plan.services[id]
  voyage = line.voyage()
  if voyage < service.first_voyage {
    fail line.mistake("{service.code} begins with voyage {service.first_voyage}")
  }

  (id, voyage)
}

// Reads "SGSIN", or "SGSIN call 6" for a port that the loop has twice, or for a "discharge only"
// call. Returns the call's number.
fn known_call(plan: Plan, service: Service, edit line: Line) -> Int {
  port = known_port(plan, edit line)
  code = plan.ports[port].code
  in_loop = service.loop_numbers_at(port)
  if in_loop.is_empty() { fail line.mistake("{service.code} doesn't call at {code}") }
  if line.accept("call") {
    return read_one_of(edit line, service.possible_numbers_at(port))
  }

  if in_loop.size > 1 {
    fail line.mistake(
      "{service.code} calls at {code} more than once, so add \"call\" and {either(in_loop)}"
    )
  }

  in_loop[0]
}

fn read_one_of(edit line: Line, numbers: [Int]) -> Int {
  line.value<Int>(either(numbers), word => try numbers.first_where(n => word.to_int() == n))
}

fn either(numbers: [Int]) -> Text { numbers.map(number => "{number}").join(" or ") }

fn known_port(plan: Plan, edit line: Line) -> PortId {
  line.value("a port that's declared above", code => find_port(plan, code))
}

fn known_ship(plan: Plan, edit line: Line) -> ShipId {
  line.value("a ship that's declared above", code => find_ship(plan, code))
}

fn find_port(plan: Plan, code: Str) -> PortId? {
  PortId.at(plan.ports, try plan.ports.find_where(port => port.code == code))
}

fn find_ship(plan: Plan, code: Str) -> ShipId? {
  ShipId.at(plan.ships, try plan.ships.find_where(ship => ship.code == code))
}

fn find_service(plan: Plan, code: Str) -> ServiceId? {
  ServiceId.at(plan.services, try plan.services.find_where(service => service.code == code))
}
