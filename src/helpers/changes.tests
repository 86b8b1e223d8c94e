// Grows a plan from generated exceptions, for the tests of what must hold of any plan.
import ../parser
import ../schedule
import ../units
import ./plans { feeder, with_hourly }

// An ocean loop and a feeder, a spare, and a distance for every passage. Each ship is fast.
pub const two_loops: Str = """
  port TYO Tokyo Asia/Tokyo cutoff 24h
  port UKB Kobe Asia/Tokyo cutoff 24h
  port LAX "Los Angeles" America/Los_Angeles cutoff 24h
  ship A Aurora max 99 kn
  ship B Boreas max 99 kn
  ship C Castor max 99 kn
  ship D Dorado max 99 kn
  ship F Fuji max 99 kn
  ship Z Zephyr max 99 kn
  service TP Ocean starts 2027-03-01 voyage 1
    ships A B C D
    call TYO Mon 08:00 to Mon 20:00 then 4800 nm at 16 kn
    call LAX Sun 08:00 to Sun 20:00 then 4800 nm at 16 kn
  service JF Feeder starts 2027-03-03 voyage 1
    ships F
    call UKB Wed 08:00 to Wed 20:00 then 360 nm at 12 kn
    call TYO Sat 08:00 to Sat 20:00 then 360 nm at 12 kn
  distance TYO UKB 360 nm
  distance TYO LAX 4800 nm
  distance UKB LAX 5100 nm

  """

// Gives each ship this recovery speed, and may make each port hourly.
pub fn two_loops_with(recovery: units.Speed, is_hourly: Bool) -> Text {
  plan = two_loops.replace("max 99 kn", "max 99.9 kn recover {recovery} kn")
  if is_hourly { with_hourly(plan, ["TYO", "UKB", "LAX"]) } else { plan }
}

pub type Loop = ocean | feeder
pub type Stop = first | second | discharge_only
pub type Turn = Int where 1 <= it <= 6
pub type DaysLate = Int where 1 <= it <= 20

pub type Change =
  | skip(Stop)
  | delay(Stop, DaysLate)
  | hold(Stop, DaysLate)
  | cancel
  | use_spare
  | use_aurora

pub fn exception_line(service: Loop, turn: Turn, change: Change) -> Text {
  (code, ports) = if service is :ocean { ("TP", ["TYO", "LAX"]) } else { ("JF", ["UKB", "TYO"]) }
  calls: List<Text> = [ports[0], ports[1], "{ports[0]} call 3"]
  match change {
    :skip(stop) => "skip {code} {turn} {calls[Int(stop)]}\n"
    :delay(stop, days) => "delay {code} {turn} {calls[Int(stop)]} by {days * 24}h\n"
    :hold(stop, days) => "hold {code} {turn} {calls[Int(stop)]} by {days * 24}h\n"
    :cancel => "cancel {code} {turn}\n"
    :use_spare => "replace {code} {turn} with Z\n"
    :use_aurora => "replace {code} {turn} with A\n"
  }
}

// Adds a line for each change in turn, but leaves out any that would get the plan refused by
// `horizon`. Returns the plan as it was before each change, and then as it ends up.
pub fn grow(start: Str, changes: [(Loop, Turn, Change)], horizon: Moment) -> List<Text> {
  var plans: List<Text> = [start]
  for i, (service, turn, change) in changes {
    longer = plans[i] + exception_line(service, turn, change)
    plans.push(if is_accepted(longer, horizon) { longer } else { plans[i] })
  }

  plans
}

fn is_accepted(text: Str, horizon: Moment) -> Bool {
  _ = schedule.build(parser.parse(text), horizon) catch _ { return false }
  true
}
