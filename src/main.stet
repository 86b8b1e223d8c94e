// sailings PLAN --from DATE --to DATE --out FOLDER
import cli
import error
import io
import system
import ./call_sheets { Entry }
import ./connection_sheet
import ./connections { Limits, Network }
import ./folder
import ./journey { Journey }
import ./parser
import ./period { Period, Span }
import ./plan { Day, Mistake, Plan, Port, PortId, ShipId }
import ./schedule { Schedule }
import ./sheet { Format }
import ./units
import ./voyages { Call }

part spec/main

type Days = Int where 1 <= it <= 999

// Expands a container line's port loops into ship schedules, arrival sheets and sailing tables.
data Options {
  plan: cli.File,
  from: Day,  // the first day of the sheets, as YYYY-MM-DD
  to: Day,  // their last day
  out: cli.File,  // the folder for the sheets, which replace those of an earlier run
  format: Format = :text,  // how to lay them out
  max_transfers: connections.Transfers = 2,  // how often cargo may change ships
  max_days: Days = 90,  // the longest transit to list
} where from <= to, "--from is after --to"

Options is cli.Cli {
  plan as "PLAN",
  from as "--from DATE",
  to as "--to DATE",
  out as "--out FOLDER",
  format as "--format",
  max_transfers as "--max-transfers N",
  max_days as "--max-days N"
}

fn Options.period(self) -> Period { Period { first: @from, last: @to } }

fn Options.limits(self) -> Limits {
  Limits { max_transfers: @max_transfers, max_transit: @max_days * 24h }
}

// Voyages are scheduled past the period, until its last cargo has arrived and each ship's next port
// is known.
fn horizon(plan: Plan, period: Period, limits: Limits) -> Moment {
  claim every port in plan.ports { period.at(port).end + limits.max_transit <= result }

  weeks =
    plan.services.map(service => service.longest_gap()).max() else panic("a plan has a service")

  // The extra day is for clocks that go back, which makes a week longer.
  period.end(plan) + max(limits.max_transit, (weeks * 7 + 1) * 24h)
}

fn run(options: Options) {
  plan = parser.parse(io.read_text(options.plan.path()))
  dated = schedule.build(plan, horizon(plan, options.period(), options.limits()))

  // A mistyped voyage number would otherwise leave a skipped call on sale, with no sign of it.
  for (service, voyage) in dated.unreached {
    name = "{plan.services[service].code} {voyage}"
    io.print_error("sailings: note: {name} is beyond these sheets, so its exceptions aren't used")
  }

  publish(plan, dated, options)
}

// Makes one sheet at a time, so that a large network's tables are never all in memory.
fn publish(plan: Plan, dated: Schedule, options: Options) {
  proved require dated.is_planned(plan)
  proved require every call: Call {
    if options.reaches(plan, call) { dated.keeps(call) }
  }

  // What the sheets are given is what the command line asked for.
  claim before call_sheets.ship_sheet(_, all, _, _, _) { options.asks_for_just(plan, dated, all) }
  claim before call_sheets.port_sheet(_, all, _, _, _) { options.asks_for_just(plan, dated, all) }
  claim before connection_sheet.build(_, journeys, origin, _, _) {
    every found in journeys { options.allows(plan, origin, found) }
  }

  claim before connection_sheet.build(_, journeys, origin, _, _) {
    options.misses_no_direct(plan, dated, origin, journeys)
  }

  (period, limits, format) = (options.period(), options.limits(), options.format)
  calls = call_sheets.entries(plan, dated, period)
  network = Network(plan.ports, dated.itineraries)
  var sailings = 0
  folder.replace(options.out.path(), add => {
    for id: ShipId, ship in plan.ships {
      voyages = call_sheets.ship_sheet(plan, calls, id, period, format)
      add("ships/{ship.code}.{format.extension}", voyages.render(format))
    }

    for id: PortId, port in plan.ports {
      arrivals = call_sheets.port_sheet(plan, calls, id, period, format)
      add("ports/{port.code}.{format.extension}", arrivals.render(format))

      journeys = network.journeys_from(id, period.at(port), limits)
      sailings += journeys.size
      offers = connection_sheet.build(plan, journeys, port, period, format)
      add("connections/{port.code}.{format.extension}", offers.render(format))
    }
  })

  print_summary(calls, sailings)
}

fn print_summary(calls: [Entry], sailings: Int) {
  dropped = calls.count(entry => entry.call.status is not :made)
  Console.print(
    "Wrote {calls.size.with_noun("call", "calls")} ({dropped} skipped or canceled) and "
      + "{sailings.with_noun("port-to-port sailing", "port-to-port sailings")}."
  )

  carried = calls.filter(entry => entry.call.is_carried())
  if carried.map(entry => entry.call.lateness()).max() is some(greatest) {
    Console.print(
      "Lateness carries on to {carried.size.with_noun("call", "calls")}, "
        + "by up to {units.hours_text(greatest)} hours."
    )
  }
}

fn report(exit_code: u8, message: Str) -> u8 {
  io.report(exit_code, "sailings: {system.unquoted_line(message)}")
}

pub fn main() -> u8 {
  options = cli.read<Options>("sailings") catch e { return cli.report(e) }
  run(options) catch failure {
    return match failure {
      Mistake(mistake) => report(1, mistake.text())
      folder.NotOurs(file) => report(
        2,
        "the --out folder has \"{file.name}\" in it, which this program didn't write. Move that, or choose another folder",
      )
      io.Error(e) => report(2, "{e}")
      error.Error(e) => report(2, "couldn't write the --out folder: {e}")
    }
  }

  0
}
