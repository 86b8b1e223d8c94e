// sailings PLAN --from DATE --to DATE --out FOLDER
import cli
import error
import io
import system
import ./call_sheets
import ./folder
import ./parser
import ./period { Period }
import ./plan { Day, Mistake, Plan, PortId, ShipId }
import ./schedule
import ./sheet { Format }

// Expands a container line's port loops into dated voyages, and writes sheets for ships and ports.
data Options {
  plan: cli.File,
  from: Day,               // the first day of the sheets, as YYYY-MM-DD
  to: Day,                 // their last day
  out: cli.File,           // the folder for the sheets, which replace those of an earlier run
  format: Format = :text,  // how to lay them out
} where from <= to, "--from is after --to"

Options is cli.Cli {
  plan as "PLAN",
  from as "--from DATE",
  to as "--to DATE",
  out as "--out FOLDER",
  format as "--format"
}

// Voyages are scheduled past the period, far enough to know each ship's next port.
fn horizon(plan: Plan, period: Period) -> Moment {
  longest_loop =
    plan.services.map(service => service.ships.size).max() else panic("a plan has a service")
  period.end(plan) + longest_loop * 7 * 24h
}

fn run(options: Options) {
  plan = parser.parse(io.read_text(options.plan.path()))
  period = Period { first: options.from, last: options.to }
  dated = schedule.build(plan, horizon(plan, period))

  // A mistyped voyage number would otherwise leave a skipped call on sale, with no sign of it.
  for (service, voyage) in dated.unreached {
    name = "{plan.services[service].code} {voyage}"
    io.print_error("sailings: note: {name} is beyond these sheets, so its exceptions aren't used")
  }

  calls = call_sheets.entries(plan, dated, period)
  format = options.format
  folder.replace(options.out.path(), add => {
    for id: ShipId, ship in plan.ships {
      ship_sheet = call_sheets.ship_sheet(plan, calls, id, period, format)
      add("ships/{ship.code}.{format.extension}", ship_sheet.render(format))
    }

    for id: PortId, port in plan.ports {
      port_sheet = call_sheets.port_sheet(plan, calls, id, period, format)
      add("ports/{port.code}.{format.extension}", port_sheet.render(format))
    }
  })

  Console.print("Wrote {calls.size.with_noun("call", "calls")}.")
}

fn report(exit_code: u8, message: Str) -> u8 {
  io.report(exit_code, "sailings: {system.unquoted_line(message)}")
}

fn main() -> u8 {
  options = cli.read<Options>("sailings") catch e { return cli.report(e) }
  run(options) catch failure {
    return match failure {
      Mistake(mistake) => report(1, mistake.text())
      folder.NotOurs(file) => report(
        2,
        "the --out folder has \"{file.name}\" in it, which this program didn't write. Move that, or choose another folder",
      )
      io.Error(e) => report(2, "{e}")
      error.Error(e) => report(2, "couldn't write the sheets: {e}")
    }
  }

  0
}
