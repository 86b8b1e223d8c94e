// Runs the real command on a simulated machine, and reads the sheets that it wrote.
import csv
import server/scenarios { CommandResult, read_file, run_command }
import ../main

pub fn with_plan(text: Str, scene: fn()) {
  scenarios.run(main.main, autostart: false, files: [("plan", text)], scene)
}

// Writes the CSV sheets for these days of March.
pub fn run_days(first: Int, last: Int) -> CommandResult {
  days = "--from 2027-03-{first.zero_pad(2)} --to 2027-03-{last.zero_pad(2)}"
  run_command("plan {days} --out sheets --format csv")
}

pub fn written(name: Str) -> Text { read_file("sheets/{name}.csv") else panic("no such sheet") }

// Returns a sheet's rows, without its titles.
pub fn rows_of(name: Str) -> List<List<Text>> { csv.rows(written(name), ',')[1..] }

pub fn last_row(name: Str) -> Text { rows_of(name).last()?.join(",") else panic("it has no rows") }

// Returns the remarks on a ship's sheet, each after its call's voyage.number.
pub fn remarks_of(ship: Str) -> List<Text> {
  rows_of("ships/{ship}").filter(row => row[9] != "").map(row => "{row[1]}.{row[2]} {row[9]}")
}

// Lists each line of a port's sailings, as its number, ports, days of March and service.
pub fn sailings_from(origin: Str) -> List<Text> {
  rows_of("connections/{origin}")
    .map(row => "{row[0]}: {row[4]} {row[5][8..16]} {row[6]} {row[7][8..16]} {row[8]}")
}
