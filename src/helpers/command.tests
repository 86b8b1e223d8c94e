// Runs the real command on a simulated machine, and reads the sheets that it wrote.
import csv
import server/scenarios { CommandResult, read_file, run_command }
import ../main

pub fn with_plan(text: Str, scene: fn()) {
  scenarios.run(main.main, autostart: false, files: [("plan", text)], scene)
}

// Returns the command line for a period in 2027, whose days are given as in "03-31".
pub fn command_for(first: Str, last: Str) -> Text {
  "plan --from 2027-{first} --to 2027-{last} --out sheets"
}

pub const first_week: Text = command_for("03-01", "03-07")
pub const second_week: Text = command_for("03-08", "03-14")

// Writes the CSV sheets for such a period.
pub fn run_days(first: Str, last: Str, options: Str = "") -> CommandResult {
  run_command("{command_for(first, last)} --format csv {options}")
}

pub fn written(name: Str) -> Text { read_file("sheets/{name}.csv") else panic("no such sheet") }

// Returns a sheet's rows, without its titles.
pub fn rows_of(name: Str) -> List<List<Text>> { csv.rows(written(name), ',')[1..] }

pub fn last_row(name: Str) -> Text { rows_of(name).last()?.join(",") else panic("it has no rows") }

// Returns the remarks on a ship's sheet, each after its call's voyage.number.
pub fn remarks_of(ship: Str) -> List<Text> {
  rows_of("ships/{ship}").filter(row => row[9] != "").map(row => "{row[1]}.{row[2]} {row[9]}")
}

// Lists each line of a port's sailings, as its number, ports, days of March and service.
pub fn sailings_from(origin: Str) -> List<Text> {
  rows_of("connections/{origin}")
    .map(row => "{row[0]}: {row[4]} {row[5][8..16]} {row[6]} {row[7][8..16]} {row[8]}")
}
