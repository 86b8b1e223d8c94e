// A table to publish, and its two layouts.
import csv
import unicode
import ./plan { Port }

// A time always has its offset, since a port's clock repeats an hour when summer time ends.
pub table Format | extension: Str | time_pattern: Str {
  text           | "txt"          | "%a %F %R %:z"
  csv            | "csv"          | "%FT%R%:z"
}

pub fn Format.local_time(self, port: Port, moment: Moment) -> Text {
  port.clock.format(@time_pattern, moment)
}

pub data Sheet { heading: Text, columns: List<Column>, groups: List<Group> }
pub data Column { title: Text, align: unicode.Align }

// Rows that begin with the same cells. Text shows those once, and CSV repeats them for filtering.
pub data Group { leading: List<Text>, rows: List<List<Text>> }

pub fn words(title: Str) -> Column { Column { title, align: :left } }
pub fn numbers(title: Str) -> Column { Column { title, align: :right } }

pub fn Sheet.render(self, format: Format) -> Text {
  match format {
    :text => @as_text()
    :csv => @as_csv()
  }
}

fn Sheet.titles(self) -> List<Text> { @columns.map(column => column.title) }

fn Sheet.as_text(self) -> Text {
  if @groups.is_empty() { return "{@heading}\n\nNone in this period.\n" }

  var rows: List<List<Text>> = [@titles()]
  for group in @groups {
    blanks = List<Text>.filled(group.leading.size, "")
    for index, row in group.rows {
      rows.push(if index == 0 { group.leading + row } else { blanks + row })
    }
  }

  "{@heading}\n\n{unicode.format_table(rows, @columns.map(column => column.align))}"
}

fn Sheet.as_csv(self) -> Text {
  var writer = csv.Writer.for_people(',')
  writer.write_row(@titles())
  for group in @groups {
    for row in group.rows { writer.write_row(copy group.leading + row) }
  }

  "\u{feff}{writer.take_text()}"  // Without the mark, Excel garbles accented names.
}
