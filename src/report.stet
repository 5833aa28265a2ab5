// Lays a timetable out as plain-text tables.
import unicode
import ./belt_periods { Opening }
import ./belt_plans { BeltOpening }
import ./calendar { date }
import ./repeats { Repeating, expand }
import ./shifts { Piece }
import ./timetable { Timetable }

// Whether a table has a row for each pattern or for each date.
pub type Rows = patterns | dates

pub fn tables(timetable: Timetable, rows: Rows) -> Text {
  var daily_peaks = List<Repeating<(Text, Int)>>()
  for peak in timetable.peaks {
    for it in peak.by_date {
      daily_peaks.push(Repeating { dates: it.dates, value: (peak.shift, it.value) })
    }
  }

  var sections: List<Text> = [
    section(
      "Belt periods, in local time",
      dated_table(timetable.periods, rows, ["Flight", "Opens", "Closes"], opening_cells),
    ),
    section(
      "Belt periods by shift, dated by the start of the shift",
      dated_table(timetable.pieces, rows, ["Shift", "Flight", "Opens", "Closes"], piece_cells),
    ),
    section(
      "Peak belts by date",
      dated_table(daily_peaks, rows, ["Shift", "Belts"], ((shift, belts)) => [shift, "{belts}"]),
    ),
    section(
      "Peak belts for the season",
      [["Shift", "Belts"]] + timetable.peaks.map(peak => [peak.shift, "{peak.belts}"]),
    ),
  ]

  if timetable.belt_plan is some(placed) {
    lines = dated_table(placed, rows, ["Belt", "Flight", "Opens", "Closes"], belt_cells)
    sections.push(section("Belt plan", lines))
  }

  if timetable.unplaced is some(unplaced) {
    lines = dated_table(unplaced, rows, ["Flight", "Opens", "Closes"], opening_cells)
    sections.push(section("Without a belt", lines))
  }

  if timetable.missed_belts is some(missed) {
    lines = dated_table(missed, rows, ["Belt", "Flight", "Opens", "Closes"], belt_cells)
    sections.push(section("Not on the named belt", lines))
  }

  sections.join("\n")
}

// Lines up the columns itself, since `unicode.format_table` would drop the direction marks.
fn section(title: Str, table_rows: [List<Text>]) -> Text {
  var widths = List.filled(table_rows[0].size, 0)
  for row in table_rows {
    for column, cell in row {
      widths[column] = max(widths[column], unicode.display_width(cell))
    }
  }

  var text = "{title}\n"
  for row in table_rows {
    for column, cell in row {
      mark = if has_right_to_left(cell) { left_to_right_mark } else { "" }
      text.add("{mark}{cell}{mark}")
      if column < row.size - 1 {
        for _ in unicode.display_width(cell)..widths[column] + 2 { text.push(' ') }
      }
    }

    text.push('\n')
  }

  text
}

// Around a right-to-left name, this keeps the numbers in other cells from being laid out with it.
const left_to_right_mark = "\u{200e}"

fn has_right_to_left(cell: Str) -> Bool {
  cell.chars.any(
    char => char is '\u{590}'..='\u{8ff}' | '\u{fb1d}'..='\u{fdff}' | '\u{fe70}'..='\u{fefc}'
  )
}

fn opening_cells(opening: Opening) -> List<Text> {
  [opening.flight, "{opening.opens}", "{opening.closes}"]
}

fn piece_cells(piece: Piece) -> List<Text> {
  [piece.shift, piece.flight, "{piece.opens}", "{piece.closes}"]
}

fn belt_cells(opening: BeltOpening) -> List<Text> {
  [opening.belt, opening.flight, "{opening.opens}", "{opening.closes}"]
}

// Returns a row of headings and the rows under it, each with its dates first.
fn dated_table<T: Key + Copy>(
  patterns: [Repeating<T>],
  rows: Rows,
  take headings: List<Text>,
  cells: fn(T) -> List<Text>,
) -> List<List<Text>> {
  var lines = List<List<Text>>()
  match rows {
    :patterns => {
      lines.push(["From", "To", "Days"] + headings)
      for it in patterns {
        lines.push(
          ["{date(it.dates.first)}", "{date(it.dates.last)}", "{it.dates.weekdays}"]
            + cells(it.value)
        )
      }
    }
    :dates => {
      lines.push(["Date"] + headings)
      for it in expand(patterns).sorted_by(it => it.day) {
        lines.push(["{date(it.day)}"] + cells(it.value))
      }
    }
  }

  lines
}
