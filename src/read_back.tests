// Reads the printed tables back, to compare them with the timetable that they were printed from.
import ./belt_periods { Opening }
import ./belt_plans { BeltOpening }
import ./repeats { Dated, Repeating, expand }
import ./samples { at, dates, on }
import ./shifts { Piece }
import ./timetable { Timetable }

// Expects both printed formats to have each of the timetable's tables, and no other.
pub fn expect_printed(planned: Timetable, as_patterns: Str, as_dates: Str) {
  (by_pattern, by_date) = (read_tables(as_patterns), read_tables(as_dates))
  table_count = 4
    + Int(planned.belt_plan is not none)
    + Int(planned.unplaced is not none)
    + Int(planned.missed_belts is not none)
  expect by_pattern.size == table_count and by_date.size == table_count
  expect_rows(planned.periods, by_pattern[0], by_date[0], read_opening)
  expect_rows(planned.pieces, by_pattern[1], by_date[1], read_piece)

  daily_peaks = planned.peaks.flat_map(peak => peak.by_date.map(it => Repeating {
    dates: it.dates,
    value: "{peak.shift} {it.value}",
  }))

  expect_rows(daily_peaks, by_pattern[2], by_date[2], cells => cells.join(" "))

  expect by_pattern[3].map(cells => cells.join(" "))
    == planned.peaks.map(peak => "{peak.shift} {peak.belts}")
  expect by_date[3] == by_pattern[3]

  if planned.belt_plan is some(placed) {
    expect_rows(placed, by_pattern[4], by_date[4], read_belt_opening)
  }

  if planned.unplaced is some(unplaced) {
    expect_rows(unplaced, by_pattern[5], by_date[5], read_opening)
  }

  if planned.missed_belts is some(missed) {
    expect_rows(missed, by_pattern[6], by_date[6], read_belt_opening)
  }
}

// Returns the cells of each table's rows, without its title and headings.
fn read_tables(printed: Str) -> List<List<List<Text>>> {
  printed.split_text("\n\n")
    .map(section => section.lines()[2..].map(row => row.words().map(cell => "{cell}")))
}

// Expects a table to hold just these patterns, whether it has a row for each or for each date.
fn expect_rows<T: Key + Copy>(
  patterns: [Repeating<T>],
  by_pattern: [List<Text>],
  by_date: [List<Text>],
  parse: fn([Text]) -> T,
) {
  expect by_pattern.map(row => Repeating {
    dates: dates(row[0], row[1], row[2]),
    value: parse(row[3..]),
  }) == patterns

  expect by_date.map(row => Dated { day: on(row[0]), value: parse(row[1..]) })
    == expand(patterns).sorted_by(it => it.day)
}

fn read_opening(cells: [Text]) -> Opening {
  Opening { flight: cells[0], opens: at(cells[1]), closes: at(cells[2]) }
}

fn read_piece(cells: [Text]) -> Piece {
  Piece { shift: cells[0], flight: cells[1], opens: at(cells[2]), closes: at(cells[3]) }
}

fn read_belt_opening(cells: [Text]) -> BeltOpening {
  BeltOpening { belt: cells[0], flight: cells[1], opens: at(cells[2]), closes: at(cells[3]) }
}
