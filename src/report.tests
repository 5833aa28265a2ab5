import json
import random
import ./flights { Name }
import ./halls { Belt }
import ./june_week { naming_belt, week }
import ./timetable { plan }

// Both flights name the only belt, so that every table has a row.
fn with_names(second_flight: Name = "3L101", shift: Name = "day", belt: Name = "B1") -> Timetable {
  var season =
    week([naming_belt("201", belt), naming_belt(second_flight, belt)], [Belt { name: belt }])
  season.shifts[0].name = shift
  plan(season)
}

// A row of X's that's as wide as the name. The width is that of the padding that `format_table`
// puts under the name, and isn't from `display_width`, so that the test doesn't measure as
// `section` does.
fn latin_twin(name: Name) -> Text {
  padded = unicode.format_table([[name, "|"], ["", "|"]], []).lines()[1]
  padded.trim_suffix("  |").replace(" ", "X")
}

// Expects the tables to be those of the name's Latin twin, with `shown` in its place. The columns
// then line up just as they do for plain letters.
fn expect_printed_as(name: Name, shown: Str) {
  twin = latin_twin(name)
  for (timetable, latin) in [
    (with_names(shift: name, belt: name), with_names(shift: twin, belt: twin)),
    (with_names(name), with_names(twin)),
  ] {
    for rows in Rows.all {
      expect tables(timetable, rows) == tables(latin, rows).replace(twin, shown)
    }
  }
}

const right_to_left = [(0x0590, 0x08ff), (0xfb1d, 0xfdff), (0xfe70, 0xfefc)]

fn expect_marked_if_needed(name: Name) {
  needs_marks = name.chars.any(char => right_to_left.any(((low, high)) => low <= Int(char) <= high))
  expect_printed_as(name, if needs_marks { "\u{200e}{name}\u{200e}" } else { name })
}

test "an Arabic name is printed between left-to-right marks, and has none in JSON" {
  (shift, belt) = ("صباح", "حزام 1")
  timetable = with_names(shift: shift, belt: belt)
  for (rows, days) in [
    (Rows.patterns, "2027-06-07  2027-06-13  1234567"),
    (Rows.dates, "2027-06-09"),
  ] {
    printed = tables(timetable, rows)
    expect printed.lines().has("{days}  \u{200e}{shift}\u{200e}   201     09:00  12:00")
    expect printed.lines().has("{days}  \u{200e}{shift}\u{200e}   3L101   09:00  12:00")
    expect printed.lines().has("{days}  \u{200e}{belt}\u{200e}  201     09:00  12:00")
  }

  expect timetable.peaks[0].shift == shift
  expect json.encode(timetable).contains("\"{shift}\"")
    and not json.encode(timetable).contains("\u{200e}")
}

test "a name with an accent gets no marks" {
  expect not tables(with_names("É1"), each(Rows.all)).contains("\u{200e}")
}

test "every character in and around the right-to-left ranges is marked just if it's in one" {
  (low, high) = each(right_to_left)
  for code in low - 16..=high + 16 {
    char = Char.of(u32(code)) else continue
    expect_marked_if_needed(Name.of("Z{char}1") else continue)
  }
}

test "any mix of scripts, accents and emoji keeps its columns in every table" (seed: Int) {
  parts: List<Text> = [
    "ص",
    "لا",
    "ש",
    "٣",
    "\u{64e}",
    "É",
    "e\u{301}",
    "東",
    "👍",
    "🏽",
    "z 1",
    "z-",
  ]
  var rng = random.new(seed), name = ""
  for _ in 0..rng.below(9) { name.add(parts[rng.below(parts.size)]) }
  expect_marked_if_needed("{name}z{parts[rng.below(parts.size)]}")
}
