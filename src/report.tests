import json
import random
import ./belt_periods { Kind }
import ./flights { Name, Schedule }
import ./halls { Belt, Hall }
import ./samples { at, dates }
import ./shifts { Shift }
import ./timetable { Season, plan }

// Both flights name the only belt, so that every table has a row.
fn planned(second_flight: Name = "3L101", shift: Name = "day", belt: Name = "B1") -> Timetable {
  first = Schedule {
    flight: "201",
    dates: dates("2027-06-07", "2027-06-13"),
    kind: "wide",
    departs: at("08:00"),
    belt,
  }

  plan(Season {
    schedules: [first, Schedule { ..first, flight: second_flight }],
    kinds: [Kind { name: "wide", opens_before: 180 }],
    shifts: [Shift { name: shift, starts: at("06:00") }],
    hall: Hall { belts: [Belt { name: belt }] },
  })
}

test "an Arabic name is printed between left-to-right marks, and has none in JSON" {
  (shift, belt) = ("صباح", "حزام 1")
  timetable = planned(shift: shift, belt: belt)
  for (rows, days) in [
    (Rows.patterns, "2027-06-07  2027-06-13  1234567"),
    (Rows.dates, "2027-06-09"),
  ] {
    printed = tables(timetable, rows)
    expect printed.lines().has("{days}  \u{200e}{shift}\u{200e}   201     09:00  12:00")
    expect printed.lines().has("{days}  \u{200e}{shift}\u{200e}   3L101   09:00  12:00")
    expect printed.lines().has("{days}  \u{200e}{belt}\u{200e}  201     09:00  12:00")
  }

  expect timetable.peaks[0].shift == shift
  expect json.encode(timetable).contains("\"{shift}\"")
    and not json.encode(timetable).contains("\u{200e}")
}

test "a name with an accent gets no marks" {
  expect not tables(planned("É1"), each(Rows.all)).contains("\u{200e}")
}

// Expects the tables to be those of a Latin name that's just as wide, with `shown` in its place.
fn expect_printed_as(name: Name, shown: Str) {
  underline = unicode.format_table([[name, "|"], ["", "|"]], [])
    .lines()[1]
    .trim_suffix("  |")
    .replace(" ", "X")
  for (timetable, latin) in [
    (planned(shift: name, belt: name), planned(shift: underline, belt: underline)),
    (planned(name), planned(underline)),
  ] {
    for rows in Rows.all {
      expect tables(timetable, rows) == tables(latin, rows).replace(underline, shown)
    }
  }
}

const right_to_left = [(0x0590, 0x08ff), (0xfb1d, 0xfdff), (0xfe70, 0xfefc)]

fn expect_marked_if_needed(name: Name) {
  needs_marks = name.chars.any(char => right_to_left.any(((low, high)) => low <= Int(char) <= high))
  expect_printed_as(name, if needs_marks { "\u{200e}{name}\u{200e}" } else { name })
}

test "every character in and around the right-to-left ranges is marked just if it's in one" {
  (low, high) = each(right_to_left)
  for code in low - 16..=high + 16 {
    char = Char.of(u32(code)) else continue
    expect_marked_if_needed(Name.of("Z{char}1") else continue)
  }
}

test "any mix of scripts, accents and emoji keeps its columns in every table" (seed: Int) {
  parts: List<Text> = [
    "ص",
    "لا",
    "ש",
    "٣",
    "\u{64e}",
    "É",
    "e\u{301}",
    "東",
    "👍",
    "🏽",
    "z 1",
    "z-",
  ]
  var rng = random.new(seed), name = ""
  for _ in 0..rng.below(9) { name.add(parts[rng.below(parts.size)]) }
  expect_marked_if_needed("{name}z{parts[rng.below(parts.size)]}")
}
