import json
import ./belts { Kind }
import ./flights { Name, Schedule }
import ./halls { Belt, Hall }
import ./samples { at, dates }
import ./shifts { Shift }
import ./timetable { Season, plan }

// Both flights name the only belt, so that every table has a row.
fn planned(second_flight: Name = "3L101", shift: Name = "day", belt: Name = "B1") -> Timetable {
  first = Schedule {
    flight: "201",
    dates: dates("2027-06-07", "2027-06-13"),
    kind: "wide",
    departs: at("08:00"),
    belt,
  }

  plan(Season {
    schedules: [first, Schedule { ..first, flight: second_flight }],
    kinds: [Kind { name: "wide", opens_before: 180 }],
    shifts: [Shift { name: shift, starts: at("06:00") }],
    hall: Hall { belts: [Belt { name: belt }] },
  })
}

test "an Arabic name is printed between left-to-right marks, and has none in JSON" {
  (shift, belt) = ("صباح", "حزام 1")
  timetable = planned(shift: shift, belt: belt)
  for (rows, days) in [
    (Rows.patterns, "2027-06-07  2027-06-13  1234567"),
    (Rows.dates, "2027-06-09"),
  ] {
    printed = tables(timetable, rows)
    expect printed.lines().has("{days}  \u{200e}{shift}\u{200e}   201     09:00  12:00")
    expect printed.lines().has("{days}  \u{200e}{shift}\u{200e}   3L101   09:00  12:00")
    expect printed.lines().has("{days}  \u{200e}{belt}\u{200e}  201     09:00  12:00")
  }

  expect timetable.peaks[0].shift == shift
  expect json.encode(timetable).contains("\"{shift}\"")
    and not json.encode(timetable).contains("\u{200e}")
}

test "a name with an accent gets no marks" {
  expect not tables(planned("É1"), each(Rows.all)).contains("\u{200e}")
}
