// The season that most examples start from, and short ways to read its belts. Its flights are daily
// from Monday 7 June 2027 to the 13th.
import ./belt_periods { Kind }
import ./calendar { Pattern, date }
import ./flights { Cancellation, Change, Exception, Name, Schedule }
import ./halls { Belt, Hall }
import ./repeats { expand }
import ./report
import ./samples { at, dates }
import ./shifts { Shift }
import ./timetable { Season, plan }

pub fn june(first: Int, last: Int) -> Pattern {
  dates("2027-06-{first.zero_pad(2)}", "2027-06-{last.zero_pad(2)}")
}

// At 08:00 UTC, the period is from 09:00 to 12:00.
pub fn daily(flight: Name, departs: Str = "08:00", kind: Name = "wide") -> Schedule {
  Schedule { flight, dates: june(7, 13), kind, departs: at(departs) }
}

pub fn naming_belt(flight: Name, belt: Name, kind: Name = "wide") -> Schedule {
  Schedule { ..daily(flight, kind: kind), belt }
}

pub fn plain_belts(count: Size) -> List<Belt> {
  List.filled_by(count, i => Belt { name: "B{i + 1}" })
}

pub fn week(
  take schedules: List<Schedule>,
  take hall_belts: List<Belt> = plain_belts(3),
) -> Season {
  Season {
    schedules,
    kinds: [
      Kind { name: "wide", opens_before: 180, peak_opens_before: 240 },
      Kind { name: "a380", opens_before: 180, belts: 2 },
    ],
    shifts: [Shift { name: "day", starts: at("06:00") }],
    hall: Hall { clear_minutes: 15, belts: hall_belts },
  }
}

pub fn canceled(flight: Name, on_dates: Pattern) -> Exception {
  :cancel(Cancellation { flight, dates: on_dates })
}

pub fn changed_time(flight: Name, on_dates: Pattern, departs: Str) -> Exception {
  :change(Change { flight, dates: on_dates, departs: at(departs) })
}

pub fn changed_kind(flight: Name, on_dates: Pattern, kind: Name) -> Exception {
  :change(Change { flight, dates: on_dates, kind })
}

pub fn changed_belt(flight: Name, on_dates: Pattern, belt: Name) -> Exception {
  :change(Change { flight, dates: on_dates, belt })
}

// Each value of "Belt plan" and then of "Without a belt", with its days of the month. A dash stands
// for no belt.
pub fn rows(season: Season) -> List<Text> {
  planned = plan(season)
  var days = Map<Text, List<Text>>()
  for it in expand(planned.belt_plan else panic("there's a hall")) {
    row = "{it.value.belt} {it.value.flight} {it.value.opens} {it.value.closes}"
    days.get_or_insert(row, []).push("{date(it.day).day}")
  }

  for it in expand(planned.unplaced else panic("there's a hall")) {
    row = "- {it.value.flight} {it.value.opens} {it.value.closes}"
    days.get_or_insert(row, []).push("{date(it.day).day}")
  }

  days.map(
    (row, listed) => "{row}: {listed.join(" ")}".replace(": 7 8 9 10 11 12 13", ": all week")
  )
}

// The printed rows of "Not on the named belt", or none if there's no such table.
pub fn missed_rows(season: Season, layout: report.Rows = :patterns) -> List<Text>? {
  printed = report.tables(plan(season), layout)
  last_table = try printed.cut_text("\n\nNot on the named belt\n").1
  last_table.lines()[1..].map(row => row.words().list().join(" "))
}
