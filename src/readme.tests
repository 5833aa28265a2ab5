// The library as README.md describes it. This file sees only what another project would.
import belt_timetable {
  Belt, BeltProblem, Cancellation, Change, EmptyDates, FlightProblem, Hall, HallProblem, Kind,
  Pattern, Schedule, Season, Shift, ShiftProblem, Time, date, expand, plan,
}
import json
import time

fn openings(season_json: Str) -> List<Text> {
  planned = plan(json.decode_strict<Season>(season_json))
  expand(planned.periods).map(it => "{date(it.day)} {it.value.opens}")
}

const summer: Str = embed "../examples/summer.json"

test "the example lists each opening" {
  expect openings(summer)[..2] == ["2027-03-29 00:30", "2027-03-30 00:30"]
}

fn june(first: Int, last: Int) -> Pattern {
  end_of_may = (time.Date.of(2027, 5, 31) else panic("that's a date")).day_number()
  Pattern { first: end_of_may + first, last: end_of_may + last }
}

fn three_days() -> Season {
  Season {
    schedules: [
      Schedule { flight: "EK1", dates: june(1, 3), kind: "wide", departs: Time { minutes: 480 } },
    ],
    exceptions: [
      :cancel(Cancellation { flight: "EK1", dates: june(2, 2) }),
      :change(Change { flight: "EK1", dates: june(3, 3), departs: Time { minutes: 540 } }),
    ],
    kinds: [Kind { name: "wide", opens_before: 180 }],
    shifts: [Shift { name: "all", starts: Time { minutes: 0 } }],
  }
}

test "a user can build a season in code, and read each part of its timetable" {
  planned = plan(three_days())
  expect expand(planned.periods).map(it => "{date(it.day)} {it.value.opens}")
    == ["2027-06-01 09:00", "2027-06-03 10:00"]
  expect expand(planned.pieces).map(it => "{it.value.shift} {it.value.closes}")
    == ["all 12:00", "all 13:00"]
  expect planned.peaks[0].by_date.map(it => "{it.dates.weekdays} {it.value}") == [".2.4... 1"]
}

test "a range that's too long is refused in a season that's built in code" {
  var season = three_days()
  season.schedules[0].dates = june(1, 732)
  expect plan(season) fails FlightProblem.range_too_long("EK1", june(1, 732))
}

test "a belt time that's too long is refused in a season that's built in code" {
  var season = three_days()
  season.kinds.push(Kind { name: "spare", opens_before: 2881 })
  expect plan(season) fails BeltProblem.opens_too_early("spare")
}

test "a change that gives nothing is refused in a season that's built in code" {
  var season = three_days()
  season.exceptions.push(:change(Change { flight: "EK1", dates: june(1, 1) }))
  expect plan(season) fails FlightProblem.empty_change("EK1", june(1, 1))
}

test "a change of over 12 hours is refused in a season that's built in code" {
  var season = three_days()
  departs = Time { minutes: 20 * 60 + 1 }
  season.exceptions.push(:change(Change { flight: "EK1", dates: june(1, 3), departs }))
  first_of_june = june(1, 1).first
  expect plan(season) fails FlightProblem.unclear_day("EK1", first_of_june)
}

test "a user can tell the refusals apart" {
  season = three_days()
  expect plan(Season { ..season, peak_dates: [june(2, 1)] }) fails EmptyDates { dates: june(2, 1) }
  expect plan(Season { ..season, shifts: [] }) fails ShiftProblem.no_shifts
  expect plan(Season { ..season, schedules: [] }) fails FlightProblem.no_departure(
    "EK1",
    june(2, 2),
  )
  expect plan(Season { ..season, kinds: [] }) fails BeltProblem.unknown_kind("EK1", "wide")
}

fn with_hall(take belts: List<Belt>) -> Season { Season { ..three_days(), hall: Hall { belts } } }

test "a hall with a mistake is refused in a season that's built in code" {
  belt = Belt { name: "B1" }
  expect plan(with_hall([])) fails HallProblem.no_belts
  expect plan(with_hall([belt, Belt { name: "B2" }, belt])) fails HallProblem.repeated_belt("B1")
  expect plan(with_hall([Belt { ..belt, kinds: [] }])) fails HallProblem.no_kinds("B1")

  misspelled = Belt { ..belt, kinds: ["wide", "Wide"] }
  expect plan(with_hall([misspelled])) fails HallProblem.unlisted_kind("B1", "Wide")

  backwards = Belt { ..belt, closed: [june(2, 1)] }
  expect plan(with_hall([backwards])) fails EmptyDates { dates: june(2, 1) }
}

test "a belt that the season doesn't have is refused in a season that's built in code" {
  var season = with_hall([Belt { name: "B1" }])
  first = season.schedules[0]
  match each(0..3) {
    0 => season.schedules[0].belt = "b1"
    1 => season.exceptions.push(:add(Schedule { ..first, dates: june(4, 4), belt: "b1" }))
    else => season.exceptions.push(:change(Change { flight: "EK1", dates: june(1, 1), belt: "b1" }))
  }

  expect plan(season) fails HallProblem.unknown_belt("EK1", "b1")
  expect plan(Season { ..season, hall: none }) fails HallProblem.no_hall("EK1", "b1")
}
