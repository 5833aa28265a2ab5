import ./calendar { Time, Weekdays }
import ./june_week { daily, june, week }
import ./samples { at, dates }

fn season_of(schedules: [Schedule], opens_before: belt_periods.MinutesBefore = 180) -> Season {
  Season {
    schedules: copy schedules,
    kinds: [Kind { name: "wide", opens_before }],
    shifts: [
      Shift { name: "day", starts: at("06:00") },
      Shift { name: "night", starts: at("18:00") },
    ],
  }
}

fn flight(on_dates: Pattern, departs: Time) -> Schedule {
  Schedule { flight: "EK1", dates: on_dates, kind: "wide", departs }
}

test "a belt that opens after local midnight takes its weekdays and dates forward" {
  timetable = plan(season_of([flight(dates("2027-03-28", "2027-10-31", "1.3...7"), at("23:30"))]))
  expect timetable.periods == [
    Repeating {
      dates: dates("2027-03-29", "2027-11-01", "12.4..."),
      value: Opening { flight: "EK1", opens: at("00:30"), closes: at("03:30") },
    },
  ]

  // The night shift began the evening before.
  expect timetable.pieces.map(it => it.dates) == [dates("2027-03-28", "2027-10-31", "1.3...7")]
  expect timetable.peaks.map(peak => peak.belts) == [0, 1]
}

test "a belt that opens before local midnight takes its weekdays and dates back" {
  season = season_of([flight(dates("2027-03-01", "2027-03-31", "1.3...."), at("00:30"))], 300)
  expect plan(season).periods == [
    Repeating {
      dates: dates("2027-02-28", "2027-03-30", ".2....7"),
      value: Opening { flight: "EK1", opens: at("23:30"), closes: at("04:30+1") },
    },
  ]
}

type MinuteOfDay = Int where 0 <= it < 1440
type Lead = Int where 1 <= it <= 3000

test "any schedule stays one pattern, moved by as many days as its belt" (
  weekdays: Weekdays,
  departs: MinuteOfDay,
  lead: Lead,
) {
  utc = Pattern { ..dates("2027-06-01", "2027-06-30"), weekdays }
  days = utc.days()
  if days.is_empty() { return }
  season = season_of([flight(utc, Time { minutes: departs })], lead)
  if lead > 2880 {
    expect plan(season) fails belt_periods.Problem.opens_too_early("wide")
    return
  }

  moved = (departs + 240 - lead).floor_div(1440)
  var flags = [false; 7]
  for index, is_flown in weekdays.flags { flags[(index + moved).floor_mod(7)] = is_flown }

  periods = plan(season).periods
  expect periods.map(it => it.dates) == [
    Pattern {
      first: days[0] + moved,
      last: days[days.size - 1] + moved,
      weekdays: Weekdays { flags },
    },
  ]
}

test "a season with no flights has no periods" {
  timetable = plan(season_of([]))
  expect timetable.periods.is_empty() and timetable.pieces.is_empty()
  expect timetable.peaks.map(peak => peak.belts) == [0, 0]
}

test "without a hall, there's neither table" {
  planned = plan(Season { ..week([daily("EK1")]), hall: none })
  expect planned.belt_plan is none and planned.unplaced is none
}

test "the peaks by date follow the order of the schedules" {
  both = [daily("EK1"), Schedule { ..daily("EK2"), dates: june(9, 10) }]
  peaks = [
    Repeating { dates: dates("2027-06-07", "2027-06-13", "12..567"), value: 1 },
    Repeating { dates: dates("2027-06-09", "2027-06-10", "..34..."), value: 2 },
  ]

  expect plan(week(both)).peaks[0].by_date == peaks
  expect plan(week(both.reversed())).peaks[0].by_date == peaks.reversed()
}

test "dates that include no date are refused in a season that's built in code" {
  nothing = each(dates("2027-06-30", "2027-06-01"), dates("2027-06-01", "2027-06-06", "1"))
  usual = season_of([flight(dates("2027-06-01", "2027-06-30"), at("08:00"))])
  season = each(
    season_of([flight(nothing, at("08:00"))]),
    Season { ..usual, exceptions: [:add(flight(nothing, at("08:00")))] },
    Season { ..usual, peak_dates: [nothing] },
  )

  expect plan(season) fails EmptyDates { dates: nothing }
}
