// Which belts the schedules get when none is named.
import ./belt_periods { Kind }
import ./halls { Belt, Hall }
import ./june_week { daily, june, plain_belts, rows, week }
import ./repeats { expand }
import ./timetable { Season, plan }

test "two flights share a belt if they leave the clearing time between them" {
  season = week([daily("EK1"), daily("EK2", "11:15")])
  expect rows(season) == ["B1 EK1 09:00 12:00: all week", "B1 EK2 12:15 15:15: all week"]

  closer = week([daily("EK1"), daily("EK2", "11:14")])
  expect rows(closer) == ["B1 EK1 09:00 12:00: all week", "B2 EK2 12:14 15:14: all week"]
  expect plan(season).peaks[0].belts == 1 and plan(closer).peaks[0].belts == 1

  slower = Season { ..season, hall: Hall { clear_minutes: 240, belts: plain_belts(3) } }
  expect rows(slower) == ["B1 EK1 09:00 12:00: all week", "B2 EK2 12:15 15:15: all week"]
}

test "a flight gets the belt that takes most of its dates" {
  both = [daily("EK1"), daily("EK2", "11:15")]
  expect rows(Season { ..week(both), peak_dates: [june(9, 9)] }) == [
    "B1 EK1 08:00 12:00: 9",
    "B1 EK1 09:00 12:00: 7 8 10 11 12 13",
    "B2 EK2 11:15 15:15: 9",
    "B2 EK2 12:15 15:15: 7 8 10 11 12 13",
  ]

  expect rows(Season { ..week(both, plain_belts(1)), peak_dates: [june(9, 9)] }) == [
    "B1 EK1 08:00 12:00: 9",
    "B1 EK1 09:00 12:00: 7 8 10 11 12 13",
    "B1 EK2 12:15 15:15: 7 8 10 11 12 13",
    "- EK2 11:15 15:15: 9",
  ]
}

test "a departure takes all of its belts side by side, or none, and the peak counts them all" {
  season = week([daily("EK1", kind: "a380"), daily("EK2")])
  expect rows(season) == [
    "B1 EK1 09:00 12:00: all week",
    "B2 EK1 09:00 12:00: all week",
    "B3 EK2 09:00 12:00: all week",
  ]

  var hall_belts = plain_belts(3)
  hall_belts[1].kinds = ["wide"]
  divided = week(season.schedules, hall_belts)
  expect rows(divided) == ["B1 EK2 09:00 12:00: all week", "- EK1 09:00 12:00: all week"]

  planned = plan(each(season, divided, Season { ..season, hall: none }))
  expect expand(planned.peaks[0].by_date).map(it => it.value) == [3; 7]
  expect planned.peaks[0].belts == 3
  expect expand(planned.periods).size == 14 and expand(planned.pieces).size == 14
}

test "a belt takes no period with a minute on a closed date, but may be cleared then" {
  closing = [Belt { name: "B1", closed: [june(9, 9)] }, Belt { name: "B2", closed: [june(14, 14)] }]
  expect rows(week([daily("EK1", "21:00")], closing))
    == ["B1 EK1 22:00 01:00+1: 13", "B2 EK1 22:00 01:00+1: 7 8 9 10 11 12"]
  expect rows(week([daily("EK1", "20:00")], closing)) == ["B2 EK1 21:00 00:00+1: all week"]
}

test "a flight's own departures need clearing between them" {
  var season = week([daily("EK1")])
  season.kinds[0] = Kind { name: "wide", opens_before: 1440, peak_opens_before: 1440 }
  expect rows(season) == ["B1 EK1 12:00 12:00+1: 6 8 10 12", "B2 EK1 12:00 12:00+1: 7 9 11"]
  expect plan(season).peaks[0].belts == 1
}
