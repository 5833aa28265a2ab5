// Where a changed departure goes when no belt is named.
import ./flights { Schedule }
import ./june_week { canceled, changed_kind, changed_time, daily, june, plain_belts, rows, week }
import ./samples { dates }
import ./timetable { plan }

test "a changed departure keeps its first belt if it fits, and otherwise moves alone" {
  var season = week([daily("EK1"), daily("EK2", "11:15")])
  (usual, second) = ("B1 EK1 09:00 12:00: 7 8 10 11 12 13", "B1 EK2 12:15 15:15: all week")
  season.exceptions.push(changed_time("EK1", june(9, 9), "08:30"))
  expect rows(season) == [usual, second, "B2 EK1 09:30 12:30: 9"]

  season.exceptions.push(changed_time("EK1", june(9, 9), "08:00"))
  expect rows(season) == [usual, second, "B2 EK1 09:00 12:00: 9"]

  season.exceptions = [changed_kind("EK1", june(9, 9), "a380")]
  expect rows(season) == ["B1 EK1 09:00 12:00: all week", second, "B2 EK1 09:00 12:00: 9"]

  // The times are the same, so the second belt splits no pattern.
  planned = plan(season)
  expect planned.periods.size == 2 and planned.pieces.size == 2 and planned.belt_plan?.size == 3
}

test "a delay past midnight that has its +1 keeps its belt" {
  var season = week([daily("EK1", "23:30")])
  season.exceptions = [changed_time("EK1", june(9, 9), "00:15+1")]
  expect rows(season) == ["B1 EK1 00:30 03:30: 8 9 11 12 13 14", "B1 EK1 01:15 04:15: 10"]
}

test "a departure may move by 12 hours, or further in steps, with a +1, or by being added again" {
  var season = week([daily("EK1")])
  usual = "B1 EK1 09:00 12:00: 7 8 10 11 12 13"
  season.exceptions = [changed_time("EK1", june(9, 9), "20:00")]
  expect rows(season) == [usual, "B1 EK1 21:00 00:00+1: 9"]

  season.exceptions.push(changed_time("EK1", june(9, 9), "20:01"))
  expect rows(season) == [usual, "B1 EK1 21:01 00:01+1: 9"]

  again = Schedule { ..daily("EK1", "20:01"), dates: june(9, 9) }
  season.exceptions = [canceled("EK1", june(9, 9)), :add(again)]
  expect rows(season) == [usual, "B1 EK1 21:01 00:01+1: 9"]

  season.exceptions = [changed_time("EK1", june(9, 9), "08:00+1")]
  expect rows(season) == [usual, "B2 EK1 09:00 12:00: 10"]
}

test "two departures of a flight at one time are both listed" {
  var season = week([Schedule { ..daily("EK1"), dates: june(7, 8) }], plain_belts(1))
  season.exceptions = [changed_time("EK1", june(7, 7), "08:00+1")]
  expect rows(season) == ["B1 EK1 09:00 12:00: 8", "- EK1 09:00 12:00: 8"]
}

test "a change takes its departures by the dates they're listed under, whichever was sent first" {
  later = Schedule { ..daily("EK1"), dates: june(8, 8) }
  earlier = Schedule { ..daily("EK1", "09:00+1"), dates: june(7, 7) }
  var season = week([later, earlier])
  season.exceptions = [changed_kind("EK1", june(7, 8), "a380")]
  expect rows(season) == ["B2 EK1 10:00 13:00: 8", "B3 EK1 10:00 13:00: 8", "- EK1 09:00 12:00: 8"]
}

test "a departure holds no belt while its kind is unlisted" {
  var season = week([daily("EK1", kind: "unknown"), daily("EK2")])
  season.exceptions = [changed_kind("EK1", june(7, 13), "wide")]
  expect rows(season) == ["B1 EK2 09:00 12:00: all week", "B2 EK1 09:00 12:00: all week"]

  // Nor does it return to the belt that it had before that.
  season.exceptions += [
    changed_kind("EK1", june(9, 9), "unknown"),
    canceled("EK2", june(7, 13)),
    changed_kind("EK1", june(7, 13), "wide"),
  ]
  expect rows(season) == ["B1 EK1 09:00 12:00: 9", "B2 EK1 09:00 12:00: 7 8 10 11 12 13"]
}

test "a departure holds no belt while it's outside the calendar" {
  last_date = dates("9999-12-31", "9999-12-31")
  var season = week([daily("EK1", "20:00"), daily("EK2", "19:00")])
  for edit schedule in season.schedules { schedule.dates = last_date }
  season.exceptions = [changed_time("EK1", last_date, "19:59")]
  expect rows(season) == ["B1 EK2 20:00 23:00: 31", "B2 EK1 20:59 23:59: 31"]
}
