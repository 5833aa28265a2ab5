// Who gets a belt that an exception frees.
import ./flights { Schedule }
import ./june_week {
  canceled, changed_kind, changed_time, daily, june, naming_belt, plain_belts, rows, week,
}
import ./timetable { Season }

// The belt plan's rows for just the 9th, once EK1 is canceled then.
fn rows_in_place_of_ek1(take season: Season) -> List<Text> {
  season.exceptions.push(canceled("EK1", june(9, 9)))
  rows(season).filter(row => row.starts_with("B") and row.ends_with(": 9"))
}

test "a freed belt goes to a departure that has none, before any later exception" {
  var season = week([daily("EK1"), daily("EK2")], plain_belts(1))
  season.exceptions = [canceled("EK1", june(9, 9))]
  filled: List<Text> = [
    "B1 EK1 09:00 12:00: 7 8 10 11 12 13",
    "B1 EK2 09:00 12:00: 9",
    "- EK2 09:00 12:00: 7 8 10 11 12 13",
  ]
  expect rows(season) == filled

  season.exceptions.push(changed_kind("EK2", june(7, 13), "wide"))
  expect rows(season) == filled

  season.exceptions[1] = :add(Schedule { ..daily("EK3"), dates: june(9, 9) })
  expect rows(season) == filled + ["- EK3 09:00 12:00: 9"]
}

test "two flights that swap their times both have the belt" {
  var season = week([daily("EK1"), daily("EK2", "14:00")], plain_belts(1))
  season.exceptions = [
    changed_time("EK1", june(9, 9), "14:00"),
    changed_time("EK2", june(9, 9), "08:00"),
  ]
  expect rows(season) == [
    "B1 EK1 09:00 12:00: 7 8 10 11 12 13",
    "B1 EK2 09:00 12:00: 9",
    "B1 EK1 15:00 18:00: 9",
    "B1 EK2 15:00 18:00: 7 8 10 11 12 13",
  ]
}

test "a third flight that's waiting takes a belt that two others were about to swap" {
  var season = week([daily("EK1"), daily("EK2", "14:00"), daily("EK3")], plain_belts(1))
  season.exceptions = [
    changed_time("EK1", june(9, 9), "14:00"),
    changed_time("EK2", june(9, 9), "08:00"),
  ]
  expect rows(season) == [
    "B1 EK1 09:00 12:00: 7 8 10 11 12 13",
    "B1 EK3 09:00 12:00: 9",
    "B1 EK1 15:00 18:00: 9",
    "B1 EK2 15:00 18:00: 7 8 10 11 12 13",
    "- EK2 09:00 12:00: 9",
    "- EK3 09:00 12:00: 7 8 10 11 12 13",
  ]
}

test "a freed belt goes to a departure of the day before, which only lacked the clearing time" {
  var season = week([daily("EK1", "23:10"), daily("EK2", "20:00")], plain_belts(1))
  expect rows(season) == ["B1 EK1 00:10 03:10: 8 9 10 11 12 13 14", "- EK2 21:00 00:00+1: all week"]

  season.exceptions = [canceled("EK1", june(9, 9))]
  expect rows(season) == [
    "B1 EK1 00:10 03:10: 8 9 11 12 13 14",
    "B1 EK2 21:00 00:00+1: 9",
    "- EK2 21:00 00:00+1: 7 8 10 11 12 13",
  ]
}

test "departures without a belt are tried by opening time, and then by flight" {
  expect rows_in_place_of_ek1(week([daily("EK1"), daily("EK3"), daily("EK2")], plain_belts(1)))
    == ["B1 EK2 09:00 12:00: 9"]
  expect rows_in_place_of_ek1(
    week([daily("EK1"), daily("EK2"), daily("EK3", "07:30")], plain_belts(1))
  ) == ["B1 EK3 08:30 11:30: 9"]
}

test "two of a flight's departures that open together are tried by UTC date" {
  ninth = Schedule { ..daily("EK2"), dates: june(9, 9) }
  eighth = Schedule { ..daily("EK2", "08:00+1", "a380"), dates: june(8, 8) }
  expect rows_in_place_of_ek1(week([daily("EK1", kind: "a380"), ninth, eighth], plain_belts(2)))
    == ["B1 EK2 09:00 12:00: 9", "B2 EK2 09:00 12:00: 9"]
}

test "a departure without a belt takes its named one if that's freed, or else the earliest" {
  var season = week([naming_belt("EK1", "B1", "a380"), naming_belt("EK2", "B2")], plain_belts(2))
  expect rows_in_place_of_ek1(season) == ["B2 EK2 09:00 12:00: 9"]

  season.schedules[1].belt = none
  expect rows_in_place_of_ek1(season) == ["B1 EK2 09:00 12:00: 9"]
}
