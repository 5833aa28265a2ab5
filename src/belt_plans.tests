// What is listed in "Not on the named belt".
import ./calendar { date }
import ./flights { Schedule }
import ./june_week {
  canceled, changed_belt, changed_kind, daily, june, missed_rows, naming_belt, plain_belts, rows,
  week,
}

const just_the_ninth = "2027-06-09 2027-06-09 ..3...."
const all_week = "2027-06-07 2027-06-13 1234567"

test "two flights that can't swap their belts are both listed, under the belts that they named" {
  var season = week([daily("EK1"), daily("EK2")])
  season.exceptions = [changed_belt("EK1", june(9, 9), "B2"), changed_belt("EK2", june(9, 9), "B1")]
  expect rows(season) == ["B1 EK1 09:00 12:00: all week", "B2 EK2 09:00 12:00: all week"]
  expect missed_rows(season)
    == ["{just_the_ninth} B1 EK2 09:00 12:00", "{just_the_ninth} B2 EK1 09:00 12:00"]
}

test "a flight that lost its named belt to one that's then canceled is listed" {
  var season = week([naming_belt("EK1", "B3"), naming_belt("EK2", "B3")])
  season.exceptions = [canceled("EK1", june(7, 13))]
  expect rows(season) == ["B1 EK2 09:00 12:00: all week"]
  expect missed_rows(season) == ["{all_week} B3 EK2 09:00 12:00"]
}

test "a departure that misses its named belt is listed once, however many belts it takes" {
  season = week([naming_belt("EK1", "B3", "a380")])
  expect missed_rows(season) == ["{all_week} B3 EK1 09:00 12:00"]
  expect missed_rows(season, :dates)
    == june(7, 13).days().map(day => "{date(day)} B3 EK1 09:00 12:00")

  // Holding it as its second belt isn't enough.
  expect missed_rows(week([naming_belt("EK1", "B2", "a380")], plain_belts(2)))
    == ["{all_week} B2 EK1 09:00 12:00"]
}

test "a departure that names a belt and gets none is in both tables" {
  season = week([naming_belt("EK1", "B1"), naming_belt("EK2", "B1")], plain_belts(1))
  expect rows(season) == ["B1 EK1 09:00 12:00: all week", "- EK2 09:00 12:00: all week"]
  expect missed_rows(season) == ["{all_week} B1 EK2 09:00 12:00"]
}

test "missed belts are listed in the hall's order, and not by name" {
  season = week(
    [
      naming_belt("EK1", "B1"),
      naming_belt("EK2", "B1"),
      naming_belt("EK3", "B3"),
      naming_belt("EK4", "B3"),
    ],
    plain_belts(3).reversed(),
  )

  expect rows(season) == [
    "B3 EK3 09:00 12:00: all week",
    "B2 EK2 09:00 12:00: all week",
    "B1 EK1 09:00 12:00: all week",
    "- EK4 09:00 12:00: all week",
  ]
  expect missed_rows(season) == ["{all_week} B3 EK4 09:00 12:00", "{all_week} B1 EK2 09:00 12:00"]
}

test "the table is there only while a departure is off its named belt" {
  var season = week([naming_belt("EK1", "B3")])
  expect missed_rows(season) is none and missed_rows(season, :dates) is none

  season.exceptions = [changed_kind("EK1", june(9, 9), "a380")]
  expect missed_rows(season) == ["{just_the_ninth} B3 EK1 09:00 12:00"]

  season.exceptions.push(changed_kind("EK1", june(9, 9), "wide"))
  expect missed_rows(season) is none

  season.exceptions = [
    canceled("EK1", june(9, 9)),
    :add(Schedule { ..daily("EK1"), dates: june(9, 9) }),
  ]
  expect missed_rows(season) is none
}
