// Where a departure goes when its schedule or an exception names a belt.
import ./flights { Change, Schedule }
import ./june_week {
  canceled, changed_belt, changed_kind, changed_time, daily, june, missed_rows, naming_belt,
  plain_belts, rows, week,
}
import ./samples { at }
import ./timetable { plan }

test "a schedule takes the belt that it names" {
  season = week([naming_belt("EK1", "B3")])
  expect rows(season) == ["B3 EK1 09:00 12:00: all week"]
  expect plan(season).belt_plan?.size == 1
  expect rows(week([daily("EK1")])) == ["B1 EK1 09:00 12:00: all week"]
}

test "a schedule that names a belt is placed before the others, and changes no other table" {
  season = week([daily("EK1"), naming_belt("EK2", "B1")])
  expect rows(season) == ["B1 EK2 09:00 12:00: all week", "B2 EK1 09:00 12:00: all week"]

  (named, unnamed) = (plan(season), plan(week([daily("EK1"), daily("EK2")])))
  expect (named.periods, named.pieces, named.peaks)
    == (unnamed.periods, unnamed.pieces, unnamed.peaks)
  expect named.peaks[0].belts == 2
}

test "a named belt is the first of those that a departure takes" {
  expect rows(week([naming_belt("EK1", "B2", "a380"), daily("EK2")])) == [
    "B1 EK2 09:00 12:00: all week",
    "B2 EK1 09:00 12:00: all week",
    "B3 EK1 09:00 12:00: all week",
  ]
}

test "of two schedules that name one belt, the later gets another where they're too close" {
  first = Schedule { ..naming_belt("EK1", "B3"), dates: june(9, 9) }
  expect rows(week([first, Schedule { ..daily("EK2", "11:14"), belt: "B3" }]))
    == ["B1 EK2 12:14 15:14: 9", "B3 EK1 09:00 12:00: 9", "B3 EK2 12:14 15:14: 7 8 10 11 12 13"]
}

test "a departure that misses its belt comes after all the named belts, and before other flights" {
  season = week([
    daily("EK1"),
    naming_belt("EK2", "B1"),
    naming_belt("EK3", "B1"),
    naming_belt("EK4", "B2"),
  ])
  expect rows(season) == [
    "B1 EK2 09:00 12:00: all week",
    "B2 EK4 09:00 12:00: all week",
    "B3 EK3 09:00 12:00: all week",
    "- EK1 09:00 12:00: all week",
  ]
}

test "a named belt isn't used while it's closed, for a kind that it doesn't serve, or past the end" {
  var hall_belts = plain_belts(3)
  hall_belts[2].closed = [june(9, 9)]
  expect rows(week([naming_belt("EK1", "B3")], hall_belts))
    == ["B1 EK1 09:00 12:00: 9", "B3 EK1 09:00 12:00: 7 8 10 11 12 13"]

  hall_belts[2].kinds = ["a380"]
  expect rows(week([naming_belt("EK1", "B3")], hall_belts)) == ["B1 EK1 09:00 12:00: all week"]
  expect rows(week([naming_belt("EK1", "B3", "a380")]))
    == ["B1 EK1 09:00 12:00: all week", "B2 EK1 09:00 12:00: all week"]
}

test "a schedule goes ahead of the others even if its named belt can never fit" {
  season = week([daily("EK1"), naming_belt("EK2", "B2", "a380")], plain_belts(2))
  expect rows(season) == [
    "B1 EK2 09:00 12:00: all week",
    "B2 EK2 09:00 12:00: all week",
    "- EK1 09:00 12:00: all week",
  ]
  expect missed_rows(season) == ["2027-06-07 2027-06-13 1234567 B2 EK2 09:00 12:00"]
}

test "a change may name a belt, alone or with a time or a kind" {
  var season = week([daily("EK1")])
  usual = "B1 EK1 09:00 12:00: 7 8 10 11 12 13"
  season.exceptions = [changed_belt("EK1", june(9, 9), "B3")]
  expect rows(season) == [usual, "B3 EK1 09:00 12:00: 9"]
  expect plan(season).periods.size == 1

  change = Change { flight: "EK1", dates: june(9, 9), belt: "B3" }
  season.exceptions = [:change(Change { ..change, departs: at("08:30") })]
  expect rows(season) == [usual, "B3 EK1 09:30 12:30: 9"]

  season.exceptions = [:change(Change { ..change, kind: "a380", belt: "B2" })]
  expect rows(season) == [usual, "B2 EK1 09:00 12:00: 9", "B3 EK1 09:00 12:00: 9"]
}

test "a changed departure stays on its named belt, and an addition takes its own" {
  var season = week([naming_belt("EK1", "B3")])
  extra = Schedule { ..daily("EK3", "14:00"), dates: june(9, 9), belt: "B2" }
  season.exceptions = [changed_time("EK1", june(9, 9), "08:30"), :add(extra)]
  expect rows(season)
    == ["B2 EK3 15:00 18:00: 9", "B3 EK1 09:00 12:00: 7 8 10 11 12 13", "B3 EK1 09:30 12:30: 9"]
}

test "a change names a belt by the UTC date of the departure" {
  var season = week([daily("EK1", "23:30")])
  season.exceptions = [changed_belt("EK1", june(9, 9), "B2")]
  expect rows(season) == ["B1 EK1 00:30 03:30: 8 9 11 12 13 14", "B2 EK1 00:30 03:30: 10"]
}

test "an exception that names a belt in use moves no other flight" {
  var season = week([daily("EK1"), naming_belt("EK2", "B3")])
  unmoved: List<Text> = ["B1 EK1 09:00 12:00: all week", "B3 EK2 09:00 12:00: all week"]
  season.exceptions = [changed_belt("EK2", june(9, 9), "B1")]
  expect rows(season) == unmoved

  season.exceptions = [:add(naming_belt("EK3", "B1")), :add(naming_belt("EK4", "B1"))]
  expect rows(season)
    == [unmoved[0], "B2 EK3 09:00 12:00: all week", unmoved[1], "- EK4 09:00 12:00: all week"]
}

test "a later change with no belt moves a departure off its named belt if it must, and back if it can" {
  var season = week([naming_belt("EK1", "B3"), Schedule { ..daily("EK2", "11:15"), belt: "B3" }])
  second = "B3 EK2 12:15 15:15: all week"
  season.exceptions = [changed_time("EK1", june(9, 9), "08:30")]
  expect rows(season) == ["B1 EK1 09:30 12:30: 9", "B3 EK1 09:00 12:00: 7 8 10 11 12 13", second]

  season.exceptions.push(changed_time("EK1", june(9, 9), "08:00"))
  expect rows(season) == ["B3 EK1 09:00 12:00: all week", second]
}

test "a departure returns to its named belt when its kind fits there again" {
  var season = week([naming_belt("EK1", "B3")])
  season.exceptions = [changed_kind("EK1", june(9, 9), "a380")]
  expect rows(season)
    == ["B1 EK1 09:00 12:00: 9", "B2 EK1 09:00 12:00: 9", "B3 EK1 09:00 12:00: 7 8 10 11 12 13"]

  season.exceptions.push(changed_kind("EK1", june(9, 9), "wide"))
  expect rows(season) == ["B3 EK1 09:00 12:00: all week"]
}

test "a belt that's named while the kind is unlisted is remembered" {
  var season = week([naming_belt("EK1", "B3", "tba")])
  season.exceptions = [changed_kind("EK1", june(7, 13), "wide")]
  expect rows(season) == ["B3 EK1 09:00 12:00: all week"]
}

test "a departure on another belt returns to its freed named belt only when it's changed" {
  var season = week([naming_belt("EK1", "B3"), naming_belt("EK2", "B3")])
  season.exceptions = [canceled("EK1", june(7, 13)), changed_kind("EK2", june(9, 9), "wide")]
  expect rows(season) == ["B1 EK2 09:00 12:00: 7 8 10 11 12 13", "B3 EK2 09:00 12:00: 9"]
  expect missed_rows(season) == ["2027-06-07 2027-06-13 12.4567 B3 EK2 09:00 12:00"]
}

test "a named belt ends when its departure is canceled" {
  var season = week([naming_belt("EK1", "B3")])
  season.exceptions = [
    canceled("EK1", june(9, 9)),
    :add(Schedule { ..daily("EK1"), dates: june(9, 9) }),
  ]
  expect rows(season) == ["B1 EK1 09:00 12:00: 9", "B3 EK1 09:00 12:00: 7 8 10 11 12 13"]
}
