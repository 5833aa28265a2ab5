// Unless a test says otherwise, flights are daily from Monday 7 June 2027 to the 13th.
import ./calendar { date }
import ./flights { Change }
import ./halls { Belt }
import ./june_week {
  canceled, changed_belt, changed_kind, changed_time, daily, june, missed_rows, on_belt,
  plain_belts, rows, week,
}
import ./repeats { Repeating, expand }
import ./samples { at, dates }
import ./timetable { Season, plan }

test "two flights share a belt if they leave the clearing time between them" {
  season = week([daily("EK1"), daily("EK2", "11:15")])
  expect rows(season) == ["B1 EK1 09:00 12:00: all week", "B1 EK2 12:15 15:15: all week"]

  closer = week([daily("EK1"), daily("EK2", "11:14")])
  expect rows(closer) == ["B1 EK1 09:00 12:00: all week", "B2 EK2 12:14 15:14: all week"]
  expect plan(season).peaks[0].belts == 1 and plan(closer).peaks[0].belts == 1

  slower = Season { ..season, hall: Hall { clear_minutes: 240, belts: plain_belts(3) } }
  expect rows(slower) == ["B1 EK1 09:00 12:00: all week", "B2 EK2 12:15 15:15: all week"]
}

test "a flight gets the belt that takes most of its dates" {
  both = [daily("EK1"), daily("EK2", "11:15")]
  expect rows(Season { ..week(both), peak_dates: [june(9, 9)] }) == [
    "B1 EK1 08:00 12:00: 9",
    "B1 EK1 09:00 12:00: 7 8 10 11 12 13",
    "B2 EK2 11:15 15:15: 9",
    "B2 EK2 12:15 15:15: 7 8 10 11 12 13",
  ]

  expect rows(Season { ..week(both, plain_belts(1)), peak_dates: [june(9, 9)] }) == [
    "B1 EK1 08:00 12:00: 9",
    "B1 EK1 09:00 12:00: 7 8 10 11 12 13",
    "B1 EK2 12:15 15:15: 7 8 10 11 12 13",
    "- EK2 11:15 15:15: 9",
  ]
}

test "a departure takes all of its belts side by side, or none, and the peak counts them all" {
  season = week([daily("EK1", kind: "a380"), daily("EK2")])
  expect rows(season) == [
    "B1 EK1 09:00 12:00: all week",
    "B2 EK1 09:00 12:00: all week",
    "B3 EK2 09:00 12:00: all week",
  ]

  var hall_belts = plain_belts(3)
  hall_belts[1].kinds = ["wide"]
  divided = week(season.schedules, hall_belts)
  expect rows(divided) == ["B1 EK2 09:00 12:00: all week", "- EK1 09:00 12:00: all week"]

  planned = plan(each(season, divided, Season { ..season, hall: none }))
  expect expand(planned.peaks[0].by_date).map(it => it.value) == [3; 7]
  expect planned.peaks[0].belts == 3
  expect expand(planned.periods).size == 14 and expand(planned.pieces).size == 14
}

test "a belt takes no period with a minute on a closed date, but may be cleared then" {
  closing = [Belt { name: "B1", closed: [june(9, 9)] }, Belt { name: "B2", closed: [june(14, 14)] }]
  expect rows(week([daily("EK1", "21:00")], closing))
    == ["B1 EK1 22:00 01:00+1: 13", "B2 EK1 22:00 01:00+1: 7 8 9 10 11 12"]
  expect rows(week([daily("EK1", "20:00")], closing)) == ["B2 EK1 21:00 00:00+1: all week"]
}

test "a flight's own departures need clearing between them" {
  var season = week([daily("EK1")])
  season.kinds[0] = Kind { name: "wide", opens_before: 1440, peak_opens_before: 1440 }
  expect rows(season) == ["B1 EK1 12:00 12:00+1: 6 8 10 12", "B2 EK1 12:00 12:00+1: 7 9 11"]
  expect plan(season).peaks[0].belts == 1
}

test "without a hall, there's neither table" {
  planned = plan(Season { ..week([daily("EK1")]), hall: none })
  expect planned.belt_plan is none and planned.unplaced is none
}

test "a changed departure keeps its first belt if it fits, and otherwise moves alone" {
  var season = week([daily("EK1"), daily("EK2", "11:15")])
  (usual, second) = ("B1 EK1 09:00 12:00: 7 8 10 11 12 13", "B1 EK2 12:15 15:15: all week")
  season.exceptions.push(changed_time("EK1", june(9, 9), "08:30"))
  expect rows(season) == [usual, second, "B2 EK1 09:30 12:30: 9"]

  season.exceptions.push(changed_time("EK1", june(9, 9), "08:00"))
  expect rows(season) == [usual, second, "B2 EK1 09:00 12:00: 9"]

  season.exceptions = [changed_kind("EK1", june(9, 9), "a380")]
  expect rows(season) == ["B1 EK1 09:00 12:00: all week", second, "B2 EK1 09:00 12:00: 9"]

  // The times are the same, so the second belt splits no pattern.
  planned = plan(season)
  expect planned.periods.size == 2 and planned.pieces.size == 2 and planned.belt_plan?.size == 3
}

test "a delay past midnight that has its +1 keeps its belt" {
  var season = week([daily("EK1", "23:30")])
  season.exceptions = [changed_time("EK1", june(9, 9), "00:15+1")]
  expect rows(season) == ["B1 EK1 00:30 03:30: 8 9 11 12 13 14", "B1 EK1 01:15 04:15: 10"]
}

test "a departure may move by 12 hours, or further in steps, with a +1, or by being added again" {
  var season = week([daily("EK1")])
  usual = "B1 EK1 09:00 12:00: 7 8 10 11 12 13"
  season.exceptions = [changed_time("EK1", june(9, 9), "20:00")]
  expect rows(season) == [usual, "B1 EK1 21:00 00:00+1: 9"]

  season.exceptions.push(changed_time("EK1", june(9, 9), "20:01"))
  expect rows(season) == [usual, "B1 EK1 21:01 00:01+1: 9"]

  again = Schedule { ..daily("EK1", "20:01"), dates: june(9, 9) }
  season.exceptions = [canceled("EK1", june(9, 9)), :add(again)]
  expect rows(season) == [usual, "B1 EK1 21:01 00:01+1: 9"]

  season.exceptions = [changed_time("EK1", june(9, 9), "08:00+1")]
  expect rows(season) == [usual, "B2 EK1 09:00 12:00: 10"]
}

test "two flights that swap their times both have the belt" {
  var season = week([daily("EK1"), daily("EK2", "14:00")], plain_belts(1))
  season.exceptions = [
    changed_time("EK1", june(9, 9), "14:00"),
    changed_time("EK2", june(9, 9), "08:00"),
  ]
  expect rows(season) == [
    "B1 EK1 09:00 12:00: 7 8 10 11 12 13",
    "B1 EK2 09:00 12:00: 9",
    "B1 EK1 15:00 18:00: 9",
    "B1 EK2 15:00 18:00: 7 8 10 11 12 13",
  ]
}

test "a freed belt goes to a departure that has none, before any later exception" {
  var season = week([daily("EK1"), daily("EK2")], plain_belts(1))
  season.exceptions = [canceled("EK1", june(9, 9))]
  filled: List<Text> = [
    "B1 EK1 09:00 12:00: 7 8 10 11 12 13",
    "B1 EK2 09:00 12:00: 9",
    "- EK2 09:00 12:00: 7 8 10 11 12 13",
  ]
  expect rows(season) == filled

  season.exceptions.push(changed_kind("EK2", june(7, 13), "wide"))
  expect rows(season) == filled

  season.exceptions[1] = :add(Schedule { ..daily("EK3"), dates: june(9, 9) })
  expect rows(season) == filled + ["- EK3 09:00 12:00: 9"]
}

// The belt plan's rows for just the 9th, once EK1 is canceled then.
fn rows_in_place_of_ek1(take season: Season) -> List<Text> {
  season.exceptions.push(canceled("EK1", june(9, 9)))
  rows(season).filter(row => row.starts_with("B") and row.ends_with(": 9"))
}

test "departures without a belt are tried by opening time, and then by flight" {
  expect rows_in_place_of_ek1(week([daily("EK1"), daily("EK3"), daily("EK2")], plain_belts(1)))
    == ["B1 EK2 09:00 12:00: 9"]
  expect rows_in_place_of_ek1(
    week([daily("EK1"), daily("EK2"), daily("EK3", "07:30")], plain_belts(1))
  ) == ["B1 EK3 08:30 11:30: 9"]
}

test "two of a flight's departures that open together are tried by UTC date" {
  ninth = Schedule { ..daily("EK2"), dates: june(9, 9) }
  eighth = Schedule { ..daily("EK2", "08:00+1", "a380"), dates: june(8, 8) }
  expect rows_in_place_of_ek1(week([daily("EK1", kind: "a380"), ninth, eighth], plain_belts(2)))
    == ["B1 EK2 09:00 12:00: 9", "B2 EK2 09:00 12:00: 9"]
}

test "a departure without a belt takes its named one if that's freed, or else the earliest" {
  var season = week([on_belt("EK1", "B1", "a380"), on_belt("EK2", "B2")], plain_belts(2))
  expect rows_in_place_of_ek1(season) == ["B2 EK2 09:00 12:00: 9"]

  season.schedules[1].belt = none
  expect rows_in_place_of_ek1(season) == ["B1 EK2 09:00 12:00: 9"]
}

test "a departure holds no belt while its kind is unlisted" {
  var season = week([daily("EK1", kind: "unknown"), daily("EK2")])
  season.exceptions = [changed_kind("EK1", june(7, 13), "wide")]
  expect rows(season) == ["B1 EK2 09:00 12:00: all week", "B2 EK1 09:00 12:00: all week"]

  // Nor does it return to the belt that it had before that.
  season.exceptions += [
    changed_kind("EK1", june(9, 9), "unknown"),
    canceled("EK2", june(7, 13)),
    changed_kind("EK1", june(7, 13), "wide"),
  ]
  expect rows(season) == ["B1 EK1 09:00 12:00: 9", "B2 EK1 09:00 12:00: 7 8 10 11 12 13"]
}

test "a departure holds no belt while it's outside the calendar" {
  last_date = dates("9999-12-31", "9999-12-31")
  var season = week([daily("EK1", "20:00"), daily("EK2", "19:00")])
  for edit schedule in season.schedules { schedule.dates = last_date }
  season.exceptions = [changed_time("EK1", last_date, "19:59")]
  expect rows(season) == ["B1 EK2 20:00 23:00: 31", "B2 EK1 20:59 23:59: 31"]
}

test "two departures of a flight at one time are both listed" {
  var season = week([Schedule { ..daily("EK1"), dates: june(7, 8) }], plain_belts(1))
  season.exceptions = [changed_time("EK1", june(7, 7), "08:00+1")]
  expect rows(season) == ["B1 EK1 09:00 12:00: 8", "- EK1 09:00 12:00: 8"]
}

test "a change takes its departures by the dates they're listed under, whichever was sent first" {
  later = Schedule { ..daily("EK1"), dates: june(8, 8) }
  earlier = Schedule { ..daily("EK1", "09:00+1"), dates: june(7, 7) }
  var season = week([later, earlier])
  season.exceptions = [changed_kind("EK1", june(7, 8), "a380")]
  expect rows(season) == ["B2 EK1 10:00 13:00: 8", "B3 EK1 10:00 13:00: 8", "- EK1 09:00 12:00: 8"]
}

test "a schedule takes the belt that it names" {
  season = week([on_belt("EK1", "B3")])
  expect rows(season) == ["B3 EK1 09:00 12:00: all week"]
  expect plan(season).belt_plan?.size == 1
  expect rows(week([daily("EK1")])) == ["B1 EK1 09:00 12:00: all week"]
}

test "a schedule that names a belt is placed before the others, and changes no other table" {
  season = week([daily("EK1"), on_belt("EK2", "B1")])
  expect rows(season) == ["B1 EK2 09:00 12:00: all week", "B2 EK1 09:00 12:00: all week"]

  (named, unnamed) = (plan(season), plan(week([daily("EK1"), daily("EK2")])))
  expect (named.periods, named.pieces, named.peaks)
    == (unnamed.periods, unnamed.pieces, unnamed.peaks)
  expect named.peaks[0].belts == 2
}

test "a named belt is the first of those that a departure takes" {
  expect rows(week([on_belt("EK1", "B2", "a380"), daily("EK2")])) == [
    "B1 EK2 09:00 12:00: all week",
    "B2 EK1 09:00 12:00: all week",
    "B3 EK1 09:00 12:00: all week",
  ]
}

test "a change may name a belt, alone or with a time or a kind" {
  var season = week([daily("EK1")])
  usual = "B1 EK1 09:00 12:00: 7 8 10 11 12 13"
  season.exceptions = [changed_belt("EK1", june(9, 9), "B3")]
  expect rows(season) == [usual, "B3 EK1 09:00 12:00: 9"]
  expect plan(season).periods.size == 1

  change = Change { flight: "EK1", dates: june(9, 9), belt: "B3" }
  season.exceptions = [:change(Change { ..change, departs: at("08:30") })]
  expect rows(season) == [usual, "B3 EK1 09:30 12:30: 9"]

  season.exceptions = [:change(Change { ..change, kind: "a380", belt: "B2" })]
  expect rows(season) == [usual, "B2 EK1 09:00 12:00: 9", "B3 EK1 09:00 12:00: 9"]
}

test "a changed departure stays on its named belt, and an addition takes its own" {
  var season = week([on_belt("EK1", "B3")])
  extra = Schedule { ..daily("EK3", "14:00"), dates: june(9, 9), belt: "B2" }
  season.exceptions = [changed_time("EK1", june(9, 9), "08:30"), :add(extra)]
  expect rows(season)
    == ["B2 EK3 15:00 18:00: 9", "B3 EK1 09:00 12:00: 7 8 10 11 12 13", "B3 EK1 09:30 12:30: 9"]
}

test "a change names a belt by the UTC date of the departure" {
  var season = week([daily("EK1", "23:30")])
  season.exceptions = [changed_belt("EK1", june(9, 9), "B2")]
  expect rows(season) == ["B1 EK1 00:30 03:30: 8 9 11 12 13 14", "B2 EK1 00:30 03:30: 10"]
}

test "a later change with no belt moves a departure off its named belt if it must, and back if it can" {
  var season = week([on_belt("EK1", "B3"), Schedule { ..daily("EK2", "11:15"), belt: "B3" }])
  second = "B3 EK2 12:15 15:15: all week"
  season.exceptions = [changed_time("EK1", june(9, 9), "08:30")]
  expect rows(season) == ["B1 EK1 09:30 12:30: 9", "B3 EK1 09:00 12:00: 7 8 10 11 12 13", second]

  season.exceptions.push(changed_time("EK1", june(9, 9), "08:00"))
  expect rows(season) == ["B3 EK1 09:00 12:00: all week", second]
}

test "of two schedules that name one belt, the later gets another where they're too close" {
  first = Schedule { ..on_belt("EK1", "B3"), dates: june(9, 9) }
  expect rows(week([first, Schedule { ..daily("EK2", "11:14"), belt: "B3" }]))
    == ["B1 EK2 12:14 15:14: 9", "B3 EK1 09:00 12:00: 9", "B3 EK2 12:14 15:14: 7 8 10 11 12 13"]
}

test "a departure that misses its belt comes after all the named belts, and before other flights" {
  season = week([daily("EK1"), on_belt("EK2", "B1"), on_belt("EK3", "B1"), on_belt("EK4", "B2")])
  expect rows(season) == [
    "B1 EK2 09:00 12:00: all week",
    "B2 EK4 09:00 12:00: all week",
    "B3 EK3 09:00 12:00: all week",
    "- EK1 09:00 12:00: all week",
  ]
}

test "a named belt isn't used while it's closed, for a kind that it doesn't serve, or past the end" {
  var hall_belts = plain_belts(3)
  hall_belts[2].closed = [june(9, 9)]
  expect rows(week([on_belt("EK1", "B3")], hall_belts))
    == ["B1 EK1 09:00 12:00: 9", "B3 EK1 09:00 12:00: 7 8 10 11 12 13"]

  hall_belts[2].kinds = ["a380"]
  expect rows(week([on_belt("EK1", "B3")], hall_belts)) == ["B1 EK1 09:00 12:00: all week"]
  expect rows(week([on_belt("EK1", "B3", "a380")]))
    == ["B1 EK1 09:00 12:00: all week", "B2 EK1 09:00 12:00: all week"]
}

test "an exception that names a belt in use moves no other flight" {
  var season = week([daily("EK1"), on_belt("EK2", "B3")])
  unmoved: List<Text> = ["B1 EK1 09:00 12:00: all week", "B3 EK2 09:00 12:00: all week"]
  season.exceptions = [changed_belt("EK2", june(9, 9), "B1")]
  expect rows(season) == unmoved

  season.exceptions = [:add(on_belt("EK3", "B1")), :add(on_belt("EK4", "B1"))]
  expect rows(season)
    == [unmoved[0], "B2 EK3 09:00 12:00: all week", unmoved[1], "- EK4 09:00 12:00: all week"]
}

test "a belt that's named while the kind is unlisted is remembered" {
  var season = week([on_belt("EK1", "B3", "tba")])
  season.exceptions = [changed_kind("EK1", june(7, 13), "wide")]
  expect rows(season) == ["B3 EK1 09:00 12:00: all week"]
}

test "a departure returns to its named belt when its kind fits there again" {
  var season = week([on_belt("EK1", "B3")])
  season.exceptions = [changed_kind("EK1", june(9, 9), "a380")]
  expect rows(season)
    == ["B1 EK1 09:00 12:00: 9", "B2 EK1 09:00 12:00: 9", "B3 EK1 09:00 12:00: 7 8 10 11 12 13"]

  season.exceptions.push(changed_kind("EK1", june(9, 9), "wide"))
  expect rows(season) == ["B3 EK1 09:00 12:00: all week"]
}

test "a named belt ends when its departure is canceled" {
  var season = week([on_belt("EK1", "B3")])
  season.exceptions = [
    canceled("EK1", june(9, 9)),
    :add(Schedule { ..daily("EK1"), dates: june(9, 9) }),
  ]
  expect rows(season) == ["B1 EK1 09:00 12:00: 9", "B3 EK1 09:00 12:00: 7 8 10 11 12 13"]
}

const just_the_ninth = "2027-06-09 2027-06-09 ..3...."
const all_week = "2027-06-07 2027-06-13 1234567"

test "two flights that can't swap their belts are both listed, under the belts that they named" {
  var season = week([daily("EK1"), daily("EK2")])
  season.exceptions = [changed_belt("EK1", june(9, 9), "B2"), changed_belt("EK2", june(9, 9), "B1")]
  expect rows(season) == ["B1 EK1 09:00 12:00: all week", "B2 EK2 09:00 12:00: all week"]
  expect missed_rows(season)
    == ["{just_the_ninth} B1 EK2 09:00 12:00", "{just_the_ninth} B2 EK1 09:00 12:00"]
}

test "a flight that lost its named belt to one that's then canceled is listed" {
  var season = week([on_belt("EK1", "B3"), on_belt("EK2", "B3")])
  season.exceptions = [canceled("EK1", june(7, 13))]
  expect rows(season) == ["B1 EK2 09:00 12:00: all week"]
  expect missed_rows(season) == ["{all_week} B3 EK2 09:00 12:00"]
}

test "a departure that misses its named belt is listed once, however many belts it takes" {
  season = week([on_belt("EK1", "B3", "a380")])
  expect missed_rows(season) == ["{all_week} B3 EK1 09:00 12:00"]
  expect missed_rows(season, :dates)
    == june(7, 13).days().map(day => "{date(day)} B3 EK1 09:00 12:00")

  // Holding it as its second belt isn't enough.
  expect missed_rows(week([on_belt("EK1", "B2", "a380")], plain_belts(2)))
    == ["{all_week} B2 EK1 09:00 12:00"]
}

test "a departure that names a belt and gets none is in both tables" {
  season = week([on_belt("EK1", "B1"), on_belt("EK2", "B1")], plain_belts(1))
  expect rows(season) == ["B1 EK1 09:00 12:00: all week", "- EK2 09:00 12:00: all week"]
  expect missed_rows(season) == ["{all_week} B1 EK2 09:00 12:00"]
}

test "the table is there only while a departure is off its named belt" {
  var season = week([on_belt("EK1", "B3")])
  expect missed_rows(season) is none and missed_rows(season, :dates) is none

  season.exceptions = [changed_kind("EK1", june(9, 9), "a380")]
  expect missed_rows(season) == ["{just_the_ninth} B3 EK1 09:00 12:00"]

  season.exceptions.push(changed_kind("EK1", june(9, 9), "wide"))
  expect missed_rows(season) is none

  season.exceptions = [
    canceled("EK1", june(9, 9)),
    :add(Schedule { ..daily("EK1"), dates: june(9, 9) }),
  ]
  expect missed_rows(season) is none
}

test "a third flight that's waiting takes a belt that two others were about to swap" {
  var season = week([daily("EK1"), daily("EK2", "14:00"), daily("EK3")], plain_belts(1))
  season.exceptions = [
    changed_time("EK1", june(9, 9), "14:00"),
    changed_time("EK2", june(9, 9), "08:00"),
  ]
  expect rows(season) == [
    "B1 EK1 09:00 12:00: 7 8 10 11 12 13",
    "B1 EK3 09:00 12:00: 9",
    "B1 EK1 15:00 18:00: 9",
    "B1 EK2 15:00 18:00: 7 8 10 11 12 13",
    "- EK2 09:00 12:00: 9",
    "- EK3 09:00 12:00: 7 8 10 11 12 13",
  ]
}

test "a departure on another belt returns to its freed named belt only when it's changed" {
  var season = week([on_belt("EK1", "B3"), on_belt("EK2", "B3")])
  season.exceptions = [canceled("EK1", june(7, 13)), changed_kind("EK2", june(9, 9), "wide")]
  expect rows(season) == ["B1 EK2 09:00 12:00: 7 8 10 11 12 13", "B3 EK2 09:00 12:00: 9"]
  expect missed_rows(season) == ["2027-06-07 2027-06-13 12.4567 B3 EK2 09:00 12:00"]
}

test "a freed belt goes to a departure of the day before, which only lacked the clearing time" {
  var season = week([daily("EK1", "23:10"), daily("EK2", "20:00")], plain_belts(1))
  expect rows(season) == ["B1 EK1 00:10 03:10: 8 9 10 11 12 13 14", "- EK2 21:00 00:00+1: all week"]

  season.exceptions = [canceled("EK1", june(9, 9))]
  expect rows(season) == [
    "B1 EK1 00:10 03:10: 8 9 11 12 13 14",
    "B1 EK2 21:00 00:00+1: 9",
    "- EK2 21:00 00:00+1: 7 8 10 11 12 13",
  ]
}

test "a schedule goes ahead of the others even if its named belt can never fit" {
  season = week([daily("EK1"), on_belt("EK2", "B2", "a380")], plain_belts(2))
  expect rows(season) == [
    "B1 EK2 09:00 12:00: all week",
    "B2 EK2 09:00 12:00: all week",
    "- EK1 09:00 12:00: all week",
  ]
  expect missed_rows(season) == ["{all_week} B2 EK2 09:00 12:00"]
}

test "missed belts are listed in the hall's order, and not by name" {
  season = week(
    [on_belt("EK1", "B1"), on_belt("EK2", "B1"), on_belt("EK3", "B3"), on_belt("EK4", "B3")],
    plain_belts(3).reversed(),
  )

  expect rows(season) == [
    "B3 EK3 09:00 12:00: all week",
    "B2 EK2 09:00 12:00: all week",
    "B1 EK1 09:00 12:00: all week",
    "- EK4 09:00 12:00: all week",
  ]
  expect missed_rows(season) == ["{all_week} B3 EK4 09:00 12:00", "{all_week} B1 EK2 09:00 12:00"]
}

test "of two mistakes, an exception's is reported before a kind's, and after a belt's" {
  var season = week([daily("EK1")])
  season.exceptions = [canceled("EK9", june(9, 9))]
  unlisted = Season { ..season, schedules: [daily("EK1", kind: "tba")] }
  repeated = Season { ..season, kinds: season.kinds + [season.kinds[0]] }
  expect plan(each(unlisted, repeated)) fails flights.Problem.no_departure("EK9", june(9, 9))

  season.schedules = [on_belt("EK1", "B9")]
  expect plan(season) fails halls.Problem.unknown_belt("EK1", "B9")
}

test "the peaks by date follow the order of the schedules" {
  both = [daily("EK1"), Schedule { ..daily("EK2"), dates: june(9, 10) }]
  peaks = [
    Repeating { dates: dates("2027-06-07", "2027-06-13", "12..567"), value: 1 },
    Repeating { dates: dates("2027-06-09", "2027-06-10", "..34..."), value: 2 },
  ]

  expect plan(week(both)).peaks[0].by_date == peaks
  expect plan(week(both.reversed())).peaks[0].by_date == peaks.reversed()
}
