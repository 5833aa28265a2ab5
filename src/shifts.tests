import ./calendar { date }
import ./samples { at, on }

fn shift(name: Name, starts: Str) -> Shift { Shift { name, starts: at(starts) } }

// They needn't be in order.
fn three_shifts() -> Roster {
  Roster([shift("late", "14:00"), shift("night", "22:00"), shift("early", "06:00")])
}

// Cuts a period whose times are counted from 7 June.
fn pieces_of(roster: Roster, opens: Str, closes: Str) -> List<Text> {
  midnight = on("2027-06-07") * minutes_per_day
  period = Period {
    flight: "EK1",
    utc_day: on("2027-06-07"),
    kind: "wide",
    belts: 1,
    opens: midnight + at(opens).minutes,
    closes: midnight + at(closes).minutes,
  }

  roster.cut([period])
    .map(it => "{date(it.day).day} {it.value.shift} {it.value.opens} {it.value.closes}")
}

test "a period is cut where the shift changes" {
  expect pieces_of(three_shifts(), "13:00", "14:01")
    == ["7 early 13:00 14:00", "7 late 14:00 14:01"]
}

test "a period that only touches a change of shift isn't cut" {
  expect pieces_of(three_shifts(), "06:00", "14:00") == ["7 early 06:00 14:00"]
}

test "midnight doesn't cut a night shift, which keeps the date that it started on" {
  expect pieces_of(three_shifts(), "23:00", "02:00+1") == ["7 night 23:00 02:00+1"]
  expect pieces_of(three_shifts(), "05:00", "07:00")
    == ["6 night 05:00+1 06:00+1", "7 early 06:00 07:00"]
}

test "a single shift hands over to itself each day" {
  expect pieces_of(Roster([shift("all", "00:00")]), "23:00", "01:00+2")
    == ["7 all 23:00 00:00+1", "8 all 00:00 00:00+1", "9 all 00:00 01:00"]
}

test "a roster needs shifts that can be told apart" {
  expect Roster([]) fails Problem.no_shifts
  expect Roster([shift("a", "06:00"), shift("b", "06:00")]) fails Problem.clash("a", "b")
  expect Roster([shift("a", "06:00"), shift("a", "18:00")]) fails Problem.clash("a", "a")
}
