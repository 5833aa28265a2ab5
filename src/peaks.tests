import ./samples { at, dates, on }
import ./shifts { Piece }

fn load(date: Str, shift: Name, opens: Str, closes: Str, belts: BeltCount = 1) -> Load {
  Load {
    day: on(date),
    value: Piece { shift, flight: "EK1", opens: at(opens), closes: at(closes) },
    belts,
  }
}

test "a belt is free again in the minute that it closes" {
  first = load("2027-06-07", "night", "23:00", "01:00+1")
  expect peak_of([first, load("2027-06-07", "night", "01:00+1", "02:00+1")], "night").belts == 1
  expect peak_of([first, load("2027-06-07", "night", "00:59+1", "02:00+1")], "night").belts == 2
}

test "a piece counts for all of its belts" {
  loads = [
    load("2027-06-07", "early", "07:00", "09:00", belts: 2),
    load("2027-06-07", "early", "08:00", "10:00", belts: 8),
    load("2027-06-07", "early", "09:00", "11:00"),
  ]

  expect peak_of(loads, "early").belts == 10
}

test "each shift and each date is counted alone" {
  loads = [
    load("2027-06-07", "early", "07:00", "09:00"),
    load("2027-06-08", "early", "07:00", "09:00"),
    load("2027-06-09", "early", "07:00", "09:00"),
    load("2027-06-09", "early", "08:00", "08:30"),
    load("2027-06-09", "late", "15:00", "16:00"),
  ]

  peak = peak_of(loads, "early")
  expect peak.belts == 2
  expect peak.by_date == [
    Repeating { dates: dates("2027-06-07", "2027-06-08", "12"), value: 1 },
    Repeating { dates: dates("2027-06-09", "2027-06-09", "3"), value: 2 },
  ]
}

test "a shift with no flights needs no belts" {
  expect peak_of([], "night") == ShiftPeak { shift: "night", belts: 0, by_date: [] }
}
