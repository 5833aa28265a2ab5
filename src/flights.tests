import ./june_week { canceled }
import ./samples { at, dates, on }

// On 7, 9, 11, 14, 16 and 18 June.
fn london() -> Schedule {
  Schedule {
    flight: "EK1",
    dates: dates("2027-06-07", "2027-06-20", "135"),
    kind: "wide",
    departs: at("21:30"),
  }
}

fn listing(flights: Flights, flight: Str) -> List<Text> {
  dates("2027-06-01", "2027-06-30").days().filter_map(day => {
    departure = try flights.departure(flight, day)
    "{date(day).day} {departure.departs} {departure.kind}"
  })
}

test "a cancellation removes only its flight, on its dates and weekdays" {
  paris = Schedule { ..london(), flight: "EK2" }
  flights = Flights([london(), paris], [canceled("EK1", dates("2027-06-08", "2027-06-16", "13"))])
  expect listing(flights, "EK1") == ["7 21:30 wide", "11 21:30 wide", "18 21:30 wide"]
  expect listing(flights, "EK2").size == 6
}

test "changes apply in order, keep what they leave out, and add no departure" {
  flights = Flights(
    [london()],
    [
      :change(Change {
        flight: "EK1",
        dates: dates("2027-06-09", "2027-06-14"),
        departs: at("22:00"),
      }),
      :change(Change { flight: "EK1", dates: dates("2027-06-14", "2027-06-16"), kind: "narrow" }),
      :change(Change {
        flight: "EK1",
        dates: dates("2027-06-11", "2027-06-11"),
        departs: at("00:15+1"),
      }),
    ],
  )

  expect listing(flights, "EK1") == [
    "7 21:30 wide", "9 22:00 wide", "11 00:15+1 wide", "14 22:00 narrow", "16 21:30 narrow",
    "18 21:30 wide",
  ]
}

test "a canceled date can be added again" {
  back = Schedule { ..london(), dates: dates("2027-06-09", "2027-06-10"), departs: at("08:00") }
  flights = Flights([london()], [canceled("EK1", london().dates), :add(back)])
  expect listing(flights, "EK1") == ["9 08:00 wide", "10 08:00 wide"]
}

test "a flight can't have two departures for one date" {
  again = Schedule { ..london(), dates: dates("2027-06-12", "2027-06-30") }
  expect Flights([london(), again], []) fails Problem.flies_twice("EK1", on("2027-06-14"))
  expect Flights([london()], [:add(again)]) fails Problem.flies_twice("EK1", on("2027-06-14"))
}

test "an exception that matches no departure is refused" {
  (flight, on_dates) = each(("EK1", dates("2027-06-08", "2027-06-08")), ("EK01", london().dates))
  exception =
    each(canceled(flight, on_dates), :change(Change { flight, dates: on_dates, kind: "narrow" }))
  expect Flights([london()], [exception]) fails Problem.no_departure(flight, on_dates)
}

test "a change of over 12 hours is refused with the earliest such date, whichever was sent first" {
  earlier = Schedule { ..london(), dates: dates("2027-06-03", "2027-06-04") }
  near = Schedule { ..london(), dates: dates("2027-06-01", "2027-06-02"), departs: at("21:29") }
  change = Change {
    flight: "EK1",
    dates: dates("2027-06-01", "2027-06-30", "1235"),
    departs: at("09:29"),
  }

  expect Flights([london(), earlier, near], [:change(change)]) fails Problem.unclear_day(
    "EK1",
    on("2027-06-04"),
  )
}

test "every character that a name may hold is printed, and can be seen" {
  for code in 0..=0x10ffff {
    char = Char.of(u32(code)) else continue
    name = Name.of("EK{char}1") else continue
    expect unicode.format_table([[name]], []) == "{name}\n"
    expect unicode.name_key(name) != unicode.name_key("EK1")
    expect char == ' ' or unicode.name_key(name) != unicode.name_key("EK 1")
  }
}

test "a name may be in any script, with accents, punctuation and spaces" {
  expect Name.of(each("EK 201/A", "A380-800", "équipe", "وردية الليل", "صَبَاح", "रात")) is not none
}
