import ./flights { Schedule }
import ./samples { at, dates, on }

fn wide() -> Kind {
  Kind { name: "wide", opens_before: 180, peak_opens_before: 300, closes_before: 20 }
}

fn one_flight(utc_date: Str, departs: Str) -> Flights {
  Flights(
    [
      Schedule {
        flight: "EK1",
        dates: dates(utc_date, utc_date),
        kind: "wide",
        departs: at(departs),
      },
    ],
    [],
  )
}

// 2027-08-01 is the one peak date.
fn period_for(utc_date: Str, departs: Str) -> Text {
  periods = periods_of(one_flight(utc_date, departs), [wide()], [dates("2027-08-01", "2027-08-01")])
  periods
    .map(period => period.dated())
    .map(it => "{date(it.day)} {it.value.opens} {it.value.closes}")
    .join(", ")
}

test period_for {
  "2027-06-07", "08:00"   => "2027-06-07 09:00 11:40"

  // The belt opens on either side of local midnight.
  "2027-06-07", "22:59"   => "2027-06-07 23:59 02:39+1"
  "2027-06-07", "23:00"   => "2027-06-08 00:00 02:40"
  "2027-12-31", "23:30"   => "2028-01-01 00:30 03:10"
  "2027-06-07", "22:00-1" => "2027-06-06 23:00 01:40+1"

  // The peak goes by the local date of departure.
  "2027-07-31", "19:59"   => "2027-07-31 20:59 23:39"
  "2027-07-31", "20:00"   => "2027-07-31 19:00 23:40"
  "2027-08-01", "00:30"   => "2027-07-31 23:30 04:10+1"
  "2027-08-01", "19:59"   => "2027-08-01 18:59 23:39"
  "2027-08-01", "20:00"   => "2027-08-01 21:00 23:40"
}

test "a kind needs exactly one set of belt times" {
  flight = one_flight("2027-06-07", "08:00")
  expect periods_of(flight, [], []) fails Problem.unknown_kind("EK1", "wide")
  expect periods_of(flight, [wide(), wide()], []) fails Problem.repeated_kind("wide")
}

test "a belt outside the calendar is refused" {
  (utc_date, departs) = each(("9999-12-31", "20:00"), ("0000-01-01", "22:59"))
  expect period_for(utc_date, departs) fails Problem.outside_calendar("EK1", on(utc_date))
}
