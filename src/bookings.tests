import ./belt_periods { BeltCount }
import ./calendar { minutes_per_day }
import ./halls { Belt }
import ./samples { at, dates, on }

// The times are counted from 7 June.
fn wide(opens: Str, closes: Str, count: BeltCount = 1) -> Period {
  day = on("2027-06-07")
  Period {
    flight: "EK1",
    utc_day: day,
    kind: "wide",
    belts: count,
    opens: day * minutes_per_day + at(opens).minutes,
    closes: day * minutes_per_day + at(closes).minutes,
  }
}

fn three_belts(middle: Belt = Belt { name: "B2" }) -> Bookings {
  Bookings(Hall { clear_minutes: 15, belts: [Belt { name: "B1" }, middle, Belt { name: "B3" }] })
}

fn Bookings.choices(self, period: Period) -> List<Int> {
  [0, 1, 2].filter(first => @fits(period, first))
}

test "a belt is cleared both before and after a period" {
  var booked = three_belts()
  expect booked.book(wide("09:00", "12:00"), 0)
  expect booked.fits(wide("12:15", "13:00"), 0) and booked.fits(wide("08:00", "08:45"), 0)

  (opens, closes) =
    each(("12:14", "13:00"), ("08:00", "08:46"), ("10:00", "10:01"), ("01:00", "23:00"))
  expect booked.choices(wide(opens, closes)) == [1, 2]
  expect not booked.book(wide(opens, closes), 0)
}

test "a departure holds neighboring belts until it's freed" {
  var booked = three_belts()
  double = wide("09:00", "12:00", 2)
  expect booked.choices(double) == [0, 1]
  expect booked.book(double, 1)
  expect booked.choices(wide("10:00", "11:00")) == [0]
  expect booked.free(double) == 1
  expect booked.free(double) is none
  expect booked.choices(wide("10:00", "11:00")) == [0, 1, 2]
}

test "each of its belts has to serve a departure's kind" {
  booked = three_belts(Belt { name: "B2", kinds: ["narrow"] })
  expect booked.choices(wide("09:00", "12:00")) == [0, 2]
  expect booked.choices(wide("09:00", "12:00", 2)) == []
}

test "a period may touch a closed date, but has no minute in one" {
  booked = three_belts(Belt { name: "B2", closed: [dates("2027-01-01", "9999-12-31", "2")] })
  expect booked.fits(wide("21:00", "00:00+1"), 1) and booked.fits(wide("00:00+2", "03:00+2"), 1)

  (opens, closes) = each(("21:00", "00:01+1"), ("23:59+1", "03:00+2"), ("23:00", "01:00+2"))
  expect booked.choices(wide(opens, closes)) == [0, 2]
}
