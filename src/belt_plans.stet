// Lists the hall's bookings as patterns, belt by belt.
import ./belt_periods { Period }
import ./bookings { Bookings }
import ./calendar { Day, Time }
import ./flights { Flights, Name }
import ./halls { Hall, has_belt, has_distinct_belts }
import ./repeats { Dated, Repeating, fold, is_compact, occurrences, times_listed }

// A period on one of its belts, without its date.
pub data BeltOpening { belt: Name, flight: Name, opens: Time, closes: Time }

// Whether the row has the period's flight and times, on the date that it opens.
pub spec fn shows(row: BeltOpening, day: Day, period: Period) -> Bool {
  row.flight == period.flight
    and 0 <= row.opens.minutes < 24 * 60
    and day * 24 * 60 + row.opens.minutes == period.opens
    and day * 24 * 60 + row.closes.minutes == period.closes
}

// Whether this is the period's first belt, or one of those directly after it that it needs.
pub spec fn holds(booked: Bookings, period: Period, belt: Name) -> Bool {
  booked.first_belts.get(period) is some(first) and any position, it in booked.hall.belts {
    it.name == belt and first <= position < first + period.belts
  }
}

// The patterns give each period once on each belt that it holds, and nothing else.
pub spec fn lists_bookings(
  patterns: [Repeating<BeltOpening>],
  periods: [Period],
  booked: Bookings,
) -> Bool {
  every day: Day, row: BeltOpening {
    occurrences(patterns, day, row)
      == periods.count(period => shows(row, day, period) and holds(booked, period, row.belt))
  }
}

// Loaders who follow the plan never find a belt in use, or still being cleared.
pub spec fn has_no_double_booking(patterns: [Repeating<BeltOpening>], hall: Hall) -> Bool {
  (every day: Day, row: BeltOpening { occurrences(patterns, day, row) <= 1 })
    and every day: Day, row: BeltOpening, next_day: Day, next: BeltOpening {
      next_opens = (next_day - day) * 24 * 60 + next.opens.minutes
      if occurrences(patterns, day, row) > 0
          and occurrences(patterns, next_day, next) > 0
          and next.belt == row.belt
          and row.opens.minutes <= next_opens < row.closes.minutes + hall.clear_minutes {
        next_day == day and next == row
      }
    }
}

fn on_belt(period: Period, belt: Name) -> Dated<BeltOpening> {
  claim result.value.belt == belt and shows(result.value, result.day, period)

  Dated { day, value } = period.dated()
  Dated {
    day,
    value: BeltOpening { belt, flight: value.flight, opens: value.opens, closes: value.closes },
  }
}

fn rows_of(period: Period, booked: Bookings) -> List<Dated<BeltOpening>> {
  proved require has_distinct_belts(booked.hall)

  claim every day: Day, row: BeltOpening {
    times_listed(result, day, row)
      == Int(shows(row, day, period) and holds(booked, period, row.belt))
  }

  first = booked.first_belts.get(period) else return []
  var rows = List<Dated<BeltOpening>>()
  for position in first..first + period.belts {
    invariant every day: Day, row: BeltOpening {
      times_listed(rows, day, row) == Int(
        shows(row, day, period)
          and any done in first..position { booked.hall.belts[done].name == row.belt }
      )
    }

    rows.push(on_belt(period, booked.hall.belts[position].name))
  }

  rows
}

pub fn belt_plan(periods: [Period], booked: Bookings) -> List<Repeating<BeltOpening>> {
  proved require has_distinct_belts(booked.hall)
  proved require every period: Period { periods.count_of(period) <= 1 }

  claim lists_bookings(result, periods, booked)
  claim is_compact(result)
  claim has_no_double_booking(result, booked.hall) by {
    never_double_booked(result, periods, booked)
  }

  var rows = List<Dated<BeltOpening>>()
  for done, period in periods {
    invariant every day: Day, row: BeltOpening {
      times_listed(rows, day, row)
        == periods[..done].count(it => shows(row, day, it) and holds(booked, it, row.belt))
    }

    rows.append(rows_of(period, booked))
  }

  fold_by_belt(rows, booked.hall)
}

// Whether the period's departure names this belt, and doesn't have it as its first.
spec fn misses(booked: Bookings, departures: Flights, period: Period, belt: Name) -> Bool {
  departures.departure(period.flight, period.utc_day)?.belt == belt
    and if booked.first_belts.get(period) is some(first) { booked.hall.belts[first].name != belt }
}

// How many of the periods should give this row of "Not on the named belt".
pub spec fn times_missed(
  periods: [Period],
  departures: Flights,
  booked: Bookings,
  day: Day,
  row: BeltOpening,
) -> Int {
  periods.count(period => shows(row, day, period) and misses(booked, departures, period, row.belt))
}

// Lists the periods that didn't get their named belt as their first, each under that belt.
pub fn missed_belts(
  periods: [Period],
  departures: Flights,
  booked: Bookings,
) -> List<Repeating<BeltOpening>> {
  proved require every flight: Name, day: Day {
    if departures.departure(flight, day)?.belt is some(name) { has_belt(booked.hall, name) }
  }

  claim every day: Day, row: BeltOpening {
    occurrences(result, day, row) == times_missed(periods, departures, booked, day, row)
  }

  claim is_compact(result)

  var rows = List<Dated<BeltOpening>>()
  for done, period in periods {
    invariant every day: Day, row: BeltOpening {
      times_listed(rows, day, row) == times_missed(periods[..done], departures, booked, day, row)
    }

    named = departures.departure(period.flight, period.utc_day)?.belt else continue
    if booked.first_belts.get(period) is some(first) and booked.hall.belts[first].name == named {
      continue
    }

    rows.push(on_belt(period, named))
  }

  fold_by_belt(rows, booked.hall)
}

fn fold_by_belt(rows: [Dated<BeltOpening>], hall: Hall) -> List<Repeating<BeltOpening>> {
  proved require every day: Day, row: BeltOpening {
    if times_listed(rows, day, row) > 0 { has_belt(hall, row.belt) }
  }

  claim every day: Day, row: BeltOpening {
    occurrences(result, day, row) == times_listed(rows, day, row)
  }

  claim is_compact(result)

  var positions = Map<Name, Size>()
  for position, belt in hall.belts { positions[belt.name] = position }
  prove every belt in hall.belts { positions.has(belt.name) }
  patterns = fold(rows)
  prove every it in patterns { occurrences(patterns, it.dates.first, it.value) > 0 }
  patterns.sorted_by(it => {
    position = positions.get(it.value.belt) else panic("a listed belt is in the hall")
    (position, it.value.opens.minutes, it.value.flight[..], it.dates.first, it.value.closes.minutes)
  })
}

proof fn never_double_booked(
  patterns: [Repeating<BeltOpening>],
  periods: [Period],
  booked: Bookings,
) {
  require has_distinct_belts(booked.hall), lists_bookings(patterns, periods, booked)
  require every period: Period { periods.count_of(period) <= 1 }

  claim has_no_double_booking(patterns, booked.hall)

  prove every one: Period, other: Period, belt: Name {
    if holds(booked, one, belt)
        and holds(booked, other, belt)
        and one.opens <= other.opens < one.closes + booked.hall.clear_minutes {
      one == other
    }
  }

  prove every day: Day, row: BeltOpening { occurrences(patterns, day, row) <= 1 } by {
    if periods.first_where(it => shows(row, day, it) and holds(booked, it, row.belt))
        is some(only) {
      count_same(
        periods,
        it => shows(row, day, it) and holds(booked, it, row.belt),
        it => it == only,
      )
    }
  }
}
