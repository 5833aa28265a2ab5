// Lists the hall's bookings as patterns, belt by belt.
import ./belts { Period }
import ./bookings { Bookings }
import ./calendar { Time }
import ./flights { Name }
import ./repeats { Dated, Repeating, fold }

// A period on one of its belts, without its date.
pub data BeltOpening { belt: Name, flight: Name, opens: Time, closes: Time }

fn on_belt(period: Period, belt: Name) -> Dated<BeltOpening> {
  Dated { day, value } = period.dated()
  Dated {
    day,
    value: BeltOpening { belt, flight: value.flight, opens: value.opens, closes: value.closes },
  }
}

pub fn belt_plan(periods: [Period], booked: Bookings) -> List<Repeating<BeltOpening>> {
  var rows = List<Dated<BeltOpening>>()
  for period in periods {
    first = booked.first_belts.get(period) else continue
    rows.append(booked.hall.belts[first..first + period.belts].map(it => on_belt(period, it.name)))
  }

  var positions = Map<Name, Size>()
  for position, belt in booked.hall.belts { positions[belt.name] = position }
  fold(rows).sorted_by(it => {
    position = positions.get(it.value.belt) else panic("a booked belt is in the hall")
    (position, it.value.opens.minutes, it.value.flight[..], it.dates.first, it.value.closes.minutes)
  })
}
