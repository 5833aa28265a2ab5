// The order in which the schedules get their belts, before any exception.
import ./belt_choice { book_named, place_groups }
import ./belts { Period }
import ./bookings { Bookings, clash, fits_nowhere, has_belts_for, only_adds }
import ./calendar { Day }
import ./flights { Schedule }
import ./halls { Hall, has_named_belts, named_belt }
import ./traffic { Traffic }

spec fn is_listed_in(schedule: Schedule, period: Period) -> Bool {
  schedule.flight == period.flight and schedule.dates.has(period.utc_day)
}

pub spec fn lists(schedules: [Schedule], period: Period) -> Bool {
  any schedule in schedules { is_listed_in(schedule, period) }
}

// Whether one of these schedules lists the period's departure, and names the belt at `first`.
spec fn is_named_for(hall: Hall, schedules: [Schedule], period: Period, first: Size) -> Bool {
  first < hall.belts.size and any schedule in schedules {
    is_listed_in(schedule, period) and schedule.belt == hall.belts[first].name
  }
}

// Whether the period is on a belt that these schedules name for it, or else can't have the one at
// `first`, because it doesn't suit or another departure that's on its own named belt is in the way.
spec fn is_honored(booked: Bookings, schedules: [Schedule], period: Period, first: Size) -> Bool {
  not has_belts_for(booked.hall, period, first) or any other, at in booked.first_belts {
    is_named_for(booked.hall, schedules, other, at)
      and (other == period or clash(booked.hall, period, first, other, at))
  }
}

// Schedules that name a belt come first. Each of them tries its belt before any other is chosen, so
// that a departure which doesn't fit on its own can't take one that's named for a later flight.
pub fn place_schedules(hall: Hall, schedules: [Schedule], traffic: Traffic) -> Bookings {
  proved require has_named_belts(hall, schedules, [])
  proved require every schedule in schedules {
    every day: Day {
      if schedule.dates.has(day) {
        traffic.departures.departure(schedule.flight, day)?.belt == schedule.belt
      }
    }
  }

  claim result.hall == hall
  claim every period, _ in result.first_belts { traffic.has(period) }
  claim every period: Period {
    if traffic.has(period) and lists(schedules, period) {
      result.first_belts.has(period) or fits_nowhere(result, period)
    }
  }

  // A named belt is never lost to a flight that's listed later, or that named none.
  claim every i, schedule in schedules {
    every period: Period {
      if is_listed_in(schedule, period)
          and traffic.has(period)
          and named_belt(hall, traffic.departures, period) is some(first) {
        is_honored(result, schedules[..i + 1], period, first)
      }
    }
  }

  var booked = Bookings(hall), groups = List<List<Period>>()
  for done, schedule in schedules {
    invariant booked.hall == hall
    invariant every period, first in booked.first_belts {
      is_named_for(hall, schedules[..done], period, first)
    }

    invariant every i, earlier in schedules[..done] {
      every period: Period {
        if is_listed_in(earlier, period)
            and traffic.has(period)
            and named_belt(hall, traffic.departures, period) is some(first) {
          is_honored(booked, schedules[..i + 1], period, first)
        }
      }
    }

    invariant every period: Period {
      (booked.first_belts.has(period) or any group in groups { group.has(period) })
        == (traffic.has(period)
          and any it in schedules[..done] { it.belt is not none and is_listed_in(it, period) })
    }

    if schedule.belt is none { continue }
    group = traffic.periods_on(schedule.flight, schedule.dates)
    spec before = booked
    groups.push(book_named(edit booked, group, traffic.departures))

    // Only named belts have been given, so any departure that's in the way is on its own.
    prove every period, first in booked.first_belts {
      is_named_for(hall, schedules[..done + 1], period, first)
    }

    // So the rule holds for this schedule.
    prove every period in group {
      if named_belt(hall, traffic.departures, period) is some(first) {
        is_honored(booked, schedules[..done + 1], period, first)
      }
    }

    // It still holds for the earlier ones, since nothing has moved.
    prove only_adds(before, booked)
  }

  for done, schedule in schedules {
    invariant every period: Period {
      (booked.first_belts.has(period) or any group in groups { group.has(period) })
        == (traffic.has(period) and any i, it in schedules {
          (i < done or it.belt is not none) and is_listed_in(it, period)
        })
    }

    if schedule.belt is none {
      groups.push(traffic.periods_on(schedule.flight, schedule.dates))
    }
  }

  place_groups(edit booked, groups)
  booked
}
