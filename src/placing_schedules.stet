// The order in which the schedules get their belts, before any exception.
import ./belt_choice { book_named, is_in, place_groups }
import ./belt_periods { Period }
import ./bookings { Bookings, clash, has_belts_for }
import ./flights { Schedule }
import ./halls { named_belt }
import ./traffic { Traffic }
import ./waiting_lists { WaitingList }

// Every schedule tries its named belt before any other belt is chosen, so that a departure which
// doesn't fit on its own can't take one that's named for a later flight.
pub fn place_schedules(
  edit booked: Bookings,
  edit waiting: WaitingList,
  traffic: Traffic,
  schedules: [Schedule],
) {
  proved require every period: Period {
    not booked.first_belts.has(period) and not waiting.has(period)
  }

  proved require every period: Period {
    traffic.has(period) == is_listed(period, schedules, traffic)
  }

  claim booked.hall == old booked.hall
  claim waiting.is_up_to_date(booked, traffic)

  // A named belt is never lost to a flight that's listed later, or that named none.
  claim every count in 0..=schedules.size {
    honors_named_belts(booked, schedules[..count], traffic)
  }

  groups = book_named_belts(edit booked, schedules, traffic)
  place_groups(edit booked, groups)
  for done, group in groups {
    invariant every period: Period {
      waiting.has(period) == (is_in(groups[..done], period) and not booked.first_belts.has(period))
    }

    waiting.add(group, booked)
  }
}

// Returns the periods that are left of each schedule. Those of the schedules that name a belt come
// first.
fn book_named_belts(
  edit booked: Bookings,
  schedules: [Schedule],
  traffic: Traffic,
) -> List<List<Period>> {
  proved require every period: Period { not booked.first_belts.has(period) }

  claim booked.hall == old booked.hall
  claim every count in 0..=schedules.size {
    honors_named_belts(booked, schedules[..count], traffic)
  }

  claim every period: Period {
    is_listed(period, schedules, traffic)
      == (booked.first_belts.has(period) or is_in(result, period))
  }

  var ahead = List<List<Period>>(), behind = List<List<Period>>()
  for done, schedule in schedules {
    invariant every count in 0..=done { honors_named_belts(booked, schedules[..count], traffic) }
    invariant every period, first in booked.first_belts {
      is_listed(period, schedules[..done], traffic)
        and named_belt(booked.hall, traffic.departures, period) == first
    }

    invariant every period: Period {
      is_listed(period, schedules[..done], traffic)
        == (booked.first_belts.has(period) or is_in(ahead, period) or is_in(behind, period))
    }

    group = traffic.periods_on(schedule.flight, schedule.dates)
    left = book_named(edit booked, group, traffic.departures)
    if schedule.belt is not none { ahead.push(left) } else { behind.push(left) }
  }

  ahead + behind
}

// Whether the period is that of a departure of one of these schedules.
pub spec fn is_listed(period: Period, schedules: [Schedule], traffic: Traffic) -> Bool {
  traffic.has(period) and any schedule in schedules {
    schedule.flight == period.flight and schedule.dates.has(period.utc_day)
  }
}

// Whether each of these schedules' departures has its named belt, unless that doesn't suit it, or
// another of them is in the way on its own named belt.
spec fn honors_named_belts(booked: Bookings, schedules: [Schedule], traffic: Traffic) -> Bool {
  every period: Period {
    if is_listed(period, schedules, traffic)
        and named_belt(booked.hall, traffic.departures, period) is some(first) {
      not has_belts_for(booked.hall, period, first) or any other, at in booked.first_belts {
        is_listed(other, schedules, traffic)
          and named_belt(booked.hall, traffic.departures, other) == at
          and (other == period or clash(booked.hall, period, first, other, at))
      }
    }
  }
}
