// Decides which belts each departure gets.
import ./belt_periods { Kind, Period, has_distinct_names, is_period_of }
import ./bookings { Bookings, is_settled }
import ./calendar { Pattern }
import ./flights { Exception, Flights, Schedule, amended }
import ./halls { Hall }
import ./placing_exceptions { place_exception }
import ./placing_schedules { place_schedules }
import ./traffic { Traffic }
import ./waiting_lists { WaitingList }

// Places the schedules, as if there were no exceptions, and then takes those in order.
//
// This starts over from the schedules, since a departure's belt depends on what was free when each
// exception came, and the final departures don't show that. `plan` makes its own pass first, so
// that a mistake is refused before any of this slower work, and nothing is left to refuse here.
pub fn place(
  hall: Hall,
  schedules: [Schedule],
  exceptions: [Exception],
  kinds: [Kind],
  peak_dates: [Pattern],
) -> Bookings {
  proved require has_distinct_names(kinds)

  claim result.hall == hall
  claim every period: Period {
    departure = amended(schedules, exceptions, period.flight, period.utc_day)
    if is_period_of(period, departure, kinds, peak_dates) {
      is_settled(result, period)
    } else {
      not result.first_belts.has(period)
    }
  }

  var traffic = Traffic(Flights.as_scheduled(schedules), kinds, peak_dates)
  var booked = Bookings(hall), waiting = WaitingList()
  place_schedules(edit booked, edit waiting, traffic, schedules)
  for done, exception in exceptions {
    invariant traffic.departures.come_from(schedules, exceptions[..done])
    invariant traffic.kinds == kinds and traffic.peak_dates == peak_dates
    invariant waiting.is_up_to_date(booked, traffic)

    place_exception(edit booked, edit waiting, edit traffic, exception)
  }

  booked
}
