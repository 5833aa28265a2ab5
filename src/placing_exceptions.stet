// The steps by which one exception changes the bookings.
import ./belt_choice { book_named, place_group }
import ./belt_periods { Period }
import ./bookings { Bookings, clash, has_belts_for, is_settled, only_adds_from }
import ./flights { Exception, Flights, applies_to }
import ./halls { named_belt }
import ./traffic { Traffic }
import ./waiting_lists { Gap, WaitingList, gap_of }

// Takes out the departures that the exception applies to, and places what it makes of them. An
// addition has nothing to take out, and a cancellation leaves nothing to place.
pub fn place_exception(
  edit booked: Bookings,
  edit waiting: WaitingList,
  edit traffic: Traffic,
  exception: Exception,
) {
  proved require waiting.is_up_to_date(booked, traffic)

  claim booked.hall == old booked.hall
  claim waiting.is_up_to_date(booked, traffic)

  // No other departure loses or changes belts.
  claim every period, first in (old booked).first_belts {
    if not applies_to(exception, period.flight, period.utc_day) {
      booked.first_belts.get(period) == first
    }
  }

  (flight, dates) = (exception.flight(), exception.dates())
  gaps = release(edit booked, edit waiting, traffic.periods_on(flight, dates))
  traffic.amend(exception)
  group = traffic.periods_on(flight, dates)
  rebook(edit booked, group, gaps, traffic.departures)

  // Those that were waiting get what the exception's own departures have left of the gaps. Any of
  // its own that found no belt would find none now, so they join the list afterward.
  waiting.fill(edit booked, gaps, traffic.departures)
  waiting.add(group, booked)
}

// Takes each period off its belts, or else off the waiting list, and returns the gaps that are
// left.
fn release(edit booked: Bookings, edit waiting: WaitingList, group: [Period]) -> List<Gap> {
  proved require waiting.fits_only_in([], booked)

  claim is_released(old booked, booked, group, result)
  claim waiting.fits_only_in(result, booked)
  claim every period: Period {
    waiting.has(period) == ((old waiting).has(period) and not group.has(period))
  }

  var gaps = List<Gap>()
  for done, period in group {
    invariant is_released(old booked, booked, group[..done], gaps)
    invariant every other: Period {
      waiting.has(other) == ((old waiting).has(other) and not group[..done].has(other))
    }

    match booked.free(period) {
      some(first) => gaps.push(gap_of(period, first))
      none => waiting.remove(period)
    }
  }

  gaps
}

// Whether just the group's periods have lost their belts, and each has left its gap.
spec fn is_released(before: Bookings, after: Bookings, group: [Period], gaps: [Gap]) -> Bool {
  after.hall == before.hall and every period: Period {
    had = before.first_belts.get(period)
    if group.has(period) {
      not after.first_belts.has(period)
        and if had is some(first) { gaps.has(gap_of(period, first)) }
    } else {
      after.first_belts.get(period) == had
    }
  }
}

// A departure takes its named belt if it fits there, or else its former one. The rest are placed
// together.
fn rebook(edit booked: Bookings, group: [Period], gaps: [Gap], departures: Flights) {
  claim only_adds_from(old booked, booked, group)
  claim every period in group { is_settled(booked, period) }

  // A departure only misses its named belt if that doesn't suit, or if another is in the way that
  // was already there or that got its own named belt.
  claim every period in group {
    if named_belt(booked.hall, departures, period) is some(first)
        and not (old booked).first_belts.has(period) {
      booked.first_belts.get(period) == first
        or not has_belts_for(booked.hall, period, first)
        or any other, at in booked.first_belts {
          other != period
            and clash(booked.hall, period, first, other, at)
            and (named_belt(booked.hall, departures, other) == at
              or (old booked).first_belts.get(other) == at)
        }
    }
  }

  missed = book_named(edit booked, group, departures)
  others = book_former(edit booked, missed, gaps)
  place_group(edit booked, others)
}

// Gives each period the first belt that its departure gave up, if it fits there, and returns the
// others. The periods and the gaps are all of one flight.
fn book_former(edit booked: Bookings, group: [Period], gaps: [Gap]) -> List<Period> {
  claim only_adds_from(old booked, booked, group)
  claim every period in result { group.has(period) }
  claim every period in group { booked.first_belts.has(period) or result.has(period) }

  former = Map.of(gaps, gap => (gap.utc_day, gap.first))
  var others = List<Period>()
  for period in group {
    if former.get(period.utc_day) is some(first) and booked.book(period, first) { continue }
    others.push(period)
  }

  others
}
