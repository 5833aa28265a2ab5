// The steps by which one exception changes the bookings.
import ./belt_choice { book_named, place_group }
import ./belts { Period }
import ./bookings { Bookings, can_take, clash, fits_nowhere, is_settled, has_belts_for }
import ./calendar { Day }
import ./flights { Exception, Flights, names }
import ./halls { named_belt }
import ./traffic { Traffic }
import ./waiting_lists { WaitingList }

// Each departure's period has belts, or else fits nowhere and is waiting. No other period does
// either.
pub spec fn is_accounted_for(booked: Bookings, waiting: WaitingList, traffic: Traffic) -> Bool {
  every period: Period {
    traffic.has(period) == (booked.first_belts.has(period) or waiting.has(period))
      and if waiting.has(period) {
        not booked.first_belts.has(period) and fits_nowhere(booked, period)
      }
  }
}

// Frees the belts of the departures that the exception names, and places what it makes of them. An
// addition has nothing to free, and a cancellation leaves nothing to place. The departures that are
// waiting then get what's left.
pub fn place_exception(
  edit booked: Bookings,
  edit waiting: WaitingList,
  edit traffic: Traffic,
  exception: Exception,
) {
  proved require is_accounted_for(booked, waiting, traffic)

  claim booked.hall == old booked.hall
  claim is_accounted_for(booked, waiting, traffic)

  // Only the departures that it names lose or change belts.
  claim every period, first in (old booked).first_belts {
    if not names(exception, period.flight, period.utc_day) {
      booked.first_belts.get(period) == first
    }
  }

  before = traffic.periods_on(exception.flight(), exception.dates())
  traffic.amend(exception)
  after = traffic.periods_on(exception.flight(), exception.dates())
  gaps = waiting.withdraw(before, booked)
  rebook(edit booked, before, after, traffic.departures)
  spec rebooked = booked
  prove every period: Period {
    if waiting.has(period) {
      not names(exception, period.flight, period.utc_day) and not after.has(period)
    }
  }

  waiting.fill(edit booked, gaps, traffic.departures)
  prove every period: Period, first: Size {
    if can_take(booked, period, first) { can_take(rebooked, period, first) }
  }

  prove every period in after { is_settled(booked, period) }

  waiting.add(after, booked)
}

// Both lists are of one flight. A departure takes its named belt if it fits there, or else keeps
// its own if it still fits there.
fn rebook(edit booked: Bookings, before: [Period], after: [Period], departures: Flights) {
  claim booked.hall == old booked.hall
  claim every period: Period {
    if not after.has(period) {
      booked.first_belts.get(period)
        == if before.has(period) { none } else { (old booked).first_belts.get(period) }
    }
  }

  claim every period in after { is_settled(booked, period) }

  // Once it's freed, a departure only misses its named belt if that doesn't suit, or if another is
  // in the way that was already there or that got its own named belt.
  claim every period in after {
    if named_belt(booked.hall, departures, period) is some(first)
        and (before.has(period) or not (old booked).first_belts.has(period)) {
      booked.first_belts.get(period) == first
        or not has_belts_for(booked.hall, period, first)
        or any other, at in booked.first_belts {
          other != period
            and clash(booked.hall, period, first, other, at)
            and (named_belt(booked.hall, departures, other) == at
              or (not before.has(other) and (old booked).first_belts.get(other) == at))
        }
    }
  }

  var former = Map<Day, Size>()
  for done, period in before {
    invariant every other: Period {
      booked.first_belts.get(other)
        == if before[..done].has(other) { none } else { (old booked).first_belts.get(other) }
    }

    if booked.free(period) is some(first) { former[period.utc_day] = first }
  }

  missed = book_named(edit booked, after, departures)
  spec named = booked
  prove every other, at in named.first_belts {
    named_belt(named.hall, departures, other) == at
      or (not before.has(other) and (old booked).first_belts.get(other) == at)
  }

  var others = List<Period>()
  for done, period in missed {
    invariant every tried in missed[..done] { booked.first_belts.has(tried) or others.has(tried) }
    invariant every held, first in named.first_belts { booked.first_belts.get(held) == first }
    invariant every other in others { after.has(other) }
    invariant every other: Period {
      if not after.has(other) {
        booked.first_belts.get(other) == named.first_belts.get(other)
      }
    }

    if former.get(period.utc_day) is some(first) and booked.book(period, first) { continue }
    others.push(period)
  }

  place_group(edit booked, others)
  prove every held, first in named.first_belts { booked.first_belts.get(held) == first }
}
