// Decides which belts each departure gets.
import ./belts { Kind, Period }
import ./bookings { Bookings }
import ./calendar { Day, Pattern }
import ./flights { Exception, Flights, Schedule }
import ./halls { ClearMinutes, Hall }
import ./timelines { Timeline, span_of }

// Places each schedule in turn, as if there were no exceptions, and then takes those in order.
pub fn place(
  hall: Hall,
  schedules: [Schedule],
  exceptions: [Exception],
  kinds: [Kind],
  peak_dates: [Pattern],
) -> Bookings {
  var booked = Bookings(hall), departures = Flights([], [])
  for schedule in schedules {
    apply(edit booked, edit departures, :add(schedule), kinds, peak_dates)
  }

  for exception in exceptions {
    apply(edit booked, edit departures, exception, kinds, peak_dates)
  }

  booked
}

// Frees the belts of the departures that the exception names, and places what it makes of them. An
// addition has nothing to free, and a cancellation leaves nothing to place.
fn apply(
  edit booked: Bookings,
  edit departures: Flights,
  exception: Exception,
  kinds: [Kind],
  peak_dates: [Pattern],
) {
  before = named_periods(departures, exception, kinds, peak_dates)
  departures.apply(exception)
  rebook(edit booked, before, named_periods(departures, exception, kinds, peak_dates))
}

// Both lists are of one flight. A departure keeps its first belt if it still fits there.
fn rebook(edit booked: Bookings, before: [Period], after: [Period]) {
  var former = Map<Day, Size>()
  for period in before {
    if booked.free(period) is some(first) { former[period.utc_day] = first }
  }

  var others = List<Period>()
  for period in after {
    if former.get(period.utc_day) is some(first) and booked.book(period, first) { continue }
    others.push(period)
  }

  place_group(edit booked, others)
}

// The periods of the departures that the exception names, in date order. A departure has none while
// its kind is unlisted or it's outside the calendar, which a later exception may still mend.
fn named_periods(
  departures: Flights,
  exception: Exception,
  kinds: [Kind],
  peak_dates: [Pattern],
) -> List<Period> {
  (flight, dates) = (exception.flight(), exception.dates())
  by_day = departures.by_name.get(flight) else return []
  var periods = List<Period>()
  for day, departure in by_day {
    if not dates.has(day) { continue }
    kind = kinds.first_where(it => it.name == departure.kind) else continue
    periods.push(belts.period_of(flight, day, departure, kind, peak_dates) else continue)
  }

  periods.sorted_by(period => period.utc_day)
}

// A first belt, and the places in a group of the periods that fit there, each taken alone.
data Candidate { first: Size, fitting: List<Size> }

// Gives as much of the group as it can to one first belt, and then does the same with the rest.
// Belts only fill up meanwhile, so a period that doesn't fit somewhere is never tried there again.
fn place_group(edit booked: Bookings, group: [Period]) {
  var is_placed = List.filled(group.size, false)
  var candidates = List.filled_by(booked.hall.belts.size, first => Candidate {
    first,
    fitting: List.filled_by(group.size, at => at),
  })

  while not candidates.is_empty() {
    for edit it in candidates {
      first = it.first
      it.fitting.retain(at => not is_placed[at] and booked.fits(group[at], first))
    }

    candidates.retain(it => not it.fitting.is_empty())

    // On a tie, this finds the earliest belt.
    best = candidates.find_max_by(it => count_taken(group, it.fitting, booked.hall.clear_minutes))
      else break
    chosen = candidates.remove(best)
    for at in chosen.fitting { is_placed[at] = booked.book(group[at], chosen.first) }
  }
}

// How many of these periods one belt takes, in order, since they may be too close to each other.
fn count_taken(group: [Period], fitting: [Size], clear_minutes: ClearMinutes) -> Size {
  var taken = Timeline()
  for at in fitting {
    span = span_of(group[at])
    if taken.has_room(span, clear_minutes) { taken.add(span) }
  }

  taken.spans.size
}
