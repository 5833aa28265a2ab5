// Decides which belts each departure gets.
import ./belts { Kind, Period, has_distinct_names, is_period_of }
import ./bookings { Bookings, can_take, clash, fits_nowhere, has_belts_for, only_adds }
import ./calendar { Day, Pattern }
import ./flights { Exception, Flights, Name, Schedule, amended, names }
import ./halls { ClearMinutes, Hall, has_named_belts, named_belt }
import ./timelines { Timeline, span_of }
import ./traffic { Traffic }
import ./waiting_lists { WaitingList }

// Places the schedules, as if there were no exceptions, and then takes those in order.
//
// This starts over from the schedules, since a departure's belt depends on what was free when each
// exception came, and the final departures don't show that. `plan` makes its own pass first, so
// that a mistake is refused before any of this slower work, and nothing is left to refuse here.
pub fn place(
  hall: Hall,
  schedules: [Schedule],
  exceptions: [Exception],
  kinds: [Kind],
  peak_dates: [Pattern],
) -> Bookings {
  proved require has_named_belts(hall, schedules, exceptions), has_distinct_names(kinds)
  proved require flights.is_consistent(schedules, exceptions)

  claim result.hall == hall
  claim every period: Period {
    departure = amended(schedules, exceptions, period.flight, period.utc_day)
    if is_period_of(period, departure, kinds, peak_dates) {
      result.first_belts.has(period) or fits_nowhere(result, period)
    } else {
      not result.first_belts.has(period)
    }
  }

  var traffic = Traffic(Flights.as_scheduled(schedules), kinds, peak_dates)
  var booked = place_schedules(hall, schedules, traffic)
  var waiting = WaitingList()
  for done, schedule in schedules {
    invariant every period: Period {
      waiting.has(period)
        == (traffic.has(period)
          and not booked.first_belts.has(period)
          and lists(schedules[..done], period))
    }

    waiting.add(traffic.periods_on(schedule.flight, schedule.dates), booked)
  }

  for done, exception in exceptions {
    invariant traffic.departures.come_from(schedules, exceptions[..done])
    invariant traffic.kinds == kinds and traffic.peak_dates == peak_dates
    invariant is_settled(booked, waiting, traffic)

    apply(edit booked, edit waiting, edit traffic, exception)
  }

  booked
}

// Each departure's period has belts, or else fits nowhere and is waiting. No other period does
// either.
spec fn is_settled(booked: Bookings, waiting: WaitingList, traffic: Traffic) -> Bool {
  every period: Period {
    traffic.has(period) == (booked.first_belts.has(period) or waiting.has(period))
      and if waiting.has(period) {
        not booked.first_belts.has(period) and fits_nowhere(booked, period)
      }
  }
}

spec fn is_listed_in(schedule: Schedule, period: Period) -> Bool {
  schedule.flight == period.flight and schedule.dates.has(period.utc_day)
}

spec fn lists(schedules: [Schedule], period: Period) -> Bool {
  any schedule in schedules { is_listed_in(schedule, period) }
}

// Whether one of these schedules lists the period's departure, and names the belt at `first`.
spec fn is_named_for(hall: Hall, schedules: [Schedule], period: Period, first: Size) -> Bool {
  first < hall.belts.size and any schedule in schedules {
    is_listed_in(schedule, period) and schedule.belt == hall.belts[first].name
  }
}

// Whether the period is on a belt that these schedules name for it, or else can't have the one at
// `first`, because it doesn't suit or another departure that's on its own named belt is in the way.
spec fn is_honored(booked: Bookings, schedules: [Schedule], period: Period, first: Size) -> Bool {
  not has_belts_for(booked.hall, period, first) or any other, at in booked.first_belts {
    is_named_for(booked.hall, schedules, other, at)
      and (other == period or clash(booked.hall, period, first, other, at))
  }
}

// Schedules that name a belt come first. Each of them tries its belt before any other is chosen, so
// that a departure which doesn't fit on its own can't take one that's named for a later flight.
fn place_schedules(hall: Hall, schedules: [Schedule], traffic: Traffic) -> Bookings {
  proved require has_named_belts(hall, schedules, [])
  proved require every schedule in schedules {
    every day: Day {
      if schedule.dates.has(day) {
        traffic.departures.departure(schedule.flight, day)?.belt == schedule.belt
      }
    }
  }

  claim result.hall == hall
  claim every period, _ in result.first_belts { traffic.has(period) }
  claim every period: Period {
    if traffic.has(period) and lists(schedules, period) {
      result.first_belts.has(period) or fits_nowhere(result, period)
    }
  }

  // A named belt is never lost to a flight that's listed later, or that named none.
  claim every i, schedule in schedules {
    every period: Period {
      if is_listed_in(schedule, period)
          and traffic.has(period)
          and named_belt(hall, traffic.departures, period) is some(first) {
        is_honored(result, schedules[..i + 1], period, first)
      }
    }
  }

  var booked = Bookings(hall), groups = List<List<Period>>()
  for done, schedule in schedules {
    invariant booked.hall == hall
    invariant every period, first in booked.first_belts {
      is_named_for(hall, schedules[..done], period, first)
    }

    invariant every i, earlier in schedules[..done] {
      every period: Period {
        if is_listed_in(earlier, period)
            and traffic.has(period)
            and named_belt(hall, traffic.departures, period) is some(first) {
          is_honored(booked, schedules[..i + 1], period, first)
        }
      }
    }

    invariant every period: Period {
      (booked.first_belts.has(period) or any group in groups { group.has(period) })
        == (traffic.has(period)
          and any it in schedules[..done] { it.belt is not none and is_listed_in(it, period) })
    }

    if schedule.belt is none { continue }
    group = traffic.periods_on(schedule.flight, schedule.dates)
    spec before = booked
    groups.push(book_named(edit booked, group, traffic.departures))

    // Only named belts have been given, so any departure that's in the way is on its own.
    prove every period, first in booked.first_belts {
      is_named_for(hall, schedules[..done + 1], period, first)
    }

    // So the rule holds for this schedule.
    prove every period in group {
      if named_belt(hall, traffic.departures, period) is some(first) {
        is_honored(booked, schedules[..done + 1], period, first)
      }
    }

    // It still holds for the earlier ones, since nothing has moved.
    prove only_adds(before, booked)
  }

  for done, schedule in schedules {
    invariant every period: Period {
      (booked.first_belts.has(period) or any group in groups { group.has(period) })
        == (traffic.has(period) and any i, it in schedules {
          (i < done or it.belt is not none) and is_listed_in(it, period)
        })
    }

    if schedule.belt is none {
      groups.push(traffic.periods_on(schedule.flight, schedule.dates))
    }
  }

  place_groups(edit booked, groups)
  booked
}

fn place_groups(edit booked: Bookings, groups: [List<Period>]) {
  claim only_adds(old booked, booked)
  claim every period: Period {
    if any group in groups { group.has(period) } {
      booked.first_belts.has(period) or fits_nowhere(booked, period)
    } else {
      booked.first_belts.has(period) == (old booked).first_belts.has(period)
    }
  }

  for done, next in groups {
    invariant every period: Period {
      if any group in groups[..done] { group.has(period) } {
        booked.first_belts.has(period) or fits_nowhere(booked, period)
      } else {
        booked.first_belts.has(period) == (old booked).first_belts.has(period)
      }
    }

    place_group(edit booked, next)
  }
}

// Frees the belts of the departures that the exception names, and places what it makes of them. An
// addition has nothing to free, and a cancellation leaves nothing to place. The departures that are
// waiting then get what's left.
fn apply(
  edit booked: Bookings,
  edit waiting: WaitingList,
  edit traffic: Traffic,
  exception: Exception,
) {
  proved require is_settled(booked, waiting, traffic)

  claim booked.hall == old booked.hall
  claim is_settled(booked, waiting, traffic)

  // Only the departures that it names lose or change belts.
  claim every period, first in (old booked).first_belts {
    if not names(exception, period.flight, period.utc_day) {
      booked.first_belts.get(period) == first
    }
  }

  before = traffic.periods_on(exception.flight(), exception.dates())
  traffic.amend(exception)
  after = traffic.periods_on(exception.flight(), exception.dates())
  gaps = waiting.withdraw(before, booked)
  rebook(edit booked, before, after, traffic.departures)
  spec rebooked = booked
  prove every period: Period {
    if waiting.has(period) {
      not names(exception, period.flight, period.utc_day) and not after.has(period)
    }
  }

  waiting.fill(edit booked, gaps, traffic.departures)
  prove every period: Period, first: Size {
    if can_take(booked, period, first) { can_take(rebooked, period, first) }
  }

  prove every period in after {
    booked.first_belts.has(period) or fits_nowhere(booked, period)
  }

  waiting.add(after, booked)
}

// Both lists are of one flight. A departure takes its named belt if it fits there, or else keeps
// its own if it still fits there.
fn rebook(edit booked: Bookings, before: [Period], after: [Period], departures: Flights) {
  claim booked.hall == old booked.hall
  claim every period: Period {
    if not after.has(period) {
      booked.first_belts.get(period)
        == if before.has(period) { none } else { (old booked).first_belts.get(period) }
    }
  }

  claim every period in after {
    booked.first_belts.has(period) or fits_nowhere(booked, period)
  }

  // Once it's freed, a departure only misses its named belt if that doesn't suit, or if another is
  // in the way that was already there or that got its own named belt.
  claim every period in after {
    if named_belt(booked.hall, departures, period) is some(first)
        and (before.has(period) or not (old booked).first_belts.has(period)) {
      booked.first_belts.get(period) == first
        or not has_belts_for(booked.hall, period, first)
        or any other, at in booked.first_belts {
          other != period
            and clash(booked.hall, period, first, other, at)
            and (named_belt(booked.hall, departures, other) == at
              or (not before.has(other) and (old booked).first_belts.get(other) == at))
        }
    }
  }

  var former = Map<Day, Size>()
  for done, period in before {
    invariant every other: Period {
      booked.first_belts.get(other)
        == if before[..done].has(other) { none } else { (old booked).first_belts.get(other) }
    }

    if booked.free(period) is some(first) { former[period.utc_day] = first }
  }

  missed = book_named(edit booked, after, departures)
  spec named = booked
  prove every other, at in named.first_belts {
    named_belt(named.hall, departures, other) == at
      or (not before.has(other) and (old booked).first_belts.get(other) == at)
  }

  var others = List<Period>()
  for done, period in missed {
    invariant every tried in missed[..done] { booked.first_belts.has(tried) or others.has(tried) }
    invariant every held, first in named.first_belts { booked.first_belts.get(held) == first }
    invariant every other in others { after.has(other) }
    invariant every other: Period {
      if not after.has(other) {
        booked.first_belts.get(other) == named.first_belts.get(other)
      }
    }

    if former.get(period.utc_day) is some(first) and booked.book(period, first) { continue }
    others.push(period)
  }

  place_group(edit booked, others)
  prove every held, first in named.first_belts { booked.first_belts.get(held) == first }
}

// Gives each period its named belt if it fits there, in order, and returns the others.
fn book_named(edit booked: Bookings, group: [Period], departures: Flights) -> List<Period> {
  claim booked.hall == old booked.hall
  claim every period in result { group.has(period) }
  claim every period: Period {
    booked.first_belts.get(period) == (old booked).first_belts.get(period)
      or (group.has(period)
        and not (old booked).first_belts.has(period)
        and booked.first_belts.get(period) == named_belt(booked.hall, departures, period))
  }

  claim every period in group {
    booked.first_belts.has(period)
      or (result.has(period)
        and if named_belt(booked.hall, departures, period) is some(first) {
          not can_take(booked, period, first)
        })
  }

  var missed = List<Period>()
  for period in group {
    if named_belt(booked.hall, departures, period) is some(first) and booked.book(period, first) {
      continue
    }

    missed.push(period)
  }

  missed
}

// A first belt, and the places in a group of the periods that fit there, each taken alone.
data Candidate { first: Size, fitting: List<Size> }

// Gives as much of the group as it can to one first belt, and then does the same with the rest.
// Belts only fill up meanwhile, so a period that doesn't fit somewhere is never tried there again.
fn place_group(edit booked: Bookings, group: [Period]) {
  claim booked.hall == old booked.hall
  claim every period: Period {
    if not group.has(period) or (old booked).first_belts.has(period) {
      booked.first_belts.get(period) == (old booked).first_belts.get(period)
    }
  }

  // A period is only left without belts if it fits nowhere.
  claim every period in group {
    booked.first_belts.has(period) or fits_nowhere(booked, period)
  }

  var is_placed = List.filled(group.size, false)
  var candidates = List.filled_by(booked.hall.belts.size, first => Candidate {
    first,
    fitting: List.filled_by(group.size, at => at),
  })

  while not candidates.is_empty() {
    invariant every at, period in group {
      if is_placed[at] { booked.first_belts.has(period) }
    }

    invariant every at, period in group {
      every first: Size {
        if not booked.first_belts.has(period) and can_take(booked, period, first) {
          any it in candidates { it.first == first and it.fitting.has(at) }
        }
      }
    }

    narrow(edit candidates, booked, group, is_placed)

    // On a tie, this finds the earliest belt.
    best = candidates.find_max_by(it => count_taken(group, it.fitting, booked.hall.clear_minutes))
      else break
    chosen = candidates.remove(best)
    spec earlier = booked
    for done, at in chosen.fitting {
      invariant every period: Period {
        if earlier.first_belts.has(period) { booked.first_belts.has(period) }
      }

      invariant every period: Period, first: Size {
        if can_take(booked, period, first) { can_take(earlier, period, first) }
      }

      invariant every tried in chosen.fitting[..done] {
        booked.first_belts.has(group[tried]) or not can_take(booked, group[tried], chosen.first)
      }

      is_placed[at] = booked.book(group[at], chosen.first)
    }
  }
}

// Drops the periods that are placed or no longer fit, and the candidates that have none left.
fn narrow(edit candidates: List<Candidate>, booked: Bookings, group: [Period], is_placed: [Bool]) {
  proved require is_placed.size == group.size
  proved require every it in candidates {
    every at in it.fitting { at < group.size }
  }

  claim candidates.size <= old candidates.size
  claim every it in candidates {
    every at in it.fitting { at < group.size }
  }

  claim every was in old candidates {
    every at in was.fitting {
      if not is_placed[at] and can_take(booked, group[at], was.first) {
        any it in candidates { it.first == was.first and it.fitting.has(at) }
      }
    }
  }

  for edit it in candidates {
    first = it.first
    it.fitting.retain(at => not is_placed[at] and booked.fits(group[at], first))
  }

  candidates.retain(it => not it.fitting.is_empty())
}

// How many of these periods one belt takes, in order, since they may be too close to each other.
fn count_taken(group: [Period], fitting: [Size], clear_minutes: ClearMinutes) -> Size {
  proved require every at in fitting { at < group.size }

  var taken = Timeline()
  for at in fitting {
    span = span_of(group[at])
    if taken.has_room(span, clear_minutes) { taken.add(span) }
  }

  taken.spans.size
}
