// The departures that have no belt, which are tried again whenever an exception frees one.
import ./belt_periods { Period }
import ./bookings { Bookings, can_take, fits_nowhere, is_settled, only_adds }
import ./calendar { Day, Offset, minutes_per_day }
import ./flights { Flights }
import ./halls { ClearMinutes, named_belt }
import ./timelines { Span, are_apart, span_of }
import ./traffic { Traffic }

// The belts `first..end`, which the departure of `utc_day` has given up, and when it had them.
pub data Gap { utc_day: Day, span: Span, first: Size, end: Size }

pub fn gap_of(period: Period, first: Size) -> Gap {
  Gap { utc_day: period.utc_day, span: span_of(period), first, end: first + period.belts }
}

// Whether the period would need some of the gap, if its first belt were the one at `first`.
spec fn needs(period: Period, first: Int, gap: Gap, clear_minutes: Int) -> Bool {
  max(first, gap.first) < min(first + period.belts, gap.end)
    and not are_apart(span_of(period), gap.span, clear_minutes)
}

spec fn needs_a_gap(period: Period, gaps: [Gap], booked: Bookings) -> Bool {
  every first: Size {
    if can_take(booked, period, first) {
      any gap in gaps { needs(period, first, gap, booked.hall.clear_minutes) }
    }
  }
}

// Periods are kept by the day on which they open, each day's in the order in which they're tried.
// `longest_minutes` is at least as long as any of them, so it says how far before a gap one may
// open and still reach it. It never shrinks, since too much only means looking at a day or two
// more.
pub type WaitingList { by_day: Map<Int, List<Period>> = Map(), longest_minutes: Offset = 0 }
  claim every day, periods in @by_day {
    every period in periods {
      day_of(period.opens) == day and period.closes - period.opens <= @longest_minutes
    }
  }

pub spec fn WaitingList.has(self, period: Period) -> Bool {
  @by_day.get(day_of(period.opens)) is some(periods) and periods.has(period)
}

// Whether each of the traffic's periods has belts, or else fits nowhere and is on the list. No
// other period does either.
pub spec fn WaitingList.is_up_to_date(self, booked: Bookings, traffic: Traffic) -> Bool {
  every period: Period {
    traffic.has(period) == (booked.first_belts.has(period) or @has(period))
      and if @has(period) {
        not booked.first_belts.has(period) and fits_nowhere(booked, period)
      }
  }
}

// Whether the periods on the list have no belts, and fit nowhere that doesn't need one of the gaps.
pub spec fn WaitingList.fits_only_in(self, gaps: [Gap], booked: Bookings) -> Bool {
  every period: Period {
    if @has(period) {
      not booked.first_belts.has(period) and needs_a_gap(period, gaps, booked)
    }
  }
}

pub fn WaitingList.new() -> WaitingList { WaitingList {} }

fn day_of(minute: Int) -> Int { minute.floor_div(minutes_per_day) }

fn is_tried_before(one: Period, other: Period) -> Bool {
  (one.opens, one.flight[..], one.utc_day) < (other.opens, other.flight[..], other.utc_day)
}

// Adds those of the group that have no belt.
pub fn WaitingList.add(edit self, group: [Period], booked: Bookings) {
  claim every period: Period {
    @has(period)
      == ((old self).has(period) or (group.has(period) and not booked.first_belts.has(period)))
  }

  for period in group {
    if not booked.first_belts.has(period) { @insert(period) }
  }
}

fn WaitingList.insert(edit self, period: Period) {
  claim every other: Period { @has(other) == (other == period or (old self).has(other)) }

  @longest_minutes = max(@longest_minutes, period.closes - period.opens)
  edit periods = @by_day.get_or_insert(day_of(period.opens), [])
  periods.insert(periods.partition_point(it => is_tried_before(it, period)), period)
}

pub fn WaitingList.remove(edit self, period: Period) {
  claim every other: Period { @has(other) == (other != period and (old self).has(other)) }

  edit periods = @by_day.get(day_of(period.opens)) else return
  periods.retain(it => it != period)
}

// Gives belts to the periods that now fit, one at a time. None fitted before these gaps opened, so
// it's enough to look at the periods near them.
pub fn WaitingList.fill(edit self, edit booked: Bookings, gaps: [Gap], departures: Flights) {
  proved require @fits_only_in(gaps, booked)

  claim only_leaves_for_belts(old self, self, old booked, booked)
  claim every period: Period {
    if @has(period) { fits_nowhere(booked, period) }
  }

  gaps_by_day = @gaps_by_day(gaps, booked.hall.clear_minutes)
  days = gaps_by_day.keys().sorted()
  for done, day in days {
    invariant only_leaves_for_belts(old self, self, old booked, booked)
    invariant every period: Period {
      if @has(period) and days[..done].has(day_of(period.opens)) { fits_nowhere(booked, period) }
    }

    periods = @by_day.get(day) else continue
    placed = place_in_gaps(edit booked, periods, gaps_by_day[day], departures)
    spec before = self
    for removed, period in placed {
      invariant every other: Period {
        @has(other) == (before.has(other) and not placed[..removed].has(other))
      }

      @remove(period)
    }
  }
}

// Whether the only difference is that some periods have left the list, and have belts.
spec fn only_leaves_for_belts(
  was: WaitingList,
  now: WaitingList,
  before: Bookings,
  after: Bookings,
) -> Bool {
  only_adds(before, after) and every period: Period {
    if was.has(period) {
      now.has(period) != after.first_belts.has(period)
    } else {
      not now.has(period) and after.first_belts.has(period) == before.first_belts.has(period)
    }
  }
}

// Lists each gap under every day on which a period that it kept out could open.
fn WaitingList.gaps_by_day(self, gaps: [Gap], clear_minutes: ClearMinutes) -> Map<Int, List<Gap>> {
  claim every gap in gaps {
    every period: Period {
      if @has(period) and not are_apart(span_of(period), gap.span, clear_minutes) {
        result.get(day_of(period.opens)) is some(near) and near.has(gap)
      }
    }
  }

  var by_day = Map<Int, List<Gap>>()
  for gap in gaps {
    first_day = day_of(gap.span.opens - clear_minutes - @longest_minutes)
    spec before = by_day
    for day in first_day..day_of(gap.span.closes + clear_minutes) + 1 {
      invariant every listed: Int, other: Gap {
        if (before.get(listed) is some(had) and had.has(other))
            or (first_day <= listed < day and other == gap) {
          by_day.get(listed) is some(near) and near.has(other)
        }
      }

      by_day.get_or_insert(day, []).push(gap)
    }
  }

  by_day
}

// Places each period that a gap has room for, in order, and returns those.
fn place_in_gaps(
  edit booked: Bookings,
  periods: [Period],
  gaps: [Gap],
  departures: Flights,
) -> List<Period> {
  proved require every period in periods { needs_a_gap(period, gaps, booked) }

  claim only_adds(old booked, booked)
  claim every period in result { periods.has(period) }
  claim every period: Period {
    booked.first_belts.has(period) == ((old booked).first_belts.has(period) or result.has(period))
  }

  claim every period in periods { is_settled(booked, period) }

  var placed = List<Period>()
  for period in periods {
    if gaps.any(gap => fits_in(booked, period, gap))
        and place_alone(edit booked, period, departures) {
      placed.push(period)
    }
  }

  placed
}

// Whether the period fits in a place that needs some of the gap.
fn fits_in(booked: Bookings, period: Period, gap: Gap) -> Bool {
  claim every first: Size {
    if can_take(booked, period, first) and needs(period, first, gap, booked.hall.clear_minutes) {
      result
    }
  }

  clear_minutes = booked.hall.clear_minutes
  if period.closes + clear_minutes <= gap.span.opens
      or gap.span.closes + clear_minutes <= period.opens {
    return false
  }

  for first in max(gap.first - period.belts + 1, 0)..gap.end {
    if booked.fits(period, first) { return true }
  }

  false
}

// Gives the period its named belt, or else the earliest that fits. Returns whether there was one.
fn place_alone(edit booked: Bookings, period: Period, departures: Flights) -> Bool {
  claim only_adds(old booked, booked)
  claim every other: Period {
    booked.first_belts.has(other)
      == ((old booked).first_belts.has(other) or (result and other == period))
  }

  claim is_settled(booked, period)

  if named_belt(booked.hall, departures, period) is some(first) and booked.book(period, first) {
    return true
  }

  for first in 0..booked.hall.belts.size {
    invariant booked.first_belts.has(period) or every tried: Size {
      if tried < first { not can_take(booked, period, tried) }
    }

    if booked.book(period, first) { return true }
  }

  false
}
