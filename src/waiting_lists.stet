// The departures that have no belt, which are tried again whenever an exception frees one.
import ./belts { BeltCount, Period }
import ./bookings { Bookings }
import ./calendar { Offset, minutes_per_day }
import ./flights { Flights }
import ./halls { ClearMinutes, named_belt }
import ./timelines { Span, span_of }

// Neighboring belts that a departure has given up, and when it had them.
pub data Gap { span: Span, first: Size, belts: BeltCount }

// Periods are kept by the day on which they open, each day's in the order in which they're tried.
pub type WaitingList { by_day: Map<Int, List<Period>> = Map(), longest_minutes: Offset = 0 }

pub fn WaitingList.new() -> WaitingList { WaitingList {} }

fn day_of(minute: Int) -> Int { minute.floor_div(minutes_per_day) }

fn is_tried_before(one: Period, other: Period) -> Bool {
  (one.opens, one.flight[..], one.utc_day) < (other.opens, other.flight[..], other.utc_day)
}

// Adds those of the group that have no belt.
pub fn WaitingList.add(edit self, group: [Period], booked: Bookings) {
  for period in group {
    if not booked.first_belts.has(period) { @insert(period) }
  }
}

fn WaitingList.insert(edit self, period: Period) {
  @longest_minutes = max(@longest_minutes, period.closes - period.opens)
  edit periods = @by_day.get_or_insert(day_of(period.opens), [])
  periods.insert(periods.partition_point(it => is_tried_before(it, period)), period)
}

// Takes the group off the list, and returns the gaps that those of it with belts will leave.
pub fn WaitingList.withdraw(edit self, group: [Period], booked: Bookings) -> List<Gap> {
  var gaps = List<Gap>()
  for period in group {
    match booked.first_belts.get(period) {
      some(first) => gaps.push(Gap { span: span_of(period), first, belts: period.belts })
      none => @remove(period)
    }
  }

  gaps
}

fn WaitingList.remove(edit self, period: Period) {
  edit periods = @by_day.get(day_of(period.opens)) else return
  periods.retain(it => it != period)
}

// Gives belts to the periods that now fit, one at a time. None fitted before these gaps opened, so
// it's enough to look at the periods near them.
pub fn WaitingList.fill(edit self, edit booked: Bookings, gaps: [Gap], departures: Flights) {
  gaps_by_day = @gaps_by_day(gaps, booked.hall.clear_minutes)
  var placed = List<Period>()
  for day in gaps_by_day.keys().sorted() {
    periods = @by_day.get(day) else continue
    near = gaps_by_day[day]
    for period in periods {
      if near.any(gap => fits_in(booked, period, gap))
          and place_alone(edit booked, period, departures) {
        placed.push(period)
      }
    }
  }

  for period in placed { @remove(period) }
}

// Lists each gap under every day on which a period that it kept out could open.
fn WaitingList.gaps_by_day(self, gaps: [Gap], clear_minutes: ClearMinutes) -> Map<Int, List<Gap>> {
  var by_day = Map<Int, List<Gap>>()
  for gap in gaps {
    first_day = day_of(gap.span.opens - clear_minutes - @longest_minutes)
    for day in first_day..day_of(gap.span.closes + clear_minutes) + 1 {
      by_day.get_or_insert(day, []).push(gap)
    }
  }

  by_day
}

// Whether the period fits in a place that needs some of the gap.
fn fits_in(booked: Bookings, period: Period, gap: Gap) -> Bool {
  clear_minutes = booked.hall.clear_minutes
  if period.closes + clear_minutes <= gap.span.opens
      or gap.span.closes + clear_minutes <= period.opens {
    return false
  }

  for first in max(gap.first - period.belts + 1, 0)..gap.first + gap.belts {
    if booked.fits(period, first) { return true }
  }

  false
}

// Gives the period its named belt, or else the earliest that fits. Returns whether there was one.
fn place_alone(edit booked: Bookings, period: Period, departures: Flights) -> Bool {
  if named_belt(booked.hall, departures, period) is some(first) and booked.book(period, first) {
    return true
  }

  for first in 0..booked.hall.belts.size {
    if booked.book(period, first) { return true }
  }

  false
}
