// Which departures hold which of the hall's belts. A belt is known by its position in the hall.
import ./belt_periods { Period }
import ./halls { Hall, suits }
import ./timelines { Span, Timeline, are_apart, span_of }

// `timelines` has the same bookings as `first_belts`, belt by belt, so that a gap is quick to find.
pub type Bookings {
  pub readonly hall: Hall,
  pub readonly first_belts: Map<Period, Size>,
  timelines: List<Timeline>,
}
  // Each belt that a period holds exists, serves its kind and isn't closed.
  claim every period, first in @first_belts { has_belts_for(@hall, period, first) }
  // No belt has two periods closer than the clearing time.
  claim every period, first in @first_belts {
    every other, other_first in @first_belts {
      other == period or not clash(@hall, period, first, other, other_first)
    }
  }
  claim @timelines.size == @hall.belts.size
  claim every belt, timeline in @timelines {
    every period, first in @first_belts {
      if first <= belt < first + period.belts { timeline.spans.has(span_of(period)) }
    }
  }
  claim every belt, timeline in @timelines {
    every span: Span {
      if timeline.spans.has(span) {
        any period, first in @first_belts {
          first <= belt < first + period.belts and span_of(period) == span
        }
      }
    }
  }

pub spec fn has_belts_for(hall: Hall, period: Period, first: Size) -> Bool {
  first + period.belts <= hall.belts.size
    and every belt in first..first + period.belts { suits(hall.belts[belt], period) }
}

// Whether the two would share a belt, with less than the clearing time between them.
pub spec fn clash(
  hall: Hall,
  one: Period,
  one_first: Int,
  other: Period,
  other_first: Int,
) -> Bool {
  max(one_first, other_first) < min(one_first + one.belts, other_first + other.belts)
    and not are_apart(span_of(one), span_of(other), hall.clear_minutes)
}

pub spec fn can_take(booked: Bookings, period: Period, first: Size) -> Bool {
  has_belts_for(booked.hall, period, first) and every other, other_first in booked.first_belts {
    not clash(booked.hall, period, first, other, other_first)
  }
}

pub spec fn fits_nowhere(booked: Bookings, period: Period) -> Bool {
  every first: Size { not can_take(booked, period, first) }
}

// Whether there's no point in trying to place the period, as it has belts or fits nowhere.
pub spec fn is_settled(booked: Bookings, period: Period) -> Bool {
  booked.first_belts.has(period) or fits_nowhere(booked, period)
}

// Whether every period that had belts still has the same ones.
pub spec fn only_adds(before: Bookings, after: Bookings) -> Bool {
  // So a period that didn't fit somewhere still doesn't.
  claim if result {
    every period: Period, first: Size {
      if can_take(after, period, first) { can_take(before, period, first) }
    }
  }

  after.hall == before.hall
    and every period, first in before.first_belts { after.first_belts.get(period) == first }
}

// Whether the only difference is that some of the group's periods have gained belts.
pub spec fn only_adds_from(before: Bookings, after: Bookings, group: [Period]) -> Bool {
  only_adds(before, after)
    and every period, _ in after.first_belts { before.first_belts.has(period) or group.has(period) }
}

pub fn Bookings.new(hall: Hall) -> Bookings {
  claim result.hall == hall and result.first_belts.is_empty()

  Bookings { hall, first_belts: Map(), timelines: hall.belts.map(_ => Timeline()) }
}

// Whether the period could take the belt at `first`, and as many after it as it needs.
pub fn Bookings.fits(self, period: Period, first: Size) -> Bool {
  claim result == can_take(self, period, first)

  // A clash shows on the first belt that the two would share.
  prove every other, other_first in @first_belts {
    if clash(@hall, period, first, other, other_first) {
      @timelines[max(first, other_first)].spans.has(span_of(other))
    }
  }

  end = first + period.belts
  end <= @hall.belts.size
    and @timelines[first..end].all(it => it.has_room(span_of(period), @hall.clear_minutes))
    and @hall.belts[first..end].all(belt => halls.accepts(belt, period))
}

// Gives the period its belts, unless it has some or doesn't fit. Returns whether it did.
pub fn Bookings.book(edit self, period: Period, first: Size) -> Bool {
  claim @hall == old @hall
  claim result == (can_take(old self, period, first) and not (old @first_belts).has(period))
  claim every other: Period {
    @first_belts.get(other)
      == if result and other == period { first } else { (old @first_belts).get(other) }
  }

  claim every other: Period, other_first: Size {
    if can_take(self, other, other_first) { can_take(old self, other, other_first) }
  }

  if not @fits(period, first) or @first_belts.has(period) { return false }
  for belt in first..first + period.belts {
    invariant @timelines.size == old @timelines.size
    invariant every at, timeline in @timelines {
      every span: Span {
        timeline.spans.has(span)
          == ((old @timelines)[at].spans.has(span)
            or (first <= at < belt and span == span_of(period)))
      }
    }

    @timelines[belt].add(span_of(period))
  }

  @first_belts[period] = first
  true
}

// Frees the period's belts, and returns the first of them, or none if it had none.
pub fn Bookings.free(edit self, period: Period) -> Size? {
  claim @hall == old @hall
  claim result == (old @first_belts).get(period)
  claim every other: Period {
    @first_belts.get(other) == if other == period { none } else { (old @first_belts).get(other) }
  }

  first = try @first_belts.swap_remove(period)
  for belt in first..first + period.belts {
    invariant @timelines.size == old @timelines.size
    invariant every at, timeline in @timelines {
      every span: Span {
        timeline.spans.has(span)
          == ((old @timelines)[at].spans.has(span)
            and not (first <= at < belt and span == span_of(period)))
      }
    }

    @timelines[belt].remove(span_of(period))
  }

  first
}
