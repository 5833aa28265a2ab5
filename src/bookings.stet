// Which departures hold which of the hall's belts. A belt is known by its position in the hall.
import ./belts { Period }
import ./halls { Hall }
import ./timelines { Timeline, span_of }

// `timelines` has the same bookings as `first_belts`, belt by belt, so that a gap is quick to find.
pub type Bookings {
  pub readonly hall: Hall,
  pub readonly first_belts: Map<Period, Size>,
  timelines: List<Timeline>,
}
  claim @timelines.size == @hall.belts.size

pub fn Bookings.new(hall: Hall) -> Bookings {
  Bookings { hall, first_belts: Map(), timelines: hall.belts.map(_ => Timeline()) }
}

// Whether the period could take the belt at `first`, and as many after it as it needs.
pub fn Bookings.fits(self, period: Period, first: Size) -> Bool {
  end = first + period.belts
  end <= @hall.belts.size
    and @timelines[first..end].all(it => it.has_room(span_of(period), @hall.clear_minutes))
    and @hall.belts[first..end].all(belt => halls.accepts(belt, period))
}

// Gives the period its belts, unless it has some or doesn't fit. Returns whether it did.
pub fn Bookings.book(edit self, period: Period, first: Size) -> Bool {
  if not @fits(period, first) or @first_belts.has(period) { return false }
  for belt in first..first + period.belts { @timelines[belt].add(span_of(period)) }
  @first_belts[period] = first
  true
}

// Frees the period's belts, and returns the first of them, or none if it had none.
pub fn Bookings.free(edit self, period: Period) -> Size? {
  first = try @first_belts.swap_remove(period)
  for belt in first..first + period.belts { @timelines[belt].remove(span_of(period)) }
  first
}
