// Converts departures in UTC into the local periods in which they need a belt.
import ./calendar {
  Day, Pattern, Time, calendar_minutes, date, first_day, last_day, minutes_per_day,
}
import ./flights { Departure, Flights, Name }
import ./repeats { Dated }

// The Emirates are four hours ahead of UTC all year.
const utc_offset_minutes = 240

pub type MinutesBefore = Int where 0 <= it <= calendar_minutes

// When a kind of flight needs its belt, in minutes before departure.
pub data Kind {
  name: Name,
  opens_before: MinutesBefore,
  peak_opens_before: MinutesBefore? = none,
  closes_before: MinutesBefore = 0,
}
  where closes_before < opens_before <= (peak_opens_before else opens_before),
    "needs closes_before < opens_before <= peak_opens_before"

// A local time, in minutes from the start of 1970-01-01. The calendar's first day is left out, so
// that a night shift which began the day before has a date too.
pub type Minute = Int
  where (first_day + 1) * minutes_per_day <= it < (last_day + 1) * minutes_per_day

// A flight's use of a belt, which includes the minute `opens` but not the minute `closes`.
pub data Period { flight: Name, opens: Minute, closes: Minute } where opens < closes

// A period without its date, which is the part that repeats.
pub data Opening { flight: Name, opens: Time, closes: Time }

pub type Problem =
  | repeated_kind(kind: Name)
  | unknown_kind(flight: Name, kind: Name)
  | outside_calendar(flight: Name, day: Day)

pub Problem is Shown {
  fn text(self) -> Text {
    match self {
      :repeated_kind(kind) => "the kind {kind} is listed twice"
      :unknown_kind(flight, kind) => "{flight} is of the kind {kind}, which has no belt times"
      :outside_calendar(flight, day) =>
        "the belt for {flight} on {date(day)} (UTC) is outside 0000-01-02 to 9999-12-31"
    }
  }
}

// Gives the period the local date on which it opens.
pub fn Period.dated(self) -> Dated<Opening> {
  claim result.value.flight == @flight and 0 <= result.value.opens.minutes < 24 * 60
  claim result.day * 24 * 60 + result.value.opens.minutes == @opens
  claim result.day * 24 * 60 + result.value.closes.minutes == @closes

  day = @opens.floor_div(minutes_per_day)
  midnight = day * minutes_per_day
  opens = Time { minutes: @opens - midnight }
  Dated {
    day,
    value: Opening { flight: @flight, opens, closes: Time { minutes: @closes - midnight } },
  }
}

// Returns the period of a departure on a UTC date, or none if it doesn't fit in the calendar.
// `peak_dates` are local dates of departure.
pub fn period_of(
  flight: Name,
  day: Day,
  departure: Departure,
  kind: Kind,
  peak_dates: [Pattern],
) -> Period? {
  spec local = (day * 24 + 4) * 60 + departure.departs.minutes
  spec is_peak = any travel_day: Day {
    travel_day * 24 * 60 <= local < (travel_day + 1) * 24 * 60
      and peak_dates.any(dates => dates.has(travel_day))
  }

  spec lead = if is_peak {
    kind.peak_opens_before else kind.opens_before
  } else {
    kind.opens_before
  }

  claim if result is some(period) {
    period.flight == flight
      and period.opens == local - lead
      and period.closes == local - kind.closes_before
  }

  // No date gives a flight less than its usual time, or a belt that's open after it has left.
  claim if result is some(period) {
    period.opens <= local - kind.opens_before and period.closes <= local
  }

  claim (result is none)
    == (local - lead < (first_day + 1) * 24 * 60 or local >= (last_day + 1) * 24 * 60)

  departs = try Minute.of(day * minutes_per_day + departure.departs.minutes + utc_offset_minutes)
  local_day = departs.floor_div(minutes_per_day)
  prove is_peak == peak_dates.any(dates => dates.has(local_day))
  opens_before = match kind.peak_opens_before {
    some(longer) if peak_dates.any(dates => dates.has(local_day)) => longer
    else => kind.opens_before
  }

  Period {
    flight,
    opens: try Minute.of(departs - opens_before),
    closes: departs - kind.closes_before,
  }
}

// Returns one period for each departure.
pub fn periods_of(flights: Flights, kinds: [Kind], peak_dates: [Pattern]) -> List<Period> {
  var kinds_by_name = Map<Name, Kind>()
  for kind in kinds {
    if kinds_by_name.put(kind.name, kind) is not none { fail Problem.repeated_kind(kind.name) }
  }

  var periods = List<Period>()
  for flight, departures in flights.by_name {
    for day, departure in departures {
      kind =
        kinds_by_name.get(departure.kind) else fail Problem.unknown_kind(flight, departure.kind)
      period = period_of(flight, day, departure, kind, peak_dates)
        else fail Problem.outside_calendar(flight, day)
      periods.push(period)
    }
  }

  periods
}
