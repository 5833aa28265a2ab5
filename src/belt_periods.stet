// Kinds of flight, and the local periods in which they make a departure need its belts.
import ./calendar {
  Day, Pattern, Time, all_days, calendar_minutes, date, first_day, last_day, minutes_per_day,
}
import ./flights { Departure, Flights, Name }
import ./repeats { Dated }

// The Emirates are four hours ahead of UTC all year.
const utc_offset_minutes = 240

// Two days. A longer time is most likely in seconds.
const max_opens_before = 2880

// The type allows more than the limit, so that `plan` can refuse such a kind by name, and a season
// that's built in code doesn't panic.
pub type MinutesBefore = Int where 0 <= it <= calendar_minutes, "must be 0 to 2880"

// How many belts, side by side, one departure takes.
pub type BeltCount = Int where 1 <= it <= 8

// When a kind of flight needs its belts, in minutes before departure, and how many.
pub data Kind {
  name: Name,
  opens_before: MinutesBefore,
  peak_opens_before: MinutesBefore? = none,
  closes_before: MinutesBefore = 0,
  belts: BeltCount = 1,
}
  // An overlong `opens_before` may put the times out of order too, but the limit is what to report.
  where opens_before <= max(max_opens_before, peak_opens_before else opens_before),
    "opens_before may be at most 2880 minutes",
    closes_before < opens_before <= (peak_opens_before else opens_before),
    "needs closes_before < opens_before <= peak_opens_before"

// A local time, in minutes from the start of 1970-01-01. The calendar's first day is left out, so
// that a night shift which began the day before has a date too.
pub type Minute = Int
  where (first_day + 1) * minutes_per_day <= it < (last_day + 1) * minutes_per_day

// A departure's use of its belts, which includes the minute `opens` but not the minute `closes`.
// The flight and `utc_day`, the date that it's listed under, tell it from every other departure.
pub data Period {
  flight: Name,
  utc_day: Day,
  kind: Name,
  belts: BeltCount,
  opens: Minute,
  closes: Minute,
} where opens < closes

// A period without its date, which is the part that repeats.
pub data Opening { flight: Name, opens: Time, closes: Time }

pub type Problem =
  | repeated_kind(kind: Name)
  | unknown_kind(flight: Name, kind: Name)
  | outside_calendar(flight: Name, day: Day)
  | opens_too_early(kind: Name)

pub Problem is Shown {
  fn text(self) -> Text {
    match self {
      :repeated_kind(kind) => "the kind {kind} is listed twice"
      :unknown_kind(flight, kind) => "{flight} is of the kind {kind}, which has no belt times"
      :outside_calendar(flight, day) =>
        "the belt for {flight} on {date(day)} (UTC) is outside 0000-01-02 to 9999-12-31"
      :opens_too_early(kind) =>
        "the kind {kind} opens its belt too early: opens_before and peak_opens_before may each be "
          + "at most {max_opens_before} minutes"
    }
  }
}

// No kind, used or not, opens its belt more than 2880 minutes before departure.
pub spec fn has_no_long_belt_time(kinds: [Kind]) -> Bool {
  every kind in kinds {
    kind.opens_before <= 2880 and if kind.peak_opens_before is some(longer) { longer <= 2880 }
  }
}

pub fn check_opening_times(kinds: [Kind]) {
  claim succeeds == has_no_long_belt_time(kinds)

  for kind in kinds {
    longest = kind.peak_opens_before else kind.opens_before
    if longest > max_opens_before { fail Problem.opens_too_early(kind.name) }
  }
}

// Gives the period the local date on which it opens.
pub fn Period.dated(self) -> Dated<Opening> {
  claim result.value.flight == @flight and 0 <= result.value.opens.minutes < 24 * 60
  claim result.day * 24 * 60 + result.value.opens.minutes == @opens
  claim result.day * 24 * 60 + result.value.closes.minutes == @closes

  day = @opens.floor_div(minutes_per_day)
  midnight = day * minutes_per_day
  opens = Time { minutes: @opens - midnight }
  Dated {
    day,
    value: Opening { flight: @flight, opens, closes: Time { minutes: @closes - midnight } },
  }
}

// The local time of a departure on a UTC date.
pub spec fn local_minute(day: Day, departure: Departure) -> Int {
  (day * 24 + 4) * 60 + departure.departs.minutes
}

spec fn is_on_peak_date(local: Int, peak_dates: [Pattern]) -> Bool {
  any travel_day: Day {
    travel_day * 24 * 60 <= local < (travel_day + 1) * 24 * 60
      and peak_dates.any(dates => dates.has(travel_day))
  }
}

// When the belt opens for a departure at this local time.
spec fn opening_minute(local: Int, kind: Kind, peak_dates: [Pattern]) -> Int {
  longer = kind.peak_opens_before else kind.opens_before
  local - if is_on_peak_date(local, peak_dates) { longer } else { kind.opens_before }
}

spec fn fits_calendar(local: Int, kind: Kind, peak_dates: [Pattern]) -> Bool {
  (first_day + 1) * 24 * 60 <= opening_minute(local, kind, peak_dates)
    and local < (last_day + 1) * 24 * 60
}

// Returns the period of a departure on a UTC date, or none if it doesn't fit in the calendar.
// `peak_dates` are local dates of departure.
pub fn period_of(
  flight: Name,
  day: Day,
  departure: Departure,
  kind: Kind,
  peak_dates: [Pattern],
) -> Period? {
  spec local = local_minute(day, departure)

  claim if result is some(period) {
    period.flight == flight
      and period.utc_day == day
      and period.kind == kind.name
      and period.belts == kind.belts
      and period.opens == opening_minute(local, kind, peak_dates)
      and period.closes == local - kind.closes_before
  }

  // No date gives a flight less than its usual time, or a belt that's open after it has left.
  claim if result is some(period) {
    period.opens <= local - kind.opens_before and period.closes <= local
  }

  claim (result is none) == not fits_calendar(local, kind, peak_dates)

  departs = try Minute.of(day * minutes_per_day + departure.departs.minutes + utc_offset_minutes)
  local_day = departs.floor_div(minutes_per_day)
  prove is_on_peak_date(local, peak_dates) == peak_dates.any(dates => dates.has(local_day))
  opens_before = match kind.peak_opens_before {
    some(longer) if peak_dates.any(dates => dates.has(local_day)) => longer
    else => kind.opens_before
  }

  Period {
    flight,
    utc_day: day,
    kind: kind.name,
    belts: kind.belts,
    opens: try Minute.of(departs - opens_before),
    closes: departs - kind.closes_before,
  }
}

// Whether the period is this departure's, with the times and the belts that its own kind sets.
pub spec fn serves(
  period: Period,
  day: Day,
  departure: Departure,
  kinds: [Kind],
  peak_dates: [Pattern],
) -> Bool {
  local = local_minute(day, departure)
  any kind in kinds {
    kind.name == departure.kind
      and period.utc_day == day
      and period.kind == kind.name
      and period.belts == kind.belts
      and period.opens == opening_minute(local, kind, peak_dates)
      and period.closes == local - kind.closes_before
  }
}

// Whether the departure's kind is listed, and gives it a period inside the calendar.
pub spec fn can_be_served(
  day: Day,
  departure: Departure,
  kinds: [Kind],
  peak_dates: [Pattern],
) -> Bool {
  any kind in kinds {
    kind.name == departure.kind and fits_calendar(local_minute(day, departure), kind, peak_dates)
  }
}

// Whether there's a departure, with a listed kind and a place in the calendar, and this is its
// period.
pub spec fn is_period_of(
  period: Period,
  departure: Departure?,
  kinds: [Kind],
  peak_dates: [Pattern],
) -> Bool {
  departure is some(it)
    and can_be_served(period.utc_day, it, kinds, peak_dates)
    and serves(period, period.utc_day, it, kinds, peak_dates)
}

pub spec fn has_distinct_names(kinds: [Kind]) -> Bool {
  every i, kind in kinds {
    every j in 0..i { kinds[j].name != kind.name }
  }
}

// Returns one period for each departure.
pub fn periods_of(flights: Flights, kinds: [Kind], peak_dates: [Pattern]) -> List<Period> {
  claim succeeds
    == (has_distinct_names(kinds) and every flight: Name, day: Day {
      if flights.departure(flight, day) is some(departure) {
        can_be_served(day, departure, kinds, peak_dates)
      }
    })

  // A period is listed once for each departure that it serves, and so never without one.
  claim if succeeds {
    every period: Period {
      result.count_of(period) == all_days().count(
        day => flights.departure(period.flight, day) is some(departure)
          and serves(period, day, departure, kinds, peak_dates)
      )
    }
  }

  claim if succeeds {
    every flight: Name, day: Day {
      if flights.departure(flight, day) is some(departure) {
        any period in result {
          period.flight == flight and serves(period, day, departure, kinds, peak_dates)
        }
      }
    }
  }

  claim if succeeds {
    every period: Period { result.count_of(period) <= 1 }
  }

  var kinds_by_name = Map<Name, Kind>()
  for done, kind in kinds {
    invariant has_distinct_names(kinds[..done])
    invariant every earlier in kinds[..done] { kinds_by_name.get(earlier.name) == earlier }
    invariant every name, known in kinds_by_name { known.name == name and kinds[..done].has(known) }

    if kinds_by_name.put(kind.name, kind) is not none { fail Problem.repeated_kind(kind.name) }
  }

  var periods = List<Period>()
  for flight, departures in flights.by_name {
    invariant every name: Name, day: Day {
      if not _rest.has(name) and flights.departure(name, day) is some(departure) {
        can_be_served(day, departure, kinds, peak_dates) and any listed in periods {
          listed.flight == name and serves(listed, day, departure, kinds, peak_dates)
        }
      }
    }

    invariant every period: Period {
      periods.count_of(period)
        == if _rest.has(period.flight) {
          0
        } else {
          all_days().count(
            day => flights.departure(period.flight, day) is some(departure)
              and serves(period, day, departure, kinds, peak_dates)
          )
        }
    }

    invariant every period: Period { periods.count_of(period) <= 1 }

    spec earlier = periods
    spec var served = SpecMap<Day, Departure>()
    for day, departure in departures {
      invariant every other: Day {
        served.get(other) == if _rest.has(other) { none } else { departures.get(other) }
      }

      invariant every other: Day {
        if served.get(other) is some(done) {
          can_be_served(other, done, kinds, peak_dates) and any listed in periods {
            listed.flight == flight and serves(listed, other, done, kinds, peak_dates)
          }
        }
      }

      invariant every listed: Period {
        periods.count_of(listed)
          == if listed.flight == flight {
            count_served(listed, served, kinds, peak_dates)
          } else {
            earlier.count_of(listed)
          }
      }

      invariant earlier.is_prefix_of(periods)
      invariant every listed: Period {
        periods.count_of(listed) <= Int(listed.flight != flight or served.has(listed.utc_day))
      }

      kind =
        kinds_by_name.get(departure.kind) else fail Problem.unknown_kind(flight, departure.kind)
      period = period_of(flight, day, departure, kind, peak_dates)
        else fail Problem.outside_calendar(flight, day)

      prove every listed: Period {
        (listed == period)
          == (listed.flight == flight and serves(listed, day, departure, kinds, peak_dates))
      }

      proof serve_one_more(served, day, departure, kinds, peak_dates)
      spec served = served.with_entry(day, departure)
      periods.push(period)
    }
  }

  periods
}

// How many of one flight's departures the period serves.
spec fn count_served(
  period: Period,
  departures: SpecMap<Day, Departure>,
  kinds: [Kind],
  peak_dates: [Pattern],
) -> Int {
  all_days().count(
    day => departures.get(day) is some(departure)
      and serves(period, day, departure, kinds, peak_dates)
  )
}

proof fn serve_one_more(
  before: SpecMap<Day, Departure>,
  day: Day,
  departure: Departure,
  kinds: [Kind],
  peak_dates: [Pattern],
) {
  require not before.has(day)

  spec after = before.with_entry(day, departure)
  claim every period: Period {
    count_served(period, after, kinds, peak_dates)
      == count_served(period, before, kinds, peak_dates)
        + Int(serves(period, day, departure, kinds, peak_dates))
  } by {
    count_differs_at(
      all_days(),
      day - first_day,
      other => after.get(other) is some(found) and serves(period, other, found, kinds, peak_dates),
      other => before.get(other) is some(found) and serves(period, other, found, kinds, peak_dates),
    )
  }
}
