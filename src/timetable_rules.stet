// The terms of `plan`'s claims, which say what a season's timetable has to hold.
part of timetable

spec fn can_be_planned(season: Season) -> Bool {
  has_no_empty_dates(season)
    and flights.has_no_long_range(season.schedules, season.exceptions)
    and flights.has_no_empty_change(season.exceptions)
    and belt_periods.has_no_long_belt_time(season.kinds)
    and shifts.is_roster(season.shifts)
    and (if season.hall is some(hall) { halls.is_hall(hall, season.kinds) })
    and halls.has_named_belts(season.hall, season.schedules, season.exceptions)
    and flights.is_consistent(season.schedules, season.exceptions)
    and belt_periods.has_distinct_names(season.kinds)
    and every flight: Name, day: Day {
      if amended(season.schedules, season.exceptions, flight, day) is some(departure) {
        belt_periods.can_be_served(day, departure, season.kinds, season.peak_dates)
      }
    }
}

// Each schedule, exception and set of peak or closed dates has at least one date.
spec fn has_no_empty_dates(season: Season) -> Bool {
  (every schedule in season.schedules { has_a_date(schedule.dates) })
    and (every dates in season.peak_dates { has_a_date(dates) })
    and (if season.hall is some(hall) {
      every belt in hall.belts {
        every dates in belt.closed { has_a_date(dates) }
      }
    })
    and every exception in season.exceptions {
      any flight: Name, day: Day { flights.applies_to(exception, flight, day) }
    }
}

spec fn has_a_date(dates: Pattern) -> Bool {
  any day: Day { dates.has(day) }
}

spec fn has_one_period_per_departure(season: Season, periods: [Period]) -> Bool {
  every period: Period {
    periods.count_of(period) == all_days().count(
      day => amended(season.schedules, season.exceptions, period.flight, day) is some(departure)
        and belt_periods.serves(period, day, departure, season.kinds, season.peak_dates)
    )
  }
}

spec fn departure_of(season: Season, period: Period) -> Departure? {
  amended(season.schedules, season.exceptions, period.flight, period.utc_day)
}

// Each period has the date of its departure, so no other date's can be counted for it.
proof fn periods_are_the_departures(season: Season, periods: [Period]) {
  require can_be_planned(season), has_one_period_per_departure(season, periods)

  claim every period: Period {
    periods.has(period) == belt_periods.is_period_of(
      period,
      departure_of(season, period),
      season.kinds,
      season.peak_dates,
    )
  } by {
    prove all_days()[period.utc_day - calendar.first_day] == period.utc_day
    prove periods.has(period) == (periods.count_of(period) > 0)
  }
}

// Naming belts changes no period. `plan` claims its pieces and peaks of the periods and shifts
// alone.
pub proof fn named_belts_change_no_period(named: Season, plain: Season, periods: [Period]) {
  require plain.schedules == named.schedules.map(it => Schedule { ..it, belt: none })
  require plain.exceptions == flights.without_named_belts(named.exceptions)
  require plain.kinds == named.kinds, plain.peak_dates == named.peak_dates

  claim has_one_period_per_departure(named, periods) == has_one_period_per_departure(plain, periods)

  prove every flight: Name, day: Day {
    amended(named.schedules, named.exceptions, flight, day)
        .map(it => Departure { ..it, belt: none })
      == amended(plain.schedules, plain.exceptions, flight, day)
  } by {
    flights.named_belts_change_no_departure(named.schedules, named.exceptions, flight, day)
  }
}

// The patterns give each period on the date that it opens, and nothing else.
spec fn lists_periods(patterns: [Repeating<Opening>], periods: [Period]) -> Bool {
  every day: Day, opening: Opening {
    occurrences(patterns, day, opening)
      == times_listed(periods.map(period => period.dated()), day, opening)
  }
}

// The patterns give each period's part of each shift that it meets, and nothing else.
spec fn lists_pieces(pieces: [Repeating<Piece>], periods: [Period], roster: Roster) -> Bool {
  every day: Day, piece: Piece {
    occurrences(pieces, day, piece)
      == periods.count(period => is_piece_of(roster, period, day, piece))
  }
}

// Each period is on all the belts that it holds, or else is listed as having none. What may be held
// is claimed of the type Bookings.
spec fn lists_belts(
  belt_plan: List<Repeating<BeltOpening>>?,
  unplaced: List<Repeating<Opening>>?,
  periods: [Period],
  booked: Bookings,
) -> Bool {
  belt_plan is some(placed)
    and lists_bookings(placed, periods, booked)
    and unplaced is some(left_out)
    and lists_periods(left_out, periods.filter(period => not booked.first_belts.has(period)))
}

// No belt is held for a departure that doesn't fly, and none stands empty while a departure that
// could use it has no belt.
spec fn leaves_out_none_that_fits(periods: [Period], booked: Bookings) -> Bool {
  (every period, _ in booked.first_belts { periods.has(period) })
    and every period in periods { is_settled(booked, period) }
}

// Each departure with a named belt has it as its first belt, or else is listed once with it.
// Nothing else is listed.
spec fn lists_missed_belts(
  missed_belts: List<Repeating<BeltOpening>>?,
  periods: [Period],
  departures: Flights,
  booked: Bookings,
) -> Bool {
  every day: Day, row: BeltOpening {
    listed = if missed_belts is some(missed) { occurrences(missed, day, row) } else { 0 }
    listed == times_missed(periods, departures, booked, day, row)
  }
}

spec fn has_season_peaks(peaks: [ShiftPeak], periods: [Period], roster: Roster) -> Bool {
  is_never_short = every peak in peaks {
    every day: Day, minute: Int {
      if is_on_duty(roster, peak.shift, day, minute) { belts_needed(periods, minute) <= peak.belts }
    }
  }

  uses_every_belt = every peak in peaks {
    peak.belts == 0 or any day: Day, minute: Int {
      is_on_duty(roster, peak.shift, day, minute) and belts_needed(periods, minute) == peak.belts
    }
  }

  peaks.map(peak => peak.shift) == roster.shifts.map(shift => shift.name)
    and is_never_short
    and uses_every_belt
}

// Whether this is the most belts that are open at once during the shift that starts on this date.
spec fn is_daily_peak(
  periods: [Period],
  roster: Roster,
  shift: Name,
  day: Day,
  count: Int,
) -> Bool {
  (every minute: Int {
    if is_on_duty(roster, shift, day, minute) { belts_needed(periods, minute) <= count }
  })
    and any minute: Int {
      is_on_duty(roster, shift, day, minute) and belts_needed(periods, minute) == count
    }
}

// A shift has one peak for each date on which it needs a belt, and none for any other.
spec fn has_daily_peaks(peaks: [ShiftPeak], periods: [Period], roster: Roster) -> Bool {
  every peak in peaks {
    every day: Day, count: Int {
      occurrences(peak.by_date, day, count)
        == Int(count > 0 and is_daily_peak(periods, roster, peak.shift, day, count))
    }
  }
}

spec fn has_compact_patterns(timetable: Timetable) -> Bool {
  is_compact(timetable.periods)
    and is_compact(timetable.pieces)
    and (if timetable.belt_plan is some(placed) { is_compact(placed) })
    and (if timetable.unplaced is some(unplaced) { is_compact(unplaced) })
    and (if timetable.missed_belts is some(missed) { is_compact(missed) })
    and every peak in timetable.peaks { is_compact(peak.by_date) }
}

// Whether one of the flight's departures needs a belt at this minute, even on an ordinary date.
spec fn is_loading(season: Season, flight: Name, minute: Int) -> Bool {
  any day: Day {
    amended(season.schedules, season.exceptions, flight, day) is some(departure)
      and any kind in season.kinds {
        kind.name == departure.kind
          and kind.closes_before
            < belt_periods.local_minute(day, departure) - minute
            <= kind.opens_before
      }
  }
}

spec fn has_staffed_belt(pieces: [Repeating<Piece>], flight: Name, minute: Int) -> Bool {
  any pattern in pieces {
    any day: Day {
      pattern.dates.has(day) and covers(pattern.value, day, flight, minute)
    }
  }
}
