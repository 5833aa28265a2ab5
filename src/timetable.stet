// The library's entry: `plan` turns a season's schedules into a timetable for the belts.
must only panic explicitly

part timetable_rules

import json { Json }
import ./belt_periods { Kind, Opening, Period }
import ./belt_plans { BeltOpening, has_no_double_booking, lists_bookings, times_missed }
import ./bookings { Bookings, is_settled }
import ./calendar { Day, Pattern, all_days, date }
import ./flights { Departure, Exception, Flights, Name, Schedule, amended }
import ./halls { Hall }
import ./peaks { ShiftPeak, is_peak, peak_of }
import ./placing
import ./repeats { Repeating, fold, is_compact, occurrences, times_listed }
import ./shifts {
  Load, Piece, Roster, Shift, belts_needed, covers, is_on_duty, is_piece_of, times_cut,
}

// The schedules and exceptions are the airlines', in UTC. The rest is the planner's, in local time.
pub data Season is Json {
  schedules: List<Schedule>,
  exceptions: List<Exception> = [],
  kinds: List<Kind>,
  peak_dates: List<Pattern> = [],
  shifts: List<Shift>,
  hall: Hall? = none,
}

// All in local time. `repeats.expand` lists any of these patterns date by date.
pub data Timetable is Json {
  periods: List<Repeating<Opening>>,  // Whole periods, by flight and then by date.
  pieces: List<Repeating<Piece>>,     // Cut at shifts, by start of shift, flight and date.
  peaks: List<ShiftPeak>,             // One for each shift, in the season's order.

  // A season with no hall has none of these.
  belt_plan: List<Repeating<BeltOpening>>? = none,  // By belt, opening time, flight and date.
  unplaced: List<Repeating<Opening>>? = none,       // Those with no belt, ordered like `periods`.

  // The periods whose named belt isn't their first, each with the named one, and ordered like
  // `belt_plan`. It's none, and never empty, if there are no such periods.
  missed_belts: List<Repeating<BeltOpening>>? = none,
}

// A pattern with no date in it, such as one whose ends are swapped.
pub data EmptyDates { dates: Pattern }

pub EmptyDates is Shown {
  fn text(self) -> Text {
    "there's no date from {date(@dates.first)} to {date(@dates.last)} on days {@dates.weekdays}"
  }
}

pub fn plan(season: Season) -> Timetable {
  claim never panics
  claim terminates
  claim succeeds == can_be_planned(season)
  claim if succeeds {
    any periods: List<Period>, roster: Roster {
      roster.shifts == season.shifts
        and has_one_period_per_departure(season, periods)
        and lists_periods(result.periods, periods)
        and lists_pieces(result.pieces, periods, roster)
        and has_season_peaks(result.peaks, periods, roster)
        and has_daily_peaks(result.peaks, periods, roster)
    }
  }

  claim if succeeds {
    if season.hall is some(hall) {
      any departures: Flights, periods: List<Period>, booked: Bookings {
        booked.hall == hall
          and departures.come_from(season.schedules, season.exceptions)
          and has_one_period_per_departure(season, periods)
          and lists_belts(result.belt_plan, result.unplaced, periods, booked)
          and leaves_out_none_that_fits(periods, booked)
          and lists_missed_belts(result.missed_belts, periods, departures, booked)
      }
    } else {
      result.belt_plan is none and result.unplaced is none and result.missed_belts is none
    }
  }

  claim if succeeds and season.hall is some(hall) and result.belt_plan is some(placed) {
    has_no_double_booking(placed, hall)
  }

  claim if succeeds and result.missed_belts is some(missed) { not missed.is_empty() }
  claim if succeeds { has_compact_patterns(result) }

  // No departure is left without a staffed belt at any minute of its usual loading time.
  claim if succeeds {
    every flight: Name, minute: Int {
      if is_loading(season, flight, minute) { has_staffed_belt(result.pieces, flight, minute) }
    }
  }

  // No belt stays open for more than two days.
  claim if succeeds {
    every pattern in result.periods {
      pattern.value.closes.minutes - pattern.value.opens.minutes <= 2 * 24 * 60
    }
  }

  // An overlong range or belt time is never worked through.
  claim if not flights.has_no_long_range(season.schedules, season.exceptions)
      or not belt_periods.has_no_long_belt_time(season.kinds) {
    Flights.new never called and belt_periods.periods_of never called
  }

  check_dates(season)
  flights.check_each(season.schedules, season.exceptions)
  belt_periods.check_opening_times(season.kinds)
  roster = Roster(season.shifts)
  if season.hall is some(hall) { halls.check(hall, season.kinds) }
  halls.check_named_belts(season.hall, season.schedules, season.exceptions)

  departures = Flights(season.schedules, season.exceptions)
  periods = belt_periods.periods_of(departures, season.kinds, season.peak_dates)
  prove has_one_period_per_departure(season, periods)
  prove every period in periods {
    periods.count_of(period) > 0 and period.closes - period.opens <= 2880
  }

  ShiftTables { pieces, peaks } = shift_tables(periods, roster)
  HallTables { belt_plan, unplaced, missed_belts } = hall_tables(season, departures, periods)
  Timetable { periods: fold_periods(periods), pieces, peaks, belt_plan, unplaced, missed_belts }
}

// Reading JSON refuses these sooner, but a season may be built in code.
fn check_dates(season: Season) {
  claim succeeds == has_no_empty_dates(season)

  for schedule in season.schedules { check_not_empty(schedule.dates) }
  for exception in season.exceptions { check_not_empty(exception.dates()) }
  for dates in season.peak_dates { check_not_empty(dates) }
  if season.hall is some(hall) {
    for belt in hall.belts {
      for dates in belt.closed { check_not_empty(dates) }
    }
  }
}

fn check_not_empty(dates: Pattern) {
  claim succeeds == has_a_date(dates)

  if dates.is_empty() { fail EmptyDates { dates } }
}

// The periods cut at shifts, and each shift's peaks.
data ShiftTables { pieces: List<Repeating<Piece>>, peaks: List<ShiftPeak> }

fn shift_tables(periods: [Period], roster: Roster) -> ShiftTables {
  claim lists_pieces(result.pieces, periods, roster)
  claim has_season_peaks(result.peaks, periods, roster)
  claim has_daily_peaks(result.peaks, periods, roster)
  claim is_compact(result.pieces) and every peak in result.peaks { is_compact(peak.by_date) }
  claim every period in periods {
    every minute in period.opens..period.closes {
      has_staffed_belt(result.pieces, period.flight, minute)
    }
  }

  // So what `Roster.cut` claims of belt minutes holds of the timetable's pieces too.
  claim every day: Day, piece: Piece {
    occurrences(result.pieces, day, piece) == times_cut(roster.cut(periods), day, piece)
  }

  loads = roster.cut(periods)
  prove every shift: Name, day: Day, count: Int {
    if count > 0 {
      is_peak(loads, shift, day, count) == is_daily_peak(periods, roster, shift, day, count)
    }
  }

  peaks = roster.shifts.map(shift => peak_of(loads, shift.name))
  ShiftTables { pieces: fold_pieces(loads, roster), peaks }
}

fn fold_pieces(take loads: List<Load>, roster: Roster) -> List<Repeating<Piece>> {
  proved require every load in loads { roster.shifts.any(shift => shift.name == load.value.shift) }

  claim every day: Day, piece: Piece {
    occurrences(result, day, piece) == times_cut(old loads, day, piece)
  }

  claim every load in old loads { occurrences(result, load.day, load.value) > 0 }
  claim is_compact(result)

  starts = Map.of_pairs(roster.shifts.map(shift => (shift.name, shift.starts.minutes)))
  patterns = fold(shifts.dated_pieces(loads))
  prove every it in patterns { times_cut(old loads, it.dates.first, it.value) > 0 }

  // So the sort below always finds a piece's shift.
  prove every it in patterns { starts.has(it.value.shift) }

  patterns.sorted_by(it => {
    shift_start = starts.get(it.value.shift) else panic("a piece's shift is on the roster")
    (shift_start, it.value.flight[..], it.dates.first, it.value.opens.minutes)
  })
}

// The last three fields of a Timetable.
data HallTables {
  belt_plan: List<Repeating<BeltOpening>>? = none,
  unplaced: List<Repeating<Opening>>? = none,
  missed_belts: List<Repeating<BeltOpening>>? = none,
}

fn hall_tables(season: Season, departures: Flights, periods: [Period]) -> HallTables {
  proved require can_be_planned(season), has_one_period_per_departure(season, periods)
  proved require departures.come_from(season.schedules, season.exceptions)
  proved require every period: Period { periods.count_of(period) <= 1 }

  claim if season.hall is some(hall) {
    any booked: Bookings {
      booked.hall == hall
        and lists_belts(result.belt_plan, result.unplaced, periods, booked)
        and leaves_out_none_that_fits(periods, booked)
        and lists_missed_belts(result.missed_belts, periods, departures, booked)
    }
  } else {
    result == HallTables {}
  }

  claim if season.hall is some(hall) and result.belt_plan is some(placed) {
    has_no_double_booking(placed, hall) and is_compact(placed)
  }

  claim if result.unplaced is some(unplaced) { is_compact(unplaced) }
  claim if result.missed_belts is some(missed) { is_compact(missed) and not missed.is_empty() }

  hall = season.hall else return HallTables {}
  booked = placing.place(hall, season.schedules, season.exceptions, season.kinds, season.peak_dates)
  proof periods_are_the_departures(season, periods)
  proof halls.named_belts_are_in_hall(hall, season.schedules, season.exceptions)
  missed = belt_plans.missed_belts(periods, departures, booked)
  HallTables {
    belt_plan: belt_plans.belt_plan(periods, booked),
    unplaced: fold_periods(periods.filter(period => not booked.first_belts.has(period))),
    missed_belts: if missed.is_empty() { none } else { missed },
  }
}

fn fold_periods(periods: [Period]) -> List<Repeating<Opening>> {
  claim lists_periods(result, periods)
  claim is_compact(result)
  claim every pattern in result {
    any period in periods { period.dated().value == pattern.value }
  } by {
    prove occurrences(result, pattern.dates.first, pattern.value) > 0
  }

  fold(periods.map(period => period.dated()))
    .sorted_by(it => (it.value.flight[..], it.dates.first, it.value.opens.minutes))
}
