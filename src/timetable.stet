// The library's entry: `plan` turns a season's schedules into a timetable for the belts.
must only panic explicitly

import json { Json }
import ./belts { Kind, Opening, Period }
import ./calendar { Day, Pattern }
import ./flights { Exception, Flights, Name, Schedule }
import ./peaks { ShiftPeak, is_peak, peak_of }
import ./repeats { Repeating, fold, occurrences, times_listed }
import ./shifts { Piece, Roster, Shift, belts_needed, is_on_duty }

// The schedules and exceptions are the airlines', in UTC. The rest is the planner's, in local time.
pub data Season is Json {
  schedules: List<Schedule>,
  exceptions: List<Exception> = [],
  kinds: List<Kind>,
  peak_dates: List<Pattern> = [],
  shifts: List<Shift>,
}

// All in local time. `repeats.expand` lists any of these patterns date by date.
pub data Timetable is Json {
  periods: List<Repeating<Opening>>,  // Whole periods, by flight and then by date.
  pieces: List<Repeating<Piece>>,     // Cut at shifts, by start of shift, flight and date.
  peaks: List<ShiftPeak>,             // One for each shift, in the season's order.
}

pub fn plan(season: Season) -> Timetable {
  roster = Roster(season.shifts)
  departures = Flights(season.schedules, season.exceptions)
  summarize(belts.periods_of(departures, season.kinds, season.peak_dates), roster)
}

// Whether this is the most belts that are open at once during the shift that starts on this date.
spec fn is_daily_peak(
  periods: [Period],
  roster: Roster,
  shift: Name,
  day: Day,
  count: Int,
) -> Bool {
  (every minute: Int {
    if is_on_duty(roster, shift, day, minute) { belts_needed(periods, minute) <= count }
  })
    and any minute: Int {
      is_on_duty(roster, shift, day, minute) and belts_needed(periods, minute) == count
    }
}

// A shift has one peak for each date on which it needs a belt, and none for any other.
spec fn has_daily_peaks(timetable: Timetable, periods: [Period], roster: Roster) -> Bool {
  every peak in timetable.peaks {
    every day: Day, count: Int {
      occurrences(peak.by_date, day, count)
        == Int(count > 0 and is_daily_peak(periods, roster, peak.shift, day, count))
    }
  }
}

fn summarize(periods: [Period], roster: Roster) -> Timetable {
  claim every day: Day, opening: Opening {
    occurrences(result.periods, day, opening)
      == times_listed(periods.map(period => period.dated()), day, opening)
  }

  claim every day: Day, piece: Piece {
    occurrences(result.pieces, day, piece) == times_listed(roster.cut(periods), day, piece)
  }

  claim result.peaks.map(peak => peak.shift) == roster.shifts.map(shift => shift.name)

  // A shift that's given its peak is never short of a belt.
  claim every peak in result.peaks {
    every day: Day, minute: Int {
      if is_on_duty(roster, peak.shift, day, minute) { belts_needed(periods, minute) <= peak.belts }
    }
  }

  // Nor is it given one that it never uses.
  claim every peak in result.peaks {
    peak.belts == 0 or any day: Day, minute: Int {
      is_on_duty(roster, peak.shift, day, minute) and belts_needed(periods, minute) == peak.belts
    }
  }

  claim has_daily_peaks(result, periods, roster)

  pieces = roster.cut(periods)
  prove every shift: Name, day: Day, count: Int {
    if count > 0 {
      is_peak(pieces, shift, day, count) == is_daily_peak(periods, roster, shift, day, count)
    }
  }

  starts = Map.of_pairs(roster.shifts.map(shift => (shift.name, shift.starts.minutes)))
  Timetable {
    periods: fold(periods.map(period => period.dated()))
      .sorted_by(it => (it.value.flight[..], it.dates.first, it.value.opens.minutes)),
    pieces: fold(pieces).sorted_by(it => {
      shift_start = starts.get(it.value.shift) else panic("a piece's shift is on the roster")
      (shift_start, it.value.flight[..], it.dates.first, it.value.opens.minutes)
    }),
    peaks: roster.shifts.map(shift => peak_of(pieces, shift.name)),
  }
}
