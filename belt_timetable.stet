// The library as other projects see it. `plan` turns a Season of flights, in UTC, into a Timetable
// for the baggage belts, in local time. Each type is described where it's declared, in src/.
pub module

import time
import ./src/belt_periods
import ./src/belt_plans
import ./src/calendar
import ./src/flights
import ./src/halls
import ./src/peaks
import ./src/repeats
import ./src/shifts
import ./src/timetable

// Dates and times.
pub type Day = calendar.Day
pub type Offset = calendar.Offset
pub type Time = calendar.Time
pub type Weekdays = calendar.Weekdays
pub type Pattern = calendar.Pattern
pub type WrittenPattern = calendar.WrittenPattern

// A season and its parts.
pub type Season = timetable.Season
pub type Name = flights.Name
pub type DepartureTime = flights.DepartureTime
pub type Schedule = flights.Schedule
pub type Exception = flights.Exception
pub type Cancellation = flights.Cancellation
pub type Change = flights.Change
pub type MinutesBefore = belt_periods.MinutesBefore
pub type BeltCount = belt_periods.BeltCount
pub type Kind = belt_periods.Kind
pub type StartTime = shifts.StartTime
pub type Shift = shifts.Shift
pub type ClearMinutes = halls.ClearMinutes
pub type Belt = halls.Belt
pub type Hall = halls.Hall

// A timetable and its parts.
pub type Timetable = timetable.Timetable
pub type Repeating<T> = repeats.Repeating<T>
pub type Dated<T> = repeats.Dated<T>
pub type Opening = belt_periods.Opening
pub type Piece = shifts.Piece
pub type ShiftPeak = peaks.ShiftPeak
pub type BeltOpening = belt_plans.BeltOpening

// Why a season is refused.
pub type EmptyDates = timetable.EmptyDates
pub type ShiftProblem = shifts.Problem
pub type FlightProblem = flights.Problem
pub type BeltProblem = belt_periods.Problem
pub type HallProblem = halls.Problem

// Returns the season's belt periods, whole and cut at shifts, and each shift's peaks. If it has a
// hall, the timetable also says which belts each departure takes.
pub fn plan(season: Season) -> Timetable
    fails EmptyDates | ShiftProblem | FlightProblem | BeltProblem | HallProblem {
  timetable.plan(season)
}

// Lists each pattern's value on each of its dates, one pattern after another.
pub fn expand<T: Key + Copy>(patterns: [Repeating<T>]) -> List<Dated<T>> {
  repeats.expand(patterns)
}

pub fn date(day: Day) -> time.Date { calendar.date(day) }
