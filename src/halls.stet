// The baggage hall: its belts, and what each of them may be used for. Its dates are local.
import ./belt_periods { Kind, Period }
import ./calendar { Day, Pattern, minutes_per_day }
import ./flights { Exception, Flights, Name, Schedule, amended }

// The least time between two periods on one belt.
pub type ClearMinutes = Int where 0 <= it <= 240

// Without `kinds`, a belt serves them all.
pub data Belt { name: Name, kinds: List<Name>? = none, closed: List<Pattern> = [] }

// The belts are listed as they stand, side by side.
pub data Hall { clear_minutes: ClearMinutes = 0, belts: List<Belt> }

pub type Problem =
  | no_belts
  | repeated_belt(belt: Name)
  | no_kinds(belt: Name)
  | unlisted_kind(belt: Name, kind: Name)
  | unknown_belt(flight: Name, belt: Name)
  | no_hall(flight: Name, belt: Name)

pub Problem is Shown {
  fn text(self) -> Text {
    match self {
      :no_belts => "the hall has to have at least one belt"
      :repeated_belt(belt) => "the belt {belt} is listed twice"
      :no_kinds(belt) =>
        "the belt {belt} has empty `kinds`: list some, or leave it out to serve all"
      :unlisted_kind(belt, kind) =>
        "the belt {belt} serves the kind {kind}, which isn't in the season's `kinds`"
      :unknown_belt(flight, belt) => "{flight} is given the belt {belt}, which isn't in the hall"
      :no_hall(flight, belt) => "{flight} is given the belt {belt}, but the season has no hall"
    }
  }
}

pub spec fn has_distinct_belts(hall: Hall) -> Bool {
  every i, belt in hall.belts {
    every j in 0..i { hall.belts[j].name != belt.name }
  }
}

pub spec fn is_hall(hall: Hall, kinds: [Kind]) -> Bool {
  not hall.belts.is_empty() and has_distinct_belts(hall) and every belt in hall.belts {
    if belt.kinds is some(served) {
      not served.is_empty() and every name in served { kinds.any(kind => kind.name == name) }
    }
  }
}

pub fn check(hall: Hall, kinds: [Kind]) {
  claim succeeds == is_hall(hall, kinds)

  if hall.belts.is_empty() { fail Problem.no_belts }
  for i, belt in hall.belts {
    if hall.belts[..i].any(earlier => earlier.name == belt.name) {
      fail Problem.repeated_belt(belt.name)
    }

    served = belt.kinds else continue
    if served.is_empty() { fail Problem.no_kinds(belt.name) }
    for name in served {
      if not kinds.any(kind => kind.name == name) { fail Problem.unlisted_kind(belt.name, name) }
    }
  }
}

pub spec fn has_belt(hall: Hall?, name: Name) -> Bool {
  hall is some(given) and any belt in given.belts { belt.name == name }
}

// Each `belt` that a schedule, an addition or a change gives is one of the hall's.
pub spec fn has_named_belts(hall: Hall?, schedules: [Schedule], exceptions: [Exception]) -> Bool {
  (every schedule in schedules {
    if schedule.belt is some(name) { has_belt(hall, name) }
  })
    and every exception in exceptions {
      match exception {
        :add(added) => if added.belt is some(name) { has_belt(hall, name) }
        :change(change) => if change.belt is some(name) { has_belt(hall, name) }
        :cancel(_) => true
      }
    }
}

pub proof fn named_belts_are_in_hall(hall: Hall, schedules: [Schedule], exceptions: [Exception]) {
  require has_named_belts(hall, schedules, exceptions)

  claim every flight: Name, day: Day {
    if amended(schedules, exceptions, flight, day)?.belt is some(name) { has_belt(hall, name) }
  }

  if not exceptions.is_empty() {
    named_belts_are_in_hall(hall, schedules, exceptions[..exceptions.size - 1])
  } else if not schedules.is_empty() {
    named_belts_are_in_hall(hall, schedules[..schedules.size - 1], exceptions)
  }
}

pub fn check_named_belts(hall: Hall?, schedules: [Schedule], exceptions: [Exception]) {
  claim succeeds == has_named_belts(hall, schedules, exceptions)

  for schedule in schedules {
    if schedule.belt is some(name) { check_has_belt(hall, schedule.flight, name) }
  }

  for exception in exceptions {
    if exception.belt() is some(name) { check_has_belt(hall, exception.flight(), name) }
  }
}

fn check_has_belt(hall: Hall?, flight: Name, name: Name) {
  given = hall else fail Problem.no_hall(flight, name)
  if not given.belts.any(belt => belt.name == name) { fail Problem.unknown_belt(flight, name) }
}

// The position of the belt that's named for the period's departure.
pub fn named_belt(hall: Hall, departures: Flights, period: Period) -> Size? {
  spec named = departures.departure(period.flight, period.utc_day)?.belt

  claim (result is not none) == (named is some(name) and has_belt(hall, name))
  claim if result is some(first) { first < hall.belts.size and named == hall.belts[first].name }

  name = try departures.departure(period.flight, period.utc_day)?.belt
  hall.belts.find_where(belt => belt.name == name)
}

// Whether the belt serves the period's kind, and is closed on no date that has a minute of it.
pub spec fn suits(belt: Belt, period: Period) -> Bool {
  (if belt.kinds is some(served) { served.has(period.kind) }) and every dates in belt.closed {
    every day: Day {
      if dates.has(day) {
        period.closes <= day * 24 * 60 or (day + 1) * 24 * 60 <= period.opens
      }
    }
  }
}

pub fn accepts(belt: Belt, period: Period) -> Bool {
  claim result == suits(belt, period)

  if belt.kinds is some(served) and not served.has(period.kind) { return false }
  for day in period.opens.floor_div(minutes_per_day)
      ..(period.closes - 1).floor_div(minutes_per_day) + 1 {
    if belt.closed.any(dates => dates.has(day)) { return false }
  }

  true
}
