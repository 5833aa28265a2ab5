// What the airlines send: schedules and their exceptions. Every date and time here is in UTC.
import json { Json }
import unicode
import ./calendar { Day, Pattern, Time, date, minutes_per_day }

// Names are compared exactly, so a stray space or an invisible character would make a second flight
// that looks like the first.
pub type Name = Text
  where not it.is_empty() and it == unicode.trim(it),
    "can't be blank, or begin or end with a space",
    is_visible(it), "can't have an invisible character, or any space but the ordinary one"

fn is_visible(text: Str) -> Bool {
  text.chars.all(char => unicode.is_printable(char) and not unicode.is_default_ignorable(char))
}

// A delay may cross midnight and keep its date. A larger suffix, as in 21:30+4, is most likely
// meant as a time zone.
pub type DepartureTime = Time
  where -minutes_per_day <= it.minutes < 2 * minutes_per_day,
    "must be in UTC, and at most a day from its date"

// `belt` is the first belt that the planner last named for it, whether or not it fits there.
pub data Departure { kind: Name, departs: DepartureTime, belt: Name? = none }

// `belt` is the first belt that the planner wants for these departures.
pub data Schedule {
  flight: Name,
  dates: Pattern,
  kind: Name,
  departs: DepartureTime,
  belt: Name? = none,
}

pub data Cancellation { flight: Name, dates: Pattern }

// What's left out stays as it was.
pub data Change {
  flight: Name,
  dates: Pattern,
  kind: Name? = none,
  departs: DepartureTime? = none,
  belt: Name? = none,
}

pub type Exception = cancel(Cancellation) | change(Change) | add(Schedule)

pub Exception is Json { tag = :member("action") }

pub fn Exception.flight(self) -> Name {
  match self {
    :cancel(cancellation) => cancellation.flight
    :change(change) => change.flight
    :add(schedule) => schedule.flight
  }
}

pub fn Exception.dates(self) -> Pattern {
  match self {
    :cancel(cancellation) => cancellation.dates
    :change(change) => change.dates
    :add(schedule) => schedule.dates
  }
}

pub fn Exception.belt(self) -> Name? {
  match self {
    :cancel(_) => none
    :change(change) => change.belt
    :add(schedule) => schedule.belt
  }
}

// Two years with a leap day. A longer range is most likely a mistyped year.
const max_schedule_dates = 731

// A new time that's further than this from the old one has most likely lost its +1 or -1.
const max_unmarked_hours = 12

pub type Problem =
  | flies_twice(flight: Name, day: Day)
  | no_departure(flight: Name, dates: Pattern)
  | range_too_long(flight: Name, dates: Pattern)
  | empty_change(flight: Name, dates: Pattern)
  | unclear_day(flight: Name, day: Day)

pub Problem is Shown {
  fn text(self) -> Text {
    match self {
      :flies_twice(flight, day) => "{flight} is scheduled twice on {date(day)} (UTC)"
      :no_departure(flight, dates) =>
        "an exception names {flight} from {date(dates.first)} to {date(dates.last)} (UTC) on days "
          + "{dates.weekdays}, but it has no departure then"
      :range_too_long(flight, dates) =>
        "{flight} is scheduled from {date(dates.first)} to {date(dates.last)} (UTC), but a range "
          + "may span at most {max_schedule_dates} dates"
      :empty_change(flight, dates) =>
        "the change of {flight} from {date(dates.first)} to {date(dates.last)} (UTC) on days "
          + "{dates.weekdays} needs `departs`, `kind` or `belt`"
      :unclear_day(flight, day) =>
        "a change moves {flight} on {date(day)} (UTC) by over {max_unmarked_hours} hours: put `+1` "
          + "or `-1` after `departs` for the next or the previous day, or else send a `cancel` and "
          + "an `add`"
    }
  }
}

// No schedule or addition spans more than 731 dates, counting both ends.
pub spec fn has_no_long_range(schedules: [Schedule], exceptions: [Exception]) -> Bool {
  (every schedule in schedules { schedule.dates.last <= schedule.dates.first + 730 })
    and every exception in exceptions {
      if exception is :add(added) { added.dates.last <= added.dates.first + 730 }
    }
}

// Each change gives a time, a kind or a belt, though it may be one that the departure already has.
pub spec fn has_no_empty_change(exceptions: [Exception]) -> Bool {
  every exception in exceptions {
    if exception is :change(change) {
      change.departs is not none or change.kind is not none or change.belt is not none
    }
  }
}

// Refuses the slips that show in a schedule or an exception alone, without expanding any dates.
pub fn check_each(schedules: [Schedule], exceptions: [Exception]) {
  claim succeeds == (has_no_long_range(schedules, exceptions) and has_no_empty_change(exceptions))

  for schedule in schedules { check_range(schedule) }
  for exception in exceptions {
    match exception {
      :add(schedule) => check_range(schedule)
      :change(change) => check_gives_something(change)
      :cancel(_) => {}
    }
  }
}

fn check_range(schedule: Schedule) {
  if schedule.dates.last - schedule.dates.first + 1 > max_schedule_dates {
    fail Problem.range_too_long(schedule.flight, schedule.dates)
  }
}

// A change with nothing in it has most likely lost its new time.
fn check_gives_something(change: Change) {
  if change.departs is none and change.kind is none and change.belt is none {
    fail Problem.empty_change(change.flight, change.dates)
  }
}

// Every flight's departures. A flight has at most one for each date.
pub type Flights { pub readonly by_name: Map<Name, Map<Day, Departure>> = Map() }

pub fn Flights.departure(self, flight: Str, day: Day) -> Departure? {
  (try @by_name.get(flight)).get(day)
}

// Whether this is the exception's flight, and one of its dates.
pub spec fn applies_to(exception: Exception, flight: Name, day: Day) -> Bool {
  match exception {
    :cancel(cancellation) => cancellation.flight == flight and cancellation.dates.has(day)
    :change(change) => change.flight == flight and change.dates.has(day)
    :add(schedule) => schedule.flight == flight and schedule.dates.has(day)
  }
}

// Whether these are the departures that the schedules give, once the exceptions have applied.
pub spec fn Flights.come_from(self, schedules: [Schedule], exceptions: [Exception]) -> Bool {
  every flight: Name, day: Day {
    @departure(flight, day) == amended(schedules, exceptions, flight, day)
  }
}

// Expands the schedules, and then applies the exceptions in order.
pub fn Flights.new(schedules: [Schedule], exceptions: [Exception]) -> Flights {
  claim succeeds == is_consistent(schedules, exceptions)
  claim if succeeds { result.come_from(schedules, exceptions) }

  // Where no exception applies, the schedules alone decide.
  claim if succeeds {
    every flight: Name, day: Day {
      if every exception in exceptions { not applies_to(exception, flight, day) } {
        result.departure(flight, day) == scheduled(schedules, flight, day)
      }
    }
  }

  // A canceled departure stays canceled, unless a later exception adds it again.
  claim if succeeds {
    every flight: Name, day: Day {
      every i, exception in exceptions {
        if exception is :cancel(_) and applies_to(exception, flight, day) {
          result.departure(flight, day) is none or any later in exceptions[i + 1..] {
            later is :add(_) and applies_to(later, flight, day)
          }
        }
      }
    }
  }

  var flights = Flights {}
  for done, schedule in schedules {
    invariant every flight: Name, day: Day {
      flights.departure(flight, day) == scheduled(schedules[..done], flight, day)
    }

    invariant every i in 0..done { is_accepted(schedules[..i], [], :add(schedules[i])) }

    flights.check_is_new(schedule)
    flights.add(schedule)
  }

  for done, exception in exceptions {
    invariant flights.come_from(schedules, exceptions[..done])
    invariant every i in 0..done { is_accepted(schedules, exceptions[..i], exceptions[i]) }

    flights.apply(exception)
  }

  flights
}

// The departures before any exception, for a season that `Flights.new` has already accepted.
pub fn Flights.as_scheduled(schedules: [Schedule]) -> Flights {
  claim result.come_from(schedules, [])

  var flights = Flights {}
  for done, schedule in schedules {
    invariant flights.come_from(schedules[..done], [])

    flights.add(schedule)
  }

  flights
}

pub spec fn scheduled(schedules: [Schedule], flight: Name, day: Day) -> Departure? {
  claim result is none or any schedule in schedules { applies_to(:add(schedule), flight, day) }

  last = schedules.last() else return none
  if last.flight == flight and last.dates.has(day) {
    Departure { kind: last.kind, departs: last.departs, belt: last.belt }
  } else {
    scheduled(schedules[..schedules.size - 1], flight, day)
  }
}

// The departure that's left once each exception has applied to what the earlier ones left.
pub spec fn amended(
  schedules: [Schedule],
  exceptions: [Exception],
  flight: Name,
  day: Day,
) -> Departure? {
  last = exceptions.last() else return scheduled(schedules, flight, day)
  before = amended(schedules, exceptions[..exceptions.size - 1], flight, day)
  if applies_to(last, flight, day) { outcome(last, before) } else { before }
}

// The exceptions as they'd be with no belt named, and so without the changes that give nothing
// else.
pub spec fn without_named_belts(exceptions: [Exception]) -> [Exception] {
  last = exceptions.last() else return []
  before = without_named_belts(exceptions[..exceptions.size - 1])
  match last {
    :cancel(_) => before + [last]
    :add(schedule) => before + [Exception.add(Schedule { ..schedule, belt: none })]
    :change(change) if change.departs is none and change.kind is none => before
    :change(change) => before + [Exception.change(Change { ..change, belt: none })]
  }
}

pub proof fn named_belts_change_no_departure(
  schedules: [Schedule],
  exceptions: [Exception],
  flight: Name,
  day: Day,
) {
  claim amended(schedules, exceptions, flight, day).map(it => Departure { ..it, belt: none })
    == amended(
      schedules.map(it => Schedule { ..it, belt: none }),
      without_named_belts(exceptions),
      flight,
      day,
    )

  if not exceptions.is_empty() {
    named_belts_change_no_departure(schedules, exceptions[..exceptions.size - 1], flight, day)
  } else if not schedules.is_empty() {
    named_belts_change_no_departure(schedules[..schedules.size - 1], exceptions, flight, day)
  }
}

// Whether each schedule and each exception is accepted after those before it.
pub spec fn is_consistent(schedules: [Schedule], exceptions: [Exception]) -> Bool {
  (every i, schedule in schedules { is_accepted(schedules[..i], [], :add(schedule)) })
    and every i, exception in exceptions { is_accepted(schedules, exceptions[..i], exception) }
}

// Whether it's a change to a time with no +1 or -1, over 12 hours from the departure's own.
pub spec fn is_unclear(exception: Exception, before: Departure?) -> Bool {
  exception is :change(change)
    and change.departs is some(departs)
    and before is some(was)
    and 0 <= departs.minutes < 24 * 60
    and not (-12 * 60 <= departs.minutes - was.departs.minutes <= 12 * 60)
}

// An addition may find no departure that's already there. Any other exception has to find one, and
// be clear about the day of each.
pub spec fn is_accepted(schedules: [Schedule], earlier: [Exception], next: Exception) -> Bool {
  finds_a_departure = any flight: Name, day: Day {
    applies_to(next, flight, day) and amended(schedules, earlier, flight, day) is not none
  }

  is_clear = every flight: Name, day: Day {
    if applies_to(next, flight, day) {
      not is_unclear(next, amended(schedules, earlier, flight, day))
    }
  }

  if next is :add(_) { not finds_a_departure } else { finds_a_departure and is_clear }
}

// Refuses the exception, or else amends the departures by it.
pub fn Flights.apply(edit self, exception: Exception) {
  spec finds_a_departure = any flight: Name, day: Day {
    applies_to(exception, flight, day) and (old self).departure(flight, day) is not none
  }

  spec is_clear = every flight: Name, day: Day {
    if applies_to(exception, flight, day) {
      not is_unclear(exception, (old self).departure(flight, day))
    }
  }

  claim succeeds
    == if exception is :add(_) { not finds_a_departure } else { finds_a_departure and is_clear }

  // A time with no +1 or -1 never puts a departure on one day if the next or the last is nearer.
  claim if succeeds and exception is :change(_) {
    every flight: Name, day: Day {
      if (old self).departure(flight, day) is some(was)
          and @departure(flight, day) is some(now)
          and 0 <= now.departs.minutes < 24 * 60 {
        moved = now.departs.minutes - was.departs.minutes
        moved.abs() <= min((moved + 24 * 60).abs(), (moved - 24 * 60).abs())
      }
    }
  }

  claim every flight: Name, day: Day {
    if not applies_to(exception, flight, day) {
      @departure(flight, day) == (old self).departure(flight, day)
    }
  }

  claim if succeeds {
    every flight: Name, day: Day {
      if applies_to(exception, flight, day) {
        @departure(flight, day) == outcome(exception, (old self).departure(flight, day))
      }
    }
  }

  match exception {
    :cancel(cancellation) => @check_departs(cancellation.flight, cancellation.dates)
    :change(change) => {
      @check_departs(change.flight, change.dates)
      check_day_is_clear(change, @by_name[change.flight])
    }
    :add(schedule) => @check_is_new(schedule)
  }

  @amend(exception)
}

// Does what the exception says, without asking whether it should be refused.
pub fn Flights.amend(edit self, exception: Exception) {
  claim every flight: Name, day: Day {
    was = (old self).departure(flight, day)
    @departure(flight, day)
      == if applies_to(exception, flight, day) { outcome(exception, was) } else { was }
  }

  match exception {
    :cancel(cancellation) => @cancel(cancellation)
    :change(change) => @change(change)
    :add(schedule) => @add(schedule)
  }
}

// What an exception leaves on a date that it applies to.
pub spec fn outcome(exception: Exception, before: Departure?) -> Departure? {
  match exception {
    :cancel(_) => none
    :add(schedule) => Departure {
      kind: schedule.kind,
      departs: schedule.departs,
      belt: schedule.belt,
    }
    :change(change) => {
      was = before else return none
      Departure {
        kind: change.kind else was.kind,
        departs: change.departs else was.departs,
        belt: change.belt else was.belt,
      }
    }
  }
}

fn Flights.add(edit self, schedule: Schedule) {
  claim every flight: Name, day: Day {
    @departure(flight, day)
      == if flight == schedule.flight and schedule.dates.has(day) {
        Departure { kind: schedule.kind, departs: schedule.departs, belt: schedule.belt }
      } else {
        (old self).departure(flight, day)
      }
  }

  days = schedule.dates.days()
  edit departures = @by_name.get_or_insert(schedule.flight, Map())
  added = Departure { kind: schedule.kind, departs: schedule.departs, belt: schedule.belt }
  for done, next in days {
    invariant every day: Day {
      departures.get(day)
        == if days[..done].has(day) { added } else { (old self).departure(schedule.flight, day) }
    }

    departures[next] = added
  }
}

fn Flights.cancel(edit self, cancellation: Cancellation) {
  edit departures = @by_name.get(cancellation.flight) else return
  departures.retain((day, _) => not cancellation.dates.has(day))
}

fn Flights.change(edit self, change: Change) {
  claim every flight: Name, day: Day {
    @departure(flight, day)
      == if flight == change.flight and change.dates.has(day) {
        outcome(:change(change), (old self).departure(flight, day))
      } else {
        (old self).departure(flight, day)
      }
  }

  edit departures = @by_name.get(change.flight) else return
  spec before = departures
  for day, edit departure in departures {
    if change.dates.has(day) {
      departure = Departure {
        kind: change.kind else departure.kind,
        departs: change.departs else departure.departs,
        belt: change.belt else departure.belt,
      }
    }
  }

  prove every day: Day {
    departures.get(day)
      == if change.dates.has(day) {
        outcome(:change(change), before.get(day))
      } else {
        before.get(day)
      }
  }
}

fn Flights.check_is_new(self, schedule: Schedule) {
  claim fails == any day: Day {
    schedule.dates.has(day) and @departure(schedule.flight, day) is not none
  }

  departures = @by_name.get(schedule.flight) else return
  if schedule.dates.days().first_where(day => departures.has(day)) is some(day) {
    fail Problem.flies_twice(schedule.flight, day)
  }
}

// An exception that matches nothing is most likely a local date or a misspelled flight.
fn Flights.check_departs(self, flight: Name, dates: Pattern) {
  if @by_name.get(flight) is some(departures) and departures.any((day, _) => dates.has(day)) {
    return
  }

  fail Problem.no_departure(flight, dates)
}

fn check_day_is_clear(change: Change, departures: Map<Day, Departure>) {
  claim fails == any day, departure in departures {
    change.dates.has(day) and is_unclear(:change(change), departure)
  }

  departs = change.departs else return
  if not (0 <= departs.minutes < minutes_per_day) { return }

  var earliest: Day? = none
  for day, was in departures {
    moved = (departs.minutes - was.departs.minutes).abs()
    if moved > max_unmarked_hours * 60 and change.dates.has(day) {
      earliest = min(day, earliest else day)
    }
  }

  if earliest is some(day) { fail Problem.unclear_day(change.flight, day) }
}
