// Generates whole seasons, and compares each one's timetable with the model's.
import random { Rng }
import time
import ./belt_periods { BeltCount, Kind }
import ./calendar { Day, Pattern, Time, Weekdays }
import ./flights { Cancellation, Change, Exception, Flights, Name, Schedule }
import ./halls { Belt, Hall }
import ./model { expect_model }
import ./samples { on }
import ./shifts { Shift }
import ./timetable { Season, plan }

// There are few flights, dates and times, so that they often meet.
type Flight = a | b | c
type Aircraft = narrow | wide
type DayIndex = Int where 0 <= it <= 15
type HalfHour = Int where 0 <= it < 48
type DayShift = Int where -1 <= it <= 1
type Lead = Int where 1 <= it <= 1600
type Action = add | cancel | change_time | change_kind | change_nothing

data Span { one: DayIndex, other: DayIndex, flags: [Bool; 7] }

data Message {
  flight: Flight,
  span: Span,
  aircraft: Aircraft,
  half_hour: HalfHour,
  day_shift: DayShift,
}

data Leads { closes: Lead, usual: Lead, peak: Lead }

type Few<T> = List<T> where it.size <= 6

// The dates run over a leap day.
fn date_at(index: Int) -> time.Date {
  time.Date.of(2028, 2, 21)?.plus_days(index) else panic("that's a date")
}

fn Span.pattern(self) -> Pattern {
  Pattern {
    first: date_at(min(@one, @other)).day_number(),
    last: date_at(max(@one, @other)).day_number(),
    weekdays: Weekdays { flags: @flags },
  }
}

fn Message.departs(self) -> Time { Time { minutes: @half_hour * 30 + @day_shift * 1440 } }

fn Message.schedule(self) -> Schedule {
  Schedule {
    flight: @flight.name,
    dates: @span.pattern(),
    kind: @aircraft.name,
    departs: @departs(),
  }
}

fn Message.exception(self, action: Action) -> Exception {
  match action {
    :add => :add(@schedule())
    :cancel => :cancel(Cancellation { flight: @flight.name, dates: @span.pattern() })
    :change_time =>
      :change(Change { flight: @flight.name, dates: @span.pattern(), departs: @departs() })
    :change_kind =>
      :change(Change { flight: @flight.name, dates: @span.pattern(), kind: @aircraft.name })
    :change_nothing => :change(Change { flight: @flight.name, dates: @span.pattern() })
  }
}

test "a short, crowded season matches the model's" (
  schedules: Few<Message>,
  exceptions: Few<(Action, Message)>,
  leads: [Leads; 2],
  belt_counts: [BeltCount; 2],
  peak_spans: Few<Span>,
  first_shift: HalfHour,
  other_shifts: Few<HalfHour>,
) {
  season = Season {
    schedules: schedules.map(message => message.schedule()),
    exceptions: exceptions.map(((action, message)) => message.exception(action)),
    kinds: Aircraft.all.map(aircraft => {
      lead = leads[Int(aircraft)]
      Kind {
        name: aircraft.name,
        closes_before: lead.closes - 1,
        opens_before: lead.closes - 1 + lead.usual,
        peak_opens_before: lead.closes - 2 + lead.usual + lead.peak,
        belts: belt_counts[Int(aircraft)],
      }
    }),
    peak_dates: peak_spans.map(span => span.pattern()),
    shifts: Set.of([first_shift] + other_shifts)
      .keys()
      .map(half_hour => Shift { name: "s{half_hour}", starts: Time { minutes: half_hour * 30 } }),
  }

  expect_model(season)
}

const season_days = 31 * 7

// Draws the parts of a season that begins on `first`.
type Drafter { rng: Rng, first: Day, days: Int = season_days }

fn Drafter.one_of<T: Copy>(edit self, items: [T]) -> T { items[@rng.below(items.size)] }

// Half of these are within a minute of the hour, so that belts, shifts and midnights often meet or
// just miss.
fn Drafter.minutes(edit self, hours: Int) -> Int {
  if @rng.chance(0.5) { return @rng.below(hours * 60) }
  @rng.below(hours) * 60 + @one_of([0, 1, 59])
}

fn Drafter.departs(edit self) -> Time {
  // Local midnight is at 20:00 UTC.
  around_midnight = [19 * 60 + 59, 20 * 60, 23 * 60 + 59, 0]
  minute = if @rng.chance(0.3) { @one_of(around_midnight) } else { @minutes(24) }
  Time { minutes: minute + @one_of([-1440, 0, 0, 0, 1440]) }
}

fn Drafter.dates(edit self, lengths: [Int]) -> Pattern {
  length = @one_of(lengths)
  first = @first + @rng.below(@days - length + 1)
  var flags = [true; 7]
  if @rng.chance(0.6) {
    for edit flag in flags { flag = @rng.chance(0.5) }
  }

  Pattern { first, last: first + length - 1, weekdays: Weekdays { flags } }
}

const flight_names: List<Text> = ["EK1", "EK001", "ek1", "EY12", "FZ15", "G9401"]
const kind_names: List<Text> = ["wide", "narrow", "regional"]

fn Drafter.schedule(edit self, lengths: [Int]) -> Schedule {
  Schedule {
    flight: @one_of(flight_names),
    dates: @dates(lengths),
    kind: @one_of(kind_names),
    departs: @departs(),
  }
}

fn Drafter.exception(edit self) -> Exception {
  Schedule { flight, dates, kind, departs, belt: _ } = @schedule([1, 1, 8, 30, 100])
  match @rng.below(5) {
    0 => :add(Schedule { flight, dates, kind, departs })
    1 => :cancel(Cancellation { flight, dates })
    2 => :change(Change { flight, dates, kind })
    3 => :change(Change { flight, dates, departs })
    else => :change(Change { flight, dates, kind, departs })
  }
}

fn Drafter.kind(edit self, name: Text) -> Kind {
  closes_before = @minutes(1)
  opens_before = closes_before + max(@minutes(6), 1)
  Kind {
    name,
    opens_before,
    peak_opens_before: if @rng.chance(0.7) { opens_before + @minutes(3) } else { none },
    closes_before,
    belts: @one_of([1, 1, 2, 3]),
  }
}

// The names count down, so that their order isn't the hall's.
fn Drafter.belt(edit self, position: Int, closures: [Int]) -> Belt {
  Belt {
    name: "B{12 - position}",
    kinds: if @rng.chance(0.3) { List.filled_by(2, _ => @one_of(kind_names)) } else { none },
    closed: List.filled_by(@rng.below(3), _ => @dates(closures)),
  }
}

fn Drafter.hall(edit self, closures: [Int]) -> Hall {
  Hall {
    clear_minutes: @one_of([0, 1, 15, 60, 240]),
    belts: List.filled_by(@one_of([1, 2, 3, 4, 7]), position => @belt(position, closures)),
  }
}

fn full_season(first: Day, seed: Int) -> Season {
  var drafter = Drafter { rng: random.new(seed), first }
  shift_count = drafter.one_of([1, 2, 3, 4, 8])
  starts = Set.of(List.filled_by(shift_count, _ => drafter.minutes(24)))
  Season {
    schedules: List.filled_by(8, _ => drafter.schedule([season_days, season_days, 90, 30])),
    exceptions: List.filled_by(20, _ => drafter.exception()),
    kinds: kind_names.map(name => drafter.kind(name)),
    peak_dates: List.filled_by(3, _ => drafter.dates([1, 10, 60])),
    shifts: starts.map(minutes => Shift { name: "s{minutes}", starts: Time { minutes } }),
    hall: if drafter.rng.chance(0.8) { drafter.hall([1, 10, 60]) } else { none },
  }
}

test "a 31-week season, with times to the minute, matches the model's" (seed: Int) {
  // The second runs over a new year and a leap day, and the third over day 0.
  first = ["2027-03-28", "2027-10-31", "1969-10-26"][seed.floor_mod(3)]
  expect_model(full_season(on(first), seed))
}

test "a season with ranges at and just over the limit matches the model's" (seed: Int) {
  var season = full_season(on("2027-03-28"), seed), rng = random.new(seed)
  for edit schedule in season.schedules {
    if rng.chance(0.2) {
      schedule.dates.last = schedule.dates.first + 730 + rng.below(2)
    }
  }

  for edit exception in season.exceptions {
    if not rng.chance(0.2) { continue }
    last = exception.dates().first + 730 + rng.below(2)
    match edit exception {
      :add(schedule) => schedule.dates.last = last
      :cancel(cancellation) => cancellation.dates.last = last
      :change(change) => change.dates.last = last
    }
  }

  expect_model(season)
}

// Twelve flights compete for the hall over two weeks. Times are on the quarter hour, so that gaps
// are often just the clearing time, and a flight's own periods may meet.
fn crowded_hall(seed: Int) -> Season {
  var drafter = Drafter { rng: random.new(seed), first: on("1969-12-25"), days: 14 }
  var season = Season {
    schedules: List.filled_by(12, number => drafter.crowding(number, [7, 14])),
    kinds: kind_names.map(name => {
      opens_before = drafter.one_of([60, 180, 300, 1425, 1440, 2820])
      Kind {
        name,
        opens_before,
        peak_opens_before: opens_before + 60,
        belts: drafter.one_of([1, 1, 2, 3]),
      }
    }),
    peak_dates: [drafter.dates([1, 7])],
    shifts: [Shift { name: "day", starts: Time { minutes: 360 } }],
    hall: drafter.hall([1, 3]),
  }

  var corrections = List<Exception>()
  for _ in 0..30 {
    Schedule { flight, dates, kind, departs, belt: _ } =
      drafter.crowding(drafter.rng.below(12), [1, 3, 14])
    season.exceptions.push(match drafter.rng.below(6) {
      0 => :add(Schedule { flight, dates, kind, departs })
      1 => :cancel(Cancellation { flight, dates })
      2 => :change(Change { flight, dates, kind })
      3 => {
        corrections.push(:change(Change { flight, dates, kind }))
        :change(Change { flight, dates, kind: "unlisted" })
      }
      else => :change(Change { flight, dates, departs })
    })
  }

  season.exceptions.append(corrections)
  season
}

fn Drafter.crowding(edit self, number: Int, lengths: [Int]) -> Schedule {
  departs = Time { minutes: @rng.below(96) * 15 + @one_of([-1440, 0, 0, 1440]) }
  Schedule { flight: "F{number}", dates: @dates(lengths), kind: @one_of(kind_names), departs }
}

test "a crowded hall matches the model's" (seed: Int) { expect_model(crowded_hall(seed)) }

// Names a belt in about half of the schedules, additions and changes, whether or not they fit
// there. Some are named by a further change that gives nothing else.
pub fn with_named_belts(take season: Season, seed: Int) -> Season {
  belt_names = season.hall?.belts.map(belt => belt.name) else return season
  var rng = random.new(seed)
  for edit schedule in season.schedules {
    if rng.chance(0.5) { schedule.belt = rng.choice(belt_names) }
  }

  var exceptions = List<Exception>()
  for exception in season.exceptions {
    belt: Name? = if rng.chance(0.5) { rng.choice(belt_names) } else { none }
    match exception {
      :add(schedule) => exceptions.push(:add(Schedule { ..schedule, belt }))
      :cancel(_) => exceptions.push(exception)
      :change(change) if belt is not none and rng.chance(0.5) => exceptions += [
        exception,
        :change(Change { flight: change.flight, dates: change.dates, belt }),
      ]
      :change(change) => exceptions.push(:change(Change { ..change, belt }))
    }
  }

  season.exceptions = exceptions
  season
}

test "a crowded hall with named belts matches the model's" (seed: Int) {
  expect_model(with_named_belts(crowded_hall(seed), seed))
}

test "a 31-week season with named belts matches the model's" (seed: Int) {
  expect_model(with_named_belts(full_season(on("2027-03-28"), seed), seed))
}

test "naming belts changes no period, piece or peak" (seed: Int) {
  season = valid_season(seed)
  (named, unnamed) = (plan(with_named_belts(season, seed)), plan(season))
  expect named.periods == unnamed.periods
  expect named.pieces == unnamed.pieces
  expect named.peaks == unnamed.peaks
}

// A full-length season, without the parts that the command would refuse.
pub fn valid_season(seed: Int) -> Season {
  var season = full_season(on("2027-10-31"), seed), accepted = Flights([], [])
  season.schedules.retain(schedule => apply_if_valid(edit accepted, :add(schedule)))
  season.exceptions.retain(exception => apply_if_valid(edit accepted, exception))
  season.peak_dates.retain(dates => not dates.is_empty())
  if edit season.hall is some(hall) {
    for edit belt in hall.belts { belt.closed.retain(dates => not dates.is_empty()) }
  }

  season
}

fn apply_if_valid(edit accepted: Flights, exception: Exception) -> Bool {
  if exception is :add(schedule) and schedule.dates.is_empty() { return false }
  accepted.apply(exception) catch _ { return false }
  true
}
