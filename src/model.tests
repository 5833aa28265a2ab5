// A slow model that follows SPEC.md a date and a minute at a time. It uses the standard library's
// calendar, and none of the planner's functions.
import time
import ./belt_periods { Kind }
import ./belt_plans { BeltOpening }
import ./calendar { Pattern }
import ./flights { Change, Exception, Problem }
import ./halls { Hall }
import ./repeats { Repeating }
import ./shifts { Shift }
import ./timetable { EmptyDates, Season, Timetable, plan }

fn dates_of(pattern: Pattern) -> List<time.Date> {
  time.Date.from_day_number(pattern.first)
    .through(time.Date.from_day_number(pattern.last))
    .filter(date => pattern.weekdays.flags[date.weekday() - 1])
}

data Flown { flight: Text, date: time.Date, kind: Text, minutes: Int, belt: Text? }

fn subject(message: Exception) -> (Text, Pattern) {
  match message {
    :add(schedule) => (schedule.flight, schedule.dates)
    :cancel(cancellation) => (cancellation.flight, cancellation.dates)
    :change(change) => (change.flight, change.dates)
  }
}

// Returns the reason, and changes nothing, if the message should be refused.
fn receive(edit flown: List<Flown>, message: Exception) -> Problem? {
  (flight, pattern) = subject(message)
  dates = Set.of(dates_of(pattern))
  first_flown =
    flown.filter(it => it.flight == flight and dates.has(it.date)).map(it => it.date).min()
  if first_flown is some(date) and message is :add(_) {
    return Problem.flies_twice(flight, date.day_number())
  }

  if first_flown is none and message is not :add(_) { return Problem.no_departure(flight, pattern) }

  if message is :change(change)
      and change.departs is some(departs)
      and "{departs}".size == "hh:mm".size {
    far = flown
      .filter(it => it.flight == flight and dates.has(it.date))
      .filter(it => 1m * (departs.minutes - it.minutes).abs() > 12h)
    if far.map(it => it.date).min() is some(date) {
      return Problem.unclear_day(flight, date.day_number())
    }
  }

  match message {
    :add(schedule) => for date in dates {
      flown.push(Flown {
        flight,
        date,
        kind: schedule.kind,
        minutes: schedule.departs.minutes,
        belt: schedule.belt,
      })
    }
    :cancel(_) => flown.retain(it => it.flight != flight or not dates.has(it.date))
    :change(change) => for edit it in flown {
      if it.flight != flight or not dates.has(it.date) { continue }
      if change.kind is some(kind) { it.kind = kind }
      if change.departs is some(departs) { it.minutes = departs.minutes }
      if change.belt is some(belt) { it.belt = belt }
    }
  }

  none
}

// Local times are kept as the Moments at which a UTC clock would show them.
data ModelPeriod { flight: Text, belts: Int, opens: Moment, closes: Moment }

fn model_period(season: Season, flown: Flown) -> ModelPeriod {
  kind = season.kinds.first_where(it => it.name == flown.kind) else panic("the kind is listed")
  departs = flown.date.start_of_day() + 1m * flown.minutes + 4h
  is_peak = season.peak_dates.any(pattern => dates_of(pattern).has(time.date(departs)))
  lead = if is_peak { kind.peak_opens_before else kind.opens_before } else { kind.opens_before }
  ModelPeriod {
    flight: flown.flight,
    belts: kind.belts,
    opens: departs - 1m * lead,
    closes: departs - 1m * kind.closes_before,
  }
}

fn line(date: time.Date, label: Str, opens: Moment, closes: Moment) -> Text {
  "{date} {label} {(opens - date.start_of_day()).seconds() / 60} {(closes - date.start_of_day()).seconds() / 60}"
}

fn lines<T>(patterns: [Repeating<T>], describe: fn(T) -> Text) -> List<Text> {
  patterns.flat_map(it => dates_of(it.dates).map(date => "{date} {describe(it.value)}")).sorted()
}

fn shift_length(season: Season, shift: Shift) -> Duration {
  var minutes = 1
  while not season.shifts.any(it => it.starts.minutes == (shift.starts.minutes + minutes) % 1440) {
    minutes += 1
  }

  1m * minutes
}

fn expect_order(season: Season, timetable: Timetable) {
  starts = Map.of(season.shifts, shift => (shift.name, shift.starts.minutes))
  expect timetable.periods.map(it => (it.value.flight, it.dates.first)).is_sorted()
  expect timetable.pieces
    .map(it => (starts[it.value.shift], it.value.flight, it.dates.first))
    .is_sorted()
  expect timetable.peaks.map(peak => peak.shift) == season.shifts.map(shift => shift.name)
}

// A departure and the positions in the hall of the belts that it holds.
data Held { flown: Flown, period: ModelPeriod, first: Int, last: Int }

fn held_from(season: Season, flown: Flown, first: Int) -> Held {
  period = model_period(season, flown)
  Held { flown, period, first, last: first + period.belts - 1 }
}

type ModelHall { season: Season, hall: Hall, closed: List<Set<time.Date>>, held: List<Held> = [] }

fn ModelHall.is_clear_of(self, next: Held, others: [Held]) -> Bool {
  clearing = 1m * @hall.clear_minutes
  not others.any(
    it => max(it.first, next.first) <= min(it.last, next.last)
      and max(it.period.opens, next.period.opens)
        < min(it.period.closes, next.period.closes) + clearing
  )
}

fn ModelHall.fits(self, next: Held) -> Bool {
  for position in next.first..=next.last {
    belt = @hall.belts.get(position) else return false
    if belt.kinds is some(kinds) and not kinds.has(next.flown.kind) { return false }
    for date in time.date(next.period.opens).through(time.date(next.period.closes - 1m)) {
      if @closed[position].has(date) { return false }
    }
  }

  @is_clear_of(next, @held)
}

fn ModelHall.place(edit self, take group: List<Flown>) {
  loop {
    var best = List<Held>()
    for first in 0..@hall.belts.size {
      var taken = List<Held>()
      for flown in group {
        next = held_from(@season, flown, first)
        if @fits(next) and @is_clear_of(next, taken) { taken.push(next) }
      }

      if taken.size > best.size { best = taken }
    }

    if best.is_empty() { return }
    group.retain(flown => not best.any(it => it.flown == flown))
    @held.append(best)
  }
}

// Returns the departures that have no named belt, or don't fit on it.
fn ModelHall.try_named(edit self, group: [Flown]) -> List<Flown> {
  var missed = List<Flown>()
  for flown in group {
    named = @hall.belts
      .find_where(belt => belt.name == flown.belt)
      .map(first => held_from(@season, flown, first))
    if named is some(next) and @fits(next) { @held.push(next) } else { missed.push(flown) }
  }

  missed
}

// The message's departures that can hold a belt, in date order.
fn ModelHall.group_of(self, message: Exception, flown: [Flown]) -> List<Flown> {
  (flight, pattern) = subject(message)
  dates = Set.of(dates_of(pattern))
  flown
    .filter(it => it.flight == flight and dates.has(it.date))
    .filter(it => @season.kinds.any(kind => kind.name == it.kind))
    .sorted_by(it => it.date)
}

// `flown` is what the message has left.
fn ModelHall.follow(edit self, message: Exception, flown: [Flown]) {
  (flight, pattern) = subject(message)
  dates = Set.of(dates_of(pattern))
  freed = @held.filter(it => it.flown.flight == flight and dates.has(it.flown.date))
  @held.retain(it => it.flown.flight != flight or not dates.has(it.flown.date))

  missed = @try_named(@group_of(message, flown))
  var group = List<Flown>()
  for departure in missed {
    again = freed
      .first_where(it => it.flown.date == departure.date)
      .map(it => held_from(@season, departure, it.first))
    if again is some(kept) and @fits(kept) { @held.push(kept) } else { group.push(departure) }
  }

  @place(group)
}

// Tries every departure that has no belt, on every belt.
fn ModelHall.try_again(edit self, flown: [Flown]) {
  with_belts = Set.of(@held.map(it => (it.flown.flight, it.flown.date)))
  without = flown
    .filter(it => not with_belts.has((it.flight, it.date)))
    .filter(it => @season.kinds.any(kind => kind.name == it.kind))
    .map(it => (model_period(@season, it).opens, it))
  for (_, departure) in without.sorted_by(((opens, it)) => (opens, it.flight[..], it.date)) {
    @place(@try_named([departure]))
  }
}

// The hall once all of the season's messages have come.
fn model_hall(season: Season, hall: Hall) -> ModelHall {
  closed = hall.belts.map(belt => Set.of(belt.closed.flat_map(it => dates_of(it))))
  var model = ModelHall { season, hall, closed }, flown = List<Flown>()
  for schedule in season.schedules { expect receive(edit flown, :add(schedule)) is none }

  var groups = List<List<Flown>>()
  for schedule in season.schedules.filter(it => it.belt is not none)
      + season.schedules.filter(it => it.belt is none) {
    groups.push(model.try_named(model.group_of(:add(schedule), flown)))
  }

  for group in groups { model.place(group) }
  for message in season.exceptions {
    expect receive(edit flown, message) is none
    model.follow(message, flown)
    model.try_again(flown)
  }

  model
}

fn period_line(label: Str, period: ModelPeriod) -> Text {
  line(time.date(period.opens), label, period.opens, period.closes)
}

fn belt_line(row: BeltOpening) -> Text {
  "{row.belt} {row.flight} {row.opens.minutes} {row.closes.minutes}"
}

fn expect_order_by_belt(patterns: [Repeating<BeltOpening>], hall: Hall) {
  expect patterns
    .map(it => {
      position = hall.belts.find_where(belt => belt.name == it.value.belt) else panic("it's a belt")
      (position, it.value.opens.minutes, it.value.flight, it.dates.first, it.value.closes.minutes)
    })
    .is_sorted()
}

fn expect_belt_plan(timetable: Timetable, model: ModelHall) {
  placed = timetable.belt_plan else panic("a hall has a belt plan")
  expect lines(placed, belt_line)
    == model.held
      .flat_map(
        it => model.hall.belts[it.first..it.last + 1].map(
          belt => period_line("{belt.name} {it.flown.flight}", it.period)
        )
      )
      .sorted()

  expect_order_by_belt(placed, model.hall)
}

fn expect_unplaced(timetable: Timetable, model: ModelHall, flown: [Flown]) {
  unplaced = timetable.unplaced else panic("a hall has a list of what it can't take")
  with_belts = Set.of(model.held.map(it => (it.flown.flight, it.flown.date)))
  without = flown.filter(it => not with_belts.has((it.flight, it.date)))
  expect lines(unplaced, it => "{it.flight} {it.opens.minutes} {it.closes.minutes}")
    == without.map(it => period_line(it.flight, model_period(model.season, it))).sorted()

  expect unplaced.map(it => (it.value.flight, it.dates.first, it.value.opens.minutes)).is_sorted()
}

fn expect_missed_belts(timetable: Timetable, model: ModelHall, flown: [Flown]) {
  first_belts =
    Map.of(model.held, it => ((it.flown.flight, it.flown.date), model.hall.belts[it.first].name))
  elsewhere = flown.filter_map(it => {
    named = try it.belt
    if first_belts.get((it.flight, it.date)) == named { return none }
    period_line("{named} {it.flight}", model_period(model.season, it))
  })

  missed = timetable.missed_belts else []
  expect lines(missed, belt_line) == elsewhere.sorted()
  expect (timetable.missed_belts is none) == elsewhere.is_empty()
  expect_order_by_belt(missed, model.hall)
}

fn expect_timetable(season: Season, flown: [Flown]) {
  timetable = plan(season)
  expect_order(season, timetable)
  if season.hall is some(hall) {
    model = model_hall(season, hall)
    expect_belt_plan(timetable, model)
    expect_unplaced(timetable, model, flown)
    expect_missed_belts(timetable, model, flown)
  } else {
    expect timetable.belt_plan is none and timetable.unplaced is none
    expect timetable.missed_belts is none
  }

  open = flown.map(it => model_period(season, it))
  expect lines(timetable.periods, it => "{it.flight} {it.opens.minutes} {it.closes.minutes}")
    == open.map(it => line(time.date(it.opens), it.flight, it.opens, it.closes)).sorted()

  // A shift lasts at most a day, so it starts no earlier than the day before a period that it
  // meets.
  shift_dates =
    Set.of(open.flat_map(it => time.date(it.opens - 24h).through(time.date(it.closes)).list()))

  var pieces = List<Text>()
  for index, shift in season.shifts {
    length = shift_length(season, shift)
    var peaks = List<Text>(), season_peak = 0
    for date in shift_dates {
      starts = date.start_of_day() + 1m * shift.starts.minutes
      ends = starts + length
      var peak = 0
      for period in open {
        opens = max(period.opens, starts)
        closes = min(period.closes, ends)
        if opens >= closes { continue }
        pieces.push(line(date, "{shift.name} {period.flight}", opens, closes))
        peak = max(peak, open.filter(it => it.opens <= opens < it.closes).sum(it => it.belts))
      }

      if peak > 0 { peaks.push("{date} {peak}") }
      season_peak = max(season_peak, peak)
    }

    expect timetable.peaks[index].belts == season_peak
    expect lines(timetable.peaks[index].by_date, belts => "{belts}") == peaks.sorted()
  }

  expect lines(
    timetable.pieces,
    it => "{it.shift} {it.flight} {it.opens.minutes} {it.closes.minutes}",
  ) == pieces.sorted()
}

fn flight_problem(season: Season) -> Problem? {
  _ = plan(season) catch Problem(problem) { return problem }
  none
}

// Sends the draft's schedules and exceptions one at a time. One that's refused is then left out, so
// that every draft ends with a timetable to compare.
fn expect_messages(draft: Season) {
  var season = Season { ..draft, schedules: [], exceptions: [] }, flown = List<Flown>()
  var problems = List<Problem>()
  for schedule in draft.schedules {
    season.schedules.push(schedule)
    if receive(edit flown, :add(schedule)) is some(problem) {
      expect flight_problem(season) == problem
      problems.push(problem)
      season.schedules.pop()
    }
  }

  for exception in draft.exceptions {
    season.exceptions.push(exception)
    if receive(edit flown, exception) is some(problem) {
      expect flight_problem(season) == problem
      problems.push(problem)
      season.exceptions.pop()
    }
  }

  expect flight_problem(draft) == problems.first()
  expect_timetable(season, flown)
}

// Returns what's wrong with a message, whatever the others say.
fn slip_in(message: Exception) -> Problem? {
  (flight, pattern) = subject(message)
  spanned = dates_of(Pattern { first: pattern.first, last: pattern.last })
  if message is :add(_) and spanned.size > 731 { return Problem.range_too_long(flight, pattern) }
  if message == :change(Change { flight, dates: pattern }) {
    return Problem.empty_change(flight, pattern)
  }

  none
}

fn within_limit(kind: Kind) -> Kind {
  Kind {
    ..kind,
    opens_before: min(kind.opens_before, 2880),
    peak_opens_before: kind.peak_opens_before.map(minutes => min(minutes, 2880)),
  }
}

// A kind whose belt opens too early is refused, and is then given the longest time that's allowed.
fn expect_kinds(draft: Season) {
  if draft.kinds.first_where(it => it != within_limit(it)) is some(kind) {
    expect plan(draft) fails belt_periods.Problem.opens_too_early(kind.name)
  }

  expect_messages(Season { ..draft, kinds: draft.kinds.map(it => within_limit(it)) })
}

// A slip is refused before any message is applied, and is then left out.
fn expect_slips(draft: Season) {
  slips = draft.schedules.filter_map(it => slip_in(:add(it)))
    + draft.exceptions.filter_map(it => slip_in(it))
  if slips.first() is some(slip) { expect flight_problem(draft) == slip }

  expect_kinds(Season {
    ..draft,
    schedules: draft.schedules.filter(it => slip_in(:add(it)) is none),
    exceptions: draft.exceptions.filter(it => slip_in(it) is none),
  })
}

// Dates that include no date are refused before any other mistake, and are then left out too.
pub fn expect_model(draft: Season) {
  patterns = draft.schedules.map(it => it.dates)
    + draft.exceptions.map(it => subject(it).1)
    + draft.peak_dates
    + (draft.hall?.belts.flat_map(it => it.closed) else [])
  if patterns.first_where(it => dates_of(it).is_empty()) is some(empty) {
    expect plan(draft) fails EmptyDates { dates: empty }
  }

  var hall = draft.hall
  if edit hall is some(given) {
    for edit belt in given.belts { belt.closed.retain(it => not dates_of(it).is_empty()) }
  }

  expect_slips(Season {
    ..draft,
    hall,
    schedules: draft.schedules.filter(it => not dates_of(it.dates).is_empty()),
    exceptions: draft.exceptions.filter(it => not dates_of(subject(it).1).is_empty()),
    peak_dates: draft.peak_dates.filter(it => not dates_of(it).is_empty()),
  })
}
