// Compares whole seasons with a slow model that follows SPEC.md a date and a minute at a time. The
// model uses the standard library's calendar, and none of the planner's functions.
import time
import ./belts { Kind }
import ./calendar { Pattern, Time, Weekdays }
import ./flights { Cancellation, Change, Exception, Schedule }
import ./repeats { Repeating }
import ./shifts { Shift }
import ./timetable { Season, plan }

// There are few flights, dates and times, so that they often meet.
type Flight = a | b | c
type Aircraft = narrow | wide
type DayIndex = Int where 0 <= it <= 15
type HalfHour = Int where 0 <= it < 48
type DayShift = Int where -1 <= it <= 1
type Lead = Int where 1 <= it <= 1600
type Action = add | cancel | retime | swap_aircraft

data Span { one: DayIndex, other: DayIndex, flags: [Bool; 7] }

data Message {
  flight: Flight,
  span: Span,
  aircraft: Aircraft,
  half_hour: HalfHour,
  day_shift: DayShift,
}

data Leads { closes: Lead, usual: Lead, peak: Lead }

type Few<T> = List<T> where it.size <= 6

// The dates run over a leap day.
fn date_at(index: Int) -> time.Date {
  time.Date.of(2028, 2, 21)?.plus_days(index) else panic("that's a date")
}

fn Span.pattern(self) -> Pattern {
  Pattern {
    first: date_at(min(@one, @other)).day_number(),
    last: date_at(max(@one, @other)).day_number(),
    weekdays: Weekdays { flags: @flags },
  }
}

fn dates_of(pattern: Pattern) -> List<time.Date> {
  time.Date.from_day_number(pattern.first)
    .through(time.Date.from_day_number(pattern.last))
    .filter(date => pattern.weekdays.flags[date.weekday() - 1])
}

fn Message.departs(self) -> Time { Time { minutes: @half_hour * 30 + @day_shift * 1440 } }

fn Message.schedule(self) -> Schedule {
  Schedule {
    flight: @flight.name,
    dates: @span.pattern(),
    kind: @aircraft.name,
    departs: @departs(),
  }
}

fn Message.exception(self, action: Action) -> Exception {
  match action {
    :add => :add(@schedule())
    :cancel => :cancel(Cancellation { flight: @flight.name, dates: @span.pattern() })
    :retime => :change(Change { flight: @flight.name, dates: @span.pattern(), departs: @departs() })
    :swap_aircraft =>
      :change(Change { flight: @flight.name, dates: @span.pattern(), kind: @aircraft.name })
  }
}

data Flown { flight: Flight, date: time.Date, aircraft: Aircraft, minutes: Int }

// Returns false, and changes nothing, if the message should be refused.
fn receive(edit flown: List<Flown>, action: Action, message: Message) -> Bool {
  dates = dates_of(message.span.pattern())
  is_flown = flown.any(it => it.flight == message.flight and dates.has(it.date))
  if is_flown == (action is :add) { return false }

  minutes = message.departs().minutes
  var next = List<Flown>()
  for it in flown {
    if it.flight != message.flight or not dates.has(it.date) {
      next.push(it)
    } else if action is :retime {
      next.push(Flown { ..it, minutes })
    } else if action is :swap_aircraft {
      next.push(Flown { ..it, aircraft: message.aircraft })
    }
  }

  if action is :add {
    for date in dates {
      next.push(Flown { flight: message.flight, date, aircraft: message.aircraft, minutes })
    }
  }

  flown = next
  true
}

// Local times are kept as the Moments at which a UTC clock would show them.
data Belt { flight: Text, opens: Moment, closes: Moment }

fn model_belt(season: Season, flown: Flown) -> Belt {
  kind = season.kinds[Int(flown.aircraft)]
  departs = flown.date.start_of_day() + 1m * flown.minutes + 4h
  is_peak = season.peak_dates.any(pattern => dates_of(pattern).has(time.date(departs)))
  lead = if is_peak { kind.peak_opens_before else kind.opens_before } else { kind.opens_before }
  Belt {
    flight: flown.flight.name,
    opens: departs - 1m * lead,
    closes: departs - 1m * kind.closes_before,
  }
}

fn line(date: time.Date, label: Str, opens: Moment, closes: Moment) -> Text {
  "{date} {label} {(opens - date.start_of_day()).seconds() / 60} {(closes - date.start_of_day()).seconds() / 60}"
}

fn lines<T>(patterns: [Repeating<T>], describe: fn(T) -> Text) -> List<Text> {
  patterns.flat_map(it => dates_of(it.dates).map(date => "{date} {describe(it.value)}")).sorted()
}

fn expect_model(season: Season, flown: [Flown]) {
  timetable = plan(season)
  open = flown.map(it => model_belt(season, it))
  expect lines(timetable.periods, it => "{it.flight} {it.opens.minutes} {it.closes.minutes}")
    == open.map(it => line(time.date(it.opens), it.flight, it.opens, it.closes)).sorted()

  var pieces = List<Text>()
  for index, shift in season.shifts {
    var peaks = List<Text>(), season_peak = 0
    for date in date_at(-6).through(date_at(18)) {
      starts = date.start_of_day() + 1m * shift.starts.minutes
      var ends = starts + 30m
      while not season.shifts.any(
        it => time.time_of_day(ends).ms_since_midnight() == it.starts.minutes * 60_000
      ) {
        ends += 30m
      }

      var peak = 0
      for belt in open {
        opens = max(belt.opens, starts)
        closes = min(belt.closes, ends)
        if opens >= closes { continue }
        pieces.push(line(date, "{shift.name} {belt.flight}", opens, closes))
        peak = max(peak, open.count(it => it.opens <= opens < it.closes))
      }

      if peak > 0 { peaks.push("{date} {peak}") }
      season_peak = max(season_peak, peak)
    }

    expect timetable.peaks[index].belts == season_peak
    expect lines(timetable.peaks[index].by_date, belts => "{belts}") == peaks
  }

  expect lines(
    timetable.pieces,
    it => "{it.shift} {it.flight} {it.opens.minutes} {it.closes.minutes}",
  ) == pieces.sorted()
}

test "a season's timetable matches the model's" (
  schedules: Few<Message>,
  exceptions: Few<(Action, Message)>,
  leads: [Leads; 2],
  peak_spans: Few<Span>,
  first_shift: HalfHour,
  other_shifts: Few<HalfHour>,
) {
  var season = Season {
    schedules: [],
    kinds: Aircraft.all.map(aircraft => {
      lead = leads[Int(aircraft)]
      Kind {
        name: aircraft.name,
        closes_before: lead.closes - 1,
        opens_before: lead.closes - 1 + lead.usual,
        peak_opens_before: lead.closes - 2 + lead.usual + lead.peak,
      }
    }),
    peak_dates: peak_spans.map(span => span.pattern()),
    shifts: Set.of([first_shift] + other_shifts)
      .keys()
      .map(half_hour => Shift { name: "s{half_hour}", starts: Time { minutes: half_hour * 30 } }),
  }

  // A message that's refused is then left out, so that every run ends with a timetable to compare.
  var flown = List<Flown>()
  for message in schedules {
    season.schedules.push(message.schedule())
    if not receive(edit flown, :add, message) {
      expect plan(season) fails flights.Problem.flies_twice(_, _)
      season.schedules.pop()
    }
  }

  for (action, message) in exceptions {
    season.exceptions.push(message.exception(action))
    if not receive(edit flown, action, message) {
      if action is :add {
        expect plan(season) fails flights.Problem.flies_twice(_, _)
      } else {
        expect plan(season) fails flights.Problem.no_departure(_, _)
      }

      season.exceptions.pop()
    }
  }

  expect_model(season, flown)
}
