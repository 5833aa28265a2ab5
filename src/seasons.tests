// Generates whole seasons, and compares each one's timetable with the model's.
import time
import ./belts { Kind }
import ./calendar { Pattern, Time, Weekdays }
import ./flights { Cancellation, Change, Exception, Schedule }
import ./model { expect_model }
import ./shifts { Shift }
import ./timetable { Season }

// There are few flights, dates and times, so that they often meet.
type Flight = a | b | c
type Aircraft = narrow | wide
type DayIndex = Int where 0 <= it <= 15
type HalfHour = Int where 0 <= it < 48
type DayShift = Int where -1 <= it <= 1
type Lead = Int where 1 <= it <= 1600
type Action = add | cancel | retime | swap_aircraft

data Span { one: DayIndex, other: DayIndex, flags: [Bool; 7] }

data Message {
  flight: Flight,
  span: Span,
  aircraft: Aircraft,
  half_hour: HalfHour,
  day_shift: DayShift,
}

data Leads { closes: Lead, usual: Lead, peak: Lead }

type Few<T> = List<T> where it.size <= 6

// The dates run over a leap day.
fn date_at(index: Int) -> time.Date {
  time.Date.of(2028, 2, 21)?.plus_days(index) else panic("that's a date")
}

fn Span.pattern(self) -> Pattern {
  Pattern {
    first: date_at(min(@one, @other)).day_number(),
    last: date_at(max(@one, @other)).day_number(),
    weekdays: Weekdays { flags: @flags },
  }
}

fn Message.departs(self) -> Time { Time { minutes: @half_hour * 30 + @day_shift * 1440 } }

fn Message.schedule(self) -> Schedule {
  Schedule {
    flight: @flight.name,
    dates: @span.pattern(),
    kind: @aircraft.name,
    departs: @departs(),
  }
}

fn Message.exception(self, action: Action) -> Exception {
  match action {
    :add => :add(@schedule())
    :cancel => :cancel(Cancellation { flight: @flight.name, dates: @span.pattern() })
    :retime => :change(Change { flight: @flight.name, dates: @span.pattern(), departs: @departs() })
    :swap_aircraft =>
      :change(Change { flight: @flight.name, dates: @span.pattern(), kind: @aircraft.name })
  }
}

test "a season's timetable matches the model's" (
  schedules: Few<Message>,
  exceptions: Few<(Action, Message)>,
  leads: [Leads; 2],
  peak_spans: Few<Span>,
  first_shift: HalfHour,
  other_shifts: Few<HalfHour>,
) {
  season = Season {
    schedules: schedules.map(message => message.schedule()),
    exceptions: exceptions.map(((action, message)) => message.exception(action)),
    kinds: Aircraft.all.map(aircraft => {
      lead = leads[Int(aircraft)]
      Kind {
        name: aircraft.name,
        closes_before: lead.closes - 1,
        opens_before: lead.closes - 1 + lead.usual,
        peak_opens_before: lead.closes - 2 + lead.usual + lead.peak,
      }
    }),
    peak_dates: peak_spans.map(span => span.pattern()),
    shifts: Set.of([first_shift] + other_shifts)
      .keys()
      .map(half_hour => Shift { name: "s{half_hour}", starts: Time { minutes: half_hour * 30 } }),
  }

  expect_model(season)
}
