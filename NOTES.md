# Notes

## Rules that must always hold

1. Expanding the patterns gives back exactly the dated belt periods, one for each departure: none
   lost, added or doubled.
2. A belt opens and closes at the right local time before its flight, earlier on a peak date. If
   that moves it across midnight, its weekdays and its date range move with it.
3. Exceptions apply in order, and each changes only the flight and the dates that it names. A belt
   that it frees may go to another departure, but it never moves one or takes belts from one.
4. Cutting at shifts neither loses nor adds a belt minute for any flight, and gives each minute to
   the shift that's on duty.
5. No shift ever needs more belts than its peak, and at some minute it needs that many. A departure
   counts for as many belts as its kind takes, with or without a hall.
6. A season with any of these slips is refused at once, and is never planned in part. All but the
   first apply to a season built in code too.
   - Dates with `"to": null`, or with `days` and no `to`, even for one weekday.
   - A schedule or an `add` that spans more than 731 dates, counting both ends, whatever its weekdays
     and whatever is canceled later.
   - An `opens_before` or a `peak_opens_before` of more than 2880 minutes, even in an unused kind.
   - A `change` with none of `departs`, `kind` and `belt`. A null counts as left out.
   - A `change` whose `departs` has no `+1` or `-1`, and is over 12 hours from the time that any
     departure it names has by then, whatever follows.
   - A `belt` that isn't one of the hall's, or in a season with no hall, whatever is canceled later.
7. No belt of the hall has two departures closer than the clearing time, a kind that it doesn't
   serve, or a departure while it's closed.
8. Expanding "Belt plan" and "Without a belt" gives every period exactly once: on all the neighboring
   belts that it needs, or without a belt if it fits nowhere in the finished plan.
9. Each departure with a named belt has it as its first belt, or is listed once in "Not on the named
   belt", and never both. Naming a belt changes no period, piece or peak.

## Other rules

### Reading a season

- A season with any mistake is refused whole, with the first mistake found. An unknown JSON field is
  a mistake.
- A null `hall`, or a belt's null `kinds`, counts as left out. `kinds` may name a kind twice, and
  closed dates may overlap.
- `23:30+1` is the next day, but `23:30+01` is refused, since that's how a time zone is written.
- Weekdays are a list, as in `137`, or all seven places, as in `1.3...7`, with dots or spaces for the
  gaps. Ticks, as in `1111111` or `..1....`, and ranges, as in `1..5`, are refused.
- Names are compared exactly, so EK1 isn't EK001, nor the same letters in another alphabet. One that
  begins or ends with a space is refused. So is one with a control character, a no-break space or an
  invisible character, such as a direction mark or a joiner, anywhere in it.
- A belt is open for at least a minute, and a peak date never makes it open later.
- An exception names the UTC date that a departure is listed under, even for one at `00:15+1`. It
  passes over dates that have no departure, so a `change` never adds one. A `change` may give what
  the departure already has.

### Placing departures

- The departures of one schedule or exception are placed in the order of the UTC dates that they're
  listed under, even where `+1` or `-1` makes them leave in another order.
- Every schedule's named belt is tried before any departure that missed its own is given another, so
  one clash doesn't cost a third flight its named belt. A departure that's on another belt stays
  there when its named one is freed, until a `change` names that departure.
- A departure that loses its belts to an unlisted kind, or to a period outside the calendar, has no
  former belt when a later `change` mends it. It still has its named belt.
- A kind that no belt serves, or that takes more belts than the hall has, is no mistake. Its
  departures are without a belt.

### The tables

- For the peaks, each departure has its belts to itself, and they're free again in the minute that
  they close, whatever the clearing time. A departure that's without a belt still counts.
- A shift's rows in "Peak belts by date" aren't sorted by date, and their order can depend on that of
  the schedules.
- Two patterns for the same period have overlapping ranges only if that saves a pattern, or if the
  period occurs twice on one date.
