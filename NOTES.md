# Notes

## Rules that must always hold

1. Expanding the patterns gives back exactly the dated belt periods, one for each departure: none
   lost, added or doubled.
2. A belt opens and closes at the right local time before its flight, earlier on a peak date. If
   that moves it across midnight, its weekdays and its date range move with it.
3. An exception changes only the flight and the dates that it names, though a belt that it frees may
   go to another. Exceptions apply in order.
4. Cutting at shifts neither loses nor adds a belt minute for any flight, and gives each minute to
   the shift that's on duty.
5. No shift ever needs more belts than its peak, and at some minute it needs that many. A departure
   counts for as many belts as its kind takes, with or without a hall.
6. A season with any of these slips is refused at once, and is never planned in part. All but the
   first apply to a season built in code too.
   - Dates with `"to": null`, or with `days` and no `to`, even for one weekday.
   - A schedule or an `add` that spans more than 731 dates, counting both ends, whatever its weekdays
     and whatever is canceled later.
   - An `opens_before` or a `peak_opens_before` of more than 2880 minutes, even in an unused kind.
   - A `change` with none of `departs`, `kind` and `belt`. A null counts as left out.
   - A `change` whose `departs` has no `+1` or `-1`, and is over 12 hours from the time that any
     departure it names has by then, whatever follows.
   - A `belt` that isn't one of the hall's, or in a season with no hall, whatever is canceled later.
7. No belt of the hall has two departures closer than the clearing time, a kind that it doesn't
   serve, or a departure while it's closed.
8. Expanding "Belt plan" and "Without a belt" gives every period exactly once: on all the neighboring
   belts that it needs, or without a belt.
9. An exception never moves, or takes belts from, a departure that it doesn't name.
10. Naming a belt changes no period, piece or peak.
11. In the finished plan, no departure is without a belt if it would fit somewhere.
12. Each departure with a named belt has it as its first belt, or is listed once in "Not on the named
    belt", and never both.

## Other rules

- Local time is UTC+4 all year.
- A peak flight goes by the local date of its departure, and not by the UTC date or the date on which
  its belt opens.
- An exception names the UTC date that the departure is listed under, even for one at `00:15+1`. An
  exception that matches no departure is refused.
- Each departure has its belts to itself. For the peaks, they're free again in the minute that they
  close, whatever the clearing time, and a departure that's left without a belt still counts.
- A group is placed in the order of the UTC dates that its departures are listed under, even where
  `+1` or `-1` makes them leave in another order.
- A departure that loses its belts to an unlisted kind, or to a period outside the calendar, has no
  former belt when a later `change` mends it. It still has its named belt.
- A departure takes the `belt` that its schedule, `add` or `change` gives as its first belt, if it
  fits there, and otherwise gets another. Schedules that give one are placed before the others, in
  the order listed, even if it can never fit.
- Every schedule's named belt is tried before any departure that missed its own is given another, so
  one clash doesn't cost a third flight its named belt. Those that missed still come before the
  schedules that give no `belt`.
- A departure's named belt is the last that its schedule, its `add` or any `change` gave it, until
  it's canceled. Every `change` first tries each of its departures on its named belt, in date order.
  One that doesn't fit there keeps its former belt if it can.
- Only departures with no belt are tried again after an exception. One that's on another belt than
  its named one stays there when that is freed, until a `change` names it.
- A null `hall`, or a belt's null `kinds`, counts as left out. `kinds` may name a kind twice, and
  closed dates may overlap.
- A kind that no belt serves, or that takes more belts than the hall has, is no mistake. Its
  departures are without a belt.
- A shift's peaks are given both by date and for the season.
- Patterns need not be the fewest possible. Two schedules for one flight can come back as three.
- The limit of 731 dates is on each range, and not on the season. A `cancel`, a `change` and peak
  dates may be of any length, and take no longer for it.
- A `change` may give the time, the kind or the belt that the departure already has.
- `23:30+1` is the next day, but `23:30+01` is refused, since that's how a time zone is written.
- Weekdays are a list, as in `137`, or all seven places, as in `1.3...7`, with dots or spaces for the
  gaps. Ticks, as in `1111111` or `..1....`, and ranges, as in `1..5`, are refused.
- A flight has at most one departure for each UTC date. A second is refused, since an exception
  couldn't say which it means, so give it another name, such as EK201Z.
- Names are compared exactly, so EK1 isn't EK001, nor the same letters in another alphabet. One that
  begins or ends with a space is refused. So is one with a control character, a no-break space or an
  invisible character, such as a direction mark or a joiner, anywhere in it.
- A season with any mistake is refused whole, with the first mistake found. That includes an unknown
  JSON field, a set of dates with no date in it, a departure whose kind has no belt times, two kinds
  with one name, and two shifts with one name or one start.
- A belt is open for at least a minute, and a peak date never makes it open later.
- A `change` never adds a departure. It and `cancel` pass over named dates that have none, as long
  as one has.
- Midnight doesn't cut a period. Only a change of shift does.
- A pattern's range begins and ends on dates that it includes. Two patterns for the same period have
  overlapping ranges only if that saves a pattern, or if the period occurs twice on one date.
- The peaks by date leave out a date on which the shift needs no belt.
- Belts and departures have to fall from 0000-01-02 to 9999-12-31, in local time.
