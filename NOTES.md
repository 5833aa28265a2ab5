# Notes

## Open questions

SPEC.md is silent on these, so each has an answer that the owner may want to change.

- **Which date makes a flight a peak flight?** The local date of its departure, since that's the
  date on the passenger's ticket. It isn't the UTC date, or the date on which the belt opens.
- **Which date does an exception name?** The UTC date, like the schedule that it follows. A departure
  at `00:15+1` is named by the date that it's listed under, and not the one on which it leaves.
- **What if an exception matches no departure?** The season is refused. It's most likely a local
  date or a misspelled flight, and skipping it would leave the belts wrong with no warning.
- **Can flights share a belt?** No. Each departure has one belt to itself, and a belt is free for
  another flight in the minute that it closes.
- **Is a shift's peak for one date or for the season?** Both are given.
- **What do dates with no end mean?** One date, even with `"to": null` or several weekdays. If an
  airline means "until further notice", the rest get no belt. Those two forms could be refused.
- **How long may a season be?** There's no limit, so one daily flight that ends on 9999-12-31 takes
  about 900 MB, and several can use up the memory. A longest season would let that be refused.
- **Is a `change` with neither `departs` nor `kind` a mistake?** It's accepted, and changes nothing.
  It could be refused, like an exception that matches nothing.
- **Do the patterns have to be the fewest possible?** No. Two schedules for one flight, on different
  weekdays and with overlapping ranges, can come back as three patterns, with the right dates.

## Rules that must always hold

1. Expanding the patterns gives back exactly the dated belt periods, one for each departure: none
   lost, added or doubled.
2. A belt opens and closes at the right local time before its flight, earlier on a peak date. If
   that moves it across midnight, its weekdays and its date range move with it.
3. An exception changes only the flight and the dates that it names. Exceptions apply in order.
4. Cutting at shifts neither loses nor adds a belt minute for any flight, and gives each minute to
   the shift that's on duty.
5. No shift ever needs more belts than its peak, and at some minute it needs that many.

## Other rules

- Local time is UTC+4 all year.
- `23:30+1` is the next day, but `23:30+01` is refused, since that's how a time zone is written.
- Weekdays are a list, as in `137`, or all seven places, as in `1.3...7`, with dots or spaces for the
  gaps. Ticks, as in `1111111` or `..1....`, and ranges, as in `1..5`, are refused.
- A flight has at most one departure for each UTC date. A second is refused, since an exception
  couldn't say which it means, so give it another name, such as EK201Z.
- Names are compared exactly, so EK1 isn't EK001, nor the same letters in another alphabet. One that
  begins or ends with a space is refused. So is one with a control character, a no-break space or an
  invisible character, such as a direction mark or a joiner, anywhere in it.
- A season with any mistake is refused whole, with the first mistake found. That includes an unknown
  JSON field, a set of dates with no date in it, a departure whose kind has no belt times, two kinds
  with one name, and two shifts with one name or one start.
- A belt is open for at least a minute, and a peak date never makes it open later.
- A `change` never adds a departure. It and `cancel` pass over named dates that have none, as long
  as one has.
- Midnight doesn't cut a period. Only a change of shift does.
- A pattern's range begins and ends on dates that it includes. Two patterns for the same period have
  overlapping ranges only if that saves a pattern, or if the period occurs twice on one date.
- The peaks by date leave out a date on which the shift needs no belt.
- Belts and departures have to fall from 0000-01-02 to 9999-12-31, in local time.
