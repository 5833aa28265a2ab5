# Notes

## Open questions

SPEC.md is silent on these, so each has an answer that the owner may want to change.

- **Which date makes a flight a peak flight?** The local date of its departure, since that's the
  date on the passenger's ticket. It isn't the UTC date, or the date on which the belt opens.
- **Which date does an exception name?** The UTC date, like the schedule that it follows.
- **What if an exception matches no departure?** The season is refused. It's most likely a local
  date or a misspelled flight, and skipping it would leave the belts wrong with no warning.
- **Can flights share a belt?** No. Each departure has one belt to itself, and a belt is free for
  another flight in the minute that it closes.
- **Is a shift's peak for one date or for the season?** Both are given.

## Rules that must always hold

1. Expanding the patterns gives back exactly the dated belt periods: none lost, added or doubled.
2. A belt opens and closes at the right local time before its flight, earlier on a peak date. If
   that moves it across midnight, its weekdays and its date range move with it.
3. An exception changes only the flight and the dates that it names.
4. Cutting at shifts neither loses nor adds a belt minute, and gives each minute to the shift that's
   on duty.
5. No shift ever needs more belts than its peak, and at some minute it needs that many.
