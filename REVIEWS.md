# Reviews

## 2027-01-07, at f61e066

**No bug found.**

### What I tried

- 5,000 random seasons against a model of my own, with crowded halls, named belts, ties, closed
  dates, chains of exceptions, `+1` and `-1`, belts open for two days, a leap day, and years from 1
  to 9999. Both refused the same 1,252, and agreed on every period, piece, peak and belt of the rest.
  I read back the JSON of each, and both printed formats of about a fifth.
- Over 100 odd inputs: times, dates, weekdays, names, numbers, nulls, repeated and unknown fields, a
  season cut short or sent twice, and the program's own output. Also a linked file and a full disk.
- The library from another project, with `belt` given in code, and a season and a timetable written
  to JSON and read again.
- Large seasons. A summer of 550 flights and 170 belts took under 4 s, even when sent as 119,350
  one-date schedules or changes, with 100 closed dates on each belt, or with 96 shifts. With 20,000
  season-long changes it took 15 s. 1,000 flights over 731 dates on 500 belts took 7 to 19 s. At both
  limits they took 1 GB, or 1.7 GB with `--format dates`.

### For the owner to decide

README.md or NOTES.md allows each of these, but each could hurt a user. They use the season of the
ticket on naming belts: `wide` flights at 08:00 UTC from 2027-06-07 to 2027-06-13, an `a380` that
takes two belts, belts B1 to B3, and EK1 listed before EK2. The first three exit with 0 and no warning.

1. **A named belt that doesn't fit is dropped in silence.** This is the open question in NOTES.md,
   and ordinary requests meet it. Should the output at least list the belts that weren't given?
   - A swap does nothing. EK1 has B1 and EK2 has B2. On the 9th, one `change` gives EK1 B2, and the
     next gives EK2 B1. Both stay where they were, though what's asked for has no clash.
   - A flight that never flies keeps another off its belt. Both schedules name B3, and EK1 is
     canceled for the whole week. EK2 is on B1, and B3 stands empty.
   - An `add` loses to a flight that named nothing. EK1 flies alone, and EK2 is added with
     `"belt": "B1"`. It gets B2.
2. **A belt that can never fit still puts its flight first.** The hall has only B1 and B2, and EK2
   is an `a380`. With no `belt`, EK1 has B1 and EK2 has none. With `"belt": "B2"` on EK2, which has
   no belt after it, EK2 takes B1 and B2, and EK1 has none all week. That follows the ticket's order
   and NOTES.md, so I take README.md's "placed as if none had been named" to be the slip. Should such
   a `belt` be refused?
3. **A named belt is forgotten.** EK1 names B3, with the unlisted kind `tba`, and a `change` makes it
   `wide` all week. It's on B1, in an empty hall. Likewise, a `wide` EK1 on B3 that's changed to an
   `a380` on the 9th, and then back, ends on B1 that day.
4. **Some mistakes in a season that's built in code stop the caller.** A `belt` of `"B3 "`, or a kind
   with `opens_before` 10800 and `peak_opens_before` 240, panics at the caller's line that builds it,
   with "The value doesn't meet its type's `where` clause". Rule 6 in NOTES.md promises a refusal for
   that kind, but its times are also out of order, which is checked first. It's refused properly in
   JSON, and in code if its peak time is 14400.

### What's called proved

The claims about placing are each about one step, and none carries through to `plan`. A timetable
that left every departure without a belt, or ignored every `belt`, would meet all of `plan`'s own
claims, and only tests would catch it. README.md listed those rules as holding of `plan`.
