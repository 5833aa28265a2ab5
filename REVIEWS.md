# Reviews

## 2027-01-07, at f61e066

**No bug found.**

### What I tried

- 5,000 random seasons against a model of my own, with crowded halls, named belts, ties, closed
  dates, chains of exceptions, `+1` and `-1`, belts open for two days, a leap day, and years from 1
  to 9999. Both refused the same 1,252, and agreed on every period, piece, peak and belt of the rest.
  I read back the JSON of each, and both printed formats of about a fifth.
- Over 100 odd inputs: times, dates, weekdays, names, numbers, nulls, repeated and unknown fields, a
  season cut short or sent twice, and the program's own output. Also a linked file and a full disk.
- The library from another project, with `belt` given in code, and a season and a timetable written
  to JSON and read again.
- Large seasons. A summer of 550 flights and 170 belts took under 4 s, even when sent as 119,350
  one-date schedules or changes, with 100 closed dates on each belt, or with 96 shifts. With 20,000
  season-long changes it took 15 s. 1,000 flights over 731 dates on 500 belts took 7 to 19 s. At both
  limits they took 1 GB, or 1.7 GB with `--format dates`.

### For the owner to decide

README.md or NOTES.md allows each of these, but each could hurt a user. They use the season of the
ticket on naming belts: `wide` flights at 08:00 UTC from 2027-06-07 to 2027-06-13, an `a380` that
takes two belts, belts B1 to B3, and EK1 listed before EK2. The first three exit with 0 and no warning.

1. **A named belt that doesn't fit is dropped in silence.** This is the open question in NOTES.md,
   and ordinary requests meet it. Should the output at least list the belts that weren't given?
   - A swap does nothing. EK1 has B1 and EK2 has B2. On the 9th, one `change` gives EK1 B2, and the
     next gives EK2 B1. Both stay where they were, though what's asked for has no clash.
   - A flight that never flies keeps another off its belt. Both schedules name B3, and EK1 is
     canceled for the whole week. EK2 is on B1, and B3 stands empty.
   - An `add` loses to a flight that named nothing. EK1 flies alone, and EK2 is added with
     `"belt": "B1"`. It gets B2.
2. **A belt that can never fit still puts its flight first.** The hall has only B1 and B2, and EK2
   is an `a380`. With no `belt`, EK1 has B1 and EK2 has none. With `"belt": "B2"` on EK2, which has
   no belt after it, EK2 takes B1 and B2, and EK1 has none all week. That follows the ticket's order
   and NOTES.md, so I take README.md's "placed as if none had been named" to be the slip. Should such
   a `belt` be refused?
3. **A named belt is forgotten.** EK1 names B3, with the unlisted kind `tba`, and a `change` makes it
   `wide` all week. It's on B1, in an empty hall. Likewise, a `wide` EK1 on B3 that's changed to an
   `a380` on the 9th, and then back, ends on B1 that day.
4. **Some mistakes in a season that's built in code stop the caller.** A `belt` of `"B3 "`, or a kind
   with `opens_before` 10800 and `peak_opens_before` 240, panics at the caller's line that builds it,
   with "The value doesn't meet its type's `where` clause". Rule 6 in NOTES.md promises a refusal for
   that kind, but its times are also out of order, which is checked first. It's refused properly in
   JSON, and in code if its peak time is 14400.

### What's called proved

The claims about placing are each about one step, and none carries through to `plan`. A timetable
that left every departure without a belt, or ignored every `belt`, would meet all of `plan`'s own
claims, and only tests would catch it. README.md listed those rules as holding of `plan`.

## 2027-01-07, a second review, at 38ded35

**No bug found.**

### What I tried

- 3,000 random seasons against the programs from before halls (22699dd) and before named belts
  (c73650c), each without the later fields. The output and the exit code never differed.
- The 2,922 of those that were accepted, altered in ways that shouldn't matter: moved by whole weeks,
  with fields and kinds reordered, with peak and closed dates doubled, and with a flight added and
  then canceled. I also sent the schedules' belt plan back as shuffled one-date schedules that name
  those belts. All that changed was the order of the peaks (see 6).
- Folding, on all 32,768 shapes of up to 16 days and on 2,000 longer ones. None took more patterns than
  the best consecutive split, or had overlapping ranges without taking fewer.
- About 70 odd inputs: other encodings, a byte order mark, escaped and misplaced fields, deep
  nesting, numbers that could wrap, Arabic and lookalike names, a slow pipe, and closed streams.
- The library from another project, at the calendar's first and last minutes, and with 200 seasons
  planned in parallel.
- Halls with long lists of `kinds` and scattered closed dates (see 5), eight belts for every
  departure, 3,000 peak dates, 288 shifts, and 119,350 different flights.

### For the owner to decide

No rule forbids these, but each could hurt a user. All exit with 0 and no warning. Except for 5,
they start from the same season as the cases above, with `clear_minutes` of 15.

1. **A delay past midnight that lacks its `+1` moves the flight a day early.** EK1 departs daily at
   23:30, and a `change` on the 9th gives `"departs": "00:15"`. EK1 then has two belts at once on the
   9th, from 00:30 and from 01:15, and none on the 10th, when the delayed flight leaves. A flight can
   even leave twice in one minute: EK1 is daily at 00:15, and the 9th is changed to `00:15+1`. The
   season's peak is then 2. Should a flight that leaves twice within a few hours be refused?
2. **Swapping two flights' times leaves one without a belt, while the belt is free.** The hall has B1
   alone, with no clearing time. EK1 is at 08:00 and EK2 at 14:00. On the 9th, one `change` moves EK1
   to 14:00, and the next moves EK2 to 08:00. EK1 is without a belt from 15:00 to 18:00, though B1 is
   empty then and the peak is 1. That follows the hall ticket's "nothing else is tried again". Should
   departures without a belt get one more try at the end?
3. **Arabic names scramble the printed columns in a viewer that lays out right-to-left text.** The
   bytes are in the right order, and I saw this by passing them through FriBidi. After a shift named
   `صباح`, flight `201` shows as `12:00  09:00  201` and then the shift, so Opens and Closes trade
   places. Flight `3L101` is split, with the shift's name between `3` and `L101`. Both tables of
   peaks show the number before the shift.
4. **Names that look alike are different flights.** `EK1`, `EK 1` and `ek1` take three belts, as
   NOTES.md allows. Two names that print just the same are also accepted as two flights: `É1` with
   its accent joined or separate, and `EK1` with or without a blank braille cell (U+2800) after it.
5. **Long lists on the belts slow planning, which README.md doesn't say.** Take 300 kinds, each belt
   listing 280 of them, and two long changes for each flight. A summer of 550 flights and 170 belts
   takes 4 s in place of 1 s, or 8 s with 100 closed dates on each belt too. 1,000 flights over 731
   dates on 500 belts take 103 s in place of 24 s, or about two minutes with the closed dates. I don't
   count that as a bug, since it's far beyond the hub in the hall ticket.
6. **"Peak belts by date" isn't in date order, and its order depends on that of the schedules.** EK2
   flies on the 9th and 10th only. If it's listed before EK1, the row from the 9th comes before the
   row from the 7th, and otherwise after it. The peaks are right, but two printouts of the same
   flights are hard to compare.
