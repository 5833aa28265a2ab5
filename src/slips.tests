// Slips that would leave the belts wrong or give no answer, and the nearest seasons that are right.
import belt_timetable { Season, Timetable, date, expand, plan }
import json

const summer = `{"from": "2027-03-28", "to": "2027-10-30"}`
const wide = `{"name": "wide", "opens_before": 180, "peak_opens_before": 240}`

fn schedule(dates: Str) -> Text {
  "\{\"flight\": \"EK1\", \"kind\": \"wide\", \"departs\": \"08:00\", \"dates\": {dates}}"
}

// `rest` has any further members, each after a comma.
fn exception(action: Str, flight: Str, dates: Str, rest: Str = "") -> Text {
  "\{\"action\": \"{action}\", \"flight\": \"{flight}\", \"dates\": {dates}{rest}}"
}

fn cancel(dates: Str) -> Text { exception("cancel", "EK1", dates) }

fn change(dates: Str, rest: Str) -> Text { exception("change", "EK1", dates, rest) }

fn add(dates: Str) -> Text {
  exception("add", "EK2", dates, `, "kind": "wide", "departs": "08:00"`)
}

// EK1 has a schedule for each of `flown`. By default, its belt is open from 09:00 to 12:00.
fn planned(
  flown: [Str] = [summer],
  exceptions: Str = "",
  kinds: Str = wide,
  peak_dates: Str = "",
) -> Timetable {
  plan(json.decode_strict<Season>("""
    \{"schedules": [{flown.map(dates => schedule(dates)).join(",")}],
     "exceptions": [{exceptions}],
     "kinds": [{kinds}],
     "peak_dates": [{peak_dates}],
     "shifts": [\{"name": "day", "starts": "06:00"}]}
    """))
}

fn periods(timetable: Timetable) -> List<Text> {
  timetable.periods.map(it => {
    dates = "{date(it.dates.first)} {date(it.dates.last)} {it.dates.weekdays}"
    "{dates} {it.value.opens} {it.value.closes}"
  })
}

fn error_message<E: Shown>(attempt: fn() -> Timetable fails E) -> Text {
  _ = attempt() catch e { return "{e}" }
  "accepted"
}

test "dates with no end are refused, wherever they are" {
  dates = each(
    `{"from": "2027-03-29", "days": "135"}`,
    `{"from": "2027-03-29", "days": "1"}`,
    `{"from": "2027-03-29", "days": "2"}`,
    `{"from": "2027-03-29", "days": "1234567"}`,
    `{"from": "2027-03-29", "to": null}`,
    `{"from": "2027-03-29", "to": null, "days": "1"}`,
  )

  why = "needs a `to` date, unless it has only `from`"
  expect error_message(() => planned([dates])) == "\"schedules[0].dates\": {why}"
  expect error_message(() => planned(peak_dates: dates)) == "\"peak_dates[0]\": {why}"
  for sent in [cancel(dates), change(dates, `, "departs": "09:00"`), add(dates)] {
    expect error_message(() => planned(exceptions: sent)) == "\"exceptions[0].dates\": {why}"
  }
}

test "one date is `from` alone, or a range that ends where it begins" {
  dates =
    each(`{"from": "2027-03-29"}`, `{"from": "2027-03-29", "to": "2027-03-29", "days": "135"}`)
  expect periods(planned([dates])) == ["2027-03-29 2027-03-29 1...... 09:00 12:00"]
}

test "null weekdays aren't taken for every day" {
  dates = each(
    `{"from": "2027-03-29", "days": null}`,
    `{"from": "2027-03-29", "to": "2027-04-29", "days": null}`,
  )

  expect error_message(() => planned([dates])) == `"schedules[0].dates.days": is null`
}

test "a range may span 731 dates, and a season more" {
  longest = `{"from": "2027-03-28", "to": "2029-03-27"}`
  expect periods(planned([longest])) == ["2027-03-28 2029-03-27 1234567 09:00 12:00"]
  expect periods(planned([], add(longest))) == ["2027-03-28 2029-03-27 1234567 09:00 12:00"]
  expect periods(planned([longest, `{"from": "2029-03-28", "to": "2029-10-27"}`]))
    == ["2027-03-28 2029-10-27 1234567 09:00 12:00"]
}

test "a range of 732 dates is refused, whatever its weekdays and whatever is canceled" {
  dates = each(
    `{"from": "2027-03-28", "to": "2029-03-28"}`,
    `{"from": "2027-03-28", "to": "2029-03-28", "days": "1"}`,
  )

  why = "is scheduled from 2027-03-28 to 2029-03-28 (UTC), but a range may span at most 731 dates"
  expect error_message(() => planned([dates])) == "EK1 {why}"
  expect error_message(() => planned([dates], cancel(`{"from": "2029-01-01", "to": "2029-12-31"}`)))
    == "EK1 {why}"
  expect error_message(() => planned(exceptions: add(dates))) == "EK2 {why}"
}

test "an addition that runs to the end of the calendar is refused" {
  expect error_message(() => planned(exceptions: add(`{"from": "2027-03-28", "to": "9999-12-31"}`)))
    == "EK2 is scheduled from 2027-03-28 to 9999-12-31 (UTC), but a range may span at most 731 dates"
}

test "a cancellation, a change and peak dates may be of any length" {
  from_may = `{"from": "2027-05-01", "to": "9999-12-31"}`
  from_june = `{"from": "2027-06-01", "to": "9999-12-31"}`
  expect periods(planned(exceptions: cancel(from_june), peak_dates: from_may))
    == ["2027-03-28 2027-04-30 1234567 09:00 12:00", "2027-05-01 2027-05-31 1234567 08:00 12:00"]
  expect periods(planned(exceptions: change(from_may, `, "departs": "09:00"`)))
    == ["2027-03-28 2027-04-30 1234567 09:00 12:00", "2027-05-01 2027-10-30 1234567 10:00 13:00"]
}

fn kind(name: Str, opens_before: Int, peak_opens_before: Int?) -> Text {
  json.object()
    .put("name", name)
    .int("opens_before", opens_before)
    .int("peak_opens_before", peak_opens_before)
    .finish()
}

test "a belt may open 2880 minutes before departure" {
  timetable = planned([`{"from": "2027-03-29"}`], kinds: kind("wide", 2880, 2880))
  expect periods(timetable) == ["2027-03-27 2027-03-27 .....6. 12:00 12:00+2"]
  expect expand(timetable.pieces).map(it => "{date(it.day)} {it.value.opens} {it.value.closes}")
    == ["2027-03-27 12:00 06:00+1", "2027-03-28 06:00 06:00+1", "2027-03-29 06:00 12:00"]
}

test "a longer belt time is refused, even if it's never used" {
  (opens, peak): (Int, Int?) =
    each((180, 2881), (2881, none), (2881, 2881), (1_000_000_000, 1_000_000_000))
  why =
    "opens its belt too early: opens_before and peak_opens_before may each be at most 2880 minutes"
  expect error_message(() => planned(kinds: kind("wide", opens, peak))) == "the kind wide {why}"
  expect error_message(() => planned(kinds: "{wide},{kind("spare", opens, peak)}"))
    == "the kind spare {why}"
}

test "the limit is given for a belt time that can't even be read" {
  expect error_message(() => planned(kinds: kind("wide", each(2881, 10_800), 240)))
    == `"kinds[0]": opens_before may be at most 2880 minutes`
  expect error_message(() => planned(kinds: kind("wide", 180, 10_000_000_000)))
    == `"kinds[0].peak_opens_before": must be 0 to 2880`
  expect error_message(() => planned(kinds: kind("wide", 2880, 240)))
    == `"kinds[0]": needs closes_before < opens_before <= peak_opens_before`
}

test "a change that gives no time, kind or belt is refused" {
  rest = each(
    "",
    `, "departs": null`,
    `, "kind": null`,
    `, "departs": null, "kind": null`,
    `, "belt": null`,
    `, "departs": null, "kind": null, "belt": null`,
  )
  expect error_message(() => planned(exceptions: change(`{"from": "2027-05-01"}`, rest)))
    == "the change of EK1 from 2027-05-01 to 2027-05-01 (UTC) on days 1234567 needs `departs`, `kind` or `belt`"
}

test "a change may give the time or the kind that the departure already has" {
  rest = each(`, "departs": "08:00"`, `, "kind": "wide"`, `, "departs": null, "kind": "wide"`)
  expect planned(exceptions: change(`{"from": "2027-05-01"}`, rest)) == planned()
  expect periods(planned()) == ["2027-03-28 2027-10-30 1234567 09:00 12:00"]
}
