// The JSON forms of a season and a timetable.
import json
import ./flights { Cancellation, Change, Exception, Schedule }
import ./samples { at, dates }
import ./timetable { Season, Timetable, plan }

const summer: [u8] = embed "../examples/summer.json"
const hall: [u8] = embed "../examples/hall.json"

test "each kind of exception is read" {
  subject = `"flight":"EK1","dates":{"from":"2027-06-01"}`
  first = dates("2027-06-01", "2027-06-01")
  expect json.decode_strict<Exception>("\{\"action\":\"cancel\",{subject}}")
    == :cancel(Cancellation { flight: "EK1", dates: first })
  expect json.decode_strict<Exception>("\{\"action\":\"change\",{subject},\"departs\":\"00:10+1\"}")
    == :change(Change { flight: "EK1", dates: first, departs: at("00:10+1") })
  expect json.decode_strict<Exception>(
    "\{\"action\":\"add\",{subject},\"departs\":\"09:00\",\"kind\":\"wide\"}"
  ) == :add(Schedule { flight: "EK1", dates: first, kind: "wide", departs: at("09:00") })
}

test "a timetable reads back as it's written" {
  timetable = plan(json.decode_strict<Season>(summer))
  expect json.decode_strict<Timetable>(json.encode(timetable)) == timetable
}

// Renaming a field would still read back, but would break other programs.
test "a timetable's JSON keeps its names and layout" {
  var season = json.decode_strict<Season>(summer)
  season.schedules = [
    Schedule {
      flight: "EK1",
      dates: dates("2027-06-01", "2027-06-02"),
      kind: "wide",
      departs: at("21:30"),
    },
  ]
  season.exceptions = []

  both_days = `"dates":{"from":"2027-06-01","to":"2027-06-02","days":".23...."}`
  expect json.encode(plan(season))
    == [
      `{"periods":[{`,
      both_days,
      `,"value":{"flight":"EK1","opens":"22:30","closes":"01:00+1"}}],`,
      `"pieces":[{`,
      both_days,
      `,"value":{"shift":"night","flight":"EK1","opens":"22:30","closes":"01:00+1"}}],`,
      `"peaks":[{"shift":"day","belts":0,"by_date":[]},`,
      `{"shift":"night","belts":1,"by_date":[{`,
      both_days,
      `,"value":1}]}]}`,
    ].join("")
}

test "a belt plan's JSON keeps its names and layout" {
  var season = json.decode_strict<Season>(hall)
  for edit schedule in season.schedules { schedule.dates = dates("2027-06-09", "2027-06-09") }

  ninth = `{"dates":{"from":"2027-06-09","to":"2027-06-09","days":"..3...."},"value":`
  expect json.encode(plan(season)).ends_with(
    [
      `,"belt_plan":[`,
      ninth,
      `{"belt":"B1","flight":"EK1","opens":"09:00","closes":"12:00"}},`,
      ninth,
      `{"belt":"B2","flight":"EK1","opens":"09:00","closes":"12:00"}}],"unplaced":[`,
      ninth,
      `{"flight":"EK2","opens":"12:00","closes":"15:00"}}]}`,
    ].join("")
  )
}

// Returns the error for the example with one mistake in it.
fn error_for(right: Str, wrong: Str) -> Text {
  _ = json.decode_strict<Season>(summer.replace(right, wrong)) catch e { return "{e}" }
  "accepted"
}

test "a mistake is refused, with where it is" {
  expect error_for("23:30", "23:30+4")
    == `"schedules[0].departs": must be in UTC, and at most a day from its date`
  expect error_for("23:30", "24:00").starts_with(`"schedules[0].departs": must be a time from`)
  expect error_for("1.3...7", "1.3...8")
    .starts_with(`"schedules[0].dates.days": must list weekdays`)
  expect error_for("EK201", "EK201 ")
    == `"schedules[0].flight": can't be blank, or begin or end with a space`
  expect error_for("2027-05-12", "2027-02-29")
    .starts_with(`"exceptions[0].dates.from": must be a date`)
  expect error_for("2027-07-31", "2027-06-30") == `"peak_dates[0]": must include at least one date`
  expect error_for("18:00", "18:00+1") == `"shifts[1].starts": must be from 00:00 to 23:59`
}

test "belt times that are out of order are refused" {
  (right, wrong) = each(("240", "179"), ("180", "30"))
  expect error_for(right, wrong)
    == `"kinds[0]": needs closes_before < opens_before <= peak_opens_before`
  expect error_for("120", "-120").starts_with(`"kinds[1].opens_before": must be 0 to`)
}

test "a misspelled field is refused, and not skipped" {
  expect error_for("peak_dates", "peak_days").contains("peak_days isn't allowed here")
  expect error_for(`"cancel"`, `"change", "depart": "03:00"`).contains("depart isn't allowed here")
}

test "a name can't begin or end with a space of any kind" {
  name = each(`EK201\u00a0`, `\u2009EK201`, `\u3000`, `EK201\t`, "")
  expect error_for("EK201", name)
    == `"schedules[0].flight": can't be blank, or begin or end with a space`
  expect error_for("EK201", "EK 201") == "accepted"
}

test "an invisible character can't make a second flight that looks like the first" {
  twin = each(`\u200fEK201`, `EK201\u200b`, `EK\u00ad201`, `EK201 \u200e`)
  expect error_for(`FZ015", "kind`, "{twin}\", \"kind").starts_with(`"schedules[1].flight": `)
}
