// The library example in README.md.
import json
import ./calendar
import ./repeats
import ./timetable

fn openings(season_json: Str) -> List<Text> {
  planned = timetable.plan(json.decode_strict<timetable.Season>(season_json))
  repeats.expand(planned.periods).map(it => "{calendar.date(it.day)} {it.value.opens}")
}

const summer: Str = embed "../examples/summer.json"

test "the example lists each opening" {
  expect openings(summer)[..2] == ["2027-03-29 00:30", "2027-03-30 00:30"]
}
