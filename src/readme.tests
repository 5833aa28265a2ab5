// The library as README.md describes it. This file sees only what another project would.
import belt_timetable { Season, date, expand, plan }
import json

fn openings(season_json: Str) -> List<Text> {
  planned = plan(json.decode_strict<Season>(season_json))
  expand(planned.periods).map(it => "{date(it.day)} {it.value.opens}")
}

const summer: Str = embed "../examples/summer.json"

test "the example lists each opening" {
  expect openings(summer)[..2] == ["2027-03-29 00:30", "2027-03-30 00:30"]
}
