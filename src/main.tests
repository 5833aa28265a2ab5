// These tests run the real main on a simulated machine.
import server/scenarios { CommandResult, run_command, start_command }
import ./flights { Exception, Schedule }
import ./june_week {
  canceled, changed_belt, changed_kind, changed_time, daily, june, naming_belt, plain_belts, week,
}
import ./read_back { expect_printed }
import ./seasons { valid_season, with_named_belts }
import ./timetable { Timetable }

const summer: Str = embed "../examples/summer.json"
const summer_tables: Str = embed "../examples/summer.txt"
const hall: Str = embed "../examples/hall.json"
const hall_tables: Str = embed "../examples/hall.txt"
const named: Str = embed "../examples/named.json"
const named_tables: Str = embed "../examples/named.txt"
const readme: Str = embed "../README.md"

fn with_tool(scene: fn()) {
  scenarios.run(main, autostart: false, files: [("summer.json", summer)], scene)
}

// The first part of README.md that lies between these two texts.
fn readme_between(start: Str, end: Str) -> Str {
  (readme.cut_text(start).1 else panic("README.md has its first season")).cut_text(end).0
}

fn run_season(season: Season) -> CommandResult { run_command("", input: json.encode(season)) }

fn refused_with(message: Str) -> CommandResult {
  CommandResult { exit_code: 1, stderr: "belts: {message}\n" }
}

// Two flights that can just share a belt.
fn two_flights(take exceptions: List<Exception> = []) -> Season {
  Season { ..week([daily("EK1"), daily("EK2", "11:15")]), exceptions }
}

// The season as JSON, with the JSON `value` at a path such as "hall.belts.0.name". This is how a
// test sends what a Season can't hold, such as a null or a number that's out of range.
fn json_with(season: Season, path: Str, value: Str) -> Text {
  var tree = json.parse(json.encode(season)).tree()
  expect tree.put_at(path.split('.').list(), json.parse(value).tree())
  tree.json()
}

fn expect_refused(path: Str, wrong: Str, message: Str) {
  expect run_command("", input: json_with(two_flights(), path, wrong)) == refused_with(message)
}

// Expects all three formats to read back as the season's timetable.
fn expect_read_back(season: Season) {
  (planned, input) = (timetable.plan(season), json.encode(season))
  expect json.decode_strict<Timetable>(render(input, :json)) == planned
  expect_printed(planned, render(input, :patterns), render(input, :dates))
}

test "README.md's first season prints what it shows" with scenarios {
  with_tool(() => {
    expect run_command("", input: readme_between("tmp/main <<'END'\n", "END\n"))
      == CommandResult { stdout: readme_between("```text\n", "```") }
  })
}

test "the example's tables are printed, from a file or from standard input" with scenarios {
  with_tool(() => {
    expect run_command("summer.json") == CommandResult { stdout: summer_tables }
    expect run_command("", input: summer) == CommandResult { stdout: summer_tables }
  })
}

test "a hall's two tables follow the others" with scenarios {
  with_tool(() => {
    expect run_command("", input: hall) == CommandResult { stdout: hall_tables }
  })
}

test "the example's named belts are in its belt plan" with scenarios {
  with_tool(() => {
    expect run_command("", input: named) == CommandResult { stdout: named_tables }
  })
}

test "a hall's tables are there even if they're empty" {
  season = `{"schedules": [], "kinds": [], "shifts": [{"name": "day", "starts": "06:00"}],`
    + `"hall": {"belts": [{"name": "B1"}]}}`
  expect render(season, :patterns).split_text("\n\n").list()[4..] == [
    "Belt plan\nFrom  To  Days  Belt  Flight  Opens  Closes",
    "Without a belt\nFrom  To  Days  Flight  Opens  Closes\n",
  ]
  expect render(season, :json).ends_with("\"belt_plan\": [],\n  \"unplaced\": []\n}\n")
}

test "--format dates lists each date" with scenarios {
  with_tool(() => {
    lines = run_command("summer.json --format dates").stdout
    expect lines.lines()[1..4] == [
      "Date        Flight  Opens  Closes",
      "2027-03-28  FZ015   04:45  06:25",
      "2027-03-29  EK201   00:30  03:00",
    ]

    // 31 weeks of three departures, and 217 days with one canceled.
    periods = lines.cut_text("\n\n").0
    expect periods.count("EK201") == 93 and periods.count("FZ015") == 216
  })
}

test "--format json has the library's timetable" with scenarios {
  with_tool(() => {
    printed = run_command("summer.json --format json").stdout
    expect json.decode_strict<Timetable>(printed) == timetable.plan(json.decode<Season>(summer))
  })
}

test "each format reads back as the timetable of the season that was sent" (seed: Int) {
  season = valid_season(seed)
  expect_read_back(season)
  expect_read_back(with_named_belts(season, seed))
}

test "all seven tables read back, in a hall whose belts aren't in the order of their names" {
  season = week(
    [
      naming_belt("EK1", "B1"),
      naming_belt("EK2", "B1"),
      naming_belt("EK3", "B3"),
      naming_belt("EK4", "B3"),
    ],
    plain_belts(3).reversed(),
  )

  expect timetable.plan(season).missed_belts?.size == 2
  expect_read_back(season)
}

test "a season with a mistake prints no timetable, and exits with 1" with scenarios {
  with_tool(() => {
    expect run_command("", input: summer.replace("2027-05-12", "2027-11-12")) == refused_with(
      "an exception names FZ015 from 2027-11-12 to 2027-11-12 (UTC) on days 1234567, but it has no departure then"
    )
    expect run_command("", input: summer.replace("EK201", "FZ015"))
      == refused_with("FZ015 is scheduled twice on 2027-03-28 (UTC)")
    expect run_command("", input: summer.replace(`"kind": "wide"`, `"kind": "A380"`))
      == refused_with("EK201 is of the kind A380, which has no belt times")
    expect run_command("", input: summer.replace(`"name": "narrow"`, `"name": "wide"`))
      == refused_with("the kind wide is listed twice")
    expect run_command("", input: summer.replace("240", "5000000000")) == refused_with(
      "the kind wide opens its belt too early: opens_before and peak_opens_before may each be at most 2880 minutes"
    )
    last_summer = summer.replace("2027-10-30", "2027-12-31").replace("2027", "9999")
    expect run_command("", input: last_summer.replace("1.3...7", "1234567"))
      == refused_with("the belt for EK201 on 9999-12-31 (UTC) is outside 0000-01-02 to 9999-12-31")
    expect run_command("", input: `{"schedules": [], "kinds": [], "shifts": []}`)
      == refused_with("there has to be at least one shift")
    expect run_command("", input: summer.replace("18:00", "06:00"))
      == refused_with("the shifts day and night have the same name or the same start")
    expect run_command("", input: summer.replace("2027-07-31", "2027-06-30"))
      == refused_with(`"peak_dates[0]": must include at least one date`)
  })
}

test "a hall with a mistake is refused, and the message says which" with scenarios {
  with_tool(() => {
    expect_refused("hall.belts", "[]", "the hall has to have at least one belt")
    expect_refused("hall.belts.1.name", `"B1"`, "the belt B1 is listed twice")
    expect_refused(
      "hall.belts.0.kinds",
      "[]",
      "the belt B1 has empty `kinds`: list some, or leave it out to serve all",
    )
    expect_refused(
      "hall.belts.0.kinds",
      `["narrow"]`,
      "the belt B1 serves the kind narrow, which isn't in the season's `kinds`",
    )
    expect_refused(
      "hall.belts.1.name",
      `"B2 "`,
      `"hall.belts[1].name": can't be blank, or begin or end with a space`,
    )
    expect_refused(
      "hall.belts.0.closed",
      `[{"from": "2027-06-09", "to": "2027-06-08"}]`,
      `"hall.belts[0].closed[0]": must include at least one date`,
    )
    expect_refused(
      "hall.belts.0.closed",
      `[{"from": "2027-06-09", "to": null}]`,
      "\"hall.belts[0].closed[0]\": needs a `to` date, unless it has only `from`",
    )
  })
}

test "a clearing time or a number of belts is refused just outside its range" with scenarios {
  (clearing, count) = ("hall.clear_minutes", "kinds.1.belts")
  with_tool(() => {
    for wrong in ["-1", "241"] {
      expect_refused(clearing, wrong, `"hall.clear_minutes": must be 0 to 240`)
    }

    for wrong in ["0", "9"] {
      expect_refused(count, wrong, `"kinds[1].belts": must be 1 to 8`)
    }

    for (path, limit) in [(clearing, "0"), (clearing, "240"), (count, "1"), (count, "8")] {
      expect run_command("", input: json_with(two_flights(), path, limit)).exit_code == 0
    }
  })
}

test "a belt that isn't in the hall is refused, even for canceled departures" with scenarios {
  unknown = week([naming_belt("EK1", "B9"), daily("EK2", "11:15")])
  with_tool(() => {
    for season in [
      unknown,
      Season { ..unknown, exceptions: [canceled("EK1", june(7, 13))] },
      two_flights([changed_belt("EK1", june(7, 13), "B9")]),
    ] {
      expect run_season(season) == refused_with("EK1 is given the belt B9, which isn't in the hall")
    }

    expect run_season(two_flights([:add(Schedule { ..daily("EK3", "14:00"), belt: "B9" })]))
      == refused_with("EK3 is given the belt B9, which isn't in the hall")
  })
}

test "a belt is refused in a season with no hall" with scenarios {
  season = Season { ..week([naming_belt("EK1", "B1"), daily("EK2", "11:15")]), hall: none }
  with_tool(() => {
    expect run_season(season)
      == refused_with("EK1 is given the belt B1, but the season has no hall")
    expect run_command("", input: json_with(season, "schedules.0.belt", "null")).exit_code == 0
  })
}

test "a null belt counts as left out" with scenarios {
  changed = two_flights([changed_belt("EK1", june(7, 13), "B1")])
  with_tool(() => {
    expect run_command("", input: json_with(two_flights(), "schedules.0.belt", "null"))
      == run_season(two_flights())
    expect run_command("", input: json_with(changed, "exceptions.0.belt", "null")) == refused_with(
      "the change of EK1 from 2027-06-07 to 2027-06-13 (UTC) on days 1234567 needs `departs`, `kind` or `belt`"
    )
  })
}

test "a null hall, or null or repeated kinds on a belt, print as if they were left out" {
  (season, format) = (week([daily("EK1")]), each(Format.all))
  expect render(json_with(season, "hall", "null"), format)
    == render(json.encode(Season { ..season, hall: none }), format)
  expect render(json_with(season, "hall.belts.0.kinds", each("null", `["wide", "wide"]`)), format)
    == render(json.encode(season), format)
}

test "a missed belt adds a last table, and is no mistake" with scenarios {
  fitting = week([naming_belt("EK1", "B3"), daily("EK2", "11:15")])
  too_wide = Season { ..fitting, exceptions: [changed_kind("EK1", june(7, 13), "a380")] }
  with_tool(() => {
    printed = run_season(too_wide)
    expect printed.exit_code == 0 and printed.stderr == ""
    expect printed.stdout.lines().last_items(4) == [
      "",
      "Not on the named belt",
      "From        To          Days     Belt  Flight  Opens  Closes",
      "2027-06-07  2027-06-13  1234567  B3    EK1     09:00  12:00",
    ]

    expect render(json.encode(too_wide), :json)
      .words()
      .list()
      .join("")
      .ends_with(
        `"unplaced":[],"missed_belts":[{"dates":{"from":"2027-06-07","to":"2027-06-13","days":"1234567"},`
          + `"value":{"belt":"B3","flight":"EK1","opens":"09:00","closes":"12:00"}}]}`
      )
    expect render(json.encode(fitting), :json).ends_with("\"unplaced\": []\n}\n")
  })
}

test "a change of over 12 hours with no +1 or -1 is refused, whatever follows" with scenarios {
  // Each step is an exception on the 9th, with a new time or "cancel".
  (departs, steps) = each(
    ("23:30", "00:15"),
    ("23:30", "00:15 cancel"),
    ("23:30", "00:15+1 00:45"),
    ("00:15", "23:50"),
    ("08:00", "20:01"),
  )

  var season = week([daily("EK1", departs)])
  season.exceptions = steps.words().map(step => match step {
    "cancel" => canceled("EK1", june(9, 9))
    else => changed_time("EK1", june(9, 9), step)
  })

  with_tool(() => {
    for sent in [season, Season { ..season, hall: none }] {
      expect run_season(sent) == refused_with(
        "a change moves EK1 on 2027-06-09 (UTC) by over 12 hours: put `+1` or `-1` after `departs` for the next or the previous day, or else send a `cancel` and an `add`"
      )
    }
  })
}

test "of two mistakes, an exception's is reported before a kind's, and after a belt's"
    with scenarios {
  season = Season { ..week([daily("EK1")]), exceptions: [canceled("EK9", june(9, 9))] }
  unlisted = Season { ..season, schedules: [daily("EK1", kind: "tba")] }
  repeated = Season { ..season, kinds: season.kinds + [season.kinds[0]] }
  with_tool(() => {
    for sent in [unlisted, repeated] {
      expect run_season(sent) == refused_with(
        "an exception names EK9 from 2027-06-09 to 2027-06-09 (UTC) on days 1234567, but it has no departure then"
      )
    }

    expect run_season(Season { ..season, schedules: [naming_belt("EK1", "B9")] })
      == refused_with("EK1 is given the belt B9, which isn't in the hall")
  })
}

test "a missing file or a wrong option exits with 2" with scenarios {
  with_tool(() => {
    expect run_command("x")
      == CommandResult { exit_code: 2, stderr: "belts: \"x\": no such file or folder\n" }
    expect run_command("summer.json --format xml").exit_code == 2
  })
}

test "a reader that goes away ends the tool with 141" with scenarios {
  with_tool(() => {
    process = start_command("summer.json")
    process.close_output()
    expect process.wait_for_exit(1m) == 141
  })
}
