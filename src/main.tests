// These tests run the real main on a simulated machine.
import server/scenarios { CommandResult, run_command, start_command }
import ./timetable { Timetable }

const summer: Str = embed "../examples/summer.json"
const summer_tables: Str = embed "../examples/summer.txt"

fn with_tool(scene: fn()) {
  scenarios.run(main, autostart: false, files: [("summer.json", summer)], scene)
}

test "the example's tables are printed, from a file or from standard input" with scenarios {
  with_tool(() => {
    expect run_command("summer.json") == CommandResult { stdout: summer_tables }
    expect run_command("", input: summer) == CommandResult { stdout: summer_tables }
  })
}

test "--format dates lists each date" with scenarios {
  with_tool(() => {
    lines = run_command("summer.json --format dates").stdout
    expect lines.lines()[1..4] == [
      "Date        Flight  Opens  Closes",
      "2027-03-28  FZ015   04:45  06:25",
      "2027-03-29  EK201   00:30  03:00",
    ]

    // 31 weeks of three departures, and 217 days with one canceled.
    periods = lines.cut_text("\n\n").0
    expect periods.count("EK201") == 93 and periods.count("FZ015") == 216
  })
}

test "--format json has the library's timetable" with scenarios {
  with_tool(() => {
    printed = run_command("summer.json --format json").stdout
    expect json.decode_strict<Timetable>(printed) == timetable.plan(json.decode<Season>(summer))
  })
}

fn refusal(message: Str) -> CommandResult {
  CommandResult { exit_code: 1, stderr: "belts: {message}\n" }
}

test "a season with a mistake prints no timetable, and exits with 1" with scenarios {
  with_tool(() => {
    expect run_command("", input: summer.replace("2027-05-12", "2027-11-12")) == refusal(
      "an exception names FZ015 from 2027-11-12 to 2027-11-12 (UTC) on days 1234567, but it has no departure then"
    )
    expect run_command("", input: summer.replace("EK201", "FZ015"))
      == refusal("FZ015 is scheduled twice on 2027-03-28 (UTC)")
    expect run_command("", input: summer.replace(`"kind": "wide"`, `"kind": "A380"`))
      == refusal("EK201 is of the kind A380, which has no belt times")
    expect run_command("", input: summer.replace(`"name": "narrow"`, `"name": "wide"`))
      == refusal("the kind wide is listed twice")
    expect run_command("", input: summer.replace("240", "5000000000"))
      == refusal("the belt for EK201 on 2027-06-30 (UTC) is outside 0000-01-02 to 9999-12-31")
    expect run_command("", input: `{"schedules": [], "kinds": [], "shifts": []}`)
      == refusal("there has to be at least one shift")
    expect run_command("", input: summer.replace("18:00", "06:00"))
      == refusal("the shifts day and night have the same name or the same start")
    expect run_command("", input: summer.replace("2027-07-31", "2027-06-30"))
      == refusal(`"peak_dates[0]": must include at least one date`)
  })
}

test "a missing file or a wrong option exits with 2" with scenarios {
  with_tool(() => {
    expect run_command("x")
      == CommandResult { exit_code: 2, stderr: "belts: \"x\": no such file or folder\n" }
    expect run_command("summer.json --format xml").exit_code == 2
  })
}

test "a reader that goes away ends the tool with 141" with scenarios {
  with_tool(() => {
    process = start_command("summer.json")
    process.close_output()
    expect process.wait_for_exit(1m) == 141
  })
}
