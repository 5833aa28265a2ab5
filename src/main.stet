// The command, which reads a season and prints its timetable.
import belt_timetable { Season, plan }
import cli
import io
import json
import system
import ./report

type Format = patterns | dates | json

// Turns a season of flights, given as JSON in FILE or on standard input, into a timetable for the
// baggage belts.
data Options {
  file: cli.File?,
  format: Format = :patterns,  // tables of patterns, tables of single dates, or patterns as JSON
}

Options is cli.Cli { file as "FILE", format as "--format" }

fn render(input: [u8], format: Format) -> Text {
  planned = plan(json.decode_strict<Season>(input))
  match format {
    :patterns => report.tables(planned, :patterns)
    :dates => report.tables(planned, :dates)
    :json => "{json.pretty(json.encode(planned))}\n"
  }
}

fn report_error(exit_code: u8, message: Str) -> u8 {
  io.report(exit_code, "belts: {system.unquoted_line(message)}")
}

fn main() -> u8 {
  options = cli.read<Options>("belts") catch e { return cli.report(e) }
  input = io.reader_or_stdin(options.file?.path()).read_all() catch e {
    return report_error(2, "{e}")
  }

  output = render(input, options.format) catch e { return report_error(1, "{e}") }
  io.with_stdout(add => add(output)) catch e {
    return report_error(3, "the output is incomplete: {e}")
  }

  0
}
