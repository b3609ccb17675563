// The command: it reads a trip's records as JSON, and prints what the library decides.
import cli
import io
import json
import system
import time { Date }
import zone
import ./clearance { BadRecords, Records }
import ./report

// Decides which pupils have permission for each part of a school trip.
data Options {
  file: cli.File?,   // the trip's records, as JSON. Without it, they're read from standard input
  today: Date?,      // the day to decide on, such as 2026-11-19, in place of the clock's
  as_json: Bool,     // print JSON in place of a report
  keep_going: Bool,  // set aside each paper that has a mistake, and list it for mending
}

Options is cli.Cli {
  file as "FILE", today as "--today DATE", as_json as "--json", keep_going as "--keep-going"
}

type Failure = bad_records(messages: List<Text>) | cannot_start(Text) | output_lost(Text)

fn read_records(file: cli.File?) -> Records {
  input = io.reader_or_stdin(file?.path()).read_all() catch e { fail Failure.cannot_start("{e}") }

  // This is strict because a misspelled field, such as a slip's "no", would otherwise be skipped.
  json.decode_strict<Records>(input) catch e { fail Failure.bad_records(["{e}"]) }
}

fn local_date() -> Date {
  local = zone.local(system.time_zone()) catch e { fail Failure.cannot_start("{e}") }
  local.to_local(Clock.now()).date
}

fn run(options: Options) {
  records = read_records(options.file)
  today = options.today else local_date()
  outcome = clearance.clear(records, today, options.keep_going) catch BadRecords(bad) {
    fail Failure.bad_records(bad.mistakes.map(mistake => mistake.message()))
  }

  output = if options.as_json {
    json.pretty(json.encode(outcome)) + "\n"
  } else {
    report.text(records.trip, outcome)
  }

  io.write_stdout(output) catch e { fail Failure.output_lost("the output is incomplete: {e}") }
}

fn report_errors(exit_code: u8, messages: [Text]) -> u8 {
  for message in messages {
    _ = io.report(exit_code, "cleared: {system.unquoted_line(message)}")
  }

  exit_code
}

fn main() -> u8 {
  options = cli.read<Options>("cleared") catch e { return cli.report(e) }
  run(options) catch failure {
    return match failure {
      :bad_records(messages) => report_errors(1, messages)
      :cannot_start(message) => report_errors(2, [message])
      :output_lost(message) => report_errors(3, [message])
    }
  }

  0
}
