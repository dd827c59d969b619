// The command that drives the library.
import cli
import io
import json
import system
import ./election { Election }
import ./polling
import ./report

// Shares poll workers, check-in desks and voting booths among precincts.
data Options {
  file: cli.FileOrDash?,  // the election, as JSON (default: standard input)
  seat_count: u16?,       // choose whom to train, for at most N training seats
  as_json: Bool,          // print the plan as JSON
}

Options is cli.Cli {
  file as "FILE", seat_count as "--seats N", as_json as "--json"
}

const bad_input = 2
const lost_output = 3

fn read_election(file: cli.FileOrDash?) -> Election {
  json.decode_strict<Election>(io.reader_or_stdin(file?.path()).read_all())
}

fn answer(election: Election, options: Options) -> Text {
  if options.seat_count is some(seat_count) {
    seating = polling.choose_training(election, seat_count)
    return if options.as_json {
      "{json.encode(seating)}\n"
    } else {
      report.with_seats(seating, seat_count)
    }
  }

  plan = polling.allocate(election)
  if options.as_json { "{json.encode(plan)}\n" } else { report.text(plan) }
}

fn report_error(exit_code: u8, message: Str) -> u8 {
  io.report(exit_code, "polling: {system.unquoted_line(message)}")
}

fn main() -> u8 {
  options = cli.read<Options>("polling") catch e { return cli.report(e) }
  election = read_election(options.file) catch e { return report_error(bad_input, "{e}") }
  output = answer(election, options) catch e { return report_error(bad_input, "{e}") }
  io.with_stdout(add => add(output)) catch e {
    return report_error(lost_output, "the output is incomplete: {e}")
  }

  0
}
