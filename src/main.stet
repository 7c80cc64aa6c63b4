// covenant [FILE] [--on DATE] [--attention | --terms]
import cli
import covenant
import io
import system
import time { Date }
import zone

// Reads a board's terms and history, and prints each parcel's protected acreage, house sites and
// breaches. With no FILE, it reads standard input.
data Options {
  file: cli.File?,
  on: Date?,        // the day to report on, such as 2027-01-31 (default: today)
  attention: Bool,  // list only the parcels with a breach or an overdue report
  terms: Bool,      // list each agreement's terms, in place of the standing
}

Options is cli.Cli { file as "FILE", on as "--on DATE" }

fn today() -> Date { zone.local(system.time_zone()).to_local(Clock.now()).date }

fn report_error(exit_code: u8, message: Str) -> u8 {
  io.report(exit_code, "covenant: {system.unquoted_line(message)}")
}

fn output_for(text: Str, day: Date, options: Options) -> Text {
  written = covenant.parse_history(text)
  if options.terms {
    return covenant.terms_text(covenant.terms_of_history(written, day))
  }

  covenant.standing_text(covenant.standing_of_history(written, day), options.attention)
}

fn main() -> u8 {
  options = cli.read<Options>("covenant") catch e { return cli.report(e) }
  if options.terms and options.attention {
    return cli.report(cli.invalid("covenant", "--terms can't be used with --attention"))
  }

  day = options.on else (today() catch e { return report_error(2, "{e}") })
  input = io.reader_or_stdin(options.file?.path()).read_all() catch e {
    return report_error(2, "{e}")
  }

  text = input.utf8() else return report_error(2, "the history isn't UTF-8 text")
  output = output_for(text, day, options) catch e { return report_error(1, "{e}") }
  io.with_stdout(write => write(output)) catch e {
    return report_error(3, "the output is incomplete: {e}")
  }

  0
}
