// zonediff OLD NEW
//
// Only this module reads or prints. The others take text and return text.
import cli
import io
import system
import time
import ./editions { Edition }
import ./problems { Problem }
import ./zone_report { Years }

// Compares two editions of time zone rules.
data Options {
  old_rules: cli.File,        // the old edition of the rules
  new_rules: cli.File,        // the new edition
  first_year: time.Year = 0,  // the first year to list
  last_year: time.Year?,      // the last year to list, by default the one after those in the files
} where first_year <= (last_year else first_year), "--from is after --through"

Options is cli.Cli {
  old_rules as "OLD", new_rules as "NEW", first_year as "--from YEAR", last_year as "--through YEAR"
}

const exit_bad_input: u8 = 2
const exit_lost_output: u8 = 3

// Stops the run before any of the report is printed.
type BadInput { messages: List<Text> }

fn bad_lines(file: cli.File, problems: [Problem]) -> BadInput {
  BadInput { messages: problems.map(problem => "{file.text()}:{problem.line}: {problem.message}") }
}

fn read_text(file: cli.File) -> Text {
  io.read_text(file.path()) catch e { fail BadInput { messages: ["{e.unquoted()}"] } }
}

fn read_edition(file: cli.File) -> Edition {
  text = read_text(file)
  editions.read(text) catch problem { fail bad_lines(file, [problem]) }
}

// By default, the list goes one year past the files, to show the pattern that then repeats.
fn Options.listed_years(self, last_named_year: Int) -> Years {
  last = @last_year else (last_named_year + 1).clamp(@first_year, 9999)
  Years { first: @first_year, last }
}

fn make_report(options: Options) -> Text {
  old_edition = read_edition(options.old_rules)
  new_edition = read_edition(options.new_rules)
  years = options.listed_years(max(old_edition.last_named_year, new_edition.last_named_year))
  zone_report.stretches_section(old_edition, new_edition, years)
}

fn main() -> u8 {
  options = cli.read<Options>("zonediff") catch e { return cli.report(e) }
  report = make_report(options) catch bad {
    for message in bad.messages { Log.line("zonediff: {system.unquoted_line(message)}") }
    return exit_bad_input
  }

  io.write_stdout(report) catch e {
    return io.report(exit_lost_output, "zonediff: the output is incomplete: {e}")
  }

  0
}
