// title-chart [--acres N] [FILE]
import cli
import io
import printf
import system
import time { Date }
import zone
import ./acres { Tract }
import ./findings
import ./gaps
import ./mistake { Mistake }
import ./reading
import ./report

// Reads a drawn history of land transfers, and lists who owns what today, any gaps, and the chain
// behind each share. With no FILE, it reads standard input. A chart looks like this:
//
// [Ada Miller, died 1920]
// | 1921-03-04 will
// +----------------+
// | 3/4 of share   | 1/4 of whole
// [Ben Miller]     [Cora Hale]
//
// Exits with 0 if there are no gaps, 1 if there are, and 2 if the chart can't be read.
data Options {
  file: cli.FileOrDash?,
  // also show each share in acres, where the whole property has N, as in 160 or 39.5
  acres: Tract?,
}

Options is cli.Cli { file as "FILE", acres as "--acres N" }

table Exit    | code: u8 {
  complete    | 0
  has_gaps    | 1
  unreadable  | 2
  output_lost | 3
}

fn main() -> u8 {
  options = cli.read<Options>("title-chart", reject_repeats: true) catch e { return cli.report(e) }
  run(options).code
}

fn run(options: Options) -> Exit {
  bytes = io.reader_or_stdin(options.file?.path()).read_all() catch e {
    return complain(:unreadable, "{e}")
  }

  drawing = bytes.utf8() else return complain(:unreadable, "the chart isn't UTF-8 text")
  today = local_date() catch e { return complain(:unreadable, "{e}") }
  found = findings.examine(reading.read_chart(drawing), today) catch mistake {
    return complain(:unreadable, point_out(mistake, drawing))
  }

  all_gaps = gaps.find_gaps(found)
  io.with_stdout(add => report.write(found, all_gaps, options.acres, add)) catch e {
    return complain(:output_lost, "the report is incomplete: {e}")
  }

  if all_gaps.is_empty() { :complete } else { :has_gaps }
}

fn local_date() -> Date { zone.local(system.time_zone()).to_local(Clock.now()).date }

// Returns the message, and then the row that it's about with a caret under the place.
fn point_out(mistake: Mistake, drawing: Str) -> Text {
  place = mistake.place
  message = "{place}: {mistake.message}"
  row = drawing.trim_prefix("\u{feff}").lines().get(place.line - 1) else return message
  "{message}\n  {printf.replace_control_chars(row)}\n  {"^".pad_start(place.column)}"
}

fn complain(exit: Exit, message: Str) -> Exit {
  io.print_error("title-chart: {message}")
  exit
}
