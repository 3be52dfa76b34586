// compass [FILE]
//
// Checks the construction in the named worksheet, or in standard input if there's none.
import cli
import io
import system
import ./figure
import ./reader
import ./report

// Checks a ruler-and-compass construction exactly.
data Options { file: cli.File? }

Options is cli.Cli { file as "FILE" }

const not_checked = 2
const output_lost = 4

fn complain(exit_code: u8, message: Str) -> u8 {
  io.report(exit_code, "compass: {system.unquoted_line(message)}")
}

fn main() -> u8 {
  options = cli.read<Options>("compass") catch e { return cli.report(e) }
  bytes = io.reader_or_stdin(options.file?.path()).read_all() catch e {
    return complain(not_checked, "{e}")
  }

  // A stray byte does no harm in a comment, and is a mistake with a line number anywhere else.
  (drawn, stopped) = figure.draw(reader.read(bytes.utf8_lossy()).steps) catch mistake {
    return complain(not_checked, "line {mistake.line_number}: {mistake.message}")
  }

  var text = report.points(drawn) catch _ { return complain(3, "the numbers are too long to show") }
  if stopped is some(stop) { text.add(report.stop(stop)) }
  io.write_stdout(text) catch e {
    return complain(output_lost, "the report is incomplete: {e}")
  }

  if stopped is none { 0 } else { 3 }
}
