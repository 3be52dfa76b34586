// compass [--formulas] [FILE]
//
// Checks the construction in the named worksheet, or in standard input if there's none.
import cli
import io
import system
import ./check
import ./reader
import ./report

// Checks a ruler-and-compass construction exactly.
data Options {
  file: cli.File?,
  formulas: Bool,  // write coordinates with square roots, and not as decimals
}

Options is cli.Cli { file as "FILE" }

const not_checked = 2
const output_lost = 4

table exit_code(conclusion: check.Conclusion) -> u8 {
  :correct         => 0
  :incorrect       => 1
  :nothing_claimed => not_checked
  :undecided       => 3
}

fn complain(code: u8, message: Str) -> u8 {
  io.report(code, "compass: {system.unquoted_line(message)}")
}

fn main() -> u8 {
  // Once a worksheet has been checked, the exit code is its conclusion's, unless the report is
  // lost.
  claim every check.check(_) returned outcome {
    result
      == if io.write_stdout returned _ {
        match outcome.conclusion() {
          :correct => 0
          :incorrect => 1
          :nothing_claimed => 2
          :undecided => 3
        }
      } else {
        4
      }
  }

  // One that can't be understood or carried out is neither passed nor marked wrong.
  claim result == 2 or not (reader.read failed _ or check.check failed _)

  // Nor is one that wasn't checked for another reason. Only `--help` and the like give 0 then.
  claim result == 2 or check.check returned _ or cli.report returned result

  // What's checked is the worksheet that was read.
  claim before check.check(sheet) { reader.read returned sheet }

  options = cli.read<Options>("compass") catch e { return cli.report(e) }
  bytes = io.reader_or_stdin(options.file?.path()).read_all() catch e {
    return complain(not_checked, "{e}")
  }

  // A stray byte does no harm in a comment, and is a mistake with a line number anywhere else.
  outcome = check.check(reader.read(bytes.utf8_lossy())) catch mistake {
    return complain(not_checked, "line {mistake.line_number}: {mistake.message}")
  }

  notation: report.Notation = if options.formulas { :formulas } else { :decimals }
  io.write_stdout(report.text(outcome, notation)) catch e {
    return complain(output_lost, "the report is incomplete: {e}")
  }

  exit_code(outcome.conclusion())
}
