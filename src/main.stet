// compass [--formulas] [--places N] [--problem PROBLEM] [FILE]
//
// Checks the construction in the named worksheet, or in standard input if there's none.
import cli
import io
import system
import ./check
import ./figure { Impasse }
import ./method
import ./reader
import ./report
import ./rounding
import ./worksheet { Mistake, NoClaim, Worksheet }

// Checks a ruler-and-compass construction exactly.
data Options {
  file: cli.File?,
  problem: cli.File?,             // check the worksheet as a method for this problem
  formulas: List<Bool>,           // write coordinates with square roots, and not as decimals
  places: List<rounding.Places>,  // round decimals to N places, from 0 to 12
}

Options is cli.Cli {
  file as "FILE", problem as "--problem PROBLEM", places as "--places N"
}

const not_checked = 2
const output_lost = 4

table exit_code(conclusion: check.Conclusion) -> u8 {
  :correct         => 0
  :incorrect       => 1
  :nothing_claimed => not_checked
  :undecided       => 3
}

table survey_exit_code(grade: method.Grade) -> u8 {
  :confirmed  => 0
  :misses     => 1
  :impossible => not_checked
  :undecided  => 3
}

fn complain(code: u8, message: Str) -> u8 {
  io.report(code, "compass: {system.unquoted_line(message)}")
}

fn read_worksheet(options: Options) -> Worksheet {
  // A problem that's named is never left out, or taken for the child's file.
  claim if succeeds and options.problem is not none {
    any reader.read_with_problem(problem, method_text) returned sheet {
      sheet == result
        and read_text(options.problem) returned problem
        and read_text(options.file) returned method_text
    }
  }

  problem_file = options.problem else return reader.read(read_text(options.file))
  problem = read_text(problem_file)
  reader.read_with_problem(problem, read_text(options.file))
}

// A stray byte does no harm in a comment, and is a mistake with a line number anywhere else.
fn read_text(file: cli.File?) -> Text { io.reader_or_stdin(file?.path()).read_all().utf8_lossy() }

// What a check comes to.
data Answer { text: Text, code: u8 }

fn answer(sheet: Worksheet, style: report.Style) -> Answer {
  // With one try in all, the exit code is its conclusion's.
  claim if succeeds and sheet.has_one_try() {
    any check.check(checked, _) returned outcome {
      checked == sheet
        and result.code == match outcome.conclusion() {
          :correct => 0
          :incorrect => 1
          :nothing_claimed => 2
          :undecided => 3
        }
    }
  }

  claim if sheet.has_one_try() { fails == check.check failed _ }

  // With several, it's the worst figure's.
  claim if succeeds and not sheet.has_one_try() {
    any method.survey(surveyed) returned survey {
      surveyed == sheet
        and result.code == match survey.grade() {
          :confirmed => 0
          :misses => 1
          :impossible => 2
          :undecided => 3
        }
    }
  }

  if sheet.has_one_try() {
    outcome = check.check(sheet)
    return Answer { text: report.text(outcome, style), code: exit_code(outcome.conclusion()) }
  }

  survey = method.survey(sheet)
  Answer { text: report.survey_text(survey, style), code: survey_exit_code(survey.grade()) }
}

fn main() -> u8 {
  // Once a worksheet has been checked, the exit code is its answer's, unless the report is lost.
  claim every answer(_, _) returned given {
    result == if io.write_stdout returned _ { given.code } else { 4 }
  }

  // One that can't be understood or carried out is neither passed nor marked wrong.
  claim result == 2 or not (read_text failed _ or answer failed _)
  claim result == 2 or not (reader.read failed _ or reader.read_with_problem failed _)

  // Nor is one that wasn't checked for another reason. Only `--help` and the like give 0 then.
  claim result == 2 or answer returned _ or cli.report returned result

  // What's checked is the worksheet that was read.
  claim before answer(sheet, _) {
    reader.read returned sheet or reader.read_with_problem returned sheet
  }

  // A second problem would replace the first, so only the options that are lists may be repeated.
  options = cli.read<Options>("compass", reject_repeats: true) catch e { return cli.report(e) }
  notation: report.Notation = if options.formulas.is_empty() { :decimals } else { :formulas }
  style = report.Style { notation, places: options.places.last() }
  reply = answer(read_worksheet(options), style) catch e {
    return complain(not_checked, match e {
      io.Error(reason) => "{reason}"
      Mistake(mistake) => mistake.description()
      Impasse(impasse) => impasse.mistake.description()
      NoClaim(missing) => missing.description()
    })
  }

  io.write_stdout(reply.text) catch e {
    return complain(output_lost, "the report is incomplete: {e}")
  }

  reply.code
}
