// compass [--formulas] [--places N] [--problem PROBLEM] [FILE]
//
// Checks the construction in the named worksheet, or in standard input if there's none.
import cli
import io
import system
import ./check
import ./figure { Impasse }
import ./method
import ./reader
import ./report
import ./rounding
import ./worksheet { Mistake, NoClaim, Worksheet }

// Checks a ruler-and-compass construction exactly.
data Options {
  file: cli.File?,
  problem: cli.File?,             // check the worksheet as a method for this problem
  formulas: List<Bool>,           // write coordinates with square roots, and not as decimals
  places: List<rounding.Places>,  // round decimals to N places, from 0 to 12
}

Options is cli.Cli {
  file as "FILE", problem as "--problem PROBLEM", places as "--places N"
}

const not_checked = 2
const output_lost = 4

table exit_code(grade: check.Grade) -> u8 {
  :correct     => 0
  :incorrect   => 1
  :not_checked => not_checked
  :undecided   => 3
}

fn complain(code: u8, message: Str) -> u8 {
  io.report(code, "compass: {system.unquoted_line(message)}")
}

fn read_worksheet(options: Options) -> Worksheet {
  // A problem that's named is never left out, or taken for the child's file.
  claim if succeeds and options.problem is not none {
    any reader.read_with_problem(problem, method_text) returned sheet {
      sheet == result
        and read_text(options.problem) returned problem
        and read_text(options.file) returned method_text
    }
  }

  problem_file = options.problem else return reader.read(read_text(options.file))
  problem = read_text(problem_file)
  reader.read_with_problem(problem, read_text(options.file))
}

// A stray byte does no harm in a comment, and is a mistake with a line number anywhere else.
fn read_text(file: cli.File?) -> Text { io.reader_or_stdin(file?.path()).read_all().utf8_lossy() }

// What a check comes to.
data Answer { text: Text, code: u8 }

// One try is graded just as several are. They differ in the report, and in what's refused without
// one: several tries have nothing to say if there's no claim, and one try has nothing to add to the
// message that a line can't be done.
fn answer(sheet: Worksheet, style: report.Style) -> Answer {
  // The exit code is the worst figure's.
  claim if succeeds {
    any method.survey(surveyed) returned survey {
      surveyed == sheet
        and result.code == match survey.grade() {
          :correct => 0
          :incorrect => 1
          :not_checked => 2
          :undecided => 3
        }
    }
  }

  // Nothing else is refused.
  claim fails == if sheet.has_one_try() { check.check failed _ } else { sheet.claims.is_empty() }

  has_one_try = sheet.has_one_try()
  if not has_one_try and sheet.claims.is_empty() { fail NoClaim { source: :worksheet } }

  survey = method.survey(sheet)
  text = match survey.worst() {
    :impossible(impasse) if has_one_try => fail impasse
    :judged(outcome) if has_one_try => report.text(outcome, style)
    else => report.survey_text(survey, style)
  }

  Answer { text, code: exit_code(survey.grade()) }
}

fn main() -> u8 {
  // Once a worksheet has been checked, the exit code is its answer's, unless the report is lost.
  claim every answer(_, _) returned given {
    result == if io.write_stdout returned _ { given.code } else { 4 }
  }

  // One that can't be understood or carried out is neither passed nor marked wrong.
  claim result == 2 or not (read_text failed _ or answer failed _)
  claim result == 2 or not (reader.read failed _ or reader.read_with_problem failed _)

  // Nor is one that wasn't checked for another reason. Only `--help` and the like give 0 then.
  claim result == 2 or answer returned _ or cli.report returned result

  // What's checked is the worksheet that was read.
  claim before answer(sheet, _) {
    reader.read returned sheet or reader.read_with_problem returned sheet
  }

  // A second problem would replace the first, so only the options that are lists may be repeated.
  options = cli.read<Options>("compass", reject_repeats: true) catch e { return cli.report(e) }
  notation: report.Notation = if options.formulas.is_empty() { :decimals } else { :formulas }
  style = report.Style { notation, places: options.places.last() }
  reply = answer(read_worksheet(options), style) catch e {
    return complain(not_checked, match e {
      io.Error(reason) => "{reason}"
      Mistake(mistake) => mistake.description()
      Impasse(impasse) => impasse.mistake.description()
      NoClaim(missing) => missing.description()
    })
  }

  io.write_stdout(reply.text) catch e {
    return complain(output_lost, "the report is incomplete: {e}")
  }

  reply.code
}
