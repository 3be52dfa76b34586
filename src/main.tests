// These tests run the real main, and the real Python, on a simulated machine. Those of one option
// or one kind of worksheet are in command/, and use the helpers here.
import server/scenarios { CommandResult, run_command, write_file }
import ./samples { equilateral }

pub const triangle = equilateral("1, 0") + """
  line AC
  point D where AC meets d, not A
  claim AB = BC

  """

pub fn with_tool(scene: fn()) {
  scenarios.run(main, autostart: false, files: [("triangle.txt", triangle)], scene)
}

pub fn run_with_problem(problem: Str, method: Str) -> CommandResult {
  write_file("set.txt", problem)
  write_file("child.txt", method)
  run_command("--problem set.txt child.txt")
}

pub fn refusal(message: Str) -> CommandResult {
  CommandResult { exit_code: 2, stderr: "compass: {message}\n" }
}

const readme: [u8] = embed "../README.md"
const durer: [u8] = embed "../examples/durer.txt"

fn is_in_readme(text: Str) -> Bool {
  indented = text.lines().map(line => if line.is_empty() { "" } else { "    {line}" })
  readme.contains("\n\n{indented.join("\n")}\n\n")
}

test "README.md shows a whole worksheet, and its whole report" with scenarios {
  input = durer.utf8_lossy()
  with_tool(() => {
    run = run_command("", input: input)
    expect run.exit_code == 1 and is_in_readme(input) and is_in_readme(run.stdout)
  })
}

test "a worksheet is read from a file or from standard input" with scenarios {
  stdout = """
    Points, to 6 digits:
      A = (0, 0), given
      B = (1, 0), given
      C = (0.5, 0.866025)
      D = (0.5, 0.866025), exactly the same point as C

    Claims:
      AB = BC: confirmed exactly.

    CORRECT: every claim is exactly true in this figure.

    """

  with_tool(() => {
    expect run_command("triangle.txt") == CommandResult { stdout }
    expect run_command("", input: triangle) == CommandResult { stdout }
  })
}

test "a worksheet that can't be read or followed gets no verdict" with scenarios {
  with_tool(() => {
    expect run_command("x")
      == CommandResult { exit_code: 2, stderr: "compass: \"x\": no such file or folder\n" }
    expect run_command("", input: triangle + "line CD") == CommandResult {
      exit_code: 2,
      stderr: "compass: line 9: these are the same point, so they don't fix a line\n",
    }
  })
}

test "a claim that only looks right is shown how far it misses" with scenarios {
  extra = "point E where c meets d, lower\nclaim CE = 1.7320508\nclaim 2 CD = AB"
  ending = """
      AB = BC: confirmed exactly.
      CE = 1.7320508: misses. The first length is about 1.73205, which is too long by about 7.56888 × 10^-9.
      2 CD = AB: misses. The first length is 0, which is too short by about 1.

    NOT CORRECT: 2 of 3 claims missed.

    """

  with_tool(() => {
    run = run_command("", input: triangle + extra)
    expect run.exit_code == 1 and run.stdout.ends_with(ending)
  })
}

test "a worksheet with no claim isn't called correct" with scenarios {
  with_tool(() => {
    expect run_command("", input: "")
      == CommandResult { exit_code: 2, stdout: "NOT CHECKED: the worksheet has no claim.\n" }
  })
}

test "with one try and no claim, the points are still listed" with scenarios {
  input = equilateral("2, 0")
  stdout = """
    Points, to 6 digits:
      A = (0, 0), given
      B = (2, 0), given
      C = (1, 1.73205)

    NOT CHECKED: the worksheet has no claim.

    """

  with_tool(() => {
    expect run_command("", input: input) == CommandResult { exit_code: 2, stdout }
  })
}

test "with several tries and no claim, there's no report" with scenarios {
  input = "given A = (0, 0)\ngiven B = (2, 0) or (3, 1)\n{samples.apex_steps}"
  with_tool(() => {
    expect run_command("", input: input) == refusal("the worksheet has no claim")
  })
}

test "with one try, a step that can't be done gets no report" with scenarios {
  input = equilateral("2, 0") + "point D where c meets d, left\nclaim AC = AD\n"
  with_tool(() => {
    expect run_command("", input: input)
      == refusal("line 6: these two meet twice, and the choice fits both points equally well")
  })
}

test "--places and --formulas may be repeated, and the last value counts" with scenarios {
  with_tool(() => {
    expect run_command("--places 1 --places 2 triangle.txt").stdout.contains("C = (0.50, 0.87)")
    expect run_command("--formulas --formulas triangle.txt").stdout.contains("C = (1/2, √3/2)")
  })
}
