// These tests run the real main, and the real Python, on a simulated machine. Those of one option
// or one kind of worksheet are in command/, and use the helpers here.
import server/scenarios { CommandResult, run_command, write_file }
import ./samples { base, bisector_problem, equilateral, median, midpoint_method, midpoint_problem }

pub const triangle = equilateral("1, 0") + """
  line AC
  point D where AC meets d, not A
  claim AB = BC

  """

pub fn with_tool(scene: fn()) {
  scenarios.run(main, autostart: false, files: [("triangle.txt", triangle)], scene)
}

pub fn run_with_problem(problem: Str, method: Str) -> CommandResult {
  write_file("set.txt", problem)
  write_file("child.txt", method)
  run_command("--problem set.txt child.txt")
}

pub fn refusal(message: Str) -> CommandResult {
  CommandResult { exit_code: 2, stderr: "compass: {message}\n" }
}

test "a worksheet is read from a file or from standard input" with scenarios {
  stdout = """
    Points, to 6 digits:
      A = (0, 0), given
      B = (1, 0), given
      C = (0.5, 0.866025)
      D = (0.5, 0.866025), exactly the same point as C

    Claims:
      AB = BC: confirmed exactly.

    CORRECT: every claim is exactly true in this figure.

    """

  with_tool(() => {
    expect run_command("triangle.txt") == CommandResult { stdout }
    expect run_command("", input: triangle) == CommandResult { stdout }
  })
}

test "a worksheet that can't be read or followed gets no verdict" with scenarios {
  with_tool(() => {
    expect run_command("x")
      == CommandResult { exit_code: 2, stderr: "compass: \"x\": no such file or folder\n" }
    expect run_command("", input: triangle + "line CD") == CommandResult {
      exit_code: 2,
      stderr: "compass: line 9: these are the same point, so they don't fix a line\n",
    }
  })
}

test "a claim that only looks right is shown how far it misses" with scenarios {
  extra = "point E where c meets d, lower\nclaim CE = 1.7320508\nclaim 2 CD = AB"
  ending = """
      AB = BC: confirmed exactly.
      CE = 1.7320508: misses. The first length is about 1.73205, which is too long by about 7.56888 × 10^-9.
      2 CD = AB: misses. The first length is 0, which is too short by about 1.

    NOT CORRECT: 2 of 3 claims missed.

    """

  with_tool(() => {
    run = run_command("", input: triangle + extra)
    expect run.exit_code == 1 and run.stdout.ends_with(ending)
  })
}

test "a worksheet with no claim isn't called correct" with scenarios {
  with_tool(() => {
    expect run_command("", input: "")
      == CommandResult { exit_code: 2, stdout: "NOT CHECKED: the worksheet has no claim.\n" }
  })
}

test "coordinates can be written exactly" with scenarios {
  with_tool(() => {
    expect run_command("--formulas triangle.txt").stdout.contains("  C = (1/2, √3/2)\n")
  })
}

test "coordinates can be rounded to more places than six digits hold" with scenarios {
  stdout = """
    Points, to 12 places:
      A = (0.000000000000, 0.000000000000), given
      B = (4.000000000000, 0.000000000000), given
      C = (2.000000000000, 3.464101615138)

    Claims:
      angle ACB = 60: confirmed exactly.

    CORRECT: every claim is exactly true in this figure.

    """

  with_tool(() => {
    expect run_command("--places 12", input: equilateral("4, 0") + "claim angle ACB = 60\n")
      == CommandResult { stdout }
  })
}

test "a figure that can't be done has its points rounded" with scenarios {
  stdout = """
    Figure 1: confirmed exactly.
    Figure 2: can't be done (line 3: these two meet twice, and the choice fits both points equally well).

    Points, to 3 places:
      A = (0.000, 0.000), given
      B = (0.000, 4.000), given

    NOT CHECKED: the method can't be done in figure 2.

    """

  with_tool(() => {
    write_file("set.txt", midpoint_problem)
    expect run_command("--places 3 --problem set.txt", input: midpoint_method("M"))
      == CommandResult { exit_code: 2, stdout }
  })
}

test "places that aren't a whole number from 0 to 12 are refused" with scenarios {
  with_tool(() => {
    for places in ["13", "-1", "2.5", "two", "99999999999999999999", ""] {
      run = run_command("--places {places}", input: equilateral("4, 0") + "claim AC = BC\n")
      expect run.exit_code == 2 and run.stdout == "" and run.stderr.lines()[0].contains("--places")
    }
  })
}

test "each number after about is rounded, and claims are quoted as written" with scenarios {
  input = equilateral("4, 0") + """
    point D where c meets d, not C
    line AB
    line CD
    point M where AB meets CD
    point E where CD meets c, upper
    claim AC = BC
    claim CM = 3.125
    claim angle BAC = 45
    claim C is on AB
    claim M is on c

    """

  stdout = """
    Points, to 2 places:
      A = (0.00, 0.00), given
      B = (4.00, 0.00), given
      C = (2.00, 3.46)
      D = (2.00, -3.46)
      M = (2.00, 0.00)
      E = (2.00, 3.46), exactly the same point as C

    Claims:
      AC = BC: confirmed exactly.
      CM = 3.125: misses. The first length is about 3.46, which is too long by about 0.34.
      angle BAC = 45: misses. The first angle is about 60.00 degrees, which is too wide by about 15.00 degrees.
      C is on AB: misses. C is about 3.46 from the line.
      M is on c: misses. M is about 2.00 inside the circle.

    NOT CORRECT: 4 of 5 claims missed.

    """

  with_tool(() => {
    expect run_command("--places 2", input: input) == CommandResult { exit_code: 1, stdout }
  })
}

test "with no places there's no decimal point, and large numbers are written in full"
    with scenarios {
  input = """
    given A = (2.5, -2.5)
    given B = (-0.4, 0.5)
    given C = (12345678, 1.4999999)
    claim AB = 7

    """

  stdout = """
    Points, to 0 places:
      A = (3, -3), given
      B = (0, 1), given
      C = (12345678, 1), given

    Claims:
      AB = 7: misses. The first length is about 4, which is too short by about 3.

    NOT CORRECT: 1 of 1 claim missed.

    """

  with_tool(() => {
    expect run_command("--places 0", input: input) == CommandResult { exit_code: 1, stdout }
  })
}

test "formulas stay exact when the other numbers are rounded" with scenarios {
  input = equilateral("4, 0") + """
    point D where c meets d, not C
    claim CD = 2 AB

    """

  stdout = """
    Points:
      A = (0, 0), given
      B = (4, 0), given
      C = (2, 2√3)
      D = (2, -2√3)

    Claims:
      CD = 2 AB: misses. The first length is about 6.93, which is too short by about 1.07.

    NOT CORRECT: 1 of 1 claim missed.

    """

  with_tool(() => {
    expect run_command("--formulas --places 2", input: input)
      == CommandResult { exit_code: 1, stdout }
  })
}

test "the report on several tries is rounded too" with scenarios {
  stdout = """
    Figure 1: confirmed exactly.
    Figure 2: misses.
    Figure 3: misses.

    Points, to 1 place:
      A = (0.0, 0.0), given
      B = (4.0, 0.0), given
      C = (1.0, 3.0), given
      P = (5.1, 4.1)
      Q = (-0.1, -1.1)
      X = (2.5, 1.5)

    Claims:
      angle BAX = angle CAX: misses. The first angle is about 31.0 degrees, which is too narrow by about 9.6 degrees.

    NOT CORRECT: the method misses in figure 2.

    """

  with_tool(() => {
    write_file("set.txt", bisector_problem)
    expect run_command("--places 1 --problem set.txt", input: median)
      == CommandResult { exit_code: 1, stdout }
  })
}

test "free radii are rounded, even with formulas or in a try that can't be done" with scenarios {
  input = """
    given A = (0, 0)
    circle c center A any radius
    given B = (1, 1)
    circle e center B any radius over AB
    {each("", "line AA")}
    claim A is on e
    """

  with_tool(() => {
    run = run_command("--places 2 {each("", "--formulas")}", input: input)
    expect run.stdout.contains("  c has radius 0.83, free\n  e has radius 42.51, free\n")
  })
}

test "the other options may be repeated, and the last value counts" with scenarios {
  with_tool(() => {
    expect run_command("--places 1 --places 2 triangle.txt").stdout.contains("C = (0.50, 0.87)")
    expect run_command("--formulas --formulas triangle.txt").stdout.contains("C = (1/2, √3/2)")
  })
}

test "everyday lengths give plain formulas" with scenarios {
  with_tool(() => {
    for (end, written, top) in [
      ("12.7, 0", "127/10, 0", "127/20, 127√3/20"),
      ("10, 1", "10, 1", "5 - √3/2, 1/2 + 5√3"),
      ("99.73, 0", "9973/100, 0", "9973/200, 9973√3/200"),
    ] {
      stdout = """
        Points:
          A = (0, 0), given
          B = ({written}), given
          C = ({top})

        Claims:
          AC = BC: confirmed exactly.

        CORRECT: every claim is exactly true in this figure.

        """

      input = equilateral(end) + "claim AC = BC\n"
      expect run_command("--formulas", input: input) == CommandResult { stdout }
    }
  })
}

test "a step that can't be done leaves no nested root in a figure that needs none" with scenarios {
  start = samples.nested(1) + "given Z = (0, 1) or (0, 2)\ncircle e center A through X1\n"
  with_tool(() => {
    run = run_command("--formulas", input: start + "point P where e meets BU\nclaim A = A")
    expect run.exit_code == 2 and run.stdout.contains("  X1 = (1 + √3, 0)\n")
    expect not run.stdout.contains("Nested roots")

    stopped_later = start + "point P where e meets BU, upper\nline AA\nclaim A = A"
    expect run_command("--formulas", input: stopped_later).stdout
      .contains("Nested roots:\n  r1 = √(3 + 2√3)\n")
  })
}
