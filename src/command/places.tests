// Tests of `--places`.
import server/scenarios { CommandResult, run_command, write_file }
import /src/main { with_tool }
import /src/samples { bisector_problem, equilateral, median, midpoint_method, midpoint_problem }

test "each number after about is rounded, and claims are quoted as written" with scenarios {
  input = equilateral("4, 0") + """
    point D where c meets d, not C
    line AB
    line CD
    point M where AB meets CD
    point E where CD meets c, upper
    claim AC = BC
    claim CM = 3.125
    claim angle BAC = 45
    claim C is on AB
    claim M is on c

    """

  stdout = """
    Points, to 2 places:
      A = (0.00, 0.00), given
      B = (4.00, 0.00), given
      C = (2.00, 3.46)
      D = (2.00, -3.46)
      M = (2.00, 0.00)
      E = (2.00, 3.46), exactly the same point as C

    Claims:
      AC = BC: confirmed exactly.
      CM = 3.125: misses. The first length is about 3.46, which is too long by about 0.34.
      angle BAC = 45: misses. The first angle is about 60.00 degrees, which is too wide by about 15.00 degrees.
      C is on AB: misses. C is about 3.46 from the line.
      M is on c: misses. M is about 2.00 inside the circle.

    NOT CORRECT: 4 of 5 claims missed.

    """

  with_tool(() => {
    expect run_command("--places 2", input: input) == CommandResult { exit_code: 1, stdout }
  })
}

test "only a gap that would round to zero keeps its six digits" with scenarios {
  input = equilateral("2, 0") + """
    point D where c meets d, not C
    given E = (1, 1.732)
    claim CD = 3.4641
    claim C = E
    claim AC is parallel to DB
    claim AE is parallel to DB
    claim AC is perpendicular to BC
    claim E is the midpoint of AB
    claim CC = 0.125

    """

  stdout = """
    Points, to 2 places:
      A = (0.00, 0.00), given
      B = (2.00, 0.00), given
      C = (1.00, 1.73)
      D = (1.00, -1.73)
      E = (1.00, 1.73), given

    Claims:
      CD = 3.4641: misses. The first length is about 3.46, which is too long by about 0.00000161514.
      C = E: misses. The points are about 0.0000508076 apart.
      AC is parallel to DB: confirmed exactly.
      AE is parallel to DB: misses. The lines are about 0.000727781 degrees from parallel.
      AC is perpendicular to BC: misses. The lines are about 30.00 degrees from a right angle.
      E is the midpoint of AB: misses. E is about 1.73 from the midpoint.
      CC = 0.125: misses. The first length is 0, which is too short by about 0.13.

    NOT CORRECT: 6 of 7 claims missed.

    """

  with_tool(() => {
    expect run_command("--places 2", input: input) == CommandResult { exit_code: 1, stdout }
  })
}

test "with no places there's no decimal point, and large numbers are written in full"
    with scenarios {
  input = """
    given A = (2.5, -2.5)
    given B = (-0.4, 0.5)
    given C = (12345678, 1.4999999)
    claim AB = 7

    """

  stdout = """
    Points, to 0 places:
      A = (3, -3), given
      B = (0, 1), given
      C = (12345678, 1), given

    Claims:
      AB = 7: misses. The first length is about 4, which is too short by about 3.

    NOT CORRECT: 1 of 1 claim missed.

    """

  with_tool(() => {
    expect run_command("--places 0", input: input) == CommandResult { exit_code: 1, stdout }
  })
}

test "coordinates can be rounded to more places than six digits hold" with scenarios {
  stdout = """
    Points, to 12 places:
      A = (0.000000000000, 0.000000000000), given
      B = (4.000000000000, 0.000000000000), given
      C = (2.000000000000, 3.464101615138)

    Claims:
      angle ACB = 60: confirmed exactly.

    CORRECT: every claim is exactly true in this figure.

    """

  with_tool(() => {
    expect run_command("--places 12", input: equilateral("4, 0") + "claim angle ACB = 60\n")
      == CommandResult { stdout }
  })
}

test "formulas stay exact when the other numbers are rounded" with scenarios {
  input = equilateral("4, 0") + """
    point D where c meets d, not C
    claim CD = 2 AB

    """

  stdout = """
    Points:
      A = (0, 0), given
      B = (4, 0), given
      C = (2, 2√3)
      D = (2, -2√3)

    Claims:
      CD = 2 AB: misses. The first length is about 6.93, which is too short by about 1.07.

    NOT CORRECT: 1 of 1 claim missed.

    """

  with_tool(() => {
    expect run_command("--formulas --places 2", input: input)
      == CommandResult { exit_code: 1, stdout }
  })
}

test "the report on several tries is rounded too" with scenarios {
  stdout = """
    Figure 1: confirmed exactly.
    Figure 2: misses.
    Figure 3: misses.

    Points, to 1 place:
      A = (0.0, 0.0), given
      B = (4.0, 0.0), given
      C = (1.0, 3.0), given
      P = (5.1, 4.1)
      Q = (-0.1, -1.1)
      X = (2.5, 1.5)

    Claims:
      angle BAX = angle CAX: misses. The first angle is about 31.0 degrees, which is too narrow by about 9.6 degrees.

    NOT CORRECT: the method misses in figure 2.

    """

  with_tool(() => {
    write_file("set.txt", bisector_problem)
    expect run_command("--places 1 --problem set.txt", input: median)
      == CommandResult { exit_code: 1, stdout }
  })
}

test "a figure that can't be done has its points rounded" with scenarios {
  stdout = """
    Figure 1: confirmed exactly.
    Figure 2: can't be done (line 3: these two meet twice, and the choice fits both points equally well).

    Points, to 3 places:
      A = (0.000, 0.000), given
      B = (0.000, 4.000), given

    NOT CHECKED: the method can't be done in figure 2.

    """

  with_tool(() => {
    write_file("set.txt", midpoint_problem)
    expect run_command("--places 3 --problem set.txt", input: midpoint_method("M"))
      == CommandResult { exit_code: 2, stdout }
  })
}

test "free radii are rounded, even with formulas or in a try that can't be done" with scenarios {
  input = """
    given A = (0, 0)
    circle c center A any radius
    given B = (1, 1)
    circle e center B any radius over AB
    {each("", "line AA")}
    claim A is on e
    """

  with_tool(() => {
    run = run_command("--places 2 {each("", "--formulas")}", input: input)
    expect run.stdout.contains("  c has radius 0.83, free\n  e has radius 42.51, free\n")
  })
}

test "places that aren't a whole number from 0 to 12 are refused" with scenarios {
  with_tool(() => {
    for places in ["13", "-1", "2.5", "two", "99999999999999999999", ""] {
      run = run_command("--places {places}", input: equilateral("4, 0") + "claim AC = BC\n")
      expect run.exit_code == 2 and run.stdout == "" and run.stderr.lines()[0].contains("--places")
    }
  })
}
