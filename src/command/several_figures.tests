// Tests of worksheets that give a point several places.
import server/scenarios { CommandResult, run_command }
import /src/main { refusal, run_with_problem, with_tool }
import /src/samples { bisector_problem, median, midpoint_method, midpoint_problem }

test "several figures need a claim, and are correct if it's true in them all" with scenarios {
  figures = "given A = (0, 0)\ngiven B = (3, 4) or (5, 0)\n"
  stdout = """
    Figure 1: confirmed exactly.
    Figure 2: confirmed exactly.

    CORRECT: every claim is exactly true in every figure tried.

    """

  with_tool(() => {
    expect run_command("", input: figures) == refusal("the worksheet has no claim")
    expect run_command("", input: figures + "claim AB = 5") == CommandResult { stdout }
  })
}

test "a median passes as an angle bisector only in the lucky figure" with scenarios {
  stdout = """
    Figure 1: confirmed exactly.
    Figure 2: misses.
    Figure 3: misses.

    Points, to 6 digits:
      A = (0, 0), given
      B = (4, 0), given
      C = (1, 3), given
      P = (5.09808, 4.09808)
      Q = (-0.0980762, -1.09808)
      X = (2.5, 1.5)

    Claims:
      angle BAX = angle CAX: misses. The first angle is about 30.9638 degrees, which is too narrow by about 9.63754 degrees.

    NOT CORRECT: the method misses in figure 2.

    """

  with_tool(() => {
    expect run_with_problem(bisector_problem, median) == CommandResult { exit_code: 1, stdout }
    expect run_command("--formulas --problem set.txt child.txt").stdout
      .contains("  X = (5/2, 3/2)\n")
  })
}

test "a figure that can't be done lists its points so far" with scenarios {
  stdout = """
    Figure 1: confirmed exactly.
    Figure 2: can't be done (line 3: these two meet twice, and the choice fits both points equally well).

    Points, to 6 digits:
      A = (0, 0), given
      B = (0, 4), given

    NOT CHECKED: the method can't be done in figure 2.

    """

  with_tool(() => {
    expect run_with_problem(midpoint_problem, midpoint_method("M"))
      == CommandResult { exit_code: 2, stdout }
  })
}

test "a claim with no direction in one figure can't be done there" with scenarios {
  input = "given A = (0, 0)\ngiven B = (0, 0) or (1, 0)\nclaim A is on AB"
  stdout = """
    Figure 1: can't be done (line 3: A and B are the same point, so they don't fix a direction).
    Figure 2: confirmed exactly.

    Points, to 6 digits:
      A = (0, 0), given
      B = (0, 0), given, exactly the same point as A

    NOT CHECKED: the method can't be done in figure 1.

    """

  with_tool(() => {
    expect run_command("", input: input) == CommandResult { exit_code: 2, stdout }
  })
}
