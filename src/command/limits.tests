// Tests of figures that are too deep or too much work, and of one that only seems so.
import server/scenarios { CommandResult, run_command }
import /src/main { triangle, with_tool }
import /src/samples { halvings }

test "a construction that's too deep names its line, and judges no claim" with scenarios {
  // The first claim is true and the second is false, and neither needs the deep point.
  input = samples.nested(7) + "claim AB = 1\nclaim AB = 2\n"
  ending = """
      X6 = (7.10636, 0)

    Claims:
      AB = 1: undecided.
      AB = 2: undecided.

    UNDECIDED: line 32 needs square roots nested more than 6 deep. The construction may still be right.

    """

  with_tool(() => {
    run = run_command("", input: input)
    expect run.exit_code == 3 and run.stderr == "" and run.stdout.ends_with(ending)
  })
}

test "a figure that's too deep lists its points so far" with scenarios {
  input = halvings("(1, 1)", 7) + "claim AB = 1\nclaim AB = 2\n"
  stdout = """
    Points, to 6 digits:
      A = (0, 0), given
      B = (1, 0), given
      P = (1, 1), given
      V1 = (-1.41421, 0)
      V2 = (-4.02734, 0)
      V3 = (-9.15317, 0)
      V4 = (-19.3555, 0)
      V5 = (-39.7355, 0)
      V6 = (-80.4832, 0)

    Claims:
      AB = 1: undecided.
      AB = 2: undecided.

    UNDECIDED: line 18 needs square roots nested more than 6 deep. The construction may still be right.

    """

  with_tool(() => {
    expect run_command("", input: input) == CommandResult { exit_code: 3, stdout }
  })
}

test "a miss counts even if another figure is too deep" with scenarios {
  stdout = """
    Figure 1: undecided (line 18 needs square roots nested more than 6 deep).
    Figure 2: misses.

    Points, to 6 digits:
      A = (0, 0), given
      B = (1, 0), given
      P = (0, 1), given
      V1 = (-1, 0)
      V2 = (-2.41421, 0)
      V3 = (-5.02734, 0)
      V4 = (-10.1532, 0)
      V5 = (-20.3555, 0)
      V6 = (-40.7355, 0)
      V7 = (-81.4832, 0)

    Claims:
      angle PV7B = 1/100 angle PAB: misses. The first angle is about 0.703125 degrees, which is too narrow by about 0.196875 degrees.

    NOT CORRECT: the method misses in figure 2.

    """

  input = halvings("(1, 1) or (0, 1)", 7) + "claim angle PV7B = 1/100 angle PAB\n"
  with_tool(() => {
    expect run_command("", input: input) == CommandResult { exit_code: 1, stdout }
  })
}

test "a method that's too deep in one figure, and right in the other, is undecided" with scenarios {
  ending = """
    Claims:
      angle PV7B = 1/128 angle PAB: undecided.

    UNDECIDED: figure 1 couldn't be checked. The method may still be right.

    """

  input = halvings("(1, 1) or (0, 1)", 7) + "claim angle PV7B = 1/128 angle PAB\n"
  with_tool(() => {
    run = run_command("", input: input)
    expect run.exit_code == 3 and run.stdout.ends_with(ending)
    expect run.stdout.contains(" deep).\nFigure 2: confirmed exactly.\n\nPoints, to 6 digits:\n")
  })
}

test "the figure that's too deep is the one that's shown" with scenarios {
  input = halvings("(0, 1) or (1, 1)", 7) + "claim angle PAB = 128 angle PV7B\n"
  stdout = """
    Figure 1: confirmed exactly.
    Figure 2: undecided (line 18 needs square roots nested more than 6 deep).

    Points, to 6 digits:
      A = (0, 0), given
      B = (1, 0), given
      P = (1, 1), given
      V1 = (-1.41421, 0)
      V2 = (-4.02734, 0)
      V3 = (-9.15317, 0)
      V4 = (-19.3555, 0)
      V5 = (-39.7355, 0)
      V6 = (-80.4832, 0)

    Claims:
      angle PAB = 128 angle PV7B: undecided.

    UNDECIDED: figure 2 couldn't be checked. The method may still be right.

    """

  with_tool(() => {
    expect run_command("", input: input) == CommandResult { exit_code: 3, stdout }
  })
}

test "a figure with seven roots, and none inside another, is judged" with scenarios {
  var input = """
    given O = (0, 0)
    given P1 = (1, 0)
    given H = (0, 2)
    given G1 = (1, 1)
    given G2 = (2, 1)
    given G3 = (3, 2)
    given G4 = (4, 1)
    given G5 = (5, 2)
    given G6 = (6, 1)
    given G7 = (5, 4)
    line OP1

    """

  for n in 1..=7 {
    input.add("line OG{n}\ncircle c{n} center O through P{n}\n")
    input.add("point Q{n} where c{n} meets OG{n}, upper\n")
    if n < 7 {
      input.add("line HQ{n}\npoint P{n + 1} where HQ{n} meets OP1\n")
    }
  }

  input.add("claim OQ7 = OP7\nclaim OQ7 = 2\n")
  stdout = """
    Points, to 6 digits:
      O = (0, 0), given
      P1 = (1, 0), given
      H = (0, 2), given
      G1 = (1, 1), given
      G2 = (2, 1), given
      G3 = (3, 2), given
      G4 = (4, 1), given
      G5 = (5, 2), given
      G6 = (6, 1), given
      G7 = (5, 4), given
      Q1 = (0.707107, 0.707107)
      P2 = (1.09384, 0)
      Q2 = (0.978357, 0.489178)
      P3 = (1.29513, 0)
      Q3 = (1.07762, 0.71841)
      P4 = (1.68169, 0)
      Q4 = (1.63147, 0.407869)
      P5 = (2.04942, 0)
      Q5 = (1.90284, 0.761136)
      P6 = (3.07191, 0)
      Q6 = (3.03011, 0.505019)
      P7 = (4.05372, 0)
      Q7 = (3.16542, 2.53234)

    Claims:
      OQ7 = OP7: confirmed exactly.
      OQ7 = 2: misses. The first length is about 4.05372, which is too long by about 2.05372.

    NOT CORRECT: 1 of 2 claims missed.

    """

  with_tool(() => {
    expect run_command("", input: input) == CommandResult { exit_code: 1, stdout }
    expect not run_command("--formulas", input: input).stdout.contains("Nested roots")
  })
}

test "a claim that's too much work says so, and the others are still judged" with scenarios {
  huge = "AB = 1{"0".repeat(300_000)}"
  undecided = "  {huge}: undecided. It needs more arithmetic than the checker can do.\n"
  with_tool(() => {
    alone = run_command("", input: "{triangle}claim {huge}")
    expect alone.exit_code == 3
    expect alone.stdout.ends_with("""
        AB = BC: confirmed exactly.
      {undecided}
      UNDECIDED: not every claim could be checked. The construction may still be right.

      """)

    with_miss = run_command("", input: "{triangle}claim {huge}\nclaim AB = 2")
    expect with_miss.exit_code == 1 and with_miss.stdout.contains(undecided)
    expect with_miss.stdout.ends_with("\nNOT CORRECT: 1 of 3 claims missed.\n")
  })
}
