// Tests of free points and free radii.
import server/scenarios { CommandResult, run_command, write_file }
import /src/main { refusal, with_tool }
import /src/samples { base, bisector_problem }

const one_figure_confirmed = """
  Figure 1: confirmed exactly.

  CORRECT: every claim is exactly true in every figure tried.

  """

test "a free point is marked, and is the same on every run" with scenarios {
  free = base("1, 0") + "point P anywhere between A and B\n"
  with_tool(() => {
    run = run_command("--formulas", input: free + "claim AP = PB")
    expect run.exit_code == 1 and run.stdout.contains("\n  P = (547/1009, 0), free\n")
    expect run_command("", input: free) == refusal("the worksheet has no claim")
  })
}

test "what holds for any points is confirmed with free ones" with scenarios {
  input = """
    given O = (0, 0)
    given A = (3, 4)
    circle c center O through A
    line OA
    point B where c meets OA, not A
    point P anywhere on c
    point Q anywhere between A and B
    point R anywhere off AB
    circle d center A through R
    circle e center B through R
    point S where d meets e, not R
    claim angle APB = 90
    claim angle AQB = 180
    claim QR = QS
    claim RS is perpendicular to AB
    """

  with_tool(() => {
    expect run_command("", input: input) == CommandResult { stdout: one_figure_confirmed }
  })
}

test "what holds however free points are paired is confirmed" with scenarios {
  input = """
    given O = (0, 0)
    given A = (5, 0)
    given B = (-5, 0)
    circle c center O through A
    point P anywhere on c
    point Q anywhere on c
    point R anywhere between P and Q
    point S anywhere off PQ
    claim angle APB = angle AQB
    claim angle OPQ = angle OQP
    claim angle PRQ = 180
    claim angle SPR = angle SPQ
    """

  with_tool(() => {
    expect run_command("", input: input) == CommandResult { stdout: one_figure_confirmed }
  })
}

test "a claim that's false only when two free points are close together misses" with scenarios {
  input = """
    # The figure is tiny so that the rounded report is the same for any picks that miss.
    given O = (0, 0)
    given A = (0.05, 0)
    given B = (0.04, 0)
    circle c center O through A
    point P anywhere on c
    point Q anywhere on c
    line PQ
    circle d center P radius OB
    point X where PQ meets d, nearer to Q
    claim angle PXQ = 180
    """

  stdout = """
    Figure 1: misses.

    Points, to 0 places:
      O = (0, 0), given
      A = (0, 0), given
      B = (0, 0), given
      P = (0, 0), free
      Q = (0, 0), free
      X = (0, 0)

    Claims:
      angle PXQ = 180: misses. The first angle is 0 degrees, which is too narrow by about 180 degrees.

    NOT CORRECT: the method misses in figure 1.

    """

  with_tool(() => {
    expect run_command("--places 0", input: input) == CommandResult { exit_code: 1, stdout }
  })
}

test "free radii are listed after the points, in decimals" with scenarios {
  input = """
    given A = (0, 0)
    circle c center A any radius
    circle d center A same radius as c
    given B = (1, 1)
    circle e center B any radius over AB
    claim A is on e
    """

  with_tool(() => {
    run = run_command(each("", "--formulas"), input: input)
    expect run.stdout.contains(
      "  B = (1, 1), given\n  c has radius 0.83449, free\n  e has radius 42.5088, free\n\nClaims:\n"
    )
  })
}

test "a miss in a later try shows that try's points and radii" with scenarios {
  input = """
    given O = (0, 0)
    given A = (5, 0)
    given B = (4, 0)
    circle c center O through A
    point P anywhere on c
    point Q anywhere on c
    circle e center O any radius
    circle f center A any radius over 1/2 OA
    line PQ
    circle d center P radius OB
    point X where PQ meets d, nearer to Q
    claim angle PXQ = 180

    """

  stdout = """
    Figure 1: misses.

    Points, to 6 digits:
      O = (0, 0), given
      A = (5, 0), given
      B = (4, 0), given
      P = (-4.62964, -1.8885), free
      Q = (-4.60873, -1.93897), free
      X = (-3.09863, -5.5839)
      e has radius 4.03827, free
      f has radius 35.8007, free

    Claims:
      angle PXQ = 180: misses. The first angle is 0 degrees, which is too narrow by about 180 degrees.

    NOT CORRECT: the method misses in figure 1.

    """

  with_tool(() => {
    expect run_command("", input: input) == CommandResult { exit_code: 1, stdout }
  })
}

test "the school method bisects every angle, whatever its radii" with scenarios {
  input = """
    circle c center A any radius
    point P where c meets AB, nearer to B
    point Q where c meets AC, nearer to C
    circle d center P any radius over 1/2 PQ
    circle e center Q same radius as d
    point X where d meets e, farther from A
    claim XP = XQ
    """

  stdout = """
    Figure 1: confirmed exactly.
    Figure 2: confirmed exactly.
    Figure 3: confirmed exactly.

    CORRECT: every claim is exactly true in every figure tried.

    """

  with_tool(() => {
    write_file("set.txt", bisector_problem)
    expect run_command("--problem set.txt", input: input) == CommandResult { stdout }
  })
}
