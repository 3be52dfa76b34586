// Tests of `--formulas`.
import server/scenarios { CommandResult, run_command }
import /src/main { with_tool }
import /src/samples { equilateral, halvings }

test "coordinates can be written exactly" with scenarios {
  with_tool(() => {
    expect run_command("--formulas triangle.txt").stdout.contains("  C = (1/2, √3/2)\n")
  })
}

test "everyday lengths give plain formulas" with scenarios {
  with_tool(() => {
    for (end, written, top) in [
      ("12.7, 0", "127/10, 0", "127/20, 127√3/20"),
      ("10, 1", "10, 1", "5 - √3/2, 1/2 + 5√3"),
      ("99.73, 0", "9973/100, 0", "9973/200, 9973√3/200"),
    ] {
      stdout = """
        Points:
          A = (0, 0), given
          B = ({written}), given
          C = ({top})

        Claims:
          AC = BC: confirmed exactly.

        CORRECT: every claim is exactly true in this figure.

        """

      input = equilateral(end) + "claim AC = BC\n"
      expect run_command("--formulas", input: input) == CommandResult { stdout }
    }
  })
}

test "nested roots are named, and listed after the points" with scenarios {
  input = halvings("(1, 1)", 3) + "claim angle PAB = 8 angle PV3B\n"
  stdout = """
    Points:
      A = (0, 0), given
      B = (1, 0), given
      P = (1, 1), given
      V1 = (-√2, 0)
      V2 = (-√2 - r1, 0)
      V3 = (-√2 - r1 - r2, 0)

    Nested roots:
      r1 = √(4 + 2√2)
      r2 = √(8 + 4√2 + 2r1 + 2√2·r1)

    Claims:
      angle PAB = 8 angle PV3B: confirmed exactly.

    CORRECT: every claim is exactly true in this figure.

    """

  with_tool(() => {
    expect run_command("--formulas", input: input) == CommandResult { stdout }
  })
}

test "a step that can't be done leaves no nested root in a figure that needs none" with scenarios {
  start = samples.nested(1) + "given Z = (0, 1) or (0, 2)\ncircle e center A through X1\n"
  with_tool(() => {
    run = run_command("--formulas", input: start + "point P where e meets BU\nclaim A = A")
    expect run.exit_code == 2 and run.stdout.contains("  X1 = (1 + √3, 0)\n")
    expect not run.stdout.contains("Nested roots")

    stopped_later = start + "point P where e meets BU, upper\nline AA\nclaim A = A"
    expect run_command("--formulas", input: stopped_later).stdout
      .contains("Nested roots:\n  r1 = √(3 + 2√3)\n")
  })
}
