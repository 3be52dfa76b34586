// These tests run the real main, and the real Python, on a simulated machine.
import server/scenarios { CommandResult, run_command }

const triangle = """
  given A = (0, 0)
  given B = (1, 0)
  circle c center A through B
  circle d center B through A
  point C where c meets d, upper
  line AC
  point D where AC meets d, not A

  """

fn with_tool(scene: fn()) {
  scenarios.run(main, autostart: false, files: [("triangle.txt", triangle)], scene)
}

test "a worksheet is read from a file or from standard input" with scenarios {
  stdout = """
    Points, to 6 digits:
      A = (0, 0), given
      B = (1, 0), given
      C = (0.5, 0.866025)
      D = (0.5, 0.866025), exactly the same point as C

    """

  with_tool(() => {
    expect run_command("triangle.txt") == CommandResult { stdout }
    expect run_command("", input: triangle) == CommandResult { stdout }
  })
}

test "a worksheet that can't be read or followed gets no verdict" with scenarios {
  with_tool(() => {
    expect run_command("x")
      == CommandResult { exit_code: 2, stderr: "compass: \"x\": no such file or folder\n" }
    expect run_command("", input: triangle + "line CD") == CommandResult {
      exit_code: 2,
      stderr: "compass: line 8: these are the same point, so they don't fix a line\n",
    }
  })
}
