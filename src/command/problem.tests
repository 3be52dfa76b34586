// Tests of `--problem`.
import server/scenarios { CommandResult, run_command, write_file }
import /src/main { refusal, run_with_problem, with_tool }
import /src/samples { base, midpoint_method, midpoint_problem }

const apex_problem = base("2, 0") + """
  circle c center A through B
  claim AC = BC
  claim C is on c

  """

test "a problem's claims are judged first, and then the child's" with scenarios {
  method =
    "circle d center B same radius as c\npoint C where c meets d, upper\nclaim angle BAC = 45\n"
  stdout = """
    Points, to 6 digits:
      A = (0, 0), given
      B = (2, 0), given
      C = (1, 1.73205)

    Claims:
      AC = BC: confirmed exactly.
      C is on c: confirmed exactly.
      angle BAC = 45: misses. The first angle is about 60 degrees, which is too wide by about 15 degrees.

    NOT CORRECT: 1 of 3 claims missed.

    """

  with_tool(() => {
    expect run_with_problem(apex_problem, method) == CommandResult { exit_code: 1, stdout }
    expect run_command("--problem set.txt", input: method) == CommandResult { exit_code: 1, stdout }
  })
}

test "a message says when its line is the problem's" with scenarios {
  with_tool(() => {
    expect run_with_problem(apex_problem + "line AA", "point C where c meets c")
      == refusal("problem line 6: these are the same point, so they don't fix a line")
    expect run_with_problem(apex_problem, "point C where c meets c")
      == refusal("line 1: these two lie on top of each other, so they meet everywhere")
    expect run_with_problem(
      apex_problem + "claim angle ABC = 60",
      "line AB\npoint C where c meets AB, right",
    ) == refusal("problem line 6: B and C are the same point, so they don't fix a direction")
    expect run_with_problem(samples.nested(7) + "claim AB = 1", "").stdout
      .contains("\nUNDECIDED: problem line 32 needs square roots")
  })
}

test "a child can't give the answer, or leave it out" with scenarios {
  with_tool(() => {
    expect run_with_problem(midpoint_problem, "# The middle is here.\ngiven M = (2, 0)\n")
      == refusal(`line 2: after "given": only the problem may give a point`)
    expect run_with_problem(midpoint_problem, midpoint_method("N"))
      == refusal(`problem line 4: after "claim M": there's no point M yet`)
  })
}

test "a problem that's missing, or claims nothing, is refused" with scenarios {
  with_tool(() => {
    expect run_command("--problem x triangle.txt") == refusal("\"x\": no such file or folder")
    expect run_with_problem("given A = (0, 0)", "claim A = A")
      == refusal("the problem has no claim")
  })
}

test "a second problem is refused, so that the first one's claim isn't dropped" with scenarios {
  with_tool(() => {
    write_file("first.txt", base("4, 0") + "claim angle BAC = 45\n")
    write_file("second.txt", base("4, 0") + "claim AC = BC\n")
    write_file("child.txt", samples.apex_steps)
    run = run_command("--problem first.txt --problem second.txt child.txt")
    expect run.exit_code == 2 and run.stdout == "" and run.stderr.lines()[0].contains("--problem")
  })
}

type Argument = problem | joined_problem | places | formulas
type Arguments = List<Argument> where it.size <= 5

test "a problem that's named is judged, unless the command is refused for naming several" (
  before: Arguments,
  after: Arguments,
) with scenarios {
  with_tool(() => {
    var words = List<Text>(), claims = List<Text>()
    for index, argument in before + after {
      words.push(match argument {
        :problem => "--problem set{index}.txt"
        :joined_problem => "--problem=set{index}.txt"
        :places => "--places {index}"
        :formulas => "--formulas"
      })

      if argument is :problem | :joined_problem {
        claims.push("AB = {5 + index}")
        write_file("set{index}.txt", "{base("4, 0")}claim AB = {5 + index}")
      }
    }

    write_file("child.txt", "line AB")
    words.insert(before.size, "child.txt")
    run = run_command(words.join(" "))
    if claims.size > 1 {
      expect run.exit_code == 2 and run.stdout == "" and run.stderr.lines()[0].contains("--problem")
    } else {
      expect claims.all(said => run.exit_code == 1 and run.stdout.contains("  {said}: misses."))
    }
  })
}
