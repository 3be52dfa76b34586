const start = "given A = (0, 0)\ngiven B' = (1, 0)\nline AB'\ncircle c2 center A through B'\n"

fn action_of(line: Str) -> Action { read(start + line).steps[4].action }

fn complaint(line: Str) -> Text {
  _ = read(start + line) catch mistake { return "{mistake.line.number}: {mistake.message}" }
  "no mistake"
}

fn place(x: Int, y: Int) -> Place { Place { x: Ratio.whole(x), y: Ratio.whole(y) } }

test "each kind of step is read" {
  segment = Segment { start: "B'", end: "A" }
  expect action_of("given C12=(-3,4)  # a corner") == :given("C12", [place(-3, 4)])
  expect action_of("line B' A") == :line(segment)
  expect action_of("circle d center B' through A") == :circle("d", "B'", :length(segment))
  expect action_of("circle d centre A radius B'A") == :circle("d", "A", :length(segment))
  expect action_of("point C where B'A meets c2")
    == :point("C", Meeting { first: "AB'", second: "c2", choice: none })
}

test "a given point has one place, or one for each figure" {
  two = "given C = (0, 4) or (-1, 3)\ngiven D = (5, 5)\n"
  expect action_of(two) == :given("C", [place(0, 4), place(-1, 3)])
  expect read(start).figure_count() == 1
  expect read(two + "given E = (1,1)or(2,2)").figure_count() == 2
  expect complaint(two + "given E = (1, 1) or (2, 2) or (3, 3)")
    .ends_with("E has 3 places, but an earlier point has 2")
  expect complaint("given E = (1, 1) or (2, 2) or (3, 3)\n" + two).starts_with("6: ")
  expect complaint("given C = (0, 4) or").starts_with("5: ")
}

test "a free point is read, and gives each figure five tries" {
  segment = Segment { start: "B'", end: "A" }
  expect action_of("point P anywhere between B' and A") == :free_point("P", :between(segment))
  expect action_of("point P anywhere off B'A") == :free_point("P", :off(segment))
  expect action_of("point P anywhere on c2") == :free_point("P", :on("c2"))
  expect read(start).tries_per_figure() == 1
  expect read(start + "point P anywhere on c2").tries_per_figure() == 5
  expect complaint("point P anywhere").ends_with("expected `between`, `off` or `on`")
  expect complaint("point P anywhere on AB'").ends_with("expected a circle, such as c or c2")
  expect complaint("point P anywhere between A and P").ends_with("there's no point P yet")
}

test "a radius may be free, or another circle's" {
  segment = Segment { start: "B'", end: "A" }
  for (words, radius, tries) in [
    ("any radius", Radius.free, 5),
    ("any radius over B'A", Radius.over(Ratio.whole(1), segment), 5),
    ("any radius over 2 B'A", Radius.over(Ratio.whole(2), segment), 5),
    ("same radius as c2", Radius.same_as("c2"), 1),
  ] {
    expect action_of("circle d center A {words}") == :circle("d", "A", radius)
    expect read("{start}circle d center A {words}").tries_per_figure() == tries
  }

  expect complaint("circle d center A any radius over 2").ends_with("such as A, B2 or C'")
  expect complaint("circle d center A same radius as d").ends_with("no circle d has been drawn yet")
}

test "each choice is read" {
  for (words, choice) in [
    ("upper", Choice.upper),
    ("lower", Choice.lower),
    ("left", Choice.left),
    ("right", Choice.right),
    ("nearer to A", Choice.nearer("A")),
    ("farther from A", Choice.farther("A")),
    ("not A", Choice.other_than("A")),
  ] {
    expect action_of("point C where c2 meets AB', {words}")
      == :point("C", Meeting { first: "c2", second: "AB'", choice })
  }
}

test "a file from Notepad keeps its line numbers" {
  sheet = read("\u{feff}# Mine\r\n\r\ngiven A = (0, 0)\r\n")
  expect sheet.steps.map(step => step.line.number) == [3]
}

// All that Unicode says has to end a line, and so all that an editor may show as doing so.
table LineBreak       | written: Str {
  line_feed           | "\n"
  windows             | "\r\n"
  carriage_return     | "\r"
  vertical_tab        | "\u{b}"
  form_feed           | "\u{c}"
  next_line           | "\u{85}"
  line_separator      | "\u{2028}"
  paragraph_separator | "\u{2029}"
}

data Written { has_claim: Bool, has_comment: Bool, ending: LineBreak }

test "every claim is read, with its line number, however the lines end" (lines: List<Written>) {
  var text: Text = start, line_numbers = List<Int>()
  for index, line in lines {
    text.add(if line.has_claim { "claim A = A" } else { " " })
    if line.has_comment { text.add("# claim A = B'") }
    text.add(line.ending.written)
    if line.has_claim { line_numbers.push(5 + index) }
  }

  expect read(text).claims.map(about => about.line.number) == line_numbers
}

test "a mistake says where it is and what was expected" {
  expect complaint("draw AB") == "5: expected given, line, circle, point or claim"
  expect complaint("line AC") == `5: after "line AC": there's no point C yet`
  expect complaint("line AB'A") == `5: after "line AB'": expected the end of the line`
  expect complaint("line é") == `5: after "line": expected a point, such as A, B2 or C'`
  expect complaint("given A = (1, 1)") == `5: after "given A": there's already a point A`
  expect complaint("given C = (1/0, 1)")
    == `5: after "given C = (": expected a number, such as 3, 0.75 or 2/3`
  expect complaint("circle c2 center A").ends_with("there's already a circle c2")
  expect complaint("circle d center A").ends_with("expected `through` or `radius`")
  expect complaint("point C where c2 meets d").ends_with("no circle d has been drawn yet")
  expect complaint("point C where c2 meets AA").ends_with("no line AA has been drawn yet")
  expect complaint("point C where c2 meets AB', not C").ends_with("there's no point C yet")
}

fn statement_of(words: Str) -> Statement { read("{start}claim {words}").claims[0].statement }

test "a claim compares a length with another, or with a number" {
  segment = Segment { start: "A", end: "B'" }
  once = Length { factor: Ratio.whole(1), segment }
  twice = Length { factor: Ratio.whole(2), segment }
  expect statement_of("AB' = 2AB'") == :equal_lengths(once, twice)
  expect statement_of("2 AB'=5")
    == :equal_lengths(twice, Length { factor: Ratio.whole(5), segment: none })
  expect read("{start}claim  AB'  =\t1 # I think").claims[0].text == "AB' = 1"
  expect complaint("claim AB' =").ends_with("expected a point, such as A, B2 or C'")
}

test "a claim compares an angle with another, or with degrees" {
  corner = Corner { start: "A", vertex: "B'", end: "A" }
  once = Opening { factor: Ratio.whole(1), corner }
  expect statement_of("3 angle AB'A = angle AB'A")
    == :equal_angles(Opening { factor: Ratio.whole(3), corner }, once)
  expect statement_of("angle AB'A = {each("60", "60°", "60 degrees")}")
    == :equal_angles(once, Opening { factor: Ratio.whole(60), corner: none })
  expect complaint("claim angle AB'A = AB'").ends_with("expected an angle, or a number of degrees")
  expect complaint("claim AB' = 60°").ends_with("expected a point, such as A, B2 or C'")
}

test "the other claims are read, with or without their small words" {
  segment = Segment { start: "A", end: "B'" }
  expect statement_of("A = B'") == :same_point("A", "B'")
  expect statement_of(each("A is on c2", "A on c2")) == :on_circle("A", "c2")
  expect statement_of("A is on AB'") == :on_line("A", segment)
  expect statement_of(each("A is the midpoint of AB'", "A midpoint AB'")) == :midpoint("A", segment)
  expect statement_of("AB' is parallel to AB'") == :parallel(segment, segment)
  expect statement_of("AB' perpendicular AB'") == :perpendicular(segment, segment)
  expect complaint("claim 2 AB' parallel AB'").ends_with("expected `=`")
}

const problem = "claim M is on d\n" + start + "claim A = A  # no line break follows"
const method = "claim A = B'\ncircle d center B' through A\npoint M where d meets AB', not A\n"

fn problem_complaint(problem_text: Str, method_text: Str) -> Text {
  _ = read_with_problem(problem_text, method_text) catch e {
    return match e {
      Mistake(mistake) => mistake.description()
      NoClaim(missing) => missing.description()
    }
  }

  "no mistake"
}

test "a problem's steps and claims come before the child's" {
  sheet = read_with_problem(problem, method)
  expect sheet.steps.map(step => step.line.name())
    == ["problem line 2", "problem line 3", "problem line 4", "problem line 5", "line 2", "line 3"]
  expect sheet.claims.map(about => "{about.line.name()}: {about.text}")
    == ["problem line 1: M is on d", "problem line 6: A = A", "line 1: A = B'"]
}

test "a child can't give a point, or use one of the problem's names again" {
  for (line, message) in [
    ("given N = (1, 1)", `after "given": only the problem may give a point`),
    ("point A where d meets c2, upper", `after "point A": there's already a point A`),
    ("circle c2 center M through A", `after "circle c2": there's already a circle c2`),
  ] {
    expect problem_complaint(problem, method + line) == "line 4: {message}"
  }
}

test "a problem has to claim something, about names that somebody makes" {
  expect problem_complaint(start + "# claim A = A", method) == "the problem has no claim"
  expect problem_complaint(problem, "") == `problem line 1: after "claim M": there's no point M yet`
  expect problem_complaint(problem, "point M where c2 meets AB', left")
    == `problem line 1: after "claim M is on d": no circle d has been drawn yet`
}

test "only the problem's claims may name what comes later" {
  expect problem_complaint(problem + "\nline AM", method).starts_with("problem line 7: ")
  expect problem_complaint(problem, "claim M = A\n" + method).starts_with("line 1: ")
}

test "a damaged method leaves the problem's steps and claims alone" (position: u8, new_byte: u8) {
  var bytes = copy method.bytes
  bytes[Int(position) % bytes.size] = new_byte
  sheet = read_with_problem(problem, bytes.utf8_lossy()) catch _ { return }
  whole = read_with_problem(problem, method)
  expect sheet.steps[..4] == whole.steps[..4] and sheet.claims[..2] == whole.claims[..2]
}
