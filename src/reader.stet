// Reads a worksheet, a line at a time. Every name is checked here, so the code that follows the
// steps can rely on finding it.
import scan { Scanner }
import ./ratio { Ratio }
import ./worksheet {
  Action, Anywhere, Choice, Claim, Corner, Length, Meeting, Mistake, NoClaim, Opening, Place,
  Radius, Segment, Source, SourceLine, Statement, Step, Worksheet,
}

const lower_case = ascii_set_where(c => c is 'a'..='z')
const circle_name_bytes = ascii_set_where(c => c is 'a'..='z' | '0'..='9' | '_')
const point_suffix_bytes = ascii_set("0123456789'")
const number_bytes = ascii_set("0123456789./")

// What the lines so far have named. `lines` leads from both AB and BA to the name that was drawn.
type Names {
  points: Set<Text> = Set(),
  circles: Set<Text> = Set(),
  lines: Map<Text, Text> = Map(),
  figure_count: Size = 1,
}

// A line that has more than a comment on it.
data Entry { line: SourceLine, text: Text, is_claim: Bool }

pub fn read(text: Str) -> Worksheet {
  var names = Names {}
  names.read_entries(entries(text, :worksheet), allows_givens: true)
}

// Reads a parent's problem and a child's method as one worksheet.
pub fn read_with_problem(problem: Str, method: Str) -> Worksheet {
  // Whatever the method says, each line of both files is kept, and the problem's come first.
  claim if succeeds {
    any entries(problem_text, first_source) returned set {
      any entries(method_text, second_source) returned own {
        (problem_text == problem and first_source == :problem)
          and (method_text == method and second_source == :worksheet)
          and result.steps.map(step => step.line) == step_lines(set) + step_lines(own)
          and result.claims.map(about => about.line) == claim_lines(set) + claim_lines(own)
      }
    }
  }

  // Only the problem gives points.
  claim if succeeds {
    every step in result.steps {
      step.action is not :given(_, _) or step.line.source == :problem
    }
  }

  problem_entries = entries(problem, :problem)
  goal_entries = problem_entries.filter(entry => entry.is_claim)
  var names = Names {}
  setting =
    names.read_entries(problem_entries.filter(entry => not entry.is_claim), allows_givens: true)
  if goal_entries.is_empty() { fail NoClaim { source: :problem } }

  method_entries = entries(method, :worksheet)
  answer = names.read_entries(method_entries, allows_givens: false)

  // The problem's claims are read last, since they may name what the child makes.
  goals = names.read_entries(goal_entries, allows_givens: false)
  prove setting.steps.map(step => step.line) == step_lines(problem_entries)
  prove goals.claims.map(about => about.line) == claim_lines(problem_entries)
  sheet = Worksheet { steps: setting.steps + answer.steps, claims: goals.claims + answer.claims }
  prove sheet.steps.map(step => step.line)
    == step_lines(problem_entries) + step_lines(method_entries)
  prove sheet.claims.map(about => about.line)
    == claim_lines(problem_entries) + claim_lines(method_entries)
  sheet
}

spec fn step_lines(written: [Entry]) -> [SourceLine] {
  written.filter(entry => not entry.is_claim).map(entry => entry.line)
}

spec fn claim_lines(written: [Entry]) -> [SourceLine] {
  written.filter(entry => entry.is_claim).map(entry => entry.line)
}

fn entries(text: Str, source: Source) -> List<Entry> {
  claim every entry in result { entry.line.source == source }

  var found = List<Entry>()
  for index, line in with_plain_line_breaks(text).lines() {
    words = line.cut('#').0
    var input = scan.new(words)
    if input.skip_to_token() is none { continue }
    is_claim = eat(edit input, "claim")
    found.push(Entry { line: SourceLine { source, number: index + 1 }, text: words, is_claim })
  }

  found
}

fn Names.read_entries(edit self, written: [Entry], allows_givens: Bool) -> Worksheet {
  claim if succeeds {
    result.steps.map(step => step.line) == step_lines(written)
      and result.claims.map(about => about.line) == claim_lines(written)
  }

  claim if succeeds and not allows_givens {
    every step in result.steps { step.action is not :given(_, _) }
  }

  var steps = List<Step>(), claims = List<Claim>()
  for entry in written {
    line = entry.line
    var input = scan.new(entry.text)
    {
      if entry.is_claim {
        expect_word(edit input, "claim")
        claims.push(@read_claim(edit input, line))
      } else {
        steps.push(Step { line, action: @read_action(edit input, allows_givens) })
      }

      if input.skip_to_token() is not none { fail input.error("expected the end of the line") }
    } catch e {
      fail Mistake { line, message: with_place(e, entry.text) }
    }
  }

  Worksheet { steps, claims }
}

// A comment has to end wherever an editor may show a new line, or it could hide a claim.
fn with_plain_line_breaks(text: Str) -> Text {
  var plain = text.replace("\r\n", "\n")
  for line_break in ["\r", "\u{b}", "\u{c}", "\u{85}", "\u{2028}", "\u{2029}"] {
    plain = plain.replace(line_break, "\n")
  }

  plain
}

fn with_place(error: scan.ParseError, line: Str) -> Text {
  before = line[..error.offset].trim()
  if before.is_empty() { error.message } else { "after \"{before}\": {error.message}" }
}

fn Names.read_action(edit self, edit input: Scanner, allows_givens: Bool) -> Action {
  if eat(edit input, "given") {
    if not allows_givens { fail input.error("only the problem may give a point") }
    return @read_given(edit input)
  }

  if eat(edit input, "line") { return @read_line(edit input) }
  if eat(edit input, "circle") { return @read_circle(edit input) }
  if eat(edit input, "point") { return @read_point(edit input) }
  fail input.error("expected given, line, circle, point or claim")
}

// given A = (0, 1/2), or for two figures, given A = (0, 1/2) or (1, 3)
fn Names.read_given(edit self, edit input: Scanner) -> Action {
  name = @read_new_point(edit input)
  input.expect_token("=")
  var places: List<Place> = [read_place(edit input)]
  while eat(edit input, "or") { places.push(read_place(edit input)) }
  if places.size > 1 {
    if @figure_count > 1 and places.size != @figure_count {
      fail input.error("{name} has {places.size} places, but an earlier point has {@figure_count}")
    }

    @figure_count = places.size
  }

  _ = @points.add(name)
  :given(name, places)
}

fn read_place(edit input: Scanner) -> Place {
  input.expect_token("(")
  x = read_coordinate(edit input)
  input.expect_token(",")
  y = read_coordinate(edit input)
  input.expect_token(")")
  Place { x, y }
}

// line AB
fn Names.read_line(edit self, edit input: Scanner) -> Action {
  segment = @read_segment(edit input)
  @lines[segment.name()] = segment.name()
  @lines[segment.end + segment.start] = segment.name()
  :line(segment)
}

// circle c center A through B
fn Names.read_circle(edit self, edit input: Scanner) -> Action {
  name = read_circle_name(edit input) else fail input.error("expected a name, such as c or c2")
  if @circles.has(name) { fail input.error("there's already a circle {name}") }
  if not (eat(edit input, "center") or eat(edit input, "centre")) {
    fail input.error("expected `center`")
  }

  center = @read_known_point(edit input)
  radius = @read_radius(edit input, center)
  _ = @circles.add(name)
  :circle(name, center, radius)
}

// through B, radius BC, same radius as c, any radius, or any radius over 1/2 BC
fn Names.read_radius(self, edit input: Scanner, center: Str) -> Radius {
  if eat(edit input, "through") {
    return :length(Segment { start: center, end: @read_known_point(edit input) })
  }

  if eat(edit input, "radius") { return :length(@read_segment(edit input)) }
  if eat(edit input, "same") {
    expect_word(edit input, "radius")
    expect_word(edit input, "as")
    return :same_as(@expect_known_circle(edit input))
  }

  if not eat(edit input, "any") { fail input.error("expected `through` or `radius`") }
  expect_word(edit input, "radius")
  if not eat(edit input, "over") { return :free }
  factor = read_factor(edit input)
  :over(factor, @read_segment(edit input))
}

// point C where c meets AB, upper, or point C anywhere off AB
fn Names.read_point(edit self, edit input: Scanner) -> Action {
  name = @read_new_point(edit input)
  if eat(edit input, "anywhere") {
    anywhere = @read_anywhere(edit input)
    _ = @points.add(name)
    return :free_point(name, anywhere)
  }

  expect_word(edit input, "where")
  first = @read_curve(edit input)
  expect_word(edit input, "meets")
  second = @read_curve(edit input)
  choice: Choice? = if input.eat_token(",") { @read_choice(edit input) } else { none }
  _ = @points.add(name)
  :point(name, Meeting { first, second, choice })
}

fn Names.read_anywhere(self, edit input: Scanner) -> Anywhere {
  if eat(edit input, "between") {
    start = @read_known_point(edit input)
    expect_word(edit input, "and")
    return :between(Segment { start, end: @read_known_point(edit input) })
  }

  if eat(edit input, "off") { return :off(@read_segment(edit input)) }
  if eat(edit input, "on") { return :on(@expect_known_circle(edit input)) }
  fail input.error("expected `between`, `off` or `on`")
}

fn Names.read_choice(self, edit input: Scanner) -> Choice {
  if eat(edit input, "upper") { return :upper }
  if eat(edit input, "lower") { return :lower }
  if eat(edit input, "left") { return :left }
  if eat(edit input, "right") { return :right }
  if eat(edit input, "not") { return :other_than(@read_known_point(edit input)) }
  if eat(edit input, "nearer") {
    _ = eat(edit input, "to")
    return :nearer(@read_known_point(edit input))
  }

  if eat(edit input, "farther") {
    _ = eat(edit input, "from")
    return :farther(@read_known_point(edit input))
  }

  fail input.error("expected upper, lower, left, right, nearer, farther or not")
}

fn Names.read_claim(self, edit input: Scanner, line: SourceLine) -> Claim {
  start = input.offset()
  statement = @read_statement(edit input)
  Claim { line, text: input.text_since(start).words().list().join(" "), statement }
}

fn Names.read_statement(self, edit input: Scanner) -> Statement {
  has_number = is_at_number(edit input)
  factor = read_factor(edit input)
  if eat(edit input, "angle") {
    opening = Opening { factor, corner: @read_corner(edit input) }
    input.expect_token("=")
    return :equal_angles(opening, @read_opening(edit input))
  }

  start = @read_known_point(edit input)
  if not has_number and not is_at_point(edit input) { return @read_about_point(edit input, start) }

  segment = Segment { start, end: @read_known_point(edit input) }
  if input.eat_token("=") {
    return :equal_lengths(Length { factor, segment }, @read_length(edit input))
  }

  if has_number { fail input.error("expected `=`") }
  @read_about_directions(edit input, segment)
}

// What follows P in P = Q, P is on c, P is on AB or P is the midpoint of AB.
fn Names.read_about_point(self, edit input: Scanner, point: Str) -> Statement {
  if input.eat_token("=") { return :same_point(point, @read_known_point(edit input)) }
  _ = eat(edit input, "is")
  if eat(edit input, "on") {
    if @read_known_circle(edit input) is some(circle) { return :on_circle(point, circle) }
    return :on_line(point, @read_segment(edit input))
  }

  _ = eat(edit input, "the")
  if not eat(edit input, "midpoint") { fail input.error("expected `=`, `on` or `midpoint`") }
  _ = eat(edit input, "of")
  :midpoint(point, @read_segment(edit input))
}

// What follows AB in AB is parallel to CD or AB is perpendicular to CD.
fn Names.read_about_directions(self, edit input: Scanner, first: Segment) -> Statement {
  _ = eat(edit input, "is")
  is_parallel = eat(edit input, "parallel")
  if not is_parallel and not eat(edit input, "perpendicular") {
    fail input.error("expected `=`, `parallel` or `perpendicular`")
  }

  _ = eat(edit input, "to")
  second = @read_segment(edit input)
  if is_parallel { :parallel(first, second) } else { :perpendicular(first, second) }
}

fn Names.read_length(self, edit input: Scanner) -> Length {
  has_number = is_at_number(edit input)
  factor = read_factor(edit input)
  if has_number and input.skip_to_token() is none { return Length { factor, segment: none } }
  Length { factor, segment: @read_segment(edit input) }
}

fn Names.read_opening(self, edit input: Scanner) -> Opening {
  has_number = is_at_number(edit input)
  factor = read_factor(edit input)
  if eat(edit input, "angle") { return Opening { factor, corner: @read_corner(edit input) } }
  if not has_number {
    fail input.error("expected an angle, or a number of degrees")
  }

  _ = input.eat_token("°") or eat(edit input, "degrees")
  Opening { factor, corner: none }
}

fn Names.read_corner(self, edit input: Scanner) -> Corner {
  start = @read_known_point(edit input)
  vertex = @read_known_point(edit input)
  Corner { start, vertex, end: @read_known_point(edit input) }
}

fn Names.read_curve(self, edit input: Scanner) -> Text {
  if @read_known_circle(edit input) is some(circle) { return circle }
  name = @read_segment(edit input).name()
  @lines.get(name) else fail input.error("no line {name} has been drawn yet")
}

fn Names.expect_known_circle(self, edit input: Scanner) -> Text {
  @read_known_circle(edit input) else fail input.error("expected a circle, such as c or c2")
}

// Returns none if what comes next isn't a circle's name at all.
fn Names.read_known_circle(self, edit input: Scanner) -> Text? {
  name = try read_circle_name(edit input)
  if not @circles.has(name) { fail input.error("no circle {name} has been drawn yet") }
  name
}

fn Names.read_segment(self, edit input: Scanner) -> Segment {
  start = @read_known_point(edit input)
  Segment { start, end: @read_known_point(edit input) }
}

fn Names.read_known_point(self, edit input: Scanner) -> Text {
  name = read_point_name(edit input)
  if not @points.has(name) { fail input.error("there's no point {name} yet") }
  name
}

fn Names.read_new_point(self, edit input: Scanner) -> Text {
  name = read_point_name(edit input)
  if @points.has(name) { fail input.error("there's already a point {name}") }
  name
}

fn is_at_point(edit input: Scanner) -> Bool { input.skip_to_token() is some('A'..='Z') }

// A name has just one capital, so that AB' can be split into A and B'.
fn read_point_name(edit input: Scanner) -> Text {
  if not is_at_point(edit input) { fail input.error("expected a point, such as A, B2 or C'") }

  start = input.offset()
  _ = input.next()
  input.skip_while(point_suffix_bytes)
  input.text_since(start)
}

fn read_circle_name(edit input: Scanner) -> Text? {
  if input.skip_to_token() is some('a'..='z') { input.eat_word(circle_name_bytes) } else { none }
}

fn read_coordinate(edit input: Scanner) -> Ratio {
  if input.eat_token("-") { read_number(edit input).negated() } else { read_number(edit input) }
}

fn is_at_number(edit input: Scanner) -> Bool {
  input.skip_to_token() is some(byte) and number_bytes.has(byte)
}

fn read_factor(edit input: Scanner) -> Ratio {
  if is_at_number(edit input) { read_number(edit input) } else { Ratio.whole(1) }
}

fn read_number(edit input: Scanner) -> Ratio {
  start = input.offset()
  Ratio.parse(input.eat_word(number_bytes))
    else fail input.error_at(start, "expected a number, such as 3, 0.75 or 2/3")
}

fn eat(edit input: Scanner, word: Str) -> Bool { input.eat_keyword(word, lower_case) }

fn expect_word(edit input: Scanner, word: Str) {
  if not eat(edit input, word) { fail input.error("expected `{word}`") }
}
