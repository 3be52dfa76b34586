// What the child wrote down, after any problem that was set. README.md describes the wording, and
// reader.stet reads it.
import ./bands { TryNumber }
import ./ratio { Ratio }

pub data Worksheet { steps: List<Step>, claims: List<Claim> }

// One drawing of a worksheet. Figures are counted from 0, and so are each figure's tries.
pub data Try { figure: Size = 0, number: TryNumber = 0 }

pub fn Worksheet.figure_count(self) -> Size {
  // No place that's given is left without a figure.
  claim result >= 1
  claim every step in @steps {
    if step.action is :given(_, places) { places.size <= result }
  }

  var count: Size = 1
  for step in @steps {
    if step.action is :given(_, places) { count = max(count, places.size) }
  }

  count
}

pub fn Worksheet.tries_per_figure(self) -> Size {
  claim result
    == if @steps.count(step => step.action is :free_point(_, _)) >= 2 {
      30
    } else if any step in @steps {
      step.action is :free_point(_, _) | :circle(_, _, :free) | :circle(_, _, :over(_, _))
    } {
      5
    } else {
      1
    }

  bands.tries_needed(
    free_points: @steps.count(step => step.action is :free_point(_, _)),
    free_radii: @steps.count(step => step.action is :circle(_, _, radius) and radius.is_free()),
  )
}

pub fn Worksheet.has_one_try(self) -> Bool {
  claim result == (@figure_count() * @tries_per_figure() == 1)

  @figure_count() == 1 and @tries_per_figure() == 1
}

// Which file a line is in: the parent's problem, or the worksheet that's being checked.
pub type Source = problem | worksheet

pub data SourceLine { source: Source = :worksheet, number: Int }

pub fn SourceLine.name(self) -> Text {
  match @source {
    :problem => "problem line {@number}"
    :worksheet => "line {@number}"
  }
}

// A line that can't be understood or carried out.
pub data Mistake { line: SourceLine, message: Text }

pub fn Mistake.description(self) -> Text { "{@line.name()}: {@message}" }

// A file that has to claim something doesn't.
pub data NoClaim { source: Source }

pub fn NoClaim.description(self) -> Text { "the {@source.name} has no claim" }

pub data Step { line: SourceLine, action: Action }

pub type Action =
  | given(name: Text, places: List<Place>)  // It has one place, or one for each figure.
  | line(Segment)
  | circle(name: Text, center: Text, Radius)
  | point(name: Text, Meeting)
  | free_point(name: Text, Anywhere)

pub type Radius =
  | length(Segment)
  | same_as(circle: Text)
  | free
  | over(factor: Ratio, Segment)  // It's free, but has to be longer than this multiple.

pub fn Radius.is_free(self) -> Bool { self is :free | :over(_, _) }

pub type Anywhere = between(Segment) | off(Segment) | on(circle: Text)

pub data Place { x: Ratio, y: Ratio }

// The names of two points.
pub data Segment { start: Text, end: Text }

pub fn Segment.name(self) -> Text { @start + @end }

// The names of two lines or circles, and which of their crossings is meant.
pub data Meeting { first: Text, second: Text, choice: Choice? }

pub type Choice = upper | lower | left | right | nearer(Text) | farther(Text) | other_than(Text)

// `text` is the claim in its writer's own words.
pub data Claim { line: SourceLine, text: Text, statement: Statement }

pub type Statement =
  | equal_lengths(Length, Length)
  | equal_angles(Opening, Opening)
  | parallel(Segment, Segment)
  | perpendicular(Segment, Segment)
  | same_point(Text, Text)
  | midpoint(point: Text, Segment)
  | on_line(point: Text, Segment)
  | on_circle(point: Text, circle: Text)

// A multiple of a segment's length, or with no segment a plain number.
pub data Length { factor: Ratio, segment: Segment? }

// A multiple of a corner's angle, or with no corner a number of degrees.
pub data Opening { factor: Ratio, corner: Corner? }

// The names of three points, as in angle ABC, whose vertex is B.
pub data Corner { start: Text, vertex: Text, end: Text }
