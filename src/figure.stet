// Carries out a worksheet's steps, and keeps what they draw.
import ./arithmetic { Number, TooMuchWork }
import ./geometry { Circle, Crossings, Curve, Line, Point }
import ./picks { Picker, Region, Surroundings }
import ./ratio { Ratio }
import ./tower { Sign, TooDeeplyNested, Tower }
import ./worksheet {
  Action, Anywhere, Choice, Meeting, Mistake, Radius, Segment, SourceLine, Step, Try,
}

pub type Figure {
  pub readonly attempt: Try,
  pub readonly tower: Tower = Tower.new(),
  pub readonly marks: List<Mark> = [],
  pub readonly circles: Map<Text, DrawnCircle> = Map(),
  lines: Map<Text, Line> = Map(),
  picker: Picker,
}

// A point that has been given a name.
pub data Mark { name: Text, position: Point, origin: Origin }

pub type Origin = given | free | constructed

pub data DrawnCircle {
  shape: Circle,
  spoke: Point,   // This step is as long as the radius, which it gives with no square root.
  is_free: Bool,  // The checker picked the radius.
}

// Why the checker couldn't go on. Neither is the child's fault.
pub type Limit = too_deep | too_much_work

pub data Stop { line: SourceLine, limit: Limit }

// A line that can't be carried out, with the figure as far as it had been drawn.
pub data Impasse { drawn: Figure, mistake: Mistake }

// Why a step can't be done with a ruler and compass, or can't be done in just one way.
table Obstacle     | message: Str {
  no_line          | "these are the same point, so they don't fix a line"
  no_radius        | "the radius is zero, since its ends are the same point"
  no_length        | "these are the same point, so they don't fix a length"
  no_crossing      | "these two never meet"
  same_curve       | "these two lie on top of each other, so they meet everywhere"
  no_other_point   | "these two meet only at the point that's ruled out"
  needs_choice     | "these two meet twice, so say which point, as in \", upper\" or \", not A\""
  unhelpful_choice | "these two meet twice, and the choice fits both points equally well"
}

// Returns the figure as far as it could be worked out, and where that stopped, if it did.
pub fn draw(steps: [Step], attempt: Try) -> (Figure, Stop?) {
  // A step that can't be done is never passed over, or blamed on the checker's limits.
  claim fails == Figure.carry_out failed Obstacle(_)

  // The figure is finished just when every step was carried out. If not, the right limit is named.
  claim if succeeds {
    match result.1 {
      none => Figure.carry_out never failed and Figure.carry_out.calls.size == steps.size
      some(stop) => (stop.limit == :too_deep) == Tower.square_root failed TooDeeplyNested
    }
  }

  claim if succeeds { result.0.attempt == attempt }

  // In a finished figure, each step was carried out as it's written.
  claim if succeeds and result.1 is none {
    every step in steps { Figure.carry_out(_, step.action) returned _ }
  }

  var figure = Figure { attempt, picker: Picker(attempt.number) }
  for step in steps {
    line = step.line
    figure.carry_out(step.action) catch e {
      limit: Limit = match e {
        Obstacle(obstacle) => fail Impasse {
          drawn: figure,
          mistake: Mistake { line, message: obstacle.message },
        }
        TooDeeplyNested(_) => :too_deep
        TooMuchWork(_) => :too_much_work
      }

      return (figure, Stop { line, limit })
    }
  }

  (figure, none)
}

pub fn Figure.position(self, name: Str) -> read Point {
  mark = @marks.first_where(mark => mark.name == name) else panic("the reader checks each name")
  mark.position
}

pub fn Figure.circle(self, name: Str) -> read DrawnCircle {
  @circles.get(name) else panic("the reader checks each name")
}

fn Figure.curve(self, name: Str) -> Curve {
  if @lines.get(name) is some(line) { :line(line) } else { :circle(@circle(name).shape) }
}

pub fn Figure.length_squared(self, segment: Segment) -> Number {
  geometry.distance_squared(@tower, @position(segment.start), @position(segment.end))
}

// Returns the place in `marks` of the first point that's exactly where this later one is.
pub fn Figure.earlier_twin(self, index: Size) -> Size? {
  require index < @marks.size
  claim (result is none)
    == every earlier in 0..index { @marks[earlier].position != @marks[index].position }
  claim if result is some(twin) {
    twin < index and @marks[twin].position == @marks[index].position
  }

  @marks[..index].find_where(mark => mark.position == @marks[index].position)
}

fn Figure.carry_out(edit self, action: Action) {
  // No step moves or removes an earlier point, such as one of the problem's.
  claim @marks.size >= old @marks.size and @marks[..old @marks.size] == old @marks

  // A given point is put at its place for this figure, or else at its only one.
  claim @attempt == old @attempt
  claim if succeeds and action is :given(name, places) {
    place = places[if places.size == 1 { 0 } else { @attempt.figure }]
    @marks.last() is some(mark)
      and mark.name == name
      and Ratio.number(place.x) returned mark.position.x
      and Ratio.number(place.y) returned mark.position.y
  }

  // A free point is the one that was picked for its words.
  claim if succeeds and action is :free_point(_, anywhere) {
    @marks.last() is some(mark)
      and any Figure.region(_, words) returned region {
        words == anywhere and Picker.point(_, _, region, _) returned mark.position
      }
  }

  // A free point never lands on an earlier one.
  claim if succeeds and action is :free_point(name, _) {
    @marks.last() is some(mark)
      and mark.name == name
      and every earlier in old @marks { earlier.position != mark.position }
  }

  // A new point gets its name, and is put where its two curves were found to meet.
  claim if succeeds and action is :point(name, meeting) {
    @marks.last() is some(mark)
      and mark.name == name
      and Figure.meet(_, meeting) returned mark.position
  }

  match action {
    :given(name, places) => {
      place = if places.size == 1 { places[0] } else { places[@attempt.figure] }
      position = Point { x: place.x.number(), y: place.y.number() }
      @marks.push(Mark { name, position, origin: :given })
    }
    :line(segment) => @lines[segment.name()] = @line_through(segment)
    :circle(name, center, radius) => {
      spoke = @spoke_for(center, radius)
      shape = Circle {
        center: @position(center),
        radius_squared: geometry.dot(@tower, spoke, spoke),
      }

      @circles[name] = DrawnCircle { shape, spoke, is_free: radius.is_free() }
    }
    :point(name, meeting) => {
      position = @meet(meeting)
      @marks.push(Mark { name, position, origin: :constructed })
    }
    :free_point(name, anywhere) => {
      position = @picker.point(@tower, @region(anywhere), @marks.map(mark => mark.position))
      @marks.push(Mark { name, position, origin: :free })
    }
  }
}

fn Figure.line_through(self, segment: Segment) -> Line {
  Line.through(@position(segment.start), @position(segment.end)) else fail Obstacle.no_line
}

fn Figure.spoke_for(edit self, center: Str, radius: Radius) -> Point {
  claim if succeeds and radius is :over(factor, segment) {
    any Figure.step_along(_, ends) returned some(step) {
      ends == segment and Picker.spoke_over(_, _, factor, step, _) returned result
    }
  }

  match radius {
    :length(segment) => @step_along(segment) else fail Obstacle.no_radius
    :same_as(circle) => @circle(circle).spoke
    :free => @picker.any_spoke(@tower, @surroundings(center))
    :over(factor, segment) => {
      step = @step_along(segment) else fail Obstacle.no_length
      @picker.spoke_over(@tower, factor, step, @surroundings(center))
    }
  }
}

// Returns none if the segment's ends are the same point.
fn Figure.step_along(self, segment: Segment) -> Point? {
  Line.through(@position(segment.start), @position(segment.end))?.direction
}

fn Figure.surroundings(self, center: Str) -> Surroundings {
  Surroundings {
    distances_squared: @marks.map(
      mark => geometry.distance_squared(@tower, @position(center), mark.position)
    ),
    radii_squared: @circles.map((_, circle) => circle.shape.radius_squared),
  }
}

fn Figure.region(self, anywhere: Anywhere) -> Region {
  claim if succeeds {
    match anywhere {
      :between(segment) => result is :between(line) and line.start == @position(segment.start)
      :off(segment) => result is :off(line) and line.start == @position(segment.start)
      :on(_) => result is :on(_, _)
    }
  }

  match anywhere {
    :between(segment) => :between(@line_through(segment))
    :off(segment) => :off(@line_through(segment))
    :on(name) => {
      circle = @circle(name)
      :on(circle.shape.center, circle.spoke)
    }
  }
}

fn Figure.meet(edit self, meeting: Meeting) -> Point {
  // The point is picked from the crossings that were found, by the worksheet's own choice.
  claim if succeeds {
    any geometry.crossings returned found { Figure.pick(_, found, meeting.choice) returned result }
  }

  found = geometry.crossings(edit @tower, @curve(meeting.first), @curve(meeting.second))
  @pick(found, meeting.choice)
}

fn Figure.pick(self, found: Crossings, choice: Choice?) -> Point {
  // The point is one of the crossings, and of two it's never taken without a choice.
  claim if succeeds {
    match found {
      :nowhere | :everywhere => false
      :once(point) => result == point
      :twice(first, second) => choice is not none and (result == first or result == second)
    }
  }

  // Of two, it's the one that fits the choice better. A tie is never broken.
  claim if succeeds and found is :twice(first, second) and choice is some(made) {
    (result == first and Figure.preference(self, made, first, second) returned :positive)
      or (result == second and Figure.preference(self, made, first, second) returned :negative)
  }

  // `not A` never gives A. It only chooses between two crossings if the other one is exactly A.
  claim if succeeds and choice is some(:other_than(name)) {
    ruled_out = @position(name)
    match found {
      :twice(first, second) =>
        (result == first and second == ruled_out) or (result == second and first == ruled_out)
      else => result != ruled_out
    }
  }

  match found {
    :nowhere => fail Obstacle.no_crossing
    :everywhere => fail Obstacle.same_curve
    :once(point) => {
      if choice is some(:other_than(name)) and point == @position(name) {
        fail Obstacle.no_other_point
      }

      point
    }
    :twice(first, second) => {
      made = choice else fail Obstacle.needs_choice
      match @preference(made, first, second) {
        :positive => first
        :negative => second
        :zero => fail Obstacle.unhelpful_choice
      }
    }
  }
}

// Is positive if `a` fits the choice better than `b` does, and zero if they fit it equally well.
fn Figure.preference(self, choice: Choice, a: Point, b: Point) -> Sign {
  match choice {
    :upper => @tower.sign(a.y.minus(b.y))
    :lower => @tower.sign(b.y.minus(a.y))
    :left => @tower.sign(b.x.minus(a.x))
    :right => @tower.sign(a.x.minus(b.x))
    :nearer(name) => @compare_distances(@position(name), b, a)
    :farther(name) => @compare_distances(@position(name), a, b)
    :other_than(name) => {
      if b == @position(name) {
        :positive
      } else if a == @position(name) {
        :negative
      } else {
        :zero
      }
    }
  }
}

// Is positive if `a` is farther from `origin` than `b` is.
fn Figure.compare_distances(self, origin: Point, a: Point, b: Point) -> Sign {
  to_a = geometry.distance_squared(@tower, origin, a)
  @tower.sign(to_a.minus(geometry.distance_squared(@tower, origin, b)))
}
