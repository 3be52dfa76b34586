# Notes

## Open questions
- **How deep is "the supported nesting depth"?** The spec gives no number. It's 6 roots inside one
  another, and the regular 17-gon needs 4.
- **Should depth be counted in a number's simplest form?** It's counted as the checker has written
  the number, which depends on the steps before it. Halving a right angle 7 times is checked, but it's
  "too deep" in a figure that has already halved 60° three times, since √2 is then written with a
  nested root. The alternative is to search for a shallower way to write each new root.
- **Is a claim still judged if some other step is too deep?** No. The spec says that such a
  construction is never marked wrong, so all of its claims are undecided.
- **What if a construction is shallow, but its numbers are enormous?** The spec gives no limit, but
  a few dozen steps can ask for years of arithmetic. So one calculation may do only a fixed amount
  of work, a few seconds' worth, and past that the answer is undecided. Numbers of some 100,000
  digits reach that limit, and so do about 28 unrelated roots in one figure. A point that depends on
  some 8 roots or more can reach it within the supported depth, since each root doubles its terms.
  So a spiral of square roots stops at about √30, and laying √2, √3, … along a line stops at √107.
  Going much further would take another way of writing numbers.
- **Should a whole check have a limit too?** Only each calculation has one, so that spiral takes some
  minutes to come out undecided. A limit on the total would end it sooner, but would also give up on
  long worksheets that now get an answer.

## Rules that must always hold
1. A claim is confirmed only by exact calculation. A near miss never passes, however near it is.
2. A true claim is never marked wrong.
3. A claim that's marked wrong comes with how far it misses, and that is never zero.
4. A point that's reached in two ways is recognized as the same point, and two different points
   never are.
5. A construction that's too deep to check is undecided, and never marked wrong.
6. The checker never guesses which of two crossings the child meant.

## Other rules
- A line, and so a comment, ends at any of Unicode's line breaks, such as a lone CR.
- A decimal means exactly what's written, so 0.333 isn't a third.
- A name has to be introduced above the line that uses it, and can't be used for a second point or
  circle. A line may be drawn again, and AB and BA are the same line.
- A step can only cross lines that were drawn. A claim may speak of any two points' line or length.
- A line has no ends, so `P is on AB` doesn't say that P is between A and B.
- A line is parallel to itself.
- A corner's angle is from 0° to 180°, and its multiples go on past 360° without wrapping.
- A choice that fits both crossings equally is refused. Where curves meet once, the choice is
  ignored, unless it's a `not` that rules that point out.
- A step that can't be done stops the check, with no verdict, and so does a claim about the
  direction from a point to itself.
- A root that earlier roots can write adds no depth, and nor do roots that stand side by side.
- An angle that misses by less than about 10^-2400 degrees may be too much work to measure.
- A miss is reported without its first quantity's size, if only that is too much work to measure.
- If one claim is too much work, the others are still judged, and a miss among them still counts.
