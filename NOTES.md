# Notes

## Rules that must always hold
1. A claim is confirmed only by exact calculation. A near miss never passes, however near it is.
2. A true claim is never marked wrong.
3. A claim that's marked wrong comes with how far it misses, and that is never zero.
4. A point that's reached in two ways is recognized as the same point, and two different points
   never are.
5. If any step of a try is too deep, that try and all of its claims are undecided, and never marked
   wrong. A miss in another try still counts.
6. A figure whose coordinates can all be written with no root inside another is never called too deep.
7. The checker never guesses which of two crossings the child meant, so a choice that fits both
   equally is refused.
8. A method is correct only if every claim is exactly true in every try of every figure.
9. No point or claim of a problem that the command names is changed, or dropped without a word,
   whatever the child writes.
10. A free choice always obeys its words, so no method is marked wrong for a pick that it ruled out.
11. `--places` changes no verdict, no last line and no exit code of a check.

## Other rules
Reading:
- A line, and so a comment, ends at any of Unicode's line breaks, such as a lone CR.
- A decimal means exactly what's written, so 0.333 isn't a third.
- A name has to be introduced above the line that uses it, and can't be used for a second point or
  circle. A line may be drawn again, and AB and BA are the same line.
- A problem's claims may use a name from any line of either file. They're read last, so a mistake in
  one is reported only once the other lines have none.

Steps and claims:
- A step can only cross lines that were drawn. A claim may speak of any two points' line or length.
- A line has no ends, so `P is on AB` doesn't say that P is between A and B.
- A line is parallel to itself.
- A corner's angle is from 0° to 180°, and its multiples go on past 360° without wrapping.
- Where curves meet once, the choice is ignored, unless it's a `not` that rules that point out.
- `between A and B` leaves out A and B, `off AB` leaves out the whole line, and `over` leaves out
  the length that it names.
- In the 25 later tries, free radii are picked afresh, and their bands go together only as they do in
  the first five.
- A step that can't be done, or a claim about the direction from a point to itself, stops its try with
  no verdict. Even if the line is the child's, the problem's claims aren't judged there.

Depth and work:
- In a figure that needs a nested root, depth is counted as the checker has written a number, which
  depends on the steps before it. A root that earlier roots can write adds no depth, and nor do roots
  that stand side by side.
- One calculation may do a fixed amount of work, a few seconds' worth, and past that the answer is
  undecided. Numbers of some 100,000 digits reach that limit, and so can a point that depends on 8 or
  more roots, some 28 roots in one figure if 8 or more stand inside others, or an angle that misses
  by less than about 10^-2400 degrees. A whole check has no limit.
- A free radius is measured against every earlier point, so a point with enormous numbers can leave
  its try undecided.
- If one claim is too much work, the others are still judged, and a miss among them still counts.

The report:
- A problem with no claim is refused on standard error, with no report. So is a worksheet that has
  several tries and no claim, or that has one try and a line that can't be done.
- A miss is reported without its first quantity's size, if only that is too much work to measure.
- A try that can't be done lists its free radii so far, and with `--formulas` its nested roots, if
  any of its points needs one.
- If `--places` is repeated, the last one counts.
- With `--places`, a coordinate, a free radius or a miss's first quantity may round to `0.00`, which
  never has a sign. A first quantity that's exactly zero has no `about`, and is written `0`.
- A number after `about` that's too much work to round keeps its six digits. One that neither bounds
  nor exact calculation can tell from halfway, within the work allowed, is rounded as if it were.
