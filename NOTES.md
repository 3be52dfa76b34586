# Notes

## Open questions
- **How should `--places` show a miss that would round to zero?** The ticket rounds each number after
  `about`, but "too long by about 0.00" would break rule 3. So just that number keeps its six digits,
  as in "too long by about 7.56888 × 10^-9". "By less than 0.01" would be easier for a child to read,
  but wouldn't say how far.
- **What if it's too much work to find out whether a root has to be nested?** It can be, for a length
  that mixes about 11 unrelated roots. `--formulas` should list no needless nested root, but giving
  up would lose a miss that can be shown. So that root is written as nested, and the claims are
  judged. If the figure then goes past 6 deep, it's undecided for too much arithmetic.

## Rules that must always hold
1. A claim is confirmed only by exact calculation. A near miss never passes, however near it is.
2. A true claim is never marked wrong.
3. A claim that's marked wrong comes with how far it misses, and that is never zero.
4. A point that's reached in two ways is recognized as the same point, and two different points
   never are.
5. A try that's too deep to check is undecided, and never marked wrong. A miss in another try still
   counts.
6. The checker never guesses which of two crossings the child meant.
7. A method is correct only if every claim is exactly true in every try of every figure.
8. Nothing that a child writes can change or drop the problem's points or claims.
9. A free choice always obeys its words, so no method is marked wrong for a pick that it ruled out.
10. `--places` changes no verdict, no last line and no exit code of a check, and a report without it
    isn't touched by it.
11. A figure's first five tries keep their picks, so a method that misses in one of them always does.
12. No claim of a problem that the command names is dropped without a word.
13. A figure whose coordinates can all be written with no root inside another is never called too deep.

## Other rules
- A line, and so a comment, ends at any of Unicode's line breaks, such as a lone CR.
- A decimal means exactly what's written, so 0.333 isn't a third.
- A name has to be introduced above the line that uses it, and can't be used for a second point or
  circle. A line may be drawn again, and AB and BA are the same line.
- A problem's claims may use a name from any line of either file. They're read last, so a mistake in
  one is reported only once the other lines have none.
- If `--places` is repeated, the last one counts.
- A problem with no claim, or a worksheet with several tries and no claim, is refused on standard
  error, with no report.
- A step can only cross lines that were drawn. A claim may speak of any two points' line or length.
- A line has no ends, so `P is on AB` doesn't say that P is between A and B.
- A line is parallel to itself.
- A corner's angle is from 0° to 180°, and its multiples go on past 360° without wrapping.
- A choice that fits both crossings equally is refused. Where curves meet once, the choice is
  ignored, unless it's a `not` that rules that point out.
- `between A and B` leaves out A and B, `off AB` leaves out the whole line, and `over` leaves out
  the length that it names.
- In the 25 later tries, free radii are picked afresh, and their bands go together only as they do in
  the first five.
- A step that can't be done stops its try, with no verdict, and so does a claim about the direction
  from a point to itself.
- If any step of a try is too deep, all of that try's claims are undecided.
- In a figure that needs a nested root, depth is counted as the checker has written a number, which
  depends on the steps before it.
- A root that earlier roots can write adds no depth, and nor do roots that stand side by side.
- One calculation may do a fixed amount of work, a few seconds' worth, and past that the answer is
  undecided. Numbers of some 100,000 digits reach that limit, and so can a point that depends on 8 or
  more roots, or some 28 roots in one figure if 8 or more stand inside others. A whole check has no
  limit.
- A free radius is measured against every earlier point, so a point with enormous numbers can leave
  its try undecided.
- An angle that misses by less than about 10^-2400 degrees may be too much work to measure.
- A miss is reported without its first quantity's size, if only that is too much work to measure.
- If one claim is too much work, the others are still judged, and a miss among them still counts.
- A child's own line may stop a try, so that the problem's claims aren't judged there.
- A try that can't be done lists its free radii so far, and with `--formulas` its nested roots, if
  any of its points needs one.
- With `--places`, a coordinate, a free radius or a miss's first quantity may round to `0.00`, which
  never has a sign. A first quantity that's exactly zero has no `about`, and is written `0`.
- A number after `about` that's too much work to round keeps its six digits. One that neither bounds
  nor exact calculation can tell from halfway, within the work allowed, is rounded as if it were.
