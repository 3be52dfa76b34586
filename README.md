# Compass Construction Checker
This command checks a child's ruler-and-compass construction, and tells a true solution from one that
only looks right. It's for parents in a homeschooling cooperative, who can't always tell that from the
drawing. The child writes a worksheet, which lists the lines and circles that were drawn and claims
something about them. The checker works with exact square roots, and either confirms each claim or
says how far it misses.

It judges the figures that are given, with a few picks for each free choice. Passing doesn't prove
that a method works for every figure.

## Checking a worksheet
You need Stet, Python 3.11 or later and a C compiler. Run `stet build` once, in this folder. It writes
the program tmp/main, and the folder main.foreign that has to stay beside it.

This worksheet is in examples/durer.txt. It draws a pentagon that looks regular, but isn't.

    # Dürer's pentagon, drawn without changing the compass. Its sides are equal, and it looks regular.
    given A = (0, 0)
    given B = (1, 0)
    circle a center A through B
    circle b center B through A
    point F where a meets b, upper
    point G where a meets b, lower
    line FG
    circle g center G through A
    point H where g meets FG, upper
    point I where g meets a, not B
    point J where g meets b, not A
    line IH
    line JH
    point C where IH meets b, upper
    point E where JH meets a, upper
    circle c center C through B
    point D where c meets FG, upper

    claim DE = AB
    claim angle ABC = 108

To check it, run:

    tmp/main examples/durer.txt

The report lists the points, and then judges each claim:

    Points, to 6 digits:
      A = (0, 0), given
      B = (1, 0), given
      F = (0.5, 0.866025)
      G = (0.5, -0.866025)
      H = (0.5, 0.133975)
      I = (-0.5, -0.866025)
      J = (1.5, -0.866025)
      C = (1.31509, 0.949062)
      E = (-0.315088, 0.949062)
      D = (0.5, 1.5284)

    Claims:
      DE = AB: confirmed exactly.
      angle ABC = 108: misses. The first angle is about 108.366 degrees, which is too wide by about 0.36612 degrees.

    NOT CORRECT: 1 of 2 claims missed.

So the side DE is exactly as long as AB, but the corner at B is about a third of a degree too wide. If
a construction reaches one point twice, the list says that the two are exactly the same point.

With no file name, the command reads the worksheet from standard input. The report's last line gives
the result, and so does the exit code.

| Exit code | Meaning |
|-|-|
| 0 | Correct: every claim is exactly true. |
| 1 | Not correct: a claim misses. |
| 2 | Not checked: a file can't be read, has no claim, or has a line that can't be understood or done. |
| 3 | Undecided: roots nest more than 6 deep, or the arithmetic is too much. It may still be right. |
| 4 | The report couldn't be written. |

## Writing a worksheet
Write one step or claim on each line. `#` starts a comment.

    given A = (0, 0)
    given B = (1, 0)
    circle c center A through B
    circle d center B radius AB
    point C where c meets d, upper
    point D where c meets d, not C
    line AB
    line CD
    point M where AB meets CD
    claim M is the midpoint of AB

A point's name is one capital, which digits or primes may follow: `A`, `B2`, `C'`. A circle's name is
in lower case. A number is written `3`, `0.75` or `2/3`, and a coordinate may be negative.

Where two curves meet twice, say which point you mean: `upper`, `lower`, `left`, `right`,
`nearer to A`, `farther from A` or `not A`. x grows to the right, and y grows upward.

| After `claim` | Examples |
|-|-|
| Lengths | `AB = CD`, `AB = 2 AM`, `AM = 1/2` |
| Angles, in degrees | `angle BAC = 60`, `angle ACM = 1/2 angle ACB` |
| Directions | `AC is parallel to DB`, `AB is perpendicular to CD` |
| Points | `C = D`, `M is the midpoint of AB`, `M is on CD`, `D is on c` |

## Setting a problem
`--problem PROBLEM` names a parent's worksheet. Its steps come first and then the child's, with one set
of names. It needs a claim, which may name points and circles that the child has to make. The child
may add claims, but no `given`. Messages call its lines `problem line 4`. A second `--problem` is
refused, with exit code 2 and no report. This checks a child's method of bisecting an angle:

    tmp/main --problem examples/bisect-problem.txt examples/bisect-method.txt

One figure can be lucky, so any worksheet can have several. `given C = (0, 4) or (1, 3) or (6, 2)`
places C in figures 1, 2 and 3. A point with one place keeps it, and longer lists have to be equally
long.

## Free choices
A step may leave a point or a radius for the checker to pick, in any of these ways:

    point P anywhere between A and B
    point P anywhere off AB
    point P anywhere on c
    circle c center A any radius
    circle c center A any radius over 1/2 AB

The factor is optional, and AB needn't be drawn, but A and B have to differ.
`circle d center B same radius as c` reuses any circle's radius, and isn't a free choice.

With free choices, each figure gets five tries, with different picks. With two or more free points,
it gets 30. "How free choices are picked", below, has the details.

## The report on several tries
Each try is judged by itself, and a figure takes its worst result. From the worst, these are `misses`,
`can't be done`, `undecided` and `confirmed exactly`, with exit codes 1, 2, 3 and 0.

    Figure 1: confirmed exactly.
    Figure 2: misses.
    Figure 3: misses.

The worst of all gives the exit code and the last line. Unless that's `confirmed exactly`, the report
shows the first try that had it, with its free points and radii marked `free`.

## Rounding for a ruler
`--places N`, with N from 0 to 12, rounds each coordinate, each free radius and each number after
`about` to N decimal places. `tmp/main --places 2 examples/triangle.txt` prints:

    Points, to 2 places:
      A = (0.00, 0.00), given
      B = (1.00, 0.00), given
      C = (0.50, 0.87)

    Claims:
      AB = AC: confirmed exactly.
      AC = BC: confirmed exactly.
      angle BAC = 60: confirmed exactly.

    CORRECT: every claim is exactly true in this figure.

A number is rounded from its true value, and halfway goes away from zero. Claims are still judged
exactly, so one can miss by too little for the last place to show. That gap keeps its six digits, as in
`too long by about 7.56888 × 10^-9`, and is never written as `0.00`.

## Exact coordinates
`--formulas` writes the coordinates exactly, as in `C = (1/2, √3/2)`, even if `--places` is given too.
A root that has another inside it is called nested. Each of those gets a name, and is listed after the
points. To see some, run:

    tmp/main --formulas examples/pentagon.txt

## How free choices are picked
What a choice allows is cut into five bands. Each of a figure's first five tries takes another one, in
an order that changes from one choice to the next.

With two or more free points, 25 more tries follow, which makes 30 for each figure. They put every two
of the first six free points, counting the problem's first, in all 25 pairs of their bands. Free radii
don't count toward those six, and add no tries.

| Choice | Its five bands |
|-|-|
| `between A and B` | From 1% to 99% of the way, with one in the first tenth and one in the last. |
| `off AB` | Three on one side and two on the other, from 0.02 to 8 times AB away from the line. Some are beside the segment, and some are beyond each end. |
| `on c` | About 72° apart, so that every quarter of the circle gets one. |
| `any radius` | From under 1/20 of the way to the nearest earlier point, to about 5 to 20 times the way to the farthest. With no such point, both count as 1. |
| `any radius over` | From barely over that length to more than 6 times it. |

Within its band, a pick is a fraction from a generator with a fixed seed, so it's exact and the same on
every run. Each fraction of a try has its own prime denominator above 1,000, which keeps the picks
from matching each other or a plain fraction. A pick is made again if it would put a point on an
earlier one, or a circle through one, or repeat a radius. It depends only on the try and the steps
above it, so a child can't move the problem's points.

## Limits
The tries are a sample. A wrong method can still pass if it fails only:
- in a narrow range, or in a gap between the bands. Two free points on a circle are never 36° apart,
  for one.
- for some combination of three or more free choices.
- for some pair of bands where one choice is a free radius, or a free point after the sixth.

Square roots may nest 6 deep. A figure whose coordinates can all be written with fractions and square
roots of whole numbers is never called too deep. `--formulas` lists no nested root for it, unless one
length mixes so many roots, about 11, that finding its plain form is too much work. That root stays
nested, and the claims are still judged. If the figure then goes past 6 deep, it's undecided for too
much arithmetic.

A whole number that stands alone under a root sign is never divisible by the square of a number from 2
to 10,000, though a larger square may be left there.

Nothing guarantees that a figure gets an answer, or gets it soon. Of random figures within the depth,
all 1,000 with 20 points got one, but 7 of 500 with 30 points ran out of work on a step or a claim.
Marking a ruler in 32 parts with free radii takes about 3 seconds for each figure, but a long spiral of
square roots can take minutes.

## How sure it is
Stet does the geometry and the judging. Python's `fractions` and `math.isqrt` do the arithmetic, in
src/surds, which gives every number one exact form. No float is used in either.

### What is proved
These rules are proved for any run that ends without a crash. They're about how results are judged and
passed on, and they all rely on the reading, the geometry and the arithmetic, which are only tested.

Claims:
- A claim is confirmed only by exact calculation, never by matching decimals. One that exact
  calculation finds true is always confirmed.
- A claim misses only when the two things that it compares have been measured closely enough to tell
  them apart. The gap is the first less the second, and is never zero.
- In a finished figure, a claim is undecided only if the work runs out on it. Even then, angles that
  may be equal are compared exactly first.
- Every claim gets its own verdict, unless a step or a claim can't be done, which stops the whole try.
  A try is correct just when it has claims and all are confirmed, and not correct just when one misses.

Steps:
- Claims are judged only once every step has been carried out. A step that's found to be impossible is
  never passed over.
- No root nests more than 6 deep, and a step is called too deep only if it needs a new root that would.
  That try is then undecided, and so is each of its claims.
- Where curves meet twice, a point is taken only if the worksheet makes a choice and no tie is found.
  `not A` never gives A, and only chooses between two crossings if the other one is exactly A.
- Two points count as the same just when their exact coordinates are the same.
- No step moves or removes an earlier point, and a free point is never on top of one.
- The pick for `between` is a fraction between 0 and 1, the one for `off` isn't 0, and the one for
  `over` is more than the multiple of AB that's written.

Problems and results:
- Every figure is tried, with each given point at that figure's place. It's tried five times if there's
  a free choice, and 30 times if there are two or more free points. A method takes its worst try's
  result, so it's correct only if every try is.
- With `--problem`, none of the steps and claims found in the problem is dropped. Its steps come before
  the child's, and the child can't give a point.
- The exit code is the result's, or 4 if the report is lost. A file that can't be read, or a line that
  can't be understood, gives 2.
- `--places` has no say in the report's last line or in the exit code, and never rounds a miss's gap
  to zero.
- `--places` rounds a coordinate or a gap to the nearest, and halfway goes away from zero. This leaves
  out a number that's too much work to tell from halfway.

### What is only tested
- The command line is read as described, so a second `--problem` is refused.
- Each line of a worksheet is taken to mean what it says, and a child can't reuse a name.
- The geometry finds where curves cross, which steps are impossible, and which lengths or angles a
  claim compares. It also finds which crossing is `upper`, `nearer to A` and so on, and when that's a
  tie.
- Numbers have the same exact form just when they're equal, measurements are as close as they say, and
  a root isn't called new when earlier ones can write it. Angles are compared exactly, and a gap that's
  exactly halfway is found to be.
- A pick becomes a point or a radius that obeys its words. Picks are spread and paired as described,
  and a child's steps don't change the problem's picks.
- The report has the right words and digits, including the last line's and `exactly the same point`,
  and it rounds the right numbers to the places that were asked for.
- No square up to the limit is left under a root sign, and a figure that needs no nested root gets
  none, apart from the case under "Limits".
- A modest figure gets an answer, and soon.

The tests include the regular 17-gon. They compare 40 random 20-point constructions with separate
400-digit geometry, on every kind of choice, claim and impossible step, with and without `--places`.
They compare 40 random problems of three figures each in the same way, without `--places`, and try
free choices in 40 more figures. To try more, run `PROGRAM=tmp/main test/model.py 1000`.

As it runs, the program also checks that Python's answers fit their types, and that no measurement's
lower bound is above its upper one.
