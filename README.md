# Compass Construction Checker
Checks a ruler-and-compass construction with exact square roots, and tells a true solution from one
that only looks right. It judges the figures that are given, with a few picks for each free choice.
Passing doesn't prove that a method works for every figure.

To build it you need Stet, Python 3.11 or later and a C compiler. `stet build` writes tmp/main, and
the folder main.foreign that has to stay beside it.

    tmp/main examples/durer.txt
    tmp/main --formulas examples/pentagon.txt
    tmp/main < examples/triangle.txt
    tmp/main --problem examples/bisect-problem.txt examples/bisect-method.txt

The report lists the points, says which are exactly the same point, and then judges each claim.
`--formulas` writes the coordinates exactly, as in `C = (1/2, √3/2)`. The first report above ends:

    Claims:
      DE = AB: confirmed exactly.
      angle ABC = 108: misses. The first angle is about 108.366 degrees, which is too wide by about 0.36612 degrees.

    NOT CORRECT: 1 of 2 claims missed.

| Exit code | Meaning |
|-|-|
| 0 | Correct: every claim is exactly true. |
| 1 | Not correct: a claim misses. |
| 2 | Not checked: a file can't be read, has no claim, or has a line that can't be understood or done. |
| 3 | Undecided: roots nest more than 6 deep, or the arithmetic is too much. It may still be right. |
| 4 | The report couldn't be written. |

## Rounding for a ruler
`--places N`, with N from 0 to 12, rounds each coordinate, each free radius and each number after
`about` to N decimal places. `tmp/main --places 2 examples/durer.txt` prints:

    Points, to 2 places:
      A = (0.00, 0.00), given
      B = (1.00, 0.00), given
      F = (0.50, 0.87)
      ...

    Claims:
      DE = AB: confirmed exactly.
      angle ABC = 108: misses. The first angle is about 108.37 degrees, which is too wide by about 0.37 degrees.

    NOT CORRECT: 1 of 2 claims missed.

A number is rounded from its true value, and halfway goes away from zero. With `--formulas` too, the
coordinates stay exact. Claims are judged exactly as before, so one can miss by too little for the
last place to show. That gap keeps its six digits, as in `too long by about 7.56888 × 10^-9`, and is
never written as `0.00`.

## Writing a worksheet
Write one step or claim on each line. `#` starts a comment.

    given A = (0, 0)
    given B = (1, 0)
    circle c center A through B
    circle d center B radius AB
    point C where c meets d, upper
    point D where c meets d, not C
    line AB
    line CD
    point M where AB meets CD
    claim M is the midpoint of AB

A point's name is one capital, which digits or primes may follow: `A`, `B2`, `C'`. A circle's name is
in lower case. A number is written `3`, `0.75` or `2/3`, and a coordinate may be negative.

Where two curves meet twice, say which point you mean: `upper`, `lower`, `left`, `right`,
`nearer to A`, `farther from A` or `not A`. x grows to the right, and y grows upward.

| After `claim` | Examples |
|-|-|
| Lengths | `AB = CD`, `AB = 2 AM`, `AM = 1/2` |
| Angles, in degrees | `angle BAC = 60`, `angle ACM = 1/2 angle ACB` |
| Directions | `AC is parallel to DB`, `AB is perpendicular to CD` |
| Points | `C = D`, `M is the midpoint of AB`, `M is on CD`, `D is on c` |

## Setting a problem
`--problem PROBLEM` names a parent's worksheet. Its steps come first and then the child's, with one set
of names. It needs a claim, which may name points and circles that the child has to make. The child
may add claims, but no `given`. Messages call its lines `problem line 4`.

One figure can be lucky, so any worksheet can have several. `given C = (0, 4) or (1, 3) or (6, 2)`
places C in figures 1, 2 and 3. A point with one place keeps it, and longer lists have to be equally
long.

## Free choices
    point P anywhere between A and B
    point P anywhere off AB
    point P anywhere on c
    circle c center A any radius
    circle c center A any radius over 1/2 AB

The factor is optional, and AB needn't be drawn, but A and B have to differ.
`circle d center B same radius as c` reuses any circle's radius, and isn't a free choice.

With free choices, each figure gets five tries. What a choice allows is cut into five bands, and each
try takes another one, in an order that changes from one choice to the next.

| Choice | Its five picks |
|-|-|
| `between A and B` | From 1% to 99% of the way, with one in the first tenth and one in the last. |
| `off AB` | Three on one side and two on the other, from 0.02 to 8 times AB away from the line. Some are beside the segment, and some are beyond each end. |
| `on c` | About 72° apart, so that every quarter of the circle gets one. |
| `any radius` | From under 1/20 of the way to the nearest earlier point, to about 5 to 20 times the way to the farthest. With no such point, both count as 1. |
| `any radius over` | From barely over that length to more than 6 times it. |

Within its band, a pick is a fraction from a generator with a fixed seed, so it's exact and the same on
every run. Each fraction of a try has its own prime denominator above 1,000, which keeps the picks
from matching each other or a plain fraction. A pick is made again if it would put a point on an
earlier one, or a circle through one, or repeat a radius. It depends only on the steps above it, so a
child can't move the problem's points.

Five tries are a sample. They don't try every combination of several choices, and a method that fails
only in a narrow range can pass.

## The report on several tries
Each try is judged by itself, and a figure takes its worst result. From the worst, these are `misses`,
`can't be done`, `undecided` and `confirmed exactly`, with exit codes 1, 2, 3 and 0.

    Figure 1: confirmed exactly.
    Figure 2: misses.
    Figure 3: misses.

The worst of all gives the exit code and the last line. Unless that's `confirmed exactly`, the report
shows the first try that had it, with its free points and radii marked `free`.

## How sure it is
Stet does the geometry and the judging. Python's `fractions` and `math.isqrt` do the arithmetic, in
src/arithmetic.py, which gives every number one exact form. No float is used in either.

**Proved,** whatever the Python answers, for a run that ends without a crash:
- Two lengths are confirmed just when their squares have the same exact form. Two angles are confirmed
  only when the exact comparison of angles says so, and always once it has. A point's height above a
  line is confirmed to be zero just when the exact form of the area under it is.
- A claim misses only when the bounds on its two quantities have no value in common. The gap's bounds
  are on the first quantity less the second, and leave out zero. So equal lengths and equal angles are
  never marked wrong, as long as Python's bounds hold.
- The bounds on a multiple of an angle are rounded outward, and a number gets a sign only from bounds
  on it that leave out zero.
- No root nests more than 6 deep. One is refused as too deep only if the search for it among the
  earlier roots finds nothing, and it has a root inside it that's 6 deep.
- If a step needs a root that's too deep, that try is undecided, and so is each of its claims. A step
  that's found to be impossible is never passed over, and claims are judged only once every step has
  been carried out.
- In a finished figure, a claim is undecided only if the work runs out on finding its two quantities,
  or on measuring the gap between them. Angles that may be equal get their exact comparison first.
- Every claim gets its own verdict. A try is correct just when it has claims and all are confirmed,
  and not correct just when one misses.
- Every figure is tried, five times if there's a free choice, with each given point at that figure's
  place. A method is correct only if every one of those tries is. It takes the worst try's result, so
  a miss in any try counts.
- The exit code is that result's, or 4 if the report is lost. A file that can't be read, or a line
  that's refused, gives 2.
- Each step and claim that's found in the problem gets its place in what's checked, ahead of the
  child's. Only the problem gives points, and no step moves or removes an earlier point.
- A free point is never on top of an earlier one. The fraction that places it is between 0 and 1 for
  `between`, and isn't 0 for `off`. The multiple of AB for `over` is more than the one that's written.
- A point is matched to an earlier one just when their coordinates have the same exact forms.
- Of two crossings, neither is taken unless the worksheet makes a choice, and comparing the two by
  that choice finds no tie. `not A` only chooses between them if the other one is exactly A.
- `--places` has no say in the report's last line or in the exit code. A miss's gap is never written
  from a number that was rounded to zero.
- Rounding a coordinate or a gap gives what both of its bounds round to, or else goes away from zero
  from a value that exact calculation found to be halfway. This says nothing of a number for which
  that calculation ran out of work.

**The proofs stop at Python's answers, and at the geometry. These are only tested:**
- The arithmetic itself, including that equal numbers have the same form, and that bounds hold.
- Where curves cross, which steps are impossible, which crossing the other choices mean, and which
  quantities a claim compares.
- The exact comparison of angles, and the calculation that finds a gap to be exactly halfway.
- That the report rounds the right quantities, to the places that were asked for.
- That the geometry turns a pick's fractions into a point or a radius that obeys its words, that picks
  are spread as described, and that a child's steps don't change the problem's picks.
- Reading a worksheet, including that a child can't reuse a name, and the report's words and digits.
- That a modest figure gets an answer. Nothing guarantees it: of random figures within the depth, all
  1,000 with 20 points did, but 7 of 500 with 30 points ran out of work on a step or a claim.

The tests include the regular 17-gon, and 40 random 20-point constructions that are compared with
separate 400-digit geometry, on every kind of choice, claim and impossible step, with and without
`--places`. So are 40 random problems with three figures each, without it, and 40 more figures get
free choices. To try more, run `PROGRAM=tmp/main test/model.py 1000`.

**Checked as it runs:** Python's answers fit their types, and no lower bound is above its upper one.
