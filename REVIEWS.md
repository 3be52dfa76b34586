# Reviews

## 2027-01-07, at 40c8983
One bug was found, and it's about time. No claim got a wrong verdict in any try, and nothing panicked.

**Tried,** on the built program:
- About 70 odd files and options: encodings, stray bytes, mixed numbers, zero factors, flat angles,
  misses of 10^-101, bad `--places`, a worksheet pasted twice or used as its own problem, a report
  piped back in, a full disk, and the program run through a link or without main.foreign.
- About 50 school constructions, with fixed and with free radii: the incircle, the nine-point circle,
  halving and copying angles, dividing a segment, and the spiral of square roots.
- `--places` on halfway coordinates, lengths, angles and gaps, and on numbers that round to zero.
- 2,000 randomly damaged examples, each with and without `--places`, and test/model.py.

### Bug: many ordinary bisections with free radii take minutes
**Input.** Marking a ruler in 32 parts, by the school method, in three figures. This writes its 190 lines:

    print("given A = (0, 0)\ngiven B = (7, 1) or (5, 2) or (3, 0)\nline AB")
    parts = [("A", "B")]
    for i in range(1, 32):
        p, q = parts.pop(0)
        print(f"circle c{i} center {p} any radius over 1/2 {p}{q}")
        print(f"circle d{i} center {q} same radius as c{i}")
        print(f"point P{i} where c{i} meets d{i}, upper")
        print(f"point Q{i} where c{i} meets d{i}, not P{i}")
        print(f"line P{i}Q{i}\npoint M{i} where AB meets P{i}Q{i}")
        parts += [(p, f"M{i}"), (f"M{i}", q)]
    print(f"claim M31 is the midpoint of {p}{q}")

**Right answer.** `CORRECT`, in seconds. No root is nested, and each midpoint is a plain fraction.
With each circle drawn `through` the other end, the same worksheet is confirmed in 0.2 s.

**What it did.** It ran for 150 to 170 s in three runs, and exited with 3, saying for each figure
`undecided (line 174 needs more arithmetic than the checker can do)`. NOTES.md allows that verdict at
some 28 roots, but a parent waits minutes for it. Shorter ones are confirmed, slowly: 15 bisections
take 6 s, 23 take 21 s and 27 take 68 s. The spiral of square roots up to √16, in one figure, takes
47 s with free radii and 1 s without.

### For the owner to decide
README.md or NOTES.md names each of these gaps, so none is counted as a bug.

1. **A wrong method can pass its five tries.** With A = (0, 0), B = (4, 0) and `line AB`, write
   `point P1 anywhere off AB` and so on up to P11, and then `line P2P11`, `point X where P2P11 meets AB`
   and `claim angle P2XP11 = 0`. That's false whenever P2 and P11 are on opposite sides, but it's
   `CORRECT`. No such pair passed with fewer than 8 choices between the two. Bisecting AB with
   `any radius over 0.499 AB` is `CORRECT` too, though 0.49 is caught.
2. **Free radii use up the depth sooner.** With A = (0, 0), B = (7, 1) and C = (2, 5), halving angle
   BAC four times, each with `any radius` and then `any radius over 1/2`, is undecided for roots
   nested more than 6 deep. With `through` circles it's confirmed, so the more general method gets
   the worse answer.
3. **A small miss ignores `--places`.** `--places 0 examples/durer.txt` says "about 108 degrees, which
   is too wide by about 0.36612 degrees". This is the open question in NOTES.md.
4. **A length that isn't zero can be shown as zero.** For AB = 0.125, `--places 0` gives `AB = 1/4` "The
   first length is about 0, which is too short by about 0.125".
5. **One claim with no direction hides the others' misses.** For AB = 4, `claim AB = 5` and then
   `claim angle ABB = 0` give exit code 2 and no verdict. The ticket accepts this for a child's lines.
6. **A worksheet with no claim can be undecided.** If it has one try and is too deep, it gets exit code
   3 and "The construction may still be right", so the missing claim isn't mentioned. README.md's
   table gives both 2 and 3 for that case.

## 2027-01-07, a second review, at fc31d24
One more bug was found, and it's about depth. No claim got a wrong verdict in any try, and no
worksheet caused a panic.

**Tried,** on the built program, where the review above didn't look:
- 1,000 random 13-point figures with `--formulas`, which test/model.py leaves out. Each formula and
  each `exactly the same point` was compared with separate 3,000-digit geometry, and again with the
  figure turned, scaled and moved, and each `meets` reversed. 998 agreed, and two were called too deep.
- About 60 worksheets with known answers, with fixed and with free choices: Feuerbach's and Gergonne's
  points, an angle cut in eight, and regular polygons of 15 to 120 sides, stepped all the way round.
  All were confirmed, the slowest in 25 s.
- The spiral of square roots by six methods, to compare their answers and times.
- Coordinates of up to 50,000 digits, and 5,000 claims in one worksheet.
- Python's surroundings: a fractions.py in the working folder, bad `PYTHON…` variables and no
  environment. Also odd file names, links, and pipes as files.
- Pausing or killing a busy check, and replacing its worksheet. Killing just its Python process gives
  a panic, with exit code 101 and no verdict.

### Bug: a construction that needs no nested root is called too deep
**Input.** The spiral of square roots up to √18, with each right angle raised in a semicircle about
one point K. It has one figure and no free choice. This writes its 133 lines:

    print("given O = (0, 0)\ngiven P1 = (1, 0)\ngiven P2 = (1, 1)\ngiven K = (2, 1)")
    for i in range(2, 18):
        print(f"line OP{i}\ncircle c{i} center K through P{i}")
        print(f"point Q{i} where c{i} meets OP{i}, not P{i}\nline KQ{i}")
        print(f"point R{i} where c{i} meets KQ{i}, not Q{i}\nline P{i}R{i}")
        print(f"circle u{i} center P{i} radius OP1")
        print(f"point P{i+1} where u{i} meets P{i}R{i}, farther from P{i-1}")
    print("claim OP18 = 3 OP2")

**Right answer.** `CORRECT`, since √18 is 3√2. Every coordinate can be written with fractions and
products of √2, √3, √5, √7, √11, √13 and √17, so no root has to stand inside another. NOTES.md says
that roots that stand side by side add no depth.

**What it did.** After 5 s it exited with 3, saying
`UNDECIDED: line 132 needs square roots nested more than 6 deep`. That isn't true of this figure. The
false `claim OP18 = 5` gets the same answer. NOTES.md does say that depth is counted as the checker
has written a number, but here that turns a depth of 1 into 7. `--formulas` shows the needless
nesting from P4 on, with `r1 = √(66 + 36√2)`, which is 2√3 + 3√6.

The spiral is confirmed if these lines follow the givens, though nothing uses T:

    circle a center O through P1
    circle b center P1 through O
    point T where a meets b, upper

### For the owner to decide
README.md or NOTES.md names the first two gaps, and nothing rules out the others.

1. **A wrong method can pass with only two free choices.** The first two points `anywhere on c` are
   never within 54° of each other, though 30% of all pairs are. This claim is false whenever PQ is
   under 4, which is a quarter of the time, but it's `CORRECT`. With P and Q given as (3, 4) and
   (4, 3), it misses by 180 degrees.

       given O = (0, 0)
       given A = (5, 0)
       given B = (4, 0)
       circle c center O through A
       point P anywhere on c
       point Q anywhere on c
       line PQ
       circle d center P radius OB
       point X where PQ meets d, nearer to Q
       claim angle PXQ = 180

2. **A long spiral takes minutes with no free radius at all.** With each right angle raised from equal
   marks on both sides, and `through` circles, the spiral up to √25 is confirmed in 74 s. Up to √30 it
   runs for 208 s, and is then undecided for too much arithmetic.
3. **An everyday length can make `--formulas` unreadable.** The equilateral triangle on (0, 0) and
   (12.7, 0) has its top at `(127/20, √780433923/2540)`, where 127√3/20 would do. A later √3/2 in that
   figure is written `√780433923/32258`. Both values are right.
4. **A second `--problem` replaces the first without a word.** `--problem examples/durer.txt --problem
   examples/bisect-problem.txt examples/bisect-method.txt` is `CORRECT`, and Dürer's claims aren't
   judged. A second worksheet is refused.
