# Reviews

## 2027-01-07, at 40c8983
One bug was found, and it's about time. No claim got a wrong verdict in any try, and nothing panicked.

**Tried,** on the built program:
- About 70 odd files and options: encodings, stray bytes, mixed numbers, zero factors, flat angles,
  misses of 10^-101, bad `--places`, a worksheet pasted twice or used as its own problem, a report
  piped back in, a full disk, and the program run through a link or without main.foreign.
- About 50 school constructions, with fixed and with free radii: the incircle, the nine-point circle,
  halving and copying angles, dividing a segment, and the spiral of square roots.
- `--places` on halfway coordinates, lengths, angles and gaps, and on numbers that round to zero.
- 2,000 randomly damaged examples, each with and without `--places`, and test/model.py.

### Bug: many ordinary bisections with free radii take minutes
**Input.** Marking a ruler in 32 parts, by the school method, in three figures. This writes its 190 lines:

    print("given A = (0, 0)\ngiven B = (7, 1) or (5, 2) or (3, 0)\nline AB")
    parts = [("A", "B")]
    for i in range(1, 32):
        p, q = parts.pop(0)
        print(f"circle c{i} center {p} any radius over 1/2 {p}{q}")
        print(f"circle d{i} center {q} same radius as c{i}")
        print(f"point P{i} where c{i} meets d{i}, upper")
        print(f"point Q{i} where c{i} meets d{i}, not P{i}")
        print(f"line P{i}Q{i}\npoint M{i} where AB meets P{i}Q{i}")
        parts += [(p, f"M{i}"), (f"M{i}", q)]
    print(f"claim M31 is the midpoint of {p}{q}")

**Right answer.** `CORRECT`, in seconds. No root is nested, and each midpoint is a plain fraction.
With each circle drawn `through` the other end, the same worksheet is confirmed in 0.2 s.

**What it did.** It ran for 150 to 170 s in three runs, and exited with 3, saying for each figure
`undecided (line 174 needs more arithmetic than the checker can do)`. NOTES.md allows that verdict at
some 28 roots, but a parent waits minutes for it. Shorter ones are confirmed, slowly: 15 bisections
take 6 s, 23 take 21 s and 27 take 68 s. The spiral of square roots up to √16, in one figure, takes
47 s with free radii and 1 s without.

### For the owner to decide
README.md or NOTES.md names each of these gaps, so none is counted as a bug.

1. **A wrong method can pass its five tries.** With A = (0, 0), B = (4, 0) and `line AB`, write
   `point P1 anywhere off AB` and so on up to P11, and then `line P2P11`, `point X where P2P11 meets AB`
   and `claim angle P2XP11 = 0`. That's false whenever P2 and P11 are on opposite sides, but it's
   `CORRECT`. No such pair passed with fewer than 8 choices between the two. Bisecting AB with
   `any radius over 0.499 AB` is `CORRECT` too, though 0.49 is caught.
2. **Free radii use up the depth sooner.** With A = (0, 0), B = (7, 1) and C = (2, 5), halving angle
   BAC four times, each with `any radius` and then `any radius over 1/2`, is undecided for roots
   nested more than 6 deep. With `through` circles it's confirmed, so the more general method gets
   the worse answer.
3. **A small miss ignores `--places`.** `--places 0 examples/durer.txt` says "about 108 degrees, which
   is too wide by about 0.36612 degrees". This is the open question in NOTES.md.
4. **A length that isn't zero can be shown as zero.** For AB = 0.125, `--places 0` gives `AB = 1/4` "The
   first length is about 0, which is too short by about 0.125".
5. **One claim with no direction hides the others' misses.** For AB = 4, `claim AB = 5` and then
   `claim angle ABB = 0` give exit code 2 and no verdict. The ticket accepts this for a child's lines.
6. **A worksheet with no claim can be undecided.** If it has one try and is too deep, it gets exit code
   3 and "The construction may still be right", so the missing claim isn't mentioned. README.md's
   table gives both 2 and 3 for that case.
