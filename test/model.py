#!/usr/bin/env python3
"""Compares the built program with 400-digit decimal geometry, on random constructions.

The model shares nothing with the program. It takes numbers within 10^-150 to be equal, which is
safe for figures as small as these. Every figure is within the supported depth, and has to get an
answer. Pass a count to try more of them.
"""
import math
import os
import random
import re
import subprocess
import sys
from collections import Counter
from decimal import ROUND_HALF_UP, Decimal, getcontext, localcontext
from fractions import Fraction
from itertools import combinations, pairwise
from tempfile import NamedTemporaryFile
from typing import NamedTuple

getcontext().prec = 400
TINY = Decimal(10) ** -150
MAX_NESTING = 6


def decimal(written):
    fraction = Fraction(written)
    return Decimal(fraction.numerator) / fraction.denominator


def distance(p, q):
    return ((p[0] - q[0]) ** 2 + (p[1] - q[1]) ** 2).sqrt()


class Refused(Exception):
    """A step can't be done, for the reason that the program has to give."""


# A curve is (s, a, b, c), and holds the points where s(x² + y²) + ax + by + c = 0.
def line(p, q):
    size = distance(p, q)
    if size < TINY:
        raise Refused("these are the same point, so they don't fix a line")
    return 0, (q[1] - p[1]) / size, (p[0] - q[0]) / size, (q[0] * p[1] - p[0] * q[1]) / size


def circle(center, radius):
    if radius < TINY:
        raise Refused("the radius is zero, since its ends are the same point")
    return 1, -2 * center[0], -2 * center[1], center[0] ** 2 + center[1] ** 2 - radius**2


def crossings(first, second):
    if any(all(abs(u - k * v) < TINY for u, v in zip(first, second)) for k in (1, -1)):
        raise Refused("these two lie on top of each other, so they meet everywhere")
    (s, a, b, c), (t, d, e, f) = sorted([first, second], key=lambda curve: curve[0])
    if not t:
        det = a * e - b * d
        return [((b * f - c * e) / det, (c * d - a * f) / det)] if abs(det) > TINY else []
    if s:
        a, b, c = a - d, b - e, c - f
    size = (a * a + b * b).sqrt()
    if size < TINY:
        return []
    x, y = -d / 2, -e / 2
    away = (a * x + b * y + c) / size
    half_chord_squared = x * x + y * y - f - away * away
    if half_chord_squared < -TINY:
        return []
    halves = [0] if half_chord_squared < TINY else [k * half_chord_squared.sqrt() for k in (-1, 1)]
    return [(x - (a * away + b * h) / size, y - (b * away - a * h) / size) for h in halves]


# How well the point p fits each choice. q is the point that the choice names.
CHOICES = {
    "": None,
    ", upper": lambda p, q: p[1],
    ", lower": lambda p, q: -p[1],
    ", left": lambda p, q: -p[0],
    ", right": lambda p, q: p[0],
    ", nearer to {}": lambda p, q: -distance(p, q),
    ", farther from {}": distance,
    ", not {}": lambda p, q: distance(p, q) > TINY,
}


def choose(found, choice, named):
    fit = CHOICES[choice]
    if not found:
        raise Refused("these two never meet")
    if len(found) == 1:
        if choice == ", not {}" and not fit(found[0], named):
            raise Refused("these two meet only at the point that's ruled out")
        return found[0]
    if not fit:
        raise Refused('these two meet twice, so say which point, as in ", upper" or ", not A"')
    if abs(fit(found[0], named) - fit(found[1], named)) < TINY:
        raise Refused("these two meet twice, and the choice fits both points equally well")
    return max(found, key=lambda point: fit(point, named))


# Whole coordinates give the most coincidences, and the others give the most arithmetic.
WHOLE = ["0", "1", "2", "3"]
AWKWARD = ["0", "1", "-1", "0.1", "1.5", "-2/3", "7/4", "-0.25"]


def recent(rng, names, count):
    """Favors the later names, as a real construction does, so that its roots come to nest."""
    return rng.choices(list(names), range(1, len(names) + 1), k=count)


class Figure:
    """A random construction, and the steps that were refused on the way to it."""

    def __init__(self, rng, size):
        self.steps, self.points, self.curves, self.circles = [], {}, {}, {}
        self.depths = {}  # For each point and curve, how deeply its roots can nest at most.
        self.choices = set()  # Those that had to pick one of two points.
        self.refusals = {}  # For each reason, a worksheet whose last step is refused for it.

        coordinates = rng.choice([WHOLE, AWKWARD])
        places = [(x, y) for x in coordinates for y in coordinates]
        for x, y in rng.sample(places, rng.choice([2, 2, 3, 4])):
            name = f"P{len(self.points)}"
            self.steps.append(f"given {name} = ({x}, {y})")
            self.points[name], self.depths[name] = (decimal(x), decimal(y)), 0

        while len(self.points) < size:
            kinds = [self.add_line] * 2 + [self.add_circle] * 3 + [self.add_point] * 9
            try:
                rng.choice(kinds if len(self.curves) > 1 else kinds[:5])(rng)
            except Refused as reason:
                self.refusals[str(reason)] = self.steps.copy()
                self.steps.pop()

    def add_line(self, rng):
        p, q = recent(rng, self.points, 2)
        self.steps.append(f"line {p}{q}")
        self.curves[p + q] = line(self.points[p], self.points[q])
        self.depths[p + q] = max(self.depths[p], self.depths[q])

    def add_circle(self, rng):
        p, q, other = recent(rng, self.points, 3)
        name, center = f"c{len(self.steps)}", rng.choice([p, p, other])
        reach = f"through {q}" if center == p else f"radius {p}{q}"
        self.steps.append(f"circle {name} center {center} {reach}")
        radius = distance(self.points[p], self.points[q])
        self.curves[name] = circle(self.points[center], radius)
        self.circles[name] = self.points[center], radius
        self.depths[name] = max(self.depths[p], self.depths[q], self.depths[center])

    def add_point(self, rng):
        first, second = recent(rng, self.curves, 2)
        depth = max(self.depths[first], self.depths[second])
        depth += first in self.circles or second in self.circles
        if depth > MAX_NESTING:
            return
        name, choice = f"P{len(self.points)}", rng.choice(list(CHOICES))
        named = rng.choice(list(self.points))
        self.steps.append(f"point {name} where {first} meets {second}{choice.format(named)}")
        found = crossings(self.curves[first], self.curves[second])
        point = choose(found, choice, self.points[named])
        # Without a limit, a figure can pile up on one point and never grow a circle.
        if sum(distance(point, other) < TINY for other in self.points.values()) > 2:
            self.steps.pop()
            return
        self.points[name], self.depths[name] = point, depth
        if len(found) == 2:
            self.choices.add(choice)


def arctangent(x):
    for _ in range(8):
        x /= 1 + (1 + x * x).sqrt()
    total, n, step = Decimal(0), 1, -x * x
    while total + x != total:
        total, x, n = total + x / n, x * step, n + 2
    return total * 256


DEGREE = arctangent(Decimal(1)) / 45


def opening(p, q, r, s):
    """The degrees between the directions from p to q and from r to s."""
    u, v = ([(b[k] - a[k]) / distance(a, b) for k in (0, 1)] for a, b in ((p, q), (r, s)))
    apart, together = distance(u, v), distance(u, (-v[0], -v[1]))
    half = arctangent(min(apart, together) / max(apart, together)) / DEGREE
    return 2 * half if apart < together else 180 - 2 * half


def simple(number):
    return Fraction(number).limit_denominator(6)


class Claim(NamedTuple):
    text: str
    gap: Decimal  # This is zero if the claim is true.
    miss: str  # What the report has to say if it isn't, with a {} for each of the sizes.
    sizes: tuple


def about_lengths(text, first, second):
    miss = f"The first length is {{}}, which is too {'long' if first > second else 'short'} by {{}}"
    return Claim(text, first - second, miss, (first, abs(first - second)))


def about_angles(text, first, second):
    way = "wide" if first > second else "narrow"
    miss = f"The first angle is {{}} degrees, which is too {way} by {{}} degrees"
    return Claim(text, first - second, miss, (first, abs(first - second)))


def about_gap(text, gap, miss):
    return Claim(text, gap, miss, (abs(gap),))


def every_kind_of_claim(figure, p, q, r, s, c):
    """Makes claims about four points and a circle. The numbers in them are true, or nearly."""
    P, Q, R, S = (figure.points[name] for name in (p, q, r, s))
    pq, rs = distance(P, Q), distance(R, S)
    times, rounded = simple(pq / rs), f"{3 * pq:.12f}"

    pqr, qrs = opening(Q, P, Q, R), opening(R, Q, R, S)
    share, degrees = simple(pqr / qrs if qrs > 20 else 0.5), simple(pqr * 5 / 2)
    slant = 90 - abs(90 - opening(P, Q, R, S))

    _, a, b, offset = line(R, S)
    from_line = a * P[0] + b * P[1] + offset
    from_middle = distance(P, ((R[0] + S[0]) / 2, (R[1] + S[1]) / 2))
    center, radius = figure.circles[c]
    outside = distance(P, center) - radius
    side = "outside" if outside > 0 else "inside"

    corner, other, lines = f"angle {p}{q}{r}", f"angle {q}{r}{s}", "The lines are {} degrees from"
    return [
        about_lengths(f"{p}{q} = {r}{s}", pq, rs),
        about_lengths(f"{p}{q} = {times} {r}{s}", pq, decimal(times) * rs),
        about_lengths(f"3 {p}{q} = {rounded}", 3 * pq, decimal(rounded)),
        about_angles(f"{corner} = {other}", pqr, qrs),
        about_angles(f"{corner} = 2 {other}", pqr, 2 * qrs),
        about_angles(f"{corner} = {share} {other}", pqr, decimal(share) * qrs),
        about_angles(f"2.5 {corner} = {degrees}", pqr * 5 / 2, decimal(degrees)),
        about_gap(f"{p}{q} is parallel to {r}{s}", slant, f"{lines} parallel"),
        about_gap(f"{p}{q} is perpendicular to {r}{s}", 90 - slant, f"{lines} a right angle"),
        about_gap(f"{p} = {r}", distance(P, R), "The points are {} apart"),
        about_gap(f"{p} is the midpoint of {r}{s}", from_middle, f"{p} is {{}} from the midpoint"),
        about_gap(f"{p} is on {r}{s}", from_line, f"{p} is {{}} from the line"),
        about_gap(f"{p} is on {c}", outside, f"{p} is {{}} {side} the circle"),
    ]


def draw_names(rng, figure, draw):
    """Returns four points, of which no two neighbors are in the same place, and a circle."""
    while True:
        names = draw(list(figure.points), k=4)
        if all(distance(figure.points[p], figure.points[q]) > TINY for p, q in pairwise(names)):
            return *names, rng.choice(list(figure.circles))


def last_names(figure):
    """Returns the last four places and the last circle, which tend to have the most roots."""
    names = []
    for name, point in reversed(figure.points.items()):
        if all(distance(point, figure.points[later]) > TINY for later in names):
            names.append(name)
    return *names[:4], list(figure.circles)[-1]


def claims(rng, figure):
    """Yields each kind's number with a claim about random points, one about the last points, and
    the nearest to true of many."""
    yield from enumerate(every_kind_of_claim(figure, *draw_names(rng, figure, rng.choices)))
    yield from enumerate(every_kind_of_claim(figure, *last_names(figure)))

    with localcontext(prec=18):  # That's enough to search with.
        candidates = [draw_names(rng, figure, rng.sample) for _ in range(150)]
        rough = [every_kind_of_claim(figure, *names) for names in candidates]
    for kind, of_kind in enumerate(zip(*rough)):
        _, nearest = min(zip((abs(claim.gap) for claim in of_kind), candidates))
        yield kind, every_kind_of_claim(figure, *nearest)[kind]


def to_places(exact, places):
    rounded = Decimal(exact).quantize(Decimal(10) ** -places, ROUND_HALF_UP)
    return f"{rounded or abs(rounded):f}"


def shows(text, exact, places):
    """Says whether the text is the number. One that's halfway has to round away from zero."""
    if places is None:
        shown = float(text.replace(" × 10^", "e"))
        return math.isclose(shown, exact, rel_tol=1e-5, abs_tol=1e-100)
    return text == to_places(exact * (1 + TINY), places)


def run_program(lines, *options):
    """Returns the finished run, and all that's needed to look into a failure."""
    sheet = "\n".join(lines)
    command = [os.environ["PROGRAM"], *options]
    run = subprocess.run(command, input=sheet, capture_output=True, text=True)
    return run, f"{sheet}\n{run.stdout}{run.stderr}"


def check_points(points, places, report, context):
    listed = re.findall(r"^  (P\d+) = \((.*), (.*)\)(?:, given)?(?:, .* as (.*))?$", report, re.M)
    assert [name for name, *_ in listed] == list(points), context
    for name, x, y, twin in listed:
        first = next(other for other in points if distance(points[other], points[name]) < TINY)
        assert (twin or name) == first, context
        for shown, exact in zip((x, y), points[name]):
            assert shows(shown, exact, places), context


def check_claim(claim, places, said, context):
    context = f"{claim.text}: {claim.miss} {[float(size) for size in claim.sizes]}\n{context}"
    if abs(claim.gap) < TINY:
        assert said == f"  {claim.text}: confirmed exactly.", context
        return

    patterns = ["0" if size < TINY else "about (.*?)" for size in claim.sizes]
    shown = re.fullmatch(rf"  {claim.text}: misses\. {claim.miss.format(*patterns)}\.", said)
    assert shown, context
    *first, gap = shown.groups()
    assert all(shows(text, claim.sizes[0], places) for text in first), context
    assert shows(gap, abs(claim.gap), None if vanishes(claim.gap, places) else places), context


def vanishes(gap, places):
    return places is not None and shows(to_places(0, places), gap, places)


def is_halfway(size, places):
    return to_places(size - TINY, places) != to_places(size + TINY, places)


def check_refusal(reason, steps):
    run, context = run_program([*steps, "claim P0 = P0"])
    expected = 2, "", f"compass: line {len(steps)}: {reason}\n"
    assert (run.returncode, run.stdout, run.stderr) == expected, f"{reason}\n{context}"


def check_report(figure, expected, places):
    options = [] if places is None else ["--places", str(places)]
    lines = figure.steps + [f"claim {claim.text}" for claim in expected]
    run, context = run_program(lines, *options)
    assert run.returncode == 1, context
    points, rulings, last_line = run.stdout.split("\n\n")
    check_points(figure.points, places, points, context)
    for claim, said in zip(expected, rulings.splitlines()[1:], strict=True):
        check_claim(claim, places, said, context)
    misses = sum(abs(claim.gap) >= TINY for claim in expected)
    assert last_line == f"NOT CORRECT: {misses} of {len(expected)} claims missed.\n", context


def compare(seed, tried):
    rng = random.Random(seed)
    figure = Figure(rng, size=20)
    expected = list(claims(rng, figure))
    places = seed % 13
    for asked in None, places:
        check_report(figure, [claim for _, claim in expected], asked)
    tried.update(("choice", choice) for choice in figure.choices)
    tried["depth", max(figure.depths.values())] += 1

    for kind, claim in expected:
        tried["true" if abs(claim.gap) < TINY else "false", kind] += 1
        tried["rounding", "halfway"] += is_halfway(claim.gap, places)
        tried["rounding", "to zero"] += abs(claim.gap) >= TINY and vanishes(claim.gap, places)

    if figure.refusals:
        reason = min(figure.refusals, key=lambda reason: tried["refusal", reason])
        check_refusal(reason, figure.refusals[reason])
        tried["refusal", reason] += 1


def replay(steps, figure):
    """Returns one figure's points. A step is its line's name and its words."""
    points, curves, radii = {}, {}, {}
    for where, step in steps:
        kind, name, *words = step.replace(",", " ,").split()
        named = [points[p] for p in re.findall(r"P\d+", step) if p in points]
        try:
            if kind == "given":
                places = re.findall(r"\((\S+), (\S+)\)", step)
                points[name] = tuple(map(decimal, places[figure % len(places)]))
            elif kind == "line":
                curves[name] = line(*named)
            elif kind == "circle":
                radii[name] = radii[words[-1]] if "same" in words else distance(*named[-2:])
                curves[name] = circle(named[0], radii[name])
            else:
                found = crossings(curves[words[1]], curves[words[3]])
                choice = re.sub(r"P\d+", "{}", " ".join(words[4:]))
                points[name] = choose(found, choice, named[-1] if named else None)
        except Refused as reason:
            raise Refused(f"{where}: {reason}") from None
    return points


def with_shared_radii(rng, steps):
    """Yields the steps, with some circles changed to take an earlier one's radius."""
    circles = []
    for step in steps:
        if step.startswith("circle"):
            if circles and rng.random() < 0.15:
                step = f"{' '.join(step.split()[:4])} same radius as {rng.choice(circles)}"
            circles.append(step.split()[1])
        yield step


LAST_LINES = {
    "misses": (1, "NOT CORRECT: the method misses in figure {}."),
    "can't be done": (2, "NOT CHECKED: the method can't be done in figure {}."),
    "confirmed exactly": (0, "CORRECT: every claim is exactly true in every figure tried."),
}


def compare_method(seed, tried):
    """Splits a construction into a problem and a method, and moves a given point twice."""
    rng = random.Random(seed)
    figure = Figure(rng, size=7)
    steps = list(with_shared_radii(rng, figure.steps))
    givens = sum(step.startswith("given") for step in steps)
    for _ in range(2):
        steps[givens - 1] += f" or ({rng.choice(WHOLE)}, {rng.choice(AWKWARD)})"

    # The claim is about lengths that are equal in the first figure, if there are any.
    def gap(points, names):
        p, q, r, s = (points[name] for name in names)
        return abs(distance(p, q) - distance(r, s))

    pairs = list(combinations(figure.points, 2))
    candidates = [first + second for first, second in combinations(pairs, 2)]
    rng.shuffle(candidates)
    names = min(candidates, key=lambda names: gap(figure.points, names) > TINY)

    split = rng.randint(givens, len(steps))
    problem, method = steps[:split], steps[split:]
    numbered = [(f"problem line {n}", step) for n, step in enumerate(problem, 1)]
    numbered += [(f"line {n}", step) for n, step in enumerate(method, 1)]
    results = []
    for index in range(3):
        try:
            is_true = gap(replay(numbered, index), names) < TINY
            results.append("confirmed exactly" if is_true else "misses")
        except Refused as reason:
            results.append(f"can't be done ({reason})")

    problem.append("claim {}{} = {}{}".format(*names))
    with NamedTemporaryFile("w") as file:
        print(*problem, sep="\n", file=file, flush=True)
        run, context = run_program(method, "--problem", file.name)
    context = f"{results}\n{problem}\n{context}"

    grades = [result.split(" (")[0] for result in results]
    worst = next(grade for grade in LAST_LINES if grade in grades)
    code, last_line = LAST_LINES[worst]
    summary, *_, ending = run.stdout.split("\n\n")
    assert summary.splitlines() == [f"Figure {n}: {r}." for n, r in enumerate(results, 1)], context
    assert run.returncode == code, context
    assert ending == last_line.format(grades.index(worst) + 1) + "\n", context
    tried["worst", worst] += 1


def compare_free_choices(seed):
    """Makes each free choice in a random figure, and claims just what its words say."""
    rng = random.Random(seed)
    while not (figure := Figure(rng, size=8)).circles:
        pass
    p, q, *_, c = last_names(figure)
    run, context = run_program([
        *figure.steps,
        f"point F anywhere between {p} and {q}",
        f"claim angle {p}F{q} = 180",
        f"point G anywhere on {c}",
        f"claim G is on {c}",
        # A circle through H has a second crossing only if H is off the line of the centers.
        f"point H anywhere off {p}{q}",
        f"circle h1 center {p} through H",
        f"circle h2 center {q} through H",
        "point I where h1 meets h2, not H",
        f"circle j center {p} any radius over {p}{q}",
        f"line {p}{q}",
        f"point J where j meets {p}{q}, nearer to {q}",
        f"claim angle {p}{q}J = 180",
    ])
    assert run.returncode == 0, context


def main(count=40):
    tried = Counter()
    for seed in range(int(count)):
        compare(seed, tried)
        compare_method(seed, tried)
        compare_free_choices(seed)

    # A generator that stopped reaching a case would otherwise pass.
    kinds = Counter(kind for kind, _ in tried)
    assert kinds["choice"] == 7 and kinds["refusal"] == 7 and tried["depth", MAX_NESTING], tried
    assert kinds["true"] == kinds["false"] == 13 and kinds["worst"] == 3, tried
    assert tried["rounding", "halfway"] and tried["rounding", "to zero"], tried


if __name__ == "__main__":
    main(*sys.argv[1:])
