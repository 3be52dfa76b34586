#!/usr/bin/env python3
"""Compares the built program with 400-digit decimal geometry, on random constructions.

The model shares nothing with the program. It takes numbers within 10^-150 to be equal, which is
safe for figures as small as these. Every figure is within the supported depth, and has to get an
answer. Pass a count to try more of them.
"""
import math
import os
import random
import re
import subprocess
import sys
from collections import Counter
from decimal import Decimal, getcontext
from fractions import Fraction

getcontext().prec = 400
TINY = Decimal(10) ** -150
MAX_NESTING = 6


def decimal(written):
    fraction = Fraction(written)
    return Decimal(fraction.numerator) / fraction.denominator


def distance(p, q):
    return ((p[0] - q[0]) ** 2 + (p[1] - q[1]) ** 2).sqrt()


class Refused(Exception):
    """A step can't be done, for the reason that the program has to give."""


# A curve is (s, a, b, c), and holds the points where s(x² + y²) + ax + by + c = 0.
def line(p, q):
    size = distance(p, q)
    if size < TINY:
        raise Refused("these are the same point, so they don't fix a line")
    return 0, (q[1] - p[1]) / size, (p[0] - q[0]) / size, (q[0] * p[1] - p[0] * q[1]) / size


def circle(center, radius):
    if radius < TINY:
        raise Refused("the radius is zero, since its ends are the same point")
    return 1, -2 * center[0], -2 * center[1], center[0] ** 2 + center[1] ** 2 - radius**2


def crossings(first, second):
    if any(all(abs(u - k * v) < TINY for u, v in zip(first, second)) for k in (1, -1)):
        raise Refused("these two lie on top of each other, so they meet everywhere")
    (s, a, b, c), (t, d, e, f) = sorted([first, second], key=lambda curve: curve[0])
    if not t:
        det = a * e - b * d
        return [((b * f - c * e) / det, (c * d - a * f) / det)] if abs(det) > TINY else []
    if s:
        a, b, c = a - d, b - e, c - f
    size = (a * a + b * b).sqrt()
    if size < TINY:
        return []
    x, y = -d / 2, -e / 2
    away = (a * x + b * y + c) / size
    half_chord_squared = x * x + y * y - f - away * away
    if half_chord_squared < -TINY:
        return []
    halves = [0] if half_chord_squared < TINY else [k * half_chord_squared.sqrt() for k in (-1, 1)]
    return [(x - (a * away + b * h) / size, y - (b * away - a * h) / size) for h in halves]


# How well the point p fits each choice. q is the point that the choice names.
CHOICES = {
    "": None,
    ", upper": lambda p, q: p[1],
    ", lower": lambda p, q: -p[1],
    ", left": lambda p, q: -p[0],
    ", right": lambda p, q: p[0],
    ", nearer to {}": lambda p, q: -distance(p, q),
    ", farther from {}": distance,
    ", not {}": lambda p, q: distance(p, q) > TINY,
}


def choose(found, choice, named):
    fit = CHOICES[choice]
    if not found:
        raise Refused("these two never meet")
    if len(found) == 1:
        if choice == ", not {}" and not fit(found[0], named):
            raise Refused("these two meet only at the point that's ruled out")
        return found[0]
    if not fit:
        raise Refused('these two meet twice, so say which point, as in ", upper" or ", not A"')
    if abs(fit(found[0], named) - fit(found[1], named)) < TINY:
        raise Refused("these two meet twice, and the choice fits both points equally well")
    return max(found, key=lambda point: fit(point, named))


# Whole coordinates give the most coincidences, and the others give the most arithmetic.
WHOLE = ["0", "1", "2", "3"]
AWKWARD = ["0", "1", "-1", "0.1", "1.5", "-2/3", "7/4", "-0.25"]


def recent(rng, names, count):
    """Favors the later names, as a real construction does, so that its roots come to nest."""
    return rng.choices(list(names), range(1, len(names) + 1), k=count)


class Figure:
    """A random construction, and the steps that were refused on the way to it."""

    def __init__(self, rng, size):
        self.steps, self.points, self.curves, self.circles = [], {}, {}, {}
        self.depths = {}  # For each point and curve, how deeply its roots can nest at most.
        self.choices = set()  # Those that had to pick one of two points.
        self.refusals = {}  # For each reason, a worksheet whose last step is refused for it.

        coordinates = rng.choice([WHOLE, AWKWARD])
        places = [(x, y) for x in coordinates for y in coordinates]
        for x, y in rng.sample(places, rng.choice([2, 2, 3, 4])):
            name = f"P{len(self.points)}"
            self.steps.append(f"given {name} = ({x}, {y})")
            self.points[name], self.depths[name] = (decimal(x), decimal(y)), 0

        while len(self.points) < size:
            kinds = [self.add_line] * 2 + [self.add_circle] * 3 + [self.add_point] * 9
            try:
                rng.choice(kinds if len(self.curves) > 1 else kinds[:5])(rng)
            except Refused as reason:
                self.refusals[str(reason)] = self.steps.copy()
                self.steps.pop()

    def add_line(self, rng):
        p, q = recent(rng, self.points, 2)
        self.steps.append(f"line {p}{q}")
        self.curves[p + q] = line(self.points[p], self.points[q])
        self.depths[p + q] = max(self.depths[p], self.depths[q])

    def add_circle(self, rng):
        p, q, other = recent(rng, self.points, 3)
        name, center = f"c{len(self.steps)}", rng.choice([p, p, other])
        reach = f"through {q}" if center == p else f"radius {p}{q}"
        self.steps.append(f"circle {name} center {center} {reach}")
        radius = distance(self.points[p], self.points[q])
        self.curves[name] = circle(self.points[center], radius)
        self.circles[name] = self.points[center], radius
        self.depths[name] = max(self.depths[p], self.depths[q], self.depths[center])

    def add_point(self, rng):
        first, second = recent(rng, self.curves, 2)
        depth = max(self.depths[first], self.depths[second])
        depth += first in self.circles or second in self.circles
        if depth > MAX_NESTING:
            return
        name, choice = f"P{len(self.points)}", rng.choice(list(CHOICES))
        named = rng.choice(list(self.points))
        self.steps.append(f"point {name} where {first} meets {second}{choice.format(named)}")
        found = crossings(self.curves[first], self.curves[second])
        self.points[name], self.depths[name] = choose(found, choice, self.points[named]), depth
        if len(found) == 2:
            self.choices.add(choice)


def cosine(p, vertex, q):
    a, b = distance(p, vertex), distance(q, vertex)
    return (a * a + b * b - distance(p, q) ** 2) / (2 * a * b)


def degrees(cos):
    return math.degrees(math.atan2(max(1 - cos * cos, Decimal(0)).sqrt(), cos))


def claims(rng, points):
    """Returns (claim, whether it's true, how far it misses), with a good share of true ones."""
    found = []
    for _ in range(150):
        p, q, r, s = (rng.choice(list(points)) for _ in range(4))
        P, Q, R, S = (points[name] for name in (p, q, r, s))
        if min(distance(P, Q), distance(R, Q), distance(R, S)) < TINY:
            continue
        times = rng.choice([1, 1, 2])
        gap = abs(distance(P, Q) - times * distance(R, S))
        found.append((f"{p}{q} = {times} {r}{s}", gap < TINY, gap))

        first, second = cosine(P, Q, R), cosine(Q, R, S)
        gap = abs(degrees(first) - degrees(second))
        found.append((f"angle {p}{q}{r} = angle {q}{r}{s}", abs(first - second) < TINY, gap))
        is_double = second > -TINY and abs(first - (2 * second * second - 1)) < TINY
        gap = abs(degrees(first) - 2 * degrees(second))
        found.append((f"angle {p}{q}{r} = 2 angle {q}{r}{s}", is_double, gap))

        _, a, b, c = line(R, S)
        gap = abs(a * P[0] + b * P[1] + c)
        found.append((f"{p} is on {r}{s}", gap < TINY, gap))
    return [c for c in found if c[1]][:10] + [c for c in found if not c[1]][:10]


def number(text):
    return float(text.replace(" × 10^", "e"))


def run_program(lines):
    """Returns the finished run, and all that's needed to look into a failure."""
    sheet = "\n".join(lines)
    run = subprocess.run([os.environ["PROGRAM"]], input=sheet, capture_output=True, text=True)
    return run, f"{sheet}\n{run.stdout}{run.stderr}"


def check_points(points, report, context):
    listed = re.findall(r"^  (P\d+) = \((.*), (.*)\)(?:, given)?(?:, .* as (.*))?$", report, re.M)
    assert [name for name, *_ in listed] == list(points), context
    for name, x, y, twin in listed:
        first = next(other for other in points if distance(points[other], points[name]) < TINY)
        assert (twin or name) == first, context
        for shown, exact in zip((x, y), points[name]):
            assert math.isclose(number(shown), exact, rel_tol=1e-5, abs_tol=1e-100), context


def check_refusal(reason, steps):
    run, context = run_program([*steps, "claim P0 = P0"])
    expected = 2, "", f"compass: line {len(steps)}: {reason}\n"
    assert (run.returncode, run.stdout, run.stderr) == expected, f"{reason}\n{context}"


def compare(seed, tried):
    rng = random.Random(seed)
    figure = Figure(rng, size=20)
    expected = claims(rng, figure.points)
    run, context = run_program(figure.steps + [f"claim {claim}" for claim, _, _ in expected])
    assert run.returncode == 1, context
    check_points(figure.points, run.stdout, context)
    tried.update(("choice", choice) for choice in figure.choices)
    tried["depth", max(figure.depths.values())] += 1

    for claim, is_true, gap in expected:
        said = re.search(f"^  {claim}: (.*)$", run.stdout, re.M)[1]
        if is_true:
            assert said == "confirmed exactly.", f"{claim}\n{context}"
        else:
            assert said.startswith("misses."), f"{claim}\n{context}"
            shown = re.findall(r"about (\d+(?:\.\d+)?(?: × 10\^-?\d+)?)", said)[-1]
            assert math.isclose(number(shown), gap, rel_tol=1e-5), f"{claim}\n{context}"

    if figure.refusals:
        reason = min(figure.refusals, key=lambda reason: tried["refusal", reason])
        check_refusal(reason, figure.refusals[reason])
        tried["refusal", reason] += 1


def main(count=40):
    tried = Counter()
    for seed in range(int(count)):
        compare(seed, tried)

    # A generator that stopped reaching a case would otherwise pass.
    kinds = Counter(kind for kind, _ in tried)
    assert kinds["choice"] == 7 and kinds["refusal"] == 7 and tried["depth", MAX_NESTING], tried


if __name__ == "__main__":
    main(*sys.argv[1:])
