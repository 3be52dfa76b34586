#!/usr/bin/env python3
"""Compares the built program with 400-digit decimal geometry, on random constructions.

The model shares nothing with the program. It takes numbers within 10^-150 to be equal, which is
safe for figures as small as these. Pass a count to try more of them.
"""
import math
import os
import random
import re
import subprocess
import sys
from decimal import Decimal, getcontext

getcontext().prec = 400
TINY = Decimal(10) ** -150


def distance(p, q):
    return ((p[0] - q[0]) ** 2 + (p[1] - q[1]) ** 2).sqrt()


# A curve is (s, a, b, c), and holds the points where s(x² + y²) + ax + by + c = 0.
def line(p, q):
    return 0, q[1] - p[1], p[0] - q[0], q[0] * p[1] - p[0] * q[1]


def circle(center, radius):
    return 1, -2 * center[0], -2 * center[1], center[0] ** 2 + center[1] ** 2 - radius**2


def crossings(first, second):
    (s, a, b, c), (t, d, e, f) = sorted([first, second], key=lambda curve: curve[0])
    if not t:
        det = a * e - b * d
        return [((b * f - c * e) / det, (c * d - a * f) / det)] if abs(det) > TINY else []
    if s:
        a, b, c = a - d, b - e, c - f
    size = (a * a + b * b).sqrt()
    if size < TINY:
        return []
    x, y = -d / 2, -e / 2
    away = (a * x + b * y + c) / size
    half_chord_squared = x * x + y * y - f - away * away
    if half_chord_squared < -TINY:
        return []
    halves = [0] if half_chord_squared < TINY else [k * half_chord_squared.sqrt() for k in (-1, 1)]
    return [(x - (a * away + b * h) / size, y - (b * away - a * h) / size) for h in halves]


def construction(rng):
    """Returns a worksheet's lines, and where its points are."""
    lines, points, curves = [], {}, {}
    for x, y in rng.sample([(x, y) for x in range(4) for y in range(3)], rng.choice([2, 2, 3])):
        lines.append(f"given P{len(points)} = ({x}, {y})")
        points[f"P{len(points)}"] = Decimal(x), Decimal(y)

    for _ in range(200):
        if len(points) == 14:
            break
        p, q = rng.sample(list(points), 2)
        if len(curves) > 1 and rng.random() < 0.6:
            first, second = rng.sample(list(curves), 2)
            found = crossings(curves[first], curves[second])
            if not found:
                continue
            axis = 1 if abs(found[0][1] - found[-1][1]) > TINY else 0
            found.sort(key=lambda point: point[axis])
            end = rng.choice([0, -1])
            choice = [["left", "right"], ["lower", "upper"]][axis][end]
            lines.append(f"point P{len(points)} where {first} meets {second}, {choice}")
            points[f"P{len(points)}"] = found[end]
        elif distance(points[p], points[q]) < TINY:
            continue
        elif rng.random() < 0.4:
            lines.append(f"line {p}{q}")
            curves[p + q] = line(points[p], points[q])
        else:
            name, center = f"c{len(lines)}", rng.choice([p, p, *points])
            lines.append(f"circle {name} center {center} radius {p}{q}")
            curves[name] = circle(points[center], distance(points[p], points[q]))
    return lines, points


def cosine(p, vertex, q):
    a, b = distance(p, vertex), distance(q, vertex)
    return (a * a + b * b - distance(p, q) ** 2) / (2 * a * b)


def degrees(cos):
    return math.degrees(math.atan2(max(1 - cos * cos, Decimal(0)).sqrt(), cos))


def claims(rng, points):
    """Returns (claim, whether it's true, how far it misses), with a good share of true ones."""
    found = []
    for _ in range(150):
        p, q, r, s = (rng.choice(list(points)) for _ in range(4))
        P, Q, R, S = (points[name] for name in (p, q, r, s))
        if min(distance(P, Q), distance(R, Q), distance(R, S)) < TINY:
            continue
        times = rng.choice([1, 1, 2])
        gap = abs(distance(P, Q) - times * distance(R, S))
        found.append((f"{p}{q} = {times} {r}{s}", gap < TINY, gap))

        first, second = cosine(P, Q, R), cosine(Q, R, S)
        gap = abs(degrees(first) - degrees(second))
        found.append((f"angle {p}{q}{r} = angle {q}{r}{s}", abs(first - second) < TINY, gap))
        is_double = second > -TINY and abs(first - (2 * second * second - 1)) < TINY
        gap = abs(degrees(first) - 2 * degrees(second))
        found.append((f"angle {p}{q}{r} = 2 angle {q}{r}{s}", is_double, gap))

        _, a, b, c = line(R, S)
        gap = abs(a * P[0] + b * P[1] + c) / distance(R, S)
        found.append((f"{p} is on {r}{s}", gap < TINY, gap))
    return [c for c in found if c[1]][:10] + [c for c in found if not c[1]][:10]


def number(text):
    return float(text.replace(" × 10^", "e"))


def compare(seed):
    rng = random.Random(seed)
    lines, points = construction(rng)
    expected = claims(rng, points)
    sheet = "\n".join(lines + [f"claim {claim}" for claim, _, _ in expected])
    run = subprocess.run([os.environ["PROGRAM"]], input=sheet, capture_output=True, text=True)
    context = f"seed {seed}\n{sheet}\n{run.stdout}{run.stderr}"

    listed = re.findall(r"^  (P\d+) = \((.*), (.*)\)(?:, given)?(?:, .* as (.*))?$", run.stdout, re.M)
    for name, x, y, twin in listed:
        first = next(other for other in points if distance(points[other], points[name]) < TINY)
        assert (twin or name) == first, context
        for shown, exact in zip((x, y), points[name]):
            assert math.isclose(number(shown), exact, rel_tol=1e-5, abs_tol=1e-100), context

    assert len(listed) == len(points) and run.returncode == 1, context
    for claim, is_true, gap in expected:
        said = re.search(f"^  {claim}: (.*)$", run.stdout, re.M)[1]
        if is_true:
            assert said == "confirmed exactly.", f"{claim}\n{context}"
        else:
            assert said.startswith("misses."), f"{claim}\n{context}"
            shown = re.findall(r"about (\d+(?:\.\d+)?(?: × 10\^-?\d+)?)", said)[-1]
            assert math.isclose(number(shown), gap, rel_tol=1e-5), f"{claim}\n{context}"


if __name__ == "__main__":
    for seed in range(int(sys.argv[1]) if len(sys.argv) > 1 else 40):
        compare(seed)
