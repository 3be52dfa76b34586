#!/usr/bin/env python3
"""Marks a ruler in 32 parts by the school method, where each free radius brings a new root."""
import os
import subprocess

# A figure takes about 3 seconds, so this leaves room for a slow machine.
SECONDS_PER_FIGURE = 30


def ruler(ends):
    yield f"given A = (0, 0)\ngiven B = {' or '.join(ends)}\nline AB"
    parts = [("A", "B")]
    for i in range(1, 32):
        p, q = parts.pop(0)
        yield f"circle c{i} center {p} any radius over 1/2 {p}{q}"
        yield f"circle d{i} center {q} same radius as c{i}"
        yield f"point P{i} where c{i} meets d{i}, upper"
        yield f"point Q{i} where c{i} meets d{i}, not P{i}"
        yield f"line P{i}Q{i}\npoint M{i} where AB meets P{i}Q{i}"
        parts += [(p, f"M{i}"), (f"M{i}", q)]
    yield f"claim M31 is the midpoint of {p}{q}"


for ends in ["(7, 1)"], ["(7, 1)", "(5, 2)", "(3, 0)"]:
    run = subprocess.run(
        [os.environ["PROGRAM"]],
        input="\n".join(ruler(ends)),
        capture_output=True,
        text=True,
        timeout=SECONDS_PER_FIGURE * len(ends),
    )
    summary = "".join(f"Figure {n + 1}: confirmed exactly.\n" for n in range(len(ends)))
    report = f"{summary}\nCORRECT: every claim is exactly true in every figure tried.\n"
    assert (run.returncode, run.stdout) == (0, report), run.stdout + run.stderr
