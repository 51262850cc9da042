#!/usr/bin/env python3
"""Sends the built program, $PROGRAM, grabs that overlap the end members by next to nothing.

None may fail. Each is unmixed, unless its overlap is too small for a float.
"""
import json
import random
from collections import Counter
from fractions import Fraction

from support.exact_model import dot, normalized, too_alike
from support.program import grab_line, run, write_members

rng = random.Random(1)


def faint():
    """The smallest float is 5e-324, and those below 2e-308 have fewer digits."""
    low, high = rng.choice([(290, 324), (305, 311), (321, 324), (150, 170)])
    return rng.choice([0, 10 ** -rng.uniform(low, high)])


def strong(bins):
    return [rng.randrange(1, 10) if at == 0 else rng.randrange(10) for at in rng.sample(range(bins), bins)]


statuses = Counter()
for _ in range(150):
    # The curves are strong in the fine bins, and the grabs in the coarse ones.
    members = rng.randint(1, 5)
    fine, coarse = members + rng.randrange(3), rng.randint(1, 3)
    curves = [strong(fine) + [faint() for _ in range(coarse)] for _ in range(members)]
    if too_alike(curves):
        continue
    grabs = [[faint() for _ in range(fine)] + strong(coarse) for _ in range(30)]

    edges = list(range(fine + coarse + 1))
    write_members(edges, curves)
    result = run("".join(grab_line(edges, grab) for grab in grabs))

    for grab, answer in zip(grabs, map(json.loads, result.stdout.splitlines()), strict=True):
        overlap = max(dot(normalized(curve), normalized(grab)) for curve in curves)
        context = (answer, curves, grab)
        statuses[answer["status"]] += 1
        if answer["status"] == "unmixed":
            assert overlap > 0 and answer["unexplained"] == 1_000_000, context
        else:
            assert (answer["status"], answer["reason"]) == ("refused", "no end member has grains of its sizes"), context
            assert overlap < Fraction(1, 10**307), context

assert statuses["unmixed"] > 100 and statuses["refused"] > 100, statuses
