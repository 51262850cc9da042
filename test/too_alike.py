#!/usr/bin/env python3
"""Checks that the built program, $PROGRAM, refuses just the files that the exact model calls too alike."""
import json
import random
import re

from support.exact_model import dot, either_side_of_limit, too_alike
from support.program import grab_line, run, write_members

# A development build logs this, with its callers, if reading a large file takes over 100 ms.
SLOW_CALL_NOTE = re.compile(r"A task has held its core .*\n((  .*|in a task whose parent is at)\n)+")

rng = random.Random(1)


def check(curves, at_fault):
    """Any of the end members at these positions may be the one that's named."""
    edges = list(range(len(curves[0]) + 1))
    write_members(edges, curves)
    ended = run(grab_line(edges, curves[0]))

    logged = SLOW_CALL_NOTE.sub("", ended.stderr)
    context = (curves, at_fault, ended)
    if at_fault:
        messages = [f"unmix: members.txt: em{i} can't be told apart from the others\n" for i in at_fault]
        assert (ended.returncode, ended.stdout) == (2, "") and logged in messages, context
    else:
        assert (ended.returncode, logged) == (0, ""), context
        assert json.loads(ended.stdout)["ppm"]["em0"] == 1_000_000, context


def check_in_any_order_and_unit(curves):
    at_fault = too_alike(curves)
    check(curves, at_fault)
    order = rng.sample(range(len(curves)), len(curves))
    units = [rng.choice([1e-300, 1e-3, 7, 1e300]) for _ in curves]
    check([[amount * units[i] for amount in curves[i]] for i in order], [order.index(i) for i in at_fault])


def any_curve(bins):
    """It may be broad, or have nearly all of itself in one bin."""
    curve = [rng.choice([0, 0, 1, 2, rng.randrange(300)]) for _ in range(bins)]
    return curve if any(curve) else any_curve(bins)


# Among these are lone end members, copies, exact mixes, and more end members than bins.
for _ in range(150):
    bins = rng.randint(1, 6)
    check_in_any_order_and_unit([any_curve(bins) for _ in range(rng.randint(1, bins + 1))])

# The last curve is nearly a weighted sum of some others, and the file is just either side of 1%.
for bins in [5, 10, 92]:
    for members in [2, 3, 4, 5] * 2:
        distinct = [any_curve(bins) for _ in range(members)]
        if too_alike(distinct):
            continue
        weights = [1] + [rng.choice([0, 0.01, 1, 5]) for _ in distinct[2:]]
        total = [dot(weights, parts) for parts in zip(*distinct[:-1])]
        for curves in either_side_of_limit(distinct[:-1] + [total], distinct):
            check_in_any_order_and_unit(curves)

# Each curve is 2% from all those before it, but later ones bring it closer than a float can hold.
# Only the last, and a first that has a bin to itself, are far enough from the others.
for members in [5, 400]:
    chain = [[{own - 1: 50 * (own > 1), own: 1}.get(at, 0) for at in range(members)] for own in range(members)]
    check(chain, range(1, members - 1))
    check(chain[::-1], range(1, members - 1))

# There are far more end members than bins, but only one has grains in the first bin.
check([[1, 0, 0]] + [[0, 1, rng.random()] for _ in range(5000)], range(1, 5001))
