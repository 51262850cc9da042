#!/usr/bin/env python3
"""Compares the built program, $PROGRAM, with a slow model that uses exact fractions."""
import json
import math
import os
import random
import subprocess
from fractions import Fraction
from itertools import combinations

rng = random.Random(1)


def dot(xs, ys):
    return sum(x * y for x, y in zip(xs, ys))


def normalized(amounts):
    total = sum(map(Fraction, amounts))
    return [Fraction(amount) / total for amount in amounts]


def least_squares(curves, grab):
    """Solves the normal equations. Returns None if the curves are dependent."""
    rows = [[dot(a, b) for b in curves + [grab]] for a in curves]
    for i in range(len(rows)):
        if rows[i][i] == 0:
            return None
        pivot = [cell / rows[i][i] for cell in rows[i]]
        rows = [[cell - row[i] * p for cell, p in zip(row, pivot)] for row in rows]
        rows[i] = pivot
    return [row[-1] for row in rows]


def best_fit(curves, grab):
    """Tries every subset of the curves. Returns the least squared residual, and its weights."""
    fits = []
    for size in range(1, len(curves) + 1):
        for subset in combinations(range(len(curves)), size):
            found = least_squares([curves[i] for i in subset], grab)
            if found and min(found) >= 0:
                weights = [dict(zip(subset, found)).get(i, 0) for i in range(len(curves))]
                misses = [amount - dot(weights, parts) for amount, *parts in zip(grab, *curves)]
                fits.append((dot(misses, misses), weights))
    return min(fits)


def largest_remainder(weights):
    quotas = [weight * 1_000_000 / sum(weights) for weight in weights]
    shares = [math.floor(quota) for quota in quotas]
    for i in sorted(range(len(shares)), key=lambda i: shares[i] - quotas[i])[:1_000_000 - sum(shares)]:
        shares[i] += 1
    return shares


def part_above_fit(curves, grab, weights):
    return sum(max(amount - dot(weights, parts), 0) for amount, *parts in zip(grab, *curves))


def part_out_of_reach(curves, grab):
    return sum(amount for amount, *parts in zip(grab, *curves) if not any(parts))


def run(curves, grabs):
    # Edges with 17 digits show that C and Stet read a number in the same way.
    edges = sorted(rng.uniform(-5, 2000) for _ in range(len(curves[0]) + 1))
    with open("members.txt", "w") as file:
        print("edges", *edges, file=file)
        for i, curve in enumerate(curves):
            print(f"em{i}", *curve, file=file)
    lines = "".join(json.dumps({"grab": "G", "edges": edges, "amounts": grab}) + "\n" for grab in grabs)
    output = subprocess.check_output([os.environ["PROGRAM"], "members.txt"], input=lines, text=True)
    answers = [json.loads(line) for line in output.splitlines()]
    assert len(answers) == len(grabs)

    # Whatever the fit is, an answer can't hide what no end member could explain.
    for grab, answer in zip(grabs, answers):
        least = math.floor(part_out_of_reach(curves, normalized(grab)) * 1_000_000)
        assert least <= answer["unexplained"] <= 1_000_000, (curves, grab, answer)
    return answers


def check(curves, has_one_best_fit):
    def noisy_mix():
        weights = [rng.randrange(1, 100) for _ in curves]
        return [dot(weights, parts) + rng.randrange(10**7) for parts in zip(*curves)]

    grabs = [noisy_mix() for _ in range(4)] + [amounts(len(curves[0])) for _ in range(4)] + curves[:1]
    compare(curves, grabs, has_one_best_fit)


def compare(curves, grabs, has_one_best_fit=True):
    scaled_curves = [normalized(curve) for curve in curves]
    for grab, answer in zip(grabs, run(curves, grabs)):
        squared, weights = best_fit(scaled_curves, normalized(grab))
        unexplained = part_above_fit(scaled_curves, normalized(grab), weights)
        context = (curves, grab, answer)
        assert answer["status"] == "unmixed", context
        assert abs(answer["residual"] - math.sqrt(squared)) < 1e-12, context
        assert abs(answer["unexplained"] - unexplained * 1_000_000) < 0.5 + 1e-6, context
        assert sum(answer["ppm"].values()) == 1_000_000, context
        if has_one_best_fit:
            shares = largest_remainder(weights)
            assert answer["ppm"] == {f"em{i}": share for i, share in enumerate(shares)}, context


def amounts(bins):
    return [rng.randrange(1, 10**6) for _ in range(bins)]


for _ in range(40):
    members = rng.randint(1, 5)
    bins = members + rng.randint(0, 5)
    check([amounts(bins) for _ in range(members)], has_one_best_fit=True)

# A copy of one curve and a mix of two leave the proportions open, but not the residual.
for _ in range(10):
    bins = rng.randint(1, 6)
    a, b, c = amounts(bins), amounts(bins), amounts(bins)
    check([a, b, a, [x + y for x, y in zip(a, b)], c], has_one_best_fit=False)


def alike_curves(members, bins, likeness):
    """Returns curves whose amounts differ by about one part in `likeness`."""
    base = amounts(bins)
    return [[part * likeness + rng.randint(-part, part) for part in base] for _ in range(members)]


def trace_mix(curves):
    """Returns an exact mix that has only a few parts per million of some curves, and its shares."""
    shares = [rng.choice([0, 1, 2, 8, rng.randrange(10**5)]) for _ in curves[1:]]
    shares.insert(rng.randrange(len(curves)), 1_000_000 - sum(shares))
    return [float(dot(shares, parts)) for parts in zip(*map(normalized, curves))], shares


[answer] = run([[50, 50], [50.5, 49.5]], [[50.000004, 49.999996]])
assert answer["ppm"] == {"em0": 999_992, "em1": 8}, answer

# One part per million is found, even of an end member that's all but the same as the others.
for likeness in [1, 10**2, 10**4, 10**6]:
    for bins in [4, 10, 100]:
        for members in [2, 3, 4]:
            curves = alike_curves(members, bins, likeness)
            grabs, expected = zip(*(trace_mix(curves) for _ in range(20)))
            for grab, shares, answer in zip(grabs, expected, run(curves, grabs)):
                assert list(answer["ppm"].values()) == shares, (curves, grab, shares, answer)

# Grabs that lie among such curves, and aren't mixes of them, make end members join and leave the fit.
for likeness in [10**2, 10**4, 10**6]:
    for members in [2, 3, 4]:
        alike = alike_curves(members + 8, 6, likeness)
        compare(alike[:members], alike[members:])


def faint_outside(bins, strong, faint):
    return [amount * (1 if at in strong else faint) for at, amount in enumerate(amounts(bins))]


# A grab that barely overlaps the curves still has one best fit. Each curve is strong in a bin of its
# own and in some others, and the grab is only strong in two bins where they're all faint.
for faint in [1e-10, 1e-14, 1e-30, 1e-100]:
    for members in [1, 2, 3] * 4:
        bins = rng.sample(range(7), 7)
        curves = [faint_outside(7, [own, *rng.sample(bins[:5], 2)], faint) for own in bins[:members]]
        compare(curves, [faint_outside(7, bins[5:], faint) for _ in range(3)])

# The more bins a grab is spread over, the smaller its residual, however little of it is explained.
# With the faintest overlap, the rest has to add up to all of it, and floats mustn't make that more.
for out_of_reach in [1, 10, 100, 1000]:
    for members in [1, 2, 3]:
        curves = [amounts(8) + [0] * out_of_reach for _ in range(members)]
        grabs = [[amount * overlap for amount in amounts(8)] + amounts(out_of_reach)
                 for overlap in [1000, 1, 1e-3, 1e-20, 1e-30]]
        compare(curves, grabs)
