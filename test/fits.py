#!/usr/bin/env python3
"""Compares the fits of the built program, $PROGRAM, with those of the exact model."""
import json
import math
import random
from fractions import Fraction

from support.exact_model import (best_fit, dot, largest_remainder, most_alike, normalized, part_above_fit,
                                 part_out_of_reach, too_alike)
from support.program import grab_line, output_lines, write_members

rng = random.Random(1)


def unmix(curves, grabs):
    # Edges with 17 digits show that C and Stet read a number in the same way.
    edges = sorted(rng.uniform(-5, 2000) for _ in range(len(curves[0]) + 1))
    write_members(edges, curves)
    answers = [json.loads(line) for line in output_lines("".join(grab_line(edges, grab) for grab in grabs))]
    assert len(answers) == len(grabs)

    # Whatever the fit is, an answer can't hide what no end member could explain.
    for grab, answer in zip(grabs, answers):
        least = math.floor(part_out_of_reach(curves, normalized(grab)) * 1_000_000)
        assert least <= answer["unexplained"] <= 1_000_000, (curves, grab, answer)
    return answers


def check(curves):
    def noisy_mix():
        weights = [rng.randrange(1, 100) for _ in curves]
        return [dot(weights, parts) + rng.randrange(10**7) for parts in zip(*curves)]

    grabs = [noisy_mix() for _ in range(4)] + [amounts(len(curves[0])) for _ in range(4)] + curves[:1]
    compare(curves, grabs)


def compare(curves, grabs):
    scaled_curves = [normalized(curve) for curve in curves]
    for grab, answer in zip(grabs, unmix(curves, grabs)):
        squared, weights = best_fit(scaled_curves, normalized(grab))
        unexplained = part_above_fit(scaled_curves, normalized(grab), weights)
        context = (curves, grab, answer)
        assert answer["status"] == "unmixed", context
        assert abs(answer["residual"] - math.sqrt(squared)) < 1e-12, context
        assert abs(answer["unexplained"] - unexplained * 1_000_000) < 0.5 + 1e-6, context
        assert sum(answer["ppm"].values()) == 1_000_000, context
        shares = largest_remainder(weights)
        assert answer["ppm"] == {f"em{i}": share for i, share in enumerate(shares)}, context


def amounts(bins):
    return [rng.randrange(1, 10**6) for _ in range(bins)]


def told_apart(draw):
    """Draws sets of curves until one can be told apart."""
    while too_alike(curves := draw()):
        pass
    return curves


def distinct_curves(members, bins):
    return told_apart(lambda: [amounts(bins) for _ in range(members)])


def alike_curves(members, bins):
    return most_alike([amounts(bins)] * members, distinct_curves(members, bins))


for _ in range(40):
    members = rng.randint(1, 5)
    check(distinct_curves(members, bins=members + rng.randint(0, 5)))

# One curve is nearly a copy of another, and one is nearly a mix of two.
for _ in range(10):
    bins = rng.randint(5, 10)
    a, b, c, *others = distinct_curves(5, bins)
    check(most_alike([a, b, a, [x + y for x, y in zip(a, b)], c], [a, b, *others, c]))


def trace_mix(curves, fraction):
    """Returns an exact mix that has only a few parts per million of some curves, and its shares.
    One of those has this fraction of a part per million more."""
    parts = [rng.choice([0, 1, 2, 8, rng.randrange(10**5)]) for _ in curves[1:]]
    parts[rng.randrange(len(parts))] += Fraction(fraction)
    parts.insert(rng.randrange(len(curves)), 1_000_000 - sum(parts))
    return [float(dot(parts, row)) for row in zip(*map(normalized, curves))], largest_remainder(parts)


[answer] = unmix([[50, 50], [50.501, 49.499]], [[50.000004008, 49.999995992]])
assert answer["ppm"] == {"em0": 999_992, "em1": 8}, answer

# One part per million is found, even of an end member that's as like the others as it may be. So is
# far less, which shows in the residual if it's lost, and can decide which share is rounded up.
for draw in [distinct_curves, alike_curves]:
    for bins in [4, 10, 100]:
        for members in [2, 3, 4]:
            curves = draw(members, bins)
            grabs, expected = zip(*(trace_mix(curves, fraction) for fraction in [0, 3e-5, 0.49995, 0.50005] * 20))
            for grab, shares, answer in zip(grabs, expected, unmix(curves, grabs)):
                assert list(answer["ppm"].values()) == shares, (curves, grab, shares, answer)
                assert answer["residual"] < 1e-14, (curves, grab, answer)

# Grabs that lie among such curves, and aren't mixes of them, make end members join and leave the fit.
for members in [2, 3, 4] * 3:
    curves = alike_curves(members, 6)
    compare(curves, [[sum(parts) * rng.uniform(0.96, 1.04) for parts in zip(*curves)] for _ in range(8)])


def faint_outside(bins, strong, faint):
    return [amount * (1 if at in strong else faint) for at, amount in enumerate(amounts(bins))]


# A grab that barely overlaps the curves still has one best fit. Each curve is strong in a bin of its
# own and in some others, and the grab is only strong in two bins where they're all faint.
for faint in [1e-10, 1e-14, 1e-30, 1e-100]:
    for members in [1, 2, 3] * 4:
        bins = rng.sample(range(7), 7)
        curves = told_apart(lambda: [faint_outside(7, [own, *rng.sample(bins[:5], 2)], faint)
                                     for own in bins[:members]])
        compare(curves, [faint_outside(7, bins[5:], faint) for _ in range(3)])

# The more bins a grab is spread over, the smaller its residual, however little of it is explained.
# With the faintest overlap, the rest has to add up to all of it, and floats mustn't make that more.
for out_of_reach in [1, 10, 100, 1000]:
    for members in [1, 2, 3]:
        curves = [curve + [0] * out_of_reach for curve in distinct_curves(members, 8)]
        grabs = [[amount * overlap for amount in amounts(8)] + amounts(out_of_reach)
                 for overlap in [1000, 1, 1e-3, 1e-20, 1e-30]]
        compare(curves, grabs)
