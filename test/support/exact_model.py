"""The service's arithmetic, done slowly with exact fractions."""
import math
from fractions import Fraction
from itertools import combinations


def dot(xs, ys):
    return sum(x * y for x, y in zip(xs, ys))


def normalized(amounts):
    total = sum(map(Fraction, amounts))
    return [Fraction(amount) / total for amount in amounts]


def least_squares(curves, grab):
    """Solves the normal equations. Returns None if the curves are dependent."""
    rows = [[dot(a, b) for b in curves + [grab]] for a in curves]
    for i in range(len(rows)):
        if rows[i][i] == 0:
            return None
        pivot = [cell / rows[i][i] for cell in rows[i]]
        rows = [[cell - row[i] * p for cell, p in zip(row, pivot)] for row in rows]
        rows[i] = pivot
    return [row[-1] for row in rows]


def best_fit(curves, grab):
    """Tries every subset of the curves. Returns the least squared residual, and its weights."""
    fits = []
    for size in range(1, len(curves) + 1):
        for subset in combinations(range(len(curves)), size):
            found = least_squares([curves[i] for i in subset], grab)
            if found and min(found) >= 0:
                weights = [dict(zip(subset, found)).get(i, 0) for i in range(len(curves))]
                misses = [amount - dot(weights, parts) for amount, *parts in zip(grab, *curves)]
                fits.append((dot(misses, misses), weights))
    return min(fits)


def largest_remainder(weights):
    quotas = [weight * 1_000_000 / sum(weights) for weight in weights]
    shares = [math.floor(quota) for quota in quotas]
    for i in sorted(range(len(shares)), key=lambda i: shares[i] - quotas[i])[:1_000_000 - sum(shares)]:
        shares[i] += 1
    return shares


def part_above_fit(curves, grab, weights):
    return sum(max(amount - dot(weights, parts), 0) for amount, *parts in zip(grab, *curves))


def part_out_of_reach(curves, grab):
    return sum(amount for amount, *parts in zip(grab, *curves) if not any(parts))


def squared_distance(curve, others):
    """From the curve to the closest weighted sum of the others, with weights of either sign."""
    curves = [*others, curve]
    rows = [[dot(a, b) for b in curves] for a in curves]
    for i in range(len(others)):
        pivot = rows[i]
        if pivot[i] != 0:  # It's zero for a curve that adds nothing to those before it.
            rows = [[cell - row[i] * p / pivot[i] for cell, p in zip(row, pivot)] for row in rows]
    return rows[-1][-1]


def too_alike(curves):
    """Returns the position of each curve that's less than 1% of its length from the others."""
    exact = [list(map(Fraction, curve)) for curve in curves]
    return [i for i, curve in enumerate(exact)
            if squared_distance(curve, exact[:i] + exact[i + 1:]) < dot(curve, curve) / 100**2]


def either_side_of_limit(alike, distinct):
    """Blends curves that can't be told apart with some that can. Returns two neighboring blends,
    of which only the second can be told apart."""
    steps = 2**20

    def blend(step):
        return [[(a * (steps - step) + d * step) / steps for a, d in zip(*pair)] for pair in zip(alike, distinct)]

    low, high = 0, steps
    assert too_alike(blend(low)) and not too_alike(blend(high))
    while high - low > 1:
        middle = (low + high) // 2
        low, high = (middle, high) if too_alike(blend(middle)) else (low, middle)
    return blend(low), blend(high)


def most_alike(alike, distinct):
    """Moves the first curves toward the second, just until they can be told apart."""
    return either_side_of_limit(alike, distinct)[1]


def percentages(ppm, decimals):
    """Each is written to the nearest. While they miss 100, the one that's furthest off that way is moved."""
    exact = [Fraction(share * 10 ** decimals, 10_000) for share in ppm]
    steps = [int(part + Fraction(1, 2)) for part in exact]
    while excess := sum(steps) - 100 * 10 ** decimals:
        furthest = (max if excess > 0 else min)(range(len(steps)), key=lambda at: (steps[at] - exact[at], at))
        steps[furthest] -= 1 if excess > 0 else -1
    return [f"{step / 10 ** decimals:.{decimals}f}" for step in steps]
