#!/usr/bin/env python3
"""Checks that a grab's answer doesn't depend on crashes, on the grabs that came before it, or on
whether it's sent as JSON or in a table.

These end members can only just be told apart, so each grab has one best fit, but many ways to reach
it, which round differently. Any state, address or random number that the library let into its
choices would show in the last digits of a residual, or in how a tie or an exact half is rounded.
"""
import random
import signal
import time
from itertools import combinations

from support.exact_model import dot, most_alike, normalized
from support.program import MEMBERS_FILE, write_members
from support.service import Service, TableService

SHAPES = {
    "mud": [50, 35, 15, 0, 0, 0],
    "silt": [5, 25, 50, 20, 0, 0],
    "sand": [0, 0, 5, 20, 50, 25],
    "mud_copy": [50, 35, 15, 0, 0, 0],
    "sand_in_grams": [0, 0, 0.35, 1.4, 3.5, 1.75],
    "mud_and_silt": [55, 60, 65, 20, 0, 0],
    "all_three": [55, 60, 70, 40, 50, 25],
}

# All that tells them apart is a trace in a bin of each one's own. None reaches the last bin.
MORE_BINS = len(SHAPES) + 1
CURVES = most_alike(
    [shape + [0] * MORE_BINS for shape in SHAPES.values()],
    [shape + [sum(shape) * (at == own) for at in range(MORE_BINS)] for own, shape in enumerate(SHAPES.values())])
EDGES = list(range(len(CURVES[0]) + 1))

signal.alarm(120)  # A hang fails the test.
rng = random.Random(1)
write_members(EDGES, CURVES, list(SHAPES))


def mix(weights):
    return [float(dot(weights, parts)) for parts in zip(*map(normalized, CURVES))]


def exact_mix():
    return mix([rng.randrange(100) for _ in CURVES])


def without_traces(amounts):
    """A curve and its near copy fit such a grab equally well, so the solver has to break a tie."""
    return amounts[:-MORE_BINS] + [0] * MORE_BINS


def half_unexplained():
    """What's unexplained is a whole number of parts per million and a half."""
    outside = rng.randrange(1000) + 0.5
    inside = normalized(exact_mix()[:-1])
    return [float(part) * (1_000_000 - outside) for part in inside] + [outside]


# Any one of three equal parts may get the odd part per million.
thirds = [mix([at in three for at in range(len(CURVES))]) for three in combinations(range(len(CURVES)), 3)]
samples = [*CURVES, *thirds, *(exact_mix() for _ in range(30)), *(half_unexplained() for _ in range(30)),
           *(without_traces(exact_mix()) for _ in range(30)),
           *([rng.random() for _ in EDGES[1:]] for _ in range(30))]
grabs = [{"grab": f"G{i}", "edges": EDGES, "amounts": amounts} for i, amounts in enumerate(samples)]

undisturbed = Service(MEMBERS_FILE)
expected = {grab["grab"]: undisturbed.ask(grab) for grab in grabs}
assert undisturbed.finish() == 0


def send_all(service):
    for grab in rng.sample(grabs, len(grabs)):
        service.send(grab)


def check_next(service):
    answer = service.receive()
    assert answer == expected[answer["grab"]], (answer, expected[answer["grab"]])


def check_crashes(service):
    # Each grab is the first that a new library sees.
    for grab in grabs:
        service.send(grab)
        check_next(service)
        service.crash()

    # The grabs come in another order after each crash.
    for how in [signal.SIGSEGV, signal.SIGABRT, signal.SIGKILL]:
        send_all(service)
        for _ in grabs:
            check_next(service)
        service.crash(how)

    # It crashes in one grab's call, with all the others waiting behind it.
    for _ in range(3):
        service.send(grabs[0])
        check_next(service)
        service.hang()
        send_all(service)
        time.sleep(0.2)
        service.crash()
        for _ in grabs:
            check_next(service)

    assert service.finish() == 0


check_crashes(Service(MEMBERS_FILE))
check_crashes(TableService(MEMBERS_FILE, EDGES))
