#!/usr/bin/env python3
"""Checks that a grab's answer doesn't depend on crashes, or on the grabs that came before it.

These end members can't be told apart, so most grabs have many best fits. Any state, address or
random number that the library let into its choice would show as other proportions.
"""
import random
import signal
import time
from pathlib import Path

from service import Service

EDGES = [0.5, 4, 16, 63, 125, 250, 500]
CURVES = {
    "mud": [50, 35, 15, 0, 0, 0],
    "silt": [5, 25, 50, 20, 0, 0],
    "sand": [0, 0, 5, 20, 50, 25],
    "mud_copy": [50, 35, 15, 0, 0, 0],
    "sand_in_grams": [0, 0, 0.35, 1.4, 3.5, 1.75],
    "mud_and_silt": [55, 60, 65, 20, 0, 0],
    "all_three": [55, 60, 70, 40, 50, 25],
}

signal.alarm(120)  # A hang fails the test.
rng = random.Random(1)
rows = {"edges": EDGES, **CURVES}
Path("members.txt").write_text("".join(f"{name} {' '.join(map(str, row))}\n" for name, row in rows.items()))


def exact_mix():
    weights = [rng.randrange(100) for _ in CURVES]
    return [sum(w * part for w, part in zip(weights, parts)) for parts in zip(*CURVES.values())]


samples = [*CURVES.values(), *(exact_mix() for _ in range(30)),
           *([rng.random() for _ in EDGES[1:]] for _ in range(30))]
grabs = [{"grab": f"G{i}", "edges": EDGES, "amounts": amounts} for i, amounts in enumerate(samples)]

undisturbed = Service("members.txt")
expected = {grab["grab"]: undisturbed.ask(grab) for grab in grabs}
assert undisturbed.finish() == 0

service = Service("members.txt")


def send_all():
    for grab in rng.sample(grabs, len(grabs)):
        service.send(grab)


def check_next():
    answer = service.receive()
    assert answer == expected[answer["grab"]], (answer, expected[answer["grab"]])


# Each grab is the first that a new library sees.
for grab in grabs:
    service.send(grab)
    check_next()
    service.crash()

# The grabs come in another order after each crash.
for how in [signal.SIGSEGV, signal.SIGABRT, signal.SIGKILL]:
    send_all()
    for _ in grabs:
        check_next()
    service.crash(how)

# It crashes in one grab's call, with all the others waiting behind it.
for _ in range(3):
    service.send(grabs[0])
    check_next()
    service.hang()
    send_all()
    time.sleep(0.2)
    service.crash()
    for _ in grabs:
        check_next()

assert service.finish() == 0
