#!/usr/bin/env python3
"""Runs the built program, $PROGRAM, on far more than a lab would send it."""
import json
import math
import os
import random
import subprocess
import time

from model import percentages

rng = random.Random(1)


def check(members, bins, grabs):
    """Sends exact mixes of bell curves, and expects each one's own proportions back."""
    edges = list(range(bins + 1))
    width = bins / members
    bells = [[math.exp(-(i / width - member - 0.5) ** 2) for i in range(bins)] for member in range(members)]
    with open("members.txt", "w") as file:
        print("edges", *edges, file=file)
        for member, bell in enumerate(bells):
            print(f"em{member}", *bell, file=file)

    mixes, lines, rows = [], [], []
    for _ in range(10):
        cuts = [0, *sorted(rng.randrange(1_000_000) for _ in range(members - 1)), 1_000_000]
        shares = [high - low for low, high in zip(cuts, cuts[1:])]
        weights = [share / sum(bell) for share, bell in zip(shares, bells)]
        amounts = [sum(w * part for w, part in zip(weights, parts)) for parts in zip(*bells)]
        mixes.append(shares)
        lines.append(json.dumps({"grab": "G", "edges": edges, "amounts": amounts}) + "\n")
        rows.append(",".join(["G", *map(str, amounts), "\n"]))

    sent = "".join(lines) * (grabs // 10)
    started = time.monotonic()
    output = subprocess.check_output([os.environ["PROGRAM"], "members.txt"], input=sent, text=True)
    print(f"{grabs} grabs, {members} end members, {bins} bins: {time.monotonic() - started:.1f} s")

    answers = [json.loads(line) for line in output.splitlines()]
    assert len(answers) == grabs
    for at, answer in enumerate(answers):
        assert list(answer["ppm"].values()) == mixes[at % 10], answer
        assert 0 <= answer["residual"] < 1e-12 and answer["unexplained"] == 0, answer

    sent = ",".join(["grab", *map(str, edges)]) + "\n" + "".join(rows) * (grabs // 10)
    started = time.monotonic()
    output = subprocess.check_output([os.environ["PROGRAM"], "--table", "members.txt"], input=sent, text=True)
    print(f"the same, as a table: {time.monotonic() - started:.1f} s")

    for row, answer in zip(output.splitlines()[1:], answers, strict=True):
        numbers = [*answer["ppm"].values(), answer["residual"], answer["unexplained"]]
        assert [float(cell) for cell in row.split(",")[3:-1]] == numbers, row

    started = time.monotonic()
    command = [os.environ["PROGRAM"], "--table", "--percent", "2", "members.txt"]
    output = subprocess.check_output(command, input=sent, text=True)
    print(f"the same, in percent: {time.monotonic() - started:.1f} s")

    expected = [percentages(shares, 2) for shares in mixes] * (grabs // 10)
    assert [row.split(",")[3:-3] for row in output.splitlines()[1:]] == expected


check(members=5, bins=100, grabs=30_000)
check(members=100, bins=2000, grabs=10)
