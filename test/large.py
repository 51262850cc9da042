#!/usr/bin/env python3
"""Runs the built program, $PROGRAM, on far more than a lab would send it."""
import json
import math
import random
import time

from support.exact_model import percentages
from support.program import grab_line, output_lines, write_members

rng = random.Random(1)


def timed(title, sent, *options):
    started = time.monotonic()
    output = output_lines(sent, *options)
    print(f"{title}: {time.monotonic() - started:.1f} s")
    return output


def check(members, bins, grabs):
    """Sends exact mixes of bell curves, and expects each one's own proportions back."""
    edges = list(range(bins + 1))
    width = bins / members
    bells = [[math.exp(-(i / width - member - 0.5) ** 2) for i in range(bins)] for member in range(members)]
    write_members(edges, bells)

    mixes, lines, rows = [], [], []
    for _ in range(10):
        cuts = [0, *sorted(rng.randrange(1_000_000) for _ in range(members - 1)), 1_000_000]
        shares = [high - low for low, high in zip(cuts, cuts[1:])]
        weights = [share / sum(bell) for share, bell in zip(shares, bells)]
        amounts = [sum(w * part for w, part in zip(weights, parts)) for parts in zip(*bells)]
        mixes.append(shares)
        lines.append(grab_line(edges, amounts))
        rows.append(",".join(["G", *map(str, amounts), "\n"]))

    sent = "".join(lines) * (grabs // 10)
    answers = [json.loads(line) for line in timed(f"{grabs} grabs, {members} end members, {bins} bins", sent)]
    assert len(answers) == grabs
    for at, answer in enumerate(answers):
        assert list(answer["ppm"].values()) == mixes[at % 10], answer
        assert 0 <= answer["residual"] < 1e-12 and answer["unexplained"] == 0, answer

    sent = ",".join(["grab", *map(str, edges)]) + "\n" + "".join(rows) * (grabs // 10)
    for row, answer in zip(timed("the same, as a table", sent, "--table")[1:], answers, strict=True):
        numbers = [*answer["ppm"].values(), answer["residual"], answer["unexplained"]]
        assert [float(cell) for cell in row.split(",")[3:-1]] == numbers, row

    output = timed("the same, in percent", sent, "--table", "--percent", "2")
    expected = [percentages(shares, 2) for shares in mixes] * (grabs // 10)
    assert [row.split(",")[3:-3] for row in output[1:]] == expected


check(members=5, bins=100, grabs=30_000)
check(members=100, bins=2000, grabs=10)
