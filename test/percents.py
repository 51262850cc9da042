#!/usr/bin/env python3
"""Checks that --percent changes nothing but the proportions in what $PROGRAM prints as JSON."""
import json
import random
import re

from support.exact_model import percentages
from support.program import grab_line, run, write_members

NAMES = ["silt", "mud", "sand", "clay", "shell", "gravel", "ash"]
EDGES = list(range(len(NAMES) + 2))

# Each end member has a bin to itself, and none reaches the last.
rng = random.Random(1)
write_members(EDGES, [[int(at == own) for at in EDGES[:-1]] for own in range(len(NAMES))], NAMES)


def random_line():
    """Small whole amounts make many ties and exact halves."""
    if rng.random() < 0.05:
        return rng.choice(["", "{", '{"grab":"G"}', '{"grab":"G","edges":[1,2],"amounts":[1]}']) + "\n"
    largest = rng.choice([1, 3, 100, 10_000])
    amounts = [rng.choice([0, 1, rng.randint(0, largest)]) for _ in EDGES[1:]]
    return grab_line(EDGES, amounts)


def in_percent(answer, decimals):
    def field(match):
        written = percentages(json.loads(match[1]).values(), decimals)
        return '"percent":{' + ",".join(f'"{name}":{number}' for name, number in zip(NAMES, written)) + "}"

    return re.sub(r'"ppm":(\{.*?\})', field, answer)


sent = "".join(random_line() for _ in range(3000))
in_ppm = run(sent)
answers = in_ppm.stdout.splitlines()
assert in_ppm.returncode == 1 and sum('"ppm"' in answer for answer in answers) > 2500
for decimals in [0, 1, 2]:
    ended = run(sent, "--percent", str(decimals))
    assert ended.returncode == in_ppm.returncode
    for answer, given in zip(answers, ended.stdout.splitlines(), strict=True):
        assert given == in_percent(answer, decimals), (answer, given)
