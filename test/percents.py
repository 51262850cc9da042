#!/usr/bin/env python3
"""Checks that --percent changes nothing but the proportions in what $PROGRAM prints as JSON."""
import json
import os
import random
import re
import subprocess
from pathlib import Path

from model import percentages

NAMES = ["silt", "mud", "sand", "clay", "shell", "gravel", "ash"]
EDGES = list(range(len(NAMES) + 2))

# Each end member has a bin to itself, and none reaches the last.
rng = random.Random(1)
rows = {"edges": EDGES, **{name: [int(at == own) for at in EDGES[:-1]] for own, name in enumerate(NAMES)}}
Path("members.txt").write_text("".join(f"{name} {' '.join(map(str, row))}\n" for name, row in rows.items()))


def random_line():
    """Small whole amounts make many ties and exact halves."""
    if rng.random() < 0.05:
        return rng.choice(["", "{", '{"grab":"G"}', '{"grab":"G","edges":[1,2],"amounts":[1]}'])
    largest = rng.choice([1, 3, 100, 10_000])
    amounts = [rng.choice([0, 1, rng.randint(0, largest)]) for _ in EDGES[1:]]
    return json.dumps({"grab": "G", "edges": EDGES, "amounts": amounts})


def run(sent, *options):
    ended = subprocess.run([os.environ["PROGRAM"], *options, "members.txt"], input=sent, text=True,
                           stdout=subprocess.PIPE)
    return ended.returncode, ended.stdout.splitlines()


def in_percent(answer, decimals):
    def field(match):
        written = percentages(json.loads(match[1]).values(), decimals)
        return '"percent":{' + ",".join(f'"{name}":{number}' for name, number in zip(NAMES, written)) + "}"

    return re.sub(r'"ppm":(\{.*?\})', field, answer)


sent = "".join(random_line() + "\n" for _ in range(3000))
code, answers = run(sent)
assert code == 1 and sum('"ppm"' in answer for answer in answers) > 2500
for decimals in [0, 1, 2]:
    percent_code, percent_answers = run(sent, "--percent", str(decimals))
    assert percent_code == code
    for answer, given in zip(answers, percent_answers, strict=True):
        assert given == in_percent(answer, decimals), (answer, given)
