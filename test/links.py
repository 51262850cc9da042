#!/usr/bin/env python3
"""Crashes the library of the built program, $PROGRAM, when links lead to its end-member file."""
import os
import random
import signal
import subprocess
from pathlib import Path

from support.service import Service

MEMBERS = "edges 1 2 3 4\nfine 1 0 0\ncoarse 0 0 1\n"
GRAB = {"grab": "G1", "edges": [1, 2, 3, 4], "amounts": [1, 1, 2]}
ANSWER = {"grab": "G1", "status": "unmixed", "ppm": {"fine": 333_333, "coarse": 666_667}, "residual": 0.25,
          "unexplained": 250_000}

signal.alarm(120)  # A hang fails the test.

# Adding a comment with sed puts a new file in the link's place.
Path("january.txt").write_text(MEMBERS)
os.symlink("january.txt", "members.txt")
service = Service("members.txt")
assert service.ask(GRAB) == ANSWER
subprocess.check_call(["sed", "-i", "1i # Checked.", "members.txt"])
service.crash()
assert service.ask(GRAB) == ANSWER
assert service.finish() == 0

# Whatever becomes of the links, a rebuild uses the file that the service started with. Here there
# are links to files and to folders, both absolute and relative, and each leads to the next.
rng = random.Random(1)
for run in range(30):
    top = Path(f"run{run}").absolute()
    for version, text in {"first": MEMBERS, "same": MEMBERS, "other": MEMBERS.replace("1 0 0", "1 1 0")}.items():
        (top / version).mkdir(parents=True)
        (top / version / "em.txt").write_text(text)

    links = {}  # Each link's place, and what it leads to below a version's folder.
    path = top / "first" / "em.txt"
    for at in range(rng.randint(1, 3)):
        link = top / f"link{at}"
        is_folder = path.name == "em.txt" and rng.random() < 0.5
        target = path.parent if is_folder else path
        link.symlink_to(rng.choice([target, target.relative_to(top)]))
        links[link] = "" if is_folder else "em.txt"
        path = link / "em.txt" if is_folder else link

    service = Service(rng.choice([path, path.relative_to(top.parent)]))
    assert service.ask(GRAB) == ANSWER
    for link in rng.sample(list(links), len(links)):
        change = rng.choice(["remove", "point at", "copy"])
        replacement = top / rng.choice(["same", "other"]) / links[link]
        link.unlink()
        if change == "point at":
            link.symlink_to(replacement)
        elif change == "copy":
            subprocess.check_call(["cp", "-R", replacement, link])

        service.crash()
        assert service.ask(GRAB) == ANSWER, (path, link, change, replacement)

    assert service.finish() == 0
