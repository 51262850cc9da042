#!/usr/bin/env python3
"""Crashes the library of the built program, $PROGRAM, when links lead to its end-member file."""
import os
import signal
import subprocess
from pathlib import Path

from service import Service

MEMBERS = "edges 1 2 3 4\nfine 1 0 0\ncoarse 0 0 1\n"
GRAB = {"grab": "G1", "edges": [1, 2, 3, 4], "amounts": [1, 1, 2]}
ANSWER = {"grab": "G1", "status": "unmixed", "ppm": {"fine": 333_333, "coarse": 666_667}, "residual": 0.25}

signal.alarm(120)  # A hang fails the test.

# Adding a comment with sed puts a new file in the link's place.
Path("january.txt").write_text(MEMBERS)
os.symlink("january.txt", "members.txt")
service = Service("members.txt")
assert service.ask(GRAB) == ANSWER
subprocess.check_call(["sed", "-i", "1i # Checked.", "members.txt"])
service.crash()
assert service.ask(GRAB) == ANSWER
assert service.finish() == 0
