#!/usr/bin/env python3
"""Hangs the C library under the built program, $PROGRAM. It takes two minutes.

    stet build && PROGRAM=tmp/main slow/hangs.py

Keep its shell open meanwhile, since the kernel resumes a stopped process whose group is orphaned.
"""
import os
import signal
import sys
import tempfile
import time
from pathlib import Path

sys.path.insert(0, str(Path(__file__).resolve().parent.parent / "test"))
from support.service import Service

signal.alarm(180)  # A grab that's never answered fails the test.
os.environ["PROGRAM"] = os.path.abspath(os.environ["PROGRAM"])
folder = tempfile.TemporaryDirectory()
os.chdir(folder.name)
Path("members.txt").write_text("edges 1 2 3\nfine 1 0\ncoarse 0 1\n")
service = Service("members.txt")


def grab(fine):
    return {"grab": f"G{fine}", "edges": [1, 2, 3], "amounts": [fine, 1_000_000 - fine]}


def expect_unmixed(fine):
    answer = service.ask(grab(fine))
    assert answer.get("ppm") == {"fine": fine, "coarse": 1_000_000 - fine}, answer


def hang_and_expect_failure(fine):
    service.hang()
    started = time.monotonic()
    answer = service.ask(grab(fine))
    waited = time.monotonic() - started
    assert answer == {"grab": f"G{fine}", "status": "failed", "reason": "the solver took too long"}, answer
    assert 59 < waited < 70, waited

    # A grab that doesn't need the library is still answered.
    assert service.ask({**grab(fine), "edges": [1, 2, 4]})["status"] == "refused"


expect_unmixed(1)

# The library recovers, and its late answer isn't given to a later grab.
hang_and_expect_failure(2)
service.resume()
expect_unmixed(3)
expect_unmixed(2)

# It never recovers, and is rebuilt once its process is killed.
hang_and_expect_failure(4)
service.crash()
expect_unmixed(5)
expect_unmixed(4)

assert service.finish() == 1
print("passed")
