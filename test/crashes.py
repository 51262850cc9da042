#!/usr/bin/env python3
"""Kills the C library under the built program, $PROGRAM, and checks that its answers stay the same."""
import fcntl
import os
import signal
import time
from pathlib import Path

from support.service import Service, TableService

MEMBERS = """edges 0.5 4 16 63 125 250 500
mud  50 35 15  0  0  0
silt  5 25 50 20  0  0
sand  0  0  5 20 50 25
"""
GRAB = {"grab": "G1", "edges": [0.5, 4, 16, 63, 125, 250, 500], "amounts": [12, 15, 19, 17, 24, 13]}

signal.alarm(120)  # A hang fails the test.
members = Path("members.txt")
members.write_text(MEMBERS)
service = Service(members)


def replace_members(text):
    """Saves the file as most editors do, by a rename."""
    Path("new.txt").write_text(text)
    os.replace("new.txt", members)


def changed_files():
    """Yields MEMBERS with one change, for each part of it that a fingerprint could overlook."""
    rows = [line.split() for line in MEMBERS.splitlines()]

    def text(new_rows):
        return "".join(" ".join(row) + "\n" for row in new_rows)

    def with_words(row, at, *words):
        new_row = rows[row][:at] + list(words) + rows[row][at + len(words):]
        return text(rows[:row] + [new_row] + rows[row + 1:])

    for row, words in enumerate(rows):
        for at in range(1, len(words)):
            yield with_words(row, at, repr(float(words[at]) + 1e-12))

    for row, words in enumerate(rows[1:], start=1):
        yield with_words(row, 0, words[0] + "s")

        # Curves are scaled to sum to one, so a new amount changes other bins too. A swap doesn't.
        for at in range(1, len(words) - 1):
            if words[at] != words[at + 1]:
                yield with_words(row, at, words[at + 1], words[at])

    edges, mud, silt, sand = rows
    yield text([edges, mud, sand, silt])
    yield text([edges, mud, silt[:1] + sand[1:], sand[:1] + silt[1:]])
    yield text([edges, mud, silt])
    yield text([edges, mud, silt, sand, ["shell"] + sand[1:]])
    yield text([edges, mud, silt, sand, "gravel 0 0 0 0 0 1".split()])


first = service.ask(GRAB)
assert first["status"] == "unmixed", first

# It crashes between grabs, again and again.
for how in [signal.SIGSEGV, signal.SIGABRT, signal.SIGKILL] * 5:
    service.crash(how)
    assert service.ask(GRAB) == first

# It crashes while a grab is waiting for it.
service.hang()
service.send(GRAB)
time.sleep(0.3)
service.crash()
assert service.receive() == first

# A new comment doesn't change the end members.
replace_members("# Checked in January.\n" + MEMBERS)
service.crash()
assert service.ask(GRAB) == first

# Other end members are never used. Grabs fail until the file is put back.
for changed in [*changed_files(), "nonsense\n", None]:
    members.unlink() if changed is None else replace_members(changed)
    assert service.ask(GRAB) == first
    service.crash()
    for _ in range(2):
        assert service.ask(GRAB)["status"] == "failed", changed
    replace_members(MEMBERS)
    assert service.ask(GRAB) == first

assert f"from {members.resolve()}: it has changed since the service started" in Path("log").read_text()

# A last crash doesn't spoil the exit, whose code says that some grabs failed.
service.crash()
assert service.finish() == 1

# A row of a table fails and recovers in the same way.
service = TableService(members, GRAB["edges"])
assert service.ask(GRAB) == first
members.unlink()
service.crash()
assert service.ask(GRAB) == {
    "grab": "G1", "status": "failed", "reason": "the solver crashed, gave an invalid answer or couldn't be rebuilt"}
replace_members(MEMBERS)
assert service.ask(GRAB) == first
assert service.finish() == 1

# A crash while it first reads the file means that it couldn't start. A lease on the file
# keeps the library waiting to open it, and the kernel sends SIGIO once it has tried.
signal.pthread_sigmask(signal.SIG_BLOCK, [signal.SIGIO])
with members.open() as leased:
    fcntl.fcntl(leased, fcntl.F_SETLEASE, fcntl.F_WRLCK)
    service = Service(members)
    signal.sigwait([signal.SIGIO])
    service.crash()
    assert service.finish() == 2
assert "unmix: members.txt: the solver crashed while reading it" in Path("log").read_text()
