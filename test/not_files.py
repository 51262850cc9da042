#!/usr/bin/env python3
"""Gives the built program, $PROGRAM, end members that it couldn't read again after a crash."""
import os
import socket
import subprocess
from pathlib import Path

from support.program import run

MEMBERS = "edges 1 2 3 4\nfine 1 0 0\ncoarse 0 0 1\n"


def expect_refused(path, **options):
    """Only a hang takes as long as this time limit."""
    ended = run(MEMBERS, members=path, timeout=20, **options)
    message = f"unmix: {path}: it has to be an ordinary file, to be read again after a crash\n"

    # Stet's runtime has a note of its own about a path that it can't grant to the sandbox.
    note = f"src/solver: it can't use {path}, which didn't exist when the program started\n"
    assert (ended.returncode, ended.stdout, ended.stderr.removeprefix(note)) == (2, "", message), ended


# Another program writes the end members to a named pipe, once.
Path("members.txt").write_text(MEMBERS)
os.mkfifo("pipe")
writer = subprocess.Popen(["cp", "members.txt", "pipe"])
try:
    expect_refused("pipe")
finally:
    writer.kill()
    writer.wait()

# The same goes for any pipe or socket, however it's named.
with socket.socket(socket.AF_UNIX) as listener:
    listener.bind("socket")
    for name in ["pipe", "socket"]:
        os.symlink(name, f"link_to_{name}")
        expect_refused(name)
        expect_refused(f"link_to_{name}")

expect_refused("/dev/stdin")

# This is what a shell passes for <(cat members.txt).
with subprocess.Popen(["cat", "members.txt"], stdout=subprocess.PIPE) as cat:
    expect_refused(f"/dev/fd/{cat.stdout.fileno()}", pass_fds=[cat.stdout.fileno()])
