"""Runs the built program, $PROGRAM, for the scripts that crash or hang its library."""
import csv
import json
import os
import signal
import subprocess
import time
from pathlib import Path

from .program import command


def children(pid):
    listings = Path(f"/proc/{pid}/task").glob("*/children")
    return [int(child) for listing in listings for child in listing.read_text().split()]


class Service:
    def __init__(self, members, *options):
        self.process = subprocess.Popen(command(*options, members=members), text=True, bufsize=1,
                                        stdin=subprocess.PIPE, stdout=subprocess.PIPE,
                                        stderr=open("log", "w"))
        self.sent = []
        self.answered = 0

    def send(self, grab):
        self.sent.append(grab)
        print(json.dumps(grab), file=self.process.stdin)

    def read_answer(self):
        return json.loads(self.process.stdout.readline())

    def receive(self):
        """Checks that the next answer is the next grab's, and returns it without its line number."""
        answer = self.read_answer()
        assert answer["grab"] == self.sent[self.answered]["grab"], answer
        self.answered += 1
        assert answer.pop("line") == self.answered, answer
        return answer

    def ask(self, grab):
        self.send(grab)
        return self.receive()

    def library(self):
        """The library's process is the service's last descendant."""
        pid = self.process.pid
        while children(pid):
            [pid] = children(pid)
        assert pid != self.process.pid
        return pid

    def hang(self):
        """Waits for every thread to stop, since one could still answer just after the signal."""
        pid = self.library()
        os.kill(pid, signal.SIGSTOP)
        while not all("(stopped)" in path.read_text() for path in Path(f"/proc/{pid}/task").glob("*/status")):
            time.sleep(0.005)

    def resume(self):
        os.kill(self.library(), signal.SIGCONT)

    def crash(self, how=signal.SIGKILL):
        pid = self.library()
        os.kill(pid, how)
        while Path(f"/proc/{pid}").exists():
            time.sleep(0.005)

    def finish(self):
        """Ends the input, checks that each grab had just one answer, and returns the exit code."""
        self.process.stdin.close()
        assert self.answered == len(self.sent) and self.process.stdout.read() == ""
        return self.process.wait()


class TableService(Service):
    """Sends each grab as a row of a table, and returns its answer as JSON would have it."""

    def __init__(self, members, edges):
        super().__init__(members, "--table")
        print("grab", *edges, sep=",", file=self.process.stdin)
        self.answers = csv.DictReader(self.process.stdout)

    def send(self, grab):
        self.sent.append(grab)
        print(grab["grab"], *grab["amounts"], "", sep=",", file=self.process.stdin)

    def read_answer(self):
        row = {heading: cell for heading, cell in next(self.answers).items() if cell}
        ppm = {heading[:-4]: int(row.pop(heading)) for heading in list(row) if heading.endswith("_ppm")}
        numbers = {heading: json.loads(row[heading]) for heading in ["residual", "unexplained"] if heading in row}
        return {**row, **numbers, **({"ppm": ppm} if ppm else {}), "line": int(row["line"]) - 1}
