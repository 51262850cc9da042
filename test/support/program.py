"""Writes input for the built program, $PROGRAM, and runs it to its end."""
import json
import os
import subprocess

MEMBERS_FILE = "members.txt"


def write_members(edges, curves, names=None):
    """Without names, the end members are em0, em1 and so on."""
    names = names or [f"em{at}" for at in range(len(curves))]
    with open(MEMBERS_FILE, "w") as file:
        print("edges", *edges, file=file)
        for name, curve in zip(names, curves, strict=True):
            print(name, *curve, file=file)


def grab_line(edges, amounts):
    return json.dumps({"grab": "G", "edges": edges, "amounts": amounts}) + "\n"


def command(*options, members=MEMBERS_FILE):
    return [os.environ["PROGRAM"], *options, members]


def run(sent, *options, members=MEMBERS_FILE, **run_options):
    """The output is text if `sent` is, and otherwise bytes."""
    return subprocess.run(command(*options, members=members), input=sent, text=isinstance(sent, str),
                          capture_output=True, **run_options)


def output_lines(sent, *options):
    """Checks that every grab was unmixed."""
    ended = run(sent, *options)
    assert ended.returncode == 0, (ended.returncode, ended.stderr)
    return ended.stdout.splitlines()
