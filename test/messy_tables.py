#!/usr/bin/env python3
"""Compares all that the built program, $PROGRAM, prints for messy tables with the table model."""
from support.program import run, write_members
from support.random_tables import EDGES, random_table, rng
from support.table_model import expected_for

NAMES = ["mud", 'sand,"grey"']

write_members(EDGES, [[3, 1, 0], [1, 3, 0]], NAMES)


def compare(table, decimals=None):
    """Returns all that the program printed."""
    options = [] if decimals is None else ["--percent", str(decimals)]
    ended = run(table, "--table", *options)
    given = (ended.returncode, ended.stdout, b"header" in ended.stderr)
    assert given == expected_for(table, EDGES, NAMES, decimals), (table, ended)
    return ended.stdout + ended.stderr


seen = b""
for _ in range(300):
    table = random_table()
    seen += compare(table)
    compare(table, decimals=rng.randrange(3))

for words in ["unmixed", "UTF-8", "broken", "1 cell,", "cells,", "blank", "a number", "negative", "zero", "its sizes",
              "4 amounts", "edges, and the file", "table's header", "lone carriage return", "an amount under",
              "another header", "different header", "no rows"]:
    assert words.encode() in seen, f"no table had an answer with {words!r}"
