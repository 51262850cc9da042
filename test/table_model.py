#!/usr/bin/env python3
"""Compares all that the built program, $PROGRAM, prints for messy tables with a plain model.

The model reads and writes the table. It gets each grab's answer by sending it as JSON,
in parts per million.
"""
import json
import math
import random
import re

from support.exact_model import percentages
from support.program import run, write_members

MARK = b"\xef\xbb\xbf"
NAMES = ["mud", 'sand,"grey"']
CELL = re.compile(r'(?:"((?:[^"]|"")*)"|((?!")[^,]*))(,|\Z)')
NUMBER = re.compile(r" *[+-]?([0-9]+\.?[0-9]*|\.[0-9]+)([eE][+-]?[0-9]+)? *")
OPEN_ENDED = re.compile(r" *[<>≤≥].*[0-9]", re.DOTALL)

rng = random.Random(1)
write_members([1, 2, 4, 8], [[3, 1, 0], [1, 3, 0]], NAMES)


def read(line):
    """Returns the cells before any broken one, and what's wrong with the line's text, if anything."""
    text, cells, at = line.decode(errors="replace"), [], 0
    fault = None if text.encode() == line else "it isn't UTF-8"
    while match := CELL.match(text, at):
        cells.append(match[2] if match[1] is None else match[1].replace('""', '"'))
        at = match.end()
        if not match[3]:
            return cells, fault
    return cells, fault or f"cell {len(cells) + 1} has a broken quote"


def has_lone_cr(line):
    without_quoted_cells = re.sub(rb'(^|,)"([^"]|"")*"', rb'\1""', line)
    return b"\r" in without_quoted_cells.rstrip(b"\r")


def is_number(cell):
    return NUMBER.fullmatch(cell) and math.isfinite(float(cell))


def written(cells):
    quoted = ['"' + cell.replace('"', '""') + '"' if re.search('[,"\r]', cell) else cell for cell in cells]
    return (",".join(quoted) + "\n").encode()


def grab_or_reason(line, headings, edge_columns):
    cells, fault = read(line)
    if fault:
        return fault
    if len(cells) != len(headings):
        return f"it has {len(cells)} cell{'s' * (len(cells) != 1)}, and the header has {len(headings)}"
    if not cells[0].strip().strip("\ufeff \t\r"):
        return "its name is blank"
    amounts = [cells[column] for column in edge_columns]
    if not amounts[-1].strip(" "):
        amounts.pop()
    for number, amount in enumerate(amounts, start=1):
        if not is_number(amount):
            return f"amount {number} isn't a number"
    for heading, cell in zip(headings[1:], cells[1:]):
        if OPEN_ENDED.match(heading) and cell.strip(" ") and not (is_number(cell) and float(cell) == 0):
            return f"its bins don't match: it has an amount under {heading.strip(' ')}"
    return {"grab": cells[0], "edges": [float(headings[column]) for column in edge_columns],
            "amounts": [float(amount) for amount in amounts]}


def exact_cells(line):
    """Returns the bytes of the cells before any broken one, which is then None."""
    cells, fault = read(line.decode("latin-1").encode())
    return [cell.encode("latin-1") for cell in cells] + [None] * bool(fault)


def header_cells(line, header, last_edge_column):
    """Returns the line's cells if it's another header."""
    headings = exact_cells(header)
    for cells in exact_cells(line), exact_cells(line.removeprefix(MARK)):
        if cells[0] == headings[0]:
            is_row = None not in cells and len(cells) == len(headings) and not cells[last_edge_column].strip(b" ")
            return None if is_row else cells


def grabs_or_reasons(header, lines, edge_columns):
    later_headers = {number: header_cells(line, header, edge_columns[-1]) for number, line in lines}
    for number, line in lines:
        last = max((at for at, cells in later_headers.items() if cells and at <= number), default=None)
        if last == number:
            yield "it's another header"
        elif last and later_headers[last] != exact_cells(header):
            yield f"it's under a different header (line {last})"
        else:
            yield grab_or_reason(line, read(header)[0], edge_columns)


def proportions(answer, decimals):
    if "ppm" not in answer:
        return [""] * len(NAMES)
    ppm = [answer["ppm"][name] for name in NAMES]
    return ppm if decimals is None else percentages(map(int, ppm), decimals)


def model(table, decimals):
    """Returns the exit code, the output, and whether standard error mentions the header."""
    numbered = enumerate(re.split(b"\r?\n", table.removeprefix(MARK)), start=1)
    lines = [(number, line) for number, line in numbered if line.strip(b", \t\r\f")]
    if not lines:
        return 0, b"", False
    _, header = lines.pop(0)
    headings, fault = read(header)
    edge_columns = [column for column in range(1, len(headings)) if is_number(headings[column])]
    if fault or has_lone_cr(header) or len(edge_columns) < 2:
        return 2, b"", True

    def copied(cells):
        return [cell for column, cell in enumerate((cells + [""] * len(headings))[:len(headings)])
                if column not in edge_columns]

    grabs = list(grabs_or_reasons(header, lines, edge_columns))
    sent = "".join(json.dumps(grab) + "\n" for grab in grabs if isinstance(grab, dict))
    answers = (json.loads(line, parse_int=str, parse_float=str) for line in run(sent.encode()).stdout.splitlines())
    measures = ["residual", "unexplained", "reason"]
    unit = "_ppm" if decimals is None else "_percent"
    code, output = 0, MARK * table.startswith(MARK)
    output += written(["line", *copied(headings), "status", *(name + unit for name in NAMES), *measures])
    for (number, line), grab in zip(lines, grabs):
        answer = next(answers) if isinstance(grab, dict) else {"status": "refused", "reason": grab}
        code |= answer["status"] != "unmixed"
        output += written([str(number), *copied(read(line)[0]), answer["status"], *proportions(answer, decimals),
                           *(answer.get(measure, "") for measure in measures)])
    has_rows = any(grab != "it's another header" for grab in grabs)
    if not has_rows and [float(headings[column]) for column in edge_columns] != [1, 2, 4, 8]:
        return 1, output, True
    return code, output, False


def junk():
    pieces = [b",", b'"', b'""', b" ", b"\t", b"\r", b"a", b"1", b"-", b".", b"e", b"\0", b"\xff", b"\xe2\x82", MARK]
    return b"".join(rng.choices(pieces, k=rng.randrange(4)))


def spelled(cell):
    if rng.random() < 0.03:
        return junk()
    return b'"' + cell.replace(b'"', b'""') + b'"' if b"," in cell or rng.random() < 0.2 else cell


def amount():
    if rng.random() < 0.01:
        return b"-2"
    return rng.choice([b"0", b"0", b" 3. ", b"+.5", b"1E-05", b"1e-999", b"-0", b"%.25f" % rng.random()])


def nearly_open_ended():
    parts = [["", "", "  ", "\t", "a"], ["<", ">", "≤", "≥", "≠", "<="], ["8", "8", " 0,5 µm ", "x9", "x", "²", ""]]
    return "".join(map(rng.choice, parts)).encode()


def nearly_nothing():
    if rng.random() < 0.2:
        return rng.choice([b"90", b"-1", b"5e-324", b"1e999", b"\t", b"n/a", b"0 0"])
    return rng.choice([b"", b"  ", b"0", b" -0.0 ", b"1e-999"])


def another_header(headings):
    """Most are the same. The others differ in any way, and some of those pass for a row."""
    cells = list(headings)
    at = rng.randrange(len(cells))
    match rng.randrange(12):
        case 0: cells[1:] = reversed(cells[1:])
        case 1: cells[at] += junk()
        case 2: del cells[at]
        case 3: cells.append(junk())
        case 4: cells[cells.index(b"8e0")] = rng.choice([b"", b" ", b"\t", b"8"])
    return rng.choice([b"", MARK]) + b",".join(map(spelled, cells)) + b',"' * (rng.random() < 0.05)


def random_table():
    columns = [(b"1", amount), (b"2.0", amount), (b" 4", amount), (b"8e0", lambda: rng.choice([b"", b" "]))]
    for _ in range(rng.randrange(4)):
        columns.insert(rng.randrange(len(columns) + 1), (b"note" + junk()[:1], junk))
    for _ in range(rng.randrange(3)):
        columns.insert(rng.randrange(len(columns) + 1), (nearly_open_ended(), nearly_nothing))
    columns.insert(0, (rng.choice([b"grab", b"", b"1", b">1", MARK]), lambda: "Ø".encode() + junk()[:1]))

    lines = [rng.choice([b"", b", ,\t"]) for _ in range(rng.randrange(3))]
    lines.append(b",".join(spelled(heading) for heading, _ in columns))
    is_joined = rng.random() < 0.4
    for _ in range(40 if rng.random() < 0.8 else rng.randrange(2)):
        while is_joined and rng.random() < 0.2:
            lines.append(another_header([heading for heading, _ in columns]))
        lines.append(junk() if rng.random() < 0.1 else b",".join(spelled(cell()) for _, cell in columns))
    endings = [b"\n", b"\r\n"] if rng.random() < 0.9 else [b"\r", b"\r", b"\r\r\n"]
    ended = b"".join(line + rng.choice(endings) for line in lines)
    return rng.choice([b"", MARK]) + rng.choice([ended, ended[:-1]])


seen = b""
for _ in range(300):
    table = random_table()
    result = run(table, "--table")
    assert (result.returncode, result.stdout, b"header" in result.stderr) == model(table, None), (table, result)
    seen += result.stdout + result.stderr

    decimals = rng.randrange(3)
    result = run(table, "--table", "--percent", str(decimals))
    assert (result.returncode, result.stdout, b"header" in result.stderr) == model(table, decimals), (table, result)

for words in ["unmixed", "UTF-8", "broken", "1 cell,", "cells,", "blank", "a number", "negative", "zero", "its sizes",
              "4 amounts", "edges, and the file", "table's header", "lone carriage return", "an amount under",
              "another header", "different header", "no rows"]:
    assert words.encode() in seen, f"no table had an answer with {words!r}"
