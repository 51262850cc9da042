"""A plain model of all that the service prints for a table.

The model reads and writes the table. It gets each grab's answer by sending it to the program as
JSON, in parts per million.
"""
import json
import math
import re

from .exact_model import percentages
from .program import run

MARK = b"\xef\xbb\xbf"
CELL = re.compile(r'(?:"((?:[^"]|"")*)"|((?!")[^,]*))(,|\Z)')
NUMBER = re.compile(r" *[+-]?([0-9]+\.?[0-9]*|\.[0-9]+)([eE][+-]?[0-9]+)? *")
OPEN_ENDED = re.compile(r" *[<>≤≥].*[0-9]", re.DOTALL)


def read(line):
    """Returns the cells before any broken one, and what's wrong with the line's text, if anything."""
    text, cells, at = line.decode(errors="replace"), [], 0
    fault = None if text.encode() == line else "it isn't UTF-8"
    while match := CELL.match(text, at):
        cells.append(match[2] if match[1] is None else match[1].replace('""', '"'))
        at = match.end()
        if not match[3]:
            return cells, fault
    return cells, fault or f"cell {len(cells) + 1} has a broken quote"


def has_lone_cr(line):
    without_quoted_cells = re.sub(rb'(^|,)"([^"]|"")*"', rb'\1""', line)
    return b"\r" in without_quoted_cells.rstrip(b"\r")


def is_number(cell):
    return NUMBER.fullmatch(cell) and math.isfinite(float(cell))


def written(cells):
    quoted = ['"' + cell.replace('"', '""') + '"' if re.search('[,"\r]', cell) else cell for cell in cells]
    return (",".join(quoted) + "\n").encode()


def grab_or_reason(line, headings, edge_columns):
    cells, fault = read(line)
    if fault:
        return fault
    if len(cells) != len(headings):
        return f"it has {len(cells)} cell{'s' * (len(cells) != 1)}, and the header has {len(headings)}"
    if not cells[0].strip().strip("\ufeff \t\r"):
        return "its name is blank"
    amounts = [cells[column] for column in edge_columns]
    if not amounts[-1].strip(" "):
        amounts.pop()
    for number, amount in enumerate(amounts, start=1):
        if not is_number(amount):
            return f"amount {number} isn't a number"
    for heading, cell in zip(headings[1:], cells[1:]):
        if OPEN_ENDED.match(heading) and cell.strip(" ") and not (is_number(cell) and float(cell) == 0):
            return f"its bins don't match: it has an amount under {heading.strip(' ')}"
    return {"grab": cells[0], "edges": [float(headings[column]) for column in edge_columns],
            "amounts": [float(amount) for amount in amounts]}


def exact_cells(line):
    """Returns the bytes of the cells before any broken one, which is then None."""
    cells, fault = read(line.decode("latin-1").encode())
    return [cell.encode("latin-1") for cell in cells] + [None] * bool(fault)


def header_cells(line, header, last_edge_column):
    """Returns the line's cells if it's another header."""
    headings = exact_cells(header)
    for cells in exact_cells(line), exact_cells(line.removeprefix(MARK)):
        if cells[0] == headings[0]:
            is_row = None not in cells and len(cells) == len(headings) and not cells[last_edge_column].strip(b" ")
            return None if is_row else cells


def grabs_or_reasons(header, lines, edge_columns):
    later_headers = {number: header_cells(line, header, edge_columns[-1]) for number, line in lines}
    for number, line in lines:
        last = max((at for at, cells in later_headers.items() if cells and at <= number), default=None)
        if last == number:
            yield "it's another header"
        elif last and later_headers[last] != exact_cells(header):
            yield f"it's under a different header (line {last})"
        else:
            yield grab_or_reason(line, read(header)[0], edge_columns)


def proportions(answer, names, decimals):
    if "ppm" not in answer:
        return [""] * len(names)
    ppm = [answer["ppm"][name] for name in names]
    return ppm if decimals is None else percentages(map(int, ppm), decimals)


def expected_for(table, edges, names, decimals):
    """Returns the exit code, the output, and whether standard error mentions the header. The edges
    and the names are the end-member file's."""
    numbered = enumerate(re.split(b"\r?\n", table.removeprefix(MARK)), start=1)
    lines = [(number, line) for number, line in numbered if line.strip(b", \t\r\f")]
    if not lines:
        return 0, b"", False
    _, header = lines.pop(0)
    headings, fault = read(header)
    edge_columns = [column for column in range(1, len(headings)) if is_number(headings[column])]
    if fault or has_lone_cr(header) or len(edge_columns) < 2:
        return 2, b"", True

    def copied(cells):
        return [cell for column, cell in enumerate((cells + [""] * len(headings))[:len(headings)])
                if column not in edge_columns]

    grabs = list(grabs_or_reasons(header, lines, edge_columns))
    sent = "".join(json.dumps(grab) + "\n" for grab in grabs if isinstance(grab, dict))
    answers = (json.loads(line, parse_int=str, parse_float=str) for line in run(sent.encode()).stdout.splitlines())
    measures = ["residual", "unexplained", "reason"]
    unit = "_ppm" if decimals is None else "_percent"
    code, output = 0, MARK * table.startswith(MARK)
    output += written(["line", *copied(headings), "status", *(name + unit for name in names), *measures])
    for (number, line), grab in zip(lines, grabs):
        answer = next(answers) if isinstance(grab, dict) else {"status": "refused", "reason": grab}
        code |= answer["status"] != "unmixed"
        output += written([str(number), *copied(read(line)[0]), answer["status"],
                           *proportions(answer, names, decimals), *(answer.get(measure, "") for measure in measures)])
    has_rows = any(grab != "it's another header" for grab in grabs)
    if not has_rows and [float(headings[column]) for column in edge_columns] != edges:
        return 1, output, True
    return code, output, False
