"""Draws messy tables, most of which have these edges. Each run draws the same ones."""
import random

EDGES = [1, 2, 4, 8]
MARK = b"\xef\xbb\xbf"

rng = random.Random(1)


def junk():
    pieces = [b",", b'"', b'""', b" ", b"\t", b"\r", b"a", b"1", b"-", b".", b"e", b"\0", b"\xff", b"\xe2\x82", MARK]
    return b"".join(rng.choices(pieces, k=rng.randrange(4)))


def spelled(cell):
    if rng.random() < 0.03:
        return junk()
    return b'"' + cell.replace(b'"', b'""') + b'"' if b"," in cell or rng.random() < 0.2 else cell


def amount():
    if rng.random() < 0.01:
        return b"-2"
    return rng.choice([b"0", b"0", b" 3. ", b"+.5", b"1E-05", b"1e-999", b"-0", b"%.25f" % rng.random()])


def nearly_open_ended():
    parts = [["", "", "  ", "\t", "a"], ["<", ">", "≤", "≥", "≠", "<="], ["8", "8", " 0,5 µm ", "x9", "x", "²", ""]]
    return "".join(map(rng.choice, parts)).encode()


def nearly_nothing():
    if rng.random() < 0.2:
        return rng.choice([b"90", b"-1", b"5e-324", b"1e999", b"\t", b"n/a", b"0 0"])
    return rng.choice([b"", b"  ", b"0", b" -0.0 ", b"1e-999"])


def another_header(headings):
    """Most are the same. The others differ in any way, and some of those pass for a row."""
    cells = list(headings)
    at = rng.randrange(len(cells))
    match rng.randrange(12):
        case 0: cells[1:] = reversed(cells[1:])
        case 1: cells[at] += junk()
        case 2: del cells[at]
        case 3: cells.append(junk())
        case 4: cells[cells.index(b"8e0")] = rng.choice([b"", b" ", b"\t", b"8"])
    return rng.choice([b"", MARK]) + b",".join(map(spelled, cells)) + b',"' * (rng.random() < 0.05)


def random_table():
    columns = [(b"1", amount), (b"2.0", amount), (b" 4", amount), (b"8e0", lambda: rng.choice([b"", b" "]))]
    for _ in range(rng.randrange(4)):
        columns.insert(rng.randrange(len(columns) + 1), (b"note" + junk()[:1], junk))
    for _ in range(rng.randrange(3)):
        columns.insert(rng.randrange(len(columns) + 1), (nearly_open_ended(), nearly_nothing))
    columns.insert(0, (rng.choice([b"grab", b"", b"1", b">1", MARK]), lambda: "Ø".encode() + junk()[:1]))

    lines = [rng.choice([b"", b", ,\t"]) for _ in range(rng.randrange(3))]
    lines.append(b",".join(spelled(heading) for heading, _ in columns))
    is_joined = rng.random() < 0.4
    for _ in range(40 if rng.random() < 0.8 else rng.randrange(2)):
        while is_joined and rng.random() < 0.2:
            lines.append(another_header([heading for heading, _ in columns]))
        lines.append(junk() if rng.random() < 0.1 else b",".join(spelled(cell()) for _, cell in columns))
    endings = [b"\n", b"\r\n"] if rng.random() < 0.9 else [b"\r", b"\r", b"\r\r\n"]
    ended = b"".join(line + rng.choice(endings) for line in lines)
    return rng.choice([b"", MARK]) + rng.choice([ended, ended[:-1]])
