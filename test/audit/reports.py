"""Reads the tables of a printed report."""
import re
from collections import Counter


def table(text, title):
    """The rows of the first table with this title, with each cell that is a number as an int."""
    block = next(block for block in text.split("\n\n") if block.startswith(title))
    rows = [re.split(r"  +", line.strip()) for line in block.splitlines()[2:]]
    return [[number(cell) if re.fullmatch(r"[\d,]+", cell) else cell for cell in row] for row in rows]


def number(cell):
    return int(cell.split(" of ")[0].replace(",", ""))


def count_arrivals(text, column):
    counts = Counter()
    for row in table(text, "Arrivals"):
        counts[row[column]] += row[2]
    return counts
