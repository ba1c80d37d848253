#!/usr/bin/env python3
"""Checks that the audit refuses a report that would mislead the boat crews."""
import re
import sys

sys.dont_write_bytecode = True
from audit.checks import audit_report
from audit.districts import District, mixed_grid, steady_river
from audit.runs import audited_report

REASONS = ["no route in time", "the roads are full", "Nowhere is full"]


def expect_refused(scenario, report, change):
    try:
        audit_report(scenario, report)
    except AssertionError:
        return
    sys.exit(f"the audit accepts a report with {change}")


lane = {
    "forecast": [{"hour": 0, "level_m": 19}, {"hour": 10, "level_m": 20}],
    "villages": [{"name": "Char", "people": 350, "vulnerable": 340}],
    "shelters": [{"name": "School", "capacity": 400}],
    "roads": [{"name": "Lane", "from": "Char", "to": "School", "hours": 1, "people_per_hour": 100, "floods_at_m": 19.3}],
}
report = audited_report(District("one lane", lane))
for wrong in ["40  hour 9   the roads are full", "40  hour 3   School is full", "0  hour 3   the roads are full"]:
    expect_refused(lane, report.replace("40  hour 3   the roads are full", wrong), f'"{wrong}"')


def wrong_cells(cell):
    if cell in REASONS or cell.endswith(" is full"):
        return [reason for reason in REASONS if reason != cell]
    if cell == "no":
        return ["hour 1"]
    return [cell[:found.start()] + str(int(found[0]) + 1) + cell[found.end():] for found in re.finditer(r"\d+", cell)]


def wrong_tables(block):
    """The table with each row left out, repeated and moved, and with each cell changed, one change at a time."""
    lines = block.splitlines()
    for at in range(2, len(lines)):
        before, row, after = lines[:at], lines[at], lines[at + 1:]
        yield before + after
        yield before + [row, row] + after
        if after:
            yield before + [after[0], row] + after[1:]

        cells = re.split(r"  +", row.strip())
        for column, cell in enumerate(cells):
            for wrong in wrong_cells(cell):
                yield before + ["  ".join(cells[:column] + [wrong] + cells[column + 1:])] + after


for margin in [0, 2]:
    all_boats = ""
    for seed in range(12):
        district = mixed_grid(seed, side=3, last_hour=12, river=steady_river, room_percent=30)
        if margin:
            district = district.with_margin(margin)
        scenario, report = district.scenario, audited_report(district)
        blocks = report.split("\n\n")
        cut_off = next(at for at, block in enumerate(blocks) if block.startswith("Villages cut off"))
        for at in [cut_off, len(blocks) - 1]:
            for lines in wrong_tables(blocks[at]):
                wrong = "\n".join(lines)
                expect_refused(scenario, "\n\n".join(blocks[:at] + [wrong] + blocks[at + 1:]), f"this table:\n{wrong}")
        all_boats += blocks[-1]
    assert all(words in all_boats for words in [*REASONS[:2], " is full"]), "the districts should have every reason"
