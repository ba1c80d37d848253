#!/usr/bin/env python3
"""Checks that the audit refuses a report that would mislead the boat crews."""
import sys

sys.dont_write_bytecode = True
from audit import audit_report, run


def expect_refused(scenario, report, change):
    try:
        audit_report(scenario, report)
    except AssertionError:
        return
    sys.exit(f"the audit accepts a report with {change}")


lane = {
    "forecast": [{"hour": 0, "level_m": 19}, {"hour": 10, "level_m": 20}],
    "villages": [{"name": "Char", "people": 350, "vulnerable": 340}],
    "shelters": [{"name": "School", "capacity": 400}],
    "roads": [{"name": "Lane", "from": "Char", "to": "School", "hours": 1, "people_per_hour": 100, "floods_at_m": 19.3}],
}
report = run(lane)
audit_report(lane, report)
for wrong in ["40  hour 9   the roads are full", "40  hour 3   School is full", "0  hour 3   the roads are full"]:
    expect_refused(lane, report.replace("40  hour 3   the roads are full", wrong), f'"{wrong}"')
