#!/usr/bin/env python3
"""Audits the built command on small districts that have no margin."""
import sys

sys.dont_write_bytecode = True
from audit.districts import small_grid, steady_river, uneven_river
from audit.reports import table
from audit.runs import audited_report


def has_working_old_plan(report):
    old_sheltered = table(report, "Plans for")[0][1]
    return old_sheltered > 0 and "It is valid as written." in report


for river in [steady_river, uneven_river]:
    reports = [audited_report(small_grid(seed, river)) for seed in range(100)]
    assert set(map(has_working_old_plan, reports)) == {True, False}, "there should be valid and invalid old plans"
