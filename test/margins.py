#!/usr/bin/env python3
"""Audits the built command on generated districts that have a margin."""
import sys

sys.dont_write_bytecode = True
from audit.districts import mixed_grid, small_grid, steady_river, uneven_river
from audit.runs import audit_margins, audited_report

for river in [steady_river, uneven_river]:
    for seed in range(30):
        audited_report(small_grid(seed, river).with_margin(1 + seed % 5))
    for seed in range(3):
        audit_margins(mixed_grid(seed, side=9, last_hour=24, river=river), [1, 2, 4, 12, 65535])
