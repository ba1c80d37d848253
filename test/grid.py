#!/usr/bin/env python3
"""Audits the built command on the crowded grid, beside the other scripts."""
import os
import sys

sys.dont_write_bytecode = True
from audit import audit_report, crowded_grid, run

scenario = crowded_grid(seed=0, margin=1)
report = run(scenario)
assert os.times().children_user < 60, f"planning took {os.times().children_user:.0f} seconds"
audit_report(scenario, report)
