#!/usr/bin/env python3
"""Audits the built command on the crowded grid, beside the other scripts."""
import sys

sys.dont_write_bytecode = True
from audit.districts import crowded_grid
from audit.runs import audit

audit(crowded_grid(seed=0, margin=1))
