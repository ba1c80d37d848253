#!/usr/bin/env python3
"""Audits the built command on a district of 900 places, beside the other scripts."""
import sys

sys.dont_write_bytecode = True
from audit.districts import district, steady_river
from audit.runs import audit

audit(district(seed=0, side=30, last_hour=72, river=steady_river))
