#!/usr/bin/env python3
"""Audits the built command on generated districts that have a margin."""
import sys

sys.dont_write_bytecode = True
from audit.districts import district, steady_river, uneven_river
from audit.runs import audit, audit_margins

for river in [steady_river, uneven_river]:
    for seed in range(30):
        audit(district(seed, side=2 + seed % 4, last_hour=1 + seed % 23, river=river, margin=1 + seed % 5))
    for seed in range(3):
        audit_margins(district(seed, side=9, last_hour=24, river=river), [1, 2, 4, 12, 65535])
audit(district(seed=1, side=30, last_hour=72, river=steady_river, room_percent=30, margin=6))
