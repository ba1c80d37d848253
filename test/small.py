#!/usr/bin/env python3
"""Audits the built command on generated districts that have no margin."""
import sys

sys.dont_write_bytecode = True
from audit.districts import district, steady_river, uneven_river
from audit.runs import audit

for river in [steady_river, uneven_river]:
    districts = (district(seed, side=2 + seed % 4, last_hour=1 + seed % 23, river=river) for seed in range(100))
    assert set(map(audit, districts)) == {True, False}, "the districts should have both valid and invalid old plans"
audit(district(seed=1, side=30, last_hour=72, river=steady_river, room_percent=30))
