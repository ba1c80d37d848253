#!/usr/bin/env python3
"""Times and audits each district of 900 places with each margin up to 6. PROGRAM names the built command."""
import sys
from pathlib import Path

sys.dont_write_bytecode = True
sys.path.insert(0, str(Path(__file__).parent.parent / "test"))
from audit.districts import crowded_grid, district, steady_river
from audit.runs import audit_margins

for seed in range(3):
    audit_margins(crowded_grid(seed), range(7))
audit_margins(district(seed=0, side=30, last_hour=72, river=steady_river), range(7))
audit_margins(district(seed=1, side=30, last_hour=72, river=steady_river, room_percent=30), range(7))
