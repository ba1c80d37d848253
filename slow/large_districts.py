#!/usr/bin/env python3
"""Times and audits each district of 900 places with each margin up to 6. PROGRAM names the built command."""
import sys
from pathlib import Path

sys.dont_write_bytecode = True
sys.path.insert(0, str(Path(__file__).parent.parent / "test"))
from audit import audit, crowded_grid, district, steady_river

for margin in range(7):
    for seed in range(3):
        audit(crowded_grid(seed, margin))
    audit(district(seed=0, side=30, last_hour=72, river=steady_river, margin=margin))
    audit(district(seed=1, side=30, last_hour=72, river=steady_river, room_percent=30, margin=margin))
