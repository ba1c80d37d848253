#!/usr/bin/env python3
"""Times and audits each district of 900 places with each margin up to 6. PROGRAM names the built command."""
import sys
from pathlib import Path

sys.dont_write_bytecode = True
sys.path.insert(0, str(Path(__file__).parent.parent / "test"))
from audit.districts import LARGE
from audit.runs import audit_margins

for district in LARGE:
    audit_margins(district, range(7))
