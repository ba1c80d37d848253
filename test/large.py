#!/usr/bin/env python3
"""Audits four runs on districts of 900 places, side by side. slow/large_districts.py has the rest."""
import sys
from concurrent.futures import ProcessPoolExecutor

sys.dont_write_bytecode = True
from audit.districts import CROWDED, ROOMY, SHORT_OF_ROOM
from audit.runs import audited_report

if __name__ == "__main__":
    with ProcessPoolExecutor() as pool:
        districts = [CROWDED[0].with_margin(1), ROOMY, SHORT_OF_ROOM, SHORT_OF_ROOM.with_margin(6)]
        list(pool.map(audited_report, districts))
