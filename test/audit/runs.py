"""Runs the built command, which PROGRAM names, and audits its time and its report."""
import json
import os
import subprocess
from collections import Counter

from .checks import audit_report, flood_time, walk
from .reports import table


def run(scenario):
    """Returns the report, which has to take under a minute. That's processor time, as scripts run side by side."""
    before = os.times()
    report = subprocess.check_output([os.environ["PROGRAM"]], input=json.dumps(scenario), text=True)
    after = os.times()
    seconds = after.children_user + after.children_system - before.children_user - before.children_system
    print(f"  {seconds:.1f} seconds")
    assert seconds < 60, f"planning took {seconds:.0f} seconds"
    return report


def audit(scenario):
    """Returns whether the old plan shelters anyone and is valid as written."""
    report = run(scenario)
    audit_report(scenario, report)
    return table(report, "Plans for")[0][1] > 0 and "It is valid as written." in report


def audit_margins(scenario, margins):
    """Audits the district with each margin, narrowest first, and checks that none gives a riskier plan."""
    roads = {road["name"]: (road["hours"], flood_time(scenario["forecast"], road)) for road in scenario["roads"]}
    narrower, narrower_steps = 0, Counter()
    for margin in margins:
        print(f"  margin {margin}")
        with_margin = scenario | {"margin_hours": margin}
        report = run(with_margin)
        audit_report(with_margin, report)

        _, _, traffic = walk(with_margin, table(report.split("NEW PLAN")[1], "Departures"))
        steps = Counter()
        for (name, start), people in traffic.items():
            hours, flooded_at = roads[name]
            if flooded_at is not None:
                steps[int(flooded_at) - start - hours] += people
        for in_hand in range(narrower):
            assert steps[in_hand] == narrower_steps[in_hand], f"the steps with {in_hand} hours in hand have changed"
        narrower, narrower_steps = margin, steps
