"""Runs the built command, which PROGRAM names, and audits its time and its report."""
import json
import os
import subprocess
from collections import Counter

from .checks import audit_report, steps_by_hours_in_hand


def run(scenario):
    """Returns the report and the seconds that it took. That's processor time, as runs go on side by side."""
    before = os.times()
    report = subprocess.check_output([os.environ["PROGRAM"]], input=json.dumps(scenario), text=True)
    after = os.times()
    return report, after.children_user + after.children_system - before.children_user - before.children_system


def audited_report(district):
    """Returns the district's report, which has to take under a minute and keep every rule."""
    try:
        report, seconds = run(district.scenario)
        print(f"{district}: {seconds:.1f} seconds", flush=True)
        assert seconds < 60, f"planning took {seconds:.0f} seconds"
        audit_report(district.scenario, report)
        return report
    except Exception as error:
        error.add_note(f"The district was {district}.")
        raise


def audit_margins(district, margins):
    """Audits the district with each margin, narrowest first, and checks that none gives a riskier plan."""
    narrower, narrower_steps = 0, Counter()
    for margin in margins:
        wider = district.with_margin(margin)
        steps = steps_by_hours_in_hand(wider.scenario, audited_report(wider))
        for in_hand in range(narrower):
            assert steps[in_hand] == narrower_steps[in_hand], f"{wider}: the steps with {in_hand} hours in hand changed"
        narrower, narrower_steps = margin, steps
