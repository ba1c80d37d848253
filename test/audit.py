#!/usr/bin/env python3
"""Runs the built command on generated districts, and checks the rules against what it prints."""
import heapq
import json
import math
import os
import random
import re
import subprocess
from collections import Counter, defaultdict
from fractions import Fraction


def steady_river(_rng, last_hour):
    return [{"hour": 0, "level_m": 19}, {"hour": last_hour, "level_m": 22}]


def uneven_river(rng, last_hour):
    """Readings that are mostly an hour apart, with level stretches and falls."""
    hours = [0] + [hour for hour in range(1, last_hour) if rng.random() < 0.7] + [last_hour]
    forecast, level_cm = [], 1900
    for hour in hours:
        forecast.append({"hour": hour, "level_m": level_cm / 100})
        level_cm += rng.choice([0, -rng.randint(1, 60), rng.randint(1, 90), rng.randint(1, 90)])
    return forecast


def flood_time(forecast, road):
    """The exact time at which the river first reaches the road, or None."""
    depths = [(reading["hour"], round(100 * (reading["level_m"] - road["floods_at_m"]))) for reading in forecast]
    if depths[0][1] >= 0:
        return 0
    crossings = [
        Fraction(start * after - end * before, after - before)
        for (start, before), (end, after) in zip(depths, depths[1:])
        if before < 0 <= after
    ]
    return min(crossings, default=None)


def generate(rng, side, forecast):
    """A square grid of places beside the river."""
    scenario = {"forecast": forecast, "villages": [], "shelters": [], "junctions": [], "roads": []}
    largest_village = rng.choice([100, 3000]) if side < 10 else 3000
    for x in range(side):
        for y in range(side):
            name, kind = f"P{x}-{y}", rng.random()
            if kind < 0.55:
                scenario["villages"].append({"name": name, "people": rng.randint(0, largest_village)})
            elif kind < 0.7:
                scenario["shelters"].append({"name": name, "capacity": rng.randint(0, 10000)})
            else:
                scenario["junctions"].append(name)

            for to_x, to_y in [(x + 1, y), (x, y + 1)]:
                if to_x < side and to_y < side:
                    scenario["roads"].append({
                        "name": f"R{len(scenario['roads'])}",
                        "from": name,
                        "to": f"P{to_x}-{to_y}",
                        "hours": rng.randint(1, 3),
                        "people_per_hour": rng.randint(0, 500),
                        "floods_at_m": rng.randint(1880, 2250) / 100,
                    })
    return scenario


def table(text, title):
    """The rows of the first table with this title, with each cell that is a number as an int."""
    block = next(block for block in text.split("\n\n") if block.startswith(title))
    rows = [re.split(r"  +", line.strip()) for line in block.splitlines()[2:]]
    return [[number(cell) if re.fullmatch(r"[\d,]+", cell) else cell for cell in row] for row in rows]


def number(cell):
    return int(cell.split(" of ")[0].replace(",", ""))


def walk(scenario, departures):
    """Follows the printed directions. Returns who arrives where and when, who is stranded where, and the traffic."""
    roads = {road["name"]: road for road in scenario["roads"]}
    last_hour = scenario["forecast"][-1]["hour"]
    traffic, arrived, stranded = Counter(), Counter(), Counter()
    for village, hour, people, directions in departures:
        place = village
        for step in directions.removesuffix(", stranded").split(", "):
            if step.startswith("wait until hour "):
                assert int(step.split()[-1]) > hour, directions
                hour = int(step.split()[-1])
                continue

            name, to = step.removesuffix(" (tight)").split(" to ")
            road = roads[name]
            assert {place, to} == {road["from"], road["to"]}, directions
            traffic[name, hour] += people
            assert traffic[name, hour] <= road["people_per_hour"], f"{name} is overloaded"

            place, hour = to, hour + road["hours"]
            flooded_at = flood_time(scenario["forecast"], road)
            assert hour <= last_hour and (flooded_at is None or hour <= flooded_at), f"{name} is flooded"
            is_tight = flooded_at is not None and hour + scenario.get("margin_hours", 0) > flooded_at
            assert step.endswith(" (tight)") == is_tight, f"{name} is marked wrongly in {directions}"

        if directions.endswith(", stranded"):
            stranded[village, place] += people
        else:
            arrived[village, place, hour] += people
    return arrived, stranded, traffic


def audit_plan(scenario, text, boats):
    """Checks one plan's tables. Returns how many are sheltered, and how many need a boat.

    Each of `boats` is a village, a count of its people and the place where they wait.
    """
    arrived, stranded, _ = walk(scenario, table(text, "Departures"))

    listed, occupants, counted = Counter(), Counter(), Counter()
    capacities = {shelter["name"]: shelter["capacity"] for shelter in scenario["shelters"]}
    for shelter, hour, people, village, filled in table(text, "Arrivals"):
        listed[village, shelter, hour] += people
        counted[village] += people
        occupants[shelter] += people
        assert number(filled) == occupants[shelter] <= capacities[shelter], f"{shelter} is overfilled"
    assert listed == arrived, "the arrivals don't match the departures"

    away_from_home = Counter()
    for village, people, place in boats:
        counted[village] += number(people)
        if place != village:
            away_from_home[village, place] += number(people)
    assert away_from_home == stranded, "the boats don't match the departures"

    residents = Counter({village["name"]: village["people"] for village in scenario["villages"]})
    assert counted == residents, "somebody isn't counted exactly once"
    return [occupants.total(), counted.total() - occupants.total()]


def audit_closings(scenario, report):
    times = [(flood_time(scenario["forecast"], road), road["name"]) for road in scenario["roads"]]
    closings = [[int(time), name] for time, name in times if time is not None]
    assert table(report, "Roads that close") == sorted(closings, key=lambda row: row[0]), "the closings are wrong"


def usable_map(scenario):
    """The shelters that hold anyone, and each place's roads that carry anyone, with their closing hours."""
    exits = defaultdict(list)
    for road in scenario["roads"]:
        flooded_at = flood_time(scenario["forecast"], road)
        closing = math.inf if flooded_at is None else int(flooded_at)
        if road["people_per_hour"] > 0:
            exits[road["from"]].append((road["to"], road, closing))
            exits[road["to"]].append((road["from"], road, closing))
    return {shelter["name"]: shelter["capacity"] for shelter in scenario["shelters"] if shelter["capacity"]}, exits


def cut_off_hours(shelters, exits):
    """The hour at which each place's longest-lasting chain to a shelter breaks, which may be infinity."""
    hours, pending = defaultdict(int, dict.fromkeys(shelters, math.inf)), list(shelters)
    for place in pending:
        for to, _, closing in exits[place]:
            if min(hours[place], closing) > hours[to]:
                hours[to] = min(hours[place], closing)
                pending.append(to)
    return hours


def first_shelter(village, shelters, exits, last_hour, traffic):
    """The shelter that one more person could reach soonest, or None."""
    queue, seen = [(0, village)], set()
    while queue:
        hour, place = heapq.heappop(queue)
        if place in shelters:
            return place
        if place in seen:
            continue

        seen.add(place)
        for to, road, closing in exits[place]:
            for start in range(hour, min(closing, last_hour) - road["hours"] + 1):
                if traffic[road["name"], start] < road["people_per_hour"]:
                    heapq.heappush(queue, (start + road["hours"], to))
                    break
    return None


def count_arrivals(text, column):
    counts = Counter()
    for row in table(text, "Arrivals"):
        counts[row[column]] += row[2]
    return counts


def audit_danger(scenario, old_text, new_text):
    """Works out the cut-off villages and the new plan's boats again."""
    shelters, exits = usable_map(scenario)
    hours, last_hour = cut_off_hours(shelters, exits), scenario["forecast"][-1]["hour"]
    by_old, by_new = count_arrivals(old_text, column=3), count_arrivals(new_text, column=3)
    occupants = count_arrivals(new_text, column=0)
    _, _, traffic = walk(scenario, table(new_text, "Departures"))

    cut_off, boats = [], []
    for village in sorted(scenario["villages"], key=lambda village: hours[village["name"]]):
        name, people, hour = village["name"], village["people"], hours[village["name"]]
        if people > 0 and hour <= last_hour:
            cut_off.append([hour, name, people, by_old[name], by_new[name]])
        if by_new[name] == people:
            continue

        if not first_shelter(name, shelters, exits, last_hour, Counter()):
            why = "no route in time"
        elif shelter := first_shelter(name, shelters, exits, last_hour, traffic):
            assert occupants[shelter] == shelters[shelter], f"{shelter} has room for someone from {name}"
            why = f"{shelter} is full"
        else:
            why = "the roads are full"
        left, vulnerable = f"{people - by_new[name]:,} of {people:,}", max(village["vulnerable"] - by_new[name], 0)
        boats.append([name, left, vulnerable, f"hour {hour}" if hour <= last_hour else "no", why])

    assert table(old_text, f"Villages cut off by hour {last_hour}") == cut_off, "the cut-off villages are wrong"
    assert table(new_text, "Villages that need boats") == boats, "the new plan's boats are wrong"


def audit_directions(new_text):
    departures = table(new_text, "Departures")
    for village, _, _, directions in departures:
        places = [village] + re.findall(r" to ([^ ,]+)", directions)
        assert len(set(places)) == len(places), f"a route from {village} comes back: {directions}"
    journeys = {(village, hour, directions) for village, hour, _, directions in departures}
    assert len(journeys) == len(departures), "a journey is listed twice"


def audit_report(scenario, report):
    audit_closings(scenario, report)
    old_text, new_text = report.split("NEW PLAN")
    old_boats, new_boats = (table(text, "Villages that need boats") for text in [old_text, new_text])
    old = audit_plan(scenario, old_text, [row[:3] for row in old_boats])
    new = audit_plan(scenario, new_text, [(village, people, village) for village, people, *_ in new_boats])
    assert [row[1:3] for row in table(report, "Plans for")] == [old, new], "the totals are wrong"
    assert new[0] >= old[0], "the new plan shelters fewer people"
    audit_danger(scenario, old_text, new_text)
    audit_directions(new_text)


def run(scenario):
    """Returns the report, which has to take under a minute. That's processor time, as scripts run side by side."""
    before = os.times()
    report = subprocess.check_output([os.environ["PROGRAM"]], input=json.dumps(scenario), text=True)
    after = os.times()
    seconds = after.children_user + after.children_system - before.children_user - before.children_system
    print(f"  {seconds:.1f} seconds")
    assert seconds < 60, f"planning took {seconds:.0f} seconds"
    return report


def district(seed, side, last_hour, river, room_percent=100, margin=0):
    print(f"seed {seed}, {side * side} places, {last_hour} hours, {river.__name__}, margin {margin}")
    rng = random.Random(seed)
    scenario = generate(rng, side, river(rng, last_hour))
    for village in scenario["villages"]:
        village["vulnerable"] = rng.choice([0, village["people"], rng.randint(0, village["people"])])
    for shelter in scenario["shelters"]:
        shelter["capacity"] = shelter["capacity"] * room_percent // 100
    if margin:
        scenario["margin_hours"] = margin
    return scenario


def crowded_grid(seed, margin=0):
    """The grid from REVIEWS.md, which has 900 places, 2,581 roads and few shelters."""
    print(f"seed {seed}, the crowded grid, margin {margin}")
    rng = random.Random(seed)
    scenario = {"forecast": steady_river(rng, 72), "margin_hours": margin, "villages": [], "shelters": [], "roads": []}
    for x in range(30):
        for y in range(30):
            name = f"P{x}-{y}"
            if rng.random() < 1 / 60:
                scenario["shelters"].append({"name": name, "capacity": rng.randint(40_000, 120_000)})
            else:
                people = rng.randint(100, 3000)
                scenario["villages"].append({"name": name, "people": people, "vulnerable": people // 5})

            for to_x, to_y in [(x + 1, y), (x, y + 1), (x + 1, y + 1)]:
                if to_x < 30 and to_y < 30:
                    scenario["roads"].append({
                        "name": f"R{len(scenario['roads'])}",
                        "from": name,
                        "to": f"P{to_x}-{to_y}",
                        "hours": rng.randint(1, 3),
                        "people_per_hour": rng.randint(50, 500),
                        "floods_at_m": rng.randint(2000, 2300) / 100,
                    })
    return scenario


def audit(scenario):
    """Returns whether the old plan shelters anyone and is valid as written."""
    report = run(scenario)
    audit_report(scenario, report)
    return table(report, "Plans for")[0][1] > 0 and "It is valid as written." in report


def audit_margins(scenario, margins):
    """Audits the district with each margin, narrowest first, and checks that none gives a riskier plan."""
    roads = {road["name"]: (road["hours"], flood_time(scenario["forecast"], road)) for road in scenario["roads"]}
    narrower, narrower_steps = 0, Counter()
    for margin in margins:
        print(f"  margin {margin}")
        with_margin = scenario | {"margin_hours": margin}
        report = run(with_margin)
        audit_report(with_margin, report)

        _, _, traffic = walk(with_margin, table(report.split("NEW PLAN")[1], "Departures"))
        steps = Counter()
        for (name, start), people in traffic.items():
            hours, flooded_at = roads[name]
            if flooded_at is not None:
                steps[int(flooded_at) - start - hours] += people
        for in_hand in range(narrower):
            assert steps[in_hand] == narrower_steps[in_hand], f"the steps with {in_hand} hours in hand have changed"
        narrower, narrower_steps = margin, steps


if __name__ == "__main__":
    for river in [steady_river, uneven_river]:
        districts = (district(seed, side=2 + seed % 4, last_hour=1 + seed % 23, river=river) for seed in range(100))
        assert set(map(audit, districts)) == {True, False}, "the districts should have both valid and invalid old plans"
    audit(district(seed=1, side=30, last_hour=72, river=steady_river, room_percent=30))
