"""Checks a printed report against the rules, by working from the scenario alone."""
import heapq
import math
import re
from collections import Counter, defaultdict
from fractions import Fraction

from .reports import count_arrivals, number, table


def flood_time(forecast, road):
    """The exact time at which the river first reaches the road, or None."""
    depths = [(reading["hour"], round(100 * (reading["level_m"] - road["floods_at_m"]))) for reading in forecast]
    if depths[0][1] >= 0:
        return 0
    crossings = [
        Fraction(start * after - end * before, after - before)
        for (start, before), (end, after) in zip(depths, depths[1:])
        if before < 0 <= after
    ]
    return min(crossings, default=None)


def walk(scenario, departures):
    """Follows the printed directions. Returns who arrives where and when, who is stranded where, and the traffic."""
    roads = {road["name"]: road for road in scenario["roads"]}
    last_hour = scenario["forecast"][-1]["hour"]
    traffic, arrived, stranded = Counter(), Counter(), Counter()
    for village, hour, people, directions in departures:
        place = village
        for step in directions.removesuffix(", stranded").split(", "):
            if step.startswith("wait until hour "):
                assert int(step.split()[-1]) > hour, directions
                hour = int(step.split()[-1])
                continue

            name, to = step.removesuffix(" (tight)").split(" to ")
            road = roads[name]
            assert {place, to} == {road["from"], road["to"]}, directions
            traffic[name, hour] += people
            assert traffic[name, hour] <= road["people_per_hour"], f"{name} is overloaded"

            place, hour = to, hour + road["hours"]
            flooded_at = flood_time(scenario["forecast"], road)
            assert hour <= last_hour and (flooded_at is None or hour <= flooded_at), f"{name} is flooded"
            is_tight = flooded_at is not None and hour + scenario.get("margin_hours", 0) > flooded_at
            assert step.endswith(" (tight)") == is_tight, f"{name} is marked wrongly in {directions}"

        if directions.endswith(", stranded"):
            stranded[village, place] += people
        else:
            arrived[village, place, hour] += people
    return arrived, stranded, traffic


def steps_by_hours_in_hand(scenario, report):
    """Counts the new plan's steps on roads that close, once for each person who takes them."""
    roads = {road["name"]: (road["hours"], flood_time(scenario["forecast"], road)) for road in scenario["roads"]}
    _, _, traffic = walk(scenario, table(report.split("NEW PLAN")[1], "Departures"))
    steps = Counter()
    for (name, start), people in traffic.items():
        hours, flooded_at = roads[name]
        if flooded_at is not None:
            steps[int(flooded_at) - start - hours] += people
    return steps


def audit_plan(scenario, text, boats):
    """Checks one plan's tables. Returns how many are sheltered, and how many need a boat.

    Each of `boats` is a village, a count of its people and the place where they wait.
    """
    arrived, stranded, _ = walk(scenario, table(text, "Departures"))

    listed, occupants, counted = Counter(), Counter(), Counter()
    capacities = {shelter["name"]: shelter["capacity"] for shelter in scenario["shelters"]}
    for shelter, hour, people, village, filled in table(text, "Arrivals"):
        listed[village, shelter, hour] += people
        counted[village] += people
        occupants[shelter] += people
        assert number(filled) == occupants[shelter] <= capacities[shelter], f"{shelter} is overfilled"
    assert listed == arrived, "the arrivals don't match the departures"

    away_from_home = Counter()
    for village, people, place in boats:
        counted[village] += number(people)
        if place != village:
            away_from_home[village, place] += number(people)
    assert away_from_home == stranded, "the boats don't match the departures"

    residents = Counter({village["name"]: village["people"] for village in scenario["villages"]})
    assert counted == residents, "somebody isn't counted exactly once"
    return [occupants.total(), counted.total() - occupants.total()]


def audit_closings(scenario, report):
    times = [(flood_time(scenario["forecast"], road), road["name"]) for road in scenario["roads"]]
    closings = [[int(time), name] for time, name in times if time is not None]
    assert table(report, "Roads that close") == sorted(closings, key=lambda row: row[0]), "the closings are wrong"


def usable_map(scenario):
    """The shelters that hold anyone, and each place's roads that carry anyone, with their closing hours."""
    exits = defaultdict(list)
    for road in scenario["roads"]:
        flooded_at = flood_time(scenario["forecast"], road)
        closing = math.inf if flooded_at is None else int(flooded_at)
        if road["people_per_hour"] > 0:
            exits[road["from"]].append((road["to"], road, closing))
            exits[road["to"]].append((road["from"], road, closing))
    return {shelter["name"]: shelter["capacity"] for shelter in scenario["shelters"] if shelter["capacity"]}, exits


def cut_off_hours(shelters, exits):
    """The hour at which each place's longest-lasting chain to a shelter breaks, which may be infinity."""
    hours, pending = defaultdict(int, dict.fromkeys(shelters, math.inf)), list(shelters)
    for place in pending:
        for to, _, closing in exits[place]:
            if min(hours[place], closing) > hours[to]:
                hours[to] = min(hours[place], closing)
                pending.append(to)
    return hours


def first_shelter(village, shelters, exits, last_hour, traffic):
    """The shelter that one more person could reach soonest, or None."""
    queue, seen = [(0, village)], set()
    while queue:
        hour, place = heapq.heappop(queue)
        if place in shelters:
            return place
        if place in seen:
            continue

        seen.add(place)
        for to, road, closing in exits[place]:
            for start in range(hour, min(closing, last_hour) - road["hours"] + 1):
                if traffic[road["name"], start] < road["people_per_hour"]:
                    heapq.heappush(queue, (start + road["hours"], to))
                    break
    return None


def audit_danger(scenario, old_text, new_text):
    """Works out the cut-off villages and the new plan's boats again."""
    shelters, exits = usable_map(scenario)
    hours, last_hour = cut_off_hours(shelters, exits), scenario["forecast"][-1]["hour"]
    by_old, by_new = count_arrivals(old_text, column=3), count_arrivals(new_text, column=3)
    occupants = count_arrivals(new_text, column=0)
    _, _, traffic = walk(scenario, table(new_text, "Departures"))

    cut_off, boats = [], []
    for village in sorted(scenario["villages"], key=lambda village: hours[village["name"]]):
        name, people, hour = village["name"], village["people"], hours[village["name"]]
        if people > 0 and hour <= last_hour:
            cut_off.append([hour, name, people, by_old[name], by_new[name]])
        if by_new[name] == people:
            continue

        if not first_shelter(name, shelters, exits, last_hour, Counter()):
            why = "no route in time"
        elif shelter := first_shelter(name, shelters, exits, last_hour, traffic):
            assert occupants[shelter] == shelters[shelter], f"{shelter} has room for someone from {name}"
            why = f"{shelter} is full"
        else:
            why = "the roads are full"
        left, vulnerable = f"{people - by_new[name]:,} of {people:,}", max(village["vulnerable"] - by_new[name], 0)
        boats.append([name, left, vulnerable, f"hour {hour}" if hour <= last_hour else "no", why])

    assert table(old_text, f"Villages cut off by hour {last_hour}") == cut_off, "the cut-off villages are wrong"
    assert table(new_text, "Villages that need boats") == boats, "the new plan's boats are wrong"


def audit_directions(new_text):
    departures = table(new_text, "Departures")
    for village, _, _, directions in departures:
        places = [village] + re.findall(r" to ([^ ,]+)", directions)
        assert len(set(places)) == len(places), f"a route from {village} comes back: {directions}"
    journeys = {(village, hour, directions) for village, hour, _, directions in departures}
    assert len(journeys) == len(departures), "a journey is listed twice"


def audit_report(scenario, report):
    audit_closings(scenario, report)
    old_text, new_text = report.split("NEW PLAN")
    old_boats, new_boats = (table(text, "Villages that need boats") for text in [old_text, new_text])
    old = audit_plan(scenario, old_text, [row[:3] for row in old_boats])
    new = audit_plan(scenario, new_text, [(village, people, village) for village, people, *_ in new_boats])
    assert [row[1:3] for row in table(report, "Plans for")] == [old, new], "the totals are wrong"
    assert new[0] >= old[0], "the new plan shelters fewer people"
    audit_danger(scenario, old_text, new_text)
    audit_directions(new_text)
