"""Draws districts. The same seed always gives the same district."""
import random
from itertools import product
from typing import NamedTuple

EAST, NORTH, NORTHEAST = (1, 0), (0, 1), (1, 1)


class District(NamedTuple):
    name: str
    scenario: dict

    def with_margin(self, hours):
        return District(self.name, self.scenario | {"margin_hours": hours})

    def __str__(self):
        return f"{self.name}, margin {self.scenario.get('margin_hours', 'left out')}"


def steady_river(_rng, last_hour):
    return [{"hour": 0, "level_m": 19}, {"hour": last_hour, "level_m": 22}]


def uneven_river(rng, last_hour):
    """Readings that are mostly an hour apart, with level stretches and falls."""
    hours = [0] + [hour for hour in range(1, last_hour) if rng.random() < 0.7] + [last_hour]
    forecast, level_cm = [], 1900
    for hour in hours:
        forecast.append({"hour": hour, "level_m": level_cm / 100})
        level_cm += rng.choice([0, -rng.randint(1, 60), rng.randint(1, 90), rng.randint(1, 90)])
    return forecast


def grid(rng, side, add_place, directions, people_per_hour, flood_cm):
    """A square of places, each with a road to its neighbor in each direction.

    `add_place` draws a place and lists it in the scenario. The last two are the least and the most for a road.
    """
    scenario = {"villages": [], "shelters": [], "junctions": [], "roads": []}
    for x, y in product(range(side), repeat=2):
        add_place(scenario, f"P{x}-{y}")
        for east, north in directions:
            if x + east < side and y + north < side:
                scenario["roads"].append({
                    "name": f"R{len(scenario['roads'])}",
                    "from": f"P{x}-{y}",
                    "to": f"P{x + east}-{y + north}",
                    "hours": rng.randint(1, 3),
                    "people_per_hour": rng.randint(*people_per_hour),
                    "floods_at_m": rng.randint(*flood_cm) / 100,
                })
    return scenario


def mixed_grid(seed, side, last_hour, river, room_percent=100):
    """Villages, junctions and many small shelters. Some roads are under water from the start."""
    rng = random.Random(seed)
    forecast = river(rng, last_hour)
    largest_village = rng.choice([100, 3000]) if side < 10 else 3000

    def add_place(scenario, name):
        kind = rng.random()
        if kind < 0.55:
            scenario["villages"].append({"name": name, "people": rng.randint(0, largest_village)})
        elif kind < 0.7:
            scenario["shelters"].append({"name": name, "capacity": rng.randint(0, 10000) * room_percent // 100})
        else:
            scenario["junctions"].append(name)

    scenario = grid(rng, side, add_place, [EAST, NORTH], people_per_hour=(0, 500), flood_cm=(1880, 2250))
    for village in scenario["villages"]:
        village["vulnerable"] = rng.choice([0, village["people"], rng.randint(0, village["people"])])
    name = f"seed {seed}, {side * side} places, {last_hour} hours, {river.__name__}, {room_percent}% room"
    return District(name, scenario | {"forecast": forecast})


def small_grid(seed, river):
    """From 4 to 25 places, and from 1 to 23 hours."""
    return mixed_grid(seed, side=2 + seed % 4, last_hour=1 + seed % 23, river=river)


def crowded_grid(seed):
    """900 places, 2,581 roads and few shelters, so that people queue for many hours."""
    rng = random.Random(seed)

    def add_place(scenario, name):
        if rng.random() < 1 / 60:
            scenario["shelters"].append({"name": name, "capacity": rng.randint(40_000, 120_000)})
        else:
            people = rng.randint(100, 3000)
            scenario["villages"].append({"name": name, "people": people, "vulnerable": people // 5})

    scenario = grid(rng, 30, add_place, [EAST, NORTH, NORTHEAST], people_per_hour=(50, 500), flood_cm=(2000, 2300))
    return District(f"seed {seed}, the crowded grid", scenario | {"forecast": steady_river(rng, 72)})


# The districts of 900 places and 72 hours.
CROWDED = [crowded_grid(seed) for seed in range(3)]
ROOMY = mixed_grid(seed=0, side=30, last_hour=72, river=steady_river)
SHORT_OF_ROOM = mixed_grid(seed=1, side=30, last_hour=72, river=steady_river, room_percent=30)
LARGE = [*CROWDED, ROOMY, SHORT_OF_ROOM]
