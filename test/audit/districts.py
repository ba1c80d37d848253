"""Draws districts. The same seed always gives the same district."""
import random


def steady_river(_rng, last_hour):
    return [{"hour": 0, "level_m": 19}, {"hour": last_hour, "level_m": 22}]


def uneven_river(rng, last_hour):
    """Readings that are mostly an hour apart, with level stretches and falls."""
    hours = [0] + [hour for hour in range(1, last_hour) if rng.random() < 0.7] + [last_hour]
    forecast, level_cm = [], 1900
    for hour in hours:
        forecast.append({"hour": hour, "level_m": level_cm / 100})
        level_cm += rng.choice([0, -rng.randint(1, 60), rng.randint(1, 90), rng.randint(1, 90)])
    return forecast


def generate(rng, side, forecast):
    """A square grid of places beside the river."""
    scenario = {"forecast": forecast, "villages": [], "shelters": [], "junctions": [], "roads": []}
    largest_village = rng.choice([100, 3000]) if side < 10 else 3000
    for x in range(side):
        for y in range(side):
            name, kind = f"P{x}-{y}", rng.random()
            if kind < 0.55:
                scenario["villages"].append({"name": name, "people": rng.randint(0, largest_village)})
            elif kind < 0.7:
                scenario["shelters"].append({"name": name, "capacity": rng.randint(0, 10000)})
            else:
                scenario["junctions"].append(name)

            for to_x, to_y in [(x + 1, y), (x, y + 1)]:
                if to_x < side and to_y < side:
                    scenario["roads"].append({
                        "name": f"R{len(scenario['roads'])}",
                        "from": name,
                        "to": f"P{to_x}-{to_y}",
                        "hours": rng.randint(1, 3),
                        "people_per_hour": rng.randint(0, 500),
                        "floods_at_m": rng.randint(1880, 2250) / 100,
                    })
    return scenario


def district(seed, side, last_hour, river, room_percent=100, margin=0):
    print(f"seed {seed}, {side * side} places, {last_hour} hours, {river.__name__}, margin {margin}")
    rng = random.Random(seed)
    scenario = generate(rng, side, river(rng, last_hour))
    for village in scenario["villages"]:
        village["vulnerable"] = rng.choice([0, village["people"], rng.randint(0, village["people"])])
    for shelter in scenario["shelters"]:
        shelter["capacity"] = shelter["capacity"] * room_percent // 100
    if margin:
        scenario["margin_hours"] = margin
    return scenario


def crowded_grid(seed, margin=0):
    """The grid from REVIEWS.md, which has 900 places, 2,581 roads and few shelters."""
    print(f"seed {seed}, the crowded grid, margin {margin}")
    rng = random.Random(seed)
    scenario = {"forecast": steady_river(rng, 72), "margin_hours": margin, "villages": [], "shelters": [], "roads": []}
    for x in range(30):
        for y in range(30):
            name = f"P{x}-{y}"
            if rng.random() < 1 / 60:
                scenario["shelters"].append({"name": name, "capacity": rng.randint(40_000, 120_000)})
            else:
                people = rng.randint(100, 3000)
                scenario["villages"].append({"name": name, "people": people, "vulnerable": people // 5})

            for to_x, to_y in [(x + 1, y), (x, y + 1), (x + 1, y + 1)]:
                if to_x < 30 and to_y < 30:
                    scenario["roads"].append({
                        "name": f"R{len(scenario['roads'])}",
                        "from": name,
                        "to": f"P{to_x}-{to_y}",
                        "hours": rng.randint(1, 3),
                        "people_per_hour": rng.randint(50, 500),
                        "floods_at_m": rng.randint(2000, 2300) / 100,
                    })
    return scenario
