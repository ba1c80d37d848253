# Shelters Before the Water

Plans village departures over roads that flood at different hours.

The planners' older Python module, legacy/flood_routes.py, turns a river forecast into road closing times and
sends everyone to the nearest shelter. This command calls it and keeps its closing times, and then spreads
departures across roads and hours to shelter as many people as possible. It replays both plans, and lists each
one's departures, arrivals and villages that need boats.

## Running it

Build it with `stet release -o out/shelters`, which needs Python 3.11 or later and a C compiler. Then:

    $ out/shelters examples/jamuna.json
    Plans for 1,850 people
      Plan  Sheltered  Need a boat  Last arrival
      Old         800        1,050        hour 3
      New       1,800           50        hour 7
    …

The whole report for that made-up district is in [examples/jamuna.txt](examples/jamuna.txt). With no file, the
command reads standard input. It exits with 0 after a report, even if boats are needed, 1 for a mistake in the
scenario, 2 for a wrong argument or an unreadable file, 3 if output was lost, and 4 if the Python module failed.

With a 72-hour forecast, 225 places take about 2 seconds, and 900 places with 800,000 people about 15.

## A scenario

    {
      "forecast": [{ "hour": 0, "level_m": 19.00 }, { "hour": 6, "level_m": 20.20 }],
      "villages": [{ "name": "Char", "people": 250 }],
      "shelters": [{ "name": "School", "capacity": 400 }],
      "roads": [
        { "name": "Lane", "from": "Char", "to": "School", "hours": 1, "people_per_hour": 100, "floods_at_m": 19.50 }
      ]
    }

- The forecast starts at hour 0. Hours are whole numbers up to 65,535, and levels are metres, to the centimetre.
- A road takes `hours` to walk, either way, and closes when the river reaches `floods_at_m`. At most
  `people_per_hour` step onto it in each hour, from both ends together.
- Other places where roads meet go in `"junctions": ["Bazar"]`.

## How sure it is

**Proved,** of both replays, for whatever closing times and routes Python gives. src/rules.stet has the exact words.
- Nobody is on a road after it closes, and no road is given more people in an hour than it carries.
- No shelter is overfilled.
- Every person is counted exactly once, as sheltered or as needing a boat.
- The old plan is judged valid as written exactly when it keeps the rules.

**Checked on every run,** by checks that are proved to be enough. If one fails, no report is printed.
- Every route joins up, from the village onward.
- No valid plan at all shelters more people than the new one. That includes a valid old plan, and the replay of
  an invalid one.

**Only tested.**
- Reading the scenario, and Python's closing times and choice of shelter.
- That the new plan passes those checks, and prefers early arrivals and waiting at home.
- That a replay follows its plan, and queues people in order.
- That the printed report says what the replays found. test/audit.py checks the rules again from the text.
