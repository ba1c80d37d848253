# Shelters Before the Water

Plans village departures over roads that flood at different hours.

The planners' older Python module, legacy/flood_routes.py, turns a river forecast into road closing times and
sends everyone to the nearest shelter. This command calls it and keeps its closing times, and then spreads
departures across roads and hours to shelter as many people as possible. It replays both plans, and lists each
one's departures, arrivals and villages that need boats.

When room or roads are short, villages that the water will cut off go first, and the vulnerable before the others.
NOTES.md has the exact order. The report lists the cut-off villages, and says why the new plan leaves anyone to the
boats: there's no route in time, a shelter is full, or the roads are.

Waiting in a village on the way is preferred to the roadside, but nobody is sent out to one and back.

A scenario can ask for a margin ahead of the water. The new plan then gets people off each road that many hours
before it closes, even if they walk farther or wait longer. It misses the margin only where keeping it would shelter
fewer people, or give someone's place to a later rank. So nobody is left to the boats for the margin's sake.

The size of a miss matters. A step's *hours in hand* are its road's closing hour less the hour when the step ends.
The new plan takes the fewest steps with none, counting each person's, then the fewest with 1, and so on up to one
less than the margin. So a wider margin never gives a riskier plan. Ranks decide who is sheltered, and not who keeps
the margin: the vulnerable may get a tight step while others get a safe one.

In both plans, a step that misses the margin is marked:

    Char Road to Bazar, Lane to School (tight), stranded

## Running it

Build it with `stet release -o out/shelters`, which needs Python 3.11 or later and a C compiler. Keep the
folder shelters.foreign beside it, or it can't start, and exits with 2. Then:

    $ out/shelters examples/jamuna.json
    Plans for 1,850 people
      Plan  Sheltered  Need a boat  Last arrival
      Old         800        1,050        hour 3
      New       1,800           50        hour 7
    …

The whole report for that made-up district is in [examples/jamuna.txt](examples/jamuna.txt). With no file, the
command reads standard input. It exits with 0 after a report, even if boats are needed, 1 for a mistake in the
scenario, 2 for a wrong argument or an unreadable file, 3 if output was lost, and 4 if the Python module failed.

## How long it takes

These were measured with one run at a time, which uses one core. The *crowded grid* has 900 places, 2,581 roads, few
shelters and about 1.3 million people. The others are grids with fewer roads and more shelters. test/audit/ draws
the maps, and slow/large_districts.py times and audits those of 900 places for 72 hours, with each margin up to 6.

| District | Forecast | Margin | Seconds | Memory |
|-|-|-|-|-|
| The crowded grid, seeds 0, 1 and 2 | 72 hours | 0 or 6 | 7 to 11 | 90 MB |
| The same | 72 hours | 65,535 | 13 to 17 | 90 MB |
| The crowded grid, seed 0 | 10 days | 0 or 6 | 10 | 180 MB |
| The same | 10 days | 24 | 13 | 210 MB |
| The same | 10 days | 65,535 | 131 | 210 MB |
| 900 places and 1,740 roads, two districts | 72 hours | 0 or 6 | 2 to 6 | 45 MB |
| 225 places and 420 roads | 72 hours | 0 or 6 | 0.5 | 12 MB |

Other districts of the same size can take longer, above all where people queue for many hours. A wide margin with a
long forecast is slowest, as the plan is reworked for each number of hours in hand: 225 places, 9,999 hours and a
margin of 65,535 took 1 GB, and were stopped after nearly ten minutes. Memory grows with roads times hours, and the
limit on size in NOTES.md doesn't keep it within what a machine has.

## A scenario

    {
      "forecast": [{ "hour": 0, "level_m": 19.00 }, { "hour": 6, "level_m": 20.20 }],
      "villages": [{ "name": "Char", "people": 250 }],
      "shelters": [{ "name": "School", "capacity": 400 }],
      "roads": [
        { "name": "Lane", "from": "Char", "to": "School", "hours": 1, "people_per_hour": 100, "floods_at_m": 19.50 }
      ]
    }

- The forecast starts at hour 0. Hours are whole numbers up to 65,535, and levels are metres, to the centimetre.
- A road takes `hours` to walk, either way, and closes when the river reaches `floods_at_m`. At most
  `people_per_hour` step onto it in each hour, from both ends together.
- A village may give `"vulnerable": 120`, the number of its people who are old, sick, pregnant or very young.
- `"margin_hours": 1`, beside the forecast, asks for people to be off a road that closes at hour 4 by hour 3. It's a
  whole number up to 65,535, and 0 if left out.
- Other places where roads meet go in `"junctions": ["Bazar"]`.

## How sure it is

A plan is *valid* if its routes join up, it sends only people who exist, and it keeps the rules for closing hours,
roads and shelters. It may miss the margin. A *replay* is what happens when people follow a plan, valid or not.
A *rank* is a place in the order of who goes first. Roads close at the hours that Python gives.

**Proved.** src/scenario_rules.stet, src/rules.stet and src/danger_rules.stet have the exact words. Apart from a
step's words, the proofs stop before the report's text is written.
- Once its JSON is decoded, a scenario passes the reader exactly when its forecast runs forward from hour 0, its
  names are unique, each road joins two listed places, it has under 2^32 people, and no village has more
  vulnerable people than people.
- The district that's planned and reported has just the scenario's places, people, vulnerable people, capacities,
  roads and margin, and the closing hour that Python gave for each road's level.
- Python is asked for routes on just those villages, shelters and roads, with those closing hours.
- The old plan sends all of each village that Python gave a route, along that route, at hour 0 and without a stop.
  It's judged valid as written exactly when it keeps the rules.
- In both replays:
  - Nobody is on a road after it closes, and no road is given more people in an hour than it carries.
  - No shelter is overfilled.
  - Every person is counted exactly once, as sheltered or as needing a boat.
- A valid plan's replay shelters everyone whom it sends, by the planned routes and at the planned hours.
- In any plan's replay, people keep to a route that's planned for their village, and fall behind only while their
  next road is full. Those who are sent need a boat only if their shelter ends up full, or their next road has no
  room in any hour that's left to walk it.
- A village's cut-off hour is the first at which no chain of open roads joins it to a shelter. A shelter counts
  even if it's full or too far to walk to. Roads that carry nobody and shelters of capacity 0 don't.
- Nobody whom the new plan shelters comes back to a place that they've left, including their own village.
- The new plan asks for boats once for each village whose people aren't all sheltered, with the right number of
  people and the right cut-off hour. Its count of the vulnerable is right if they're the first to be sheltered.
- Each reason for those boats is true. A shelter that's called full is full, and is the one that one more person
  could reach soonest, or on a tie the first by name.
- The words for a step are its road and where it leads, followed by " (tight)" exactly when it misses the margin.
  With a margin of 0, no step of either replay is tight.
- The planner refuses a district only if it's over the size that NOTES.md gives.
- A run that succeeds has printed the whole report.

**Checked on every run,** by checks that are proved to be enough. If one fails, no report is printed.
- No closing hour is too late. The river, moving in a straight line between readings, is below each road at every
  instant before it closes, or before the forecast ends if it never does.
- Each of Python's routes is for a listed village. If anyone lives there, it joins up and ends at a shelter.
- No valid plan at all shelters more people than the new one. That includes a valid old plan, and the replay of
  an invalid one.
- Nobody loses a place to someone of a later rank. For each rank that anyone has, no valid plan shelters more people
  of that rank and the earlier ones together.
- So a margin never costs a rank a place, since valid plans include those that miss it.

**Only tested.** The first four are compared with slow models on generated cases.
- That Python closes no road too early, on long forecasts that rise, fall and stay level.
- That Python chooses the nearest shelter, ties included.
- That among the plans that serve each rank as well, the new one takes the fewest steps with no hours in hand, then
  with 1, and so on below the margin, and then costs the least in waiting and walking, except that people stay
  where the cheapest plan would bring them back to.
- Who goes first in a replay's queue for a road or a shelter.
- Decoding the JSON, which includes giving each name its standard spelling.
- That a wider margin never gives a riskier plan.
- That a margin of 0 leaves the report as it is without one.
- That each district that the scripts generate, of up to 900 places and 72 hours, takes under a minute.
- That a run ends and passes the checks above, and which code it exits with.
- That the new plan is valid as written, and leaves at home everyone who needs a boat.
- That the printed report says what was found, in the right order. On generated districts, with and without a margin,
  test/audit/ checks the printed closing hours, routes, tight marks, arrivals, headcounts and cut-off hours, and the
  new plan's reasons for boats and counts of the vulnerable.
