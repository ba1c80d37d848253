# Shelters Before the Water

This command helps flood planners rehearse moving villages to shelters while low roads go under one by one. You give
it a river forecast and a map. It tells you who should leave when, by which roads, and who will need a boat.

It compares two plans. The *old plan* comes from the planners' older Python module, legacy/flood_routes.py, which
works out when each road closes and sends everyone to the nearest shelter at once. The *new plan* keeps those closing
hours, and spreads departures across roads and hours to shelter as many people as possible.

## Planning a district

Build the command with `stet release -o out/shelters`, which needs Python 3.11 or later and a C compiler. Keep the
folder shelters.foreign beside the command, which can't start without it.

A district is described in a *scenario*. In this one, examples/one-lane.json, the 250 people of Char have one lane
to a school. The lane takes 100 people an hour, and the river will soon reach it.

    {
      "forecast": [{ "hour": 0, "level_m": 19.00 }, { "hour": 6, "level_m": 20.20 }],
      "villages": [{ "name": "Char", "people": 250 }],
      "shelters": [{ "name": "School", "capacity": 400 }],
      "roads": [
        { "name": "Lane", "from": "Char", "to": "School", "hours": 1, "people_per_hour": 100, "floods_at_m": 19.50 }
      ]
    }

The command prints a *replay* of each plan, which is what happens when people follow it.

    $ out/shelters examples/one-lane.json
    Plans for 250 people
      Plan  Sheltered  Need a boat  Last arrival
      Old         200           50        hour 2
      New         200           50        hour 2

    Roads that close by hour 6
      Hour  Road
         2  Lane

    Villages cut off by hour 6
      Hour  Village  People  Sheltered (old)  Sheltered (new)
         2  Char        250              200              200

    OLD PLAN: everyone to the nearest shelter at once
    It isn't valid as written: Lane is given 250 at hour 0 but carries 100.
    In this replay people queue for roads, and stop at a closed road or a full shelter.

    Departures
      Village  Hour  People  Route
      Char        0     100  Lane to School
      Char        1     100  Lane to School

    Arrivals
      Shelter  Hour  People  From      Filled
      School      1     100  Char  100 of 400
      School      2     100  Char  200 of 400

    Villages that need boats
      Village     People  Waiting at  Why
      Char     50 of 250  Char        not through Lane by hour 2

    NEW PLAN: departures spread across roads and hours

    Departures
      Village  Hour  People  Route
      Char        0     100  Lane to School
      Char        1     100  Lane to School

    Arrivals
      Shelter  Hour  People  From      Filled
      School      1     100  Char  100 of 400
      School      2     100  Char  200 of 400

    Villages that need boats
      Village     People  Vulnerable  Cut off  Why
      Char     50 of 250           0  hour 2   the roads are full

With only one lane, neither plan can shelter the last 50. In the larger made-up district of examples/jamuna.json,
the new plan shelters 1,800 people where the old one shelters 800. Its report is in
[examples/jamuna.txt](examples/jamuna.txt).

With no file, the command reads standard input. It exits with 0 after a report, even if boats are needed. It exits
with 1 for a mistake in the scenario, 2 for a wrong argument, an unreadable file or a missing shelters.foreign, 3 if
output was lost, and 4 if the Python module failed.

## Writing a scenario

- The forecast starts at hour 0. Hours are whole numbers up to 65,535, and levels are metres, to the centimetre.
- A road takes `hours` to walk, either way, and closes when the river reaches `floods_at_m`. At most
  `people_per_hour` step onto it in each hour, from both ends together.
- Other places where roads meet go in `"junctions": ["Bazar"]`.
- A village may give `"vulnerable": 120`, the number of its people who are old, sick, pregnant or very young.
- `"margin_hours": 1`, beside the forecast, asks for people to be off a road that closes at hour 4 by hour 3. It's a
  whole number up to 65,535, and is 0 if it's left out.

## How the new plan is chosen

When room or roads are short, the villages that the water will cut off from every shelter go first, and the
vulnerable go before the others. A *rank* is a place in that order. The report says why anyone is left to the boats:
there's no route in time, a shelter is full, or the roads are full.

Next, the plan keeps the margin, even if people have to walk farther or wait longer. It misses the margin only where
keeping it would shelter fewer people or give someone's place to a later rank, and then it misses by as little as it
can. A step's *hours in hand* are its road's closing hour less the hour when the step ends. In both plans, a step that
has fewer than the margin is marked, as in `Lane to School (tight)`.

Last, the plan keeps down the hours of walking and waiting. It has people wait in a village on their way rather than
at the roadside, but sends nobody out to one and back. [NOTES.md](NOTES.md) has the exact rules for all three.

## Limits that planners should know

- A village isn't cut off while it's joined to any shelter, even one that's full or too far to walk to. Its
  vulnerable people then rank after everyone in every village that is cut off.
- Villages of one rank don't get equal shares. One may be wholly sheltered while another is left to the boats.
- Ranks decide who is sheltered, and not who keeps the margin. The vulnerable may get a tight step while others get a
  safe one.
- Ranks can make for long walks. An earlier rank gets a shelter's last places however far it has to walk, even if
  others live next door.
- A road that floods just after the forecast ends gets no margin, so no step on it is marked as tight.
- A road that's under water at hour 0 stays closed, even if the river falls. So does one that closes later.
- The old plan heads for shelters of capacity 0, and along roads that carry nobody. To close a shelter or a road for
  both plans, leave it out of the scenario.
- A very long forecast can use up the machine's memory, which the command needs in proportion to roads times hours.
  The limit on size in NOTES.md doesn't prevent that.

## What is proved and what is only tested

A plan is *valid* if its routes join up, it sends only people who exist, and it keeps the rules for closing hours,
roads and shelters. It may miss the margin. Roads close at the hours that Python gives.

### Proved

src/scenario_rules.stet, src/rules.stet and src/danger_rules.stet have the exact words. Apart from a
step's words, the proofs stop before the report's text is written.

- Once its JSON is decoded, a scenario passes the reader exactly when its forecast runs forward from hour 0, its
  names are unique, each road joins two listed places, it has under 2^32 people, and no village has more
  vulnerable people than people.
- The district that's planned and reported has just the scenario's places, people, vulnerable people, capacities,
  roads and margin, and the closing hour that Python gave for each road's level.
- Python is asked for routes on just those villages, shelters and roads, with those closing hours.
- The old plan sends all of each village that Python gave a route, along that route, at hour 0 and without a stop.
  It's judged valid as written exactly when it keeps the rules.
- In both replays:
  - Nobody is on a road after it closes, and no road is given more people in an hour than it carries.
  - No shelter is overfilled.
  - Every person is counted exactly once, as sheltered or as needing a boat.
- A valid plan's replay shelters everyone whom it sends, by the planned routes and at the planned hours.
- In any plan's replay, people keep to a route that's planned for their village, and fall behind only while their
  next road is full. Those who are sent need a boat only if their shelter ends up full, or their next road has no
  room in any hour that's left to walk it.
- A village's cut-off hour is the first at which no chain of open roads joins it to a shelter. A shelter counts
  even if it's full or too far to walk to. Roads that carry nobody and shelters of capacity 0 don't.
- Nobody whom the new plan shelters comes back to a place that they've left, including their own village.
- The new plan asks for boats once for each village whose people aren't all sheltered, with the right number of
  people and the right cut-off hour. Its count of the vulnerable is right if they're the first to be sheltered.
- Each reason for those boats is true. A shelter that's called full is full, and is the one that one more person
  could reach soonest, or on a tie the first by name.
- The words for a step are its road and where it leads, followed by " (tight)" exactly when it misses the margin.
  With a margin of 0, no step of either replay is tight.
- The planner refuses a district only if it's over the size that NOTES.md gives.
- A run that succeeds has printed the whole report.

### Checked on every run

These checks are proved to be enough. If one fails, no report is printed.

- No closing hour is too late. The river, moving in a straight line between readings, is below each road at every
  instant before it closes, or before the forecast ends if it never does.
- Each of Python's routes is for a listed village. If anyone lives there, it joins up and ends at a shelter.
- No valid plan at all shelters more people than the new one. That includes a valid old plan, and the replay of
  an invalid one.
- Nobody loses a place to someone of a later rank. For each rank that anyone has, no valid plan shelters more people
  of that rank and the earlier ones together.
- So a margin never costs a rank a place, since valid plans include those that miss it.

### Only tested

The first four of these are compared with slow models on generated cases.

- Python closes no road too early, on long forecasts that rise, fall and stay level.
- Python chooses the nearest shelter, ties included.
- Among the plans that serve each rank as well, the new one takes the fewest steps with no hours in hand, then with 1,
  and so on below the margin. Then it costs the least in waiting and walking, except that people stay where the
  cheapest plan would bring them back to.
- A replay's queues for roads and shelters take people in the right order.
- The JSON is decoded correctly, and each name is given its standard spelling.
- A wider margin never gives a riskier plan.
- A margin of 0 leaves the report as it is without one.
- Each district that the scripts generate, of up to 900 places and 72 hours, takes under a minute.
- A run ends, passes the checks above and exits with the right code.
- The new plan is valid as written, and leaves at home everyone who needs a boat.
- The printed report says what was found, in the right order. On generated districts, with and without a margin,
  test/audit/checks.py checks the printed closing hours, routes, tight marks, arrivals, headcounts and cut-off hours,
  and the new plan's reasons for boats and counts of the vulnerable.

## How long it takes

These times were measured with one run at a time, which uses one core. The *crowded grid* has 900 places, 2,581
roads, few shelters and about 1.3 million people. The others are grids with fewer roads and more shelters.
test/audit/districts.py draws the maps, and slow/large_districts.py times and audits those of 900 places for 72 hours,
with each margin up to 6.

| District | Forecast | Margin | Seconds | Memory, at most |
|-|-|-|-|-|
| The crowded grid, seeds 0, 1 and 2 | 72 hours | 0 or 6 | 7 to 11 | 90 MB |
| The same | 72 hours | 65,535 | 13 to 17 | 90 MB |
| The crowded grid, seed 0 | 10 days | 0 or 6 | 10 | 180 MB |
| The same | 10 days | 24 | 13 | 210 MB |
| The same | 10 days | 65,535 | 131 | 210 MB |
| 900 places and 1,740 roads, two districts | 72 hours | 0 or 6 | 2 to 6 | 45 MB |
| 225 places and 420 roads | 72 hours | 0 or 6 | 0.5 | 12 MB |

Other districts of the same size can take longer, above all where people queue for many hours. A wide margin with a
long forecast is slowest, as the plan is reworked for each number of hours in hand. A run with 225 places, 9,999 hours
and a margin of 65,535 took 1 GB, and was stopped after nearly ten minutes.
