# Notes

## Open questions
- **Where is the planners' own Python module?** It didn't come with the spec, so legacy/flood_routes.py
  is a stand-in, written from the spec's one sentence about it.
- **Does their module also draw a straight line between readings?** Closing hours are checked against that
  line. A module that waits for the next reading before it closes a road would be refused.
- **Are whole hours fine enough?** The spec speaks of hours, so even a ten-minute lane takes one. A route
  of many short roads then looks slower than it is, and the plan may ask for more boats than are needed.
- **Who goes first when not everyone can be sheltered?** The spec doesn't say. The new plan shelters as
  many as it can, and so may leave a whole distant village to the boats, even one whose road floods first.
- **May people walk on after the forecast ends?** Today they may not, so a short forecast asks for boats even
  where no road closes. The alternative is to trust the roads that are still dry.
- **How long can a real forecast be?** Up to 65,535 hours are accepted, and a large district with that many can
  use up the machine's memory (see README.md). A limit of a few weeks would make that a clear refusal.
- **Should names that nearly match be refused?** Two that differ only in capitals or by an invisible mark are two
  places, so a shelter that's listed in both ways counts twice. Refusing them would also refuse any that are meant.

## Rules that must always hold
1. Nobody is on a road after it closes, and no road stays open after the river reaches it.
2. No shelter is overfilled.
3. No road is given more people in an hour than it carries.
4. Every person is counted exactly once, as sheltered or as needing a boat.
5. Everyone who is counted as sheltered has a route that they can really walk, from home to the shelter.
6. The new plan never shelters fewer people than a valid old one.
7. The plans are made for the scenario's own people, capacities and roads, and Python's closing hours.
8. A replay never makes a plan look worse than it is. A valid plan happens as written, and in any other, only a
   full road delays people, and only a closed road or a full shelter stops them.

## Other rules
- The river moves in a straight line between readings, and a closing time is rounded down to the hour.
- If the Python module leaves a road open under water, it has failed, and there's no report. If it closes one
  early, that hour is kept. A road that it closes after the forecast ends isn't listed as closing.
- The module has failed too if it gives a route for anything but a listed village, or sends people along one that
  doesn't lead to a shelter.
- People may step off a road at the very hour that it closes. A closed road stays closed if the river falls.
- Nobody walks after the forecast's last reading, even on a road that would stay dry.
- Only roads flood. People may wait at any place, and may pass a shelter or wait outside it without taking up its room.
- Among the plans that shelter the most, the new one keeps down the hours spent outside a shelter. An hour in a
  village counts 2, one at the roadside 3, and one of walking 4.
- In the new plan, whoever needs a boat stays at home.
- The old plan's nearest shelter is the fewest hours away, on roads that are dry for someone who leaves at
  hour 0. A tie goes to the name that sorts first, and a village with no such route stays at home.
  Of equally short routes to that shelter, it takes the one whose road names sort first, in the order walked.
- In a replay, roads and shelters take people in the order that they get there, and a tie goes to the village
  that's listed first. Nobody who is stopped tries another road or shelter.
- A name is read without the spaces at its ends, and in Unicode's form NFC, so it doesn't matter how a keyboard
  encodes ড় or ো. Otherwise names have to match exactly. They sort by code point, so Z comes before a.
- A scenario is refused if (places + roads) × (last hour + 2) is over 2^29, which is beyond the flow solver.
