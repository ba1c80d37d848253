# Notes

## Open questions
None.

## Rules that must always hold
1. Nobody is on a road after it closes, and no road stays open after the river reaches it.
2. No shelter is overfilled.
3. No road is given more people in an hour than it carries.
4. Every person is counted exactly once, as sheltered or as needing a boat.
5. Everyone who is counted as sheltered has a route that they can really walk, from home to the shelter.
6. No valid plan shelters more people than the new one, either in all or of any rank and the earlier ones together.
   That includes a valid old plan, and plans that miss the margin. So nobody loses a place to someone of a later
   rank, or is left to the boats for the margin's sake.
7. The plans are made for the scenario's own people, capacities and roads, and Python's closing hours.
8. A replay never makes a plan look worse than it is. A valid plan happens as written, and in any other, only a
   full road delays people, and only a closed road or a full shelter stops them.
9. Each reason for a boat is true, and a shelter that's called full is full.
10. A step is marked tight exactly when it misses the margin. With no margin, or a margin of 0, none does, and hours
    in hand play no part in choosing the new plan.
11. A wider margin never gives a riskier plan. For each number of hours in hand below the narrower margin, both
    plans have the same number of such steps.
12. No route in the new plan comes back to a place that it has left.

## Other rules
- legacy/flood_routes.py, which was written as a stand-in, is accepted as the planners' older module.
- A closing time is rounded down to the hour.
- If the Python module closes a road early, that hour is kept. A road that it closes after the forecast ends isn't
  listed as closing, and needs no margin.
- People may step off a road at the very hour that it closes.
- Nobody walks after the forecast's last reading, even on a road that would stay dry. That end needs no margin.
- Only roads flood. People may wait at any place, and may pass a shelter or wait outside it without taking up its room.
  A route may lead through a shelter of capacity 0, and can't end there.
- A village can be cut off at any hour up to and including the forecast's last. For this, a road is closed from its
  closing hour on.
- Roads that carry nobody and shelters of capacity 0 don't count in the reasons for boats.
- A village's vulnerable people are the first of it to be sheltered.
- People rank in this order: the vulnerable of cut-off villages, with a rank for each cut-off hour, earliest first;
  the others of those villages, likewise; the vulnerable of all other villages; everyone else. The new plan
  shelters as many as it can of each rank in turn.
- Among the plans that serve each rank best, the new one takes the fewest steps with no hours in hand, counting each
  once for each person who takes it. Among those it takes the fewest with 1 hour in hand, and so on, up to one less
  than the margin. So it keeps the margin whenever one of those plans does, however far people then walk or wait, and
  takes any number of small misses to avoid one larger one.
- Among the plans that are still tied, the new one keeps down the hours spent outside a shelter. An hour in a village
  counts 2, one at the roadside 3, and one of walking 4.
- Wherever the cheapest plan would bring people back to a place that they've left, they stay there instead, and go
  on from it at the same hour, though waiting there may cost more.
- The new plan's reason for a boat is the first of these that fits:
  - "no route in time": even on empty roads, nobody from there could walk to a shelter.
  - "School is full": one more person could, with every planned journey unchanged.
  - "the roads are full".
- The cut-off villages that have people, and the new plan's boats, are listed by cut-off hour and then in the
  scenario's order. Boats for villages that aren't cut off come last.
- The old plan's nearest shelter is the fewest hours away, on roads that are dry for someone who leaves at
  hour 0. A tie goes to the name that sorts first, and a village with no such route stays at home.
  Of equally short routes to that shelter, it takes the one whose road names sort first, in the order walked.
- In a replay, roads and shelters take people in the order that they get there, and a tie goes to the village
  that's listed first. Nobody who is stopped tries another road or shelter.
- A name is read without the spaces at its ends, and in Unicode's form NFC, so it doesn't matter how a keyboard
  encodes ড় or ো. Otherwise names have to match exactly, even in capitals and invisible marks. They sort by code
  point, so Z comes before a.
- The districts of 900 places in slow/large_districts.py have to take under a minute with any margin up to 6. A wider
  margin, or a forecast of over 72 hours, may take longer.
- A scenario is refused if (places + roads) × (last hour + 2) is over 2^29, which is beyond the flow solver.
