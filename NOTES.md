# Notes

## Open questions
- **Where is the planners' own Python module?** It didn't come with the spec, so legacy/flood_routes.py
  is a stand-in, written from the spec's one sentence about it.
- **Are whole hours fine enough?** The spec speaks of hours, so even a ten-minute lane takes one. A route
  of many short roads then looks slower than it is, and the plan may ask for more boats than are needed.
- **Who goes first when not everyone can be sheltered?** The spec doesn't say. The new plan shelters as
  many as it can, and so may leave a whole distant village to the boats.

## Rules that must always hold
1. Nobody is on a road after it closes.
2. No shelter is overfilled.
3. No road is given more people in an hour than it carries.
4. Every person is counted exactly once, as sheltered or as needing a boat.
5. Everyone who is counted as sheltered has a route that they can really walk, from home to the shelter.
6. The new plan never shelters fewer people than a valid old one.
