# Reviews

## 2027-01-08, after the margin ticket (6120c3f)

One bug, in speed. No wrong plan, wrong mark or panic was found.

### Bug: a district of 900 places with a 72-hour forecast takes over a minute

**Input.** Save this as district.py, and give the command what `python3 district.py 0 1` prints. It has 882 villages,
18 shelters, 2,581 roads, 1,335,393 people and a margin of 1.

```python
import json, random, sys
seed, margin = map(int, sys.argv[1:])
r = random.Random(seed)
s = dict(forecast=[dict(hour=0, level_m=19), dict(hour=72, level_m=22)],
         margin_hours=margin, villages=[], shelters=[], roads=[])
for x in range(30):
    for y in range(30):
        if r.random() < 1 / 60:
            s["shelters"].append(dict(name=f"P{x}-{y}", capacity=r.randint(40_000, 120_000)))
        else:
            people = r.randint(100, 3000)
            s["villages"].append(dict(name=f"P{x}-{y}", people=people, vulnerable=people // 5))
        for a, b in [(x + 1, y), (x, y + 1), (x + 1, y + 1)]:
            if a < 30 and b < 30:
                s["roads"].append({"name": f"R{len(s['roads'])}", "from": f"P{x}-{y}", "to": f"P{a}-{b}",
                                   "hours": r.randint(1, 3), "people_per_hour": r.randint(50, 500),
                                   "floods_at_m": r.randint(2000, 2300) / 100})
print(json.dumps(s))
```

**The right answer** is a report in under a minute. The ticket says "A district of 900 places with a 72-hour forecast
should still take under a minute", and sets no limit on roads or people.

**What happened.** A release build, running alone, took 78 s, and 75 s with no margin (`0 0`). A plain build took
78 s for each. The report passes the audit. The same map with other shelter capacities took 85 s. Seeds 1 and 2 took
29 and 56 s, so it depends on the district.

README's "with room for everyone, … a few seconds, or up to 20 with a wide margin" doesn't hold in general either.
With `2150, 2250` in place of `2000, 2300`, everyone is sheltered, and `0 0` takes 30 s.

### A check that never runs

Nothing calls `audit_danger` in test/audit.py, though README said that the script checks the cut-off hours and the
reasons for boats. README is corrected. Called by hand, it passed on all 3,000 districts below, and on the one above.

### For the owner to decide

These follow NOTES.md or the ticket, but could hurt someone. In 1 to 4, the river rises from 0 m at hour 0 to 10 m at
hour 10, so a road's level is its closing hour. Each road carries 100 an hour.

1. **A wider margin can give a riskier plan** (the second open question in NOTES.md). Char's 100 people have two
   roads to School: Low takes 1 hour and closes at 1, and High takes 2 and closes at 4. With a margin of 2 they take
   High, with two hours in hand. With a margin of 3 they take Low, and step off it as it closes, which is what the
   ticket set out to stop. It's marked tight, but nothing says that a safer way was free. Should a smaller miss win?
2. **People are sent on a tight step when the other choice is a boat** (the first open question). Char has 250 people,
   and one 1-hour road that closes at 3. With a margin of 1, the last 50 leave at hour 2, marked tight.
3. **A village doesn't count as cut off while it's joined to any shelter, even one that can't take its people.** A has
   100 people, all vulnerable, and B has 100, none vulnerable. Their 1-hour roads to School, which holds 100, close
   at 2 and 9. Give A a dry road to a hut that holds 1. Now B gets all of School, and 99 of A's vulnerable are listed
   last for boats, as not cut off. If the hut holds 100 but is 30 hours away, all 100 are left. Should such a shelter
   count?
4. **Villages of one rank can get all or nothing.** A and B have 100 people each, are 1 and 2 hours from School, which
   holds 100, and are both cut off at 5. All of A is sheltered, and none of B.
5. **A road that floods just after the forecast ends gets no margin.** The river rises from 0 m to 5.99 m by hour 6,
   when the forecast ends, and Char's 600 people have one such 1-hour road, which floods at 6 m. With a margin of 3,
   the last 100 step off it at hour 6, a centimetre above the water, with no mark. The ticket asks for this.

### What was tried

- 3,000 random districts of up to 14 places, against a separate exact solver for ranks, then tight steps, then cost.
  Each report was also audited from its text. They had ties, parallel roads, capacities of 0, falling rivers,
  margins from 0 to 65,535 and up to 2^32 − 1 people. About a third had tight steps in the new plan. All agreed.
- About 25 ways to write the margin. Each wrong one that's still JSON is refused by name.
- Repeated and misspelled fields, a byte order mark, UTF-16, a file that's empty, cut short or given twice, and the
  report piped back in. A folder as the file, a full disk, and the command run through a link.
- Names in Bengali, or with control characters. Negative and extreme levels, and forecasts of 1 and 65,536 readings.
- About 20 districts of 900 places and 72 hours, with different roads, shelters and margins. Only those with about
  2,600 roads took over a minute.

## 2027-01-08, a second look at the same code (feab5b5)

No new bug was found. The code hasn't changed, so the bug in speed and the check that never runs are still open.

### Another input for the bug in speed

A 10-day forecast takes minutes, even with fewer roads. In district.py above, drop `(x + 1, y + 1)`, which leaves
1,740 roads, and run `0 1`. A plain build, running alone, takes 14 s. With `hour=240` it takes 124 s, and the new plan
passes the audit. No ticket promises a time beyond 72 hours, but README's "225 places and 9,999 hours" could make
long forecasts look cheap.

### For the owner to decide

These follow NOTES.md or a ticket. The river is as above, so a road's level is its closing hour. Unless it says
otherwise, a road takes 1 hour, carries 100 an hour and stays dry.

6. **The vulnerable can get the tight step while others get the safe one.** A has 100 people, all vulnerable, and B
   has 100, none vulnerable. Each has a road to Bazar that closes at 5, and the bridge from there to School closes
   at 3. The margin is 1. If B is listed first, B crosses with an hour in hand, and A is held at home for an hour and
   steps off the bridge as it closes. If A is listed first, they swap, at the same cost. Should ranks also decide who
   keeps the margin?
7. **A plan can send people out and back over a road that's about to flood, only to wait in a village.** Char's 900
   people have to reach Bazar by hour 1, on a road that carries 900, and queue there for the road to School. A side
   path, which carries 900 and closes at 8, leads from Bazar to Para, a village of 0 people. With no margin, 400 are
   told "Path to Para, wait until hour 7, Path to Bazar" or the like, and 200 of them step off the path as it closes.
   Staying at Bazar would shelter them all at the same hours, but the roadside costs more. Is such a detour wanted?
8. **The old plan heads for shelters of capacity 0, and along roads that carry nobody.** Char's 100 people have a
   road to Hut, which holds 0, and on from there to School, which holds 100. The old plan strands them all at Hut,
   where "the shelter is full", though NOTES.md says that a route "can't end there". It's rightly called invalid.
   But a planner who closes a shelter or a road by giving it 0 makes the old plan look worse than by leaving it out.
9. **A road that's under water only at the start is lost for good.** The river is at 5 m at hour 0, 4 m at hour 1 and
   1 m at hour 72, and Char's one road floods at 5 m. All of Char needs a boat, with "no route in time", though the
   road is dry for all but the first instant. That could waste boats on a tidal or falling river.
10. **The limit on size doesn't protect the machine.** 225 places and 9,999 hours take up to 1.4 GB. At that rate, a
    scenario just under the limit would need about 100 GB. That's an estimate, and it wasn't run.

### What was tried

- 2,000 random districts of up to 40 places, with names in several scripts, ties and capacities of 0. All agreed:
  - With no margin, the report is byte for byte that of the program before the ticket (0841169), and of a margin of 0.
  - With a margin, the old plan's part differs only by its marks, and `audit_danger` passes.
  - The old plan's verdict, arrivals and boats match a separate model that moves one person at a time.
  - Shuffling the scenario's lists leaves the new plan's totals as they are.
- About 25 ways to write a level, a headcount or an hour. None is silently rounded. Names with joiners, odd spaces or
  line separators, and names such as "none" and "School (tight)". An empty district, and one just over the limit.
- Python's surroundings: an empty environment, a bad PYTHONHOME or HOME, a flood_routes.py in the current folder, and
  the command in a folder with a Bengali name. Closed standard streams, 16 runs at once, and a signal while planning.
- About 45 timed districts: chains, ladders, trees, grids, shelters along one edge, and a road from every village to
  every shelter. All those of 900 places and 72 hours took under 40 s. One road that carries 1 person an hour for
  65,535 hours was stopped after 100 s, but no planner would have that.
