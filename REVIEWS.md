# Reviews

## 2027-01-08, after the margin ticket (6120c3f)

One bug, in speed. No wrong plan, wrong mark or panic was found.

### Bug: a district of 900 places with a 72-hour forecast takes over a minute

**Input.** Save this as district.py, and give the command what `python3 district.py 0 1` prints. It has 882 villages,
18 shelters, 2,581 roads, 1,335,393 people and a margin of 1.

```python
import json, random, sys
seed, margin = map(int, sys.argv[1:])
r = random.Random(seed)
s = dict(forecast=[dict(hour=0, level_m=19), dict(hour=72, level_m=22)],
         margin_hours=margin, villages=[], shelters=[], roads=[])
for x in range(30):
    for y in range(30):
        if r.random() < 1 / 60:
            s["shelters"].append(dict(name=f"P{x}-{y}", capacity=r.randint(40_000, 120_000)))
        else:
            people = r.randint(100, 3000)
            s["villages"].append(dict(name=f"P{x}-{y}", people=people, vulnerable=people // 5))
        for a, b in [(x + 1, y), (x, y + 1), (x + 1, y + 1)]:
            if a < 30 and b < 30:
                s["roads"].append({"name": f"R{len(s['roads'])}", "from": f"P{x}-{y}", "to": f"P{a}-{b}",
                                   "hours": r.randint(1, 3), "people_per_hour": r.randint(50, 500),
                                   "floods_at_m": r.randint(2000, 2300) / 100})
print(json.dumps(s))
```

**The right answer** is a report in under a minute. The ticket says "A district of 900 places with a 72-hour forecast
should still take under a minute", and sets no limit on roads or people.

**What happened.** A release build, running alone, took 78 s, and 75 s with no margin (`0 0`). A plain build took
78 s for each. The report passes the audit. The same map with other shelter capacities took 85 s. Seeds 1 and 2 took
29 and 56 s, so it depends on the district.

README's "with room for everyone, … a few seconds, or up to 20 with a wide margin" doesn't hold in general either.
With `2150, 2250` in place of `2000, 2300`, everyone is sheltered, and `0 0` takes 30 s.

### A check that never runs

Nothing calls `audit_danger` in test/audit.py, though README said that the script checks the cut-off hours and the
reasons for boats. README is corrected. Called by hand, it passed on all 3,000 districts below, and on the one above.

### For the owner to decide

These follow NOTES.md or the ticket, but could hurt someone. In 1 to 4, the river rises from 0 m at hour 0 to 10 m at
hour 10, so a road's level is its closing hour. Each road carries 100 an hour.

1. **A wider margin can give a riskier plan** (the second open question in NOTES.md). Char's 100 people have two
   roads to School: Low takes 1 hour and closes at 1, and High takes 2 and closes at 4. With a margin of 2 they take
   High, with two hours in hand. With a margin of 3 they take Low, and step off it as it closes, which is what the
   ticket set out to stop. It's marked tight, but nothing says that a safer way was free. Should a smaller miss win?
2. **People are sent on a tight step when the other choice is a boat** (the first open question). Char has 250 people,
   and one 1-hour road that closes at 3. With a margin of 1, the last 50 leave at hour 2, marked tight.
3. **A village doesn't count as cut off while it's joined to any shelter, even one that can't take its people.** A has
   100 people, all vulnerable, and B has 100, none vulnerable. Their 1-hour roads to School, which holds 100, close
   at 2 and 9. Give A a dry road to a hut that holds 1. Now B gets all of School, and 99 of A's vulnerable are listed
   last for boats, as not cut off. If the hut holds 100 but is 30 hours away, all 100 are left. Should such a shelter
   count?
4. **Villages of one rank can get all or nothing.** A and B have 100 people each, are 1 and 2 hours from School, which
   holds 100, and are both cut off at 5. All of A is sheltered, and none of B.
5. **A road that floods just after the forecast ends gets no margin.** The river rises from 0 m to 5.99 m by hour 6,
   when the forecast ends, and Char's 600 people have one such 1-hour road, which floods at 6 m. With a margin of 3,
   the last 100 step off it at hour 6, a centimetre above the water, with no mark. The ticket asks for this.

### What was tried

- 3,000 random districts of up to 14 places, against a separate exact solver for ranks, then tight steps, then cost.
  Each report was also audited from its text. They had ties, parallel roads, capacities of 0, falling rivers,
  margins from 0 to 65,535 and up to 2^32 − 1 people. About a third had tight steps in the new plan. All agreed.
- About 25 ways to write the margin. Each wrong one that's still JSON is refused by name.
- Repeated and misspelled fields, a byte order mark, UTF-16, a file that's empty, cut short or given twice, and the
  report piped back in. A folder as the file, a full disk, and the command run through a link.
- Names in Bengali, or with control characters. Negative and extreme levels, and forecasts of 1 and 65,536 readings.
- About 20 districts of 900 places and 72 hours, with different roads, shelters and margins. Only those with about
  2,600 roads took over a minute.
