# Reviews

## 2027-01-09, at e6af709

One bug was found, and it's about time. No wrong plan and no crash were found.

**Tried**
- 10,285 random towns of 1 to 60 precincts, most with a reserve, against a model written for this review.
  Every precinct got the same stations. Shuffling the input changed nothing, and no training line named
  a declined course. In towns of up to 15 precincts, adding the skills from `--seats` gave the plan shown.
- Input that's cut short, doubled, empty or the program's own output. Repeated fields, odd reserves, the
  largest numbers, control characters, ids that look alike, and a full disk. All were handled properly.
- 2,101 single precincts in small rooms, against the best split of desks and booths. The plan's worst
  wait was never more than 49 s longer.
- About 30 larger runs, with up to 5,000 precincts, 19 languages or 65,535 seats.

### Bug: a large county with five languages has no plan after 30 minutes

**Input:** what this prints, run with `tmp/main --json`, and no `--seats`. It has 5,000 precincts and
30,000 workers, who will travel 1 to 3 km.

```python
import json, random
r = random.Random(1)
tongues = ["Spanish", "Chinese", "Korean", "Tagalog", "Armenian"]
def place(): return {"x": r.randrange(80000), "y": r.randrange(80000)}
def precinct(i, busy):
    return {"id": f"p{i}", "place": place(), "contests": r.randint(8, 27), "room_m2": r.randint(30, 180),
            "arrivals": [busy // 2 + r.randrange(busy) for _ in range(13)],
            "languages": [{"language": t, "voters": r.randrange(busy // 2)} for t in tongues]}
def worker(i):
    skills = ["clerk"] + ["supervisor"] * (r.random() < 0.4) + ["interpreter"] * (r.random() < 0.5)
    return {"id": f"w{i}", "home": place(), "max_travel_m": r.randint(1000, 3000),
            "skills": skills, "speaks": [r.choice(tongues)]}
print(json.dumps({"desks": 12000, "booths": 50000,
                  "precincts": [precinct(i, r.randint(10, 160)) for i in range(5000)],
                  "workers": [worker(i) for i in range(30000)]}))
```

**The right answer** is a plan in seconds. README.md said that a county of this size takes a few, and
that the slowest found took 35, also with five languages. This very county is planned in 9 s if every
worker declines all three skills, which changes nobody's job.

**The program** had printed nothing after 30 minutes, when it was stopped. These were on four cores, with
up to three runs at a time.

| The same input, but | Time |
|-|-:|
| 1,000 precincts, with the map's area, workers and equipment in proportion | 28 s |
| 2,000 precincts, likewise | 165 s |
| Travel limits of 4 to 12 km, and no skills for w0 to w4 | 261 s |

### For the owner to decide

README.md or NOTES.md allows each of these, but each could hurt an office. Unless it says otherwise,
Elm is the ticket's: 100 voters an hour for 10 hours, 12 contests, 200 m², 5 desks and 30 booths, with
everyone in one place.

1. **The reserve can shrink with no warning.** This is the open question in NOTES.md. Give Elm
   `min_booths` 6, a supervisor and 4 clerks, with only 1 desk and 8 booths, and ask for 1 desk and 4
   booths in reserve. It exits with 0 and prints "in reserve: 0 desks and 2 booths". The ticket says
   "that many are held back". Should the report at least say that it's less than was asked for?
2. **A seat can spend the reserve when all that it gains is a shorter wait.** Give Elm 0 contests, 15 m²,
   `min_desks` 2, `min_booths` 2, a supervisor, 2 clerks and 2 workers with no skills. Set `booth_seconds`
   to 30, with 2 desks, 1 of them in reserve. `--seats 2` trains both and takes the reserve's desk. That
   meets the minimum of desks by losing that of booths: "Unmet minimums: 1 before, 1 after". The ticket
   says that seats don't count on the reserve to shorten a wait. Is such a swap meeting a minimum?
3. **Following a training line can make its own precinct worse, and the report doesn't say so.** Give
   Elm 80 voters an hour, 40 of the day's voters needing Spanish, a supervisor, a clerk, a clerk who's
   also a Spanish interpreter, and ann and bob with no skills. The worst wait is 211.2, and a line says
   "train ann as clerk and bob as clerk, to cut its worst wait to 1.1 minutes". Train them and plan again,
   and it's 212.8. In random towns, following such a line sometimes closed the precinct, and "so that it
   can open" often left it closed. Should the report point to `--seats`, which does plan again?
4. **A precinct with no interpreter looks well served.** Give Elm 300 voters who need Spanish, a
   supervisor and 4 clerks. "Worst" is 2.6, beside "missing". With one interpreter it's 915.1, so
   `--seats` shows that training one takes the worst wait from 2.6 to 915.1. Also, if Elm then lists Korean
   with 0 voters, "missing" replaces the 912.6 minutes in the Interpreter column.
5. **Opening the busiest first can close more precincts.** A has 1,000 voters at x 0, and B and C have 990
   each at x 1000 and -1000. There are three supervisors, and four clerks at x 500, 1200, -500 and -1200,
   who will travel 600 m. Only A opens, and 1,980 voters have no precinct. Opening B and C would leave 1,000.
