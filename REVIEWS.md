# Reviews

## 2027-01-09, at e6af709

One bug was found, and it's about time. No wrong plan and no crash were found.

**Tried**
- 10,285 random towns of 1 to 60 precincts, most with a reserve, against a model written for this review.
  Every precinct got the same stations. Shuffling the input changed nothing, and no training line named
  a declined course. In towns of up to 15 precincts, adding the skills from `--seats` gave the plan shown.
- Input that's cut short, doubled, empty or the program's own output. Repeated fields, odd reserves, the
  largest numbers, control characters, ids that look alike, and a full disk. All were handled properly.
- 2,101 single precincts in small rooms, against the best split of desks and booths. The plan's worst
  wait was never more than 49 s longer.
- About 30 larger runs, with up to 5,000 precincts, 19 languages or 65,535 seats.

### Bug: a large county with five languages has no plan after 30 minutes

**Input:** what this prints, run with `tmp/main --json`, and no `--seats`. It has 5,000 precincts and
30,000 workers, who will travel 1 to 3 km.

```python
import json, random
r = random.Random(1)
tongues = ["Spanish", "Chinese", "Korean", "Tagalog", "Armenian"]
def place(): return {"x": r.randrange(80000), "y": r.randrange(80000)}
def precinct(i, busy):
    return {"id": f"p{i}", "place": place(), "contests": r.randint(8, 27), "room_m2": r.randint(30, 180),
            "arrivals": [busy // 2 + r.randrange(busy) for _ in range(13)],
            "languages": [{"language": t, "voters": r.randrange(busy // 2)} for t in tongues]}
def worker(i):
    skills = ["clerk"] + ["supervisor"] * (r.random() < 0.4) + ["interpreter"] * (r.random() < 0.5)
    return {"id": f"w{i}", "home": place(), "max_travel_m": r.randint(1000, 3000),
            "skills": skills, "speaks": [r.choice(tongues)]}
print(json.dumps({"desks": 12000, "booths": 50000,
                  "precincts": [precinct(i, r.randint(10, 160)) for i in range(5000)],
                  "workers": [worker(i) for i in range(30000)]}))
```

**The right answer** is a plan in seconds. README.md said that a county of this size takes a few, and
that the slowest found took 35, also with five languages. This very county is planned in 9 s if every
worker declines all three skills, which changes nobody's job.

**The program** had printed nothing after 30 minutes, when it was stopped. These were on four cores, with
up to three runs at a time.

| The same input, but | Time |
|-|-:|
| 1,000 precincts, with the map's area, workers and equipment in proportion | 28 s |
| 2,000 precincts, likewise | 165 s |
| Travel limits of 4 to 12 km, and no skills for w0 to w4 | 261 s |

### For the owner to decide

README.md or NOTES.md allows each of these, but each could hurt an office. Unless it says otherwise,
Elm is the ticket's: 100 voters an hour for 10 hours, 12 contests, 200 m², 5 desks and 30 booths, with
everyone in one place.

1. **The reserve can shrink with no warning.** This is the open question in NOTES.md. Give Elm
   `min_booths` 6, a supervisor and 4 clerks, with only 1 desk and 8 booths, and ask for 1 desk and 4
   booths in reserve. It exits with 0 and prints "in reserve: 0 desks and 2 booths". The ticket says
   "that many are held back". Should the report at least say that it's less than was asked for?
2. **A seat can spend the reserve when all that it gains is a shorter wait.** Give Elm 0 contests, 15 m²,
   `min_desks` 2, `min_booths` 2, a supervisor, 2 clerks and 2 workers with no skills. Set `booth_seconds`
   to 30, with 2 desks, 1 of them in reserve. `--seats 2` trains both and takes the reserve's desk. That
   meets the minimum of desks by losing that of booths: "Unmet minimums: 1 before, 1 after". The ticket
   says that seats don't count on the reserve to shorten a wait. Is such a swap meeting a minimum?
3. **Following a training line can make its own precinct worse, and the report doesn't say so.** Give
   Elm 80 voters an hour, 40 of the day's voters needing Spanish, a supervisor, a clerk, a clerk who's
   also a Spanish interpreter, and ann and bob with no skills. The worst wait is 211.2, and a line says
   "train ann as clerk and bob as clerk, to cut its worst wait to 1.1 minutes". Train them and plan again,
   and it's 212.8. In random towns, following such a line sometimes closed the precinct, and "so that it
   can open" often left it closed. Should the report point to `--seats`, which does plan again?
4. **A precinct with no interpreter looks well served.** Give Elm 300 voters who need Spanish, a
   supervisor and 4 clerks. "Worst" is 2.6, beside "missing". With one interpreter it's 915.1, so
   `--seats` shows that training one takes the worst wait from 2.6 to 915.1. Also, if Elm then lists Korean
   with 0 voters, "missing" replaces the 912.6 minutes in the Interpreter column.
5. **Opening the busiest first can close more precincts.** A has 1,000 voters at x 0, and B and C have 990
   each at x 1000 and -1000. There are three supervisors, and four clerks at x 500, 1200, -500 and -1200,
   who will travel 600 m. Only A opens, and 1,980 voters have no precinct. Opening B and C would leave 1,000.

## 2027-01-09, a second review, at 0400500

No new bug was found. The slow county above is easier to reach than it looked, and there are five more
questions for the owner. The first two are the ones that could leave voters waiting for hours.

**Tried,** where the review above didn't look
- The training lines and "Short of", in 4,000 random towns of 1 to 40 precincts, against a new model that
  replays each request. All 30,126 lines would have let a refused request through, with the wait promised.
  Every "Short of" was true, and every minimum that training could meet had its line.
- Whom `--seats` chooses, in 400 towns of 2 to 12 precincts, against the README's steps run on whole plans.
  The lists were the same, also with the input shuffled. In 2,800 smaller towns, the plan was compared
  with training all the unskilled workers, which led to question 6.
- Ten seats for 14 towns of 40 precincts and 320 workers, with up to 18 languages. The slowest took 14 s.
- 4,000 small rooms, most with an interpreter, against the best split of desks and booths. In some 40,000
  setups, by the model's copy of the estimate, one more station never made any group's wait longer.
- The library from a caller's module, with the README's example. A byte-order mark, CRLF, UTF-16, Latin-1,
  a million open brackets, a folder as the file, and closed input and output were all handled properly.
- About 20 large counties. One of 20,000 precincts and 120,000 workers took 150 s and 2.3 GB.

### More on the slow county, for whoever fixes it

It doesn't need five languages, and the README names only that case. These use the script above. They
were on four cores, with three runs at a time.

| The same script, but | Time | If everyone declines all training |
|-|-:|-:|
| `tongues = ["Spanish"]` | 42 s | 9 s |
| `tongues = ["Spanish", "Chinese"]` | no plan when stopped at 500 s | not run |
| Those two, with `max_travel_m` then deleted, and no skills for w0 to w2 | 63 s | 14 s |

### For the owner to decide

The program follows its written rules in each of these. Elm is as above, unless it says otherwise.

6. **`--seats` can train nobody, where four courses would cut the worst wait from 407 minutes to 3.** Take
   Elm and an identical Ash, with 5 desks, 24 booths, 2 supervisors, 4 clerks and 4 workers with no skills.
   `--seats 10` prints "0 of 10 used" and "406.9 before, 406.9 after", above two training lines that each
   promise 2.9. With all four trained as clerks, both precincts do wait 2.9. Training the first two cuts
   Ash to 2.8, but Elm loses two booths and 6 seconds, which takes it from 406 whole minutes to 407. So that
   step counts as worse. With 22 booths, all four are trained. Of 150 random towns of 2 to 6 equal precincts
   that were short of clerks like this, 46 were left over an hour worse than the seats could have made
   them. So was 1 of 150 with unequal precincts. Should a few seconds at one precinct outweigh hours at
   another?
7. **In a small room, a desk can cost most voters 92 minutes to save a few of them 4.** Give Elm 120
   voters an hour, 20 contests, 48 m², and 200 voters who need Spanish, with a supervisor and an interpreter.
   With 4 clerks it gets 2 desks and 12 booths. The 200 wait up to 429.6 minutes, and the other 1,000 up
   to 38.7. With 8 clerks, a third desk takes the space of two booths, and those waits are 425.9 and 130.7.
   "Worst" shows only the gain. The README says that two booths might have done "a little better". Riverton
   has it too: Harbor's third desk saves 120 voters 4 minutes at the worst, and costs the rest 17. Should
   an extra that fills a room count what it costs the other groups?
8. **A precinct with no voters takes the clerks of a required desk.** Give Elm `min_desks` 2, and add Ash
   with `"arrivals": [0]`, with 2 supervisors and 4 clerks in all. Ash opens, and Elm lacks a desk and waits
   406.8 minutes. Without Ash it waits 2.6. Should it come last, as an interpreter whom nobody needs does?
9. **Names with commas run together in the report.** Clerks called "Kim, Bo", "Ng, Cy", "Ann" and "Bo" are
   printed as "Elm clerks: Ann, Bo, Kim, Bo, Ng, Cy". Rosters often have the surname first. Should such
   names be quoted?
10. **Giving a plan's own setup to `waits.estimate` can give another wait, with no warning.** A plan lists
    the languages in byte order, and `estimate` reads the counts in the order of the caller's precinct. For
    Riverton's Downtown, that's 552.4 minutes where the plan says 26.6. Only comments in src/ give the two
    orders. Should the README say so, or should the counts go by language?
