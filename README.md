# Polling Place Resources

An election office has only so many poll workers, check-in desks and voting booths, and its precincts
are very unequal. This program shares them out. It first meets each precinct's minimums, and then hands
out what's left wherever that shortens the worst expected wait. It reports who works where, how long
voters can expect to wait, and where more training would help. It's a library with a small command.

## A first election

This is the whole of examples/two_precincts.json. The polls are open for four hours, and `arrivals` has
the voters who are expected in each. Places are in metres. The office owns 4 desks and 12 booths, and
wants to keep a few in reserve for breakdowns.

```json
{
  "desks": 4,
  "booths": 12,
  "reserve": {"desks": 1, "booths": 2},
  "precincts": [
    {"id": "Elm", "place": {"x": 0, "y": 0}, "contests": 8, "room_m2": 60,
     "arrivals": [90, 70, 50, 80]},
    {"id": "Oak", "place": {"x": 4000, "y": 0}, "contests": 8, "room_m2": 40,
     "arrivals": [30, 20, 20, 30], "languages": [{"language": "Spanish", "voters": 12}]}
  ],
  "workers": [
    {"id": "ann", "home": {"x": 0, "y": 500}, "skills": ["supervisor"]},
    {"id": "bob", "home": {"x": 3000, "y": 0}, "skills": ["supervisor"]},
    {"id": "cy", "home": {"x": 200, "y": 0}, "skills": ["clerk"], "max_travel_m": 1000},
    {"id": "dee", "home": {"x": 900, "y": 0}, "skills": ["clerk"]},
    {"id": "eve", "home": {"x": 1500, "y": 0}, "skills": ["clerk"]},
    {"id": "fay", "home": {"x": 3500, "y": 0}, "skills": ["clerk"]},
    {"id": "gus", "home": {"x": 4200, "y": 0}, "skills": ["clerk"]},
    {"id": "hal", "home": {"x": 4000, "y": 800}, "skills": ["interpreter"], "speaks": ["Spanish"]},
    {"id": "ida", "home": {"x": 1000, "y": 300}, "skills": []}
  ]
}
```

Build the command, and give it that file.

    stet build
    tmp/main examples/two_precincts.json

It prints this plan.

```text
Longest expected waits, in minutes
Precinct  Desks  Booths  Check-in  Voting  Interpreter  Worst  Short of
Elm           1       7      58.3     0.3            -   58.6  clerks, booths
Oak           1       3       1.0     1.0          2.1    3.1  Spanish interpreters, clerks, booths

Training that would help (each line stands alone)
  These aren't promises: a new plan may differ. Use --seats to choose whom to train.
  Elm: train ida as clerk, to cut its worst wait to 2.3 minutes
  Oak: train ida as clerk, to cut its worst wait to 2.3 minutes

Staff
  Elm supervisors: ann
  Elm clerks: cy, dee
  Oak supervisors: bob
  Oak clerks: fay, gus
  Oak Spanish interpreters: hal

Spare
  1 desk and 0 booths
  in reserve: 1 desk and 2 booths
  workers: eve, ida

Ties go to the precinct whose id comes first in byte order.
```

Elm's voters may wait almost an hour, nearly all of it to check in. There's a spare desk, but a desk
takes two clerks, and eve is the only one left. "Short of" lists what each precinct asked for and
couldn't have.

If the office can train some people, `--seats` chooses whom. Here it has room for two.

    tmp/main --seats 2 examples/two_precincts.json

The answer begins like this, and goes on to the whole plan once ida is trained.

```text
Training seats: 1 of 2 used
  ida as clerk, at Elm
  Closed precincts: 0 before, 0 after
  Unmet minimums: 0 before, 0 after
  Worst wait in minutes: 58.6 before, 3.1 after
```

There's a larger town to try in examples/riverton.json, and its report is in examples/riverton.txt.

## How far you can trust it

- **Every plan is checked before you see it.** Nobody has two jobs, or one that they can't do or reach.
  Every desk has its staff, no room is overfilled, and the equipment adds up. It's proved that a plan
  can't pass the check without keeping those rules, and the program stops if a plan doesn't pass.
- **Some of the planner's parts are proved,** such as how it counts equipment and breaks a tie, and that
  it hands out no extras until it has been through the minimums.
- **The rest is only tested.** That includes the waits, that the worst wait is served first, and the
  advice on training.

[What's proved, checked and tested](#whats-proved-checked-and-tested) has the details.

## Limits that an office should know

**The waits**
- The waits are estimates, and haven't been compared with a real election. The default times and sizes
  are placeholders, so replace them with your office's own measurements.
- A precinct opens even if it has no interpreter for a language. It can then look well served, because
  those voters are grouped with everyone else, and have no line for one. With 300 voters who need Spanish,
  the worst wait can be 2.6 minutes with no interpreter, and 915.1 with one. So look for "missing" in
  the Interpreter column.
- "Missing" also hides the waits for the precinct's other languages in that column, even if no voter
  needs the one that's missing. "Worst" still includes them.

**The plan**
- The plan isn't always the best possible, because a desk or a booth is never taken back. A full room
  may hold a desk where two booths would have done better.
- The busiest precincts open first, even where another choice would open more. One with 1,000 voters
  can take the clerks who could have opened two with 990 each.
- A precinct that expects no voters at all still opens. It can take the clerks of another precinct's
  required second desk, and leave voters there waiting for hours.
- The reserve can shrink with no warning. If the minimums need it, the plan just shows a smaller figure
  than you asked for, so compare the two.

**Training**
- A training line says what the trainees could do at that precinct, and isn't a promise. A new plan may
  send them to another precinct, or to another language that they speak. `--seats` does plan again.
- More training can make a plan worse. In Riverton, training hana as a supervisor puts three people at
  a fifth desk Downtown, whose worst wait goes from 27 to 41 minutes for lack of an interpreter.
- A training line needn't name the fewest people. In a very large county it can name some thirty, who
  may live far from its precinct, and whose training would release others along the way.
- `--seats` may spend the reserve on a minimum, even if that costs another one. In a small room, it can
  train clerks for a required desk that was in reserve, and that desk takes a required booth's space.
- `--seats` may leave seats unused, and its list isn't always the best possible. Two courses that only
  help together are missed unless a training line names both.

**The report**
- Ids that have commas run together. The clerks "Kim, Bo" and "Ann" are printed as `Ann, Kim, Bo`. The
  JSON keeps them apart.

**Time**
- A plan for 5,000 precincts and 30,000 workers takes a few seconds. With five languages at every
  precinct and short travel limits it takes about 15 seconds, or 5 if everyone declines all training.
- `--seats` takes minutes for a few hundred precincts, and thousands are out of reach.
  [How it fills training seats](#how-it-fills-training-seats) has some times.

## The command

    tmp/main [--json] [--seats N] [FILE]

With no file, it reads standard input. It exits with 0 when it prints a plan, even one with unmet
minimums, with 2 for bad input, and with 3 if the output was lost.

The report has a section for the minimums that can't be met, if there are any. Its training section
always begins by saying that the lines aren't promises.

`--json` prints the same plan as JSON, with the waits in seconds, and also by the hour. If the election
has a `reserve`, so does the plan, and it says what's really held back.

`--seats` takes a whole number from 0 to 65,535. Its worst wait is `-` if no precinct is open. With
`--json` too, it prints one object with `courses` and the whole plans `before` and `after`. A course
looks like `{"worker":"jin","role":{"interpreter":"Korean"},"precinct":"Campus"}`.

## The input

An election has `desks`, `booths`, `precincts`, `workers` and, if you like, `rules` and a `reserve`.
Every number is whole, and an unknown field is refused.

A `reserve`, such as `{"desks": 2, "booths": 4}`, is kept at the warehouse for breakdowns. Each is 0
if it's left out. It comes out of the election's `desks` and `booths`, and is refused if it's more.

| A precinct | |
|-|-|
| `id`, `place` | Its name, and `{"x", "y"}` in metres on any flat map, such as UTM |
| `arrivals` | The voters expected in each hour of the day |
| `contests`, `room_m2` | The length of its ballot, and its usable floor space |
| `languages` | Optional. Each has a `language`, and how many of the day's `voters` need an interpreter for it |
| `min_desks`, `min_booths` | Optional. Both are 1 unless you say more |

| A worker | |
|-|-|
| `id`, `home` | Their name, and a place on the same map |
| `skills` | Any of `clerk`, `supervisor` and `interpreter` |
| `speaks` | Optional. An interpreter needs both the skill and the language |
| `declines` | Optional. Skills that they won't be trained in. One that they already have is still used |
| `max_travel_m` | Optional. The farthest they'll go, in a straight line |

| A rule | Default |
|-|-|
| `clerks_per_desk`, `desks_per_supervisor` | 2 and 4 |
| `check_in_seconds`, `interpreting_seconds` | 60 and 300 for each voter |
| `booth_seconds`, `contest_seconds` | 60, plus 15 for each contest |
| `desk_m2`, `booth_m2` | 6 and 3 |
| `target_wait_seconds` | 0. No more extras go to a group of voters once its worst wait is within this |

## The library

`polling.allocate` takes an `Election` (src/election.stet) and returns a `Plan` (src/plan.stet). It
does no input or output. From another module in src/:

```stet
import ./election { Election }
import ./polling

pub fn closed_precincts(election: Election) -> List<Text> {
  plan = polling.allocate(election)
  plan.assignments.filter(given => given.waits is none).map(given => "{given.precinct}")
}
```

`polling.choose_training(election, seats)` makes the same choice as `--seats`, and returns a `Seating`
(src/plan.stet).

`waits.estimate` gives the waits for a setup that you want to try by hand. For an open precinct's own
stations, they're exactly its waits in the plan.

```stet
import ./election { Precinct, Rules }
import ./waits { InterpreterCount, Stations, Waits }

// For Riverton's Downtown, `worst` is 1,598 seconds, and `interpreters` is [89, 194].
pub fn try_by_hand(downtown: Precinct, rules: Rules) -> Waits {
  interpreters: List<InterpreterCount> = [
    InterpreterCount { language: "Spanish", count: 3 },
    InterpreterCount { language: "Korean", count: 1 },
  ]
  waits.estimate(downtown, Stations { desks: 4, booths: 31, interpreters }, rules)
}
```

Name the languages in any order. Case and surrounding space don't matter, and one that you leave out has
no interpreter. The waits for them come in byte order, as in a plan, so here Korean's is first. It
fails with a `waits.BadLanguage`, which names the language, if one is given twice or the precinct
doesn't list it. It panics without a desk and a booth, or if the precinct itself lists a language twice
or has more voters for one than arrive.

The library and its command are one project, so another project can't `stet add` it.

## How it decides

Each stage is finished everywhere before the next begins.

1. **Opening.** Each precinct gets one staffed desk and one booth, or nothing. The most voters go first.
2. **First interpreters.** Each language with expected voters gets one, first where the most need it.
3. **Other minimums.** Required desks and booths go one at a time to the worst wait.
4. **Idle interpreters.** Each listed language that no voter is expected to need gets one. They go by
   the precinct's id, however busy it is, and then by the language, both in byte order.
5. **Extras.** The group with the worst wait, at any precinct, gets the desk, booth, interpreter or
   combination that takes the most off that wait for each one added. If that would save less than a
   fiftieth of its wait, the group ranks as if its wait were fifty times the saving. An extra that
   shortens no group's wait stays spare.

**A costly desk** waits for booths. A precinct's next desk is costly if it fits, but would lengthen
some group's worst wait by over 300 seconds more than the most that it shortens any group's. That
compares the precinct with and without the desk, each time with its present interpreters and as many
booths as the rest of the room would hold, whatever the supply. While one more booth alone would
shorten a wait there that's above the target, the precinct asks for no extra that includes such a desk.
That ends once it's refused a booth alone, so even a costly desk isn't left spare where it would help.
Minimums don't wait.

**The reserve** is held back after the minimums and before the extras. So it's kept even where it
would shorten a wait, and such a precinct is "Short of" desks or booths. Training lines and seats don't
count on it for that either. But **it never costs a precinct a minimum:** if the minimums leave less
than you asked for, all that's left is held back, and the plan shows that smaller figure.

**Groups:** a precinct has one for each language that has an interpreter there, and one for everyone
else. Each has its own worst wait, through all the lines that its voters stand in, and a group with
no voters has none. The report's "Worst" is the longest of them.

**The tie-break:** at every stage, a tie goes to the precinct whose id comes first in byte order, so
"10" comes before "9", and "Z" before "a". An office that wants a lottery can put the drawn number at
the front of each id.

Workers are moved between jobs whenever that lets another job be filled.

A wait is the expected time in line of a voter who arrives at the worst moment, through check-in and
then for a booth and any interpreter. src/waits.stet describes the model.

## How it fills training seats

A course takes one seat, and gives one worker one skill that they lack and haven't declined. It never
gives a language. Of two plans, the first difference in this order says which is better:

1. Fewer voters at closed precincts, and then fewer closed precincts.
2. Fewer voters at open precincts whose language has no interpreter there.
3. Fewer required desks and booths missing at open precincts, added together.
4. Fewer idle interpreters missing at open precincts.
5. A smaller sum of the squares of every group's worst wait. Each is in whole minutes, rounded down,
   or 0 if it's within the target before it's rounded. Equal sums tie.

So a better plan can have a longer worst wait, if it opens a precinct, meets a minimum or takes enough
off other waits.

It begins with no courses, and takes steps until none qualifies.

- A step adds any one course, or all those of one training line in the plan so far. It must give a
  better plan.
- Then any chosen course is withdrawn if the plan would be no worse without it. The last in sorted
  order is tried first, starting over after each withdrawal. The step qualifies if the rest fit the seats.
- It takes the qualifying step whose plan, before withdrawals, is best. A tie goes to the step with
  fewer courses, and then to the one whose sorted courses come first. Courses sort by the worker's id
  and then by the skill, in byte order.

Each step plans the whole election again for every course, so twice the county takes about six times
as long, and one with thousands of precincts is out of reach. These times were measured on four cores,
for `short_staffed` in test/helpers/county.sh, where half the workers have no skills.

| Precincts | Workers | 1 seat | 10 seats |
|-:|-:|-:|-:|
| 40 | 320 | 0.6 s | 3 s |
| 80 | 640 | 3 s | 19 s |
| 160 | 1,280 | 20 s | 110 s |
| 320 | 2,560 | 2 minutes | 10 minutes |

With 40 precincts and 320 workers, the slowest of some 30 other towns took 24 s for ten seats. It has a
24-hour day and five languages at every precinct. On one core, expect three times as long.

## What's proved, checked and tested

A rule that's **proved** holds for every input, though that says nothing of a call that crashes or never
ends. One that's **checked** is verified on every call, and the program stops with no plan if it's
broken. One that's **tested** has only been tried on examples. A station is a desk, a booth or an
interpreter.

### Proved of the library's calls

| What's proved | What's only tested |
|-|-|
| `allocate` refuses an election if it repeats an id or a precinct's language, if more voters need an interpreter than arrive, or if its reserve has more desks or booths than it does. It refuses no others. | That `--seats` refuses no others is tested. So are the messages, and reading the JSON, which also refuses a number that's out of range. |
| In making a plan, none of the five stages begins until the one before it has ended. | The order within a stage is tested. |
| No more courses are listed than there are seats. The plans before and after are exactly what `allocate` gives without and with those courses. | Adding the skills to the workers is tested, and so is printing the plans. |
| `waits.estimate` refuses a language that's given twice or isn't listed, and nothing else. | Which language it names is tested, and so are its waits. |

### Proved of the planner's parts

Each of these is about one part, and **not about the finished plan.** That the planner gives each part
the right facts and acts on its answer is only tested, or checked as below. So are the trial plans by
which seats are chosen.

- **Counting equipment.** No more desks or booths are given out than there are, none is lost, and no
  room is overfilled. What has been held back is never given out. Equipment is only refused if it isn't
  there, is in reserve or wouldn't fit.
- **Who can do a job.** A worker counts as able exactly when they have the job's skill and any language
  that it needs, and it's within their travel limit. Matching workers to jobs is only tested.
- **Who can be trained.** A worker who lacks a skill and declines it never counts as able to learn it.
  Declining a skill that they already have doesn't rule them out.
- **Staffing a desk.** A new desk calls for its clerks, and for a supervisor whenever one is due. No
  station opens unless the latest hiring at its precinct succeeded.
- **Asking for minimums.** Before the extras, a precinct asks only to open or for a station that it's
  short of. Each request is as urgent as its stage says, by its voters or by the estimated worst wait.
  Idle interpreters are asked for no earlier than stage 4, where they rank equally and nothing else is
  asked for. The order of a precinct's languages is only tested.
- **Asking for extras.** An extra is only asked for if, by the estimate, it shortens the wait of a group
  that's above the target. That every such extra is asked for is only tested. So are the estimate, who's
  in each group, and **that the worst wait goes first.**
- **Putting off a costly desk.** If a precinct wants a booth alone, each extra with a costly desk is
  sorted after that one, and none is dropped. Which desks are costly is only tested.
- **Breaking ties.** Precincts are sorted by id. Of two requests, the more urgent goes first, or else the
  one from the earlier precinct.

### Checked on every call

Each plan goes through an audit that shares no function with the planner. That the planner always passes
is only tested. The audit doesn't judge waits, training or fairness, so a plan that closed every precinct
and said so would pass.

It's proved that a plan can't pass without keeping these five rules (src/promises.stet).
- Every worker is listed exactly once, in a job that they're qualified for and can reach, or as spare.
- Every precinct is listed once. Its desks and booths fit its room, and with those in reserve and
  those that are spare, they all add up to the supply.
- What's held back is the reserve that was asked for. It's only less if none of that kind is spare and
  no precinct has more than its minimum. No unmet minimum is put down to desks or booths while one of
  that kind is in reserve.
- Each precinct has exactly the clerks and supervisors that its desks need.
- A closed precinct holds no workers or equipment, and an open one has a desk and a booth.

These are checked too, but with no such proof.
- A precinct has interpreters only for the languages that it lists.
- The shortfalls are exactly the minimums that aren't met, and none is unsettled when the first extra
  is handed out.

The list of trainees has an audit of its own (src/seat_audit.stet), which an empty list always passes.
- Nobody is listed twice, or for a skill that they have or declined. It's proved that a list can't pass
  without keeping this.
- The plan is better than with no training, and worse without any one course. The audit plans again in
  full, but it compares plans with the same code as the search. That comparison is only tested.

### Only tested

Most of these tests draw random towns of up to seven precincts.

**Who gets what**
- Every precinct gets the same stations as in a slow model of the rules above (src/tests/model.tests).
  That has its own way of matching workers to jobs, but uses the program's estimate of waits.
- A minimum is only reported if it can't be met without undoing another, and the reason that's given
  is true.
- No single spare station could still shorten any group's wait that's above the target.
- Listing a language that nobody needs changes no other unmet minimum, at any precinct. No missing desk
  could be staffed by releasing the idle interpreters.
- In a small room with booths to spare and no target, one more desk never costs a group over five
  minutes more than it saves another.
- The order of the input changes nothing. Identical precincts differ only if the second id couldn't
  have what the first has, even in exchange for its own.
- A reserve changes no unmet minimum. If the other equipment covers the minimums, the plan is otherwise
  exactly that of an election that owns nothing more, with the same training lines.

**Training**
- Each training line would have let a refused request through, with exactly the wait that it promises
  once the plan's booths are added. That includes lines for several languages.
- No minimum that training could have met is left out. Nor is any one desk or interpreter that it could
  add to the finished plan to cut a worst wait that's above the target.
- No line takes more training than another for no more gain.
- Declining courses changes nobody's job, and declining a skill that the worker has changes nothing.
- The seats go to exactly the courses that a slow model of the steps above gives, with its own way of
  comparing plans (src/tests/seats_model.tests). The order of the input doesn't change who is trained.
- Given enough seats, equal precincts that are short of clerks aren't left an hour worse than they could be.

**The waits**
- They agree to the second with a plain version of the same model, and with the formula for a steady
  line at one station.
- On a hundred varied precincts, each is between two thirds and twice the wait in a voter-by-voter
  simulation, give or take a minute. The worst wait is typically 15% too long. One sample precinct is
  within two minutes and a tenth, but about one in six isn't.
- They run longest where many stations barely keep up, and shortest for voters who wait for both a booth
  and an interpreter.
- `waits.estimate` gives each open precinct's waits in the plan, with the languages in any order.

**The report**
- Its text is tested on a few fixed towns, including the first election above. Its warning about
  training lines is tested on random ones.

**Speed**
- test/county.sh plans counties of 5,000 precincts and up to 30,000 workers, in which the workers run
  out in several ways.
- test/training_time.sh checks that finding whom to train makes such a plan take at most ten times as
  long as if everyone declined, with the same staff and stations.
- test/seats.sh checks that ten seats for 40 precincts and 320 workers take under a minute.
- The scripts in slow/ time some 45 more counties, and are run by hand.
