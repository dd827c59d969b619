# Polling Place Resources

Shares poll workers, check-in desks and voting booths among precincts by their worst expected wait.
It meets each precinct's minimums, hands out what's left where it shortens the worst wait, and
reports the assignments, the waits and where more training would help. Given a number of training
seats, it chooses whom to train.

## The command

    stet build
    tmp/main examples/riverton.json            # a report
    tmp/main --json examples/riverton.json     # the same plan as JSON, with waits in seconds, by hour
    tmp/main --seats 8 examples/riverton.json  # whom to train, and the plan once they're trained

The report begins like this, and then lists each precinct's staff and what's spare.

    Longest expected waits, in minutes
    Precinct  Desks  Booths  Check-in  Voting  Interpreter  Worst  Short of
    Campus        3      13       6.0     5.1      missing   11.0  Korean interpreters, booths, clerks
    Downtown      4      31      23.4     1.0          3.2   26.6  supervisors, Spanish interpreters, Korean interpreters, booths
    Harbor        2      12      12.3    11.7         36.5   44.4  Spanish interpreters, floor space
    Hillside      2       4       0.5     3.4            -    3.9
    Quarry        1       2       0.5     1.7            -    2.2

    Minimums that can't be met
      Campus lacks 1 Korean interpreter: not enough Korean interpreters

    Training that would help (each line stands alone)
      These aren't promises: a new plan may differ. Use --seats to choose whom to train.
      Campus: train jin as Korean interpreter, toward a minimum
      Harbor: train gil as Spanish interpreter, to cut its worst wait to 22.7 minutes
      Downtown: train gil as Spanish interpreter, to cut its worst wait to 24.9 minutes

If the election has a `reserve`, the Spare section says what's held back. The JSON and the library's
plan then have the same figures as `reserve`.

    Spare
      2 desks and 4 booths
      in reserve: 1 desk and 5 booths

With `--seats N`, for a whole number from 0 to 65,535, it begins like this. Then comes the report for
the election with those skills added. The worst wait is `-` if no precinct is open.

    Training seats: 2 of 8 used
      bea as Spanish interpreter, at Harbor
      jin as Korean interpreter, at Campus
      Closed precincts: 0 before, 0 after
      Unmet minimums: 1 before, 0 after
      Worst wait in minutes: 44.4 before, 26.6 after

With `--json` too, it prints one object with `courses` and the whole plans `before` and `after`. A
course is `{"worker":"jin","role":{"interpreter":"Korean"},"precinct":"Campus"}`.

With no file it reads standard input. It exits with 0 when it prints a plan, even one with
shortfalls, with 2 for bad input, and with 3 if the output was lost.

## The library

`polling.allocate` takes an `Election` (src/election.stet) and returns a `Plan` (src/plan.stet). It
does no input or output. From another module in src/:

```stet
import ./election { Election }
import ./polling

pub fn closed_precincts(election: Election) -> List<Text> {
  plan = polling.allocate(election)
  plan.assignments.filter(given => given.waits is none).map(given => "{given.precinct}")
}
```

`polling.choose_training(election, seats)` makes the same choice as `--seats`, and returns a `Seating`
(src/plan.stet).

`waits.estimate` gives the waits for a setup that you want to try by hand. For an open precinct's own
stations, they're exactly its waits in the plan.

```stet
import ./election { Precinct, Rules }
import ./waits { InterpreterCount, Stations, Waits }

// For Riverton's Downtown, `worst` is 1,598 seconds, and `interpreters` is [89, 194].
pub fn try_by_hand(downtown: Precinct, rules: Rules) -> Waits {
  interpreters: List<InterpreterCount> = [
    InterpreterCount { language: "Spanish", count: 3 },
    InterpreterCount { language: "Korean", count: 1 },
  ]
  waits.estimate(downtown, Stations { desks: 4, booths: 31, interpreters }, rules)
}
```

Name the languages in any order. Case and surrounding space don't matter, and one that you leave out has
no interpreter. The waits for them come in byte order, as in a plan, so here Korean's is first. It
fails with a `waits.BadLanguage`, which names the language, if one is given twice or the precinct
doesn't list it. It panics without a desk and a booth, or if the precinct itself lists a language twice
or has more voters for one than arrive.

The library and its command are one project, so another project can't `stet add` it.

## The input

An election has `desks`, `booths`, `precincts`, `workers` and, if you like, `rules` and a `reserve`.
Every number is whole, and an unknown field is refused.

A `reserve`, such as `{"desks": 2, "booths": 4}`, is kept at the warehouse for breakdowns. Each is 0
if it's left out. It comes out of the election's `desks` and `booths`, and is refused if it's more.

| A precinct | |
|-|-|
| `id`, `place` | Its name, and `{"x", "y"}` in metres on any flat map, such as UTM |
| `arrivals` | The voters expected in each hour of the day |
| `contests`, `room_m2` | The length of its ballot, and its usable floor space |
| `languages` | Optional. Each has a `language`, and how many of the day's `voters` need an interpreter for it |
| `min_desks`, `min_booths` | Optional. Both are 1 unless you say more |

| A worker | |
|-|-|
| `id`, `home` | Their name, and a place on the same map |
| `skills` | Any of `clerk`, `supervisor` and `interpreter` |
| `speaks` | Optional. An interpreter needs both the skill and the language |
| `declines` | Optional. Skills that they won't be trained in. One that they already have is still used |
| `max_travel_m` | Optional. The farthest they'll go, in a straight line |

| A rule | Default |
|-|-|
| `clerks_per_desk`, `desks_per_supervisor` | 2 and 4 |
| `check_in_seconds`, `interpreting_seconds` | 60 and 300 for each voter |
| `booth_seconds`, `contest_seconds` | 60, plus 15 for each contest |
| `desk_m2`, `booth_m2` | 6 and 3 |
| `target_wait_seconds` | 0. No more extras go to a group of voters once its worst wait is within this |

The defaults are placeholders. Replace them with your office's own measurements.

## How it decides

Each stage is finished everywhere before the next begins.

1. **Opening.** Each precinct gets one staffed desk and one booth, or nothing. The most voters go first.
2. **First interpreters.** One for each language with expected voters, first where the most need it.
3. **Other minimums,** one desk or booth at a time, to the worst wait.
4. **Idle interpreters.** One for each listed language that no voter is expected to need. They go by
   the precinct's id, however busy it is, and then by the language, both in byte order.
5. **Extras.** The group with the worst wait, at any precinct, gets the desk, booth, interpreter or
   combination that takes the most off that wait for each one added. If that would save less than a
   fiftieth of its wait, the group ranks as if its wait were fifty times the saving. An extra that
   shortens no group's wait stays spare.

**A costly desk** waits for booths. A precinct's next desk is costly if it fits, but would lengthen
some group's worst wait by over 300 seconds more than the most that it shortens any group's. That
compares the precinct with and without the desk, each time with its present interpreters and as many
booths as the rest of the room would hold, whatever the supply. While one more booth alone would
shorten a wait there that's above the target, the precinct asks for no extra that includes such a desk.
That ends once it's refused a booth, so even a costly desk isn't left spare where it would help.
Minimums don't wait.

**The reserve** is held back after the minimums and before the extras. So it's kept even where it
would shorten a wait, and such a precinct is "Short of" desks or booths. Training lines and seats don't
count on it for that either. But **it never costs a precinct a minimum:** if the minimums leave less
than you asked for, all that's left is held back, and the plan shows that smaller figure.

**Groups:** a precinct has one for each language that has an interpreter there, and one for everyone
else. Each has its own worst wait, through all the lines that its voters stand in, and a group with
no voters has none. The report's "Worst" is the longest of them.

**The tie-break:** at every stage, a tie goes to the precinct whose id comes first in byte order, so
"10" comes before "9", and "Z" before "a".

Workers are moved between jobs whenever that lets another job be filled. Desks and booths are never
taken back, so the plan isn't always the best possible: a full room may hold a desk where two booths
would have done better, and one more supervisor can draw people to a desk who'd have been more use as
interpreters.

A wait is the expected time in line of a voter who arrives at the worst moment, through check-in and
then for a booth and any interpreter. src/waits.stet describes the model.

A training line says what the trainees could do at that precinct. If you train them and plan again,
they go to the most urgent request that they can fill, which may be somewhere else. So the report's
training section always begins by saying that its lines aren't promises. The JSON has just the lines.

## How it fills training seats

A course takes one seat, and gives one worker one skill that they lack and haven't declined. It never
gives a language. Of two plans, the first difference in this order says which is better:

1. Fewer voters at closed precincts, and then fewer closed precincts.
2. Fewer voters at open precincts whose language has no interpreter there.
3. Fewer required desks and booths missing at open precincts, added together.
4. Fewer idle interpreters missing at open precincts.
5. A smaller sum of the squares of every group's worst wait. Each is in whole minutes, rounded down,
   or 0 if it's within the target. Equal sums tie.

So a better plan can have a longer worst wait, if it opens a precinct, meets a minimum or takes enough
off other waits.

It begins with no courses, and takes steps until none qualifies.

- A step adds any one course, or all those of one training line in the plan so far. It must give a
  better plan.
- Then any chosen course is withdrawn if the plan would be no worse without it. The last in sorted
  order is tried first, starting over after each withdrawal. The step qualifies if the rest fit the seats.
- It takes the qualifying step whose plan, before withdrawals, is best. A tie goes to the step with
  fewer courses, and then to the one whose sorted courses come first. Courses sort by the worker's id
  and then by the skill, in byte order.

Seats may stay unused, and **the list isn't always the best possible.** For example, two courses that
only help together are missed unless a training line names both.

Each step plans the whole election again for every course, so twice the county takes about six times
as long, and one with thousands of precincts is out of reach. These times were measured on four cores,
for `short_staffed` in test/helpers/county.sh, where half the workers have no skills.

| Precincts | Workers | 1 seat | 10 seats |
|-:|-:|-:|-:|
| 40 | 320 | 0.6 s | 3 s |
| 80 | 640 | 3 s | 19 s |
| 160 | 1,280 | 20 s | 110 s |
| 320 | 2,560 | 2 minutes | 10 minutes |

With 40 precincts and 320 workers, the slowest of some 30 other towns took 24 s for ten seats. It has a
24-hour day and five languages at every precinct. On one core, expect three times as long.

## What's proved, checked and tested

**Proved.** These say nothing of a call that crashes or never ends.
- `allocate` refuses an election if it repeats an id or a precinct's language, if more voters need an
  interpreter than arrive, or if its reserve has more desks or booths than it does, and for no other
  reason. That `--seats` refuses no others is only tested. So are the messages, and reading the JSON,
  which also refuses a number that's out of range.
- No more courses are listed than there are seats. The plans before and after are exactly what
  `allocate` gives without and with the listed courses. Adding those skills to the workers, and printing
  the plans, are only tested.
- `waits.estimate` refuses a language that's given twice or isn't listed, and nothing else. Which one it
  names, and the waits that it gives, are only tested.
- In making a plan, none of the five stages begins until the one before it has ended.

The other proofs are each about one part of the planner, and **not about the finished plan.** That the
planner gives each part the right facts and acts on its answer is only tested, or checked on every call
as listed below. So are the trial plans by which seats are chosen. A station is a desk, a booth or an
interpreter.
- **Counting equipment.** No more desks or booths are given out than there are, none is lost, and no
  room is overfilled. What has been held back is never given out. Equipment is only refused if it isn't
  there, is in reserve or wouldn't fit.
- **Who can do a job.** A worker counts as able to do a job exactly when they have its skill and any
  language that it needs, and it's within their travel limit. Matching workers to jobs is only tested.
- **Who can be trained.** A worker who lacks a skill and declines it never counts as able to learn it.
  Declining a skill that they already have doesn't rule them out.
- **Staffing a desk.** A new desk calls for its clerks, and for a supervisor whenever one is due. No
  station opens unless the latest hiring at its precinct succeeded.
- **Asking for minimums.** Before the extras, a precinct asks only to open or for a station that it's
  short of. Opening ranks by its voters, a first interpreter by the voters who need one, and another
  minimum by its estimated worst wait. Interpreters whom no voter needs are asked for no earlier than
  stage 4, where they rank equally and nothing else is asked for. The order of a precinct's languages is
  only tested.
- **Asking for extras.** An extra is only asked for if, by the estimate, it shortens the wait of a group
  that's above the target. That every such extra is asked for is only tested. So are the estimate, who's
  in each group, and **that the worst wait goes first.**
- **Putting off a costly desk.** If a precinct wants a booth alone, each request for a costly desk comes
  after that one, and no request is dropped. Which desks are costly is only tested.
- **Breaking ties.** Precincts are sorted by id. Of two requests, the more urgent goes first, or else the
  one from the earlier precinct.

**Checked on every call.** If one of these were broken, the program would stop with no plan. The
audit shares no function with the planner. For the first five, it's proved that a plan can't pass it
without keeping them (src/promises.stet). That the planner always passes is only tested. The audit
doesn't judge waits, training or fairness, so a plan that closed every precinct and said so would pass.
- Every worker is listed exactly once, in a job that they're qualified for and can reach, or as spare.
- Every precinct is listed once. Its desks and booths fit its room, and with those in reserve and
  those that are spare, they all add up to the supply.
- What's held back is the reserve that was asked for. It's only less if none of that kind is spare and
  no precinct has more than its minimum. No unmet minimum is put down to desks or booths while one of
  that kind is in reserve.
- Each precinct has exactly the clerks and supervisors that its desks need.
- A closed precinct holds no workers or equipment, and an open one has a desk and a booth.
- A precinct has interpreters only for the languages that it lists.
- The shortfalls are exactly the minimums that aren't met, and none is unsettled when the first extra
  is handed out.

The list of trainees has an audit of its own (src/seat_audit.stet), which an empty list always passes.
- Nobody is listed twice, or for a skill that they have or declined. It's proved that a list can't pass
  without keeping this.
- The plan is better than with no training, and worse without any one course. The audit plans again in
  full, but it compares plans with the same code as the search. That comparison is only tested.

**Only tested,** mostly on random towns of up to seven precincts. The slow model in
src/tests/model.tests plans a town from nothing, with a separate matching algorithm. It uses the
program's own estimate of waits.
- The minimums are met in the published order, and extras go to the worst wait of any group that they
  can shorten, apart from a costly desk. Every precinct gets the same stations as in the model.
- In a small room with booths to spare and no target, one more desk never costs a group over five
  minutes more than it saves another.
- Listing a language that nobody needs changes no other unmet minimum, at any precinct. No missing desk
  could be staffed by releasing the idle interpreters.
- A minimum is only reported if it can't be met without undoing another, and the reason that's given
  is true. No single spare station could still shorten any group's wait that's above the target.
- The order of the input changes nothing. Identical precincts differ only if the second id couldn't
  have what the first has, even in exchange for its own.
- Each training line would have let a refused request through, with exactly the wait that it promises
  once the plan's booths are added. That includes lines for several languages. No minimum that training
  could have met is left out, nor any one desk or interpreter that it could add to the finished plan to
  cut a worst wait that's above the target. No line takes more training than another for no more gain.
- A reserve changes no unmet minimum. If the other equipment covers the minimums, the plan is otherwise
  exactly that of an election that owns nothing more, with the same training lines.
- Declining courses changes nobody's job, and declining a skill that the worker has changes nothing.
- The seats go to exactly the courses that the steps above give, by a slow model with its own way of
  comparing plans (src/tests/seats_model.tests). The order of the input doesn't change who is trained.
  Given enough seats, equal precincts that are short of clerks aren't left an hour worse than they could be.
  test/seats.sh checks that ten seats for 40 precincts and 320 workers take under a minute.
- The waits, which haven't been compared with a real election. They agree to the second with a plain
  version of the same model, and with the formula for a steady line at one station.
- `waits.estimate` gives each open precinct's waits in the plan, with the languages in any order.
- How near the waits are to a voter-by-voter simulation. On a hundred varied precincts, each is between
  two thirds and twice the simulated wait, give or take a minute, and the worst wait is typically 15%
  too long. They run longest where many stations barely keep up, and shortest for voters who wait for
  both a booth and an interpreter. One sample precinct is within two minutes and a tenth, but about one
  in six isn't.
- The report's text, on a few fixed towns, and its warning about training lines, on random ones.
- A county with 5,000 precincts and 30,000 workers, which takes a few seconds. With five languages at
  every precinct and short travel limits it takes about 13, or 5 if everyone declines all training.
  test/training_time.sh checks that it's at most ten times as long, with the same staff and stations. The
  scripts in slow/ time some 45 more such counties, and are run by hand.
