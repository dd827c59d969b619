# Notes

## Open questions
1. Does a costly desk stop waiting when its precinct is refused a booth together with another station?
   The ticket says that the wait ends "once it's refused a booth". Here only a booth alone counts, as a
   minimum or as an extra, since that's what the desk is waiting for.

## Rules that must always hold
1. Nobody is given two jobs, and no desk or booth is promised to two precincts. So a supervisor who
   speaks Spanish doesn't also count as the Spanish interpreter. Every desk and booth is counted exactly
   once: at a precinct, in reserve or as spare.
2. No desk opens without its staff: two clerks, and a supervisor for every four desks or part of four.
   The office can change both numbers. No precinct holds more clerks or supervisors than that.
3. Nobody is given a job that they aren't trained for or can't travel to, and no room is overfilled.
4. No extra is handed out until every minimum is met or reported as impossible, and a minimum is
   only called impossible if no rearranging of the workers could meet it without undoing another.
5. Extras go to the worst wait that they can shorten, of any group at any precinct, and never where
   they'd shorten no group's wait. There's a group for each language that has an interpreter at the
   precinct, and one for everyone else. A group with no voters has no wait. Apart from rule 6, the
   only exception is a costly desk, as README.md defines it. A precinct asks for no extra that includes
   one while a booth alone would shorten a wait there that's above the target, until it's refused a booth.
6. An extra that would save less than a fiftieth of a group's wait ranks as if that wait were fifty
   times the saving. Otherwise voters who are stuck for hours at check-in would take every booth to
   save a few seconds.
7. No desk, booth or interpreter stays spare if it could be placed, with its staff, where it shortens
   some group's wait that's above the target. That includes a costly desk.
8. Precincts with identical needs are separated only by the published tie-break, never by the order
   of the input. A tie goes to the id that comes first in byte order, so an office that wants a
   lottery can put the drawn number at the front of each id.
9. A precinct's minimum is one desk, one booth and one interpreter for each language that it lists,
   even if no voter is expected to need it. It can ask for more desks and booths, as local law may.
10. When the minimums can't all be met, opening a precinct comes first, then first interpreters for
    languages with expected voters, then the other minimums. A voter with no desk or no interpreter has
    no wait to compare, so those two go first where they serve the most voters. Precincts open in that
    order even where another choice would open more: one with 1,000 voters can take the clerks of two
    with 990 each.
11. No required desk goes without staff for the sake of an interpreter whom no voter is expected to
    need. Those interpreters are the last minimums to be met anywhere, and still come before any extra.
    They go by the precinct's id and then by the language, in byte order.
12. Neither the training seats nor a training line names a course that the worker declined. A line
    looks for willing people instead. Declining a skill that the worker has changes nothing.
13. Adding exactly the skills that are listed for the seats, and planning again, gives exactly the plan
    shown. That's better than the plan with no training, unless the list is empty.
14. No seat is wasted: leaving out any one listed course gives a worse plan. Nobody is listed twice,
    and there are no more courses than seats. A course gives one skill, and never a language.
15. The order of the input never changes who is trained.
16. The reserve is never used just to shorten a wait, and neither a training line nor a seat counts on it
    for that. It isn't spare. Minimums come before the reserve, so less is held back than was asked for
    if they took the rest, and only then. The plan shows what's really held back.
17. The estimate for an open precinct's own stations is exactly its waits in the plan, whatever the order
    of its languages.

## Other rules that a user would notice
- A precinct that can't open gets nothing at all, and each of its minimums is reported with the reason
  that it couldn't open.
- A precinct opens even if it has no interpreter for a language. Its waits then leave out the line
  for that interpreter, those voters are grouped with everyone else, and the report marks it "missing".
- A precinct that's short of both its minimum desks and booths asks first for whichever has the longer
  line, or for a desk if they're equal. Of its languages that tie, the first in byte order goes first.
- Of a precinct's extras that are equally urgent and save as much for each station, the smaller goes
  first. After that it's the languages' groups before everyone else, and an interpreter before a desk
  before a booth.
- Once its precinct is refused a booth, a costly desk is as urgent as any other. But the staff for it
  may have gone elsewhere in the meantime.
- A job goes to the nearest free worker, and then to the first id. A later move may send someone
  farther, but never beyond their limit.
- An extra is never undone, so more training can make a plan worse. In examples/riverton.json, training
  hana as a supervisor puts three people at a fifth desk Downtown, whose worst wait goes from 27 to 41
  minutes for lack of an interpreter.
- A training line says what the trainees could do at that precinct, and promises nothing about a new
  plan. That may put them at another precinct, or to another language that they speak.
- Training is suggested where a request was refused though the room, the equipment and the people
  were there. Those people may since have been given less urgent jobs, or used for other suggestions.
  A suggestion needn't name the fewest people, and never has anyone learn a language. In a large
  county, it may name people far from its precinct, whose training would release others along the way.
- Finding whom to train makes a large county's plan take at most ten times as long as if everyone
  declined all training.
- Training for an extra is only suggested if it would cut the precinct's worst wait, which may take
  interpreters for several languages. A line is left out if another for that precinct promises as much,
  with training in the same roles or only some of them.
- A promised wait is for the desks and interpreters that the precinct had when it was refused, and as
  many of the plan's booths as would still fit. It can be below the target, where a new plan would
  stop. An extra that training could staff is asked for again whenever its precinct gets more staff.
- Of two plans, the better has fewer voters at closed precincts, and then fewer closed precincts. After
  that only open precincts count: fewer voters with no interpreter for their language, fewer required
  desks and booths missing, fewer idle interpreters missing, and last, a smaller sum of the squares of
  every group's worst wait. Each is in whole minutes, rounded down, or 0 within the target, and equal
  sums tie. A wait is compared with the target in seconds, before it's rounded down.
- Seats are filled in steps. A step adds one course, or those of one training line in the plan so far,
  and must give a better plan. Then each course that the plan is no worse without is withdrawn, the last
  in sorted order first, starting over each time. Of the steps that then fit the seats, the one whose plan
  was best before withdrawals is taken. A tie goes to fewer courses, and then to the first by worker's id
  and skill, in byte order. Seats may stay unused.
- A training line or a seat may count on the reserve to open a precinct or meet a minimum. So the plan
  after training may hold back less than the plan before.
- A reserve of more desks or booths than the election has is refused. If it's both, the message names
  the desks. A `reserve` of `null` is the same as none.
- A refusal gives one reason, which was true when the request was made: floor space, then desks, then
  booths, and then a role that more people were needed for. There may have been others too.
- "Short of" names whatever was refused to any group there, even one that doesn't have the worst wait.
- Ids and languages that differ only in case or surrounding space count as the same, so two such ids
  are refused.
- The estimate refuses a language that the precinct doesn't list even with a count of 0. If there's also
  one that's given twice, that's the one it names.
- An election is one day of up to 24 hours, and the lines are served to the end after it closes.
  Hourly arrivals, contests, areas, minimums and the rules' times and ratios go up to 65,535.
