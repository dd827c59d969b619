# Notes

## Rules that must always hold
1. Nobody is given two jobs, so a supervisor who speaks Spanish doesn't also count as the Spanish
   interpreter. Every desk and booth is counted exactly once: at a precinct, in reserve or as spare.
2. No desk opens without its staff: two clerks, and a supervisor for every four desks or part of four.
   The office can change both numbers. No precinct holds more clerks or supervisors than that.
3. Nobody is given a job that they aren't trained for or can't travel to, and no room is overfilled.
4. A precinct's minimum is one desk, one booth and one interpreter for each language that it lists,
   even if no voter is expected to need it. It can ask for more desks and booths, as local law may.
   No extra is handed out until every minimum is met or reported as impossible, and a minimum is only
   called impossible if no rearranging of the workers could meet it without undoing another.
5. When the minimums can't all be met, opening a precinct comes first, and then first interpreters for
   languages with expected voters. Those two go first where they serve the most voters, even where
   another choice would open more precincts. Then come the other desks and booths. Interpreters whom
   no voter is expected to need come last, so no required desk goes without staff for their sake.
6. Extras go to the worst wait that they can shorten, of any group at any precinct, and never where
   they'd shorten no group's wait. README.md defines the groups. There are only two exceptions.
   - An extra that would save less than a fiftieth of a group's wait ranks as if that wait were fifty
     times the saving. Otherwise voters who are stuck for hours at check-in would take every booth to
     save a few seconds.
   - A precinct asks for no extra that includes a costly desk, as README.md defines it, while a booth
     alone would shorten a wait there that's above the target. Only a refused request for a booth alone
     ends that wait, whether it was for a minimum or an extra. A booth that's refused together with
     another station doesn't.
7. No desk, booth or interpreter stays spare if it could be placed, with its staff, where it shortens
   some group's wait that's above the target. That includes a costly desk.
8. The order of the input never changes the plan or who is trained. Precincts with identical needs are
   separated only by the published tie-break, which favors the id that comes first in byte order.
9. Minimums come before the reserve, so less is held back than was asked for if they took the rest, and
   only then. The plan shows what's really held back. The reserve isn't spare, and is never used just to
   shorten a wait. A training line or a seat may count on it only to open a precinct or meet a minimum.
10. A course gives one skill, and never a language. Neither the training seats nor a training line names
    a course that the worker declined. Declining a skill that the worker has changes nothing.
11. Adding exactly the skills that are listed for the seats, and planning again, gives exactly the plan
    shown. Unless the list is empty, that's better than the plan with no training, and leaving out any
    one course gives a worse plan. Nobody is listed twice, and there are no more courses than seats.
12. The estimate for an open precinct's own stations is exactly its waits in the plan, whatever the order
    of its languages.

## Other rules that a user would notice
Stations and jobs
- Each minimum of a precinct that can't open is reported with the reason that it couldn't open.
- A refusal gives one reason, which was true when the request was made: floor space, then desks, then
  booths, and then a role that more people were needed for. There may have been others too. "Short of"
  names whatever was refused to any group at the precinct, even one that doesn't have the worst wait.
- A precinct that's short of both its minimum desks and booths asks first for whichever has the longer
  line, or for a desk if they're equal. Of its languages that tie, the first in byte order goes first.
- Of a precinct's extras that are equally urgent and save as much for each station, the smaller goes
  first. After that it's the languages' groups before everyone else, and an interpreter before a desk
  before a booth.
- Once its wait ends, a costly desk is as urgent as any other. But the staff for it may have gone
  elsewhere in the meantime.
- A job goes to the nearest free worker, and then to the first id. A later move may send someone
  farther, but never beyond their limit.

Training lines
- Training is suggested where a request was refused though the room, the equipment and willing people
  were there. Those people may since have been given less urgent jobs, or used for other suggestions.
- Training for an extra is only suggested if it would cut the precinct's worst wait, which may take
  interpreters for several languages. A line is left out if another for that precinct promises as much,
  with training in the same roles or only some of them. An extra that training could staff is asked for
  again whenever its precinct gets more staff.
- A promised wait is for the desks and interpreters that the precinct had when it was refused, and as
  many of the plan's booths as would still fit. It can be below the target, where a new plan would stop.

The input
- Ids and languages that differ only in case or surrounding space count as the same, so two such ids
  are refused.
- If a reserve has both more desks and more booths than the election, the message names the desks. A
  `reserve` of `null` is the same as none.
- An election is one day of up to 24 hours, and the lines are served to the end after it closes.
  Hourly arrivals, contests, areas, minimums and the rules' times and ratios go up to 65,535.
- The estimate refuses a language that the precinct doesn't list even with a count of 0. If there's also
  one that's given twice, that's the one it names.
