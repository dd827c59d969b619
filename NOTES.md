# Notes

## Open questions
SPEC.md is a brief, so these were decided here. The owner may want other answers.

- **What is a precinct's required minimum?** One desk, one booth and one interpreter for each
  language that it lists. A precinct can ask for more desks and booths, as local law may.
- **What is a desk's required staff?** Two clerks, and a supervisor for every four desks or part of
  four. The office can change both numbers. Nobody does two jobs, so a supervisor who speaks Spanish
  doesn't also count as the Spanish interpreter.
- **Who goes without when the minimums can't all be met?** Opening a precinct comes first, then
  first interpreters, then the other minimums. A voter with no desk or no interpreter has no wait to
  compare, so those two go first where they serve the most voters. That can open one large precinct
  with people who could have opened two small ones.
- **What is the tie-break?** The precinct whose id comes first in byte order. An office that wants a
  lottery can put the drawn number at the front of each id.
- **Does the worst wait always win?** Not for an extra that would barely help. Otherwise a precinct
  that's stuck for hours at check-in would take every booth to save a few seconds.

## Rules that must always hold
1. Nobody is given two jobs, and no desk or booth is promised to two precincts.
2. No desk opens without its clerks and a supervisor.
3. Nobody is given a job that they aren't trained for or can't travel to, and no room is overfilled.
4. No extra is handed out until every minimum is met or reported as impossible, and a minimum is
   only called impossible if no rearranging of the workers could meet it without undoing another.
5. Extras go to the worst wait that they can relieve, and never where they wouldn't shorten it.
6. Precincts with identical needs are separated only by the published tie-break, never by the order
   of the input.

## Other rules that a user would notice
- A precinct that can't open gets nothing at all, and each of its minimums is reported with the reason
  that it couldn't open.
- A precinct opens even if it has no interpreter for a language. Its waits then leave out the line
  for that interpreter, and the report marks it "missing".
- A listed language gets an interpreter even if no voter is expected to need one.
- A job goes to the nearest free worker, and then to the first id. A later move may send someone
  farther, but never beyond their limit.
- Training is suggested where a request was refused though the room, the equipment and the people
  were there. Those people may since have been given less urgent jobs, or used for other suggestions.
  A suggestion doesn't always name the fewest people, and never has anyone learn a language.
- Ids and languages that differ only in case or surrounding space count as the same, so two such ids
  are refused.
- An election is one day of up to 24 hours, and the lines are served to the end after it closes.
  Hourly arrivals, contests, areas, minimums and the rules' times and ratios go up to 65,535.
