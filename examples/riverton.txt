Longest expected waits, in minutes
Precinct  Desks  Booths  Check-in  Voting  Interpreter  Worst  Short of
Campus        3      13       6.0     5.1      missing   11.0  Korean interpreters, booths, clerks
Downtown      4      31      23.4     1.0          3.2   26.6  supervisors, Spanish interpreters, Korean interpreters, booths
Harbor        2      12      12.3    11.7         36.5   44.4  Spanish interpreters, floor space
Hillside      2       4       0.5     3.4            -    3.9
Quarry        1       2       0.5     1.7            -    2.2

Minimums that can't be met
  Campus lacks 1 Korean interpreter: not enough Korean interpreters

Training that would help (each line stands alone)
  These aren't promises: a new plan may differ. Use --seats to choose whom to train.
  Campus: train jin as Korean interpreter, toward a minimum
  Harbor: train gil as Spanish interpreter, to cut its worst wait to 22.7 minutes
  Downtown: train gil as Spanish interpreter, to cut its worst wait to 24.9 minutes

Staff
  Campus supervisors: ada
  Campus clerks: cal, hana, oli, quin, tess, zoe
  Downtown supervisors: ben
  Downtown clerks: eli, gil, gus, max, nia, uma, vic, wen
  Downtown Korean interpreters: cho
  Downtown Spanish interpreters: lea, pia, raul
  Harbor supervisors: dev
  Harbor clerks: abe, ed, xia, yan
  Harbor Spanish interpreters: sol
  Hillside supervisors: fay
  Hillside clerks: bea, flo, jin, kai
  Quarry supervisors: ida
  Quarry clerks: dot, hal

Spare
  2 desks and 0 booths

Ties go to the precinct whose id comes first in byte order.
