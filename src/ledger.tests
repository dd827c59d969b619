import ./election { Precinct }
import ./samples { election_of, precinct }

test "equipment that's granted to one precinct is gone for the others" {
  var ledger = Ledger(election_of([precinct("Elm", 10), precinct("Oak", 10)], [], 1, 2))
  ledger.grant(0, [:check_in, :voting])
  expect ledger.spare_desks == 0 and ledger.spare_booths == 1
  expect ledger.shortage(1, [:check_in]) == :desks
  expect ledger.shortage(1, [:voting]) is none
  expect ledger.shortage(1, [:voting, :voting]) == :booths
}

test "a room can be filled exactly, and no further" {
  var ledger = Ledger(election_of([Precinct { ..precinct("Elm", 10), room_m2: 12 }], []))
  ledger.grant(0, [:check_in, :voting])
  expect ledger.shortage(0, [:check_in]) == :room
  expect ledger.shortage(0, [:voting]) is none
}

test "what's held back isn't spare, and can't be granted" {
  var ledger = Ledger(election_of([precinct("Elm", 10)], [], 2, 5))
  ledger.hold_back(Reserve { desks: 2, booths: 4 })
  expect ledger.spare_desks == 0 and ledger.spare_booths == 1
  expect ledger.shortage(0, [:check_in]) == :desks
  expect ledger.shortage(0, [:voting]) is none
  expect ledger.shortage(0, [:voting, :voting]) == :booths
}

test "what's been granted can't be held back" {
  var ledger = Ledger(election_of([precinct("Elm", 10)], [], 2, 5))
  ledger.grant(0, [:check_in, :voting])
  ledger.hold_back(Reserve { desks: 2, booths: 3 })
  expect ledger.reserve == Reserve { desks: 1, booths: 3 }
  expect ledger.spare_desks == 0 and ledger.spare_booths == 1
}
