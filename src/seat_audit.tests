import ./election { Worker }
import ./polling { allocate }
import ./roles { Role }
import ./samples { crew, election_of, precinct, worker }

// Elm needs only a supervisor to open, and there's no second desk.
fn fault_in(listed: [(Str, Role)]) -> Fault? {
  cy = Worker { ..worker("cy", []), declines: [:supervisor] }
  workers = crew(0, 2) + [worker("ann", []), worker("bo", []), cy]
  election = election_of([precinct("Elm", 10)], workers, desks: 1).sorted()
  seats = listed.map(((id, role)) => Seat { worker: id, role, precinct: "Elm" })
  fault(election, Seating {
    courses: seats,
    before: allocate(election),
    after: allocate(election.with_new_skills(seats.map(seat => seat.new_skill()))),
  })
}

test fault_in {
  []                                      => none
  [("ann", :supervisor)]                  => none
  [("ann", :supervisor), ("ann", :clerk)] => :listed_twice
  [("cy", :supervisor)]                   => :course_not_allowed
  [("c0", :clerk)]                        => :course_not_allowed
  [("ann", :clerk)]                       => :no_better
  [("ann", :supervisor), ("bo", :clerk)]  => :seat_wasted
  [("ann", :clerk), ("bo", :supervisor)]  => :seat_wasted
}
