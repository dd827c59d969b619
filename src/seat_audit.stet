// Checks a finished list of trainees. It plans again in full for each question, so it relies on
// none of the search's shortcuts. It does share the search's way of scoring a plan.
import ./election { Election }
import ./plan { Seat, Seating }
import ./planner
import ./promises
import ./score { Score }

pub type Fault = listed_twice | course_not_allowed | no_better | seat_wasted

// Returns the first rule that the list breaks, if any. The election has to be valid and sorted.
pub fn fault(election: Election, seating: Seating) -> Fault? {
  claim if result is none { promises.are_allowed(election, seating.courses) }

  seats = seating.courses
  if Set.of(seats.map(seat => seat.worker)).size != seats.size { return :listed_twice }
  if not seats.all(seat => is_allowed(election, seat)) { return :course_not_allowed }
  if seats.is_empty() { return none }
  with_all = score.of(election, seating.after)
  if score.of(election, seating.before) <= with_all { return :no_better }
  for left_out in seats {
    if score_with(election, seats.filter(seat => seat != left_out)) <= with_all {
      return :seat_wasted
    }
  }

  none
}

fn is_allowed(election: Election, seat: Seat) -> Bool {
  skill = seat.role.skill()
  election.workers.any(worker => {
    worker.id == seat.worker and not worker.skills.has(skill) and not worker.declines.has(skill)
  })
}

fn score_with(election: Election, seats: [Seat]) -> Score {
  trained = election.with_new_skills(seats.map(seat => seat.new_skill()))
  score.of(election, planner.run(trained))
}
