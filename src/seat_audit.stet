// Checks a finished list of trainees. It plans again in full for each question, so it relies on
// none of the search's shortcuts. It does share the search's way of scoring a plan.
import ./election { Election }
import ./plan { Seat, Seating }
import ./planner
import ./promises
import ./score { Score }
import ./seats { Enrollment, with_courses }

pub type Fault = listed_twice | course_not_allowed | no_better | seat_wasted

// Returns the first rule that the list breaks, if any. The election has to be valid and sorted.
pub fn fault(election: Election, seating: Seating) -> Fault? {
  claim if result is none { promises.are_allowed(election, seating.courses) }

  courses = seating.courses
  if Set.of(courses.map(seat => seat.worker)).size != courses.size { return :listed_twice }
  if not courses.all(seat => is_allowed(election, seat)) { return :course_not_allowed }
  if courses.is_empty() { return none }
  with_all = score.of(election, seating.after)
  if score.of(election, seating.before) <= with_all { return :no_better }
  for left_out in courses {
    if score_with(election, courses.filter(seat => seat != left_out)) <= with_all {
      return :seat_wasted
    }
  }

  none
}

fn is_allowed(election: Election, seat: Seat) -> Bool {
  skill = seat.role.skill()
  election.workers.any(worker => {
    worker.id == seat.worker and not worker.skills.has(skill) and not worker.declines.has(skill)
  })
}

fn score_with(election: Election, courses: [Seat]) -> Score {
  added = courses.map(seat => Enrollment { worker: seat.worker, skill: seat.role.skill() })
  score.of(election, planner.run(with_courses(election, added)))
}
