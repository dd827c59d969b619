// Writes a plan for people to read.
import unicode
import ./plan { Assignment, Gain, Need, Obstacle, Plan, Seating }
import ./roles { Role }
import ./waits { Seconds }

const tie_break = "Ties go to the precinct whose id comes first in byte order."

const not_promises =
  "These aren't promises: a new plan may differ. Use --seats to choose whom to train."

pub fn text(plan: Plan) -> Text {
  sections = [
    "Longest expected waits, in minutes\n{summary(plan.assignments)}",
    section("Minimums that can't be met", shortfall_lines(plan)),
    section("Training that would help (each line stands alone)", training_lines(plan)),
    section("Staff", plan.assignments.flat_map(staff_lines)),
    section("Spare", spare_lines(plan)),
    "{tie_break}\n",
  ]
  sections.filter(part => not part.is_empty()).join("\n")
}

// Lists whom to train and what that changes, and then the plan once they're trained.
pub fn with_seats(seating: Seating, seat_count: u16) -> Text {
  var lines =
    seating.courses.map(seat => "{seat.worker} as {role_name(seat.role)}, at {seat.precinct}")
  lines.push(change("Closed precincts", seating, plan => "{closed_precincts(plan)}"))
  lines.push(change("Unmet minimums", seating, plan => "{plan.shortfalls.size}"))
  lines.push(change("Worst wait in minutes", seating, worst_wait))
  title = "Training seats: {seating.courses.size} of {seat_count} used"
  "{section(title, lines)}\n{text(seating.after)}"
}

fn change(label: Str, seating: Seating, figure: fn(Plan) -> Text) -> Text {
  "{label}: {figure(seating.before)} before, {figure(seating.after)} after"
}

fn closed_precincts(plan: Plan) -> Size { plan.assignments.count(given => given.waits is none) }

fn worst_wait(plan: Plan) -> Text {
  plan.assignments.filter_map(given => given.waits?.worst).max().map(minutes) else "-"
}

fn section(title: Str, lines: [Text]) -> Text {
  if lines.is_empty() { return "" }
  var out = "{title}\n"
  for line in lines { out.add("  {printable(line)}\n") }
  out
}

// Ids may have come from a public sign-up form, so they mustn't be able to fake a line.
fn printable(line: Str) -> Text {
  var safe = ""
  for char in line.chars {
    safe.push_char(if char.is_unsafe_to_print() or char is '\n' { '\u{fffd}' } else { char })
  }

  safe
}

const headings: List<Text> = [
  "Precinct", "Desks", "Booths", "Check-in", "Voting", "Interpreter", "Worst", "Short of",
]

fn summary(assignments: [Assignment]) -> Text {
  var rows: List<List<Text>> = [headings]
  for given in assignments {
    var row: List<Text> = [given.precinct, "{given.desks}", "{given.booths}"]
    row.append(wait_cells(given))
    row.push(given.held_back_by.map(obstacle_name).join(", "))
    rows.push(row)
  }

  unicode.format_table(rows, [:left, :right, :right, :right, :right, :right, :right])
}

fn wait_cells(given: Assignment) -> List<Text> {
  waits = given.waits else return ["-", "-", "-", "closed"]
  interpreter = if given.interpreters.any(team => team.workers.is_empty()) {
    "missing"
  } else {
    waits.interpreters.max().map(minutes) else "-"
  }

  [minutes(waits.check_in), minutes(waits.voting), interpreter, minutes(waits.worst)]
}

fn minutes(seconds: Seconds) -> Text { (F64(seconds) / 60.0).to_fixed(1) }

expect minutes(0) == "0.0" and minutes(90) == "1.5" and minutes(3599) == "60.0"

fn shortfall_lines(plan: Plan) -> List<Text> {
  plan.shortfalls.map(short => {
    "{short.precinct} lacks {counted(short.need, short.missing)}: not enough {obstacle_name(short.obstacle)}"
  })
}

fn training_lines(plan: Plan) -> List<Text> {
  var lines: List<Text> = plan.training.map(training => {
    courses = training.courses.map(course => "{course.worker} as {role_name(course.role)}")
    "{training.precinct}: train {courses.join(" and ")}, {gain_phrase(training.gain)}"
  })

  if not lines.is_empty() { lines.insert(0, not_promises) }
  lines
}

fn staff_lines(given: Assignment) -> List<Text> {
  teams = given.teams().filter(((_, workers)) => not workers.is_empty())
  teams.map(((role, workers)) => "{given.precinct} {role_name(role)}s: {workers.join(", ")}")
}

fn spare_lines(plan: Plan) -> List<Text> {
  var lines: List<Text> = [equipment(plan.spare_desks, plan.spare_booths)]
  if plan.reserve is some(held) {
    lines.push("in reserve: {equipment(held.desks, held.booths)}")
  }

  if not plan.spare_workers.is_empty() { lines.push("workers: {plan.spare_workers.join(", ")}") }
  lines
}

fn equipment(desks: Size, booths: Size) -> Text {
  "{counted(:desks, desks)} and {counted(:booths, booths)}"
}

fn counted(need: Need, count: Size) -> Text {
  noun = match need {
    :desks => "desk"
    :booths => "booth"
    :interpreter(language) => role_name(:interpreter(language))
  }

  count.with_noun(noun, "{noun}s")
}

fn role_name(role: Role) -> Text {
  match role {
    :supervisor => "supervisor"
    :clerk => "clerk"
    :interpreter(language) => "{language} interpreter"
  }
}

fn obstacle_name(obstacle: Obstacle) -> Text {
  match obstacle {
    :room => "floor space"
    :desks => "desks"
    :booths => "booths"
    :staff(role) => "{role_name(role)}s"
  }
}

fn gain_phrase(gain: Gain) -> Text {
  match gain {
    :opens => "so that it can open"
    :meets_minimum => "toward a minimum"
    :cuts_wait_to(seconds) => "to cut its worst wait to {minutes(seconds)} minutes"
  }
}
