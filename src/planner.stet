// Hands out stations one request at a time, the most urgent first.
import ./election { Election, Name, Reserve }
import ./ledger { Ledger }
import ./plan { Assignment, Course, Interpreters, Need, Obstacle, Plan, Shortfall }
import ./requests { Request, Stage, Turn, goes_before, lines_of }
import ./roles { Role }
import ./roster { Job, Roster }
import ./setup { Line, Setup }
import ./training { Suggestion }
import ./waits { Waits }

type Planner {
  election: read Election,
  ledger: Ledger,
  roster: Roster,

  // For each precinct, the lines that can't grow. Nothing that's granted is ever taken back, so a
  // line that's blocked stays blocked.
  blocked: List<Map<Line, Obstacle>>,

  // For each precinct, the lines that could have an extra station only with training. They're asked
  // for again whenever it gets more staff, since the training may then be worth more.
  set_aside: List<List<Line>>,
  obstacles: List<List<Obstacle>>,
  suggestions: List<Suggestion> = [],
  memory: Memory? = none,
}

// What the precincts asked for in earlier plans. Working that out is most of a plan's cost, and
// doesn't depend on the workers. A Memory is only good for one set of precincts and rules.
pub type Memory { requests: Map<Situation, List<Request>> = Map() }

data Situation { stage: Stage, precinct: Size, setup: Setup, askable: List<Line> }

pub fn Memory.new() -> Memory { Memory {} }

// If there are courses, they would remove the obstacle.
data Refusal { obstacle: Obstacle, courses: List<Course> = [] }

// The election has to be valid and sorted.
pub fn run(election: Election) -> Plan {
  // No station opens unless its precinct's hiring has just succeeded.
  claim before Ledger.grant(_, granted, _) { last Roster.hire(precinct: granted) returned none }

  // Extras come only after the shortfalls are listed, which panics if any minimum is unsettled.
  claim before Planner.serve(_, stage) {
    if stage is :extras { Planner.shortfalls returned _ }
  }

  // No stage begins until the one before it has ended.
  claim before Planner.serve(_, stage) {
    match stage {
      :opening => Planner.serve never called
      :first_interpreters => Planner.serve(stage: :opening) returned _
      :other_minimums => Planner.serve(stage: :first_interpreters) returned _
      :idle_interpreters => Planner.serve(stage: :other_minimums) returned _
      :extras => Planner.serve(stage: :idle_interpreters) returned _
    }
  }

  var planner = Planner(election)
  shortfalls = planner.serve_every_stage()
  planner.finish(shortfalls)
}

// Returns just the stations that `run` would give each precinct.
pub fn setups(election: Election, edit memory: Memory) -> List<Setup> {
  var planner = Planner(election)
  planner.memory = replace(edit memory, Memory())
  _ = planner.serve_every_stage()
  memory = planner.memory.take() else panic("the planner keeps its memory")
  planner.ledger.setups
}

fn Planner.new(election: Election) -> Planner {
  Planner {
    election,
    ledger: Ledger(election),
    roster: Roster(election),
    blocked: List.filled(election.precincts.size, Map()),
    set_aside: List.filled(election.precincts.size, []),
    obstacles: List.filled(election.precincts.size, []),
  }
}

fn Planner.serve_every_stage(edit self) -> List<Shortfall> {
  @serve(:opening)
  @serve(:first_interpreters)
  @serve(:other_minimums)
  @serve(:idle_interpreters)
  shortfalls = @shortfalls()

  // The reserve comes before any extra, but never costs a precinct a minimum.
  @ledger.hold_back(@election.reserve else Reserve {})
  @serve(:extras)
  shortfalls
}

// Grants or refuses requests until no precinct has any left for this stage.
fn Planner.serve(edit self, stage: Stage) {
  var pending = List.filled_by(@election.precincts.size, precinct => @requests(stage, precinct))
  var turns = Heap<Turn>()
  for precinct, wanted in pending { queue_up(edit turns, precinct, wanted) }
  while turns.pop(goes_before) is some(Turn { precinct, .. }) {
    request = pending[precinct].remove(0)
    if @try_to_grant(precinct, request.lines) is some(refusal) {
      @suggest_training(stage, precinct, request.lines, refusal.courses)
      if stage is :extras and not refusal.courses.is_empty() {
        @suggest_joint_training(precinct, request.lines)
      }

      @note_refusal(stage, precinct, request.lines, refusal)
      pending[precinct].retain(other => other.lines.all(line => @may_ask_for(precinct, line)))
    } else {
      pending[precinct] = @requests(stage, precinct)
    }

    queue_up(edit turns, precinct, pending[precinct])
  }
}

fn queue_up(edit turns: Heap<Turn>, precinct: Size, wanted: [Request]) {
  first = wanted.first() else return
  turns.push(Turn { urgency: first.urgency, precinct }, goes_before)
}

fn Planner.requests(edit self, stage: Stage, precinct: Size) -> List<Request> {
  site = @election.precincts[precinct]
  setup = @ledger.setups[precinct]
  askable = @askable(precinct)
  edit memory = @memory else return requests.for_stage(stage, site, setup, @election.rules, askable)
  memory.requests.get_or_insert_by(Situation { stage, precinct, setup, askable }, () => {
    requests.for_stage(stage, site, setup, @election.rules, askable)
  })
}

fn Planner.askable(self, precinct: Size) -> List<Line> {
  lines_of(@election.precincts[precinct]).filter(line => @may_ask_for(precinct, line))
}

fn Planner.may_ask_for(self, precinct: Size, line: Line) -> Bool {
  not @blocked[precinct].has(line) and not @set_aside[precinct].has(line)
}

// Opens a station for each of these lines, or changes nothing and says why.
fn Planner.try_to_grant(edit self, precinct: Size, lines: [Line]) -> Refusal? {
  if @ledger.shortage(precinct, lines) is some(shortage) {
    obstacle: Obstacle = match shortage {
      :room => :room
      :desks => :desks
      :booths => :booths
    }

    return Refusal { obstacle }
  }

  site = @election.precincts[precinct]
  setup = @ledger.setups[precinct]
  crew = lines.flat_map(line => roles.roles_to_add(site, setup, line, @election.rules))
  if @roster.hire(precinct, crew) is some(refused) {
    return Refusal { obstacle: :staff(refused.role), courses: refused.courses }
  }

  @ledger.grant(precinct, lines)
  if not crew.is_empty() { @set_aside[precinct].clear() }
  none
}

fn Planner.note_refusal(edit self, stage: Stage, precinct: Size, lines: [Line], refusal: Refusal) {
  obstacle = refusal.obstacle
  @obstacles[precinct].push_unique(obstacle)
  if stage is :opening {
    for line in lines_of(@election.precincts[precinct]) { @blocked[precinct][line] = obstacle }
  } else if lines is [line] {
    if stage is :extras and not refusal.courses.is_empty() {
      @set_aside[precinct].push(line)
    } else {
      @blocked[precinct][line] = obstacle
    }
  }
}

fn Planner.suggest_training(
  edit self,
  stage: Stage,
  precinct: Size,
  lines: [Line],
  take courses: List<Course>,
) {
  if courses.is_empty() { return }
  setup = @ledger.setups[precinct].extended(lines)
  @suggestions.push(Suggestion { stage, precinct, setup, courses })
}

// An extra is for one group, but training is for the precinct's worst wait, which may take
// interpreters for several languages at once. This has to come before the refusal is noted.
fn Planner.suggest_joint_training(edit self, precinct: Size, refused: [Line]) {
  site = @election.precincts[precinct]
  setup = @ledger.setups[precinct]
  sets = requests.with_other_languages(site, setup, @election.rules, refused, @askable(precinct))
  for lines in sets {
    refusal = @try_to_grant(precinct, lines) else panic("a part of this has just been refused")
    if refusal.courses.is_empty() { return }  // Each set includes the one before it.
    @suggest_training(:extras, precinct, lines, refusal.courses)
  }
}

fn Planner.shortfalls(self) -> List<Shortfall> {
  var shortfalls = List<Shortfall>()
  for precinct, site in @election.precincts {
    for line in lines_of(site) {
      missing = requests.missing(site, @ledger.setups[precinct], line)
      if missing == 0 { continue }
      need: Need = match line {
        :check_in => :desks
        :voting => :booths
        :language(language) => :interpreter(site.languages[language].language)
      }

      obstacle = @blocked[precinct].get(line) else panic("a minimum was neither met nor refused")
      shortfalls.push(Shortfall { precinct: site.id, need, missing, obstacle })
    }
  }

  shortfalls
}

fn Planner.waits(self, precinct: Size) -> Waits? {
  setup = @ledger.setups[precinct]
  if not setup.is_open() { return none }
  waits.for_setup(@election.precincts[precinct], setup, @election.rules)
}

fn Planner.finish(self, take shortfalls: List<Shortfall>) -> Plan {
  var staff = Map<Job, List<Name>>(), spare_workers = List<Name>()
  for number, worker in @election.workers {
    match @roster.job_of(number) {
      some(job) => staff.get_or_insert(job, []).push(worker.id)
      none => spare_workers.push(worker.id)
    }
  }

  Plan {
    assignments: List.filled_by(@election.precincts.size, precinct => @assignment(precinct, staff)),
    shortfalls,
    training: training.ranked(@suggestions, @election, @ledger.setups),
    spare_workers,
    spare_desks: @ledger.spare_desks,
    spare_booths: @ledger.spare_booths,
    reserve: @election.reserve.map(_ => @ledger.reserve),
  }
}

fn Planner.assignment(self, precinct: Size, staff: Map<Job, List<Name>>) -> Assignment {
  site = @election.precincts[precinct]
  Assignment {
    precinct: site.id,
    desks: @ledger.setups[precinct].desks,
    booths: @ledger.setups[precinct].booths,
    supervisors: holders(staff, precinct, :supervisor),
    clerks: holders(staff, precinct, :clerk),
    interpreters: site.languages.map(need => Interpreters {
      language: need.language,
      workers: holders(staff, precinct, :interpreter(need.language)),
    }),
    waits: @waits(precinct),
    held_back_by: @obstacles[precinct],
  }
}

fn holders(staff: Map<Job, List<Name>>, precinct: Size, role: Role) -> List<Name> {
  staff.get(Job { precinct, role }) else []
}
