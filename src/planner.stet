// Hands out stations one request at a time, the most urgent first.
import ./election { Election, Name, Reserve }
import ./ledger { Ledger }
import ./plan { Assignment, Interpreters, Need, Obstacle, Plan, Shortfall }
import ./requests { Request, Situation, Stage, Turn, goes_before, lines_of }
import ./roles { Job, Role }
import ./roster { Refusal, Roster }
import ./setup { Line, Setup }
import ./training { Adviser }
import ./waits { Waits }

type Planner {
  election: read Election,
  ledger: Ledger,
  roster: Roster,
  adviser: Adviser,

  // For each precinct, the lines that can't grow, and why. Nothing that's granted is ever taken
  // back, so it would be refused them again.
  blocked: List<Map<Line, Obstacle>>,
  obstacles: List<List<Obstacle>>,
  memory: Memory? = none,
}

// What the precincts asked for in earlier plans. Working that out is most of a plan's cost, and
// doesn't depend on the workers. A Memory is only good for one set of precincts and rules.
pub type Memory { requests: Map<Situation, List<Request>> = Map() }

pub fn Memory.new() -> Memory { Memory {} }

// The election has to be valid and sorted.
pub fn run(election: Election) -> Plan {
  // No station opens unless its precinct's hiring has just succeeded.
  claim before Ledger.grant(_, granted, _) { last Roster.hire(precinct: granted) returned none }

  // Extras come only after the shortfalls are listed, which panics if any minimum is unsettled.
  claim before Planner.serve(_, stage) {
    if stage is :extras { Planner.shortfalls returned _ }
  }

  // No stage begins until the one before it has ended.
  claim before Planner.serve(_, stage) {
    match stage {
      :opening => Planner.serve never called
      :first_interpreters => Planner.serve(stage: :opening) returned _
      :other_minimums => Planner.serve(stage: :first_interpreters) returned _
      :idle_interpreters => Planner.serve(stage: :other_minimums) returned _
      :extras => Planner.serve(stage: :idle_interpreters) returned _
    }
  }

  var planner = Planner(election)
  shortfalls = planner.serve_every_stage()
  planner.finish(shortfalls)
}

// Returns just the stations that `run` would give each precinct.
pub fn setups(election: Election, edit memory: Memory) -> List<Setup> {
  var planner = Planner(election)
  planner.memory = replace(edit memory, Memory())
  _ = planner.serve_every_stage()
  memory = planner.memory.take() else panic("the planner keeps its memory")
  planner.ledger.setups
}

fn Planner.new(election: Election) -> Planner {
  Planner {
    election,
    ledger: Ledger(election),
    roster: Roster(election),
    adviser: Adviser(election),
    blocked: List.filled(election.precincts.size, Map()),
    obstacles: List.filled(election.precincts.size, []),
  }
}

fn Planner.serve_every_stage(edit self) -> List<Shortfall> {
  @serve(:opening)
  @serve(:first_interpreters)
  @serve(:other_minimums)
  @serve(:idle_interpreters)
  shortfalls = @shortfalls()

  // The reserve comes before any extra, but never costs a precinct a minimum.
  @ledger.hold_back(@election.reserve else Reserve {})
  @serve(:extras)
  shortfalls
}

// Grants or refuses requests until no precinct has any left for this stage.
fn Planner.serve(edit self, stage: Stage) {
  var pending = List.filled_by(@election.precincts.size, precinct => @requests(stage, precinct))
  var turns = Heap<Turn>()
  for precinct, wanted in pending { queue_up(edit turns, precinct, wanted) }
  while turns.pop(goes_before) is some(Turn { precinct, .. }) {
    request = pending[precinct].remove(0)
    if @try_to_grant(stage, precinct, request.lines) is some(obstacle) {
      @note_refusal(stage, precinct, request.lines, obstacle)
      pending[precinct].retain(other => other.lines.all(line => @may_ask_for(precinct, line)))
    } else {
      pending[precinct] = @requests(stage, precinct)
    }

    queue_up(edit turns, precinct, pending[precinct])
  }
}

fn queue_up(edit turns: Heap<Turn>, precinct: Size, wanted: [Request]) {
  first = wanted.first() else return
  turns.push(Turn { urgency: first.urgency, precinct }, goes_before)
}

fn Planner.requests(edit self, stage: Stage, precinct: Size) -> List<Request> {
  site = @election.precincts[precinct]
  setup = @ledger.setups[precinct]
  askable = @askable(precinct)
  edit memory = @memory else return requests.for_stage(stage, site, setup, @election.rules, askable)
  memory.requests.get_or_insert_by(Situation { stage, precinct, setup, askable }, () => {
    requests.for_stage(stage, site, setup, @election.rules, askable)
  })
}

fn Planner.askable(self, precinct: Size) -> List<Line> {
  lines_of(@election.precincts[precinct]).filter(line => @may_ask_for(precinct, line))
}

fn Planner.may_ask_for(self, precinct: Size, line: Line) -> Bool {
  not @blocked[precinct].has(line)
}

// Opens a station for each of these lines, or else opens none and says why.
fn Planner.try_to_grant(edit self, stage: Stage, precinct: Size, lines: [Line]) -> Obstacle? {
  if @ledger.shortage(precinct, lines) is some(obstacle) { return obstacle }
  setup = @ledger.setups[precinct]
  crew = roles.crew_for(@election.precincts[precinct], setup, lines, @election.rules)
  if @roster.hire(precinct, crew) is some(Refusal { role, courses }) {
    if not courses.is_empty() {
      situation = Situation { stage, precinct, setup, askable: @askable(precinct) }
      @adviser.suggest(situation, lines, courses, edit @roster)
    }

    return :staff(role)
  }

  @ledger.grant(precinct, lines)
  if not crew.is_empty() {
    for line in @adviser.take_lines_to_retry(precinct) { _ = @blocked[precinct].swap_remove(line) }
  }

  none
}

// A refusal of several lines together doesn't say which of them can't grow, so it blocks none. But
// a precinct that can't open can't have anything.
fn Planner.note_refusal(
  edit self,
  stage: Stage,
  precinct: Size,
  lines: [Line],
  obstacle: Obstacle,
) {
  @obstacles[precinct].push_unique(obstacle)
  if stage is :opening {
    for line in lines_of(@election.precincts[precinct]) { @blocked[precinct][line] = obstacle }
  } else if lines is [line] {
    @blocked[precinct][line] = obstacle
  }
}

fn Planner.shortfalls(self) -> List<Shortfall> {
  var shortfalls = List<Shortfall>()
  for precinct, site in @election.precincts {
    for line in lines_of(site) {
      missing = requests.missing(site, @ledger.setups[precinct], line)
      if missing == 0 { continue }
      need: Need = match line {
        :check_in => :desks
        :voting => :booths
        :language(language) => :interpreter(site.languages[language].language)
      }

      obstacle = @blocked[precinct].get(line) else panic("a minimum was neither met nor refused")
      shortfalls.push(Shortfall { precinct: site.id, need, missing, obstacle })
    }
  }

  shortfalls
}

fn Planner.waits(self, precinct: Size) -> Waits? {
  setup = @ledger.setups[precinct]
  if not setup.is_open() { return none }
  waits.for_setup(@election.precincts[precinct], setup, @election.rules)
}

fn Planner.finish(self, take shortfalls: List<Shortfall>) -> Plan {
  var staff = Map<Job, List<Name>>(), spare_workers = List<Name>()
  for number, worker in @election.workers {
    match @roster.job_of(number) {
      some(job) => staff.get_or_insert(job, []).push(worker.id)
      none => spare_workers.push(worker.id)
    }
  }

  Plan {
    assignments: List.filled_by(@election.precincts.size, precinct => @assignment(precinct, staff)),
    shortfalls,
    training: @adviser.ranked(@ledger.setups),
    spare_workers,
    spare_desks: @ledger.spare_desks,
    spare_booths: @ledger.spare_booths,
    reserve: @election.reserve.map(_ => @ledger.reserve),
  }
}

fn Planner.assignment(self, precinct: Size, staff: Map<Job, List<Name>>) -> Assignment {
  site = @election.precincts[precinct]
  Assignment {
    precinct: site.id,
    desks: @ledger.setups[precinct].desks,
    booths: @ledger.setups[precinct].booths,
    supervisors: holders(staff, precinct, :supervisor),
    clerks: holders(staff, precinct, :clerk),
    interpreters: site.languages.map(need => Interpreters {
      language: need.language,
      workers: holders(staff, precinct, :interpreter(need.language)),
    }),
    waits: @waits(precinct),
    held_back_by: @obstacles[precinct],
  }
}

fn holders(staff: Map<Job, List<Name>>, precinct: Size, role: Role) -> List<Name> {
  staff.get(Job { precinct, role }) else []
}
