// Keeps track of what each precinct has been given, and of the equipment that's left.
import ./election { Election, Reserve, Rules }
import ./plan { Obstacle }
import ./setup { Line, Setup }

// Precincts are named by their position in the election's list.
pub type Ledger {
  rules: Rules,
  rooms_m2: List<u16>,
  owned_desks: u32,
  owned_booths: u32,
  pub readonly setups: List<Setup>,
  pub readonly spare_desks: Size,
  pub readonly spare_booths: Size,
  pub readonly reserve: Reserve = Reserve {},
}
  // Each desk and booth is at one precinct, in reserve or spare.
  claim @setups.sum(setup => setup.desks) + @reserve.desks + @spare_desks == @owned_desks
  claim @setups.sum(setup => setup.booths) + @reserve.booths + @spare_booths == @owned_booths

  // No room is overfilled.
  claim @rooms_m2.size == @setups.size
  claim every precinct, setup in @setups { floor_m2(setup, @rules) <= @rooms_m2[precinct] }

spec fn floor_m2(setup: Setup, rules: Rules) -> Int {
  setup.desks * rules.desk_m2 + setup.booths * rules.booth_m2
}

pub fn Ledger.new(election: Election) -> Ledger {
  claim result.owned_desks == election.desks and result.owned_booths == election.booths
  claim result.rooms_m2 == election.precincts.map(precinct => precinct.room_m2)
  claim result.rules == election.rules and result.reserve == Reserve {}

  Ledger {
    rules: election.rules,
    rooms_m2: election.precincts.map(precinct => precinct.room_m2),
    owned_desks: election.desks,
    owned_booths: election.booths,
    setups: election.precincts.map(precinct => Setup.empty(precinct.languages.size)),
    spare_desks: election.desks,
    spare_booths: election.booths,
  }
}

// Returns the space or the equipment that the precinct lacks for one more station for each of these
// lines, if any. Staff are up to the roster.
pub fn Ledger.shortage(self, precinct: Size, lines: [Line]) -> Obstacle? {
  // Nothing is refused that's spare and would fit, and the reason that's given is true.
  spec added_m2 =
    lines.count_of(:check_in) * @rules.desk_m2 + lines.count_of(:voting) * @rules.booth_m2
  spec fits = floor_m2(@setups[precinct], @rules) + added_m2 <= @rooms_m2[precinct]
  spec taken_desks = @setups.sum(setup => setup.desks) + @reserve.desks
  spec taken_booths = @setups.sum(setup => setup.booths) + @reserve.booths

  claim match result {
    some(:room) => not fits
    some(:desks) => taken_desks + lines.count_of(:check_in) > @owned_desks
    some(:booths) => taken_booths + lines.count_of(:voting) > @owned_booths
    some(:staff(_)) => false
    none => fits
  }

  setup = @setups[precinct]
  desks = lines.count(line => line is :check_in)
  booths = lines.count(line => line is :voting)
  needed_m2 = (setup.desks + desks) * @rules.desk_m2 + (setup.booths + booths) * @rules.booth_m2
  if needed_m2 > @rooms_m2[precinct] { return :room }
  if desks > @spare_desks { return :desks }
  if booths > @spare_booths { return :booths }
  none
}

pub fn Ledger.grant(edit self, precinct: Size, lines: [Line]) {
  proved require @shortage(precinct, lines) is none

  // Nothing changes but this precinct's setup and the spares.
  claim @setups == (old @setups).with_item_at(precinct, (old @setups)[precinct].extended(lines))
  claim @owned_desks == old @owned_desks and @owned_booths == old @owned_booths
  claim @rooms_m2 == old @rooms_m2 and @rules == old @rules and @reserve == old @reserve

  @spare_desks -= lines.count(line => line is :check_in)
  @spare_booths -= lines.count(line => line is :voting)
  @setups[precinct] = @setups[precinct].extended(lines)
}

// Moves spares into the reserve: as many as are wanted, or all that are left.
pub fn Ledger.hold_back(edit self, wanted: Reserve) {
  claim @reserve.desks == old @reserve.desks + min(Int(wanted.desks), old @spare_desks)
  claim @reserve.booths == old @reserve.booths + min(Int(wanted.booths), old @spare_booths)

  // Nothing is taken from a precinct.
  claim @setups == old @setups
  claim @owned_desks == old @owned_desks and @owned_booths == old @owned_booths
  claim @rooms_m2 == old @rooms_m2 and @rules == old @rules

  desks = min(Int(wanted.desks), @spare_desks)
  booths = min(Int(wanted.booths), @spare_booths)
  @spare_desks -= desks
  @spare_booths -= booths
  @reserve.desks += u32(desks)
  @reserve.booths += u32(booths)
}
