// A desk mustn't take the floor space of booths that the voters need more.
import ../election { Election, Precinct }
import ../polling { allocate }
import ../samples { all_day, cramped_town, crew, election_of, riverton, spanish, worker }
import ./figures { equipment, minutes }
import ./model { group_waits, setup_of }

// Its room holds 2 desks and 12 booths, or 3 and 10.
fn elm() -> Precinct {
  Precinct { ..all_day("Elm", 120, [spanish(200)]), contests: 20, room_m2: 48 }
}

fn town(site: Precinct, clerks: Size = 8, booths: u32 = 30) -> Election {
  election_of([site], crew(1, clerks, 1), desks: 5, booths: booths)
}

// The worst wait of each group at the first precinct, in seconds.
fn first_waits(election: Election) -> List<Int> {
  group_waits(election.precincts[0], setup_of(allocate(election).assignments[0]), election.rules)
}

test "four more clerks don't cost most voters 92 minutes to save a few of them 4" {
  election = town(elm(), each(4, 8))
  expect equipment(allocate(election)) == [(2, 12)]
  expect first_waits(election).map(minutes) == ["429.6", "38.7"]
}

test "a costly desk isn't left spare once a booth has been refused" {
  expect equipment(allocate(town(elm(), booths: 10))) == [(3, 10)]
}

test "a booth that's refused together with another station doesn't end a costly desk's wait" {
  election = town(Precinct { ..elm(), arrivals: List.filled(10, 130) })
  expect equipment(allocate(election)) == [(2, 12)]
  expect first_waits(election).map(minutes) == ["432.9", "83.8"]
}

test "a costly desk that's a minimum is still given" {
  expect equipment(allocate(town(Precinct { ..elm(), min_desks: 3 }))) == [(3, 10)]
}

test "a desk isn't costly if the room holds enough booths beside it" {
  expect equipment(allocate(town(Precinct { ..elm(), room_m2: 57 }))) == [(3, 13)]
}

test "Riverton's Harbor keeps its booths, and its clerks go to Hillside" {
  election = riverton()
  expect equipment(allocate(election)) == [(3, 13), (4, 31), (2, 12), (2, 4), (1, 2)]
  harbor = setup_of(allocate(election).assignments[2])
  expect group_waits(election.precincts[2], harbor, election.rules).map(minutes) == ["44.4", "22.7"]
}

// This looks only at what the voters get, and not at how the planner chooses. Each language has one
// interpreter, and there are booths to spare, so two plans differ only in how they fill the room.
test "one more desk never costs a group over five minutes more than it saves any other" (
  seed: u32,
) {
  site = cramped_town(seed).precincts[0]
  workers = crew(2, 10, 1) + [worker("k0", [:interpreter], ["Korean"])]
  desks: u32 = each(1, 2, 3, 4)
  before = first_waits(election_of([site], workers, desks))
  after = first_waits(election_of([site], workers, desks + 1))
  savings = List.filled_by(before.size, group => before[group] - after[group])
  most_saved = savings.max() else panic("there's a group")
  expect savings.all(saved => -saved <= 300 + max(most_saved, 0))
}
