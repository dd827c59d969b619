import ./samples { precinct }
import ./waits { Seconds }

const desk_and_booth: List<Line> = [:check_in, :voting]

fn worst(site: Precinct, desks: Size, booths: Size) -> Seconds {
  waits.for_setup(site, Setup { desks, booths, interpreters: [] }, Rules {}).worst
}

test "an extra is as urgent as its wait, or as fifty times its saving if that's less" {
  elm = precinct("Elm", 200)  // One desk leaves its voters waiting for hours.
  wait = worst(elm, 1, 8)
  saving = wait - worst(elm, 1, 9)
  expect 0 < 50 * saving < wait
  setup = Setup { desks: 1, booths: 8, interpreters: [] }
  wanted = for_stage(:extras, elm, setup, Rules {}, desk_and_booth)
  expect wanted.has(Request { lines: [:check_in], urgency: wait })
  expect wanted.has(Request { lines: [:voting], urgency: 50 * saving })
}

test "a wait that's exactly the target gets no extras, and one a second longer does" {
  elm = precinct("Elm", 50)
  over = each(0, 1)
  rules = Rules { target_wait_seconds: u32(worst(elm, 1, 3) - over) }
  setup = Setup { desks: 1, booths: 3, interpreters: [] }
  expect for_stage(:extras, elm, setup, rules, desk_and_booth).is_empty() == (over == 0)
}
