import ./samples { precinct, spanish }

const desk_and_booth: List<Line> = [:check_in, :voting]

fn worst(site: Precinct, desks: Size, booths: Size) -> Seconds {
  waits.for_setup(site, Setup { desks, booths, interpreters: [] }, Rules {}).worst
}

test "an extra is as urgent as its wait, or as fifty times its saving if that's less" {
  elm = precinct("Elm", 200)  // One desk leaves its voters waiting for hours.
  wait = worst(elm, 1, 8)
  saving = wait - worst(elm, 1, 9)
  expect 0 < 50 * saving < wait
  setup = Setup { desks: 1, booths: 8, interpreters: [] }
  wanted = for_stage(:extras, elm, setup, Rules {}, desk_and_booth)
  expect wanted.has(Request { lines: [:check_in], urgency: wait })
  expect wanted.has(Request { lines: [:voting], urgency: 50 * saving })
}

test "a wait that's exactly the target gets no extras, and one a second longer does" {
  elm = precinct("Elm", 50)
  over = each(0, 1)
  rules = Rules { target_wait_seconds: u32(worst(elm, 1, 3) - over) }
  setup = Setup { desks: 1, booths: 3, interpreters: [] }
  expect for_stage(:extras, elm, setup, rules, desk_and_booth).is_empty() == (over == 0)
}

// Whether a third desk is costly, in the place of two booths.
fn is_third_desk_costly(
  hourly: u16,
  contests: u16,
  room_m2: u16,
  spanish_voters: u32,
  booths: Size,
) -> Bool {
  elm = Precinct {
    ..precinct("Elm", 0, [spanish(spanish_voters)]),
    arrivals: List.filled(8, hourly),
    contests,
    room_m2,
  }

  is_next_desk_costly(elm, Setup { desks: 2, booths, interpreters: [1] }, Rules {})
}

test is_third_desk_costly {
  91, 23, 51, 0, 1     => false  // It lengthens the only wait by exactly 300 seconds.
  89, 21, 48, 0, 1     => true   // By 301.
  104, 18, 48, 200, 1  => false  // It lengthens one wait by 357, and shortens another by 58.
  111, 17, 48, 220, 1  => true   // By 375 and 74.
  111, 17, 48, 220, 10 => true   // It just fits.
  111, 17, 48, 220, 11 => false  // It doesn't fit.
}
