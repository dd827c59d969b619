import ./samples { precinct, spanish }

// Whether a third desk is costly, in the place of two booths.
fn is_third_desk_costly(
  hourly: u16,
  contests: u16,
  room_m2: u16,
  spanish_voters: u32,
  booths: Size,
) -> Bool {
  elm = Precinct {
    ..precinct("Elm", 0, [spanish(spanish_voters)]),
    arrivals: List.filled(8, hourly),
    contests,
    room_m2,
  }

  is_next_desk_costly(elm, Setup { desks: 2, booths, interpreters: [1] }, Rules {})
}

test is_third_desk_costly {
  91, 23, 51, 0, 1     => false  // It lengthens the only wait by exactly 300 seconds.
  89, 21, 48, 0, 1     => true   // By 301.
  104, 18, 48, 200, 1  => false  // It lengthens one wait by 357, and shortens another by 58.
  111, 17, 48, 220, 1  => true   // By 375 and 74.
  111, 17, 48, 220, 10 => true   // It just fits.
  111, 17, 48, 220, 11 => false  // It doesn't fit.
}
