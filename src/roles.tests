import ./samples { precinct, spanish, worker }

test "an interpreter needs both the training and the language" {
  expect is_qualified(worker("ann", [:interpreter], ["spanish"]), :interpreter("Spanish"))
  expect not is_qualified(worker("bo", [:interpreter], ["Korean"]), :interpreter("Spanish"))
  expect not is_qualified(worker("cy", [:clerk], ["Spanish"]), :interpreter("Spanish"))
}

test "a supervisor is only a clerk if they have that skill too" {
  expect not is_qualified(worker("ann", [:supervisor]), :clerk)
  expect is_qualified(worker("bo", [:supervisor, :clerk]), :clerk)
}

test "a worker goes exactly as far as their limit" {
  ann = Worker { ..worker("ann", []), max_travel_m: 500 }
  expect can_reach(ann, Place { x: -300, y: 400 })
  expect not can_reach(ann, Place { x: -300, y: 401 })
  expect can_reach(Worker { ..ann, max_travel_m: u32.max_value() }, Place { x: 40_000_000, y: 0 })
}

test "the first and the fifth desk need a supervisor" {
  elm = precinct("Elm", 10, [spanish(1)])
  desks = each(0..6)
  roles = roles_to_add(elm, Setup { ..Setup.empty(1), desks }, :check_in, Rules {})
  expect roles == if desks is 0 | 4 { [:supervisor, :clerk, :clerk] } else { [:clerk, :clerk] }
  expect roles_to_add(elm, Setup.empty(1), :language(0), Rules {}) == [:interpreter("Spanish")]
}
