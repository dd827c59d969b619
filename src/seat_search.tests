// The worst wait when just these workers are trained. Training b makes the plan worse.
table minutes_with(trainees: Str) -> Int {
  "ac" or "a" or "c" => 4
  "abc" or ""        => 5
  else               => 6
}

fn made_up_score(new_skills: [NewSkill]) -> Score {
  Score { squared_waits: minutes_with(new_skills.map(added => "{added.worker}").join("")).pow(2) }
}

// At first c is needed. Without b the plan is better, and then either a or c would keep it so.
test "withdrawals start over from the last course, against the plan as it then is" {
  new_skills = ["a", "b", "c"].map(id => NewSkill { worker: id, skill: :clerk })
  expect after_withdrawals(new_skills, made_up_score(new_skills), made_up_score) == new_skills[..1]
}
