import ../sample { sample_case }

test "the detective solves the sample" { expect solve(sample_case(), :constable) is not none }

test "a case is refused if an innocent guest can't be cleared" {
  // Ellis's lie can't be caught now, so he never says where to find his alibi.
  var case = sample_case()
  case.lies[2].cover = :dining
  expect solve(case, :constable) is none
}

test "an evening is passed over if it leaves no time for the grudge" {
  expect is_solvable(sample_case(), :constable, gossip_minutes(:constable))
  expect not is_solvable(sample_case(), :constable, 150)
}
