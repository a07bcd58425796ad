const halfway: F32 = 50 + rows_to_mend / 2

fn one_gap() -> Mending { Mending { gaps: [vec2(100.5, 50)] } }

test "pins lean toward a gap from both sides, and are straight again once it's filled" {
  expect one_gap().lean(vec2(95, halfway)) > 1 and one_gap().lean(vec2(106, halfway)) < -1
  expect one_gap().lean(vec2(80, halfway)) == 0
  expect abs(one_gap().lean(vec2(95, 50 + rows_to_mend))) < 0.001
}

test "a darn replaces the pattern, with net beside it" {
  grounds =
    [100, 109, 113].map(x => one_gap().darn(vec2(F32(x), halfway), Mark { ground: :open }).ground)
  expect grounds == [:dense, :net, :open]
}

test "leaning pins keep their order, whatever has been cut" (cuts: List<(u8, u8)>) {
  mending = Mending { gaps: cuts.map(((x, row)) => vec2(F32(x % 40), F32(row % 24))) }
  for x in -20..60 {
    expect mending.lean(vec2(F32(x), 23)) < mending.lean(vec2(F32(x + 1), 23)) + 1
  }
}
