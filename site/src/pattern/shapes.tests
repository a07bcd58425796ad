fn is_about(a: F32, b: F32) -> Bool { abs(a - b) < 0.01 }

test "a leaf and a petal are as long and as wide as they're asked to be" {
  for place in [vec2(0, 0), vec2(30, 0), vec2(15, 5), vec2(15, -5)] {
    expect is_about(leaf(place, 30, 10), 0)
  }

  for place in [vec2(0, 0), vec2(30, 0), vec2(25, 5), vec2(25, -5)] {
    expect is_about(petal(place, 30, 10), 0)
  }

  expect is_about(leaf(vec2(15, 0), 30, 10), 5) and is_about(petal(vec2(25, 0), 30, 10), 5)
}

test "one copy round the origin points up" {
  expect (around(vec2(0, -9), 5) - vec2(9, 0)).length() < 0.01
  expect (around(vec2(0, 9), 5, turn: 0.5) - vec2(9, 0)).length() < 0.01
}
