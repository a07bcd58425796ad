test "a touch lands within a thread's width of what it's seen to touch" (x: u8, y: u8, beat: u8) {
  place = vec2(F32(x) * 2, F32(y))
  expect (undraped(draped(place, F32(beat) * 3), F32(beat) * 3) - place).length() < 0.02
}

test "the lace lies flat wherever it may still be pinned" (x: u8) {
  expect fold_at(vec2(F32(x), 76), 100) == Fold { shift: Vec2.zero(), light: 1 }
}
