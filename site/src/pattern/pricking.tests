fn disk(place: Vec2, ground: Ground) -> Mark {
  var mark = Mark {}
  mark.add_shape(20.6 - (place - vec2(49, 49)).length(), ground)
  mark
}

test "a dense shape is cloth inside a cord, with net round it" {
  stitches = [49, 69, 73].map(x => prick(vec2(F32(x), 49), place => disk(place, :dense)).stitch)
  expect stitches == [Stitch.cloth, :cord, :tulle]
}

test "a cord's pins move halfway to the outline, from either side" {
  expect prick(vec2(69, 49), place => disk(place, :veil)).knot().at.x == 6930
  expect prick(vec2(70, 49), place => disk(place, :veil)).knot().at.x == 6980
}

test "an open shape has eyelets, with no pin near their middles" {
  expect prick(vec2(49, 49), place => disk(place, :open)) is Prick { stitch: :eyelet, gape, .. }
    and gape > 3
  for y in 44..55 {
    for x in 44..55 {
      pricked = prick(vec2(F32(x), F32(y)), place => disk(place, :open))
      expect (x, y) == (49, 49) or (pricked.at - vec2(49, 49)).length() > 3
    }
  }
}
