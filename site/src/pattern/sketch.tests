fn mark_over_cloth(sketch: Sketch, x: F32, y: F32) -> Mark {
  var mark = Mark { ground: :dense }
  sketch.at(vec2(x, y)).add_to(edit mark)
  mark
}

test "a stroke has an outline, and then a margin of net before the pattern resumes" {
  var sketch = Sketch()
  sketch.stroke(:veil, vec2(100, 50.5), vec2(140, 50.5))
  expect mark_over_cloth(sketch, 120, 56.25) == Mark { ground: :veil, outline: 0.25 }
  expect mark_over_cloth(sketch, 120, 58) == Mark { ground: :net, outline: 1.5 }
  expect mark_over_cloth(sketch, 120, 66) == Mark { ground: :dense, outline: 0.5 }
}

test "paint merges with its own kind, and covers another" {
  var sketch = Sketch()
  sketch.stroke(:open, vec2(100, 50), vec2(140, 50))
  sketch.stroke(:open, vec2(120, 30), vec2(120, 70))
  expect mark_over_cloth(sketch, 120, 60) == Mark { ground: :open, outline: 10 }
  sketch.stroke(:veil, vec2(120, 60), vec2(120, 60))
  expect mark_over_cloth(sketch, 120, 60).ground == :veil
  sketch.stroke(:open, vec2(120, 60), vec2(120, 60))
  expect mark_over_cloth(sketch, 120, 60).ground == :open
}

test "paint that has gone by is forgotten, and paint ahead stays where it was put" {
  var sketch = Sketch()
  sketch.stroke(:open, vec2(100, 20), vec2(100, 20))
  sketch.stroke(:dense, vec2(300, 150), vec2(300, 150))
  sketch.advance_to(100)
  sketch.stroke(:veil, vec2(200, 250), vec2(200, 260))
  for row in 0..2 * most_rows { expect sketch.at(vec2(100, F32(row))) == bare }
  expect sketch.at(vec2(300, 150)).dense == 3 and sketch.at(vec2(200, 255.5)).veil == 6
  sketch.advance_to(300)
  expect sketch.cells.is_empty()
}

test "a stroke may run off any side of the sketch" (brush: Brush, ends: [i16; 4]) {
  var sketch = Sketch()
  sketch.stroke(brush, vec2(F32(ends[0]), F32(ends[1])), vec2(250, 100))
  sketch.stroke(brush, vec2(F32(ends[2]), F32(ends[3])), vec2(F32(ends[2]), F32(ends[3])))
  expect sketch.at(vec2(250, 100)).depth() > brush.radius - 0.1
}

test "a stroke that runs far ahead leaves just 1,024 rows" {
  var sketch = Sketch()
  sketch.stroke(:dense, vec2(250, 100), vec2(250, 5000))
  expect sketch.cells.size == 1024 * column_count
}
