fn pass_if_ready(edit edge: Edge, column: Column) {
  if edge.ready_pin(column) is some(pin) { edge.pass(pin) }
}

test "a pin waits for both of the pins above it" {
  var edge = Edge()
  expect edge.ready_pin(11) is none
  pass_if_ready(edit edge, 10)
  expect edge.ready_pin(11) is none and edge.ready_pin(10) is none
  pass_if_ready(edit edge, 12)
  expect edge.ready_pin(11) == Pin { row: 1, column: 11 }
}

test "one pin that's held up stops a wedge below it, and nothing else" {
  var edge = Edge()
  for row in 0..20 {
    for column in row % 2..column_count by 2 {
      if column != 100 { pass_if_ready(edit edge, column) }
    }
  }

  expect edge.rows[97..105] == [3, 2, 1, 0, 0, 1, 2, 3]
  expect edge.rows[0] == 20 and edge.rows[300] == 20 and edge.rows[pair_count - 1] == 20
}
