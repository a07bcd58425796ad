fn camera() -> CurtainCamera { CurtainCamera(1000.0, 760.0, 100.0) }

test "what's under a pinch stays under it" {
  var moved = camera()
  moved.follow(Motion { x: 230.0, y: 90.0, dx: 30.0, dy: -10.0, scale: 1.7 })
  expect (moved.view.place_under(230.0, 90.0) - camera().view.place_under(200.0, 100.0)).length()
    < 0.001
}

test "all the way out, the whole width of the lace shows" {
  var moved = camera()
  moved.follow(Motion { x: 0.0, y: 0.0, dx: 9000.0, scale: 0.0 })
  moved.keep_between(0.0, 200.0)
  expect moved.view.place_under(0.0, 0.0).x < 0 and moved.view.place_under(1000.0, 0.0).x > 499
  expect moved.view.can_zoom_in() and not moved.can_zoom_out()
}

test "the camera follows the edge only while it's in sight" {
  var moved = camera()
  moved.follow_edge(105.0, 5.0)
  expect moved.view.y == camera().view.y + 5.0
  moved.follow_edge(400.0, 5.0)
  expect moved.view.y == camera().view.y + 5.0
}
