// What a visitor can reach in a window of any size.
import ./testing/visitor { pan, tap }
import ./world { World }

type Pixels = Int where 200 <= it <= 4000

test "paint takes wherever a window can show the pillow ahead" (width: Pixels, height: Pixels) {
  set_time_limit(2m)
  var world = World(F64(width), F64(height))
  for factor in [1.0, 0.5, 0.0] {
    world.handle(:zoom(factor))
    pan(edit world, 0.0, -99_999.0)
    for tenths in 5..=10 {
      (x, y) = (F64(width) / 2, F64(height * tenths) / 10)
      place = world.camera.view.place_under(x, y)
      tap(edit world, (x, y))
      expect world.sketch.at(place).dense > 2 or not world.maker.is_ahead(place)
    }

    expect world.maker.is_ahead(world.camera.view.place_under(0.0, F64(height)))
  }
}

test "the middle of a wide window, where Enter taps, can be brought to the first thread" {
  var world = World(2560.0, 1300.0)
  world.handle(:zoom(99.0))
  pan(edit world, 99_999.0, 0.0)
  expect world.camera.view.place_under(1280.0, 650.0).x < 0
}

test "close up, the middle of any window goes as far as each hem" (width: Pixels, height: Pixels) {
  set_time_limit(2m)
  var world = World(F64(width), F64(height))
  world.handle(:zoom(99.0))
  for (dx, hem) in [(99_999.0, F32(-1)), (-99_999.0, 499)] {
    pan(edit world, dx, 0.0)
    expect world.camera.view.place_under(F64(width) / 2, 0.0).x == hem
  }
}
