import ./testing/visitor { drag_on, start_drag }
import ./testing/worlds { first_screen }

test "a stroke goes on past a lift, which may have been another pointer's" {
  var world = first_screen()
  start_drag(edit world, (500.0, 620.0), (600.0, 620.0))
  world.handle(:lift)
  drag_on(edit world, (600.0, 620.0), (700.0, 620.0))
  expect world.camera == first_screen().camera
  expect world.sketch.at(world.camera.view.place_under(680.0, 620.0)).dense > 0
}

test "a drag whose frame goes with the Keep tool paints if it began ahead, or else moves the lace" {
  var world = first_screen()
  (y, paints) = each((620.0, true), (200.0, false))
  world.settings.tool = :keep
  start_drag(edit world, (500.0, y), (600.0, y))
  world.settings.tool = :paint(:dense)
  world.step(0.0)
  before = copy world.camera
  drag_on(edit world, (600.0, y), (700.0, y))
  expect world.framing.frame is none
  expect (world.sketch.stroke_count > 0) == paints and (world.camera == before) == paints
}

test "a slash is still one snip if a brush is chosen before the lift" {
  var world = first_screen()
  world.settings.tool = :snip
  start_drag(edit world, (510.0, 445.0), (640.0, 445.0))
  world.settings.tool = :paint(:dense)
  drag_on(edit world, (640.0, 445.0), (700.0, 445.0))
  world.settings.tool = :snip
  drag_on(edit world, (700.0, 445.0), (770.0, 445.0))
  world.handle(:lift)
  expect world.sketch.stroke_count > 0 and world.maker.bobbins_at_work() < 939
  world.handle(:undo_snip)
  expect world.maker.bobbins_at_work() == 1000
}
