import extra/gestures { Motion }
import ./testing/visitor { drag_frame, place_at, run, start_drag, touch }
import ./testing/worlds { first_screen, hurried }
import ./world { Pace, World }

fn tap_corner(edit world: World, x: Int, y: Int) {
  world.settings.tool = :keep
  touch(edit world, place_at((x, y)))
}

// The frame's left, right, top and bottom, in millimeters.
fn sides(world: World) -> [Int; 4]? {
  frame = try world.framing.frame
  [2 * frame.left, 2 * frame.right, 2 * frame.top, 2 * frame.bottom]
}

test "a drag from any corner frames the lace that's seen there, and moves nothing" {
  var world = first_screen()
  (from_x, to_x) = each((400, 600), (600, 400))
  (from_y, to_y) = each((60, 200), (200, 60))
  drag_frame(edit world, (from_x, from_y), (to_x, to_y))
  expect sides(world) == [400, 600, 60, 200]
  expect world.framing.frame?.size_text() == "200 by 140 mm"
  expect world.camera == first_screen().camera and world.sketch.stroke_count == 0
}

test "taps at two corners make a frame and light nothing, and a third begins another" {
  var world = first_screen()
  tap_corner(edit world, 600, 60)
  expect sides(world) == [600, 600, 60, 60]
  world.handle(:move(Motion { x: 0.0, y: 0.0, dx: 128.0, scale: 2.0 }))
  tap_corner(edit world, 400, 200)
  expect sides(world) == [400, 600, 60, 200] and world.journey is none
  tap_corner(edit world, 500, 100)
  expect sides(world) == [500, 500, 100, 100]
}

test "a frame stops above the highest unfinished row, even if it began among the bobbins" {
  var world = first_screen()
  (from, to) = each((100, 290), (290, 100))
  drag_frame(edit world, (400, from), (600, to))
  expect sides(world) == [400, 600, 100, 240] and world.maker.bobbins_at_work() == 1000
}

test "a frame can't be kept under 20 mm either way" {
  var world = first_screen()
  (width, height, can_be_kept) = each((18, 100, false), (100, 18, false), (20, 20, true))
  drag_frame(edit world, (400, 100), (400 + width, 100 + height))
  expect world.framing.frame?.millimeters() == (width, height)
  expect world.framing.frame?.can_be_kept() == can_be_kept
}

test "a frame stays between the hems and below the roller, and grows to 400 mm from its start" {
  set_time_limit(2m)
  var world = hurried(first_screen(), 70)
  drag_frame(edit world, (-40, 200), (1040, 1500))
  expect sides(world) == [0, 1000, 256, 656]
  drag_frame(edit world, (1040, 1500), (-40, 200))
  expect sides(world) == [0, 1000, 1100, 1500]

  // The roller is now partway through a row.
  world.handle(:drop_frame)
  world.step(0.01)
  drag_frame(edit world, (0, 300), (100, 0))
  expect sides(world) == [0, 100, 258, 300]
}

test "a pinch, the wheel and the other button look around, and leave the frame as it was" {
  var world = first_screen()
  drag_frame(edit world, (400, 60), (600, 200))
  scale = world.camera.view.scale
  world.handle(:move(Motion { x: 640.0, y: 400.0, scale: 2.0 }))

  // The first finger slips before the second lands, and again after that has left.
  start_drag(edit world, (300.0, 300.0), (312.0, 312.0))
  world.handle(:press(none))
  world.handle(:move(Motion { x: 640.0, y: 400.0, scale: 2.0, pointer_count: 2 }))
  world.handle(:lift)
  world.handle(:move(Motion { x: 320.0, y: 320.0, dx: 8.0, pointer_count: 1 }))
  world.handle(:lift)

  held = world.camera.view.place_under(500.0, 350.0)
  world.handle(:press(none))
  world.handle(:move(Motion { x: 540.0, y: 350.0, dx: 40.0, pointer_count: 1 }))
  expect world.camera.view.scale == 4 * scale
    and world.camera.view.place_under(540.0, 350.0) == held
  expect sides(world) == [400, 600, 60, 200]
}

test "a frame that's dropped in the middle of a drag stays down" {
  var world = first_screen()
  world.settings.tool = :keep
  start_drag(edit world, (300.0, 100.0), (500.0, 300.0))
  world.handle(:drop_frame)
  world.handle(:move(Motion { x: 510.0, y: 300.0, dx: 10.0, pointer_count: 1 }))
  expect sides(world) is none
}

fn is_same_work(world: World, other: World) -> Bool {
  world.maker.beat == other.maker.beat and world.maker.lace.panels == other.maker.lace.panels
}

test "the work waits for a frame, and goes on at its pace once that's dropped or the tool changed" {
  pace = each(Pace.steady, :hurried)
  var world = first_screen(), unframed = first_screen()
  (world.settings.pace, unframed.settings.pace) = (pace, pace)
  drag_frame(edit world, (400, 60), (600, 200))
  run(edit world, 2)
  expect is_same_work(world, unframed)

  if each(true, false) { world.handle(:drop_frame) } else { world.settings.tool = :snip }
  run(edit world, 1)
  run(edit unframed, 1)
  expect sides(world) is none and is_same_work(world, unframed)
}
