import ./curve { in_pitches }
import ./drape { draped }
import ./rules/stitch { Stitch }
import ./testing/audit { audit }
import ./testing/makers { turns_in }
import ./testing/visitor { run, start_drag, tap }
import ./testing/worlds { small_screen }

fn stitches_near(world: World, place: Vec2, radius: F32) -> Set<Stitch> {
  knots = turns_in(world.maker.lace).map(turn => turn.knot)
  Set.of(
    knots.filter(knot => (in_pitches(knot.at) - place).length() < radius).map(knot => knot.stitch)
  )
}

test "each brush's paint is worked in its own stitches" {
  var world = small_screen()
  (brush, stitches) = each(
    (Brush.dense, [Stitch.cloth, :cloth]),
    (Brush.veil, [Stitch.half, :half]),
    (Brush.open, [Stitch.torchon, :eyelet]),
  )
  world.settings.tool = :paint(brush)
  middle = world.camera.view.place_under(400.0, 600.0)
  start_drag(edit world, (300.0, 600.0), (500.0, 600.0))
  run(edit world, 30)
  expect stitches_near(world, middle, brush.radius - 1.5) == Set.of(stitches)
}

test "paint far below the edge of a phone that shows all is worked in its turn" {
  set_time_limit(2m)
  var world = World(390.0, 800.0)
  world.settings = Settings { pace: :hurried, has_friezes: false }
  world.handle(:zoom(0.0))
  world.step(0.0)
  middle = world.camera.view.place_under(200.0, 580.0)
  start_drag(edit world, (100.0, 580.0), (300.0, 580.0))
  run(edit world, 40)
  expect stitches_near(world, middle, 1.5) == Set.of([Stitch.cloth])
}

test "a stroke is unbroken if the hand rests while the pillow moves on" {
  var world = small_screen()
  start_drag(edit world, (480.0, 700.0), (500.0, 700.0))
  run(edit world, 2)
  passed = world.camera.view.place_under(500.0, 700.0)
  run(edit world, 2)
  world.handle(:move(Motion { x: 520.0, y: 700.0, dx: 20.0, pointer_count: 1 }))
  expect world.sketch.at(passed).dense > 0
}

type Frames = Int where 0 <= it <= 8
data Leg { rest: Frames, dx: i8, dy: i8 }

test "a brush paints all that passes under it" (brush: Brush, pace: Pace, legs: [Leg; 3]) {
  set_time_limit(2m)
  var world = small_screen(), at = Point { x: 500.0, y: 700.0 }
  world.settings = Settings { tool: :paint(brush), pace }
  world.handle(:press(at))
  for leg in legs {
    var passed: List<Vec2> = [world.place_under(at)]
    for _ in 0..leg.rest {
      world.step(0.25)
      passed.push(world.place_under(at))
    }

    (dx, dy) = (F64(leg.dx), F64(leg.dy) / 4)
    at = Point { x: at.x + dx, y: at.y + dy }
    world.handle(:move(Motion { x: at.x, y: at.y, dx, dy, pointer_count: 1 }))
    for place in passed + [world.place_under(at)] {
      expect world.sketch.at(place).depth() > brush.radius - 1
    }
  }
}

test "scissors that rest among the threads move on with them, and cut none" {
  var world = small_screen()
  world.settings = Settings { tool: :snip, pace: :hurried }
  for x in 400..600 by 10 {
    world.handle(:press(Point { x: F64(x), y: 470.0 }))
    run(edit world, 1)
    world.handle(:move(Motion { x: F64(x), y: 470.0, pointer_count: 1 }))
    expect world.maker.bobbins_at_work() == 1000
  }
}

test "a drag that starts on the lace moves the pillow, and paints nothing" {
  var world = small_screen()
  held = world.camera.view.place_under(500.0, 350.0)
  start_drag(edit world, (500.0, 350.0), (540.0, 470.0))
  expect world.camera.view.place_under(540.0, 470.0) == held and world.sketch.stroke_count == 0
}

test "a pinch ahead of the edge paints nothing, even once a finger has lifted" {
  var world = small_screen()
  world.handle(:press(Point { x: 500.0, y: 600.0 }))
  world.handle(:move(Motion { x: 500.0, y: 600.0, scale: 1.5, pointer_count: 2 }))
  world.handle(:move(Motion { x: 510.0, y: 600.0, dx: 10.0, pointer_count: 1 }))
  expect world.camera.view.scale == 6.0 and world.sketch.stroke_count == 0
}

test "a tap of the scissors cuts the one thread under them, and its bobbin falls away" {
  var world = small_screen()
  world.settings.tool = :snip
  tap(edit world, (500.0, 700.0))
  expect world.maker.bobbins_at_work() == 1000

  hanging = world.fringe.hanging[500]
  world.tap(hanging.top.mix(hanging.head, 0.25))
  expect world.maker.lace.cut_bobbins.map(bobbin => bobbin.thread) == [500]
  run(edit world, 1)
  expect world.fringe.falling[500].head.y > hanging.head.y + 20
  run(edit world, 2)
  expect world.fringe.falling.size == 0 and world.fringe.hanging.size == 999
}

test "a tap of the scissors on a bobbin cuts its own thread, and not one behind it" {
  var world = small_screen()
  world.settings.tool = :snip
  hanging = world.fringe.hanging[501]
  down = (hanging.head - hanging.top).normalize_or_zero()

  // This is on the bulb of its handle.
  world.tap(hanging.head + down * 6.2 + down.perpendicular() * each(F32(-0.3), 0.3))
  expect world.maker.lace.cut_bobbins.map(bobbin => bobbin.thread) == [501]
}

test "a slash cuts the threads that it crosses, and the chosen silk replaces them" {
  var world = small_screen()
  world.settings = Settings { tool: :snip, silk: :fern }
  start_drag(edit world, (480.0, 430.0), (520.0, 430.0))

  // There are two threads to a pitch, though they don't hang quite straight.
  cut = world.maker.lace.cut_bobbins
  expect 17 <= cut.size <= 23 and cut.all(bobbin => (in_pitches(bobbin.tip).x - 249).abs() < 7)
  run(edit world, 15)
  expect world.fringe.hanging.count((_, hanging) => hanging.yarn == :fern) == cut.size
  audit(world.maker)
}

test "without friezes, the lace is plain net" {
  var world = small_screen()
  world.settings.has_friezes = false
  middle = world.camera.view.place_under(500.0, 600.0)
  run(edit world, 30)
  expect stitches_near(world, middle, 40) == Set.of([Stitch.tulle])
}

test "a touch in the folds lights the thread that's seen there" {
  var world = small_screen()
  spans = world.maker.lace.panels[10].turns[..20].filter_map(turn => turn.strands[0]?.span)
  for span in spans {
    world.tap(draped(in_pitches(span.to), F32(world.maker.beat)))
    expect world.lit_bobbin()?.thread == span.thread
  }
}
