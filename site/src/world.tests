import random { Rng }
import ./curve { Curve, growth, in_pitches }
import ./drape { draped }
import ./lace { kept_rows }
import ./pattern/shapes { distance_to_segment }
import ./readouts { Account }
import ./rules/stitch { Stitch }
import ./testing/audit { audit, audit_light, longest_mend }
import ./testing/makers { crest_of, lone_strands, turns_in }
import ./testing/visitor { pan, run, start_drag, tap, touch }
import ./testing/worlds {
  bare_world, bobbins_and_pins, card, first_screen, hurried, piece_of, slashed_world, small_screen,
  spans_of, threads_at_work, with_scissors,
}

fn stitches_near(world: World, place: Vec2, radius: F32) -> Set<Stitch> {
  knots = turns_in(world.maker.lace).map(pin => pin.knot)
  Set.of(
    knots.filter(knot => (in_pitches(knot.at) - place).length() < radius).map(knot => knot.stitch)
  )
}

test "each brush's paint is worked in its own stitches" {
  var world = small_screen()
  (brush, stitches) = each(
    (Brush.dense, [Stitch.cloth, :cloth]),
    (Brush.veil, [Stitch.half, :half]),
    (Brush.open, [Stitch.torchon, :eyelet]),
  )
  world.settings.tool = :paint(brush)
  middle = world.camera.place_under(400.0, 600.0)
  start_drag(edit world, (300.0, 600.0), (500.0, 600.0))
  run(edit world, 30)
  expect stitches_near(world, middle, brush.radius - 1.5) == Set.of(stitches)
}

test "paint far below the edge of a phone that shows all is worked in its turn" {
  set_time_limit(2m)
  var world = World(390.0, 800.0)
  world.settings = Settings { pace: :hurried, has_friezes: false }
  world.handle(:zoom(0.0))
  world.step(0.0)
  middle = world.camera.place_under(200.0, 580.0)
  start_drag(edit world, (100.0, 580.0), (300.0, 580.0))
  run(edit world, 40)
  expect stitches_near(world, middle, 1.5) == Set.of([Stitch.cloth])
}

test "a stroke is unbroken if the hand rests while the pillow moves on" {
  var world = small_screen()
  start_drag(edit world, (480.0, 700.0), (500.0, 700.0))
  run(edit world, 2)
  passed = world.camera.place_under(500.0, 700.0)
  run(edit world, 2)
  world.handle(:move(Motion { x: 520.0, y: 700.0, dx: 20.0, pointer_count: 1 }))
  expect world.sketch.at(passed).dense > 0
}

type Frames = Int where 0 <= it <= 8
data Leg { rest: Frames, dx: i8, dy: i8 }

test "a brush paints all that passes under it" (brush: Brush, pace: Pace, legs: [Leg; 3]) {
  set_time_limit(2m)
  var world = small_screen(), at = Point { x: 500.0, y: 700.0 }
  world.settings = Settings { tool: :paint(brush), pace }
  world.handle(:press(at))
  for leg in legs {
    var passed: List<Vec2> = [world.place_under(at)]
    for _ in 0..leg.rest {
      world.step(0.25)
      passed.push(world.place_under(at))
    }

    (dx, dy) = (F64(leg.dx), F64(leg.dy) / 4)
    at = Point { x: at.x + dx, y: at.y + dy }
    world.handle(:move(Motion { x: at.x, y: at.y, dx, dy, pointer_count: 1 }))
    for place in passed + [world.place_under(at)] {
      expect world.sketch.at(place).depth() > brush.radius - 1
    }
  }
}

test "scissors that rest among the threads move on with them, and cut none" {
  var world = small_screen()
  world.settings = Settings { tool: :snip, pace: :hurried }
  for x in 400..600 by 10 {
    world.handle(:press(Point { x: F64(x), y: 470.0 }))
    run(edit world, 1)
    world.handle(:move(Motion { x: F64(x), y: 470.0, pointer_count: 1 }))
    expect world.maker.bobbins_at_work() == 1000
  }
}

test "a drag that starts on the lace moves the pillow, and paints nothing" {
  var world = small_screen()
  held = world.camera.place_under(500.0, 350.0)
  start_drag(edit world, (500.0, 350.0), (540.0, 470.0))
  expect world.camera.place_under(540.0, 470.0) == held and world.sketch.stroke_count == 0
}

test "a pinch ahead of the edge paints nothing, even once a finger has lifted" {
  var world = small_screen()
  world.handle(:press(Point { x: 500.0, y: 600.0 }))
  world.handle(:move(Motion { x: 500.0, y: 600.0, scale: 1.5, pointer_count: 2 }))
  world.handle(:move(Motion { x: 510.0, y: 600.0, dx: 10.0, pointer_count: 1 }))
  expect world.camera.scale == 6.0 and world.sketch.stroke_count == 0
}

test "a tap of the scissors cuts the one thread under them, and its bobbin falls away" {
  var world = small_screen()
  world.settings.tool = :snip
  tap(edit world, (500.0, 700.0))
  expect world.maker.bobbins_at_work() == 1000

  hanging = world.fringe.hanging[500]
  world.tap(hanging.top.mix(hanging.head, 0.25))
  expect world.maker.lace.cut_bobbins.map(bobbin => bobbin.thread) == [500]
  run(edit world, 1)
  expect world.fringe.falling[500].head.y > hanging.head.y + 20
  run(edit world, 2)
  expect world.fringe.falling.size == 0 and world.fringe.hanging.size == 999
}

test "a tap of the scissors on a bobbin cuts its own thread, and not one behind it" {
  var world = small_screen()
  world.settings.tool = :snip
  hanging = world.fringe.hanging[501]
  down = (hanging.head - hanging.top).normalize_or_zero()

  // This is on the bulb of its handle.
  world.tap(hanging.head + down * 6.2 + down.perpendicular() * each(F32(-0.3), 0.3))
  expect world.maker.lace.cut_bobbins.map(bobbin => bobbin.thread) == [501]
}

test "a slash cuts the threads that it crosses, and the chosen silk replaces them" {
  var world = small_screen()
  world.settings = Settings { tool: :snip, silk: :fern }
  start_drag(edit world, (480.0, 430.0), (520.0, 430.0))

  // There are two threads to a pitch, though they don't hang quite straight.
  cut = world.maker.lace.cut_bobbins
  expect 17 <= cut.size <= 23 and cut.all(bobbin => (in_pitches(bobbin.tip).x - 249).abs() < 7)
  run(edit world, 15)
  expect world.fringe.hanging.count((_, hanging) => hanging.yarn == :fern) == cut.size
  audit(world.maker)
}

test "without friezes, the lace is plain net" {
  var world = small_screen()
  world.settings.has_friezes = false
  middle = world.camera.place_under(500.0, 600.0)
  run(edit world, 30)
  expect stitches_near(world, middle, 40) == Set.of([Stitch.tulle])
}

test "a touch in the folds lights the thread that's seen there" {
  var world = small_screen()
  spans = world.maker.lace.panels[10].pins[..20].filter_map(pin => pin.strands[0]?.span)
  for span in spans {
    world.tap(draped(in_pitches(span.to), F32(world.maker.beat)))
    expect world.lit_bobbin()?.thread == span.thread
  }
}

// ## Holes

test "no pin is counted while no thread is at work" {
  var world = bare_world(0), idle_frames = 0
  for _ in 0..15 * 4 {
    if bobbins_and_pins(world) is (0, pins) {
      expect pins == 31_110
      idle_frames += 1
    }

    world.step(0.25)
  }

  expect idle_frames > 11 * 4 and bobbins_and_pins(world) == (1000, 32_909)
}

test "the bare pins in a slash's hole aren't counted" {
  expect bobbins_and_pins(slashed_world(20)) == (1000, 42_963)
}

test "every pin round a single snip is counted" {
  var world = with_scissors()
  tap(edit world, (510.0, 445.0))
  expect bobbins_and_pins(world) == (999, 31_110)
  run(edit world, 20)
  expect bobbins_and_pins(world) == (1000, 43_451)
}

// These threads are 0.44 wide.
test "the threads that cross a hole alone go straight from pin to pin" {
  lone = lone_strands(slashed_world(20).maker.lace)
  expect lone.size > 400
  for (pin, strand) in lone {
    (from, to) = (in_pitches(strand.span.from), in_pitches(strand.span.to))
    for k in 0..=24 {
      expect distance_to_segment(Curve.of(pin, strand).at(F32(k) / 24).xy(), from, to) < 0.1
    }
  }
}

test "a touch on a lone thread lights it, along the curve that's drawn" {
  set_time_limit(2m)
  var world = slashed_world(20)
  for (pin, strand) in lone_strands(world.maker.lace) {
    curve = Curve.of(pin, strand)
    touch(edit world, curve.at(0.5).xy())
    journey = world.journey else panic("there's a thread there")
    expect journey.thread == strand.span.thread and journey.steps.any(step => step.curve == curve)
  }
}

// ## Any window

type Pixels = Int where 200 <= it <= 4000

test "paint takes wherever a window can show the pillow ahead" (width: Pixels, height: Pixels) {
  set_time_limit(2m)
  var world = World(F64(width), F64(height))
  for factor in [1.0, 0.5, 0.0] {
    world.handle(:zoom(factor))
    pan(edit world, 0.0, -99_999.0)
    for tenths in 5..=10 {
      point = Point { x: F64(width) / 2, y: F64(height * tenths) / 10 }
      place = world.place_under(point)
      world.handle(:tap(point))
      expect world.sketch.at(place).dense > 2 or not world.maker.is_ahead(place)
    }

    expect world.maker.is_ahead(world.camera.place_under(0.0, F64(height)))
  }
}

test "the middle of a wide window, where Enter taps, can be brought to the first thread" {
  var world = World(2560.0, 1300.0)
  world.handle(:zoom(99.0))
  pan(edit world, 99_999.0, 0.0)
  expect world.camera.place_under(1280.0, 650.0).x < 0
}

test "close up, the middle of any window goes as far as each hem" (width: Pixels, height: Pixels) {
  set_time_limit(2m)
  var world = World(F64(width), F64(height))
  world.handle(:zoom(99.0))
  for (dx, hem) in [(99_999.0, F32(-1)), (-99_999.0, 499)] {
    pan(edit world, dx, 0.0)
    expect world.camera.place_under(F64(width) / 2, 0.0).x == hem
  }
}

// ## The roller

test "the card tells of the roller from the moment that it turns" {
  set_time_limit(2m)
  var world = first_screen()
  world.settings.pace = :hurried
  tap(edit world, (500.0, 250.0))
  number = card(world).number

  // It's 572 rows from the first screen to row 700.
  for frame in 0..=70 * 4 {
    expect card(world).number == number and card(world).starts_on_roller == (F64(frame) * 2.5 > 572)
    world.step(0.25)
  }
}

test "for a thread that was hung in later, it waits until the roller has passed that place" {
  set_time_limit(2m)
  var world = slashed_world(20)
  silk = world.maker.bobbin_of(1060) else panic("it was hung in the hole")
  while world.maker.lace.top < silk.hung_at.y - 3 * pitch { world.step(0.25) }
  touch(edit world, in_pitches(spans_of(silk.thread, world)[30].to))
  expect card(world).number == 1061

  // Each of these steps turns the roller by less than one unit.
  var offsets = Set<Int>()
  while world.maker.lace.top < silk.hung_at.y + 2 {
    offset = world.maker.lace.top - silk.hung_at.y
    expect card(world).starts_on_roller == (offset > 0)
    if offset >= -1 { audit_light(world) }
    offsets.add(offset)
    world.step(0.003)
  }

  expect offsets.has(0) and offsets.has(1)
}

test "the card of a thread that's still at work says nothing of the roller" {
  set_time_limit(2m)
  var world = hurried(first_screen(), 130)
  tap(edit world, (640.0, 400.0))
  expect world.roller_y() == 728.0 and card(world).left > 0 and not card(world).starts_on_roller
  for slot in world.maker.pillow.slots {
    expect slot is :held(bobbin) and not Account.of(bobbin, world.maker.lace).starts_on_roller
  }
}

test "a thread stays lit as it runs out and goes onto the roller, until the last of it has gone" {
  set_time_limit(2m)
  var world = small_screen()
  world.settings.pace = :hurried
  tap(edit world, (500.0, 300.0))
  thread = world.journey?.thread else panic("there's lace there")
  run(edit world, 60)
  spent = world.lit_bobbin() else panic("it should still be lit")
  expect spent.thread == thread and spent.cut_off > 0 and world.maker.lace.top > 0

  while world.maker.lace.top <= spent.tip.y {
    expect world.journey?.thread == thread
    audit_light(world)
    world.step(0.25)
  }

  expect world.journey is none and world.lit_bobbin() is none
}

// The first 48 rows are on the roller.
fn rolled_world() -> World {
  world = hurried(small_screen(), 62)
  expect world.roller_y() == 48.0
  world
}

test "a touch finds any thread below the roller, and none that's wound onto it" {
  set_time_limit(2m)
  var world = rolled_world(), touched = 0
  panels = world.maker.lace.panels
  for panel in panels[..8] + [panels[150]] {
    for pins in panel.pins.chunks(25) {
      strand = pins[0].strands[0] else panic("nothing has been snipped")
      if strand.span.to.y < world.maker.lace.top { continue }
      touch(edit world, crest_of(pins[0], strand))
      expect world.lit_bobbin()?.thread == strand.span.thread
      audit_light(world)
      touched += 1
    }
  }

  expect touched > 100

  // The edge was scalloped, so the oldest panels still have some strands up here. It's just out
  // of reach of a hem's strand, which comes down two rows.
  for x in 0..500 by 5 {
    touch(edit world, Vec2 { x: F32(x), y: 41 })
    expect world.journey is none
  }
}

test "a thread that's touched once the roller has turned is lit from its start, and as it grows" {
  set_time_limit(2m)
  var world = rolled_world()
  tap(edit world, (500.0, 350.0))
  touched = world.lit_bobbin() else panic("there's lace there")
  expect touched.cut_off == 0
  for _ in 0..5 {
    run(edit world, 1)
    audit_light(world)
  }

  steps = world.journey?.steps else panic("it should still be lit")
  expect steps[0].curve.from == in_pitches(touched.hung_at)
  expect steps[steps.size - 1].curve.to.y > in_pitches(touched.tip).y + 10
}

// ## A visitor who tries everything

// Half of these are near the working edge, where the tools and the lacemaker meet.
fn random_point(edit rng: Rng, world: World) -> Point {
  edge = (world.maker.beat - F64(world.camera.view().top_left.y)) * world.camera.scale
  near_edge = edge + (rng.float() - 0.5) * 40.0 * world.camera.scale
  Point {
    x: rng.float() * 1000.0,
    y: if rng.chance(0.5) { near_edge } else { rng.float() * 760.0 },
  }
}

fn random_settings(edit rng: Rng) -> Settings {
  Settings {
    tool: if rng.chance(0.4) { :snip } else { :paint(Brush.all[rng.below(Brush.all.size)]) },
    silk: Yarn.all[rng.below(Yarn.all.size)],
    pace: Pace.all[rng.below(Pace.all.size)],
    has_friezes: rng.chance(0.7),
  }
}

fn random_gesture(edit rng: Rng, world: World) -> List<Input> {
  (from, to) = (random_point(edit rng, world), random_point(edit rng, world))
  motion = Motion { x: to.x, y: to.y, dx: to.x - from.x, dy: to.y - from.y, pointer_count: 1 }
  match rng.below(14) {
    0..=3 => [:press(from), :hover(to), :move(motion)]
    4..=7 => [:press(from), :tap(from)]
    8 => [:snip_lit_thread]
    9 => [:let_go]
    10 => [:zoom((2.0 + rng.float() * 8.0) / world.camera.scale)]
    11 | 12 => [:undo_snip]
    else => [:go_to_edge]
  }
}

// Only the scissors and the lit thread's button may cut, and the button cuts just that thread.
// Only an undo hangs any in.
fn handle_and_check(edit world: World, input: Input) {
  var expected = threads_at_work(world)
  if input is :snip_lit_thread and world.journey is some(lit) {
    _ = expected.swap_remove(lit.thread)
  }

  (ended_before, first_new) = (world.maker.lace.cut_bobbins.size, world.maker.pillow.next_thread)
  world.handle(input)
  if input is :undo_snip {
    for thread in first_new..world.maker.pillow.next_thread { expected.add(thread) }
  }

  if world.settings.tool == :snip and input is :move(_) | :tap(_) {
    for bobbin in world.maker.lace.cut_bobbins[ended_before..] {
      _ = expected.swap_remove(bobbin.thread)
    }
  }

  expect threads_at_work(world) == expected
}

// Each thread has to hang from the end of its last strand, as far as that has been drawn.
fn audit_fringe(world: World) {
  panels = world.maker.lace.panels
  var ends = Map<ThreadId, Vec2>()
  for panel in panels[panels.size - 6..] {
    for pin in panel.pins {
      grown = growth(F32(pin.beat), F32(world.maker.beat))
      for laid in pin.strands {
        span = laid?.span else continue
        ends[span.thread] = in_pitches(span.from).mix(in_pitches(span.to), grown)
      }
    }
  }

  for slot in world.maker.pillow.slots {
    :held(bobbin) = slot else continue
    end = if bobbin.laid == 0 { in_pitches(bobbin.hung_at) } else { ends[bobbin.thread] }
    expect (world.fringe.hanging[bobbin.thread].top - end).length() < 0.001
  }
}

// Several gestures may come between two frames, and a frame may take no time at all.
fn visit_for_a_frame(edit world: World, edit rng: Rng) {
  if rng.chance(0.2) { world.settings = random_settings(edit rng) }
  while rng.chance(0.4) {
    for input in random_gesture(edit rng, world) { handle_and_check(edit world, input) }
  }

  world.step([0.0, 1.0 / 60, 0.25, 0.25][rng.below(4)])
  expect Set.of(world.fringe.hanging.keys()) == threads_at_work(world)
}

// Audits the world ten times in a visit of this many rows, and again once it's been left to mend.
fn visit(seed: Int, rows: F64) -> World {
  var world = small_screen(), rng = random.new(seed)
  for _ in 0..10 {
    until = world.maker.beat + rows / 10
    while world.maker.beat < until { visit_for_a_frame(edit world, edit rng) }
    audit(world.maker)
    audit_light(world)
    audit_fringe(world)
    expect F64(world.maker.first_open_row()) > world.maker.beat - 20
  }

  world.settings.pace = :hurried
  until = world.maker.beat + longest_mend
  while world.maker.beat < until { world.step(0.25) }
  expect world.maker.bobbins_at_work() == 1000
  audit(world.maker)
  audit_light(world)
  world
}

test "the rules hold through any mix of painting, snipping, undoing and touching" (seed: Int) {
  set_time_limit(4m)
  _ = visit(seed, 50)
}

test "they still hold when such a visit goes on until its own lace is on the roller" {
  set_time_limit(4m)
  world = visit(1, kept_rows + 100)

  // The gestures did land.
  silks = world.maker.lace.cut_bobbins.count(bobbin => bobbin.yarn != :linen)
  expect world.roller_y() > head_start and world.sketch.stroke_count > 100 and silks > 1000

  // Every thread in the lace just below the roller still has its bobbin's account.
  top = world.maker.lace.top.ceil_div(pitch)
  piece = piece_of(world, (0, 1000), (2 * top, 2 * top + 400))
  expect piece.shares.size > 1000 and piece.shares.all((_, share) => share.elsewhere >= 0)
}
