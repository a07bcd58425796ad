// A visitor who tries everything, at random.
import random { Rng }
import shading { Vec2 }
import extra/gestures { Motion }
import ./curve { growth, in_pitches }
import ./lace { kept_rows }
import ./pattern/sketch { Brush }
import ./rules/bobbin { ThreadId, Yarn }
import ./rules/measure { pitch }
import ./testing/audit { audit, audit_light, longest_mend }
import ./testing/worlds { first_screen, piece_of, small_screen, threads_at_work }
import ./world { Input, Pace, Point, Settings, World }

// Half of these are near the working edge, where the tools and the lacemaker meet.
fn random_point(edit rng: Rng, world: World) -> Point {
  edge = (world.maker.beat - F64(world.camera.view.area().top_left.y)) * world.camera.view.scale
  near_edge = edge + (rng.float() - 0.5) * 40.0 * world.camera.view.scale
  Point {
    x: rng.float() * 1000.0,
    y: if rng.chance(0.5) { near_edge } else { rng.float() * 760.0 },
  }
}

fn random_settings(edit rng: Rng) -> Settings {
  Settings {
    tool: if rng.chance(0.4) { :snip } else { :paint(Brush.all[rng.below(Brush.all.size)]) },
    silk: Yarn.all[rng.below(Yarn.all.size)],
    pace: Pace.all[rng.below(Pace.all.size)],
    has_friezes: rng.chance(0.7),
  }
}

fn random_gesture(edit rng: Rng, world: World) -> List<Input> {
  (from, to) = (random_point(edit rng, world), random_point(edit rng, world))
  motion = Motion { x: to.x, y: to.y, dx: to.x - from.x, dy: to.y - from.y, pointer_count: 1 }
  match rng.below(14) {
    0..=3 => [:press(from), :hover(to), :move(motion)]
    4..=7 => [:press(from), :tap(from)]
    8 => [:snip_lit_thread]
    9 => [:let_go]
    10 => [:zoom((2.0 + rng.float() * 8.0) / world.camera.view.scale)]
    11 | 12 => [:undo_snip]
    else => [:go_to_edge]
  }
}

// Only the scissors and the lit thread's button may cut, and the button cuts just that thread.
// Only an undo hangs any in.
fn handle_and_check(edit world: World, input: Input) {
  var expected = threads_at_work(world)
  if input is :snip_lit_thread and world.journey is some(lit) {
    _ = expected.swap_remove(lit.thread)
  }

  (ended_before, first_new) = (world.maker.lace.cut_bobbins.size, world.maker.pillow.next_thread)
  world.handle(input)
  if input is :undo_snip {
    for thread in first_new..world.maker.pillow.next_thread { expected.add(thread) }
  }

  if world.settings.tool == :snip and input is :move(_) | :tap(_) {
    for bobbin in world.maker.lace.cut_bobbins[ended_before..] {
      _ = expected.swap_remove(bobbin.thread)
    }
  }

  expect threads_at_work(world) == expected
}

// Each thread has to hang from the end of its last strand, as far as that has been drawn.
fn audit_fringe(world: World) {
  panels = world.maker.lace.panels
  var ends = Map<ThreadId, Vec2>()
  for panel in panels[panels.size - 6..] {
    for turn in panel.turns {
      grown = growth(F32(turn.beat), F32(world.maker.beat))
      for laid in turn.strands {
        span = laid?.span else continue
        ends[span.thread] = in_pitches(span.from).mix(in_pitches(span.to), grown)
      }
    }
  }

  for slot in world.maker.pillow.slots {
    :held(bobbin) = slot else continue
    end = if bobbin.laid == 0 { in_pitches(bobbin.hung_at) } else { ends[bobbin.thread] }
    expect (world.fringe.hanging[bobbin.thread].top - end).length() < 0.001
  }
}

// Several gestures may come between two frames, and a frame may take no time at all.
fn visit_for_a_frame(edit world: World, edit rng: Rng) {
  if rng.chance(0.2) { world.settings = random_settings(edit rng) }
  while rng.chance(0.4) {
    for input in random_gesture(edit rng, world) { handle_and_check(edit world, input) }
  }

  world.step([0.0, 1.0 / 60, 0.25, 0.25][rng.below(4)])
  expect Set.of(world.fringe.hanging.keys()) == threads_at_work(world)
}

// Audits the world ten times in a visit of this many rows, and again once it's been left to mend.
fn visit(seed: Int, rows: F64) -> World {
  var world = small_screen(), rng = random.new(seed)
  for _ in 0..10 {
    until = world.maker.beat + rows / 10
    while world.maker.beat < until { visit_for_a_frame(edit world, edit rng) }
    audit(world.maker)
    audit_light(world)
    audit_fringe(world)
    expect F64(world.maker.first_open_row()) > world.maker.beat - 20
  }

  world.settings.pace = :hurried
  until = world.maker.beat + longest_mend
  while world.maker.beat < until { world.step(0.25) }
  expect world.maker.bobbins_at_work() == 1000
  audit(world.maker)
  audit_light(world)
  world
}

test "the rules hold through any mix of painting, snipping, undoing and touching" (seed: Int) {
  set_time_limit(4m)
  _ = visit(seed, 50)
}

test "the rules hold when a random visit goes on until its own lace is on the roller" {
  set_time_limit(4m)
  world = visit(1, kept_rows + 100)

  // The gestures did land.
  silks = world.maker.lace.cut_bobbins.count(bobbin => bobbin.yarn != :linen)
  expect world.roller_y() > first_screen().maker.beat
    and world.sketch.stroke_count > 100
    and silks > 1000

  // Every thread in the lace just below the roller still has its bobbin's account.
  top = world.maker.lace.top.ceil_div(pitch)
  piece = piece_of(world, (0, 1000), (2 * top, 2 * top + 400))
  expect piece.accounts.size > 1000 and piece.accounts.all((_, account) => account.elsewhere >= 0)
}
