// Does to a World what a visitor would. A point is in the window, and a place is on the flat lace.
import shading { Vec2, vec2 }
import extra/gestures { Motion }
import ../drape { draped }
import ../rules/bobbin { ThreadId }
import ../viewport { Viewport }
import ../world { Input, Point, World }
import ./makers { crests_of, turns_in }

pub fn run(edit world: World, seconds: Int) {
  for _ in 0..seconds * 4 { world.step(0.25) }
}

// ## Places and points

// The place that's this many millimeters across and down.
pub fn place_at(millimeters: (Int, Int)) -> Vec2 {
  vec2(F32(millimeters.0), F32(millimeters.1)) / 2
}

pub fn window_point(view: Viewport, place: Vec2) -> (F64, F64) {
  offset = (place - view.area().top_left).to_f64()
  (offset.x * view.scale, offset.y * view.scale)
}

// The curtain hangs in folds, which move a place a little.
pub fn seen_at(world: World, place: Vec2) -> (F64, F64) {
  window_point(world.camera.view, draped(place, F32(world.maker.beat)))
}

pub fn as_point(point: (F64, F64)) -> Point { Point { x: point.0, y: point.1 } }

// ## Gestures

pub fn tap(edit world: World, point: (F64, F64)) {
  for input in [Input.press(as_point(point)), :tap(as_point(point)), :lift] { world.handle(input) }
}

pub fn touch(edit world: World, place: Vec2) { tap(edit world, seen_at(world, place)) }

// This leaves the finger down.
pub fn start_drag(edit world: World, from: (F64, F64), to: (F64, F64)) {
  world.handle(:press(as_point(from)))
  drag_on(edit world, from, to)
}

pub fn drag_on(edit world: World, from: (F64, F64), to: (F64, F64)) {
  (dx, dy) = (to.0 - from.0, to.1 - from.1)
  world.handle(:move(Motion { x: to.0, y: to.1, dx, dy, pointer_count: 1 }))
}

pub fn drag_and_lift(edit world: World, from: (F64, F64), to: (F64, F64)) {
  start_drag(edit world, from, to)
  world.handle(:lift)
}

// The corners are in millimeters.
pub fn drag_frame(edit world: World, from: (Int, Int), to: (Int, Int)) {
  world.settings.tool = :keep
  drag_and_lift(edit world, seen_at(world, place_at(from)), seen_at(world, place_at(to)))
}

pub fn pan(edit world: World, dx: F64, dy: F64) {
  world.handle(:move(Motion { x: 0.0, y: 0.0, dx, dy }))
  world.step(0.0)
}

// Lights a thread halfway along, and leaves it lit.
pub fn light(edit world: World, thread: ThreadId) {
  crests = crests_of(thread, turns_in(world.maker.lace))
  touch(edit world, crests[crests.size / 2])
  expect world.journey?.thread == thread
}

pub fn snip_thread(edit world: World, thread: ThreadId) {
  light(edit world, thread)
  for input in [Input.snip_lit_thread, :let_go] { world.handle(input) }
}
