// Everything that moves, and what a visitor can do to it. None of it needs a GPU.
import ./camera { Camera }
import ./lacemaker { Lacemaker }
import ./pattern/friezes

const beats_per_second = 2.5

// A visitor arrives to find this much already made.
const head_start = 128

pub type World {
  pub readonly maker: Lacemaker,
  pub readonly camera: Camera,
  pub readonly seconds: F64 = 0.0,
}

// The window's size is in CSS pixels.
pub fn World.new(width: F64, height: F64) -> World {
  var maker = Lacemaker()
  for _ in 0..head_start { maker.advance(1.0, friezes.mark_at) }
  World { camera: Camera(width, height, maker.beat), maker }
}

pub fn World.resize(edit self, width: F64, height: F64) { @camera.resize(width, height) }

pub fn World.step(edit self, seconds: F64) {
  beats = seconds * beats_per_second
  @seconds += seconds
  @maker.advance(beats, friezes.mark_at)
  @camera.follow_edge(beats)
}
