// Looks at the curtain, and keeps up with its working edge.
import extra/gestures { Motion }
import ./rules/edge { column_count }
import ./viewport { Viewport }

const middle = F64(column_count - 1) / 2.0
const widest_view = F64(column_count + 40)

// The edge's scallops and notches reach about this far above its lowest points.
const edge_depth = 20.0

pub type CurtainCamera { pub readonly view: Viewport }

// Starts close enough to make out the net, with the working edge just below the middle.
pub fn CurtainCamera.new(width: F64, height: F64, edge_y: F64) -> CurtainCamera {
  scale = max(height / 190.0, 3.0)
  var camera = CurtainCamera { view: Viewport { x: middle, y: edge_y, scale, width, height } }
  camera.go_to_edge(edge_y)
  camera
}

pub fn CurtainCamera.resize(edit self, width: F64, height: F64) {
  (@view.width, @view.height) = (width, height)
}

pub fn CurtainCamera.follow(edit self, motion: Motion) { @view.follow(motion, @farthest_scale()) }

pub fn CurtainCamera.zoom(edit self, factor: F64) { @follow(@view.zoom_by(factor)) }

pub fn CurtainCamera.can_zoom_out(self) -> Bool { @view.scale > @farthest_scale() }

fn CurtainCamera.farthest_scale(self) -> F64 { min(@view.width / widest_view, 3.0) }

pub fn CurtainCamera.go_to_edge(edit self, edge_y: F64) {
  @view.y = edge_y - 0.04 * @view.height / @view.scale
}

pub fn CurtainCamera.sees_edge(self, edge_y: F64) -> Bool {
  (edge_y - @view.y).abs() < @view.half_height()
}

// Keeps up with the working edge, unless the visitor has left it to look at older lace.
pub fn CurtainCamera.follow_edge(edit self, edge_y: F64, moved: F64) {
  if edge_y < @view.y + @view.half_height() + edge_depth { @view.y += moved }
}

// Stops the lace from being dragged out of sight. The keyboard taps the middle of the window, so
// that can go as far as a hem, unless most of the lace's width is in view.
pub fn CurtainCamera.keep_between(edit self, top: F64, bottom: F64) {
  slack = (widest_view - @view.width / @view.scale).clamp(0.0, middle + 1.0)
  @view.x = @view.x.clamp(middle - slack, middle + slack)
  @view.y = min(max(@view.y, top + 0.35 * @view.height / @view.scale), bottom)
}
