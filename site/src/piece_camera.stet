// Looks at an opened piece, which has edges and stays still.
import shading { Camera2d }
import extra/gestures { Motion }
import ./viewport { Viewport }

// `mount` is all that there is to look at.
pub type PieceCamera { pub readonly view: Viewport, mount: Camera2d }

// Starts with the whole mount just fitting the window.
pub fn PieceCamera.new(mount: Camera2d, width: F64, height: F64) -> PieceCamera {
  PieceCamera { view: fitting(mount, width, height), mount }
}

fn fitting(mount: Camera2d, width: F64, height: F64) -> Viewport {
  center = (mount.top_left + mount.size / 2).to_f64()
  scale = min(width / F64(mount.size.x), height / F64(mount.size.y))
  Viewport { x: center.x, y: center.y, scale, width, height }
}

fn PieceCamera.fitted(self) -> Viewport { fitting(@mount, @view.width, @view.height) }

// A piece that fitted the window still does.
pub fn PieceCamera.resize(edit self, width: F64, height: F64) {
  @view = if @can_zoom_out() {
    Viewport { ..@view, width, height }
  } else {
    fitting(@mount, width, height)
  }
}

// The middle of the window can go anywhere on the mount, and no farther. Zooming all the way out
// puts it back, except in a pinch, whose fingers hold the piece.
pub fn PieceCamera.follow(edit self, motion: Motion) {
  fitted = @fitted()
  @view.follow(motion, fitted.scale)
  (least, most) = (@mount.top_left.to_f64(), (@mount.top_left + @mount.size).to_f64())
  (@view.x, @view.y) = (@view.x.clamp(least.x, most.x), @view.y.clamp(least.y, most.y))
  if motion.scale < 1.0 and motion.pointer_count == 0 and @view.scale == fitted.scale {
    @view = fitted
  }
}

pub fn PieceCamera.zoom(edit self, factor: F64) { @follow(@view.zoom_by(factor)) }

pub fn PieceCamera.can_zoom_out(self) -> Bool { @view != @fitted() }
