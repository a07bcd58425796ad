// Draws a kept piece, which lies flat on plain velvet.
import browser
import graphics { Frame, RenderPass, Texture }
import shading { Camera2d, black, transparent }
import ../inspection { Inspection }
import ./backdrop { cloth_at }
import ./colors { as_light }
import ./glow
import ./lens { Lens }
import ./scene { laid_over }
import ./threads { Threads }

// What's kept on the GPU between frames.
pub type FlatScene { threads: Threads = Threads() }

pub fn FlatScene.new() -> FlatScene { FlatScene {} }

pub fn FlatScene.draw(edit self, inspection: Inspection, canvas: HTMLCanvasElement) {
  var frame = Frame.new(canvas)
  lens = flat_lens(inspection.camera.view.area(), frame.height, F32(inspection.seconds))
  @threads.update(inspection.lace, lens)
  work = frame.render_to_texture(frame.width, frame.height, transparent, (edit pass) => {
    pass.camera = lens.view
    @threads.draw(edit pass, lens)
    if inspection.journey is some(journey) { glow.draw(edit pass, journey, none, lens) }
  })

  frame.render_to_screen(black, (edit pass) => lay_on_velvet(edit pass, work, lens))
}

pub fn flat_lens(view: Camera2d, pixels_high: Int, seconds: F32) -> Lens {
  Lens { view, pixel: view.size.y / F32(pixels_high), beat: 0, roller_y: 0, seconds, is_flat: true }
}

pub fn lay_on_velvet(edit pass: RenderPass, work: Texture, lens: Lens) {
  pass.camera = lens.view
  pass.fill(pixel => as_light(laid_over(cloth_at(pixel.position_2d()), work, pixel, lens)))
}
