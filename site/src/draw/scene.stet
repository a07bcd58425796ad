// Puts the picture together: all that lies on the pillow, and then the pillow under it.
import browser
import graphics { Fragment, Frame, RenderPass, Texture }
import shading { Rgb, black, transparent, vec2 }
import ../world { World }
import ./backdrop { Backdrop }
import ./bobbins
import ./colors { as_light, brass }
import ./glow
import ./lens { Lens }
import ./outline
import ./pins
import ./rings { Ring }
import ./roller
import ./threads { Threads }

// All that's kept on the GPU between frames. It can be made again from the World at any time.
pub type Scene { threads: Threads, backdrop: Backdrop }

pub fn Scene.new(world: World) -> Scene { Scene { threads: Threads(), backdrop: Backdrop(world) } }

pub fn Scene.draw(edit self, world: World, canvas: HTMLCanvasElement) {
  var frame = Frame.new(canvas)
  lens = lens_on(world, frame.height)
  @threads.update(world.maker.lace, lens)
  @backdrop.update(world)
  work = frame.render_to_texture(
    frame.width,
    frame.height,
    transparent,
    (edit pass) => @draw_work(edit pass, world, lens),
  )
  frame.render_to_screen(black, (edit pass) => {
    @lay_on_pillow(edit pass, work, world.settings.has_friezes, lens)
    if world.framing.frame is some(framed) { outline.draw(edit pass, framed, lens) }
  })
}

fn lens_on(world: World, pixels_high: Int) -> Lens {
  view = world.camera.view.area()
  Lens {
    view,
    pixel: view.size.y / F32(pixels_high),
    beat: F32(world.maker.beat),
    roller_y: F32(world.roller_y()),
    seconds: F32(world.seconds),
  }
}

fn Scene.draw_work(self, edit pass: RenderPass, world: World, lens: Lens) {
  pass.camera = lens.view
  bobbins.draw(edit pass, world.fringe, lens)
  @threads.draw(edit pass, lens)
  pins.draw(edit pass, world.maker.lace, lens)
  if world.journey is some(journey) {
    glow.draw(edit pass, journey, world.fringe.hanging.get(journey.thread), lens)
  }

  roller.draw(edit pass, lens)

  // The roller is thick enough to hide a few rows that it has yet to wind.
  glow.draw_ends(edit pass, world, lens)
  if world.hand() is some(center) and world.settings.tool.reach() is some(radius) {
    cursor = Ring { center, radius, color: brass }
    rings.draw(edit pass, [cursor], lens)
  }
}

fn Scene.lay_on_pillow(self, edit pass: RenderPass, work: Texture, has_friezes: Bool, lens: Lens) {
  pass.camera = lens.view
  pass.fill(pixel => {
    velvet = @backdrop.color_at(pixel.position_2d(), has_friezes, lens)
    as_light(laid_over(velvet, work, pixel, lens) * lamplight(pixel))
  })
}

pub fn laid_over(velvet: Rgb, work: Texture, pixel: Fragment, lens: Lens) -> Rgb {
  under = velvet * (1 - 0.6 * shadow(work, pixel, lens))
  over = work.sample(pixel.uv)
  under * (1 - over.a) + over.rgb()
}

// The lamp is above and to the left.
fn shadow(work: Texture, pixel: Fragment, lens: Lens) -> F32 {
  var sum: F32 = 0
  for offset in [vec2(0.3, 0.5), vec2(0.5, 0.55), vec2(0.35, 0.75), vec2(0.58, 0.82)] {
    sum += work.sample(pixel.uv - offset / lens.view.size).a
  }

  sum / 4
}

fn lamplight(pixel: Fragment) -> F32 { 1.05 - 0.4 * (pixel.uv - vec2(0.47, 0.42)).length_squared() }
