// Lights one thread's journey, and dims everything else.
import gpu
import graphics { RenderPass }
import shading { Quad, Vec2, abs, rgb, sin, smoothstep, white }
import ../curve { in_pitches }
import ../drape { draped }
import ../fringe { Hanging }
import ../journey { Journey }
import ../world { World }
import ./bobbins
import ./lens { Lens }
import ./ribbon { Ribbon, Strip }
import ./rings { Ring }

const filament = rgb(1.3, 1.15, 0.62)
const halo = rgb(1, 0.55, 0.12)
const dusk = rgb(0.46, 0.54, 0.76)
const rows_lit_per_second: F32 = 160

// `hanging` is the thread's bobbin, if that's in the fringe.
pub fn draw(edit pass: RenderPass, journey: Journey, hanging: Hanging?, lens: Lens) {
  dimmed = white.mix(dusk, smoothstep(0, 0.4, F32(journey.seconds)))
  pass.fill_with_alpha(:multiply, _ => dimmed.opaque())

  ribbons = gpu.Buffer.of(lit_ribbons(journey, lens))
  draw_halo(edit pass, ribbons, lens)
  draw_filament(edit pass, ribbons, lens)
  if hanging is some(bobbin) {
    bobbins.draw_lit(edit pass, journey.thread, bobbin, filament, lens)
  }
}

// A ring marks each end of the lit thread, unless that end is on its bobbin or on the roller.
pub fn draw_ends(edit pass: RenderPass, world: World, lens: Lens) {
  bobbin = world.lit_bobbin() else return
  var ends: List<Vec2> = [in_pitches(bobbin.hung_at)]
  if not world.fringe.hanging.has(bobbin.thread) { ends.push(in_pitches(bobbin.tip)) }
  radius = max(0.8, 7 * lens.pixel)
  centers = ends.filter(end => end.y >= lens.roller_y).map(end => draped(end, lens.beat))
  rings.draw(edit pass, centers.map(center => Ring { center, radius, color: filament }), lens)
}

fn lit_ribbons(journey: Journey, lens: Lens) -> List<Ribbon> {
  reach = F32(journey.seconds) * rows_lit_per_second
  least_girth = max(0.14, lens.pixel)
  journey.steps
    .filter(
      step => lens.shows(step.curve.to) and abs(step.curve.from.y - journey.touched.y) < reach
    )
    .map(step => Ribbon { curve: step.curve, color: filament, least_girth, began: F32(step.began) })
}

// Pulses run down the halo, the way that the thread was laid.
fn draw_halo(edit pass: RenderPass, ribbons: gpu.Buffer<Ribbon>, lens: Lens) {
  radius = max(2.5, 14 * lens.pixel)
  pass.draw_quads(
    ribbons,
    :sum,
    ribbon => Quad.square(ribbon.curve.from + lens.fold_at(ribbon.curve.from).shift, radius),
    (pixel, ribbon) => {
      nearness = smoothstep(0.5, 0, (pixel.uv - 0.5).length())
      pulse = 1 + 1.6 * smoothstep(0.8, 1, sin(ribbon.curve.from.y * 0.1 - lens.seconds * 4))
      (halo * (nearness * nearness * pulse * 0.8 / radius)).with_alpha(0)
    },
  )
}

fn draw_filament(edit pass: RenderPass, ribbons: gpu.Buffer<Ribbon>, lens: Lens) {
  strip = Strip.for_lens(lens)
  pass.draw(
    :triangle_strip,
    ribbons.size * strip.vertices_each(),
    1,
    :alpha,
    (vertex, _) => strip.vertex(ribbons.items(), vertex, lens),
    (_, fiber, _) => fiber.shade(lens),
  )
}
