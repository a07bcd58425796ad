// Draws the fringe: each bobbin, and the thread that it hangs by.
import gpu
import graphics { RenderPass }
import shading {
  Quad, Rgb, Rgba, Vec2, abs, black, exp, mix, random, saturate, sin, smoothstep, sqrt, vec2, white,
}
import ../fringe { Fringe, Hanging }
import ../spindle { bobbin_length, turned_radius, winding_radius }
import ./colors { boxwood, walnut, yarn_color }
import ./lens { Lens }

data Sprite { top: Vec2, head: Vec2, yarn: Rgb, wood: Rgb, girth: F32, fullness: F32, opacity: F32 }

fn Sprite.of(thread: Int, hanging: Hanging) -> Sprite {
  Sprite {
    top: hanging.top,
    head: hanging.head,
    yarn: yarn_color(hanging.yarn),
    wood: walnut.mix(boxwood, random(thread)),
    girth: if hanging.yarn == :linen { 0.06 } else { 0.13 },
    fullness: hanging.fullness,
    opacity: hanging.opacity,
  }
}

pub fn draw(edit pass: RenderPass, fringe: Fringe, lens: Lens) {
  draw_sprites(edit pass, fringe.hanging.map(Sprite.of) + fringe.falling.map(Sprite.of), lens)
}

pub fn draw_lit(edit pass: RenderPass, thread: Int, hanging: Hanging, light: Rgb, lens: Lens) {
  sprite = Sprite {
    ..Sprite.of(thread, hanging),
    yarn: light * 1.3,
    wood: boxwood * 1.2,
    girth: max(0.12, lens.pixel),
  }

  draw_sprites(edit pass, [sprite], lens)
}

fn draw_sprites(edit pass: RenderPass, list: [Sprite], lens: Lens) {
  sprites = gpu.Buffer.of(list)
  pass.draw_quads(
    sprites,
    :alpha,
    sprite => Quad.stroke(sprite.top, sprite.head, sprite.girth + lens.pixel),
    (pixel, sprite) => sprite.thread_color(sprite.from_head(pixel.position_2d()), lens),
  )
  pass.draw_quads(
    sprites,
    :premultiplied,
    sprite => Quad.stroke(sprite.head, sprite.head + sprite.down() * bobbin_length, 1.3),
    (pixel, sprite) => sprite.bobbin_color(sprite.from_head(pixel.position_2d()), lens),
  )
}

fn Sprite.down(self) -> Vec2 { (@head - @top).normalize_or_zero() }

// A place's distance to the right of the bobbin's axis, and along that from its head.
fn Sprite.from_head(self, place: Vec2) -> Vec2 {
  vec2((place - @head).cross(@down()), (place - @head).dot(@down()))
}

// Threads dim as they leave the lace, or a thousand of them would hide the pattern behind.
fn Sprite.thread_color(self, place: Vec2, lens: Lens) -> Rgba {
  from_lace = (@head - @top).length() + place.y
  strength = mix(0.9, 0.4, smoothstep(0, 12, from_lace)) * @opacity
  (@yarn * 0.85).with_alpha(lens.line_coverage(abs(place.x), @girth) * strength)
}

fn Sprite.bobbin_color(self, place: Vec2, lens: Lens) -> Rgba {
  winding = winding_radius(place.y, @fullness)
  radius = max(turned_radius(place.y), winding)
  across = place.x / max(radius, 0.01)
  turns = 1 + 0.08 * sin(place.y * 42 + across * 1.5) * smoothstep(0.1, 0.04, lens.pixel)
  polish = white * (0.35 * exp(-12 * (across + 0.4).powi(2)))
  surface = if winding >= radius { @yarn * turns } else { @wood + polish }
  lit = surface * (0.45 + 0.5 * sqrt(saturate(1 - across * across)) - 0.15 * across.clamp(-1, 1))

  shadow = 0.45 * smoothstep(0.4, -0.3, abs(place.x - 0.4) - turned_radius(place.y - 0.6))
  covered = lens.line_coverage(abs(place.x), radius)
  black.with_alpha(shadow).mix(lit.opaque(), covered) * @opacity
}
