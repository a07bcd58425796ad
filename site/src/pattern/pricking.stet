// Turns a pattern into a pricking: a stitch for each pin, and the place to put it.
import shading { Vec2, modulo, vec2 }
import ../rules/knot { Knot }
import ../rules/measure { Spot, pitch }
import ../rules/stitch { Stitch }
import ./mark { Ground, Mark }

// A Knot, while it's still measured in pitches.
pub data Prick { at: Vec2, stitch: Stitch, gape: F32 = 0 }

pub fn Prick.knot(self) -> Knot {
  Knot { at: Spot { x: whole(@at.x), y: whole(@at.y) }, stitch: @stitch, gape: u16(whole(@gape)) }
}

fn whole(pitches: F32) -> Int { (F64(pitches) * pitch).round().to_int_clamped() }

table stitch_for(ground: Ground) -> Stitch {
  :open  => :torchon
  :net   => :tulle
  :veil  => :half
  :dense => :cloth
}

// Pins this near an outline are drawn in toward it, and worked as a cord. That smooths the steps of
// the grid, and leaves a row of wider holes along each side.
const cord_reach: F32 = 0.95
const cord_pull: F32 = 0.5

// Pricks the pin that would be at `place` in a plain net.
pub fn prick(place: Vec2, pattern: fn(Vec2) -> Mark) -> Prick {
  mark = pattern(place)
  if mark.outline < cord_reach {
    step: F32 = 0.125
    beside = vec2(pattern(place + vec2(step, 0)).outline, pattern(place + vec2(0, step)).outline)
    away = (beside - mark.outline).normalize_or_zero()
    return Prick { at: place - away * (mark.outline * cord_pull), stitch: :cord }
  }

  if mark.ground == :open {
    center = nearest_eyelet(place)
    there = pattern(center)
    if there.ground == :open and there.outline > least_room {
      return round_eyelet(place, center, min(there.outline, most_room))
    }
  }

  Prick { at: place, stitch: stitch_for(mark.ground) }
}

// Eyelets are set out like a honeycomb, with each one's center on a pin.
const first_eyelet = vec2(1, 1)
const eyelet_repeat = vec2(8, 12)
const least_room: F32 = 2.2
const most_room: F32 = 4

fn nearest_eyelet(place: Vec2) -> Vec2 {
  in_even_row = from_repeat(place - first_eyelet)
  in_odd_row = from_repeat(place - first_eyelet - eyelet_repeat / 2)
  place - (if in_even_row.length() < in_odd_row.length() { in_even_row } else { in_odd_row })
}

fn from_repeat(offset: Vec2) -> Vec2 {
  offset - (offset / eyelet_repeat).map(part => part.round()) * eyelet_repeat
}

// The pairs at the center don't meet, which makes a slit. The pins round it are crowded out toward
// the edge of its room, which opens the slit into a ring.
fn round_eyelet(place: Vec2, center: Vec2, room: F32) -> Prick {
  distance = (place - center).length()
  pushed = max(distance, room - (room - max(distance, 1.5)) * 0.27)
  if distance < 0.5 { return Prick { at: center, stitch: :eyelet, gape: pushed } }
  Prick { at: center + (place - center) * (pushed / distance), stitch: stitch_for(:open) }
}
