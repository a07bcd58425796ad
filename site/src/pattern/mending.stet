// How the pattern reorganizes round a lost thread. Its neighbors lean in, and are woven into a
// darn in the shape of a leaf, which tapers to the pin where a fresh bobbin is hung.
import math { pi }
import shading { Vec2, abs, saturate, sin, smoothstep, vec2 }
import ../rules/edge { Column }
import ../rules/pillow { Slot }
import ./mark { Mark, far }

// A snipped thread's neighbors do without it for this many rows.
pub const rows_to_mend = 22

const darn_half_width: F32 = 7
const darn_margin: F32 = 3.5
const columns_in_reach = 18

// `gaps` has the place at which each nearby gap opened.
pub type Mending { gaps: List<Vec2> }

pub fn Mending.near(column: Column, slots: [Slot]) -> Mending {
  var gaps = List<Vec2>()
  for index in max(2 * (column - columns_in_reach), 0)..min(
    2 * (column + 2 + columns_in_reach),
    slots.size,
  ) {
    if slots[index] is :gap(gap) { gaps.push(vec2(F32(index / 2) - 0.5, F32(gap.since_row))) }
  }

  Mending { gaps }
}

pub fn Mending.darn(self, place: Vec2, pattern: Mark) -> Mark {
  var depth = -far, mark = pattern
  for gap in @gaps {
    depth = max(depth, darn_half_width * swell(place, gap) - abs(place.x - gap.x))
  }

  mark.add_patch(depth + darn_margin, :net)
  mark.add_shape(depth, :dense)
  mark
}

// How far to the right the pin at this place moves. It's always less than half of the way to the
// gaps, so that pins crowd together but keep their order.
pub fn Mending.lean(self, place: Vec2) -> F32 {
  var pull: F32 = 0, total_weight: F32 = 0.3
  for gap in @gaps {
    weight = (swell(place, gap) * smoothstep(columns_in_reach, 0, abs(gap.x - place.x))).powi(2)
    pull += weight * (gap.x - place.x)
    total_weight += weight
  }

  0.42 * pull / total_weight
}

// This rises from 0 where a gap opens to 1, and is 0 again where it's filled.
fn swell(place: Vec2, gap: Vec2) -> F32 { sin(pi * saturate((place.y - gap.y) / rows_to_mend)) }
