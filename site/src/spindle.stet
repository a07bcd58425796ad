// The shape of a bobbin, for both the picture and the scissors. `y` runs down it from its head.
import shading { abs, saturate, smoothstep, sqrt }

pub const bobbin_length: F32 = 7

// The thread that's wound on its neck.
pub fn winding_radius(y: F32, fullness: F32) -> F32 {
  (0.2 + 0.26 * fullness) * sqrt(smoothstep(1.15, 0.8, abs(y - 1.75)))
}

// The outline that the lathe left: a head, a long neck for the thread, a collar, and a handle that
// swells to a bulb. It's negative past either end.
pub fn turned_radius(y: F32) -> F32 {
  if y < 0 or y > bobbin_length { return min(y, bobbin_length - y) }
  shank = if y < 6.2 { 0.15 + 0.35 * smoothstep(3, 6.2, y) } else { 0 }
  (head, collar, bulb) =
    (bead(y - 0.32, 0.32, 0.34), bead(y - 3.05, 0.2, 0.4), bead(y - 6.2, 0.8, 0.5))
  max(max(head, collar), max(shank, bulb))
}

fn bead(y: F32, half_length: F32, radius: F32) -> F32 {
  radius * sqrt(saturate(1 - (y / half_length).powi(2)))
}
