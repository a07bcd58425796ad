// Once it's free of the pins, the lace hangs in shallow folds, which drift as it moves on.
import shading { Vec2, cos, sin, smoothstep, vec2 }

// How a place on the lace is moved by the folds, and how much light it catches there.
pub data Fold { shift: Vec2, light: F32 }

pub fn fold_at(place: Vec2, beat: F32) -> Fold {
  above_edge = beat - place.y
  freedom = smoothstep(24, 110, above_edge)
  phase = place.x * 0.105
    + 1.6 * sin(place.x * 0.031 - beat * 0.07)
    + 0.9 * sin(above_edge * 0.012 + beat * 0.11)
  Fold {
    shift: vec2(1.3 * sin(phase), 1.1 * cos(phase)) * freedom,
    light: 1 + (0.1 * sin(phase - 0.9) - 0.03) * freedom,
  }
}

pub fn draped(place: Vec2, beat: F32) -> Vec2 { place + fold_at(place, beat).shift }

// The place on the lace that's seen at `shown`. The folds are gentle, so each guess is much nearer
// than the last.
pub fn undraped(shown: Vec2, beat: F32) -> Vec2 {
  var guess = shown
  for _ in 0..4 { guess = shown - fold_at(guess, beat).shift }
  guess
}
