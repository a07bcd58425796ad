// The shape of one strand: a leg, where it twists round its mate on the way from the last pin, and
// then a bend through the stitch.
import math { pi }
import shading { Vec2, Vec3, cos, mix, saturate, sin, smoothstep, vec2 }
import ./lace { Turn }
import ./lacemaker { stitch_beats }
import ./pattern/shapes { nearest_on_segment }
import ./rules/measure { Spot, pitch }
import ./rules/pillow { Strand }
import ./rules/stitch { Place }

// A sway goes from the middle of a pair to this thread, as it would lie with no twists. `ease`
// starts the leg off the way that the last strand ended, so that there's no kink. The bend is a
// cubic Bezier curve with two handles. A lift is 1 if the thread's first crossing is over, and -1
// if it's under. From there on it goes over and under by turns, as in all bobbin lace.
pub data Curve {
  from: Vec2,
  entry: Vec2,
  to: Vec2,
  ease: Vec2,
  from_sway: Vec2,
  entry_sway: Vec2,
  entry_handle: Vec2,
  exit_handle: Vec2,
  twists: F32,
  crossings: F32,
  leg_lift: F32,
  bend_lift: F32,
  from_girth: F32,
  girth: F32,
}

pub fn in_pitches(spot: Spot) -> Vec2 { vec2(F32(F64(spot.x) / pitch), F32(F64(spot.y) / pitch)) }

// How much of a stitch that began at one beat has been made by another, from 0 to 1.
pub fn growth(began: F32, beat: F32) -> F32 { smoothstep(0, stitch_beats, beat - began) }

// Dyed silk is heavier than linen, so that one thread of it can be followed from afar.
const silk_girth: F32 = 0.15

pub fn Curve.of(turn: Turn, strand: Strand) -> Curve {
  (knot, route) = (turn.knot, strand.route)
  mate = turn.strands[route.start ^ 1] else strand
  (from, to) = (in_pitches(strand.span.from), in_pitches(strand.span.to))
  from_sway = (from - in_pitches(mate.span.from)) / 2
  in_knot = in_pitches(knot.entry(route.entry))
  entry_sway = (in_knot - in_pitches(knot.entry(mate.route.entry))) / 2

  // A thread that's alone at its pin has no others to go round, so it's pulled taut.
  is_alone = turn.strands.count(laid => laid is not none) == 1
  entry = if is_alone { from.mix(to, 0.5) } else { in_knot }

  // A thread that crosses others and comes back to its own side has to reach round them.
  hooks_back = route.crossings > 0 and route.entry / 2 == strand.end / 2
  reach = (to - entry).length() * (if hooks_back { F32(0.6) } else { 0.35 })
  leg = if route.twists == 0 { entry - from } else { (entry - entry_sway) - (from - from_sway) }
  heading = if is_alone { leg } else { leg + inward(route.entry) * 0.1 }
  least_girth = if strand.span.yarn == :linen { 0 } else { silk_girth }
  Curve {
    from,
    entry,
    to,
    ease: inward(route.start) * min(leg.length(), 1) - leg,
    from_sway,
    entry_sway: if route.twists % 2 == 0 { entry_sway } else { -entry_sway },
    entry_handle: entry + heading.normalize_or_zero() * reach,
    exit_handle: to - inward(3 - strand.end) * reach,
    twists: F32(route.twists),
    crossings: F32(route.crossings),
    leg_lift: lift(route.start),
    bend_lift: lift(route.entry),
    from_girth: max(F32(turn.came_from[route.start / 2].girth) / pitch, least_girth),
    girth: max(F32(knot.stitch.girth) / pitch, least_girth),
  }
}

fn inward(place: Place) -> Vec2 {
  vec2(if place < 2 { 0.707 } else { -0.707 }, 0.707)
}

// In both a twist and a cross, it's a pair's right thread that goes over.
fn lift(place: Place) -> F32 {
  if place % 2 == 1 { 1 } else { -1 }
}

// The leg has most of the wiggles, so it gets most of the range of `along`.
const leg_share: F32 = 2.0 / 3.0

// The point that's this far along, from 0 to 1. Its z is 1 over another thread, and -1 under one.
pub fn Curve.at(self, along: F32) -> Vec3 {
  if along < leg_share {
    @on_leg(along / leg_share)
  } else {
    @on_bend((along - leg_share) / (1 - leg_share))
  }
}

pub fn Curve.girth_at(self, along: F32) -> F32 {
  mix(@from_girth, @girth, saturate(along / leg_share))
}

// How far this place is from the thread's edge, which is 0 if it's on the thread, and the height of
// the thread where it's nearest.
pub fn Curve.approach(self, place: Vec2) -> (F32, F32) {
  steps = 24
  var least = (@from - place).length(), along: F32 = 0, start = @from
  for k in 0..steps {
    end = @at(F32(k + 1) / F32(steps)).xy()
    share = nearest_on_segment(place, start, end)
    distance = (start.mix(end, share) - place).length()
    if distance < least { (least, along) = (distance, (F32(k) + share) / F32(steps)) }
    start = end
  }

  (max(least - @girth_at(along), 0), @at(along).z)
}

fn Curve.on_leg(self, t: F32) -> Vec3 {
  angle = pi * @twists
  middle =
    (@from - @from_sway).mix(@entry - @entry_sway * cos(angle), t) + @ease * (t * (1 - t).powi(4))
  Vec3.of(middle + @from_sway.mix(@entry_sway, t) * cos(angle * t), @leg_lift * sin(angle * t))
}

fn Curve.on_bend(self, t: F32) -> Vec3 {
  between = @entry_handle.mix(@exit_handle, t)
  early = @entry.mix(@entry_handle, t).mix(between, t)
  late = between.mix(@exit_handle.mix(@to, t), t)
  Vec3.of(early.mix(late, t), @bend_lift * sin(pi * @crossings * t))
}
