import ./lacemaker { Lacemaker }
import ./pattern/friezes
import ./pattern/shapes { distance_to_segment }
import ./rules/edge { Pin }
import ./rules/knot { Knot }
import ./rules/pillow { Pillow }
import ./rules/stitch { Stitch }
import ./testing/audit { longest_mend }
import ./testing/makers { Slash, strands_at, turns_in, work_for }

// Works one stitch below two more of its kind, and returns the curves of its four threads.
fn curves_of(stitch: Stitch) -> List<Curve> {
  var pillow = Pillow()
  for place in 0..4 {
    above = Knot { at: Spot { x: if place < 2 { -pitch } else { pitch }, y: -pitch }, stitch }
    pillow.hang(place, 1000, above.exit(place ^ 2))
  }

  // Pairs that don't meet are always held apart.
  knot = Knot {
    at: Spot { x: 0, y: 0 },
    stitch,
    gape: if stitch.meeting == :apart { 30 } else { 0 },
  }

  strands = pillow.work(Pin { row: 0, column: 0 }, knot)
  turn = Turn { knot, strands, came_from: [stitch; 2], beat: 0.0, holds_thread: true }
  strands.filter_map(strand => Curve.of(turn, try strand))
}

test "a curve runs from tip to tip without a jump" (stitch: Stitch) {
  for curve in curves_of(stitch) {
    expect (curve.at(0) - Vec3.of(curve.from, 0)).length() < 0.001
    expect (curve.at(1) - Vec3.of(curve.to, 0)).length() < 0.001
    for k in 0..200 {
      expect (curve.at(F32(k + 1) / 200) - curve.at(F32(k) / 200)).xy().length() < 0.04
    }
  }
}

test "where two threads meet, one is over and the other is under" (stitch: Stitch) {
  paths = curves_of(stitch).map(curve => List.filled_by(100, k => curve.at(F32(k) / 100)))
  var meetings = 0
  for i, path in paths {
    for other in paths[..i].flat_map(points => points) {
      for point in path.filter(point => (point - other).xy().length() < 0.025) {
        expect point.z * other.z < 0
        meetings += 1
      }
    }
  }

  expect meetings >= 4
}

// ## Lone threads

fn heading(curve: Curve, along: F32) -> Vec2 {
  (curve.at(along + 0.005) - curve.at(along - 0.005)).xy().normalize_or_zero()
}

// Whether two headings are within some 25 degrees of each other.
fn are_in_line(a: Vec2, b: Vec2) -> Bool { a.dot(b) > 0.9 }

// It has to join its two tips with no corner, and keep near the straight line between them.
fn expect_taut(curve: Curve, strand: Strand) {
  (from, to) = (in_pitches(strand.span.from), in_pitches(strand.span.to))
  expect (curve.at(0).xy() - from).length() < 0.001 and (curve.at(1).xy() - to).length() < 0.001
  for k in 0..=24 {
    expect distance_to_segment(curve.at(F32(k) / 24).xy(), from, to) < (to - from).length() / 10
  }

  expect are_in_line(heading(curve, leg_share - 0.005), heading(curve, leg_share + 0.005))
}

fn expect_lone_threads_taut(slashes: [Slash]) {
  var maker = Lacemaker(), last = Map<Int, (Curve, Place)>()
  for slash in slashes {
    maker.advance(F64(slash.pause), friezes.mark_at)
    slash.cut(edit maker, :woad)
  }

  work_for(edit maker, longest_mend)
  for turn in turns_in(maker.lace) {
    strands = strands_at(turn)
    for strand in strands {
      curve = Curve.of(turn, strand)
      if strands.size == 1 {
        expect_taut(curve, strand)
        if last.get(strand.span.thread) is some((before, end)) {
          turns_at_hem = end / 2 == strand.route.start / 2
          expect turns_at_hem or are_in_line(heading(before, 1), heading(curve, 0))
        }
      }

      last[strand.span.thread] = (curve, strand.end)
    }
  }
}

test "after any slashes, a lone thread is taut, and has no corner at a pin" (slashes: [Slash; 3]) {
  set_time_limit(2m)
  expect_lone_threads_taut(slashes)
}

test "a lone thread has no corner where its pins are crowded" {
  expect_lone_threads_taut([Slash { first: 30, width: 11, pause: 11 }])
}
