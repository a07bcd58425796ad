import ./rules/edge { Pin }
import ./rules/knot { Knot }
import ./rules/pillow { Pillow }
import ./rules/stitch { Stitch }

// Works one stitch below two more of its kind, and returns the curves of its four threads.
fn curves_of(stitch: Stitch) -> List<Curve> {
  var pillow = Pillow()
  for place in 0..4 {
    above = Knot { at: Spot { x: if place < 2 { -pitch } else { pitch }, y: -pitch }, stitch }
    pillow.hang(place, 1000, above.exit(place ^ 2))
  }

  // Pairs that don't meet are always held apart.
  knot = Knot {
    at: Spot { x: 0, y: 0 },
    stitch,
    gape: if stitch.meeting == :apart { 30 } else { 0 },
  }

  strands = pillow.work(Pin { row: 0, column: 0 }, knot)
  pin = Turn { knot, strands, came_from: [stitch; 2], beat: 0.0, holds_thread: true }
  strands.filter_map(strand => Curve.of(pin, try strand))
}

test "a curve runs from tip to tip without a jump" (stitch: Stitch) {
  for curve in curves_of(stitch) {
    expect (curve.at(0) - Vec3.of(curve.from, 0)).length() < 0.001
    expect (curve.at(1) - Vec3.of(curve.to, 0)).length() < 0.001
    for k in 0..200 {
      expect (curve.at(F32(k + 1) / 200) - curve.at(F32(k) / 200)).xy().length() < 0.04
    }
  }
}

test "where two threads meet, one is over and the other is under" (stitch: Stitch) {
  paths = curves_of(stitch).map(curve => List.filled_by(100, k => curve.at(F32(k) / 100)))
  var meetings = 0
  for i, path in paths {
    for other in paths[..i].flat_map(points => points) {
      for point in path.filter(point => (point - other).xy().length() < 0.025) {
        expect point.z * other.z < 0
        meetings += 1
      }
    }
  }

  expect meetings >= 4
}
