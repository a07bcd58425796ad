import shading { Camera2d, Vec2, vec2 }
import ../curve { in_pitches }
import ../drape { draped }
import ../journey { Journey }
import ../lacemaker { Lacemaker, stitch_beats }
import ../pattern/mark { Mark }
import ../testing/makers { strands_at, turns_in, work_for }

test "a thread is nearer to the viewer where it goes over than where it goes under" {
  var maker = Lacemaker()
  maker.advance(1.0, _ => Mark { ground: :dense })
  turn = maker.lace.panels[0].turns[0]
  ribbon = Ribbon.of(turn, turn.strands[1] else panic("nothing has been cut"))
  view = Camera2d { top_left: vec2(0, 0), size: vec2(500, 300) }
  lens = Lens { view, pixel: 0.1, beat: 9, roller_y: 0, seconds: 0 }

  // In cloth stitch, the thread in place 1 goes over one thread and then under the next.
  (over, _) = ribbon.corner(18, 12, lens)
  (under, _) = ribbon.corner(22, 12, lens)
  expect over.z < under.z
}

// How far the drawn end of a ribbon is from this place at this beat, in pitches.
fn end_distance(ribbon: Ribbon, place: Vec2, beat: F32) -> F32 {
  view = Camera2d { top_left: place - 1, size: vec2(2, 2) }
  lens = Lens { view, pixel: 0.1, beat, roller_y: 0, seconds: 0 }
  middle = (ribbon.corner(24, 12, lens).0 + ribbon.corner(25, 12, lens).0) / 2
  vec2(middle.x, middle.y).length()
}

// The pins below a snip have to catch up, so they begin as soon as they may.
test "a strand isn't seen to begin until the one before it is drawn to its end" {
  var maker = Lacemaker(), last = Map<Int, Ribbon>(), close_calls = 0
  maker.snip(500, :woad)
  for _ in 0..50 { maker.advance(1.0, _ => Mark {}) }
  for turn in turns_in(maker.lace) {
    for strand in strands_at(turn) {
      ribbon = Ribbon.of(turn, strand)
      expect end_distance(ribbon, ribbon.curve.from, ribbon.began) < 0.001
      if last.get(strand.span.thread) is some(before) {
        // A finished ribbon overshoots its end a little.
        expect end_distance(before, before.curve.at(1.005).xy(), ribbon.began) < 0.001
        if ribbon.began - before.began < stitch_beats + 0.01 { close_calls += 1 }
      }

      last[strand.span.thread] = ribbon
    }
  }

  expect close_calls > 100
}

// How far out from its middle a ribbon is at the middle of the window, as a share of its girth, and
// its depth there. That's for each of its triangles that the GPU would find there.
fn fragments(ribbon: Ribbon, lens: Lens) -> List<(F32, F32)> {
  corners = List.filled_by(50, k => ribbon.corner(u32(k), 24, lens))
  var found = List<(F32, F32)>()
  for k in 2..corners.size {
    (a, b, c) = (corners[k - 2].0.xy(), corners[k - 1].0.xy(), corners[k].0.xy())
    weights = [b.cross(c), c.cross(a), a.cross(b)].map(area => area / (b - a).cross(c - a))
    if not weights.all(weight => weight >= 0) { continue }
    var across: F32 = 0, depth: F32 = 0
    for i, weight in weights {
      (clip, fiber) = corners[k - 2 + i]
      across += weight * fiber.aside / fiber.girth
      depth += weight * clip.z
    }

    found.push((abs(across), depth))
  }

  found
}

// The thread that's drawn on top at this place, unless that's a close call.
fn seen_in_lace(place: Vec2, maker: Lacemaker) -> Int? {
  beat = F32(maker.beat)
  view = Camera2d { top_left: draped(place, beat) - 1, size: vec2(2, 2) }
  lens = Lens { view, pixel: 0.1, beat, roller_y: 0, seconds: 0 }
  var layers = List<(Int, F32, F32)>()
  for panel in maker.lace.panels {
    for turn in panel.turns.filter(turn => (in_pitches(turn.knot.at) - place).length() < 5) {
      for strand in strands_at(turn) {
        for (across, depth) in fragments(Ribbon.of(turn, strand), lens) {
          layers.push((strand.span.thread, across, depth))
        }
      }
    }
  }

  (thread, across, depth) = try layers.min_by(layer => layer.2)
  is_clear = layers.all(layer => layer.0 == thread or layer.2 > depth + 0.1)
  if across < 0.7 and is_clear { thread } else { none }
}

test "a touch finds the thread that's drawn on top, in any stitch and any yarn" {
  set_time_limit(2m)
  var maker = Lacemaker(), touched = 0, silks = 0
  for index in 440..560 by 3 { maker.snip(index, :woad) }
  work_for(edit maker, 100)

  // These are scattered over a darn and a rose.
  for k in 0..3000 {
    place = vec2(210 + 80 * random(2 * k), 80 * random(2 * k + 1))
    thread = seen_in_lace(place, maker) else continue
    expect Journey.through(place, maker.lace)?.thread == thread
    touched += 1
    if thread >= 1000 { silks += 1 }
  }

  expect touched > 500 and silks > 50
}
