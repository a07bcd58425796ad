import shading { Camera2d, Vec2, vec2 }
import ../lacemaker { Lacemaker, stitch_beats }
import ../pattern/mark { Mark }

test "a thread is nearer to the viewer where it goes over than where it goes under" {
  var maker = Lacemaker()
  maker.advance(1.0, _ => Mark { ground: :dense })
  pin = maker.lace.panels[0].pins[0]
  ribbon = Ribbon.of(pin, pin.strands[1] else panic("nothing has been cut"))
  view = Camera2d { top_left: vec2(0, 0), size: vec2(500, 300) }
  lens = Lens { view, pixel: 0.1, beat: 9, roller_y: 0, seconds: 0 }

  // In cloth stitch, the thread in place 1 goes over one thread and then under the next.
  (over, _) = ribbon.corner(18, 12, lens)
  (under, _) = ribbon.corner(22, 12, lens)
  expect over.z < under.z
}

// How far the drawn end of a ribbon is from this place at this beat, in pitches.
fn end_distance(ribbon: Ribbon, place: Vec2, beat: F32) -> F32 {
  view = Camera2d { top_left: place - 1, size: vec2(2, 2) }
  lens = Lens { view, pixel: 0.1, beat, roller_y: 0, seconds: 0 }
  middle = (ribbon.corner(24, 12, lens).0 + ribbon.corner(25, 12, lens).0) / 2
  vec2(middle.x, middle.y).length()
}

// The pins below a snip have to catch up, so they begin as soon as they may.
test "a strand isn't seen to begin until the one before it is drawn to its end" {
  var maker = Lacemaker(), last = Map<Int, Ribbon>(), close_calls = 0
  maker.snip(500, :woad)
  for _ in 0..50 { maker.advance(1.0, _ => Mark {}) }
  for pin in maker.lace.panels.flat_map(panel => panel.pins) {
    for strand in pin.strands.filter_map(laid => laid) {
      ribbon = Ribbon.of(pin, strand)
      expect end_distance(ribbon, ribbon.curve.from, ribbon.began) < 0.001
      if last.get(strand.span.thread) is some(before) {
        // A finished ribbon overshoots its end a little.
        expect end_distance(before, before.curve.at(1.005).xy(), ribbon.began) < 0.001
        if ribbon.began - before.began < stitch_beats + 0.01 { close_calls += 1 }
      }

      last[strand.span.thread] = ribbon
    }
  }

  expect close_calls > 100
}
