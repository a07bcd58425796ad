import shading { vec2 }
import extra/gestures { Motion }
import ./curve { in_pitches }
import ./testing/makers { crests_of, turns_in }
import ./testing/visitor { as_point, window_point }
import ./testing/worlds { bare_world, first_screen, piece_of, rose_in, spans_of }
import ./world { Point }

test "a touch on any of a thread's three stretches in a piece lights them all, and nothing between" {
  var rose = rose_in(1280.0, 740.0)
  whole = spans_of(599, first_screen()).map(span => (in_pitches(span.from), in_pitches(span.to)))
  for crest in crests_of(599, turns_in(rose.lace)) {
    rose.handle(:tap(as_point(window_point(rose.camera.view, crest))))
    expect rose.lit_account() == rose.piece.accounts[599]
  }

  lit = (rose.journey?.steps else []).map(step => (step.curve.from, step.curve.to))
  expect lit.size == crests_of(599, turns_in(rose.lace)).size and lit.all(ends => whole.has(ends))
  expect List.filled_by(lit.size - 1, k => lit[k].1 != lit[k + 1].0).count(is_break => is_break)
    == 2
}

test "a touch on the velvet lights nothing, and nor does one on a piece with no thread" {
  var rose = rose_in(1280.0, 740.0)
  rose.handle(:tap(Point { x: 640.0, y: 200.0 }))
  expect rose.lit_account() is not none
  rose.handle(:tap(Point { x: 20.0, y: 200.0 }))
  expect rose.lit_account() is none

  var bare = Inspection(Frozen.of(piece_of(bare_world(20), (400, 420), (260, 280))), 400.0, 400.0)
  bare.handle(:tap(Point { x: 200.0, y: 200.0 }))
  expect bare.lit_account() is none
}

// With its velvet, the rose is 112 by 82 pitches.
test "a piece is fitted to the window, and stays so as that changes" {
  var rose = rose_in(1120.0, 2000.0)
  expect rose.camera.view.scale == 10.0
    and window_point(rose.camera.view, vec2(250, 65)) == (560.0, 1000.0)
  rose.resize(2000.0, 410.0)
  expect rose.camera.view.scale == 5.0 and not rose.camera.can_zoom_out()
}

test "a piece zooms as closely as the curtain, can't be dragged away, and can be fitted again" {
  var rose = rose_in(1120.0, 820.0), world = first_screen()
  rose.handle(:zoom(99.0))
  world.handle(:zoom(99.0))
  expect rose.camera.view.scale == world.camera.view.scale and not rose.camera.view.can_zoom_in()
  rose.handle(:move(Motion { x: 0.0, y: 0.0, dx: 99_999.0, dy: -99_999.0, pointer_count: 1 }))
  expect rose.camera.view.place_under(560.0, 410.0) == vec2(194, 106)
  rose.handle(:zoom(0.0))
  expect rose.camera == rose_in(1120.0, 820.0).camera

  rose.handle(:move(Motion { x: 0.0, y: 0.0, dx: 100.0, pointer_count: 1 }))
  expect rose.camera.view.place_under(560.0, 410.0) == vec2(240, 65) and rose.camera.can_zoom_out()
}
