import ./pattern/friezes

test "crowded bobbins spread evenly, and the others stay where they are" {
  spaced = spaced_out([0, 10, 10, 10, 20])
  expect spaced.map(x => x.to_fixed(1)) == ["0.0", "8.9", "10.0", "11.1", "20.0"]
}

test "each bobbin on the pillow hangs below the tip of its own thread" {
  var maker = Lacemaker()
  var fringe = Fringe(maker)
  for beat in 0..40 {
    if beat == 35 { maker.snip(300, :woad) }
    maker.advance(1.0, friezes.mark_at)
    fringe.step(maker, 0.4, none)
  }

  expect fringe.hanging.size == 999
  for thread, hanging in fringe.hanging {
    expect maker.pillow.slots[hanging.slot] is :held(bobbin)
      and bobbin.thread == thread
      and distance_to_segment(hanging.top, in_pitches(bobbin.last_tip), in_pitches(bobbin.tip))
        < 0.001
    expect (hanging.head - hanging.top).x.abs() < 8 and 5 < (hanging.head - hanging.top).y < 30
  }
}

test "a thread whose stitch has only just begun still hangs from where it was" {
  var maker = Lacemaker()
  while maker.lace.pins_worked == 0 { maker.advance(0.001, friezes.mark_at) }
  span = maker.lace.panels[0].turns[0].strands[0]?.span else panic("nothing has been snipped")
  expect (Fringe(maker).hanging[span.thread].top - in_pitches(span.from)).length() < 0.001
}

test "bobbins part round a hand" {
  maker = Lacemaker()
  var fringe = Fringe(maker)
  for _ in 0..60 { fringe.step(maker, 1.0 / 60, vec2(100, 19)) }
  for thread, still in Fringe(maker).hanging {
    moved = fringe.hanging[thread].head.x - still.head.x
    away = still.head.x - 100
    if away.abs() > 16 { expect moved == 0 }
    if 1 < away.abs() < 5 { expect moved * away > 1 }
  }
}
