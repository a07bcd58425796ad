import ./testing/makers { crest_of, maker_after, strands_at, turns_in, work_for }

test "a touch on any strand finds that strand's thread" {
  maker = maker_after(40)
  for turn in maker.lace.panels[15].turns[..60] {
    for strand in strands_at(turn) {
      expect nearest_thread(crest_of(turn, strand), maker.lace) == strand.span.thread
    }
  }

  expect Journey.through(Vec2 { x: -20, y: 20 }, maker.lace) is none
}

test "a touch where two threads of cloth cross finds the one on top" {
  maker = maker_after(20)
  turn = turns_in(maker.lace).first_where(turn => in_pitches(turn.knot.at) == Vec2 { x: 2, y: 6 })
    else panic("that's in the hem")

  // A cross lifts place 1 over place 2, and a thread of cloth is 0.44 wide.
  over = turn.strands[1] else panic("nothing has been snipped")
  crossing = Curve.of(turn, over).at(0.75).xy()
  expect nearest_thread(crossing + Vec2 { x: 0.1, y: -0.1 }, maker.lace) == over.span.thread
}

test "a journey is unbroken from where its thread was hung in, and grows with it" (x: u8) {
  var maker = maker_after(20)
  var journey =
    Journey.through(Vec2 { x: F32(x), y: 5 }, maker.lace) else panic("there's lace there")
  for _ in 0..10 {
    work_for(edit maker, 1)
    journey.follow(maker.lace, 0.4)
  }

  bobbin = maker.bobbin_of(journey.thread) else panic("it's still at work")
  curves = journey.steps.map(step => step.curve)
  expect [in_pitches(bobbin.hung_at)] + curves.map(curve => curve.to)
    == curves.map(curve => curve.from) + [in_pitches(bobbin.tip)]
}
