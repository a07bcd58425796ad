// What a slash leaves in the lace, and in the tally.
import ./curve { Curve, in_pitches }
import ./pattern/shapes { distance_to_segment }
import ./testing/makers { lone_strands }
import ./testing/visitor { run, tap, touch }
import ./testing/worlds { bare_world, bobbins_and_pins, slashed_world, with_scissors }

test "no pin is counted while no thread is at work" {
  var world = bare_world(0), idle_frames = 0
  for _ in 0..15 * 4 {
    if bobbins_and_pins(world) is (0, pins) {
      expect pins == 31_110
      idle_frames += 1
    }

    world.step(0.25)
  }

  expect idle_frames > 11 * 4 and bobbins_and_pins(world) == (1000, 32_909)
}

test "the bare pins in a slash's hole aren't counted" {
  expect bobbins_and_pins(slashed_world(20)) == (1000, 42_963)
}

test "every pin round a single snip is counted" {
  var world = with_scissors()
  tap(edit world, (510.0, 445.0))
  expect bobbins_and_pins(world) == (999, 31_110)
  run(edit world, 20)
  expect bobbins_and_pins(world) == (1000, 43_451)
}

// These threads are 0.44 wide.
test "the threads that cross a hole alone go straight from pin to pin" {
  lone = lone_strands(slashed_world(20).maker.lace)
  expect lone.size > 400
  for (turn, strand) in lone {
    (from, to) = (in_pitches(strand.span.from), in_pitches(strand.span.to))
    for k in 0..=24 {
      expect distance_to_segment(Curve.of(turn, strand).at(F32(k) / 24).xy(), from, to) < 0.1
    }
  }
}

test "a touch on a lone thread lights it, along the curve that's drawn" {
  set_time_limit(2m)
  var world = slashed_world(20)
  for (turn, strand) in lone_strands(world.maker.lace) {
    curve = Curve.of(turn, strand)
    touch(edit world, curve.at(0.5).xy())
    journey = world.journey else panic("there's a thread there")
    expect journey.thread == strand.span.thread and journey.steps.any(step => step.curve == curve)
  }
}
