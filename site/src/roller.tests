// Touching and following threads as the lace goes onto the roller.
import shading { Vec2 }
import ./account { starts_on_roller }
import ./curve { in_pitches }
import ./rules/measure { pitch }
import ./testing/audit { audit_light }
import ./testing/makers { crest_of }
import ./testing/visitor { run, tap, touch }
import ./testing/worlds {
  card, card_tells_of_roller, first_screen, hurried, slashed_world, small_screen, spans_of,
}
import ./world { World }

test "the card tells of the roller from the moment that it turns" {
  set_time_limit(2m)
  var world = first_screen()
  world.settings.pace = :hurried
  tap(edit world, (500.0, 250.0))
  number = card(world).number

  // It's 572 rows from the first screen to row 700.
  for frame in 0..=70 * 4 {
    expect card(world).number == number and card_tells_of_roller(world) == (F64(frame) * 2.5 > 572)
    world.step(0.25)
  }
}

test "the card of a thread that was hung in later tells of the roller only once that has passed" {
  set_time_limit(2m)
  var world = slashed_world(20)
  silk = world.maker.bobbin_of(1060) else panic("it was hung in the hole")
  while world.maker.lace.top < silk.hung_at.y - 3 * pitch { world.step(0.25) }
  touch(edit world, in_pitches(spans_of(silk.thread, world)[30].to))
  expect card(world).number == 1061

  // Each of these steps turns the roller by less than one unit.
  var offsets = Set<Int>()
  while world.maker.lace.top < silk.hung_at.y + 2 {
    offset = world.maker.lace.top - silk.hung_at.y
    expect card_tells_of_roller(world) == (offset > 0)
    if offset >= -1 { audit_light(world) }
    offsets.add(offset)
    world.step(0.003)
  }

  expect offsets.has(0) and offsets.has(1)
}

test "the card of a thread that's still at work says nothing of the roller" {
  set_time_limit(2m)
  var world = hurried(first_screen(), 130)
  tap(edit world, (640.0, 400.0))
  expect world.roller_y() == 728.0 and card(world).left > 0 and not card_tells_of_roller(world)
  for slot in world.maker.pillow.slots {
    expect slot is :held(bobbin) and not starts_on_roller(bobbin, world.maker.lace)
  }
}

test "a thread stays lit as it runs out and goes onto the roller, until the last of it has gone" {
  set_time_limit(2m)
  var world = small_screen()
  world.settings.pace = :hurried
  tap(edit world, (500.0, 300.0))
  thread = world.journey?.thread else panic("there's lace there")
  run(edit world, 60)
  spent = world.lit_bobbin() else panic("it should still be lit")
  expect spent.thread == thread and spent.cut_off > 0 and world.maker.lace.top > 0

  while world.maker.lace.top <= spent.tip.y {
    expect world.journey?.thread == thread
    audit_light(world)
    world.step(0.25)
  }

  expect world.journey is none and world.lit_bobbin() is none
}

// The first 48 rows are on the roller.
fn rolled_world() -> World {
  world = hurried(small_screen(), 62)
  expect world.roller_y() == 48.0
  world
}

test "a touch finds any thread below the roller, and none that's wound onto it" {
  set_time_limit(2m)
  var world = rolled_world(), touched = 0
  panels = world.maker.lace.panels
  for panel in panels[..8] + [panels[150]] {
    for turns in panel.turns.chunks(25) {
      strand = turns[0].strands[0] else panic("nothing has been snipped")
      if strand.span.to.y < world.maker.lace.top { continue }
      touch(edit world, crest_of(turns[0], strand))
      expect world.lit_bobbin()?.thread == strand.span.thread
      audit_light(world)
      touched += 1
    }
  }

  expect touched > 100

  // The edge was scalloped, so the oldest panels still have some strands up here. It's just out
  // of reach of a hem's strand, which comes down two rows.
  for x in 0..500 by 5 {
    touch(edit world, Vec2 { x: F32(x), y: 41 })
    expect world.journey is none
  }
}

test "a thread that's touched once the roller has turned is lit from its start, and as it grows" {
  set_time_limit(2m)
  var world = rolled_world()
  tap(edit world, (500.0, 350.0))
  touched = world.lit_bobbin() else panic("there's lace there")
  expect touched.cut_off == 0
  for _ in 0..5 {
    run(edit world, 1)
    audit_light(world)
  }

  steps = world.journey?.steps else panic("it should still be lit")
  expect steps[0].curve.from == in_pitches(touched.hung_at)
  expect steps[steps.size - 1].curve.to.y > in_pitches(touched.tip).y + 10
}
