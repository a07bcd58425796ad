import ../lacemaker { Lacemaker }
import ../pattern/mark { Mark }
import ../rules/pillow { SlotIndex, slot_count }
import ../testing/audit { bobbins_in, longest_mend }

// The pins of the last 6 beats, or that are still being pulled, at which a thread was laid or hung.
fn pins_that_hold_thread(maker: Lacemaker) -> List<Vec2> {
  starts = Set.of(bobbins_in(maker).map(bobbin => bobbin.hung_at))
  var points = List<Vec2>()
  for panel in reverse maker.lace.panels {
    for turn in panel.turns {
      if growth(F32(turn.beat) + 6, F32(maker.beat)) == 1 { continue }
      if turn.strands.any(laid => laid is not none)
          or [0, 1, 2, 3].any(place => starts.has(turn.knot.exit(place))) {
        points.push(in_pitches(turn.knot.at))
      }
    }
  }

  points
}

// Cuts these slots' threads, and looks at the pins on each beat until they've been replaced.
fn watch_pins(beat: F64, first: SlotIndex, last: SlotIndex) {
  var maker = Lacemaker()
  maker.advance(beat, _ => Mark {})
  for index in first..=last { maker.snip(index, :madder) }
  for _ in 0..longest_mend {
    maker.advance(1.0, _ => Mark {})
    shown = pins_in_place(maker.lace, F32(maker.beat)).map(sprite => sprite.point)
    expect shown == pins_that_hold_thread(maker)
  }
}

test "brass pins stand just where a thread was lately laid or hung in" (
  tenths: u8,
  ends: [SlotIndex; 2],
) {
  set_time_limit(2m)
  watch_pins(F64(tenths) / 10, min(ends[0], ends[1]), max(ends[0], ends[1]))
}

test "once every thread is cut, brass pins stand just where one was lately laid or hung in" {
  watch_pins(each(0.0, 12.0, 20.5), 0, slot_count - 1)
}
