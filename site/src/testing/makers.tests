// Works a lacemaker by itself, with no window or visitor, and reads what it has made.
import shading { Vec2 }
import ../curve { Curve }
import ../lace { Lace, Turn }
import ../lacemaker { Lacemaker }
import ../pattern/friezes
import ../rules/bobbin { Bobbin, ThreadId, Yarn }
import ../rules/pillow { SlotIndex, Strand, slot_count }

// Works the friezes, a beat at a time.
pub fn work_for(edit maker: Lacemaker, beats: Int) {
  for _ in 0..beats { maker.advance(1.0, friezes.mark_at) }
}

pub fn maker_after(beats: Int) -> Lacemaker {
  var maker = Lacemaker()
  work_for(edit maker, beats)
  maker
}

pub type Pause = Int where 0 <= it <= 12

// A cut through neighboring slots, which comes `pause` beats after the one before.
pub data Slash { first: SlotIndex, width: u8, pause: Pause }

pub fn Slash.cut(self, edit maker: Lacemaker, silk: Yarn) {
  for index in @first..min(@first + @width, slot_count) { maker.snip(index, silk) }
}

pub fn held_bobbins(maker: Lacemaker) -> List<Bobbin> {
  maker.pillow.slots.filter_map(slot => if slot is :held(bobbin) { bobbin } else { none })
}

pub fn turns_in(lace: Lace) -> List<Turn> { lace.panels.flat_map(panel => panel.turns) }

pub fn strands_at(turn: Turn) -> List<Strand> { turn.strands.filter_map(laid => laid) }

// The highest point of a strand, where no other thread lies over it.
pub fn crest_of(turn: Turn, strand: Strand) -> Vec2 {
  points = List.filled_by(24, k => Curve.of(turn, strand).at(F32(k + 1) / 24))
  (points.max_by(point => point.z) else panic("there are 24")).xy()
}

pub fn crests_of(thread: ThreadId, turns: [Turn]) -> List<Vec2> {
  turns.flat_map(
    turn => strands_at(turn)
      .filter(strand => strand.span.thread == thread)
      .map(strand => crest_of(turn, strand))
  )
}

// Each strand that was the only one at its pin, with that pin's turn.
pub fn lone_strands(lace: Lace) -> List<(Turn, Strand)> {
  var found = List<(Turn, Strand)>()
  for panel in lace.panels {
    for turn in panel.turns {
      if strands_at(turn) is [strand] { found.push((turn, strand)) }
    }
  }

  found
}
