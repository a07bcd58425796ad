// Works a lacemaker by itself, with no window or visitor, and reads what it has made.
import ../lace { Lace, Turn }
import ../lacemaker { Lacemaker }
import ../pattern/friezes
import ../rules/bobbin { Bobbin, Yarn }
import ../rules/pillow { SlotIndex, Strand, slot_count }

// Works the friezes, a beat at a time.
pub fn work_for(edit maker: Lacemaker, beats: Int) {
  for _ in 0..beats { maker.advance(1.0, friezes.mark_at) }
}

pub fn maker_after(beats: Int) -> Lacemaker {
  var maker = Lacemaker()
  work_for(edit maker, beats)
  maker
}

pub type Pause = Int where 0 <= it <= 12

// A cut through neighboring slots, which comes `pause` beats after the one before.
pub data Slash { first: SlotIndex, width: u8, pause: Pause }

pub fn Slash.cut(self, edit maker: Lacemaker, silk: Yarn) {
  for index in @first..min(@first + @width, slot_count) { maker.snip(index, silk) }
}

pub fn held_bobbins(maker: Lacemaker) -> List<Bobbin> {
  maker.pillow.slots.filter_map(slot => if slot is :held(bobbin) { bobbin } else { none })
}

pub fn turns_in(lace: Lace) -> List<Turn> { lace.panels.flat_map(panel => panel.pins) }

pub fn strands_at(pin: Turn) -> List<Strand> { pin.strands.filter_map(laid => laid) }
