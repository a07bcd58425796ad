// The lacemaker decides when each pin is worked, and keeps the pillow supplied with bobbins. Time
// is counted in beats, and the lace grows by a row for each.
import math { pi }
import shading { Vec2, random, vec2 }
import ./lace { Lace, Turn }
import ./pattern/mark { Mark }
import ./pattern/mending { Mending, rows_to_mend }
import ./pattern/pricking { prick }
import ./rules/bobbin { Bobbin, Length, ThreadId, Yarn }
import ./rules/edge { Column, Pin, column_count, is_outermost, pair_count }
import ./rules/knot { Knot }
import ./rules/measure { Spot, millimeter, pitch }
import ./rules/pillow { Gap, Pillow, SlotIndex, slot_count }
import ./rules/stitch { Stitch }

// A stitch takes less than a beat, so a part of the edge that's been held up can catch up.
pub const stitch_beats = 0.7
const short_handed_beats = 1.35

// However much is snipped, no pin falls further behind than this, or it could be left out of sight.
const most_beats_late = 8.0

pub const least_winding = 900 * millimeter

const scallop_columns = 500.0 / 7.0
const scallop_rows = 9.0

// The last stitch that a pair made, when it began that, and when it can begin another.
type Progress { stitch: Stitch = :tulle, began: F64 = -1.0, free_at: F64 = 0.0 }
  claim @free_at >= @began + stitch_beats

pub type Lacemaker {
  pub readonly pillow: Pillow,
  pub readonly lace: Lace,
  pub readonly beat: F64 = 0.0,
  pairs: List<Progress>,
}
  claim @pairs.size == pair_count
  // No gap is ever carried past the pin at which it's due to be filled.
  claim every index in 0..slot_count { not is_overdue(@pillow, index) }
  // A thread that has ended never goes back to work, and its number isn't used again.
  claim every ended in @lace.cut_bobbins {
    ended.cut_off > 0 and @pillow.is_done_with(ended.thread)
  }
  claim every a, ended in @lace.cut_bobbins {
    every b in 0..a { @lace.cut_bobbins[b].thread != ended.thread }
  }

spec fn is_overdue(pillow: Pillow, index: Int) -> Bool {
  pillow.slots[index] is :gap(gap) and pillow.edge.rows[index / 2] > filling_row(gap, index / 2)
}

// A gap is filled 22 rows on, unless it's in an outermost pair, and that has no pin in that row.
spec fn filling_row(gap: Gap, pair: Int) -> Int {
  gap.since_row + 22 + (if is_outermost(pair) { gap.since_row % 2 } else { 0 })
}

// Hangs a thousand bobbins in a row along the top.
pub fn Lacemaker.new() -> Lacemaker {
  var pillow = Pillow()
  for index in 0..slot_count {
    at = Spot { x: (2 * index - 3) * pitch / 4, y: -2 * pitch }
    pillow.hang(index, winding_for(at), at)
  }

  Lacemaker { pillow, lace: Lace(), pairs: List.filled(pair_count, Progress {}) }
}

// Bobbins are wound with from 0.9 to 1.4 meters, so that they don't all run out together, and so
// that each runs out before the start of its thread reaches the roller.
fn winding_for(at: Spot) -> Length {
  least_winding + (random(at.x + at.y * 977) * 500).to_int_clamped(0, 500) * millimeter
}

// Works or passes over every pin that falls due in this many beats.
pub fn Lacemaker.advance(edit self, beats: F64, pattern: fn(Vec2) -> Mark) {
  @beat += beats
  loop {
    turns_before = @lace.turn_count
    for column in 0..column_count {
      pin = @pillow.edge.ready_pin(column) else continue
      start = max(due_beat(pin), max(@pairs[column].free_at, @pairs[column + 1].free_at))
      if start <= @beat { @work(pin, @knot_for(pin, pattern), start) }
    }

    if @lace.turn_count == turns_before { break }
  }

  @turn_roller()
}

// On its own, this is proved to keep the type's claims once, and not again for each pattern.
fn Lacemaker.turn_roller(edit self) {
  claim identical(self, Lacemaker { ..old self, lace: @lace })

  @lace.roll_up((@beat * pitch).to_int_clamped())
}

fn Lacemaker.knot_for(self, pin: Pin, pattern: fn(Vec2) -> Mark) -> Knot {
  place = vec2(F32(pin.column), F32(pin.row))
  mending = Mending.near(pin.column, @pillow.slots)
  var pricked = prick(place, at => mending.darn(at, pattern(at)))
  pricked.at.x += mending.lean(pricked.at)
  pricked.knot()
}

// The edge is worked in scallops, so each row starts in the middle of one and runs out to its
// sides.
fn due_beat(pin: Pin) -> F64 {
  F64(pin.row) + scallop_rows * (1.0 - (pi * F64(pin.column + 1) / scallop_columns).sin().abs())
}

fn Lacemaker.work(edit self, pin: Pin, knot: Knot, start: F64) {
  // A pin doesn't begin until the stitches that bring its two pairs are finished.
  proved require every pair in pin.column..pin.column + 2 {
    start >= @pairs[pair].began + stitch_beats
  }

  claim every pair, progress in @pairs {
    identical(
      progress.began,
      if pin.column <= pair <= pin.column + 1 { start } else { (old @pairs)[pair].began },
    )
  }

  // It goes into the record, with a strand from the tip of each thread that came to it, of the
  // length that its bobbin paid for.
  claim identical(@lace.turns(), (old @lace).turns() + [@lace.last_turn()])
  claim @lace.last_turn().knot == knot and identical(@lace.last_turn().beat, start)
  claim every place, laid in @lace.last_turn().strands {
    match (old @pillow).slots[2 * pin.column + place] {
      :gap(_) => laid is none
      :held(before) => laid is some(strand)
        and @pillow.slots[2 * pin.column + strand.end] is :held(after)
        and (strand.span.from, strand.span.to, strand.span.thread)
          == (before.tip, after.tip, after.thread)
        and strand.span.length
          == after.laid - (if after.thread == before.thread { before.laid } else { 0 })
    }
  }

  // It's counted just if a thread came to it, and holds thread just if one leaves it.
  spec is_worked = has_bobbin_at(old @pillow, pin)
  claim @lace.pins_worked == (old @lace).pins_worked + (if is_worked { 1 } else { 0 })
  claim @lace.last_turn().holds_thread == has_bobbin_at(@pillow, pin)

  @replace_spent_bobbins(pin.column, knot)
  strands = @pillow.work(pin, knot) catch refusal {
    panic("a ready pin was refused: {refusal.name}")
  }

  came_from = [@pairs[pin.column].stitch, @pairs[pin.column + 1].stitch]
  is_short_handed = strands.any(strand => strand is none)
  if is_short_handed { fill_old_gaps(edit @pillow, pin, knot) }
  holds_thread = @pillow.slots[2 * pin.column..2 * pin.column + 4].any(slot => slot is :held(_))
  @lace.add(Turn { knot, strands, came_from, beat: start, holds_thread })

  proof lingering_is_longer(start)
  can_linger = is_short_handed and start - due_beat(pin) < most_beats_late
  free_at = start + (if can_linger { short_handed_beats } else { stitch_beats })
  @pairs[pin.column..pin.column + 2].fill(Progress { stitch: knot.stitch, began: start, free_at })
}

spec fn has_bobbin_at(pillow: Pillow, pin: Pin) -> Bool {
  any place in 0..4 { pillow.slots[2 * pin.column + place] is :held(_) }
}

proof fn lingering_is_longer(start: F64) {
  claim start.is_nan() or start + short_handed_beats >= start + stitch_beats
}

// A bobbin that's running out is seen in good time, so the next one starts just where it ends.
fn Lacemaker.replace_spent_bobbins(edit self, column: Column, knot: Knot) {
  claim every index, before in old @pillow.slots {
    if 2 * column <= index < 2 * column + 4
        and before is :held(spent)
        and before.is_too_short_for(knot) {
      @pillow.slots[index] is :held(fresh)
        and (fresh.yarn, fresh.laid) == (:linen, 0)
        and fresh.thread != spent.thread
        and fresh.hung_at == fresh.tip == spent.tip
    } else {
      identical(@pillow.slots[index], before)
    }
  }

  // The spent one goes into the record, with the rest of its thread cut off.
  claim every index in 2 * column..2 * column + 4 {
    before = (old @pillow.slots)[index]
    if before is :held(spent) and before.is_too_short_for(knot) {
      any ended in @lace.cut_bobbins { ended.is_cut_from(spent) }
    }
  }

  for index in 2 * column..2 * column + 4 {
    invariant every other, before in old @pillow.slots {
      if 2 * column <= other < index and before is :held(spent) and before.is_too_short_for(knot) {
        @pillow.slots[other] is :held(fresh)
          and (fresh.yarn, fresh.laid) == (:linen, 0)
          and fresh.thread != spent.thread
          and fresh.hung_at == fresh.tip == spent.tip
      } else {
        identical(@pillow.slots[other], before)
      }
    }

    if not @pillow.slots[index].is_too_short_for(knot) { continue }
    spent = @pillow.cut(index, :linen) else continue
    @pillow.hang(index, winding_for(spent.tip), spent.tip)
    @lace.end_thread(spent)
  }
}

// Hangs a bobbin from this pin in each gap that has waited long enough, and in no other.
fn fill_old_gaps(edit pillow: Pillow, pin: Pin, knot: Knot) {
  claim every index, before in old pillow.slots {
    place = index - 2 * pin.column
    if 0 <= place < 4 and before is :gap(gap) and pin.row >= gap.since_row + 22 {
      pillow.slots[index] is :held(fresh)
        and (fresh.yarn, fresh.hung_at) == (gap.yarn, knot.exit(place))
    } else {
      identical(pillow.slots[index], before)
    }
  }

  claim identical(pillow.edge, old pillow.edge) and pillow.brings_none_back(old pillow)

  for place in 0..4 {
    index = 2 * pin.column + place
    if pillow.slots[index] is :gap(gap) and pin.row >= gap.since_row + rows_to_mend {
      pillow.hang(index, winding_for(knot.exit(place)), knot.exit(place))
    }
  }
}

// Cuts the thread in this slot. A bobbin of `next_yarn` will take its place.
pub fn Lacemaker.snip(edit self, index: SlotIndex, next_yarn: Yarn) {
  claim match (old @pillow).slots[index] {
    :gap(_) => identical(self, old self)
    :held(before) => @pillow.slots[index] is :gap(gap)
      and (gap.since_row, gap.yarn) == (@pillow.edge.rows[index / 2], next_yarn)
      and gap.is_left_by(before)
      and @lace.cut_bobbins.last() is some(ended)
      and ended.is_cut_from(before)
      and identical(@lace.cut_bobbins, (old @lace).cut_bobbins + [ended])
  }

  claim @pillow.differs_only_at(old @pillow, index)

  if @pillow.cut(index, next_yarn) is some(bobbin) { @lace.end_thread(bobbin) }
}

// Puts these snipped threads back to work, unless silk has taken their places, and returns their
// new numbers.
pub fn Lacemaker.hang_back(edit self, threads: Set<ThreadId>) -> Map<ThreadId, ThreadId> {
  claim @pillow.has_hung_back(old @pillow, threads)
  claim identical(self, Lacemaker { ..old self, pillow: @pillow })

  @pillow.hang_back(threads)
}

pub fn Lacemaker.bobbins_at_work(self) -> Int { @pillow.slots.count(slot => slot is :held(_)) }

pub fn Lacemaker.stitch_began(self, pair: Int) -> F64 { @pairs[pair].began }

// The highest row that still has a pin to be worked.
pub fn Lacemaker.first_open_row(self) -> Int {
  @pillow.edge.rows.min() else panic("there are always pairs")
}

// Whether the lace has yet to reach this place, which is in pitches.
pub fn Lacemaker.is_ahead(self, place: Vec2) -> Bool {
  F64(place.y) >= F64(@pillow.edge.rows[(place.x + 1).to_int_clamped(0, pair_count - 1)])
}

// It's none once the whole thread has been rolled up.
pub fn Lacemaker.bobbin_of(self, thread: ThreadId) -> Bobbin? {
  claim if result is some(found) { found.thread == thread }
  claim every slot in @pillow.slots {
    if slot is :held(bobbin) and bobbin.thread == thread { identical(result, some(bobbin)) }
  }

  claim every ended in @lace.cut_bobbins {
    if ended.thread == thread { identical(result, some(ended)) }
  }

  for slot in @pillow.slots {
    if slot is :held(bobbin) and bobbin.thread == thread { return bobbin }
  }

  @lace.cut_bobbins.first_where(bobbin => bobbin.thread == thread)
}
