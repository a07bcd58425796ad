// The pillow, with its thousand bobbins. Whoever makes the lace chooses the stitches and the order
// of work, and the pillow refuses whatever would break its rules.
import ./bobbin { Bobbin, Length, Span, ThreadId, Yarn }
import ./edge { Edge, Pin, pair_count }
import ./knot { Knot }
import ./measure { Spot }
import ./stitch { Place, Route }

pub const slot_count = 2 * pair_count
pub type SlotIndex = Int where 0 <= it < slot_count

// What was cut off the bobbin of `thread`.
pub data Offcut { thread: ThreadId, yarn: Yarn, length: Length }

// A place that lost its thread at `since_row`, and is waiting for a bobbin of this yarn. It goes
// through the stitches as a thread does, and `tip` is where it leaves the lace.
pub data Gap { since_row: Size, yarn: Yarn, tip: Spot, lost: Offcut? = none }
pub type Slot = held(Bobbin) | gap(Gap)

// One thread's part in a stitch. `end` is the place that it left by.
pub data Strand { span: Span, route: Route, end: Place }

pub type Refusal = pairs_not_arrived | bobbin_too_short

// The slots run from left to right, two to a pair. Threads are numbered as they're hung in, so
// `next_thread` is higher than any number that has been used.
pub type Pillow {
  pub readonly edge: Edge,
  pub readonly slots: List<Slot>,
  pub readonly next_thread: ThreadId = 0,
} where slots.size == slot_count
  // No two bobbins share a number, and a fresh one's is new.
  claim every slot in @slots {
    if slot is :held(bobbin) { bobbin.thread < @next_thread }
  }
  claim every a in 0..slot_count {
    every b in 0..slot_count {
      if a != b and @slots[a] is :held(bobbin) { not @slots[b].holds(bobbin.thread) }
    }
  }
  // No bobbin on the pillow has been cut.
  claim every slot in @slots {
    if slot is :held(bobbin) { bobbin.cut_off == 0 }
  }

// A pillow with no bobbins on it yet.
pub fn Pillow.new() -> Pillow {
  gap = Gap { since_row: 0, yarn: :linen, tip: Spot { x: 0, y: 0 } }
  Pillow { edge: Edge(), slots: List.filled(slot_count, Slot.gap(gap)) }
}

pub spec fn Slot.holds(self, thread: ThreadId) -> Bool {
  self is :held(bobbin) and bobbin.thread == thread
}

// A bobbin needs enough for whichever way its thread may leave.
pub fn Slot.is_too_short_for(self, knot: Knot) -> Bool {
  self is :held(bobbin) and knot.could_use_up(bobbin.tip, bobbin.left)
}

// Works a pin, and returns the strand that was laid by the thread from each of its four places.
// If none has a thread, the pin is passed over, and its pairs still move on.
pub fn Pillow.work(edit self, pin: Pin, knot: Knot) -> [Strand?; 4] {
  spec from = 2 * pin.column
  spec has_thread_enough = every place in 0..4 {
    not (old @slots)[from + place].is_too_short_for(knot)
  }

  claim succeeds == ((old @edge).is_ready(pin) and has_thread_enough)
  claim if fails { identical(self, old self) } else { @edge.has_had_turn(pin) }

  // No other pin has its turn, and no other pair moves on.
  claim every other: Pin {
    other == pin or @edge.has_had_turn(other) == (old @edge).has_had_turn(other)
  }

  claim if succeeds { @edge.follows(old @edge, pin) }

  // Each bobbin that arrives lays one strand, from its old tip to its new one, and leaves again.
  claim if succeeds {
    every place in 0..4 {
      match (old @slots)[from + place] {
        :gap(_) => result[place] is none
        :held(before) => result[place] is some(strand)
          and @slots[from + strand.end] is :held(after)
          and after.follows(before, strand.span)
      }
    }
  }

  // A strand ends where it leaves this knot, and takes the thread that the knot needs.
  claim if succeeds {
    every place in 0..4 {
      if result[place] is some(strand) { strand.lies_in(knot) }
    }
  }

  // The threads take the routes that the stitch gives for the places that really have one, and a
  // gap is carried along its route as it was, to where a thread would leave.
  claim if succeeds {
    every end, route in knot.stitch.work(are_held(old @slots, from)).routes {
      match (old @slots)[from + route.start] {
        :gap(gap) => @slots[from + end] is :gap(moved)
          and moved == Gap { ..gap, tip: knot.exit(end) }
        :held(_) =>
          result[route.start] is some(strand) and (strand.route, strand.end) == (route, end)
      }
    }
  }

  // Neighbors close ranks: pairs that meet leave with their threads shared evenly, to within one.
  claim if succeeds and knot.stitch.meeting != :apart {
    (@threads_in(pin.column) - @threads_in(pin.column + 1)).abs() <= 1
  }

  // No bobbin comes from nowhere, and none at any other pin is touched.
  claim held_count(@slots, from) == held_count(old @slots, from)
  claim @next_thread == old @next_thread and @brings_none_back(old self)
  claim every index in 0..slot_count {
    from <= index < from + 4 or identical(@slots[index], (old @slots)[index])
  }

  first = 2 * pin.column
  arrived = [@slots[first], @slots[first + 1], @slots[first + 2], @slots[first + 3]]
  if not @edge.is_ready(pin) { fail Refusal.pairs_not_arrived }
  if arrived.any(slot => slot.is_too_short_for(knot)) { fail Refusal.bobbin_too_short }

  hand = knot.stitch.work([
    arrived[0] is :held(_),
    arrived[1] is :held(_),
    arrived[2] is :held(_),
    arrived[3] is :held(_),
  ])
  var strands: [Strand?; 4] = [none; 4]
  for end in 0..4 {
    route = hand.routes[end]
    var slot = arrived[route.start]
    if edit slot is :held(bobbin) {
      span = bobbin.lay(knot.exit(end), knot.thread_needed(bobbin.tip, end))
      strands[route.start] = Strand { span, route, end }
    } else if edit slot is :gap(gap) {
      gap.tip = knot.exit(end)
    }

    @slots[first + end] = slot
  }

  // Each place starts one route, and each slot now has whatever was at the start of its route.
  prove every place in 0..4 {
    any route in hand.routes { route.start == place }
  }

  prove every end, route in hand.routes { (@slots[first + end] is :held(_)) == route.has_thread }
  prove every end, route in hand.routes {
    match (old @slots)[first + route.start] {
      :gap(_) => strands[route.start] is none and @slots[first + end] is :gap(_)
      :held(before) => strands[route.start] is some(strand)
        and strand.end == end
        and @slots[first + end] is :held(after)
        and after.follows(before, strand.span)
    }
  }

  @edge.pass(pin)
  strands
}

spec fn Strand.lies_in(self, knot: Knot) -> Bool {
  @span.to == knot.exit(@end) and @span.length == knot.thread_needed(@span.from, @end)
}

spec fn are_held(slots: [Slot], from: Int) -> [Bool; 4] {
  [
    slots[from] is :held(_),
    slots[from + 1] is :held(_),
    slots[from + 2] is :held(_),
    slots[from + 3] is :held(_),
  ]
}

spec fn Pillow.threads_in(self, pair: Int) -> Int {
  [@slots[2 * pair], @slots[2 * pair + 1]].count(slot => slot is :held(_))
}

spec fn held_count(slots: [Slot], from: Int) -> Int {
  [slots[from], slots[from + 1], slots[from + 2], slots[from + 3]].count(slot => slot is :held(_))
}

// Cuts the thread in this slot, if it has one, and returns its bobbin.
pub fn Pillow.cut(edit self, index: SlotIndex, next_yarn: Yarn) -> Bobbin? {
  claim match (old @slots)[index] {
    :gap(_) => result is none and identical(self, old self)
    :held(before) => result is some(after)
      and after.is_cut_from(before)
      and @slots[index] is :gap(gap)
      and (gap.since_row, gap.yarn) == (@edge.rows[index / 2], next_yarn)
      and gap.is_left_by(before)
  }

  claim @slots[index] is :gap(_) and @differs_only_at(old self, index)
  claim @next_thread == old @next_thread

  :held(held) = @slots[index] else return none
  var bobbin = held
  bobbin.cut()
  lost = Offcut { thread: bobbin.thread, yarn: bobbin.yarn, length: bobbin.cut_off }
  @slots[index] =
    :gap(Gap { since_row: @edge.rows[index / 2], yarn: next_yarn, tip: bobbin.tip, lost })
  bobbin
}

// Whether this gap starts where that bobbin's thread ended, and has lost all that was on it.
pub spec fn Gap.is_left_by(self, bobbin: Bobbin) -> Bool {
  @tip == bobbin.tip
    and @lost is some(lost)
    and (lost.thread, lost.yarn, lost.length) == (bobbin.thread, bobbin.yarn, bobbin.left)
}

// Hangs a fresh bobbin in this slot, if it's a gap. One that's at work is never pushed out.
pub fn Pillow.hang(edit self, index: SlotIndex, wound: Length, at: Spot) {
  claim match (old @slots)[index] {
    :held(_) => identical(self, old self)
    :gap(gap) => @slots[index] is :held(fresh)
      and fresh.thread == old @next_thread
      and @next_thread == fresh.thread + 1
      and fresh.yarn == gap.yarn
      and fresh.left == fresh.wound == wound
      and fresh.tip == fresh.hung_at == at
  }

  claim @differs_only_at(old self, index) and @brings_none_back(old self)

  :gap(gap) = @slots[index] else return
  @slots[index] = :held(Bobbin(@next_thread, gap.yarn, wound, at))
  @next_thread += 1
}

// The threads that were cut, and whose gaps are still open.
pub fn Pillow.missing_threads(self) -> Set<ThreadId> {
  claim every thread: ThreadId { result.has(thread) == @is_missing(thread) }

  var missing = Set<ThreadId>()
  for slot in @slots {
    if slot is :gap(gap) and gap.lost is some(lost) { missing.add(lost.thread) }
  }

  missing
}

pub spec fn Pillow.is_missing(self, thread: ThreadId) -> Bool {
  any slot in @slots {
    slot is :gap(gap) and gap.lost is some(lost) and lost.thread == thread
  }
}

// Fills each gap that one of these threads left with what was cut off. A cut bobbin lays no more,
// so that goes on a new one. Returns the new number of each thread that came back.
pub fn Pillow.hang_back(edit self, threads: Set<ThreadId>) -> Map<ThreadId, ThreadId> {
  claim @has_hung_back(old self, threads) and @brings_none_back(old self)

  var renumbered = Map<ThreadId, ThreadId>()
  for index in 0..slot_count {
    :gap(gap) = @slots[index] else continue
    lost = gap.lost else continue
    if not threads.has(lost.thread) { continue }
    renumbered[lost.thread] = @next_thread
    @slots[index] = :held(Bobbin(@next_thread, lost.yarn, lost.length, gap.tip))
    @next_thread += 1
  }

  renumbered
}

// Whether this is `before`, with each of these threads back in its gap as it was when it was cut,
// and every other bobbin and gap untouched.
pub spec fn Pillow.has_hung_back(self, before: Pillow, threads: Set<ThreadId>) -> Bool {
  identical(@edge, before.edge) and every index in 0..slot_count {
    if before.slots[index] is :gap(gap) and gap.lost is some(lost) and threads.has(lost.thread) {
      @slots[index] is :held(back)
        and (back.yarn, back.left, back.laid) == (lost.yarn, lost.length, 0)
        and back.hung_at == back.tip == gap.tip
    } else {
      identical(@slots[index], before.slots[index])
    }
  }
}

pub spec fn Pillow.differs_only_at(self, before: Pillow, index: Int) -> Bool {
  identical(@edge, before.edge) and every other in 0..slot_count {
    other == index or identical(@slots[other], before.slots[other])
  }
}

// Whether this number has been given out, and its bobbin has since left the pillow.
pub spec fn Pillow.is_done_with(self, thread: ThreadId) -> Bool {
  thread < @next_thread and every slot in @slots { not slot.holds(thread) }
}

pub spec fn Pillow.brings_none_back(self, before: Pillow) -> Bool {
  every thread: ThreadId { not before.is_done_with(thread) or @is_done_with(thread) }
}
