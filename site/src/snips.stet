// The snips that can still be taken back.
import ./lacemaker { Lacemaker }
import ./rules/bobbin { ThreadId }

// This is 6 seconds at the usual pace. Silk comes 22 stitches after a cut, and even the quickest
// take a little longer.
const beats_to_undo = 15.0

data Snip { threads: Set<ThreadId>, ended: F64 }

// `slash` has the threads that have been cut since a press that's still held. It's the latest snip,
// and its time doesn't run until the lift.
pub type Snips { finished: List<Snip> = [], slash: Set<ThreadId> = Set() }

pub fn Snips.new() -> Snips { Snips {} }

pub fn Snips.is_empty(self) -> Bool { @finished.is_empty() and @slash.is_empty() }

pub spec fn Snips.latest(self) -> Set<ThreadId>? {
  if @slash.is_empty() { @finished.last()?.threads } else { @slash }
}

pub fn Snips.add_single(edit self, thread: ThreadId, beat: F64) {
  @finished.push(Snip { threads: Set.of([thread]), ended: beat })
}

pub fn Snips.add_to_slash(edit self, thread: ThreadId) { @slash.add(thread) }

pub fn Snips.end_slash(edit self, beat: F64) {
  if @slash.is_empty() { return }
  @finished.push(Snip { threads: replace(edit @slash, Set()), ended: beat })
}

// The threads of the latest snip, which is then forgotten.
pub fn Snips.take_latest(edit self) -> Set<ThreadId>? {
  claim identical(result, (old self).latest())

  if not @slash.is_empty() { return replace(edit @slash, Set()) }
  (try @finished.pop()).threads
}

// Forgets each snip that's too old, or was so drawn out that silk has come for all of it.
pub fn Snips.forget_old(edit self, maker: Lacemaker) {
  // So the button never offers an undo that would bring nothing back.
  claim if @latest() is some(threads) {
    any thread in threads { maker.pillow.is_missing(thread) }
  }

  claim every snip in @finished { maker.beat <= snip.ended + 15.0 }

  // None is forgotten sooner.
  claim every snip in old @finished {
    if maker.beat <= snip.ended + 15.0
        and any thread in snip.threads { maker.pillow.is_missing(thread) } {
      any kept in @finished { identical(kept, snip) }
    }
  }

  if @is_empty() { return }
  missing = maker.pillow.missing_threads()
  @finished.retain(
    snip => maker.beat <= snip.ended + beats_to_undo and has_any(snip.threads, missing)
  )
  if not has_any(@slash, missing) { @slash.clear() }
}

fn has_any(threads: Set<ThreadId>, missing: Set<ThreadId>) -> Bool {
  claim result == any thread in threads { missing.has(thread) }

  for thread in threads {
    if missing.has(thread) { return true }
  }

  false
}
