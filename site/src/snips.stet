// The snips that can still be taken back.
import ./lacemaker { Lacemaker }
import ./rules/bobbin { ThreadId }

// This is 6 seconds at the usual pace. Silk comes 22 stitches after a cut, and even the quickest
// take a little longer.
const beats_to_undo = 15.0

data Snip { threads: Set<ThreadId>, ended: F64 }

// A slash joins these at its lift, so its time doesn't run until then.
pub type Snips { finished: List<Snip> = [] }

pub fn Snips.new() -> Snips { Snips {} }

pub fn Snips.is_empty(self) -> Bool { @finished.is_empty() }

pub spec fn Snips.latest(self) -> Set<ThreadId>? { @finished.last()?.threads }

// A gesture that cut nothing isn't a snip.
pub fn Snips.add(edit self, take threads: Set<ThreadId>, beat: F64) {
  if not threads.is_empty() { @finished.push(Snip { threads, ended: beat }) }
}

// The threads of the latest snip, which is then forgotten.
pub fn Snips.take_latest(edit self) -> Set<ThreadId>? {
  claim identical(result, (old self).latest())

  (try @finished.pop()).threads
}

// Forgets each snip that's too old, or was so drawn out that silk has come for all of it.
pub fn Snips.forget_old(edit self, maker: Lacemaker) {
  claim if @latest() is some(threads) {
    any thread in threads { maker.pillow.is_missing(thread) }
  }

  claim every snip in @finished { maker.beat <= snip.ended + 15.0 }

  // None is forgotten sooner.
  claim every snip in old @finished {
    if maker.beat <= snip.ended + 15.0
        and any thread in snip.threads { maker.pillow.is_missing(thread) } {
      any kept in @finished { identical(kept, snip) }
    }
  }

  if @is_empty() { return }
  missing = maker.pillow.missing_threads()
  @finished.retain(
    snip => maker.beat <= snip.ended + beats_to_undo and has_any(snip.threads, missing)
  )
}

pub fn has_any(threads: Set<ThreadId>, missing: Set<ThreadId>) -> Bool {
  claim result == any thread in threads { missing.has(thread) }

  for thread in threads {
    if missing.has(thread) { return true }
  }

  false
}
