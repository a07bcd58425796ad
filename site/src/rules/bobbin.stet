// A bobbin and its one thread. Other modules can change a Bobbin only through these methods, so its
// claims hold whatever they do.
import ./measure { Spot, reaches }

pub type ThreadId = Size
pub type Length = Int where 1 <= it

pub table Yarn | label: Str {
  linen        | "Linen"
  madder       | "Red silk"
  saffron      | "Gold silk"
  woad         | "Blue silk"
  fern         | "Green silk"
}

// The piece of a thread that one stitch used.
pub data Span { thread: ThreadId, yarn: Yarn, from: Spot, to: Spot, length: Length }

// `tip` is where the thread leaves the lace, or where it was cut, and `last_tip` is where that was
// one span ago. A span can run upward, so `lowest` is the greatest y that the thread has reached.
// `path` has every span that the bobbin has given out.
pub type Bobbin {
  pub readonly thread: ThreadId,
  pub readonly yarn: Yarn,
  pub readonly wound: Length,
  pub readonly left: Int,
  pub readonly laid: Int = 0,
  pub readonly cut_off: Int = 0,
  pub readonly hung_at: Spot,
  pub readonly tip: Spot,
  pub readonly last_tip: Spot,
  pub readonly lowest: Int,
  path: ProofOnly<List<Span>> = proof_only([]),
}
  // The starting length is what's left, plus what's been laid or cut off.
  claim @wound == @left + @laid + @cut_off
  claim @left >= 0 and @laid >= 0 and @cut_off >= 0
  claim @laid == @path.sum(span => span.length)
  // No thread goes farther than its bobbin paid for.
  claim every span in @path { reaches(span.length, span.from, span.to) }
  // Only a cut empties a bobbin, and a cut leaves nothing on it.
  claim (@left == 0) == (@cut_off > 0)
  // The thread runs without a break from where it was hung in to its tip.
  claim every i in 1..@path.size { @path[i - 1].to == @path[i].from }
  claim if @path.is_empty() {
    @tip == @hung_at
  } else {
    @path[0].from == @hung_at and @path[@path.size - 1].to == @tip
  }
  claim @last_tip == (@path.last()?.from else @hung_at)
  // None of the thread is below `lowest`.
  claim @tip.y <= @lowest and every span in @path { span.to.y <= @lowest }

pub fn Bobbin.new(thread: ThreadId, yarn: Yarn, wound: Length, at: Spot) -> Bobbin {
  claim result.left == result.wound == wound and result.hung_at == result.tip == at

  Bobbin { thread, yarn, wound, left: wound, hung_at: at, tip: at, last_tip: at, lowest: at.y }
}

// Some thread always has to stay behind, for the bobbin to hang by.
pub fn Bobbin.can_lay(self, length: Length) -> Bool { length < @left }

pub fn Bobbin.lay(edit self, to: Spot, length: Length) -> Span {
  proved require @can_lay(length) and reaches(length, @tip, to)
  claim result == Span { thread: @thread, yarn: @yarn, from: old @tip, to, length }
  claim @follows(old self, result)

  span = Span { thread: @thread, yarn: @yarn, from: @tip, to, length }
  @left -= length
  @laid += length
  (@last_tip, @tip) = (@tip, to)
  @lowest = max(@lowest, to.y)
  @path = proof_only(@path + [span])
  span
}

// Whether this is the same bobbin as `before`, after laying just this span.
pub spec fn Bobbin.follows(self, before: Bobbin, span: Span) -> Bool {
  @thread == before.thread == span.thread
    and @yarn == before.yarn == span.yarn
    and (@wound, @hung_at) == (before.wound, before.hung_at)
    and (span.from, span.to) == (before.tip, @tip)
    and @left == before.left - span.length
    and @laid == before.laid + span.length
}

// Cuts the thread at its tip. All that was still on the bobbin is cut off.
pub fn Bobbin.cut(edit self) {
  claim @left == 0 and @cut_off == old @cut_off + old @left
  claim (@thread, @wound, @laid, @hung_at, @tip) == old (@thread, @wound, @laid, @hung_at, @tip)

  // A thread that's been cut never goes any farther.
  claim every length: Length { not @can_lay(length) }

  @cut_off += @left
  @left = 0
}

// Whether this is the same bobbin as `before`, with all that was left cut off.
pub spec fn Bobbin.is_cut_from(self, before: Bobbin) -> Bool {
  (@thread, @yarn, @wound, @laid) == (before.thread, before.yarn, before.wound, before.laid)
    and (@hung_at, @tip) == (before.hung_at, before.tip)
    and @cut_off == before.cut_off + before.left
}
