// A copy of the lace that was in a frame, and of its bobbins' accounts.
import bytes { Bytes }
import time { Date }
import ./frame { Frame }
import ./lace { Lace, Turn }
import ./lacemaker { Lacemaker }
import ./rules/bobbin { Bobbin, ThreadId, Yarn }
import ./rules/measure { is_rounded, millimeter, millimeters_used }
import ./rules/pillow { Strand }

// It has the turns of the pins that were worked in its frame. No other module can write these
// fields, and no method here does.
pub type Piece {
  pub readonly date: Date,
  pub readonly frame: Frame,
  pub readonly turns: List<Turn>,
  pub readonly shares: Map<ThreadId, Share>,
}

// Albums already have the field under this name.
Piece is Bytes { turns as "pins" }

pub fn Piece.of(maker: Lacemaker, frame: Frame, date: Date) -> Piece {
  claim identical(result.turns, maker.lace.turns().filter(turn => is_in_piece(turn, frame)))
  claim (result.frame, result.date) == (frame, date)

  // It has an account for just the threads that are in it, which is that of the thread's own
  // bobbin.
  claim every thread: ThreadId {
    result.shares.has(thread) == (length_in(result.turns, thread) > 0)
  }

  claim every thread, share in result.shares {
    maker.bobbin_of(thread) is some(bobbin)
      and share.accounts_for(bobbin, length_in(result.turns, thread))
  }

  turns = worked_turns_in(frame, maker.lace)
  var shares = Map<ThreadId, Share>()
  for thread, length in lengths_by_thread(turns) {
    bobbin = maker.bobbin_of(thread) else panic("a thread below the roller has its bobbin")
    shares[thread] = Share.of(bobbin, length)
  }

  Piece { date, frame, turns, shares }
}

fn worked_turns_in(frame: Frame, lace: Lace) -> List<Turn> {
  claim identical(result, lace.turns().filter(turn => is_in_piece(turn, frame)))

  var turns = List<Turn>()
  for at, panel in lace.panels {
    invariant identical(
      turns,
      lace.panels[..at].flat_map(done => done.turns).filter(turn => is_in_piece(turn, frame)),
    )

    turns.extend(panel.turns.filter(turn => turn.is_worked() and frame.holds(turn.knot.at)))
  }

  turns
}

spec fn is_in_piece(turn: Turn, frame: Frame) -> Bool {
  frame.holds(turn.knot.at) and any laid in turn.strands { laid is not none }
}

spec fn length_in(turns: [Turn], thread: ThreadId) -> Int {
  turns.sum(turn => turn.strands.sum(laid => length_of(laid, thread)))
}

spec fn length_of(laid: Strand?, thread: ThreadId) -> Int {
  if laid is some(strand) and strand.span.thread == thread { strand.span.length } else { 0 }
}

fn lengths_by_thread(turns: [Turn]) -> Map<ThreadId, Int> {
  claim every thread: ThreadId { (result.get(thread) else 0) == length_in(turns, thread) }
  claim every _, length in result { length > 0 }

  var lengths = Map<ThreadId, Int>()
  for at, turn in turns {
    for place, laid in turn.strands {
      invariant every thread: ThreadId {
        (lengths.get(thread) else 0)
          == length_in(turns[..at], thread)
            + turn.strands[..place].sum(done => length_of(done, thread))
      }

      if laid is some(strand) {
        lengths.get_or_insert(strand.span.thread, 0) += strand.span.length
      }
    }
  }

  lengths
}

// The piece as a lace by itself, to draw and to follow threads through.
pub fn Piece.as_lace(self) -> Lace {
  var lace = Lace()
  for turn in @turns { lace.add(turn) }
  lace
}

pub fn Piece.to_bytes(self) -> List<u8> {
  claim bytes.spells(result, self)

  bytes.encode(self)
}

pub fn Piece.from_bytes(saved: [u8]) -> Piece? {
  claim every piece: Piece {
    if bytes.spells(saved, piece) { identical(result, some(piece)) }
  }

  proof maps_go_by_entries()
  bytes.try_decode<Piece>(saved)
}

// One bobbin's account as it stood when a piece was kept, in millimeters.
pub type Share {
  pub readonly number: Int,
  pub readonly yarn: Yarn,
  pub readonly wound: Int,
  pub readonly left: Int,
  pub readonly here: Int,
  pub readonly elsewhere: Int,
  pub readonly cut_off: Int,
}
  claim @wound == @left + @here + @elsewhere + @cut_off

Share is Bytes

spec fn Share.accounts_for(self, bobbin: Bobbin, length_here: Int) -> Bool {
  (@number, @yarn) == (bobbin.thread + 1, bobbin.yarn)
    and is_rounded(@wound, bobbin.wound)
    and is_rounded(@left, bobbin.left)
    and is_rounded(@here, length_here)
    and is_rounded(@elsewhere, bobbin.laid - length_here)
    and is_rounded(@cut_off, bobbin.cut_off)
}

// The running totals are rounded, as they are for the curtain's card, so that the two agree.
fn Share.of(bobbin: Bobbin, length_here: Size) -> Share {
  claim result.accounts_for(bobbin, length_here)

  wound = millimeters_used(bobbin.wound, bobbin.wound)
  here = millimeters_used(length_here, bobbin.wound)
  laid = millimeters_used(bobbin.laid, bobbin.wound)
  gone = millimeters_used(bobbin.laid + bobbin.cut_off, bobbin.wound)
  Share {
    number: bobbin.thread + 1,
    yarn: bobbin.yarn,
    wound,
    left: wound - gone,
    here,
    elsewhere: laid - here,
    cut_off: gone - laid,
  }
}

pub data Label { date: Date, frame: Frame, pins: Int, threads: Int, millimeters: Int }

pub fn Piece.label(self) -> Label {
  // Lengths are summed, and then rounded down.
  spec total = @turns.sum(turn => turn.strands.sum(laid => laid?.span.length else 0))
  claim 0 <= total - result.millimeters * millimeter < millimeter

  length = @turns.sum(turn => turn.strands.sum(laid => laid?.span.length else 0))
  Label {
    date: @date,
    frame: @frame,
    pins: @turns.size,
    threads: @shares.size,
    millimeters: length / millimeter,
  }
}
