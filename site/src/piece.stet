// A copy of the lace that was in a frame, and of its bobbins' accounts.
import bytes { Bytes }
import time { Date }
import ./account { Account }
import ./frame { Frame }
import ./lace { Lace, Turn }
import ./lacemaker { Lacemaker }
import ./rules/bobbin { ThreadId }
import ./rules/measure { millimeter }
import ./rules/pillow { Strand }

// It has the turns of the pins that were worked in its frame, and the accounts as they stood when
// it was kept. No other module can write these fields, and no method here does.
pub type Piece {
  pub readonly date: Date,
  pub readonly frame: Frame,
  pub readonly turns: List<Turn>,
  pub readonly accounts: Map<ThreadId, Account>,
}

// Albums already have the fields under these names.
Piece is Bytes { turns as "pins", accounts as "shares" }

pub fn Piece.of(maker: Lacemaker, frame: Frame, date: Date) -> Piece {
  claim identical(result.turns, maker.lace.turns().filter(turn => is_in_piece(turn, frame)))
  claim (result.frame, result.date) == (frame, date)

  // It has an account for just the threads that are in it, which is that of the thread's own
  // bobbin.
  claim every thread: ThreadId {
    result.accounts.has(thread) == (length_in(result.turns, thread) > 0)
  }

  claim every thread, account in result.accounts {
    maker.bobbin_of(thread) is some(bobbin)
      and account.is_true_to(bobbin, length_in(result.turns, thread))
  }

  turns = worked_turns_in(frame, maker.lace)
  var accounts = Map<ThreadId, Account>()
  for thread, length in lengths_by_thread(turns) {
    bobbin = maker.bobbin_of(thread) else panic("a thread below the roller has its bobbin")
    accounts[thread] = Account.of(bobbin, length)
  }

  Piece { date, frame, turns, accounts }
}

fn worked_turns_in(frame: Frame, lace: Lace) -> List<Turn> {
  claim identical(result, lace.turns().filter(turn => is_in_piece(turn, frame)))

  var turns = List<Turn>()
  for at, panel in lace.panels {
    invariant identical(
      turns,
      lace.panels[..at].flat_map(done => done.turns).filter(turn => is_in_piece(turn, frame)),
    )

    turns.extend(panel.turns.filter(turn => turn.is_worked() and frame.holds(turn.knot.at)))
  }

  turns
}

spec fn is_in_piece(turn: Turn, frame: Frame) -> Bool {
  frame.holds(turn.knot.at) and any laid in turn.strands { laid is not none }
}

spec fn length_in(turns: [Turn], thread: ThreadId) -> Int {
  turns.sum(turn => turn.strands.sum(laid => length_of(laid, thread)))
}

spec fn length_of(laid: Strand?, thread: ThreadId) -> Int {
  if laid is some(strand) and strand.span.thread == thread { strand.span.length } else { 0 }
}

fn lengths_by_thread(turns: [Turn]) -> Map<ThreadId, Int> {
  claim every thread: ThreadId { (result.get(thread) else 0) == length_in(turns, thread) }
  claim every _, length in result { length > 0 }

  var lengths = Map<ThreadId, Int>()
  for at, turn in turns {
    for place, laid in turn.strands {
      invariant every thread: ThreadId {
        (lengths.get(thread) else 0)
          == length_in(turns[..at], thread)
            + turn.strands[..place].sum(done => length_of(done, thread))
      }

      if laid is some(strand) {
        lengths.get_or_insert(strand.span.thread, 0) += strand.span.length
      }
    }
  }

  lengths
}

// The piece as a lace by itself, to draw and to follow threads through.
pub fn Piece.as_lace(self) -> Lace {
  var lace = Lace()
  for turn in @turns { lace.add(turn) }
  lace
}

pub fn Piece.to_bytes(self) -> List<u8> {
  claim bytes.spells(result, self)

  bytes.encode(self)
}

pub fn Piece.from_bytes(saved: [u8]) -> Piece? {
  claim every piece: Piece {
    if bytes.spells(saved, piece) { identical(result, some(piece)) }
  }

  proof maps_go_by_entries()
  bytes.try_decode<Piece>(saved)
}

pub data Label { date: Date, frame: Frame, pins: Int, threads: Int, millimeters: Int }

pub fn Piece.label(self) -> Label {
  // Lengths are summed, and then rounded down.
  spec total = @turns.sum(turn => turn.strands.sum(laid => laid?.span.length else 0))
  claim 0 <= total - result.millimeters * millimeter < millimeter

  length = @turns.sum(turn => turn.strands.sum(laid => laid?.span.length else 0))
  Label {
    date: @date,
    frame: @frame,
    pins: @turns.size,
    threads: @accounts.size,
    millimeters: length / millimeter,
  }
}
