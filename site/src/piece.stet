// A copy of the lace that was in a frame, and of its bobbins' accounts.
import bytes { Bytes }
import time { Date }
import ./frame { Frame }
import ./lace { Lace, Turn }
import ./lacemaker { Lacemaker }
import ./rules/bobbin { Bobbin, ThreadId, Yarn }
import ./rules/measure { millimeter }

// No other module can write these fields, and no method here does.
pub type Piece {
  pub readonly date: Date,
  pub readonly frame: Frame,
  pub readonly pins: List<Turn>,
  pub readonly shares: Map<ThreadId, Share>,
}

Piece is Bytes

pub fn Piece.of(maker: Lacemaker, frame: Frame, date: Date) -> Piece {
  var pins = List<Turn>()
  for panel in maker.lace.panels {
    for pin in panel.pins {
      if pin.is_worked() and frame.holds(pin.knot.at) { pins.push(pin) }
    }
  }

  var shares = Map<ThreadId, Share>()
  for thread, length in lengths_by_thread(pins) {
    bobbin = maker.bobbin_of(thread) else panic("a thread below the roller has its bobbin")
    shares[thread] = Share.of(bobbin, length)
  }

  Piece { date, frame, pins, shares }
}

fn lengths_by_thread(pins: [Turn]) -> Map<ThreadId, Int> {
  var lengths = Map<ThreadId, Int>()
  for pin in pins {
    for laid in pin.strands {
      if laid is some(strand) {
        lengths.get_or_insert(strand.span.thread, 0) += strand.span.length
      }
    }
  }

  lengths
}

// The piece as a lace by itself, to draw and to follow threads through.
pub fn Piece.as_lace(self) -> Lace {
  var lace = Lace()
  for pin in @pins { lace.add(pin) }
  lace
}

pub fn Piece.to_bytes(self) -> List<u8> { bytes.encode(self) }

pub fn Piece.from_bytes(saved: [u8]) -> Piece? { bytes.try_decode<Piece>(saved) }

// One bobbin's account as it stood when a piece was kept, in millimeters.
pub type Share {
  pub readonly number: Int,
  pub readonly yarn: Yarn,
  pub readonly wound: Int,
  pub readonly left: Int,
  pub readonly here: Int,
  pub readonly elsewhere: Int,
  pub readonly cut_off: Int,
}
  claim @wound == @left + @here + @elsewhere + @cut_off

Share is Bytes

// The running totals are rounded, as they are for the curtain's card, so that the two agree.
fn Share.of(bobbin: Bobbin, length_here: Int) -> Share {
  (wound, laid) = (bobbin.wound / millimeter, bobbin.laid / millimeter)
  (here, gone) = (length_here / millimeter, (bobbin.laid + bobbin.cut_off) / millimeter)
  Share {
    number: bobbin.thread + 1,
    yarn: bobbin.yarn,
    wound,
    left: wound - gone,
    here,
    elsewhere: laid - here,
    cut_off: gone - laid,
  }
}

pub data Label { date: Date, frame: Frame, pins: Int, threads: Int, millimeters: Int }

pub fn Piece.label(self) -> Label {
  length = @pins.sum(pin => pin.strands.sum(laid => laid?.span.length else 0))
  Label {
    date: @date,
    frame: @frame,
    pins: @pins.size,
    threads: @shares.size,
    millimeters: length / millimeter,
  }
}
