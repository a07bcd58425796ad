// What a card says of one bobbin, in the curtain or in a piece.
import bytes { Bytes }
import ./lace { Lace }
import ./rules/bobbin { Bobbin, Yarn }
import ./rules/measure { is_rounded, millimeters_used }

// Where the bobbin's thread has gone, in millimeters. Of what it has laid, `here` is in the lace
// that's being looked at, and `elsewhere` is outside that.
pub type Account {
  pub readonly number: Int,
  pub readonly yarn: Yarn,
  pub readonly wound: Int,
  pub readonly left: Int,
  pub readonly here: Int,
  pub readonly elsewhere: Int,
  pub readonly cut_off: Int,
}
  claim @wound == @left + @here + @elsewhere + @cut_off

pub Account is Bytes

pub fn Account.laid(self) -> Int { @here + @elsewhere }

pub spec fn Account.is_true_to(self, bobbin: Bobbin, length_here: Int) -> Bool {
  (@number, @yarn) == (bobbin.thread + 1, bobbin.yarn)
    and is_rounded(@wound, bobbin.wound)
    and is_rounded(@left, bobbin.left)
    and is_rounded(@here, length_here)
    and is_rounded(@elsewhere, bobbin.laid - length_here)
    and is_rounded(@cut_off, bobbin.cut_off)
}

// The running totals are rounded, and not the parts, so that the parts still add up.
pub fn Account.of(bobbin: Bobbin, length_here: Int) -> Account {
  claim result.is_true_to(bobbin, length_here)

  wound = millimeters_used(bobbin.wound, bobbin.wound)
  here = millimeters_used(length_here, bobbin.wound)
  laid = millimeters_used(bobbin.laid, bobbin.wound)
  gone = millimeters_used(bobbin.laid + bobbin.cut_off, bobbin.wound)
  Account {
    number: bobbin.thread + 1,
    yarn: bobbin.yarn,
    wound,
    left: wound - gone,
    here,
    elsewhere: laid - here,
    cut_off: gone - laid,
  }
}

// All that a bobbin has laid is in the curtain.
pub fn Account.in_curtain(bobbin: Bobbin) -> Account {
  claim result.is_true_to(bobbin, bobbin.laid) and is_rounded(result.laid(), bobbin.laid)

  // The card offers a snip until it shows nothing left.
  claim (result.left == 0) == (bobbin.cut_off > 0)

  Account.of(bobbin, bobbin.laid)
}

pub proof fn a_piece_agrees_with_the_curtain(bobbin: Bobbin, length_here: Size) {
  spec piece = Account.of(bobbin, length_here)
  spec curtain = Account.in_curtain(bobbin)
  claim (piece.wound, piece.left, piece.here + piece.elsewhere, piece.cut_off)
    == (curtain.wound, curtain.left, curtain.laid(), curtain.cut_off)
}

pub fn starts_on_roller(bobbin: Bobbin, lace: Lace) -> Bool {
  // The roller has left 0, where it began, and has passed the place where the thread was hung in.
  claim result == (lace.top > max(0, bobbin.hung_at.y))

  lace.has_wound(bobbin.hung_at)
}
